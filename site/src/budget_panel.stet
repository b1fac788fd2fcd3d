// Where one group's production goes, and what would stop it from being overdrawn.
import ./budget { Budget, catch_allowed, eaten, tons, weight_needed }
import ./entering { PanelButton }
import ./figures { exact, rounded }
import ./groups { Node }
import ./session

pub view BudgetPanel(at: Size) {
  account = session.budgets[at]

  <section aria-label="Yearly budget">
    <h2>"Yearly budget" <Verdict budget={account}/></h2>
    <BudgetBar budget={account}/>
    <ul class="ledger">
      <li class="sum">"Produced " <span>"{rounded(tons(account.production))} t"</span></li>
      for taker in session.bay.nodes() key taker {
        if session.bay.is_joined(at, taker) { <Withdrawal food={at} taker={taker}/> }
      }
      <li class="sum" class.danger={account.is_overdrawn()}>
        if account.is_overdrawn() { "Short by " } else { "Left over " }
        <span>"{rounded(tons(account.spare()).abs())} t"</span>
      </li>
    </ul>
    if account.is_overdrawn() and not session.bay.groups[at].kind.is_detritus() {
      <Remedies at={at}/>
    }
  </section>
}

pub view Verdict(budget: Budget) {
  if budget.is_overdrawn() {
    <span class="badge danger">"Overdrawn"</span>
  } else {
    <span class="badge success">"Within budget"</span>
  }
}

// The outline is what's produced, so an overdrawn group's bar runs out past it.
pub view BudgetBar(budget: Budget) {
  longest = max(budget.production, budget.predation + budget.caught)
  percent_per_ton = if longest == 0 { 0.0 } else { 100.0 / tons(longest) }

  <span class="budget-bar" aria-hidden="true">
    <span class="eaten" style.width="{tons(budget.predation) * percent_per_ton}%"></span>
    <span class="caught" style.width="{tons(budget.caught) * percent_per_ton}%"></span>
    <span class="produced" style.width="{tons(budget.production) * percent_per_ton}%"></span>
  </span>
}

view Withdrawal(food: Size, taker: Node) {
  name = session.bay.name_of(taker)

  <li>
    match taker {
      :group(eater) => {
        <i class="eaten"></i>
        "Eaten by {name} "
        <span>"{rounded(tons(eaten(session.bay, eater, food)))} t"</span>
      }
      :fleet(fleet) => {
        <i class="caught"></i>
        "Caught by {name} "
        <span>"{exact(session.bay.fleets[fleet].tons(food))} t"</span>
      }
    }
  </li>
}

view Remedies(at: Size) {
  <div class="remedies">
    for fleet, boats in session.bay.fleets key fleet {
      if catch_allowed(session.bay, fleet, at) is some(allowed) {
        <PanelButton
          key={allowed}
          class="small"
          on.click={session.change(work => work.bay.set_catch(fleet, at, allowed))}
        >
          "Cut the catch of {boats.name} to {exact(allowed)} t"
        </PanelButton>
      }
    }
    if weight_needed(session.bay, at) is some(needed) {
      <PanelButton
        key={needed}
        class="small"
        on.click={session.change(work => work.bay.set_weight(at, needed))}
      >
        "Raise the living weight to {exact(needed)} t"
      </PanelButton>
    } else {
      <small>
        "More living weight can't balance this. It has to grow faster, or be taken less."
      </small>
    }
  </div>
}
