// What the inspector says about the whole bay, while no box is selected.
import ./budget { Budget, tons }
import ./budget_panel { BudgetBar }
import ./figures { rounded }
import ./pictures { Picture }
import ./session

pub view Overview() {
  live overdrawn = session.budgets.count(it => it.is_overdrawn())

  <input
    class="title"
    aria-label="Name of the bay"
    value={session.bay.name}
    on.change={session.change(work => work.bay.name = value.trim())}
  />
  <section aria-label="Balance">
    if @overdrawn == 0 {
      <h2 class="success">"No group is overdrawn"</h2>
      <p class="muted">"Each produces at least as much in a year as is eaten and fished."</p>
    } else {
      <h2 class="danger">"{@overdrawn.with_noun("group is", "groups are")} overdrawn"</h2>
      for at, account in session.budgets key at {
        if account.is_overdrawn() { <Overdraft at={at} account={account}/> }
      }
    }
  </section>
}

view Overdraft(at: Size, account: Budget) {
  group = session.bay.groups[at]

  <button
    class="plain tile overdraft"
    aria-label="See why {group.name} is overdrawn"
    on.click={session.select(:group(at))}
  >
    <Picture kind={group.kind}/>
    <span>
      <b>"{group.name}: short by {rounded(-tons(account.spare()))} t a year"</b>
      <BudgetBar budget={account}/>
      <small>
        "{rounded(tons(account.predation))} t eaten + {rounded(tons(account.caught))} t caught, of {rounded(tons(account.production))} t produced"
      </small>
    </span>
  </button>
}
