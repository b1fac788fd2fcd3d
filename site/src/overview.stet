// What the inspector says about the whole bay, while no box is selected.
import ./budget { Budget, tons }
import ./budget_panel { BudgetBar }
import ./entering { PanelButton }
import ./figures { most_printed, rounded }
import ./pictures { Picture }
import ./session
import ./support { never_enough }
import ./text_fields { NameField }

const most_dots = 260.0

pub view Overview() {
  live overdrawn = session.budgets.count(it => it.is_overdrawn())

  <NameField
    label="Name of the bay"
    name={session.bay.name}
    on.enter={session.change(work => work.bay.name = value)}
  />
  if session.is_save_unreadable {
    <p class="alert warning">
      "The bay that this browser had saved couldn't be read, so here is an example."
    </p>
  }
  <section aria-label="Balance">
    if session.bay.groups.is_empty() {
      <h2>"The bay is empty"</h2>
      <p class="muted">"Press Add, and begin with phytoplankton. Then add something to eat it."</p>
    } else if @overdrawn == 0 {
      <h2 class="success">"No group is overdrawn"</h2>
      <p class="muted">"Each produces at least as much in a year as is eaten and fished."</p>
    } else {
      <h2 class="danger">"{@overdrawn.with_noun("group is", "groups are")} overdrawn"</h2>
      for at, account in session.budgets key at {
        if account.is_overdrawn() { <Overdraft at={at} account={account}/> }
      }
    }
  </section>
  <Catches/>
  <p class="working">
    <b>"Click a box"</b>" to change its figures. "
    <b>"Drag its green knob"</b>" to whatever eats or catches it."
  </p>
}

view Overdraft(at: Size, account: Budget) {
  group = session.bay.groups[at]

  <PanelButton
    class="plain tile overdraft"
    aria-label="See why {group.name} is overdrawn"
    on.click={session.select(:group(at))}
  >
    <Picture kind={group.kind}/>
    <span>
      <b>"{group.name}: short by {rounded(-tons(account.spare()))} t a year"</b>
      <BudgetBar budget={account}/>
      <small>
        "{rounded(tons(account.predation))} t eaten + {rounded(tons(account.caught))} t caught, of {rounded(tons(account.production))} t produced"
      </small>
    </span>
  </PanelButton>
}

view Catches() {
  live fished = session.bay.positions()
    .filter(group => session.bay.fleets.any(fleet => fleet.catches[group] is not none))
    .sorted_by(group => -session.levels[group])
  live tons_per_dot = dot_size(@fished.map(tons_in_dots).max() else 0.0)

  <section aria-label="Plankton behind each catch">
    <h2>"Plankton behind a ton of catch"</h2>
    <div>
      for group in @fished { <Cost at={group} tons_per_dot={@tons_per_dot}/> }
    </div>
    <small class="muted">
      if @fished.is_empty() {
        "Nothing is fished yet. Add a fleet, and give it a catch."
      } else {
        "Each dot is {rounded(@tons_per_dot)} t of plant plankton, traced down every path of the web."
      }
    </small>
  </section>
}

view Cost(at: Size, tons_per_dot: F64) {
  group = session.bay.groups[at]

  <PanelButton class="plain tile cost" on.click={session.select(:group(at))}>
    <Picture kind={group.kind}/>
    <span>
      if session.supports[at] is some(behind) {
        <b>"1 t of {group.name} " <em>"{rounded(behind.tons_from(:plankton))} t"</em></b>
        <span class="dots">
          for dot in 0..(tons_in_dots(at) / tons_per_dot).round().to_int_clamped() { <i></i> }
        </span>
        others = behind.describe_others(session.sources)
        if not others.is_empty() { <small>"and {others.join(" and ")}"</small> }
      } else {
        <b>"1 t of {group.name} " <span class="danger">{never_enough}</span></b>
      }
    </span>
  </PanelButton>
}

// Only a figure that's printed is drawn.
fn tons_in_dots(group: Size) -> F64 {
  plankton = session.supports[group]?.tons_from(:plankton) else return 0.0
  if plankton <= most_printed { plankton } else { 0.0 }
}

// Returns the power of ten that keeps the longest run of dots to a few lines.
fn dot_size(most_tons: F64) -> F64 {
  var size = 1.0
  while most_tons / size > most_dots { size *= 10.0 }

  size
}
