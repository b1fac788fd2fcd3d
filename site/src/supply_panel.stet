// Where a year's detritus comes from.
import ./budget { Flow, Supply, tons }
import ./figures { rounded }
import ./session

pub view SupplyPanel() {
  live supply = Supply.of(session.bay)
  live given = session.bay.positions().map(group => Supply.given_by(session.bay, group))

  <section aria-label="Yearly supply">
    <h2>"Yearly supply " <span>"{rounded(tons(@supply.total()))} t"</span></h2>
    <ul class="ledger left-overs">
      <Entry class="sum" label="Left-overs" flow={@supply.left_overs}/>
      for at, group in session.bay.groups key at {
        if not group.kind.is_detritus() { <Entry label={group.name} flow={@given[at].left_overs}/> }
      }
    </ul>
    <ul class="ledger droppings">
      <Entry class="sum" label="Droppings" flow={@supply.droppings}/>
      for at, group in session.bay.groups key at {
        if group.kind.is_animal() { <Entry label={group.name} flow={@given[at].droppings}/> }
      }
    </ul>
  </section>
}

view Entry(label: Str, flow: Flow, ...li) {
  <li ...>"{label} " <span>"{rounded(tons(flow))} t"</span></li>
}
