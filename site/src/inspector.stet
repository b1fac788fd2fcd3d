// The panel beside the chart, which is about the selected box, or else the whole bay.
import icons
import ./budget_panel { BudgetPanel }
import ./controls { AmountField, IconButton }
import ./groups { Amount, Kind, Node, most_rate, most_tons }
import ./overview { Overview }
import ./pictures { Picture }
import ./session

pub view Inspector() {
  <aside class="inspector" id="inspector" aria-label="Details" tabindex="-1" key={session.selected}>
    match session.selected {
      some(:group(at)) => <GroupPanel at={at}/>
      some(:fleet(at)) => <Title node={:fleet(at)} kind={none}/>
      none => <Overview/>
    }
  </aside>
}

view GroupPanel(at: Size) {
  <Title node={:group(at)} kind={session.bay.groups[at].kind}/>
  <Figures at={at}/>
  <BudgetPanel at={at}/>
}

view Title(node: Node, kind: Kind?) {
  <header>
    <Picture kind={kind}/>
    <input
      class="title"
      aria-label="Name"
      value={session.bay.name_of(node)}
      on.change={session.change(bay => bay.rename(node, value.trim()))}
    />
    <IconButton icon={icons.x} label="Back to the whole bay" on.click={session.select(none)}/>
  </header>
}

view Figures(at: Size) {
  group = session.bay.groups[at]

  <div class="figures">
    <Figure
      label="Living weight"
      hint="tons"
      amount={group.weight}
      most={most_tons}
      on.enter={session.change(bay => bay.set_weight(at, value))}
    />
    <Figure
      label="Growth rate"
      hint="× weight a year"
      amount={group.growth}
      most={most_rate}
      on.enter={session.change(bay => bay.set_growth(at, value))}
    />
    if not group.kind.is_plant() {
      <Figure
        label="Appetite"
        hint="× weight a year"
        amount={group.appetite}
        most={most_rate}
        on.enter={session.change(bay => bay.set_appetite(at, value))}
      />
    }
  </div>
}

view Figure(label: Str, hint: Str, amount: Amount, most: Amount, on.enter: Amount) {
  <label>
    {label}
    <AmountField label={label} amount={amount} most={most} on.enter={on.enter(value)}/>
    <small>{hint}</small>
  </label>
}
