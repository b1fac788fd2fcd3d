// The panel beside the chart, which is about the selected box, or else the whole bay.
import icons { Icon }
import ./budget_panel { BudgetPanel }
import ./controls { PanelIconButton }
import ./diet_panel { DietPanel }
import ./entering { PanelButton, PanelLabel }
import ./fleet_panel { FleetPanel }
import ./groups { Kind, Node, most_rate, most_tons }
import ./overview { Overview }
import ./pictures { Picture }
import ./pyramid { PyramidPanel }
import ./removing
import ./session
import ./supply_panel { SupplyPanel }
import ./text_fields { AmountField, NameField, PercentField }

pub view Inspector() {
  <aside class="inspector" id="inspector" aria-label="Details" tabindex="-1" key={session.selected}>
    match session.selected {
      some(:group(at)) => <GroupPanel at={at}/>
      some(:fleet(at)) => {
        <Title node={:fleet(at)} kind={none}/>
        <FleetPanel at={at}/>
      }
      none => <Overview/>
    }
    if session.selected is some(node) {
      <PanelButton
        class="ghost danger"
        aria-label="Remove {session.bay.name_of(node)}"
        on.click={removing.remove_selected()}
      >
        <Icon name={icons.trash_2}/>"Remove"
      </PanelButton>
    }
  </aside>
}

view GroupPanel(at: Size) {
  group = session.bay.groups[at]

  <Title node={:group(at)} kind={group.kind}/>

  // Plants and animals share these fields, so that one keeps the focus if Undo swaps the two.
  if not group.kind.is_detritus() { <Figures at={at}/> }
  match group.kind.nature {
    :plant => {
      <p class="working"><b>"Level 1."</b>" Plant life makes its own food."</p>
      <BudgetPanel at={at}/>
    }
    :detritus => {
      <p class="working">
        <b>"Level 1."</b>
        " Detritus is dead matter. The living groups' left-overs and droppings supply it."
      </p>
      <BudgetPanel at={at}/>
      <SupplyPanel/>
    }
    :animal => {
      <small class="caution warning" class.unseen={group.growth <= group.appetite}>
        "This grows more than it eats, which no animal can."
      </small>
      if session.bay.web.diets[at] is some(diet) { <DietPanel eater={at} diet={diet}/> }
      <BudgetPanel at={at}/>
      <PyramidPanel at={at}/>
    }
  }
}

view Title(node: Node, kind: Kind?) {
  <header>
    <Picture kind={kind}/>
    <NameField
      label="Name"
      name={session.bay.name_of(node)}
      on.enter={session.change(work => work.bay.rename(node, value))}
    />
    <PanelIconButton icon={icons.x} label="Back to the whole bay" on.click={session.select(none)}/>
  </header>
}

view Figures(at: Size) {
  group = session.bay.groups[at]

  <div class="figures">
    <PanelLabel label="Living weight" hint="tons">
      <AmountField
        label="Living weight"
        amount={group.weight}
        most={most_tons}
        on.enter={session.change(work => work.bay.set_weight(at, value))}
      />
    </PanelLabel>
    <PanelLabel label="Growth rate" hint="× weight a year">
      <AmountField
        label="Growth rate"
        amount={group.growth}
        most={most_rate}
        on.enter={session.change(work => work.bay.set_growth(at, value))}
      />
    </PanelLabel>
    if group.kind.is_animal() {
      <PanelLabel label="Appetite" hint="× weight a year">
        <AmountField
          label="Appetite"
          amount={group.appetite}
          most={most_rate}
          on.enter={session.change(work => work.bay.set_appetite(at, value))}
        />
      </PanelLabel>
      if session.bay.has_detritus() {
        <PanelLabel label="Undigested" hint="% of what it eats">
          <PercentField
            label="Undigested"
            percent={group.undigested}
            on.enter={session.change(work => work.bay.set_undigested(at, value))}
          />
        </PanelLabel>
      }
    }
  </div>
}
