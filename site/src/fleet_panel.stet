// What a fleet catches, and what that costs the bay.
import icons
import ./budget { tons }
import ./controls { JoinMenu, PanelIconButton }
import ./figures { exact, rounded }
import ./groups { Amount, Catch, most_tons, to_float }
import ./session
import ./slider { Slider }
import ./support { behind_catch, mean_level, never_enough }
import ./text_fields { AmountField }

pub view FleetPanel(at: Size) {
  fleet = session.bay.fleets[at]

  <section aria-label="Catch">
    <h2>"Yearly catch" <JoinMenu title="Add a catch" taker={:fleet(at)}/></h2>
    <ul style.--field-width="7rem">
      for group, found in fleet.catches key group {
        if found is some(caught) { <Haul fleet={at} group={group} caught={caught}/> }
      }
    </ul>
    if mean_level(fleet, session.levels) is some(level) {
      <dl class="totals">
        <dt>"Landed"</dt>
        <dd>"{exact(fleet.total())} t"</dd>
        <dt>"Mean level of the catch"</dt>
        <dd>{figures.level(level)}</dd>
        for source in session.sources {
          behind = behind_catch(fleet, session.supports, source)
          if source != :plankton and (behind else 0.0) == 0.0 { continue }
          <dt>"{source.title} behind all of it"</dt>
          <dd>
            if behind is some(total) { "{rounded(total)} t" } else { {never_enough} }
          </dd>
        }
      </dl>
    } else {
      <p class="muted">"This fleet lands nothing yet."</p>
    }
  </section>
}

// The slider runs from none of the group's production to all of it.
view Haul(fleet: Size, group: Size, caught: Catch) {
  name = session.bay.groups[group].name
  account = session.budgets[group]
  produced = tons(account.production)

  <li class="portion">
    <span>
      <span>
        "{name} " if account.is_overdrawn() { <small class="danger">"overdrawn"</small> }
      </span>
      <Slider
        label="Slide the catch of {name}"
        position={(100.0 * to_float(caught) / produced).round().to_int_clamped()}
        least={0}
        most={100}
        on.slide={session.try_out(
          :portion(group),
          work => work.bay.set_catch(fleet, group, account.part_of_production(value)),
        )}
      />
    </span>
    <span class="input">
      <AmountField
        label="Catch of {name}"
        amount={caught}
        least={0}
        most={most_tons}
        on.enter={session.change(work => work.bay.set_catch(fleet, group, value))}
      />
      <span>"t"</span>
    </span>
    <PanelIconButton
      icon={icons.x}
      label="Stop catching {name}"
      on.click={session.change(work => work.bay.set_catch(fleet, group, none))}
    />
  </li>
}
