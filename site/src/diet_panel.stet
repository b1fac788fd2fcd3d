// An eater's diet, and the working that leads from it to the eater's level.
import icons
import ./controls { JoinMenu, PanelIconButton }
import ./diet { Diet, Percent, figure_of, whole }
import ./entering { PanelButton }
import ./figures
import ./session
import ./slider { Slider }
import ./text_fields { PercentField }

// A slider stops at whole percents.
const slider_step = whole / 100

pub view DietPanel(eater: Size, diet: Diet) {
  <section aria-label="Diet">
    <h2>"Diet" <JoinMenu title="Add a food" taker={:group(eater)}/></h2>
    <ul class="portions">
      for food in diet.foods() {
        <Portion eater={eater} food={food} share={diet.shares[food]}/>
      }
    </ul>
    <small class="muted">
      "The total is always 100%. A share that you set is pinned, and the others make up the difference."
    </small>
    <RoundButton eater={eater}/>
    <p class="working">
      <b>"Level {figures.level(session.levels[eater])}"</b>
      " = 1"
      for food in diet.foods() {
        level = if food == diet.outside() {
          session.bay.web.outside_level(eater)
        } else {
          session.levels[food]
        }
        " + "
        <span>"{figures.share(diet.shares[food])} × {figures.level(level)}"</span>
      }
    </p>
  </section>
}

// This is greyed out, but not `disabled`. So a press still ends an entry, which may give it
// something to round, and it keeps the focus once it has rounded.
view RoundButton(eater: Size) {
  live is_needed = session.bay.web.diets[eater] is some(diet) and not diet.is_in_whole_percents()

  <PanelButton
    class="small"
    aria-disabled={not @is_needed}
    on.click={if @is_needed { session.change(work => work.round_diet(eater)) }}
  >
    "Round to whole percents"
  </PanelButton>
}

view Portion(eater: Size, food: Size, share: Int) {
  name = session.bay.name_of_food(food)
  pinned_at = figure_of(food, session.pins)

  <li class="portion">
    <span>
      {name}
      <Slider
        label="Slide the share of {name}"
        position={(share + slider_step / 2) / slider_step}
        least={1}
        most={99}
        disabled={share == whole}
        on.slide={session.try_out(
          :portion(food),
          work => work.set_share(eater, food, value * slider_step),
        )}
      />
    </span>
    <span class="input">
      <PercentField
        label="Share of {name}"
        percent={Percent.units(share)}
        on.enter={session.change(work => work.set_share(eater, food, value.units))}
      />
      <span>"%"</span>
      if pinned_at is some(figure) and figure != share {
        <small class="note warning">"Pinned at {figures.share(figure)}"</small>
      }
    </span>
    <PanelIconButton
      icon={icons.pin}
      label="Pin {name}"
      aria-pressed={pinned_at is not none}
      on.click={session.change(work => work.toggle_pin(eater, food))}
    />
    <PanelIconButton
      icon={icons.x}
      label="Stop eating {name}"
      on.click={session.change(work => work.set_share(eater, food, 0))}
    />
  </li>
}
