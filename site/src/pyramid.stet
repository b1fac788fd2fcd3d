// The production that lies behind one ton of an animal, stacked by level.
import ./figures { most_printed, rounded }
import ./session
import ./support { Source, Support }

pub view PyramidPanel(at: Size) {
  <section aria-label="Behind one ton">
    <h2>"Behind one ton"</h2>
    if session.supports[at] is some(behind) {
      others = behind.describe_others(Source.all)
      <p class="summary">
        "A ton of {session.bay.groups[at].name} rests on "
        <b>{behind.describe(:plankton)}</b>
        for number, other in others key number {
          if number == others.size - 1 { " and {other}" } else { ", {other}" }
        }
        "."
      </p>
      <Pyramid behind={behind}/>
    } else {
      <p class="alert warning">
        "No amount of plankton is enough. In this group or beneath it, animals eat as much of their own kind, or of each other, as they grow."
        if session.sources.size > 1 { " No amount is enough of any other food, either." }
      </p>
    }
  </section>
}

view Pyramid(behind: Support) {
  widths = behind.tons.map(tons => min(tons, most_printed))
  widest = widths.max() else return
  tiers = session.bay.positions()
    .filter(group => behind.tons[group] > 0.0)
    .sorted_by(group => -session.levels[group])

  <ul class="pyramid">
    for group in tiers {
      <li class={session.bay.groups[group].kind.nature.name}>
        <span>"{session.bay.groups[group].name} "</span>
        <i style.width="{100.0 * widths[group] / widest}%"></i>
        <span>"{rounded(behind.tons[group])} t"</span>
      </li>
    }
  </ul>
}
