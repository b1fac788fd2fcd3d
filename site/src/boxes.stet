// What's written on a box of the chart. Each is drawn round the point (0, 0).
import ./figures
import ./groups { Kind }
import ./layout { box_height, box_width }
import ./pictures { Picture }
import ./session

const text_left = -31
const text_width = 104

pub view GroupFace(at: Size) {
  group = session.bay.groups.get(at) else return
  budget = session.budgets[at]

  <g class.overdrawn={budget.is_overdrawn()}>
    <Card name={group.name} kind={group.kind}/>
    <text class="detail level" x={text_left} y="8">{session.levels[at].to_fixed(2)}</text>
    <text class="detail used" x={text_left + text_width} y="8">"{figures.used(budget)} used"</text>
    <rect class="track" x={text_left} y="14" width={text_width} height="5" rx="2.5"/>
    <rect
      class="taken"
      x={text_left}
      y="14"
      width={F64(text_width) * min(budget.used(), 1.0)}
      height="5"
      rx="2.5"
    />
    if budget.is_overdrawn() {
      <rect class="flag" x="-2" y="-37" width="80" height="16" rx="8"/>
      <text class="flag-text" x="38" y="-25.5">"OVERDRAWN"</text>
    }
  </g>
}

pub view FleetFace(at: Size) {
  fleet = session.bay.fleets.get(at) else return

  <Card name={fleet.name} kind={none}/>
  <text class="detail landed" x={text_left} y="12">"{figures.exact(fleet.total())} t a year"</text>
}

view Card(name: Str, kind: Kind?) {
  <rect
    class="plate"
    x={-box_width / 2}
    y={-box_height / 2}
    width={box_width}
    height={box_height}
    rx="14"
  />
  <Picture kind={kind} x="-76" y="-20"/>

  // A long name is squeezed a little, and then cut short.
  <text
    class="name"
    x={text_left}
    y="-7"
    textLength={if name.char_count() > 13 { some(text_width) } else { none }}
    lengthAdjust="spacingAndGlyphs"
  >
    if name.char_count() > 19 { "{name.first_bytes(17)}…" } else { {name} }
  </text>
}
