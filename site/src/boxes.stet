// A box on the chart. Its parts are drawn round the point (0, 0).
import ./dragging
import ./figures
import ./groups { Group, Kind, Node }
import ./layout { box_height, box_width }
import ./pictures { Picture }
import ./session

pub const knob_x = -34

const text_left = -31
const text_width = 104

pub view NodeBox(node: Node) {
  spot = session.chart.spot(node)

  <g class="node" transform="translate({spot.x} {spot.y})">
    <g
      class="box"
      role="button"
      tabindex="0"
      aria-label="Select {session.bay.name_of(node)}"
      aria-pressed={session.selected == node}
      class.target={dragging.target == node}
      on.pointerdown={dragging.press_box(node, event)}
      on.pointermove={dragging.move(event)}
      on.click={dragging.click_box(node)}
      on.keydown={dragging.press_key(node, event)}
      on.keydown.enter={dragging.click_box(node)}
      on.keydown.space.prevent={dragging.click_box(node)}
    >
      <rect
        class="ring"
        x={-box_width / 2 - 5}
        y={-box_height / 2 - 5}
        width={box_width + 10}
        height={box_height + 10}
        rx="19"
      />
      match node {
        :group(at) => <GroupFace at={at}/>
        :fleet(at) => <FleetFace at={at}/>
      }
    </g>
    if node is :group(food) { <Knob food={food}/> }
  </g>
}

view Knob(food: Size) {
  <g
    class="knob"
    transform="translate({knob_x} {-box_height / 2})"
    role="button"
    tabindex="0"
    aria-label="Draw an arrow from {session.bay.groups[food].name}"
    aria-pressed={dragging.source == food}
    data-tip="Drag to whatever {takes(session.bay.groups[food])} this"
    on.pointerdown={dragging.press_knob(food, event)}
    on.pointermove={dragging.move(event)}
    on.keydown.enter={dragging.choose_taker(food)}
    on.keydown.space.prevent={dragging.choose_taker(food)}
  >
    <circle r="15" fill="transparent"/>
    <circle class="dot" r="8"/>
    <path d="M0 4V-4M-3.5 -0.5L0 -4L3.5 -0.5"/>
  </g>
}

// What's at the other end of this group's arrows does to it.
pub fn takes(food: Group) -> Str {
  if food.kind.is_detritus() { "eats" } else { "eats or catches" }
}

view GroupFace(at: Size) {
  group = session.bay.groups.get(at) else return
  budget = session.budgets[at]
  outside = session.bay.web.share(at, session.bay.web.outside())

  // The figures and the gauge close up to make room for a share from outside.
  (figures_y, gauge_y, gauge_height) = if outside > 0 { (6, 9, 3) } else { (8, 14, 5) }

  <g class.overdrawn={budget.is_overdrawn()}>
    <Card name={group.name} kind={group.kind}/>
    <text class="detail level" x={text_left} y={figures_y}>
      {figures.level(session.levels[at])}
    </text>
    <text class="detail used" x={text_left + text_width} y={figures_y}>
      "{figures.used(budget)} used"
    </text>
    <rect
      class="track"
      x={text_left}
      y={gauge_y}
      width={text_width}
      height={gauge_height}
      rx="2.5"
    />
    <rect
      class="taken"
      x={text_left}
      y={gauge_y}
      width={F64(text_width) * min(budget.used(), 1.0)}
      height={gauge_height}
      rx="2.5"
    />
    if outside > 0 {
      <text class="outside" x={text_left} y="23">"{figures.share(outside)} outside"</text>
    }
    if budget.is_overdrawn() {
      <rect class="flag" x="-2" y="-37" width="80" height="16" rx="8"/>
      <text class="flag-text" x="38" y="-25.5">"OVERDRAWN"</text>
    }
  </g>
}

view FleetFace(at: Size) {
  fleet = session.bay.fleets.get(at) else return

  <Card name={fleet.name} kind={none}/>
  <text class="detail landed" x={text_left} y="12">"{figures.exact(fleet.total())} t a year"</text>
}

view Card(name: Str, kind: Kind?) {
  <rect
    class="plate"
    x={-box_width / 2}
    y={-box_height / 2}
    width={box_width}
    height={box_height}
    rx="14"
  />
  <Picture kind={kind} x="-76" y="-20"/>

  <Name name={name}/>
}

// A long name is squeezed a little, and then cut short.
view Name(name: Str) {
  shown = if name.char_count() > 19 { "{name.first_chars(17)}…" } else { "{name}" }
  squeezed: Int? = if likely_width(shown) > text_width { text_width } else { none }

  <text class="name" x={text_left} y="-7" textLength={squeezed} lengthAdjust="spacingAndGlyphs">
    {shown}
  </text>
}

fn likely_width(text: Str) -> Int {
  var width = 0
  for letter in text.chars {
    width += match letter {
      ' ' | 'f' | 'i' | 'j' | 'l' | 'r' | 't' => 5
      'm' | 'w' => 12
      'a'..='z' | '0'..='9' => 8
      else => 10
    }
  }

  width
}
