// The food web, drawn as a slice through the sea.
import page
import viewport
import extra/zoomable { Zoom }
import ./arrows { Arrow, place_labels, route }
import ./boxes { NodeBox, knob_x, takes }
import ./dragging
import ./examples { Example }
import ./labels { Patch }
import ./layout { box_height, surface }
import ./presses { ChartFrame }
import ./session

// The sea runs on this far past the chart's edges, to fill a frame of any shape.
const overhang = 2200

// The widest label of a cannibal's loop reaches this far past the chart's right edge.
const label_room = 12

// A window that's narrower than this is taken for a phone's, as it is in toolbar.css.
const phone_width = 600

// How high a box's name is in boxes.css, and the pixels that it needs to be read.
const name_size = 14.0
const least_name_pixels = 10.0

pub view Chart() {
  var zoom = Zoom.new()

  // A phone's chart starts afresh with each bay that's opened. A larger screen's keeps its zoom.
  live phone_opening: Int? = if viewport.width < phone_width { session.openings } else { none }
  live routed = route(session.bay, session.chart)
  live placed = place_labels(@routed, session.chart, session.selected)

  task set_first_zoom {
    restart on @phone_opening

    await next_draw()
    @zoom = if @phone_opening is not none and is_example() { readable_zoom() } else { Zoom.new() }
  }

  <div class="chart">
    <ChartFrame zoom={edit @zoom}>
      <svg
        id="web"
        viewBox="0 0 {session.chart.width + label_room} {session.chart.height}"
        role="group"
        tabindex="-1"
        aria-label="Groups by trophic level"
        on.pointerup={dragging.release(event)}
        on.pointercancel={dragging.cancel()}
      >
        <g role="presentation" on.click={dragging.back_out()}><Sea/></g>
        for arrow in @routed key (arrow.link.food, arrow.link.taker) { <Shaft arrow={arrow}/> }
        for at, arrow in @routed key (arrow.link.food, arrow.link.taker) {
          if @placed.get(at) is some(patch) { <Label arrow={arrow} patch={patch}/> }
        }
        for node in session.bay.nodes() key node { <NodeBox node={node}/> }
        <Thread/>
      </svg>
    </ChartFrame>
    if dragging.source is some(food) {
      group = session.bay.groups[food]
      <p class="prompt" role="status">"Who {takes(group)} {group.name}? Choose a box."</p>
    }
  </div>
}

// An example that has been changed still counts, until it's given another name.
fn is_example() -> Bool {
  Example.all.any(example => example.label == session.bay.name)
}

// Returns the least zoom, in tenths, at which the names can be read.
fn readable_zoom() -> Zoom {
  frame = page.rect(".chart") else return Zoom.new()
  fitted = min(
    frame.width / F64(session.chart.width + label_room),
    frame.height / F64(session.chart.height),
  )

  Zoom.new(scale: (10.0 * least_name_pixels / (name_size * fitted)).ceil() / 10.0)
}

view Sea() {
  live width = session.chart.width + 2 * overhang
  live height = session.chart.height

  <defs>
    <linearGradient id="depth" x2="0" y2="1">
      <stop offset="0" stop-color="#17708c"/>
      <stop offset="1" stop-color="#082a40"/>
    </linearGradient>
  </defs>
  <rect id="extent" width={session.chart.width} height={@height} fill="none"/>
  <rect class="sky" x={-overhang} y={-overhang} width={@width} height={overhang + surface + 10}/>
  <path
    d="M{-overhang} {surface} q20 -8 40 0{" t40 0".repeat(@width / 40)} V{@height} H{-overhang}Z"
    fill="url(#depth)"
  />
  <path
    class="floor"
    d="M{-overhang} {@height - 14} q110 -16 220 0{" t220 0".repeat(@width / 220)} v{overhang} H{-overhang}Z"
  />
  for mark in session.chart.marks {
    <g class="mark" transform="translate(0 {mark.y})">
      <line x1="48" x2={session.chart.width}/>
      <text x="26" y="-12" class="word">"LEVEL"</text>
      <text x="26" y="9">{mark.level}</text>
    </g>
  }
}

// The arrow that's being drawn.
view Thread() {
  if dragging.source is some(food) and dragging.reached is some(tip) {
    from = session.chart.spot(:group(food))
    <path class="thread" d="M{from.x + knob_x} {from.y - box_height / 2} L{tip.svg()}"/>
  }
}

view Shaft(arrow: Arrow) {
  <g class="arrow" class.catch={arrow.link.taker is :fleet(_)} class.faded={is_faded(arrow)}>
    <path class="line" d={arrow.line} stroke-width={arrow.link.thickness}/>
    <path class="head" d={arrow.head}/>
    if session.selected is not none and not is_faded(arrow) {
      <path class="morsels" d={arrow.line} stroke-width={arrow.link.thickness + 3.0}/>
    }
  </g>
}

view Label(arrow: Arrow, patch: Patch) {
  link = arrow.link

  <g
    class="label"
    class.catch={link.taker is :fleet(_)}
    class.faded={is_faded(arrow)}
    transform="translate({patch.x} {patch.y})"
    role="img"
    aria-label="{session.bay.groups[link.food].name} to {session.bay.name_of(link.taker)}: {link.label}"
  >
    <g role="presentation" on.click={session.select(link.taker)}>
      <rect width={patch.width} height={patch.height} rx="10"/>
      <text x={F64(patch.width) / 2.0} y="14.5">{link.label}</text>
    </g>
  </g>
}

fn is_faded(arrow: Arrow) -> Bool {
  session.selected is some(node) and not arrow.link.touches(node)
}
