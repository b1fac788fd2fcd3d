// The food web, drawn as a slice through the sea.
import extra/zoomable { Zoomable }
import ./arrows { Arrow, route }
import ./boxes { FleetFace, GroupFace }
import ./layout { surface }
import ./session

pub view Chart() {
  live routed = route(session.bay, session.chart)

  <section class="chart" aria-label="Food web">
    <Zoomable label="Chart of the food web">
      <svg
        id="web"
        viewBox="0 0 {session.chart.width} {session.chart.height}"
        role="group"
        aria-label="Groups by trophic level"
      >
        <Sea/>
        for arrow in @routed key (arrow.link.food, arrow.link.taker) { <Shaft arrow={arrow}/> }
        for arrow in @routed key (arrow.link.food, arrow.link.taker) { <Label arrow={arrow}/> }
        for node in session.bay.nodes() key node {
          spot = session.chart.spot(node)
          <g class="node" transform="translate({spot.x} {spot.y})">
            match node {
              :group(at) => <GroupFace at={at}/>
              :fleet(at) => <FleetFace at={at}/>
            }
          </g>
        }
      </svg>
    </Zoomable>
  </section>
}

view Sea() {
  live width = session.chart.width
  live height = session.chart.height

  <defs>
    <linearGradient id="depth" x2="0" y2="1">
      <stop offset="0" stop-color="#17708c"/>
      <stop offset="1" stop-color="#082a40"/>
    </linearGradient>
  </defs>
  <rect class="sky" width={@width} height={surface + 10}/>
  <path
    d="M0 {surface} q20 -8 40 0{" t40 0".repeat(@width / 40)} V{@height} H0Z"
    fill="url(#depth)"
  />
  <path
    d="M0 {@height - 14} q110 -16 220 0{" t220 0".repeat(@width / 220)} V{@height} H0Z"
    fill="#061e2f"
  />
  for mark in session.chart.marks {
    <g class="mark" transform="translate(0 {mark.y})">
      <line x1="48" x2={@width}/>
      <text x="26" y="-12" class="word">"LEVEL"</text>
      <text x="26" y="9">{mark.level}</text>
    </g>
  }
}

view Shaft(arrow: Arrow) {
  <g class="arrow" class.catch={arrow.link.taker is :fleet(_)}>
    <path class="line" d={arrow.line} stroke-width={arrow.link.thickness}/>
    <path class="head" d={arrow.head}/>
  </g>
}

view Label(arrow: Arrow) {
  live width = 14 + 7 * arrow.link.label.size

  <g
    class="label"
    class.catch={arrow.link.taker is :fleet(_)}
    transform="translate({arrow.label_at.svg()})"
    role="img"
    aria-label="{session.bay.groups[arrow.link.food].name} to {session.bay.name_of(arrow.link.taker)}: {arrow.link.label}"
  >
    <rect x={-@width / 2} y="-10" width={@width} height="20" rx="10"/>
    <text y="4.5">{arrow.link.label}</text>
  </g>
}
