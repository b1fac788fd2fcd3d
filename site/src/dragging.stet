// What a plain press does on the chart: slide a box sideways, or draw an arrow from a food.
import browser
import page
import ./entering
import ./geometry { Point }
import ./groups { Node }
import ./session

// A press that moves less than this many pixels is a click. A knob allows more, since a slip from
// there onto its own box would make the group a cannibal.
const box_slack = 5.0
const knob_slack = 16.0

const key_step = 30

type Gesture =
  | sliding(Slide)
  | drawing(food: Size, pressed: Point, tip: Tip?)
  | choosing(food: Size)  // A knob was clicked, so the next box that's clicked takes the food.

// The chart may be rescaled as a box moves, so the slide keeps the scale that it began with.
type Slide { node: Node, pressed_x: F64, start_x: Int, scale: F64, has_moved: Bool = false }

// The place on the chart that an arrow has reached, and the box that it would join there.
type Tip { at: Point, taker: Node? }

var begun: Gesture? = none
var begun_in = 0

// A gesture ends if the boxes change under it, as by Undo, since its positions are then out of
// date. It outlasts a new figure, which its own press may have entered.
live gesture = if @begun_in == session.lineup { @begun } else { none }

// The food whose arrow is being drawn, and the place on the chart that the arrow has reached.
pub live source: Size? = match @gesture {
  some(:drawing(food, _, _)) | some(:choosing(food)) => food
  else => none
}

pub live reached: Point? = if @gesture is some(:drawing(_, _, tip)) { tip?.at } else { none }
pub live target: Node? = if @gesture is some(:drawing(_, _, tip)) { tip?.taker } else { none }

pub fn press_box(node: Node, event: PointerEvent) {
  take_press(event)
  if event.button != 0 or @source is not none { return }
  scale = chart_scale() else return
  begin(:sliding(Slide {
    node,
    pressed_x: event.client_x,
    start_x: session.chart.spot(node).x,
    scale,
  }))
}

pub fn press_knob(food: Size, event: PointerEvent) {
  take_press(event)
  if event.button == 0 { begin(:drawing(food, window_point(event), none)) }
}

pub fn choose_taker(food: Size) { begin(:choosing(food)) }

pub fn click_box(node: Node) {
  food = @source else return session.select(node)
  join(food, node)
}

// Shift and an arrow key slide a box. Without Shift, the arrows pan the chart.
pub fn press_key(node: Node, event: KeyEvent) {
  step = match event.key {
    "ArrowLeft" if event.shift => -key_step
    "ArrowRight" if event.shift => key_step
    else => return
  }

  event.prevent_default()
  event.stop_propagation()
  session.change(work => work.nudge(node, step))
}

pub fn move(event: PointerEvent) {
  match copy @gesture {
    some(:sliding(slide)) => slide_to(slide, event.client_x)
    some(:drawing(food, pressed, tip)) => if tip is not none
        or pressed.distance(window_point(event)) > knob_slack {
      @begun = Gesture.drawing(food, pressed, tip_at(event))
    }
    else => {}
  }
}

pub fn release(event: PointerEvent) {
  match copy @gesture {
    some(:sliding(_)) => {
      @begun = none
      session.keep_trial()
    }
    some(:drawing(_, _, _)) if not would_press_chart(window_point(event)) => cancel()
    some(:drawing(food, _, none)) => choose_taker(food)

    // The chart may have been zoomed since the pointer last moved.
    some(:drawing(food, _, _)) => if tip_at(event)?.taker is some(taker) {
      join(food, taker)
    } else {
      cancel()
    }
    else => {}
  }
}

pub fn cancel() {
  @begun = none
  session.drop_trial()
}

// Cancels whatever a pointer is holding. A knob that was clicked earlier still waits for its box.
pub fn drop_held() {
  if @gesture is some(:sliding(_) | :drawing(_, _, _)) { cancel() }
}

// Cancels the gesture if there is one, and otherwise clears the selection.
pub fn back_out() {
  if @gesture is none { session.select(none) } else { cancel() }
}

// Keeps the press from panning the chart. A mouse has already entered what was typed.
fn take_press(event: PointerEvent) {
  event.stop_propagation()
  if event.touch or event.pen { entering.enter_now("web") }
}

fn begin(gesture: Gesture) {
  @begun = gesture
  @begun_in = session.lineup
}

fn join(food: Size, taker: Node) {
  @begun = none
  session.change(work => work.join(food, taker))
}

fn slide_to(slide: Slide, pointer_x: F64) {
  travel = pointer_x - slide.pressed_x
  if not slide.has_moved and travel.abs() < box_slack { return }

  @begun = Gesture.sliding(Slide { ..slide, has_moved: true })
  across = session.chart.within(slide.start_x + (travel * slide.scale).round().to_int_clamped())
  session.try_out(:box(slide.node), work => work.bay.move_to(slide.node, across))
}

fn tip_at(event: PointerEvent) -> Tip? {
  (at, scale, pointer) = (try chart_point(event), try chart_scale(), window_point(event))

  // A near miss counts, if the part of the box that it missed is in view too.
  taker = session.bay.nodes().first_where(node => {
    middle = Point.of(session.chart.spot(node))
    nearest = at.nearest_in_box(middle)
    at.is_in_box(middle, margin: 6.0)
      and is_in_view(pointer)
      and is_in_view(pointer.moved((nearest.x - at.x) / scale, (nearest.y - at.y) / scale))
  })

  Tip { at, taker }
}

// Whether a press at this point of the window would reach the chart.
fn would_press_chart(point: Point) -> Bool {
  document.element_from_point(point.x, point.y)?.closest("#web") is not none
}

// The prompt lets presses through, but hides what's under it.
fn is_in_view(point: Point) -> Bool {
  pixel = page.Rect { x: point.x, y: point.y, width: 1.0, height: 1.0 }
  would_press_chart(point) and not (page.rect(".prompt") is some(prompt) and prompt.overlaps(pixel))
}

fn window_point(event: PointerEvent) -> Point { Point { x: event.client_x, y: event.client_y } }

// The chart is fitted to its frame and may be zoomed, so these measure a rectangle that's drawn on
// it.
fn chart_scale() -> F64? { F64(session.chart.width) / (try page.rect("#extent")).width }

fn chart_point(event: PointerEvent) -> Point? {
  (extent, scale) = (try page.rect("#extent"), try chart_scale())
  Point { x: (event.client_x - extent.x) * scale, y: (event.client_y - extent.y) * scale }
}
