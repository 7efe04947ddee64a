// What a press counts for. The street and the diagrams each ask here before they make a move.
//
// Both guard against a press that she didn't mean to make twice, by different rules:
// - On the street, a press is an *echo* if it comes on the same spot within half a second.
// - In a diagram, a *stroke* is continued if the browser says so: it's the rest of a double click,
//   or a key that's held down.
import browser
import ../shapes/point { Point }
import ./session
import ./viewport

// ---- On the street ----
//
// A press counts for what was under it as it went down. It counts for nothing if it stopped a
// flick, or if it's an echo, since the press before has changed what's there. gestures.Taps won't
// do, as it hears only the street's pointer, and gives up sooner than a desktop does.

const longest_pause_ms = 500.0
const furthest_slip = 24.0

type Spot = pixel(Point) | crosshair
data Press { spot: Spot, time: F64, times_steered: Int }

var latest: Press? = none
var is_echo = false
var under_pointer: Point? = none

// Returns false for any button but the main one, which neither makes a move nor drags the street.
pub fn pointer_down(event: PointerEvent) -> Bool {
  if event.button != 0 { return false }
  note_pointer(event)
  point = viewport.camera.point_under(Point { x: event.x, y: event.y })
  @under_pointer = if viewport.stop_coasting() { none } else { point }
  true
}

// The point of the street that a click or a tap counts for, as it's lifted.
pub fn pointer_up() -> Point? {
  if @is_echo { none } else { @under_pointer }
}

// The point that Enter counts for, which is under the crosshair. Holding the key down adds nothing.
pub fn enter_down(event: KeyEvent) -> Point? {
  if event.repeat { return none }
  note(:crosshair, event.time_stamp)
  if @is_echo { none } else { viewport.camera.focus }
}

// Modal calls this too, since a press may close a dialog, and its echo then lands on the street.
pub fn note_pointer(event: PointerEvent) {
  note(:pixel(Point { x: event.client_x, y: event.client_y }), event.time_stamp)
}

// Once she has moved the view herself, her next press is a new one.
fn note(spot: Spot, time: F64) {
  @is_echo = @latest is some(earlier)
    and earlier.times_steered == viewport.times_steered
    and time - earlier.time <= longest_pause_ms
    and are_close(spot, earlier.spot)
  @latest = Press { spot, time, times_steered: viewport.times_steered }
}

fn are_close(a: Spot, b: Spot) -> Bool {
  if a is :pixel(here) and b is :pixel(there) {
    here.distance(there) < furthest_slip
  } else {
    a == b
  }
}

// ---- In a diagram ----

pub type Stroke = fresh | continued

pub fn stroke_of_click(count: Int) -> Stroke {
  if count > 1 { :continued } else { :fresh }
}

pub fn stroke_of_key(event: KeyEvent) -> Stroke {
  if event.repeat { :continued } else { :fresh }
}

// Any stroke counts, except to pull a plug during a call, since that can cost a star.
pub fn counts_on_plug(stroke: Stroke, plug: Int) -> Bool {
  stroke == :fresh or session.game.plugs[plug] == :out or session.game.open_call is none
}

// A browser moves a tap to the nearest thing that can be pressed. In a diagram that's often a wrong
// plug, so there a tap counts for what was under the middle of the finger as it came down. Its
// click is stopped at the document, and handed to the diagram's button that it was meant for, if
// there is one.

// What a finger is on, until its click comes.
var touched: Element? = none

// What the latest click was meant for, if it was moved into a diagram, out of one or within one.
var strayed_from: Element? = none

// The window hears each event before the document, and the document before any element. So a click
// is judged at the window, and the buttons hear it at the document, just as it's stopped there.
task follow_taps {
  window.on_pointerdown(note_touch, capture: true)
  window.on_pointercancel(_ => @touched = none, capture: true)
  window.on_click(note_click, capture: true)
  document.on_click(
    click => if @strayed_from is not none { click.stop_propagation() },
    capture: true,
  )

  // What a tap has strayed to mustn't get the focus either.
  window.on_mousedown(press => if has_strayed(press) { press.prevent_default() }, capture: true)
}

// A diagram's button calls this as it appears, and listens for as long as it's drawn. It has to
// listen at the document, since `follow_taps` lets a strayed click get no further.
pub fn hand_back_taps(button: Element, deliver: later nonblocking fn(Stroke)) {
  document.on_click(
    click => if button.contains(@strayed_from) { deliver(stroke_of_click(click.detail)) },
    capture: true,
  )
}

// A click's position is moved too, but not that of the press that begins it.
fn note_touch(press: browser.PointerEvent) {
  @touched = if press.pointer_type == "mouse" {
    none
  } else {
    document.element_from_point(press.client_x, press.client_y)
  }
}

fn note_click(click: browser.PointerEvent) {
  @strayed_from = if has_strayed(click) { @touched } else { none }
  @touched = none
}

// A click that a key makes has a count of 0.
fn has_strayed(event: MouseEvent) -> Bool {
  meant = @touched else return false
  reached = event.target?.as<Element>() else return false
  event.detail > 0 and meant != reached and (is_in_diagram(meant) or is_in_diagram(reached))
}

fn is_in_diagram(element: Element) -> Bool { element.closest(".schematic") is not none }
