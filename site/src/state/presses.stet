// Tells the rest of a double press from a new press. By then the first half has changed what's
// there, so she can't have aimed it. gestures.Taps hears only the street's pointer, and gives up
// sooner than a desktop does.
import ../shapes/point { Point }

const longest_pause_ms = 500.0
const furthest_slip = 24.0

type Spot = pixel(Point) | crosshair
data Press { spot: Spot, time: F64 }

var latest: Press? = none

// Whether the latest press only repeated the one before it.
pub var is_repeat = false

// A dialog has to call this too, since the first half may close it and leave the street in its
// place.
pub fn note_pointer(event: PointerEvent) {
  note(Press {
    spot: :pixel(Point { x: event.client_x, y: event.client_y }),
    time: event.time_stamp,
  })
}

pub fn note_key(event: KeyEvent) { note(Press { spot: :crosshair, time: event.time_stamp }) }

// Once she has moved the view herself, her next press is a new one.
pub fn forget() { @latest = none }

fn note(press: Press) {
  @is_repeat = @latest is some(earlier)
    and press.time - earlier.time <= longest_pause_ms
    and are_close(press.spot, earlier.spot)
  @latest = press
}

fn are_close(a: Spot, b: Spot) -> Bool {
  if a is :pixel(here) and b is :pixel(there) {
    here.distance(there) < furthest_slip
  } else {
    a == b
  }
}
