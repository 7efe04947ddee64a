// The street moves by itself after some moves, and after a flick. A press mustn't suffer for it.
import json
import random
import test_tabs { BoundingBox, css, wait }
import ./playing { Guest, popcorn, resume }
import ./rules/cast { Evening }
import ./rules/game { Move }
import ./shapes/curves { curves_of }
import ./shapes/point { Point, center_of, middle_of }

with test_tabs

fn holding(node: Int, evening: Evening, width: Int, height: Int) -> Guest {
  guest = resume(evening, 253, moves: json.encode([Move.pick_up(node)]), has_calls: true)
  guest.tab.resize(width, height)
  wait(100ms)
  guest.tab.set_reduced_motion(false)
  guest.tab.set_frame_rate(25)
  guest
}

fn world(guest: Guest) -> BoundingBox { guest.tab.bounding_box(css(".world")) }

fn hold_mouse(guest: Guest, pixel: Point, time: Duration) {
  guest.tab.point_at(css("main"), pixel.x, pixel.y)
  guest.tab.pointer_down()
  wait(time)
  guest.tab.pointer_up()
}

test "a press on her plug traces the cord, while the street still glides to her mark" {
  set_time_limit(120s)
  guest = holding(popcorn, :friday, 1280, 800)
  mark = curves_of(guest.fair)[popcorn].point_at(guest.fair.last_step(popcorn) - 10)
  hold_mouse(guest, guest.scroll(mark, Point { x: 200.0, y: 200.0 }), 0s)
  wait(each(200ms, 300ms, 800ms))
  hold_mouse(guest, guest.pixel_of(center_of(guest.fair.plug_cell(popcorn))), 100ms)
  expect guest.tab.texts(css(".tally li")) == ["1 of 15 cords", "0 wrong plugs", "0 hints"]
}

// She flicks from the middle of the street's frame, and it's still sliding when this returns.
fn flick(guest: Guest, by: Point) {
  from = guest.middle_pixel("The street")
  guest.tab.finger_down("The street", from.x, from.y)
  guest.tab.finger_move("The street", from.x + by.x, from.y + by.y)
  guest.tab.finger_up()
  let_go_at = world(guest)
  wait(80ms)
  expect world(guest) != let_go_at
}

const sundays_cotton_candy = 22

test "a finger that's put down after a flick stops the street, and makes no move" {
  set_time_limit(300s)
  guest = holding(sundays_cotton_candy, :sunday, 390, 844)
  (tab, before) = (guest.tab, guest.saved())
  frame = tab.bounding_box("The street")
  var rng = random.new(1)
  for i in 0..40 {
    flick(guest, Point { x: if i % 2 == 0 { 90.0 } else { -90.0 }, y: 40.0 * rng.float() - 20.0 })
    touched_at = world(guest)
    pixel = Point { x: frame.width * rng.float(), y: 60.0 + (frame.height - 80.0) * rng.float() }
    guest.tap_pixel(pixel, lasting: 120ms)
    wait(80ms)
    expect world(guest) == touched_at and guest.saved() == before
  }

  // A second later, a tap is a tap again.
  stall = guest.scroll(middle_of(guest.fair.fixtures[27].plot), guest.middle_pixel("The street"))
  flick(guest, Point { x: 40.0 })
  guest.tap_pixel(stall)
  wait(1s)
  guest.tap_pixel(guest.pixel_of(middle_of(guest.fair.fixtures[27].plot)))
  expect guest.saved()?.contains(`[{"pick_up":22},{"pick_up":27}]`) == true
}
