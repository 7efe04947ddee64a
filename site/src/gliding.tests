// The street moves by itself after some moves, and after a flick. A press mustn't suffer for it.
import random
import test_tabs { css, wait }
import ./helpers/games { popcorn }
import ./helpers/guest { Guest, Pointer, resume, save }
import ./rules/game { Game, Move }
import ./shapes/aim { move_at }
import ./shapes/curves { curves_of }
import ./shapes/point { Point, center_of, middle_of }

with test_tabs

// It takes this many frames a second for a press to fall in the middle of a glide.
const smooth = 25

test "a press on her plug traces the cord, while the street still glides to her mark" {
  set_time_limit(120s)
  guest = resume(:friday, 253, [:pick_up(popcorn)]).in_motion(smooth, window: (1280, 800))
  mark = curves_of(guest.fair)[popcorn].point_at(guest.fair.last_step(popcorn) - 10)
  guest.press(:mouse, guest.scroll(mark, Point { x: 200.0, y: 200.0 }))
  wait(each(200ms, 300ms, 800ms))
  guest.press(:mouse, guest.pixel_of(center_of(guest.fair.plug_cell(popcorn))), lasting: 100ms)
  expect guest.tab.texts(css(".tally li")) == ["1 of 15 cords", "0 wrong plugs", "0 hints"]
}

// She flicks from the middle of the street's frame, and it's still sliding when this returns.
fn flick(guest: Guest, pointer: Pointer, by: Point) {
  (tab, from) = (guest.tab, guest.middle_pixel("The street"))
  match pointer {
    :mouse => {
      tab.point_at("The street", from.x, from.y)
      tab.pointer_down()
      for share in [0.25, 0.5, 0.75, 1.0] {
        wait(10ms)
        tab.point_at("The street", from.x + share * by.x, from.y + share * by.y)
      }

      tab.pointer_up()
    }
    :finger => {
      tab.finger_down("The street", from.x, from.y)
      tab.finger_move("The street", from.x + by.x, from.y + by.y)
      tab.finger_up()
    }
  }

  let_go_at = guest.placement()
  wait(80ms)
  expect guest.placement() != let_go_at
}

const sundays_cotton_candy = 22

test "a finger that's put down after a flick stops the street, and makes no move" {
  set_time_limit(300s)
  guest =
    resume(:sunday, 253, [:pick_up(sundays_cotton_candy)]).in_motion(smooth, window: (390, 844))
  (tab, before) = (guest.tab, guest.saved())
  frame = tab.bounding_box("The street")
  var rng = random.new(each(0..4))
  for i in 0..10 {
    flick(guest, :finger, Point {
      x: if i % 2 == 0 { 90.0 } else { -90.0 },
      y: 40.0 * rng.float() - 20.0,
    })

    touched_at = guest.placement()
    pixel = Point { x: frame.width * rng.float(), y: 60.0 + (frame.height - 80.0) * rng.float() }
    guest.press(:finger, pixel, lasting: 120ms)
    wait(80ms)
    expect guest.placement() == touched_at and guest.saved() == before
  }

  // A second later, a tap is a tap again.
  stall = guest.scroll(middle_of(guest.fair.fixtures[27].plot), guest.middle_pixel("The street"))
  flick(guest, :finger, Point { x: 40.0 })
  guest.press(:finger, stall)
  wait(1s)
  guest.press(:finger, guest.pixel_of(middle_of(guest.fair.fixtures[27].plot)))
  expect guest.saved()?.contains(`[{"pick_up":22},{"pick_up":27}]`) == true
}

test "a press of the mouse after its flick stops the street at once, and makes no move" {
  set_time_limit(120s)
  guest = resume(:friday, 253, [:pick_up(popcorn)]).in_motion(smooth)
  flick(guest, :mouse, Point { x: 90.0 })
  pressed_at = guest.placement()

  // At rest, a press on this stall would make a move.
  stall = pressed_at.pixel_of(middle_of(guest.fair.fixtures[popcorn].plot))
  guest.press(:mouse, stall, lasting: 120ms)
  wait(1s)
  expect guest.placement() == pressed_at and guest.moves() == [:pick_up(popcorn)]
  guest.press(:mouse, stall)
  expect guest.moves().size == 2
}

test "she can drag on from the touch that stopped a flick" {
  guest = resume(:friday, 253, [:pick_up(popcorn)]).in_motion(smooth, window: (390, 844))
  before = guest.saved()
  flick(guest, :finger, Point { x: 90.0 })
  touched_at = guest.placement()
  guest.tab.finger_down("The street", 200.0, 200.0)
  wait(120ms)
  guest.tab.finger_move("The street", 140.0, 200.0)
  wait(1s)
  guest.tab.finger_up()
  wait(1s)
  expect guest.placement().corner.x == touched_at.corner.x - 60.0 and guest.saved() == before
}

// Each sets the street gliding. After a job is done, it waits a little first.
type Cause = tug | other_job | my_place | done_job

fn set_gliding(guest: Guest, cause: Cause) {
  tab = guest.tab
  moves: List<Move> = [:pick_up(popcorn), :feel(popcorn, if cause == :done_job { 999 } else { 20 })]
  save(tab, :friday, 253, moves)
  tab.scroll_by("The street", 300.0, 100.0)
  tab.click(match cause {
    :tug => "Tug for a hint"
    :other_job => "Otto's carousel"
    :my_place => "My place"
    :done_job => "Try this plug"
  })

  if cause == :done_job { wait(600ms) }
}

test "whatever sets the street gliding, a press makes the move that was under it as it went down" {
  set_time_limit(300s)
  guest = resume(:friday, 253, [:pick_up(popcorn)]).in_motion(smooth, window: (1024, 600))
  cause = each(Cause.all)
  (curves, frame) = (curves_of(guest.fair), guest.tab.bounding_box("The street"))
  var rng = random.new(Int(cause)), presses_on_the_move = 0
  for i in 0..6 {
    set_gliding(guest, cause)
    wait(Duration.from_ms(40 * rng.below(8)))
    (before, picture) = (guest.moves(), guest.placement())
    game = Game.replay(Frozen.of(guest.fair), before)

    // The picture is drawn on whole pixels, so she aims where one either way makes no difference.
    var pixel = Point {}, aimed: Move? = none
    while aimed is none {
      // The thumbnail and the divider's grip lie over the street's top and its right edge.
      pixel = Point {
        x: (frame.width - 12.0) * rng.float(),
        y: 90.0 + (frame.height - 100.0) * rng.float(),
      }

      near = [(-1.0, -1.0), (-1.0, 1.0), (1.0, -1.0), (1.0, 1.0)].map(((x, y)) => {
        move_at(game, curves, picture.point_under(pixel + Point { x, y }))
      })

      if near.all(it => it == near[0]) { aimed = near[0] }
    }

    time = Duration.from_ms(80 + rng.below(200))
    guest.press(Pointer.all[i % 2], pixel, lasting: time)
    expect guest.moves().size == before.size + 1 and guest.moves().last() == aimed
    if guest.placement() != picture { presses_on_the_move += 1 }
    wait(600ms)
  }

  expect presses_on_the_move >= 4
}
