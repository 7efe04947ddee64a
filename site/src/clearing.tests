// Her game is cleared only when she has chosen to clear it.
import json
import test_tabs { css, wait }
import ./calling { seven, three }
import ./playing { Guest, resume, strip_c }
import ./rules/game { Move, tracing }
import ./shapes/point { Point }

with test_tabs

// A clean run of the first fair, which plugging back in will win.
const all_but_won: List<Move> = tracing(seven + three) + [Move.touch_plug(strip_c)]

fn with_motion(moves: [Move], window: (Int, Int)) -> Guest {
  guest = resume(:friday, 253, moves: json.encode(moves), has_calls: true)
  guest.tab.set_reduced_motion(false)
  guest.tab.set_frame_rate(10)
  guest.tab.resize(window.0, window.1)
  wait(500ms)
  guest
}

fn lower_half(guest: Guest, button: Str) -> Point {
  guest.middle_pixel(button) + Point { y: guest.tab.bounding_box(button).height / 4.0 }
}

test "two taps on See it all keep her won game, however far apart they are" {
  set_time_limit(180s)
  guest = with_motion(all_but_won + [:push_all_back], each((1024, 768), (390, 844), (375, 667)))
  won = guest.saved()
  for pause in [250ms, 450ms, 700ms, 1500ms] {
    pixel = lower_half(guest, "See it all")
    for _ in 0..2 {
      guest.tap_pixel(pixel)
      wait(pause)
    }

    guest.tab.reload()
    expect guest.saved() == won and guest.tab.is_visible("Friday on street 253")
  }

  guest.choose("See it all")
  expect guest.tab.texts(css(".stars")) == ["★★★"]
}

test "a click meant for See it all keeps her won game, after the view has drawn back by itself" {
  set_time_limit(120s)
  guest = with_motion(all_but_won, (1280, 800))
  guest.tab.click("Plug back in")
  (won, pixel) = (guest.saved(), lower_half(guest, "See it all"))
  wait(each(1800ms, 3s))
  guest.click_pixel(pixel)
  expect guest.saved() == won and guest.tab.is_visible("Friday is saved!")
}
