// Her game is cleared only when she has chosen to clear it.
import test_tabs { BoundingBox, css, wait }
import ./helpers/games { answering_every_call, to_done_call, to_traced_call, to_win, winning }
import ./helpers/guest { Guest, resume, save }
import ./planner/planner { plan_fair }
import ./rules/cast { Evening }
import ./rules/game { Move, tracing }
import ./shapes/point { Point }

with test_tabs

const frames_a_second = 10

fn lower_half(guest: Guest, button: Str) -> Point {
  guest.middle_pixel(button) + Point { y: guest.tab.bounding_box(button).height / 4.0 }
}

test "two taps on See it all keep her won game, however far apart they are" {
  set_time_limit(180s)
  window = each((1024, 768), (390, 844), (375, 667))
  guest = resume(:friday, 253, to_win).in_motion(frames_a_second, window: window)
  won = guest.saved()
  for pause in [250ms, 450ms, 700ms, 1500ms] {
    pixel = lower_half(guest, "See it all")
    for _ in 0..2 {
      guest.press(:finger, pixel)
      wait(pause)
    }

    guest.tab.reload()
    expect guest.saved() == won and guest.tab.is_visible("Friday on street 253")
  }

  guest.choose("See it all")
  expect guest.tab.texts(css(".stars")) == ["★★★"]
}

test "a click meant for See it all keeps her won game, after the view has drawn back by itself" {
  set_time_limit(120s)
  guest = resume(:friday, 253, to_done_call).in_motion(frames_a_second)
  guest.tab.click("Plug back in")
  (won, pixel) = (guest.saved(), lower_half(guest, "See it all"))
  wait(each(1800ms, 3s))
  guest.click_pixel(pixel)
  expect guest.saved() == won and guest.tab.is_visible("Friday is saved!")
  for button in ["On to Saturday", "Go on"] { guest.choose(button) }
  expect guest.saved() == `{"evening":"saturday","number":253,"moves":[],"has_calls":true}`
}

// A finger stays where it is, whatever comes and goes beneath it, and is too slow to be taken for a
// double tap. It may make moves, but the cords that she has traced have to stay.
fn expect_game_to_outlast_taps(guest: Guest, pixel: Point) {
  cords = guest.tab.texts(css(".tally li"))[0]
  for pause in [600ms, 2500ms, 600ms, 600ms] {
    guest.press(:finger, pixel)
    wait(pause)
    expect guest.tab.texts(css(".tally li"))[0] == cords
  }
}

type Ending = about_to_win | won | holding_a_cord | standing_back

// She traces every cord but one that no job needs, and answers the calls.
fn moves_to(ending: Ending, evening: Evening) -> List<Move> {
  fair = plan_fair(evening, 253)
  spare = fair.appliances().last_where(node => {
    not fair.errands.any(it => it.asker == node) and not fair.calls.any(it => it.names(node))
  }) else panic("some stall has no job")

  moves = tracing(fair.nodes().reversed().filter(node => node != spare))
    + answering_every_call(evening, 253)
  match ending {
    :about_to_win => moves[..moves.size - 1]
    :won | :standing_back => moves
    :holding_a_cord => moves + [:pick_up(spare)]
  }
}

test "no number of taps on one spot of the bar clears a won game, on any evening" {
  set_time_limit(300s)
  (evening, width, height) =
    each((Evening.friday, 1280, 800), (:saturday, 375, 667), (:sunday, 568, 320))
  guest = resume(evening, 253, [])
  tab = guest.tab
  tab.set_frame_rate(2)
  tab.resize(width, height)
  for ending in Ending.all {
    moves = moves_to(ending, evening)
    var button = 0
    loop {
      // This closes any dialog and brings the view back down, more quickly than a reload.
      tab.press("escape")
      tab.press_in(css(".jobs li:first-child button"), "enter")
      save(tab, evening, 253, moves)
      expect tab.count(css("dialog, .finale")) == 0
      if ending == :standing_back { guest.choose("See it all") }
      box = tab.bounding_boxes(css(".bar-buttons button")).get(button) else break
      pixel = Point { x: box.x + 0.5 * box.width, y: box.y + 0.75 * box.height }
      expect_game_to_outlast_taps(guest, pixel)
      button += 1
    }
  }
}

test "going on takes two presses from any won game, and only the second clears it" {
  set_time_limit(180s)
  (evening, onward, next) = each(
    (Evening.friday, "On to Saturday", "Saturday on street 253"),
    (:saturday, "On to Sunday", "Sunday on street 253"),
    (:sunday, "On to street 254", "Sunday on street 254"),
  )
  guest = resume(evening, 253, [])
  holding = moves_to(:holding_a_cord, evening)
  for moves in [moves_to(:won, evening), holding, holding + [:touch_plug(1)]] {
    save(guest.tab, evening, 253, moves)
    won = guest.saved()
    guest.choose(onward)
    expect guest.saved() == won and guest.tab.has_text(css("dialog"), "clears your notebook")
    guest.choose("Go on")
    expect guest.tab.is_visible(next) and guest.tab.count(css("dialog, .done")) == 0
  }
}

test "after the last street's Sunday, she goes on to the first street's" {
  set_time_limit(120s)
  guest = resume(:sunday, 999, winning(:sunday, 999))
  for button in ["On to street 1", "Go on"] { guest.choose(button) }
  expect guest.saved() == `{"evening":"sunday","number":1,"moves":[],"has_calls":true}`
  expect guest.tab.is_visible("Sunday on street 1")
}

test "the question about going on is dropped by Enter, by Escape, and when another tab moves on" {
  guest = resume(:friday, 253, to_win).in_motion(frames_a_second)
  (tab, won) = (guest.tab, guest.saved())
  for key in ["enter", "escape"] {
    tab.press_in("On to Saturday", "enter")
    expect tab.is_visible("On to Saturday?")
    tab.press(key)
    expect guest.saved() == won and tab.count(css("dialog")) == 0
  }

  guest.choose("On to Saturday")
  save(tab, :saturday, 253, moves_to(:won, :saturday))
  expect tab.count(css("dialog")) == 0 and tab.is_visible("On to Sunday")
}

const chooser = "Friday on street 253"

test "on a small phone, a second tap where she opened the dialog keeps her game" {
  set_time_limit(180s)
  window = each((375, 667), (360, 640), (390, 664))
  guest = resume(:friday, 253, to_traced_call).in_motion(frames_a_second, window: window)
  for pause in [600ms, 1200ms] {
    pixel = guest.middle_pixel(chooser)
    for _ in 0..2 {
      guest.press(:finger, pixel)
      wait(pause)
    }

    guest.tab.reload()
    expect guest.tab.is_visible("10 of 15 cords")
  }

  for button in [chooser, "Start over"] { guest.tab.tap(button) }
  expect guest.saved() == `{"evening":"friday","number":253,"moves":[],"has_calls":true}`
}

test "no number of taps on the button that opens the dialog clears her game, wherever that is" {
  set_time_limit(300s)
  guest = resume(:friday, 253, to_traced_call)
  tab = guest.tab
  tab.set_frame_rate(2)

  // The button moves with the window's height and with the divider.
  (width, heights, divider_steps) = each(
    (375, [480, 560, 620, 660, 700], 0),
    (390, [700, 740, 780, 844, 932], 2),
    (720, [320, 400, 480, 560, 800], 0),
  )
  for height in heights {
    guest.resize((width, height))
    for _ in 0..divider_steps { tab.press_in(css("[role=separator]"), "up") }
    box = tab.bounding_box(chooser)
    for share in [0.2, 0.8] {
      pixel = Point { x: box.x + share * box.width, y: box.y + share * box.height }
      expect_game_to_outlast_taps(guest, pixel)
      tab.press("escape")
    }

    // No finger is broad enough to reach the dialog from there.
    guest.choose(chooser)
    dialog = tab.bounding_box(css("dialog"))
    reach = BoundingBox {
      x: box.x - 15.0,
      y: box.y - 15.0,
      width: box.width + 30.0,
      height: box.height + 30.0,
    }

    expect not dialog.overlaps(reach)
      and 0.0 <= dialog.y
      and dialog.y + dialog.height <= F64(height)
    guest.choose("Stay here")
  }
}
