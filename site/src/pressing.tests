// People press twice by habit, and the second press mustn't be taken for another move.
import test_tabs { css, wait }
import ./helpers/games { carousel, cotton_candy, popcorn, strip_c, strip_d, to_traced_call }
import ./helpers/guest { Guest, Pointer, arrive, resume, save }
import ./shapes/point { Point, center_of, middle_of }

with test_tabs

// Brings a point of the street to the middle of the frame, and shows the crosshair on it.
fn aim_keys(guest: Guest, point: Point) {
  _ = guest.scroll(point, guest.middle_pixel("The street"))
  for key in ["left", "right"] { guest.tab.press_in("The street", key) }
}

test "Enter twice on the right plug doesn't pull the one beside it, as the view moves on" {
  guest = arrive()
  guest.click_stall(cotton_candy)
  guest.tab.set_frame_rate(60)
  aim_keys(guest, center_of(guest.fair.plug_cell(cotton_candy)))
  guest.tab.press("enter")
  wait(60ms)
  guest.tab.press("enter")
  expect guest.tab.texts(css(".tally li")) == ["1 of 15 cords", "0 wrong plugs", "0 hints"]
}

test "an unhurried double click on the right plug doesn't pull it out again" {
  guest = arrive()
  guest.choose("Help Mabel")
  pixel = guest.scroll(center_of(guest.fair.plug_cell(popcorn)), Point { x: 200.0, y: 200.0 })
  for _ in 0..2 {
    guest.press(:mouse, pixel)
    wait(420ms)
  }

  expect guest.hears().starts_with("That plug had worked loose.")
}

test "a double click on Stay here doesn't pull a plug that the dialog was hiding" {
  guest = arrive()
  guest.choose("Help Mabel")
  guest.choose("Friday on street 253")
  button = guest.middle_pixel("Stay here")
  guest.choose("Stay here")
  expect guest.scroll(center_of(guest.fair.plug_cell(strip_c)), button).distance(button) < 2.0
  guest.choose("Friday on street 253")
  guest.tab.double_click("Stay here")
  expect guest.tab.texts(css(".tally li")) == ["0 of 15 cords", "0 wrong plugs", "0 hints"]
}

type Way = by(Pointer) | keys

const ways: List<Way> = [:by(:mouse), :by(:finger), :keys]

// Brings a point of the street to the middle of the frame, where `press_middle` will touch it.
fn aim(guest: Guest, way: Way, point: Point) {
  middle = guest.middle_pixel("The street")
  expect guest.scroll(point, middle).distance(middle) < 2.0
  if way == :keys { aim_keys(guest, point) }
}

// A hand never comes down twice on quite the same pixel, so `slip` moves it sideways.
fn press_middle(guest: Guest, way: Way, slip: F64 = 0.0) {
  match way {
    :by(pointer) => guest.press(pointer, guest.middle_pixel("The street") + Point { x: slip })
    :keys => guest.tab.press("enter")
  }
}

fn start_afresh(guest: Guest) {
  save(guest.tab, :friday, 253, [:pick_up(popcorn)])
  wait(1s)
}

test "quick presses on the street make just one move, however they're made and whatever is there" {
  set_time_limit(180s)
  (guest, way) = (resume(:friday, 253, []), each(ways))
  targets = [
    center_of(guest.fair.plug_cell(popcorn)),
    center_of(guest.fair.plug_cell(strip_c)),
    center_of(guest.fair.cord(popcorn).cells[guest.fair.last_step(popcorn) - 3]),
    middle_of(guest.fair.fixtures[carousel].plot),
  ]
  for target in targets {
    start_afresh(guest)
    before = guest.saved()
    aim(guest, way, target)
    press_middle(guest, way)
    once = guest.saved()
    expect once != before
    for pause in [480ms, 30ms, 250ms] {
      wait(pause)
      press_middle(guest, way, slip: 5.0)
      expect guest.saved() == once
    }
  }
}

test "the rest of a double press that closes the dialog doesn't reach the street" {
  set_time_limit(180s)
  guest = resume(:friday, 253, [])
  guest.choose("Friday on street 253")
  (button, backdrop) = (guest.middle_pixel("Stay here"), Point { x: 300.0, y: 400.0 })
  guest.choose("Stay here")
  for pixel in [button, backdrop] {
    expect guest.scroll(center_of(guest.fair.plug_cell(strip_c)), pixel).distance(pixel) < 2.0
    before = guest.saved()
    guest.choose("Friday on street 253")
    for _ in 0..2 {
      guest.press(:mouse, pixel)
      wait(300ms)
    }

    wait(1s)
    expect guest.saved() == before and not guest.tab.is_visible("Stay here")
    guest.click_pixel(pixel)
    expect guest.saved() != before
  }
}

test "a press counts after a pause, and at once if she has aimed again" {
  set_time_limit(180s)
  (guest, way) = (resume(:friday, 253, []), each(ways))
  aim(guest, way, center_of(guest.fair.plug_cell(strip_c)))
  press_middle(guest, way)
  expect guest.tab.count(css(".plug.out")) == 1
  wait(520ms)
  press_middle(guest, way)
  expect guest.tab.count(css(".plug.out")) == 0

  // The next outlet has a plug too. She goes to it, and then brings the first one back.
  if way == :keys { guest.tab.press("right") }
  press_middle(guest, way, slip: 35.0)
  expect guest.tab.count(css(".plug.out")) == 1
  if way == :keys { guest.tab.press("left") } else { guest.tab.scroll_by("The street", -35.0, 0.0) }
  press_middle(guest, way, slip: 35.0)
  expect guest.tab.count(css(".plug.out")) == 2
}

test "a held key that puts a plug back in the diagram doesn't pull it again during a call" {
  guest = resume(:friday, 253, to_traced_call)
  (tab, key) = (guest.tab, each("space", "enter"))
  tab.press_in("Unplug strip D", key)
  expect tab.count(css(".plug.out")) == 1 and guest.wrong_plugs() == "1 wrong plug"
  tab.key_down(key)
  for _ in 0..3 {
    tab.key_repeat(key)
    expect tab.count(css(".plug.out")) == 0 and guest.wrong_plugs() == "1 wrong plug"
  }

  tab.key_up(key)
  expect guest.moves() == to_traced_call + [:touch_plug(strip_d), :touch_plug(strip_d)]
}
