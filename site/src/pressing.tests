// People press twice by habit, and the second press mustn't be taken for another move.
import test_tabs { css, wait }
import ./playing { Guest, arrive, cotton_candy, popcorn, strip_c }
import ./shapes/point { Point, center_of }

with test_tabs

// Brings a point of the street to the middle of the frame, and shows the crosshair on it.
fn aim_keys(guest: Guest, point: Point) {
  _ = guest.scroll(point, guest.middle_pixel("The street"))
  for key in ["left", "right"] { guest.tab.press_in("The street", key) }
}

test "Enter twice on the right plug doesn't pull the one beside it, as the view moves on" {
  guest = arrive()
  guest.click_stall(cotton_candy)
  guest.tab.set_frame_rate(60)
  aim_keys(guest, center_of(guest.fair.plug_cell(cotton_candy)))
  guest.tab.press("enter")
  wait(60ms)
  guest.tab.press("enter")
  expect guest.tab.texts(css(".tally li")) == ["1 of 15 cords", "0 wrong plugs", "0 hints"]
}

test "an unhurried double click on the right plug doesn't pull it out again" {
  guest = arrive()
  guest.choose("Help Mabel")
  pixel = guest.scroll(center_of(guest.fair.plug_cell(popcorn)), Point { x: 200.0, y: 200.0 })
  guest.tab.point_at("The street", pixel.x, pixel.y)
  for _ in 0..2 {
    guest.tab.pointer_down()
    guest.tab.pointer_up()
    wait(420ms)
  }

  expect guest.hears().starts_with("That plug had worked loose.")
}

test "a double click on Stay here doesn't pull a plug that the dialog was hiding" {
  guest = arrive()
  guest.choose("Help Mabel")
  guest.choose("Friday on street 253")
  button = guest.middle_pixel("Stay here")
  guest.choose("Stay here")
  expect guest.scroll(center_of(guest.fair.plug_cell(strip_c)), button).distance(button) < 2.0
  guest.choose("Friday on street 253")
  guest.tab.double_click("Stay here")
  expect guest.tab.texts(css(".tally li")) == ["0 of 15 cords", "0 wrong plugs", "0 hints"]
}
