import random
import test_tabs { BrowserTab, css, open_tab, wait }
import ../helpers/games { popcorn, strip_c, to_win }
import ../helpers/guest { arrive, resume }
import ../rules/grid { Heading, Plot }
import ../shapes/point { Point, center_of, middle_of }

with test_tabs

fn left_edge(tab: BrowserTab) -> F64 { tab.bounding_box(css(".world")).x }

test "the street follows a drag, and stops following when the touch is interrupted" {
  tab = open_tab("/")
  wait(1s)
  before = left_edge(tab)
  tab.finger_down("The street", 400.0, 300.0)
  tab.finger_move("The street", 300.0, 300.0)
  expect left_edge(tab) == before - 100.0
  tab.cancel_touch()
  tab.point_at("The street", 100.0, 300.0)
  wait(1s)
  expect left_edge(tab) == before - 100.0
}

test "the wheel pans the street" {
  tab = open_tab("/")
  wait(1s)
  before = left_edge(tab)
  tab.scroll_by("The street", 60.0, 0.0)
  expect left_edge(tab) == before - 60.0
}

test "a drag that starts on a stall doesn't pick up its cord" {
  guest = arrive()
  guest.tab.point_at("The street", 470.0, 330.0)
  guest.tab.pointer_down()
  guest.tab.point_at("The street", 420.0, 330.0)
  wait(1s)
  guest.tab.pointer_up()
  expect guest.tab.count(css(".place")) == 0
  guest.tab.pointer_down()
  guest.tab.pointer_up()
  expect guest.tab.count(css(".place")) == 1
}

test "the arrow keys and Enter can find a plug" {
  guest = arrive()
  guest.choose("Help Mabel")
  (start, plug) = (guest.fair.cord(popcorn).cells[0], guest.fair.plug_cell(popcorn))
  for _ in 0..(plug.x - start.x).abs() {
    guest.tab.press(if plug.x > start.x { "right" } else { "left" })
  }

  for _ in 0..(plug.y - start.y).abs() {
    guest.tab.press(if plug.y > start.y { "down" } else { "up" })
  }

  crosshair = guest.tab.bounding_box(css(".crosshair"))
  expect crosshair.overlaps(guest.tab.bounding_box(css("[data-strip=B]")))
  guest.tab.press("enter")
  expect guest.hears().starts_with("That plug had worked loose.")
}

test "the thumbnail frames the patch that's in view" {
  tab = arrive().tab
  (world, map) = (tab.bounding_box(css(".world")), tab.bounding_box(css(".locator")))
  patch = tab.bounding_box(css(".locator rect"))
  expect ((patch.x - map.x) / map.width + world.x / world.width).abs() < 0.02
  expect ((patch.y - map.y) / map.height + world.y / world.height).abs() < 0.02
}

test "a click on the thumbnail doesn't pull a plug that's hidden behind it" {
  guest = arrive()
  guest.choose("Help Mabel")
  pixel =
    guest.scroll(center_of(guest.fair.plug_cell(strip_c)), guest.middle_pixel(css(".locator")))
  expect pixel.distance(guest.middle_pixel(css(".locator"))) < 10.0
  guest.click_pixel(pixel)
  expect guest.tab.texts(css(".tally li")) == ["0 of 15 cords", "0 wrong plugs", "0 hints"]
}

// All that's drawn in front of the street, apart from the finale's clear sky and its fireworks.
const panels = ".window > :not(#street, .finale), .finale > :not(.burst)"

test "no click reaches the street through something that's drawn in front of it" {
  set_time_limit(120s)
  has_won = each(false, true)
  guest = resume(:friday, 253, if has_won { to_win } else { [] })
  if has_won {
    // She comes close enough for the street to fill the frame, and the finale stays up.
    guest.choose("See it all")
    for _ in 0..3 { guest.tab.press_in("The street", "=") }
    expect guest.tab.is_visible("Friday is saved!")
  }

  // This stall is near the top and the middle, so it can be brought behind any panel.
  stall = guest.fair.appliances()
      .map(node => middle_of(guest.fair.fixtures[node].plot))
      .min_by(middle => middle.distance(Point { x: 1280.0, y: 500.0 }))
    else panic("there are stalls")
  (before, boxes) = (guest.saved(), guest.tab.bounding_boxes(css(panels)))
  expect not boxes.is_empty()
  for box in boxes {
    for share in [0.1, 0.5, 0.9] {
      pixel = Point { x: box.x + share * box.width, y: box.y + share * box.height }
      expect guest.scroll(stall, pixel).distance(pixel) < 2.0
      guest.click_pixel(pixel)
      expect guest.saved() == before
    }
  }

  // In the open, the same click makes a move.
  guest.click_pixel(guest.scroll(stall, Point { x: 460.0, y: 200.0 }))
  expect guest.saved() != before
}

test "zooming in at the bottom of the street leaves the crosshair where it was" {
  guest = arrive()
  guest.tab.focus("The street")
  for _ in 0..6 { guest.tab.press("shift+down") }
  before = guest.under_crosshair().cell()
  guest.tab.press("=")
  expect guest.under_crosshair().cell() == before
}

table arrow(heading: Heading) -> Str {
  :east  => "right"
  :south => "down"
  :west  => "left"
  :north => "up"
}

test "only the arrows move the crosshair, and it stays in sight, in the open and at every edge" {
  set_time_limit(180s)
  guest = resume(:friday, 253, [])
  (tab, ground) = (guest.tab, guest.fair.ground)
  street = Plot { ..ground, y: 0, height: ground.y + ground.height }
  tab.press_in("The street", "left")
  var cell = guest.under_crosshair().cell(), rng = random.new(1)

  // She walks right round the street, and zooms at random after each stride.
  for heading in Heading.all {
    while street.has(cell.toward(heading, steps: stride)) {
      tab.press("shift+{arrow(heading)}")
      cell = cell.toward(heading, steps: stride)
      tab.press(if rng.chance(0.5) { "=" } else { "-" })
      expect guest.under_crosshair().distance(center_of(cell)) < 1.0 and guest.sees(".crosshair")
    }
  }
}
