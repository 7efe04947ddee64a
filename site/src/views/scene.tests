// These read the drawing back, since no claim says what a view draws.
import test_tabs { BrowserTab, css }
import ../playing { arrive }
import ../shapes/point { Point }

with test_tabs

// The two ends of a cord's path, in the window's pixels.
fn ends_of(tab: BrowserTab, node: Int) -> (Point, Point) {
  path = tab.attribute(css("[data-cord='{node}'] .jacket"), "d") else panic("every cord is drawn")
  numbers = path[1..].replace("Q", " ").split(' ').list().filter_map(word => word.to_float())
  world = tab.bounding_box(css(".world"))
  (corner, scale) = (Point { x: world.x, y: world.y }, world.width / 2560.0)
  (
    corner + Point { x: numbers[0], y: numbers[1] } * scale,
    corner + Point { x: numbers[numbers.size - 2], y: numbers[numbers.size - 1] } * scale,
  )
}

fn is_on(point: Point, box: test_tabs.BoundingBox) -> Bool {
  box.overlaps(test_tabs.BoundingBox {
    x: point.x - 1.0,
    y: point.y - 1.0,
    width: 2.0,
    height: 2.0,
  })
}

test "each cord is drawn from what it powers to a plug of its color, in the strip that feeds it" {
  tab = arrive().tab
  plugs = tab.bounding_boxes(css(".plug"))
  cords: List<(Int, Text, Text, Text)> = [
    (playing.popcorn, "stall=popcorn", "green", "B"),
    (playing.carousel, "stall=carousel", "green", "A"),
    (playing.castle, "stall=castle", "orange", "D"),
    (playing.strip_a, "strip=A", "blue", "B"),
    (playing.strip_c, "strip=C", "pink", "E"),
  ]
  for (node, owner, color, strip) in cords {
    (start, end) = ends_of(tab, node)
    plug = plugs[node - 1]
    expect is_on(start, tab.bounding_box(css("[data-{owner}]"))) and is_on(end, plug)
    expect plug.overlaps(tab.bounding_box(css("[data-strip={strip}]")))
    expect tab.bounding_boxes(css(".plug.cord-{color}")).has(plug)
    expect tab.count(css(".cord-{color}[data-cord='{node}']")) == 1
  }
}

test "each cover is clipped to the plot that the rules know" {
  guest = arrive()
  expect guest.tab.count(css(".cover")) == guest.fair.tangle.covers.size
  for plot in guest.fair.tangle.covers {
    place = "[x='{plot.x * 32}'][y='{plot.y * 32}']"
    size = "[width='{plot.width * 32}'][height='{plot.height * 32}']"
    expect guest.tab.count(css("svg.cover{place}{size}")) == 1
  }
}
