// These read the drawing back, since no claim says what a view draws.
import test_tabs { BrowserTab, css }
import ../helpers/games { carousel, castle, popcorn, strip_a, strip_c, tracing_every_cord }
import ../helpers/guest { Guest, arrive, resume, save }
import ../planner/planner { plan_fair }
import ../rules/cast { Evening }
import ../rules/game { Move, tracing }
import ../rules/grid { Cell }
import ../shapes/curves { Arc, curves_of }
import ../shapes/point { Point, center_of }

with test_tabs

// The two ends of a cord's path, in the window's pixels.
fn ends_of(guest: Guest, node: Int) -> (Point, Point) {
  (arcs, street) = (arcs_in(guest.tab, "[data-cord='{node}']"), guest.placement())
  (street.pixel_of(arcs[0].from), street.pixel_of(arcs[arcs.size - 1].to))
}

fn is_on(point: Point, box: test_tabs.BoundingBox) -> Bool {
  box.overlaps(test_tabs.BoundingBox {
    x: point.x - 1.0,
    y: point.y - 1.0,
    width: 2.0,
    height: 2.0,
  })
}

test "each cord is drawn from what it powers to a plug of its color, in the strip that feeds it" {
  guest = arrive()
  tab = guest.tab
  plugs = tab.bounding_boxes(css(".plug"))
  cords: List<(Int, Text, Text, Text)> = [
    (popcorn, "stall=popcorn", "green", "B"),
    (carousel, "stall=carousel", "green", "A"),
    (castle, "stall=castle", "orange", "D"),
    (strip_a, "strip=A", "blue", "B"),
    (strip_c, "strip=C", "pink", "E"),
  ]
  for (node, owner, color, strip) in cords {
    (start, end) = ends_of(guest, node)
    plug = plugs[node - 1]
    expect is_on(start, tab.bounding_box(css("[data-{owner}]"))) and is_on(end, plug)
    expect plug.overlaps(tab.bounding_box(css("[data-strip={strip}]")))
    expect tab.bounding_boxes(css(".plug.cord-{color}")).has(plug)
    expect tab.count(css(".cord-{color}[data-cord='{node}']")) == 1
  }
}

test "each cover is clipped to the plot that the rules know" {
  guest = arrive()
  expect guest.tab.count(css(".cover")) == guest.fair.tangle.covers.size
  for plot in guest.fair.tangle.covers {
    place = "[x='{plot.x * 32}'][y='{plot.y * 32}']"
    size = "[width='{plot.width * 32}'][height='{plot.height * 32}']"
    expect guest.tab.count(css("svg.cover{place}{size}")) == 1
  }
}

fn arrive_each_evening(moves: [Move]) -> Guest {
  (evening, number) = each((Evening.friday, 3), (Evening.saturday, 40), (Evening.sunday, 999))
  resume(evening, number, moves)
}

// The arcs in a length of cord, whose outline, jacket and marking all have to follow one path.
fn arcs_in(tab: BrowserTab, length: Str) -> List<Arc> {
  path = tab.attribute(css("{length} > .outline"), "d") else panic("a length has a path")
  expect tab.attribute(css("{length} > .outline + .jacket"), "d") == path
  expect tab.attribute(css("{length} > .jacket + .marking"), "d") == path
  var arcs = List<Arc>()
  for stroke in path.split('M') {
    numbers = stroke.replace("Q", " ").split(' ').list().filter_map(word => word.to_float())
    points =
      List.filled_by(numbers.size / 2, i => Point { x: numbers[2 * i], y: numbers[2 * i + 1] })
    for i in 1..points.size by 2 {
      arcs.push(Arc { from: points[i - 1], control: points[i], to: points[i + 1] })
    }
  }

  arcs
}

fn arcs_of(guest: Guest, part: Str, node: Int) -> List<Arc> {
  arcs_in(guest.tab, ".cord-{guest.fair.cord(node).color.name}[data-{part}='{node}']")
}

// A path's numbers are rounded to one decimal place.
fn are_alike(a: Arc, b: Arc) -> Bool {
  [a.from - b.from, a.control - b.control, a.to - b.to].all(gap => gap.length() < 0.1)
}

fn tag_of(guest: Guest, node: Int) -> Text {
  match guest.fair.fixtures[node].role {
    :the_socket => ".socket"
    :strip(letter) => "[data-strip={letter}]"
    :appliance(appliance) => "[data-stall={appliance.name}]"
  }
}

// The part of a drawing that cords meet.
fn terminal_of(guest: Guest, node: Int) -> Text {
  part = if guest.fair.fixtures[node].role is :strip(_) { "" } else { " > circle:last-of-type" }
  tag_of(guest, node) + part
}

test "every cord is drawn along its measured curve, from its owner to a plug in its feeder" {
  set_time_limit(180s)
  guest = arrive_each_evening([])
  (tab, curves, street) = (guest.tab, curves_of(guest.fair), guest.placement())
  fixtures = guest.fair.nodes().map(node => tab.bounding_box(css(terminal_of(guest, node))))
  (plugs, casings) = (tab.bounding_boxes(css(".plug")), tab.bounding_boxes(css(".casing")))
  for node in 1..curves.size {
    arcs = arcs_of(guest, "cord", node)
    expect arcs.size == guest.fair.cord(node).cells.size - 2
    for step, arc in arcs { expect are_alike(arc, curves[node].arc(step)) }
    expect is_on(street.pixel_of(arcs[0].from), fixtures[node])
    expect is_on(street.pixel_of(arcs[arcs.size - 1].to), plugs[node - 1])

    outlet = street.pixel_of(center_of(guest.fair.plug_cell(node)))
    expect is_on(outlet, casings[node - 1])
    expect is_on(outlet, fixtures[guest.fair.wiring.feeders[node]])
    color = ".cord-{guest.fair.cord(node).color.name}"
    expect tab.count(css("{color}[data-plug='{node}'] > {color}")) == 1
  }
}

test "at each crossing, and nowhere else, a piece of just one cord is drawn again, in its color" {
  set_time_limit(180s)
  guest = arrive_each_evening([])
  var passes = Map<Cell, List<Bool>>()
  for node in 1..guest.fair.fixtures.size {
    (arcs, bridges) = (arcs_of(guest, "cord", node), arcs_of(guest, "bridges", node))
    expect bridges.all(bridge => arcs.has(bridge))
    for step, cell in guest.fair.cord(node).cells {
      passes.get_or_insert(cell, []).push(step < arcs.size and bridges.has(arcs[step]))
    }
  }

  expect passes.count((_, are_on_top) => are_on_top.size == 2) > 20
  for _, are_on_top in passes { expect are_on_top.count(it => it) == are_on_top.size - 1 }
}

test "the pieces on top are painted after all of the cords, then the tape, and the covers last" {
  tab = resume(:friday, 253, tracing([popcorn])).tab
  layers = ["[data-cord]", "[data-bridges]", ".tape", ":is(.strip, .socket)", ".plug", ".cover"]
  for i in 1..layers.size {
    expect tab.count(css("{layers[i - 1]} + {layers[i]}")) == 1
    expect tab.count(css("{layers[i]} ~ {layers[i - 1]}")) == 0
  }

  // Nothing else is painted over a cord.
  expect tab.count(css("#tangle > *")) == layers.sum(layer => tab.count(css(layer)))
  expect tab.count(css(".world > #tangle:last-child")) == 1
}

test "a pulled plug is drawn beside its outlet, where a click finds it" {
  set_time_limit(180s)
  guest = arrive_each_evening([:touch_plug(1), :touch_plug(2), :touch_plug(15)])
  expect guest.tab.count(css(".plug.out")) == 3
  street = guest.placement()
  for node in [1, 2, 15] {
    casing = guest.tab.bounding_box(css(".out[data-plug='{node}'] .casing"))
    cells = guest.fair.cord(node).cells
    expect is_on(street.pixel_of(center_of(cells[cells.size - 2])), casing)
    expect not is_on(street.pixel_of(center_of(cells[cells.size - 1])), casing)
  }
}

test "each plug darkens just the stalls and strips beyond it" {
  set_time_limit(180s)
  fair = plan_fair(:sunday, 999)
  mending = tracing_every_cord(:sunday, 999)
  guest = resume(:sunday, 999, mending)
  for plug in 1..fair.fixtures.size {
    save(guest.tab, :sunday, 999, mending + [:touch_plug(plug)])
    var dark: List<Int> = [plug]
    for node in plug..fair.fixtures.size {
      if dark.has(fair.wiring.feeders[node]) { dark.push(node) }
    }

    names = dark.map(node => tag_of(guest, node)).join(", ")
    expect guest.tab.count(css(":is({names}):not(.live)")) == dark.size
    expect guest.tab.count(css(":is(.stall, .strip):not(.live)")) == dark.size
    lit_count = fair.appliances().count(node => not dark.has(node))
    expect guest.tab.count(css(".locator .lit")) == lit_count
    expect guest.tab.count(css("[fill='url(#lamplight)']")) == lit_count
  }
}
