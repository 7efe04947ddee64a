// Turns each cord's cells into a smooth curve, and decides which cord is on top at each crossing.
import ../rules/fair { Fair }
import ../rules/grid { Cell, Plot }
import ../rules/tangle { lie }
import ./point { Point, center_of }

// An anchor strays at most this far from the center of its cell, which keeps neighbors apart.
const slack = Point { x: 9.0, y: 9.0 }
const smoothing_passes = 3
const sway = 4.0

// An overhead cord is this far above the center of its row at a pole, and droops by `sag` between.
pub const pole_rise = 28.0
const sag = 37.0

// A curve has an anchor for each step of its cord. `bridges` are the steps where it's on top.
pub data Curve { anchors: List<Point>, bridges: List<Int> }

// The result is indexed by node, so the socket has an empty curve.
pub fn curves_of(fair: Fair) -> List<Curve> {
  crossings = crossings_of(fair)
  var is_horizontal_on_top = Map<Cell, Bool>()
  var curves: List<Curve> = [Curve { anchors: [], bridges: [] }]
  for cord in fair.tangle.cords {
    var bridges = List<Int>(), was_on_top = false
    for step, cell in cord.cells {
      if not crossings.has(cell) { continue }

      // A cord goes over and under by turns where it can, which is what makes a knot look tied.
      is_horizontal = lie(cord.cells, step) == :horizontal
      preferred = span_over(cell, fair.spans) is not none or is_horizontal != was_on_top
      was_on_top = is_horizontal_on_top.get_or_insert(cell, preferred) == is_horizontal
      if was_on_top { bridges.push(step) }
    }

    curves.push(Curve { anchors: anchors_of(cord.cells, crossings, fair.spans), bridges })
  }

  curves
}

fn crossings_of(fair: Fair) -> Set<Cell> {
  var seen = Set<Cell>(), crossings = Set<Cell>()
  for cord in fair.tangle.cords {
    for cell in cord.cells {
      if seen.has(cell) { crossings.add(cell) } else { seen.add(cell) }
    }
  }

  crossings
}

fn span_over(cell: Cell, spans: [Plot]) -> Plot? {
  spans.first_where(span => span.has(cell) and cell.y == span.y)
}

fn anchors_of(cells: [Cell], crossings: Set<Cell>, spans: [Plot]) -> List<Point> {
  var anchors = cells.map(center_of)
  for pass in 1..=smoothing_passes {
    before = copy anchors

    // The ends and the crossings stay put, so that plugs go in straight and crossings stay wide.
    for step in 2..cells.size - 2 {
      if crossings.has(cells[step]) { continue }
      center = center_of(cells[step])
      var anchor = (before[step - 1] + before[step] * 2.0 + before[step + 1]) / 4.0
      if pass == smoothing_passes { anchor += swaying(center) }
      is_by_crossing = crossings.has(cells[step - 1]) or crossings.has(cells[step + 1])
      limit = if is_by_crossing { slack / 2.0 } else { slack }
      anchors[step] = anchor.clamped(center - limit, center + limit)
    }
  }

  List.filled_by(cells.size, step => anchor_aloft(cells, step, spans) else anchors[step])
}

// Neighbors sway nearly alike, so this takes the stiffness out of straight runs without crowding.
fn swaying(center: Point) -> Point {
  Point {
    x: (center.y / 31.0 + center.x / 190.0).sin(),
    y: (center.x / 37.0 + center.y / 170.0).sin(),
  } * sway
}

// Where a cord is as it winds up a pole or hangs between two, or none if it's on the ground.
fn anchor_aloft(cells: [Cell], step: Int, spans: [Plot]) -> Point? {
  cell = cells[step]
  span = try spans.first_where(it => it.has(cell))
  is_on_pole = cell.x == span.x or cell.x == span.x + span.width - 1
  if cell.y == span.y and lie(cells, step) != :vertical {
    along = F64(cell.x - span.x) / F64(span.width - 1)
    return center_of(cell) + Point { y: 4.0 * sag * along * (1.0 - along) - pole_rise }
  }

  if not is_on_pole { return none }
  center_of(cell) + Point { x: if cell.y % 2 == 0 { slack.x } else { -slack.x } }
}

// The part of a curve that's in one cell, as a quadratic Bézier curve.
pub data Arc { from: Point, control: Point, to: Point }

pub fn Curve.arc(self, step: Int) -> Arc {
  control = @anchors[step]
  (before, after) = (@anchors[max(step - 1, 0)], @anchors[min(step + 1, @anchors.size - 1)])
  Arc { from: (before + control) / 2.0, control, to: (control + after) / 2.0 }
}

pub fn Arc.point_at(self, along: F64) -> Point {
  left = 1.0 - along
  @from * (left * left) + @control * (2.0 * left * along) + @to * (along * along)
}

pub fn Curve.point_at(self, step: Int) -> Point { @arc(step).point_at(0.5) }

// An SVG path for the steps from `first` to `last`, including both.
pub fn Curve.path(self, first: Int, last: Int) -> Text {
  var path = "M{@arc(first).from.written()}"
  for step in first..=last {
    arc = @arc(step)
    path.add("Q{arc.control.written()} {arc.to.written()}")
  }

  path
}
