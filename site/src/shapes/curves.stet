// Turns each cord's cells into a smooth curve, and decides which cord is on top at each crossing.
import ../rules/fair { Fair, poles_of }
import ../rules/grid { Cell, Plot }
import ../rules/tangle { lie }
import ./point { Point, center_of }

// An anchor strays at most this far from the center of its cell, which keeps neighbors apart.
const slack = Point { x: 9.0, y: 9.0 }
const smoothing_passes = 6
const sway = 9.0

// An overhead cord is this far above the center of its row at a pole, and droops by `sag` between.
pub const pole_rise = 28.0
const sag = 37.0

// A curve has an anchor for each step of its cord. `bridges` are the steps where it's on top.
pub data Curve { anchors: List<Point>, bridges: List<Int> }

// The result is indexed by node, so the socket has an empty curve.
pub fn curves_of(fair: Fair) -> List<Curve> {
  crossings = crossings_of(fair)
  var is_horizontal_on_top = Map<Cell, Bool>()
  var curves: List<Curve> = [Curve { anchors: [], bridges: [] }]
  for cord in fair.tangle.cords {
    var bridges = List<Int>(), was_on_top = false
    for step, cell in cord.cells {
      if not crossings.has(cell) { continue }

      // A cord goes over and under by turns where it can, which is what makes a knot look tied.
      is_horizontal = lie(cord.cells, step) == :horizontal
      preferred = span_over(cell, fair.spans) is not none or is_horizontal != was_on_top
      was_on_top = is_horizontal_on_top.get_or_insert(cell, preferred) == is_horizontal
      if was_on_top { bridges.push(step) }
    }

    curves.push(Curve { anchors: anchors_of(cord.cells, crossings, fair), bridges })
  }

  curves
}

fn crossings_of(fair: Fair) -> Set<Cell> {
  var seen = Set<Cell>(), crossings = Set<Cell>()
  for cord in fair.tangle.cords {
    for cell in cord.cells {
      if seen.has(cell) { crossings.add(cell) } else { seen.add(cell) }
    }
  }

  crossings
}

fn span_over(cell: Cell, spans: [Plot]) -> Plot? {
  spans.first_where(span => span.has(cell) and cell.y == span.y)
}

// Lets the cord spring toward the gentlest bends that the slack in each of its cells allows.
// Its last three anchors stay put, so that it meets its plug in a straight line.
fn anchors_of(cells: [Cell], crossings: Set<Cell>, fair: Fair) -> List<Point> {
  centers = cells.map(center_of)
  limits = List.filled_by(cells.size, step => slack_at(cells, step, crossings, fair.tangle.covers))
  var anchors = copy centers
  for step in 2..cells.size - 3 { anchors[step] += swaying(centers[step]) }
  for _ in 0..smoothing_passes {
    for step in 2..cells.size - 3 {
      (near, far) = (anchors[step - 1] + anchors[step + 1], anchors[step - 2] + anchors[step + 2])
      relaxed = (near * 4.0 - far) / 6.0
      anchors[step] = relaxed.clamped(centers[step] - limits[step], centers[step] + limits[step])
    }
  }

  List.filled_by(cells.size, step => anchor_aloft(cells, step, fair.spans) else anchors[step])
}

// There's less slack by a crossing, to keep it wide, and by a cover, so as not to cut its corner.
fn slack_at(cells: [Cell], step: Int, crossings: Set<Cell>, covers: [Plot]) -> Point {
  cell = cells[step]
  if crossings.has(cell) { return slack / 4.0 }
  is_by_crossing = cells[max(step - 1, 0)..min(step + 2, cells.size)].any(it => crossings.has(it))
  is_by_cover = covers.any(cover => cover.grown(1).has(cell) and not cover.has(cell))
  if is_by_crossing or is_by_cover { slack / 2.0 } else { slack }
}

// Neighbors sway nearly alike, so this takes the stiffness out of straight runs without crowding.
fn swaying(center: Point) -> Point {
  Point {
    x: (center.y / 41.0 + center.x / 190.0).sin(),
    y: (center.x / 47.0 + center.y / 170.0).sin(),
  } * sway
}

// Where a cord is as it winds up a pole or hangs between two, or none if it's on the ground.
pub fn anchor_aloft(cells: [Cell], step: Int, spans: [Plot]) -> Point? {
  cell = cells[step]
  span = try spans.first_where(it => it.has(cell))
  if cell.y == span.y and lie(cells, step) != :vertical {
    along = F64(cell.x - span.x) / F64(span.width - 1)
    return center_of(cell) + Point { y: 4.0 * sag * along * (1.0 - along) - pole_rise }
  }

  if not poles_of(span).any(pole => pole.has(cell)) { return none }
  center_of(cell) + Point { x: if cell.y % 2 == 0 { slack.x } else { -slack.x } }
}

// The part of a curve that's in one cell, as a quadratic Bézier curve.
pub data Arc { from: Point, control: Point, to: Point }

pub fn Curve.arc(self, step: Int) -> Arc {
  control = @anchors[step]
  (before, after) = (@anchors[max(step - 1, 0)], @anchors[min(step + 1, @anchors.size - 1)])
  Arc { from: (before + control) / 2.0, control, to: (control + after) / 2.0 }
}

pub fn Arc.point_at(self, along: F64) -> Point {
  left = 1.0 - along
  @from * (left * left) + @control * (2.0 * left * along) + @to * (along * along)
}

pub fn Curve.point_at(self, step: Int) -> Point { @arc(step).point_at(0.5) }

// An SVG path for the steps from `first` to `last`, including both.
pub fn Curve.path(self, first: Int, last: Int) -> Text {
  var path = "M{@arc(first).from.written()}"
  for step in first..=last {
    arc = @arc(step)
    path.add("Q{arc.control.written()} {arc.to.written()}")
  }

  path
}
