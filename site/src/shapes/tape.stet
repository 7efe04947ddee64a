// Decides where each cord's tape goes. It's settled for every cord at once, from the fair alone, so
// no piece shifts as more are traced.
import ../rules/fair { Fair, poles_of }
import ../rules/grid { Cell, Plot }
import ../rules/tangle { lie }
import ./curves { Curve, anchor_aloft }
import ./point { Point }

// With its outline, a piece is nearly a cell long and half a cell wide.
pub const tape_length = 28.0
pub const tape_width = 14.0
const cells_per_piece = 5

// A piece stays this far from the middle of any other cord, and from any other piece.
const clearance = 6.0

// Where cords run side by side, a piece may have to lie this far off center.
const shifts = [0.0, 4.0, -4.0]

// A piece lies across its cord at this step. `forward` is the cord's direction, with a length of 1.
pub data Piece { key step: Int, middle: Point, forward: Point }

// The result is indexed by node, as the curves are.
pub fn tape_of(fair: Fair, curves: [Curve]) -> List<List<Piece>> {
  claim result.size == fair.fixtures.size
  claim every node in 1..result.size {
    every piece in result[node] { is_in_the_open(fair, node, piece.step) }
  }

  var clutter = clutter_of(fair, curves)
  var tape: List<List<Piece>> = [[]]
  for node in 1..fair.fixtures.size { tape.push(tape_down(edit clutter, fair, node, curves[node])) }

  tape
}

// At this step the cord isn't under a cover, up a pole or overhead.
spec fn is_in_the_open(fair: Fair, node: Int, step: Int) -> Bool {
  require fair.wiring.has_cord(node)

  cells = fair.cord(node).cells
  cell = cells.get(step) else return false
  if any cover in fair.tangle.covers { cover.has(cell) } { return false }
  span = fair.spans.first_where(it => it.has(cell)) else return true
  span.x < cell.x < span.x + span.width - 1 and (cell.y > span.y or lie(cells, step) == :vertical)
}

// The steps at which a cord lies on the ground, and under no cover.
fn open_steps(fair: Fair, node: Int) -> List<Int> {
  proved require fair.wiring.has_cord(node)
  claim every step in result { is_in_the_open(fair, node, step) }

  cells = fair.cord(node).cells
  List.filled_by(cells.size, step => step).filter(step => {
    anchor_aloft(cells, step, fair.spans) is none
      and not fair.tangle.covers.any(cover => cover.has(cells[step]))
  })
}

// Tapes each stretch of about five open steps, as near to its middle as there's room.
fn tape_down(edit clutter: Clutter, fair: Fair, node: Int, curve: Curve) -> List<Piece> {
  proved require fair.wiring.has_cord(node)
  claim every piece in result { is_in_the_open(fair, node, piece.step) }

  (cells, steps) = (fair.cord(node).cells, open_steps(fair, node))
  count = steps.size.ceil_div(cells_per_piece)
  var pieces = List<Piece>()
  for i in 0..count {
    stretch = steps[i * steps.size / count..(i + 1) * steps.size / count]

    // Tape on the ground between two poles can seem to hang there, so it's a last resort.
    best_first = stretch.sorted_by(step => {
      (fair.spans.any(span => span.has(cells[step])), (step - stretch[stretch.size / 2]).abs())
    })

    piece = first_that_fits(clutter, node, curve, best_first) else continue
    for point in piece.outline() { clutter.add(Spot { point }) }
    pieces.push(piece)
  }

  pieces
}

fn first_that_fits(clutter: Clutter, node: Int, curve: Curve, steps: [Int]) -> Piece? {
  claim if result is some(piece) { steps.has(piece.step) }

  for shift in shifts {
    for step in steps {
      chord = curve.arc(step).to - curve.arc(step).from
      var piece = Piece { step, middle: curve.point_at(step), forward: chord / chord.length() }
      piece.middle += piece.sideways() * shift
      if clutter.has_room(node, piece) { return piece }
    }
  }

  none
}

fn Piece.sideways(self) -> Point { Point { x: -@forward.y, y: @forward.x } }

// Points around its edge, which are too close together for another piece to poke between.
fn Piece.outline(self) -> List<Point> {
  (across, along) = (@sideways() * tape_length / 2.0, @forward * tape_width / 2.0)
  spine = [-1.0, -0.5, 0.0, 0.5, 1.0].map(share => @middle + across * share)
  spine.flat_map(it => [it - along, it + along]) + [@middle - across, @middle + across]
}

fn Piece.is_near(self, point: Point) -> Bool {
  offset = point - @middle
  offset.dot(@sideways()).abs() < tape_length / 2.0 + clearance
    and offset.dot(@forward).abs() < tape_width / 2.0 + clearance
}

// A point on a piece of tape, or else on a cord, whose node and step it then has.
data Spot { point: Point, on_cord: (Int, Int)? = none }

// What tape keeps off: the cells where something stands, and the spots, which are filed by cell.
type Clutter { taken: Set<Cell>, spots: Map<Cell, List<Spot>> = Map() }

fn clutter_of(fair: Fair, curves: [Curve]) -> Clutter {
  poles = fair.spans.flat_map(poles_of)
  plots = poles + fair.tangle.covers + fair.fixtures.map(fixture => fixture.plot)
  people = fair.crowd.people.flat_map(feet => [feet, feet.toward(:north)])

  // A pulled plug lies one step short of its outlet.
  plugs = fair.tangle.cords.map(cord => cord.cells[cord.cells.size - 2])
  var clutter = Clutter { taken: Set.of(plots.flat_map(plot => plot.cells()) + people + plugs) }
  for node, curve in curves {
    for step in 0..curve.anchors.size {
      for along in [0.0, 0.2, 0.4, 0.6, 0.8, 1.0] {
        clutter.add(Spot { point: curve.arc(step).point_at(along), on_cord: (node, step) })
      }
    }
  }

  clutter
}

fn Clutter.add(edit self, spot: Spot) { @spots.get_or_insert(spot.point.cell(), []).push(spot) }

// A piece may touch nothing but its own stretch of cord, or another cord would look traced.
fn Clutter.has_room(self, node: Int, piece: Piece) -> Bool {
  if piece.outline().any(point => @taken.has(point.cell())) { return false }
  here = piece.middle.cell()
  for cell in Plot { x: here.x, y: here.y, width: 1, height: 1 }.grown(1).cells() {
    spots = @spots.get(cell) else continue
    for spot in spots {
      is_own =
        spot.on_cord is some((cord, step)) and cord == node and (step - piece.step).abs() <= 1
      if not is_own and piece.is_near(spot.point) { return false }
    }
  }

  true
}
