// These measure the pieces against the fair and its curves, without the code that placed them.
import ../planner/detours { strand_over }
import ../planner/planner { plan_fair, streets_tried }
import ../rules/cast { Evening }
import ../rules/game { Game, tracing }
import ./aim { move_at }
import ./curves { cord_width, curves_of }

fn is_pole(fair: Fair, cell: Cell) -> Bool {
  fair.spans.any(span => span.has(cell) and (cell.x == span.x or cell.x == span.x + span.width - 1))
}

// The steps of a cord that are left once those under covers and from pole to pole are taken out.
fn steps_in_the_open(fair: Fair, node: Int) -> List<Int> {
  cells = fair.cord(node).cells
  overhead = fair.spans.map(strand_over).filter(strand => strand.all(cell => cells.has(cell)))
  var steps = List<Int>()
  for step, cell in cells {
    // A cord may also pass beneath its own span, from north to south.
    is_aloft = overhead.any(strand => strand.has(cell) and strand.has(cells[step - 1]))
    if is_aloft or is_pole(fair, cell) { continue }
    if not fair.tangle.covers.any(cover => cover.has(cell)) { steps.push(step) }
  }

  steps
}

// A point of a piece, where -1 and 1 are its edges.
fn point_of(piece: Piece, across: F64, along: F64) -> Point {
  (a, b) = (across * tape_length / 2.0, along * tape_width / 2.0)
  (x, y) = (piece.forward.x, piece.forward.y)
  piece.middle + Point { x: b * x - a * y, y: b * y + a * x }
}

fn corners_of(piece: Piece) -> List<Point> {
  [-1.0, 1.0].flat_map(across => [point_of(piece, across, -1.0), point_of(piece, across, 1.0)])
}

fn distance_to(piece: Piece, point: Point) -> F64 {
  (offset, x, y) = (point - piece.middle, piece.forward.x, piece.forward.y)
  Point {
    x: max((offset.y * x - offset.x * y).abs() - tape_length / 2.0, 0.0),
    y: max((offset.x * x + offset.y * y).abs() - tape_width / 2.0, 0.0),
  }.length()
}

test "in every fair, each cord has tape from end to end, about one piece to five open cells" {
  set_time_limit(5m)
  fair = plan_fair(each(Evening.all), each(1..=streets_tried))
  tape = tape_of(fair, curves_of(fair))
  expect tape.size == fair.fixtures.size and tape[0].is_empty()
  var cell_count = 0
  for node in 1..tape.size {
    open = steps_in_the_open(fair, node)
    cell_count += open.size
    places = tape[node].map(piece => open.find(piece.step) else panic("it isn't in the open"))
    expect places.size >= 1 and open.size / 7 <= places.size <= open.size / 5 + 1

    // Even in a crowded spot, no more than two pieces in a row are missing.
    expect places[0] < 10 and places[places.size - 1] >= open.size - 10
    for i in 1..places.size { expect 0 < places[i] - places[i - 1] < 15 }
  }

  expect 4.5 < F64(cell_count) / F64(tape.sum(pieces => pieces.size)) < 5.5
}

test "in every fair, a piece lies square across its cord, and touches no other cord or piece" {
  set_time_limit(5m)
  fair = plan_fair(each(Evening.all), each(1..=streets_tried))
  curves = curves_of(fair)
  tape = tape_of(fair, curves)
  pieces = tape.flat_map(it => it)
  for node in 1..tape.size {
    for piece in tape[node] {
      arc = curves[node].arc(piece.step)
      heading = arc.point_at(0.55) - arc.point_at(0.45)
      expect (piece.forward - heading / heading.length()).length() < 0.01

      // It reaches the ground on both sides.
      expect piece.middle.distance(arc.point_at(0.5)) + cord_width < tape_length / 2.0

      for other, curve in curves {
        for step, anchor in curve.anchors {
          is_own = other == node and (step - piece.step).abs() <= 1
          if is_own or anchor.distance(piece.middle) > 64.0 { continue }
          for i in 0..=12 {
            expect distance_to(piece, curve.arc(step).point_at(F64(i) / 12.0)) > cord_width / 2.0
          }
        }
      }

      for other in pieces {
        if other == piece or other.middle.distance(piece.middle) > 64.0 { continue }
        expect corners_of(other).all(corner => distance_to(piece, corner) > 2.0)
      }
    }
  }
}

test "in every fair, tape keeps off covers, poles, stalls, strips and people, and away from plugs" {
  set_time_limit(5m)
  fair = plan_fair(each(Evening.all), each(1..=streets_tried))
  curves = curves_of(fair)
  plots = fair.tangle.covers + fair.fixtures.map(fixture => fixture.plot)
  for piece in tape_of(fair, curves).flat_map(it => it) {
    for cell in corners_of(piece).map(corner => corner.cell()) {
      expect not is_pole(fair, cell) and not plots.any(plot => plot.has(cell))
      expect not fair.crowd.people.any(feet => cell == feet or cell == feet.toward(:north))
    }

    // A plug's casing is 24 across, whether it's in its outlet or a step short of it.
    for curve in curves[1..] {
      expect curve.anchors[curve.anchors.size - 2..].all(plug => distance_to(piece, plug) > 12.0)
    }
  }
}

test "a click on the middle of any piece finds its own cord" {
  set_time_limit(120s)
  fair = Frozen.of(plan_fair(:friday, 253))
  (game, curves) = (Game.replay(fair, tracing(fair.nodes().reversed())), curves_of(fair))
  for node, pieces in tape_of(fair, curves) {
    for piece in pieces {
      expect move_at(game, curves, piece.middle) is some(:pick_up(found) | :feel(found, _))
        and found == node
    }
  }
}
