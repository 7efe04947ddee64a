// The tangle's claims are about cells. These tests measure the curves that are really drawn.
import ../planner/planner { plan_fair, streets_tried }
import ../rules/cast { Evening }
import ./point { cell_size }

// This includes the cord's dark outline.
pub const cord_width = 9.0

data Piece { node: Int, step: Int, cell: Cell, points: List<Point>, is_on_top: Bool }

fn pieces_by_cell(fair: Fair) -> Map<Cell, List<Piece>> {
  var pieces = Map<Cell, List<Piece>>()
  for node, curve in curves_of(fair) {
    for step in 0..curve.anchors.size {
      cell = fair.cord(node).cells[step]
      points = List.filled_by(13, i => curve.arc(step).point_at(F64(i) / 12.0))
      piece = Piece { node, step, cell, points, is_on_top: curve.bridges.has(step) }
      pieces.get_or_insert(cell, []).push(piece)
    }
  }

  pieces
}

// The least distance between two pieces, and the positions of the points that are that near.
fn nearest(a: Piece, b: Piece) -> (F64, Int, Int) {
  var best = (1000.0, 0, 0)
  for i, p in a.points {
    for j, q in b.points {
      if p.distance(q) < best.0 { best = (p.distance(q), i, j) }
    }
  }

  best
}

test "in every fair, at each crossing one cord is on top, and they meet at 60 degrees or more" {
  set_time_limit(5m)
  for _, pieces in pieces_by_cell(plan_fair(each(Evening.all), each(1..=streets_tried))) {
    [a, b] = pieces else continue
    expect a.is_on_top != b.is_on_top
    (gap, i, j) = nearest(a, b)
    (u, v) = (a.points[i + 1] - a.points[i - 1], b.points[j + 1] - b.points[j - 1])
    angle = ((u.x * v.x + u.y * v.y).abs() / (u.length() * v.length())).acos().to_degrees()
    expect angle >= 60.0

    // The piece on top reaches right across the other cord.
    (top, below) = if a.is_on_top { (a, b) } else { (b, a) }
    expect gap < cord_width / 2.0
    for end in [top.points[0], top.points[top.points.size - 1]] {
      expect below.points.all(point => point.distance(end) > cord_width / 2.0)
    }
  }
}

test "in every fair, away from their crossings, cords never touch" {
  set_time_limit(5m)
  pieces = pieces_by_cell(plan_fair(each(Evening.all), each(1..=streets_tried)))
  for cell, here in pieces {
    [a] = here else continue
    for neighbor in Plot { x: cell.x, y: cell.y - 1, width: 2, height: 3 }.cells() {
      some([b]) = pieces.get(neighbor) else continue
      if a.node != b.node or (a.step - b.step).abs() > 2 {
        expect nearest(a, b).0 > cord_width + 4.0
      }
    }
  }
}

test "in every fair, a cord isn't drawn under the edge of a cover that it doesn't go under" {
  set_time_limit(5m)
  fair = plan_fair(each(Evening.all), each(1..=streets_tried))
  pieces = pieces_by_cell(fair)
  for cover in fair.tangle.covers {
    low = Point { x: F64(cover.x), y: F64(cover.y) } * F64(cell_size)
    high = low + Point { x: F64(cover.width), y: F64(cover.height) } * F64(cell_size)
    for piece in cover.grown(1).cells().flat_map(cell => pieces.get(cell) else []) {
      if fair.cord(piece.node).is_under(cover) { continue }
      expect piece.points.all(point => point.distance(point.clamped(low, high)) > cord_width / 2.0)
    }
  }
}

test "a path runs from the first anchor to the last, rounding the corner between" {
  curve = Curve { anchors: Cell { x: 0, y: 0 }.walk("es").map(center_of), bridges: [] }
  expect curve.path(0, 2) == "M16 16Q16 16 32 16Q48 16 48 32Q48 48 48 48"
}
