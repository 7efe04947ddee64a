import ../rules/tangle { Cord, Tangle }

test "each knot fits its square, keeps the rules, and has a crossing" {
  knot = knots[each(0..knots.size)]
  var tangle = Tangle([]), cells = List<Cell>()
  for (x, y, steps) in knot.strands {
    strand = Cell { x, y }.walk(steps)
    expect tangle.lay(Cord { color: :blue, cells: strand })
    cells.extend(strand)
  }

  expect cells.all(cell => 0 <= cell.x < knot.size and 0 <= cell.y < knot.size)
  expect Set.of(cells).size < cells.size
}
