import ../rules/fair { carousel, lemonade, popcorn, strip_a, strip_b }
import ../rules/game { after, tracing }
import ../rules/wiring { socket }

fn layout_after(traced: [Int]) -> List<(Int, Int, F64, F64)> {
  lay_out(after(tracing(traced))).map(it => (it.node, it.column, it.top, it.bottom))
}

test "at first the diagram has only the askers" {
  expect layout_after([]) == [(popcorn, 0, 0.0, 0.0), (carousel, 0, 1.0, 1.0)]
}

test "parts that aren't joined yet don't show which is nearer the socket" {
  expect layout_after([popcorn, carousel])[..2] == [(strip_a, 1, 0.0, 0.0), (strip_b, 1, 1.0, 1.0)]
}

test "a strip spans the lines to all that it feeds" {
  expect layout_after([popcorn, carousel, lemonade, strip_b, strip_a]) == [
    (socket, 3, 1.25, 1.25),
    (strip_a, 2, 0.5, 2.0),
    (strip_b, 1, 0.0, 1.0),
    (popcorn, 0, 2.0, 2.0),
    (carousel, 0, 0.0, 0.0),
    (lemonade, 0, 1.0, 1.0),
  ]
}
