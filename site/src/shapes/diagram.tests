import random
import ../planner/planner { plan_fair, streets_tried }
import ../rules/cast { Evening }
import ../rules/fair { carousel, lemonade, popcorn, strip_a, strip_b }
import ../rules/game { after, careless_move, on_call, tracing }
import ../rules/wiring { socket }

fn layout_after(traced: [Int]) -> List<(Int, Int, F64, F64)> {
  lay_out(after(tracing(traced))).map(it => (it.node, it.column, it.top, it.bottom))
}

test "at first the diagram has only the askers" {
  expect layout_after([]) == [(popcorn, 0, 0.0, 0.0), (carousel, 0, 1.0, 1.0)]
}

test "parts that aren't joined yet don't show which is nearer the socket" {
  expect layout_after([popcorn, carousel])[..2] == [(strip_a, 1, 0.0, 0.0), (strip_b, 1, 1.0, 1.0)]
}

test "a strip spans the lines to all that it feeds" {
  expect layout_after([popcorn, carousel, lemonade, strip_b, strip_a]) == [
    (socket, 3, 1.25, 1.25),
    (strip_a, 2, 0.5, 2.0),
    (strip_b, 1, 0.0, 1.0),
    (popcorn, 0, 2.0, 2.0),
    (carousel, 0, 0.0, 0.0),
    (lemonade, 0, 1.0, 1.0),
  ]
}

test "an open call's stall has a row of its own before its cord is traced" {
  expect not lay_out(after(tracing([popcorn, carousel, strip_b, strip_a])))
    .any(it => it.node == lemonade)
  expect lay_out(on_call([])).last() == Symbol { node: lemonade, column: 0, top: 2.0, bottom: 2.0 }
}

// A symbol's line runs left from its middle, to its feeder's bar or else to a loose end.
fn expect_tidy(game: Game) {
  symbols = lay_out(game)
  rows = symbols.filter(it => it.column == 0).map(it => it.top).sorted_by(row => row)
  expect rows == List.filled_by(rows.size, row => F64(row))
  for symbol in symbols {
    expect (symbol.column == 0) == (game.fair.appliance(symbol.node) is not none)
    expect 0.0 <= symbol.top <= symbol.bottom <= F64(rows.size - 1)
    var line_end = Int.max_value()
    if game.is_traced[symbol.node] {
      feeder = symbols.first_where(it => it.node == game.fair.wiring.feeders[symbol.node])
        else panic("a traced cord's feeder is shown")
      expect feeder.top <= symbol.middle() <= feeder.bottom
      line_end = feeder.column
    }

    // If two lines met, one would pass the symbol where the other starts, so this covers those too.
    for other in symbols {
      if other.node != symbol.node and symbol.column <= other.column < line_end {
        expect other.bottom + 1.0 <= symbol.top or symbol.bottom + 1.0 <= other.top
      }
    }
  }
}

test "in every fair, as the diagram grows, each line meets its strip and nothing overlaps" {
  set_time_limit(5m)
  number = each(1..=streets_tried)
  fair = Frozen.of(plan_fair(each(Evening.all), number))
  var rng = random.new(number)
  for _ in 0..5 {
    var game = Game(fair)
    while game.traced_count() < fair.tangle.cords.size {
      game.play(careless_move(edit rng, game))
      if game.news is :picked_up(_) | :traced(_, _) { expect_tidy(game) }
    }
  }
}
