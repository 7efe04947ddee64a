import ../rules/fair { carousel, lemonade, popcorn, strip_b }
import ../rules/game { after }
import ./curves { curves_of }

fn click(moves: [Move], x: F64, y: F64) -> Move? {
  game = after(moves)
  move_at(game, curves_of(game.fair), Point { x, y })
}

test "a click between two plugs goes to the nearer" {
  expect click([], 126.0, 272.0) == :touch_plug(carousel)
  expect click([], 130.0, 272.0) == :touch_plug(lemonade)
}

test "a pulled plug can be clicked where it lies" {
  expect click([], 144.0, 306.0) == :feel(lemonade, 7)
  expect click([:touch_plug(lemonade)], 144.0, 306.0) == :touch_plug(lemonade)
}

test "a strip is picked up by its label, and not by an empty outlet" {
  expect click([], 76.0, 272.0) == :pick_up(strip_b)
  expect click([], 159.0, 287.9) == :touch_plug(lemonade)
  expect click([], 159.9, 256.0) is none
}

test "a cord is picked up near its start, and bare ground does nothing" {
  expect click([], 48.0, 750.0) == :pick_up(popcorn)
  expect click([:pick_up(popcorn)], 48.0, 750.0) == :feel(popcorn, 1)
  expect click([], 230.0, 750.0) is none
}
