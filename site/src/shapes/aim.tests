import ../planner/planner { plan_fair, streets_tried }
import ../rules/cast { Evening }
import ../rules/fair { carousel, lemonade, popcorn, strip_b }
import ../rules/game { after, tracing }
import ../rules/grid { Cell, Heading, Plot }
import ./curves { cord_width, curves_of }
import ./point { center_of }

fn click(moves: [Move], x: F64, y: F64) -> Move? {
  game = after(moves)
  move_at(game, curves_of(game.fair), Point { x, y })
}

test "a click between two plugs goes to the nearer" {
  expect click([], 126.0, 272.0) == :touch_plug(carousel)
  expect click([], 130.0, 272.0) == :touch_plug(lemonade)
}

test "a pulled plug can be clicked where it lies" {
  expect click([], 144.0, 306.0) == :feel(lemonade, 7)
  expect click([:touch_plug(lemonade)], 144.0, 306.0) == :touch_plug(lemonade)
}

test "a strip is picked up by its label, and not by an empty outlet" {
  expect click([], 76.0, 272.0) == :pick_up(strip_b)
  expect click([], 159.0, 287.9) == :touch_plug(lemonade)
  expect click([], 159.9, 256.0) is none
}

test "a cord is picked up near its start, and bare ground does nothing" {
  expect click([], 48.0, 750.0) == :pick_up(popcorn)
  expect click([:pick_up(popcorn)], 48.0, 750.0) == :feel(popcorn, 1)
  expect click([], 230.0, 750.0) is none
}

// The middle and the corners of a plug's casing, across it and along it toward its cord.
const casing: List<(F64, F64)> = [
  (0.0, 0.0), (-12.0, -12.0), (12.0, -12.0), (-12.0, 4.0), (12.0, 4.0), (-6.0, 19.0), (6.0, 19.0),
]

const pulled_distance = 34.0

fn expect_plugs_in_reach(game: Game, curves: [Curve]) {
  for plug in 1..curves.size {
    outlet = game.fair.plug_cell(plug)
    outward = F64(game.fair.cord(plug).cells[game.fair.last_step(plug) - 1].y - outlet.y)
    shift = if game.plugs[plug] == :out { pulled_distance } else { 0.0 }
    for (across, along) in casing {
      point = center_of(outlet) + Point { x: across, y: (along + shift) * outward }
      expect move_at(game, curves, point) == :touch_plug(plug)
    }
  }
}

test "in every fair, a click anywhere on a plug reaches it, whatever is pulled or held" {
  set_time_limit(5m)
  fair = Frozen.of(plan_fair(each(Evening.all), each(1..=streets_tried)))
  curves = curves_of(fair)
  var game = Game(fair)
  for node in reverse 1..curves.size {
    expect_plugs_in_reach(Game.replay(fair, [:touch_plug(node)]), curves)

    // She holds each cord in turn, traces it and pulls it, until all of the plugs are out.
    for move in [Move.pick_up(node), :touch_plug(node), :touch_plug(node)] {
      game.play(move)
      expect_plugs_in_reach(game, curves)
    }
  }

  expect game.pulled_plugs().size == fair.tangle.cords.size
}

test "in every fair, a click on a stall, or on a strip's label, picks up its own cord" {
  set_time_limit(5m)
  game = Game(Frozen.of(plan_fair(each(Evening.all), each(1..=streets_tried))))
  curves = curves_of(game.fair)
  for node in 1..game.fair.fixtures.size {
    plot = game.fair.fixtures[node].plot
    handle = if game.fair.appliance(node) is none { Plot { ..plot, width: 1 } } else { plot }
    for cell in handle.cells() {
      expect move_at(game, curves, center_of(cell)) == :pick_up(node)
    }
  }
}

// Marking her place is meant to be free.
test "in every fair, a click on the cord that she holds is never taken for another's plug" {
  set_time_limit(5m)
  var game = Game(Frozen.of(plan_fair(each(Evening.all), each(1..=streets_tried))))
  curves = curves_of(game.fair)
  for node in reverse 1..curves.size {
    game.play(:pick_up(node))
    expect game.held == node
    for step in 0..=game.fair.last_step(node) {
      for side in Heading.all {
        edge = Point { x: F64(side.dx), y: F64(side.dy) } * (cord_width / 2.0)
        expect (plug_at(game, curves, curves[node].point_at(step) + edge) else node) == node
      }
    }

    game.play(:touch_plug(node))
  }
}

// She may click either edge of her cord, or press Enter with the crosshair on one of its cells.
test "in every fair, no click on the cord that she holds costs her anything" {
  set_time_limit(5m)
  var game = Game(Frozen.of(plan_fair(each(Evening.all), each(1..=streets_tried))))
  curves = curves_of(game.fair)
  for node in reverse 1..curves.size {
    game.play(:pick_up(node))
    expect game.held == node
    for step, cell in game.fair.cord(node).cells {
      arc = curves[node].arc(step)
      chord = arc.to - arc.from
      edge = Point { x: -chord.y, y: chord.x } * (cord_width / 2.0 / chord.length())
      var points: List<Point> = [center_of(cell)]

      // These fall between the points that the aim measures from, where it's least sure.
      for along in [0.0, 0.33, 0.67] {
        points.extend([arc.point_at(along) + edge, arc.point_at(along) - edge])
      }

      for point in points {
        var clicked = copy game
        clicked.play(move_at(game, curves, point) else continue)
        expect clicked.stars() == 3
      }
    }

    game.play(:touch_plug(node))
  }
}

test "where her cord brushes past another's plug, a click on it marks her place" {
  var game = Game(Frozen.of(plan_fair(:friday, 48)))
  (curves, point) = (curves_of(game.fair), Point { x: 836.2, y: 847.5 })
  expect move_at(game, curves, point) == :touch_plug(7)
  game.play(:pick_up(10))
  expect move_at(game, curves, point) == :feel(10, 31)
}

test "where her cord sags across another of its color, Enter on the crossing marks her place" {
  var game = Game(Frozen.of(plan_fair(:saturday, 452)))
  (curves, point) = (curves_of(game.fair), center_of(Cell { x: 80, y: 24 }))
  expect move_at(game, curves, point) == :feel(1, 89)
  for node in reverse 3..curves.size {
    for move in tracing([node]) { game.play(move) }
  }

  game.play(:pick_up(2))
  expect move_at(game, curves, point) == :feel(2, 46)
}
