// The diagram's claims are about its layout. This reads back what's drawn from that.
import random
import test_tabs { BoundingBox, css }
import ../helpers/guest { resume }
import ../planner/planner { plan_fair }
import ../rules/game { Game, Move, careless_move }

with test_tabs

fn right(box: BoundingBox) -> F64 { box.x + box.width }

fn bottom(box: BoundingBox) -> F64 { box.y + box.height }

// Sunday on street 871 has a chain of six strips, which squeezes the columns to their narrowest.
test "the diagram draws just the traced cords, each into its own strip, with nothing overlapping" {
  set_time_limit(180s)
  traced_count = each(6, 17, 27)
  var game = Game(Frozen.of(plan_fair(:sunday, 871)))
  var rng = random.new(traced_count), moves = List<Move>()
  while game.traced_count() < traced_count {
    move = careless_move(edit rng, game)
    game.play(move)
    moves.push(move)
  }

  tab = resume(:sunday, 871, moves).tab
  shown = lay_out(game).map(symbol => symbol.node)
  traced = game.fair.nodes().filter(node => game.is_traced[node])
  for node in shown {
    branch = "[data-branch='{node}']"
    expect (tab.count(css("{branch}.powered")) == 1) == game.power()[node]
    if node == socket { continue }
    expect tab.texts(css("{branch} [role=button] text")) == [name_in_diagram(game, node)]
    color = ".cord-{game.fair.cord(node).color.name}"
    parts =
      [".cord", ".plug-symbol", ".loose-end"].map(it => tab.count(css("{branch} {color}{it}")))
    expect parts == if game.is_traced[node] { [1, 1, 0] } else { [0, 0, 1] }
  }

  [bodies, plugs, lines] = [".body", ".plug-symbol", ".jacket"].map(part => {
    tab.bounding_boxes(css(".schematic {part}"))
  }) else panic("there are three parts")

  expect bodies.size == shown.size and plugs.size == traced.size and lines.size == traced.size
  body_of = Map.of(List.filled_by(shown.size, i => i), i => (shown[i], bodies[i]))
  for i, node in traced {
    (line, plug) = (lines[i], plugs[i])
    (own, bar) = (body_of[node], body_of[game.fair.wiring.feeders[node]])
    gap = plug.x - right(bar)
    expect if game.plugs[node] == :out { 4.0 < gap < 12.0 } else { gap.abs() < 1.0 }
    expect bar.y < plug.y < line.y < bottom(plug) < bottom(bar)
    expect plug.x < line.x < right(plug) and own.x < right(line) < right(own)
  }

  frame = tab.bounding_box(css(".schematic"))
  figures =
    tab.bounding_boxes(css(".schematic :is(.body, .loose-end circle, text:not(.lettering))"))
  for figure in figures {
    expect figures.count(other => other.overlaps(figure)) == 1
    expect frame.x <= figure.x and right(figure) <= right(frame)
    expect frame.y <= figure.y and bottom(figure) <= bottom(frame)
  }
}

fn name_in_diagram(game: Game, node: Int) -> Text {
  game.fair.appliance(node)?.sign else name_of(game.fair, node).replace("strip ", "")
}
