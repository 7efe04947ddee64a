// Works out what a click on the street was meant for.
import ../rules/game { Game, Move }
import ./curves { Curve }
import ./point { Point }

const plug_reach = 22.0
const cord_reach = 18.0

// At a crossing, a click that's about as near to both cords is meant for the one that she holds.
const benefit_of_doubt = 7.0

// A cord can be picked up by this many of its first steps, as well as by what it powers.
const handle_length = 4

pub fn move_at(game: Game, curves: [Curve], point: Point) -> Move? {
  // Marking her place never costs her a wrong plug.
  claim if result is some(:touch_plug(plug)) and game.held is some(held) and plug != held {
    not game.fair.cord(held).cells.has(point.cell())
  }

  // Nor a hint, which is what another cord of her color costs.
  claim if result is some(:feel(felt, _))
      and game.held is some(held)
      and felt != held
      and game.fair.cord(held).cells.has(point.cell()) {
    game.fair.wiring.has_cord(felt) and game.fair.cord(felt).color != game.fair.cord(held).color
  }

  if plug_at(game, curves, point) is some(plug) { return :touch_plug(plug) }
  if game.fair.fixtures.find_where(it => it.plot.has(point.cell())) is some(node) {
    // A click that just misses a plug mustn't make her drop her cord for the strip's.
    is_on_outlet =
      game.fair.appliance(node) is none and point.cell().x > game.fair.fixtures[node].plot.x
    return if is_on_outlet { none } else { :pick_up(node) }
  }

  (node, step) = try cord_at(game, curves, point)
  if game.held != node and step < handle_length { :pick_up(node) } else { :feel(node, step) }
}

fn plug_at(game: Game, curves: [Curve], point: Point) -> Int? {
  claim if result is some(plug) and game.held is some(held) and plug != held {
    not game.fair.cord(held).cells.has(point.cell())
  }

  // A plug's reach spills into the cells beside it, and her own cord may run through one of those.
  is_on_her_cord = game.held is some(held) and game.fair.cord(held).cells.has(point.cell())
  var near = List<(F64, Int)>()
  for node in 1..curves.size {
    invariant every found in near { not is_on_her_cord or game.held == found.1 }

    if is_on_her_cord and game.held != node { continue }
    last = game.fair.last_step(node)

    // A pulled plug lies one step short of its outlet, and a click on either will do.
    first = if game.plugs[node] == :out { last - 1 } else { last }
    for anchor in curves[node].anchors[first..] {
      if anchor.distance(point) <= plug_reach { near.push((anchor.distance(point), node)) }
    }
  }

  near.min_by(it => it.0).map(it => it.1)
}

fn cord_at(game: Game, curves: [Curve], point: Point) -> (Int, Int)? {
  claim if result is some((node, _)) {
    game.fair.wiring.has_cord(node) and not gives_way(game, node, point)
  }

  var found: (Int, Int)? = none, least = cord_reach
  for node in 1..game.fair.fixtures.size {
    invariant if found is some((other, _)) {
      game.fair.wiring.has_cord(other) and not gives_way(game, other, point)
    }

    if gives_way(game, node, point) { continue }
    curve = curves[node]
    allowance = if game.held == node { benefit_of_doubt } else { 0.0 }
    for step in 0..curve.anchors.size {
      for along in [0.17, 0.5, 0.83] {
        distance = curve.arc(step).point_at(along).distance(point) - allowance
        if distance < least { (found, least) = (some((node, step)), distance) }
      }
    }
  }

  found
}

// Where another cord of her color crosses hers, the whole cell is hers, even if that one is nearer.
fn gives_way(game: Game, node: Int, point: Point) -> Bool {
  game.held is some(held)
    and held != node
    and game.fair.cord(held).color == game.fair.cord(node).color
    and game.fair.cord(held).cells.has(point.cell())
}
