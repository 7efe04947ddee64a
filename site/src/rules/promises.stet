// What the game promises over several moves. The page runs none of this: it's here to be proved.
import ./fair { Errand }
import ./game { Game }

// Touching a pulled plug again undoes the pull. So does "Plug back in", if no other plug was out.
pub fn plugging_back_undoes_a_pull(before: Game, plug: Int, pushes_all: Bool) -> Bool {
  require before.fair.wiring.has_cord(plug) and before.held != plug
  require if pushes_all { not before.plugs.has(:out) } else { before.plugs[plug] != :out }
  claim result

  var game = copy before
  game.play(:touch_plug(plug))
  game.play(if pushes_all { :push_all_back } else { :touch_plug(plug) })
  game.plugs == before.plugs and game.power() == before.power() and game.held == before.held
}

// What would spoil an errand: its stall lighting up by luck, as she pulls and pushes plugs.
pub proof fn only_tracing_mends(game: Game, errand: Errand, node: Int) {
  require game.fair.errands.has(errand) and game.fair.wiring.has_cord(errand.loose_plug)
  require game.fair.wiring.has_node(node) and game.fair.wiring.is_beyond(node, errand.loose_plug)
  claim if game.power()[node] { game.is_traced[errand.loose_plug] }
}
