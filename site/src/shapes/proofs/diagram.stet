// Why the diagram shows nothing twice, and leaves nothing out.
part of diagram

// Whether traced cords lead all the way from this node to the root.
spec fn hangs_from(game: Game, node: Int, root: Int) -> Bool {
  require game.fair.wiring.has_node(node)
  claim if result { root <= node }
  decreases node

  node == root or (game.is_traced[node] and hangs_from(game, game.fair.wiring.feeders[node], root))
}

// The loose end that this node hangs from. It has just one.
spec fn end_of(game: Game, node: Int) -> Int {
  require game.fair.wiring.has_node(node)
  claim 0 <= result <= node and not game.is_traced[result]
  claim is_known(game, result) == is_known(game, node)
  claim every root in 0..game.is_traced.size {
    if not game.is_traced[root] { hangs_from(game, node, root) == (root == result) }
  }

  decreases node

  if game.is_traced[node] { end_of(game, game.fair.wiring.feeders[node]) } else { node }
}

// Which of the root's plugs this node hangs from. It can't hang from two.
spec fn limb_of(game: Game, node: Int, root: Int) -> Int? {
  require game.fair.wiring.has_node(node)
  claim (result is not none) == (node != root and hangs_from(game, node, root))
  claim if result is some(limb) {
    game.fair.wiring.has_cord(limb)
      and game.is_traced[limb]
      and game.fair.wiring.feeders[limb] == root
  }

  claim every limb in 1..game.is_traced.size {
    if game.is_traced[limb] and game.fair.wiring.feeders[limb] == root {
      hangs_from(game, node, limb) == (result == limb)
    }
  }

  decreases node

  if not game.is_traced[node] { return none }
  feeder = game.fair.wiring.feeders[node]
  if feeder == root { node } else { limb_of(game, feeder, root) }
}
