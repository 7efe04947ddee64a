// Lays out what the player knows as a tidy diagram, in which no lines cross. Each appliance has a
// row on the right, and each strip is an upright bar to the left of all that it feeds.
import ../rules/game { Game }

part proofs/diagram

// Columns count leftward from the appliances. A symbol spans the rows from `top` to `bottom`.
pub data Symbol { key node: Int, column: Int, top: F64, bottom: F64 }

pub fn Symbol.middle(self) -> F64 { (@top + @bottom) / 2.0 }

// Only traced cords join symbols, so the layout gives away nothing that she hasn't found.
pub fn lay_out(game: Game) -> List<Symbol> {
  // It has a symbol for each thing that she knows of, and for nothing else.
  claim every symbol in result { game.fair.wiring.has_node(symbol.node) }
  claim every node in 0..game.is_traced.size {
    times_shown(result, node) == if is_known(game, node) { 1 } else { 0 }
  }

  // Each traced cord has its true feeder to run to, somewhere to its left.
  claim every symbol in result {
    if game.is_traced[symbol.node] { is_fed(game, symbol, result) }
  }

  var symbols = List<Symbol>()
  for node in 0..game.fair.wiring.node_count() {
    invariant every symbol in symbols { game.fair.wiring.has_node(symbol.node) }
    invariant every other in 0..game.is_traced.size {
      times_shown(symbols, other)
        == if is_known(game, other) and end_of(game, other) < node { 1 } else { 0 }
    }

    invariant every symbol in symbols {
      if game.is_traced[symbol.node] { is_fed(game, symbol, symbols) }
    }

    if is_loose_end(game, node) { symbols.extend(branch(game, node, row_count(symbols))) }
  }

  symbols.sorted_by(symbol => symbol.node)
}

// She knows of those who ask, of the open call's stalls, of the cord in her hand, and of both ends
// of each traced cord.
spec fn is_known(game: Game, node: Int) -> Bool {
  require game.fair.wiring.has_node(node)

  (any errand in game.fair.errands { errand.asker == node })
    or (game.open_call is some(call) and (call.first == node or call.second == node))
    or game.held == node
    or game.is_traced[node]
    or (any fed in 1..game.is_traced.size {
      game.is_traced[fed] and game.fair.wiring.feeders[fed] == node
    })
}

spec fn times_shown(symbols: [Symbol], node: Int) -> Int { symbols.count(it => it.node == node) }

spec fn is_fed(game: Game, symbol: Symbol, symbols: [Symbol]) -> Bool {
  game.fair.wiring.has_cord(symbol.node) and any feeder in symbols {
    game.fair.wiring.feeders[symbol.node] == feeder.node and feeder.column > symbol.column
  }
}

fn is_loose_end(game: Game, node: Int) -> Bool {
  is_asking = game.fair.errands.any(errand => errand.asker == node) or game.is_called(node)
  not game.is_traced[node] and (is_asking or game.held == node or game.is_reached(node))
}

fn row_count(symbols: [Symbol]) -> Int { symbols.count(it => it.column == 0) }

// The symbols for all that hangs from this node by traced cords, and last the node's own.
fn branch(game: Game, node: Int, first_row: Int) -> List<Symbol> {
  proved require game.fair.wiring.has_node(node)
  claim result.size > 0 and result[result.size - 1].node == node
  claim every it in result { it.node == node or is_fed(game, it, result) }
  claim every other in 0..game.is_traced.size {
    times_shown(result, other) == if hangs_from(game, other, node) { 1 } else { 0 }
  }

  var symbols = List<Symbol>(), fed = List<Symbol>()
  plugged = game.fair.wiring.fed_by(node)
  for at, limb in plugged {
    invariant every it in symbols {
      is_fed(game, it, symbols)
        or (game.fair.wiring.has_cord(it.node)
          and game.fair.wiring.feeders[it.node] == node
          and any own in fed { own.column == it.column })
    }

    invariant every other in 0..game.is_traced.size {
      times_shown(symbols, other)
        == if limb_of(game, other, node) is some(its) and plugged[..at].has(its) { 1 } else { 0 }
    }

    if not game.is_traced[limb] { continue }
    below = branch(game, limb, first_row + row_count(symbols))
    fed.push(below[below.size - 1])
    symbols.extend(below)
  }

  symbols.push(Symbol {
    node,
    column: fed.map(it => it.column + 1).max() else 0,
    top: fed.first()?.middle() else F64(first_row),
    bottom: fed.last()?.middle() else F64(first_row),
  })

  symbols
}
