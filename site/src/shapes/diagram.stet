// Lays out what the player knows as a tidy diagram, in which no lines cross. Each appliance has a
// row on the right, and each strip is an upright bar to the left of all that it feeds.
import ../rules/game { Game }

// Columns count leftward from the appliances. A symbol spans the rows from `top` to `bottom`.
pub data Symbol { key node: Int, column: Int, top: F64, bottom: F64 }

pub fn Symbol.middle(self) -> F64 { (@top + @bottom) / 2.0 }

// Only traced cords join symbols, so the layout gives away nothing that she hasn't found.
pub fn lay_out(game: Game) -> List<Symbol> {
  var symbols = List<Symbol>()
  for node in game.fair.nodes() {
    if is_loose_end(game, node) { _ = add_branch(game, node, edit symbols) }
  }

  symbols.sorted_by(symbol => symbol.node)
}

fn is_loose_end(game: Game, node: Int) -> Bool {
  is_asking = game.fair.errands.any(errand => errand.asker == node)
  not game.is_traced[node] and (is_asking or game.held == node or game.is_reached(node))
}

fn add_branch(game: Game, node: Int, edit symbols: List<Symbol>) -> Symbol {
  var fed = List<Symbol>()
  for other in game.fair.wiring.fed_by(node) {
    if game.is_traced[other] { fed.push(add_branch(game, other, edit symbols)) }
  }

  next_row = F64(symbols.count(it => it.column == 0))
  symbol = Symbol {
    node,
    column: fed.map(it => it.column + 1).max() else 0,
    top: fed.first()?.middle() else next_row,
    bottom: fed.last()?.middle() else next_row,
  }

  symbols.push(symbol)
  symbol
}
