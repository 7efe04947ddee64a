// The game that's being played. Only its moves are kept, and the rest is worked out from them.
import ../planner/planner { plan_fair }
import ../rules/game { Game, Move }
import ../shapes/curves { curves_of }

// This fair was picked for its Friday, whose errands bring in the difficulties one at a time.
pub const first_fair_number = 361

var moves = List<Move>()

pub live fair = Frozen.of(plan_fair(:friday, first_fair_number))
pub live curves = curves_of(@fair)
pub live game = Game.replay(@fair, @moves)
pub live power = @game.power()

pub fn record(move: Move) { @moves.push(move) }
