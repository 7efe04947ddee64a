// The game that's being played. Only its moves are saved, and the rest is worked out from them.
import json { Json }
import storage
import ../planner/planner { plan_fair }
import ../rules/cast { Evening, fair_count }
import ../rules/game { Game, Move }
import ../shapes/curves { curves_of }

pub type FairNumber = Int where 1 <= it <= fair_count, "Choose a number from 1 to 999."

// This fair was picked for its Friday, whose first errands have fairly short cords.
pub const first_fair_number = 253

// Moves only make sense in the fair that they were made in. So if the planner's output changes,
// save under a new key. test/same_fairs.stet fails when it does.
data Saved { evening: Evening, number: FairNumber, moves: List<Move> = [] }

Saved is Json

live saved = storage.slot("game", Saved { evening: :friday, number: first_fair_number })

pub live evening = @saved.value.evening
pub live number = @saved.value.number
pub live fair = Frozen.of(plan_fair(@evening, @number))
pub live curves = curves_of(@fair)
pub live game = Game.replay(@fair, @saved.value.moves)
pub live power = @game.power()

pub fn record(move: Move) { @saved.change(it => it.moves.push(move)) }

pub fn start(new_evening: Evening, new_number: FairNumber) {
  @saved.set(Saved { evening: new_evening, number: new_number })
}
