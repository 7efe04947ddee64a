// The game that's being played. Only its moves are saved, and the rest is worked out from them.
import json { Json }
import storage
import ../planner/planner { plan_fair }
import ../rules/cast { Evening, fair_count }
import ../rules/fair { Fair }
import ../rules/game { Game, Move }
import ../shapes/curves { curves_of }
import ../shapes/tape { tape_of }

pub type FairNumber = Int where 1 <= it <= fair_count, "Choose a number from 1 to 999."

// This fair was picked for its Friday, whose first errands have fairly short cords.
pub const first_fair_number = 253

// Moves only make sense in the fair that they were made in. So if the planner's output changes,
// save under a new key. test/same_fairs.stet fails when it does.
// A game that was begun before there were repair calls goes on without them.
data Saved { evening: Evening, number: FairNumber, moves: List<Move> = [], has_calls: Bool = false }

Saved is Json

fn new_game(on: Evening, street: FairNumber) -> Saved {
  Saved { evening: on, number: street, has_calls: true }
}

live saved = storage.slot("game", new_game(:friday, first_fair_number))

pub live evening = @saved.value.evening
pub live number = @saved.value.number
live has_calls = @saved.value.has_calls
live planned = plan_fair(@evening, @number)
pub live fair = Frozen.of(if @has_calls { @planned } else { Fair { ..@planned, calls: [] } })
pub live curves = curves_of(@fair)
pub live tape = tape_of(@fair, @curves)
pub live game = Game.replay(@fair, @saved.value.moves)
pub live power = @game.power()

pub fn record(move: Move) { @saved.change(it => it.moves.push(move)) }

pub fn start(new_evening: Evening, new_number: FairNumber) {
  @saved.set(new_game(new_evening, new_number))
}
