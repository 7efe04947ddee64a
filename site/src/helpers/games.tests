// The moves that page tests start from. Most tests play the first fair, which is Friday 253.
//
// socket ── E ─┬─ B ─┬─ A* ── carousel, band
//              │     └─ popcorn*, wheel
//              ├─ C ─┬─ D* ── fortunes, castle
//              │     └─ cotton candy, ducks
//              └─ ice cream, lemonade                   A star marks a loose plug.
//
// Its one call is for the cotton candy spinner and the crystal ball, which meet at strip C.
import ../planner/planner { plan_fair }
import ../rules/cast { Evening }
import ../rules/game { Move, tracing }

pub const strip_e = 1
pub const strip_b = 2
pub const strip_c = 3
pub const strip_d = 4
pub const strip_a = 5
pub const ice_cream = 6
pub const lemonade = 7
pub const cotton_candy = 8
pub const fortunes = 10
pub const popcorn = 11
pub const carousel = 13
pub const castle = 14

// The cords that the errands and the socket need, and the others that the call needs.
pub const cords_before_call: List<Int> = [
  popcorn,
  strip_b,
  strip_e,
  carousel,
  strip_a,
  castle,
  strip_d,
]

pub const cords_for_call: List<Int> = [cotton_candy, strip_c, fortunes]

// A clean run of the first fair, as far as each of its stages.
pub const to_open_call: List<Move> = tracing(cords_before_call)
pub const to_traced_call: List<Move> = to_open_call + tracing(cords_for_call)
pub const to_done_call: List<Move> = to_traced_call + [Move.touch_plug(strip_c)]
pub const to_win: List<Move> = to_done_call + [Move.push_all_back]

// The rest are for any fair. This leaves its first call open.
pub fn tracing_every_cord(evening: Evening, number: Int) -> List<Move> {
  tracing(plan_fair(evening, number).nodes().reversed())
}

// This wins, once the cords that the jobs need are traced.
pub fn answering_every_call(evening: Evening, number: Int) -> List<Move> {
  calls = plan_fair(evening, number).calls
  calls.flat_map(call => [Move.touch_plug(call.right_plug), :push_all_back])
}

pub fn winning(evening: Evening, number: Int) -> List<Move> {
  tracing_every_cord(evening, number) + answering_every_call(evening, number)
}
