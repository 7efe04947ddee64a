// socket ── 1 ─┬─ 2 ─┬─ 4
//              │     └─ 5
//              └─ 3
pub fn small_wiring() -> Wiring {
  var wiring = Wiring()
  for feeder in [0, 1, 1, 2, 2] { wiring.add(feeder) }
  wiring
}

expect small_wiring().fed_by(1) == [2, 3]
expect small_wiring().fed_by(socket) == [1]
expect small_wiring().is_beyond(4, 2) and not small_wiring().is_beyond(3, 2)
expect small_wiring().meeting_of(4, 5) == 2 and small_wiring().meeting_of(3, 5) == 1
