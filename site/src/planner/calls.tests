import ../rules/fair { Fair }
import ./planner { plan_fair, streets_tried }

fn calls_on(evening: Evening, number: Int) -> List<Text> {
  fair = plan_fair(evening, number)
  fair.calls.map(call => {
    :strip(letter) = fair.fixtures[call.right_plug].role else panic("stalls meet at a strip")
    "{sign_of(fair, call.first)}, {sign_of(fair, call.second)}: {letter}"
  })
}

fn sign_of(fair: Fair, node: Int) -> Text { fair.appliance(node)?.sign else panic("it's a stall") }

expect calls_on(:friday, 253) == ["Cotton candy, Fortunes: C"]
expect calls_on(:saturday, 253) == ["Ferris wheel, Popcorn: G", "Bouncy castle, Hook a duck: B"]

expect calls_on(:sunday, 253)
  == ["Bubbles, Fortunes: G", "Carousel, Ferris wheel: J", "Cotton candy, Lemonade: E"]

expect calls_on(:sunday, 262).size == 2

fn cords_from(fair: Fair, node: Int) -> List<Int> {
  if node == socket { [] } else { [node] + cords_from(fair, fair.wiring.feeders[node]) }
}

// A slow model, which looks at every pair afresh for each call.
fn next_call(fair: Fair, earlier: [Call]) -> Call? {
  busy = fair.errands.map(it => it.asker) + earlier.flat_map(it => [it.first, it.second])
  free = fair.appliances().filter(node => not busy.has(node))
  var ranked = List<((Int, Text, Text), Call)>()
  for first in free {
    for second in free {
      signs = (sign_of(fair, first).lower_ascii(), sign_of(fair, second).lower_ascii())
      if signs.0 >= signs.1 { continue }
      (one, other) = (cords_from(fair, first), cords_from(fair, second))
      strip = one.first_where(node => other.has(node)) else panic("the socket has one plug")
      if fair.wiring.feeders[strip] == socket { continue }
      if earlier.any(it => it.right_plug == strip) { continue }
      rank = (-Set.of(one + other).size, signs.0, signs.1)
      ranked.push((rank, Call { first, second, right_plug: strip }))
    }
  }

  ranked.min_by(it => it.0).map(it => it.1)
}

test "in every fair, the calls are those that a slow model chooses" {
  set_time_limit(5m)
  (evening, count) = each((Evening.friday, 1), (Evening.saturday, 2), (Evening.sunday, 3))
  fair = plan_fair(evening, each(1..=streets_tried))
  var calls = List<Call>()
  for _ in 0..count { calls.push(next_call(fair, calls) else break) }
  expect fair.calls == calls
}
