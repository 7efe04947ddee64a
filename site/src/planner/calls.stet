// Decides whose machines spark at the end of the evening. No random number is drawn for this.
import ../rules/cast { Evening, most_calls }
import ../rules/fair { Call, Errand, Fixture }
import ../rules/wiring { Wiring, socket }

pub fn choose_calls(
  evening: Evening,
  wiring: Wiring,
  fixtures: [Fixture],
  errands: [Errand],
) -> List<Call> {
  // The sort is stable, so pairs with as many cords stay in alphabetical order.
  pairs = pairs_of(wiring, free_stalls(fixtures, errands)).sorted_by(it => -cord_count(wiring, it))
  var calls = List<Call>()
  for pair in pairs {
    if calls.size == most_calls(evening) { break }
    is_taken = calls.any(call => {
      call.names(pair.first) or call.names(pair.second) or call.right_plug == pair.right_plug
    })

    if not is_taken and wiring.feeders[pair.right_plug] != socket { calls.push(pair) }
  }

  calls
}

// The stalls that have no errand, in the order of their signs.
fn free_stalls(fixtures: [Fixture], errands: [Errand]) -> List<Int> {
  var stalls = List<(Text, Int)>()
  for node, fixture in fixtures {
    :appliance(appliance) = fixture.role else continue
    if errands.all(errand => errand.asker != node) { stalls.push((appliance.sign, node)) }
  }

  stalls.sorted().map(it => it.1)
}

fn pairs_of(wiring: Wiring, stalls: [Int]) -> List<Call> {
  var pairs = List<Call>()
  for i, first in stalls {
    for second in stalls[i + 1..] {
      pairs.push(Call { first, second, right_plug: wiring.meeting_of(first, second) })
    }
  }

  pairs
}

fn cord_count(wiring: Wiring, call: Call) -> Int {
  wiring.nodes().count(node => wiring.has_cord(node) and call.needs(node, wiring))
}
