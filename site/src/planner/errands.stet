// Decides who asks for help, and which plugs have worked loose.
import random { Rng }
import ../rules/cast { Appliance, Evening }
import ../rules/fair { Errand, Fixture }
import ../rules/wiring { Wiring }

// How many strips lie between each asker and her loose plug, where the wiring allows that many.
const strips_to_pass = [0, 1, 1, 2, 2]

pub fn choose_errands(
  edit rng: Rng,
  evening: Evening,
  wiring: Wiring,
  fixtures: [Fixture],
) -> List<Errand> {
  // Friday always begins with the popcorn machine and the carousel.
  appliances: List<Appliance> = if evening == :friday {
    Appliance.all[..evening.errand_count]
  } else {
    rng.sample(Appliance.all[..evening.stall_count], evening.errand_count)
  }

  askers =
    appliances.filter_map(it => fixtures.find_where(fixture => fixture.role == :appliance(it)))
  List.filled_by(askers.size, i => {
    var loose_plug = askers[i]
    for _ in 0..strips_to_pass[i] {
      if can_be_loose(wiring.feeders[loose_plug], wiring, askers) {
        loose_plug = wiring.feeders[loose_plug]
      }
    }

    Errand { asker: askers[i], loose_plug }
  })
}

// A loose plug darkens just one asker, so that each errand stands alone, and only part of the fair.
fn can_be_loose(plug: Int, wiring: Wiring, askers: [Int]) -> Bool {
  askers.count(asker => wiring.is_beyond(asker, plug)) == 1
    and wiring.nodes().count(node => wiring.is_beyond(node, plug)) <= wiring.node_count() / 3
}
