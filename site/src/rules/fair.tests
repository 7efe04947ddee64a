import ./tangle { Color }
import ./wiring { small_wiring }

pub const strip_a = 1
pub const strip_b = 2
pub const popcorn = 3
pub const carousel = 4
pub const lemonade = 5

// The popcorn machine's own plug is loose. The carousel is dead because strip B's plug is.
//
// socket ── A ─┬─ B ─┬─ carousel
//              │     └─ lemonade
//              └─ popcorn
pub fn small_fair() -> Fair {
  roles: List<(Role, Int, Int)> = [
    (:the_socket, 0, 0),
    (:strip('A'), 0, 4),
    (:strip('B'), 2, 8),
    (:appliance(:popcorn), 1, 24),
    (:appliance(:carousel), 3, 12),
    (:appliance(:lemonade), 4, 16),
  ]
  fixtures = roles.map(((role, x, y)) => Fixture { role, plot: Plot { x, y, width: 3, height: 1 } })
  wiring = small_wiring()
  var tangle = Tangle([])
  for node in 1..fixtures.size {
    (plot, feeder) = (fixtures[node].plot, fixtures[wiring.feeders[node]].plot)
    cells = Cell { x: plot.x, y: plot.y }.walk("n".repeat(plot.y - feeder.y))
    _ = tangle.lay(Cord { color: Color.all[node % 3], cells })
  }

  Fair {
    ground: Plot { x: 0, y: 0, width: 8, height: 25 },
    wiring,
    fixtures,
    tangle,
    covers: [],
    spans: [],
    crowd: Crowd {},
    errands: [
      Errand { asker: popcorn, loose_plug: popcorn },
      Errand { asker: carousel, loose_plug: strip_b },
    ],
    calls: [],
  }
}

expect small_fair().plug_cell(lemonade) == Cell { x: 4, y: 8 }

test "a call's plug has to cut off both machines, and as little else as it can" {
  fair = small_fair()
  passing = fair.nodes().filter(right_plug => {
    call = Call { first: carousel, second: lemonade, right_plug }
    has_one_right_plug(call, fair.wiring, fair.fixtures)
  })

  expect passing == [strip_b]
}
