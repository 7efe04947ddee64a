// Places the socket, the power strips and the stalls, and decides what is plugged into what.
import random { Rng }
import ../rules/cast { Appliance, Evening }
import ../rules/fair { Fixture, ground_height, ground_top, house_width }
import ../rules/grid { Plot }
import ../rules/wiring { Wiring, socket }
import ./lots { Lots }

// A strip has a cell for its label, and then its outlets. Two of those are for appliances.
const strip_length = 5
const appliances_per_strip = 2
const strips_per_strip = 2

// A cord that spans about this many cells is long enough to be worth following.
const favorite_distance = 26

// Cords run straight for this many cells at each end, so a strip needs that much room around it.
pub const stub_length = 2

// The random choices so far have left no room for something.
pub data NoRoom {}

pub fn ground_for(evening: Evening) -> Plot {
  Plot { x: 0, y: ground_top, width: evening.stall_count * house_width, height: ground_height }
}

// The result is in the wiring's order: the socket, the strips from nearest to furthest, and stalls.
pub fn place_fixtures(edit rng: Rng, edit lots: Lots, evening: Evening) -> List<Fixture> {
  stalls = place_stalls(edit rng, edit lots, evening.stall_count)
  strips = place_strips(edit rng, edit lots, evening.stall_count / appliances_per_strip)
  house = rng.between(1, lots.ground.width / house_width - 1)
  plot = Plot { x: house * house_width - 1, y: ground_top - 2, width: 1, height: 1 }
  nearest_first = strips.sorted_by(strip => strip.plot.middle().distance(plot.middle()))
  [Fixture { role: :the_socket, plot }] + nearest_first + stalls
}

// The stalls stand in two rows, one on each side of the road.
fn place_stalls(edit rng: Rng, edit lots: Lots, count: Int) -> List<Fixture> {
  var stalls = List<Fixture>()
  for i, appliance in rng.sample(Appliance.all[..count], count) {
    y = ground_top + if i % 2 == 0 { 1 } else { 24 }
    area = Plot { x: i / 2 * 2 * house_width + 2, y, width: 2 * house_width - 4, height: 12 }
    plot = lots.reserve(edit rng, area, appliance.size, appliance.size + stub_length)
      else fail NoRoom {}
    stalls.push(Fixture { role: :appliance(appliance), plot: Plot { ..plot, height: plot.width } })
  }

  stalls
}

// The letters are shuffled, so that they give no clue to which strip is nearest the socket.
fn place_strips(edit rng: Rng, edit lots: Lots, count: Int) -> List<Fixture> {
  inner = lots.ground.grown(-3)
  var strips = List<Fixture>()
  for i, letter in rng.sample("ABCDEFGHJ".bytes[..count], count) {
    area = Plot { ..inner, x: inner.x + i * inner.width / count, width: inner.width / count }
    room = lots.reserve(edit rng, area, strip_length + 2 * stub_length, 1 + 2 * stub_length)
      else fail NoRoom {}
    strips.push(Fixture { role: :strip(Char(letter)), plot: room.grown(-stub_length) })
  }

  strips
}

pub fn wire(edit rng: Rng, fixtures: [Fixture]) -> Wiring {
  strip_count = fixtures.count(fixture => fixture.role is :strip(_))
  var wiring = Wiring()
  wiring.add(socket)
  for node in 2..=strip_count {
    plug_in_nearby(edit rng, edit wiring, fixtures, node - 1, _ => strips_per_strip)
  }

  chained = List.filled_by(strip_count + 1, strip => wiring.fed_by(strip).size)
  while wiring.node_count() < fixtures.size {
    plug_in_nearby(
      edit rng,
      edit wiring,
      fixtures,
      strip_count,
      strip => chained[strip] + appliances_per_strip,
    )
  }

  wiring
}

// Plugs the next node into a strip that has room. The nearest is often passed over, as in life.
fn plug_in_nearby(
  edit rng: Rng,
  edit wiring: Wiring,
  fixtures: [Fixture],
  last_strip: Int,
  capacity: fn(Int) -> Int,
) {
  here = fixtures[wiring.node_count()].plot.middle()
  var choices = List<(Int, Int)>()
  for strip in 1..=last_strip {
    if wiring.fed_by(strip).size >= capacity(strip) { continue }
    there = fixtures[strip].plot.middle()

    // Stalls are wired from west to east, so western strips go first, or the last cord is too long.
    score = (here.distance(there) - favorite_distance).abs() + there.x / 2 + rng.below(12)
    choices.push((score, strip))
  }

  (_, chosen) = choices.min() else panic("there's an outlet for every plug")
  wiring.add(chosen)
}
