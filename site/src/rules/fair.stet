// A fair as it has been set up. Nothing here changes during a game.
import ./cast { Appliance, Cover }
import ./grid { Cell, Plot }
import ./tangle { Cord, Tangle }
import ./wiring { Wiring }

// The houses are above the ground, and a hedge is below it.
pub const ground_top = 10
pub const ground_height = 38
pub const house_width = 8

pub type Role = the_socket | strip(letter: Char) | appliance(Appliance)

// What one of the wiring's nodes is, and where it stands.
pub data Fixture { role: Role, plot: Plot }

// A person stands in one cell, and takes up the one above it too.
pub data Crowd { people: List<Cell> = [], litter: List<Cell> = [] }

// The asker's appliance is dead because of a loose plug, which is its own or one nearer the socket.
pub data Errand { asker: Int, loose_plug: Int }

pub data Fair {
  ground: Plot,
  wiring: Wiring,
  fixtures: List<Fixture>,
  tangle: Tangle,
  // What stands on each of the tangle's covers.
  covers: List<Cover>,
  // A cord goes up a pole at one side of each of these, along the top, and down at the other side.
  spans: List<Plot>,
  crowd: Crowd,
  errands: List<Errand>,
}
  where cords_match_wiring(tangle.cords, wiring, fixtures)
    and errands_can_be_done(errands, wiring, fixtures)

// Each node but the socket has one cord, which runs from that node to the one that feeds it.
fn cords_match_wiring(cords: [Cord], wiring: Wiring, fixtures: [Fixture]) -> Bool {
  if not (cords.size + 1 == fixtures.size and fixtures.size == wiring.node_count()) { return false }
  every node in 1..fixtures.size {
    runs_between(cords[node - 1], fixtures[node].plot, fixtures[wiring.feeders[node]].plot)
  }
}

fn runs_between(cord: Cord, from: Plot, to: Plot) -> Bool {
  cord.cells.size > 1 and from.has(cord.cells[0]) and to.has(cord.cells[cord.cells.size - 1])
}

// Someone asks, and each asker is an appliance whose path has her loose plug on it.
fn errands_can_be_done(errands: [Errand], wiring: Wiring, fixtures: [Fixture]) -> Bool {
  not errands.is_empty() and errands.all(errand => {
    wiring.has_cord(errand.asker)
      and wiring.has_cord(errand.loose_plug)
      and wiring.is_beyond(errand.asker, errand.loose_plug)
      and fixtures.get(errand.asker)?.role is some(:appliance(_))
  })
}

pub fn Fair.cord(self, node: Int) -> read Cord { @tangle.cords[node - 1] }

pub fn Fair.last_step(self, node: Int) -> Int { @cord(node).cells.size - 1 }

pub fn Fair.plug_cell(self, node: Int) -> Cell { @cord(node).cells[@last_step(node)] }

pub fn Fair.nodes(self) -> List<Int> {
  claim result.size == @fixtures.size and every node in 0..result.size { result[node] == node }

  List.filled_by(@fixtures.size, node => node)
}

pub fn Fair.appliance(self, node: Int) -> Appliance? {
  if @fixtures[node].role is :appliance(appliance) { appliance } else { none }
}

pub fn Fair.appliances(self) -> List<Int> {
  claim every node, fixture in @fixtures { result.has(node) == (fixture.role is :appliance(_)) }

  @nodes().filter(node => @appliance(node) is not none)
}

// Whether the errand needs this node's cord to be traced.
pub fn Fair.is_on_errand(self, node: Int, errand: Errand) -> Bool {
  @wiring.is_beyond(errand.asker, node) and @wiring.is_beyond(node, errand.loose_plug)
}
