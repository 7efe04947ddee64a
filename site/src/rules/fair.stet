// A fair as it has been set up. Nothing here changes during a game.
import ./cast { Appliance, Cover }
import ./grid { Cell, Plot }
import ./tangle { Cord, Tangle }
import ./wiring { Wiring }

// The houses are above the ground, and a hedge is below it.
pub const ground_top = 10
pub const ground_height = 38
pub const house_width = 8

pub type Role = the_socket | strip(letter: Char) | appliance(Appliance)

// What one of the wiring's nodes is, and where it stands.
pub data Fixture { role: Role, plot: Plot }

// A person stands in one cell, and takes up the one above it too.
pub data Crowd { people: List<Cell> = [], litter: List<Cell> = [] }

// The asker's appliance is dead because of a loose plug, which is its own or one nearer the socket.
pub data Errand { asker: Int, loose_plug: Int }

// Two stalls' machines are sparking, and this is the plug to pull. The first has the earlier sign.
pub data Call { first: Int, second: Int, right_plug: Int }

pub fn Call.names(self, node: Int) -> Bool { node == @first or node == @second }

// Whether this node is on the path from either stall to the socket, so its cord has to be traced.
pub fn Call.needs(self, node: Int, wiring: Wiring) -> Bool {
  wiring.is_beyond(@first, node) or wiring.is_beyond(@second, node)
}

// A span has a pole at each side, as high as itself. The left one comes first.
pub fn poles_of(span: Plot) -> List<Plot> {
  [Plot { ..span, width: 1 }, Plot { ..span, x: span.x + span.width - 1, width: 1 }]
}

pub data Fair {
  ground: Plot,
  wiring: Wiring,
  fixtures: List<Fixture>,
  tangle: Tangle,
  // What stands on each of the tangle's covers.
  covers: List<Cover>,
  // A cord goes up a pole at one side of each of these, along the top, and down at the other side.
  spans: List<Plot>,
  crowd: Crowd,
  errands: List<Errand>,
  calls: List<Call>,
}
  where cords_match_wiring(tangle.cords, wiring, fixtures)
    and errands_can_be_done(errands, wiring, fixtures)
    and calls.all(call => has_one_right_plug(call, wiring, fixtures))

// Each node but the socket has one cord, which runs from that node to the one that feeds it.
fn cords_match_wiring(cords: [Cord], wiring: Wiring, fixtures: [Fixture]) -> Bool {
  if not (cords.size + 1 == fixtures.size and fixtures.size == wiring.node_count()) { return false }
  every node in 1..fixtures.size {
    runs_between(cords[node - 1], fixtures[node].plot, fixtures[wiring.feeders[node]].plot)
  }
}

fn runs_between(cord: Cord, from: Plot, to: Plot) -> Bool {
  cord.cells.size > 1 and from.has(cord.cells[0]) and to.has(cord.cells[cord.cells.size - 1])
}

// Someone asks, and each asker is an appliance whose path has her loose plug on it.
fn errands_can_be_done(errands: [Errand], wiring: Wiring, fixtures: [Fixture]) -> Bool {
  not errands.is_empty() and errands.all(errand => {
    is_stall(errand.asker, wiring, fixtures)
      and wiring.has_cord(errand.loose_plug)
      and wiring.is_beyond(errand.asker, errand.loose_plug)
  })
}

// The right plug cuts off both machines, and any other plug that does so feeds more stalls.
fn has_one_right_plug(call: Call, wiring: Wiring, fixtures: [Fixture]) -> Bool {
  is_stall(call.first, wiring, fixtures)
    and is_stall(call.second, wiring, fixtures)
    and wiring.has_cord(call.right_plug)
    and cuts_off_both(call.right_plug, call, wiring)
    and every plug in 1..wiring.node_count() {
      plug == call.right_plug
        or not cuts_off_both(plug, call, wiring)
        or stalls_fed(plug, wiring, fixtures) > stalls_fed(call.right_plug, wiring, fixtures)
    }
}

fn is_stall(node: Int, wiring: Wiring, fixtures: [Fixture]) -> Bool {
  wiring.has_cord(node) and fixtures.get(node)?.role is some(:appliance(_))
}

fn cuts_off_both(plug: Int, call: Call, wiring: Wiring) -> Bool {
  wiring.is_beyond(call.first, plug) and wiring.is_beyond(call.second, plug)
}

fn stalls_fed(plug: Int, wiring: Wiring, fixtures: [Fixture]) -> Int {
  wiring.nodes().count(node => is_stall(node, wiring, fixtures) and wiring.is_beyond(node, plug))
}

pub fn Fair.cord(self, node: Int) -> read Cord { @tangle.cords[node - 1] }

pub fn Fair.last_step(self, node: Int) -> Int { @cord(node).cells.size - 1 }

pub fn Fair.plug_cell(self, node: Int) -> Cell { @cord(node).cells[@last_step(node)] }

pub fn Fair.nodes(self) -> List<Int> {
  claim result.size == @fixtures.size and every node in 0..result.size { result[node] == node }

  @wiring.nodes()
}

pub fn Fair.appliance(self, node: Int) -> Appliance? {
  if @fixtures[node].role is :appliance(appliance) { appliance } else { none }
}

pub fn Fair.appliances(self) -> List<Int> {
  claim every node, fixture in @fixtures { result.has(node) == (fixture.role is :appliance(_)) }

  @nodes().filter(node => @appliance(node) is not none)
}

// Whether the errand needs this node's cord to be traced.
pub fn Fair.is_on_errand(self, node: Int, errand: Errand) -> Bool {
  @wiring.is_beyond(errand.asker, node) and @wiring.is_beyond(node, errand.loose_plug)
}

pub fn Fair.is_on_call(self, node: Int, call: Call) -> Bool { call.needs(node, @wiring) }
