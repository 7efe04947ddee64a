// What is plugged into what. The socket, the power strips and the appliances are numbered nodes.
// Every node but the socket has one cord with one plug, so its number names those too.

pub const socket = 0

// A node is always plugged into one that was there before it, which rules out loops.
pub type Wiring { pub readonly feeders: List<Int> }
  claim @feeders.size >= 1
  claim every node in 1..@feeders.size { 0 <= @feeders[node] < node }

// The socket, with nothing in it yet.
pub fn Wiring.new() -> Wiring { Wiring { feeders: [socket] } }

pub fn Wiring.node_count(self) -> Int { @feeders.size }

pub fn Wiring.nodes(self) -> List<Int> {
  claim result.size == @feeders.size and every node in 0..result.size { result[node] == node }

  List.filled_by(@feeders.size, node => node)
}

pub fn Wiring.has_node(self, node: Int) -> Bool { 0 <= node < @feeders.size }

pub fn Wiring.has_cord(self, node: Int) -> Bool { socket < node < @feeders.size }

// Plugs a new node into `feeder`.
pub fn Wiring.add(edit self, feeder: Int) {
  require @has_node(feeder)
  claim @feeders == old @feeders + [feeder]

  @feeders.push(feeder)
}

// The nodes that are plugged straight into this one.
pub fn Wiring.fed_by(self, feeder: Int) -> List<Int> {
  claim every later in 0..result.size {
    every earlier in 0..later { result[earlier] < result[later] }
  }

  claim every node in result { @has_cord(node) and @feeders[node] == feeder }
  claim every node in 1..@feeders.size {
    if @feeders[node] == feeder { result.has(node) }
  }

  var nodes = List<Int>()
  for node in 1..@feeders.size {
    if @feeders[node] == feeder { nodes.push(node) }
  }

  nodes
}

// Whether power has to pass through `plug` to reach `node`.
pub fn Wiring.is_beyond(self, node: Int, plug: Int) -> Bool {
  require @has_node(node) and @has_node(plug)
  claim result == path(self, node).has(plug)

  var reached = node
  while reached > plug { reached = @feeders[reached] }

  reached == plug
}

// The first node that the two paths to the socket share. From there on they're one path.
pub fn Wiring.meeting_of(self, one: Int, other: Int) -> Int {
  require @has_node(one) and @has_node(other)
  claim @has_node(result)
  claim every plug in 0..@feeders.size {
    (@is_beyond(one, plug) and @is_beyond(other, plug)) == @is_beyond(result, plug)
  }

  if one == other { return one }
  @meeting_of(@feeders[max(one, other)], min(one, other))
}

// Every node has a path to the socket, which includes both of them.
pub spec fn path(wiring: Wiring, node: Int) -> [Int] {
  require wiring.has_node(node)
  claim is_path_to_socket(wiring, result) and result[0] == node
  claim every other in result { other <= node }
  decreases node

  if node == socket { [socket] } else { [node] + path(wiring, wiring.feeders[node]) }
}

// A path may run along a cord in either direction, but never visits a node twice.
spec fn is_path_to_socket(wiring: Wiring, nodes: [Int]) -> Bool {
  nodes.size >= 1
    and nodes[nodes.size - 1] == socket
    and (every node in nodes { wiring.has_node(node) })
    and (every i in 1..nodes.size { are_joined(wiring, nodes[i - 1], nodes[i]) })
    and (every i in 0..nodes.size {
      every j in 0..i { nodes[j] != nodes[i] }
    })
}

spec fn are_joined(wiring: Wiring, a: Int, b: Int) -> Bool {
  (wiring.has_cord(a) and wiring.feeders[a] == b) or (wiring.has_cord(b) and wiring.feeders[b] == a)
}

// No node has any other path.
pub proof fn has_only_one_path(wiring: Wiring, nodes: [Int]) {
  require is_path_to_socket(wiring, nodes)
  claim nodes == path(wiring, nodes[0])

  if nodes.size > 1 {
    has_only_one_path(wiring, nodes[1..])

    // If the first step led away from the socket, the second would come straight back.
    prove if nodes[1] != socket { nodes[2] == wiring.feeders[nodes[1]] }
  }
}
