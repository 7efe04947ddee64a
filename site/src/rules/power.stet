// Where the power gets to.
import ./wiring { Wiring, path, socket }

// A loose plug looks as if it's in, but carries nothing.
pub type Plug = snug | loose | out

// Says for each node whether it has power, given the state of each node's plug.
pub fn flow(wiring: Wiring, plugs: [Plug]) -> List<Bool> {
  require plugs.size == wiring.node_count()
  claim result.size == plugs.size
  claim every node in 0..plugs.size { result[node] == is_connected(wiring, plugs, node) }

  var is_live: List<Bool> = [true]
  for node in 1..plugs.size {
    invariant is_live.size == node
    invariant every done in 0..node { is_live[done] == is_connected(wiring, plugs, done) }

    is_live.push(plugs[node] == :snug and is_live[wiring.feeders[node]])
  }

  is_live
}

spec fn is_connected(wiring: Wiring, plugs: [Plug], node: Int) -> Bool {
  require plugs.size == wiring.node_count() and wiring.has_node(node)

  every other in path(wiring, node) { other == socket or plugs[other] == :snug }
}

// Pulling a plug darkens exactly what lies beyond it.
pub fn pull(wiring: Wiring, edit plugs: List<Plug>, plug: Int) {
  require plugs.size == wiring.node_count() and wiring.has_cord(plug)
  claim plugs.size == old plugs.size
  claim every node in 0..plugs.size {
    flow(wiring, plugs)[node]
      == (flow(wiring, old plugs)[node] and not wiring.is_beyond(node, plug))
  }

  plugs[plug] = :out
}
