// Spliced cables, for the benchmark and for the tests of time.

import lineorder { BranchedRoute, Edge, Network, Route }

// A trunk of edges 0..length. Each wire has its own edge in and its own edge out, and they leave in
// another order than they joined. One wire in every `spacing` has a branch that follows it from its
// start, and then takes a spur.
pub fn spliced_cable(wires: Int, length: Int, spacing: Int) -> Network {
  var edges = List.filled_by(length, at => Edge { from: at, to: at + 1 })
  var clockwise = List.filled_by(length + 1, at => [at - 1, at].filter(e => 0 <= e < length))
  for wire in 0..3 * wires {
    node = if wire < wires {
      0
    } else if wire < 2 * wires {
      length
    } else {
      1 + wire * 53 % (length - 1)
    }

    clockwise[node].insert(
      if wire < 2 * wires or wire % 2 == 0 { 1 } else { clockwise[node].size },
      edges.size,
    )
    clockwise.push([edges.size])
    edges.push(Edge { from: node, to: clockwise.size - 1 })
  }

  routes = List.filled_by(wires, wire => {
    (start, way_in, spur) = (length + 1 + wire, length + wire, length + 2 * wires + wire)
    trunk = [way_in] + List.filled_by(length, at => at)
    main = Route { start, edges: trunk + [length + wires + wire * 37 % wires] }
    branch = Route { start, edges: trunk[..1 + edges[spur].from] + [spur] }
    BranchedRoute { main, branches: if wire % spacing == 0 { [branch] } else { [] } }
  })

  Network.with_branches(edges, clockwise, routes)
}

// The same network, where each branch is a route of its own.
pub fn runs_as_routes(network: Network) -> Network {
  runs = network.routes + network.branches.flat_map(branches => branches)
  Network(network.edges, network.clockwise, runs)
}
