import lineorder { Edge, Network, Route, order_lines }
import random
import ./drawings { edges_of, route }
import ./generators { random_network }

// Each wire has its own edge into a trunk, and its own edge out, the `exits[wire]`th from the left.
fn cable(exits: [Int]) -> Network {
  wires = exits.size
  var edges = edges_of([(0, 1), (2, 1)]), clockwise: List<List<Int>> = [[0], [0, 1], [1]]
  for branch in 0..2 * wires {
    node = if branch < wires { 0 } else { 2 }
    clockwise[node].insert(if branch < wires { 1 } else { clockwise[node].size }, edges.size)
    clockwise.push([edges.size])
    edges.push(Edge { from: node, to: 3 + branch })
  }

  routes = List.filled_by(wires, wire => route(3 + wire, [2 + wire, 0, 1, 2 + wires + exits[wire]]))
  Network(edges, clockwise, routes)
}

test "in a wide cable, just the wires that change places cross" (seed: u64) {
  var exits = List.filled_by(60, wire => wire), rng = random.new(seed), changes = 0
  rng.shuffle(edit exits)
  for wire, exit in exits { changes += exits[..wire].count(earlier => earlier > exit) }
  crossings = order_lines(cable(exits)).crossings.flat_map(here => here)
  expect crossings.size == changes
  expect crossings.all(
    each => each.is_unavoidable and exits[each.first.route] > exits[each.second.route]
  )
}

test "an empty network has an empty layout" {
  layout = order_lines(Network([], [], []))
  expect layout.orders == [] and layout.slots == [] and layout.crossings == []
}

fn makes_sense(edges: [Edge], clockwise: [List<Int>], routes: [Route]) -> Bool {
  numbers = List.filled_by(edges.size, edge => edge)
  for ends in edges {
    if ends.from == ends.to or clockwise.get(ends.from) is none or clockwise.get(ends.to) is none {
      return false
    }
  }

  for node, around in clockwise {
    if around.sorted()
        != numbers.filter(edge => edges[edge].from == node or edges[edge].to == node) {
      return false
    }
  }

  for each in routes {
    var node = each.start
    if clockwise.get(node) is none or Set.of(each.edges).size < each.edges.size { return false }
    for edge in each.edges {
      if not clockwise[node].has(edge) { return false }
      node = edges[edge].from + edges[edge].to - node
    }

    if each.is_ring and node != each.start { return false }
  }

  true
}

type Damage = edge_end | extra_listing | lost_listing | start | extra_step | ring_flag

test "a damaged network is refused exactly if it no longer makes sense" (
  seed: u64,
  damage: Damage,
  number: Int,
) {
  sound = random_network(seed, 4, 3)
  var edges = copy sound.edges, clockwise = copy sound.clockwise, routes = copy sound.routes
  match damage {
    :edge_end => edges[0].to = number
    :extra_listing => clockwise[0].push(number)
    :lost_listing => _ = clockwise[1].pop()
    :start => routes[0].start = number
    :extra_step => routes[0].edges.push(number)
    :ring_flag => routes[0].is_ring = true
  }

  if makes_sense(edges, clockwise, routes) {
    expect order_lines(Network(edges, clockwise, routes)).slots.size == routes.size
  } else {
    expect Network(edges, clockwise, routes) fails _
  }
}
