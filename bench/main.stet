// Times the package on large networks of several shapes.

import lineorder { BranchedRoute, Edge, Layout, Network, Route, order_lines, order_lines_keeping }
import random
import ./cables { runs_as_routes, spliced_cable }

// A square grid of streets. Each route is a staircase that heads east and south from a random node.
fn city(side: Int, route_count: Int, longest: Int) -> Network {
  var edges = List<Edge>(), clockwise = List.filled(side * side, List<Int>())
  var east = Map<Int, Int>(), south = Map<Int, Int>()
  for node in 0..side * side {
    if node >= side { clockwise[node].push(south[node - side]) }
    if node % side < side - 1 {
      east[node] = edges.size
      clockwise[node].push(edges.size)
      edges.push(Edge { from: node, to: node + 1 })
    }

    if node / side < side - 1 {
      south[node] = edges.size
      clockwise[node].push(edges.size)
      edges.push(Edge { from: node, to: node + side })
    }

    if node % side > 0 { clockwise[node].push(east[node - 1]) }
  }

  var rng = random.new(1), routes = List<Route>()
  for _ in 0..route_count {
    start = rng.below(side * side)
    var node = start, taken = List<Int>(), is_eastward = rng.chance(0.5)
    for _ in 0..rng.between(1, longest) {
      if rng.chance(0.15) { is_eastward = not is_eastward }
      edge = (if is_eastward { east.get(node) } else { south.get(node) }) else break
      taken.push(edge)
      node = edges[edge].to
    }

    routes.push(Route { start, edges: taken })
  }

  Network(edges, clockwise, routes)
}

// The same grid, where each route takes the cheapest way between two nodes, and a street costs less
// once a route uses it. So they gather in thick bundles.
fn busy_city(side: Int, route_count: Int) -> Network {
  grid = city(side, 0, 0)
  var rng = random.new(1), routes = List<Route>()
  var costs = grid.edges.map(_edge => rng.between(100, 130))
  for _ in 0..route_count {
    (start, goal) = (rng.below(side * side), rng.below(side * side))
    ways = ways_toward(grid, costs, goal)
    var node = start, taken = List<Int>()
    while ways[node] is some(edge) {
      taken.push(edge)
      costs[edge] = 60
      node = far_end(grid, edge, node)
    }

    routes.push(Route { start, edges: taken })
  }

  Network(grid.edges, grid.clockwise, routes)
}

// For each node but the goal, the first edge of the cheapest way there.
fn ways_toward(grid: Network, costs: [Int], goal: Int) -> Map<Int, Int?> {
  var ways = Map<Int, Int?>(), queue = Heap<(Int, Int, Int?)>()
  queue.push((0, goal, none), (a, b) => a.0 < b.0)
  while queue.pop((a, b) => a.0 < b.0) is some((cost, node, way)) {
    if ways.has(node) { continue }
    ways[node] = way
    for edge in grid.clockwise[node] {
      queue.push((cost + costs[edge], far_end(grid, edge, node), edge), (a, b) => a.0 < b.0)
    }
  }

  ways
}

fn far_end(network: Network, edge: Int, node: Int) -> Int {
  network.edges[edge].from + network.edges[edge].to - node
}

// A circular trunk with a spur at each node, on alternate sides. Each wire runs some way around it,
// and at each end it takes the spur or stops short. The first few are rings.
fn harness(length: Int, wire_count: Int, ring_count: Int) -> Network {
  var edges = List<Edge>(), clockwise = List<List<Int>>()
  for node in 0..length {
    (behind, spur) = ((node - 1).floor_mod(length), length + node)
    edges.push(Edge { from: node, to: (node + 1) % length })
    clockwise.push(if node % 2 == 0 { [behind, spur, node] } else { [behind, node, spur] })
  }

  for node in 0..length {
    edges.push(Edge { from: node, to: length + node })
    clockwise.push([length + node])
  }

  var rng = random.new(1)
  var routes = List.filled(ring_count, Route {
    start: 0,
    edges: List.filled_by(length, at => at),
    is_ring: true,
  })

  for _ in 0..wire_count {
    (first, steps) = (rng.below(length), rng.between(1, length - 1))
    var wire = Route { start: first, edges: List.filled_by(steps, step => (first + step) % length) }
    if rng.chance(0.7) { wire.edges.push(length + (first + steps) % length) }
    if rng.chance(0.7) {
      wire.start = length + first
      wire.edges.insert(0, length + first)
    }

    routes.push(wire)
  }

  Network(edges, clockwise, routes)
}

// Identical wires run along a trunk, so nothing has to cross. Route 0 follows them halfway, and
// then takes a spur to the right.
fn parallel_wires(length: Int, wire_count: Int) -> Network {
  trunk = harness(length, 0, 0)
  along = List.filled_by(length - 1, edge => edge)
  half = length / 2 + 1
  leaver = Route { start: 0, edges: along[..half] + [length + half] }
  wires = List.filled(wire_count, Route { start: 0, edges: along })
  Network(trunk.edges, trunk.clockwise, [leaver] + wires)
}

// Gives each route this many branches. Each follows it from its start to some node, as a
// timetable's service would, and then wanders on for a few edges.
fn with_forks(network: Network, branch_count: fn(Int) -> Int) -> Network {
  var rng = random.new(1), routes = List<BranchedRoute>()
  for number, main in network.routes {
    var branches = List<Route>()
    for _ in 0..branch_count(number) {
      steps = rng.between(0, main.edges.size)
      var node = network.stops[number][steps], taken = copy main.edges[..steps]
      for _ in 0..rng.between(1, 8) {
        edge = rng.choice(network.clockwise[node].filter(each => not taken.has(each))) else break
        taken.push(edge)
        node = far_end(network, edge, node)
      }

      branches.push(Route { start: main.start, edges: taken })
    }

    routes.push(BranchedRoute { main, branches })
  }

  Network.with_branches(network.edges, network.clockwise, routes)
}

fn measure_forked(name: Str, forked: Network) {
  measure("forked {name}", forked)
  measure("its runs as routes", runs_as_routes(forked))
}

fn measure(name: Str, network: Network) {
  started = Clock.monotonic()
  layout = order_lines(network)
  report(name, network, layout, Clock.monotonic() - started)
}

// Keeps the longest route, unless it's given another.
fn measure_kept(name: Str, network: Network, given: Int? = none) {
  kept = given else (network.routes.find_max_by(route => route.edges.size) else 0)
  started = Clock.monotonic()
  layout = order_lines_keeping(network, kept, :left)
  report("{name}, with route {kept} kept left", network, layout, Clock.monotonic() - started)
}

fn report(name: Str, network: Network, layout: Layout, elapsed: Duration) {
  widest = layout.orders.map(order => order.size).max() else 0
  crossings = layout.crossings.sum(here => here.size)
  unavoidable = layout.crossings.sum(here => here.count(crossing => crossing.is_unavoidable))
  Console.print(
    "{name}: {network.edges.size} edges, {network.routes.size} routes, up to {widest} abreast"
  )
  Console.print("  {crossings} crossings, {unavoidable} unavoidable, in {elapsed.ms()} ms")
}

fn main() {
  measure("town", city(30, 300, 40))
  measure("busy town", busy_city(60, 800))
  measure_kept("busy town", busy_city(60, 800))
  measure("region", city(200, 10_000, 150))
  measure("harness", harness(100, 200, 0))
  measure_kept("harness", harness(100, 200, 0))
  measure("thick harness", harness(100, 1_000, 0))
  measure("rings", harness(100, 100, 50))
  measure("many rings", harness(100, 200, 200))
  measure("very many rings", harness(100, 800, 800))
  measure("parallel wires", parallel_wires(100, 1_000))
  measure_kept("parallel wires", parallel_wires(100, 1_000), 0)
  measure("long trunk", harness(50_000, 20, 2))
  measure_kept("long trunk", harness(50_000, 20, 2))
  measure_forked("town", with_forks(city(30, 300, 40), _route => 2))
  measure_forked("busy town", with_forks(busy_city(45, 500), route => Int(route % 3 == 0)))
  measure_forked("harness", with_forks(harness(100, 200, 0), _route => 2))
  measure_forked("thin cable", spliced_cable(30, 200, 3))
  measure_forked("cable", spliced_cable(200, 200, 3))
  measure_forked("thick cable", spliced_cable(500, 200, 3))
  measure_forked("thick cable, with few splices", spliced_cable(500, 200, 20))
}
