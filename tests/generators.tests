// Draws random networks for the other tests. The same seed always gives the same network.

import lineorder { BranchedRoute, Edge, Network, Route, order_lines }
import random
import ./drawings { forked, ring, route }

// A tree with a few more edges, so that routes share long stretches. It may have parallel edges,
// rings and routes that come back to a node, and it needn't be planar.
pub fn random_network(seed: u64, most_nodes: Int, most_routes: Int) -> Network {
  var rng = random.new(seed)
  nodes = rng.between(2, most_nodes)
  var edges = List<Edge>(), clockwise = List.filled(nodes, List<Int>())
  for number in 1..nodes + rng.below(4) {
    a = if number < nodes { number } else { rng.between(1, nodes - 1) }
    b = rng.between(if number < nodes { max(a - 3, 0) } else { 0 }, a - 1)
    clockwise[a].push(edges.size)
    clockwise[b].push(edges.size)
    edges.push(if rng.chance(0.5) { Edge { from: a, to: b } } else { Edge { from: b, to: a } })
  }

  for edit around in clockwise { rng.shuffle(edit around) }
  var routes = List<Route>()
  for _ in 0..rng.between(2, most_routes) { routes.push(random_route(edit rng, edges, clockwise)) }
  Network(edges, clockwise, routes)
}

// The same, where most routes have branches. Those tend to set out from one of the route's earlier
// runs, and to follow it some way.
pub fn forked_network(seed: u64, most_nodes: Int, most_routes: Int) -> Network {
  plain = random_network(seed, most_nodes, most_routes)
  var rng = random.new(~seed), routes = List<BranchedRoute>()
  for main in plain.routes {
    var runs: List<Route> = [main]
    for _ in 0..rng.below(4) {
      earlier = runs[rng.below(runs.size)]
      runs.push(
        if rng.chance(0.3) {
          random_route(edit rng, plain.edges, plain.clockwise)
        } else {
          carried_on(edit rng, plain, section_of(edit rng, plain.edges, earlier))
        }
      )
    }

    routes.push(forked(main, copy runs[1..]))
  }

  Network.with_branches(plain.edges, plain.clockwise, routes)
}

// The same lines, where the middle of each is its main run and a branch runs the whole way, as if
// the main service turned back early.
pub fn cut_short(seed: u64, network: Network) -> Network {
  var rng = random.new(~seed), routes = List<BranchedRoute>()
  for number, whole in network.routes {
    routes.push(
      forked(section_of(edit rng, network.edges, whole), [whole] + network.branches[number])
    )
  }

  Network.with_branches(network.edges, network.clockwise, routes)
}

// Some consecutive steps of a run, in either direction.
pub fn section_of(edit rng: random.Rng, edges: [Edge], run: Route) -> Route {
  first = rng.between(0, max(run.edges.size - 1, 0))
  last = rng.between(first, run.edges.size)
  stop = end_of(edges, route(run.start, copy run.edges[..first]))
  section = route(stop, copy run.edges[first..last])
  if rng.chance(0.5) { section } else { route(end_of(edges, section), section.edges.reversed()) }
}

fn carried_on(edit rng: random.Rng, network: Network, take run: Route) -> Route {
  while not rng.chance(0.2) {
    unused = network.clockwise[end_of(network.edges, run)].filter(edge => not run.edges.has(edge))
    edge = rng.choice(unused) else break
    run.edges.push(edge)
  }

  run
}

fn end_of(edges: [Edge], run: Route) -> Int {
  var node = run.start
  for edge in run.edges { node = edges[edge].from + edges[edge].to - node }
  node
}

fn random_route(edit rng: random.Rng, edges: [Edge], clockwise: [List<Int>]) -> Route {
  start = rng.below(clockwise.size)
  var node = start, taken = List<Int>()
  while not rng.chance(0.08) {
    edge = rng.choice(clockwise[node].filter(each => not taken.has(each))) else break
    taken.push(edge)
    node = if edges[edge].from == node { edges[edge].to } else { edges[edge].from }
    if node == start and rng.chance(0.6) { return ring(start, taken) }
  }

  route(start, taken)
}

pub type Kind = plain | hard | forked | cut_short

pub fn drawn(kind: Kind, seed: u64, most_nodes: Int, most_routes: Int) -> Network {
  match kind {
    :plain => random_network(seed, most_nodes, most_routes)
    :hard => hard_network(seed)
    :forked => forked_network(seed, most_nodes, most_routes)
    :cut_short => cut_short(seed, corridor(seed, most_nodes / 2, most_routes / 2))
  }
}

// Few drawn networks end up with an avoidable crossing, so this draws until one does. It may be a
// corridor or a crowded network with rings.
pub fn hard_network(seed: u64) -> Network {
  if seed % 2 == 0 {
    hard_corridor(seed, 6)
  } else {
    first_hard(seed, next => random_network(next, 5, 16))
  }
}

pub fn hard_corridor(seed: u64, width: Int) -> Network {
  first_hard(seed, next => corridor(next, 8, width))
}

fn first_hard(seed: u64, draw: fn(u64) -> Network) -> Network {
  var rng = random.new(seed)
  for _ in 0..10_000 {
    network = draw(rng.next())
    if order_lines(network).crossings.any(here => here.any(each => not each.is_unavoidable)) {
      return network
    }
  }

  panic("about one of these networks in a hundred has an avoidable crossing")
}

// A trunk whose lines keep changing, with at most `width` abreast. Each one starts and stops on the
// trunk or on a spur of its own. Many pairs part at one end of their stretch and not at the other,
// and such pairs can want sides that no order gives them.
pub fn corridor(seed: u64, length: Int, width: Int) -> Network {
  var rng = random.new(seed), trunk = Trunk.new(edit rng, length)
  var running = List<Route>(), routes = List<Route>()
  for node in 0..=length {
    leaving = if node == length { running.size } else { min(rng.between(0, 2), running.size) }
    for _ in 0..leaving {
      var line = running.remove(rng.below(running.size))
      if rng.chance(0.6) { line.edges.push(trunk.add_spur(edit rng, node)) }
      routes.push(if rng.chance(0.5) { line } else { trunk.reversed(line) })
    }

    if node == length { break }
    while running.size < width {
      if rng.chance(0.6) {
        spur = trunk.add_spur(edit rng, node)
        running.push(route(trunk.edges[spur].to, [spur]))
      } else {
        running.push(route(node, []))
      }
    }

    for edit line in running { line.edges.push(node) }
  }

  rng.shuffle(edit routes)
  Network(trunk.edges, trunk.clockwise, routes)
}

pub fn forked_corridor(seed: u64, length: Int) -> Network {
  with_spurs(seed, corridor(seed, length, 4))
}

// Gives the routes of a corridor up to two branches each. A branch follows its route for one edge
// of the trunk, and leaves by a spur of its own.
pub fn with_spurs(seed: u64, corridor: Network) -> Network {
  var rng = random.new(~seed), routes = List<BranchedRoute>()
  var trunk = Trunk { edges: corridor.edges, clockwise: corridor.clockwise }
  for main in corridor.routes {
    var branches = List<Route>()
    for _ in 0..rng.below(3) {
      edge = rng.choice(main.edges.filter(each => is_on_trunk(corridor, each))) else break
      (from, to) = if rng.chance(0.5) { (edge, edge + 1) } else { (edge + 1, edge) }
      branches.push(route(from, [edge, trunk.add_spur(edit rng, to)]))
    }

    routes.push(forked(main, branches))
  }

  Network.with_branches(trunk.edges, trunk.clockwise, routes)
}

fn is_on_trunk(corridor: Network, edge: Int) -> Bool {
  corridor.edges[edge].from + corridor.edges[edge].to == 2 * edge + 1
}

// A corridor in which the same few short lines come again and again, as in a regular harness.
pub fn repeating_corridor(seed: u64, repeats: Int) -> Network {
  var rng = random.new(seed), routes = List<Route>()
  (period, line_count, pattern) = (rng.between(1, 3), rng.between(2, 7), rng.next())
  var trunk = Trunk.new(edit rng, (repeats + 3) * period)
  for repeat in reverse 0..repeats {
    rng = random.new(pattern)
    for _ in 0..line_count {
      (first, steps) = (repeat * period + rng.below(period), rng.between(1, 3 * period))
      var line = route(first, List.filled_by(steps, step => first + step))
      if rng.chance(0.6) { line.edges.push(trunk.add_spur(edit rng, first + steps)) }
      if rng.chance(0.6) {
        line.edges.insert(0, trunk.add_spur(edit rng, first))
        line.start = trunk.edges[line.edges[0]].to
      }

      routes.push(if rng.chance(0.5) { line } else { trunk.reversed(line) })
    }
  }

  Network(trunk.edges, trunk.clockwise, routes)
}

// A few routes run the length of a trunk. A longer one takes each of its edges too, from first to
// last or in no order, and has edges of its own to get from one to the next.
pub fn visited_trunk(seed: u64, length: Int) -> Network {
  var rng = random.new(seed), visits = List.filled_by(length, edge => edge)
  var routes = List.filled(rng.between(2, 4), route(0, visits))
  (is_shuffled, is_backward) = (rng.chance(0.3), rng.chance(0.5))
  if is_shuffled { rng.shuffle(edit visits) }
  var trunk = Trunk.new(edit rng, length), visitor = route(0, []), node = 0
  for edge in visits {
    (from, to) = if is_backward { (edge + 1, edge) } else { (edge, edge + 1) }
    if node != from { visitor.edges.push(trunk.add_edge(edit rng, node, from)) }
    visitor.edges.push(edge)
    node = to
  }

  routes.push(visitor)
  Network(trunk.edges, trunk.clockwise, routes)
}

// Two routes run the length of a trunk, and may take spurs at its ends. Route 0 may fork there, and
// its main run is some of its middle. Route 1 may leave it by sidings, and may fork anywhere.
pub fn followed_trunk(seed: u64) -> Network {
  var rng = random.new(seed)
  length = rng.between(3, 6)
  var trunk = Trunk.new(edit rng, length)
  whole = route(0, List.filled_by(length, edge => edge))
  main = section_of(edit rng, trunk.edges, route(1, copy whole.edges[1..length - 1]))
  var kept = forked(main, [whole]), other = forked(route(0, []))
  for edge in whole.edges {
    other.main.edges.push(
      if rng.chance(0.2) { trunk.add_edge(edit rng, edge, edge + 1) } else { edge }
    )

    if rng.chance(0.1) {
      other.branches.push(route(edge, [other.main.edges[edge], trunk.add_spur(edit rng, edge + 1)]))
    }
  }

  for (from, edge, to) in [(length - 1, length - 1, length), (1, 0, 0)] {
    for _ in 0..rng.below(4) {
      kept.branches.push(route(from, [edge, trunk.add_spur(edit rng, to)]))
    }

    if rng.chance(0.8) { other.main.edges.push(trunk.add_spur(edit rng, to)) }
    other.main = trunk.reversed(other.main)
  }

  Network.with_branches(trunk.edges, trunk.clockwise, [kept, other])
}

// Wires run along a trunk, and join and leave it in any order. Most run its whole length, and some
// share of them have a branch or two that take a spur, either way.
pub fn thick_cable(seed: u64, wires: Int, length: Int) -> Network {
  var rng = random.new(seed), trunk = Trunk.new(edit rng, length), routes = List<BranchedRoute>()
  (share_short, spacing) = (rng.between(0, 1) * rng.between(1, 5), rng.between(1, 12))
  for wire in 0..wires {
    (first, last) = if rng.below(10) < share_short {
      (rng.below(length / 3), length - rng.below(length / 3))
    } else {
      (0, length)
    }

    (way_in, way_out) = (trunk.add_spur(edit rng, first), trunk.add_spur(edit rng, last))
    along = List.filled_by(last - first, step => first + step)
    var line = forked(route(trunk.edges[way_in].to, [way_in] + along + [way_out]))
    for _ in 0..if wire % spacing == 0 { rng.between(1, 2) } else { 0 } {
      edge = rng.between(first, last - 1)
      (from, to) = if rng.chance(0.5) { (edge, edge + 1) } else { (edge + 1, edge) }
      line.branches.push(route(from, [edge, trunk.add_spur(edit rng, to)]))
    }

    routes.push(line)
  }

  Network.with_branches(trunk.edges, trunk.clockwise, routes)
}

// Edge i joins nodes i and i + 1, and may point either way. The spurs come after those.
pub data Trunk { edges: List<Edge>, clockwise: List<List<Int>> }

pub fn Trunk.new(edit rng: random.Rng, length: Int) -> Trunk {
  var edges = List<Edge>(), clockwise = List.filled(length + 1, List<Int>())
  for at in 0..length {
    edges.push(
      if rng.chance(0.5) { Edge { from: at, to: at + 1 } } else { Edge { from: at + 1, to: at } }
    )
    clockwise[at].push(at)
    clockwise[at + 1].push(at)
  }

  Trunk { edges, clockwise }
}

// Returns a new edge, which leads from this node to a new one.
pub fn Trunk.add_spur(edit self, edit rng: random.Rng, node: Int) -> Int {
  spur = @edges.size
  @edges.push(Edge { from: node, to: @clockwise.size })
  @clockwise.push([spur])
  @clockwise[node].insert(rng.between(0, @clockwise[node].size), spur)
  spur
}

pub fn Trunk.add_edge(edit self, edit rng: random.Rng, from: Int, to: Int) -> Int {
  edge = @edges.size
  @edges.push(Edge { from, to })
  for node in [from, to] {
    @clockwise[node].insert(rng.between(0, @clockwise[node].size), edge)
  }

  edge
}

fn Trunk.reversed(self, line: Route) -> Route { route(end_of(@edges, line), line.edges.reversed()) }
