// Networks for the other tests.

import lineorder { Edge, Network, Route }
import random

// A trunk that forks at both ends. Every edge points east.
//
//   (0) -0-.                     .-4- (5)
//           (2) -2- (3) -3- (4)
//   (1) -1-'                     '-5- (6)
pub fn trunk(routes: List<Route>) -> Network {
  edges = edges_of([(0, 2), (1, 2), (2, 3), (3, 4), (4, 5), (4, 6)])
  Network(edges, [[0], [1], [0, 2, 1], [2, 3], [3, 4, 5], [4], [5]], routes)
}

pub fn edges_of(pairs: [(Int, Int)]) -> List<Edge> { pairs.map(((from, to)) => Edge { from, to }) }

pub fn route(start: Int, edges: List<Int>) -> Route { Route { start, edges } }

pub fn ring(start: Int, edges: List<Int>) -> Route { Route { start, edges, is_ring: true } }

// A tree with a few more edges, so that routes share long stretches. It may have parallel edges,
// rings and routes that come back to a node, and it needn't be planar.
pub fn random_network(seed: u64, most_nodes: Int, most_routes: Int) -> Network {
  var rng = random.new(seed)
  nodes = rng.between(2, most_nodes)
  var edges = List<Edge>(), clockwise = List.filled(nodes, List<Int>())
  for number in 1..nodes + rng.below(4) {
    a = if number < nodes { number } else { rng.between(1, nodes - 1) }
    b = rng.between(if number < nodes { max(a - 3, 0) } else { 0 }, a - 1)
    clockwise[a].push(edges.size)
    clockwise[b].push(edges.size)
    edges.push(if rng.chance(0.5) { Edge { from: a, to: b } } else { Edge { from: b, to: a } })
  }

  for edit around in clockwise { rng.shuffle(edit around) }
  var routes = List<Route>()
  for _ in 0..rng.between(2, most_routes) { routes.push(random_route(edit rng, edges, clockwise)) }
  Network(edges, clockwise, routes)
}

fn random_route(edit rng: random.Rng, edges: [Edge], clockwise: [List<Int>]) -> Route {
  start = rng.below(clockwise.size)
  var node = start, taken = List<Int>()
  while not rng.chance(0.08) {
    edge = rng.choice(clockwise[node].filter(each => not taken.has(each))) else break
    taken.push(edge)
    node = if edges[edge].from == node { edges[edge].to } else { edges[edge].from }
    if node == start and rng.chance(0.6) { return ring(start, taken) }
  }

  route(start, taken)
}
