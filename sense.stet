// What it means for the caller's input to make sense, and for a problem to be true of it. These
// definitions are only for claims, and the code that checks a network doesn't use them.

import ./network { BadBranch, BranchedRoute, Edge, Problem, Route }

internal spec fn makes_sense(edges: [Edge], clockwise: [List<Int>], routes: [Route]) -> Bool {
  (every edge in edges { joins_two_nodes(edge, clockwise.size) })
    and lists_its_own_edges(edges, clockwise)
    and are_trails(edges, clockwise, routes)
}

internal spec fn are_trails(edges: [Edge], clockwise: [List<Int>], runs: [Route]) -> Bool {
  every run in runs { 0 <= run.start < clockwise.size and is_trail(edges, run) }
}

internal spec fn joins_two_nodes(edge: Edge, node_count: Int) -> Bool {
  0 <= edge.from < node_count and 0 <= edge.to < node_count and edge.from != edge.to
}

// Whether each node lists exactly the edges that end there, once each.
internal spec fn lists_its_own_edges(edges: [Edge], clockwise: [List<Int>]) -> Bool {
  (every node, around in clockwise {
    has_no_repeats(around) and every edge in around { ends_at(edges, edge, node) }
  })
    and every edge, ends in edges {
      lists(clockwise, ends.from, edge) and lists(clockwise, ends.to, edge)
    }
}

// Whether a route goes from edge to edge without a gap or a repeat, and comes back if it's a ring.
internal spec fn is_trail(edges: [Edge], route: Route) -> Bool {
  has_no_repeats(route.edges)
    and stop(edges, route, route.edges.size) is some(last)
    and (not route.is_ring or last == route.start)
}

// Where a route is after this many steps, or none if it couldn't take one of them.
internal spec fn stop(edges: [Edge], route: Route, steps: Int) -> Int? {
  decreases steps

  if steps <= 0 { return route.start }
  here = stop(edges, route, steps - 1) else return none
  edge = route.edges.get(steps - 1) else return none
  if not ends_at(edges, edge, here) { return none }
  if edges[edge].from == here { edges[edge].to } else { edges[edge].from }
}

// Whether the input has this problem, at the place that it names.
internal spec fn has_problem(
  edges: [Edge],
  clockwise: [List<Int>],
  routes: [Route],
  problem: Problem,
) -> Bool {
  match problem {
    :unknown_node(edge, node) => ends_at(edges, edge, node) and clockwise.get(node) is none
    :loop_edge(edge) => edges.get(edge) is some(ends) and ends.from == ends.to
    :stray_edge(node, edge) => lists(clockwise, node, edge) and not ends_at(edges, edge, node)
    :listed_twice(node, edge) => clockwise.get(node) is some(around) and has_twice(around, edge)
    :not_listed(node, edge) => ends_at(edges, edge, node) and not lists(clockwise, node, edge)
    :unknown_start(number, node) =>
      routes.get(number) is some(route) and route.start == node and clockwise.get(node) is none
    :unknown_edge(number, edge) =>
      routes.get(number) is some(route) and route.edges.has(edge) and edges.get(edge) is none
    :broken_route(number, step) =>
      routes.get(number) is some(route) and breaks_at(edges, route, step)
    :used_twice(number, edge) => routes.get(number) is some(route) and has_twice(route.edges, edge)
    :open_ring(number) => routes.get(number) is some(route) and is_open_ring(edges, route)
  }
}

// The same for a branch.
internal spec fn has_bad_branch(
  edges: [Edge],
  clockwise: [List<Int>],
  routes: [BranchedRoute],
  bad: BadBranch,
) -> Bool {
  routes.get(bad.route) is some(route)
    and route.branches.get(bad.branch) is some(run)
    and run_has_problem(edges, clockwise.size, run, bad.route, bad.problem)
}

// Whether this run of route `number` has this problem.
internal spec fn run_has_problem(
  edges: [Edge],
  node_count: Int,
  run: Route,
  number: Int,
  problem: Problem,
) -> Bool {
  match problem {
    :unknown_start(at, node) => at == number and run.start == node and not 0 <= node < node_count
    :unknown_edge(at, edge) => at == number and run.edges.has(edge) and edges.get(edge) is none
    :used_twice(at, edge) => at == number and has_twice(run.edges, edge)
    :broken_route(at, step) => at == number and breaks_at(edges, run, step)
    :open_ring(at) => at == number and is_open_ring(edges, run)
    else => false
  }
}

internal spec fn breaks_at(edges: [Edge], route: Route, step: Int) -> Bool {
  route.edges.get(step) is some(edge)
    and stop(edges, route, step) is some(here)
    and not ends_at(edges, edge, here)
}

internal spec fn is_open_ring(edges: [Edge], route: Route) -> Bool {
  route.is_ring and stop(edges, route, route.edges.size) is some(last) and last != route.start
}

internal spec fn ends_at(edges: [Edge], edge: Int, node: Int) -> Bool {
  0 <= edge < edges.size and (edges[edge].from == node or edges[edge].to == node)
}

internal spec fn lists(clockwise: [List<Int>], node: Int, edge: Int) -> Bool {
  0 <= node < clockwise.size and clockwise[node].has(edge)
}

internal spec fn has_no_repeats(edges: [Int]) -> Bool {
  every later, edge in edges {
    every earlier in 0..later { edges[earlier] != edge }
  }
}

internal spec fn has_twice(edges: [Int], edge: Int) -> Bool {
  any later in 0..edges.size {
    edges[later] == edge and any earlier in 0..later { edges[earlier] == edge }
  }
}

// A route that has broken off doesn't get going again.
internal proof fn stays_broken(edges: [Edge], route: Route, step: Int, later: Int) {
  require 0 <= step <= later
  decreases later

  claim if stop(edges, route, step) is none { stop(edges, route, later) is none }

  if step < later { stays_broken(edges, route, step, later - 1) }
}
