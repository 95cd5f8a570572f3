const triangle: List<Edge> = [
  Edge { from: 0, to: 1 },
  Edge { from: 1, to: 2 },
  Edge { from: 0, to: 2 },
]

const corners: List<List<Int>> = [[0, 2], [1, 0], [2, 1]]

fn with_route(route: Route) -> Network { Network(triangle, corners, [route]) }

test "a route may travel an edge either way" {
  expect with_route(Route { start: 1, edges: [1, 2] }).stops == [[1, 2, 0]]
}

test "a ring, a route with no edges and an empty network are accepted" {
  expect with_route(Route { start: 0, edges: [0, 1, 2], is_ring: true }).stops == [[0, 1, 2, 0]]
  expect with_route(Route { start: 2, edges: [] }).stops == [[2]]
  expect Network([], [], []).stops.is_empty()
}

test "an edge has to join two nodes" {
  expect Network([Edge { from: -1, to: 0 }], [[0]], []) fails :unknown_node(0, -1)
  expect Network([Edge { from: 0, to: 1 }], [[0]], []) fails :unknown_node(0, 1)
  expect Network([Edge { from: 0, to: 0 }], [[0, 0]], []) fails :loop_edge(0)
}

test "a node has to list its own edges, once each" {
  expect Network(triangle, [[0, 2, 1], [1, 0], [2, 1]], []) fails :stray_edge(0, 1)
  expect Network(triangle, [[0, 2], [1, 0, 3], [2, 1]], []) fails :stray_edge(1, 3)
  expect Network(triangle, [[0, 2], [1, 0], [2, 1, 2]], []) fails :listed_twice(2, 2)
  expect Network(triangle, [[0], [1, 0], [2, 1]], []) fails :not_listed(0, 2)
  expect Network(triangle, [[0, 2], [1], [2, 1]], []) fails :not_listed(1, 0)
}

test "a route has to be one unbroken trail" {
  expect with_route(Route { start: 3, edges: [] }) fails :unknown_start(0, 3)
  expect with_route(Route { start: 0, edges: [0, -1] }) fails :unknown_edge(0, -1)
  expect with_route(Route { start: 0, edges: [0, 2] }) fails :broken_route(0, 1)
  expect with_route(Route { start: 0, edges: [0, 0] }) fails :used_twice(0, 0)
  expect with_route(Route { start: 0, edges: [0, 1], is_ring: true }) fails :open_ring(0)
}

test "each problem says what's wrong and where" {
  messages: List<(Problem, Text)> = [
    (:unknown_node(1, 2), "edge 1 ends at node 2, which doesn't exist"),
    (:loop_edge(1), "edge 1 has both ends at one node, so put another node along it"),
    (:stray_edge(1, 2), "node 1 lists edge 2, which doesn't end there"),
    (:listed_twice(1, 2), "node 1 lists edge 2 twice"),
    (:not_listed(1, 2), "node 1 doesn't list edge 2, which ends there"),
    (:unknown_start(1, 2), "route 1 starts at node 2, which doesn't exist"),
    (:unknown_edge(1, 2), "route 1 uses edge 2, which doesn't exist"),
    (:broken_route(1, 2), "step 2 of route 1 doesn't start where the route is"),
    (:used_twice(1, 2), "route 1 uses edge 2 twice"),
    (:open_ring(1), "route 1 is a ring, but doesn't come back to its start"),
  ]

  for (problem, message) in messages { expect "{problem}" == message }
}

fn with_branch(branch: Route) -> Network {
  main = Route { start: 0, edges: [0, 1] }
  routes = [BranchedRoute { main }, BranchedRoute { main, branches: [main, main, branch] }]
  Network.with_branches(triangle, corners, routes)
}

test "a branch may overlap its route in either direction, or be a ring" {
  expect with_branch(Route { start: 2, edges: [1, 0, 2], is_ring: true }).branch_stops
    == [[], [[0, 1, 2], [0, 1, 2], [2, 1, 0, 2]]]
}

test "a branch is refused for the same reasons as a route" {
  cases: List<(Route, Problem)> = [
    (Route { start: 3, edges: [] }, :unknown_start(1, 3)),
    (Route { start: 0, edges: [0, -1] }, :unknown_edge(1, -1)),
    (Route { start: 0, edges: [0, 2] }, :broken_route(1, 1)),
    (Route { start: 0, edges: [0, 0] }, :used_twice(1, 0)),
    (Route { start: 0, edges: [0, 1], is_ring: true }, :open_ring(1)),
  ]

  for (branch, problem) in cases {
    expect with_branch(branch) fails BadBranch { route: 1, branch: 2, problem: given }
      and given == problem
  }
}

test "a bad main run is refused as it is without branches" {
  routes = [BranchedRoute { main: Route { start: 0, edges: [0, 2] } }]
  expect Network.with_branches(triangle, corners, routes) fails Problem.broken_route(0, 1)
}

test "a bad branch's message names the route and the branch" {
  messages: List<(Problem, Text)> = [
    (:unknown_start(1, 2), "branch 3 of route 1 starts at node 2, which doesn't exist"),
    (:unknown_edge(1, 2), "branch 3 of route 1 uses edge 2, which doesn't exist"),
    (:broken_route(1, 2), "step 2 of branch 3 of route 1 doesn't start where the route is"),
    (:used_twice(1, 2), "branch 3 of route 1 uses edge 2 twice"),
    (:open_ring(1), "branch 3 of route 1 is a ring, but doesn't come back to its start"),
  ]

  for (problem, message) in messages {
    expect "{BadBranch { route: 1, branch: 3, problem }}" == message
  }
}
