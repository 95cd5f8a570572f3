// Fixed networks for the other tests, and short ways to write one.

import lineorder { BranchedRoute, Edge, Network, Route }

// A trunk that forks at both ends. Every edge points east.
//
//   (0) -0-.                     .-4- (5)
//           (2) -2- (3) -3- (4)
//   (1) -1-'                     '-5- (6)
pub fn trunk(routes: List<Route>) -> Network {
  edges = edges_of([(0, 2), (1, 2), (2, 3), (3, 4), (4, 5), (4, 6)])
  Network(edges, [[0], [1], [0, 2, 1], [2, 3], [3, 4, 5], [4], [5]], routes)
}

// Routes 0 and 1 change sides on edge 0. Route 2 comes in between them, and route 3 leaves between
// them, so wherever they cross, one of those is in the way.
//
//   (2) -1-.           .-4- (5)
//   (3) -2- (0) -0- (1) -5- (6)
//   (4) -3-'           '-6- (7)
pub fn squeeze() -> Network {
  Network(
    edges_of([(0, 1), (2, 0), (3, 0), (4, 0), (1, 5), (1, 6), (1, 7)]),
    [[0, 3, 2, 1], [0, 4, 5, 6], [1], [2], [3], [4], [5], [6]],
    [route(2, [1, 0, 6]), route(4, [3, 0, 4]), route(3, [2, 0]), route(0, [0, 5])],
  )
}

// Every edge points east. W, M and E are nodes 3, 4 and 5.
//
//   (0) -0-.                 .-5- (6)
//   (1) -1-(W) -3- (M) -4- (E)-6- (7)
//   (2) -2-'                 '-7- (8)
pub fn tridents(routes: List<BranchedRoute>) -> Network {
  Network.with_branches(
    edges_of([(0, 3), (1, 3), (2, 3), (3, 4), (4, 5), (5, 6), (5, 7), (5, 8)]),
    [[0], [1], [2], [0, 3, 2, 1], [3, 4], [4, 5, 6, 7], [5], [6], [7]],
    routes,
  )
}

pub const west = 3
pub const middle = 4
pub const east = 5

pub fn forked(main: Route, branches: List<Route> = []) -> BranchedRoute {
  BranchedRoute { main, branches }
}

pub fn edges_of(pairs: [(Int, Int)]) -> List<Edge> { pairs.map(((from, to)) => Edge { from, to }) }

pub fn route(start: Int, edges: List<Int>) -> Route { Route { start, edges } }

pub fn ring(start: Int, edges: List<Int>) -> Route { Route { start, edges, is_ring: true } }
