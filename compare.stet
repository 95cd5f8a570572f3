// Makes the first orders, by comparing routes a pair at a time.
//
// Two lines on an edge are followed until they part, or reach an edge that's already sorted, and
// they take the sides that they have there. So along a shared stretch each edge copies a neighbor
// or an end, and the pair changes sides once if the two ends disagree, and otherwise never.

import ./board { Board, has_same_edges }
import ./network { Leg, Network, Tip, is_leg }

internal fn sort_edges(edit board: Board) {
  claim has_same_edges(board, old board)

  // Each edge looks back along a route, where the last edge is sorted already. That keeps the walks
  // short, most of all if long routes go first, and tends to put a crossing where the pair parts.
  var routes = List.filled_by(board.network.routes.size, route => route)
  routes.sort_by(route => -board.network.length(route))

  var is_sorted = List.filled(board.orders.size, false)
  for route in routes {
    for step in 0..board.network.length(route) {
      looking_back = Tip { leg: Leg { route, step }, is_start: false }
      edge = board.network.edge_of(looking_back.leg)
      if is_sorted[edge] { continue }
      sort_edge(edit board, looking_back, is_sorted)
      is_sorted[edge] = true
    }
  }
}

// Sorts the lines on a tip's edge by what becomes of them in the direction that it heads.
fn sort_edge(edit board: Board, heading: Tip, is_sorted: [Bool]) {
  proved require is_leg(board.network.routes, heading.leg), is_sorted.size == board.orders.size
  claim has_same_edges(board, old board)

  edge = board.network.edge_of(heading.leg)
  node = board.network.node_of(heading)

  // Each line is inserted by a binary search. `sort_with` would do, but the prover can't tell that
  // it only compares lines that exist.
  var tips = List<Tip>()
  for done, leg in board.orders[edge] {
    invariant tips.size == done and every tip in tips { is_on(board.network, tip.leg, edge) }

    next = board.network.tip_at(leg, node)
    tips.insert(tips.partition_point(tip => belongs_left(board, tip, next, is_sorted)), next)
  }

  if not board.network.is_forward(heading) { tips.reverse() }
  arrange(edit board, edge, tips)
}

// Puts an edge's lines in this order.
fn arrange(edit board: Board, edge: Int, tips: [Tip]) {
  proved require 0 <= edge < board.orders.size, tips.size == board.orders[edge].size
  proved require every tip in tips { is_on(board.network, tip.leg, edge) }
  claim has_same_edges(board, old board)

  for slot, tip in tips { board.swap(edge, slot, board.slot(tip.leg)) }
}

// Whether `a` should be to the left of `b`, which heads the same way along the same edge.
fn belongs_left(board: Board, a: Tip, b: Tip, is_sorted: [Bool]) -> Bool {
  proved require is_leg(board.network.routes, a.leg), is_leg(board.network.routes, b.leg)
  proved require is_sorted.size == board.orders.size

  network = board.network
  var here_a = a, here_b = b
  for _ in 0..network.length(a.leg.route) {
    // A route that ends could be on either side. It starts on the left.
    match (network.onward(here_a), network.onward(here_b)) {
      (none, none) => break
      (none, some(_)) => return true
      (some(_), none) => return false
      (some(next_a), some(next_b)) => {
        edge = network.edge_of(next_a.leg)
        if edge != network.edge_of(next_b.leg) {
          return network.branches_left(here_a.opposite(), next_a, next_b)
        }

        if is_sorted[edge] { return board.lane(next_a) < board.lane(next_b) }
        here_a = next_a
        here_b = next_b
      }
    }
  }

  // They end together, or are rings that never part.
  a.leg.route < b.leg.route
}

spec fn is_on(network: Network, leg: Leg, edge: Int) -> Bool {
  is_leg(network.routes, leg) and network.routes[leg.route].edges[leg.step] == edge
}
