// Makes the first orders, by comparing routes a pair at a time.
//
// Two lines on an edge are followed until they part, or reach an edge that's already sorted, and
// they take the sides that they have there. So along a shared stretch each edge copies a neighbor
// or an end, and the pair changes sides once if the two ends disagree, and otherwise never.

import ./board { Board }
import ./network { Leg, Tip }

internal fn sort_edges(edit board: Board) {
  // Each edge looks back along a route, where the last edge is sorted already. That keeps the walks
  // short, most of all if long routes go first, and tends to put a crossing where the pair parts.
  var routes = List.filled_by(board.network.routes.size, route => route)
  routes.sort_by(route => -board.network.length(route))

  var is_sorted = List.filled(board.orders.size, false)
  for route in routes {
    for step in 0..board.network.length(route) {
      looking_back = Tip { leg: Leg { route, step }, is_start: false }
      edge = board.network.edge_of(looking_back.leg)
      if is_sorted[edge] { continue }
      sort_edge(edit board, looking_back, is_sorted)
      is_sorted[edge] = true
    }
  }
}

// Sorts the lines on a tip's edge by what becomes of them in the direction that it heads.
fn sort_edge(edit board: Board, heading: Tip, is_sorted: [Bool]) {
  edge = board.network.edge_of(heading.leg)
  node = board.network.node_of(heading)
  var tips = board.orders[edge].map(leg => board.network.tip_at(leg, node))
  tips.sort_with((a, b) => belongs_left(board, a, b, is_sorted))
  if not board.network.is_forward(heading) { tips.reverse() }
  for slot, tip in tips { board.swap(edge, slot, board.slot(tip.leg)) }
}

// Whether `a` should be to the left of `b`, which heads the same way along the same edge.
fn belongs_left(board: Board, a: Tip, b: Tip, is_sorted: [Bool]) -> Bool {
  network = board.network
  var here_a = a, here_b = b
  for _ in 0..network.length(a.leg.route) {
    // A route that ends could be on either side. It starts on the left.
    match (network.onward(here_a), network.onward(here_b)) {
      (none, none) => break
      (none, some(_)) => return true
      (some(_), none) => return false
      (some(next_a), some(next_b)) => {
        edge = network.edge_of(next_a.leg)
        if edge != network.edge_of(next_b.leg) {
          return network.branches_left(here_a.opposite(), next_a, next_b)
        }

        if is_sorted[edge] { return board.lane(next_a) < board.lane(next_b) }
        here_a = next_a
        here_b = next_b
      }
    }
  }

  // They end together, or are rings that never part.
  a.leg.route < b.leg.route
}
