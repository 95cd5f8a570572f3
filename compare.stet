// Makes the first orders, by comparing routes a pair at a time.
//
// Two lines on an edge are followed until they part, or reach an edge that's already sorted, and
// they take the sides that they have there. So along a shared stretch each edge copies a neighbor
// or an end, and the pair changes sides once if the two ends disagree, and otherwise never.
// A fork counts as an end here, and it's left to redraw.stet to weigh its arms.

import ./board { Board, has_same_edges }
import ./network { Network, Piece, Tip }
import ./stretches { Pair }

// How many edges a pair is followed one way, before it's followed the other way too. The nearer
// answer then wins, so a long stretch isn't walked again for each of its edges.
const head_start = 32

internal fn sort_edges(edit board: Board) {
  claim has_same_edges(board, old board)

  // Each edge looks back along a route, where the last edge is sorted already. That keeps the walks
  // short, most of all if long routes go first, and tends to put a crossing where the pair parts.
  var routes = List.filled_by(board.network.routes.size, route => route)
  routes.sort_by(route => -board.network.length(route))

  var is_sorted = List.filled(board.orders.size, false)
  for route in routes {
    for index in 0..board.network.length(route) {
      looking_back = Tip { piece: Piece { route, index }, is_start: false }
      edge = board.network.edge_of(looking_back.piece)
      if is_sorted[edge] { continue }
      sort_edge(edit board, looking_back, is_sorted)
      is_sorted[edge] = true
    }
  }
}

// Sorts the lines on a tip's edge by what becomes of them in the direction that it heads.
fn sort_edge(edit board: Board, heading: Tip, is_sorted: [Bool]) {
  proved require board.network.has(heading.piece), is_sorted.size == board.orders.size
  claim has_same_edges(board, old board)

  edge = board.network.edge_of(heading.piece)
  node = board.network.node_of(heading)

  // Each line is inserted by a binary search. `sort_with` would do, but the prover can't tell that
  // it only compares lines that exist.
  var tips = List<Tip>()
  for done, piece in board.orders[edge] {
    invariant tips.size == done and every tip in tips { is_on(board.network, tip.piece, edge) }

    next = board.network.tip_at(piece, node)
    tips.insert(tips.partition_point(tip => belongs_left(board, tip, next, is_sorted)), next)
  }

  if not board.network.is_forward(heading) { tips.reverse() }
  arrange(edit board, edge, tips)
}

// Puts an edge's lines in this order.
fn arrange(edit board: Board, edge: Int, tips: [Tip]) {
  proved require 0 <= edge < board.orders.size, tips.size == board.orders[edge].size
  proved require every tip in tips { is_on(board.network, tip.piece, edge) }
  claim has_same_edges(board, old board)

  for slot, tip in tips { board.swap(edge, slot, board.slot(tip.piece)) }
}

// Whether `a` should be to the left of `b`, which heads the same way along the same edge.
fn belongs_left(board: Board, a: Tip, b: Tip, is_sorted: [Bool]) -> Bool {
  proved require board.network.has(a.piece), board.network.has(b.piece)
  proved require is_sorted.size == board.orders.size

  var ahead = Pair { a, b }, behind = Pair { a: a.opposite(), b: b.opposite() }
  for walked in 0..board.network.length(a.piece.route) {
    if follow(board, edit ahead, is_sorted) is some(is_left) { return is_left }
    if walked >= head_start and follow(board, edit behind, is_sorted) is some(is_left) {
      return not is_left
    }
  }

  // They're rings that never part.
  a.piece.route < b.piece.route
}

// Returns whether `a` belongs on the left, if the pair's next node settles that. Otherwise it moves
// them on to the next edge.
fn follow(board: Board, edit pair: Pair, is_sorted: [Bool]) -> Bool? {
  proved require are_pieces(board.network, pair), is_sorted.size == board.orders.size
  claim are_pieces(board.network, pair)

  network = board.network

  // A route that ends or forks could be on either side. It starts on the left.
  match (network.onward(pair.a), network.onward(pair.b)) {
    (none, none) => pair.a.piece.route < pair.b.piece.route
    (none, some(_)) => true
    (some(_), none) => false
    (some(a), some(b)) => {
      edge = network.edge_of(a.piece)
      if edge != network.edge_of(b.piece) { return network.branches_left(pair.a.opposite(), a, b) }
      if is_sorted[edge] { return board.lane(a) < board.lane(b) }
      pair = Pair { a, b }
      none
    }
  }
}

spec fn are_pieces(network: Network, pair: Pair) -> Bool {
  network.has(pair.a.piece) and network.has(pair.b.piece)
}

spec fn is_on(network: Network, piece: Piece, edge: Int) -> Bool {
  network.has(piece) and network.edge_of(piece) == edge
}
