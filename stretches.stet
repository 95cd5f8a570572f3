// Follows two routes along a stretch that they share, to see whether they have to cross on it.
// Nothing here depends on the orders.

part proofs/stretches

import ./network as networks { Leg, Network, Piece, Side, Tip, passes_through }
import ./rules {
  always_cross, are_side_by_side, are_slots_for, cross_ahead, cross_at, cross_elsewhere,
  cross_on_stretch, meet, turns_cross, turns_meet,
}
import ./proofs/walks

// Two tips at the same end of the same edge.
internal data Pair { a: Tip, b: Tip }

internal fn Pair.opposite(self) -> Pair { Pair { a: @a.opposite(), b: @b.opposite() } }

// Whether two simple routes that cross at these turns have to, there or elsewhere on their stretch.
internal inline fn is_forced(
  network: Network,
  _slots: [List<Int>],
  first: Leg,
  second: Leg,
) -> Bool {
  proved require are_slots_for(network, _slots), turns_cross(network, _slots, first, second)
  proved require network.are_simple(first, second)
  claim result == always_cross(network, first, second)

  proof simple_turns_pass_through(network, first, second)
  pair = shared_edge(network, first, second) else {
    // The stretch is just this node, where their four edges alternate.
    proof four_edges_decide(network, _slots, first, second)
    return true
  }

  // A route that's on the left as they part at one end is on the right, seen from the other.
  proof other_sides_leave_a_way(network, first, second, pair)
  ahead = parting(network, pair) else return false
  behind = parting(network, pair.opposite()) else return false
  proof if ahead == behind { same_sides_force_a_crossing(network, first, second, pair) }
  ahead == behind
}

// Returns an edge that two turns have in common.
internal inline fn shared_edge(network: Network, first: Leg, second: Leg) -> Pair? {
  proved require network.is_turn(first), network.is_turn(second)

  (a, b) = (network.leaving(first), network.leaving(second))
  (other_a, other_b) = (network.arriving(first), network.arriving(second))
  if share_an_edge(network, a, b) { return Pair { a, b } }
  if share_an_edge(network, a, other_b) { return Pair { a, b: other_b } }
  if share_an_edge(network, other_a, b) { return Pair { a: other_a, b } }
  if share_an_edge(network, other_a, other_b) { return Pair { a: other_a, b: other_b } }
  none
}

internal fn share_an_edge(network: Network, a: Tip, b: Tip) -> Bool {
  proved require network.has(a.piece), network.has(b.piece)

  network.edge_of(a.piece) == network.edge_of(b.piece)
}

// Returns the pair on the next edge of its stretch, if there is one.
internal fn next_edge(network: Network, pair: Pair) -> Pair? {
  proved require are_side_by_side(network, pair.a, pair.b)
  claim if result is some(next) { are_side_by_side(network, next.a, next.b) }

  next = Pair { a: try network.onward(pair.a), b: try network.onward(pair.b) }
  if share_an_edge(network, next.a, next.b) { next } else { none }
}

// Returns the pair on each further edge of its stretch. Rings that never part are followed once
// round.
internal fn pairs_ahead(network: Network, start: Pair) -> List<Pair> {
  proved require are_side_by_side(network, start.a, start.b)
  claim every pair in result { are_side_by_side(network, pair.a, pair.b) }

  var pair = start, pairs = List<Pair>()
  for _ in 0..network.edges.size {
    pair = next_edge(network, pair) else break
    if pair == start { break }
    pairs.push(pair)
  }

  pairs
}

// Returns the side that `a` takes where the pair parts. There's none if either route ends or forks
// first, or if they're rings that never part.
internal fn parting(network: Network, pair: Pair) -> Side? {
  spec side = side_ahead(network, pair.a, pair.b, network.edges.size)

  proved require are_side_by_side(network, pair.a, pair.b)
  claim result == side

  var a = pair.a, b = pair.b
  for passed in 0..network.edges.size {
    invariant are_side_by_side(network, a, b)
    invariant side == side_ahead(network, a, b, network.edges.size - passed)

    behind = a.opposite()
    a = try network.onward(a)
    b = try network.onward(b)
    if not share_an_edge(network, a, b) {
      return if network.branches_left(behind, a, b) { :left } else { :right }
    }
  }

  none
}
