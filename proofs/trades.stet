// Why a trade of slots lowers the number of crossings. Swapping two lines on the edge beside their
// crossing only moves it to the next node, and the last swap meets the other crossing and undoes
// both. This is only for proofs.

import ../board { swapped }
import ../network as networks { Network, Piece, Tip, passes_through }
import ../rules { are_side_by_side, are_slots_for, cross_at, meet, spot }
import ../stretches { Pair, crossing_changes_sides, side_here }
import ./tally as tallies {
  Exchange, exchange_adds_nothing, only_two_nodes_change, tally, tally_at,
}
import ./walks { after, is_same_route, next_crossing }

// The slots once two routes have traded theirs on this many edges.
pub spec fn traded(
  network: Network,
  slots: [List<Int>],
  a: Tip,
  b: Tip,
  distance: Int,
) -> List<List<Int>> {
  require are_slots_for(network, slots)
  decreases distance

  claim are_slots_for(network, result)

  if distance <= 0 or not are_side_by_side(network, a, b) { return slots }
  next_a = network.onward(a) else return slots
  next_b = network.onward(b) else return slots
  proof swap_exchanges_slots(network, slots, a, b)
  traded(network, swapped(slots, a.piece, b.piece), next_a, next_b, distance - 1)
}

pub proof fn trade_lowers_the_tally(
  network: Network,
  slots: [List<Int>],
  a: Tip,
  b: Tip,
  distance: Int,
) {
  require are_slots_for(network, slots), meet(network, a, b), cross_at(network, slots, a, b)
  require next_crossing(network, slots, a, b, network.edges.size) == distance

  claim tally(network, traded(network, slots, a, b, distance)) <= tally(network, slots) - 2

  swap_undoes_a_crossing(network, slots, swapped(slots, a.piece, b.piece), a, b)
  rest_of_trade_gains(network, slots, a, b, distance, network.edges.size)
}

// Leaving out what the first swap does to the node that the routes set out from, a trade gains.
proof fn rest_of_trade_gains(
  network: Network,
  slots: [List<Int>],
  a: Tip,
  b: Tip,
  distance: Int,
  limit: Int,
) {
  require are_slots_for(network, slots), meet(network, a, b), are_side_by_side(network, a, b)
  require cross_at(network, slots, a, b), next_crossing(network, slots, a, b, limit) == distance
  require are_slots_for(network, swapped(slots, a.piece, b.piece))
  decreases distance

  spec node = network.node_of(a)

  claim tally(network, traded(network, slots, a, b, distance))
    < tally(network, slots)
      - tally_at(network, slots, node)
      + tally_at(network, swapped(slots, a.piece, b.piece), node)

  once = swapped(slots, a.piece, b.piece)
  (far_a, far_b) = (a.opposite(), b.opposite())
  (next_a, next_b) = (network.across(far_a), network.across(far_b))
  swap_changes_two_nodes(network, slots, once, a, b)
  walks.neighbors_are_other_routes(network, a, b)
  prove are_side_by_side(network, far_a, far_b)
    and meet(network, far_a, far_b)
    and meet(network, next_a, next_b)

  // What's left after the first swap is a trade that's one edge shorter.
  prove traded(network, slots, a, b, distance)
    == traded(network, once, next_a, next_b, distance - 1)
  if cross_at(network, slots, next_a, next_b) {
    // That was the last swap.
    prove distance == 1
    walks.is_joined_both_ways(network, far_a)
    walks.is_joined_both_ways(network, far_b)
    walks.either_tip_will_do(network, slots, far_a, far_b)
    swap_undoes_a_crossing(network, slots, once, far_a, far_b)
  } else {
    // The other crossing is still ahead, so the routes stay together.
    prove next_crossing(network, slots, next_a, next_b, limit - 1) == distance - 1
    prove are_side_by_side(network, next_a, next_b)
    swap_moves_a_crossing(network, slots, once, a, b, next_a, next_b, limit - 1)
    twice = swapped(once, next_a.piece, next_b.piece)
    two_swaps_add_nothing(network, slots, once, twice, far_a, far_b)
    rest_of_trade_gains(network, once, next_a, next_b, distance - 1, limit - 1)
  }
}

// Whether the lines of two tips have swapped slots, and no others have moved.
pub spec fn is_swap(
  network: Network,
  before: [List<Int>],
  now: [List<Int>],
  a: Tip,
  b: Tip,
) -> Bool {
  are_slots_for(network, before)
    and are_slots_for(network, now)
    and are_side_by_side(network, a, b)
    and now[a.piece.route][a.piece.index] == before[b.piece.route][b.piece.index]
    and now[b.piece.route][b.piece.index] == before[a.piece.route][a.piece.index]
    and every piece: Piece {
      if network.has(piece) and piece != a.piece and piece != b.piece {
        now[piece.route][piece.index] == before[piece.route][piece.index]
      }
    }
}

pub proof fn swap_exchanges_slots(network: Network, slots: [List<Int>], a: Tip, b: Tip) {
  require are_slots_for(network, slots), are_side_by_side(network, a, b)

  claim is_swap(network, slots, swapped(slots, a.piece, b.piece), a, b)
}

proof fn swap_undoes_a_crossing(
  network: Network,
  before: [List<Int>],
  now: [List<Int>],
  a: Tip,
  b: Tip,
) {
  require is_swap(network, before, now, a, b), meet(network, a, b), cross_at(network, before, a, b)

  claim tally_at(network, now, network.node_of(a))
    <= tally_at(network, before, network.node_of(a)) - 2

  exchange_adds_nothing(network, before, now, Exchange { a, b, is_on_both_sides: false })
}

// Two routes swap on the edge before a node, and then on the edge after it.
proof fn two_swaps_add_nothing(
  network: Network,
  before: [List<Int>],
  once: [List<Int>],
  twice: [List<Int>],
  a: Tip,
  b: Tip,
) {
  require meet(network, a, b), is_swap(network, before, once, a, b)
  require is_swap(network, once, twice, network.across(a), network.across(b))

  claim tally_at(network, twice, network.node_of(a))
    <= tally_at(network, before, network.node_of(a))

  walks.is_joined_both_ways(network, a)
  walks.is_joined_both_ways(network, b)
  exchange_adds_nothing(network, before, twice, Exchange { a, b, is_on_both_sides: true })
}

proof fn swap_changes_two_nodes(
  network: Network,
  before: [List<Int>],
  now: [List<Int>],
  a: Tip,
  b: Tip,
) {
  require is_swap(network, before, now, a, b)

  spec (near, far) = (network.node_of(a), network.node_of(a.opposite()))

  claim tally(network, now) - tally_at(network, now, near) - tally_at(network, now, far)
    <= tally(network, before) - tally_at(network, before, near) - tally_at(network, before, far)

  only_two_nodes_change(network, before, now, near, far)
}

// The routes cross where they set out, and not in the next node. After a swap they cross there, and
// the crossings further on are as they were.
proof fn swap_moves_a_crossing(
  network: Network,
  before: [List<Int>],
  now: [List<Int>],
  a: Tip,
  b: Tip,
  next_a: Tip,
  next_b: Tip,
  limit: Int,
) {
  require is_swap(network, before, now, a, b), meet(network, a, b), cross_at(network, before, a, b)
  require network.onward(a) == next_a, network.onward(b) == next_b
  require are_side_by_side(network, next_a, next_b), not cross_at(network, before, next_a, next_b)

  claim cross_at(network, now, next_a, next_b)
  claim next_crossing(network, now, next_a, next_b, limit)
    == next_crossing(network, before, next_a, next_b, limit)

  crossing_changes_sides(network, before, a, b)
  crossing_changes_sides(network, now, a, b)
  prove side_here(network, now, a, b) != side_here(network, before, a, b)
  way_ahead_is_unchanged(network, before, now, a, b, next_a, next_b, 1, limit)
}

// Even around a ring, the routes can't come back to the swapped edge without crossing first, since
// they changed sides as they came onto it.
proof fn way_ahead_is_unchanged(
  network: Network,
  before: [List<Int>],
  now: [List<Int>],
  first_a: Tip,
  first_b: Tip,
  a: Tip,
  b: Tip,
  passed: Int,
  limit: Int,
) {
  require is_swap(network, before, now, first_a, first_b),
    cross_at(network, before, first_a, first_b)
  require passed >= 0,
    after(network, first_a, first_b, passed) == Pair { a, b },
    a.piece.route != b.piece.route
  require are_side_by_side(network, a, b), a != first_a
  require side_here(network, before, a, b) == side_here(network, before, first_a, first_b)
  decreases limit

  claim next_crossing(network, now, a, b, limit) == next_crossing(network, before, a, b, limit)

  if limit > 0 and network.onward(a) is some(next_a) and network.onward(b) is some(next_b) {
    crossing_changes_sides(network, before, a, b)
    crossing_changes_sides(network, now, a, b)
    walks.walks_add_up(network, first_a, first_b, passed, 1)
    prove after(network, first_a, first_b, passed + 1) == Pair { a: next_a, b: next_b }
    walks.never_turns_back(network, first_a, first_b, passed)
    walks.never_turns_back(network, first_a, first_b, passed + 1)
    other_edges_keep_their_sides(network, before, now, first_a, first_b, a, b)
    if are_side_by_side(network, next_a, next_b) {
      // Back on the swapped edge, they'd have to cross and yet keep their sides.
      networks.has_one_piece_on_an_edge(network, next_b.piece, first_b.piece)
      prove if next_a == first_a { next_b == first_b }
      prove next_a != first_a
      other_edges_keep_their_sides(network, before, now, first_a, first_b, next_a, next_b)
      if not cross_at(network, before, next_a, next_b) {
        way_ahead_is_unchanged(
          network,
          before,
          now,
          first_a,
          first_b,
          next_a,
          next_b,
          passed + 1,
          limit - 1,
        )
      }
    }
  }
}

proof fn other_edges_keep_their_sides(
  network: Network,
  before: [List<Int>],
  now: [List<Int>],
  first_a: Tip,
  first_b: Tip,
  a: Tip,
  b: Tip,
) {
  require is_swap(network, before, now, first_a, first_b), are_side_by_side(network, a, b)
  require is_same_route(a, first_a), is_same_route(b, first_b), a.piece.route != b.piece.route
  require a.piece != first_a.piece

  claim side_here(network, now, a, b) == side_here(network, before, a, b)
}
