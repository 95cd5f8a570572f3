// Why a route is as far to its side as it can be, if only the lines that skirt it lie beyond it. On
// the inside, such a line would cross it at or before each end of their stretch. This is only for
// proofs.

import ../network as networks { Network, Piece, Side, Tip }
import ../rules {
  always_lies_beyond, are_side_by_side, are_slots_for, cross_ahead, cross_at, is_clear, is_crossing,
  is_outermost, lies_beyond, meet, never_cross_twice,
}
import ../stretches { side_here }
import ./skirts { is_in_its_layer, skirts }
import ./walks { after, next_crossing, turn_at }

// Whether each line beside a route's main run is in its layer.
pub spec fn is_main_run_layered(
  network: Network,
  slots: [List<Int>],
  route: Int,
  side: Side,
) -> Bool {
  require are_slots_for(network, slots), 0 <= route < network.routes.size

  every index in 0..network.routes[route].edges.size {
    every line: Tip {
      is_in_its_layer(network, slots, line, Piece { route, index }.start(), side)
    }
  }
}

pub proof fn layered_run_is_outermost(
  network: Network,
  slots: [List<Int>],
  route: Int,
  side: Side,
) {
  require are_slots_for(network, slots), 0 <= route < network.routes.size
  require is_main_run_layered(network, slots, route, side)

  claim is_outermost(network, slots, route, side)

  prove every own: Piece {
    every other: Piece {
      every step: Int {
        if own.route == route and lies_beyond(network, slots, other, own, step, side) {
          always_lies_beyond(network, other, own, step, side)
        }
      }
    }
  } by {
    has_to_lie_beyond(network, slots, other, own, step, side)
  }
}

proof fn has_to_lie_beyond(
  network: Network,
  ours: [List<Int>],
  other: Piece,
  own: Piece,
  step: Int,
  side: Side,
) {
  require are_slots_for(network, ours), lies_beyond(network, ours, other, own, step, side)
  require is_main_run_layered(network, ours, own.route, side)

  claim always_lies_beyond(network, other, own, step, side)

  networks.main_run_has_the_first_pieces(network, own.route, step)
  networks.has_one_piece_on_an_edge(network, own, Piece { route: own.route, index: step })
  line = network.tip_at(other, network.node_of(own.start()))
  prove are_side_by_side(network, line, own.start())
    and side_here(network, ours, line, own.start()) == side
  prove every slots: List<List<Int>> {
    if are_slots_for(network, slots) and never_cross_twice(network, slots) {
      lies_beyond(network, slots, other, own, step, side)
    }
  } by {
    skirting_line_stays_outside(network, slots, line, own.start(), side)
  }
}

proof fn skirting_line_stays_outside(
  network: Network,
  slots: [List<Int>],
  a: Tip,
  b: Tip,
  side: Side,
) {
  require are_slots_for(network, slots), never_cross_twice(network, slots)
  require are_side_by_side(network, a, b), a != b, skirts(network, a, b, side)

  claim side_here(network, slots, a, b) == side

  stretches.sides_are_kept(network, slots, a, b, network.edges.size)
  stretches.sides_are_kept(network, slots, a.opposite(), b.opposite(), network.edges.size)
  cross_one_way_at_most(network, slots, a, b)
}

proof fn cross_one_way_at_most(network: Network, slots: [List<Int>], a: Tip, b: Tip) {
  require are_slots_for(network, slots), never_cross_twice(network, slots)
  require are_side_by_side(network, a, b), a != b

  spec limit = network.edges.size

  claim not cross_ahead(network, slots, a, b, limit)
    or not cross_ahead(network, slots, a.opposite(), b.opposite(), limit)

  if next_crossing(network, slots, a, b, limit) is some(ahead)
      and next_crossing(network, slots, a.opposite(), b.opposite(), limit) is some(behind)
      and after(network, a.opposite(), b.opposite(), behind) is some(end) {
    // Walk back from the crossing that's behind, past this edge, to the one that's ahead.
    walks.meet_again(network, a, b)
    walks.can_be_walked_back(network, a.opposite(), b.opposite(), behind)
    (from_a, from_b) = (network.across(end.a), network.across(end.b))
    walks.walks_add_up(network, from_a, from_b, behind, ahead - 1)
    walks.walks_add_up(network, a, b, 1, ahead - 1)
    walks.limit_misses_nothing(network, slots, from_a, from_b, behind + ahead - 1)
    walks.either_tip_will_do(network, slots, end.a, end.b)
    walks.crossing_is_mutual(network, slots, from_a, from_b, limit)
    walks.neighbors_are_other_routes(network, a, b)
    if a.piece.route < b.piece.route {
      crossing_is_the_only_one(network, slots, from_a, from_b)
    } else {
      crossing_is_the_only_one(network, slots, from_b, from_a)
    }
  }
}

proof fn crossing_is_the_only_one(network: Network, slots: [List<Int>], a: Tip, b: Tip) {
  require are_slots_for(network, slots), never_cross_twice(network, slots)
  require meet(network, a, b), cross_at(network, slots, a, b), a.piece.route < b.piece.route

  claim not cross_ahead(network, slots, a, b, network.edges.size)

  (first, second) = (turn_at(network, a), turn_at(network, b))
  walks.is_joined_both_ways(network, a)
  walks.is_joined_both_ways(network, b)

  // The rule is stated for turns, and these tips stand for theirs.
  walks.tips_cross_as_their_turns(network, slots, first, second)
  prove is_crossing(network, slots, network.node_of(a), first, second)
  prove is_clear(network, slots, network.node_of(a))
}
