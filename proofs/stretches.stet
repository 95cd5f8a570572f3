// Why the sides on which two routes part can force them to cross. Routes that don't cross keep
// their sides from one edge to the next, so each end of a stretch fixes their sides all along it.
// And why nothing else can: unless the two ends disagree, one route can keep to one side
// throughout.

part of stretches

// The side that `a` takes where the routes part, if they do within `limit` edges.
internal spec fn side_ahead(network: Network, a: Tip, b: Tip, limit: Int) -> Side? {
  decreases limit

  if limit <= 0 or not are_side_by_side(network, a, b) { return none }
  next_a = network.onward(a) else return none
  next_b = network.onward(b) else return none
  if share_an_edge(network, next_a, next_b) {
    return side_ahead(network, next_a, next_b, limit - 1)
  }

  if network.branches_left(a.opposite(), next_a, next_b) { :left } else { :right }
}

// A pair that ever parts does so within as many edges as the network has.
internal proof fn one_more_edge_shows_no_side(network: Network, a: Tip, b: Tip) {
  spec limit = network.edges.size

  claim side_ahead(network, a, b, limit + 1) == side_ahead(network, a, b, limit)

  side_is_at_the_end(network, a, b, limit)
  if side_ahead(network, a, b, limit + 1) != side_ahead(network, a, b, limit) {
    end_has_a_side(network, a, b, walks.shortcut(network, a, b, limit + 1), limit)
  }
}

spec fn part_after(network: Network, a: Tip, b: Tip, distance: Int) -> Bool {
  walks.after(network, a, b, distance) is some(end) and not are_side_by_side(network, end.a, end.b)
}

proof fn side_is_at_the_end(network: Network, a: Tip, b: Tip, limit: Int) {
  require limit >= 0
  decreases limit

  claim side_ahead(network, a, b, limit + 1) == side_ahead(network, a, b, limit)
    or (side_ahead(network, a, b, limit) is none and part_after(network, a, b, limit + 1))

  if limit > 0
      and are_side_by_side(network, a, b)
      and network.onward(a) is some(next_a)
      and network.onward(b) is some(next_b) {
    side_is_at_the_end(network, next_a, next_b, limit - 1)
  }
}

proof fn end_has_a_side(network: Network, a: Tip, b: Tip, distance: Int, limit: Int) {
  require 1 <= distance <= limit, part_after(network, a, b, distance)
  decreases distance

  claim side_ahead(network, a, b, limit) is not none

  if distance > 1 and network.onward(a) is some(next_a) and network.onward(b) is some(next_b) {
    end_has_a_side(network, next_a, next_b, distance - 1, limit - 1)
  }
}

// The side that `a` has on this edge, looking the way that the tips head.
internal spec fn side_here(network: Network, slots: [List<Int>], a: Tip, b: Tip) -> Side {
  require are_slots_for(network, slots), are_side_by_side(network, a, b)

  if rules.is_earlier(rules.spot(network, slots, a), rules.spot(network, slots, b)) {
    :left
  } else {
    :right
  }
}

internal proof fn sides_are_kept(network: Network, slots: [List<Int>], a: Tip, b: Tip, limit: Int) {
  require are_slots_for(network, slots),
    are_side_by_side(network, a, b),
    a.piece.route != b.piece.route
  decreases limit

  claim if side_ahead(network, a, b, limit) is some(side) {
    cross_ahead(network, slots, a, b, limit) or side_here(network, slots, a, b) == side
  }

  if limit > 0 and network.onward(a) is some(next_a) and network.onward(b) is some(next_b) {
    crossing_changes_sides(network, slots, a, b)
    if share_an_edge(network, next_a, next_b) {
      sides_are_kept(network, slots, next_a, next_b, limit - 1)
    }
  }
}

// Whether these are two turns of simple routes in one node, so that their tips can stand for them.
internal spec fn are_plain(network: Network, first: Leg, second: Leg) -> Bool {
  turns_meet(network, first, second)
    and network.are_simple(first, second)
    and meet(network, network.leaving(first), network.leaving(second))
    and network.joined(network.leaving(first)) == network.arriving(first)
    and network.joined(network.leaving(second)) == network.arriving(second)
}

internal proof fn simple_turns_pass_through(network: Network, first: Leg, second: Leg) {
  require turns_meet(network, first, second), network.are_simple(first, second)

  claim are_plain(network, first, second)
}

// Whether this is an edge that two routes both take to or from a node, which they leave by these
// legs.
spec fn is_shared(network: Network, first: Leg, second: Leg, pair: Pair) -> Bool {
  are_plain(network, first, second)
    and are_side_by_side(network, pair.a, pair.b)
    and (pair.a == network.leaving(first) or pair.a == network.joined(network.leaving(first)))
    and (pair.b == network.leaving(second) or pair.b == network.joined(network.leaving(second)))
}

// All of a stretch can be reached by walking each way from one of its edges.
proof fn stretch_is_two_walks(
  network: Network,
  slots: [List<Int>],
  first: Leg,
  second: Leg,
  pair: Pair,
) {
  require are_slots_for(network, slots), is_shared(network, first, second, pair)

  spec limit = network.edges.size

  claim cross_on_stretch(network, slots, first, second)
    == (cross_ahead(network, slots, pair.a, pair.b, limit)
      or cross_ahead(network, slots, pair.a.opposite(), pair.b.opposite(), limit))

  walks.is_joined_both_ways(network, network.leaving(first))
  walks.is_joined_both_ways(network, network.leaving(second))

  prove are_side_by_side(network, pair.a.opposite(), pair.b.opposite())

  walks.one_more_edge_changes_nothing(network, slots, pair.a.opposite(), pair.b.opposite())
}

proof fn same_sides_force_a_crossing(network: Network, first: Leg, second: Leg, pair: Pair) {
  require is_shared(network, first, second, pair)
  require side_ahead(network, pair.a, pair.b, network.edges.size) is not none
  require side_ahead(network, pair.a, pair.b, network.edges.size)
    == side_ahead(network, pair.a.opposite(), pair.b.opposite(), network.edges.size)

  claim always_cross(network, first, second)

  prove pair.a.piece.route != pair.b.piece.route
  prove every slots: List<List<Int>> {
    if are_slots_for(network, slots) { cross_on_stretch(network, slots, first, second) }
  } by {
    sides_are_kept(network, slots, pair.a, pair.b, network.edges.size)
    sides_are_kept(network, slots, pair.a.opposite(), pair.b.opposite(), network.edges.size)
    stretch_is_two_walks(network, slots, first, second, pair)
  }
}

// Slots in which one route stays on one side of all the others, looking the way that a tip of it
// heads.
spec fn hugging(network: Network, tip: Tip, side: Side) -> List<List<Int>> {
  claim result.size == network.routes.size
  claim every number, row in result {
    row.size == network.length(number) and every index, slot in row {
      slot == hugging_slot(network, tip, side, Piece { route: number, index })
    }
  }

  range_list(0, network.routes.size).map(route => {
    range_list(0, network.length(route))
      .map(index => hugging_slot(network, tip, side, Piece { route, index }))
  })
}

spec fn hugging_slot(network: Network, tip: Tip, side: Side, piece: Piece) -> Int {
  require network.has(piece)

  if piece.route != tip.piece.route { return piece.route }
  if network.is_forward(Tip { piece, is_start: tip.is_start }) == (side == :left) {
    -1
  } else {
    network.routes.size
  }
}

// A route that hugs one side only crosses another where it leaves it by the other side.
proof fn hugging_is_safe(network: Network, tip: Tip, side: Side, a: Tip, b: Tip, limit: Int) {
  require a.piece.route == tip.piece.route, b.piece.route != tip.piece.route
  require network.has(tip.piece), network.lines[tip.piece.route].is_simple
  require are_slots_for(network, hugging(network, tip, side))
  decreases limit

  spec slots = hugging(network, tip, side)

  claim if cross_ahead(network, slots, a, b, limit) {
    side_ahead(network, a, b, limit) is some(taken)
      and (taken == side) != (a.is_start == tip.is_start)
  }

  if limit > 0
      and are_side_by_side(network, a, b)
      and network.onward(a) is some(next_a)
      and network.onward(b) is some(next_b) {
    crossing_changes_sides(network, slots, a, b)
    if share_an_edge(network, next_a, next_b) {
      hugging_gives_the_side(network, tip, side, next_a, next_b)
      hugging_is_safe(network, tip, side, next_a, next_b, limit - 1)
    }
  }
}

proof fn hugging_gives_the_side(network: Network, tip: Tip, side: Side, a: Tip, b: Tip) {
  require a.piece.route == tip.piece.route,
    b.piece.route != tip.piece.route,
    are_side_by_side(network, a, b)
  require are_slots_for(network, hugging(network, tip, side))

  claim (side_here(network, hugging(network, tip, side), a, b) == side)
    == (a.is_start == tip.is_start)
}

// Two routes cross in the next node exactly if they leave it on other sides than they came in on.
internal proof fn crossing_changes_sides(network: Network, slots: [List<Int>], a: Tip, b: Tip) {
  require are_slots_for(network, slots),
    are_side_by_side(network, a, b),
    a.piece.route != b.piece.route

  claim if network.onward(a) is some(next_a) and network.onward(b) is some(next_b) {
    cross_at(network, slots, next_a, next_b)
      == (side_here(network, slots, a, b)
        != if share_an_edge(network, next_a, next_b) {
          side_here(network, slots, next_a, next_b)
        } else if network.branches_left(a.opposite(), next_a, next_b) {
          Side.left
        } else {
          Side.right
        })
  }

  if network.onward(a) is not none and network.onward(b) is not none {
    walks.is_joined_both_ways(network, a.opposite())
    walks.is_joined_both_ways(network, b.opposite())
  }
}

proof fn other_sides_leave_a_way(network: Network, first: Leg, second: Leg, pair: Pair) {
  require is_shared(network, first, second, pair)

  spec ahead = side_ahead(network, pair.a, pair.b, network.edges.size)
  spec behind = side_ahead(network, pair.a.opposite(), pair.b.opposite(), network.edges.size)

  claim if ahead is none or ahead != behind { not always_cross(network, first, second) }

  prove pair.a.piece.route != pair.b.piece.route
  side: Side = if ahead == :left or (ahead is none and behind == :right) { :left } else { :right }
  slots = hugging(network, pair.a, side)
  hugging_is_safe(network, pair.a, side, pair.a, pair.b, network.edges.size)
  hugging_is_safe(network, pair.a, side, pair.a.opposite(), pair.b.opposite(), network.edges.size)
  stretch_is_two_walks(network, slots, first, second, pair)
  prove if ahead is none or ahead != behind { not cross_on_stretch(network, slots, first, second) }
}

// Where two routes meet without sharing an edge, the slots make no difference.
proof fn four_edges_decide(network: Network, ours: [List<Int>], first: Leg, second: Leg) {
  require are_slots_for(network, ours), turns_cross(network, ours, first, second)
  require shared_edge(network, first, second) is none

  claim always_cross(network, first, second)

  networks.is_in_its_node(network, first)
  networks.is_in_its_node(network, second)
}
