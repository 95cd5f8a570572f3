// Why the sides on which two routes part can force them to cross. Routes that don't cross keep
// their sides from one edge to the next, so each end of a stretch fixes their sides all along it.

part of stretches

// The side that `a` takes where the routes part, if they do within `limit` edges.
spec fn side_ahead(network: Network, a: Tip, b: Tip, limit: Int) -> Side? {
  decreases limit

  if limit <= 0 or not are_side_by_side(network, a, b) { return none }
  next_a = network.onward(a) else return none
  next_b = network.onward(b) else return none
  if share_an_edge(network, next_a, next_b) {
    return side_ahead(network, next_a, next_b, limit - 1)
  }

  if network.branches_left(a.opposite(), next_a, next_b) { :left } else { :right }
}

// The side that `a` has on this edge, looking the way that the tips head.
spec fn side_here(network: Network, slots: [List<Int>], a: Tip, b: Tip) -> Side {
  require are_slots_for(network, slots), are_side_by_side(network, a, b)

  if rules.is_earlier(rules.spot(network, slots, a), rules.spot(network, slots, b)) {
    :left
  } else {
    :right
  }
}

proof fn sides_are_kept(network: Network, slots: [List<Int>], a: Tip, b: Tip, limit: Int) {
  require are_slots_for(network, slots), are_side_by_side(network, a, b), a.leg.route != b.leg.route
  decreases limit

  claim if side_ahead(network, a, b, limit) is some(side) {
    cross_ahead(network, slots, a, b, limit) or side_here(network, slots, a, b) == side
  }

  if limit > 0 and network.onward(a) is some(next_a) and network.onward(b) is some(next_b) {
    if share_an_edge(network, next_a, next_b) {
      sides_are_kept(network, slots, next_a, next_b, limit - 1)
    }
  }
}

proof fn same_sides_force_a_crossing(network: Network, first: Leg, second: Leg, pair: Pair) {
  require meet(network, first.start(), second.start()), are_side_by_side(network, pair.a, pair.b)
  require pair.a == first.start() or pair.a == network.joined(first.start())
  require pair.b == second.start() or pair.b == network.joined(second.start())
  require side_ahead(network, pair.a, pair.b, network.edges.size) is not none
  require side_ahead(network, pair.a, pair.b, network.edges.size)
    == side_ahead(network, pair.a.opposite(), pair.b.opposite(), network.edges.size)

  claim always_cross(network, first, second)

  prove pair.a.leg.route != pair.b.leg.route
  prove every slots: List<List<Int>> {
    if are_slots_for(network, slots) {
      cross_at(network, slots, first.start(), second.start())
        or cross_elsewhere(network, slots, first, second)
    }
  } by {
    sides_are_kept(network, slots, pair.a, pair.b, network.edges.size)
    sides_are_kept(network, slots, pair.a.opposite(), pair.b.opposite(), network.edges.size)
    if network.joined(pair.a) is some(a) and network.joined(pair.b) is some(b) {
      one_more_edge_does_no_harm(network, slots, a, b, network.edges.size - 1)
    }
  }
}

proof fn one_more_edge_does_no_harm(
  network: Network,
  slots: [List<Int>],
  a: Tip,
  b: Tip,
  limit: Int,
) {
  require are_slots_for(network, slots)

  claim if cross_ahead(network, slots, a, b, limit) { cross_ahead(network, slots, a, b, limit + 1) }
}
