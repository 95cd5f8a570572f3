// Why untangling never moves a line across a kept route. Beside that route there are three layers:
// the lines that skirt it, the route itself, and the rest. Two lines can only get from different
// layers to a crossing if the inner one leaves to the outside. So if they did that in both
// directions, the inner one would skirt the route too. This is only for proofs.

import ../board { swapped }
import ../network { Network, Side, Tip }
import ../rules { are_side_by_side, are_slots_for, cross_ahead, cross_at, meet }
import ../stretches { crossing_changes_sides, share_an_edge, side_ahead, side_here }
import ./trades { is_swap, swap_exchanges_slots, traded }
import ./walks { next_crossing }

// For each kept piece of a route, by its index, the tip that has the outside on its left.
pub type Kept = Map<Int, Tip>

// Whether a tip is of a kept piece, and has the outside on this side.
pub spec fn keeps(kept: Kept, tip: Tip, side: Side) -> Bool {
  kept.get(tip.piece.index) == if side == :left { tip } else { tip.opposite() }
}

// Whether the route is kept for as far as it goes without forking.
pub spec fn is_carried_on(network: Network, kept: Kept) -> Bool {
  every tip: Tip {
    every side: Side {
      if keeps(kept, tip, side) { goes_on(network, kept, tip, side) }
    }
  }
}

pub spec fn goes_on(network: Network, kept: Kept, tip: Tip, side: Side) -> Bool {
  network.has(tip.piece) and if network.onward(tip) is some(next) { keeps(kept, next, side) }
}

// Whether a line leaves the route beside it to this side, at both ends of their stretch.
pub spec fn skirts(network: Network, line: Tip, route: Tip, side: Side) -> Bool {
  side_ahead(network, line, route, network.edges.size) == side
    and side_ahead(network, line.opposite(), route.opposite(), network.edges.size)
      == side.opposite()
}

// Whether a line is on this side of the route beside it exactly if it skirts it there.
pub spec fn is_in_its_layer(
  network: Network,
  slots: [List<Int>],
  line: Tip,
  route: Tip,
  side: Side,
) -> Bool {
  require are_slots_for(network, slots)

  if are_side_by_side(network, line, route) and line != route {
    (side_here(network, slots, line, route) == side) == skirts(network, line, route, side)
  }
}

pub spec fn is_layered(network: Network, slots: [List<Int>], kept: Kept) -> Bool {
  opaque

  require are_slots_for(network, slots)

  every route: Tip {
    every side: Side {
      every line: Tip {
        if keeps(kept, route, side) { is_in_its_layer(network, slots, line, route, side) }
      }
    }
  }
}

// Whether a change of slots leaves each line in its layer, whichever route is kept.
pub spec fn keeps_layers(network: Network, before: [List<Int>], now: [List<Int>]) -> Bool {
  require are_slots_for(network, before), are_slots_for(network, now)

  every kept: Kept {
    if is_layered(network, before, kept) and is_carried_on(network, kept) {
      is_layered(network, now, kept)
    }
  }
}

pub proof fn skirts_all_along(network: Network, line: Tip, route: Tip, side: Side) {
  require are_side_by_side(network, line, route)

  claim if network.onward(line) is some(a)
      and network.onward(route) is some(b)
      and share_an_edge(network, a, b) {
    skirts(network, a, b, side) == skirts(network, line, route, side)
      and side_ahead(network, a, b, network.edges.size)
        == side_ahead(network, line, route, network.edges.size)
  }

  if network.onward(line) is some(a) and network.onward(route) is some(b) {
    walks.is_joined_both_ways(network, line.opposite())
    walks.is_joined_both_ways(network, route.opposite())
    stretches.one_more_edge_shows_no_side(network, line, route)
    stretches.one_more_edge_shows_no_side(network, a.opposite(), b.opposite())
  }
}

// They're numbered from the outside in.
spec fn layer(network: Network, line: Tip, route: Tip, side: Side) -> Int {
  if line == route { 1 } else if skirts(network, line, route, side) { 0 } else { 2 }
}

// Whether two lines set out beside a kept route.
spec fn are_beside(network: Network, kept: Kept, a: Tip, b: Tip, route: Tip, side: Side) -> Bool {
  keeps(kept, route, side)
    and are_side_by_side(network, a, route)
    and are_side_by_side(network, b, route)
}

proof fn layers_are_in_order(
  network: Network,
  slots: [List<Int>],
  kept: Kept,
  a: Tip,
  b: Tip,
  route: Tip,
  side: Side,
) {
  require are_slots_for(network, slots), is_layered(network, slots, kept)
  require are_beside(network, kept, a, b, route, side)
  require layer(network, a, route, side) < layer(network, b, route, side)

  claim side_here(network, slots, a, b) == side and a.piece.route != b.piece.route

  prove is_in_its_layer(network, slots, a, route, side)
    and is_in_its_layer(network, slots, b, route, side)
}

proof fn inner_line_leaves_to_cross(
  network: Network,
  slots: [List<Int>],
  kept: Kept,
  a: Tip,
  b: Tip,
  route: Tip,
  side: Side,
  limit: Int,
) {
  require are_slots_for(network, slots),
    is_layered(network, slots, kept),
    is_carried_on(network, kept)
  require are_beside(network, kept, a, b, route, side), cross_ahead(network, slots, a, b, limit)
  require layer(network, a, route, side) < layer(network, b, route, side)
  decreases limit

  claim b != route and side_ahead(network, b, route, network.edges.size) == side

  layers_are_in_order(network, slots, kept, a, b, route, side)
  crossing_changes_sides(network, slots, a, b)
  if network.onward(a) is some(next_a)
      and network.onward(b) is some(next_b)
      and network.onward(route) is some(next) {
    walks.is_joined_both_ways(network, a.opposite())
    walks.is_joined_both_ways(network, b.opposite())
    walks.is_joined_both_ways(network, route.opposite())
    if share_an_edge(network, next_a, next) and share_an_edge(network, next_b, next) {
      skirts_all_along(network, a, route, side)
      skirts_all_along(network, b, route, side)
      layers_are_in_order(network, slots, kept, next_a, next_b, next, side)
      inner_line_leaves_to_cross(network, slots, kept, next_a, next_b, next, side, limit - 1)
    }
  }
}

// Whether two lines are in one layer, if they set out beside a kept route.
spec fn are_in_one_layer(network: Network, kept: Kept, a: Tip, b: Tip) -> Bool {
  every route: Tip {
    every side: Side {
      if are_beside(network, kept, a, b, route, side) {
        layer(network, a, route, side) == layer(network, b, route, side)
      }
    }
  }
}

proof fn are_in_one_layer_between_crossings(
  network: Network,
  slots: [List<Int>],
  kept: Kept,
  a: Tip,
  b: Tip,
  ahead: Int,
  behind: Int,
) {
  require are_slots_for(network, slots),
    is_layered(network, slots, kept),
    is_carried_on(network, kept)
  require cross_ahead(network, slots, a, b, ahead),
    cross_ahead(network, slots, a.opposite(), b.opposite(), behind)

  claim are_in_one_layer(network, kept, a, b)

  walks.crossing_is_mutual(network, slots, a, b, ahead)
  walks.crossing_is_mutual(network, slots, a.opposite(), b.opposite(), behind)
  prove every route: Tip {
    every side: Side {
      if are_beside(network, kept, a, b, route, side) {
        layer(network, a, route, side) == layer(network, b, route, side)
      }
    }
  } by {
    is_no_further_out(network, slots, kept, a, b, route, side, ahead, behind)
    is_no_further_out(network, slots, kept, b, a, route, side, ahead, behind)
  }
}

proof fn is_no_further_out(
  network: Network,
  slots: [List<Int>],
  kept: Kept,
  a: Tip,
  b: Tip,
  route: Tip,
  side: Side,
  ahead: Int,
  behind: Int,
) {
  require are_slots_for(network, slots),
    is_layered(network, slots, kept),
    is_carried_on(network, kept)
  require cross_ahead(network, slots, a, b, ahead),
    cross_ahead(network, slots, a.opposite(), b.opposite(), behind)
  require are_beside(network, kept, a, b, route, side)

  claim layer(network, a, route, side) >= layer(network, b, route, side)

  if layer(network, a, route, side) < layer(network, b, route, side) {
    inner_line_leaves_to_cross(network, slots, kept, a, b, route, side, ahead)
    inner_line_leaves_to_cross(
      network,
      slots,
      kept,
      a.opposite(),
      b.opposite(),
      route.opposite(),
      side.opposite(),
      behind,
    )
  }
}

proof fn swap_keeps_layers(
  network: Network,
  before: [List<Int>],
  now: [List<Int>],
  kept: Kept,
  a: Tip,
  b: Tip,
) {
  require is_swap(network, before, now, a, b), is_layered(network, before, kept)
  require are_in_one_layer(network, kept, a, b),
    are_in_one_layer(network, kept, a.opposite(), b.opposite())

  claim is_layered(network, now, kept)

  prove every route: Tip {
    every side: Side {
      every line: Tip {
        if keeps(kept, route, side) { is_in_its_layer(network, now, line, route, side) }
      }
    }
  } by {
    if network.has(route.piece) and network.node_of(route) == network.node_of(a) {
      stays_in_its_layer(network, before, now, kept, a, b, line, route, side)
    } else {
      stays_in_its_layer(network, before, now, kept, a.opposite(), b.opposite(), line, route, side)
    }
  }
}

proof fn stays_in_its_layer(
  network: Network,
  before: [List<Int>],
  now: [List<Int>],
  kept: Kept,
  a: Tip,
  b: Tip,
  line: Tip,
  route: Tip,
  side: Side,
) {
  require is_swap(network, before, now, a, b),
    is_layered(network, before, kept),
    keeps(kept, route, side)
  require are_in_one_layer(network, kept, a, b), not are_side_by_side(network, a.opposite(), route)

  claim is_in_its_layer(network, now, line, route, side)

  prove is_in_its_layer(network, before, line, route, side)

  if are_beside(network, kept, a, b, route, side) {
    prove layer(network, a, route, side) == layer(network, b, route, side)
    prove is_in_its_layer(network, before, a, route, side)
      and is_in_its_layer(network, before, b, route, side)
  }
}

pub proof fn trade_keeps_layers(
  network: Network,
  slots: [List<Int>],
  a: Tip,
  b: Tip,
  distance: Int,
) {
  require are_slots_for(network, slots), meet(network, a, b), cross_at(network, slots, a, b)
  require next_crossing(network, slots, a, b, network.edges.size) == distance

  spec now = traded(network, slots, a, b, distance)

  claim keeps_layers(network, slots, now)

  walks.either_tip_will_do(network, slots, a, b)
  prove cross_ahead(network, slots, a.opposite(), b.opposite(), 1)
  prove every kept: Kept {
    if is_layered(network, slots, kept) and is_carried_on(network, kept) {
      is_layered(network, now, kept)
    }
  } by {
    rest_of_trade_keeps_layers(network, slots, slots, kept, a, b, distance, network.edges.size, 1)
  }
}

// The crossings are those from before the trade, and `now` has the swaps that it has made so far.
proof fn rest_of_trade_keeps_layers(
  network: Network,
  before: [List<Int>],
  now: [List<Int>],
  kept: Kept,
  a: Tip,
  b: Tip,
  distance: Int,
  ahead: Int,
  behind: Int,
) {
  require are_slots_for(network, before), are_slots_for(network, now), is_carried_on(network, kept)
  require is_layered(network, before, kept), is_layered(network, now, kept)
  require next_crossing(network, before, a, b, ahead) == distance
  require cross_ahead(network, before, a.opposite(), b.opposite(), behind)
  decreases distance

  claim is_layered(network, traded(network, now, a, b, distance), kept)

  once = swapped(now, a.piece, b.piece)
  are_in_one_layer_between_crossings(network, before, kept, a, b, ahead, behind)
  are_in_one_layer_between_crossings(
    network,
    before,
    kept,
    a.opposite(),
    b.opposite(),
    behind,
    ahead,
  )
  swap_exchanges_slots(network, now, a, b)
  swap_keeps_layers(network, now, once, kept, a, b)
  if distance > 1 and network.onward(a) is some(next_a) and network.onward(b) is some(next_b) {
    walks.is_joined_both_ways(network, a.opposite())
    walks.is_joined_both_ways(network, b.opposite())
    prove next_crossing(network, before, next_a, next_b, ahead - 1) == distance - 1
    prove are_side_by_side(network, next_a.opposite(), next_b.opposite())
    rest_of_trade_keeps_layers(
      network,
      before,
      once,
      kept,
      next_a,
      next_b,
      distance - 1,
      ahead - 1,
      behind + 1,
    )
  }
}
