// What it means for two routes to cross, in terms of a network and a slot for each piece. These
// definitions are only for claims, and the code that finds crossings doesn't use them.

import ./network { Leg, Network, Piece, Side, Tip, comes_before, passes_through }

// Whether there's a slot for each piece, and no two pieces have the same slot on the same edge.
internal spec fn are_slots_for(network: Network, slots: [List<Int>]) -> Bool {
  slots.size == network.routes.size
    and (every number, line in network.lines { slots[number].size == line.spans.size })
    and every a: Piece {
      every b: Piece {
        if network.has(a)
            and network.has(b)
            and a != b
            and network.edge_of(a) == network.edge_of(b) {
          slots[a.route][a.index] != slots[b.route][b.index]
        }
      }
    }
}

// Where a line meets the rim of its node. Going clockwise, the edges come in the order that the
// caller listed them. One that points away from the node has its lines in the order of their slots,
// and one that points toward it has them in reverse.
internal spec data Spot { rank: Int, offset: Int }

internal spec fn spot(network: Network, slots: [List<Int>], tip: Tip) -> Spot {
  require are_slots_for(network, slots), network.has(tip.piece)

  slot = slots[tip.piece.route][tip.piece.index]
  Spot { rank: network.rank_of(tip), offset: if network.is_forward(tip) { slot } else { -slot } }
}

internal spec fn is_earlier(a: Spot, b: Spot) -> Bool {
  a.rank < b.rank or (a.rank == b.rank and a.offset < b.offset)
}

// Whether someone who goes clockwise from `a` comes to `b` and then to `c`.
internal spec fn are_clockwise(a: Spot, b: Spot, c: Spot) -> Bool {
  (is_earlier(a, b) and is_earlier(b, c))
    or (is_earlier(b, c) and is_earlier(c, a))
    or (is_earlier(c, a) and is_earlier(a, b))
}

// Whether a line between the first two tips of a node and a line between the other two have their
// four ends alternate around it. They don't if they have an end in common.
internal spec fn alternate(
  network: Network,
  slots: [List<Int>],
  a: (Tip, Tip),
  b: (Tip, Tip),
) -> Bool {
  require are_slots_for(network, slots)
  require network.has(a.0.piece),
    network.has(a.1.piece),
    network.has(b.0.piece),
    network.has(b.1.piece)

  (a1, a2) = (spot(network, slots, a.0), spot(network, slots, a.1))
  (b1, b2) = (spot(network, slots, b.0), spot(network, slots, b.1))

  (are_clockwise(a1, b1, a2) and are_clockwise(a2, b2, a1))
    or (are_clockwise(a1, b2, a2) and are_clockwise(a2, b1, a1))
}

// Whether these are two turns in one node, of which `first` is the lower.
internal spec fn turns_meet(network: Network, first: Leg, second: Leg) -> Bool {
  network.is_turn(first)
    and network.is_turn(second)
    and comes_before(first, second)
    and network.node_of(network.leaving(first)) == network.node_of(network.leaving(second))
}

// Whether they also cross.
internal spec fn turns_cross(
  network: Network,
  slots: [List<Int>],
  first: Leg,
  second: Leg,
) -> Bool {
  require are_slots_for(network, slots)

  turns_meet(network, first, second)
    and alternate(
      network,
      slots,
      (network.leaving(first), network.arriving(first)),
      (network.leaving(second), network.arriving(second)),
    )
}

// Whether they do so in this node.
internal spec fn is_crossing(
  network: Network,
  slots: [List<Int>],
  node: Int,
  first: Leg,
  second: Leg,
) -> Bool {
  require are_slots_for(network, slots)

  turns_cross(network, slots, first, second) and network.node_of(network.leaving(first)) == node
}

// The next few are about stretches on which neither route forks. A tip there has just one turn, so
// it can stand for that turn.

// Whether these tips belong to two different turns in one node.
internal spec fn meet(network: Network, a: Tip, b: Tip) -> Bool {
  passes_through(network, a)
    and passes_through(network, b)
    and network.node_of(a) == network.node_of(b)
    and a != b
    and network.joined(a) != b
}

// Whether two routes pass through one node at these tips, and their lines alternate around it.
internal spec fn cross_at(network: Network, slots: [List<Int>], a: Tip, b: Tip) -> Bool {
  require are_slots_for(network, slots)

  if not network.has(a.piece) or not network.has(b.piece) { return false }
  if network.node_of(a) != network.node_of(b) { return false }
  other_a = network.joined(a) else return false
  other_b = network.joined(b) else return false
  alternate(network, slots, (a, other_a), (b, other_b))
}

// Whether two routes set out along the same edge from these tips, and cross before they part or one
// of them ends or forks. It looks no further than `limit` edges ahead.
internal spec fn cross_ahead(
  network: Network,
  slots: [List<Int>],
  a: Tip,
  b: Tip,
  limit: Int,
) -> Bool {
  require are_slots_for(network, slots)
  decreases limit

  if limit <= 0 or not are_side_by_side(network, a, b) { return false }
  next_a = network.onward(a) else return false
  next_b = network.onward(b) else return false
  cross_at(network, slots, next_a, next_b) or cross_ahead(network, slots, next_a, next_b, limit - 1)
}

internal spec fn are_side_by_side(network: Network, a: Tip, b: Tip) -> Bool {
  network.has(a.piece)
    and network.has(b.piece)
    and network.node_of(a) == network.node_of(b)
    and network.edge_of(a.piece) == network.edge_of(b.piece)
}

// Whether two routes that pass through a node cross further along the stretch that they share
// there, in either direction. `walks.limit_misses_nothing` shows that it looks far enough.
internal spec fn cross_elsewhere(
  network: Network,
  slots: [List<Int>],
  first: Leg,
  second: Leg,
) -> Bool {
  require are_slots_for(network, slots)

  if not turns_meet(network, first, second) { return false }
  (a, b) = (network.leaving(first), network.leaving(second))
  other_a = network.joined(a) else return false
  other_b = network.joined(b) else return false

  cross_ahead(network, slots, a, b, network.edges.size)
    or cross_ahead(network, slots, a, other_b, network.edges.size)
    or cross_ahead(network, slots, other_a, b, network.edges.size)
    or cross_ahead(network, slots, other_a, other_b, network.edges.size)
}

internal spec fn never_cross_twice(network: Network, slots: [List<Int>]) -> Bool {
  require are_slots_for(network, slots)

  every node in 0..network.clockwise.size { is_clear(network, slots, node) }
}

// Whether each crossing in a node is the only one on its stretch.
internal spec fn is_clear(network: Network, slots: [List<Int>], node: Int) -> Bool {
  require are_slots_for(network, slots)

  every pair: (Leg, Leg) {
    if is_crossing(network, slots, node, pair.0, pair.1) {
      not cross_elsewhere(network, slots, pair.0, pair.1)
    }
  }
}

// Whether two routes cross in the node that they leave by these legs, or elsewhere on their
// stretch.
internal spec fn cross_on_stretch(
  network: Network,
  slots: [List<Int>],
  first: Leg,
  second: Leg,
) -> Bool {
  require are_slots_for(network, slots)

  turns_cross(network, slots, first, second) or cross_elsewhere(network, slots, first, second)
}

// Whether they do so however the slots are given.
internal spec fn always_cross(network: Network, first: Leg, second: Leg) -> Bool {
  every slots: List<List<Int>> {
    if are_slots_for(network, slots) { cross_on_stretch(network, slots, first, second) }
  }
}

// The rest is about the parts that two routes share, forks and all.

// Two turns in one node, of which the first is the lower.
internal type Meeting = (Leg, Leg)

internal spec fn has_edge(network: Network, turn: Leg, edge: Int) -> Bool {
  network.is_turn(turn)
    and (network.edge_of(network.leaving(turn).piece) == edge
      or network.edge_of(network.arriving(turn).piece) == edge)
}

// Whether these are turns of two routes that both have this edge.
internal spec fn have_in_common(network: Network, turns: Meeting, edge: Int) -> Bool {
  opaque

  turns_meet(network, turns.0, turns.1)
    and turns.0.route != turns.1.route
    and has_edge(network, turns.0, edge)
    and has_edge(network, turns.1, edge)
}

internal spec fn have_same_routes(a: Meeting, b: Meeting) -> Bool {
  a.0.route == b.0.route and a.1.route == b.1.route
}

// Whether two meetings of the same routes are on one edge.
internal spec fn are_adjacent(network: Network, a: Meeting, b: Meeting) -> Bool {
  opaque

  have_same_routes(a, b) and any edge: Int {
    have_in_common(network, a, edge) and have_in_common(network, b, edge)
  }
}

// Whether a group has every meeting that's adjacent to one of its own.
internal spec fn is_closed(network: Network, group: [Meeting]) -> Bool {
  opaque

  every own in group {
    every other: Meeting {
      if are_adjacent(network, own, other) { group.has(other) }
    }
  }
}

// Whether a chain of adjacent meetings leads from one to the other, so no such group parts them.
// Turns with no edge in common are a part by themselves.
internal spec fn in_one_part(network: Network, a: Meeting, b: Meeting) -> Bool {
  opaque

  have_same_routes(a, b) and every group: List<Meeting> {
    if is_closed(network, group) { group.has(a) == group.has(b) }
  }
}

// All the meetings in the same part as this one, once each.
internal spec fn part_of(network: Network, turns: Meeting) -> List<Meeting> {
  opaque

  claim result.all_distinct(each => each)
  claim every each: Meeting {
    result.has(each) == (turns_meet(network, each.0, each.1) and in_one_part(network, each, turns))
  }

  those_in_part(network, all_pairs(network), turns)
}

internal spec fn those_in_part(network: Network, all: [Meeting], turns: Meeting) -> List<Meeting> {
  all.filter(each => turns_meet(network, each.0, each.1) and in_one_part(network, each, turns))
}

// Every pair of turns, once.
internal spec fn all_pairs(network: Network) -> List<Meeting> {
  opaque

  claim result.all_distinct(each => each)
  claim every each: Meeting {
    if turns_meet(network, each.0, each.1) { result.has(each) }
  }

  all = network.lines.flat_map(line => line.turns)
  pairs = all.flat_map(first => all.map(second => (first, second)))
  prove every each: Meeting {
    if turns_meet(network, each.0, each.1) { pairs.has(each) }
  } by {
    prove all.has(each.0) and all.has(each.1)
    prove all.map(second => (each.0, second)).has(each)
  }

  without_repeats(pairs)
}

spec fn without_repeats(all: [Meeting]) -> List<Meeting> {
  claim result.all_distinct(each => each)
    and every each: Meeting { result.has(each) == all.has(each) }

  last = all.last() else return []
  earlier = without_repeats(all[..all.size - 1])
  if earlier.has(last) { earlier } else { earlier + [last] }
}

internal spec fn crossings_in_part(
  network: Network,
  slots: [List<Int>],
  turns: Meeting,
) -> List<Meeting> {
  require are_slots_for(network, slots)

  claim result.all_distinct(each => each)

  part_of(network, turns).filter(each => turns_cross(network, slots, each.0, each.1))
}

internal spec fn is_listed_before(a: Meeting, b: Meeting) -> Bool {
  comes_before(a.0, b.0) or (a.0 == b.0 and comes_before(a.1, b.1))
}

// Whether one meeting comes before another, by node and then as listed.
internal spec fn is_ahead_of(network: Network, a: Meeting, b: Meeting) -> Bool {
  if not network.is_turn(a.0) or not network.is_turn(b.0) { return false }
  (here, there) = (network.node_of(network.leaving(a.0)), network.node_of(network.leaving(b.0)))
  here < there or (here == there and is_listed_before(a, b))
}

// How many crossings come before this one in its part.
internal spec fn rank_in_part(network: Network, slots: [List<Int>], turns: Meeting) -> Int {
  require are_slots_for(network, slots)

  crossings_in_part(network, slots, turns).count(each => is_ahead_of(network, each, turns))
}

// Whether a crossing is one of its part's first n, where n is the fewest that any slots give there.
internal spec fn is_needed(network: Network, ours: [List<Int>], turns: Meeting) -> Bool {
  opaque

  require are_slots_for(network, ours)

  every slots: List<List<Int>> {
    if are_slots_for(network, slots) {
      crossings_in_part(network, slots, turns).size > rank_in_part(network, ours, turns)
    }
  }
}

// Whether both routes make the same turn, which links two edges.
internal spec fn is_link(network: Network, turns: Meeting) -> Bool {
  opaque

  network.is_turn(turns.0)
    and have_in_common(network, turns, network.edge_of(network.leaving(turns.0).piece))
    and have_in_common(network, turns, network.edge_of(network.arriving(turns.0).piece))
}

// Whether a part has more links than it takes to join its edges.
internal spec fn has_loop(network: Network, turns: Meeting) -> Bool {
  opaque

  part = part_of(network, turns)
  edges = range_list(0, network.edges.size)
    .filter(edge => part.any(each => have_in_common(network, each, edge)))
  part.count(each => is_link(network, each)) >= max(edges.size, 1)
}

// Whether a crossing is called unavoidable exactly if it's needed. In a loop, one may be missed.
internal spec fn is_verdict_right(
  network: Network,
  slots: [List<Int>],
  turns: Meeting,
  verdict: Bool,
) -> Bool {
  opaque

  require are_slots_for(network, slots)

  verdict == is_needed(network, slots, turns) or (not verdict and has_loop(network, turns))
}

// The last few are about what a caller is given.

internal spec fn has_run_on(network: Network, route: Int, edge: Int) -> Bool {
  0 <= route < network.routes.size
    and (network.routes[route].edges.has(edge)
      or any branch in network.branches[route] { branch.edges.has(edge) })
}

// Whether these are the slots of each route in the orders of each of its runs' edges.
internal spec fn are_in_their_slots(
  network: Network,
  orders: [List<Int>],
  slots: [List<Int>],
  branch_slots: [List<List<Int>>],
) -> Bool {
  slots.size == network.routes.size
    and branch_slots.size == network.routes.size
    and every route, main in slots {
      is_in_its_slots(network, orders, route, main, branch_slots[route])
    }
}

internal spec fn is_in_its_slots(
  network: Network,
  orders: [List<Int>],
  route: Int,
  main: [Int],
  branches: [List<Int>],
) -> Bool {
  opaque

  require 0 <= route < network.routes.size

  are_slots_along(orders, route, network.routes[route].edges, main)
    and branches.size == network.branches[route].size
    and every at, branch in network.branches[route] {
      are_slots_along(orders, route, branch.edges, branches[at])
    }
}

spec fn are_slots_along(orders: [List<Int>], route: Int, edges: [Int], slots: [Int]) -> Bool {
  slots.size == edges.size and every step, edge in edges {
    0 <= edge < orders.size and orders[edge].get(slots[step]) == route
  }
}

// Whether `other` is further to this side than `own`, on the edge of one step of a main run. The
// side is seen from the stop that the step sets out from.
internal spec fn lies_beyond(
  network: Network,
  slots: [List<Int>],
  other: Piece,
  own: Piece,
  step: Int,
  side: Side,
) -> Bool {
  require are_slots_for(network, slots)

  if not network.has(other) or not network.has(own) { return false }
  edge = network.routes[own.route].edges.get(step) else return false
  if network.edge_of(own) != edge or network.edge_of(other) != edge { return false }
  (theirs, ours) = (slots[other.route][other.index], slots[own.route][own.index])
  is_along = network.stops[own.route].get(step) == network.edges[edge].from
  if is_along == (side == :left) { theirs < ours } else { theirs > ours }
}

// Whether the only lines beyond a route's main run are those that any slots leave there, unless
// they have a double crossing. So it's outermost on each edge where any such slots have it so.
internal spec fn is_outermost(network: Network, ours: [List<Int>], route: Int, side: Side) -> Bool {
  require are_slots_for(network, ours)

  every own: Piece {
    every other: Piece {
      every step: Int {
        if own.route == route and lies_beyond(network, ours, other, own, step, side) {
          always_lies_beyond(network, other, own, step, side)
        }
      }
    }
  }
}

internal spec fn always_lies_beyond(
  network: Network,
  other: Piece,
  own: Piece,
  step: Int,
  side: Side,
) -> Bool {
  every slots: List<List<Int>> {
    if are_slots_for(network, slots) and never_cross_twice(network, slots) {
      lies_beyond(network, slots, other, own, step, side)
    }
  }
}

// The slots that these orders give.
internal spec fn slots_in(network: Network, orders: [List<Int>]) -> List<List<Int>> {
  opaque

  network.lines.map(line => line.spans.map(span => slot_in(orders, span.edge, line.route)))
}

internal spec fn slot_in(orders: [List<Int>], edge: Int, route: Int) -> Int {
  order = orders.get(edge) else return -1
  order.find(route) else -1
}
