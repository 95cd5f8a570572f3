// What it means for two routes to cross, in terms of a network and a slot for each piece. These
// definitions are only for claims, and the code that finds crossings doesn't use them.

import ./network { Leg, Network, Piece, Tip, comes_before, passes_through }

// Whether there's a slot for each piece, and no two pieces have the same slot on the same edge.
internal spec fn are_slots_for(network: Network, slots: [List<Int>]) -> Bool {
  slots.size == network.routes.size
    and (every number, line in network.lines { slots[number].size == line.spans.size })
    and every a: Piece {
      every b: Piece {
        if network.has(a)
            and network.has(b)
            and a != b
            and network.edge_of(a) == network.edge_of(b) {
          slots[a.route][a.index] != slots[b.route][b.index]
        }
      }
    }
}

// Where a line meets the rim of its node. Going clockwise, the edges come in the order that the
// caller listed them. One that points away from the node has its lines in the order of their slots,
// and one that points toward it has them in reverse.
internal spec data Spot { rank: Int, offset: Int }

internal spec fn spot(network: Network, slots: [List<Int>], tip: Tip) -> Spot {
  require are_slots_for(network, slots), network.has(tip.piece)

  slot = slots[tip.piece.route][tip.piece.index]
  Spot { rank: network.rank_of(tip), offset: if network.is_forward(tip) { slot } else { -slot } }
}

internal spec fn is_earlier(a: Spot, b: Spot) -> Bool {
  a.rank < b.rank or (a.rank == b.rank and a.offset < b.offset)
}

// Whether someone who goes clockwise from `a` comes to `b` and then to `c`.
internal spec fn are_clockwise(a: Spot, b: Spot, c: Spot) -> Bool {
  (is_earlier(a, b) and is_earlier(b, c))
    or (is_earlier(b, c) and is_earlier(c, a))
    or (is_earlier(c, a) and is_earlier(a, b))
}

// Whether a line between the first two tips of a node and a line between the other two have their
// four ends alternate around it. They don't if they have an end in common.
internal spec fn alternate(
  network: Network,
  slots: [List<Int>],
  a: (Tip, Tip),
  b: (Tip, Tip),
) -> Bool {
  require are_slots_for(network, slots)
  require network.has(a.0.piece),
    network.has(a.1.piece),
    network.has(b.0.piece),
    network.has(b.1.piece)

  (a1, a2) = (spot(network, slots, a.0), spot(network, slots, a.1))
  (b1, b2) = (spot(network, slots, b.0), spot(network, slots, b.1))

  (are_clockwise(a1, b1, a2) and are_clockwise(a2, b2, a1))
    or (are_clockwise(a1, b2, a2) and are_clockwise(a2, b1, a1))
}

// Whether these are two turns in one node, of which `first` is the lower.
internal spec fn turns_meet(network: Network, first: Leg, second: Leg) -> Bool {
  network.is_turn(first)
    and network.is_turn(second)
    and comes_before(first, second)
    and network.node_of(network.leaving(first)) == network.node_of(network.leaving(second))
}

// Whether they also cross.
internal spec fn turns_cross(
  network: Network,
  slots: [List<Int>],
  first: Leg,
  second: Leg,
) -> Bool {
  require are_slots_for(network, slots)

  turns_meet(network, first, second)
    and alternate(
      network,
      slots,
      (network.leaving(first), network.arriving(first)),
      (network.leaving(second), network.arriving(second)),
    )
}

// Whether they do so in this node.
internal spec fn is_crossing(
  network: Network,
  slots: [List<Int>],
  node: Int,
  first: Leg,
  second: Leg,
) -> Bool {
  require are_slots_for(network, slots)

  turns_cross(network, slots, first, second) and network.node_of(network.leaving(first)) == node
}

// The rest is about stretches on which neither route forks. A tip there has just one turn, so it
// can stand for that turn.

// Whether these tips belong to two different passes through one node.
internal spec fn meet(network: Network, a: Tip, b: Tip) -> Bool {
  passes_through(network, a)
    and passes_through(network, b)
    and network.node_of(a) == network.node_of(b)
    and a != b
    and network.joined(a) != b
}

// Whether two routes pass through one node at these tips, and their lines alternate around it.
internal spec fn cross_at(network: Network, slots: [List<Int>], a: Tip, b: Tip) -> Bool {
  require are_slots_for(network, slots)

  if not network.has(a.piece) or not network.has(b.piece) { return false }
  if network.node_of(a) != network.node_of(b) { return false }
  other_a = network.joined(a) else return false
  other_b = network.joined(b) else return false
  alternate(network, slots, (a, other_a), (b, other_b))
}

// Whether two routes set out along the same edge from these tips, and cross before they part or one
// of them ends or forks. It looks no further than `limit` edges ahead.
internal spec fn cross_ahead(
  network: Network,
  slots: [List<Int>],
  a: Tip,
  b: Tip,
  limit: Int,
) -> Bool {
  require are_slots_for(network, slots)
  decreases limit

  if limit <= 0 or not are_side_by_side(network, a, b) { return false }
  next_a = network.onward(a) else return false
  next_b = network.onward(b) else return false
  cross_at(network, slots, next_a, next_b) or cross_ahead(network, slots, next_a, next_b, limit - 1)
}

internal spec fn are_side_by_side(network: Network, a: Tip, b: Tip) -> Bool {
  network.has(a.piece)
    and network.has(b.piece)
    and network.node_of(a) == network.node_of(b)
    and network.edge_of(a.piece) == network.edge_of(b.piece)
}

// Whether two routes that pass through a node cross further along the stretch that they share
// there, in either direction. `walks.limit_misses_nothing` shows that it looks far enough.
internal spec fn cross_elsewhere(
  network: Network,
  slots: [List<Int>],
  first: Leg,
  second: Leg,
) -> Bool {
  require are_slots_for(network, slots)

  if not turns_meet(network, first, second) { return false }
  (a, b) = (network.leaving(first), network.leaving(second))
  other_a = network.joined(a) else return false
  other_b = network.joined(b) else return false

  cross_ahead(network, slots, a, b, network.edges.size)
    or cross_ahead(network, slots, a, other_b, network.edges.size)
    or cross_ahead(network, slots, other_a, b, network.edges.size)
    or cross_ahead(network, slots, other_a, other_b, network.edges.size)
}

internal spec fn never_cross_twice(network: Network, slots: [List<Int>]) -> Bool {
  require are_slots_for(network, slots)

  every node in 0..network.clockwise.size { is_clear(network, slots, node) }
}

// Whether each crossing in a node is the only one on its stretch.
internal spec fn is_clear(network: Network, slots: [List<Int>], node: Int) -> Bool {
  require are_slots_for(network, slots)

  every pair: (Leg, Leg) {
    if is_crossing(network, slots, node, pair.0, pair.1) {
      not cross_elsewhere(network, slots, pair.0, pair.1)
    }
  }
}

// Whether two routes cross in the node that they leave by these legs, or elsewhere on their
// stretch.
internal spec fn cross_on_stretch(
  network: Network,
  slots: [List<Int>],
  first: Leg,
  second: Leg,
) -> Bool {
  require are_slots_for(network, slots)

  turns_cross(network, slots, first, second) or cross_elsewhere(network, slots, first, second)
}

// Whether they do so however the slots are given.
internal spec fn always_cross(network: Network, first: Leg, second: Leg) -> Bool {
  every slots: List<List<Int>> {
    if are_slots_for(network, slots) { cross_on_stretch(network, slots, first, second) }
  }
}
