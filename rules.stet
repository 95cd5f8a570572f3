// What it means for two routes to cross, in terms of a network and a slot for each leg. These
// definitions are only for claims, and the code that finds crossings doesn't use them.

import ./network { Leg, Network, Tip, comes_before, is_leg }

// Whether there's a slot for each leg, and no two legs have the same slot on the same edge.
internal spec fn are_slots_for(network: Network, slots: [List<Int>]) -> Bool {
  slots.size == network.routes.size
    and (every number, route in network.routes { slots[number].size == route.edges.size })
    and every a: Leg {
      every b: Leg {
        if is_leg(network.routes, a)
            and is_leg(network.routes, b)
            and a != b
            and network.edge_of(a) == network.edge_of(b) {
          slots[a.route][a.step] != slots[b.route][b.step]
        }
      }
    }
}

// Where a line meets the rim of its node. Going clockwise, the edges come in the order that the
// caller listed them. One that points away from the node has its lines in the order of their slots,
// and one that points toward it has them in reverse.
internal spec data Spot { rank: Int, offset: Int }

internal spec fn spot(network: Network, slots: [List<Int>], tip: Tip) -> Spot {
  require are_slots_for(network, slots), is_leg(network.routes, tip.leg)

  slot = slots[tip.leg.route][tip.leg.step]
  Spot { rank: network.rank_of(tip), offset: if network.is_forward(tip) { slot } else { -slot } }
}

internal spec fn is_earlier(a: Spot, b: Spot) -> Bool {
  a.rank < b.rank or (a.rank == b.rank and a.offset < b.offset)
}

// Whether someone who goes clockwise from `a` comes to `b` and then to `c`.
internal spec fn are_clockwise(a: Spot, b: Spot, c: Spot) -> Bool {
  (is_earlier(a, b) and is_earlier(b, c))
    or (is_earlier(b, c) and is_earlier(c, a))
    or (is_earlier(c, a) and is_earlier(a, b))
}

// Whether two routes pass through one node at these tips, and their lines alternate around it.
internal spec fn cross_at(network: Network, slots: [List<Int>], a: Tip, b: Tip) -> Bool {
  require are_slots_for(network, slots)

  if not is_leg(network.routes, a.leg) or not is_leg(network.routes, b.leg) { return false }
  if network.node_of(a) != network.node_of(b) { return false }
  other_a = network.joined(a) else return false
  other_b = network.joined(b) else return false
  (a1, a2) = (spot(network, slots, a), spot(network, slots, other_a))
  (b1, b2) = (spot(network, slots, b), spot(network, slots, other_b))

  (are_clockwise(a1, b1, a2) and are_clockwise(a2, b2, a1))
    or (are_clockwise(a1, b2, a2) and are_clockwise(a2, b1, a1))
}

// Whether two routes cross in this node and leave it by these legs, of which `first` is the lower.
internal spec fn is_crossing(
  network: Network,
  slots: [List<Int>],
  node: Int,
  first: Leg,
  second: Leg,
) -> Bool {
  require are_slots_for(network, slots)

  comes_before(first, second)
    and cross_at(network, slots, first.start(), second.start())
    and network.node_of(first.start()) == node
}
