// Facts about following two routes along a stretch that they share. These are only for proofs.

import ../network { Leg, Network, Tip, passes_through }
import ../rules { are_side_by_side, are_slots_for, cross_ahead, cross_at, meet }
import ../stretches { Pair }

// Where two routes set out from after sharing this many edges, if they do and both go on.
pub spec fn after(network: Network, a: Tip, b: Tip, distance: Int) -> Pair? {
  decreases distance

  claim if result is some(pair) { is_same_way(pair.a, a) and is_same_way(pair.b, b) }
  claim if meet(network, a, b) and result is some(pair) { meet(network, pair.a, pair.b) }

  if distance <= 0 { return Pair { a, b } }
  if not are_side_by_side(network, a, b) { return none }
  next_a = network.onward(a) else return none
  next_b = network.onward(b) else return none
  after(network, next_a, next_b, distance - 1)
}

// Whether two tips head the same way along one route.
pub spec fn is_same_way(a: Tip, b: Tip) -> Bool {
  a.piece.route == b.piece.route and a.is_start == b.is_start
}

// How many edges two routes share before they next cross, if that's within `limit`.
pub spec fn next_crossing(
  network: Network,
  slots: [List<Int>],
  a: Tip,
  b: Tip,
  limit: Int,
) -> Int? {
  require are_slots_for(network, slots)
  decreases limit

  claim (result is not none) == cross_ahead(network, slots, a, b, limit)
  claim if result is some(distance) {
    1 <= distance <= limit and cross_after(network, slots, a, b, distance)
  }

  if limit <= 0 or not are_side_by_side(network, a, b) { return none }
  next_a = network.onward(a) else return none
  next_b = network.onward(b) else return none
  if cross_at(network, slots, next_a, next_b) { return 1 }
  plus(next_crossing(network, slots, next_a, next_b, limit - 1), 1)
}

pub spec fn plus(distance: Int?, more: Int) -> Int? {
  if distance is some(edges) { edges + more } else { none }
}

pub spec fn cross_after(
  network: Network,
  slots: [List<Int>],
  a: Tip,
  b: Tip,
  distance: Int,
) -> Bool {
  require are_slots_for(network, slots)

  after(network, a, b, distance) is some(pair) and cross_at(network, slots, pair.a, pair.b)
}

pub proof fn walks_add_up(network: Network, a: Tip, b: Tip, first: Int, second: Int) {
  require first >= 0, second >= 0
  decreases first

  claim after(network, a, b, first + second)
    == if after(network, a, b, first) is some(pair) {
      after(network, pair.a, pair.b, second)
    } else {
      none
    }

  if first > 0
      and are_side_by_side(network, a, b)
      and network.onward(a) is some(next_a)
      and network.onward(b) is some(next_b) {
    walks_add_up(network, next_a, next_b, first - 1, second)
  }
}

pub proof fn can_be_walked_back(network: Network, a: Tip, b: Tip, distance: Int) {
  require meet(network, a, b), distance >= 0
  decreases distance

  claim if after(network, a, b, distance) is some(end) {
    after(network, network.across(end.a), network.across(end.b), distance)
      == Pair { a: network.across(a), b: network.across(b) }
  }

  if distance > 0
      and after(network, a, b, distance) is some(end)
      and after(network, a, b, 1) is some(next) {
    can_be_walked_back(network, next.a, next.b, distance - 1)
    walks_add_up(network, network.across(end.a), network.across(end.b), distance - 1, 1)
    prove are_side_by_side(network, a, b)
    prove network.onward(a) == next.a and network.onward(b) == next.b
    is_joined_both_ways(network, b.opposite())
  }
}

// The rules look no further along a stretch than the network has edges. That misses nothing, since
// a longer walk has been round a ring, and only repeats itself.
pub proof fn limit_misses_nothing(
  network: Network,
  slots: [List<Int>],
  a: Tip,
  b: Tip,
  distance: Int,
) {
  require are_slots_for(network, slots), distance >= 1, cross_after(network, slots, a, b, distance)
  decreases distance

  claim cross_ahead(network, slots, a, b, network.edges.size)

  prove are_side_by_side(network, a, b)

  length = network.length(a.piece.route)
  if distance <= network.edges.size {
    is_seen_within_limit(network, slots, a, b, distance, network.edges.size)
  } else {
    // A route uses no edge twice, so it's no longer than the limit.
    pigeonhole_in_range(network.routes[a.piece.route].edges, edge => edge, 0, network.edges.size)
    walks_add_up(network, a, b, length, distance - length)
    counts_steps(network, a, b, length)
    prove after(network, a, b, length) is some(pair)
      and are_side_by_side(network, pair.a, pair.b)
      and pair.a == a
    prove after(network, a, b, length) == Pair { a, b }
    limit_misses_nothing(network, slots, a, b, distance - length)
  }
}

pub proof fn one_more_edge_changes_nothing(network: Network, slots: [List<Int>], a: Tip, b: Tip) {
  require are_slots_for(network, slots)

  spec limit = network.edges.size

  claim cross_ahead(network, slots, a, b, limit + 1) == cross_ahead(network, slots, a, b, limit)

  if next_crossing(network, slots, a, b, limit + 1) is some(distance) {
    limit_misses_nothing(network, slots, a, b, distance)
  }

  if next_crossing(network, slots, a, b, limit) is some(distance) {
    is_seen_within_limit(network, slots, a, b, distance, limit + 1)
  }
}

proof fn is_seen_within_limit(
  network: Network,
  slots: [List<Int>],
  a: Tip,
  b: Tip,
  distance: Int,
  limit: Int,
) {
  require are_slots_for(network, slots),
    1 <= distance <= limit,
    cross_after(network, slots, a, b, distance)
  decreases distance

  claim cross_ahead(network, slots, a, b, limit)

  if distance > 1 and network.onward(a) is some(next_a) and network.onward(b) is some(next_b) {
    is_seen_within_limit(network, slots, next_a, next_b, distance - 1, limit - 1)
  }
}

// A walk goes one step along a route for each edge, and around a ring it wraps.
proof fn counts_steps(network: Network, a: Tip, b: Tip, distance: Int) {
  require network.has(a.piece), 0 <= distance <= network.length(a.piece.route)
  decreases distance

  spec length = network.length(a.piece.route)
  spec step = if a.is_start { a.piece.index + distance } else { a.piece.index - distance }

  claim if after(network, a, b, distance) is some(pair) {
    pair.a.piece.index
      == if step < 0 { step + length } else if step >= length { step - length } else { step }
  }

  if distance > 0
      and are_side_by_side(network, a, b)
      and network.onward(a) is some(next_a)
      and network.onward(b) is some(next_b) {
    counts_steps(network, next_a, next_b, distance - 1)
  }
}

// Either of its tips stands for a route's pass through a node.
pub proof fn either_tip_will_do(network: Network, slots: [List<Int>], a: Tip, b: Tip) {
  require are_slots_for(network, slots), passes_through(network, a), passes_through(network, b)

  spec other_a = network.across(a)
  spec other_b = network.across(b)

  claim cross_at(network, slots, other_a, b) == cross_at(network, slots, a, b)
  claim cross_at(network, slots, a, other_b) == cross_at(network, slots, a, b)
  claim cross_at(network, slots, other_a, other_b) == cross_at(network, slots, a, b)
}

pub proof fn neighbors_are_other_routes(network: Network, a: Tip, b: Tip) {
  require are_side_by_side(network, a, b), a != b

  claim a.piece.route != b.piece.route
}

pub proof fn is_joined_both_ways(network: Network, tip: Tip) {
  require passes_through(network, tip)

  spec other = network.across(tip)

  claim network.has(other.piece) and network.joined(other) == tip
  claim network.node_of(other) == network.node_of(tip)
  claim network.edge_of(other.piece) != network.edge_of(tip.piece)
  claim network.rank_of(other) != network.rank_of(tip)
}

// The turn at a tip whose route passes through without forking.
pub spec fn turn_at(network: Network, tip: Tip) -> Leg {
  require passes_through(network, tip)

  network.join(tip, 0).turn
}

pub proof fn is_a_pass(network: Network, tip: Tip) {
  require passes_through(network, tip)

  claim 0 <= network.node_of(tip) < network.passes.size
  claim network.passes[network.node_of(tip)].has(turn_at(network, tip))
  claim tip == network.leaving(turn_at(network, tip))
    or tip == network.joined(network.leaving(turn_at(network, tip)))
}
