// Facts about following two routes along a stretch that they share. These are only for proofs.

import ../line
import ../network as networks { Leg, Network, Tip, passes_through }
import ../rules {
  are_side_by_side, are_slots_for, cross_ahead, cross_at, meet, turns_cross, turns_meet,
}
import ../stretches { Pair }

// Where two routes set out from after sharing this many edges, if they do and both go on.
pub spec fn after(network: Network, a: Tip, b: Tip, distance: Int) -> Pair? {
  decreases distance

  claim if result is some(pair) { is_same_route(pair.a, a) and is_same_route(pair.b, b) }
  claim if meet(network, a, b) and result is some(pair) { meet(network, pair.a, pair.b) }

  if distance <= 0 { return Pair { a, b } }
  if not are_side_by_side(network, a, b) { return none }
  next_a = network.onward(a) else return none
  next_b = network.onward(b) else return none
  proof if a != b { meet_again(network, a, b) }
  after(network, next_a, next_b, distance - 1)
}

pub proof fn meet_again(network: Network, a: Tip, b: Tip) {
  require are_side_by_side(network, a, b), a != b

  claim if network.onward(a) is some(next_a) and network.onward(b) is some(next_b) {
    meet(network, next_a, next_b) and meet(network, a.opposite(), b.opposite())
  }

  if network.onward(a) is not none and network.onward(b) is not none {
    is_joined_both_ways(network, a.opposite())
    is_joined_both_ways(network, b.opposite())
  }
}

pub spec fn is_same_route(a: Tip, b: Tip) -> Bool { a.piece.route == b.piece.route }

// How many edges two routes share before they next cross, if that's within `limit`.
pub spec fn next_crossing(
  network: Network,
  slots: [List<Int>],
  a: Tip,
  b: Tip,
  limit: Int,
) -> Int? {
  require are_slots_for(network, slots)
  decreases limit

  claim (result is not none) == cross_ahead(network, slots, a, b, limit)
  claim if result is some(distance) {
    1 <= distance <= limit and cross_after(network, slots, a, b, distance)
  }

  if limit <= 0 or not are_side_by_side(network, a, b) { return none }
  next_a = network.onward(a) else return none
  next_b = network.onward(b) else return none
  if cross_at(network, slots, next_a, next_b) { return 1 }
  plus(next_crossing(network, slots, next_a, next_b, limit - 1), 1)
}

pub spec fn plus(distance: Int?, more: Int) -> Int? {
  if distance is some(edges) { edges + more } else { none }
}

pub spec fn cross_after(
  network: Network,
  slots: [List<Int>],
  a: Tip,
  b: Tip,
  distance: Int,
) -> Bool {
  require are_slots_for(network, slots)

  after(network, a, b, distance) is some(pair) and cross_at(network, slots, pair.a, pair.b)
}

pub proof fn walks_add_up(network: Network, a: Tip, b: Tip, first: Int, second: Int) {
  require first >= 0, second >= 0
  decreases first

  claim after(network, a, b, first + second)
    == if after(network, a, b, first) is some(pair) {
      after(network, pair.a, pair.b, second)
    } else {
      none
    }

  if first > 0
      and are_side_by_side(network, a, b)
      and network.onward(a) is some(next_a)
      and network.onward(b) is some(next_b) {
    walks_add_up(network, next_a, next_b, first - 1, second)
  }
}

pub proof fn can_be_walked_back(network: Network, a: Tip, b: Tip, distance: Int) {
  require meet(network, a, b), distance >= 0
  decreases distance

  claim if after(network, a, b, distance) is some(end) {
    after(network, network.across(end.a), network.across(end.b), distance)
      == Pair { a: network.across(a), b: network.across(b) }
  }

  if distance > 0
      and after(network, a, b, distance) is some(end)
      and after(network, a, b, 1) is some(next) {
    can_be_walked_back(network, next.a, next.b, distance - 1)
    walks_add_up(network, network.across(end.a), network.across(end.b), distance - 1, 1)
    prove are_side_by_side(network, a, b)
    prove network.onward(a) == next.a and network.onward(b) == next.b
    is_joined_both_ways(network, a.opposite())
    is_joined_both_ways(network, b.opposite())
  }
}

// The rules look no further along a stretch than the network has edges. That misses nothing, since
// a longer walk has been round a ring, and only repeats itself.
pub proof fn limit_misses_nothing(
  network: Network,
  slots: [List<Int>],
  a: Tip,
  b: Tip,
  distance: Int,
) {
  require are_slots_for(network, slots), distance >= 1, cross_after(network, slots, a, b, distance)
  decreases distance

  claim cross_ahead(network, slots, a, b, network.edges.size)

  if distance <= network.edges.size {
    is_seen_within_limit(network, slots, a, b, distance, network.edges.size)
  } else {
    limit_misses_nothing(network, slots, a, b, shortcut(network, a, b, distance))
  }
}

// A shorter walk that ends at the same tips.
pub spec fn shortcut(network: Network, a: Tip, b: Tip, distance: Int) -> Int {
  opaque

  require distance > network.edges.size, after(network, a, b, distance) is not none

  claim 1 <= result < distance and after(network, a, b, result) == after(network, a, b, distance)

  limit = network.edges.size
  edges = range_list(0, limit + 1).map(passed => edge_after(network, a, b, passed))
  prove every passed in 0..=limit { 0 <= edges[passed] < limit } by {
    stays_side_by_side(network, a, b, passed, distance)
  }

  proof if edges.all_distinct(edge => edge) { pigeonhole_in_range(edges, edge => edge, 0, limit) }
  first_visits = edges.map(edge => edges.find(edge) else 0)
  again = range_list(0, limit + 1).find_where(at => first_visits[at] < at) else 0
  proof ring_can_be_left_out(network, a, b, first_visits[again], again, distance)
  distance - (again - first_visits[again])
}

spec fn edge_after(network: Network, a: Tip, b: Tip, distance: Int) -> Int {
  opaque

  pair = after(network, a, b, distance) else return -1
  if network.has(pair.a.piece) { network.edge_of(pair.a.piece) } else { -1 }
}

proof fn stays_side_by_side(network: Network, a: Tip, b: Tip, passed: Int, distance: Int) {
  require 0 <= passed < distance, after(network, a, b, distance) is not none

  claim after(network, a, b, passed) is some(pair)
    and are_side_by_side(network, pair.a, pair.b)
    and edge_after(network, a, b, passed) == network.edge_of(pair.a.piece)
  claim 0 <= edge_after(network, a, b, passed) < network.edges.size
}

// A walk that comes to one edge twice ends at the same tips without the edges in between.
proof fn ring_can_be_left_out(
  network: Network,
  a: Tip,
  b: Tip,
  first: Int,
  again: Int,
  distance: Int,
) {
  require 0 <= first < again < distance, after(network, a, b, distance) is not none
  require edge_after(network, a, b, first) == edge_after(network, a, b, again)

  claim after(network, a, b, distance - (again - first)) == after(network, a, b, distance)

  stays_side_by_side(network, a, b, again, distance)
  if after(network, a, b, first) is some(one) and after(network, a, b, again) is some(other) {
    walks_add_up(network, a, b, first, again - first)
    never_turns_back(network, one.a, one.b, again - first)
    networks.has_one_piece_on_an_edge(network, one.a.piece, other.a.piece)
    networks.has_one_piece_on_an_edge(network, one.b.piece, other.b.piece)
    prove one == other
    walks_add_up(network, a, b, first, distance - again)
    walks_add_up(network, a, b, again, distance - again)
  }
}

// Without a fork, a route can't come back along a piece from its other end. The walk would be the
// same backward, so in its middle the route would turn round on the spot.
pub proof fn never_turns_back(network: Network, a: Tip, b: Tip, distance: Int) {
  require distance >= 0
  decreases distance

  claim if after(network, a, b, distance) is some(end) { end.a != a.opposite() }

  if distance >= 2
      and after(network, a, b, distance) is some(end)
      and after(network, a, b, 1) is some(next) {
    walks_add_up(network, next.a, next.b, distance - 2, 1)
    never_turns_back(network, next.a, next.b, distance - 2)
    if after(network, next.a, next.b, distance - 2) is some(last) {
      is_joined_both_ways(network, last.a.opposite())
    }
  }
}

pub proof fn one_more_edge_changes_nothing(network: Network, slots: [List<Int>], a: Tip, b: Tip) {
  require are_slots_for(network, slots)

  spec limit = network.edges.size

  claim cross_ahead(network, slots, a, b, limit + 1) == cross_ahead(network, slots, a, b, limit)

  if next_crossing(network, slots, a, b, limit + 1) is some(distance) {
    limit_misses_nothing(network, slots, a, b, distance)
  }

  if next_crossing(network, slots, a, b, limit) is some(distance) {
    is_seen_within_limit(network, slots, a, b, distance, limit + 1)
  }
}

proof fn is_seen_within_limit(
  network: Network,
  slots: [List<Int>],
  a: Tip,
  b: Tip,
  distance: Int,
  limit: Int,
) {
  require are_slots_for(network, slots),
    1 <= distance <= limit,
    cross_after(network, slots, a, b, distance)
  decreases distance

  claim cross_ahead(network, slots, a, b, limit)

  if distance > 1 and network.onward(a) is some(next_a) and network.onward(b) is some(next_b) {
    is_seen_within_limit(network, slots, next_a, next_b, distance - 1, limit - 1)
  }
}

pub proof fn crossing_is_mutual(network: Network, slots: [List<Int>], a: Tip, b: Tip, limit: Int) {
  require are_slots_for(network, slots)
  decreases limit

  claim cross_at(network, slots, a, b) == cross_at(network, slots, b, a)
  claim cross_ahead(network, slots, a, b, limit) == cross_ahead(network, slots, b, a, limit)

  if limit > 0
      and are_side_by_side(network, a, b)
      and network.onward(a) is some(next_a)
      and network.onward(b) is some(next_b) {
    crossing_is_mutual(network, slots, next_a, next_b, limit - 1)
  }
}

// Either of its tips stands for a route's turn in a node.
pub proof fn either_tip_will_do(network: Network, slots: [List<Int>], a: Tip, b: Tip) {
  require are_slots_for(network, slots), passes_through(network, a), passes_through(network, b)

  spec other_a = network.across(a)
  spec other_b = network.across(b)

  claim cross_at(network, slots, other_a, b) == cross_at(network, slots, a, b)
  claim cross_at(network, slots, a, other_b) == cross_at(network, slots, a, b)
  claim cross_at(network, slots, other_a, other_b) == cross_at(network, slots, a, b)

  is_joined_both_ways(network, a)
  is_joined_both_ways(network, b)
}

pub proof fn neighbors_are_other_routes(network: Network, a: Tip, b: Tip) {
  require are_side_by_side(network, a, b), a != b

  claim a.piece.route != b.piece.route
}

pub proof fn is_joined_both_ways(network: Network, tip: Tip) {
  require passes_through(network, tip)

  spec other = network.across(tip)

  claim network.has(other.piece) and network.joined(other) == tip
  claim network.node_of(other) == network.node_of(tip)
  claim network.edge_of(other.piece) != network.edge_of(tip.piece)
  claim network.rank_of(other) != network.rank_of(tip)

  line.is_joined_by_its_only_turn(network.lines[tip.piece.route], tip)
}

// The turn at a tip whose route passes through without forking.
pub spec fn turn_at(network: Network, tip: Tip) -> Leg {
  opaque

  require passes_through(network, tip)

  claim network.goes_between(result, tip, network.across(tip)) and result.route == tip.piece.route

  proof line.is_joined_by_its_only_turn(network.lines[tip.piece.route], tip)
  proof networks.join_is_a_turn(network, tip, 0)

  network.join(tip, 0).turn
}

// No other turn has that tip.
pub proof fn is_the_only_turn(network: Network, turn: Leg, tip: Tip, other: Tip) {
  require network.goes_between(turn, tip, other)

  claim if passes_through(network, tip) {
    turn_at(network, tip) == turn and network.across(tip) == other
  }

  networks.passes_through_unless_it_forks(network, turn, tip, other)
}

// The rules for a turn and for a tip that stands for it agree.
pub proof fn tips_cross_as_their_turns(
  network: Network,
  slots: [List<Int>],
  first: Leg,
  second: Leg,
) {
  require are_slots_for(network, slots), turns_meet(network, first, second)

  spec (a, b) = (network.leaving(first), network.leaving(second))

  claim if passes_through(network, a) and passes_through(network, b) {
    meet(network, a, b)
      and network.across(a) == network.arriving(first)
      and network.across(b) == network.arriving(second)
      and cross_at(network, slots, a, b) == turns_cross(network, slots, first, second)
  }

  is_the_only_turn(network, first, a, network.arriving(first))
  is_the_only_turn(network, second, b, network.arriving(second))
  is_the_only_turn(network, first, network.arriving(first), a)
}
