// Why no choice of orders has fewer crossings than are called unavoidable. In any other slots, each
// of those has a counterpart on its own stretch. No two have the same one, since no two are on the
// same stretch. This is only for proofs.

import ../crossings {
  Crossing, are_verdicts_right, count_unavoidable, has_at_least, is_full_recount, is_lower_bound,
}
import ../network { Leg, Network, Tip, passes_through }
import ../rules {
  are_side_by_side, are_slots_for, cross_at, cross_elsewhere, cross_on_stretch, is_crossing, meet,
  never_cross_twice,
}
import ./walks { after, cross_after, next_crossing, turn_at }

pub proof fn unavoidable_ones_are_a_lower_bound(
  network: Network,
  ours: [List<Int>],
  listed: [List<Crossing>],
) {
  require are_slots_for(network, ours), is_full_recount(network, ours, listed)
  require never_cross_twice(network, ours),
    every here in listed { are_verdicts_right(network, here) }

  claim is_lower_bound(network, count_unavoidable(listed))

  forced = unavoidable_legs(listed)
  lists_each_once(network, ours, listed, listed.size)
  prove every slots: List<List<Int>> {
    if are_slots_for(network, slots) { has_at_least(network, slots, forced.size) }
  } by {
    prove every legs in forced { cross_on_stretch(network, slots, legs.0, legs.1) }
    has_as_many(network, ours, forced, slots)
  }
}

proof fn has_as_many(
  network: Network,
  ours: [List<Int>],
  forced: [(Leg, Leg)],
  slots: [List<Int>],
) {
  require are_slots_for(network, ours),
    are_slots_for(network, slots),
    forced.all_distinct(legs => legs)
  require every legs in forced { is_alone(network, ours, legs) }
  require every legs in forced { cross_on_stretch(network, slots, legs.0, legs.1) }

  claim has_at_least(network, slots, forced.size)

  prove every recount: List<List<Crossing>> {
    if is_full_recount(network, slots, recount) { recount.sum(here => here.size) >= forced.size }
  } by {
    recount_has_as_many(network, ours, forced, slots, recount)
  }
}

proof fn recount_has_as_many(
  network: Network,
  ours: [List<Int>],
  forced: [(Leg, Leg)],
  slots: [List<Int>],
  recount: [List<Crossing>],
) {
  require are_slots_for(network, ours),
    are_slots_for(network, slots),
    forced.all_distinct(legs => legs)
  require every legs in forced { is_alone(network, ours, legs) }
  require every legs in forced { cross_on_stretch(network, slots, legs.0, legs.1) }
  require is_full_recount(network, slots, recount)

  claim recount.sum(here => here.size) >= forced.size

  theirs = all_legs(recount)
  prove every legs in forced { theirs.has(counterpart(network, slots, legs)) } by {
    finds_a_crossing(network, ours, slots, legs)
  }

  prove every i in 0..forced.size {
    every j in 0..i {
      counterpart(network, slots, forced[i]) != counterpart(network, slots, forced[j])
    }
  } by {
    counterparts_differ(network, ours, slots, forced[i], forced[j])
  }

  pigeonhole(forced, legs => counterpart(network, slots, legs), theirs)
}

spec fn all_legs(listed: [List<Crossing>]) -> List<(Leg, Leg)> {
  claim result.size == listed.sum(here => here.size)
  claim every here in listed {
    every each in here { result.has((each.first, each.second)) }
  }

  last = listed.last() else return []
  all_legs(listed[..listed.size - 1]) + last.map(each => (each.first, each.second))
}

spec fn unavoidable_legs(listed: [List<Crossing>]) -> List<(Leg, Leg)> {
  claim result.size == count_unavoidable(listed)

  last = listed.last() else return []
  unavoidable_legs(listed[..listed.size - 1]) + unavoidable_here(last)
}

spec fn unavoidable_here(here: [Crossing]) -> List<(Leg, Leg)> {
  claim result.size == here.count(each => each.is_unavoidable)
  claim every legs in result {
    any each in here { each.is_unavoidable and legs == (each.first, each.second) }
  }

  claim if here.all_distinct(each => (each.first, each.second)) {
    result.all_distinct(legs => legs)
  }

  last = here.last() else return []
  earlier = unavoidable_here(here[..here.size - 1])
  if last.is_unavoidable { earlier + [(last.first, last.second)] } else { earlier }
}

proof fn lists_each_once(
  network: Network,
  ours: [List<Int>],
  listed: [List<Crossing>],
  nodes: Int,
) {
  require are_slots_for(network, ours),
    is_full_recount(network, ours, listed),
    0 <= nodes <= listed.size
  require never_cross_twice(network, ours),
    every here in listed { are_verdicts_right(network, here) }
  decreases nodes

  spec forced = unavoidable_legs(listed[..nodes])

  claim every legs in forced {
    is_alone(network, ours, legs)
      and rules.always_cross(network, legs.0, legs.1)
      and network.node_of(network.leaving(legs.0)) < nodes
  }

  claim forced.all_distinct(legs => legs)

  if nodes > 0 {
    lists_each_once(network, ours, listed, nodes - 1)
    here = listed[nodes - 1]
    prove here.all_distinct(each => (each.first, each.second))
    prove every legs in unavoidable_here(here) {
      is_crossing(network, ours, nodes - 1, legs.0, legs.1)
        and rules.always_cross(network, legs.0, legs.1)
    }

    prove every legs in unavoidable_here(here) {
      is_alone(network, ours, legs) and network.node_of(network.leaving(legs.0)) == nodes - 1
    }
  }
}

// Whether two routes cross where they leave a node by these legs, and nowhere else on that stretch.
spec fn is_alone(network: Network, slots: [List<Int>], legs: (Leg, Leg)) -> Bool {
  require are_slots_for(network, slots)

  meet(network, network.leaving(legs.0), network.leaving(legs.1))
    and is_crossing(network, slots, network.node_of(network.leaving(legs.0)), legs.0, legs.1)
    and not cross_elsewhere(network, slots, legs.0, legs.1)
}

// Two routes set out from these tips, and share this many edges.
spec data Walk { a: Tip, b: Tip, distance: Int }

// Whether this is one of the two tips of the pass that leaves by a leg.
spec fn is_tip_of(network: Network, tip: Tip, leg: Leg) -> Bool {
  passes_through(network, network.leaving(leg))
    and (tip == network.leaving(leg) or tip == network.joined(network.leaving(leg)))
}

spec fn leads(network: Network, walk: Walk, from: (Leg, Leg), to: (Leg, Leg)) -> Bool {
  walk.distance >= 0
    and is_tip_of(network, walk.a, from.0)
    and is_tip_of(network, walk.b, from.1)
    and after(network, walk.a, walk.b, walk.distance) is some(end)
    and is_tip_of(network, end.a, to.0)
    and is_tip_of(network, end.b, to.1)
}

// The way to a crossing on the same stretch, if there is one.
spec fn walk_to_crossing(network: Network, slots: [List<Int>], legs: (Leg, Leg)) -> Walk {
  require are_slots_for(network, slots),
    meet(network, network.leaving(legs.0), network.leaving(legs.1))

  claim result.distance >= 0
    and is_tip_of(network, result.a, legs.0)
    and is_tip_of(network, result.b, legs.1)
  claim if cross_on_stretch(network, slots, legs.0, legs.1) {
    cross_after(network, slots, result.a, result.b, result.distance)
  }

  (a, b) = (network.leaving(legs.0), network.leaving(legs.1))
  (other_a, other_b) = (network.across(a), network.across(b))
  limit = network.edges.size
  if next_crossing(network, slots, a, b, limit) is some(distance) { return Walk { a, b, distance } }
  if next_crossing(network, slots, a, other_b, limit) is some(distance) {
    return Walk { a, b: other_b, distance }
  }

  if next_crossing(network, slots, other_a, b, limit) is some(distance) {
    return Walk { a: other_a, b, distance }
  }

  if next_crossing(network, slots, other_a, other_b, limit) is some(distance) {
    return Walk { a: other_a, b: other_b, distance }
  }

  Walk { a, b, distance: 0 }
}

spec fn counterpart(network: Network, slots: [List<Int>], legs: (Leg, Leg)) -> (Leg, Leg) {
  opaque

  require are_slots_for(network, slots)

  if not meet(network, network.leaving(legs.0), network.leaving(legs.1)) { return legs }
  walk = walk_to_crossing(network, slots, legs)
  end = after(network, walk.a, walk.b, walk.distance) else return legs
  (turn_at(network, end.a), turn_at(network, end.b))
}

proof fn finds_a_crossing(
  network: Network,
  ours: [List<Int>],
  slots: [List<Int>],
  legs: (Leg, Leg),
) {
  require are_slots_for(network, ours), is_alone(network, ours, legs)
  require are_slots_for(network, slots), cross_on_stretch(network, slots, legs.0, legs.1)

  spec found = counterpart(network, slots, legs)

  claim leads(network, walk_to_crossing(network, slots, legs), legs, found)
  claim 0 <= network.node_of(network.leaving(found.0)) < network.clockwise.size
  claim is_crossing(network, slots, network.node_of(network.leaving(found.0)), found.0, found.1)

  walk = walk_to_crossing(network, slots, legs)
  if after(network, walk.a, walk.b, walk.distance) is some(end) {
    prove meet(network, end.a, end.b)
    prove found == (turn_at(network, end.a), turn_at(network, end.b))

    walks.is_joined_both_ways(network, end.a)
    tips_stand_for_legs(network, slots, end.a, end.b, found)
    if walk.distance > 0 { walks.neighbors_are_other_routes(network, walk.a, walk.b) }
  }
}

proof fn tips_stand_for_legs(
  network: Network,
  slots: [List<Int>],
  a: Tip,
  b: Tip,
  legs: (Leg, Leg),
) {
  require are_slots_for(network, slots),
    is_tip_of(network, a, legs.0),
    is_tip_of(network, b, legs.1)

  claim meet(network, a, b) == meet(network, network.leaving(legs.0), network.leaving(legs.1))
  claim cross_at(network, slots, a, b)
    == cross_at(network, slots, network.leaving(legs.0), network.leaving(legs.1))
  claim (turn_at(network, a), turn_at(network, b)) == legs
  claim passes_through(network, a) and is_tip_of(network, network.across(a), legs.0)
  claim passes_through(network, b) and is_tip_of(network, network.across(b), legs.1)
}

proof fn counterparts_differ(
  network: Network,
  ours: [List<Int>],
  slots: [List<Int>],
  one: (Leg, Leg),
  other: (Leg, Leg),
) {
  require are_slots_for(network, ours), is_alone(network, ours, one), is_alone(network, ours, other)
  require are_slots_for(network, slots), one != other
  require cross_on_stretch(network, slots, one.0, one.1),
    cross_on_stretch(network, slots, other.0, other.1)

  claim counterpart(network, slots, one) != counterpart(network, slots, other)

  finds_a_crossing(network, ours, slots, one)
  finds_a_crossing(network, ours, slots, other)
  found = counterpart(network, slots, one)
  (short, long) = (walk_to_crossing(network, slots, one), walk_to_crossing(network, slots, other))
  if found == counterpart(network, slots, other) {
    if short.distance <= long.distance {
      one_stretch_has_one_crossing(network, ours, one, short, other, long, found)
    } else {
      one_stretch_has_one_crossing(network, ours, other, long, one, short, found)
    }
  }
}

// Two walks that end at the same place came from the same side of it, or from opposite sides.
// Either way, there's a walk from one's start to the other's.
proof fn one_stretch_has_one_crossing(
  network: Network,
  slots: [List<Int>],
  near: (Leg, Leg),
  short: Walk,
  far: (Leg, Leg),
  long: Walk,
  to: (Leg, Leg),
) {
  require are_slots_for(network, slots),
    is_alone(network, slots, near),
    is_alone(network, slots, far)
  require leads(network, short, near, to),
    leads(network, long, far, to),
    short.distance <= long.distance

  claim near == far

  if after(network, short.a, short.b, short.distance) is some(end)
      and after(network, long.a, long.b, long.distance) is some(other_end) {
    tips_stand_for_legs(network, slots, short.a, short.b, near)
    tips_stand_for_legs(network, slots, long.a, long.b, far)
    tips_stand_for_legs(network, slots, end.a, end.b, to)
    tips_stand_for_legs(network, slots, other_end.a, other_end.b, to)
    walks.can_be_walked_back(network, short.a, short.b, short.distance)
    walks.can_be_walked_back(network, long.a, long.b, long.distance)
    (back_a, back_b) = (network.across(end.a), network.across(end.b))
    (near_a, near_b) = (network.across(short.a), network.across(short.b))
    if short.distance == 0 {
      leads_nowhere_else(network, slots, long, far, near)
    } else if end == other_end {
      walks.walks_add_up(network, back_a, back_b, short.distance, long.distance - short.distance)
      leads_nowhere_else(
        network,
        slots,
        Walk { a: near_a, b: near_b, distance: long.distance - short.distance },
        near,
        far,
      )
    } else {
      walks.is_joined_both_ways(network, network.leaving(to.0))
      walks.is_joined_both_ways(network, network.leaving(to.1))
      prove are_side_by_side(network, back_a, back_b)
      prove are_side_by_side(network, network.across(other_end.a), network.across(other_end.b))
      prove other_end.a == back_a and other_end.b == back_b
      walks.walks_add_up(network, long.a, long.b, long.distance, short.distance)
      leads_nowhere_else(
        network,
        slots,
        Walk { ..long, distance: long.distance + short.distance },
        far,
        near,
      )
    }
  }
}

proof fn leads_nowhere_else(
  network: Network,
  slots: [List<Int>],
  walk: Walk,
  from: (Leg, Leg),
  to: (Leg, Leg),
) {
  require are_slots_for(network, slots),
    is_alone(network, slots, from),
    is_alone(network, slots, to)
  require leads(network, walk, from, to)

  claim from == to

  if after(network, walk.a, walk.b, walk.distance) is some(end) {
    tips_stand_for_legs(network, slots, walk.a, walk.b, from)
    tips_stand_for_legs(network, slots, end.a, end.b, to)
    if walk.distance > 0 {
      walks.limit_misses_nothing(network, slots, walk.a, walk.b, walk.distance)
    }
  }
}
