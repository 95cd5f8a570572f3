// Why no choice of orders has fewer crossings than are called unavoidable. In any other slots, each
// of those has a counterpart, and no two have the same one. For two simple routes it's on the same
// stretch, which has no other crossing. Otherwise it has the same rank in the same part. This is
// only for proofs.

import ../crossings {
  Crossing, are_verdicts_right, count_unavoidable, has_at_least, is_full_recount, is_lower_bound,
}
import ../network as networks { Leg, Network, Tip, passes_through }
import ../parts { parts_dont_overlap }
import ../rules {
  Meeting, always_cross, are_side_by_side, are_slots_for, cross_at, cross_elsewhere,
  cross_on_stretch, crossings_in_part, have_same_routes, in_one_part, is_ahead_of, is_crossing,
  is_needed, meet, never_cross_twice, part_of, rank_in_part, turns_cross, turns_meet,
}
import ../stretches { are_plain, simple_turns_pass_through }
import ./walks { after, cross_after, next_crossing, turn_at }

pub proof fn unavoidable_ones_are_a_lower_bound(
  network: Network,
  ours: [List<Int>],
  listed: [List<Crossing>],
) {
  require are_slots_for(network, ours), is_full_recount(network, ours, listed)
  require never_cross_twice(network, ours),
    every here in listed { are_verdicts_right(network, ours, here) }

  claim is_lower_bound(network, count_unavoidable(listed))

  forced = unavoidable_legs(listed)
  lists_each_once(network, ours, listed, listed.size)
  prove every slots: List<List<Int>> {
    if are_slots_for(network, slots) { has_at_least(network, slots, forced.size) }
  } by {
    has_as_many(network, ours, forced, slots)
  }
}

proof fn has_as_many(
  network: Network,
  ours: [List<Int>],
  forced: [(Leg, Leg)],
  slots: [List<Int>],
) {
  require are_slots_for(network, ours),
    are_slots_for(network, slots),
    forced.all_distinct(legs => legs)
  require every legs in forced { is_finished_crossing(network, ours, legs) }
  require every legs in forced { also_cross(network, ours, slots, legs) }

  claim has_at_least(network, slots, forced.size)

  prove every recount: List<List<Crossing>> {
    if is_full_recount(network, slots, recount) { recount.sum(here => here.size) >= forced.size }
  } by {
    recount_has_as_many(network, ours, forced, slots, recount)
  }
}

proof fn recount_has_as_many(
  network: Network,
  ours: [List<Int>],
  forced: [(Leg, Leg)],
  slots: [List<Int>],
  recount: [List<Crossing>],
) {
  require are_slots_for(network, ours),
    are_slots_for(network, slots),
    forced.all_distinct(legs => legs)
  require every legs in forced { is_finished_crossing(network, ours, legs) }
  require every legs in forced { also_cross(network, ours, slots, legs) }
  require is_full_recount(network, slots, recount)

  claim recount.sum(here => here.size) >= forced.size

  theirs = all_legs(recount)
  prove every legs in forced { theirs.has(counterpart(network, ours, slots, legs)) } by {
    has_a_counterpart(network, ours, slots, legs)
    found = counterpart(network, ours, slots, legs)
    networks.is_in_its_node(network, found.0)
    prove is_crossing(network, slots, network.node_of(network.leaving(found.0)), found.0, found.1)
  }

  prove every i in 0..forced.size {
    every j in 0..i {
      counterpart(network, ours, slots, forced[i]) != counterpart(network, ours, slots, forced[j])
    }
  } by {
    counterparts_differ(network, ours, slots, forced[i], forced[j])
  }

  pigeonhole(forced, legs => counterpart(network, ours, slots, legs), theirs)
}

spec fn all_legs(listed: [List<Crossing>]) -> List<(Leg, Leg)> {
  claim result.size == listed.sum(here => here.size)
  claim every here in listed {
    every each in here { result.has((each.first, each.second)) }
  }

  last = listed.last() else return []
  all_legs(listed[..listed.size - 1]) + last.map(each => (each.first, each.second))
}

spec fn unavoidable_legs(listed: [List<Crossing>]) -> List<(Leg, Leg)> {
  claim result.size == count_unavoidable(listed)

  last = listed.last() else return []
  unavoidable_legs(listed[..listed.size - 1]) + unavoidable_here(last)
}

spec fn unavoidable_here(here: [Crossing]) -> List<(Leg, Leg)> {
  claim result.size == here.count(each => each.is_unavoidable)
  claim every legs in result {
    any each in here { each.is_unavoidable and legs == (each.first, each.second) }
  }

  claim if here.all_distinct(each => (each.first, each.second)) {
    result.all_distinct(legs => legs)
  }

  last = here.last() else return []
  earlier = unavoidable_here(here[..here.size - 1])
  if last.is_unavoidable { earlier + [(last.first, last.second)] } else { earlier }
}

proof fn lists_each_once(
  network: Network,
  ours: [List<Int>],
  listed: [List<Crossing>],
  nodes: Int,
) {
  require are_slots_for(network, ours),
    is_full_recount(network, ours, listed),
    0 <= nodes <= listed.size
  require never_cross_twice(network, ours),
    every here in listed { are_verdicts_right(network, ours, here) }
  decreases nodes

  spec forced = unavoidable_legs(listed[..nodes])

  claim every legs in forced {
    is_called_unavoidable(network, ours, legs) and network.node_of(network.leaving(legs.0)) < nodes
  }

  claim forced.all_distinct(legs => legs)

  if nodes > 0 {
    lists_each_once(network, ours, listed, nodes - 1)
    here = listed[nodes - 1]
    prove here.all_distinct(each => (each.first, each.second))
    prove every each in here {
      if each.is_unavoidable {
        is_called_unavoidable(network, ours, (each.first, each.second))
      }
    } by {
      prove rules.is_clear(network, ours, nodes - 1)
      if network.are_simple(each.first, each.second) {
        simple_turns_pass_through(network, each.first, each.second)
      }
    }

    prove every legs in unavoidable_here(here) {
      is_called_unavoidable(network, ours, legs)
        and network.node_of(network.leaving(legs.0)) == nodes - 1
    }
  }
}

// What's known of any crossing in a finished layout.
spec fn is_finished_crossing(network: Network, ours: [List<Int>], legs: Meeting) -> Bool {
  opaque

  require are_slots_for(network, ours)

  turns_cross(network, ours, legs.0, legs.1)
    and (not network.are_simple(legs.0, legs.1) or is_alone(network, ours, legs))
}

// And of one that's called unavoidable.
spec fn is_called_unavoidable(network: Network, ours: [List<Int>], legs: Meeting) -> Bool {
  require are_slots_for(network, ours)

  is_finished_crossing(network, ours, legs)
    and turns_meet(network, legs.0, legs.1)
    and if network.are_simple(legs.0, legs.1) {
      always_cross(network, legs.0, legs.1)
    } else {
      is_needed(network, ours, legs)
    }
}

// What that says of some other slots.
spec fn also_cross(network: Network, ours: [List<Int>], slots: [List<Int>], legs: Meeting) -> Bool {
  require are_slots_for(network, ours), are_slots_for(network, slots)

  turns_meet(network, legs.0, legs.1)
    and if network.are_simple(legs.0, legs.1) {
      cross_on_stretch(network, slots, legs.0, legs.1)
    } else {
      crossings_in_part(network, slots, legs).size > rank_in_part(network, ours, legs)
    }
}

spec fn counterpart(
  network: Network,
  ours: [List<Int>],
  slots: [List<Int>],
  legs: Meeting,
) -> Meeting {
  opaque

  require are_slots_for(network, ours), are_slots_for(network, slots)

  if not turns_meet(network, legs.0, legs.1) { return legs }
  if network.are_simple(legs.0, legs.1) { return on_same_stretch(network, slots, legs) }
  crossings_in_part(network, slots, legs).get(rank_in_part(network, ours, legs)) else legs
}

proof fn has_a_counterpart(network: Network, ours: [List<Int>], slots: [List<Int>], legs: Meeting) {
  require are_slots_for(network, ours),
    are_slots_for(network, slots),
    is_finished_crossing(network, ours, legs)
  require also_cross(network, ours, slots, legs)

  spec found = counterpart(network, ours, slots, legs)

  claim turns_cross(network, slots, found.0, found.1) and have_same_routes(found, legs)
  claim if network.are_simple(legs.0, legs.1) {
    cross_on_stretch(network, slots, legs.0, legs.1)
      and found == on_same_stretch(network, slots, legs)
  } else {
    in_one_part(network, found, legs)
      and crossings_in_part(network, slots, legs).get(rank_in_part(network, ours, legs)) == found
  }

  if network.are_simple(legs.0, legs.1) { finds_a_crossing(network, ours, slots, legs) }
}

proof fn counterparts_differ(
  network: Network,
  ours: [List<Int>],
  slots: [List<Int>],
  one: Meeting,
  other: Meeting,
) {
  require are_slots_for(network, ours), are_slots_for(network, slots), one != other
  require is_finished_crossing(network, ours, one), is_finished_crossing(network, ours, other)
  require also_cross(network, ours, slots, one), also_cross(network, ours, slots, other)

  claim counterpart(network, ours, slots, one) != counterpart(network, ours, slots, other)

  has_a_counterpart(network, ours, slots, one)
  has_a_counterpart(network, ours, slots, other)
  found = counterpart(network, ours, slots, one)
  if found == counterpart(network, ours, slots, other) {
    if network.are_simple(one.0, one.1) {
      stretches_differ(network, ours, slots, one, other)
    } else {
      parts_dont_overlap(network, found, other, one)
      is_the_same_part(network, one, other)
      if is_ahead_of(network, one, other) {
        ranks_differ(network, ours, one, other)
      } else {
        ranks_differ(network, ours, other, one)
      }

      prove crossings_in_part(network, slots, one) == crossings_in_part(network, slots, other)
      prove crossings_in_part(network, slots, one).all_distinct(each => each)
    }
  }
}

proof fn is_the_same_part(network: Network, one: Meeting, other: Meeting) {
  require in_one_part(network, one, other)

  claim part_of(network, one) == part_of(network, other)

  filter_alike(network, rules.all_pairs(network), one, other)
}

proof fn filter_alike(network: Network, all: [Meeting], one: Meeting, other: Meeting) {
  require every each: Meeting {
    in_one_part(network, each, one) == in_one_part(network, each, other)
  }

  claim rules.those_in_part(network, all, one) == rules.those_in_part(network, all, other)
}

proof fn ranks_differ(network: Network, ours: [List<Int>], early: Meeting, late: Meeting) {
  require are_slots_for(network, ours), part_of(network, early) == part_of(network, late)
  require turns_cross(network, ours, early.0, early.1), is_ahead_of(network, early, late)

  claim rank_in_part(network, ours, early) < rank_in_part(network, ours, late)

  prove part_of(network, early).has(early)

  more_are_ahead(network, crossings_in_part(network, ours, early), early, late)
}

proof fn more_are_ahead(network: Network, all: [Meeting], early: Meeting, late: Meeting) {
  require is_ahead_of(network, early, late)
  decreases all.size

  claim all.count(each => is_ahead_of(network, each, early)) + Int(all.has(early))
    <= all.count(each => is_ahead_of(network, each, late))

  if all.size > 0 { more_are_ahead(network, all[..all.size - 1], early, late) }
}

// Whether two simple routes cross at these turns, and nowhere else on that stretch.
spec fn is_alone(network: Network, slots: [List<Int>], legs: (Leg, Leg)) -> Bool {
  require are_slots_for(network, slots)

  are_plain(network, legs.0, legs.1)
    and turns_cross(network, slots, legs.0, legs.1)
    and not cross_elsewhere(network, slots, legs.0, legs.1)
}

// Two routes set out from these tips, and share this many edges.
spec data Walk { a: Tip, b: Tip, distance: Int }

// Whether this is one of the two tips of a turn that's no part of a fork.
spec fn is_tip_of(network: Network, tip: Tip, leg: Leg) -> Bool {
  network.is_turn(leg)
    and network.joined(network.leaving(leg)) == network.arriving(leg)
    and network.joined(network.arriving(leg)) == network.leaving(leg)
    and (tip == network.leaving(leg) or tip == network.arriving(leg))
}

spec fn walks_to(network: Network, walk: Walk, from: (Leg, Leg), to: (Leg, Leg)) -> Bool {
  walk.distance >= 0
    and is_tip_of(network, walk.a, from.0)
    and is_tip_of(network, walk.b, from.1)
    and after(network, walk.a, walk.b, walk.distance) is some(end)
    and is_tip_of(network, end.a, to.0)
    and is_tip_of(network, end.b, to.1)
}

// The way to a crossing on the same stretch, if there is one.
spec fn walk_to_crossing(network: Network, slots: [List<Int>], legs: (Leg, Leg)) -> Walk {
  require are_slots_for(network, slots), are_plain(network, legs.0, legs.1)

  claim result.distance >= 0
    and is_tip_of(network, result.a, legs.0)
    and is_tip_of(network, result.b, legs.1)
  claim if cross_on_stretch(network, slots, legs.0, legs.1) {
    cross_after(network, slots, result.a, result.b, result.distance)
  }

  (a, b) = (network.leaving(legs.0), network.leaving(legs.1))
  proof walks.is_joined_both_ways(network, a)
  proof walks.is_joined_both_ways(network, b)
  (other_a, other_b) = (network.across(a), network.across(b))
  limit = network.edges.size
  if next_crossing(network, slots, a, b, limit) is some(distance) { return Walk { a, b, distance } }
  if next_crossing(network, slots, a, other_b, limit) is some(distance) {
    return Walk { a, b: other_b, distance }
  }

  if next_crossing(network, slots, other_a, b, limit) is some(distance) {
    return Walk { a: other_a, b, distance }
  }

  if next_crossing(network, slots, other_a, other_b, limit) is some(distance) {
    return Walk { a: other_a, b: other_b, distance }
  }

  Walk { a, b, distance: 0 }
}

spec fn on_same_stretch(network: Network, slots: [List<Int>], legs: (Leg, Leg)) -> (Leg, Leg) {
  opaque

  require are_slots_for(network, slots)

  if not are_plain(network, legs.0, legs.1) { return legs }
  walk = walk_to_crossing(network, slots, legs)
  end = after(network, walk.a, walk.b, walk.distance) else return legs
  (turn_at(network, end.a), turn_at(network, end.b))
}

proof fn finds_a_crossing(
  network: Network,
  ours: [List<Int>],
  slots: [List<Int>],
  legs: (Leg, Leg),
) {
  require are_slots_for(network, ours), is_alone(network, ours, legs)
  require are_slots_for(network, slots), cross_on_stretch(network, slots, legs.0, legs.1)

  spec found = on_same_stretch(network, slots, legs)

  claim walks_to(network, walk_to_crossing(network, slots, legs), legs, found)
  claim turns_cross(network, slots, found.0, found.1) and have_same_routes(found, legs)

  walk = walk_to_crossing(network, slots, legs)
  if after(network, walk.a, walk.b, walk.distance) is some(end) {
    is_tip_of_its_turn(network, end.a)
    tips_stand_for_legs(network, slots, walk.a, walk.b, legs)
    tips_stand_for_legs(network, slots, end.a, end.b, found)
    if walk.distance > 0 { walks.neighbors_are_other_routes(network, walk.a, walk.b) }
  }
}

proof fn is_tip_of_its_turn(network: Network, tip: Tip) {
  require passes_through(network, tip)

  claim is_tip_of(network, tip, turn_at(network, tip))

  walks.is_joined_both_ways(network, tip)
}

proof fn tips_stand_for_legs(
  network: Network,
  slots: [List<Int>],
  a: Tip,
  b: Tip,
  legs: (Leg, Leg),
) {
  require are_slots_for(network, slots),
    is_tip_of(network, a, legs.0),
    is_tip_of(network, b, legs.1)

  claim meet(network, a, b) == meet(network, network.leaving(legs.0), network.leaving(legs.1))
  claim cross_at(network, slots, a, b)
    == cross_at(network, slots, network.leaving(legs.0), network.leaving(legs.1))
  claim (turn_at(network, a), turn_at(network, b)) == legs
  claim passes_through(network, a) and is_tip_of(network, network.across(a), legs.0)
  claim passes_through(network, b) and is_tip_of(network, network.across(b), legs.1)

  walks.is_the_only_turn(network, legs.0, a, network.across(a))
  walks.is_the_only_turn(network, legs.1, b, network.across(b))
}

proof fn stretches_differ(
  network: Network,
  ours: [List<Int>],
  slots: [List<Int>],
  one: (Leg, Leg),
  other: (Leg, Leg),
) {
  require are_slots_for(network, ours), is_alone(network, ours, one), is_alone(network, ours, other)
  require are_slots_for(network, slots), one != other
  require cross_on_stretch(network, slots, one.0, one.1),
    cross_on_stretch(network, slots, other.0, other.1)

  claim on_same_stretch(network, slots, one) != on_same_stretch(network, slots, other)

  finds_a_crossing(network, ours, slots, one)
  finds_a_crossing(network, ours, slots, other)
  found = on_same_stretch(network, slots, one)
  (short, long) = (walk_to_crossing(network, slots, one), walk_to_crossing(network, slots, other))
  if found == on_same_stretch(network, slots, other) {
    if short.distance <= long.distance {
      one_stretch_has_one_crossing(network, ours, one, short, other, long, found)
    } else {
      one_stretch_has_one_crossing(network, ours, other, long, one, short, found)
    }
  }
}

// Two walks that end at the same tips came from the same side of it, or from opposite sides.
// Either way, there's a walk from one's start to the other's.
proof fn one_stretch_has_one_crossing(
  network: Network,
  slots: [List<Int>],
  near: (Leg, Leg),
  short: Walk,
  far: (Leg, Leg),
  long: Walk,
  to: (Leg, Leg),
) {
  require are_slots_for(network, slots),
    is_alone(network, slots, near),
    is_alone(network, slots, far)
  require walks_to(network, short, near, to),
    walks_to(network, long, far, to),
    short.distance <= long.distance

  claim near == far

  if after(network, short.a, short.b, short.distance) is some(end)
      and after(network, long.a, long.b, long.distance) is some(other_end) {
    tips_stand_for_legs(network, slots, short.a, short.b, near)
    tips_stand_for_legs(network, slots, long.a, long.b, far)
    tips_stand_for_legs(network, slots, end.a, end.b, to)
    tips_stand_for_legs(network, slots, other_end.a, other_end.b, to)
    walks.can_be_walked_back(network, short.a, short.b, short.distance)
    walks.can_be_walked_back(network, long.a, long.b, long.distance)
    (back_a, back_b) = (network.across(end.a), network.across(end.b))
    (near_a, near_b) = (network.across(short.a), network.across(short.b))
    if short.distance == 0 {
      leads_nowhere_else(network, slots, long, far, near)
    } else if end == other_end {
      walks.walks_add_up(network, back_a, back_b, short.distance, long.distance - short.distance)
      leads_nowhere_else(
        network,
        slots,
        Walk { a: near_a, b: near_b, distance: long.distance - short.distance },
        near,
        far,
      )
    } else {
      walks.is_joined_both_ways(network, network.leaving(to.0))
      walks.is_joined_both_ways(network, network.leaving(to.1))
      prove are_side_by_side(network, back_a, back_b)
      prove are_side_by_side(network, network.across(other_end.a), network.across(other_end.b))
      prove other_end.a == back_a and other_end.b == back_b
      walks.walks_add_up(network, long.a, long.b, long.distance, short.distance)
      leads_nowhere_else(
        network,
        slots,
        Walk { ..long, distance: long.distance + short.distance },
        far,
        near,
      )
    }
  }
}

proof fn leads_nowhere_else(
  network: Network,
  slots: [List<Int>],
  walk: Walk,
  from: (Leg, Leg),
  to: (Leg, Leg),
) {
  require are_slots_for(network, slots),
    is_alone(network, slots, from),
    is_alone(network, slots, to)
  require walks_to(network, walk, from, to)

  claim from == to

  if after(network, walk.a, walk.b, walk.distance) is some(end) {
    tips_stand_for_legs(network, slots, walk.a, walk.b, from)
    tips_stand_for_legs(network, slots, end.a, end.b, to)
    if walk.distance > 0 {
      walks.limit_misses_nothing(network, slots, walk.a, walk.b, walk.distance)
    }
  }
}
