// Chooses lanes for a route whose branches may close loops. A piece that closes one has several
// places in the route's tree, and they have to agree on its slot.

import ./course { Course, Limb, are_pins_for, fits, is_tree, lane_count }
import ./outline { Place }

// With no loop, this is the cheapest course. Otherwise trying every slot for each such piece would
// take too long. So it tries those that their first places would take if they were free to differ,
// then those of their last places, and then the present ones, so it never does worse than those.
internal fn cheapest(places: [Place], limbs: [Limb], present: [Int]) -> Course {
  proved require is_tree(limbs), are_places_for(places, limbs), fits(present, limbs)
  claim fits(result.lanes, limbs)

  free = course.cheapest(limbs, List<Int?>.filled(places.size, none))
  repeats = List.filled_by(places.size, at => at).filter(at => places[at].original != at)
  if repeats.is_empty() { return free }

  var by_last = copy free.lanes
  for at in repeats {
    by_last[places[at].original] = translated(places, limbs, at, free.lanes[at])
  }

  var best = cheapest_like(places, limbs, free.lanes)
  for other in [cheapest_like(places, limbs, by_last), cheapest_like(places, limbs, present)] {
    if other.cost < best.cost { best = other }
  }

  best
}

// Holds each piece that has several places in the slot that these lanes give its first.
fn cheapest_like(places: [Place], limbs: [Limb], lanes: [Int]) -> Course {
  proved require is_tree(limbs), are_places_for(places, limbs), fits(lanes, limbs)
  claim fits(result.lanes, limbs)

  var pins = List<Int?>.filled(places.size, none)
  for at, place in places {
    if place.original == at { continue }
    pins[place.original] = lanes[place.original]
    pins[at] = translated(places, limbs, at, lanes[place.original])
  }

  course.cheapest(limbs, pins)
}

// Turns a lane at a place into the same slot's lane at its original, or back. A loop may bring a
// route back to a piece from its other end, where left and right are the other way round.
fn translated(places: [Place], limbs: [Limb], at: Int, lane: Int) -> Int {
  proved require is_tree(limbs), are_places_for(places, limbs), 0 <= at < places.size
  proved require 0 <= lane < lane_count(limbs, at)
  claim 0 <= result < lane_count(limbs, at)

  place = places[at]
  if place.tip == places[place.original].tip { lane } else { lane_count(limbs, at) - 1 - lane }
}

internal spec fn are_places_for(places: [Place], limbs: [Limb]) -> Bool {
  require limbs.size > 0

  places.size == limbs.size + 1 and every at, place in places {
    0 <= place.original <= at and lane_count(limbs, place.original) == lane_count(limbs, at)
  }
}
