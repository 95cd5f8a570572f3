// Finds the cheapest lanes for a route's pieces, when its junctions join them in a tree. A route
// without branches is a chain, and a loop is cut open by giving one of its pieces two places.

import ./bounds { most_cost, most_per_junction, most_places }
import ./junction { Junction }

// The tree's root is at place 0. Limb i leads from place i + 1 into `parent`, which is an earlier
// one.
internal data Limb { parent: Int, junction: Junction }

// A lane for each place, and the sum of the junctions' costs.
internal data Course { lanes: List<Int>, cost: i128 }

// What each of the root's lanes costs at best, and for each limb and each of its parent's lanes,
// the lane that the cheapest way comes from.
data Search { costs: List<i128>, sources: List<List<Int>> }

internal fn cost(limbs: [Limb], lanes: [Int]) -> i128 {
  proved require is_tree(limbs), fits(lanes, limbs)

  var sum: i128 = 0
  for at, limb in limbs {
    invariant -at * most_per_junction <= sum <= at * most_per_junction

    sum += limb.junction.cost(lanes[at + 1], lanes[limb.parent])
  }

  sum
}

// A place that has a pin has to be in that lane, and the others may be in any.
internal fn cheapest(limbs: [Limb], pins: [Int?]) -> Course {
  proved require is_tree(limbs), are_pins_for(pins, limbs)
  claim fits(result.lanes, limbs)

  found = search(limbs, pins)
  trace_back(limbs, found, pins[0] else (found.costs.find_min_by(cost => cost) else never))
}

// The last place has to be in the same lane as the root.
internal fn cheapest_circuit(limbs: [Limb]) -> Course {
  proved require is_tree(limbs), lane_count(limbs, limbs.size) == lane_count(limbs, 0)
  claim fits(result.lanes, limbs)

  // A circuit costs at least as much as the cheapest way into its lane from anywhere, so most lanes
  // needn't be tried.
  bounds = search(limbs, List<Int?>.filled(limbs.size + 1, none)).costs
  lanes = List.filled_by(bounds.size, lane => lane).sorted_by(lane => bounds[lane])
  var best = circuit(limbs, lanes[0])
  for lane in lanes[1..] {
    if bounds[lane] >= best.cost { break }
    other = circuit(limbs, lane)
    if other.cost < best.cost { best = other }
  }

  best
}

fn circuit(limbs: [Limb], lane: Int) -> Course {
  proved require is_tree(limbs),
    0 <= lane < lane_count(limbs, 0),
    lane < lane_count(limbs, limbs.size)
  claim fits(result.lanes, limbs)

  var pins = List<Int?>.filled(limbs.size + 1, none)
  pins[0] = lane
  pins[limbs.size] = lane
  cheapest(limbs, pins)
}

// Works inward from the leaves.
fn search(limbs: [Limb], pins: [Int?]) -> Search {
  proved require is_tree(limbs), are_pins_for(pins, limbs)
  claim result.costs.size == lane_count(limbs, 0) and are_sources_for(result.sources, limbs, 0)

  // A place only has costs from its first limb until it's passed, which keeps them in the cache.
  var costs = List.filled(pins.size, List<i128>()), sources = List.filled(limbs.size, List<Int>())

  // How many junctions each place's costs add up.
  spec var counts = range_list(0, pins.size).map(_place => 0)
  for at, limb in reverse limbs {
    invariant costs.size == pins.size
      and counts.size == pins.size
      and are_sources_for(sources, limbs, at)
    invariant counts.sum() == limbs.size - at and every count in counts { count >= 0 }
    invariant every place in 0..=at {
      (costs[place].is_empty() or costs[place].size == lane_count(limbs, place))
        and are_within(costs[place], counts[place])
    }

    invariant at > 0 or not costs[0].is_empty()

    proof is_at_most_the_sum(counts, at + 1)
    proof is_at_most_the_sum(counts, limb.parent)
    var before = replace(edit costs[at + 1], [])
    before.grow_to(lane_count(limbs, at + 1), 0)
    var ways = if pins[at + 1] is some(lane) {
      limb.junction.ways_from(before, lane)
    } else {
      limb.junction.cheapest_ways(before)
    }

    add_costs(edit ways.costs, costs[limb.parent])
    costs[limb.parent] = take ways.costs
    sources[at] = take ways.sources
    spec counts[limb.parent] += counts[at + 1] + 1
    spec counts[at + 1] = 0
  }

  Search { costs: replace(edit costs[0], []), sources }
}

fn add_costs(edit costs: [i128], more: [i128]) {
  proved require more.size <= costs.size,
    every lane, cost in more { -2 * most_cost <= costs[lane] + cost <= 2 * most_cost }

  claim every lane, cost in costs { cost == (old costs)[lane] + (more.get(lane) else 0) }

  for lane, cost in more { costs[lane] += cost }
}

fn trace_back(limbs: [Limb], found: Search, root_lane: Int) -> Course {
  proved require is_tree(limbs), are_sources_for(found.sources, limbs, 0)
  proved require found.costs.size == lane_count(limbs, 0), 0 <= root_lane < found.costs.size
  claim fits(result.lanes, limbs)

  var lanes: List<Int> = [root_lane]
  for at, limb in limbs { lanes.push(found.sources[at][lanes[limb.parent]]) }

  Course { lanes, cost: found.costs[root_lane] }
}

// How many lanes there are at a place.
internal fn lane_count(limbs: [Limb], place: Int) -> Int {
  proved require limbs.size > 0, 0 <= place <= limbs.size

  1
    + if place == 0 {
      limbs[0].junction.outgoing.size
    } else {
      limbs[place - 1].junction.incoming.size
    }
}

// Whether there's a limb, and each one leads onto the edge of an earlier place.
internal spec fn is_tree(limbs: [Limb]) -> Bool {
  0 < limbs.size <= most_places and every at, limb in limbs {
    0 <= limb.parent <= at and limb.junction.outgoing.size + 1 == lane_count(limbs, limb.parent)
  }
}

internal spec fn are_pins_for(pins: [Int?], limbs: [Limb]) -> Bool {
  require limbs.size > 0

  pins.size == limbs.size + 1 and every place, pin in pins {
    if pin is some(lane) { 0 <= lane < lane_count(limbs, place) }
  }
}

// Whether there's a lane for each place, and each of those exists.
internal spec fn fits(lanes: [Int], limbs: [Limb]) -> Bool {
  require limbs.size > 0

  lanes.size == limbs.size + 1
    and every place, lane in lanes { 0 <= lane < lane_count(limbs, place) }
}

// Whether these are the sources of ways through each of the limbs from `first` on.
spec fn are_sources_for(sources: [List<Int>], limbs: [Limb], first: Int) -> Bool {
  sources.size == limbs.size and every at, limb in limbs {
    if at >= first {
      sources[at].size == limb.junction.outgoing.size + 1
        and every source in sources[at] { 0 <= source <= limb.junction.incoming.size }
    }
  }
}

// Whether each of these could be the cost of this many junctions.
spec fn are_within(costs: [i128], count: Int) -> Bool {
  every cost in costs {
    -count * most_per_junction <= cost <= count * most_per_junction
  }
}

proof fn is_at_most_the_sum(counts: [Int], at: Int) {
  require 0 <= at < counts.size, every count in counts { count >= 0 }

  claim counts[at] <= counts.sum()
}
