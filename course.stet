// Finds the cheapest lanes for a route that goes through one junction after another.

import ./junction { Junction, Way, most_per_junction }

// A lane before each junction and one after the last, and the sum of the junctions' costs.
internal data Course { lanes: List<Int>, cost: i128 }

// More than any two courses' costs could differ by.
const out_of_reach: i128 = 1 << 100

// The route may start and end in any lanes.
internal fn cheapest(junctions: [Junction]) -> Course {
  proved require are_in_a_row(junctions)
  claim fits(result, junctions)

  ways = search(junctions, none)
  trace_back(junctions, ways, ways[junctions.size].find_min_by(way => way.cost) else never)
}

// The route has to end in the lane that it started in.
internal fn cheapest_circuit(junctions: [Junction]) -> Course {
  proved require are_in_a_row(junctions)
  claim fits(result, junctions)

  // A circuit costs at least as much as the cheapest way into its lane from anywhere, so most lanes
  // needn't be tried.
  bounds = search(junctions, none)[junctions.size].map(way => way.cost)
  lanes = List.filled_by(bounds.size, lane => lane).sorted_by(lane => bounds[lane])
  var best = trace_back(junctions, search(junctions, lanes[0]), lanes[0])
  for lane in lanes[1..] {
    if bounds[lane] >= best.cost { break }
    circuit = trace_back(junctions, search(junctions, lane), lane)
    if circuit.cost < best.cost { best = circuit }
  }

  best
}

// Returns the cheapest way into each lane, before each junction and after the last. They all set
// out from the lane `start`, if there is one.
fn search(junctions: [Junction], start: Int?) -> List<List<Way>> {
  proved require are_in_a_row(junctions)
  claim result.size == junctions.size + 1 and are_ways_through(result, junctions)

  var ways = List<List<Way>>()
  ways.push(List.filled_by(junctions[0].incoming.size + 1, lane => Way {
    from: lane,
    cost: if start is none or start == lane { 0 } else { out_of_reach },
  }))

  for step, next in junctions {
    invariant ways.size == step + 1 and are_ways_through(ways, junctions)
    invariant every way in ways[step] {
      -step * most_per_junction <= way.cost <= out_of_reach + step * most_per_junction
    }

    ways.push(next.cheapest_ways(ways[step]))
  }

  ways
}

fn trace_back(junctions: [Junction], ways: [List<Way>], last_lane: Int) -> Course {
  proved require are_in_a_row(junctions), ways.size == junctions.size + 1
  proved require are_ways_through(ways, junctions), 0 <= last_lane < ways[junctions.size].size
  claim fits(result, junctions)

  var lanes = List.filled(ways.size, last_lane)
  for step in reverse 0..junctions.size { lanes[step] = ways[step + 1][lanes[step + 1]].from }

  Course { lanes, cost: ways[junctions.size][last_lane].cost }
}

// Whether there's a junction, and each one leads onto the edge that the next one is reached by.
internal spec fn are_in_a_row(junctions: [Junction]) -> Bool {
  junctions.size > 0 and every step in 1..junctions.size {
    junctions[step - 1].outgoing.size == junctions[step].incoming.size
  }
}

// How many lanes there are after this many junctions.
internal spec fn lane_count(junctions: [Junction], step: Int) -> Int {
  require junctions.size > 0, 0 <= step <= junctions.size

  1 + if step == 0 { junctions[0].incoming.size } else { junctions[step - 1].outgoing.size }
}

// Whether a course has a lane for each edge, and each of those exists.
internal spec fn fits(course: Course, junctions: [Junction]) -> Bool {
  require junctions.size > 0

  course.lanes.size == junctions.size + 1
    and every step, lane in course.lanes { 0 <= lane < lane_count(junctions, step) }
}

spec fn are_ways_through(ways: [List<Way>], junctions: [Junction]) -> Bool {
  require junctions.size > 0, ways.size <= junctions.size + 1

  every step, here in ways {
    here.size == lane_count(junctions, step)
      and (step == 0 or every way in here { way.from < ways[step - 1].size })
  }
}
