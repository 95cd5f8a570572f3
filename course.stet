// Finds the cheapest lanes for a route that goes through one junction after another.

import ./junction { Junction, Way }

// A lane before each junction and one after the last, and the sum of the junctions' costs.
internal data Course { lanes: List<Int>, cost: Int }

// More than any course could cost, since each crossing is with a line that's in memory.
const out_of_reach = 1 << 60

// The route may start and end in any lanes.
internal fn cheapest(junctions: [Junction]) -> Course {
  ways = search(junctions, _ => 0)
  lane = ways[junctions.size].find_min_by(way => way.cost) else panic("an edge has a lane")
  trace_back(ways, lane)
}

// The route has to end in the lane that it started in.
internal fn cheapest_circuit(junctions: [Junction]) -> Course {
  // A circuit costs at least as much as the cheapest way into its lane from anywhere, so most lanes
  // needn't be tried.
  bounds = search(junctions, _ => 0)[junctions.size].map(way => way.cost)
  var best = Course { lanes: [], cost: out_of_reach }
  for lane in List.filled_by(bounds.size, lane => lane).sorted_by(lane => bounds[lane]) {
    if bounds[lane] >= best.cost { break }
    ways = search(junctions, start => if start == lane { 0 } else { out_of_reach })
    if ways[junctions.size][lane].cost < best.cost { best = trace_back(ways, lane) }
  }

  best
}

// Returns the cheapest way into each lane, before each junction and after the last.
fn search(junctions: [Junction], cost_to_start: fn(Int) -> Int) -> List<List<Way>> {
  width = junctions[0].incoming.size + 1
  var ways = List<List<Way>>()
  ways.push(List.filled_by(width, lane => Way { from: lane, cost: cost_to_start(lane) }))
  for step, next in junctions { ways.push(next.cheapest_ways(ways[step])) }
  ways
}

fn trace_back(ways: [List<Way>], last_lane: Int) -> Course {
  var lanes = List.filled(ways.size, last_lane)
  for step in reverse 1..ways.size { lanes[step - 1] = ways[step][lanes[step]].from }
  Course { lanes, cost: ways[ways.size - 1][last_lane].cost }
}
