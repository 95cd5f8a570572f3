// Counts what it costs one route to go through a node, from any lane into any lane, while the other
// lines stay put. A route in lane i has i of the other lines to its left.

import ./line { most_turns }

// For each other line on the edge before the node, from left to right, where it goes, and for each
// on the edge after it, where it came from.
internal data Junction { incoming: List<Link>, outgoing: List<Link> }

// What a line's turns do in the node. It has none if it ends there, and several if it forks.
internal data Link {
  // How many more of them lead off on the route's right than on its left, if it's in the leftmost
  // lane on the node's other side.
  lean: Lean = 0,
  // If one takes the route's own other edge, its position among the other lines there. Otherwise
  // this is beyond every lane, so that passing a line takes no branch.
  alongside: Int = Int.max_value(),
}

type Lean = Int where -most_turns <= it <= most_turns

// How the number of crossings changes if the route moves right, past a line with this link, while
// it's in `far_lane` on the node's other side.
fn cost_to_pass(link: Link, far_lane: Int) -> Int { link.lean - 2 * Int(link.alongside < far_lane) }

const most_per_line = 2 * most_turns

// A way through the node, and how many more crossings it has than the way from lane 0 to lane 0. It
// only moves right, and each line that it passes adds or removes one crossing for each turn at
// most.
type Probe { from: Size = 0, to: Size = 0, cost: i128 = 0 }
  claim @cost.abs() <= (@from + @to) * most_per_line

fn Probe.move_from(edit self, junction: Junction, from: Size) {
  proved require @from <= from <= junction.incoming.size, @to <= junction.outgoing.size
  claim @from == from and @to == old @to

  for line in @from..from { @cost += cost_to_pass(junction.incoming[line], @to) }
  @from = from
}

fn Probe.move_to(edit self, junction: Junction, to: Size) {
  proved require @to <= to <= junction.outgoing.size, @from <= junction.incoming.size
  claim @to == to and @from == old @from

  for line in @to..to { @cost += cost_to_pass(junction.outgoing[line], @from) }
  @to = to
}

// How many more crossings there are this way than from lane 0 to lane 0.
internal fn Junction.cost(self, from: Int, to: Int) -> i128 {
  require 0 <= from <= @incoming.size, 0 <= to <= @outgoing.size
  claim -most_per_junction <= result <= most_per_junction

  var probe = Probe {}
  probe.move_from(self, from)
  probe.move_to(self, to)
  probe.cost
}

// The cheapest way into a lane: the lane that it comes from, and its cost so far. That's a sum over
// a route's junctions, and nothing but memory limits their number or their width.
internal data Way { from: Size, cost: i128 }

// Given the costs of the lanes before the node, returns the cheapest way into each lane after it.
// Of equally cheap ones, it takes the leftmost.
//
// A lane further right is never best reached from one further left. So each pass fills in the lanes
// midway between those that are done, and only searches between their answers. That takes one probe
// across the node, and n lanes take log n passes.
internal fn Junction.cheapest_ways(self, before: [i128]) -> List<Way> {
  proved require before.size == @incoming.size + 1, have_room(before)
  claim result.size == @outgoing.size + 1
  claim every way in result { follows(way, before) }
  claim terminates

  var after = List.filled(@outgoing.size + 1, Way { from: 0, cost: before[0] }), gap = 1
  while 2 * gap <= after.size { gap *= 2 }
  while gap > 0 {
    invariant every way in after { follows(way, before) }

    var probe = Probe {}
    for lane in gap - 1..after.size by 2 * gap {
      last = if after.get(lane + gap) is some(right) { right.from } else { @incoming.size }
      probe.move_to(self, lane)
      after[lane] = probe.cheapest_up_to(self, before, last)
    }

    gap /= 2
  }

  after
}

// The same, where the route has to come from one lane.
internal fn Junction.ways_from(self, before: [i128], from: Int) -> List<Way> {
  proved require before.size == @incoming.size + 1, have_room(before), 0 <= from < before.size
  claim result.size == @outgoing.size + 1
  claim every way in result { follows(way, before) }

  var probe = Probe {}, after = List<Way>()
  probe.move_from(self, from)
  for lane in 0..=@outgoing.size {
    probe.move_to(self, lane)
    after.push(Way { from, cost: before[from] + probe.cost })
  }

  after
}

// Tries each lane that the route could come from, from the probe's own up to `last`.
fn Probe.cheapest_up_to(edit self, junction: Junction, before: [i128], last: Size) -> Way {
  proved require before.size == junction.incoming.size + 1, have_room(before)
  proved require @from < before.size, last < before.size, @to <= junction.outgoing.size
  claim follows(result, before)
  claim @from < before.size and @to == old @to

  var best = Way { from: @from, cost: before[@from] + @cost }
  for line in @from..last {
    @cost += cost_to_pass(junction.incoming[line], @to)
    @from = line + 1
    cost = before[@from] + @cost

    // For an i128, this takes far fewer instructions than `cost < best.cost`.
    if cost - best.cost < 0 { best = Way { from: @from, cost } }
  }

  best
}

// The most that one junction can change a cost by, since a list has at most 2^48 items.
internal const most_per_junction: i128 = 1 << 82

// Whether a way comes from one of these lanes, by one more junction.
internal spec fn follows(way: Way, before: [i128]) -> Bool {
  way.from < before.size and -most_per_junction <= way.cost - before[way.from] <= most_per_junction
}

spec fn have_room(costs: [i128]) -> Bool {
  every cost in costs { -(1 << 125) <= cost <= 1 << 125 }
}
