// Counts what it costs one route to go through a node, from any lane into any lane, while the other
// lines stay put. A route in lane i has i of the other lines to its left.

// For each other line on the edge before the node, from left to right, where it goes, and for each
// on the edge after it, where it came from.
internal data Junction { incoming: List<Link>, outgoing: List<Link> }

// A line ends at the node, takes a third edge that's on one side of the route, or takes the route's
// own other edge, at this position among the other lines there.
internal type Link = ends | left | right | alongside(Int)

// How the number of crossings changes if the route moves right, past a line with this link, while
// it's in `far_lane` on the node's other side.
table cost_to_pass(link: Link, far_lane: Int) -> Int {
  :ends          | _ => 0
  :left          | _ => -1
  :right         | _ => 1
  :alongside(at) | _ => if at < far_lane { -1 } else { 1 }
}

// A way through the node, and how many more crossings it has than the way from lane 0 to lane 0.
type Probe { from: Int = 0, to: Int = 0, cost: Int = 0 }

// Takes time in proportion to the distance moved.
fn Probe.move(edit self, junction: Junction, from: Int, to: Int) {
  for line in @from..from { @cost += cost_to_pass(junction.incoming[line], @to) }
  for line in from..@from { @cost -= cost_to_pass(junction.incoming[line], @to) }
  for line in @to..to { @cost += cost_to_pass(junction.outgoing[line], from) }
  for line in to..@to { @cost -= cost_to_pass(junction.outgoing[line], from) }
  @from = from
  @to = to
}

// How many more crossings there are this way than from lane 0 to lane 0.
internal fn Junction.cost(self, from: Int, to: Int) -> Int {
  var probe = Probe {}
  probe.move(self, from, to)
  probe.cost
}

// The cheapest way into a lane: the lane that it comes from, and its cost so far.
internal data Way { from: Int, cost: Int }

// Given the ways into the lanes before the node, returns the cheapest into each lane after it. Of
// equally cheap ones, it takes the leftmost.
internal fn Junction.cheapest_ways(self, before: [Way]) -> List<Way> {
  var after = List.filled(@outgoing.size + 1, Way { from: 0, cost: 0 }), probe = Probe {}
  @fill(
    before,
    edit after,
    edit probe,
    Span { low: 0, high: @outgoing.size },
    Span { low: 0, high: @incoming.size },
  )
  after
}

// The lanes from `low` to `high`, both included.
data Span { low: Int, high: Int }

// Finds the ways into the lanes `to`, which are known to come from the lanes `from`. A lane further
// right is never best reached from one further left, so the middle lane's answer splits the search
// in two, and n lanes take n log n steps.
fn Junction.fill(self, before: [Way], edit after: [Way], edit probe: Probe, to: Span, from: Span) {
  claim terminates
  decreases to.high - to.low + 1

  if to.low > to.high { return }
  middle = to.low + (to.high - to.low) / 2
  probe.move(self, from.low, middle)
  var best = Way { from: from.low, cost: before[from.low].cost + probe.cost }
  for line in from.low..from.high {
    probe.cost += cost_to_pass(@incoming[line], middle)
    cost = before[line + 1].cost + probe.cost
    if cost < best.cost { best = Way { from: line + 1, cost } }
  }

  probe.from = from.high
  after[middle] = best
  @fill(
    before,
    edit after,
    edit probe,
    Span { ..to, high: middle - 1 },
    Span { ..from, high: best.from },
  )
  @fill(
    before,
    edit after,
    edit probe,
    Span { ..to, low: middle + 1 },
    Span { ..from, low: best.from },
  )
}
