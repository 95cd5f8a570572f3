// Counts what it costs one route to go through a node, from any lane into any lane, while the other
// lines stay put. A route in lane i has i of the other lines to its left.

import ./bounds { most_cost, most_per_junction, most_per_line }
import ./line { most_turns }

// Where the other lines on the edge before the node go, and where those on the edge after it came
// from.
internal data Junction { incoming: Bundle, outgoing: Bundle }

// The other lines on an edge, from left to right. Where they're thick, most go through a node
// together with their neighbors, so they're kept in bands.
internal type Bundle { pub readonly size: Int = 0, bands: List<Band> = [] }
  claim 0 <= @size <= Size.max_items() and @size == @bands.sum(band => band.size)

// Each of its lines has the bearing of the one on its left, but is alongside the next position.
data Band { first: Bearing, size: Size }

// What a line's turns do in the node. It has none if it ends there, and several if it forks.
internal data Bearing {
  // How many more of them lead off on the route's right than on its left, if it's in the leftmost
  // lane on the node's other side.
  lean: Lean = 0,
  // If one takes the route's own other edge, its position among the other lines there. Otherwise
  // this is beyond every lane, so that passing a line takes no branch.
  alongside: Int = Int.max_value(),
}

type Lean = Int where -most_turns <= it <= most_turns

// A turn onto the route's other edge adds 1 to a lean, since passing its line makes them cross. But
// if that line is on the route's left on the other edge, passing it undoes a crossing instead. This
// is the difference between the two.
const swing = 2

// An empty one, with room for the bands that this many lines usually make.
internal inline fn Bundle.new(lines: Size) -> Bundle {
  var bundle = Bundle {}
  bundle.bands.reserve(min(lines, 12))
  bundle
}

// Adds a band on the right.
internal inline fn Bundle.add(edit self, first: Bearing, size: Size) {
  proved require @size + size <= Size.max_items()
  claim @size == old @size + size

  @bands.push(Band { first, size })
  @size += size
}

// How the number of crossings changes if the route moves right, past one of a band's lines, while
// it's in `far_lane` on the node's other side.
fn Band.cost_to_pass(self, line: Size, far_lane: Size) -> Int {
  @first.lean - swing * Int(@first.alongside < far_lane - line)
}

// The same, for a move from the leftmost lane to this one.
fn Bundle.cost_to_reach(self, lane: Size, far_lane: Size) -> i128 {
  claim result.abs() <= lane * most_per_line

  var cost: i128 = 0, left = lane
  for Band { first, size } in @bands {
    invariant 0 <= left <= lane and cost.abs() <= (lane - left) * most_per_line

    passed: Size = min(size, left)
    uncrossed = if first.alongside < far_lane - passed {
      passed
    } else {
      max(far_lane - first.alongside, 0)
    }

    cost += i128(passed) * first.lean - swing * uncrossed
    left -= passed
  }

  cost
}

// How many more crossings there are this way than from lane 0 to lane 0.
internal fn Junction.cost(self, from: Int, to: Int) -> i128 {
  require 0 <= from <= @incoming.size, 0 <= to <= @outgoing.size
  claim result.abs() <= (from + to) * most_per_line
  claim -most_per_junction <= result <= most_per_junction

  @incoming.cost_to_reach(from, 0) + @outgoing.cost_to_reach(to, from)
}

// The cheapest way into each lane: the lane that it comes from, and its cost so far. That's a sum
// over a route's junctions, and nothing but memory limits their number or their width.
internal data Ways { sources: List<Int>, costs: List<i128> }

// Given the costs of the lanes before the node, returns the cheapest way into each lane after it.
// Of equally cheap ones, it takes the leftmost.
//
// It tries every source for the last lane, and then works leftward. Moving back past a line takes
// its lean off the cost from every source. If that line also comes in by the route's edge, the
// sources on its right there cost a swing more, and those on its left catch up. So it only has to
// keep track of their leads, and the best source is the last one that still has a lead.
internal fn Junction.cheapest_ways(self, before: [i128]) -> Ways {
  proved require before.size == @incoming.size + 1, have_room(before)
  claim result.costs.size == @outgoing.size + 1 and come_from(result, before)
  claim terminates

  if @is_straight() { return straight_ways(before) }
  var leads = @leads_into_last_lane(before), source = last_leader(leads)
  var cost = before[source] + @cost(source, @outgoing.size), lane = @outgoing.size
  var sources = List.filled(lane + 1, source), costs = List.filled(lane + 1, i128(0))
  costs[lane] = cost
  spec earlier = before[source]
  spec most_passed = @incoming.size + 2 * @outgoing.size
  for at, Band { first, size } in reverse @outgoing.bands {
    invariant lane == lines_in(@outgoing.bands, at)
    invariant every done in lane..costs.size { is_near(costs[done], earlier) }

    for line in reverse 0..size {
      invariant lane == lines_in(@outgoing.bands, at) + line and source <= leads.size
      invariant (cost - earlier).abs() <= (most_passed - lane) * most_per_line
      invariant every each in sources { 0 <= each < before.size }

      // This line comes in at `first.alongside + line`, a sum that would overflow if it doesn't.
      cost -= first.lean
      if first.alongside >= source - line {
        // It comes in to the right of the best source, or by another edge, so there's no swing.
      } else if first.alongside >= -line {
        // It comes in to the left of the best source, and one on its own left may now be better.
        cost += catch_up(edit leads[..source], first.alongside + line)
        source = last_leader(leads[..source])
      } else {
        // A hold keeps it to the left of every source, so they all pay alike.
        cost += swing
      }

      lane -= 1
      sources[lane] = source
      costs[lane] = cost
    }
  }

  // The prover can do without this, but only by a long search.
  prove every each in costs { is_near(each, earlier) }
  Ways { sources, costs }
}

// Whether all the other lines go straight through in their order, as at most nodes of a cable.
fn Junction.is_straight(self) -> Bool {
  if @incoming.size != @outgoing.size { return false }
  var passed: i128 = 0
  for Band { first, size } in @incoming.bands {
    if first.lean != 1 or first.alongside != passed { return false }
    passed += size
  }

  @outgoing.bands.all(band => band.first.lean == 1)
}

// Then a way just costs a crossing for each lane that it moves by.
fn straight_ways(before: [i128]) -> Ways {
  proved require before.size > 0, have_room(before)
  claim result.costs.size == before.size and come_from(result, before)

  var sources = List.filled_by(before.size, lane => lane), costs = copy before
  for lane in reverse 1..before.size {
    invariant move_at_most(sources, costs, before, before.size - lane)

    if costs[lane] + 1 < costs[lane - 1] {
      (sources[lane - 1], costs[lane - 1]) = (sources[lane], costs[lane] + 1)
    }
  }

  for lane in 1..before.size {
    invariant move_at_most(sources, costs, before, before.size + lane)

    if costs[lane - 1] < costs[lane] {
      (sources[lane], costs[lane]) = (sources[lane - 1], costs[lane - 1] + 1)
    }
  }

  Ways { sources, costs }
}

// For an incoming line, how much cheaper the source just to its right is than all those on its
// left, or else 0. No line between this one and `skip_to` has a lead.
data Lead { amount: Size = 0, skip_to: Size = 0 }

// Each outgoing line uses up one swing of a lead at most. So no junction can use up a lead of this
// much, and it can stand for any larger one.
const safe_lead = 2 * swing * Size.max_items()

fn Junction.leads_into_last_lane(self, before: [i128]) -> List<Lead> {
  proved require before.size == @incoming.size + 1, have_room(before)
  claim result.size == @incoming.size

  var leads = List.filled(@incoming.size, Lead {}), to_beat = before[0], passed = 0
  for at, band in @incoming.bands {
    invariant passed == lines_in(@incoming.bands, at)

    for line in 0..band.size {
      invariant to_beat.abs() <= most_cost + passed * most_per_line

      to_beat -= band.cost_to_pass(line, @outgoing.size)
      passed += 1
      lead = to_beat - before[passed]
      if lead > 0 {
        // For an i128, this takes far fewer instructions than `min`.
        leads[passed - 1].amount = if lead - safe_lead < 0 { Int(lead) } else { safe_lead }
        to_beat = before[passed]
      }
    }
  }

  leads
}

fn last_leader(leads: [Lead]) -> Size {
  var source = leads.size
  while source > 0 and leads[source - 1].amount == 0 { source -= 1 }
  source
}

// Adds a swing to the sources right of a line, by taking it out of their leads. Returns how much of
// it the leads covered, which is how much more the best source now costs.
inline fn catch_up(edit leads: [Lead], line: Size) -> Int {
  claim 0 <= result <= swing

  var gain = swing, at = line
  while at < leads.size {
    used = min(gain, leads[at].amount)
    leads[at].amount -= used
    gain -= used
    if gain == 0 { break }

    // Skipping further halves the next walk this way.
    var next = max(at + 1, leads[at].skip_to)
    if next < leads.size and leads[next].amount == 0 { next = max(next + 1, leads[next].skip_to) }
    leads[at].skip_to = next
    at = next
  }

  swing - gain
}

// The same as `cheapest_ways`, where the route has to come from one lane.
internal fn Junction.ways_from(self, before: [i128], from: Int) -> Ways {
  proved require before.size == @incoming.size + 1, have_room(before), 0 <= from < before.size
  claim result.costs.size == @outgoing.size + 1 and come_from(result, before)

  var cost = before[from] + @incoming.cost_to_reach(from, 0), costs = List<i128>()
  costs.reserve(@outgoing.size + 1)
  costs.push(cost)
  for at, band in @outgoing.bands {
    invariant costs.size == 1 + lines_in(@outgoing.bands, at)

    proof counts_one_more(@outgoing.bands, at)
    for line in 0..band.size {
      invariant costs.size == 1 + lines_in(@outgoing.bands, at) + line
      invariant (cost - before[from]).abs() <= (from + costs.size - 1) * most_per_line

      cost += band.cost_to_pass(line, from)
      costs.push(cost)
    }
  }

  Ways { sources: List.filled(costs.size, from), costs }
}

// Whether these ways come from some of those lanes, by one more junction.
internal spec fn come_from(ways: Ways, before: [i128]) -> Bool {
  ways.sources.size == ways.costs.size
    and (every source in ways.sources { 0 <= source < before.size })
    and every cost in ways.costs {
      any earlier in before { is_near(cost, earlier) }
    }
}

spec fn is_near(cost: i128, earlier: i128) -> Bool {
  -most_per_junction <= cost - earlier <= most_per_junction
}

// Whether there's a way into each lane, which adds no more than this to its source's cost.
spec fn move_at_most(sources: [Int], costs: [i128], before: [i128], most: Int) -> Bool {
  sources.size == before.size and costs.size == before.size and every lane, source in sources {
    0 <= source < before.size and 0 <= costs[lane] - before[source] <= most
  }
}

// Whether the search can work with these costs, without overflowing.
spec fn have_room(costs: [i128]) -> Bool {
  every cost in costs { -most_cost <= cost <= most_cost }
}

// How many lines the first few bands have.
spec fn lines_in(bands: [Band], count: Int) -> Int {
  require 0 <= count <= bands.size

  bands[..count].sum(band => band.size)
}

proof fn counts_one_more(bands: [Band], at: Int) {
  require 0 <= at < bands.size

  claim lines_in(bands, at + 1) == lines_in(bands, at) + bands[at].size
  claim 0 <= lines_in(bands, at) and lines_in(bands, at + 1) <= bands.sum(band => band.size)
}
