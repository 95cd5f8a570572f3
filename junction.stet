// Counts what it costs one route to go through a node, from any lane into any lane, while the other
// lines stay put. A route in lane i has i of the other lines to its left.

import ./line { most_turns }

// For each other line on the edge before the node, from left to right, where it goes, and for each
// on the edge after it, where it came from.
internal data Junction { incoming: List<Link>, outgoing: List<Link> }

// What a line's turns do in the node. It has none if it ends there, and several if it forks.
internal data Link {
  // How many more of them lead off on the route's right than on its left, if it's in the leftmost
  // lane on the node's other side.
  lean: Lean = 0,
  // If one takes the route's own other edge, its position among the other lines there. Otherwise
  // this is beyond every lane, so that passing a line takes no branch.
  alongside: Int = Int.max_value(),
}

type Lean = Int where -most_turns <= it <= most_turns

// How the number of crossings changes if the route moves right, past a line with this link, while
// it's in `far_lane` on the node's other side.
fn cost_to_pass(link: Link, far_lane: Int) -> Int { link.lean - 2 * Int(link.alongside < far_lane) }

const most_per_line = 2 * most_turns

// A way through the node, and how many more crossings it has than the way from lane 0 to lane 0. It
// only moves right, and each line that it passes adds or removes one crossing for each turn at
// most.
type Probe { from: Size = 0, to: Size = 0, cost: i128 = 0 }
  claim @cost.abs() <= (@from + @to) * most_per_line

fn Probe.move_from(edit self, junction: Junction, from: Size) {
  proved require @from <= from <= junction.incoming.size, @to <= junction.outgoing.size
  claim @from == from and @to == old @to

  for line in @from..from { @cost += cost_to_pass(junction.incoming[line], @to) }
  @from = from
}

fn Probe.move_to(edit self, junction: Junction, to: Size) {
  proved require @to <= to <= junction.outgoing.size, @from <= junction.incoming.size
  claim @to == to and @from == old @from

  for line in @to..to { @cost += cost_to_pass(junction.outgoing[line], @from) }
  @to = to
}

// How many more crossings there are this way than from lane 0 to lane 0.
internal fn Junction.cost(self, from: Int, to: Int) -> i128 {
  require 0 <= from <= @incoming.size, 0 <= to <= @outgoing.size
  claim -most_per_junction <= result <= most_per_junction

  var probe = Probe {}
  probe.move_from(self, from)
  probe.move_to(self, to)
  probe.cost
}

// The cheapest way into each lane: the lane that it comes from, and its cost so far. That's a sum
// over a route's junctions, and nothing but memory limits their number or their width.
internal data Ways { sources: List<Int>, costs: List<i128> }

// Given the costs of the lanes before the node, returns the cheapest way into each lane after it.
// Of equally cheap ones, it takes the leftmost.
//
// It tries every source for the last lane, and then works leftward. Passing a line changes the cost
// from every source alike, except that those left of the same line gain 2 on the rest. So it only
// has to keep track of their leads, and the best source is the last one that still has a lead.
internal fn Junction.cheapest_ways(self, before: [i128]) -> Ways {
  proved require before.size == @incoming.size + 1, have_room(before)
  claim result.costs.size == @outgoing.size + 1 and follow(result, before)
  claim terminates

  var leads = @leads_into_last_lane(before), source = last_leader(leads)
  var cost = before[source] + @cost(source, @outgoing.size)
  var sources = List.filled(@outgoing.size + 1, source), costs = List.filled(sources.size, cost)
  for lane, link in reverse @outgoing {
    cost += 2 - link.lean
    if link.alongside >= source {
      cost -= 2
    } else if link.alongside >= 0 {
      cost -= catch_up(edit leads[..source], link.alongside)
      source = last_leader(leads[..source])
    }

    sources[lane] = source
    costs[lane] = cost
  }

  Ways { sources, costs }
}

// For an incoming line, how much cheaper the source just to its right is than all those on its
// left, or else 0. The next `skip` lines have no lead.
data Lead { amount: Size = 0, skip: Size = 0 }

// No junction has enough lines to use up a lead of this much, so it can stand for any larger one.
const safe_lead = 1 << 50

fn Junction.leads_into_last_lane(self, before: [i128]) -> List<Lead> {
  proved require before.size == @incoming.size + 1, have_room(before)
  claim result.size == @incoming.size

  var leads = List.filled(@incoming.size, Lead {}), to_beat = before[0]
  for line, link in @incoming {
    to_beat -= cost_to_pass(link, @outgoing.size)
    lead = to_beat - before[line + 1]
    if lead > 0 {
      leads[line].amount = Int(min(lead, safe_lead))
      to_beat = before[line + 1]
    }
  }

  leads
}

fn last_leader(leads: [Lead]) -> Size {
  if leads.find_last_where(lead => lead.amount > 0) is some(line) { line + 1 } else { 0 }
}

// Lets the sources left of a line gain 2 on the rest. Returns how much of that remains once the
// leads ahead of them are used up, which is how much cheaper the best source has become.
inline fn catch_up(edit leads: [Lead], line: Size) -> Int {
  claim 0 <= result <= 2

  var gain = 2, at = line
  while at < leads.size {
    used = min(gain, leads[at].amount)
    leads[at].amount -= used
    gain -= used
    if gain == 0 { break }

    // Skipping further halves the next walk this way.
    next = at + 1 + leads[at].skip
    if next < leads.size and leads[next].amount == 0 { leads[at].skip += 1 + leads[next].skip }
    at += 1 + leads[at].skip
  }

  gain
}

// The same as `cheapest_ways`, where the route has to come from one lane.
internal fn Junction.ways_from(self, before: [i128], from: Int) -> Ways {
  proved require before.size == @incoming.size + 1, have_room(before), 0 <= from < before.size
  claim result.costs.size == @outgoing.size + 1 and follow(result, before)

  var probe = Probe {}, costs = List.filled(@outgoing.size + 1, before[from])
  probe.move_from(self, from)
  for lane, edit cost in costs {
    probe.move_to(self, lane)
    cost += probe.cost
  }

  Ways { sources: List.filled(costs.size, from), costs }
}

// The most that one junction can change a cost by, since a list has at most 2^48 items.
internal const most_per_junction: i128 = 1 << 83

// Whether these ways come from some of those lanes, by one more junction.
internal spec fn follow(ways: Ways, before: [i128]) -> Bool {
  last = ways.sources.last() else return false
  ways.sources.size == ways.costs.size
    and (every source in ways.sources { 0 <= source < before.size })
    and every cost in ways.costs {
      -most_per_junction <= cost - before[last] <= most_per_junction
    }
}

spec fn have_room(costs: [i128]) -> Bool {
  every cost in costs { -(1 << 125) <= cost <= 1 << 125 }
}
