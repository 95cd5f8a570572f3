// What becomes of the number of crossings in a node when two lines exchange their places on its
// rim. This is only for proofs.

import ../crossings { Crossing, is_full_recount }
import ../network { Leg, Network, Tip, passes_through }
import ../rules { Spot, are_clockwise, are_slots_for, cross_at, meet, spot }
import ./walks

// Twice the number of crossings, since each is counted from both of its lines.
pub spec fn tally(network: Network, slots: [List<Int>]) -> Int {
  require are_slots_for(network, slots)

  claim result >= 0

  range_list(0, network.passes.size).sum(node => tally_at(network, slots, node))
}

pub spec fn tally_at(network: Network, slots: [List<Int>], node: Int) -> Int {
  opaque

  require are_slots_for(network, slots), 0 <= node < network.passes.size

  claim result >= 0

  total(chart(network, slots, node))
}

// A row and a column for each pass through a node, with a 1 wherever those two cross.
spec fn chart(network: Network, slots: [List<Int>], node: Int) -> List<List<Int>> {
  require are_slots_for(network, slots), 0 <= node < network.passes.size

  spec passes = network.passes[node]

  claim is_square(result, passes.size)
  claim every i, row in result {
    every j, cell in row {
      cell == mark(network, slots, network.leaving(passes[i]), network.leaving(passes[j]))
    }
  }

  network.passes[node].map(
    first => network.passes[node].map(
      second => mark(network, slots, network.leaving(first), network.leaving(second))
    )
  )
}

spec fn mark(network: Network, slots: [List<Int>], a: Tip, b: Tip) -> Int {
  opaque

  require are_slots_for(network, slots)

  claim 0 <= result <= 1

  Int(cross_at(network, slots, a, b))
}

spec fn is_square(rows: [List<Int>], size: Int) -> Bool {
  rows.size == size and every row in rows { row.size == size }
}

spec fn total(rows: [List<Int>]) -> Int { rows.map(row => row.sum()).sum() }

pub proof fn is_at_most_twice_the_count(
  network: Network,
  slots: [List<Int>],
  listed: [List<Crossing>],
  nodes: Int,
) {
  require are_slots_for(network, slots),
    is_full_recount(network, slots, listed),
    0 <= nodes <= listed.size
  decreases nodes

  claim range_list(0, nodes).sum(node => tally_at(network, slots, node))
    <= 2 * listed[..nodes].sum(here => here.size)

  if nodes > 0 {
    is_at_most_twice_the_count(network, slots, listed, nodes - 1)
    each_crossing_makes_two_marks(network, slots, listed, nodes - 1)
  }
}

proof fn each_crossing_makes_two_marks(
  network: Network,
  slots: [List<Int>],
  listed: [List<Crossing>],
  node: Int,
) {
  require are_slots_for(network, slots),
    is_full_recount(network, slots, listed),
    0 <= node < listed.size

  claim tally_at(network, slots, node) <= 2 * listed[node].size

  (passes, rows) = (network.passes[node], chart(network, slots, node))
  pairs = listed[node].map(each => (each.first, each.second))

  pairs_cover_two_marks_each(rows, passes, pairs)
}

proof fn pairs_cover_two_marks_each(rows: [List<Int>], passes: [Leg], pairs: [(Leg, Leg)]) {
  require is_square(rows, passes.size), passes.all_distinct(leg => leg)
  require every x, first in passes {
    every y, second in passes {
      rows[x][y] == 0
        or (rows[x][y] == 1 and (pairs.has((first, second)) or pairs.has((second, first))))
    }
  }

  decreases pairs.size

  claim total(rows) <= 2 * pairs.size

  if pairs.last() is some(last) {
    earlier = pairs[..pairs.size - 1]
    if passes.find(last.0) is some(i) and passes.find(last.1) is some(j) {
      pairs_cover_two_marks_each(erased(erased(rows, i, j), j, i), passes, earlier)
    } else {
      pairs_cover_two_marks_each(rows, passes, earlier)
    }
  } else {
    prove every row in rows { row.sum() == 0 }
  }
}

spec fn erased(rows: [List<Int>], i: Int, j: Int) -> List<List<Int>> {
  require is_square(rows, rows.size), 0 <= i < rows.size, 0 <= j < rows.size

  claim is_square(result, rows.size) and total(result) == total(rows) - rows[i][j]

  rows.with_item_at(i, rows[i].with_item_at(j, 0))
}

// Two lines exchange their places on one side of a node, or on both.
pub spec data Exchange { a: Tip, b: Tip, is_on_both_sides: Bool }

// Whether that's all that has changed in their node.
pub spec fn is_exchange(
  network: Network,
  before: [List<Int>],
  now: [List<Int>],
  exchange: Exchange,
) -> Bool {
  require are_slots_for(network, before), are_slots_for(network, now)

  meet(network, exchange.a, exchange.b) and every tip: Tip {
    if network.has(tip.piece) and network.node_of(tip) == network.node_of(exchange.a) {
      spot(network, now, tip) == spot(network, before, replaced(network, exchange, tip))
    }
  }
}

// The tip whose place this one takes.
pub spec fn replaced(network: Network, exchange: Exchange, tip: Tip) -> Tip {
  require meet(network, exchange.a, exchange.b)

  claim if network.has(tip.piece) { network.has(result.piece) }

  (a, b) = (exchange.a, exchange.b)
  if tip == a { return b }
  if tip == b { return a }
  if exchange.is_on_both_sides and tip == network.across(a) { return network.across(b) }
  if exchange.is_on_both_sides and tip == network.across(b) { return network.across(a) }
  tip
}

// An exchange on both sides only renames two lines. One on one side undoes their crossing, and any
// other line crosses the two of them no more often than it did.
pub proof fn exchange_adds_nothing(
  network: Network,
  before: [List<Int>],
  now: [List<Int>],
  exchange: Exchange,
) {
  require are_slots_for(network, before),
    are_slots_for(network, now),
    is_exchange(network, before, now, exchange)
  require exchange.is_on_both_sides or cross_at(network, before, exchange.a, exchange.b)

  spec node = network.node_of(exchange.a)

  claim tally_at(network, now, node)
    <= tally_at(network, before, node) - if exchange.is_on_both_sides { 0 } else { 2 }

  passes = network.passes[node]
  (first, second) = (walks.turn_at(network, exchange.a), walks.turn_at(network, exchange.b))
  walks.is_a_pass(network, exchange.a)
  walks.is_a_pass(network, exchange.b)
  if passes.find(first) is some(i) and passes.find(second) is some(j) {
    (was, is_now) = (chart(network, before, node), chart(network, now, node))
    prove every x in 0..passes.size {
      every y in 0..passes.size {
        was[x][y] == was[y][x]
          and is_now[x][y] == is_now[y][x]
          and was[x][x] == 0
          and is_now[x][x] == 0
      }
    } by {
      marks_are_mutual(network, before, network.leaving(passes[x]), network.leaving(passes[y]))
      marks_are_mutual(network, now, network.leaving(passes[x]), network.leaving(passes[y]))
    }

    prove every x in 0..passes.size {
      if x != i and x != j { is_bystander(network, exchange, network.leaving(passes[x])) }
    } by {
      other_passes_stand_by(network, exchange, passes[x])
    }

    prove every x in 0..passes.size {
      every y in 0..passes.size {
        if x != i and x != j and y != i and y != j { is_now[x][y] == was[x][y] }
      }
    } by {
      bystanders_are_unchanged(
        network,
        before,
        now,
        exchange,
        network.leaving(passes[x]),
        network.leaving(passes[y]),
      )
    }

    prove every x in 0..passes.size {
      if x != i and x != j { is_now[x][i] + is_now[x][j] <= was[x][i] + was[x][j] }
    } by {
      bystander_gains_nothing(network, before, now, exchange, network.leaving(passes[x]))
      marks_are_by_pass(network, before, network.leaving(passes[x]), exchange.a)
      marks_are_by_pass(network, before, network.leaving(passes[x]), exchange.b)
      marks_are_by_pass(network, now, network.leaving(passes[x]), exchange.a)
      marks_are_by_pass(network, now, network.leaving(passes[x]), exchange.b)
    }

    pair_gains_nothing(network, before, now, exchange)
    marks_are_by_pass(network, before, exchange.a, exchange.b)
    marks_are_by_pass(network, now, exchange.a, exchange.b)
    two_lines_change(was, is_now, i, j)
  }
}

pub proof fn only_two_nodes_change(
  network: Network,
  before: [List<Int>],
  now: [List<Int>],
  near: Int,
  far: Int,
) {
  require are_slots_for(network, before), are_slots_for(network, now)
  require 0 <= near < network.passes.size, 0 <= far < network.passes.size, near != far
  require every tip: Tip {
    if network.has(tip.piece) and network.node_of(tip) != near and network.node_of(tip) != far {
      spot(network, now, tip) == spot(network, before, tip)
    }
  }

  claim tally(network, now) - tally_at(network, now, near) - tally_at(network, now, far)
    <= tally(network, before) - tally_at(network, before, near) - tally_at(network, before, far)

  nodes = range_list(0, network.passes.size)
  prove every node in nodes {
    if node != near and node != far {
      tally_at(network, now, node) == tally_at(network, before, node)
    }
  } by {
    same_spots_have_the_same_tally(network, before, now, node)
  }

  was = nodes.map(node => tally_at(network, before, node))
  is_now = nodes.map(node => tally_at(network, now, node))
  rest_is_no_more(is_now, is_now, was, was, near, far, nodes.size)
}

proof fn same_spots_have_the_same_tally(
  network: Network,
  before: [List<Int>],
  now: [List<Int>],
  node: Int,
) {
  require are_slots_for(network, before),
    are_slots_for(network, now),
    0 <= node < network.passes.size
  require every tip: Tip {
    if network.has(tip.piece) and network.node_of(tip) == node {
      spot(network, now, tip) == spot(network, before, tip)
    }
  }

  claim tally_at(network, now, node) == tally_at(network, before, node)

  prove chart(network, now, node) == chart(network, before, node)
}

// Whether a third line passes through the node at this tip.
spec fn is_bystander(network: Network, exchange: Exchange, tip: Tip) -> Bool {
  meet(network, tip, exchange.a) and meet(network, tip, exchange.b)
}

proof fn other_passes_stand_by(network: Network, exchange: Exchange, leg: Leg) {
  require meet(network, exchange.a, exchange.b),
    network.passes[network.node_of(exchange.a)].has(leg)
  require leg != walks.turn_at(network, exchange.a), leg != walks.turn_at(network, exchange.b)

  claim is_bystander(network, exchange, network.leaving(leg))
}

proof fn marks_are_mutual(network: Network, slots: [List<Int>], a: Tip, b: Tip) {
  require are_slots_for(network, slots)

  claim mark(network, slots, a, b) == mark(network, slots, b, a) and mark(network, slots, a, a) == 0
}

proof fn marks_are_by_pass(network: Network, slots: [List<Int>], a: Tip, b: Tip) {
  require are_slots_for(network, slots), passes_through(network, a), passes_through(network, b)

  spec (first, second) = (walks.turn_at(network, a), walks.turn_at(network, b))

  claim mark(network, slots, a, network.leaving(second)) == mark(network, slots, a, b)
  claim mark(network, slots, network.leaving(first), network.leaving(second))
    == mark(network, slots, a, b)

  walks.either_tip_will_do(network, slots, a, b)
}

proof fn bystanders_are_unchanged(
  network: Network,
  before: [List<Int>],
  now: [List<Int>],
  exchange: Exchange,
  c: Tip,
  d: Tip,
) {
  require are_slots_for(network, before),
    are_slots_for(network, now),
    is_exchange(network, before, now, exchange)
  require is_bystander(network, exchange, c), is_bystander(network, exchange, d)

  claim mark(network, now, c, d) == mark(network, before, c, d)

  bystander_stays(network, before, now, exchange, c)
  bystander_stays(network, before, now, exchange, d)
}

// The two places where a line meets the rim.
spec data Chord { from: Spot, to: Spot }

spec fn chord(network: Network, slots: [List<Int>], tip: Tip) -> Chord {
  require are_slots_for(network, slots), passes_through(network, tip)

  Chord { from: spot(network, slots, tip), to: spot(network, slots, network.across(tip)) }
}

spec fn Chord.crosses(self, other: Chord) -> Bool {
  (are_clockwise(@from, other.from, @to) and are_clockwise(@to, other.to, @from))
    or (are_clockwise(@from, other.to, @to) and are_clockwise(@to, other.from, @from))
}

spec fn Chord.is_apart_from(self, other: Chord) -> Bool {
  @from != other.from and @from != other.to and @to != other.from and @to != other.to
}

proof fn marks_are_by_chord(network: Network, slots: [List<Int>], a: Tip, b: Tip) {
  require are_slots_for(network, slots), meet(network, a, b)

  claim mark(network, slots, a, b)
    == Int(chord(network, slots, a).crosses(chord(network, slots, b)))
  claim chord(network, slots, a).is_apart_from(chord(network, slots, b))

  walks.is_joined_both_ways(network, a)
  walks.is_joined_both_ways(network, b)
}

proof fn bystander_stays(
  network: Network,
  before: [List<Int>],
  now: [List<Int>],
  exchange: Exchange,
  c: Tip,
) {
  require are_slots_for(network, before),
    are_slots_for(network, now),
    is_exchange(network, before, now, exchange)
  require is_bystander(network, exchange, c)

  claim chord(network, now, c) == chord(network, before, c)
}

proof fn pair_gains_nothing(
  network: Network,
  before: [List<Int>],
  now: [List<Int>],
  exchange: Exchange,
) {
  require are_slots_for(network, before),
    are_slots_for(network, now),
    is_exchange(network, before, now, exchange)
  require exchange.is_on_both_sides or cross_at(network, before, exchange.a, exchange.b)

  spec a = chord(network, before, exchange.a)
  spec b = chord(network, before, exchange.b)

  claim chord(network, now, exchange.a)
    == if exchange.is_on_both_sides { b } else { Chord { ..a, from: b.from } }
  claim chord(network, now, exchange.b)
    == if exchange.is_on_both_sides { a } else { Chord { ..b, from: a.from } }
  claim exchange.is_on_both_sides or a.crosses(b)
  claim mark(network, now, exchange.a, exchange.b)
    <= mark(network, before, exchange.a, exchange.b) - if exchange.is_on_both_sides { 0 } else { 1 }

  walks.is_joined_both_ways(network, exchange.a)
  walks.is_joined_both_ways(network, exchange.b)
  marks_are_by_chord(network, before, exchange.a, exchange.b)
}

proof fn bystander_gains_nothing(
  network: Network,
  before: [List<Int>],
  now: [List<Int>],
  exchange: Exchange,
  c: Tip,
) {
  require are_slots_for(network, before),
    are_slots_for(network, now),
    is_exchange(network, before, now, exchange)
  require exchange.is_on_both_sides or cross_at(network, before, exchange.a, exchange.b)
  require is_bystander(network, exchange, c)

  claim mark(network, now, c, exchange.a) + mark(network, now, c, exchange.b)
    <= mark(network, before, c, exchange.a) + mark(network, before, c, exchange.b)

  pair_gains_nothing(network, before, now, exchange)
  bystander_stays(network, before, now, exchange, c)
  marks_are_by_chord(network, before, c, exchange.a)
  marks_are_by_chord(network, before, c, exchange.b)
  if not exchange.is_on_both_sides {
    uncrossing_adds_nothing(
      chord(network, before, exchange.a),
      chord(network, before, exchange.b),
      chord(network, before, c),
    )
  }
}

proof fn uncrossing_adds_nothing(a: Chord, b: Chord, c: Chord) {
  require a.crosses(b), c.is_apart_from(a), c.is_apart_from(b)

  claim Int(c.crosses(Chord { ..a, from: b.from })) + Int(c.crosses(Chord { ..b, from: a.from }))
    <= Int(c.crosses(a)) + Int(c.crosses(b))
}

// A chart changes only in the rows and columns i and j, and no other row's sum goes up.
proof fn two_lines_change(was: [List<Int>], now: [List<Int>], i: Int, j: Int) {
  require is_square(was, was.size),
    is_square(now, was.size),
    0 <= i < was.size,
    0 <= j < was.size,
    i != j
  require every x in 0..was.size {
    every y in 0..was.size {
      was[x][y] == was[y][x] and now[x][y] == now[y][x] and was[x][x] == 0 and now[x][x] == 0
    }
  }

  require every x in 0..was.size {
    every y in 0..was.size {
      if x != i and x != j and y != i and y != j { now[x][y] == was[x][y] }
    }
  }

  require every x in 0..was.size {
    if x != i and x != j { now[x][i] + now[x][j] <= was[x][i] + was[x][j] }
  }

  claim total(now) - 2 * now[i][j] <= total(was) - 2 * was[i][j]

  rest_is_no_more(now[i], now[j], was[i], was[j], i, j, was.size)
  (sums_now, sums_before) = (now.map(row => row.sum()), was.map(row => row.sum()))
  rest_is_no_more(sums_now, sums_now, sums_before, sums_before, i, j, was.size)
}

// The sum of a row's first items, apart from those at i and j.
spec fn rest(row: [Int], i: Int, j: Int, size: Int) -> Int {
  require 0 <= size <= row.size, i >= 0, j >= 0

  row[..size].sum() - (if i < size { row[i] } else { 0 }) - (if j < size { row[j] } else { 0 })
}

proof fn rest_is_no_more(a: [Int], b: [Int], c: [Int], d: [Int], i: Int, j: Int, size: Int) {
  require 0 <= size <= a.size,
    b.size == a.size,
    c.size == a.size,
    d.size == a.size,
    i >= 0,
    j >= 0,
    i != j
  require every x in 0..size { x == i or x == j or a[x] + b[x] <= c[x] + d[x] }
  decreases size

  claim rest(a, i, j, size) + rest(b, i, j, size) <= rest(c, i, j, size) + rest(d, i, j, size)

  if size > 0 { rest_is_no_more(a, b, c, d, i, j, size - 1) }
}
