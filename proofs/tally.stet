// What becomes of the number of crossings in a node when two lines exchange their spots on its
// rim. This is only for proofs.

import ../network as networks { Leg, Network, Tip, passes_through }
import ../rules {
  Spot, are_clockwise, are_slots_for, cross_at, is_crossing, meet, spot, turns_cross,
}
import ./walks { turn_at }

// Twice the number of crossings, since each is counted from both of its lines.
pub spec fn tally(network: Network, slots: [List<Int>]) -> Int {
  require are_slots_for(network, slots)

  claim result >= 0

  range_list(0, network.turns_by_node.size).sum(node => tally_at(network, slots, node))
}

pub spec fn tally_at(network: Network, slots: [List<Int>], node: Int) -> Int {
  opaque

  require are_slots_for(network, slots), 0 <= node < network.turns_by_node.size

  claim result >= 0

  total(chart(network, slots, node))
}

// A row and a column for each turn in a node, with a 1 wherever those two cross.
spec fn chart(network: Network, slots: [List<Int>], node: Int) -> List<List<Int>> {
  require are_slots_for(network, slots), 0 <= node < network.turns_by_node.size

  spec turns = network.turns_by_node[node]

  claim is_square(result, turns.size)
  claim every i, row in result {
    every j, cell in row { cell == mark(network, slots, turns[i], turns[j]) }
  }

  network.turns_by_node[node].map(
    first => network.turns_by_node[node].map(second => mark(network, slots, first, second))
  )
}

spec fn mark(network: Network, slots: [List<Int>], a: Leg, b: Leg) -> Int {
  opaque

  require are_slots_for(network, slots)

  claim 0 <= result <= 1

  Int(turns_cross(network, slots, a, b) or turns_cross(network, slots, b, a))
}

spec fn is_square(rows: [List<Int>], size: Int) -> Bool {
  rows.size == size and every row in rows { row.size == size }
}

spec fn total(rows: [List<Int>]) -> Int { rows.map(row => row.sum()).sum() }

pub proof fn each_crossing_makes_two_marks(
  network: Network,
  slots: [List<Int>],
  node: Int,
  pairs: [(Leg, Leg)],
) {
  require are_slots_for(network, slots), 0 <= node < network.turns_by_node.size
  require every pair: (Leg, Leg) {
    if is_crossing(network, slots, node, pair.0, pair.1) { pairs.has(pair) }
  }

  claim tally_at(network, slots, node) <= 2 * pairs.size

  turns = network.turns_by_node[node]

  pairs_cover_two_marks_each(chart(network, slots, node), turns, pairs)
}

proof fn pairs_cover_two_marks_each(rows: [List<Int>], turns: [Leg], pairs: [(Leg, Leg)]) {
  require is_square(rows, turns.size), turns.all_distinct(leg => leg)
  require every x, first in turns {
    every y, second in turns {
      rows[x][y] == 0
        or (rows[x][y] == 1 and (pairs.has((first, second)) or pairs.has((second, first))))
    }
  }

  decreases pairs.size

  claim total(rows) <= 2 * pairs.size

  if pairs.last() is some(last) {
    earlier = pairs[..pairs.size - 1]
    if turns.find(last.0) is some(i) and turns.find(last.1) is some(j) {
      pairs_cover_two_marks_each(erased(erased(rows, i, j), j, i), turns, earlier)
    } else {
      pairs_cover_two_marks_each(rows, turns, earlier)
    }
  } else {
    prove every row in rows { row.sum() == 0 }
  }
}

spec fn erased(rows: [List<Int>], i: Int, j: Int) -> List<List<Int>> {
  require is_square(rows, rows.size), 0 <= i < rows.size, 0 <= j < rows.size

  claim is_square(result, rows.size) and total(result) == total(rows) - rows[i][j]

  rows.with_item_at(i, rows[i].with_item_at(j, 0))
}

// Two lines exchange their spots on one side of a node, or on both.
pub spec data Exchange { a: Tip, b: Tip, is_on_both_sides: Bool }

// Whether that's all that has changed in their node.
pub spec fn is_exchange(
  network: Network,
  before: [List<Int>],
  now: [List<Int>],
  exchange: Exchange,
) -> Bool {
  require are_slots_for(network, before), are_slots_for(network, now)

  meet(network, exchange.a, exchange.b) and every tip: Tip {
    if network.has(tip.piece) and network.node_of(tip) == network.node_of(exchange.a) {
      spot(network, now, tip) == spot(network, before, replaced(network, exchange, tip))
    }
  }
}

// The tip whose spot this one takes.
pub spec fn replaced(network: Network, exchange: Exchange, tip: Tip) -> Tip {
  require meet(network, exchange.a, exchange.b)

  claim if network.has(tip.piece) { network.has(result.piece) }

  (a, b) = (exchange.a, exchange.b)
  if tip == a { return b }
  if tip == b { return a }
  if exchange.is_on_both_sides and tip == network.across(a) { return network.across(b) }
  if exchange.is_on_both_sides and tip == network.across(b) { return network.across(a) }
  tip
}

// An exchange on both sides only renames two lines. One on one side undoes their crossing, and any
// other line crosses the two of them no more often than it did.
pub proof fn exchange_adds_nothing(
  network: Network,
  before: [List<Int>],
  now: [List<Int>],
  exchange: Exchange,
) {
  require are_slots_for(network, before),
    are_slots_for(network, now),
    is_exchange(network, before, now, exchange)
  require exchange.is_on_both_sides or cross_at(network, before, exchange.a, exchange.b)

  spec node = network.node_of(exchange.a)

  claim tally_at(network, now, node)
    <= tally_at(network, before, node) - if exchange.is_on_both_sides { 0 } else { 2 }

  turns = network.turns_by_node[node]
  (first, second) = (turn_at(network, exchange.a), turn_at(network, exchange.b))
  networks.node_lists_its_turns(network, node)
  are_two_turns(network, exchange.a, exchange.b)
  if turns.find(first) is some(i) and turns.find(second) is some(j) {
    (was, is_now) = (chart(network, before, node), chart(network, now, node))
    prove every x in 0..turns.size {
      every y in 0..turns.size {
        was[x][y] == was[y][x]
          and is_now[x][y] == is_now[y][x]
          and was[x][x] == 0
          and is_now[x][x] == 0
      }
    } by {
      marks_are_mutual(network, before, turns[x], turns[y])
      marks_are_mutual(network, now, turns[x], turns[y])
    }

    prove every x in 0..turns.size {
      if x != i and x != j { is_bystander(network, exchange, turns[x]) }
    }

    prove every x in 0..turns.size {
      every y in 0..turns.size {
        if x != i and x != j and y != i and y != j { is_now[x][y] == was[x][y] }
      }
    } by {
      bystanders_are_unchanged(network, before, now, exchange, turns[x], turns[y])
    }

    prove every x in 0..turns.size {
      if x != i and x != j { is_now[x][i] + is_now[x][j] <= was[x][i] + was[x][j] }
    } by {
      bystander_gains_nothing(network, before, now, exchange, turns[x])
    }

    pair_gains_nothing(network, before, now, exchange)
    two_lines_change(was, is_now, i, j)
  }
}

proof fn are_two_turns(network: Network, a: Tip, b: Tip) {
  require meet(network, a, b)

  spec node = network.node_of(a)

  claim 0 <= node < network.turns_by_node.size and turn_at(network, a) != turn_at(network, b)
  claim is_in(network, turn_at(network, a), node)
    and network.turns_by_node[node].has(turn_at(network, a))
  claim is_in(network, turn_at(network, b), node)
    and network.turns_by_node[node].has(turn_at(network, b))

  networks.is_in_its_node(network, turn_at(network, a))
}

pub proof fn only_two_nodes_change(
  network: Network,
  before: [List<Int>],
  now: [List<Int>],
  near: Int,
  far: Int,
) {
  require are_slots_for(network, before), are_slots_for(network, now)
  require 0 <= near < network.turns_by_node.size, 0 <= far < network.turns_by_node.size, near != far
  require every tip: Tip {
    if network.has(tip.piece) and network.node_of(tip) != near and network.node_of(tip) != far {
      spot(network, now, tip) == spot(network, before, tip)
    }
  }

  claim tally(network, now) - tally_at(network, now, near) - tally_at(network, now, far)
    <= tally(network, before) - tally_at(network, before, near) - tally_at(network, before, far)

  nodes = range_list(0, network.turns_by_node.size)
  prove every node in nodes {
    if node != near and node != far {
      tally_at(network, now, node) == tally_at(network, before, node)
    }
  } by {
    same_spots_have_the_same_tally(network, before, now, node)
  }

  was = nodes.map(node => tally_at(network, before, node))
  is_now = nodes.map(node => tally_at(network, now, node))
  rest_is_no_more(is_now, is_now, was, was, near, far, nodes.size)
}

proof fn same_spots_have_the_same_tally(
  network: Network,
  before: [List<Int>],
  now: [List<Int>],
  node: Int,
) {
  require are_slots_for(network, before),
    are_slots_for(network, now),
    0 <= node < network.turns_by_node.size
  require every tip: Tip {
    if network.has(tip.piece) and network.node_of(tip) == node {
      spot(network, now, tip) == spot(network, before, tip)
    }
  }

  claim tally_at(network, now, node) == tally_at(network, before, node)

  networks.node_lists_its_turns(network, node)
  prove every a in network.turns_by_node[node] {
    every b in network.turns_by_node[node] {
      mark(network, now, a, b) == mark(network, before, a, b)
    }
  } by {
    networks.is_in_its_node(network, a)
    networks.is_in_its_node(network, b)
  }

  prove chart(network, now, node) == chart(network, before, node)
}

spec fn is_in(network: Network, turn: Leg, node: Int) -> Bool {
  network.is_turn(turn) and network.node_of(network.leaving(turn)) == node
}

// Whether this is a third turn in the node.
spec fn is_bystander(network: Network, exchange: Exchange, turn: Leg) -> Bool {
  meet(network, exchange.a, exchange.b)
    and is_in(network, turn, network.node_of(exchange.a))
    and turn != turn_at(network, exchange.a)
    and turn != turn_at(network, exchange.b)
}

proof fn marks_are_mutual(network: Network, slots: [List<Int>], a: Leg, b: Leg) {
  require are_slots_for(network, slots)

  claim mark(network, slots, a, b) == mark(network, slots, b, a) and mark(network, slots, a, a) == 0
}

proof fn bystanders_are_unchanged(
  network: Network,
  before: [List<Int>],
  now: [List<Int>],
  exchange: Exchange,
  c: Leg,
  d: Leg,
) {
  require are_slots_for(network, before),
    are_slots_for(network, now),
    is_exchange(network, before, now, exchange)
  require is_bystander(network, exchange, c), is_bystander(network, exchange, d)

  claim mark(network, now, c, d) == mark(network, before, c, d)

  bystander_stays(network, before, now, exchange, c)
  bystander_stays(network, before, now, exchange, d)
}

// The two spots where a line meets the rim.
spec data Chord { from: Spot, to: Spot }

spec fn chord(network: Network, slots: [List<Int>], tip: Tip) -> Chord {
  require are_slots_for(network, slots), passes_through(network, tip)

  Chord { from: spot(network, slots, tip), to: spot(network, slots, network.across(tip)) }
}

spec fn chord_of(network: Network, slots: [List<Int>], turn: Leg) -> Chord {
  require are_slots_for(network, slots), network.is_turn(turn)

  Chord {
    from: spot(network, slots, network.leaving(turn)),
    to: spot(network, slots, network.arriving(turn)),
  }
}

spec fn Chord.crosses(self, other: Chord) -> Bool {
  opaque

  (are_clockwise(@from, other.from, @to) and are_clockwise(@to, other.to, @from))
    or (are_clockwise(@from, other.to, @to) and are_clockwise(@to, other.from, @from))
}

spec fn Chord.is_apart_from(self, other: Chord) -> Bool {
  @from != other.from and @from != other.to and @to != other.from and @to != other.to
}

proof fn marks_are_by_chord(network: Network, slots: [List<Int>], a: Leg, b: Leg, node: Int) {
  require are_slots_for(network, slots), is_in(network, a, node), is_in(network, b, node)

  spec (one, other) = (chord_of(network, slots, a), chord_of(network, slots, b))

  claim mark(network, slots, a, b) == Int(one.crosses(other))
}

proof fn mark_is_by_tips(network: Network, slots: [List<Int>], a: Tip, b: Tip) {
  require are_slots_for(network, slots), meet(network, a, b)

  claim mark(network, slots, turn_at(network, a), turn_at(network, b))
    == Int(chord(network, slots, a).crosses(chord(network, slots, b)))

  marks_are_by_chord(network, slots, turn_at(network, a), turn_at(network, b), network.node_of(a))
}

// A turn that's no part of a fork shares no tip with another.
proof fn keeps_apart(network: Network, slots: [List<Int>], turn: Leg, tip: Tip) {
  require are_slots_for(network, slots), passes_through(network, tip)
  require is_in(network, turn, network.node_of(tip)), turn != turn_at(network, tip)

  spec (a, b) = (network.leaving(turn), network.arriving(turn))
  spec other = network.across(tip)

  claim a != tip and b != tip and a != other and b != other
  claim chord_of(network, slots, turn).is_apart_from(chord(network, slots, tip))

  networks.is_in_its_node(network, turn)
  walks.is_joined_both_ways(network, tip)
  walks.is_the_only_turn(network, turn, a, b)
  walks.is_the_only_turn(network, turn, b, a)
}

proof fn bystander_stays(
  network: Network,
  before: [List<Int>],
  now: [List<Int>],
  exchange: Exchange,
  c: Leg,
) {
  require are_slots_for(network, before),
    are_slots_for(network, now),
    is_exchange(network, before, now, exchange)
  require is_bystander(network, exchange, c)

  claim chord_of(network, now, c) == chord_of(network, before, c)

  networks.is_in_its_node(network, c)
  keeps_apart(network, before, c, exchange.a)
  keeps_apart(network, before, c, exchange.b)
}

proof fn pair_gains_nothing(
  network: Network,
  before: [List<Int>],
  now: [List<Int>],
  exchange: Exchange,
) {
  require are_slots_for(network, before),
    are_slots_for(network, now),
    is_exchange(network, before, now, exchange)
  require exchange.is_on_both_sides or cross_at(network, before, exchange.a, exchange.b)

  spec a = chord(network, before, exchange.a)
  spec b = chord(network, before, exchange.b)
  spec (first, second) = (turn_at(network, exchange.a), turn_at(network, exchange.b))

  claim chord(network, now, exchange.a)
    == if exchange.is_on_both_sides { b } else { Chord { ..a, from: b.from } }
  claim chord(network, now, exchange.b)
    == if exchange.is_on_both_sides { a } else { Chord { ..b, from: a.from } }
  claim exchange.is_on_both_sides or a.crosses(b)
  claim mark(network, now, first, second)
    <= mark(network, before, first, second) - if exchange.is_on_both_sides { 0 } else { 1 }

  walks.is_joined_both_ways(network, exchange.a)
  walks.is_joined_both_ways(network, exchange.b)
  mark_is_by_tips(network, before, exchange.a, exchange.b)
  mark_is_by_tips(network, now, exchange.a, exchange.b)
}

proof fn bystander_gains_nothing(
  network: Network,
  before: [List<Int>],
  now: [List<Int>],
  exchange: Exchange,
  c: Leg,
) {
  require are_slots_for(network, before),
    are_slots_for(network, now),
    is_exchange(network, before, now, exchange)
  require exchange.is_on_both_sides or cross_at(network, before, exchange.a, exchange.b)
  require is_bystander(network, exchange, c)

  spec (first, second) = (turn_at(network, exchange.a), turn_at(network, exchange.b))

  claim mark(network, now, c, first) + mark(network, now, c, second)
    <= mark(network, before, c, first) + mark(network, before, c, second)

  pair_gains_nothing(network, before, now, exchange)
  bystander_stays(network, before, now, exchange, c)
  bystander_crosses_by_chord(network, before, exchange, c)
  bystander_crosses_by_chord(network, now, exchange, c)
  if not exchange.is_on_both_sides {
    uncrossing_adds_nothing(
      chord(network, before, exchange.a),
      chord(network, before, exchange.b),
      chord_of(network, before, c),
    )
  }
}

proof fn bystander_crosses_by_chord(
  network: Network,
  slots: [List<Int>],
  exchange: Exchange,
  c: Leg,
) {
  require are_slots_for(network, slots), is_bystander(network, exchange, c)

  spec own = chord_of(network, slots, c)
  spec (a, b) = (chord(network, slots, exchange.a), chord(network, slots, exchange.b))

  claim mark(network, slots, c, turn_at(network, exchange.a)) == Int(own.crosses(a))
  claim mark(network, slots, c, turn_at(network, exchange.b)) == Int(own.crosses(b))
  claim own.is_apart_from(a) and own.is_apart_from(b)

  marks_are_by_chord(network, slots, c, turn_at(network, exchange.a), network.node_of(exchange.a))
  marks_are_by_chord(network, slots, c, turn_at(network, exchange.b), network.node_of(exchange.a))
  keeps_apart(network, slots, c, exchange.a)
  keeps_apart(network, slots, c, exchange.b)
}

proof fn uncrossing_adds_nothing(a: Chord, b: Chord, c: Chord) {
  require a.crosses(b), c.is_apart_from(a), c.is_apart_from(b)

  claim Int(c.crosses(Chord { ..a, from: b.from })) + Int(c.crosses(Chord { ..b, from: a.from }))
    <= Int(c.crosses(a)) + Int(c.crosses(b))
}

// A chart changes only in the rows and columns i and j, and no other row's sum goes up.
proof fn two_lines_change(was: [List<Int>], now: [List<Int>], i: Int, j: Int) {
  require is_square(was, was.size),
    is_square(now, was.size),
    0 <= i < was.size,
    0 <= j < was.size,
    i != j
  require every x in 0..was.size {
    every y in 0..was.size {
      was[x][y] == was[y][x] and now[x][y] == now[y][x] and was[x][x] == 0 and now[x][x] == 0
    }
  }

  require every x in 0..was.size {
    every y in 0..was.size {
      if x != i and x != j and y != i and y != j { now[x][y] == was[x][y] }
    }
  }

  require every x in 0..was.size {
    if x != i and x != j { now[x][i] + now[x][j] <= was[x][i] + was[x][j] }
  }

  claim total(now) - 2 * now[i][j] <= total(was) - 2 * was[i][j]

  rest_is_no_more(now[i], now[j], was[i], was[j], i, j, was.size)
  (sums_now, sums_before) = (now.map(row => row.sum()), was.map(row => row.sum()))
  rest_is_no_more(sums_now, sums_now, sums_before, sums_before, i, j, was.size)
}

// The sum of a row's first items, apart from those at i and j.
spec fn rest(row: [Int], i: Int, j: Int, size: Int) -> Int {
  require 0 <= size <= row.size, i >= 0, j >= 0

  row[..size].sum() - (if i < size { row[i] } else { 0 }) - (if j < size { row[j] } else { 0 })
}

proof fn rest_is_no_more(a: [Int], b: [Int], c: [Int], d: [Int], i: Int, j: Int, size: Int) {
  require 0 <= size <= a.size,
    b.size == a.size,
    c.size == a.size,
    d.size == a.size,
    i >= 0,
    j >= 0,
    i != j
  require every x in 0..size { x == i or x == j or a[x] + b[x] <= c[x] + d[x] }
  decreases size

  claim rest(a, i, j, size) + rest(b, i, j, size) <= rest(c, i, j, size) + rest(d, i, j, size)

  if size > 0 { rest_is_no_more(a, b, c, d, i, j, size - 1) }
}
