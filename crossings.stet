// Finds the crossings that the orders lead to.
//
// Lines run side by side along an edge, so they only cross in nodes. Think of a node as a disc. A
// turn is a chord between two spots on the rim, and two chords cross if their ends alternate. A
// route that ends at the node stops at the rim.

import ./board { Board }
import ./network as networks { Leg, Network, Tip, is_route }
import ./parts { Verdicts, are_known }
import ./proofs/tally as tallies { tally, tally_at }
import ./rules {
  always_cross, are_slots_for, cross_at, is_crossing, is_listed_before, meet, turns_meet,
}
import ./stretches

// Two turns cross in a node. Each is named by the leg that leaves it, in the first of its route's
// runs to make it. `first` has the lower route, or else the earlier run, or else the lower step.
pub data Crossing {
  first: Leg,
  second: Leg,
  // The way that the two routes come together, fork and part makes them cross, here or elsewhere in
  // this shared part, whatever the orders are. If they have to cross n times there, it's set on the
  // first n.
  is_unavoidable: Bool,
}

// A spot on a node's rim, going clockwise: the edge's rank, and then the lane within that edge.
// It's one number so that comparing two takes no branch.
type PackedSpot = i128

inline fn packed_spot(board: Board, tip: Tip) -> PackedSpot {
  proved require board.network.has(tip.piece)

  i128(board.network.rank_of(tip)) * (1 << 64) + board.lane(tip)
}

data Chord { low: PackedSpot, high: PackedSpot }

inline fn chord(board: Board, from: Tip, to: Tip) -> Chord {
  proved require board.network.has(from.piece), board.network.has(to.piece)

  (a, b) = (packed_spot(board, from), packed_spot(board, to))
  Chord { low: min(a, b), high: max(a, b) }
}

fn chord_of(board: Board, turn: Leg) -> Chord {
  proved require board.network.is_turn(turn)

  chord(board, board.network.leaving(turn), board.network.arriving(turn))
}

// The turns of a fork have an end in common, so they don't cross.
fn Chord.crosses(self, other: Chord) -> Bool { @has_low_end_of(other) | other.has_low_end_of(self) }

// Whether just the low end of the other chord is between this one's ends.
fn Chord.has_low_end_of(self, other: Chord) -> Bool {
  (@low < other.low) & (other.low < @high) & (@high < other.high)
}

// Whether two routes cross in the node that they pass through at these tips.
internal fn cross(board: Board, a: Tip, b: Tip) -> Bool {
  proved require meet(board.network, a, b)
  claim result == cross_at(board.network, board.slots, a, b)

  alternate(board, (a, board.network.across(a)), (b, board.network.across(b)))
}

// Whether lines between these tips of one node would cross.
internal fn alternate(board: Board, a: (Tip, Tip), b: (Tip, Tip)) -> Bool {
  proved require every tip in [a.0, a.1, b.0, b.1] {
    board.network.has(tip.piece) and board.network.node_of(tip) == board.network.node_of(a.0)
  }

  claim result == rules.alternate(board.network, board.slots, a, b) by {
    chords_cross_as_defined(board, a, b)
  }

  chord(board, a.0, a.1).crosses(chord(board, b.0, b.1))
}

// Returns each pair of turns that cross in a node.
internal fn crossing_legs(board: Board, node: Int) -> List<(Leg, Leg)> {
  proved require 0 <= node < board.network.clockwise.size
  claim every pair in result {
    is_crossing(board.network, board.slots, node, pair.0, pair.1)
  }

  claim every pair: (Leg, Leg) {
    if is_crossing(board.network, board.slots, node, pair.0, pair.1) { result.has(pair) }
  }

  claim every j, later in result {
    every i in 0..j { is_listed_before(result[i], later) }
  }

  turns = board.network.turns_by_node[node]
  proof networks.node_lists_its_turns(board.network, node)
  prove every pair: (Leg, Leg) {
    if is_crossing(board.network, board.slots, node, pair.0, pair.1) {
      turns.has(pair.0) and turns.has(pair.1)
    }
  }

  if turns.size < 2 { return [] }
  chords = turns.map(turn => chord_of(board, turn))
  var found = List<(Leg, Leg)>()

  // At a town's crossroads, growing this from nothing is a good part of the work.
  if turns.size > 4 { found.reserve(4 * turns.size) }
  prove every i, first in turns {
    every j in i + 1..turns.size {
      chords[i].crosses(chords[j]) == is_crossing(board.network, board.slots, node, first, turns[j])
    }
  } by {
    turns_cross_as_defined(board, first, turns[j])
  }

  for i in 0..turns.size {
    invariant found_so_far(board, node, found, i, 0)

    for j in i + 1..turns.size {
      invariant found_so_far(board, node, found, i, j)

      if chords[i].crosses(chords[j]) { found.push((turns[i], turns[j])) }
    }
  }

  found
}

fn at_node(board: Board, node: Int, edit known: Verdicts) -> List<Crossing> {
  proved require 0 <= node < board.network.clockwise.size
  proved require are_known(known, board)
  claim is_recount(board.network, board.slots, node, result)
  claim are_known(known, board)
  claim are_verdicts_right(board.network, board.slots, result)

  pairs = crossing_legs(board, node)
  var found = List<Crossing>()
  found.reserve(pairs.size)
  for done, (first, second) in pairs {
    invariant found.size == done
      and every at, each in found { (each.first, each.second) == pairs[at] }

    is_unavoidable = verdict(board, first, second, edit known)
    found.push(Crossing { first, second, is_unavoidable })
  }

  found
}

inline fn verdict(board: Board, first: Leg, second: Leg, edit known: Verdicts) -> Bool {
  proved require rules.turns_cross(board.network, board.slots, first, second)
  proved require are_known(known, board)
  claim are_known(known, board)
  claim if board.network.are_simple(first, second) {
    result == always_cross(board.network, first, second)
  } else {
    rules.is_verdict_right(board.network, board.slots, (first, second), result)
  }

  // Two simple routes share only plain stretches, which are much quicker to follow.
  if board.network.are_simple(first, second) {
    stretches.is_forced(board.network, board.slots, first, second)
  } else {
    parts.is_unavoidable(board, first, second, edit known)
  }
}

internal fn by_node(board: Board) -> List<List<Crossing>> {
  claim are_crossings_of(result, board)

  var known: Verdicts = Map(), found = List<List<Crossing>>()
  found.reserve(board.network.clockwise.size)
  for node in 0..board.network.clockwise.size {
    invariant found.size == node and are_known(known, board)

    found.push(at_node(board, node, edit known))
  }

  found
}

// Returns the routes that have a crossing that isn't unavoidable. Where most do, that takes far
// fewer verdicts than `by_node`.
internal fn routes_with_avoidable(board: Board) -> List<Int> {
  claim every route in result { is_route(board.network, route) }

  var known: Verdicts = Map(), routes = Set<Int>()
  for node in 0..board.network.clockwise.size {
    for (first, second) in crossing_legs(board, node) {
      invariant are_known(known, board)
      invariant every route in routes { is_route(board.network, route) }

      if routes.has(first.route) and routes.has(second.route) { continue }
      if not verdict(board, first, second, edit known) {
        routes.extend([first.route, second.route])
      }
    }
  }

  routes.keys()
}

// The same, for a board whose crossings are listed already.
internal fn routes_with_avoidable_among(
  _board: Board,
  take found: List<List<Crossing>>,
) -> List<Int> {
  proved require are_crossings_of(found, _board)
  claim every route in result { is_route(_board.network, route) }

  var routes = Set<Int>()
  for here in found {
    invariant every route in routes { is_route(_board.network, route) }

    for crossing in here {
      prove is_route(_board.network, crossing.first.route)
      if not crossing.is_unavoidable {
        routes.extend([crossing.first.route, crossing.second.route])
      }
    }
  }

  routes.keys()
}

// Nothing but memory limits the number of nodes or the crossings in each, so this needs an i128.
internal fn count_all(found: [List<Crossing>]) -> i128 {
  claim result >= 0 and result == found.sum(here => here.size)

  var count: i128 = 0
  for here in found { count += here.size }

  count
}

// The same, for a board whose crossings needn't be listed or given verdicts.
internal fn count(board: Board) -> i128 {
  claim result >= 0 and tally(board.network, board.slots) <= 2 * result

  var count: i128 = 0
  for node in 0..board.network.clockwise.size {
    found = crossing_legs(board, node)
    proof tallies.each_crossing_makes_two_marks(board.network, board.slots, node, found)
    count += found.size
  }

  count
}

// Whether these are a board's crossings, with the right verdicts.
internal spec fn are_crossings_of(listed: [List<Crossing>], board: Board) -> Bool {
  is_full_recount(board.network, board.slots, listed)
    and every here in listed { are_verdicts_right(board.network, board.slots, here) }
}

// Whether these are the crossings of each node in turn.
internal spec fn is_full_recount(
  network: Network,
  slots: [List<Int>],
  listed: [List<Crossing>],
) -> Bool {
  require are_slots_for(network, slots)

  listed.size == network.clockwise.size
    and every node, here in listed { is_recount(network, slots, node, here) }
}

// Whether these are all of a node's crossings and nothing else, in order and once each.
spec fn is_recount(network: Network, slots: [List<Int>], node: Int, listed: [Crossing]) -> Bool {
  require are_slots_for(network, slots)

  (every each in listed { is_crossing(network, slots, node, each.first, each.second) })
    and (every pair: (Leg, Leg) {
      if is_crossing(network, slots, node, pair.0, pair.1) {
        any each in listed { each.first == pair.0 and each.second == pair.1 }
      }
    })
    and every j, later in listed {
      every i in 0..j {
        is_listed_before((listed[i].first, listed[i].second), (later.first, later.second))
      }
    }
}

// Whether a crossing is called unavoidable exactly if it is. Two simple routes need one crossing on
// a stretch at most.
internal spec fn are_verdicts_right(
  network: Network,
  slots: [List<Int>],
  listed: [Crossing],
) -> Bool {
  require are_slots_for(network, slots)

  every each in listed {
    turns_meet(network, each.first, each.second)
      and if network.are_simple(each.first, each.second) {
        each.is_unavoidable == always_cross(network, each.first, each.second)
      } else {
        rules.is_verdict_right(network, slots, (each.first, each.second), each.is_unavoidable)
      }
  }
}

// Whether every choice of slots has at least this many crossings.
internal spec fn is_lower_bound(network: Network, bound: Int) -> Bool {
  every slots: List<List<Int>> {
    if are_slots_for(network, slots) { has_at_least(network, slots, bound) }
  }
}

internal spec fn has_at_least(network: Network, slots: [List<Int>], bound: Int) -> Bool {
  require are_slots_for(network, slots)

  every recount: List<List<Crossing>> {
    if is_full_recount(network, slots, recount) { recount.sum(here => here.size) >= bound }
  }
}

internal spec fn count_unavoidable(listed: [List<Crossing>]) -> Int {
  listed.sum(here => here.count(each => each.is_unavoidable))
}

// Whether `found` has the crossings among a node's pairs of turns that come before (i, j).
spec fn found_so_far(board: Board, node: Int, found: [(Leg, Leg)], i: Int, j: Int) -> Bool {
  require 0 <= node < board.network.turns_by_node.size

  turns = board.network.turns_by_node[node]
  (every pair in found {
    is_crossing(board.network, board.slots, node, pair.0, pair.1)
  })
    and (every y, later in found {
      every x in 0..y { is_listed_before(found[x], later) }
    })
    and every x, first in turns {
      every y in x + 1..turns.size {
        if x < i or (x == i and y < j) {
          if is_crossing(board.network, board.slots, node, first, turns[y]) {
            found.has((first, turns[y]))
          }
        } else {
          every pair in found { is_listed_before(pair, (first, turns[y])) }
        }
      }
    }
}

proof fn turns_cross_as_defined(board: Board, first: Leg, second: Leg) {
  require turns_meet(board.network, first, second)

  spec network = board.network

  claim chord_of(board, first).crosses(chord_of(board, second))
    == rules.turns_cross(network, board.slots, first, second)

  networks.is_in_its_node(network, first)
  networks.is_in_its_node(network, second)
  chords_cross_as_defined(
    board,
    (network.leaving(first), network.arriving(first)),
    (network.leaving(second), network.arriving(second)),
  )
}

proof fn chords_cross_as_defined(board: Board, a: (Tip, Tip), b: (Tip, Tip)) {
  require every tip in [a.0, a.1, b.0, b.1] {
    board.network.has(tip.piece) and board.network.node_of(tip) == board.network.node_of(a.0)
  }

  claim chord(board, a.0, a.1).crosses(chord(board, b.0, b.1))
    == rules.alternate(board.network, board.slots, a, b)

  lanes_follow_spots(board, a.0, b.0)
  lanes_follow_spots(board, a.0, b.1)
  lanes_follow_spots(board, a.1, b.0)
  lanes_follow_spots(board, a.1, b.1)
}

proof fn lanes_follow_spots(board: Board, a: Tip, b: Tip) {
  require board.network.has(a.piece), board.network.has(b.piece)
  require board.network.node_of(a) == board.network.node_of(b)

  claim if board.network.rank_of(a) == board.network.rank_of(b) {
    board.lane(a) - board.lane(b)
      == rules.spot(board.network, board.slots, a).offset
        - rules.spot(board.network, board.slots, b).offset
  }
}
