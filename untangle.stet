// Removes double crossings. Where two routes cross twice on one stretch and neither forks, they
// trade slots on the edges in between. That undoes both crossings, and gives the other lines no
// more than they had.

import ./board { Board, swapped }
import ./crossings
import ./network { Leg }
import ./rules {
  are_side_by_side, cross_ahead, cross_at, cross_elsewhere, is_clear, meet, never_cross_twice,
  turns_cross, turns_meet,
}
import ./stretches { Pair }
import ./proofs/skirts { keeps_layers, trade_keeps_layers }
import ./proofs/tally { tally }
import ./proofs/trades { trade_lowers_the_tally, traded }
import ./proofs/walks { after, next_crossing, plus }

internal fn untangle_all(edit board: Board) {
  claim identical(board.network, old board.network)
  claim never_cross_twice(board.network, board.slots)
  claim keeps_layers(board.network, old board.slots, board.slots)

  if not untangle(edit board) { return }

  // Each pass that changes anything gets rid of a crossing, so the passes never run out. They're
  // counted because a program that imports this can only see that the loop ends from such a count.
  var passes_left = crossings.count(board)
  while passes_left >= 0 {
    invariant tally(board.network, board.slots) <= 2 * passes_left
    decreases passes_left

    if not untangle(edit board) { return }
    passes_left -= 1
  }
}

// Returns whether it changed anything. A trade can leave another pair crossing twice, so the board
// is only known to be clear once this returns false.
fn untangle(edit board: Board) -> Bool {
  claim identical(board.network, old board.network)
  claim if result { has_gained(board, old board) }
  claim if not result {
    identical(board, old board) and never_cross_twice(board.network, board.slots)
  }

  var has_changed = false
  for node in 0..board.network.clockwise.size {
    // The prover can find these by itself, but only by a long search.
    invariant identical(board.network, old board.network)
    invariant if has_changed { has_gained(board, old board) } else { identical(board, old board) }

    invariant if not has_changed {
      every done in 0..node { is_clear(board.network, board.slots, done) }
    }

    if untangle_node(edit board, node) { has_changed = true }
  }

  has_changed
}

fn untangle_node(edit board: Board, node: Int) -> Bool {
  proved require 0 <= node < board.network.clockwise.size
  claim identical(board.network, old board.network)
  claim if result { has_gained(board, old board) }
  claim if not result {
    identical(board, old board) and is_clear(board.network, board.slots, node)
  }

  found = crossings.crossing_legs(board, node)
  var has_changed = false
  for at, (first, second) in found {
    invariant if not has_changed {
      identical(board, old board) and every done in found[..at] {
        not cross_elsewhere(board.network, board.slots, done.0, done.1)
      }
    }

    if untangle_crossing(edit board, first, second) { has_changed = true }
  }

  has_changed
}

// The stretch may lead off along either edge of each route.
fn untangle_crossing(edit board: Board, first: Leg, second: Leg) -> Bool {
  proved require turns_meet(board.network, first, second)
  claim identical(board.network, old board.network)
  claim if result { has_gained(board, old board) } else { identical(board, old board) }
  claim if not result and turns_cross(board.network, board.slots, first, second) {
    not cross_elsewhere(board.network, board.slots, first, second)
  }

  proof walks.tips_cross_as_their_turns(board.network, board.slots, first, second)

  // Most crossings are on no stretch at all.
  if stretches.shared_edge(board.network, first, second) is none { return false }
  (a, b) = (board.network.leaving(first), board.network.leaving(second))

  // At a fork, a trade would move the route's other turns too, and could add crossings.
  other_a = board.network.joined(a) else return false
  other_b = board.network.joined(b) else return false

  // An earlier trade may have undone this crossing.
  if not crossings.cross(board, a, b) { return false }

  proof walks.is_joined_both_ways(board.network, a)
  proof walks.is_joined_both_ways(board.network, b)
  proof walks.either_tip_will_do(board.network, board.slots, a, b)
  trade_ahead(edit board, Pair { a, b })
    or trade_ahead(edit board, Pair { a, b: other_b })
    or trade_ahead(edit board, Pair { a: other_a, b })
    or trade_ahead(edit board, Pair { a: other_a, b: other_b })
}

// If two routes cross further on, trades their slots from here to there.
fn trade_ahead(edit board: Board, pair: Pair) -> Bool {
  proved require meet(board.network, pair.a, pair.b),
    cross_at(board.network, board.slots, pair.a, pair.b)
  claim identical(board.network, old board.network)
  claim if result { has_gained(board, old board) }
  claim if not result {
    identical(board, old board)
      and not cross_ahead(board.network, board.slots, pair.a, pair.b, board.network.edges.size)
  }

  distance = edges_to_next_crossing(board, pair) else return false
  proof trade_lowers_the_tally(board.network, board.slots, pair.a, pair.b, distance)
  proof trade_keeps_layers(board.network, board.slots, pair.a, pair.b, distance)
  trade(edit board, pair, distance)
  true
}

fn trade(edit board: Board, pair: Pair, distance: Int) {
  spec goal = traded(old board.network, old board.slots, pair.a, pair.b, distance)

  proved require after(board.network, pair.a, pair.b, distance) is not none
  claim identical(board.network, old board.network) and board.slots == goal

  var a = pair.a, b = pair.b
  for done in 0..distance {
    invariant after(board.network, a, b, distance - done) is not none
    invariant traded(board.network, board.slots, a, b, distance - done) == goal

    spec before = board.slots
    prove are_side_by_side(board.network, a, b)
    board.swap(board.network.edge_of(a.piece), board.slot(a.piece), board.slot(b.piece))
    prove board.slots == swapped(before, a.piece, b.piece)
    a = board.network.across(a.opposite())
    b = board.network.across(b.opposite())
  }
}

// Returns none if the routes part, or one of them ends or forks, before they cross.
fn edges_to_next_crossing(board: Board, pair: Pair) -> Int? {
  spec limit = board.network.edges.size
  spec distance = next_crossing(board.network, board.slots, pair.a, pair.b, limit)

  proved require meet(board.network, pair.a, pair.b)
  claim result == distance

  if not stretches.share_an_edge(board.network, pair.a, pair.b) { return none }

  // They cross where they change sides, which is quicker to see than whether their ends alternate.
  side = board.side(pair.a, pair.b)
  var a = pair.a, b = pair.b
  for passed in 0..board.network.edges.size {
    // They've stayed together so far, on the sides that they set out on.
    invariant meet(board.network, a, b) and are_side_by_side(board.network, a, b)
    invariant stretches.side_here(board.network, board.slots, a, b) == side
    invariant distance
      == plus(next_crossing(board.network, board.slots, a, b, limit - passed), passed)

    proof walks.meet_again(board.network, a, b)
    proof stretches.crossing_changes_sides(board.network, board.slots, a, b)
    behind = a.opposite()
    a = try board.network.onward(a)
    b = try board.network.onward(b)
    if not stretches.share_an_edge(board.network, a, b) {
      if board.network.branches_left(behind, a, b) == (side == :left) { return none }
      return passed + 1
    }

    if board.side(a, b) != side { return passed + 1 }
  }

  none
}

// Whether there are fewer crossings, and no line has been moved across a kept route.
spec fn has_gained(board: Board, before: Board) -> Bool {
  identical(board.network, before.network)
    and tally(board.network, board.slots) <= tally(before.network, before.slots) - 2
    and keeps_layers(board.network, before.slots, board.slots)
}
