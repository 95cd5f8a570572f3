// Removes double crossings. Where two routes cross twice on one stretch, they trade slots on the
// edges in between. That undoes both crossings, and gives the other lines no more than they had.

import ./board { Board }
import ./crossings
import ./stretches { Pair }

// Returns whether it changed anything. A trade can leave another pair crossing twice, so the board
// is only known to be clear once this returns false.
internal fn untangle(edit board: Board) -> Bool {
  var has_changed = false
  for node in 0..board.network.clockwise.size {
    for (first, second) in crossings.crossing_legs(board, node) {
      (a, b) = (first.start(), second.start())
      (other_a, other_b) = (board.network.across(a), board.network.across(b))
      for pair in [
        Pair { a, b },
        Pair { a, b: other_b },
        Pair { a: other_a, b },
        Pair { a: other_a, b: other_b },
      ] {
        if untangle_from(edit board, pair) { has_changed = true }
      }
    }
  }

  has_changed
}

// If two routes cross here and again further on, trades their slots in between.
fn untangle_from(edit board: Board, pair: Pair) -> Bool {
  // An earlier trade may have undone this crossing.
  if not crossings.cross(board, pair.a, pair.b) { return false }
  distance = edges_to_next_crossing(board, pair) else return false
  var a = pair.a, b = pair.b
  for _ in 0..distance {
    board.swap(board.network.edge_of(a.leg), board.slot(a.leg), board.slot(b.leg))
    a = board.network.across(a.opposite())
    b = board.network.across(b.opposite())
  }

  true
}

// Returns none if the routes part, or one of them ends, before they cross.
fn edges_to_next_crossing(board: Board, pair: Pair) -> Int? {
  var a = pair.a, b = pair.b
  for passed in 0..board.network.length(a.leg.route) {
    if not stretches.share_an_edge(board.network, a, b) { return none }
    a = try board.network.onward(a)
    b = try board.network.onward(b)
    if crossings.cross(board, a, b) { return passed + 1 }
  }

  none
}
