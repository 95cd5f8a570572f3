// Redraws one route in its cheapest lanes, while the other lines keep their order.

import ./board { Board, has_same_edges }
import ./course { Limb }
import ./holds { Holds }
import ./junction { Junction }
import ./loops
import ./network { Piece, is_route }
import ./outline { Place, are_places, unfold }
import ./survey { Gap, gap_at, is_gap, survey }

// What to do with a route that can't gain by moving: leave it, or move it as far to one side as it
// can go for free.
internal type Tie = stay | keep_left | keep_right

// Lifts a route out and lays it back in the lanes where it crosses the fewest other lines, or
// nearly so if its branches close a loop. Returns whether that's fewer than before.
internal fn redraw(edit board: Board, holds: Holds, route: Int, tie: Tie) -> ignorable Bool {
  proved require is_route(board.network, route)
  claim identical(board.network, old board.network)

  length = board.network.length(route)
  var is_done = List.filled(length, false), has_gained = false
  for at in 0..length {
    // The search keeps left, so to keep right, the route is followed backward.
    root = if tie == :keep_right {
      Piece { route, index: length - 1 - at }.start().opposite()
    } else {
      Piece { route, index: at }.start()
    }

    if is_done[root.piece.index] { continue }
    places = unfold(board.network, root)
    for place in places { is_done[place.tip.piece.index] = true }
    if places.size > 1 and redraw_tree(edit board, holds, route, places, tie) { has_gained = true }
  }

  has_gained
}

// Does that for a set of the route's pieces that no turn joins to the rest.
fn redraw_tree(edit board: Board, holds: Holds, route: Int, places: [Place], tie: Tie) -> Bool {
  proved require is_route(board.network, route),
    places.size > 1,
    are_places(places, board.network, route)
  claim identical(board.network, old board.network)

  gaps = places.map(place => gap_at(board, holds, place.tip))
  present = gaps.map(gap => gap.lane - gap.first)
  limbs = List.filled_by(places.size - 1, at => limb_of(board, places, gaps, at + 1))
  prove every at, gap in gaps { course.lane_count(limbs, at) == gap.last - gap.first + 1 }
  is_ring = board.network.lines[route].is_simple and places[limbs.size].original == 0
  best = if is_ring {
    course.cheapest_circuit(limbs)
  } else {
    loops.cheapest(places, limbs, present)
  }

  has_gained = best.cost < course.cost(limbs, present)
  if has_gained or tie != :stay {
    for at, gap in gaps {
      invariant has_same_edges(board, old board)

      prove 0 <= best.lanes[at] <= gap.last - gap.first
      board.move(gap.tip, gap.first + best.lanes[at])
    }
  }

  has_gained
}

fn limb_of(board: Board, places: [Place], gaps: [Gap], at: Int) -> Limb {
  proved require 0 < at < places.size, are_places(places, board.network, places[0].tip.piece.route)
  proved require gaps.size == places.size, every gap in gaps { is_gap(gap, board) }
  claim is_limb_of(result, places, gaps, at)

  Place { parent, is_ahead, .. } = places[at]
  if not is_ahead {
    return Limb { parent, junction: survey(board, gaps[at], gaps[parent]) }
  }

  // A junction costs the same whichever of its sides is taken first.
  Junction { incoming, outgoing } = take survey(board, gaps[parent], gaps[at])
  Limb { parent, junction: Junction { incoming: outgoing, outgoing: incoming } }
}

spec fn is_limb_of(limb: Limb, places: [Place], gaps: [Gap], at: Int) -> Bool {
  0 < at < places.size
    and gaps.size == places.size
    and limb.parent == places[at].parent
    and 0 <= limb.parent < at
    and limb.junction.incoming.size == gaps[at].last - gaps[at].first
    and limb.junction.outgoing.size == gaps[limb.parent].last - gaps[limb.parent].first
}
