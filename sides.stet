// Keeps one route to a side, and has the other lines ordered around it.
//
// Lines are held to their sides of its main run (holds.stet), and of any branch that carries that
// run on without forking. A branch is meant to be ordered as usual, though, so the lines there are
// let go again, except for those that could then cross the route twice on one stretch. Very rarely,
// untangling a line that was let go pushes another across the main run. Then there's a second try,
// in which nothing is let go.
//
// Keeping right is keeping left for someone who travels the other way. So the kept route's tips
// here always head so that the outside is on their left.

part proofs/sides

import ./board { Board }
import ./crossings { Crossing, are_crossings_of }
import ./holds { Hold, Holds, are_tips_of, met_hold_leaves_a_layer }
import ./improve { improve }
import ./network as networks { Leg, Network, Piece, Side, Tip, is_route }
import ./proofs/outermost
import ./proofs/skirts { Kept, goes_on, is_carried_on, is_in_its_layer, is_layered, keeps }
import ./proofs/walks
import ./rules { are_side_by_side, is_outermost, never_cross_twice }
import ./stretches { Pair, next_edge, pairs_ahead, parting }

// Moves a route to one side, and improves the orders around it. Returns the crossings.
internal fn keep_to_side(edit board: Board, route: Int, side: Side) -> List<List<Crossing>> {
  proved require is_route(board.network, route)
  claim identical(board.network, old board.network)
  claim are_crossings_of(result, board) and never_cross_twice(board.network, board.slots)
  claim is_outermost(board.network, board.slots, route, side)

  tips = kept_tips(board.network, route, side)
  holds = Holds(board, route, tips)
  eased = holds.without(pieces_to_let_go(board.network, holds))
  eased.enforce(edit board)
  var found = improve(edit board, eased)
  if not are_met_on_main_run(board, holds) {
    holds.enforce(edit board)
    found = improve(edit board, holds)
  }

  proof main_run_is_outermost(holds, board, tips, route, side)
  found
}

// Returns the pieces of a route's main run, and of any branch that carries it on without forking.
// So each stretch that has one of these has only these, and untangling can't break their holds.
fn kept_tips(network: Network, route: Int, side: Side) -> Kept {
  proved require 0 <= route < network.routes.size
  claim are_tips_of(result, network, route) and is_carried_on(network, result)
  claim has_main_run(result, network, route, side)

  steps = network.routes[route].edges.size
  var tips: Kept = Map()
  if steps == 0 { return tips }
  proof networks.main_run_has_the_first_pieces(network, route, steps - 1)
  for index in 0..steps {
    tips[index] = Tip { piece: Piece { route, index }, is_start: side == :left }
  }

  (first, last) =
    (Piece { route, index: 0 }.start().opposite(), Piece { route, index: steps - 1 }.start())
  proof main_run_is_open_at_its_ends(network, tips, route, side)
  carry_on(network, edit tips, last, side, first)
  carry_on(network, edit tips, first, side.opposite(), none)
  tips
}

// Adds the pieces beyond a tip, which has the outside on this side, until the route ends or forks.
fn carry_on(network: Network, edit tips: Kept, end: Tip, side: Side, _other_end: Tip?) {
  spec route = end.piece.route

  proved require are_tips_of(tips, network, route), keeps(tips, end, side)
  proved require is_open_at(network, tips, end, _other_end)
  proved require if _other_end is some(other) { keeps(tips, other, side.opposite()) }
  claim are_tips_of(tips, network, route) and is_open_at(network, tips, none, _other_end)
  claim every index, tip in old tips { tips.get(index) == tip }

  var tip = end
  for added in 0..network.length(end.piece.route) {
    invariant are_tips_of(tips, network, route) and tips.size > added and keeps(tips, tip, side)
    invariant is_open_at(network, tips, tip, _other_end)
    invariant every index, known in old tips { tips.get(index) == known }

    next = network.onward(tip) else return
    proof walks.is_joined_both_ways(network, tip.opposite())
    proof never_comes_back_head_on(network, tips, tip, side, _other_end)
    if tips.has(next.piece.index) { return }
    tips[next.piece.index] = if side == :left { next } else { next.opposite() }
    tip = next
  }

  proof pigeonhole_in_range(tips.keys(), index => index, 0, network.length(route))
}

// Returns the held pieces beside a branch. A line that comes from the main run is left out if
// crossing there could be its second crossing on the stretch.
fn pieces_to_let_go(network: Network, holds: Holds) -> Set<Piece> {
  proved require holds.fit(network)

  var stay_held = Set<Piece>()
  for _, hold in holds.by_piece {
    for (exit, outside) in exits_of(network, hold) {
      if could_cross_twice(network, exit, outside) {
        stay_held.extend(pairs_ahead(network, exit).map(pair => pair.a.piece))
      }
    }
  }

  var let_go = Set<Piece>()
  for piece, hold in holds.by_piece {
    if not is_on_main_run(network, hold.kept) and not stay_held.has(piece) { let_go.add(piece) }
  }

  let_go
}

// The ways that a held pair heads off the main run onto a branch, each with the side that's
// outside.
fn exits_of(network: Network, hold: Hold) -> List<(Pair, Side)> {
  proved require are_side_by_side(network, hold.line, hold.kept)
  claim every exit in result { are_side_by_side(network, exit.0.a, exit.0.b) }

  if not is_on_main_run(network, hold.kept) { return [] }
  pair = Pair { a: hold.line, b: hold.kept }
  [(pair, Side.left), (pair.opposite(), Side.right)].filter(
    exit => next_edge(network, exit.0) is some(next) and not is_on_main_run(network, next.b)
  )
}

// Whether a pair that heads off the main run might cross both there and at the other end of their
// stretch.
fn could_cross_twice(network: Network, exit: Pair, outside: Side) -> Bool {
  proved require are_side_by_side(network, exit.a, exit.b)

  // If they part back there, only a line that leaves to the outside has a reason to cross.
  back = exit.opposite()
  if parting(network, back) is some(side) { return side == outside.opposite() }

  // If they part at neither end, it might gain by crossing on a branch at each.
  parting(network, exit) is none
    and pairs_ahead(network, back).any(pair => not is_on_main_run(network, pair.b))
}

fn is_on_main_run(network: Network, tip: Tip) -> Bool {
  proved require network.has(tip.piece)

  tip.piece.index < network.routes[tip.piece.route].edges.size
}

fn are_met_on_main_run(board: Board, holds: Holds) -> Bool {
  proved require holds.fit(board.network)
  claim result == is_main_run_held(board, holds)

  for _, hold in holds.by_piece {
    if is_on_main_run(board.network, hold.kept) and not hold.is_met(board) { return false }
  }

  true
}
