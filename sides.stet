// Keeps one route to a side, by holding the lines that run beside it on the inside. The exception
// is a line that skirts it, by joining it from the outside and leaving to the outside again. On the
// inside that line would cross it twice on one stretch, so it's held on the outside.
//
// Keeping right is keeping left for someone who travels the other way. So the kept route's tips
// here always head so that the outside is on their left.

part proofs/sides

import ./board { Board, has_moved, has_same_edges }
import ./network as networks { Leg, Network, Piece, Side, Tip }
import ./proofs/outermost { is_main_run_layered }
import ./proofs/skirts {
  Kept, goes_on, is_carried_on, is_in_its_layer, is_layered, keeps, skirts, skirts_all_along,
}
import ./proofs/walks
import ./rules { are_side_by_side, are_slots_for }
import ./stretches { Pair }

// A line has to be on this side of the kept route, which sets out beside it.
data Hold { line: Tip, kept: Tip, side: Side }

internal type Holds { route: Int?, by_piece: Map<Piece, Hold> }

// With no route chosen, every line is free.
internal fn Holds.empty() -> Holds {
  claim every network: Network { result.fit(network) }

  Holds { route: none, by_piece: Map() }
}

// Returns the pieces of a route's main run, and of any branch that carries it on without forking.
// So each stretch that has one of these has only these, and untangling can't break their holds.
internal fn kept_tips(network: Network, route: Int, side: Side) -> Kept {
  proved require 0 <= route < network.routes.size
  claim are_tips_of(result, network, route) and is_carried_on(network, result)
  claim has_main_run(result, network, route, side)

  steps = network.routes[route].edges.size
  var tips: Kept = Map()
  if steps == 0 { return tips }
  proof networks.main_run_has_the_first_pieces(network, route, steps - 1)
  for index in 0..steps {
    tips[index] = Tip { piece: Piece { route, index }, is_start: side == :left }
  }

  (first, last) =
    (Piece { route, index: 0 }.start().opposite(), Piece { route, index: steps - 1 }.start())
  proof main_run_is_open_at_its_ends(network, tips, route, side)
  carry_on(network, edit tips, last, side, first)
  carry_on(network, edit tips, first, side.opposite(), none)
  tips
}

// Adds the pieces beyond a tip, which has the outside on this side, until the route ends or forks.
fn carry_on(network: Network, edit tips: Kept, end: Tip, side: Side, _other_end: Tip?) {
  spec route = end.piece.route

  proved require are_tips_of(tips, network, route), keeps(tips, end, side)
  proved require is_open_at(network, tips, end, _other_end)
  proved require if _other_end is some(other) { keeps(tips, other, side.opposite()) }
  claim are_tips_of(tips, network, route) and is_open_at(network, tips, none, _other_end)
  claim every index, tip in old tips { tips.get(index) == tip }

  var tip = end
  for added in 0..network.length(end.piece.route) {
    invariant are_tips_of(tips, network, route) and tips.size > added and keeps(tips, tip, side)
    invariant is_open_at(network, tips, tip, _other_end)
    invariant every index, known in old tips { tips.get(index) == known }

    next = network.onward(tip) else return
    proof walks.is_joined_both_ways(network, tip.opposite())
    proof never_comes_back_head_on(network, tips, tip, side, _other_end)
    if tips.has(next.piece.index) { return }
    tips[next.piece.index] = if side == :left { next } else { next.opposite() }
    tip = next
  }

  proof pigeonhole_in_range(tips.keys(), index => index, 0, network.length(route))
}

// Holds every line beside these pieces of a route.
internal fn Holds.new(board: Board, route: Int, tips: Kept) -> Holds {
  spec network = board.network

  proved require are_tips_of(tips, network, route), is_carried_on(network, tips)
  claim result.fit(network) and result.are_for(network, tips)

  var by_piece = Map<Piece, Hold>()
  for _, kept in tips {
    invariant are_right(by_piece, network, tips)
    invariant every at, done in tips { _rest.has(at) or has_all_beside(by_piece, network, done) }

    spec before = by_piece
    lines = board.neighbors(kept)
    for done, line in lines {
      invariant every piece, _ in before { by_piece.has(piece) }
      invariant every at in 0..done { by_piece.has(lines[at].piece) }

      side = side_for(board.network, by_piece, tips, Pair { a: line, b: kept })
      by_piece[line.piece] = Hold { line, kept, side }
    }
  }

  Holds { route, by_piece }
}

// A line has one side all along a stretch, so each stretch is only walked from its first edge.
fn side_for(network: Network, known: Map<Piece, Hold>, _tips: Kept, pair: Pair) -> Side {
  proved require are_side_by_side(network, pair.a, pair.b), keeps(_tips, pair.b, :left)
  proved require are_right(known, network, _tips), is_carried_on(network, _tips)
  proved require are_tips_of(_tips, network, pair.b.piece.route)
  claim (result == :left) == skirts(network, pair.a, pair.b, :left)

  // A hold on the next edge in either direction is on the same stretch.
  proof next_hold_agrees(network, known, _tips, pair, :left)
  proof next_hold_agrees(network, known, _tips, pair.opposite(), :right)
  if side_on_next_edge(network, known, pair) is some(side) { return side }
  if side_on_next_edge(network, known, pair.opposite()) is some(side) { return side }
  is_skirting = stretches.parting(network, pair) == :left
    and stretches.parting(network, pair.opposite()) == :right
  if is_skirting { :left } else { :right }
}

fn side_on_next_edge(network: Network, known: Map<Piece, Hold>, pair: Pair) -> Side? {
  proved require are_side_by_side(network, pair.a, pair.b)

  next = try stretches.next_edge(network, pair)
  known.get(next.a.piece)?.side
}

// Lets go of the lines beside a branch, so that its edges are ordered as usual. One that comes from
// the main run stays held if crossing there could be its second crossing on the stretch.
internal fn Holds.eased(self, network: Network) -> Holds {
  proved require @fit(network)
  claim result.fit(network)

  var stay_held = Set<Piece>()
  for _, hold in @by_piece {
    for (pair, outside) in exits_of(network, hold) {
      if could_cross_twice(network, pair, outside) {
        stay_held.extend(pieces_beyond(network, pair))
      }
    }
  }

  var by_piece = Map<Piece, Hold>()
  for piece, hold in @by_piece {
    if is_on_main_run(network, hold.kept) or stay_held.has(piece) { by_piece[piece] = hold }
  }

  Holds { route: @route, by_piece }
}

// The ways that a held pair heads off the main run onto a branch, each with the side that's
// outside.
fn exits_of(network: Network, hold: Hold) -> List<(Pair, Side)> {
  proved require are_side_by_side(network, hold.line, hold.kept)
  claim every exit in result { are_side_by_side(network, exit.0.a, exit.0.b) }

  if not is_on_main_run(network, hold.kept) { return [] }
  pair = Pair { a: hold.line, b: hold.kept }
  [(pair, Side.left), (pair.opposite(), Side.right)].filter(
    exit => not pieces_beyond(network, exit.0).is_empty()
  )
}

// Whether a pair that heads off the main run might cross both there and at the other end of their
// stretch. Where they part, the way that the line leaves settles whether it crosses.
fn could_cross_twice(network: Network, exit: Pair, outside: Side) -> Bool {
  proved require are_side_by_side(network, exit.a, exit.b)

  if stretches.parting(network, exit.opposite()) is some(side) { return side == outside.opposite() }
  stretches.parting(network, exit) is none and reaches_a_branch(network, exit.opposite())
}

// Whether a pair's stretch leaves the kept route's main run, somewhere ahead.
fn reaches_a_branch(network: Network, start: Pair) -> Bool {
  proved require are_side_by_side(network, start.a, start.b)

  var pair = start
  for _ in 0..network.edges.size {
    pair = stretches.next_edge(network, pair) else break
    if not is_on_main_run(network, pair.b) { return true }
  }

  false
}

// If the kept route's main run ends ahead, returns the line's pieces on the rest of their stretch.
fn pieces_beyond(network: Network, end: Pair) -> List<Piece> {
  proved require are_side_by_side(network, end.a, end.b)

  var pair = end, pieces = List<Piece>()
  for _ in 0..network.edges.size {
    pair = stretches.next_edge(network, pair) else break
    if is_on_main_run(network, pair.b) { break }
    pieces.push(pair.a.piece)
  }

  pieces
}

fn is_on_main_run(network: Network, tip: Tip) -> Bool {
  proved require network.has(tip.piece)

  tip.piece.index < network.routes[tip.piece.route].edges.size
}

internal fn Holds.are_met_on_main_run(self, board: Board) -> Bool {
  proved require @fit(board.network)
  claim result == @keep_main_run(board)

  for _, hold in @by_piece {
    if is_on_main_run(board.network, hold.kept) and not hold.is_met(board) { return false }
  }

  true
}

fn Hold.is_met(self, board: Board) -> Bool {
  proved require are_side_by_side(board.network, @line, @kept)

  board.side(@line, @kept) == @side
}

// Moves each line that's on the wrong side to just across the kept route.
internal fn Holds.enforce(self, edit board: Board) {
  proved require @fit(board.network)
  claim has_same_edges(board, old board)
  claim @leave_layers(board.network, board.slots)

  broken = @broken(board)
  for done, hold in broken {
    // A move meets its own hold, and leaves the others as they were.
    invariant has_same_edges(board, old board) and @are_broken(board, broken, done)

    spec before = board
    proof first_is_broken(self, board, broken, done)
    board.move(hold.line, board.lane(hold.kept))
    proof move_meets_one_more(self, before, board, broken, done)
  }

  proof met_holds_leave_layers(self, board, broken)
}

// The lines nearest to the kept route come first, so that moving them leaves them in their order.
fn Holds.broken(self, board: Board) -> List<Hold> {
  proved require @fit(board.network)
  claim @are_broken(board, result, 0)

  var broken = List<Hold>()
  for _, hold in @by_piece {
    invariant broken.all_distinct(each => each)
    invariant every each in broken { @by_piece.get(each.line.piece) == each }
    invariant every piece, each in @by_piece {
      broken.has(each) == not (_rest.has(piece) or each.is_met(board))
    }

    if not hold.is_met(board) { broken.push(hold) }
  }

  // If the sort's key looked the lanes up, a program that imports the package couldn't prove this.
  var keyed = broken.map(hold => ((board.lane(hold.line) - board.lane(hold.kept)).abs(), hold))
  keyed.sort_by(each => each.0)
  keyed.map(each => each.1)
}

// The first and the last slot that a piece may move to. A held line and the kept route can't pass
// each other.
internal fn Holds.room(self, board: Board, piece: Piece) -> (Int, Int) {
  proved require board.network.has(piece)
  claim 0 <= result.0 <= board.slot(piece) <= result.1 < board.width(piece)

  (slot, last) = (board.slot(piece), board.width(piece) - 1)
  if @route != piece.route and not @by_piece.has(piece) { return (0, last) }
  order = board.orders[board.network.edge_of(piece)]
  walls = order.map(other => @is_held_by(piece, other) or @is_held_by(other, piece))
  (
    if walls[..slot].find_last_where(is_wall => is_wall) is some(at) { at + 1 } else { 0 },
    if walls[slot + 1..].find(true) is some(at) { slot + at } else { last },
  )
}

fn Holds.is_held_by(self, piece: Piece, other: Piece) -> Bool {
  @route == other.route and @by_piece.has(piece)
}
