// Holds each line that runs beside a kept route on one side of it. That's the inside, unless the
// line skirts the route, by joining it from the outside and leaving to the outside again. On the
// inside such a line would cross it twice on one stretch, so it's held on the outside.
//
// The kept route's tips always head so that the outside is on their left.

part proofs/holds

import ./board { Board, has_moved, has_same_edges }
import ./network as networks { Network, Piece, Side, Tip }
import ./proofs/skirts {
  Kept, goes_on, is_carried_on, is_in_its_layer, is_layered, keeps, skirts, skirts_all_along,
}
import ./rules { are_side_by_side, are_slots_for }
import ./stretches { Pair }

// A line has to be on this side of the kept route, which sets out beside it.
internal data Hold { line: Tip, kept: Tip, side: Side }

internal type Holds { route: Int?, pub readonly by_piece: Map<Piece, Hold> }

// With no route chosen, every line is free.
internal fn Holds.empty() -> Holds {
  claim every network: Network { result.fit(network) }

  Holds { route: none, by_piece: Map() }
}

// Holds every line beside these pieces of a route.
internal fn Holds.new(board: Board, route: Int, tips: Kept) -> Holds {
  spec network = board.network

  proved require are_tips_of(tips, network, route), is_carried_on(network, tips)
  claim result.fit(network) and result.are_for(network, tips)

  var by_piece = Map<Piece, Hold>()
  for _, kept in tips {
    invariant are_right(by_piece, network, tips)
    invariant every at, done in tips { _rest.has(at) or has_all_beside(by_piece, network, done) }

    spec before = by_piece
    lines = board.neighbors(kept)
    for done, line in lines {
      invariant every piece, _ in before { by_piece.has(piece) }
      invariant every at in 0..done { by_piece.has(lines[at].piece) }

      side = side_for(board.network, by_piece, tips, Pair { a: line, b: kept })
      by_piece[line.piece] = Hold { line, kept, side }
    }
  }

  Holds { route, by_piece }
}

// A line has one side all along a stretch, so each stretch is only walked from its first edge.
fn side_for(network: Network, known: Map<Piece, Hold>, _tips: Kept, pair: Pair) -> Side {
  proved require are_side_by_side(network, pair.a, pair.b), keeps(_tips, pair.b, :left)
  proved require are_right(known, network, _tips), is_carried_on(network, _tips)
  proved require are_tips_of(_tips, network, pair.b.piece.route)
  claim (result == :left) == skirts(network, pair.a, pair.b, :left)

  // A hold on the next edge in either direction is on the same stretch.
  proof next_hold_agrees(network, known, _tips, pair, :left)
  proof next_hold_agrees(network, known, _tips, pair.opposite(), :right)
  if side_on_next_edge(network, known, pair) is some(side) { return side }
  if side_on_next_edge(network, known, pair.opposite()) is some(side) { return side }
  is_skirting = stretches.parting(network, pair) == :left
    and stretches.parting(network, pair.opposite()) == :right
  if is_skirting { :left } else { :right }
}

fn side_on_next_edge(network: Network, known: Map<Piece, Hold>, pair: Pair) -> Side? {
  proved require are_side_by_side(network, pair.a, pair.b)

  next = try stretches.next_edge(network, pair)
  known.get(next.a.piece)?.side
}

// The same holds, except for those on these pieces.
internal fn Holds.without(self, pieces: Set<Piece>) -> Holds {
  claim every network: Network {
    if @fit(network) { result.fit(network) }
  }

  var by_piece = Map<Piece, Hold>()
  for piece, hold in @by_piece {
    if not pieces.has(piece) { by_piece[piece] = hold }
  }

  Holds { route: @route, by_piece }
}

internal fn Hold.is_met(self, board: Board) -> Bool {
  proved require are_side_by_side(board.network, @line, @kept)

  board.side(@line, @kept) == @side
}

// Moves each line that's on the wrong side to just across the kept route.
internal fn Holds.enforce(self, edit board: Board) {
  proved require @fit(board.network)
  claim has_same_edges(board, old board)
  claim @leave_layers(board.network, board.slots)

  broken = @broken(board)
  for done, hold in broken {
    // A move meets its own hold, and leaves the others as they were.
    invariant has_same_edges(board, old board) and @are_broken(board, broken, done)

    spec before = board
    proof first_is_broken(self, board, broken, done)
    board.move(hold.line, board.lane(hold.kept))
    proof move_meets_one_more(self, before, board, broken, done)
  }

  proof met_holds_leave_layers(self, board, broken)
}

// The lines nearest to the kept route come first, so that moving them leaves them in their order.
fn Holds.broken(self, board: Board) -> List<Hold> {
  proved require @fit(board.network)
  claim @are_broken(board, result, 0)

  var broken = List<Hold>()
  for _, hold in @by_piece {
    invariant broken.all_distinct(each => each)
    invariant every each in broken { @by_piece.get(each.line.piece) == each }
    invariant every piece, each in @by_piece {
      broken.has(each) == not (_rest.has(piece) or each.is_met(board))
    }

    if not hold.is_met(board) { broken.push(hold) }
  }

  // If the sort's key looked the lanes up, a program that imports the package couldn't prove this.
  var keyed = broken.map(hold => ((board.lane(hold.line) - board.lane(hold.kept)).abs(), hold))
  keyed.sort_by(each => each.0)
  keyed.map(each => each.1)
}

// The first and the last slot that a piece may move to. A held line and the kept route can't pass
// each other.
internal fn Holds.room(self, board: Board, piece: Piece) -> (Int, Int) {
  proved require board.network.has(piece)
  claim 0 <= result.0 <= board.slot(piece) <= result.1 < board.width(piece)

  (slot, last) = (board.slot(piece), board.width(piece) - 1)
  if @route != piece.route and not @by_piece.has(piece) { return (0, last) }
  order = board.orders[board.network.edge_of(piece)]
  walls = order.map(other => @is_held_by(piece, other) or @is_held_by(other, piece))
  (
    if walls[..slot].find_last_where(is_wall => is_wall) is some(at) { at + 1 } else { 0 },
    if walls[slot + 1..].find(true) is some(at) { slot + at } else { last },
  )
}

fn Holds.is_held_by(self, piece: Piece, other: Piece) -> Bool {
  @route == other.route and @by_piece.has(piece)
}
