// Keeps one route to a side, by holding the lines that run beside it on its other side.
// The exception is a line that skirts it, by joining it from the outside and leaving to the outside
// again. On the inside that line would cross it twice on one stretch, so it's held on the outside.
//
// Keeping right is keeping left for someone who travels the other way. So the kept route's tips
// here always head so that the outside is on their left.

import ./board { Board, has_same_edges }
import ./network as networks { Network, Piece, Tip }
import ./rules { are_side_by_side }
import ./stretches { Pair, Side }

// A line has to be on this side of the kept route, which sets out beside it.
data Hold { line: Tip, kept: Tip, side: Side }

internal type Holds { route: Int?, by_piece: Map<Piece, Hold> }

// With no route chosen, every line is free.
internal fn Holds.empty() -> Holds {
  claim every network: Network { result.fit(network) }

  Holds { route: none, by_piece: Map() }
}

// Holds every line beside a route's main run, and beside any branch that carries that run on
// without forking. Untangling breaks none of these, since they cover each of their stretches to its
// ends.
internal fn Holds.new(board: Board, route: Int, side: Side) -> Holds {
  proved require 0 <= route < board.network.routes.size
  claim result.fit(board.network)

  var by_piece = Map<Piece, Hold>()
  for _, kept in kept_tips(board.network, route, side) {
    for line in board.neighbors(kept) {
      pair = Pair { a: line, b: kept }
      by_piece[line.piece] = Hold { line, kept, side: side_for(board.network, by_piece, pair) }
    }
  }

  Holds { route, by_piece }
}

// Returns a tip for each of those pieces of the route, by its index.
fn kept_tips(network: Network, route: Int, side: Side) -> Map<Int, Tip> {
  proved require 0 <= route < network.routes.size
  claim are_tips_of(result, network, route)

  steps = network.routes[route].edges.size
  var tips = Map<Int, Tip>()
  if steps == 0 { return tips }
  proof networks.run_is_on_its_pieces(network, route, 0)
  for index in 0..steps {
    tips[index] = Tip { piece: Piece { route, index }, is_start: side == :left }
  }

  (first, last) = (Piece { route, index: 0 }, Piece { route, index: steps - 1 })
  carry_on(network, edit tips, last.start(), side)
  carry_on(network, edit tips, first.start().opposite(), side.opposite())
  tips
}

// Adds the pieces beyond a tip, which has the outside on this side, until the route ends or forks.
fn carry_on(network: Network, edit tips: Map<Int, Tip>, end: Tip, side: Side) {
  proved require network.has(end.piece), are_tips_of(tips, network, end.piece.route)
  claim are_tips_of(tips, network, end.piece.route)

  var tip = end
  for _ in 0..network.length(end.piece.route) {
    tip = network.onward(tip) else return
    if tips.has(tip.piece.index) { return }
    tips[tip.piece.index] = if side == :left { tip } else { tip.opposite() }
  }
}

// A line has one side all along a stretch, so each stretch is only walked from its first edge.
fn side_for(network: Network, known: Map<Piece, Hold>, pair: Pair) -> Side {
  proved require are_side_by_side(network, pair.a, pair.b)

  for end in [pair, pair.opposite()] {
    if stretches.next_edge(network, end) is some(next) and known.get(next.a.piece) is some(hold) {
      return hold.side
    }
  }

  if stretches.parting(network, pair) == :left
      and stretches.parting(network, pair.opposite()) == :right {
    :left
  } else {
    :right
  }
}

// Lets go of the lines beside a branch, so that its edges are ordered as usual. One that comes from
// the main run stays held if crossing there could be its second crossing on the stretch.
internal fn Holds.eased(self, network: Network) -> Holds {
  proved require @fit(network)
  claim result.fit(network)

  var exits = List<(Pair, Side)>(), stay_held = Set<Piece>()
  for _, hold in @by_piece {
    invariant every exit in exits { are_side_by_side(network, exit.0.a, exit.0.b) }

    exits.append(exits_of(network, hold))
  }

  for (pair, outside) in exits {
    is_from_outside = stretches.parting(network, pair.opposite()) == outside.opposite()
    is_at_both_ends = exits.count(exit => exit.0.a.piece.route == pair.a.piece.route) > 1
    if is_from_outside or (is_at_both_ends and stretches.parting(network, pair) is none) {
      stay_held.extend(pieces_beyond(network, pair))
    }
  }

  var by_piece = Map<Piece, Hold>()
  for piece, hold in @by_piece {
    if is_on_main_run(network, hold.kept) or stay_held.has(piece) { by_piece[piece] = hold }
  }

  Holds { route: @route, by_piece }
}

// The ways that a held pair heads off the main run onto a branch, each with the side that's
// outside.
fn exits_of(network: Network, hold: Hold) -> List<(Pair, Side)> {
  proved require are_side_by_side(network, hold.line, hold.kept)
  claim every exit in result { are_side_by_side(network, exit.0.a, exit.0.b) }

  if not is_on_main_run(network, hold.kept) { return [] }
  pair = Pair { a: hold.line, b: hold.kept }
  [(pair, Side.left), (pair.opposite(), Side.right)].filter(
    exit => not pieces_beyond(network, exit.0).is_empty()
  )
}

// If the kept route's main run ends ahead, returns the line's pieces on the rest of their stretch.
fn pieces_beyond(network: Network, end: Pair) -> List<Piece> {
  proved require are_side_by_side(network, end.a, end.b)

  var pair = end, pieces = List<Piece>()
  for _ in 0..network.edges.size {
    pair = stretches.next_edge(network, pair) else break
    if is_on_main_run(network, pair.b) { break }
    pieces.push(pair.a.piece)
  }

  pieces
}

fn is_on_main_run(network: Network, tip: Tip) -> Bool {
  proved require network.has(tip.piece)

  tip.piece.index < network.routes[tip.piece.route].edges.size
}

internal fn Holds.are_met_on_main_run(self, board: Board) -> Bool {
  proved require @fit(board.network)

  for _, hold in @by_piece {
    if is_on_main_run(board.network, hold.kept) and not hold.is_met(board) { return false }
  }

  true
}

fn Hold.is_met(self, board: Board) -> Bool {
  proved require are_side_by_side(board.network, @line, @kept)

  board.side(@line, @kept) == @side
}

// Moves each line that's on the wrong side to just across the kept route. The nearest go first, so
// they stay in their order.
internal fn Holds.enforce(self, edit board: Board) {
  proved require @fit(board.network)
  claim has_same_edges(board, old board)

  var strays = @by_piece.values().filter(hold => not hold.is_met(board))
  strays.sort_by(hold => (board.lane(hold.line) - board.lane(hold.kept)).abs())
  prove every hold in strays { are_side_by_side(board.network, hold.line, hold.kept) }
  for hold in strays {
    invariant has_same_edges(board, old board)

    board.move(hold.line, board.lane(hold.kept))
  }
}

// The first and the last slot that a piece may move to. A held line and the kept route can't pass
// each other.
internal fn Holds.room(self, board: Board, piece: Piece) -> (Int, Int) {
  proved require board.network.has(piece)
  claim 0 <= result.0 <= board.slot(piece) <= result.1 < board.width(piece)

  (slot, last) = (board.slot(piece), board.width(piece) - 1)
  if @route != piece.route and not @by_piece.has(piece) { return (0, last) }
  order = board.orders[board.network.edge_of(piece)]
  walls = order.map(other => @is_held_by(piece, other) or @is_held_by(other, piece))
  (
    if walls[..slot].find_last_where(is_wall => is_wall) is some(at) { at + 1 } else { 0 },
    if walls[slot + 1..].find(true) is some(at) { slot + at } else { last },
  )
}

fn Holds.is_held_by(self, piece: Piece, other: Piece) -> Bool {
  @route == other.route and @by_piece.has(piece)
}

// Whether each hold is on a line that runs beside the kept route.
internal spec fn Holds.fit(self, network: Network) -> Bool {
  every piece, hold in @by_piece {
    hold.line.piece == piece
      and are_side_by_side(network, hold.line, hold.kept)
      and @route == hold.kept.piece.route
      and @route != piece.route
  }
}

spec fn are_tips_of(tips: Map<Int, Tip>, network: Network, route: Int) -> Bool {
  every index, tip in tips {
    tip.piece == Piece { route, index } and network.has(tip.piece)
  }
}
