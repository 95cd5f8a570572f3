// Keeps one route to a side, by holding the lines that run beside it on its other side.
// The exception is a line that skirts it, by joining it from the outside and leaving to the outside
// again. On the inside that line would cross it twice on one stretch, so it's held on the outside.
//
// Keeping right is keeping left for someone who travels the other way. So the kept route's tips
// here always head so that the outside is on their left.

import ./board { Board, has_same_edges }
import ./network { Network, Piece, Tip }
import ./stretches { Pair, Side }

// A line has to be on this side of the kept route, which sets out beside it.
data Hold { line: Tip, kept: Tip, side: Side }

internal type Holds { route: Int?, by_piece: Map<Piece, Hold> }

// With no route chosen, every line is free.
internal fn Holds.empty() -> Holds { Holds { route: none, by_piece: Map() } }

// Holds every line beside a route's main run, and beside any branch that carries that run on
// without forking. Untangling breaks none of these, since they cover each of their stretches to its
// ends.
internal fn Holds.new(board: Board, route: Int, side: Side) -> Holds {
  var by_piece = Map<Piece, Hold>()
  for _, kept in kept_tips(board.network, route, side) {
    for line in board.neighbors(kept) {
      pair = Pair { a: line, b: kept }
      by_piece[line.piece] = Hold { line, kept, side: side_for(board.network, by_piece, pair) }
    }
  }

  Holds { route, by_piece }
}

// Returns a tip for each of those pieces of the route, by its index.
fn kept_tips(network: Network, route: Int, side: Side) -> Map<Int, Tip> {
  steps = network.routes[route].edges.size
  var tips = Map<Int, Tip>()
  if steps == 0 { return tips }
  for index in 0..steps {
    tips[index] = Tip { piece: Piece { route, index }, is_start: side == :left }
  }

  (first, last) = (Piece { route, index: 0 }, Piece { route, index: steps - 1 })
  carry_on(network, edit tips, last.start(), side)
  carry_on(network, edit tips, first.start().opposite(), side.opposite())
  tips
}

// Adds the pieces beyond a tip, which has the outside on this side, until the route ends or forks.
fn carry_on(network: Network, edit tips: Map<Int, Tip>, end: Tip, side: Side) {
  var tip = end
  for _ in 0..network.length(end.piece.route) {
    tip = network.onward(tip) else return
    if tips.has(tip.piece.index) { return }
    tips[tip.piece.index] = if side == :left { tip } else { tip.opposite() }
  }
}

// A line has one side all along a stretch, so each stretch is only walked from its first edge.
fn side_for(network: Network, known: Map<Piece, Hold>, pair: Pair) -> Side {
  for end in [pair, pair.opposite()] {
    if stretches.next_edge(network, end) is some(next) and known.get(next.a.piece) is some(hold) {
      return hold.side
    }
  }

  if stretches.parting(network, pair) == :left
      and stretches.parting(network, pair.opposite()) == :right {
    :left
  } else {
    :right
  }
}

// Lets go of the lines beside a branch, so that its edges are ordered as usual. One that comes from
// the main run stays held if crossing there could be its second crossing on the stretch.
internal fn Holds.eased(self, network: Network) -> Holds {
  exits = @by_piece.values().flat_map(hold => exits_of(network, hold))
  var stay_held = Set<Piece>()
  for (pair, outside) in exits {
    is_from_outside = stretches.parting(network, pair.opposite()) == outside.opposite()
    is_at_both_ends = exits.count(exit => exit.0.a.piece.route == pair.a.piece.route) > 1
    if is_from_outside or (is_at_both_ends and stretches.parting(network, pair) is none) {
      stay_held.extend(pieces_beyond(network, pair))
    }
  }

  var by_piece = copy @by_piece
  by_piece.retain((piece, hold) => is_on_main_run(network, hold.kept) or stay_held.has(piece))
  Holds { route: @route, by_piece }
}

// The ways that a held pair heads off the main run onto a branch, each with the side that's
// outside.
fn exits_of(network: Network, hold: Hold) -> List<(Pair, Side)> {
  if not is_on_main_run(network, hold.kept) { return [] }
  pair = Pair { a: hold.line, b: hold.kept }
  [(pair, Side.left), (pair.opposite(), Side.right)].filter(
    exit => not pieces_beyond(network, exit.0).is_empty()
  )
}

// If the kept route's main run ends ahead, returns the line's pieces on the rest of their stretch.
fn pieces_beyond(network: Network, end: Pair) -> List<Piece> {
  var pair = end, pieces = List<Piece>()
  for _ in 0..network.edges.size {
    pair = stretches.next_edge(network, pair) else break
    if is_on_main_run(network, pair.b) { break }
    pieces.push(pair.a.piece)
  }

  pieces
}

fn is_on_main_run(network: Network, tip: Tip) -> Bool {
  tip.piece.index < network.routes[tip.piece.route].edges.size
}

internal fn Holds.are_met_on_main_run(self, board: Board) -> Bool {
  @by_piece.all((_, hold) => hold.is_met(board) or not is_on_main_run(board.network, hold.kept))
}

fn Hold.is_met(self, board: Board) -> Bool { board.side(@line, @kept) == @side }

// Moves each line that's on the wrong side to just across the kept route. The nearest go first, so
// they stay in their order.
internal fn Holds.enforce(self, edit board: Board) {
  claim has_same_edges(board, old board)

  var strays = @by_piece.values().filter(hold => not hold.is_met(board))
  strays.sort_by(hold => (board.lane(hold.line) - board.lane(hold.kept)).abs())
  for hold in strays { board.move(hold.line, board.lane(hold.kept)) }
}

// The lanes that a line may move among.
internal data Room { first: Size, last: Size }

// How many other lines are there.
internal spec fn Room.others(self) -> Int { @last - @first }

// A held line and the kept route can't pass each other.
internal fn Holds.room(self, board: Board, tip: Tip) -> Room {
  proved require board.network.has(tip.piece)
  claim result.first <= board.lane(tip) <= result.last < board.width(tip.piece)

  (lane, last) = (board.lane(tip), board.width(tip.piece) - 1)
  if @route != tip.piece.route and not @by_piece.has(tip.piece) { return Room { first: 0, last } }
  walls = board.neighbors(tip).map(other => @is_held_by(tip, other) or @is_held_by(other, tip))
  Room {
    first: if walls[..lane].find_last_where(is_wall => is_wall) is some(at) { at + 1 } else { 0 },
    last: if walls[lane..].find(true) is some(at) { lane + at } else { last },
  }
}

fn Holds.is_held_by(self, line: Tip, other: Tip) -> Bool {
  @route == other.piece.route and @by_piece.has(line.piece)
}
