// Keeps one route to a side, by holding the lines that run beside it on its other side.
// The exception is a line that skirts it, by joining it from the outside and leaving to the outside
// again. On the inside that line would cross it twice on one stretch, so it's held on the outside.
//
// Keeping right is keeping left for someone who travels the other way. So the kept route's tips
// here always head so that the outside is on their left.

import ./board { Board, has_same_edges }
import ./network { Network, Piece, Tip }
import ./stretches { Pair, Side }

// A line has to be on this side of the kept route, which sets out beside it.
data Hold { line: Tip, kept: Tip, side: Side }

internal type Holds { route: Int?, by_piece: Map<Piece, Hold> }

// With no route chosen, every line is free.
internal fn Holds.empty() -> Holds { Holds { route: none, by_piece: Map() } }

internal fn Holds.new(board: Board, route: Int, side: Side) -> Holds {
  network = board.network
  var by_piece = Map<Piece, Hold>()
  for index in 0..network.routes[route].edges.size {
    kept = Tip { piece: Piece { route, index }, is_start: side == :left }
    for line in board.neighbors(kept) {
      by_piece[line.piece] = Hold {
        line,
        kept,
        side: side_for(network, by_piece, Pair { a: line, b: kept }),
      }
    }
  }

  Holds { route, by_piece }
}

// A line has one side all along a stretch, so each stretch is only walked from its first edge.
fn side_for(network: Network, known: Map<Piece, Hold>, pair: Pair) -> Side {
  for end in [pair, pair.opposite()] {
    if stretches.next_edge(network, end) is some(next) and known.get(next.a.piece) is some(hold) {
      return hold.side
    }
  }

  if stretches.parting(network, pair) == :left
      and stretches.parting(network, pair.opposite()) == :right {
    :left
  } else {
    :right
  }
}

fn Hold.is_met(self, board: Board) -> Bool { board.side(@line, @kept) == @side }

// Moves each line that's on the wrong side to just across the kept route. The nearest go first, so
// they stay in their order.
internal fn Holds.enforce(self, edit board: Board) {
  claim has_same_edges(board, old board)

  var strays = @by_piece.values().filter(hold => not hold.is_met(board))
  strays.sort_by(hold => (board.lane(hold.line) - board.lane(hold.kept)).abs())
  for hold in strays { board.move(hold.line, board.lane(hold.kept)) }
}

// The lanes that a line may move among.
internal data Room { first: Size, last: Size }

// How many other lines are there.
internal spec fn Room.others(self) -> Int { @last - @first }

// A held line and the kept route can't pass each other.
internal fn Holds.room(self, board: Board, tip: Tip) -> Room {
  proved require board.network.has(tip.piece)
  claim result.first <= board.lane(tip) <= result.last < board.width(tip.piece)

  (lane, last) = (board.lane(tip), board.width(tip.piece) - 1)
  if @route != tip.piece.route and not @by_piece.has(tip.piece) { return Room { first: 0, last } }
  walls = board.neighbors(tip).map(other => @is_held_by(tip, other) or @is_held_by(other, tip))
  Room {
    first: if walls[..lane].find_last_where(is_wall => is_wall) is some(at) { at + 1 } else { 0 },
    last: if walls[lane..].find(true) is some(at) { lane + at } else { last },
  }
}

fn Holds.is_held_by(self, line: Tip, other: Tip) -> Bool {
  @route == other.piece.route and @by_piece.has(line.piece)
}
