// The orders while they're being worked out. The only way to change one is to swap two of its
// lines, so no other module can lose a line or repeat one.

import ./knots { are_knots_for, find_knots }
import ./line { Line }
import ./network as networks { Network, Piece, Side, Tip }
import ./rules
import ./stretches

internal type Board {
  pub readonly network: read Network,
  // For each edge, its pieces from left to right, looking the way that the edge points.
  pub readonly orders: List<List<Piece>>,
  // For each route and each of its pieces, that piece's position in its edge's order.
  pub readonly slots: List<List<Int>>,
  // For each of those pieces, whether its route has a knot at either end of it.
  pub readonly knots: List<List<Bool>>,
}
  claim @orders.size == @network.edges.size and @slots.size == @network.routes.size
  claim every number, row in @slots { row.size == @network.length(number) }
  claim pieces_are_in_their_slots(@orders, @slots, @network.lines)
  claim orders_have_only_their_pieces(@orders, @slots, @network.lines)
  claim rules.are_slots_for(@network, @slots)
  claim are_knots_for(@knots, @network)

// Starts with each edge's lines in the order of their routes' numbers.
internal fn Board.new(network: Network) -> Board {
  claim identical(result.network, network)

  var orders = List.filled(network.edges.size, List<Piece>()), slots = List<List<Int>>()
  for number, line in network.lines {
    invariant slots.size == number and orders.size == network.edges.size
    invariant every at, done in slots { done.size == network.length(at) }
    invariant pieces_are_in_their_slots(orders, slots, network.lines)

    slots.push([])
    for index, span in line.spans {
      invariant slots[number].size == index

      slots[number].push(orders[span.edge].size)
      orders[span.edge].push(Piece { route: number, index })
    }
  }

  Board { network, orders, slots, knots: find_knots(network) }
}

internal fn Board.slot(self, piece: Piece) -> Int {
  proved require @network.has(piece)

  @slots[piece.route][piece.index]
}

// The slot of each step of one of a route's runs, where the main run is first.
internal fn Board.slots_along(self, route: Int, run: Int) -> List<Int> {
  proved require 0 <= route < @network.routes.size, 0 <= run <= @network.branches[route].size
  claim result.size == @network.run(route, run).edges.size
  claim every step, edge in @network.run(route, run).edges {
    0 <= edge < @orders.size
      and @orders[edge].get(result[step]) is some(piece)
      and piece.route == route
  }

  proof networks.run_is_on_its_pieces(@network, route, run)
  @network.lines[route].runs[run].tips.map(tip => @slot(tip.piece))
}

// How many lines are on a piece's edge, including its own.
internal fn Board.width(self, piece: Piece) -> Size {
  proved require @network.has(piece)

  @orders[@network.edge_of(piece)].size
}

// How many lines are to the left of a tip's own, looking the way that it heads.
internal fn Board.lane(self, tip: Tip) -> Int {
  proved require @network.has(tip.piece)
  claim 0 <= result < @width(tip.piece)

  slot = @slot(tip.piece)
  if @network.is_forward(tip) { slot } else { @width(tip.piece) - 1 - slot }
}

// The side that `a` has of `b`, which sets out beside it.
internal inline fn Board.side(self, a: Tip, b: Tip) -> Side {
  proved require rules.are_side_by_side(@network, a, b)
  claim result == stretches.side_here(@network, @slots, a, b)

  (ours, theirs) = (@slot(a.piece), @slot(b.piece))
  is_left = if @network.is_forward(a) { ours < theirs } else { ours > theirs }
  if is_left { :left } else { :right }
}

// Returns the other lines that set out beside a tip, from left to right.
internal fn Board.neighbors(self, tip: Tip) -> List<Tip> {
  proved require @network.has(tip.piece)
  claim result.size == @width(tip.piece) - 1
  claim every other in result {
    rules.are_side_by_side(@network, other, tip) and other.piece.route != tip.piece.route
  }

  claim every other: Tip {
    if rules.are_side_by_side(@network, other, tip) and other != tip { result.has(other) }
  }

  node = @network.node_of(tip)
  var tips = @orders[@network.edge_of(tip.piece)].map(piece => @network.tip_at(piece, node))
  _ = tips.remove(@slot(tip.piece))
  if not @network.is_forward(tip) { tips.reverse() }
  tips
}

// Exchanges the lines in two of an edge's slots.
internal fn Board.swap(edit self, edge: Int, first: Int, second: Int) {
  proved require 0 <= edge < @orders.size
  proved require 0 <= first < @orders[edge].size, 0 <= second < @orders[edge].size
  claim has_same_edges(self, old self)
  claim @slots == swapped(old @slots, old @orders[edge][first], old @orders[edge][second])

  (a, b) = (@orders[edge][first], @orders[edge][second])
  @orders[edge].swap(first, second)
  @slots[a.route][a.index] = second
  @slots[b.route][b.index] = first
}

// Moves a line to another lane, and leaves the others in their order.
internal fn Board.move(edit self, tip: Tip, lane: Int) {
  proved require @network.has(tip.piece), 0 <= lane < @width(tip.piece)
  claim has_same_edges(self, old self)
  claim has_moved(self, old self, tip.piece) and @lane(tip) == lane

  edge = @network.edge_of(tip.piece)
  slot = @slot(tip.piece)
  target = if @network.is_forward(tip) { lane } else { @width(tip.piece) - 1 - lane }
  if slot < target {
    for at in slot..target {
      invariant has_moved(self, old self, tip.piece) and @slot(tip.piece) == at

      @swap(edge, at, at + 1)
    }
  } else {
    for at in reverse target..slot {
      invariant has_moved(self, old self, tip.piece) and @slot(tip.piece) == at

      @swap(edge, at + 1, at)
    }
  }
}

// The slots once two pieces have swapped theirs.
internal spec fn swapped(slots: [List<Int>], a: Piece, b: Piece) -> List<List<Int>> {
  require 0 <= a.route < slots.size, 0 <= a.index < slots[a.route].size
  require 0 <= b.route < slots.size, 0 <= b.index < slots[b.route].size

  var now = copy slots
  now[a.route][a.index] = slots[b.route][b.index]
  now[b.route][b.index] = slots[a.route][a.index]
  now
}

// Whether one piece has gone to another slot, and the lines that it passed have closed up behind
// it.
internal spec fn has_moved(board: Board, before: Board, moved: Piece) -> Bool {
  has_same_edges(board, before) and board.network.has(moved) and every piece: Piece {
    if board.network.has(piece) and piece != moved {
      board.slot(piece)
        == before.slot(piece)
          + if board.network.edge_of(piece) == board.network.edge_of(moved) {
            Int(board.slot(moved) <= before.slot(piece) < before.slot(moved))
              - Int(before.slot(moved) < before.slot(piece) <= board.slot(moved))
          } else {
            0
          }
    }
  }
}

// Whether two boards are of the same network, and so have as many lines on each edge.
internal spec fn has_same_edges(board: Board, other: Board) -> Bool {
  identical(board.network, other.network)
    and every edge, order in board.orders { order.size == other.orders[edge].size }
}

spec fn pieces_are_in_their_slots(
  orders: [List<Piece>],
  slots: [List<Int>],
  lines: [Line],
) -> Bool {
  every route, row in slots {
    every index, slot in row {
      route < lines.size
        and index < lines[route].spans.size
        and 0 <= lines[route].spans[index].edge < orders.size
        and 0 <= slot < orders[lines[route].spans[index].edge].size
        and orders[lines[route].spans[index].edge][slot].route == route
        and orders[lines[route].spans[index].edge][slot].index == index
    }
  }
}

spec fn orders_have_only_their_pieces(
  orders: [List<Piece>],
  slots: [List<Int>],
  lines: [Line],
) -> Bool {
  every edge, order in orders {
    every slot, piece in order {
      0 <= piece.route < lines.size
        and 0 <= piece.index < lines[piece.route].spans.size
        and lines[piece.route].spans[piece.index].edge == edge
        and piece.route < slots.size
        and piece.index < slots[piece.route].size
        and slots[piece.route][piece.index] == slot
    }
  }
}
