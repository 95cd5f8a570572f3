// Reads a junction off the board: where the other lines lead, in the node between two of a route's
// pieces.

import ./board { Board }
import ./holds { Holds }
import ./junction { Bearing, Bundle, Junction }
import ./line { most_turns }
import ./network { Piece, Tip }

// Where a route is lifted out of an edge, and where it may go back. It's looked up once for all the
// lines beside it.
internal data Gap {
  tip: Tip,
  edge: Int,
  width: Size,
  is_forward: Bool,
  // Its present lane, and the first and the last that it may take.
  lane: Size,
  first: Size,
  last: Size,
}

internal fn gap_at(board: Board, holds: Holds, tip: Tip) -> Gap {
  spec room = holds.room(board, tip.piece)

  proved require board.network.has(tip.piece)
  claim result.tip == tip
    and is_gap(result, board)
    and result.last - result.first == room.1 - room.0

  (width, is_forward) = (board.width(tip.piece), board.network.is_forward(tip))
  (low, high) = holds.room(board, tip.piece)
  (first, last) = if is_forward { (low, high) } else { (width - 1 - high, width - 1 - low) }
  Gap {
    tip,
    edge: board.network.edge_of(tip.piece),
    width,
    is_forward,
    lane: board.lane(tip),
    first,
    last,
  }
}

// Turns a lane into its slot, or a slot into its lane.
fn Gap.oriented(self, at: Size) -> Int {
  if @is_forward { at } else { @width - 1 - at }
}

// The lane of the line in this slot once the gap has closed, counting from its first.
fn Gap.position(self, slot: Size) -> Int {
  lane = @oriented(slot)
  lane - Int(lane > @lane) - @first
}

// The lane that the line in this position has now.
fn Gap.lane_at(self, position: Size) -> Int { @first + position + Int(@first + position >= @lane) }

// Describes the lines that a route may pass, at the node between two of its pieces.
internal fn survey(board: Board, before: Gap, after: Gap) -> Junction {
  proved require is_gap(before, board), is_gap(after, board)
  claim result.incoming.size == before.last - before.first
    and result.outgoing.size == after.last - after.first

  Junction {
    incoming: bundle(board, before, after, before.tip, after.tip),
    outgoing: bundle(board, after, before, before.tip, after.tip),
  }
}

// Describes those on one of its edges. Only the first line of each band has its turns looked up.
fn bundle(board: Board, near: Gap, beyond: Gap, arriving: Tip, leaving: Tip) -> Bundle {
  proved require is_gap(near, board), is_gap(beyond, board)
  proved require board.network.has(arriving.piece), board.network.has(leaving.piece)
  claim result.size == near.last - near.first

  node = board.network.node_of(leaving)
  var lines = Bundle(near.last - near.first)
  while lines.size < near.last - near.first {
    decreases near.last - near.first - lines.size

    lane = near.lane_at(lines.size)
    piece = board.orders[near.edge][near.oriented(lane)]
    first = plain_bearing(board, piece, beyond)
      else bearing(board, board.network.tip_at(piece, node), beyond, arriving, leaving)
    if first.lean == 1 and 0 <= first.alongside < beyond.last - beyond.first {
      lines.add(first, band_size(board, near, lane, beyond, beyond.lane_at(first.alongside)))
    } else {
      lines.add(first, 1)
    }
  }

  lines
}

// For a line that goes from a lane on one edge to a lane on the other, counts it and the lines on
// its right that just go along with it.
fn band_size(board: Board, near: Gap, lane: Size, beyond: Gap, far_lane: Size) -> Size {
  proved require is_gap(near, board), is_gap(beyond, board)
  proved require lane <= near.last, far_lane <= beyond.last
  claim 0 < result and lane + result <= if lane < near.lane { near.lane } else { near.last + 1 }

  (here, there) = (board.orders[near.edge], board.orders[beyond.edge])
  end = if lane < near.lane { near.lane } else { near.last + 1 }
  most = min(end - lane, beyond.width - far_lane)
  for size in 1..most {
    (piece, far) = (here[near.oriented(lane + size)], there[beyond.oriented(far_lane + size)])
    if piece.route != far.route or board.knots[piece.route][piece.index] { return size }
  }

  most
}

// Most lines that go on beside the route do so by their next or previous piece, which is quicker
// to see than their turns.
inline fn plain_bearing(board: Board, piece: Piece, beyond: Gap) -> Bearing? {
  proved require board.network.has(piece), is_gap(beyond, board)

  if board.knots[piece.route][piece.index] { return none }
  for index in [piece.index - 1, piece.index + 1] {
    slot = board.slots[piece.route].get(index) else continue
    if board.orders[beyond.edge].get(slot)?.route == piece.route {
      return Bearing { lean: 1, alongside: beyond.position(slot) }
    }
  }

  none
}

// Where another line leads from its tip in that node.
inline fn bearing(board: Board, line: Tip, beyond: Gap, arriving: Tip, leaving: Tip) -> Bearing {
  proved require every tip in [line, arriving, leaving] { board.network.has(tip.piece) }

  var bearing = Bearing {}
  if board.network.joined(line) is some(far) {
    add_turn(board, edit bearing, far, beyond, arriving, leaving)
  } else {
    for number in 0..board.network.join_count(line) {
      invariant bearing.lean.abs() <= number

      add_turn(board, edit bearing, board.network.join(line, number).to, beyond, arriving, leaving)
    }
  }

  bearing
}

// Notes that one of a line's turns leads to `far`.
inline fn add_turn(
  board: Board,
  edit bearing: Bearing,
  far: Tip,
  beyond: Gap,
  arriving: Tip,
  leaving: Tip,
) {
  proved require every tip in [far, arriving, leaving] { board.network.has(tip.piece) }
  proved require bearing.lean.abs() < most_turns
  claim bearing.lean.abs() <= (old bearing).lean.abs() + 1

  if board.network.edge_of(far.piece) == beyond.edge {
    bearing.lean += 1
    bearing.alongside = beyond.position(board.slot(far.piece))
  } else {
    is_left = board.network.branches_left(arriving.opposite(), far, leaving)
    bearing.lean += if is_left { -1 } else { 1 }
  }
}

internal spec fn is_gap(gap: Gap, board: Board) -> Bool {
  board.network.has(gap.tip.piece)
    and gap.edge == board.network.edge_of(gap.tip.piece)
    and gap.width == board.width(gap.tip.piece)
    and gap.first <= gap.lane <= gap.last < gap.width
}
