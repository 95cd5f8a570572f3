// Why a kept route's holds put each line beside it in its layer. This is only for proofs.

part of holds

// Whether each hold is on a line that runs beside the kept route.
internal spec fn Holds.fit(self, network: Network) -> Bool {
  every piece, hold in @by_piece {
    hold.line.piece == piece
      and are_side_by_side(network, hold.line, hold.kept)
      and @route == hold.kept.piece.route
      and @route != piece.route
  }
}

internal spec fn are_tips_of(tips: Kept, network: Network, route: Int) -> Bool {
  every index, tip in tips {
    tip.piece == Piece { route, index } and network.has(tip.piece)
  }
}

// Whether each hold is on a line beside a kept piece, and is on the outside if that line skirts it.
spec fn are_right(by_piece: Map<Piece, Hold>, network: Network, tips: Kept) -> Bool {
  every piece, hold in by_piece {
    hold.line.piece == piece
      and are_side_by_side(network, hold.line, hold.kept)
      and hold.kept.piece.route != piece.route
      and keeps(tips, hold.kept, :left)
      and (hold.side == :left) == skirts(network, hold.line, hold.kept, :left)
  }
}

spec fn has_all_beside(by_piece: Map<Piece, Hold>, network: Network, kept: Tip) -> Bool {
  every line: Tip {
    if are_side_by_side(network, line, kept) and line != kept { by_piece.has(line.piece) }
  }
}

// Whether these are all the holds that those pieces call for.
internal spec fn Holds.are_for(self, network: Network, tips: Kept) -> Bool {
  is_carried_on(network, tips) and are_right(@by_piece, network, tips) and every _, kept in tips {
    @route == kept.piece.route and has_all_beside(@by_piece, network, kept)
  }
}

// Whether each line is in its layer, if no hold has been let go.
internal spec fn Holds.leave_layers(self, network: Network, slots: [List<Int>]) -> Bool {
  require are_slots_for(network, slots)

  every tips: Kept {
    if @are_for(network, tips) { is_layered(network, slots, tips) }
  }
}

proof fn next_hold_agrees(
  network: Network,
  known: Map<Piece, Hold>,
  tips: Kept,
  pair: Pair,
  side: Side,
) {
  require are_side_by_side(network, pair.a, pair.b), keeps(tips, pair.b, side)
  require are_right(known, network, tips), is_carried_on(network, tips)
  require are_tips_of(tips, network, pair.b.piece.route)

  claim if side_on_next_edge(network, known, pair) is some(held) {
    (held == :left) == skirts(network, pair.a, pair.b, side)
  }

  prove goes_on(network, tips, pair.b, side)

  skirts_all_along(network, pair.a, pair.b, side)
  if stretches.next_edge(network, pair) is some(next) and known.get(next.a.piece) is some(hold) {
    networks.has_one_piece_on_an_edge(network, hold.kept.piece, next.b.piece)
    prove Pair { a: hold.line, b: hold.kept } == if side == :left { next } else { next.opposite() }
  }
}

// Whether the holds that aren't met are those in this list from `done` on, once each.
spec fn Holds.are_broken(self, board: Board, broken: [Hold], done: Int) -> Bool {
  opaque

  @fit(board.network)
    and 0 <= done <= broken.size
    and broken.all_distinct(hold => hold)
    and (every hold in broken { @by_piece.get(hold.line.piece) == hold })
    and every _, hold in @by_piece { hold.is_met(board) != broken[done..].has(hold) }
}

proof fn first_is_broken(holds: Holds, board: Board, broken: [Hold], done: Int) {
  require holds.are_broken(board, broken, done), 0 <= done < broken.size

  spec hold = broken[done]

  claim are_side_by_side(board.network, hold.line, hold.kept) and not hold.is_met(board)
}

proof fn move_meets_one_more(holds: Holds, before: Board, now: Board, broken: [Hold], done: Int) {
  require holds.are_broken(before, broken, done), 0 <= done < broken.size
  require are_side_by_side(before.network, broken[done].line, broken[done].kept)
  require has_moved(now, before, broken[done].line.piece),
    now.lane(broken[done].line) == before.lane(broken[done].kept)

  claim holds.are_broken(now, broken, done + 1)

  prove every _, hold in holds.by_piece {
    hold.is_met(now) == (hold == broken[done] or hold.is_met(before))
  }
}

internal proof fn met_hold_leaves_a_layer(
  holds: Holds,
  board: Board,
  tips: Kept,
  line: Tip,
  route: Tip,
  side: Side,
) {
  require holds.fit(board.network), holds.are_for(board.network, tips), keeps(tips, route, side)
  require every _, hold in holds.by_piece { hold.kept.piece != route.piece or hold.is_met(board) }

  claim is_in_its_layer(board.network, board.slots, line, route, side)

  if are_side_by_side(board.network, line, route) and line != route {
    pair = if side == :left {
      Pair { a: line, b: route }
    } else {
      Pair { a: line, b: route }.opposite()
    }

    prove has_all_beside(holds.by_piece, board.network, pair.b)
      and are_side_by_side(board.network, pair.a, pair.b)
    hold = holds.by_piece[pair.a.piece]
    networks.has_one_piece_on_an_edge(board.network, hold.kept.piece, route.piece)
    prove hold.kept == pair.b and hold.line == pair.a and hold.is_met(board)
  }
}

proof fn met_holds_leave_layers(holds: Holds, board: Board, broken: [Hold]) {
  require holds.are_broken(board, broken, broken.size)

  claim holds.leave_layers(board.network, board.slots)

  prove every tips: Kept {
    if holds.are_for(board.network, tips) { is_layered(board.network, board.slots, tips) }
  } by {
    prove every route: Tip {
      every side: Side {
        every line: Tip {
          if keeps(tips, route, side) {
            is_in_its_layer(board.network, board.slots, line, route, side)
          }
        }
      }
    } by {
      met_hold_leaves_a_layer(holds, board, tips, line, route, side)
    }
  }
}
