// Why a route is kept for as far as it goes without forking, and why holds that are met leave its
// main run outermost. This is only for proofs.

part of sides

spec fn has_main_run(tips: Kept, network: Network, route: Int, side: Side) -> Bool {
  require 0 <= route < network.routes.size

  every index in 0..network.routes[route].edges.size {
    keeps(tips, Piece { route, index }.start(), side)
  }
}

spec fn is_main_run_up_to(tips: Kept, route: Int, steps: Int, side: Side) -> Bool {
  every index: Int {
    tips.get(index)
      == if 0 <= index < steps {
        some(Tip { piece: Piece { route, index }, is_start: side == :left })
      } else {
        none
      }
  }
}

// Whether the route is kept for as far as it goes without forking, except beyond these tips.
spec fn is_open_at(network: Network, tips: Kept, one: Tip?, other: Tip?) -> Bool {
  every tip: Tip {
    every side: Side {
      if keeps(tips, tip, side) {
        tip == one or tip == other or goes_on(network, tips, tip, side)
      }
    }
  }
}

proof fn main_run_is_open_at_its_ends(network: Network, tips: Kept, route: Int, side: Side) {
  require 0 <= route < network.routes.size,
    is_main_run_up_to(tips, route, network.routes[route].edges.size, side)

  spec first = Piece { route, index: 0 }.start().opposite()
  spec last = Piece { route, index: network.routes[route].edges.size - 1 }.start()

  claim is_open_at(network, tips, last, first)

  prove every tip: Tip {
    every outside: Side {
      if keeps(tips, tip, outside) and tip != last and tip != first {
        goes_on(network, tips, tip, outside)
      }
    }
  } by {
    step = tip.piece.index + Int(tip.is_start)
    (behind, ahead) =
      (Piece { route, index: step - 1 }.start().opposite(), Piece { route, index: step }.start())
    networks.main_run_has_the_first_pieces(network, route, step)
    walks.is_the_only_turn(network, Leg { route, step }, behind, ahead)
    walks.is_the_only_turn(network, Leg { route, step }, ahead, behind)
  }
}

// A route that comes back to a kept piece has the outside on the same side as it had there.
proof fn never_comes_back_head_on(
  network: Network,
  tips: Kept,
  tip: Tip,
  side: Side,
  other_end: Tip?,
) {
  require are_tips_of(tips, network, tip.piece.route),
    keeps(tips, tip, side),
    is_open_at(network, tips, tip, other_end)
  require if other_end is some(other) { keeps(tips, other, side.opposite()) }

  claim if network.onward(tip) is some(next) and tips.has(next.piece.index) {
    keeps(tips, next, side)
  }

  if network.onward(tip) is some(next) and keeps(tips, next.opposite(), side) {
    walks.is_joined_both_ways(network, tip.opposite())
  }
}

// Whether the holds on the main run are met.
spec fn is_main_run_held(board: Board, holds: Holds) -> Bool {
  require holds.fit(board.network)

  every _, hold in holds.by_piece {
    hold.is_met(board) or not is_on_main_run(board.network, hold.kept)
  }
}

proof fn main_run_is_outermost(holds: Holds, board: Board, tips: Kept, route: Int, side: Side) {
  require 0 <= route < board.network.routes.size, has_main_run(tips, board.network, route, side)
  require holds.fit(board.network), holds.are_for(board.network, tips)
  require is_main_run_held(board, holds) or is_layered(board.network, board.slots, tips)

  claim rules.is_outermost(board.network, board.slots, route, side)

  if is_main_run_held(board, holds) {
    prove every index in 0..board.network.routes[route].edges.size {
      every line: Tip {
        is_in_its_layer(board.network, board.slots, line, Piece { route, index }.start(), side)
      }
    } by {
      met_hold_leaves_a_layer(holds, board, tips, line, Piece { route, index }.start(), side)
    }
  }

  outermost.layered_run_is_outermost(board.network, board.slots, route, side)
}
