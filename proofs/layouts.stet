// Why the orders that a caller is given say just what the board does. This is only for proofs.

import ../board { Board }
import ../network as networks { Piece }
import ../rules { has_run_on, place_in, slots_in }

pub spec fn are_orders_of(orders: [List<Int>], board: Board) -> Bool {
  orders.size == board.orders.size and every edge, order in orders {
    order.size == board.orders[edge].size
      and every slot, route in order { route == board.orders[edge][slot].route }
  }
}

pub proof fn orders_are_right(board: Board, orders: [List<Int>]) {
  spec network = board.network

  require are_orders_of(orders, board)

  claim every edge, order in orders {
    every route in order { has_run_on(network, route, edge) }
  }

  claim every order in orders { order.all_distinct(route => route) }
  claim slots_in(network, orders) == board.slots

  prove every edge, order in board.orders {
    every piece in order { has_run_on(network, piece.route, edge) }
  } by {
    networks.piece_is_on_a_run(network, piece)
  }

  prove every order in board.orders {
    every slot, piece in order {
      every earlier in 0..slot { order[earlier].route != piece.route }
    }
  } by {
    networks.has_one_piece_on_an_edge(network, order[earlier], piece)
  }

  prove every route, row in board.slots {
    every index, slot in row {
      place_in(orders, network.edge_of(Piece { route, index }), route) == slot
    }
  } by {
    prove orders[network.edge_of(Piece { route, index })][slot] == route
  }
}
