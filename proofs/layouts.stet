// Why the orders that a caller is given say just what the board does. This is only for proofs.

import ../board { Board }
import ../network as networks { Piece }
import ../rules { has_run_on, slot_in, slots_in }

pub spec fn are_orders_of(orders: [List<Int>], board: Board) -> Bool {
  orders.size == board.orders.size and every edge, order in orders {
    order.size == board.orders[edge].size
      and every slot, route in order { route == board.orders[edge][slot].route }
  }
}

pub proof fn orders_are_right(board: Board, orders: [List<Int>]) {
  spec network = board.network

  require are_orders_of(orders, board)

  claim every edge, order in orders {
    every route in order { has_run_on(network, route, edge) }
  }

  claim every order in orders { order.all_distinct(route => route) }
  claim slots_in(network, orders) == board.slots
}
