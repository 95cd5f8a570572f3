// Helpers for the tests of the modules that change a board.

import random
import ./model
import ../board { Board }
import ../crossings
import ../network { Network }

pub fn count_crossings(board: Board) -> Int { crossings.by_node(board).sum(here => here.size) }

pub fn shuffled_board(network: Network, seed: u64) -> Board {
  var board = Board(network), rng = random.new(seed)
  for edge in 0..network.edges.size {
    for slot in 0..board.orders[edge].size { board.swap(edge, slot, rng.below(slot + 1)) }
  }

  board
}

// The orders as a caller would see them.
pub fn route_orders(state: Board) -> List<List<Int>> {
  state.orders.map(order => order.map(piece => piece.route))
}

pub fn has_double_crossing(state: Board) -> Bool {
  orders = route_orders(state)

  model.stretches(state.network)
    .any(stretch => stretch.count(meeting => model.crosses(state.network, orders, meeting)) > 1)
}
