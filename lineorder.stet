// Decides the side-by-side order of routes that share edges in a drawn network, such as the lines
// of a transit map or the wires of a harness.

pub module

import ./board { Board }
import ./compare
import ./crossings
import ./improve { improve }
import ./network as networks

pub type Edge = networks.Edge
pub type Route = networks.Route
pub type Network = networks.Network
pub type Problem = networks.Problem
pub type Leg = networks.Leg
pub type Crossing = crossings.Crossing

pub data Layout {
  // For each edge, the routes on it from left to right, looking from its `from` to its `to`.
  orders: List<List<Int>>,
  // For each route, its position in the order of each of its edges.
  slots: List<List<Int>>,
  // For each node, the crossings in it, in order of `first` and then of `second`.
  crossings: List<List<Crossing>>,
}

pub fn order_lines(network: Network) -> Layout {
  var board = Board(network)
  compare.sort_edges(edit board)
  improve(edit board)
  Layout {
    orders: board.orders.map(order => order.map(leg => leg.route)),
    slots: board.slots,
    crossings: crossings.by_node(board),
  }
}
