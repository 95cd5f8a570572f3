// Decides the side-by-side order of routes that share edges in a drawn network, such as the lines
// of a transit map or the wires of a harness.

pub module

must not panic

import ./board { Board }
import ./compare
import ./crossings
import ./proofs/fewest
import ./improve { improve }
import ./network as networks
import ./rules

pub type Edge = networks.Edge
pub type Route = networks.Route
pub type BranchedRoute = networks.BranchedRoute
pub type Network = networks.Network
pub type Problem = networks.Problem
pub type BadBranch = networks.BadBranch
pub type Leg = networks.Leg
pub type Crossing = crossings.Crossing

pub data Layout {
  // For each edge, the routes on it from left to right, looking from its `from` to its `to`.
  orders: List<List<Int>>,
  // For each route, its position in the order of each edge of its main run.
  slots: List<List<Int>>,
  // The same for each route and branch.
  branch_slots: List<List<List<Int>>> = [],
  // For each node, the crossings in it, in order of `first` and then of `second`.
  crossings: List<List<Crossing>>,
}

pub fn order_lines(network: Network) -> Layout uses nothing {
  claim never panics
  claim terminates

  // Each edge's order has exactly the routes that use it, once each.
  claim result.orders.size == network.edges.size
  claim every edge, order in result.orders {
    every number in order {
      0 <= number < network.routes.size and network.routes[number].edges.has(edge)
    }
  }

  claim every order in result.orders {
    every slot, number in order {
      every earlier in 0..slot { order[earlier] != number }
    }
  }

  // Each route is in the order of each of its edges, in the slot that's given for it.
  claim result.slots.size == network.routes.size
  claim every number, route in network.routes {
    result.slots[number].size == route.edges.size and every step, edge in route.edges {
      result.orders[edge].get(result.slots[number][step]) == number
    }
  }

  // The crossings are those that a recount from the slots finds.
  claim rules.are_slots_for(network, result.slots)
  claim crossings.is_full_recount(network, result.slots, result.crossings)

  // No two routes cross twice on one stretch.
  claim rules.never_cross_twice(network, result.slots)

  // A crossing is called unavoidable exactly if its stretch has one in every choice of orders.
  claim every here in result.crossings { crossings.are_verdicts_right(network, here) }

  // No choice of orders has fewer crossings than are called unavoidable.
  claim crossings.is_lower_bound(network, crossings.count_unavoidable(result.crossings))

  var board = Board(network)
  compare.sort_edges(edit board)
  found = improve(edit board)
  proof fewest.unavoidable_ones_are_a_lower_bound(network, board.slots, found)
  Layout {
    orders: board.orders.map(order => order.map(piece => piece.route)),
    slots: network.lines.map(line => board.slots_along(line.runs[0])),
    branch_slots: network.lines.map(line => line.runs[1..].map(run => board.slots_along(run))),
    crossings: found,
  }
}
