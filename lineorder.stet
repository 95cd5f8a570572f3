// Decides the side-by-side order of routes that share edges in a drawn network, such as the lines
// of a transit map or the wires of a harness.

pub module

must not panic

import ./board { Board }
import ./compare
import ./crossings
import ./proofs/fewest
import ./proofs/layouts
import ./improve { improve }
import ./network as networks
import ./rules

pub type Edge = networks.Edge
pub type Route = networks.Route
pub type BranchedRoute = networks.BranchedRoute
pub type Network = networks.Network
pub type Problem = networks.Problem
pub type BadBranch = networks.BadBranch
pub type Leg = networks.Leg
pub type Crossing = crossings.Crossing

pub data Layout {
  // For each edge, the routes on it from left to right, looking from its `from` to its `to`.
  orders: List<List<Int>>,
  // For each route, its position in the order of each edge of its main run.
  slots: List<List<Int>>,
  // The same for each route and branch.
  branch_slots: List<List<List<Int>>> = [],
  // For each node, the crossings in it, in order of `first` and then of `second`.
  crossings: List<List<Crossing>>,
}

pub fn order_lines(network: Network) -> Layout uses nothing {
  spec slots = rules.slots_in(network, result.orders)

  claim never panics
  claim terminates

  // Each edge's order has exactly the routes with a run on it, once each.
  claim result.orders.size == network.edges.size
  claim every edge, order in result.orders {
    every number in order { rules.has_run_on(network, number, edge) }
  }

  claim every order in result.orders {
    every slot, number in order {
      every earlier in 0..slot { order[earlier] != number }
    }
  }

  // Each route is in the order of each edge of each of its runs, in the slot that's given for it.
  claim rules.are_in_their_slots(network, result.orders, result.slots, result.branch_slots)

  // The crossings are those that a recount from the orders finds.
  claim rules.are_slots_for(network, slots)
  claim crossings.is_full_recount(network, slots, result.crossings)

  // No two routes cross twice on one stretch, unless one of them forks.
  claim rules.never_cross_twice(network, slots)

  // A crossing is called unavoidable exactly if every choice of orders has one on its stretch, or
  // where there are branches, has as many in its part. A loop there may hide one.
  claim every here in result.crossings { crossings.are_verdicts_right(network, slots, here) }

  // No choice of orders has fewer crossings than are called unavoidable.
  claim crossings.is_lower_bound(network, crossings.count_unavoidable(result.crossings))

  var board = Board(network)
  compare.sort_edges(edit board)
  found = improve(edit board)
  proof fewest.unavoidable_ones_are_a_lower_bound(network, board.slots, found)
  orders = board.orders.map(order => order.map(piece => piece.route))
  proof layouts.orders_are_right(board, orders)
  (slots_of_mains, branch_slots) = slots_of_runs(board, orders)
  Layout { orders, slots: slots_of_mains, branch_slots, crossings: found }
}

// Returns the slots of each main run, and those of each branch.
fn slots_of_runs(board: Board, _orders: [List<Int>]) -> (List<List<Int>>, List<List<List<Int>>>) {
  proved require layouts.are_orders_of(_orders, board)
  claim rules.are_in_their_slots(board.network, _orders, result.0, result.1)

  var mains = List<List<Int>>(), branches = List<List<List<Int>>>()
  for route, given in board.network.branches {
    invariant mains.size == route and branches.size == route

    main = board.slots_along(route, 0)
    others = List.filled_by(given.size, branch => board.slots_along(route, branch + 1))
    mains.push(main)
    branches.push(others)
  }

  (mains, branches)
}
