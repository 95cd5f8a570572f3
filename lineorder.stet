// Decides the side-by-side order of routes that share edges in a drawn network, such as the lines
// of a transit map or the wires of a harness.

pub module

must not panic

import ./board { Board }
import ./compare
import ./crossings { are_crossings_of }
import ./proofs/fewest
import ./proofs/layouts
import ./holds { Holds }
import ./improve { improve }
import ./network as networks
import ./rules
import ./sides { keep_to_side }

pub type Edge = networks.Edge
pub type Route = networks.Route
pub type BranchedRoute = networks.BranchedRoute
pub type Network = networks.Network
pub type Problem = networks.Problem
pub type BadBranch = networks.BadBranch
pub type Leg = networks.Leg
pub type Crossing = crossings.Crossing
pub type Side = networks.Side

pub data Layout {
  // For each edge, the routes on it from left to right, looking from its `from` to its `to`.
  orders: List<List<Int>>,
  // For each route, its position in the order of each edge of its main run.
  slots: List<List<Int>>,
  // The same for each route and branch.
  branch_slots: List<List<List<Int>>> = [],
  // For each node, the crossings in it, in order of `first` and then of `second`.
  crossings: List<List<Crossing>>,
}

// Why a route couldn't be kept to a side.
pub data UnknownRoute { route: Int }

UnknownRoute is Shown {
  fn text(self) -> Text {
    "route {@route} doesn't exist, so it can't be kept to a side"
  }
}

pub fn order_lines(network: Network) -> Layout uses nothing {
  claim never panics
  claim terminates
  claim follows_the_rules(result, network)

  var board = Board(network)
  compare.sort_edges(edit board)
  found = improve(edit board, Holds.empty())
  layout_of(board, found)
}

// The same, with one route outermost on each edge of its main run. The side is seen looking the way
// that the run travels. A route that joins it from that side and leaves to that side stays beyond
// it on that stretch, since they'd otherwise cross twice.
pub fn order_lines_keeping(network: Network, route: Int, side: Side) -> Layout fails UnknownRoute
    uses nothing {
  claim never panics
  claim terminates
  claim succeeds == (0 <= route < network.routes.size)
  claim if fails UnknownRoute(unknown) { unknown.route == route }
  claim if succeeds { follows_the_rules(result, network) }

  // No layout without a double crossing has the route outside a line that lies beyond it here.
  claim if succeeds {
    rules.is_outermost(network, rules.slots_in(network, result.orders), route, side)
  }

  if not 0 <= route < network.routes.size { fail UnknownRoute { route } }
  var board = Board(network)
  compare.sort_edges(edit board)
  found = keep_to_side(edit board, route, side)
  layout_of(board, found)
}

// What holds of every layout, whether or not a route is kept to a side.
spec fn follows_the_rules(layout: Layout, network: Network) -> Bool {
  slots = rules.slots_in(network, layout.orders)

  // Each edge's order has exactly the routes with a run on it, once each.
  layout.orders.size == network.edges.size
    and (every edge, order in layout.orders {
      every number in order { rules.has_run_on(network, number, edge) }
    })
    and (every order in layout.orders {
      every slot, number in order {
        every earlier in 0..slot { order[earlier] != number }
      }
    })
    // Each route is in the order of each edge of each of its runs, in the slot that's given for it.
    and rules.are_in_their_slots(network, layout.orders, layout.slots, layout.branch_slots)
    // The crossings are those that a recount from the orders finds.
    and rules.are_slots_for(network, slots)
    and crossings.is_full_recount(network, slots, layout.crossings)
    // No two routes cross twice on one stretch, unless one of them forks.
    and rules.never_cross_twice(network, slots)
    // A crossing is called unavoidable exactly if every choice of orders has one on its stretch, or
    // where there are branches, has as many in its part. A loop there may hide one.
    and (every here in layout.crossings { crossings.are_verdicts_right(network, slots, here) })
    // No choice of orders has fewer crossings than are called unavoidable.
    and crossings.is_lower_bound(network, crossings.count_unavoidable(layout.crossings))
}

fn layout_of(board: Board, take found: List<List<Crossing>>) -> Layout {
  proved require are_crossings_of(found, board), rules.never_cross_twice(board.network, board.slots)
  claim follows_the_rules(result, board.network)
  claim rules.slots_in(board.network, result.orders) == board.slots

  proof fewest.unavoidable_ones_are_a_lower_bound(board.network, board.slots, found)
  orders = board.orders.map(order => order.map(piece => piece.route))
  proof layouts.orders_are_right(board, orders)
  (slots, branch_slots) = slots_of_runs(board, orders)
  Layout { orders, slots, branch_slots, crossings: found }
}

// Returns the slots of each main run, and those of each branch.
fn slots_of_runs(board: Board, _orders: [List<Int>]) -> (List<List<Int>>, List<List<List<Int>>>) {
  proved require layouts.are_orders_of(_orders, board)
  claim rules.are_in_their_slots(board.network, _orders, result.0, result.1)

  var mains = List<List<Int>>(), branches = List<List<List<Int>>>()
  for route, given in board.network.branches {
    invariant mains.size == route and branches.size == route

    main = board.slots_along(route, 0)
    others = List.filled_by(given.size, branch => board.slots_along(route, branch + 1))
    mains.push(main)
    branches.push(others)
  }

  (mains, branches)
}
