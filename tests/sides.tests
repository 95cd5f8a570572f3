// One route kept to a side. Most of these are on the network that `tridents` draws.

import lineorder { Leg, Network, Route, Side, UnknownRoute, order_lines, order_lines_keeping }
import ./drawings { east, edges_of, forked, middle, ring, route, tridents, west }
import ./generators { Kind, cut_short, drawn, followed_trunk, forked_corridor }
import ./layouts { summary }
import ./model

fn unforked(routes: List<Route>) -> Network { tridents(routes.map(main => forked(main))) }

test "the kept side decides where two routes change sides" {
  network = unforked([route(0, [0, 3, 4, 7]), route(2, [2, 3, 4, 5])])
  left = order_lines_keeping(network, 1, :left)
  expect left.orders[3] == [1, 0] and left.orders[4] == [1, 0]
  expect summary(left) == [(west, 0, 1, true)]

  right = order_lines_keeping(network, 1, :right)
  expect right.orders[3] == [0, 1] and right.orders[4] == [0, 1]
  expect summary(right) == [(east, 0, 1, true)]
}

test "the side is seen the way that the route travels" {
  network = unforked([route(1, [1, 3, 4, 6]), route(8, [7, 4, 3, 0])])
  layout = order_lines_keeping(network, 1, :left)
  expect layout.orders[3] == [0, 1] and layout.orders[4] == [0, 1]
  expect summary(layout) == [(west, 0, 1, true)]
}

test "a crossing that the choice costs isn't called unavoidable" {
  network = unforked([route(0, [0, 3, 4]), route(2, [2, 3, 4, 7])])
  layout = order_lines_keeping(network, 1, :left)
  expect layout.orders[3] == [1, 0] and layout.orders[4] == [1, 0]
  expect summary(layout) == [(west, 0, 1, false)]
  expect summary(order_lines(network)) == []
}

test "a route in the middle is brought to the outside" {
  network = unforked([route(0, [0, 3, 4, 7]), route(1, [1, 3, 4, 6]), route(2, [2, 3, 4, 5])])
  layout = order_lines_keeping(network, 1, :left)
  expect layout.slots[1] == [0, 0, 0, 0]
  crossings = summary(layout)
  expect crossings.size == 3 and crossings.all(each => each.3)
  expect crossings.has((west, 0, 1, true)) and crossings.has((east, 1, 2, true))
  expect crossings.count(each => each.1 == 0 and each.2 == 2) == 1
}

test "a forked route is kept along its main run, and its branch is ordered as usual" {
  network = tridents([
    forked(route(west, [3, 4, 6]), [route(middle, [4, 5])]),
    forked(route(west, [3, 4, 5])),
  ])

  layout = order_lines_keeping(network, 0, :left)
  expect layout.orders[each(3, 4, 5)] == [0, 1]
  expect summary(layout) == [(east, 0, 1, false)]
  expect layout.crossings[east][0].first == Leg { route: 0, step: 2 }
  expect layout.crossings[east][0].second == Leg { route: 1, step: 2 }
}

test "a ring is kept to its side all the way round" {
  routes: List<Route> = [ring(0, [0, 1]), ring(0, [0, 1])]
  network = Network(edges_of([(0, 1), (0, 1)]), [[0, 1], [0, 1]], routes)
  (left, right) = (order_lines_keeping(network, 1, :left), order_lines_keeping(network, 1, :right))
  expect left.orders == [[1, 0], [0, 1]] and summary(left) == []
  expect right.orders == [[0, 1], [1, 0]] and summary(right) == []
}

test "a kept ring is outside a branch that makes the same ring" {
  network = Network.with_branches(
    edges_of([(0, 1), (0, 1), (2, 0)]),
    [[0, 1, 2], [0, 1], [2]],
    [forked(route(2, [2]), [ring(0, [0, 1])]), forked(ring(0, [0, 1]))],
  )

  layout = order_lines_keeping(network, 1, :left)
  expect layout.orders[0] == [1, 0] and layout.orders[1] == [0, 1] and summary(layout) == []
  expect layout.branch_slots[0] == [[1, 0]]
}

fn with_an_empty_route(branches: List<Route>) -> Network {
  tridents([
    forked(route(0, [0, 3, 4, 7])),
    forked(route(2, [2, 3, 4, 5])),
    forked(route(middle, []), branches),
  ])
}

test "keeping a route whose main run has no edges changes nothing" {
  network = with_an_empty_route(each([], [route(1, [1, 3, 4, 6])]))
  expect order_lines_keeping(network, 2, each(Side.all)) == order_lines(network)
}

test "a route that doesn't exist is refused by its number" {
  (network, number) = (with_an_empty_route([]), each(3, -1))
  expect order_lines_keeping(network, number, each(Side.all)) fails UnknownRoute { route: number }
  expect "{UnknownRoute { route: number }}"
    == "route {number} doesn't exist, so it can't be kept to a side"
}

test "a route that joins and leaves on the kept side stays outside, and isn't crossed twice" {
  network = unforked([route(0, [0, 3, 4, 5]), route(2, [2, 3, 4, 7]), route(1, [1, 3, 4])])
  layout = order_lines_keeping(network, 1, :left)
  expect layout.orders[3] == [0, 1, 2] and layout.orders[4] == [0, 1, 2]
  expect summary(layout) == [(west, 1, 2, false)]
}

test "a route that joins and leaves on the kept side is crossed twice if either route forks there" {
  (upper, lower) = (route(0, [0, 3, 4, 5]), route(2, [2, 3, 4, 7]))
  branches = [route(middle, [4, 6])]
  network = tridents(
    each([forked(upper, branches), forked(lower)], [forked(upper), forked(lower, branches)])
  )

  layout = order_lines_keeping(network, 1, :left)
  expect layout.orders[3] == [1, 0] and layout.orders[4] == [1, 0]
}

// Route 0's main run stops at M, and a branch carries it on from there without forking.
fn turning_back(others: List<Route>) -> Network {
  short = forked(route(1, [1, 3]), [route(west, [3, 4, 6])])
  tridents([short] + others.map(main => forked(main)))
}

test "a branch that carries the main run on isn't kept to the side" {
  layout = order_lines_keeping(turning_back([route(middle, [4, 5])]), 0, :left)
  expect layout.orders[4] == [1, 0] and summary(layout) == []
}

test "a line that has to cross the main run does so where it crosses nothing else" {
  network = turning_back([route(2, [2, 3, 4, 5]), route(middle, [4, 5])])
  layout = order_lines_keeping(network, 0, :left)
  expect layout.orders[3] == [0, 1]
  expect summary(layout).map(each => (each.1, each.2)) == [(0, 1)]
}

test "a line that joins the main run and leaves its branch on the kept side stays outside" {
  layout = order_lines_keeping(turning_back([route(0, [0, 3, 4, 5])]), 0, :left)
  expect layout.orders[3] == [1, 0] and summary(layout) == []
}

test "a line may cross the branch once, to save crossing both arms of its fork" {
  network = tridents([
    forked(route(1, [1, 3]), [route(west, [3, 4, 6]), route(middle, [4, 7])]),
    forked(route(west, [3, 4, 5])),
  ])

  layout = order_lines_keeping(network, 0, :left)
  expect layout.orders[3] == [0, 1] and layout.orders[4] == [1, 0]
  expect summary(layout) == [(middle, 0, 1, false)]
}

// Route 0's branches carry its main run on at both ends, and fork in node 5. Every edge points
// east.
//
//                                          .-5- (6)
// (0) -0- (1) -1- (2) -2- (3) -3- (4) -4- (5) -6- (7)
//                   '--8--'                '-7- (8)
fn with_a_siding(main: Route, others: List<Route>) -> Network {
  kept = forked(main, [route(0, [0, 1, 2, 3, 4, 6]), route(4, [4, 7])])
  Network.with_branches(
    edges_of([(0, 1), (1, 2), (2, 3), (3, 4), (4, 5), (5, 6), (5, 7), (5, 8), (2, 3)]),
    [[0], [0, 1], [1, 2, 8], [2, 3, 8], [3, 4], [4, 5, 6, 7], [5], [6], [7]],
    [kept] + others.map(other => forked(other)),
  )
}

test "a line may cross one branch, though it follows another on a separate stretch" {
  (main, side) = each((route(1, [1, 2, 3]), Side.left), (route(4, [3, 2, 1]), Side.right))
  layout = order_lines_keeping(with_a_siding(main, [route(0, [0, 1, 8, 3, 4, 5])]), 0, side)
  expect layout.orders[each(0, 1, 3)] == [0, 1] and layout.orders[4] == [1, 0]
  expect summary(layout) == [(4, 0, 1, true)]
}

test "twenty lines may each cross one branch, though they follow another on a separate stretch" {
  network = with_a_siding(route(1, [1, 2, 3]), List.filled(20, route(0, [0, 1, 8, 3, 4, 5])))
  layout = order_lines_keeping(network, 0, :left)
  expect layout.orders[each(1, 3)][0] == 0 and layout.orders[4][20] == 0
  expect summary(layout) == List.filled_by(20, at => (4, 0, at + 1, true))
}

test "a line that leaves the main run and rejoins it may cross the branch beyond" {
  network = with_a_siding(route(1, [1, 2, 3]), [route(1, [1, 8, 3, 4, 5])])
  layout = order_lines_keeping(network, 0, :left)
  expect layout.orders[each(1, 3)] == [0, 1] and layout.orders[4] == [1, 0]
  expect summary(layout) == [(4, 0, 1, true)]
}

test "a line stays held if its stretch runs onto a branch at both ends, and parts at neither" {
  network = with_a_siding(route(1, [1, 2, 3]), [route(0, [0, 1, 2, 3, 4, 5])])
  layout = order_lines_keeping(network, 0, :left)
  expect layout.orders[each(0..=4)] == [0, 1]
  expect summary(layout) == [(5, 0, 1, false), (5, 0, 1, false)]
}

fn expect_kept(network: Network, number: Int, side: Side) {
  orders = order_lines_keeping(network, number, side).orders
  outsiders = model.outsiders(network, number, side)
  for edge, is_at_start in model.outer_ends(network, number, side) {
    expect model.beyond(orders[edge], number, is_at_start) == outsiders[edge]
  }
}

test "only the routes that it would cross twice lie beyond a kept route" (seed: u64, side: Side) {
  network = drawn(each(Kind.all), seed, 10, 8)
  for number in 0..network.routes.size { expect_kept(network, number, side) }
}

// A search found this one. It takes a rare mix of forks and main runs that turn back early.
test "a route is kept even if untangling on a branch pushes a line across its main run" {
  expect_kept(cut_short(5547, forked_corridor(5547, 12)), 8, :right)
}

test "a line takes whichever sides of a kept route's branches give the fewest crossings" (
  seed: u64,
  side: Side,
) {
  network = followed_trunk(seed +% u64(each(0..20)))
  layout = order_lines_keeping(network, 0, side)
  expect summary(layout).size == model.fewest_off_main_run(network, layout.orders)
}
