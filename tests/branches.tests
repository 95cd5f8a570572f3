// Routes with branches. Most of these are on the network that `tridents` draws.

import lineorder { BadBranch, BranchedRoute, Leg, Network, Problem, order_lines }
import random
import ./drawings { east, edges_of, forked, middle, ring, route, tridents, west }
import ./generators { Kind, drawn, section_of }
import ./layouts { kept_layout, summary }
import ./model

test "a forked route has one slot on its trunk" {
  network = tridents([
    forked(route(west, [3, 4, 6]), [route(middle, [4, 5])]),
    forked(route(west, [3, 4, 5])),
  ])

  layout = order_lines(network)
  expect layout.orders[3] == [1, 0] and layout.orders[4] == [1, 0] and layout.orders[5] == [1, 0]
  expect layout.crossings.all(here => here.is_empty())
  expect layout.branch_slots == [[[1, 1]], []]
  expect network.branch_stops == [[[middle, east, 6]], []]
}

test "a route crosses a trunk once, and not both of its arms" {
  layout = order_lines(tridents([
    forked(route(1, [1, 3, 4, 5]), [route(middle, [4, 6])]),
    forked(route(0, [0, 3, 4, 7])),
  ]))

  expect summary(layout) == [(west, 0, 1, true)] or summary(layout) == [(middle, 0, 1, true)]
  expect layout.orders[4] == [0, 1]
}

test "a route between two arms crosses one of them at each fork" {
  layout = order_lines(tridents([
    forked(route(0, [0, 3, 4, 5]), [route(2, [2, 3, 4, 7])]),
    forked(route(1, [1, 3, 4, 6])),
  ]))

  expect summary(layout) == [(west, 0, 1, true), (east, 0, 1, true)]
}

test "two routes that fork alike keep their sides, and cross once" {
  layout = order_lines(tridents([
    forked(route(west, [3, 4, 5]), [route(middle, [4, 7])]),
    forked(route(west, [3, 4, 5]), [route(8, [7, 4, 3])]),
  ]))

  expect layout.orders[each(4, 5, 7)] == layout.orders[3]
  expect summary(layout) == [(east, 0, 1, true)]
}

test "a turn counts once, and is named by the first run that makes it" {
  branches = [route(7, [6, 4]), route(west, [3, 4, 6])]
  layout = order_lines(tridents([
    forked(route(west, [3, 4, 5]), copy branches[..each(1, 2)]),
    forked(route(6, [5, 7])),
  ]))

  expect layout.orders == [[], [], [], [0], [0], [0, 1], [0], [1]]
  expect summary(layout) == [(east, 0, 1, true)]
  expect layout.crossings[east][0].first == Leg { route: 0, branch: 0, step: 1 }
  expect layout.crossings[east][0].second == Leg { route: 1, step: 1 }
}

test "a branch that only starts at a node of its route isn't joined there" {
  layout = order_lines(tridents([
    forked(route(west, [3, 4, 5]), [route(east, [7])]),
    forked(route(west, [3, 4, 6])),
  ]))

  expect summary(layout) == []
  expect layout.orders[3] == [0, 1] and layout.orders[4] == [0, 1] and layout.orders[7] == [0]
}

test "a branch can cross its own route" {
  layout = order_lines(tridents([forked(route(west, [3, 4, 6]), [route(6, [5, 7])])]))
  expect summary(layout) == [(east, 0, 0, true)]
}

test "a line can go out, round a loop and back" {
  layout = order_lines(
    Network.with_branches(
      edges_of([(0, 1), (1, 2), (2, 1)]),
      [[0], [0, 1, 2], [1, 2]],
      [forked(route(0, [0, 1, 2]), [route(2, [2, 0])]), forked(ring(1, [1, 2]))],
    )
  )

  expect layout.orders == [[0], [0, 1], [0, 1]]
  expect summary(layout) == []
}

test "an empty branch is accepted, and a bad one is named" {
  (main, empty) = (route(west, [3, 4, 5]), route(middle, []))
  expect tridents([forked(main, [empty, route(west, [3, 5])])]) fails BadBranch {
    route: 0,
    branch: 1,
    problem: :broken_route(0, 1),
  }

  expect tridents([forked(main, [empty, route(middle, [4, 4])])]) fails BadBranch {
    route: 0,
    branch: 1,
    problem: :used_twice(0, 4),
  }

  expect tridents([forked(main, [empty])]).branch_stops == [[[middle]]]
}

test "a main run's problem is given before that of an earlier route's branch" {
  broken = forked(route(west, [3, 4]), [route(west, [3, 5])])
  expect tridents([broken, forked(route(middle, [4, 4]))]) fails Problem(problem)
    and "{problem}" == "route 1 uses edge 4 twice"
  expect tridents([broken, forked(route(middle, [4]))]) fails BadBranch(bad)
    and "{bad}" == "step 1 of branch 0 of route 0 doesn't start where the route is"
}

test "a route whose main run has no edges is laid out by its branch" {
  layout = order_lines(tridents([
    forked(route(middle, []), [route(1, [1, 3, 4, 6])]),
    forked(route(0, [0, 3, 4, 5])),
  ]))

  expect layout.orders[each(3, 4)] == [1, 0] and summary(layout) == []
  expect layout.slots[0] == [] and layout.branch_slots[0] == [[0, 1, 1, 0]]
}

// Puts copies of a route's runs, and parts of them in either direction, among its later branches.
fn with_repeats(network: Network, seed: u64) -> Network {
  var rng = random.new(seed), routes = List<BranchedRoute>()
  for number in 0..network.routes.size {
    var runs = model.runs(network, number)
    for _ in 0..rng.below(4) {
      at = rng.between(1, runs.size)
      earlier = runs[rng.below(at)]
      runs.insert(
        at,
        if rng.chance(0.2) { earlier } else { section_of(edit rng, network.edges, earlier) },
      )
    }

    routes.push(forked(runs[0], copy runs[1..]))
  }

  Network.with_branches(network.edges, network.clockwise, routes)
}

test "a branch that adds no edge or turn changes no order and no crossing" (seed: u64) {
  network = drawn(each(Kind.all), seed, 10, 12)
  repeated = with_repeats(network, seed)
  (before, after) = if each(false, true) {
    (kept_layout(network, seed), kept_layout(repeated, seed))
  } else {
    (order_lines(network), order_lines(repeated))
  }

  expect after.orders == before.orders
  expect summary(after) == summary(before)
}

test "a route that goes on by a branch, without forking, crosses as one run would" {
  whole = forked(route(0, [0, 3, 4, 7]))
  halves = forked(route(0, [0, 3, 4]), [route(8, [7, 4])])
  crossings = summary(order_lines(tridents([each(whole, halves), forked(route(2, [2, 3, 4, 5]))])))
  expect crossings.map(each => each.3) == [true]
}
