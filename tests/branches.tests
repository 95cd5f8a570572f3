// Routes with branches. Most of these are on the network that `tridents` draws.

import lineorder { BadBranch, order_lines }
import ./samples { forked, route, tridents }

const west = 3
const middle = 4
const east = 5

test "a forked route has one slot on its trunk" {
  network = tridents([
    forked(route(west, [3, 4, 6]), [route(middle, [4, 5])]),
    forked(route(west, [3, 4, 5])),
  ])

  layout = order_lines(network)
  expect layout.orders[3] == [1, 0] and layout.orders[4] == [1, 0] and layout.orders[5] == [1, 0]
  expect layout.crossings.all(here => here.is_empty())
  expect layout.branch_slots == [[[1, 1]], []]
  expect network.branch_stops == [[[middle, east, 6]], []]
}

test "an empty branch is accepted, and a bad one is named" {
  (main, empty) = (route(west, [3, 4, 5]), route(middle, []))
  expect tridents([forked(main, [empty, route(west, [3, 5])])]) fails BadBranch {
    route: 0,
    branch: 1,
    problem: :broken_route(0, 1),
  }

  expect tridents([forked(main, [empty, route(middle, [4, 4])])]) fails BadBranch {
    route: 0,
    branch: 1,
    problem: :used_twice(0, 4),
  }

  expect tridents([forked(main, [empty])]).branch_stops == [[[middle]]]
}
