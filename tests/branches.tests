// Routes with branches. Most of these are on the network that `tridents` draws.

import lineorder { BadBranch }
import ./samples { forked, route, tridents }

const west = 3
const middle = 4

test "an empty branch is accepted, and a bad one is named" {
  (main, empty) = (route(west, [3, 4, 5]), route(middle, []))
  expect tridents([forked(main, [empty, route(west, [3, 5])])]) fails BadBranch {
    route: 0,
    branch: 1,
    problem: :broken_route(0, 1),
  }

  expect tridents([forked(main, [empty, route(middle, [4, 4])])]) fails BadBranch {
    route: 0,
    branch: 1,
    problem: :used_twice(0, 4),
  }

  expect tridents([forked(main, [empty])]).branch_stops == [[[middle]]]
}
