import ./compare
import ./network { Network }
import ./tests/boards { count_crossings }
import ./tests/drawings { edges_of, route, trunk }
import ./tests/generators { Kind, drawn, thick_cable }

test "a route that ends midway moves to the side where it crosses nothing" {
  roads = trunk([route(0, [0, 2, 3, 4]), route(1, [1, 2])])
  var state = Board(roads)
  state.swap(2, 0, 1)
  expect count_crossings(state) == 1
  improve(edit state, Holds.empty())
  expect count_crossings(state) == 0
}

test "a move that gains nothing clears the way for one that does" {
  roads = Network(
    edges_of([(1, 0), (0, 2), (2, 3), (4, 3), (4, 0), (4, 1)]),
    [[4, 0, 1], [5, 0], [1, 2], [3, 2], [4, 3, 5]],
    [
      route(4, [5, 0, 4]),
      route(1, [0, 1, 2, 3, 4]),
      route(4, [3, 2, 1, 4, 5, 0]),
      route(4, [5, 0, 4, 3, 2, 1]),
      route(4, [4]),
    ],
  )

  var state = Board(roads)
  compare.sort_edges(edit state)
  var found = crossings.by_node(state)
  run_stage(edit state, Holds.empty(), edit found, [:stay])
  expect count_crossings(state) == 2
  improve(edit state, Holds.empty())
  expect count_crossings(state) == 1
}

test "a chase passes over a far longer route, and one that goes through no node" {
  roads = trunk([route(0, [0, 2, 3, 4]), route(1, [1, 2]), route(5, [4, 5]), route(1, [1])])
  expect routes_beside(Board(roads), [2]) == [2]
  expect routes_beside(Board(roads), [1]).sorted() == [0, 1]
}

test "improving adds no crossings, and leaves no route that could do better alone" (seed: u64) {
  roads = drawn(each(Kind.all), seed, 14, 14)
  var state = Board(roads)
  compare.sort_edges(edit state)
  before = count_crossings(state)
  improve(edit state, Holds.empty())
  expect count_crossings(state) <= before
  for number in 0..roads.routes.size {
    if roads.length(number) >= 2 { expect not redraw(edit state, Holds.empty(), number, :stay) }
  }
}

test "a thick cable with branches stops within 2% of where more sweeps would take it" {
  set_time_limit(120s)
  roads = thick_cable(u64(each(0..12)), 80, 9)
  var state = Board(roads)
  compare.sort_edges(edit state)
  var found = improve(edit state, Holds.empty())
  count = count_all(found)
  expect is_thick_with_branches(state) and count >= many_crossings
  run_stage(edit state, Holds.empty(), edit found, [:keep_left, :keep_right])
  expect 100 * count <= 102 * count_all(found)
}

test "a thick cable with few crossings is improved until no route could do better alone" {
  set_time_limit(120s)
  roads = thick_cable(u64(each(0..20)), 44, 14)
  var state = Board(roads)
  compare.sort_edges(edit state)
  if count_all(improve(edit state, Holds.empty())) >= many_crossings { return }
  for number in 0..roads.routes.size { expect not redraw(edit state, Holds.empty(), number, :stay) }
}
