import ./tests/boards { count_crossings, has_double_crossing, shuffled_board }
import ./tests/generators { random_network, visited_trunk }
import ./untangle { untangle_all }

test "the first orders have no double crossings, even before they're improved" (seed: u64) {
  roads = random_network(seed, 10, 10)
  var state = shuffled_board(roads, seed)
  sort_edges(edit state)
  expect not has_double_crossing(state)
}

test "the first orders have no double crossings where pairs are followed both ways" (seed: u64) {
  roads = visited_trunk(seed, 4 * head_start)
  var state = shuffled_board(roads, seed)
  sort_edges(edit state)
  before = count_crossings(state)
  untangle_all(edit state)
  expect count_crossings(state) == before
}
