import ./tests/boards { has_double_crossing, shuffled_board }
import ./tests/samples { random_network }

test "the first orders have no double crossings, even before they're improved" (seed: u64) {
  roads = random_network(seed, 10, 10)
  var state = shuffled_board(roads, seed)
  sort_edges(edit state)
  expect not has_double_crossing(state)
}
