import ./tests/boards { count_crossings, has_double_crossing, shuffled_board }
import ./tests/drawings { route, trunk }
import ./tests/generators { drawn }

test "a route that swerves around another is put back" {
  roads = trunk([route(0, [0, 2, 3, 4]), route(1, [1, 2, 3, 5])])
  var swerving = Board(roads)
  swerving.swap(2, 0, 1)
  swerving.swap(3, 0, 1)
  expect count_crossings(swerving) == 2
  expect untangle(edit swerving)
  expect count_crossings(swerving) == 0
  expect not untangle(edit swerving)
}

test "shuffled orders lose crossings on each pass, until no stretch has two" (seed: u64) {
  roads = drawn(each(:plain, :forked), seed, 10, 8)
  var shuffled = shuffled_board(roads, seed)
  var count = count_crossings(shuffled)
  while untangle(edit shuffled) {
    expect count_crossings(shuffled) <= count - 2
    count = count_crossings(shuffled)
  }

  expect not has_double_crossing(shuffled)
}

test "untangling goes on for as many passes as it takes" (seed: u64) {
  roads = drawn(each(:plain, :forked), seed, 10, 8)
  var shuffled = shuffled_board(roads, seed)
  untangle_all(edit shuffled)
  expect not has_double_crossing(shuffled)
}
