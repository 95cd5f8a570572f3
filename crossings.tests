// A finished layout seldom has a crossing that could be avoided, so these orders are shuffled.

import ./tests/boards { route_orders, shuffled_board }
import ./tests/generators { Kind, drawn, random_network }
import ./tests/model

test "in any orders, the crossings and their verdicts are the model's" (seed: u64) {
  roads = random_network(seed, 8, 7)
  state = shuffled_board(roads, seed)
  orders = route_orders(state)
  var expected = List.filled(roads.clockwise.size, List<Crossing>())
  for stretch in model.stretches(roads) {
    is_unavoidable = model.always_cross(roads, orders, stretch)
    for meeting in stretch {
      if not model.crosses(roads, orders, meeting) { continue }
      crossing = Crossing { first: meeting.first.leg, second: meeting.second.leg, is_unavoidable }
      expected[meeting.first.node].push(crossing)
    }
  }

  for edit here in expected {
    here.sort_by(each => (each.first.route, each.first.step, each.second.route, each.second.step))
  }

  expect by_node(state) == expected
}

test "the routes with an avoidable crossing are found without every verdict" (seed: u64) {
  roads = drawn(each(Kind.all), seed, 8, 7)
  state = shuffled_board(roads, seed)
  avoidable = by_node(state).flat_map(here => here).filter(each => not each.is_unavoidable)
  expect Set.of(routes_with_avoidable(state))
    == Set.of(avoidable.flat_map(each => [each.first.route, each.second.route]))
  expect routes_with_avoidable_among(state, by_node(state)) == routes_with_avoidable(state)
}
