import random
import ./tests/model
import ./tests/samples { random_network, route, trunk }

fn count_crossings(board: Board) -> Int { crossings.by_node(board).sum(here => here.size) }

test "a route that swerves around another is put back" {
  roads = trunk([route(0, [0, 2, 3, 4]), route(1, [1, 2, 3, 5])])
  var swerving = Board(roads)
  swerving.swap(2, 0, 1)
  swerving.swap(3, 0, 1)
  expect count_crossings(swerving) == 2
  expect untangle(edit swerving)
  expect count_crossings(swerving) == 0
  expect not untangle(edit swerving)
}

test "shuffled orders lose crossings on each pass, until no stretch has two" (seed: u64) {
  roads = random_network(seed, 10, 8)
  var shuffled = Board(roads), rng = random.new(seed)
  for edge in 0..roads.edges.size {
    for slot in 0..shuffled.orders[edge].size { shuffled.swap(edge, slot, rng.below(slot + 1)) }
  }

  var count = count_crossings(shuffled)
  while untangle(edit shuffled) {
    expect count_crossings(shuffled) <= count - 2
    count = count_crossings(shuffled)
  }

  orders = shuffled.orders.map(order => order.map(leg => leg.route))
  for stretch in model.stretches(roads) {
    expect stretch.count(meeting => model.crosses(roads, orders, meeting)) <= 1
  }
}
