import lineorder { Network, order_lines }
import ./drawings { edges_of, route, trunk }
import ./generators { forked_network, hard_network, random_network }
import ./layouts { either_layout, summary }
import ./model

test "routes keep to the sides that they come from and leave by" {
  south = route(1, [1, 2, 3, 5])
  north = route(5, [4, 3, 2, 0])
  layout = order_lines(trunk([south, north]))
  expect layout.orders == [[1], [0], [1, 0], [1, 0], [1], [0]]
  expect layout.slots == [[0, 1, 1, 0], [0, 0, 0, 0]]
}

test "routes that have to change sides keep theirs until they part" {
  layout = order_lines(trunk([route(0, [0, 2, 3, 5]), route(1, [1, 2, 3, 4])]))
  expect layout.orders[2] == [0, 1] and layout.orders[3] == [0, 1]
}

test "an order follows its edge's direction, wherever a node's list begins" {
  // This is `tridents`, but edge 3 points west, and node 3's list begins at edge 2.
  layout = order_lines(
    Network(
      edges_of([(0, 3), (1, 3), (2, 3), (4, 3), (4, 5), (5, 6), (5, 7), (5, 8)]),
      [[0], [1], [2], [2, 1, 0, 3], [3, 4], [4, 5, 6, 7], [5], [6], [7]],
      [route(0, [0, 3, 4, 5]), route(2, [2, 3, 4, 7]), route(1, [1, 3, 4, 6])],
    )
  )

  expect layout.orders[3] == [1, 2, 0] and layout.orders[4] == [0, 2, 1]
  expect summary(layout) == [] and layout.slots[0] == [0, 2, 0, 0]
}

test "an unused edge has an empty order, and a route with no edges has no slots" {
  layout = order_lines(trunk([route(3, []), route(3, [3])]))
  expect layout.orders == [[], [], [], [1], [], []]
  expect layout.slots == [[], [0]]
}

test "each edge's order has exactly the routes that use it, in their slots" (seed: u64) {
  network = if each(false, true) { hard_network(seed) } else { random_network(seed, 12, 12) }
  layout = either_layout(network, seed)
  numbers = List.filled_by(network.routes.size, number => number)
  expect layout.orders.size == network.edges.size and layout.slots.size == numbers.size
  for edge, order in layout.orders {
    expect order.sorted() == numbers.filter(number => network.routes[number].edges.has(edge))
  }

  for number, each in network.routes {
    expect layout.slots[number] == each.edges.filter_map(edge => layout.orders[edge].find(number))
  }
}

test "a route is once in the order of each edge that its runs use, and they agree on its slot" (
  seed: u64,
) {
  network = forked_network(seed, 12, 12)
  layout = either_layout(network, seed)
  numbers = List.filled_by(network.routes.size, number => number)
  runs = numbers.map(number => model.runs(network, number))
  for edge, order in layout.orders {
    expect order.sorted() == numbers.filter(number => runs[number].any(run => run.edges.has(edge)))
  }

  for number in numbers {
    expect [layout.slots[number]] + layout.branch_slots[number]
      == runs[number].map(run => run.edges.filter_map(edge => layout.orders[edge].find(number)))
  }
}
