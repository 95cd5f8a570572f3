import lineorder { Leg, Network, Route, order_lines }
import ./drawings { edges_of, ring, route, trunk }
import ./generators { Kind, drawn }
import ./layouts { either_layout, summary }
import ./model

// Edges 0 to 3 lead north, east, south and west from node 0.
fn crossroads(routes: List<Route>) -> Network {
  Network(edges_of([(0, 1), (0, 2), (0, 3), (0, 4)]), [[0, 1, 2, 3], [0], [1], [2], [3]], routes)
}

test "routes that keep their sides don't cross" {
  expect summary(order_lines(trunk([route(0, [0, 2, 3, 4]), route(1, [1, 2, 3, 5])]))) == []
}

test "routes that change sides cross once" {
  layout = order_lines(trunk([route(0, [0, 2, 3, 5]), route(1, [1, 2, 3, 4])]))
  expect summary(layout) == [(4, 0, 1, true)]
  expect layout.crossings[4][0].first == Leg { route: 0, step: 3 }
}

test "routes can cross or touch at a node without sharing an edge" {
  expect summary(order_lines(crossroads([route(1, [0, 2]), route(2, [1, 3])]))) == [(0, 0, 1, true)]
  expect summary(order_lines(crossroads([route(1, [0, 1]), route(3, [2, 3])]))) == []
}

test "a route that ends at a node crosses nothing there" {
  expect summary(order_lines(crossroads([route(1, [0, 2]), route(2, [1])]))) == []
}

test "a figure of eight crosses itself, unless it's cut open there" {
  edges = edges_of([(0, 1), (1, 0), (0, 2), (2, 0)])
  clockwise: List<List<Int>> = [[0, 1, 3, 2], [0, 1], [2, 3]]
  expect summary(order_lines(Network(edges, clockwise, [ring(0, [0, 1, 2, 3])])))
    == [(0, 0, 0, true)]
  expect summary(order_lines(Network(edges, clockwise, [route(0, [0, 1, 2, 3])]))) == []
}

test "rings that never part don't cross, whichever way they run" {
  routes: List<Route> = [ring(0, [0, 1, 2]), ring(1, [0, 2, 1]), ring(2, [2, 0, 1])]
  network = Network(edges_of([(0, 1), (2, 1), (2, 0)]), [[0, 2], [1, 0], [2, 1]], routes)
  expect summary(order_lines(network)) == []
}

test "the reported crossings match a recount from the orders" (seed: u64) {
  network = drawn(each(Kind.all), seed, 10, 8)
  layout = either_layout(network, seed)
  recount = model.meetings(network).filter(each => model.crosses(network, layout.orders, each))
  expect layout.crossings.size == network.clockwise.size
  for node, here in layout.crossings {
    expected = recount.filter(each => each.first.node == node)

    expect here.map(each => (each.first, each.second))
      == expected.map(each => (each.first.leg, each.second.leg))
  }
}

test "two routes never cross twice along one stretch, unless one of them forks" (seed: u64) {
  network = drawn(each(Kind.all), seed, 10, 8)
  layout = either_layout(network, seed)
  for stretch in model.stretches(network) {
    expect stretch.count(meeting => model.crosses(network, layout.orders, meeting)) <= 1
  }
}
