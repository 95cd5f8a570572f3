import system { FakeLog, FakeStdout }

test "the map has a line for each route" {
  var stdout = FakeStdout.new()
  code = with Console = edit stdout, Log = FakeLog.new() { main() }
  expect code == 0
  expect stdout.out.utf8_lossy().count("<path ") == routes.size
}

test "only red and blue cross, where they part" {
  edges = tracks.map(((from, to)) => Edge { from, to })
  layout = order_lines(Network.with_branches(edges, clockwise_edges(edges), routes))
  expect layout.orders[2] == [4, 0, 1, 3]
  expect layout.crossings.sum(here => here.size) == 1
  expect layout.crossings[5].map(each => (each.first.route, each.second.route)) == [(0, 1)]
}

test "the green line has one slot on its trunk, and both arms are drawn from it" {
  edges = tracks.map(((from, to)) => Edge { from, to })
  network = Network.with_branches(edges, clockwise_edges(edges), routes)
  layout = order_lines(network)
  expect layout.orders[3] == [2, 0, 1, 3] and layout.orders[11] == [3]

  // The main run and the branch both follow the trunk to this point, and part there.
  green = draw(network, layout).text().lines().filter(line => line.contains(colors[3]))
  expect green.size == 1 and green[0].count("M ") == 2 and green[0].count("L 390.0,233.5") == 2
}
