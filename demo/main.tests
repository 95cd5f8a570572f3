import system { FakeLog, FakeStdout }

test "the map has a line for each route" {
  var stdout = FakeStdout.new()
  code = with Console = edit stdout, Log = FakeLog.new() { main() }
  expect code == 0
  expect stdout.out.utf8_lossy().count("<path ") == routes.size
}

test "only red and blue cross, where they part" {
  edges = tracks.map(((from, to)) => Edge { from, to })
  layout = order_lines(Network(edges, clockwise_edges(edges), routes))
  expect layout.orders[2] == [4, 0, 1, 3]
  expect layout.crossings.sum(here => here.size) == 1
  expect layout.crossings[5].map(each => (each.first.route, each.second.route)) == [(0, 1)]
}
