import lineorder { Network, Route, order_lines }
import ./drawings { edges_of, ring, route, squeeze, trunk }
import ./generators { forked_network, hard_network, random_network }
import ./layouts { either_layout }
import ./model

// Whether each of a network's crossings is called unavoidable.
fn verdicts(network: Network) -> List<Bool> {
  order_lines(network).crossings.flat_map(here => here.map(each => each.is_unavoidable))
}

test "routes that come in on one side and leave by the other have to cross" {
  expect verdicts(trunk([route(0, [0, 2, 3, 5]), route(1, [1, 2, 3, 4])])) == [true]
  expect verdicts(trunk([route(0, [0, 2, 3, 5]), route(5, [4, 3, 2, 1])])) == [true]
}

test "a route that goes all the way round a ring has to cross it to leave from the other side" {
  // Edges 0 to 2 are the ring. The other route comes to node 0 by edge 3, and leaves by edge 4.
  edges = edges_of([(0, 1), (1, 2), (2, 0), (3, 0), (0, 4)])
  routes: List<Route> = [ring(0, [0, 1, 2]), route(3, [3, 0, 1, 2, 4])]
  expect verdicts(Network(edges, [[3, 0, 4, 2], [0, 1], [1, 2], [3], [4]], routes)) == [true]
  expect verdicts(Network(edges, [[4, 3, 0, 2], [0, 1], [1, 2], [3], [4]], routes)) == []
}

test "a crossing that no one pair of routes forces isn't called unavoidable" {
  expect verdicts(squeeze()).sorted() == [false, true]
}

test "a crossing is unavoidable exactly if every choice of orders has one on its stretch" (
  seed: u64,
) {
  network = if each(false, true) { hard_network(seed) } else { random_network(seed, 8, 7) }
  layout = either_layout(network, seed)
  for stretch in model.stretches(network) {
    is_forced = model.always_cross(network, layout.orders, stretch)
    for meeting in stretch {
      for crossing in layout.crossings[meeting.first.node] {
        if crossing.first == meeting.first.leg and crossing.second == meeting.second.leg {
          expect crossing.is_unavoidable == is_forced
        }
      }
    }
  }
}

test "a forked layout's first crossings in a part are unavoidable, as many as the pair needs" (
  seed: u64,
) {
  network = forked_network(seed, each(4, 9), 6)
  layout = either_layout(network, seed)
  listed = layout.crossings.flat_map(here => here)
  for part in model.parts(network) {
    names = part.map(meeting => (meeting.first.leg, meeting.second.leg))
    found = listed.filter(each => names.has((each.first, each.second)))
    called = found.count(each => each.is_unavoidable)
    expect found[..called].all(each => each.is_unavoidable)

    // Each loop may hide one.
    fewest = model.fewest_in(network, layout.orders, part)
    expect fewest - model.loops(part) <= called <= fewest
  }
}
