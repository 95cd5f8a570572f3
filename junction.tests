import random

fn random_junction(edit rng: random.Rng) -> Junction {
  var incoming = List<Link>(), outgoing = List<Link>()
  for _ in 0..rng.below(12) { incoming.push(Link { lean: rng.between(-2, 2) }) }
  for _ in 0..rng.below(12) { outgoing.push(Link { lean: rng.between(-2, 2) }) }
  var lanes = List.filled_by(outgoing.size, lane => lane)
  rng.shuffle(edit lanes)
  for from in 0..incoming.size {
    if rng.chance(0.3) { continue }
    to = lanes.pop() else break
    incoming[from] = Link { lean: incoming[from].lean + 1, alongside: to }
    outgoing[to] = Link { lean: outgoing[to].lean + 1, alongside: from }
  }

  Junction { incoming, outgoing }
}

// The lean of just those turns that take a third edge.
fn Link.aside(self) -> Int { @lean - Int(@goes_alongside()) }

fn Link.goes_alongside(self) -> Bool { @alongside != Link {}.alongside }

// Counts the turns that are on one side of the route before the node, and on its other side after.
fn count_crossings(junction: Junction, from: Int, to: Int) -> Int {
  var count = 0
  for at, link in junction.incoming {
    count += max(if at < from { link.aside() } else { -link.aside() }, 0)
    if link.goes_alongside() and (at < from) != (link.alongside < to) { count += 1 }
  }

  for at, link in junction.outgoing {
    count += max(if at < to { link.aside() } else { -link.aside() }, 0)
  }

  count
}

test "the cheapest ways are those that trying every pair of lanes finds" (seed: u64) {
  var rng = random.new(seed), before = List<i128>()
  junction = random_junction(edit rng)
  scale = each(i128(1), 5, 1 << 100)
  for _ in 0..=junction.incoming.size { before.push(scale * rng.below(6) + rng.below(2)) }
  after = junction.cheapest_ways(before)
  expect after.costs.size == junction.outgoing.size + 1
  for to, cheapest in after.costs {
    var ways = List<(i128, Int)>()
    for from, earlier in before {
      cost = count_crossings(junction, from, to) - count_crossings(junction, 0, 0)
      expect junction.cost(from, to) == cost
      ways.push((earlier + cost, from))
      pinned = junction.ways_from(before, from)
      expect (pinned.costs[to], pinned.sources[to]) == ways[from]
    }

    expect (cheapest, after.sources[to]) == ways.min()
  }
}
