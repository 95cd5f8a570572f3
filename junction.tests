import random

// A junction with a bearing for each line.
data Bearings { incoming: List<Bearing>, outgoing: List<Bearing> }

fn random_bearings(edit rng: random.Rng) -> Bearings {
  var incoming = List<Bearing>(), outgoing = List<Bearing>()
  most_aside = rng.below(3)
  for _ in 0..rng.below(12) {
    incoming.push(Bearing { lean: rng.between(-most_aside, most_aside) })
  }

  for _ in 0..rng.below(12) {
    outgoing.push(Bearing { lean: rng.between(-most_aside, most_aside) })
  }

  // A line may also go alongside in a lane that the route can't take.
  var lanes = List.filled_by(outgoing.size + 2, lane => outgoing.size - lane)
  if rng.chance(0.6) { rng.shuffle(edit lanes) }
  for from in -1..=incoming.size {
    if rng.chance(0.3) { continue }
    to = lanes.pop() else break
    if edit incoming.get(from) is some(bearing) {
      bearing = Bearing { lean: bearing.lean + 1, alongside: to }
    }

    if edit outgoing.get(to) is some(bearing) {
      bearing = Bearing { lean: bearing.lean + 1, alongside: from }
    }
  }

  Bearings { incoming, outgoing }
}

fn straight_bearings(edit rng: random.Rng) -> Bearings {
  bearings = List.filled_by(rng.below(12), alongside => Bearing { lean: 1, alongside })
  var outgoing = copy bearings

  // One of them may be joined by a spur.
  if edit outgoing.get(rng.below(24)) is some(bearing) { bearing.lean += rng.between(-1, 1) }
  Bearings { incoming: bearings, outgoing }
}

fn in_bands(bearings: [Bearing]) -> Bundle {
  var lines = Bundle(bearings.size)
  while bearings.get(lines.size) is some(first) {
    var size = 1
    while first.goes_alongside()
        and bearings.get(lines.size + size)
          == Bearing { ..first, alongside: first.alongside + size } {
      size += 1
    }

    lines.add(first, size)
  }

  lines
}

// The lean of just those turns that take a third edge.
fn Bearing.aside(self) -> Int { @lean - Int(@goes_alongside()) }

fn Bearing.goes_alongside(self) -> Bool { @alongside != Bearing {}.alongside }

// Counts the turns that are on one side of the route before the node, and on its other side after.
fn count_crossings(junction: Bearings, from: Int, to: Int) -> Int {
  var count = 0
  for at, bearing in junction.incoming {
    count += max(if at < from { bearing.aside() } else { -bearing.aside() }, 0)
    if bearing.goes_alongside() and (at < from) != (bearing.alongside < to) { count += 1 }
  }

  for at, bearing in junction.outgoing {
    count += max(if at < to { bearing.aside() } else { -bearing.aside() }, 0)
    is_uncounted = bearing.goes_alongside() and junction.incoming.get(bearing.alongside) is none
    if is_uncounted and (at < to) != (bearing.alongside < from) { count += 1 }
  }

  count
}

test "the cheapest ways are those that trying every pair of lanes finds" (seed: u64) {
  var rng = random.new(seed), before = List<i128>()
  bearings = if each(false, true) { straight_bearings(edit rng) } else { random_bearings(edit rng) }
  junction = Junction {
    incoming: in_bands(bearings.incoming),
    outgoing: in_bands(bearings.outgoing),
  }

  scale = each(i128(1), 5, 1 << 100)
  for _ in 0..=junction.incoming.size { before.push(scale * rng.below(6) + rng.below(2)) }
  after = junction.cheapest_ways(before)
  expect after.costs.size == junction.outgoing.size + 1
  for to, cheapest in after.costs {
    var ways = List<(i128, Int)>()
    for from, earlier in before {
      cost = count_crossings(bearings, from, to) - count_crossings(bearings, 0, 0)
      expect junction.cost(from, to) == cost
      ways.push((earlier + cost, from))
      pinned = junction.ways_from(before, from)
      expect (pinned.costs[to], pinned.sources[to]) == ways[from]
    }

    expect (cheapest, after.sources[to]) == ways.min()
  }
}
