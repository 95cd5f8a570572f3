import random

// A junction with a link for each line.
data Links { incoming: List<Link>, outgoing: List<Link> }

fn random_links(edit rng: random.Rng) -> Links {
  var incoming = List<Link>(), outgoing = List<Link>()
  most_aside = rng.below(3)
  for _ in 0..rng.below(12) {
    incoming.push(Link { lean: rng.between(-most_aside, most_aside) })
  }

  for _ in 0..rng.below(12) {
    outgoing.push(Link { lean: rng.between(-most_aside, most_aside) })
  }

  // A line may also go alongside in a lane that the route can't take.
  var lanes = List.filled_by(outgoing.size + 2, lane => outgoing.size - lane)
  if rng.chance(0.6) { rng.shuffle(edit lanes) }
  for from in -1..=incoming.size {
    if rng.chance(0.3) { continue }
    to = lanes.pop() else break
    if edit incoming.get(from) is some(link) { link = Link { lean: link.lean + 1, alongside: to } }
    if edit outgoing.get(to) is some(link) { link = Link { lean: link.lean + 1, alongside: from } }
  }

  Links { incoming, outgoing }
}

fn straight_links(edit rng: random.Rng) -> Links {
  links = List.filled_by(rng.below(12), alongside => Link { lean: 1, alongside })
  var outgoing = copy links

  // One of them may be joined by a spur.
  if edit outgoing.get(rng.below(24)) is some(link) { link.lean += rng.between(-1, 1) }
  Links { incoming: links, outgoing }
}

fn in_bands(links: [Link]) -> Bundle {
  var lines = Bundle(links.size)
  while links.get(lines.size) is some(first) {
    var size = 1
    while first.goes_alongside()
        and links.get(lines.size + size) == Link { ..first, alongside: first.alongside + size } {
      size += 1
    }

    lines.add(first, size)
  }

  lines
}

// The lean of just those turns that take a third edge.
fn Link.aside(self) -> Int { @lean - Int(@goes_alongside()) }

fn Link.goes_alongside(self) -> Bool { @alongside != Link {}.alongside }

// Counts the turns that are on one side of the route before the node, and on its other side after.
fn count_crossings(junction: Links, from: Int, to: Int) -> Int {
  var count = 0
  for at, link in junction.incoming {
    count += max(if at < from { link.aside() } else { -link.aside() }, 0)
    if link.goes_alongside() and (at < from) != (link.alongside < to) { count += 1 }
  }

  for at, link in junction.outgoing {
    count += max(if at < to { link.aside() } else { -link.aside() }, 0)
    is_uncounted = link.goes_alongside() and junction.incoming.get(link.alongside) is none
    if is_uncounted and (at < to) != (link.alongside < from) { count += 1 }
  }

  count
}

test "the cheapest ways are those that trying every pair of lanes finds" (seed: u64) {
  var rng = random.new(seed), before = List<i128>()
  links = if each(false, true) { straight_links(edit rng) } else { random_links(edit rng) }
  junction = Junction { incoming: in_bands(links.incoming), outgoing: in_bands(links.outgoing) }
  scale = each(i128(1), 5, 1 << 100)
  for _ in 0..=junction.incoming.size { before.push(scale * rng.below(6) + rng.below(2)) }
  after = junction.cheapest_ways(before)
  expect after.costs.size == junction.outgoing.size + 1
  for to, cheapest in after.costs {
    var ways = List<(i128, Int)>()
    for from, earlier in before {
      cost = count_crossings(links, from, to) - count_crossings(links, 0, 0)
      expect junction.cost(from, to) == cost
      ways.push((earlier + cost, from))
      pinned = junction.ways_from(before, from)
      expect (pinned.costs[to], pinned.sources[to]) == ways[from]
    }

    expect (cheapest, after.sources[to]) == ways.min()
  }
}
