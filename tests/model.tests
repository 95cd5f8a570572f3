// A slow, plain account of the spec. It reads only the caller's input and a set of orders, and
// calls nothing of the package's.

import lineorder { Leg, Network, Route, Side }

// A route goes through a node from one edge to another. The first run to do so leaves by `leg`.
pub data Turn { leg: Leg, node: Int, way_in: Int, way_out: Int }

pub data Meeting { first: Turn, second: Turn }

pub fn runs(network: Network, number: Int) -> List<Route> {
  [network.routes[number]] + network.branches[number]
}

fn turns(network: Network) -> List<Turn> {
  var found = List<Turn>()
  for number in 0..network.routes.size {
    for at, run in runs(network, number) {
      var node = run.start
      for step, way_out in run.edges {
        if step > 0 or run.is_ring {
          way_in = run.edges[(step - 1).floor_mod(run.edges.size)]
          leg = Leg { route: number, step, branch: Size.of(at - 1) }
          turn = Turn { leg, node, way_in, way_out }
          if not found.any(earlier => edges_in_common(earlier, turn) == 2) { found.push(turn) }
        }

        node = network.edges[way_out].from + network.edges[way_out].to - node
      }
    }
  }

  found
}

// For two turns of one route in one node, how many edges they share. For any others it's 0.
fn edges_in_common(a: Turn, b: Turn) -> Int {
  if a.node != b.node { return 0 }
  [b.way_in, b.way_out].count(edge => is_part_of(a, b.leg.route, edge))
}

// Every pair of turns at the same node.
pub fn meetings(network: Network) -> List<Meeting> {
  all = turns(network)
  var found = List<Meeting>()
  for at, first in all {
    for second in all[at + 1..] {
      if first.node == second.node { found.push(Meeting { first, second }) }
    }
  }

  found
}

// Walks clockwise around the node, noting which of the two turns each line belongs to. They cross
// if that reads 1 2 1 2 or 2 1 2 1.
pub fn crosses(network: Network, orders: [List<Int>], meeting: Meeting) -> Bool {
  if edges_in_common(meeting.first, meeting.second) > 0 { return false }
  node = meeting.first.node
  var seen = List<Int>()
  for edge in network.clockwise[node] {
    outward = if network.edges[edge].from == node { orders[edge] } else { orders[edge].reversed() }
    for route in outward {
      if is_part_of(meeting.first, route, edge) { seen.push(1) }
      if is_part_of(meeting.second, route, edge) { seen.push(2) }
    }
  }

  seen == [1, 2, 1, 2] or seen == [2, 1, 2, 1]
}

fn is_part_of(turn: Turn, route: Int, edge: Int) -> Bool {
  turn.leg.route == route and (turn.way_in == edge or turn.way_out == edge)
}

// Groups the meetings by the continuous stretch that they're on, leaving out those where either
// route forks.
pub fn stretches(network: Network) -> List<List<Meeting>> {
  all = turns(network)
  forks = all.filter(turn => all.any(other => edges_in_common(turn, other) == 1))
  linked(meetings(network).filter(each => not forks.has(each.first) and not forks.has(each.second)))
}

// Groups the meetings by the shared part that they're in.
pub fn parts(network: Network) -> List<List<Meeting>> { linked(meetings(network)) }

// How many of a part's linking turns could be left out without splitting it.
pub fn loops(part: [Meeting]) -> Int {
  links = part.count(meeting => shared_edges(meeting).size == 2)
  if links == 0 { return 0 }
  links + 1 - edges_in(part).size
}

// Two meetings of the same routes are linked if both routes run along one edge between them. Where
// routes only touch at a node, that meeting is a group by itself.
fn linked(take left: List<Meeting>) -> List<List<Meeting>> {
  var found = List<List<Meeting>>()
  while left.pop() is some(seed) {
    var stretch: List<Meeting> = [seed]
    while left.find_where(next => stretch.any(known => are_linked(known, next))) is some(at) {
      stretch.push(left.remove(at))
    }

    found.push(stretch)
  }

  found
}

fn are_linked(a: Meeting, b: Meeting) -> Bool {
  if a.first.leg.route != b.first.leg.route or a.second.leg.route != b.second.leg.route {
    return false
  }

  shared_edges(a).any(edge => shared_edges(b).has(edge))
}

fn shared_edges(meeting: Meeting) -> List<Int> {
  if meeting.first.leg.route == meeting.second.leg.route { return [] }

  [meeting.first.way_in, meeting.first.way_out].filter(
    edge => edge == meeting.second.way_in or edge == meeting.second.way_out
  )
}

pub fn always_cross(network: Network, orders: [List<Int>], stretch: [Meeting]) -> Bool {
  fewest_in(network, orders, stretch) > 0
}

// Tries a part's two routes both ways round on each of its edges, for their fewest crossings there.
pub fn fewest_in(network: Network, orders: [List<Int>], part: [Meeting]) -> Int {
  fewest_by_changing(network, orders, part, edges_in(part))
}

// The same, where only these edges may change.
fn fewest_by_changing(network: Network, orders: [List<Int>], part: [Meeting], edges: [Int]) -> Int {
  (a, b) = (part[0].first.leg.route, part[0].second.leg.route)
  var trial = copy orders, fewest = part.size
  for choice in 0..1 << edges.size {
    for bit, edge in edges {
      trial[edge] = if (choice >> bit) % 2 == 0 { [a, b] } else { [b, a] }
    }

    fewest = min(fewest, part.count(meeting => crosses(network, trial, meeting)))
  }

  fewest
}

// For each edge of a route's main run, whether its side is where that edge's order begins.
pub fn outer_ends(network: Network, number: Int, side: Side) -> Map<Int, Bool> {
  var ends = Map<Int, Bool>(), node = network.routes[number].start
  for edge in network.routes[number].edges {
    ends[edge] = (network.edges[edge].from == node) == (side == :left)
    node = network.edges[edge].from + network.edges[edge].to - node
  }

  ends
}

// The routes that are further toward one end of an order than this one, by number.
pub fn beyond(order: [Int], number: Int, is_at_start: Bool) -> List<Int> {
  slot = order.find(number) else panic("a route is in the order of each of its edges")
  if is_at_start { order[..slot].sorted() } else { order[slot + 1..].sorted() }
}

// For each edge of a kept route's main run, the routes that it would have to cross twice on a
// stretch, if it were outside them all along that run.
pub fn outsiders(network: Network, number: Int, side: Side) -> Map<Int, List<Int>> {
  ends = outer_ends(network, number, side)
  var found = Map.of(ends.keys(), edge => (edge, List<Int>()))
  for stretch in stretches(network) {
    routes = [stretch[0].first.leg.route, stretch[0].second.leg.route]
    if routes.count(each => each == number) != 1 { continue }
    other = routes.sum() - number
    edges = edges_in(stretch)
    var orders = List.filled(network.edges.size, routes.sorted())
    for edge, is_at_start in ends {
      orders[edge] = if is_at_start { [number, other] } else { [other, number] }
    }

    if fewest_by_changing(network, orders, stretch, edges.filter(edge => not ends.has(edge))) >= 2 {
      for edge in edges.filter(edge => ends.has(edge)) { found[edge].push(other) }
    }
  }

  for _, edit others in found { others.sort() }
  found
}

// For a network of two routes, the fewest crossings that they could have by changing sides off
// route 0's main run, without crossing twice on a stretch.
pub fn fewest_off_main_run(network: Network, orders: [List<Int>]) -> Int {
  (main, all, plain) = (network.routes[0].edges, meetings(network), stretches(network))
  fixed = main + plain
    .filter(stretch => is_open_at_both_ends(stretch, main))
    .flat_map(stretch => edges_in(stretch))
  edges = edges_in(all).filter(edge => not fixed.has(edge))
  var trial = copy orders, fewest = all.size
  for choice in 0..1 << edges.size {
    for bit, edge in edges {
      trial[edge] = if (choice >> bit) % 2 == 0 { [0, 1] } else { [1, 0] }
    }

    if plain.all(stretch => stretch.count(meeting => crosses(network, trial, meeting)) < 2) {
      fewest = min(fewest, all.count(meeting => crosses(network, trial, meeting)))
    }
  }

  fewest
}

// Whether a stretch runs off both ends of a main run, and its routes part at neither of its own
// ends. They might then have a reason to cross on each of those branches, which would be twice.
fn is_open_at_both_ends(stretch: [Meeting], main: [Int]) -> Bool {
  stretch.all(meeting => shared_edges(meeting).size == 2)
    and stretch.count(meeting => shared_edges(meeting).count(edge => main.has(edge)) == 1) == 2
}

fn edges_in(group: [Meeting]) -> List<Int> {
  Set.of(group.flat_map(meeting => shared_edges(meeting))).keys()
}

// The fewest crossings in any choice of orders.
pub fn fewest_crossings(network: Network) -> Int { fewest_among(network, (_edge, _order) => true) }

// The same, for the orders that keep a route to a side.
pub fn fewest_keeping(network: Network, number: Int, side: Side) -> Int {
  (ends, outside) = (outer_ends(network, number, side), outsiders(network, number, side))
  fewest_among(
    network,
    (edge, order) => not ends.has(edge) or beyond(order, number, ends[edge]) == outside[edge],
  )
}

// It tries every allowed order of each edge in turn, and of the choices that differ only on edges
// that no later meeting shares, it keeps the best.
fn fewest_among(network: Network, is_allowed: fn(Int, [Int]) -> Bool) -> Int {
  all = meetings(network)
  numbers = List.filled_by(network.routes.size, number => number)
  plain = List.filled_by(
    network.edges.size,
    edge => numbers.filter(number => runs(network, number).any(run => run.edges.has(edge))),
  )

  var fewest = Map.of_pairs([(plain, 0)])
  for edge in 0..network.edges.size {
    due = all.filter(meeting => last_shared_edge(meeting) == edge)
    needed = all
      .filter(meeting => last_shared_edge(meeting) > edge)
      .flat_map(meeting => shared_edges(meeting))
    var next = Map<List<List<Int>>, Int>()
    for chosen, so_far in fewest {
      var orders = copy chosen
      var kept =
        List.filled_by(plain.size, at => if needed.has(at) { chosen[at] } else { plain[at] })
      for order in permutations(plain[edge]) {
        if not is_allowed(edge, order) { continue }
        orders[edge] = order
        if needed.has(edge) { kept[edge] = order }
        count = so_far + due.count(meeting => crosses(network, orders, meeting))
        edit best = next.get_or_insert(kept, count)
        best = min(best, count)
      }
    }

    fewest = next
  }

  fewest[plain]
}

// A meeting that shares no edge is the same in any orders, and is counted with the first edge.
fn last_shared_edge(meeting: Meeting) -> Int { shared_edges(meeting).max() else 0 }

fn permutations(items: [Int]) -> List<List<Int>> {
  if items.is_empty() { return [[]] }
  var found = List<List<Int>>()
  for rest in permutations(items[1..]) {
    for at in 0..=rest.size {
      var order = copy rest
      order.insert(at, items[0])
      found.push(order)
    }
  }

  found
}
