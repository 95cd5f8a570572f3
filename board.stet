// The orders while they're being worked out. The only way to change one is to swap two of its
// lines, so no other module can lose a line or repeat one.

import ./network { Leg, Network, Tip }

internal type Board {
  pub readonly network: read Network,
  // For each edge, its legs from left to right, looking the way that the edge points.
  pub readonly orders: List<List<Leg>>,
  // For each route and step, that leg's position in its edge's order.
  pub readonly slots: List<List<Int>>,
}

// Starts with each edge's lines in the order of their routes' numbers.
internal fn Board.new(network: Network) -> Board {
  var orders = List.filled(network.edges.size, List<Leg>()), slots = List<List<Int>>()
  for number, route in network.routes {
    var row = List<Int>()
    for step, edge in route.edges {
      row.push(orders[edge].size)
      orders[edge].push(Leg { route: number, step })
    }

    slots.push(row)
  }

  Board { network, orders, slots }
}

internal fn Board.slot(self, leg: Leg) -> Int { @slots[leg.route][leg.step] }

// How many lines are to the left of a tip's own, looking the way that it heads.
internal fn Board.lane(self, tip: Tip) -> Int {
  slot = @slot(tip.leg)
  width = @orders[@network.edge_of(tip.leg)].size
  if @network.is_forward(tip) { slot } else { width - 1 - slot }
}

// Returns the other lines that set out beside a tip, from left to right.
internal fn Board.neighbors(self, tip: Tip) -> List<Tip> {
  node = @network.node_of(tip)
  var tips = @orders[@network.edge_of(tip.leg)].map(leg => @network.tip_at(leg, node))
  _ = tips.remove(@slot(tip.leg))
  if not @network.is_forward(tip) { tips.reverse() }
  tips
}

// Exchanges the lines in two of an edge's slots.
internal fn Board.swap(edit self, edge: Int, first: Int, second: Int) {
  (a, b) = (@orders[edge][first], @orders[edge][second])
  @orders[edge].swap(first, second)
  @slots[a.route][a.step] = second
  @slots[b.route][b.step] = first
}

// Moves a line to another lane, and leaves the others in their order.
internal fn Board.move(edit self, tip: Tip, lane: Int) {
  edge = @network.edge_of(tip.leg)
  target = if @network.is_forward(tip) { lane } else { @orders[edge].size - 1 - lane }
  while @slot(tip.leg) != target {
    slot = @slot(tip.leg)
    @swap(edge, slot, slot + (target - slot).sign())
  }
}
