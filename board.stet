// The orders while they're being worked out. The only way to change one is to swap two of its
// lines, so no other module can lose a line or repeat one.

import ./network { Leg, Network, Route, Tip, is_leg }
import ./rules

internal type Board {
  pub readonly network: read Network,
  // For each edge, its legs from left to right, looking the way that the edge points.
  pub readonly orders: List<List<Leg>>,
  // For each route and step, that leg's position in its edge's order.
  pub readonly slots: List<List<Int>>,
}
  claim @orders.size == @network.edges.size and @slots.size == @network.routes.size
  claim every number, row in @slots { row.size == @network.routes[number].edges.size }
  claim legs_are_in_their_slots(@orders, @slots, @network.routes)
  claim orders_have_only_their_legs(@orders, @slots, @network.routes)
  claim rules.are_slots_for(@network, @slots)

// Starts with each edge's lines in the order of their routes' numbers.
internal fn Board.new(network: Network) -> Board {
  claim identical(result.network, network)

  var orders = List.filled(network.edges.size, List<Leg>()), slots = List<List<Int>>()
  for number, route in network.routes {
    invariant slots.size == number and orders.size == network.edges.size
    invariant every at, done in slots { done.size == network.routes[at].edges.size }
    invariant legs_are_in_their_slots(orders, slots, network.routes)

    slots.push([])
    for step, edge in route.edges {
      invariant slots[number].size == step
      invariant orders_have_only_their_legs(orders, slots, network.routes)

      slots[number].push(orders[edge].size)
      orders[edge].push(Leg { route: number, step })
    }
  }

  Board { network, orders, slots }
}

internal fn Board.slot(self, leg: Leg) -> Int {
  proved require is_leg(@network.routes, leg)

  @slots[leg.route][leg.step]
}

// How many lines are on a leg's edge, including its own.
internal fn Board.width(self, leg: Leg) -> Size {
  proved require is_leg(@network.routes, leg)

  @orders[@network.edge_of(leg)].size
}

// How many lines are to the left of a tip's own, looking the way that it heads.
internal fn Board.lane(self, tip: Tip) -> Int {
  proved require is_leg(@network.routes, tip.leg)
  claim 0 <= result < @width(tip.leg)

  slot = @slot(tip.leg)
  if @network.is_forward(tip) { slot } else { @width(tip.leg) - 1 - slot }
}

// Returns the other lines that set out beside a tip, from left to right.
internal fn Board.neighbors(self, tip: Tip) -> List<Tip> {
  proved require is_leg(@network.routes, tip.leg)
  claim result.size == @width(tip.leg) - 1
  claim every other in result { is_leg(@network.routes, other.leg) }

  node = @network.node_of(tip)
  var tips = @orders[@network.edge_of(tip.leg)].map(leg => @network.tip_at(leg, node))
  _ = tips.remove(@slot(tip.leg))
  if not @network.is_forward(tip) { tips.reverse() }
  tips
}

// Exchanges the lines in two of an edge's slots.
internal fn Board.swap(edit self, edge: Int, first: Int, second: Int) {
  proved require 0 <= edge < @orders.size
  proved require 0 <= first < @orders[edge].size, 0 <= second < @orders[edge].size
  claim has_same_edges(self, old self)
  claim @slots == swapped(old @slots, old @orders[edge][first], old @orders[edge][second])

  (a, b) = (@orders[edge][first], @orders[edge][second])
  @orders[edge].swap(first, second)
  @slots[a.route][a.step] = second
  @slots[b.route][b.step] = first
}

// Moves a line to another lane, and leaves the others in their order.
internal fn Board.move(edit self, tip: Tip, lane: Int) {
  proved require is_leg(@network.routes, tip.leg), 0 <= lane < @width(tip.leg)
  claim has_same_edges(self, old self)

  edge = @network.edge_of(tip.leg)
  slot = @slot(tip.leg)
  target = if @network.is_forward(tip) { lane } else { @width(tip.leg) - 1 - lane }
  for at in slot..target { @swap(edge, at, at + 1) }
  for at in reverse target..slot { @swap(edge, at + 1, at) }
}

// The slots once two legs have swapped theirs.
internal spec fn swapped(slots: [List<Int>], a: Leg, b: Leg) -> List<List<Int>> {
  require 0 <= a.route < slots.size, 0 <= a.step < slots[a.route].size
  require 0 <= b.route < slots.size, 0 <= b.step < slots[b.route].size

  var now = copy slots
  now[a.route][a.step] = slots[b.route][b.step]
  now[b.route][b.step] = slots[a.route][a.step]
  now
}

// Whether two boards are of the same network, and so have as many lines on each edge.
internal spec fn has_same_edges(board: Board, other: Board) -> Bool {
  identical(board.network, other.network)
    and every edge, order in board.orders { order.size == other.orders[edge].size }
}

spec fn legs_are_in_their_slots(orders: [List<Leg>], slots: [List<Int>], routes: [Route]) -> Bool {
  every route, row in slots {
    every step, slot in row {
      route < routes.size
        and step < routes[route].edges.size
        and 0 <= routes[route].edges[step] < orders.size
        and 0 <= slot < orders[routes[route].edges[step]].size
        and orders[routes[route].edges[step]][slot].route == route
        and orders[routes[route].edges[step]][slot].step == step
    }
  }
}

spec fn orders_have_only_their_legs(
  orders: [List<Leg>],
  slots: [List<Int>],
  routes: [Route],
) -> Bool {
  every edge, order in orders {
    every slot, leg in order {
      is_leg(routes, leg)
        and routes[leg.route].edges[leg.step] == edge
        and leg.route < slots.size
        and leg.step < slots[leg.route].size
        and slots[leg.route][leg.step] == slot
    }
  }
}
