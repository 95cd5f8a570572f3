// Improves the choices left open by routes that end midway.

import ./board { Board, has_same_edges }
import ./course { Limb }
import ./crossings { Crossing, are_crossings_of, count_all }
import ./junction { Bundle, Junction, Link }
import ./line { most_turns }
import ./loops
import ./network { Network, Piece, Tip }
import ./outline { Place, are_places, unfold }
import ./rules { is_outermost, never_cross_twice }
import ./sides { Holds }
import ./stretches { Side }
import ./untangle { untangle_all }

// What to do with a route that can't gain by moving: leave it, or move it as far to one side as it
// can go for free.
type Tie = stay | keep_left | keep_right

// Each round covers the whole network, and nearly all networks settle within `plain_rounds`,
// however large they are. If one doesn't, that's usually since each move makes room for the next
// one along, and chasing those is much cheaper than a round for each. The few that a chase can't
// keep up with are cut off at `most_rounds`, or their time would grow with their size squared.
const plain_rounds = 10
const most_rounds = 30

// In a thick bundle with forks, dozens of costly sweeps may each save a few more crossings. So
// while there are `many_crossings`, they stop once one saves no more than one in `least_share`. A
// network is thick if the average piece is on an edge with `thick_width` lines.
const thick_width = 32.0
const many_crossings = 1_000
const least_share = 200

// Moves a route to one side, and improves the orders around it. Returns the crossings.
internal fn improve_around(edit board: Board, route: Int, side: Side) -> List<List<Crossing>> {
  proved require is_route(board.network, route)
  claim identical(board.network, old board.network)
  claim are_crossings_of(result, board) and never_cross_twice(board.network, board.slots)
  claim is_outermost(board.network, board.slots, route, side)

  tips = sides.kept_tips(board.network, route, side)
  holds = Holds(board, route, tips)
  eased = holds.eased(board.network)
  eased.enforce(edit board)
  var found = improve(edit board, eased)

  // Very rarely, untangling a line that was let go pushes another across the main run.
  if not holds.are_met_on_main_run(board) {
    holds.enforce(edit board)
    found = improve(edit board, holds)
  }

  proof sides.main_run_is_outermost(holds, board, tips, route, side)
  found
}

// Returns the crossings that are left.
internal fn improve(edit board: Board, holds: Holds) -> ignorable List<List<Crossing>> {
  proved require holds.fit(board.network)
  claim identical(board.network, old board.network)
  claim are_crossings_of(result, board) and never_cross_twice(board.network, board.slots)
  claim holds.leave_layers(board.network, board.slots)

  if is_thick_with_branches(board) and sweep_while_it_pays(edit board, holds) {
    holds.enforce(edit board)
    untangle_all(edit board)
    return crossings.by_node(board)
  }

  // A move that gains nothing can clear the way for one that does.
  var found = crossings.by_node(board)
  sweep_while_it_helps(edit board, holds, edit found, [:keep_left, :keep_right])
  sweep_while_it_helps(edit board, holds, edit found, [:stay])
  found
}

fn is_thick_with_branches(board: Board) -> Bool {
  if board.network.lines.all(line => line.is_simple) { return false }
  widths = board.orders.map(order => F64(order.size))
  widths.sum(width => width * width) >= thick_width * widths.sum()
}

// Sweeps to the left and the right by turns. It picks the routes once, and only counts the
// crossings in between, since their verdicts would take longer than the sweeps. Returns whether
// that's enough, which it isn't if so few are left that each one matters.
fn sweep_while_it_pays(edit board: Board, holds: Holds) -> Bool {
  claim identical(board.network, old board.network)

  routes = crossings.routes_with_avoidable(board)
  if routes.is_empty() { return true }
  var count: i128 = 0
  for done in 0..2 * most_rounds {
    sweep(edit board, holds, routes, if done % 2 == 0 { :keep_left } else { :keep_right })
    left = crossings.count(board)
    if left < many_crossings { return false }
    if done > 0 and count - left <= left / least_share { break }
    count = left
  }

  true
}

// Sweeps once for each of the ties in turn, until a round of those leaves no fewer crossings.
fn sweep_while_it_helps(
  edit board: Board,
  holds: Holds,
  edit found: List<List<Crossing>>,
  ties: [Tie],
) {
  proved require holds.fit(board.network), are_crossings_of(found, board), ties.size > 0
  claim identical(board.network, old board.network)
  claim are_crossings_of(found, board) and never_cross_twice(board.network, board.slots)
  claim holds.leave_layers(board.network, board.slots)

  var count = count_all(found)
  for round in 0..most_rounds {
    for done, tie in ties {
      invariant done == 0 or never_cross_twice(board.network, board.slots)
      invariant done == 0 or holds.leave_layers(board.network, board.slots)

      gainers = sweep(edit board, holds, routes_to_redraw(board, replace(edit found, [])), tie)
      if round >= plain_rounds { chase(edit board, holds, gainers, ties) }

      // The previous untangling may have broken a hold, if others had been let go.
      holds.enforce(edit board)
      untangle_all(edit board)
      found = crossings.by_node(board)
    }

    left = count_all(found)
    if left >= count { return }
    count = left
  }
}

// Redraws each of these routes, and returns those that gained by it.
fn sweep(edit board: Board, holds: Holds, routes: [Int], tie: Tie) -> ignorable List<Int> {
  proved require every route in routes { is_route(board.network, route) }
  claim identical(board.network, old board.network)
  claim every route in result { is_route(board.network, route) }

  var gainers = List<Int>()
  for route in routes {
    if redraw(edit board, holds, route, tie) { gainers.push(route) }
  }

  gainers
}

// Sweeps just the routes near those that have gained, then those near the next to gain, and so on.
fn chase(edit board: Board, holds: Holds, take gainers: List<Int>, ties: [Tie]) {
  proved require every route in gainers { is_route(board.network, route) }
  claim identical(board.network, old board.network)

  for _ in 0..board.network.routes.size {
    if gainers.is_empty() { return }

    // A route that's further off may have to move first, though it gains nothing.
    nearby = routes_beside(board, routes_beside(board, gainers))

    // In a thick bundle most routes are near, and a round is cheaper since it passes over many.
    if nearby.size > board.network.routes.size / 2 { return }
    gainers.clear()
    for tie in ties { gainers.append(sweep(edit board, holds, nearby, tie)) }
  }
}

// Returns the routes to redraw on the edges of these. One that's longer than all the pieces there
// put together is left for the next round, since it would slow every index of a chase.
fn routes_beside(board: Board, routes: [Int]) -> List<Int> {
  proved require every route in routes { is_route(board.network, route) }
  claim every route in result { is_route(board.network, route) }

  edges = Set.of(routes.flat_map(route => board.network.lines[route].spans.map(span => span.edge)))
  pieces = edges.keys().flat_map(edge => board.orders[edge])
  var beside = Set<Int>()
  for piece in pieces {
    invariant every route in beside { is_route(board.network, route) }

    if 2 <= board.network.length(piece.route) <= pieces.size { beside.add(piece.route) }
  }

  beside.keys()
}

// Returns the routes that have a crossing that they might do without.
fn routes_to_redraw(_board: Board, take found: List<List<Crossing>>) -> List<Int> {
  proved require are_crossings_of(found, _board)
  claim every route in result { is_route(_board.network, route) }

  var routes = Set<Int>()
  for here in found {
    invariant every route in routes { is_route(_board.network, route) }

    for crossing in here {
      prove is_route(_board.network, crossing.first.route)
      if not crossing.is_unavoidable {
        routes.extend([crossing.first.route, crossing.second.route])
      }
    }
  }

  routes.keys()
}

// Lifts a route out and lays it back in the lanes where it crosses the fewest other lines, or
// nearly so if its branches close a loop. Returns whether that's fewer than before.
fn redraw(edit board: Board, holds: Holds, route: Int, tie: Tie) -> ignorable Bool {
  proved require is_route(board.network, route)
  claim identical(board.network, old board.network)

  length = board.network.length(route)
  var is_done = List.filled(length, false), has_gained = false
  for at in 0..length {
    // The search keeps left, so to keep right, the route is followed backward.
    root = if tie == :keep_right {
      Piece { route, index: length - 1 - at }.start().opposite()
    } else {
      Piece { route, index: at }.start()
    }

    if is_done[root.piece.index] { continue }
    places = unfold(board.network, root)
    for place in places { is_done[place.tip.piece.index] = true }
    if places.size > 1 and redraw_tree(edit board, holds, route, places, tie) { has_gained = true }
  }

  has_gained
}

// Does that for a set of the route's pieces that no turn joins to the rest.
fn redraw_tree(edit board: Board, holds: Holds, route: Int, places: [Place], tie: Tie) -> Bool {
  proved require is_route(board.network, route),
    places.size > 1,
    are_places(places, board.network, route)
  claim identical(board.network, old board.network)

  gaps = places.map(place => gap_at(board, holds, place.tip))
  present = gaps.map(gap => gap.lane - gap.first)
  limbs = List.filled_by(places.size - 1, at => limb_of(board, places, gaps, at + 1))
  prove every at, gap in gaps { course.lane_count(limbs, at) == gap.last - gap.first + 1 }
  is_ring = board.network.lines[route].is_simple and places[limbs.size].original == 0
  best = if is_ring {
    course.cheapest_circuit(limbs)
  } else {
    loops.cheapest(places, limbs, present)
  }

  has_gained = best.cost < course.cost(limbs, present)
  if has_gained or tie != :stay {
    for at, gap in gaps {
      invariant has_same_edges(board, old board)

      prove 0 <= best.lanes[at] <= gap.last - gap.first
      board.move(gap.tip, gap.first + best.lanes[at])
    }
  }

  has_gained
}

fn limb_of(board: Board, places: [Place], gaps: [Gap], at: Int) -> Limb {
  proved require 0 < at < places.size, are_places(places, board.network, places[0].tip.piece.route)
  proved require gaps.size == places.size, every gap in gaps { is_gap(gap, board) }
  claim is_limb_of(result, places, gaps, at)

  Place { parent, is_ahead, .. } = places[at]
  if not is_ahead {
    return Limb { parent, junction: survey(board, gaps[at], gaps[parent]) }
  }

  // A junction costs the same whichever of its sides is taken first.
  Junction { incoming, outgoing } = take survey(board, gaps[parent], gaps[at])
  Limb { parent, junction: Junction { incoming: outgoing, outgoing: incoming } }
}

// Where a route is lifted out of an edge, and where it may go back. It's looked up once for all the
// lines beside it.
data Gap {
  tip: Tip,
  edge: Int,
  width: Size,
  is_forward: Bool,
  // Its present lane, and the first and the last that it may take.
  lane: Size,
  first: Size,
  last: Size,
}

fn gap_at(board: Board, holds: Holds, tip: Tip) -> Gap {
  spec room = holds.room(board, tip.piece)

  proved require board.network.has(tip.piece)
  claim result.tip == tip
    and is_gap(result, board)
    and result.last - result.first == room.1 - room.0

  (width, is_forward) = (board.width(tip.piece), board.network.is_forward(tip))
  (low, high) = holds.room(board, tip.piece)
  (first, last) = if is_forward { (low, high) } else { (width - 1 - high, width - 1 - low) }
  Gap {
    tip,
    edge: board.network.edge_of(tip.piece),
    width,
    is_forward,
    lane: board.lane(tip),
    first,
    last,
  }
}

// Turns a lane into its slot, or a slot into its lane.
fn Gap.oriented(self, at: Size) -> Int {
  if @is_forward { at } else { @width - 1 - at }
}

// The lane of the line in this slot once the gap has closed, counting from its first.
fn Gap.position(self, slot: Size) -> Int {
  lane = @oriented(slot)
  lane - Int(lane > @lane) - @first
}

// The lane that the line in this position has now.
fn Gap.lane_at(self, position: Size) -> Int { @first + position + Int(@first + position >= @lane) }

// Describes the lines that a route may pass, at the node between two of its pieces.
fn survey(board: Board, before: Gap, after: Gap) -> Junction {
  proved require is_gap(before, board), is_gap(after, board)
  claim result.incoming.size == before.last - before.first
    and result.outgoing.size == after.last - after.first

  Junction {
    incoming: bundle(board, before, after, before.tip, after.tip),
    outgoing: bundle(board, after, before, before.tip, after.tip),
  }
}

// Describes those on one of its edges. Only the first line of each band has its turns looked up.
fn bundle(board: Board, near: Gap, beyond: Gap, arriving: Tip, leaving: Tip) -> Bundle {
  proved require is_gap(near, board), is_gap(beyond, board)
  proved require board.network.has(arriving.piece), board.network.has(leaving.piece)
  claim result.size == near.last - near.first

  node = board.network.node_of(leaving)
  var lines = Bundle(near.last - near.first)
  while lines.size < near.last - near.first {
    decreases near.last - near.first - lines.size

    lane = near.lane_at(lines.size)
    piece = board.orders[near.edge][near.oriented(lane)]
    first = plain_link(board, piece, beyond)
      else link(board, board.network.tip_at(piece, node), beyond, arriving, leaving)
    if first.lean == 1 and 0 <= first.alongside < beyond.last - beyond.first {
      lines.add(first, band_size(board, near, lane, beyond, beyond.lane_at(first.alongside)))
    } else {
      lines.add(first, 1)
    }
  }

  lines
}

// For a line that goes from a lane on one edge to a lane on the other, counts it and the lines on
// its right that just go along with it.
fn band_size(board: Board, near: Gap, lane: Size, beyond: Gap, far_lane: Size) -> Size {
  proved require is_gap(near, board), is_gap(beyond, board)
  proved require lane <= near.last, far_lane <= beyond.last
  claim 0 < result and lane + result <= if lane < near.lane { near.lane } else { near.last + 1 }

  (here, there) = (board.orders[near.edge], board.orders[beyond.edge])
  end = if lane < near.lane { near.lane } else { near.last + 1 }
  most = min(end - lane, beyond.width - far_lane)
  for size in 1..most {
    (piece, far) = (here[near.oriented(lane + size)], there[beyond.oriented(far_lane + size)])
    if piece.route != far.route or board.knots[piece.route][piece.index] { return size }
  }

  most
}

// Most lines that go on beside the route do so by their next or previous piece, which is quicker
// to see than their turns.
inline fn plain_link(board: Board, piece: Piece, beyond: Gap) -> Link? {
  proved require board.network.has(piece), is_gap(beyond, board)

  if board.knots[piece.route][piece.index] { return none }
  for index in [piece.index - 1, piece.index + 1] {
    slot = board.slots[piece.route].get(index) else continue
    if board.orders[beyond.edge].get(slot)?.route == piece.route {
      return Link { lean: 1, alongside: beyond.position(slot) }
    }
  }

  none
}

// Where another line leads from its tip in that node.
inline fn link(board: Board, line: Tip, beyond: Gap, arriving: Tip, leaving: Tip) -> Link {
  proved require every tip in [line, arriving, leaving] { board.network.has(tip.piece) }

  var link = Link {}
  if board.network.joined(line) is some(far) {
    add_turn(board, edit link, far, beyond, arriving, leaving)
  } else {
    for number in 0..board.network.join_count(line) {
      invariant link.lean.abs() <= number

      add_turn(board, edit link, board.network.join(line, number).to, beyond, arriving, leaving)
    }
  }

  link
}

// Notes that one of a line's turns leads to `far`.
inline fn add_turn(
  board: Board,
  edit link: Link,
  far: Tip,
  beyond: Gap,
  arriving: Tip,
  leaving: Tip,
) {
  proved require every tip in [far, arriving, leaving] { board.network.has(tip.piece) }
  proved require link.lean.abs() < most_turns
  claim link.lean.abs() <= (old link).lean.abs() + 1

  if board.network.edge_of(far.piece) == beyond.edge {
    link.lean += 1
    link.alongside = beyond.position(board.slot(far.piece))
  } else {
    link.lean += if board.network.branches_left(arriving.opposite(), far, leaving) { -1 } else { 1 }
  }
}

spec fn is_route(network: Network, route: Int) -> Bool { 0 <= route < network.routes.size }

spec fn is_gap(gap: Gap, board: Board) -> Bool {
  board.network.has(gap.tip.piece)
    and gap.edge == board.network.edge_of(gap.tip.piece)
    and gap.width == board.width(gap.tip.piece)
    and gap.first <= gap.lane <= gap.last < gap.width
}

spec fn is_limb_of(limb: Limb, places: [Place], gaps: [Gap], at: Int) -> Bool {
  0 < at < places.size
    and gaps.size == places.size
    and limb.parent == places[at].parent
    and 0 <= limb.parent < at
    and limb.junction.incoming.size == gaps[at].last - gaps[at].first
    and limb.junction.outgoing.size == gaps[limb.parent].last - gaps[limb.parent].first
}
