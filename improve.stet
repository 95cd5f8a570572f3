// Decides which routes to redraw, and when to stop. Comparing pairs of lines leaves choices open
// wherever a route ends or forks, and redrawing settles them one route at a time.
//
// A sweep redraws each route that has an avoidable crossing. Most networks are improved fully, by
// sweeping until nothing is saved. In a thick bundle with forks, dozens of costly sweeps may each
// save a few more crossings, so such a network is only improved roughly.

import ./board { Board }
import ./crossings { Crossing, are_crossings_of, count_all }
import ./holds { Holds }
import ./network { is_route }
import ./redraw { Tie, redraw }
import ./rules { never_cross_twice }
import ./untangle { untangle_all }

// Nearly all networks settle within `plain_rounds`, however large they are. If one doesn't, that's
// usually since each move makes room for the next one along, and chasing those is much cheaper than
// a round for each. The few that a chase can't keep up with are cut off at `most_rounds`, or their
// time would grow with their size squared.
const plain_rounds = 10
const most_rounds = 30

// A network is thick if the average piece is on an edge with `thick_width` lines. Improving it
// roughly stops once a sweep saves no more than one crossing in `least_share`, and is only good
// enough while there are `many_crossings`.
const thick_width = 32.0
const many_crossings = 1_000
const least_share = 200

// Returns the crossings that are left.
internal fn improve(edit board: Board, holds: Holds) -> ignorable List<List<Crossing>> {
  proved require holds.fit(board.network)
  claim identical(board.network, old board.network) and is_settled(board, holds, result)

  if is_thick_with_branches(board) {
    improve_roughly(edit board, holds)
  } else {
    improve_fully(edit board, holds)
  }
}

fn is_thick_with_branches(board: Board) -> Bool {
  if board.network.lines.all(line => line.is_simple) { return false }
  widths = board.orders.map(order => F64(order.size))
  widths.sum(width => width * width) >= thick_width * widths.sum()
}

// Sweeps to the left and the right alternately, until a sweep saves little. It picks the routes
// once, and only counts the crossings in between, since their verdicts would take longer than the
// sweeps.
fn improve_roughly(edit board: Board, holds: Holds) -> List<List<Crossing>> {
  proved require holds.fit(board.network)
  claim identical(board.network, old board.network) and is_settled(board, holds, result)

  routes = crossings.routes_with_avoidable(board)
  if routes.is_empty() { return settle(edit board, holds) }
  var count: i128 = 0
  for done in 0..2 * most_rounds {
    sweep(edit board, holds, routes, if done % 2 == 0 { :keep_left } else { :keep_right })
    left = crossings.count(board)

    // With so few, each one matters.
    if left < many_crossings { return improve_fully(edit board, holds) }
    if done > 0 and count - left <= left / least_share { break }
    count = left
  }

  settle(edit board, holds)
}

// The first stage also makes moves that gain nothing, since they can clear the way for one that
// does. The second leaves a route alone unless it gains.
fn improve_fully(edit board: Board, holds: Holds) -> List<List<Crossing>> {
  proved require holds.fit(board.network)
  claim identical(board.network, old board.network) and is_settled(board, holds, result)

  var found = crossings.by_node(board)
  run_stage(edit board, holds, edit found, [:keep_left, :keep_right])
  run_stage(edit board, holds, edit found, [:stay])
  found
}

// A round sweeps once for each of the ties. This repeats rounds until one saves nothing.
fn run_stage(edit board: Board, holds: Holds, edit found: List<List<Crossing>>, ties: [Tie]) {
  proved require holds.fit(board.network), are_crossings_of(found, board), ties.size > 0
  claim identical(board.network, old board.network) and is_settled(board, holds, found)

  var count = count_all(found)
  for round in 0..most_rounds {
    for done, tie in ties {
      invariant done == 0 or never_cross_twice(board.network, board.slots)
      invariant done == 0 or holds.leave_layers(board.network, board.slots)

      routes = crossings.routes_with_avoidable_among(board, replace(edit found, []))
      gainers = sweep(edit board, holds, routes, tie)
      if round >= plain_rounds { chase(edit board, holds, gainers, ties) }
      found = settle(edit board, holds)
    }

    left = count_all(found)
    if left >= count { return }
    count = left
  }
}

// Makes a board that has been swept follow the rules again, and returns its crossings.
fn settle(edit board: Board, holds: Holds) -> List<List<Crossing>> {
  proved require holds.fit(board.network)
  claim identical(board.network, old board.network) and is_settled(board, holds, result)

  // The previous untangling may have broken a hold, if others had been let go.
  holds.enforce(edit board)
  untangle_all(edit board)
  crossings.by_node(board)
}

// Redraws each of these routes, and returns those that gained by it.
fn sweep(edit board: Board, holds: Holds, routes: [Int], tie: Tie) -> ignorable List<Int> {
  proved require every route in routes { is_route(board.network, route) }
  claim identical(board.network, old board.network)
  claim every route in result { is_route(board.network, route) }

  var gainers = List<Int>()
  for route in routes {
    if redraw(edit board, holds, route, tie) { gainers.push(route) }
  }

  gainers
}

// Sweeps just the routes near those that have gained, then those near the next to gain, and so on.
fn chase(edit board: Board, holds: Holds, take gainers: List<Int>, ties: [Tie]) {
  proved require every route in gainers { is_route(board.network, route) }
  claim identical(board.network, old board.network)

  for _ in 0..board.network.routes.size {
    if gainers.is_empty() { return }

    // A route that's further off may have to move first, though it gains nothing.
    nearby = routes_beside(board, routes_beside(board, gainers))

    // In a thick bundle most routes are near, and a round is cheaper since it passes over many.
    if nearby.size > board.network.routes.size / 2 { return }
    gainers.clear()
    for tie in ties { gainers.append(sweep(edit board, holds, nearby, tie)) }
  }
}

// Returns the routes to redraw on the edges of these. One that's longer than all the pieces there
// put together is left for the next round, since it would slow every step of a chase.
fn routes_beside(board: Board, routes: [Int]) -> List<Int> {
  proved require every route in routes { is_route(board.network, route) }
  claim every route in result { is_route(board.network, route) }

  edges = Set.of(routes.flat_map(route => board.network.lines[route].spans.map(span => span.edge)))
  pieces = edges.keys().flat_map(edge => board.orders[edge])
  var beside = Set<Int>()
  for piece in pieces {
    invariant every route in beside { is_route(board.network, route) }

    if 2 <= board.network.length(piece.route) <= pieces.size { beside.add(piece.route) }
  }

  beside.keys()
}

// Whether these are a board's crossings, none of them is double, and each line is in its layer.
internal spec fn is_settled(board: Board, holds: Holds, found: [List<Crossing>]) -> Bool {
  are_crossings_of(found, board)
    and never_cross_twice(board.network, board.slots)
    and holds.leave_layers(board.network, board.slots)
}
