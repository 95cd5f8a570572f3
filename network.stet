// The drawn network and its routes, checked once so that the rest of the package can rely on them.

part proofs/network

import ./line { Join, Line, are_on, ends, is_line_of, goes_between, most_turns }
import ./sense { has_problem, joins_two_nodes, makes_sense }

// An edge between two nodes. Routes may travel it either way, and its direction only says which
// side is left.
pub data Edge { from: Int, to: Int }

// A route sets out from a node and follows these edges in turn. A ring comes back to its start and
// carries on through it, so it has no ends.
pub data Route { start: Int, edges: List<Int>, is_ring: Bool = false }

// A route and its branches, each of which is given like its main run. All of those are its runs.
// They may overlap in either direction, rejoin or never touch.
pub data BranchedRoute { main: Route, branches: List<Route> = [] }

// A side of a line, looking the way that it heads.
pub type Side = left | right

internal fn Side.opposite(self) -> Side {
  if self == :left { :right } else { :left }
}

// One step of a route: `routes[route].edges[step]`, or `branches[route][branch].edges[step]`.
pub data Leg { route: Int, step: Int, branch: Size? = none }

// Its run's position among all of the route's, where the main run is first.
internal fn Leg.run(self) -> Int {
  if @branch is some(branch) { branch + 1 } else { 0 }
}

// The part of a route's line that lies along one edge. It's what has a slot.
internal data Piece { route: Int, index: Int }

internal fn Piece.start(self) -> Tip { Tip { piece: self, is_start: true } }

// One of a piece's two ends. It also stands for a heading: away from its node, along the piece.
internal data Tip { piece: Piece, is_start: Bool }

internal fn Tip.opposite(self) -> Tip { Tip { piece: @piece, is_start: not @is_start } }

// Why a network was refused. Nodes, edges and routes are named by their positions in the input.
pub type Problem =
  | unknown_node(edge: Int, node: Int)
  | loop_edge(edge: Int)
  | stray_edge(node: Int, edge: Int)
  | listed_twice(node: Int, edge: Int)
  | not_listed(node: Int, edge: Int)
  | unknown_start(route: Int, node: Int)
  | unknown_edge(route: Int, edge: Int)
  | broken_route(route: Int, step: Int)
  | used_twice(route: Int, edge: Int)
  | open_ring(route: Int)

// Why one of a route's branches was refused: the problem that it would have as that route.
pub data BadBranch { route: Int, branch: Int, problem: Problem }

Problem is Shown {
  fn text(self) -> Text { describe(self, "route") }
}

BadBranch is Shown {
  fn text(self) -> Text { describe(@problem, "branch {@branch} of route") }
}

fn describe(problem: Problem, run_of: Str) -> Text {
  match problem {
    :unknown_node(edge, node) => "edge {edge} ends at node {node}, which doesn't exist"
    :loop_edge(edge) => "edge {edge} has both ends at one node, so put another node along it"
    :stray_edge(node, edge) => "node {node} lists edge {edge}, which doesn't end there"
    :listed_twice(node, edge) => "node {node} lists edge {edge} twice"
    :not_listed(node, edge) => "node {node} doesn't list edge {edge}, which ends there"
    :unknown_start(route, node) => "{run_of} {route} starts at node {node}, which doesn't exist"
    :unknown_edge(route, edge) => "{run_of} {route} uses edge {edge}, which doesn't exist"
    :broken_route(route, step) => "step {step} of {run_of} {route} doesn't start where the route is"
    :used_twice(route, edge) => "{run_of} {route} uses edge {edge} twice"
    :open_ring(route) => "{run_of} {route} is a ring, but doesn't come back to its start"
  }
}

// An edge's positions in the clockwise lists of its two nodes.
data Ranks { at_from: Int, at_to: Int }

pub type Network {
  pub readonly edges: List<Edge>,
  // For each node, the edges that meet there.
  pub readonly clockwise: List<List<Int>>,
  // For each route, its main run.
  pub readonly routes: List<Route>,
  // For each route, its branches.
  pub readonly branches: List<List<Route>>,
  // For each route, the nodes that its main run visits. Its edge i leads from stop i to stop i + 1.
  pub readonly stops: List<List<Int>>,
  // The same for each route and branch.
  pub readonly branch_stops: List<List<List<Int>>>,
  // For each route, what its runs add up to.
  internal readonly lines: List<Line>,
  // For each node, the turns in it, by route, run and step.
  internal readonly turns_by_node: List<List<Leg>>,
  ranks: List<Ranks>,
}
  claim are_ranks_of(@ranks, @edges, @clockwise)
  claim @stops.size == @routes.size and @lines.size == @routes.size
  claim @branches.size == @routes.size and @branch_stops.size == @routes.size
  claim every number, line in @lines { line.route == number and are_on(line.spans, @edges) }
  claim are_lines_of(@lines, @edges, @routes, @stops, @branches, @branch_stops)
  claim @turns_by_node.size == @clockwise.size and are_turns_by_node_of(@turns_by_node, @lines)

// There's a node for each list in `clockwise`, which may begin at any of that node's edges.
pub fn Network.new(
  take edges: List<Edge>,
  take clockwise: List<List<Int>>,
  take routes: List<Route>,
) -> Network fails Problem {
  claim never panics
  claim terminates
  claim succeeds == makes_sense(edges, clockwise, routes)
  claim if fails Problem(problem) { has_problem(edges, clockwise, routes, problem) }
  claim if succeeds {
    result.edges == old edges and result.clockwise == old clockwise and result.routes == old routes
  }

  claim if succeeds {
    every runs in result.branches { runs.is_empty() }
  }

  check_edges(edges, clockwise.size)
  ranks = rank_edges(edges, clockwise)
  var stops = List<List<Int>>()
  for number, route in routes {
    stops.push(trace_route(edges, clockwise.size, route, number))
  }

  branches = List.filled(routes.size, List<Route>())
  branch_stops = List.filled(routes.size, List<List<Int>>())
  lines =
    List.filled_by(routes.size, number => Line.simple(edges, number, routes[number], stops[number]))
  turns_by_node = list_turns_by_node(lines, edges, clockwise.size)
  Network { edges, clockwise, routes, branches, stops, branch_stops, lines, turns_by_node, ranks }
}

// The same, for routes that may have branches.
pub fn Network.with_branches(
  take edges: List<Edge>,
  take clockwise: List<List<Int>>,
  routes: [BranchedRoute],
) -> Network fails Problem | BadBranch {
  spec mains = routes.map(route => route.main)

  claim never panics
  claim terminates
  claim succeeds
    == (makes_sense(edges, clockwise, mains)
      and every route in routes { sense.are_trails(edges, clockwise, route.branches) })
  claim if fails Problem(problem) { has_problem(edges, clockwise, mains, problem) }
  claim if fails BadBranch(bad) { sense.has_bad_branch(edges, clockwise, routes, bad) }
  claim if succeeds {
    result.edges == old edges
      and result.clockwise == old clockwise
      and result.routes == mains
      and result.branches == routes.map(route => route.branches)
  }

  plain = Network(edges, clockwise, routes.map(route => route.main))
  var branch_stops = List<List<List<Int>>>()
  for number, route in routes {
    branch_stops.push(trace_branches(plain.edges, plain.clockwise.size, route.branches, number))
  }

  branches = routes.map(route => route.branches)
  lines = List.filled_by(
    routes.size,
    number => Line(
      plain.edges,
      number,
      plain.routes[number],
      plain.stops[number],
      branches[number],
      branch_stops[number],
    ),
  )
  turns_by_node = list_turns_by_node(lines, plain.edges, plain.clockwise.size)
  Network { ..plain, branches, branch_stops, lines, turns_by_node }
}

fn trace_branches(edges: [Edge], node_count: Int, branches: [Route], route: Int) -> List<List<Int>>
    fails BadBranch {
  claim if succeeds { are_all_stops_of(result, branches, edges) }
  claim succeeds
    == every run in branches { 0 <= run.start < node_count and sense.is_trail(edges, run) }
  claim if fails BadBranch(bad) {
    bad.route == route
      and branches.get(bad.branch) is some(run)
      and sense.run_has_problem(edges, node_count, run, route, bad.problem)
  }

  var stops = List<List<Int>>()
  for branch, run in branches {
    visited = trace_route(edges, node_count, run, route) catch problem {
      fail BadBranch { route, branch, problem }
    }

    stops.push(visited)
  }

  stops
}

fn check_edges(edges: [Edge], node_count: Int) fails Problem {
  claim succeeds == every edge in edges { joins_two_nodes(edge, node_count) }
  claim if fails Problem(problem) {
    match problem {
      :unknown_node(edge, node) => sense.ends_at(edges, edge, node) and not 0 <= node < node_count
      :loop_edge(edge) => edges.get(edge) is some(ends) and ends.from == ends.to
      else => false
    }
  }

  for number, edge in edges {
    if not 0 <= edge.from < node_count { fail :unknown_node(number, edge.from) }
    if not 0 <= edge.to < node_count { fail :unknown_node(number, edge.to) }

    // Neither a clockwise list nor a route could say which end of a loop it meant.
    if edge.from == edge.to { fail :loop_edge(number) }
  }
}

fn rank_edges(edges: [Edge], clockwise: [List<Int>]) -> List<Ranks> fails Problem {
  proved require every edge in edges { joins_two_nodes(edge, clockwise.size) }
  claim if succeeds { are_ranks_of(result, edges, clockwise) }
  claim succeeds == sense.lists_its_own_edges(edges, clockwise)
  claim if fails Problem(problem) { has_problem(edges, clockwise, [], problem) }

  var at_from = List<Int?>.filled(edges.size, none), at_to = List<Int?>.filled(edges.size, none)
  for node, around in clockwise {
    for rank, edge in around {
      invariant ranks_so_far(at_from, at_to, edges, clockwise, node, rank)

      ends = edges.get(edge) else fail :stray_edge(node, edge)
      if node != ends.from and node != ends.to { fail :stray_edge(node, edge) }
      edit found = if node == ends.from { at_from[edge] } else { at_to[edge] }
      if found is not none { fail :listed_twice(node, edge) }
      found = rank
    }
  }

  var ranks = List<Ranks>()
  for edge, ends in edges {
    prove if sense.lists(clockwise, ends.from, edge) { at_from[edge] is not none }
    ranks.push(Ranks {
      at_from: at_from[edge] else fail :not_listed(ends.from, edge),
      at_to: at_to[edge] else fail :not_listed(ends.to, edge),
    })
  }

  ranks
}

// Returns the nodes that one of a route's runs visits.
fn trace_route(edges: [Edge], node_count: Int, route: Route, number: Int) -> List<Int>
    fails Problem {
  claim if succeeds { are_stops_of(result, route, edges) }
  claim succeeds == (0 <= route.start < node_count and sense.is_trail(edges, route))
  claim if fails Problem(problem) {
    sense.run_has_problem(edges, node_count, route, number, problem)
  }

  if not 0 <= route.start < node_count { fail :unknown_start(number, route.start) }
  var stops: List<Int> = [route.start], used = Set<Int>()
  for step, edge in route.edges {
    invariant used.size == step
      and stops.size == step + 1
      and sense.stop(edges, route, step) == stops[step]
    invariant every other: Int { used.has(other) == route.edges[..step].has(other) }

    proof sense.stays_broken(edges, route, step + 1, route.edges.size)
    ends = edges.get(edge) else fail :unknown_edge(number, edge)
    if used.has(edge) { fail :used_twice(number, edge) }
    used.add(edge)
    here = stops[step]
    if here != ends.from and here != ends.to { fail :broken_route(number, step) }
    stops.push(if here == ends.from { ends.to } else { ends.from })
  }

  if route.is_ring and stops[route.edges.size] != route.start { fail :open_ring(number) }
  stops
}

fn list_turns_by_node(lines: [Line], _edges: [Edge], node_count: Size) -> List<List<Leg>> {
  proved require every number, line in lines { line.route == number and are_on(line.spans, _edges) }
  proved require every edge in _edges { joins_two_nodes(edge, node_count) }
  claim result.size == node_count and are_turns_by_node_of(result, lines)

  var turns_by_node = List.filled(node_count, List<Leg>())
  for number, drawn in lines {
    invariant turns_by_node.size == node_count
      and turns_by_node_so_far(turns_by_node, lines, number, 0)

    proof line.turns_are_in_order(drawn)
    for done, turn in drawn.turns {
      invariant turns_by_node.size == node_count
        and turns_by_node_so_far(turns_by_node, lines, number, done)

      proof line.has_two_tips(drawn, turn)
      leaving = drawn.tips_of(turn).1
      turns_by_node[drawn.spans[leaving.piece.index].node_of(leaving)].push(turn)
    }
  }

  turns_by_node
}

// How many pieces a route has.
internal fn Network.length(self, route: Int) -> Size {
  proved require 0 <= route < @routes.size

  @lines[route].spans.size
}

internal fn Network.edge_of(self, piece: Piece) -> Int {
  proved require @has(piece)

  @lines[piece.route].spans[piece.index].edge
}

internal fn Network.node_of(self, tip: Tip) -> Int {
  proved require @has(tip.piece)

  @lines[tip.piece.route].spans[tip.piece.index].node_of(tip)
}

// Returns the end of a piece that's at this node, which has to be one of its two.
internal fn Network.tip_at(self, piece: Piece, node: Int) -> Tip {
  proved require @has(piece)

  Tip { piece, is_start: @lines[piece.route].spans[piece.index].from == node }
}

// Whether a tip heads the way that its edge points.
internal fn Network.is_forward(self, tip: Tip) -> Bool {
  proved require @has(tip.piece)

  @node_of(tip) == @edges[@edge_of(tip.piece)].from
}

// Where a tip's edge comes in the clockwise list of its node.
internal fn Network.rank_of(self, tip: Tip) -> Int {
  proved require @has(tip.piece)
  claim is_listed(@clockwise, @node_of(tip), result, @edge_of(tip.piece))

  ranks = @ranks[@edge_of(tip.piece)]
  if @is_forward(tip) { ranks.at_from } else { ranks.at_to }
}

// The tip by which a turn's first run comes to it.
internal fn Network.arriving(self, turn: Leg) -> Tip {
  proved require @is_turn(turn)
  claim result == ends(@lines[turn.route].runs, turn).0
  claim @has(result.piece) and result.piece.route == turn.route

  @lines[turn.route].tips_of(turn).0
}

// The tip by which that run leaves it.
internal fn Network.leaving(self, turn: Leg) -> Tip {
  proved require @is_turn(turn)
  claim result == ends(@lines[turn.route].runs, turn).1
  claim @has(result.piece) and result.piece.route == turn.route

  @lines[turn.route].tips_of(turn).1
}

// Whether the routes of two turns are just their main runs.
internal fn Network.are_simple(self, first: Leg, second: Leg) -> Bool {
  proved require @is_turn(first), @is_turn(second)

  @lines[first.route].is_simple and @lines[second.route].is_simple
}

// How many turns a tip has.
internal inline fn Network.join_count(self, tip: Tip) -> Size {
  proved require @has(tip.piece)
  claim result <= most_turns

  @lines[tip.piece.route].join_count(tip)
}

internal inline fn Network.join(self, tip: Tip, number: Int) -> Join {
  proved require @has(tip.piece), 0 <= number < @join_count(tip)
  claim @has(result.to.piece) and result.to.piece.route == tip.piece.route
  claim @goes_between(result.turn, tip, result.to)

  proof line.join_is_a_turn(@lines[tip.piece.route], tip, number)
  @lines[tip.piece.route].join(tip, number)
}

// Returns the tip that this one is joined to across its node, or none if the route ends or forks
// there.
internal inline fn Network.joined(self, tip: Tip) -> Tip? {
  proved require @has(tip.piece)
  claim (result is not none) == (@join_count(tip) == 1 and @join_count(@join(tip, 0).to) == 1)
  claim if result is some(other) {
    other == @join(tip, 0).to
      and @has(other.piece)
      and other.piece.route == tip.piece.route
      and other.piece != tip.piece
      and @node_of(other) == @node_of(tip)
      and (not @lines[tip.piece.route].is_simple or other.is_start != tip.is_start)
  }

  proof line.is_joined_by_its_only_turn(@lines[tip.piece.route], tip)
  @lines[tip.piece.route].joined(tip)
}

// The same, for a tip whose route is known to pass through its node without forking.
internal fn Network.across(self, tip: Tip) -> Tip {
  proved require passes_through(self, tip)

  @joined(tip) else never
}

// Follows a tip along its piece and through the next node.
internal fn Network.onward(self, tip: Tip) -> Tip? {
  proved require @has(tip.piece)

  @joined(tip.opposite())
}

// Whether `a` is the left branch and `b` the right one, for someone who comes to their node by the
// edge of `behind`. Going clockwise from the way in, the left branch comes first.
internal fn Network.branches_left(self, behind: Tip, a: Tip, b: Tip) -> Bool {
  proved require @has(behind.piece), @has(a.piece), @has(b.piece)

  (way_in, first, second) = (@rank_of(behind), @rank_of(a), @rank_of(b))
  way_in < first < second or first < second < way_in or second < way_in < first
}

// What a checked network is known to be like. These definitions are only for claims.

spec fn is_listed(clockwise: [List<Int>], node: Int, rank: Int, edge: Int) -> Bool {
  0 <= node < clockwise.size and 0 <= rank < clockwise[node].size and clockwise[node][rank] == edge
}

spec fn are_ranks_of(ranks: [Ranks], edges: [Edge], clockwise: [List<Int>]) -> Bool {
  ranks.size == edges.size and every edge, ends in edges {
    ends.from != ends.to
      and is_listed(clockwise, ends.from, ranks[edge].at_from, edge)
      and is_listed(clockwise, ends.to, ranks[edge].at_to, edge)
  }
}

internal spec fn is_edge_between(edges: [Edge], edge: Int, from: Int, to: Int) -> Bool {
  0 <= edge < edges.size
    and ((edges[edge].from == from and edges[edge].to == to)
      or (edges[edge].from == to and edges[edge].to == from))
}

internal spec fn are_all_stops_of(stops: [List<Int>], runs: [Route], edges: [Edge]) -> Bool {
  stops.size == runs.size and every number, run in runs { are_stops_of(stops[number], run, edges) }
}

internal spec fn are_stops_of(stops: [Int], route: Route, edges: [Edge]) -> Bool {
  stops.size == route.edges.size + 1
    and route.edges.size <= most_turns
    and stops[0] == route.start
    and (not route.is_ring or stops[route.edges.size] == route.start)
    and (every step, edge in route.edges {
      is_edge_between(edges, edge, stops[step], stops[step + 1])
    })
    and every step, edge in route.edges {
      every earlier in 0..step { route.edges[earlier] != edge }
    }
}

// Whether each route's stops and line are those of the runs that the caller gave.
spec fn are_lines_of(
  lines: [Line],
  edges: [Edge],
  routes: [Route],
  stops: [List<Int>],
  branches: [List<Route>],
  branch_stops: [List<List<Int>>],
) -> Bool {
  opaque

  require lines.size == routes.size, stops.size == routes.size
  require branches.size == routes.size, branch_stops.size == routes.size

  every at, main in routes {
    are_stops_of(stops[at], main, edges)
      and are_all_stops_of(branch_stops[at], branches[at], edges)
      and is_line_of(lines[at], edges, main, stops[at], branches[at], branch_stops[at])
  }
}

internal spec fn is_route(network: Network, route: Int) -> Bool { 0 <= route < network.routes.size }

internal spec fn Network.has(self, piece: Piece) -> Bool {
  0 <= piece.route < @routes.size and 0 <= piece.index < @length(piece.route)
}

// One of a route's runs as the caller gave it, where the main run is first.
internal spec fn Network.run(self, route: Int, run: Int) -> Route {
  require 0 <= route < @routes.size, 0 <= run <= @branches[route].size

  if run == 0 { @routes[route] } else { @branches[route][run - 1] }
}

internal spec fn Network.is_turn(self, leg: Leg) -> Bool {
  0 <= leg.route < @routes.size and @lines[leg.route].has_turn(leg)
}

// Whether this is a turn between these two tips, in either order.
internal spec fn Network.goes_between(self, turn: Leg, a: Tip, b: Tip) -> Bool {
  @is_turn(turn) and goes_between(@lines[turn.route].runs, turn, a, b)
}

// Whether a route goes on beyond this tip, without forking.
internal spec fn passes_through(network: Network, tip: Tip) -> Bool {
  network.has(tip.piece) and network.joined(tip) is not none
}

// Whether this is a turn in this node.
spec fn is_turn_in_node(lines: [Line], leg: Leg, node: Int) -> Bool {
  if not 0 <= leg.route < lines.size or not lines[leg.route].has_turn(leg) { return false }
  leaving = ends(lines[leg.route].runs, leg).1
  lines[leg.route].has(leaving)
    and lines[leg.route].spans[leaving.piece.index].node_of(leaving) == node
}

internal spec fn comes_before(a: Leg, b: Leg) -> Bool {
  a.route < b.route
    or (a.route == b.route and (a.run() < b.run() or (a.run() == b.run() and a.step < b.step)))
}

spec fn are_turns_by_node_of(turns_by_node: [List<Leg>], lines: [Line]) -> Bool {
  opaque

  every node, legs in turns_by_node {
    (every leg: Leg { legs.has(leg) == is_turn_in_node(lines, leg, node) }) and is_ascending(legs)
  }
}

internal spec fn is_ascending(legs: [Leg]) -> Bool {
  every j, later in legs {
    every i in 0..j { comes_before(legs[i], later) }
  }
}

// Whether these are the ranks of the listings that come before `clockwise[node][rank]`.
spec fn ranks_so_far(
  at_from: [Int?],
  at_to: [Int?],
  edges: [Edge],
  clockwise: [List<Int>],
  node: Int,
  rank: Int,
) -> Bool {
  at_from.size == edges.size
    and at_to.size == edges.size
    and (every edge, ends in edges {
      (if at_from[edge] is some(at) {
        is_listed(clockwise, ends.from, at, edge) and is_before_listing(ends.from, at, node, rank)
      })
        and (if at_to[edge] is some(at) {
          is_listed(clockwise, ends.to, at, edge) and is_before_listing(ends.to, at, node, rank)
        })
    })
    and every earlier, around in clockwise {
      every at, edge in around {
        if is_before_listing(earlier, at, node, rank) {
          sense.ends_at(edges, edge, earlier)
            and (if edges[edge].from == earlier { at_from[edge] } else { at_to[edge] }) == at
        }
      }
    }
}

spec fn is_before_listing(node: Int, rank: Int, next_node: Int, next_rank: Int) -> Bool {
  node < next_node or (node == next_node and rank < next_rank)
}
