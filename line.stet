// A route as it's drawn. However its runs overlap, it has one piece on each edge that they use,
// and each of their turns once. A turn is named by the leg that leaves it, in the first run to make
// it.

part proofs/line

import ./network {
  Edge, Leg, Piece, Route, Tip, are_all_stops_of, are_stops_of, comes_before, is_ascending,
  is_edge_between,
}

// A piece's edge and its two nodes, in the order that the first run along it visits them.
internal data Span { edge: Int, from: Int, to: Int }

// For each of a run's steps, the tip that it sets out from.
internal data Run { tips: List<Tip>, is_ring: Bool }

// A turn, seen from one of its tips, and the tip that it leads to.
internal data Join { turn: Leg, to: Tip }

data Joins { at_start: List<Join> = [], at_end: List<Join> = [] }

internal type Line {
  pub readonly route: Int,
  // The pieces, in the order that the runs first come to them.
  pub readonly spans: List<Span>,
  // The main run, and then the branches.
  pub readonly runs: List<Run>,
  // In order of their names.
  pub readonly turns: List<Leg>,
  // Whether the main run is all there is to it, since no branch adds an edge or a turn.
  pub readonly is_simple: Bool,
  // For each piece, the turns at its tips. A simple line does without, as its pieces are in a row.
  joins: List<Joins>,
}
  claim are_spans(@spans)
  claim are_runs(@runs, @route, @spans)
  claim are_turns_of(@turns, @route, @runs)
  claim @turns.size <= most_turns
  claim if @is_simple {
    @spans.size == @runs[0].tips.size and are_all_main(@turns)
  } else {
    are_joins_of(@joins, @turns, @route, @runs, @spans.size)
  }

// A run's edges and a line's turns each go into a Set as they're checked, and none holds more.
// The bounds in bounds.stet follow from this.
internal const most_turns = 1 << 32

// The line of a route that has only a main run, and so has a piece for each step.
internal fn Line.simple(_edges: [Edge], route: Int, main: Route, stops: [Int]) -> Line {
  proved require are_stops_of(stops, main, _edges), have_two_ends(_edges)
  claim result.route == route and is_line_of(result, _edges, main, stops, [], [])

  steps = main.edges.size
  spans = List.filled_by(steps, step => span_of(main, stops, step))
  tips = List.filled_by(steps, index => Piece { route, index }.start())
  runs: List<Run> = [Run { tips, is_ring: main.is_ring }]
  first = if main.is_ring { 0 } else { min(1, steps) }
  turns = List.filled_by(steps - first, at => Leg { route, step: first + at })
  proof follows_a_trail(_edges, route, spans, runs[0], main, stops)
  proof main_run_repeats_no_turn(route, spans, runs, turns, first)
  Line { route, spans, runs, turns, is_simple: true, joins: [] }
}

internal fn Line.new(
  edges: [Edge],
  route: Int,
  main: Route,
  main_stops: [Int],
  branches: [Route],
  stops: [List<Int>],
) -> Line {
  proved require are_stops_of(main_stops, main, edges), have_two_ends(edges)
  proved require are_all_stops_of(stops, branches, edges)
  claim result.route == route and is_line_of(result, edges, main, main_stops, branches, stops)

  simple = Line.simple(edges, route, main, main_stops)
  if branches.is_empty() { return simple }
  var spans = copy simple.spans, runs = copy simple.runs
  index_of = add_pieces(edit spans, edges, branches, stops)
  proof more_pieces_change_no_run(simple.spans, spans, route, runs, main, main_stops)
  for number, branch in branches {
    invariant runs.size == number + 1 and runs[0] == simple.runs[0] and are_runs(runs, route, spans)
    invariant every at in 0..number { traces(spans, runs[at + 1], branches[at], stops[at]) }

    runs.push(lay(spans, index_of, edges, route, branch, stops[number]))
  }

  turns = find_turns(route, runs, spans)
  is_simple = spans.size == runs[0].tips.size and turns.all(turn => turn.branch is none)
  joins = if is_simple { List<Joins>() } else { list_joins(turns, route, runs, spans) }
  Line { route, spans, runs, turns, is_simple, joins }
}

fn span_of(run: Route, stops: [Int], step: Int) -> Span {
  proved require 0 <= step < run.edges.size, stops.size == run.edges.size + 1

  Span { edge: run.edges[step], from: stops[step], to: stops[step + 1] }
}

// Adds a piece wherever a branch takes an edge that no earlier run did, and returns each edge's
// piece.
fn add_pieces(
  edit spans: List<Span>,
  _edges: [Edge],
  branches: [Route],
  stops: [List<Int>],
) -> Map<Int, Int> {
  proved require are_spans(spans), are_on(spans, _edges)
  proved require are_all_stops_of(stops, branches, _edges), have_two_ends(_edges)
  claim are_spans(spans) and are_on(spans, _edges) and is_index_of(result, spans)
  claim are_added_for(spans, old spans, branches)
  claim every branch in branches {
    every edge in branch.edges { result.has(edge) }
  }

  var index_of = Map<Int, Int>()
  for index, span in spans {
    invariant is_index_of(index_of, spans[..index])

    index_of[span.edge] = index
  }

  for number, branch in branches {
    for step, edge in branch.edges {
      invariant are_on(spans, _edges)
        and is_index_of(index_of, spans)
        and are_added_for(spans, old spans, branches)
      invariant every at in 0..number {
        every done in branches[at].edges { index_of.has(done) }
      }

      invariant every at in 0..step { index_of.has(branch.edges[at]) }

      if index_of.has(edge) { continue }
      index_of[edge] = spans.size
      spans.push(span_of(branch, stops[number], step))
    }
  }

  index_of
}

// Follows a branch along the pieces.
fn lay(
  spans: [Span],
  index_of: Map<Int, Int>,
  _edges: [Edge],
  route: Int,
  branch: Route,
  stops: [Int],
) -> Run {
  proved require are_stops_of(stops, branch, _edges), have_two_ends(_edges), are_on(spans, _edges)
  proved require is_index_of(index_of, spans), every edge in branch.edges { index_of.has(edge) }
  claim traces(spans, result, branch, stops) and is_run(result, route, spans)

  tips = List.filled_by(branch.edges.size, step => {
    index = index_of[branch.edges[step]]
    Tip { piece: Piece { route, index }, is_start: spans[index].from == stops[step] }
  })

  run = Run { tips, is_ring: branch.is_ring }
  run
}

// Returns each turn once, by the first leg to make it.
fn find_turns(route: Int, runs: [Run], _spans: [Span]) -> List<Leg> {
  proved require are_runs(runs, route, _spans)
  claim are_turns_of(result, route, runs) and result.size <= most_turns

  var turns = List<Leg>(), seen = Set<(Tip, Tip)>()
  for number, run in runs {
    for step in 0..run.tips.size {
      invariant turns_so_far(turns, seen, route, runs, number, step)

      if step == 0 and not run.is_ring { continue }
      turn = Leg { route, step, branch: if number == 0 { none } else { number - 1 } }
      prove ends(runs, turn) == run.tips_at(step)
        and can_be_joined(run.tips_at(step), route, _spans)
      prove every earlier in turns {
        if are_alike(runs, earlier, turn) {
          either_way(ends(runs, earlier)) == either_way(run.tips_at(step))
        }
      }

      if seen.add(either_way(run.tips_at(step))) { turns.push(turn) }
    }
  }

  turns
}

// A turn's tips, in an order that doesn't depend on which way a run goes through it.
fn either_way(tips: (Tip, Tip)) -> (Tip, Tip) {
  if tips.0.piece.index < tips.1.piece.index { tips } else { (tips.1, tips.0) }
}

fn list_joins(turns: [Leg], _route: Int, runs: [Run], spans: [Span]) -> List<Joins> {
  proved require are_runs(runs, _route, spans), are_turns_of(turns, _route, runs)
  claim are_joins_of(result, turns, _route, runs, spans.size)

  var joins = List.filled(spans.size, Joins {})
  for done, turn in turns {
    invariant are_joins_of(joins, turns[..done], _route, runs, spans.size)

    (arriving, leaving) = runs[turn.run()].tips_at(turn.step)
    joins[arriving.piece.index].add(arriving, Join { turn, to: leaving })
    joins[leaving.piece.index].add(leaving, Join { turn, to: arriving })
  }

  joins
}

fn Joins.at(self, tip: Tip) -> [Join] {
  if tip.is_start { @at_start } else { @at_end }
}

fn Joins.add(edit self, tip: Tip, join: Join) {
  if tip.is_start { @at_start.push(join) } else { @at_end.push(join) }
}

// The tips by which a run comes to the start of a step, and sets out on it.
fn Run.tips_at(self, step: Int) -> (Tip, Tip) {
  proved require 0 <= step < @tips.size

  (@tips[if step == 0 { @tips.size - 1 } else { step - 1 }].opposite(), @tips[step])
}

internal fn Span.node_of(self, tip: Tip) -> Int {
  if tip.is_start { @from } else { @to }
}

// The tips by which a turn's first run comes to it and leaves it.
internal inline fn Line.tips_of(self, turn: Leg) -> (Tip, Tip) {
  proved require @has_turn(turn)
  claim result == ends(@runs, turn)

  // The main run's pieces are numbered by its steps, which saves looking them up.
  if turn.branch is none and turn.step > 0 {
    behind = Piece { route: turn.route, index: turn.step - 1 }
    return (behind.start().opposite(), Piece { route: turn.route, index: turn.step }.start())
  }

  @runs[turn.run()].tips_at(turn.step)
}

// How many turns a tip has: none where the route ends, and several where it forks.
internal inline fn Line.join_count(self, tip: Tip) -> Size {
  proved require @has(tip)

  if @is_simple { Int(@next_in_row(tip) is not none) } else { @joins[tip.piece.index].at(tip).size }
}

// Returns one of them.
internal inline fn Line.join(self, tip: Tip, number: Int) -> Join {
  proved require @has(tip), 0 <= number < @join_count(tip)

  if not @is_simple { return @joins[tip.piece.index].at(tip)[number] }
  to = @next_in_row(tip) else never
  step = if tip.is_start { tip.piece.index } else { to.piece.index }
  Join { turn: Leg { route: @route, step }, to }
}

// Returns the tip that this one is joined to, if that's by a turn that's no part of a fork.
internal inline fn Line.joined(self, tip: Tip) -> Tip? {
  proved require @has(tip)

  if @is_simple { return @next_in_row(tip) }
  [join] = @joins[tip.piece.index].at(tip) else return none
  proof join_is_a_turn(self, tip, 0)
  if @joins[join.to.piece.index].at(join.to).size == 1 { join.to } else { none }
}

inline fn Line.next_in_row(self, tip: Tip) -> Tip? {
  proved require @has(tip)

  last = @spans.size - 1
  var index = if tip.is_start { tip.piece.index - 1 } else { tip.piece.index + 1 }
  if index < 0 or index > last {
    if not @runs[0].is_ring { return none }
    index = if tip.is_start { last } else { 0 }
  }

  Tip { piece: Piece { route: tip.piece.route, index }, is_start: not tip.is_start }
}

// What a line is known to be like. These definitions are only for claims.

// Whether this is the line of a route that has these runs, which visit these stops.
internal spec fn is_line_of(
  line: Line,
  edges: [Edge],
  main: Route,
  main_stops: [Int],
  branches: [Route],
  stops: [List<Int>],
) -> Bool {
  opaque

  line.runs.size == 1 + branches.size
    and stops.size == branches.size
    and traces(line.spans, line.runs[0], main, main_stops)
    and (every at, branch in branches { traces(line.spans, line.runs[at + 1], branch, stops[at]) })
    and are_on(line.spans, edges)
    and (every span in line.spans {
      main.edges.has(span.edge) or is_on_a_branch(branches, span.edge)
    })
    and (line.is_simple or not branches.is_empty())
}

internal spec fn is_on_a_branch(branches: [Route], edge: Int) -> Bool {
  any branch in branches { branch.edges.has(edge) }
}

// Whether each step of a run is on a piece of the edge that the caller gave, from stop to stop.
internal spec fn traces(spans: [Span], run: Run, given: Route, stops: [Int]) -> Bool {
  run.tips.size == given.edges.size
    and stops.size == given.edges.size + 1
    and run.is_ring == given.is_ring
    and every step, tip in run.tips {
      0 <= tip.piece.index < spans.size
        and spans[tip.piece.index].edge == given.edges[step]
        and spans[tip.piece.index].node_of(tip) == stops[step]
        and spans[tip.piece.index].node_of(tip.opposite()) == stops[step + 1]
    }
}

internal spec fn are_on(spans: [Span], edges: [Edge]) -> Bool {
  every span in spans { is_edge_between(edges, span.edge, span.from, span.to) }
}

internal spec fn have_two_ends(edges: [Edge]) -> Bool {
  every edge in edges { edge.from != edge.to }
}

// Whether no edge has two pieces.
spec fn are_spans(spans: [Span]) -> Bool { spans.all_distinct(span => span.edge) }

internal spec fn Line.has(self, tip: Tip) -> Bool { is_tip(tip, @route, @spans.size) }

internal spec fn Line.has_turn(self, leg: Leg) -> Bool { @turns.has(leg) }

spec fn is_tip(tip: Tip, route: Int, piece_count: Int) -> Bool {
  tip.piece.route == route and 0 <= tip.piece.index < piece_count
}

// Whether these are a line's runs, and the main run has the first pieces.
spec fn are_runs(runs: [Run], route: Int, spans: [Span]) -> Bool {
  runs.size > 0 and (every run in runs { is_run(run, route, spans) }) and is_main(runs[0], route)
}

spec fn is_main(run: Run, route: Int) -> Bool {
  opaque

  every step, tip in run.tips {
    tip.piece.route == route and tip.piece.index == step and tip.is_start
  }
}

// Whether a run only goes from one piece to another where both end at one node.
spec fn is_run(run: Run, route: Int, spans: [Span]) -> Bool {
  opaque

  (every tip in run.tips { is_tip(tip, route, spans.size) }) and every step in 0..run.tips.size {
    if step > 0 or run.is_ring { can_be_joined(run.tips_at(step), route, spans) }
  }
}

spec fn can_be_joined(tips: (Tip, Tip), route: Int, spans: [Span]) -> Bool {
  is_tip(tips.0, route, spans.size)
    and is_tip(tips.1, route, spans.size)
    and tips.0.piece != tips.1.piece
    and spans[tips.0.piece.index].node_of(tips.0) == spans[tips.1.piece.index].node_of(tips.1)
}

// Whether a run passes through the node that it leaves by this leg.
spec fn makes_a_turn(leg: Leg, route: Int, runs: [Run]) -> Bool {
  leg.route == route
    and leg.run() < runs.size
    and 0 <= leg.step < runs[leg.run()].tips.size
    and (leg.step > 0 or runs[leg.run()].is_ring)
}

// The tips that it passes through.
internal spec fn ends(runs: [Run], leg: Leg) -> (Tip, Tip) {
  opaque

  if leg.run() < runs.size and 0 <= leg.step < runs[leg.run()].tips.size {
    runs[leg.run()].tips_at(leg.step)
  } else {
    nowhere = Piece { route: -1, index: -1 }.start()
    (nowhere, nowhere)
  }
}

// Whether those are these two, in either order.
internal spec fn goes_between(runs: [Run], leg: Leg, a: Tip, b: Tip) -> Bool {
  ends(runs, leg) == (a, b) or ends(runs, leg) == (b, a)
}

spec fn are_alike(runs: [Run], one: Leg, other: Leg) -> Bool {
  goes_between(runs, one, ends(runs, other).0, ends(runs, other).1)
}

// Whether these are all the turns that the runs make, once each, by the first leg to make them.
spec fn are_turns_of(turns: [Leg], route: Int, runs: [Run]) -> Bool {
  opaque

  is_ascending(turns)
    and (every turn in turns { makes_a_turn(turn, route, runs) })
    and (every j, later in turns {
      every i in 0..j { not are_alike(runs, turns[i], later) }
    })
    and every leg: Leg {
      if makes_a_turn(leg, route, runs) { is_named(runs, turns, leg) }
    }
}

spec fn is_named(runs: [Run], turns: [Leg], leg: Leg) -> Bool {
  any turn in turns { are_alike(runs, turn, leg) and not comes_before(leg, turn) }
}

spec fn are_all_main(turns: [Leg]) -> Bool {
  every turn in turns { turn.branch is none }
}

// Whether each tip lists its own turns, once each.
spec fn are_joins_of(
  joins: [Joins],
  turns: [Leg],
  route: Int,
  runs: [Run],
  piece_count: Int,
) -> Bool {
  joins.size == piece_count and are_listed(joins, turns, route, runs)
}

spec fn are_listed(joins: [Joins], turns: [Leg], route: Int, runs: [Run]) -> Bool {
  opaque

  every tip: Tip {
    if is_tip(tip, route, joins.size) {
      joins[tip.piece.index].at(tip) == joins_for(turns, runs, tip)
    }
  }
}

// Those of the turns that have this tip, in order.
spec fn joins_for(turns: [Leg], runs: [Run], tip: Tip) -> List<Join> {
  claim result.size <= turns.size

  turn = turns.last() else return []
  earlier = joins_for(turns[..turns.size - 1], runs, tip)
  (a, b) = ends(runs, turn)
  if tip == a { return earlier + [Join { turn, to: b }] }
  if tip == b { earlier + [Join { turn, to: a }] } else { earlier }
}
