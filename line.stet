// A route as it's drawn. However its runs overlap, it has one piece on each edge that they use,
// and each of their turns once. A turn is named by the leg that leaves it, in the first run to make
// it.

import ./network { Leg, Piece, Route, Tip }

// A piece's edge and its two nodes, in the order that the first run along it visits them.
internal data Span { edge: Int, from: Int, to: Int }

// For each of a run's steps, the tip that it sets out from.
internal data Run { tips: List<Tip>, is_ring: Bool }

// A turn, seen from one of its tips, and the tip that it leads to.
internal data Join { turn: Leg, to: Tip }

data Joins { at_start: List<Join> = [], at_end: List<Join> = [] }

internal type Line {
  pub readonly route: Int,
  // The pieces, in the order that the runs first come to them.
  pub readonly spans: List<Span>,
  // The main run, and then the branches.
  pub readonly runs: List<Run>,
  // In order of their names.
  pub readonly turns: List<Leg>,
  // Whether the main run is all there is to it, since no branch adds an edge or a turn.
  pub readonly is_simple: Bool,
  // For each piece, the turns at its tips. A simple line does without, as its pieces are in a row.
  joins: List<Joins>,
}

// The line of a route that has only a main run, and so has a piece for each step.
internal fn Line.new(route: Int, main: Route, stops: [Int]) -> Line {
  steps = main.edges.size
  spans =
    List.filled_by(steps, at => Span { edge: main.edges[at], from: stops[at], to: stops[at + 1] })
  tips = List.filled_by(steps, index => Piece { route, index }.start())
  first = if main.is_ring { 0 } else { min(1, steps) }
  turns = List.filled_by(steps - first, at => Leg { route, step: first + at })
  Line {
    route,
    spans,
    runs: [Run { tips, is_ring: main.is_ring }],
    turns,
    is_simple: true,
    joins: [],
  }
}

internal fn Line.with_branches(self, branches: [Route], stops: [List<Int>]) -> Line {
  if branches.is_empty() { return self }
  var spans = copy @spans, runs = copy @runs, index_of = Map<Int, Int>()
  for index, span in spans { index_of[span.edge] = index }
  for number, branch in branches {
    runs.push(lay(edit spans, edit index_of, @route, branch, stops[number]))
  }

  (turns, joins) = find_turns(@route, runs, spans.size)
  if spans.size == @spans.size and turns.size == @turns.size { return Line { ..self, runs } }
  Line { route: @route, spans, runs, turns, is_simple: false, joins }
}

// Follows a branch, and adds a piece wherever it takes an edge that no earlier run did.
fn lay(
  edit spans: List<Span>,
  edit index_of: Map<Int, Int>,
  route: Int,
  branch: Route,
  stops: [Int],
) -> Run {
  var tips = List<Tip>()
  for step, edge in branch.edges {
    if not index_of.has(edge) {
      index_of[edge] = spans.size
      spans.push(Span { edge, from: stops[step], to: stops[step + 1] })
    }

    index = index_of[edge]
    tips.push(Tip { piece: Piece { route, index }, is_start: spans[index].from == stops[step] })
  }

  Run { tips, is_ring: branch.is_ring }
}

// Returns each turn once, and for each piece the turns at its tips.
fn find_turns(route: Int, runs: [Run], piece_count: Size) -> (List<Leg>, List<Joins>) {
  var turns = List<Leg>(), joins = List.filled(piece_count, Joins {})
  for number, run in runs {
    for step in 0..run.tips.size {
      if step == 0 and not run.is_ring { continue }
      turn = Leg { route, step, branch: if number == 0 { none } else { number - 1 } }
      (arriving, leaving) = run.tips_at(step)
      if joins[leaving.piece.index].at(leaving).any(join => join.to == arriving) { continue }
      turns.push(turn)
      joins[arriving.piece.index].add(arriving, Join { turn, to: leaving })
      joins[leaving.piece.index].add(leaving, Join { turn, to: arriving })
    }
  }

  (turns, joins)
}

fn Joins.at(self, tip: Tip) -> [Join] {
  if tip.is_start { @at_start } else { @at_end }
}

fn Joins.add(edit self, tip: Tip, join: Join) {
  if tip.is_start { @at_start.push(join) } else { @at_end.push(join) }
}

// The tips by which a run comes to the start of a step, and sets out on it.
fn Run.tips_at(self, step: Int) -> (Tip, Tip) {
  (@tips[if step == 0 { @tips.size - 1 } else { step - 1 }].opposite(), @tips[step])
}

internal fn Line.node_of(self, tip: Tip) -> Int {
  span = @spans[tip.piece.index]
  if tip.is_start { span.from } else { span.to }
}

internal inline fn Line.tips_of(self, turn: Leg) -> (Tip, Tip) {
  // The main run's pieces are numbered by its steps, which saves looking them up.
  if turn.branch is none and turn.step > 0 {
    behind = Piece { route: turn.route, index: turn.step - 1 }
    return (behind.start().opposite(), Piece { route: turn.route, index: turn.step }.start())
  }

  @runs[turn.run()].tips_at(turn.step)
}

// How many turns a tip has: none where the route ends, and several where it forks.
internal inline fn Line.join_count(self, tip: Tip) -> Size {
  if @is_simple { Int(@joined(tip) is not none) } else { @joins[tip.piece.index].at(tip).size }
}

// Returns one of them.
internal inline fn Line.join(self, tip: Tip, number: Int) -> Join {
  if not @is_simple { return @joins[tip.piece.index].at(tip)[number] }
  to = @joined(tip) else never
  step = if tip.is_start { tip.piece.index } else { to.piece.index }
  Join { turn: Leg { route: @route, step }, to }
}

// Returns the tip that this one is joined to, if that's by a turn that's no part of a fork.
internal inline fn Line.joined(self, tip: Tip) -> Tip? {
  if not @is_simple {
    [join] = @joins[tip.piece.index].at(tip) else return none
    return if @joins[join.to.piece.index].at(join.to).size == 1 { join.to } else { none }
  }

  last = @spans.size - 1
  var index = if tip.is_start { tip.piece.index - 1 } else { tip.piece.index + 1 }
  if index < 0 or index > last {
    if not @runs[0].is_ring { return none }
    index = if tip.is_start { last } else { 0 }
  }

  Tip { piece: Piece { route: tip.piece.route, index }, is_start: not tip.is_start }
}
