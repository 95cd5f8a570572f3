// Why a line's tables are right, and what the rest of the package may take from them. This is only
// for proofs.

part of line

spec fn is_index_of(index_of: Map<Int, Int>, spans: [Span]) -> Bool {
  (every index, span in spans { index_of.get(span.edge) == index })
    and every edge, index in index_of { 0 <= index < spans.size and spans[index].edge == edge }
}

// Whether `spans` is `before` and then pieces on the edges of these branches.
spec fn are_added_for(spans: [Span], before: [Span], branches: [Route]) -> Bool {
  spans.size >= before.size and every index, span in spans {
    if index < before.size { span == before[index] } else { is_on_a_branch(branches, span.edge) }
  }
}

proof fn follows_a_trail(
  edges: [Edge],
  route: Int,
  spans: [Span],
  run: Run,
  given: Route,
  stops: [Int],
) {
  require are_stops_of(stops, given, edges), have_two_ends(edges), traces(spans, run, given, stops)
  require every tip in run.tips { tip.piece.route == route }

  claim is_run(run, route, spans)
}

proof fn more_pieces_change_no_run(
  before: [Span],
  spans: [Span],
  route: Int,
  runs: [Run],
  main: Route,
  stops: [Int],
) {
  require spans.size >= before.size, every index, span in before { spans[index] == span }
  require runs.size == 1, are_runs(runs, route, before), traces(before, runs[0], main, stops)

  claim are_runs(runs, route, spans) and traces(spans, runs[0], main, stops)
}

proof fn main_run_repeats_no_turn(
  route: Int,
  spans: [Span],
  runs: [Run],
  turns: [Leg],
  first: Int,
) {
  require runs.size == 1, are_runs(runs, route, spans)
  require first == if runs[0].is_ring { 0 } else { min(1, runs[0].tips.size) }
  require turns.size == runs[0].tips.size - first
  require every at, turn in turns {
    turn.route == route and turn.step == first + at and turn.branch is none
  }

  claim are_turns_of(turns, route, runs)

  prove every leg: Leg {
    if makes_a_turn(leg, route, runs) { is_named(runs, turns, leg) }
  } by {
    prove turns[leg.step - first] == leg
  }
}

spec fn is_before_step(leg: Leg, run: Int, step: Int) -> Bool {
  leg.run() < run or (leg.run() == run and leg.step < step)
}

// Whether these are the turns of the legs before this step of this run.
spec fn turns_so_far(
  turns: [Leg],
  seen: Set<(Tip, Tip)>,
  route: Int,
  runs: [Run],
  run: Int,
  step: Int,
) -> Bool {
  seen.size == turns.size
    and is_ascending(turns)
    and (every turn in turns {
      makes_a_turn(turn, route, runs)
        and is_before_step(turn, run, step)
        and seen.has(either_way(ends(runs, turn)))
    })
    and (every tips in seen {
      any turn in turns { either_way(ends(runs, turn)) == tips }
    })
    and (every j, later in turns {
      every i in 0..j { not are_alike(runs, turns[i], later) }
    })
    and every leg: Leg {
      if makes_a_turn(leg, route, runs) and is_before_step(leg, run, step) {
        is_named(runs, turns, leg)
      }
    }
}

internal proof fn turns_are_in_order(line: Line) {
  claim is_ascending(line.turns) and every turn in line.turns { turn.route == line.route }
}

internal proof fn has_two_tips(line: Line, turn: Leg) {
  require line.has_turn(turn)

  claim makes_a_turn(turn, line.route, line.runs)
  claim can_be_joined(ends(line.runs, turn), line.route, line.spans)
}

// A simple line's turns are those of its main run.
proof fn has_main_turn(line: Line, leg: Leg) {
  require leg.branch is none, makes_a_turn(leg, line.route, line.runs)

  claim line.has_turn(leg)
}

internal proof fn main_run_is_in_a_row(line: Line, step: Int) {
  require 0 <= step < line.runs[0].tips.size

  spec (route, turn) = (line.route, Leg { route: line.route, step })

  claim line.runs[0].tips[step] == Piece { route, index: step }.start()
  claim if step > 0 {
    line.has_turn(turn)
      and ends(line.runs, turn)
        == (
          Piece { route, index: step - 1 }.start().opposite(),
          Piece { route, index: step }.start(),
        )
  }

  if step > 0 { has_main_turn(line, turn) }
}

proof fn joins_are_for_turns(turns: [Leg], runs: [Run], tip: Tip) {
  require is_ascending(turns)
  decreases turns.size

  spec joins = joins_for(turns, runs, tip)

  claim every join in joins {
    turns.has(join.turn) and goes_between(runs, join.turn, tip, join.to)
  }

  claim every j, later in joins {
    every i in 0..j { comes_before(joins[i].turn, later.turn) }
  }

  if turns.size > 0 { joins_are_for_turns(turns[..turns.size - 1], runs, tip) }
}

proof fn turns_have_joins(turns: [Leg], runs: [Run], turn: Leg, tip: Tip, to: Tip) {
  require turns.has(turn), goes_between(runs, turn, tip, to)
  decreases turns.size

  claim joins_for(turns, runs, tip).has(Join { turn, to })

  if turns.last() != turn {
    turns_have_joins(turns[..turns.size - 1], runs, turn, tip, to)
  }
}

internal proof fn join_is_a_turn(line: Line, tip: Tip, number: Int) {
  require line.has(tip), 0 <= number < line.join_count(tip)

  spec join = line.join(tip, number)

  claim line.has_turn(join.turn) and goes_between(line.runs, join.turn, tip, join.to)
  claim can_be_joined((tip, join.to), line.route, line.spans)

  if line.is_simple {
    has_main_turn(line, join.turn)
  } else {
    prove line.joins[tip.piece.index].at(tip) == joins_for(line.turns, line.runs, tip)
    joins_are_for_turns(line.turns, line.runs, tip)
  }
}

internal proof fn joins_differ(line: Line, tip: Tip, i: Int, j: Int) {
  require line.has(tip), 0 <= i < j < line.join_count(tip)

  claim line.join(tip, i).turn != line.join(tip, j).turn

  joins_are_for_turns(line.turns, line.runs, tip)
}

// Where a turn comes among the joins of one of its tips.
internal spec fn number_of(line: Line, turn: Leg, tip: Tip, to: Tip) -> Int {
  opaque

  require line.has_turn(turn), goes_between(line.runs, turn, tip, to)

  claim line.has(tip) and 0 <= result < line.join_count(tip)
  claim line.join(tip, result) == Join { turn, to }

  proof has_two_tips(line, turn)

  if line.is_simple { return 0 }
  proof turns_have_joins(line.turns, line.runs, turn, tip, to)
  prove line.joins[tip.piece.index].at(tip) == joins_for(line.turns, line.runs, tip)
  line.joins[tip.piece.index].at(tip).find(Join { turn, to }) else 0
}

// A tip is joined to another exactly if there's a turn between them, and neither has another.
internal proof fn is_joined_by_its_only_turn(line: Line, tip: Tip) {
  require line.has(tip)

  claim (line.joined(tip) is not none)
    == (line.join_count(tip) == 1
      and line.has(line.join(tip, 0).to)
      and line.join_count(line.join(tip, 0).to) == 1)
  claim if line.joined(tip) is some(other) {
    other == line.join(tip, 0).to
      and can_be_joined((tip, other), line.route, line.spans)
      and line.join(other, 0) == Join { turn: line.join(tip, 0).turn, to: tip }
      and line.joined(other) == tip
  }

  if line.join_count(tip) > 0 {
    join = line.join(tip, 0)
    join_is_a_turn(line, tip, 0)
    prove number_of(line, join.turn, join.to, tip) < line.join_count(join.to)
  }
}
