// A route as it's drawn. However its runs overlap, it has one piece on each edge that they use.

import ./network { Leg, Piece, Route, Tip }

// A piece's edge and its two nodes, in the order that the first run along it visits them.
internal data Span { edge: Int, from: Int, to: Int }

// For each of a run's steps, the tip that it sets out from.
internal data Run { tips: List<Tip>, is_ring: Bool }

internal type Line {
  pub readonly route: Int,
  // The pieces, in the order that the runs first come to them.
  pub readonly spans: List<Span>,
  // The main run, and then the branches.
  pub readonly runs: List<Run>,
}

// The line of a route that has only a main run, and so has a piece for each step.
internal fn Line.new(route: Int, main: Route, stops: [Int]) -> Line {
  steps = main.edges.size
  spans =
    List.filled_by(steps, at => Span { edge: main.edges[at], from: stops[at], to: stops[at + 1] })
  tips = List.filled_by(steps, index => Piece { route, index }.start())
  Line { route, spans, runs: [Run { tips, is_ring: main.is_ring }] }
}

internal fn Line.with_branches(self, branches: [Route], stops: [List<Int>]) -> Line {
  if branches.is_empty() { return self }
  var spans = copy @spans, runs = copy @runs, index_of = Map<Int, Int>()
  for index, span in spans { index_of[span.edge] = index }
  for number, branch in branches {
    runs.push(lay(edit spans, edit index_of, @route, branch, stops[number]))
  }

  Line { route: @route, spans, runs }
}

// Follows a branch, and adds a piece wherever it takes an edge that no earlier run did.
fn lay(
  edit spans: List<Span>,
  edit index_of: Map<Int, Int>,
  route: Int,
  branch: Route,
  stops: [Int],
) -> Run {
  var tips = List<Tip>()
  for step, edge in branch.edges {
    if not index_of.has(edge) {
      index_of[edge] = spans.size
      spans.push(Span { edge, from: stops[step], to: stops[step + 1] })
    }

    index = index_of[edge]
    tips.push(Tip { piece: Piece { route, index }, is_start: spans[index].from == stops[step] })
  }

  Run { tips, is_ring: branch.is_ring }
}
