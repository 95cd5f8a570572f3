// Finds where routes do more in a node than end there or pass through it once. Anywhere else, a
// route that's on two of a node's edges just goes from one to the other, which saves looking at its
// turns.

import ./network { Network, Piece, Tip }

// For each route and each of its pieces, whether it has such a knot at either end.
internal fn find_knots(network: Network) -> List<List<Bool>> {
  claim are_knots_for(result, network)

  // For each node, the first tip there of the latest route to visit, and the latest with a knot.
  var first_tips = List<Tip?>.filled(network.clockwise.size, none)
  var knotted = List<Int?>.filled(network.clockwise.size, none)
  var knots = List<List<Bool>>()
  for route, line in network.lines {
    for index in 0..line.spans.size {
      start = Piece { route, index }.start()
      for tip in [start, start.opposite()] {
        node = network.node_of(tip)
        if first_tips[node] is some(first) and first.piece.route == route {
          if network.joined(tip) != first { knotted[node] = route }
        } else {
          first_tips[node] = tip
        }
      }
    }

    knots.push(line.spans.map(span => knotted[span.from] == route or knotted[span.to] == route))
  }

  knots
}

internal spec fn are_knots_for(knots: [List<Bool>], network: Network) -> Bool {
  knots.size == network.routes.size
    and every route, row in knots { row.size == network.length(route) }
}
