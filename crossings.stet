// Finds the crossings that the orders lead to.
//
// Lines run side by side along an edge, so they only cross in nodes. Think of a node as a disc. A
// route that passes through is a chord between two places on the rim, and two chords cross if their
// ends alternate. A route that ends at the node stops at the rim.

import ./board { Board }
import ./network { Leg, Tip }
import ./stretches

// Two routes cross in a node, and leave it by these legs. `first` has the lower route number, or
// the lower step if a route crosses itself.
pub data Crossing {
  first: Leg,
  second: Leg,
  // The way that the two routes come together and part makes them cross, here or elsewhere on this
  // stretch, whatever the orders are.
  is_unavoidable: Bool,
}

// A place on a node's rim, going clockwise: the edge's rank, and then the lane within that edge.
type Place = (Int, Int)

data Chord { from: Place, to: Place }

fn chord(board: Board, tip: Tip) -> Chord {
  other = board.network.across(tip)

  Chord {
    from: (board.network.rank_of(tip), board.lane(tip)),
    to: (board.network.rank_of(other), board.lane(other)),
  }
}

fn Chord.spans(self, place: Place) -> Bool { (@from < place) != (@to < place) }

fn Chord.crosses(self, other: Chord) -> Bool { @spans(other.from) != @spans(other.to) }

// Whether two routes cross in the node that they pass through at these tips.
internal fn cross(board: Board, a: Tip, b: Tip) -> Bool { chord(board, a).crosses(chord(board, b)) }

// Returns the legs by which each pair of routes that cross in a node leave it.
internal fn crossing_legs(board: Board, node: Int) -> List<(Leg, Leg)> {
  passes = board.network.passes[node]
  chords = passes.map(leg => chord(board, leg.start()))
  var found = List<(Leg, Leg)>()
  for i in 0..passes.size {
    for j in i + 1..passes.size {
      if chords[i].crosses(chords[j]) { found.push((passes[i], passes[j])) }
    }
  }

  found
}

fn at_node(board: Board, node: Int) -> List<Crossing> {
  crossing_legs(board, node).map(((first, second)) => Crossing {
    first,
    second,
    is_unavoidable: stretches.is_forced(board.network, first.start(), second.start()),
  })
}

internal fn by_node(board: Board) -> List<List<Crossing>> {
  List.filled_by(board.network.clockwise.size, node => at_node(board, node))
}
