// Unfolds the pieces that a route's turns join together into a tree, so that they can be redrawn.

import ./network { Network, Tip }

internal data Place {
  // The piece, heading the same way as its parent does through the turn between them.
  tip: Tip,
  // The earlier place that it's joined to, and whether it's ahead of that one or behind it. The
  // root has itself.
  parent: Int,
  is_ahead: Bool,
  // Where its piece first has a place. A turn that closes a loop gives a piece one more.
  original: Int,
}

// Returns the places of all that's joined to `root`, depth first, and notes each piece's first one.
internal fn unfold(network: Network, root: Tip, edit place_of: List<Int?>) -> List<Place> {
  var places = List<Place>()
  var stack: List<Place> = [Place { tip: root, parent: 0, is_ahead: false, original: 0 }]

  // Each turn comes up once at most from each of its tips.
  for _ in 0..=2 * network.lines[root.piece.route].turns.size {
    next = stack.pop() else break
    if place_of[next.tip.piece.index] is some(original) {
      // If that piece is the later one, the turn has been taken from there already.
      if original < next.parent { places.push(Place { ..next, original }) }
      continue
    }

    here = places.size
    came_from: Tip? = places.get(next.parent)?.tip
    place_of[next.tip.piece.index] = here
    places.push(Place { ..next, original: here })
    for is_ahead in [true, false] {
      from = if is_ahead { next.tip.opposite() } else { next.tip }
      for number in 0..network.join_count(from) {
        to = network.join(from, number).to
        tip = if is_ahead { to } else { to.opposite() }
        if is_ahead != next.is_ahead and tip == came_from { continue }
        stack.push(Place { tip, parent: here, is_ahead, original: here })
      }
    }
  }

  places
}
