// Unfolds the pieces that a route's turns join together into a tree, so that they can be redrawn.

import ./bounds { most_places }
import ./network { Network, Tip }

internal data Place {
  // The piece, heading the same way as its parent does through the turn between them.
  tip: Tip,
  // The earlier place that it's joined to, and whether it's ahead of that one or behind it. The
  // root has itself.
  parent: Int,
  is_ahead: Bool,
  // Where its piece first has a place. A turn that closes a loop gives a piece one more.
  original: Int,
}

// Returns the places of all that's joined to `root`, depth first.
internal fn unfold(network: Network, root: Tip) -> List<Place> {
  proved require network.has(root.piece)
  claim are_places(result, network, root.piece.route)

  var places = List<Place>(), place_of = Map<Int, Int>()
  place_of.reserve(min(network.length(root.piece.route), 64))
  var stack: List<Place> = [Place { tip: root, parent: 0, is_ahead: false, original: 0 }]

  // Each turn comes up once at most from each of its tips.
  for popped in 0..2 * network.lines[root.piece.route].turns.size + 1 {
    invariant places.size <= popped and are_places(places, network, root.piece.route)
    invariant every index, at in place_of {
      0 <= at < places.size and places[at].tip.piece.index == index
    }

    invariant every waiting in stack { can_follow(waiting, places.size, network, root.piece.route) }

    next = stack.pop() else break
    if place_of.get(next.tip.piece.index) is some(original) {
      // If that piece is the later one, the turn has been taken from there already.
      if original < next.parent { places.push(Place { ..next, original }) }
      continue
    }

    here = places.size
    came_from: Tip? = places.get(next.parent)?.tip
    place_of[next.tip.piece.index] = here
    places.push(Place { ..next, original: here })
    for is_ahead in [true, false] {
      from = if is_ahead { next.tip.opposite() } else { next.tip }
      for number in 0..network.join_count(from) {
        invariant every waiting in stack {
          can_follow(waiting, places.size, network, root.piece.route)
        }

        to = network.join(from, number).to
        tip = if is_ahead { to } else { to.opposite() }
        if is_ahead != next.is_ahead and tip == came_from { continue }
        stack.push(Place { tip, parent: here, is_ahead, original: here })
      }
    }
  }

  places
}

// Whether these are places of a route's pieces, each joined to an earlier one.
internal spec fn are_places(places: [Place], network: Network, route: Int) -> Bool {
  places.size <= most_places and every at, place in places {
    can_follow(place, at, network, route)
      and 0 <= place.original <= at
      and places[place.original].tip.piece == place.tip.piece
  }
}

spec fn can_follow(place: Place, earlier: Int, network: Network, route: Int) -> Bool {
  network.has(place.tip.piece)
    and place.tip.piece.route == route
    and (place.parent == 0 or 0 < place.parent < earlier)
}
