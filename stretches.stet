// Follows two routes along a stretch that they share, to see whether they have to cross on it.
// Nothing here depends on the orders.

import ./network { Network, Tip }

// Two tips at the same end of the same edge.
internal data Pair { a: Tip, b: Tip }

// Whether the two routes that cross at these tips' node would cross, there or elsewhere on their
// stretch, whatever the orders were.
internal fn is_forced(network: Network, a: Tip, b: Tip) -> Bool {
  // If they share neither of their edges, the clockwise order of those edges is all that counts.
  pair = shared_edge(network, a, b) else return true

  // A route that's on the left as they part at one end is on the right, seen from the other.
  ahead = parting(network, pair) else return false
  behind = parting(network, Pair { a: pair.a.opposite(), b: pair.b.opposite() }) else return false
  ahead == behind
}

// Returns an edge that two routes both take to or from the node that they pass through.
fn shared_edge(network: Network, a: Tip, b: Tip) -> Pair? {
  (other_a, other_b) = (network.across(a), network.across(b))
  if share_an_edge(network, a, b) { return Pair { a, b } }
  if share_an_edge(network, a, other_b) { return Pair { a, b: other_b } }
  if share_an_edge(network, other_a, b) { return Pair { a: other_a, b } }
  if share_an_edge(network, other_a, other_b) { return Pair { a: other_a, b: other_b } }
  none
}

internal fn share_an_edge(network: Network, a: Tip, b: Tip) -> Bool {
  network.edge_of(a.leg) == network.edge_of(b.leg)
}

type Side = left | right

// Returns the side that `a` takes where the pair parts. There's none if either route ends first, or
// if they're rings that never part.
fn parting(network: Network, pair: Pair) -> Side? {
  var a = pair.a, b = pair.b
  for _ in 0..network.length(a.leg.route) {
    behind = a.opposite()
    a = try network.onward(a)
    b = try network.onward(b)
    if not share_an_edge(network, a, b) {
      return if network.branches_left(behind, a, b) { :left } else { :right }
    }
  }

  none
}
