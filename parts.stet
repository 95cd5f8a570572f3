// Says which crossings are unavoidable where a route has branches.
//
// Two routes' shared part is a largest set of edges that both use, linked by turns that both make.
// On each of those edges the two can keep their present sides or change them, and nothing else
// decides whether they cross there. So this finds the choice with the fewest crossings, and calls
// that many of the present ones unavoidable.

import ./board { Board }
import ./crossings
import ./network { Leg }
import ./stretches { Pair, share_an_edge, shared_edge }

// The verdicts on the crossings of the parts that have been explored so far.
internal type Verdicts = Map<(Leg, Leg), Bool>

// A turn of each route, with one of the part's edges in common, or with two if they link them.
// Those edges are given by their positions in the part.
data Contact { first: Leg, second: Leg, node: Int, near: Int, far: Int?, is_crossed: Bool }

// A pair of tips on each of its edges, and its contacts in order of `near`.
data Part { pairs: List<Pair>, contacts: List<Contact> }

internal fn is_unavoidable(board: Board, first: Leg, second: Leg, edit known: Verdicts) -> Bool {
  pair = shared_edge(board.network, first, second) else return true
  if not known.has((first, second)) {
    part = explore(board, pair)
    fewest = fewest_crossings(part.contacts, part.pairs.size)
    var crossed = part.contacts.filter(contact => contact.is_crossed)
    crossed.sort_by(
      each => (each.node, each.first.run(), each.first.step, each.second.run(), each.second.step)
    )
    for rank, each in crossed { known[(each.first, each.second)] = rank < fewest }
  }

  known[(first, second)]
}

// Returns the shared part that has this pair's edge.
fn explore(board: Board, start: Pair) -> Part {
  var part = Part { pairs: [start], contacts: [] }
  var position_of = Map.of_pairs([(board.network.edge_of(start.a.piece), 0)])
  for near in 0..board.network.edges.size {
    pair = part.pairs.get(near) else break
    add_contacts(board, edit part, edit position_of, near, pair)
    add_contacts(board, edit part, edit position_of, near, pair.opposite())
  }

  part
}

// Adds the contacts at one end of one of a part's edges, and the edges that they link it to.
fn add_contacts(
  board: Board,
  edit part: Part,
  edit position_of: Map<Int, Int>,
  near: Int,
  end: Pair,
) {
  network = board.network
  for i in 0..network.join_count(end.a) {
    for j in 0..network.join_count(end.b) {
      (a, b) = (network.join(end.a, i), network.join(end.b, j))
      var far: Int? = none
      if share_an_edge(network, a.to, b.to) {
        position = position_of.get_or_insert(network.edge_of(a.to.piece), part.pairs.size)

        // A link is added from the earlier of its edges.
        if position < near { continue }
        if position == part.pairs.size { part.pairs.push(Pair { a: a.to, b: b.to }) }
        far = position
      }

      part.contacts.push(Contact {
        first: a.turn,
        second: b.turn,
        node: network.node_of(end.a),
        near,
        far,
        is_crossed: crossings.alternate(board, (end.a, a.to), (end.b, b.to)),
      })
    }
  }
}

// Each contact where the routes part casts a vote on its edge: to change sides if they cross, and
// otherwise to keep them. Two opposite votes on an edge cost a crossing, whichever wins. A link
// passes on one of the votes that are left beyond it, since outvoting more would cost more than
// crossing at the link. Where links close a loop, the votes miss what can only be seen by going
// round it, so the answer may be too low.
fn fewest_crossings(contacts: [Contact], edge_count: Size) -> Int {
  var votes = List.filled(edge_count, 0), fewest = 0
  for contact in reverse contacts {
    var vote = 1
    if contact.far is some(far) {
      vote = votes[far].sign()
      votes[far] -= vote
    }

    if contact.is_crossed { vote = -vote }
    if vote != 0 and vote == -votes[contact.near].sign() { fewest += 1 }
    votes[contact.near] += vote
  }

  fewest
}
