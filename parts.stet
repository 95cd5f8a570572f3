// Says which crossings are unavoidable where a route has branches.
//
// Two routes' shared part is a largest set of edges that both use, linked by turns that both make.
// On each of those edges the two can keep their present sides or change them, and nothing else
// decides whether they cross there. So this finds the choice with the fewest crossings, and calls
// that many of the present ones unavoidable.

part proofs/parts, proofs/verdicts, proofs/votes

import ./board { Board }
import ./crossings
import ./line { Join }
import ./network as networks { Leg, Network, Piece, Tip }
import ./rules {
  Meeting, are_adjacent, are_side_by_side, are_slots_for, crossings_in_part, has_loop,
  have_in_common, have_same_routes, in_one_part, is_ahead_of, is_closed, is_link, is_needed,
  is_verdict_right, part_of, rank_in_part, turns_cross, turns_meet,
}
import ./stretches { Pair, share_an_edge, shared_edge }

// The verdicts on the crossings of the parts that have been explored so far.
internal type Verdicts = Map<Meeting, Bool>

// A turn of each route, with one of the part's edges in common, or with two if they link them.
// Those edges are given by their positions in the part.
data Contact { turns: Meeting, node: Int, near: Int, far: Int?, is_crossed: Bool }

data Part {
  // The two routes' tips at one end of each edge.
  pairs: List<Pair>,
  // Each edge's position among those.
  position_of: Map<Int, Int>,
  // In order of `near`.
  contacts: List<Contact>,
}

internal fn is_unavoidable(board: Board, first: Leg, second: Leg, edit known: Verdicts) -> Bool {
  proved require turns_cross(board.network, board.slots, first, second), are_known(known, board)
  claim is_verdict_right(board.network, board.slots, (first, second), result)
  claim are_known(known, board)

  proof starts_a_part(board, (first, second))
  pair = shared_edge(board.network, first, second) else return true
  if not known.has((first, second)) {
    part = explore(board, pair)
    proof is_the_part_of(board, part, pair, (first, second))
    judge(board, part, edit known)
  }

  known[(first, second)]
}

// Gives a verdict on each of a part's crossings.
fn judge(board: Board, part: Part, edit known: Verdicts) {
  proved require is_whole(board, part), are_known(known, board)
  claim are_known(known, board)
  claim every contact in part.contacts {
    if contact.is_crossed { known.has(contact.turns) }
  }

  fewest = fewest_crossings(part.contacts, part.pairs.size)
  var crossed = part.contacts.filter(contact => contact.is_crossed)
  crossed.sort_by(contact => contact.sort_key())
  for rank, contact in crossed {
    invariant are_known(known, board) and every at in 0..rank { known.has(crossed[at].turns) }

    proof first_ones_are_needed(board, part, crossed, rank)
    known[contact.turns] = rank < fewest
  }
}

// By node, and then as listed.
fn Contact.sort_key(self) -> (Int, Int, Int, Int, Int) {
  (@node, @turns.0.run(), @turns.0.step, @turns.1.run(), @turns.1.step)
}

// Returns the shared part that has this pair's edge.
fn explore(board: Board, start: Pair) -> Part {
  proved require is_pair_of(board.network, start, start)
  claim is_whole(board, result) and result.pairs[0] == start

  var part = Part { pairs: [start], position_of: Map(), contacts: [] }
  part.position_of[board.network.edge_of(start.a.piece)] = 0
  for near in 0..board.network.edges.size {
    invariant is_sound(board, part) and part.pairs[0] == start and near <= part.pairs.size
    invariant is_done_up_to(board.network, part, near)
    invariant every contact in part.contacts { contact.near < near }

    pair = part.pairs.get(near) else break
    add_contacts(board, edit part, near, pair)
    spec half = part
    add_contacts(board, edit part, near, pair.opposite())
    proof edge_is_done(board, half, part, near)
  }

  proof has_no_more_edges_than_the_network(board, part)
  part
}

// Adds the contacts at one end of one of a part's edges.
fn add_contacts(board: Board, edit part: Part, near: Int, end: Pair) {
  spec network = board.network

  proved require is_sound(board, part),
    is_end_of(part, near, end),
    is_done_up_to(network, part, near)
  proved require every contact in part.contacts {
    contact.near < near or (contact.near == near and contact.node != network.node_of(end.a))
  }

  claim is_sound(board, part) and is_done_up_to(network, part, near)
  claim has_grown(part, old part, near, network.node_of(end.a))
  claim has_met(network, part, end, network.join_count(end.a), 0)

  proof has_met_none_yet(board, part, near, end)
  for i in 0..board.network.join_count(end.a) {
    invariant is_sound(board, part) and is_done_up_to(network, part, near)
    invariant has_grown(part, old part, near, network.node_of(end.a))
    invariant has_met(network, part, end, i, 0) and has_met_no_more(network, part, near, end, i, 0)

    for j in 0..board.network.join_count(end.b) {
      invariant is_sound(board, part) and is_done_up_to(network, part, near)
      invariant has_grown(part, old part, near, network.node_of(end.a))
      invariant has_met(network, part, end, i, j)
        and has_met_no_more(network, part, near, end, i, j)

      spec before = part
      add_contact(board, edit part, near, end, i, j)
      proof meets_one_more(board, before, part, near, end, i, j)
    }
  }
}

// Adds the contact of one turn of each route there, and the edge that they lead to if it's new.
inline fn add_contact(board: Board, edit part: Part, near: Int, end: Pair, i: Int, j: Int) {
  proved require is_sound(board, part),
    is_end_of(part, near, end),
    is_done_up_to(board.network, part, near)
  proved require are_joins(board.network, end, i, j),
    has_met_no_more(board.network, part, near, end, i, j)
  proved require every contact in part.contacts { contact.near <= near }
  claim is_sound(board, part)
  claim has_one_more(
    part,
    old part,
    near,
    board.network.node_of(end.a),
    turns_at(board.network, end, i, j),
  )

  network = board.network
  (a, b) = (network.join(end.a, i), network.join(end.b, j))
  spec before = part
  proof meet_at_an_end(board, part, near, end, i, j)
  var far: Int? = none
  if share_an_edge(network, a.to, b.to) {
    position = part.position_of.get_or_insert(network.edge_of(a.to.piece), part.pairs.size)

    // A link is added from the earlier of its edges.
    if position < near { return }
    if position == part.pairs.size { part.pairs.push(Pair { a: a.to, b: b.to }) }
    far = position
  }

  contact = Contact {
    turns: (a.turn, b.turn),
    node: network.node_of(end.a),
    near,
    far,
    is_crossed: crossings.alternate(board, (end.a, a.to), (end.b, b.to)),
  }

  part.contacts.push(contact)
  proof stays_sound(board, before, part, contact, Pair { a: a.to, b: b.to })
}

// Each contact where the routes part casts a vote on its edge: to change sides if they cross, and
// otherwise to keep them. Two opposite votes on an edge cost a crossing, whichever wins. A link
// passes on one of the votes that are left beyond it, since outvoting more would cost more than
// crossing at the link. Where links close a loop, the votes miss what can only be seen by going
// round it, so the answer may be too low.
fn fewest_crossings(contacts: [Contact], edge_count: Size) -> Int {
  proved require are_in_range(contacts, edge_count)
  claim result == outcome(contacts, edge_count).fewest

  var votes = List.filled(edge_count, 0), fewest = 0
  for at, contact in reverse contacts {
    invariant votes == outcome(contacts[at..], edge_count).votes

    var vote = 1
    if contact.far is some(far) {
      vote = votes[far].sign()
      votes[far] -= vote
    }

    if contact.is_crossed { vote = -vote }
    if vote != 0 and vote == -votes[contact.near].sign() { fewest += 1 }
    votes[contact.near] += vote
  }

  fewest
}

// Whether these are the right verdicts for a board.
internal spec fn are_known(known: Verdicts, board: Board) -> Bool {
  every turns, verdict in known { is_verdict_right(board.network, board.slots, turns, verdict) }
}
