// Why exploring from a crossing finds all of its part and nothing else, and why the contacts there
// say how many crossings the part has in any slots. This is only for proofs.

part of parts

// Whether a pair is of the same two routes as the first of its part.
spec fn is_pair_of(network: Network, pair: Pair, start: Pair) -> Bool {
  are_side_by_side(network, pair.a, pair.b)
    and pair.a.piece.route == start.a.piece.route
    and pair.b.piece.route == start.b.piece.route
    and start.a.piece.route < start.b.piece.route
}

spec fn is_meeting_of(turns: Meeting, pair: Pair) -> Bool {
  turns.0.route == pair.a.piece.route and turns.1.route == pair.b.piece.route
}

spec fn edge_at(network: Network, pairs: [Pair], at: Int) -> Int {
  if 0 <= at < pairs.size and network.has(pairs[at].a.piece) {
    network.edge_of(pairs[at].a.piece)
  } else {
    -1
  }
}

spec fn are_pairs(network: Network, pairs: [Pair], position_of: Map<Int, Int>) -> Bool {
  pairs.size > 0
    and (every at, pair in pairs {
      is_pair_of(network, pair, pairs[0]) and position_of.get(edge_at(network, pairs, at)) == at
    })
    and every edge, at in position_of {
      0 <= at < pairs.size and edge_at(network, pairs, at) == edge
    }
}

// Whether two turns have just these edges in common.
spec fn have_just(network: Network, turns: Meeting, near: Int, far: Int?) -> Bool {
  opaque

  every edge: Int {
    have_in_common(network, turns, edge) == (edge == near or edge == far)
  }
}

spec fn is_contact(board: Board, pairs: [Pair], contact: Contact) -> Bool {
  network = board.network
  (first, second) = contact.turns
  are_in_range([contact], pairs.size)
    and turns_meet(network, first, second)
    and is_meeting_of(contact.turns, pairs[0])
    and contact.node == network.node_of(network.leaving(first))
    and contact.is_crossed == turns_cross(network, board.slots, first, second)
    and have_just(
      network,
      contact.turns,
      edge_at(network, pairs, contact.near),
      far_edge(network, pairs, contact),
    )
}

spec fn far_edge(network: Network, pairs: [Pair], contact: Contact) -> Int? {
  if contact.far is some(far) { edge_at(network, pairs, far) } else { none }
}

// Whether all that has been found is right, and is there once.
spec fn is_sound(board: Board, part: Part) -> Bool {
  are_pairs(board.network, part.pairs, part.position_of)
    and (every contact in part.contacts { is_contact(board, part.pairs, contact) })
    and are_in_order(part.contacts)
    and are_reached(part.contacts, part.pairs.size)
}

spec fn are_in_order(contacts: [Contact]) -> Bool {
  opaque

  every j, later in contacts {
    every i in 0..j {
      contacts[i].near <= later.near and contacts[i].turns != later.turns
    }
  }
}

spec fn are_reached(contacts: [Contact], edge_count: Int) -> Bool {
  opaque

  every at in 1..edge_count { is_led_to(contacts, at) }
}

spec fn Part.has(self, turns: Meeting) -> Bool {
  any contact in @contacts { contact.turns == turns }
}

// Whether a part has every meeting on its first few edges.
spec fn is_done_up_to(network: Network, part: Part, count: Int) -> Bool {
  opaque

  count <= part.pairs.size and every at in 0..count {
    every turns: Meeting {
      if is_meeting_of(turns, part.pairs[0])
          and have_in_common(network, turns, edge_at(network, part.pairs, at)) {
        part.has(turns)
      }
    }
  }
}

spec fn is_whole(board: Board, part: Part) -> Bool {
  is_sound(board, part) and is_done_up_to(board.network, part, part.pairs.size)
}

spec fn is_end_of(part: Part, near: Int, end: Pair) -> Bool {
  0 <= near < part.pairs.size and (end == part.pairs[near] or end == part.pairs[near].opposite())
}

spec fn are_joins(network: Network, end: Pair, i: Int, j: Int) -> Bool {
  are_side_by_side(network, end.a, end.b)
    and 0 <= i < network.join_count(end.a)
    and 0 <= j < network.join_count(end.b)
}

spec fn turns_at(network: Network, end: Pair, i: Int, j: Int) -> Meeting {
  opaque

  require are_joins(network, end, i, j)

  (network.join(end.a, i).turn, network.join(end.b, j).turn)
}

// Whether a part has the meetings at an end that come before that of joins i and j.
spec fn has_met(network: Network, part: Part, end: Pair, i: Int, j: Int) -> Bool {
  every x: Int {
    every y: Int {
      if are_joins(network, end, x, y) and (x < i or (x == i and y < j)) {
        part.has(turns_at(network, end, x, y))
      }
    }
  }
}

// Whether it has none of the others, unless that's from an earlier edge.
spec fn has_met_no_more(
  network: Network,
  part: Part,
  near: Int,
  end: Pair,
  i: Int,
  j: Int,
) -> Bool {
  every x: Int {
    every y: Int {
      if are_joins(network, end, x, y) and (x > i or (x == i and y >= j)) {
        every contact in part.contacts {
          contact.near < near or contact.turns != turns_at(network, end, x, y)
        }
      }
    }
  } and every contact in part.contacts { contact.near <= near }
}

// Whether a part has only gained edges, and contacts at this end of this edge.
spec fn has_grown(part: Part, before: Part, near: Int, node: Int) -> Bool {
  part.pairs.size >= before.pairs.size
    and (every at in 0..before.pairs.size { part.pairs[at] == before.pairs[at] })
    and part.contacts.size >= before.contacts.size
    and (every at in 0..before.contacts.size { part.contacts[at] == before.contacts[at] })
    and every at in before.contacts.size..part.contacts.size {
      part.contacts[at].near == near and part.contacts[at].node == node
    }
}

spec fn has_one_more(part: Part, before: Part, near: Int, node: Int, turns: Meeting) -> Bool {
  has_grown(part, before, near, node)
    and part.has(turns)
    and every at in before.contacts.size..part.contacts.size { part.contacts[at].turns == turns }
}

// What's known of two turns that have a tip each at one end of an edge.
proof fn share_an_end(network: Network, turns: Meeting, end: Pair, beyond: Pair) {
  require is_pair_of(network, end, end), is_meeting_of(turns, end)
  require network.goes_between(turns.0, end.a, beyond.a),
    network.goes_between(turns.1, end.b, beyond.b)

  claim network.has(beyond.a.piece) and network.has(beyond.b.piece) and is_meeting_of(turns, beyond)
  claim turns_meet(network, turns.0, turns.1)
  claim network.node_of(network.leaving(turns.0)) == network.node_of(end.a)
  claim network.node_of(beyond.a) == network.node_of(end.a)
    and network.node_of(beyond.b) == network.node_of(end.a)
  claim network.edge_of(beyond.a.piece) != network.edge_of(end.a.piece)
  claim network.edge_of(beyond.b.piece) != network.edge_of(end.a.piece)
  claim have_just(
    network,
    turns,
    network.edge_of(end.a.piece),
    if share_an_edge(network, beyond.a, beyond.b) { network.edge_of(beyond.a.piece) } else { none },
  )

  networks.is_in_its_node(network, turns.0)
  networks.is_in_its_node(network, turns.1)
}

proof fn cross_by_their_tips(
  network: Network,
  slots: [List<Int>],
  turns: Meeting,
  end: Pair,
  beyond: Pair,
) {
  require are_slots_for(network, slots), turns_meet(network, turns.0, turns.1)
  require network.goes_between(turns.0, end.a, beyond.a),
    network.goes_between(turns.1, end.b, beyond.b)

  claim turns_cross(network, slots, turns.0, turns.1)
    == rules.alternate(network, slots, (end.a, beyond.a), (end.b, beyond.b))
}

proof fn meet_at_an_end(board: Board, part: Part, near: Int, end: Pair, i: Int, j: Int) {
  require is_sound(board, part), is_end_of(part, near, end), are_joins(board.network, end, i, j)

  spec network = board.network
  spec turns = turns_at(network, end, i, j)
  spec (a, b) = (network.join(end.a, i), network.join(end.b, j))

  claim turns == (a.turn, b.turn)
    and turns_meet(network, a.turn, b.turn)
    and is_meeting_of(turns, part.pairs[0])
  claim network.node_of(network.leaving(a.turn)) == network.node_of(end.a)
  claim network.node_of(a.to) == network.node_of(end.a)
    and network.node_of(b.to) == network.node_of(end.a)
  claim network.edge_of(a.to.piece) != edge_at(network, part.pairs, near)
  claim have_just(
    network,
    turns,
    edge_at(network, part.pairs, near),
    if share_an_edge(network, a.to, b.to) { network.edge_of(a.to.piece) } else { none },
  )

  claim if share_an_edge(network, a.to, b.to) {
    have_in_common(network, turns, network.edge_of(a.to.piece))
  }

  claim turns_cross(network, board.slots, a.turn, b.turn)
    == rules.alternate(network, board.slots, (end.a, a.to), (end.b, b.to))

  networks.join_is_a_turn(network, end.a, i)
  networks.join_is_a_turn(network, end.b, j)
}

proof fn has_met_none_yet(board: Board, part: Part, near: Int, end: Pair) {
  spec network = board.network

  require is_sound(board, part), is_end_of(part, near, end)
  require every contact in part.contacts {
    contact.near < near or (contact.near == near and contact.node != network.node_of(end.a))
  }

  claim has_met_no_more(network, part, near, end, 0, 0)

  prove every x: Int {
    every y: Int {
      if are_joins(network, end, x, y) {
        every contact in part.contacts {
          contact.near < near or contact.turns != turns_at(network, end, x, y)
        }
      }
    }
  } by {
    meet_at_an_end(board, part, near, end, x, y)
  }
}

proof fn stays_sound(board: Board, before: Part, part: Part, contact: Contact, beyond: Pair) {
  require is_sound(board, before), are_pairs(board.network, part.pairs, part.position_of)
  require part.pairs == before.pairs
    or (part.pairs == before.pairs + [beyond] and contact.far == before.pairs.size)
  require part.contacts == before.contacts + [contact], is_contact(board, part.pairs, contact)
  require every earlier in before.contacts {
    earlier.near < contact.near or (earlier.near == contact.near and earlier.turns != contact.turns)
  }

  claim is_sound(board, part)

  network = board.network
  prove every earlier in before.contacts { is_contact(board, part.pairs, earlier) }
  prove every earlier in before.contacts { earlier.turns != contact.turns } by {
    prove have_in_common(network, earlier.turns, edge_at(network, part.pairs, earlier.near))
  }

  prove every at in 1..part.pairs.size { is_led_to(part.contacts, at) }
}

proof fn keeps_what_it_has(network: Network, before: Part, part: Part, near: Int, node: Int) {
  require has_grown(part, before, near, node)

  claim every turns: Meeting {
    if before.has(turns) { part.has(turns) }
  }

  claim if is_done_up_to(network, before, near) { is_done_up_to(network, part, near) }
}

proof fn meets_one_more(
  board: Board,
  before: Part,
  part: Part,
  near: Int,
  end: Pair,
  i: Int,
  j: Int,
) {
  spec network = board.network

  require are_joins(network, end, i, j), is_done_up_to(network, before, near)
  require has_one_more(part, before, near, network.node_of(end.a), turns_at(network, end, i, j))
  require has_met(network, before, end, i, j), has_met_no_more(network, before, near, end, i, j)

  claim has_met(network, part, end, i, j + 1)
    and has_met_no_more(network, part, near, end, i, j + 1)
  claim is_done_up_to(network, part, near)

  keeps_what_it_has(network, before, part, near, network.node_of(end.a))
  prove every x: Int {
    every y: Int {
      if are_joins(network, end, x, y) and (x > i or (x == i and y > j)) {
        turns_at(network, end, x, y) != turns_at(network, end, i, j)
      }
    }
  } by {
    if x > i {
      line.joins_differ(network.lines[end.a.piece.route], end.a, i, x)
    } else {
      line.joins_differ(network.lines[end.b.piece.route], end.b, j, y)
    }
  }
}

// The tip of a turn that's on this edge, and its other one.
spec fn tips_from(network: Network, turn: Leg, edge: Int) -> (Tip, Tip) {
  opaque

  require rules.has_edge(network, turn, edge)

  claim network.goes_between(turn, result.0, result.1) and network.has(result.0.piece)
  claim network.edge_of(result.0.piece) == edge and result.0.piece.route == turn.route
  claim network.node_of(result.0) == network.node_of(network.leaving(turn))

  proof networks.is_in_its_node(network, turn)

  (leaving, arriving) = (network.leaving(turn), network.arriving(turn))
  if network.edge_of(leaving.piece) == edge { (leaving, arriving) } else { (arriving, leaving) }
}

// The end of a pair's edge that two turns are at, and the tips that they lead to.
spec fn sides_of(network: Network, turns: Meeting, pair: Pair) -> (Pair, Pair) {
  opaque

  require is_pair_of(network, pair, pair), is_meeting_of(turns, pair)
  require have_in_common(network, turns, network.edge_of(pair.a.piece))

  claim (result.0 == pair or result.0 == pair.opposite()) and is_pair_of(network, result.0, pair)
  claim network.goes_between(turns.0, result.0.a, result.1.a)
    and network.goes_between(turns.1, result.0.b, result.1.b)

  edge = network.edge_of(pair.a.piece)
  (a, b) = (tips_from(network, turns.0, edge), tips_from(network, turns.1, edge))
  proof networks.has_one_piece_on_an_edge(network, a.0.piece, pair.a.piece)
  proof networks.has_one_piece_on_an_edge(network, b.0.piece, pair.b.piece)
  (Pair { a: a.0, b: b.0 }, Pair { a: a.1, b: b.1 })
}

proof fn edge_is_done(board: Board, half: Part, part: Part, near: Int) {
  spec network = board.network
  spec pair = half.pairs[near]

  require 0 <= near < half.pairs.size, is_sound(board, half), is_done_up_to(network, part, near)
  require has_grown(part, half, near, network.node_of(pair.a.opposite()))
  require has_met(network, half, pair, network.join_count(pair.a), 0)
  require has_met(network, part, pair.opposite(), network.join_count(pair.a.opposite()), 0)

  claim is_done_up_to(network, part, near + 1)

  keeps_what_it_has(network, half, part, near, network.node_of(pair.a.opposite()))
  prove every turns: Meeting {
    if is_meeting_of(turns, part.pairs[0])
        and have_in_common(network, turns, edge_at(network, part.pairs, near)) {
      part.has(turns)
    }
  } by {
    (end, beyond) = sides_of(network, turns, pair)
    i = networks.number_of(network, turns.0, end.a, beyond.a)
    j = networks.number_of(network, turns.1, end.b, beyond.b)
    prove are_joins(network, end, i, j) and turns_at(network, end, i, j) == turns
  }
}

proof fn has_no_more_edges_than_the_network(board: Board, part: Part) {
  require is_sound(board, part)

  claim part.pairs.size <= board.network.edges.size

  pigeonhole_in_range(
    range_list(0, part.pairs.size),
    at => edge_at(board.network, part.pairs, at),
    0,
    board.network.edges.size,
  )
}
