// Why a part's first crossings are the ones that it needs. This is only for proofs.

part of parts

// A crossing with no shared edge is there in any slots, and any other has a part to explore.
proof fn starts_a_part(board: Board, turns: Meeting) {
  spec network = board.network

  require turns_cross(network, board.slots, turns.0, turns.1)

  claim if shared_edge(network, turns.0, turns.1) is some(pair) {
    is_pair_of(network, pair, pair)
      and is_meeting_of(turns, pair)
      and have_in_common(network, turns, network.edge_of(pair.a.piece))
  } else {
    is_verdict_right(network, board.slots, turns, true)
  }

  networks.is_in_its_node(network, turns.0)
  networks.is_in_its_node(network, turns.1)
  if shared_edge(network, turns.0, turns.1) is some(pair) {
    networks.has_one_piece_on_an_edge(network, pair.a.piece, pair.b.piece)
  } else {
    is_a_part_by_itself(network, board.slots, turns)
  }
}

proof fn is_a_part_by_itself(network: Network, ours: [List<Int>], turns: Meeting) {
  require are_slots_for(network, ours), turns_cross(network, ours, turns.0, turns.1)
  require shared_edge(network, turns.0, turns.1) is none

  claim is_needed(network, ours, turns)

  networks.is_in_its_node(network, turns.0)
  networks.is_in_its_node(network, turns.1)
  group: List<Meeting> = [turns]
  prove every each in part_of(network, turns) { each == turns } by {
    stays_in(network, group, turns, each)
  }

  prove rank_in_part(network, ours, turns) == 0
  prove part_of(network, turns).has(turns)
  prove every slots: List<List<Int>> {
    if are_slots_for(network, slots) { crossings_in_part(network, slots, turns).size > 0 }
  } by {
    prove turns_cross(network, slots, turns.0, turns.1)
  }
}

proof fn stays_in(network: Network, group: List<Meeting>, own: Meeting, other: Meeting) {
  require is_closed(network, group), group.has(own), in_one_part(network, other, own)

  claim group.has(other)
}

proof fn is_the_part_of(board: Board, part: Part, pair: Pair, turns: Meeting) {
  require is_whole(board, part), part.pairs[0] == pair, is_meeting_of(turns, pair)
  require have_in_common(board.network, turns, board.network.edge_of(pair.a.piece))

  claim part.has(turns)
}

proof fn adjacent_ones_are_in_one_part(network: Network, a: Meeting, b: Meeting, edge: Int) {
  require have_same_routes(a, b), have_in_common(network, a, edge), have_in_common(network, b, edge)

  claim in_one_part(network, a, b)
}

internal proof fn parts_dont_overlap(network: Network, a: Meeting, b: Meeting, c: Meeting) {
  require in_one_part(network, a, b)

  claim in_one_part(network, b, a) and in_one_part(network, c, a) == in_one_part(network, c, b)
  claim have_same_routes(a, b)
}

proof fn is_on_its_edges(board: Board, pairs: [Pair], contact: Contact) {
  require is_contact(board, pairs, contact)

  claim have_in_common(board.network, contact.turns, edge_at(board.network, pairs, contact.near))
  claim if contact.far is some(far) {
    have_in_common(board.network, contact.turns, edge_at(board.network, pairs, far))
  }
}

// Links lead back from any two contacts to a common edge.
proof fn contacts_are_in_one_part(board: Board, part: Part, a: Contact, b: Contact) {
  require is_sound(board, part), part.contacts.has(a), part.contacts.has(b)
  decreases a.near + b.near

  spec network = board.network

  claim in_one_part(network, a.turns, b.turns)

  is_on_its_edges(board, part.pairs, a)
  is_on_its_edges(board, part.pairs, b)
  if a.near == b.near {
    // They're on the same edge.
    adjacent_ones_are_in_one_part(network, a.turns, b.turns, edge_at(network, part.pairs, a.near))
  } else {
    (early, late) = if a.near < b.near { (a, b) } else { (b, a) }
    prove is_led_to(part.contacts, late.near)
    if part.contacts.find_where(each => each.far == late.near) is some(at) {
      link = part.contacts[at]
      adjacent_ones_are_in_one_part(
        network,
        link.turns,
        late.turns,
        edge_at(network, part.pairs, late.near),
      )
      contacts_are_in_one_part(board, part, early, link)
    }
  }
}

spec fn Part.meetings(self) -> List<Meeting> {
  opaque

  claim result.size == @contacts.size
    and every at, contact in @contacts { result[at] == contact.turns }
  claim every turns: Meeting { result.has(turns) == @has(turns) }

  @contacts.map(contact => contact.turns)
}

proof fn is_closed_when_whole(board: Board, part: Part) {
  require is_whole(board, part)

  claim is_closed(board.network, part.meetings())
}

// The contacts are the meetings of the part that any of them is in.
proof fn has_all_its_meetings(board: Board, part: Part, contact: Contact) {
  require is_whole(board, part), part.contacts.has(contact)

  spec all = part_of(board.network, contact.turns)

  claim part.meetings().all_distinct(each => each)
  claim every each in all { part.meetings().has(each) }
  claim every each in part.meetings() { all.has(each) }

  is_closed_when_whole(board, part)

  prove every other in part.contacts { all.has(other.turns) } by {
    contacts_are_in_one_part(board, part, other, contact)
  }
}

proof fn are_as_many(xs: [Meeting], ys: [Meeting]) {
  require xs.all_distinct(each => each), ys.all_distinct(each => each)
  require (every each in xs { ys.has(each) }), every each in ys { xs.has(each) }

  claim xs.size == ys.size

  pigeonhole(xs, each => each, ys)
  pigeonhole(ys, each => each, xs)
}

// Whether a pair has its first route in the lower slot.
spec fn is_lower(slots: [List<Int>], a: Piece, b: Piece) -> Bool {
  slots.get(a.route) is some(one)
    and slots.get(b.route) is some(other)
    and one.get(a.index) is some(first)
    and other.get(b.index) is some(second)
    and first < second
}

spec fn has_changed_sides(ours: [List<Int>], slots: [List<Int>], pair: Pair) -> Bool {
  is_lower(ours, pair.a.piece, pair.b.piece) != is_lower(slots, pair.a.piece, pair.b.piece)
}

// Changing sides on an edge that two turns have in common makes or undoes their crossing.
proof fn each_change_counts(
  network: Network,
  ours: [List<Int>],
  slots: [List<Int>],
  end: Pair,
  beyond: Pair,
) {
  require are_slots_for(network, ours), are_slots_for(network, slots), is_pair_of(network, end, end)
  require network.has(beyond.a.piece),
    network.has(beyond.b.piece),
    beyond.a.piece.route != beyond.b.piece.route
  require network.node_of(beyond.a) == network.node_of(end.a),
    network.node_of(beyond.b) == network.node_of(end.a)
  require network.edge_of(beyond.a.piece) != network.edge_of(end.a.piece)
  require network.edge_of(beyond.b.piece) != network.edge_of(end.a.piece)

  spec (a, b) = ((end.a, beyond.a), (end.b, beyond.b))

  claim (rules.alternate(network, ours, a, b) != rules.alternate(network, slots, a, b))
    == (has_changed_sides(ours, slots, end)
      != (share_an_edge(network, beyond.a, beyond.b) and has_changed_sides(ours, slots, beyond)))
}

// Whether these slots make this choice.
spec fn is_choice_of(board: Board, pairs: [Pair], slots: [List<Int>], choice: [Bool]) -> Bool {
  choice.size == pairs.size
    and every at, pair in pairs { choice[at] == has_changed_sides(board.slots, slots, pair) }
}

proof fn crosses_as_chosen(
  board: Board,
  part: Part,
  contact: Contact,
  slots: [List<Int>],
  choice: [Bool],
) {
  spec network = board.network

  require are_pairs(network, part.pairs, part.position_of), is_contact(board, part.pairs, contact)
  require are_slots_for(network, slots), is_choice_of(board, part.pairs, slots, choice)

  claim turns_cross(network, slots, contact.turns.0, contact.turns.1)
    == crosses_after(contact, choice)

  is_on_its_edges(board, part.pairs, contact)
  (end, beyond) = sides_of(network, contact.turns, part.pairs[contact.near])
  share_an_end(network, contact.turns, end, beyond)
  cross_by_their_tips(network, board.slots, contact.turns, end, beyond)
  cross_by_their_tips(network, slots, contact.turns, end, beyond)
  each_change_counts(network, board.slots, slots, end, beyond)
  prove if share_an_edge(network, beyond.a, beyond.b) {
    have_in_common(network, contact.turns, network.edge_of(beyond.a.piece))
  }

  if contact.far is some(far) {
    prove share_an_edge(network, beyond.a, beyond.b)
      and network.edge_of(beyond.a.piece) == edge_at(network, part.pairs, far)
    networks.has_one_piece_on_an_edge(network, beyond.a.piece, part.pairs[far].a.piece)
    networks.has_one_piece_on_an_edge(network, beyond.b.piece, part.pairs[far].b.piece)
  }
}

proof fn part_costs_as_chosen(
  board: Board,
  part: Part,
  contact: Contact,
  slots: [List<Int>],
  choice: [Bool],
) {
  spec network = board.network

  require is_whole(board, part), part.contacts.has(contact)
  require are_slots_for(network, slots), is_choice_of(board, part.pairs, slots, choice)

  claim crossings_in_part(network, slots, contact.turns).size == cost(part.contacts, choice)

  has_all_its_meetings(board, part, contact)
  are_as_many(
    crossings_in_part(network, slots, contact.turns),
    part.meetings().filter(each => turns_cross(network, slots, each.0, each.1)),
  )

  prove every each in part.contacts {
    turns_cross(network, slots, each.turns.0, each.turns.1) == crosses_after(each, choice)
  } by {
    crosses_as_chosen(board, part, each, slots, choice)
  }
}

// Slots that make any choice, by putting the first route outside all the others.
spec fn slots_for(board: Board, part: Part, choice: [Bool]) -> List<List<Int>> {
  opaque

  require are_pairs(board.network, part.pairs, part.position_of), choice.size == part.pairs.size

  claim result.size == board.network.routes.size
  claim every route, row in result {
    row.size == board.network.length(route)
      and every slot in row { -1 <= slot <= board.network.routes.size }
  }

  claim are_slots_for(board.network, result) and is_choice_of(board, part.pairs, result, choice)

  network = board.network
  slots = range_list(0, network.routes.size).map(route => {
    range_list(0, network.length(route))
      .map(index => chosen_slot(board, part, choice, Piece { route, index }))
  })

  prove every piece: Piece {
    if network.has(piece) {
      slots[piece.route][piece.index] == chosen_slot(board, part, choice, piece)
    }
  }

  prove every a: Piece {
    every b: Piece {
      if network.has(a) and network.has(b) and a != b and network.edge_of(a) == network.edge_of(b) {
        slots[a.route][a.index] != slots[b.route][b.index]
      }
    }
  } by {
    networks.has_one_piece_on_an_edge(network, a, b)
  }

  slots
}

spec fn chosen_slot(board: Board, part: Part, choice: [Bool], piece: Piece) -> Int {
  require are_pairs(board.network, part.pairs, part.position_of), board.network.has(piece)

  if piece.route != part.pairs[0].a.piece.route { return piece.route }
  at = part.position_of.get(board.network.edge_of(piece)) else return piece.route
  pair = part.pairs[at]
  if is_lower(board.slots, pair.a.piece, pair.b.piece) != changes(choice, at) {
    -1
  } else {
    board.network.routes.size
  }
}

proof fn links_lead_on(board: Board, part: Part, contact: Contact) {
  require are_pairs(board.network, part.pairs, part.position_of),
    is_contact(board, part.pairs, contact)

  claim is_link(board.network, contact.turns) == (contact.far is not none)

  is_on_its_edges(board, part.pairs, contact)
  networks.is_in_its_node(board.network, contact.turns.0)
}

spec fn far_ends(contacts: [Contact]) -> List<Int> {
  decreases contacts.size

  claim result.size == contacts.count(contact => contact.far is not none)
  claim every contact in contacts {
    if contact.far is some(far) { result.has(far) }
  }

  claim if result.all_distinct(far => far) {
    every j, later in contacts {
      every i in 0..j { later.far is none or contacts[i].far != later.far }
    }
  }

  last = contacts.last() else return []
  earlier = far_ends(contacts[..contacts.size - 1])
  if last.far is some(far) { earlier + [far] } else { earlier }
}

// A link leads to every edge but the first, so if there's no loop, only one does.
proof fn makes_a_tree(board: Board, part: Part, contact: Contact) {
  spec network = board.network

  require is_whole(board, part), part.contacts.has(contact), not has_loop(network, contact.turns)

  claim make_a_tree(part.contacts)

  all = part_of(network, contact.turns)
  has_all_its_meetings(board, part, contact)
  are_as_many(
    all.filter(each => is_link(network, each)),
    part.meetings().filter(each => is_link(network, each)),
  )
  prove every each in part.contacts { is_link(network, each.turns) == (each.far is not none) } by {
    links_lead_on(board, part, each)
  }

  prove part.meetings() == part.contacts.map(each => each.turns)
  prove all.count(each => is_link(network, each)) == far_ends(part.contacts).size
  edges = range_list(0, network.edges.size)
    .filter(edge => all.any(each => have_in_common(network, each, edge)))
  prove every each in part.contacts {
    every edge: Int {
      if have_in_common(network, each.turns, edge) { part.position_of.has(edge) }
    }
  }

  prove every edge in edges { part.position_of.has(edge) }
  pigeonhole_in_range(edges, edge => part.position_of.get(edge) else -1, 0, part.pairs.size)
  prove far_ends(part.contacts).size < part.pairs.size
  prove every at in 1..part.pairs.size { far_ends(part.contacts).has(at) } by {
    prove is_led_to(part.contacts, at)
  }

  pigeonhole(range_list(1, part.pairs.size), at => at, far_ends(part.contacts))
}

spec fn are_sorted_crossings(crossed: [Contact], contacts: [Contact]) -> Bool {
  is_permutation(crossed, contacts.filter(contact => contact.is_crossed))
    and every j, later in crossed {
      every i in 0..j { crossed[i].sort_key() <= later.sort_key() }
    }
}

proof fn has_its_rank(board: Board, part: Part, crossed: [Contact], rank: Int) {
  spec network = board.network

  require is_whole(board, part),
    are_sorted_crossings(crossed, part.contacts),
    0 <= rank < crossed.size

  claim part.contacts.has(crossed[rank])
    and rank_in_part(network, board.slots, crossed[rank].turns) == rank

  turns = crossed[rank].turns
  prove every each in crossed { part.contacts.has(each) and each.is_crossed }
  prove part.contacts.all_distinct(each => each.turns)
  prove crossed.all_distinct(each => each.turns)
  has_all_its_meetings(board, part, crossed[rank])
  prove every at, each in crossed { is_ahead_of(network, each.turns, turns) == (at < rank) }
  (ours, sorted) = (crossings_in_part(network, board.slots, turns), crossed.map(each => each.turns))
  prove every each in sorted { ours.has(each) }
  prove every each in part.contacts {
    if each.is_crossed { sorted.has(each.turns) }
  }

  prove every each in ours { sorted.has(each) }
  as_many_are_ahead(network, ours, sorted, turns)
  prove sorted[..rank].count(each => is_ahead_of(network, each, turns)) == rank
  prove sorted[rank..].count(each => is_ahead_of(network, each, turns)) == 0
}

proof fn as_many_are_ahead(network: Network, xs: [Meeting], ys: [Meeting], turns: Meeting) {
  require xs.all_distinct(each => each), ys.all_distinct(each => each)
  require (every each in xs { ys.has(each) }), every each in ys { xs.has(each) }

  claim xs.count(each => is_ahead_of(network, each, turns))
    == ys.count(each => is_ahead_of(network, each, turns))

  are_as_many(
    xs.filter(each => is_ahead_of(network, each, turns)),
    ys.filter(each => is_ahead_of(network, each, turns)),
  )
}

proof fn first_ones_are_needed(board: Board, part: Part, crossed: [Contact], rank: Int) {
  spec network = board.network

  require is_whole(board, part),
    are_sorted_crossings(crossed, part.contacts),
    0 <= rank < crossed.size

  spec fewest = outcome(part.contacts, part.pairs.size).fewest

  claim is_verdict_right(network, board.slots, crossed[rank].turns, rank < fewest)

  contact = crossed[rank]
  has_its_rank(board, part, crossed, rank)
  prove every slots: List<List<Int>> {
    if are_slots_for(network, slots) {
      crossings_in_part(network, slots, contact.turns).size >= fewest
    }
  } by {
    choice = part.pairs.map(pair => has_changed_sides(board.slots, slots, pair))
    part_costs_as_chosen(board, part, contact, slots, choice)
    no_choice_costs_less(part.contacts, part.pairs.size, choice)
  }

  if not has_loop(network, contact.turns) {
    makes_a_tree(board, part, contact)
    choice = cheapest_choice(part.contacts, part.pairs.size)
    best = slots_for(board, part, choice)
    part_costs_as_chosen(board, part, contact, best, choice)
    prove are_slots_for(network, best)
      and crossings_in_part(network, best, contact.turns).size == fewest
    if rank >= fewest { is_not_needed(network, board.slots, best, contact.turns) }
  }

  prove if rank < fewest { is_needed(network, board.slots, contact.turns) }
}

proof fn is_not_needed(network: Network, ours: [List<Int>], best: List<List<Int>>, turns: Meeting) {
  require are_slots_for(network, ours), are_slots_for(network, best)
  require crossings_in_part(network, best, turns).size <= rank_in_part(network, ours, turns)
  require best.size <= Size.max_items(),
    every row in best {
      row.size <= Size.max_items() and every slot in row { -1 <= slot <= network.routes.size }
    }

  claim not is_needed(network, ours, turns)
}
