// Why counting votes finds the fewest crossings that a part's contacts can have. A choice says for
// each edge whether the two routes change sides on it. This is only for proofs.

part of parts

spec data Outcome { votes: List<Int>, fewest: Int }

spec fn are_in_range(contacts: [Contact], edge_count: Int) -> Bool {
  every contact in contacts {
    0 <= contact.near < edge_count
      and if contact.far is some(far) { contact.near < far < edge_count }
  }
}

spec fn sign_of(votes: Int) -> Int {
  if votes > 0 { 1 } else if votes < 0 { -1 } else { 0 }
}

// What `fewest_crossings` has, once it has been through these contacts.
spec fn outcome(contacts: [Contact], edge_count: Int) -> Outcome {
  require edge_count >= 0, are_in_range(contacts, edge_count)
  decreases contacts.size

  claim result.votes.size == edge_count and 0 <= result.fewest <= contacts.size
  claim every votes in result.votes { -contacts.size <= votes <= contacts.size }

  if contacts.size == 0 {
    return Outcome { votes: range_list(0, edge_count).map(_edge => 0), fewest: 0 }
  }

  cast(outcome(contacts[1..], edge_count), contacts[0])
}

spec fn cast(so_far: Outcome, contact: Contact) -> Outcome {
  require are_in_range([contact], so_far.votes.size)

  if contact.far is some(far) {
    unit = sign_of(so_far.votes[far])
    left = so_far.votes.with_item_at(far, so_far.votes[far] - unit)
    return add_vote(
      Outcome { ..so_far, votes: left },
      contact.near,
      if contact.is_crossed { -unit } else { unit },
    )
  }

  add_vote(so_far, contact.near, if contact.is_crossed { -1 } else { 1 })
}

spec fn add_vote(so_far: Outcome, edge: Int, vote: Int) -> Outcome {
  require 0 <= edge < so_far.votes.size

  Outcome {
    votes: so_far.votes.with_item_at(edge, so_far.votes[edge] + vote),
    fewest: so_far.fewest + Int(vote != 0 and vote == -sign_of(so_far.votes[edge])),
  }
}

spec fn changes(choice: [Bool], edge: Int?) -> Bool {
  edge is some(at) and 0 <= at < choice.size and choice[at]
}

// Whether a contact's turns cross once this choice is made.
spec fn crosses_after(contact: Contact, choice: [Bool]) -> Bool {
  contact.is_crossed != (changes(choice, contact.near) != changes(choice, contact.far))
}

spec fn cost(contacts: [Contact], choice: [Bool]) -> Int {
  contacts.count(contact => crosses_after(contact, choice))
}

// How many of an edge's votes are against what's chosen for it.
spec fn against(votes: Int, is_changed: Bool) -> Int {
  max(if is_changed { votes } else { -votes }, 0)
}

// The same for the first few edges.
spec fn outvoted(votes: [Int], choice: [Bool], edges: Int) -> Int {
  require edges <= votes.size
  decreases edges

  claim result >= 0

  if edges <= 0 {
    0
  } else {
    outvoted(votes, choice, edges - 1) + against(votes[edges - 1], changes(choice, edges - 1))
  }
}

proof fn one_edge_changes(votes: [Int], choice: [Bool], edge: Int, now: Int, edges: Int) {
  require 0 <= edge < votes.size, edges <= votes.size
  decreases edges

  spec is_changed = changes(choice, edge)

  claim outvoted(votes.with_item_at(edge, now), choice, edges) - outvoted(votes, choice, edges)
    == if edge < edges { against(now, is_changed) - against(votes[edge], is_changed) } else { 0 }

  if edges > 0 { one_edge_changes(votes, choice, edge, now, edges - 1) }
}

// The crossings that an outcome says a choice has at least.
spec fn owed(so_far: Outcome, choice: [Bool]) -> Int {
  so_far.fewest + outvoted(so_far.votes, choice, so_far.votes.size)
}

// Whether a choice does the best that it can beyond a link: as the votes there say, or if there are
// none, so as not to cross at the link.
spec fn is_best_beyond(so_far: Outcome, contact: Contact, choice: [Bool]) -> Bool {
  require are_in_range([contact], so_far.votes.size)

  far = contact.far else return true
  if so_far.votes[far] == 0 {
    not crosses_after(contact, choice)
  } else {
    changes(choice, far) == (so_far.votes[far] < 0)
  }
}

proof fn contact_pays_for_its_vote(so_far: Outcome, contact: Contact, choice: [Bool]) {
  require are_in_range([contact], so_far.votes.size)

  spec more = owed(cast(so_far, contact), choice) - owed(so_far, choice)

  claim more <= Int(crosses_after(contact, choice))
  claim if is_best_beyond(so_far, contact, choice) { more == Int(crosses_after(contact, choice)) }

  (votes, near) = (so_far.votes, contact.near)
  if contact.far is some(far) {
    unit = sign_of(votes[far])
    one_edge_changes(votes, choice, far, votes[far] - unit, votes.size)
    left = votes.with_item_at(far, votes[far] - unit)
    one_edge_changes(
      left,
      choice,
      near,
      left[near] + if contact.is_crossed { -unit } else { unit },
      votes.size,
    )
  }
}

proof fn nothing_is_outvoted(votes: [Int], choice: [Bool], edges: Int) {
  require edges <= votes.size,
    every edge, each in votes { against(each, changes(choice, edge)) == 0 }
  decreases edges

  claim outvoted(votes, choice, edges) == 0

  if edges > 0 { nothing_is_outvoted(votes, choice, edges - 1) }
}

proof fn costs_add_up(contacts: [Contact], choice: [Bool]) {
  require contacts.size > 0

  claim cost(contacts, choice)
    == Int(crosses_after(contacts[0], choice)) + cost(contacts[1..], choice)
}

proof fn no_choice_costs_less(contacts: [Contact], edge_count: Int, choice: [Bool]) {
  require edge_count >= 0, are_in_range(contacts, edge_count)
  decreases contacts.size

  claim cost(contacts, choice) >= owed(outcome(contacts, edge_count), choice)

  if contacts.size > 0 {
    no_choice_costs_less(contacts[1..], edge_count, choice)
    contact_pays_for_its_vote(outcome(contacts[1..], edge_count), contacts[0], choice)
  }
}

// Whether the contacts are in order, and no two links lead to the same edge.
spec fn make_a_tree(contacts: [Contact]) -> Bool {
  every j, later in contacts {
    every i in 0..j {
      contacts[i].near <= later.near and (later.far is none or contacts[i].far != later.far)
    }
  }
}

spec fn is_led_to(contacts: [Contact], edge: Int) -> Bool {
  any contact in contacts { contact.far == edge }
}

// Starts from any choice, and makes the best one for each edge that a link leads to.
spec fn best_choice(contacts: [Contact], start: [Bool]) -> List<Bool> {
  require are_in_range(contacts, start.size), make_a_tree(contacts)
  decreases contacts.size

  spec whole = outcome(contacts, start.size)

  claim result.size == start.size and cost(contacts, result) == owed(whole, result)
  claim every edge in 0..start.size {
    if is_led_to(contacts, edge) {
      against(whole.votes[edge], result[edge]) == 0
    } else {
      result[edge] == start[edge]
    }
  }

  if contacts.size == 0 {
    proof nothing_is_outvoted(outcome(contacts, start.size).votes, start, start.size)
    return copy start
  }

  (contact, rest) = (contacts[0], contacts[1..])
  so_far = outcome(rest, start.size)
  next = if contact.far is some(far) {
    start.with_item_at(
      far,
      if so_far.votes[far] == 0 {
        contact.is_crossed != start[contact.near]
      } else {
        so_far.votes[far] < 0
      },
    )
  } else {
    copy start
  }

  choice = best_choice(rest, next)
  prove not is_led_to(rest, contact.near)
    and if contact.far is some(far) { not is_led_to(rest, far) }
  prove every edge in 0..start.size {
    is_led_to(contacts, edge) == (contact.far == edge or is_led_to(rest, edge))
  }

  prove is_best_beyond(so_far, contact, choice)
  proof contact_pays_for_its_vote(so_far, contact, choice)
  proof costs_add_up(contacts, choice)
  choice
}

// Where the links make a tree, some choice has just that many crossings.
spec fn cheapest_choice(contacts: [Contact], edge_count: Int) -> List<Bool> {
  opaque

  require edge_count >= 0, are_in_range(contacts, edge_count), make_a_tree(contacts)

  claim result.size == edge_count and cost(contacts, result) == outcome(contacts, edge_count).fewest

  votes = outcome(contacts, edge_count).votes
  choice = best_choice(contacts, votes.map(each => each < 0))
  proof nothing_is_outvoted(votes, choice, edge_count)
  choice
}
