// What the other proofs need to know of a network's turns. This is only for proofs.

part of network

// Whether these are the turns of the lines before this one, and its own first few.
spec fn turns_by_node_so_far(
  turns_by_node: [List<Leg>],
  lines: [Line],
  route: Int,
  done: Int,
) -> Bool {
  every node, legs in turns_by_node {
    is_ascending(legs) and every leg: Leg {
      legs.has(leg)
        == (is_turn_in_node(lines, leg, node)
          and (leg.route < route
            or (leg.route == route
              and 0 <= done <= lines[route].turns.size
              and lines[route].turns[..done].has(leg))))
    }
  }
}

internal proof fn is_in_its_node(network: Network, turn: Leg) {
  require network.is_turn(turn)

  spec (arriving, leaving) = (network.arriving(turn), network.leaving(turn))

  claim network.node_of(arriving) == network.node_of(leaving)
  claim network.edge_of(arriving.piece) != network.edge_of(leaving.piece)
  claim 0 <= network.node_of(leaving) < network.turns_by_node.size
  claim network.turns_by_node[network.node_of(leaving)].has(turn)

  line.has_two_tips(network.lines[turn.route], turn)
}

internal proof fn node_lists_its_turns(network: Network, node: Int) {
  require 0 <= node < network.turns_by_node.size

  claim is_ascending(network.turns_by_node[node])
  claim every turn in network.turns_by_node[node] {
    network.is_turn(turn) and network.node_of(network.leaving(turn)) == node
  }
}

internal proof fn has_one_piece_on_an_edge(network: Network, a: Piece, b: Piece) {
  require network.has(a), network.has(b)

  claim if a.route == b.route and network.edge_of(a) == network.edge_of(b) { a == b }
}

internal proof fn join_is_a_turn(network: Network, tip: Tip, number: Int) {
  require network.has(tip.piece), 0 <= number < network.join_count(tip)

  spec join = network.join(tip, number)

  claim network.goes_between(join.turn, tip, join.to) and join.turn.route == tip.piece.route
  claim network.node_of(join.to) == network.node_of(tip)
  claim network.edge_of(join.to.piece) != network.edge_of(tip.piece)

  line.join_is_a_turn(network.lines[tip.piece.route], tip, number)
}

// Where a turn comes among the joins of one of its tips.
internal spec fn number_of(network: Network, turn: Leg, tip: Tip, to: Tip) -> Int {
  opaque

  require network.goes_between(turn, tip, to)

  claim network.has(tip.piece) and tip.piece.route == turn.route
  claim 0 <= result < network.join_count(tip) and network.join(tip, result) == Join { turn, to }

  line.number_of(network.lines[turn.route], turn, tip, to)
}

// A route passes through at a tip exactly if it has a turn there that shares no tip with another.
internal proof fn passes_through_unless_it_forks(network: Network, turn: Leg, a: Tip, b: Tip) {
  require network.goes_between(turn, a, b)

  claim network.has(a.piece) and network.has(b.piece)
  claim passes_through(network, a) == (network.join_count(a) == 1 and network.join_count(b) == 1)
  claim if passes_through(network, a) {
    network.joined(a) == b and network.joined(b) == a and network.join(a, 0).turn == turn
  }

  prove number_of(network, turn, a, b) >= 0 and number_of(network, turn, b, a) >= 0
}

internal proof fn run_is_on_its_pieces(network: Network, route: Int, run: Int) {
  require 0 <= route < network.routes.size, 0 <= run <= network.branches[route].size

  spec runs = network.lines[route].runs
  spec given = network.run(route, run)

  claim run < runs.size and runs[run].tips.size == given.edges.size
  claim every step, tip in runs[run].tips {
    network.has(tip.piece)
      and tip.piece.route == route
      and network.edge_of(tip.piece) == given.edges[step]
  }
}

internal proof fn main_run_has_the_first_pieces(network: Network, route: Int, step: Int) {
  require 0 <= route < network.routes.size, 0 <= step < network.routes[route].edges.size

  spec piece = Piece { route, index: step }

  claim network.has(piece) and network.edge_of(piece) == network.routes[route].edges[step]
  claim network.stops[route].get(step) == network.node_of(piece.start())
  claim if step > 0 {
    network.goes_between(
      Leg { route, step },
      Piece { route, index: step - 1 }.start().opposite(),
      piece.start(),
    )
  }

  line.main_run_is_in_a_row(network.lines[route], step)
}
