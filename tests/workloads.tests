// Networks that only test/growth.sh and test/branch_cost.sh use. Those scripts count the work of
// expressions that they evaluate in this file, so they can also use what it imports.

import lineorder { Network }
import random
import ../bench/cables { runs_as_routes }
import ./drawings { forked, route }
import ./generators { Trunk, cut_short, repeating_corridor, thick_cable, visited_trunk, with_spurs }

// Short routes with branches.
fn forked_repeating_corridor(seed: u64, repeats: Int) -> Network {
  with_spurs(seed, repeating_corridor(seed, repeats))
}

// A few routes run the length of a trunk. At each node most of them also take the same spur, or
// the same siding that rejoins at the next node, so each two have one large shared part.
fn combs(seed: u64, length: Int) -> Network {
  var rng = random.new(seed), trunk = Trunk.new(edit rng, length)
  var routes = List.filled(3, forked(route(0, List.filled_by(length, edge => edge))))
  for node in 1..length - 1 {
    branch = if rng.chance(0.7) {
      route(node - 1, [node - 1, trunk.add_spur(edit rng, node)])
    } else {
      route(node - 1, [node - 1, trunk.add_edge(edit rng, node, node + 1), node + 1])
    }

    for edit each in routes {
      if rng.chance(0.8) { each.branches.push(branch) }
    }
  }

  Network.with_branches(trunk.edges, trunk.clockwise, routes)
}

// Long routes whose main runs turn back early.
fn short_trunk(seed: u64, length: Int) -> Network { cut_short(seed, visited_trunk(seed, length)) }

// A thick cable in which each branch is a route of its own.
fn thick_cable_of_runs(seed: u64, wires: Int, length: Int) -> Network {
  runs_as_routes(thick_cable(seed, wires, length))
}
