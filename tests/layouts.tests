// Helpers for the tests that lay out a network and read the result.

import lineorder { Layout, Network, Side, order_lines, order_lines_keeping }
import random

// Each crossing's node, routes and verdict.
pub fn summary(layout: Layout) -> List<(Int, Int, Int, Bool)> {
  var found = List<(Int, Int, Int, Bool)>()
  for node, here in layout.crossings {
    for each in here {
      found.push((node, each.first.route, each.second.route, each.is_unavoidable))
    }
  }

  found
}

// How many crossings there are, and how many of them are called unavoidable.
pub fn counts(layout: Layout) -> (Int, Int) {
  crossings = layout.crossings.flat_map(here => here)
  (crossings.size, crossings.count(each => each.is_unavoidable))
}

// One of a network's routes and a side.
pub fn choice(network: Network, seed: u64) -> (Int, Side) {
  var rng = random.new(seed ^ 1)
  (rng.below(network.routes.size), if rng.chance(0.5) { Side.left } else { Side.right })
}

pub fn kept_layout(network: Network, seed: u64) -> Layout {
  (number, side) = choice(network, seed)
  order_lines_keeping(network, number, side)
}

// Has a test try a network both with no choice and with one.
pub fn either_layout(network: Network, seed: u64) -> Layout {
  if each(false, true) { kept_layout(network, seed) } else { order_lines(network) }
}
