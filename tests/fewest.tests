// Compares finished layouts with the best that there are.

import lineorder { Network, order_lines }
import ./model
import ./samples {
  corridor, forked_network, hard_corridor, random_network, repeating_corridor, squeeze,
}

// How many crossings a network's layout has, and how many of them are called unavoidable.
fn counts(network: Network) -> (Int, Int) {
  crossings = order_lines(network).crossings.flat_map(here => here)
  (crossings.size, crossings.count(each => each.is_unavoidable))
}

test "the fewest crossings can be more than the unavoidable ones" {
  expect model.fewest_crossings(squeeze()) == 2
  expect counts(squeeze()) == (2, 1)
}

// So if every crossing is unavoidable, no layout has fewer.
test "no layout has fewer crossings than are called unavoidable" (seed: u64) {
  network = if each(false, true) { hard_corridor(seed, 4) } else { random_network(seed, 6, 4) }
  (found, unavoidable) = counts(network)
  expect unavoidable <= model.fewest_crossings(network) <= found
}

test "nor has any layout of a forked network" (seed: u64) {
  network = forked_network(seed, 6, 4)
  (found, unavoidable) = counts(network)
  expect unavoidable <= model.fewest_crossings(network) <= found
}

// In these, each route that moves makes room for the next one along.
test "an improvement that spreads along a corridor is followed to its end" {
  (found, unavoidable) = counts(repeating_corridor(each(855, 1106, 2463), 100))
  expect found == unavoidable
}

// The search is local, so it may miss the best. The limit is what it does today, so that a change
// which makes layouts worse is noticed.
test "few layouts have more crossings than they need, and none has two more" {
  var missed = 0
  for seed in 0..2_000 {
    network = corridor(u64(seed), 12, 4)
    (found, unavoidable) = counts(network)
    if found == unavoidable { continue }
    extra = found - model.fewest_crossings(network)
    expect extra <= 1
    missed += extra
  }

  expect missed <= 15
}

// A forked route's loops are only partly searched, so these may miss the best too.
test "few forked layouts have more crossings than they need" {
  var missed = 0
  for seed in 0..2_000 {
    network = forked_network(u64(seed), 6, 3)
    (found, unavoidable) = counts(network)
    if found == unavoidable { continue }
    extra = found - model.fewest_crossings(network)
    expect extra <= 1
    missed += extra
  }

  expect missed <= 0
}
