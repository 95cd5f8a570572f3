// Compares finished layouts with the best that there are.

import lineorder { Network, order_lines }
import ./drawings { squeeze }
import ./generators {
  corridor, cut_short, forked_corridor, forked_network, hard_corridor, random_network,
  repeating_corridor,
}
import ./layouts { choice, kept_layout }
import ./model

// How many crossings a network's layout has, and how many of them are called unavoidable.
fn counts(network: Network) -> (Int, Int) {
  crossings = order_lines(network).crossings.flat_map(here => here)
  (crossings.size, crossings.count(each => each.is_unavoidable))
}

test "the fewest crossings can be more than the unavoidable ones" {
  expect model.fewest_crossings(squeeze()) == 2
  expect counts(squeeze()) == (2, 1)
}

// So if every crossing is unavoidable, no layout has fewer.
test "no layout has fewer crossings than are called unavoidable" (seed: u64) {
  network = if each(false, true) { hard_corridor(seed, 4) } else { random_network(seed, 6, 4) }
  (found, unavoidable) = counts(network)
  expect unavoidable <= model.fewest_crossings(network) <= found
}

test "nor has any layout of a forked network" (seed: u64) {
  network = if each(false, true) { forked_corridor(seed, 6) } else { forked_network(seed, 8, 3) }
  (found, unavoidable) = counts(network)
  expect unavoidable <= model.fewest_crossings(network) <= found
}

// In these, each route that moves makes room for the next one along.
test "an improvement that spreads along a corridor is followed to its end" {
  (found, unavoidable) = counts(repeating_corridor(each(855, 1106, 2463), 100))
  expect found == unavoidable
}

// The search is local, so it may miss the best. The limit is what it does today, so that a change
// which makes layouts worse is noticed.
test "few layouts have more crossings than they need, and none has two more" {
  var missed = 0
  for seed in 0..2_000 {
    network = corridor(u64(seed), 12, 4)
    (found, unavoidable) = counts(network)
    if found == unavoidable { continue }
    extra = found - model.fewest_crossings(network)
    expect extra <= 1
    missed += extra
  }

  expect missed <= 15
}

// Returns how many of 2,000 networks miss the fewest crossings, and the most that one misses by.
fn misses(draw: fn(u64) -> Network) -> (Int, Int) {
  var missed = 0, worst = 0
  for seed in 0..2_000 {
    network = draw(u64(seed))
    (found, unavoidable) = counts(network)
    if found == unavoidable { continue }
    extra = found - model.fewest_crossings(network)
    missed += Int(extra > 0)
    worst = max(worst, extra)
  }

  (missed, worst)
}

test "few forked corridors have more crossings than they need" {
  set_time_limit(120s)
  (missed, worst) = misses(seed => forked_corridor(seed, 12))
  expect missed <= 6 and worst <= 2
}

test "nor have small networks, whose branches may rejoin and close loops" {
  most_nodes = each(6, 8)
  expect misses(seed => forked_network(seed, most_nodes, 3)) == (0, 0)
}

// The same for 1,000 networks, among the layouts that keep one of the routes to a side.
fn misses_keeping(draw: fn(u64) -> Network) -> (Int, Int) {
  var missed = 0, worst = 0
  for at in 0..1_000 {
    network = draw(u64(at))
    crossings = kept_layout(network, u64(at)).crossings.flat_map(here => here)
    if crossings.all(each => each.is_unavoidable) { continue }
    (number, side) = choice(network, u64(at))
    extra = crossings.size - model.fewest_keeping(network, number, side)
    expect extra >= 0
    missed += Int(extra > 0)
    worst = max(worst, extra)
  }

  (missed, worst)
}

test "few corridors have more crossings than they need around a kept route" {
  set_time_limit(120s)
  (missed, worst) = misses_keeping(seed => corridor(seed, 12, 4))
  expect missed <= 4 and worst <= 1
}

test "nor have those whose routes fork" {
  set_time_limit(120s)
  (missed, worst) = misses_keeping(seed => forked_corridor(seed, 12))
  expect missed <= 3 and worst <= 1
}

test "nor have those whose main runs turn back early" {
  set_time_limit(120s)
  (missed, worst) = misses_keeping(seed => cut_short(seed, corridor(seed, 12, 4)))
  expect missed <= 13 and worst <= 1
}

test "nor have small networks with rings and loops" {
  set_time_limit(120s)
  (missed, worst) = misses_keeping(seed => forked_network(seed, 8, 3))
  expect missed <= 1 and worst <= 2
}
