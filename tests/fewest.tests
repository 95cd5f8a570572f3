// Compares finished layouts with the best that there are.

import lineorder { Network, order_lines }
import ./drawings { squeeze }
import ./generators {
  corridor, cut_short, forked_corridor, forked_network, hard_corridor, random_network,
  repeating_corridor,
}
import ./layouts { choice, counts, kept_layout }
import ./model

test "the fewest crossings can be more than the unavoidable ones" {
  expect model.fewest_crossings(squeeze()) == 2
  expect counts(order_lines(squeeze())) == (2, 1)
}

// So if every crossing is unavoidable, no layout has fewer.
test "no layout has fewer crossings than are called unavoidable" (seed: u64) {
  network = if each(false, true) { hard_corridor(seed, 4) } else { random_network(seed, 6, 4) }
  (found, unavoidable) = counts(order_lines(network))
  expect unavoidable <= model.fewest_crossings(network) <= found
}

test "no layout of a forked network has fewer crossings than are called unavoidable" (seed: u64) {
  network = if each(false, true) { forked_corridor(seed, 6) } else { forked_network(seed, 8, 3) }
  (found, unavoidable) = counts(order_lines(network))
  expect unavoidable <= model.fewest_crossings(network) <= found
}

// In these, each route that moves makes room for the next one along.
test "an improvement that spreads along a corridor is followed to its end" {
  (found, unavoidable) = counts(order_lines(repeating_corridor(each(855, 1106, 2463), 100)))
  expect found == unavoidable
}

// Whether a layout has no route chosen, or keeps one to a side.
type Aim = free | kept

// Returns how many of the first few networks miss the fewest crossings that this aim allows, and
// the most that one misses by. The search is local, so it may miss. The tests' limits are what it
// does today, so that a change which makes layouts worse is noticed.
fn misses(aim: Aim, network_count: Int, draw: fn(u64) -> Network) -> (Int, Int) {
  var missed = 0, worst = 0
  for seed in 0..network_count {
    extra = extra_crossings(aim, draw(u64(seed)), u64(seed))
    expect extra >= 0
    missed += Int(extra > 0)
    worst = max(worst, extra)
  }

  (missed, worst)
}

fn extra_crossings(aim: Aim, network: Network, seed: u64) -> Int {
  layout = if aim == :kept { kept_layout(network, seed) } else { order_lines(network) }
  (found, unavoidable) = counts(layout)
  if found == unavoidable { return 0 }
  if aim == :free { return found - model.fewest_crossings(network) }
  (number, side) = choice(network, seed)
  found - model.fewest_keeping(network, number, side)
}

test "few corridors have more crossings than they need, and none has two more" {
  (missed, worst) = misses(:free, 2_000, seed => corridor(seed, 12, 4))
  expect missed <= 15 and worst <= 1
}

test "few forked corridors have more crossings than they need" {
  set_time_limit(120s)
  (missed, worst) = misses(:free, 2_000, seed => forked_corridor(seed, 12))
  expect missed <= 6 and worst <= 2
}

test "small networks, whose branches may close loops, have no more crossings than they need" {
  most_nodes = each(6, 8)
  expect misses(:free, 2_000, seed => forked_network(seed, most_nodes, 3)) == (0, 0)
}

test "few corridors have more crossings than they need around a kept route" {
  set_time_limit(120s)
  (missed, worst) = misses(:kept, 1_000, seed => corridor(seed, 12, 4))
  expect missed <= 4 and worst <= 1
}

test "few forked corridors have more crossings than they need around a kept route" {
  set_time_limit(120s)
  (missed, worst) = misses(:kept, 1_000, seed => forked_corridor(seed, 12))
  expect missed <= 3 and worst <= 1
}

test "few corridors have more crossings than they need around a main run that turns back early" {
  set_time_limit(120s)
  (missed, worst) = misses(:kept, 1_000, seed => cut_short(seed, corridor(seed, 12, 4)))
  expect missed <= 13 and worst <= 1
}

test "few small networks with loops have more crossings than they need around a kept route" {
  set_time_limit(120s)
  (missed, worst) = misses(:kept, 1_000, seed => forked_network(seed, 8, 3))
  expect missed <= 1 and worst <= 2
}
