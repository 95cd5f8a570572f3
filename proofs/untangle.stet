// What's known of the edges that two routes trade slots on.

part of untangle

// How many edges two routes share before they next cross, if that's within `limit`.
spec fn next_crossing(network: Network, slots: [List<Int>], a: Tip, b: Tip, limit: Int) -> Int? {
  require are_slots_for(network, slots)
  decreases limit

  claim (result is not none) == cross_ahead(network, slots, a, b, limit)
  claim if result is some(distance) {
    1 <= distance <= limit and run_together(network, a, b, distance)
  }

  if limit <= 0 or not are_side_by_side(network, a, b) { return none }
  next_a = network.onward(a) else return none
  next_b = network.onward(b) else return none
  if cross_at(network, slots, next_a, next_b) { return 1 }
  plus(next_crossing(network, slots, next_a, next_b, limit - 1), 1)
}

spec fn plus(distance: Int?, more: Int) -> Int? {
  if distance is some(edges) { edges + more } else { none }
}

// Whether two routes share this many edges, and both go on from there.
spec fn run_together(network: Network, a: Tip, b: Tip, distance: Int) -> Bool {
  decreases distance

  if distance <= 0 { return true }
  if not are_side_by_side(network, a, b) { return false }
  next_a = network.onward(a) else return false
  next_b = network.onward(b) else return false
  run_together(network, next_a, next_b, distance - 1)
}
