import random
import ./compare
import ./crossings
import ./tests/generators { Kind, drawn }

// The orders are sorted, since shuffled ones have few lines that go along together.
test "a junction's bands cost what its lines do" (seed: u64) {
  roads = drawn(each(Kind.all), seed, 6, 14)
  var state = Board(roads)
  compare.sort_edges(edit state)
  var rng = random.new(seed)
  turn = rng.choice(roads.lines.flat_map(line => line.turns)) else return
  tips = [roads.arriving(turn).opposite(), roads.leaving(turn)]
  gaps = tips.map(tip => gap_at(state, Holds.empty(), tip))
  junction = survey(state, gaps[0], gaps[1])
  var first_count = 0
  for from in 0..gaps[0].width {
    for to in 0..gaps[1].width {
      state.move(tips[0], from)
      state.move(tips[1], to)
      count = crossings.crossing_legs(state, roads.node_of(tips[1]))
        .count(pair => pair.0 == turn or pair.1 == turn)
      if from + to == 0 { first_count = count }
      expect junction.cost(from, to) == count - first_count
    }
  }
}
