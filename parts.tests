import ./tests/boards { route_orders, shuffled_board }
import ./tests/generators { forked_network }
import ./tests/model

// Two simple routes that have to cross may do so three times in shuffled orders, which no finished
// layout has, so their crossings are given to this module too.
test "a part's first crossings are unavoidable, as many as the fewest it could have" (seed: u64) {
  roads = forked_network(seed, each(4, 9), 4)
  state = shuffled_board(roads, seed)
  orders = route_orders(state)
  listed = model.meetings(roads).sorted_by(meeting => meeting.first.node)
  var known: Verdicts = Map()
  for part in model.parts(roads) {
    verdicts = listed
      .filter(meeting => part.has(meeting) and model.crosses(roads, orders, meeting))
      .map(meeting => is_unavoidable(state, meeting.first.leg, meeting.second.leg, edit known))
    called = verdicts.count(verdict => verdict)
    expect verdicts[..called].all(verdict => verdict)

    // Each loop may hide one.
    fewest = model.fewest_in(roads, orders, part)
    expect fewest - model.loops(part) <= called <= fewest
  }
}
