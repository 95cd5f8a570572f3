import ./network { Network }
import ./tests/boards { count_crossings, shuffled_board }
import ./tests/generators { drawn }

// Tries every lane for each of a route's pieces from `step` on.
fn fewest_crossings(edit state: Board, number: Int, step: Int) -> Int {
  if step == state.network.length(number) { return count_crossings(state) }
  tip = Piece { route: number, index: step }.start()
  var fewest = Int.max_value()
  for lane in 0..=state.neighbors(tip).size {
    state.move(tip, lane)
    fewest = min(fewest, fewest_crossings(edit state, number, step + 1))
  }

  fewest
}

// Whether a route's turns close a loop, other than as a ring with no branches.
fn has_loop(roads: Network, route: Int) -> Bool {
  if roads.lines[route].is_simple { return false }
  var groups = List.filled_by(roads.length(route), index => index)
  for turn in roads.lines[route].turns {
    (a, b) = (groups[roads.arriving(turn).piece.index], groups[roads.leaving(turn).piece.index])
    if a == b { return true }
    groups = groups.map(group => if group == a { b } else { group })
  }

  false
}

test "a redrawn route has as few crossings as in any choice of lanes" (seed: u64, tie: Tie) {
  roads = drawn(each(:plain, :forked), seed, 4, 4)
  var state = shuffled_board(roads, seed)
  for number in 0..roads.routes.size {
    if roads.length(number) < 2 { continue }  // It passes through no node, so it's never redrawn.
    before = count_crossings(state)
    var trial = copy state
    fewest = fewest_crossings(edit trial, number, 0)
    has_gained = redraw(edit state, Holds.empty(), number, tie)
    after = count_crossings(state)
    expect has_gained == (after < before)

    // Where branches close loops, only some choices are tried.
    expect if has_loop(roads, number) { after <= before } else { after == fewest }
  }
}
