# lineorder
Decides the side-by-side order of routes that share edges in a drawn network, such as the lines of a transit map or the wires of a harness. You give it the routes and the clockwise order of the edges around each node. It returns a slot for each line on each edge and the crossings in each node, and says which of those can't be avoided.

## Using it
Add it to your project with `stet add PATH/TO/THIS/FOLDER local/lineorder`. Nodes, edges and routes are named by their positions in your lists.

```stet
import local/lineorder { Edge, Network, Route, order_lines }

// (0) -0-.           .-3- (4)
//         (2) -2- (3)
// (1) -1-'           '-4- (5)
fn main() {
  ends = [(0, 2), (1, 2), (2, 3), (3, 4), (3, 5)]
  network = Network(
    edges: ends.map(((from, to)) => Edge { from, to }),
    clockwise: [[0], [1], [0, 2, 1], [2, 3, 4], [3], [4]],
    routes: [Route { start: 0, edges: [0, 2, 4] }, Route { start: 1, edges: [1, 2, 3] }],
  )

  layout = order_lines(network)
  Console.print("{layout.orders[2]}")  // [0, 1]: heading east, route 0 is on the left.
  for crossing in layout.crossings[3] {
    // 0 crosses 1, unavoidable: true
    (a, b) = (crossing.first.route, crossing.second.route)
    Console.print("{a} crosses {b}, unavoidable: {crossing.is_unavoidable}")
  }
}
```

A route may travel an edge either way, come back to a node, or be a ring (`is_ring: true`), but it can't use an edge twice. Two nodes may have several edges between them, and the network needn't be planar. `Network(…)` fails with a `Problem` that says what's wrong with the input and where. `order_lines` can't fail or panic, and always finishes.

| Result | What it holds |
|-|-|
| `layout.orders[edge]` | The routes on that edge from left to right, looking from its `from` to its `to` |
| `layout.slots[route][step]` | The route's position in the order of its edge `edges[step]` |
| `layout.crossings[node]` | Each crossing in that node. `first` and `second` give the two routes, and the step by which each leaves the node |
| `network.stops[route]` | The nodes that the route visits, which helps in drawing it |

Lines cross only inside nodes. demo/main.stet is a whole program, which works out the clockwise orders from coordinates and prints a map as SVG.

## How it chooses
It sorts each edge by following pairs of lines to where they part (compare.stet). Then it lifts out each route that has an avoidable crossing and lays it back in its cheapest lanes (improve.stet), and undoes any double crossing (untangle.stet). It repeats that while it helps, up to a fixed number of rounds that few networks reach.

If every crossing is unavoidable, no layout has fewer. Otherwise there may be a better one, since finding the best is NP-hard. Of 2,000 test corridors, whose routes often end midway, 50 end with a crossing that isn't called unavoidable, and 15 of those have one more than the best layout.

The time grows a little faster than the square of the number of lines in a node. Where many of them are rings, it grows with the cube: 200 rings among 200 wires on one loop take 1 s, and 800 among 800 take 48 s. bench/main.stet measured these:

| Network | Edges | Routes | Most abreast | Time |
|-|-:|-:|-:|-:|
| A town | 1,740 | 300 | 8 | 3 ms |
| A region, with two million crossings | 79,600 | 10,000 | 23 | 8 s |
| A harness | 200 | 200 | 117 | 0.5 s |
| A thick harness | 200 | 1,000 | 522 | 33 s |

## What's proved
These hold for any input, as long as memory doesn't run out:
- `Network(…)` and `order_lines` always finish, and never panic. No limit on their time is proved.
- `Network(…)` refuses a network exactly if it makes no sense, as sense.stet defines that. The `Problem` that it gives is true of the input, at the place that it names.

These hold of every layout:
- Each edge's order has exactly the routes that use it, once each, and each route's slot is its place in that order.
- Two routes never cross twice along one continuous shared stretch.
- The reported crossings are exactly those in a recount from the slots, once each.
- A crossing is called unavoidable exactly if those two routes cross on that stretch in every possible choice of orders.
- No choice of orders has fewer crossings than are called unavoidable. So if they all are, no layout has fewer.

rules.stet defines a crossing and a stretch for those claims. It shares a few short lookups in network.stet with the code, such as the node that a leg starts at, so the tests also check all five rules against a model that doesn't use them. The proofs take the claims of Stet's standard library as given.

Your own code can rely on the first point by `claim never panics` and `claim terminates`, or by `must terminate`. `must only panic explicitly` works too. A program that says `must not panic` is rejected for now: for that line, Stet doesn't accept a package's `proved require` that calls a function with a guard in it, and the ones here call those lookups.

## What's only tested
- That crossings are few. The proofs would allow any number of avoidable ones. Tests on small networks check that in the end no one route could be laid differently to lower their number, and that no more than those 15 corridors miss the fewest possible, which a slow search finds.
- That the work grows in step with a network's length, for as many lines abreast. test/growth.sh counts it on two kinds of long network.
- The wording of each `Problem`.
