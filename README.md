# lineorder
Decides the side-by-side order of routes that share edges in a drawn network, such as the lines of a transit map or the wires of a harness. You give it the routes and the clockwise order of the edges around each node. It returns a slot for each line on each edge and the crossings in each node, and says which of those can't be avoided.

## Using it
Add it to your project with `stet add PATH/TO/THIS/FOLDER local/lineorder`. Nodes, edges and routes are named by their positions in your lists.

```stet
import local/lineorder { Edge, Network, Route, order_lines }

// (0) -0-.           .-3- (4)
//         (2) -2- (3)
// (1) -1-'           '-4- (5)
fn main() {
  ends = [(0, 2), (1, 2), (2, 3), (3, 4), (3, 5)]
  network = Network(
    edges: ends.map(((from, to)) => Edge { from, to }),
    clockwise: [[0], [1], [0, 2, 1], [2, 3, 4], [3], [4]],
    routes: [Route { start: 0, edges: [0, 2, 4] }, Route { start: 1, edges: [1, 2, 3] }],
  )

  layout = order_lines(network)
  Console.print("{layout.orders[2]}")  // [0, 1]: heading east, route 0 is on the left.
  for crossing in layout.crossings[3] {
    // 0 crosses 1, unavoidable: true
    (a, b) = (crossing.first.route, crossing.second.route)
    Console.print("{a} crosses {b}, unavoidable: {crossing.is_unavoidable}")
  }
}
```

A route may travel an edge either way, come back to a node, or be a ring (`is_ring: true`), but no one run of it can use an edge twice. Two nodes may have several edges between them, and the network needn't be planar. `Network(…)` fails with a `Problem` that says what's wrong with the input and where. `order_lines` can't fail or panic, and always finishes.

| Result | What it holds |
|-|-|
| `layout.orders[edge]` | The routes on that edge from left to right, looking from its `from` to its `to` |
| `layout.slots[route][step]` | The route's position in the order of its edge `edges[step]` |
| `layout.crossings[node]` | Each crossing in that node. `first` and `second` give the two routes, and the step by which each leaves the node, with its `branch` if that's not on the main run |
| `network.stops[route]` | The nodes that the route visits, which helps in drawing it |
| `layout.branch_slots[route][branch]`, `network.branch_stops[route][branch]` | The slots and stops of `network.branches[route][branch]` |

Lines cross only inside nodes. demo/main.stet is a whole program, which works out the clockwise orders from coordinates and prints a map as SVG, with a line that forks.

## Branches
A line that forks, or a wire that's spliced, is one route with several *runs*: a main run and any number of branches, each given as a `Route`. It has one slot on each edge that any of them uses.

```stet
import local/lineorder { BranchedRoute, Edge, Network, Route, order_lines }

//                     .-2- (3)
// (0) -0- (1) -1- (2)
//                     '-3- (4)
fn main() {
  ends = [(0, 1), (1, 2), (2, 3), (2, 4)]
  network = Network.with_branches(
    edges: ends.map(((from, to)) => Edge { from, to }),
    clockwise: [[0], [0, 1], [1, 2, 3], [2], [3]],
    routes: [
      // The branch begins on the trunk, one edge before the fork, which joins it there.
      BranchedRoute {
        main: Route { start: 0, edges: [0, 1, 3] },
        branches: [Route { start: 1, edges: [1, 2] }],
      },
      BranchedRoute { main: Route { start: 0, edges: [0, 1, 2] } },
    ],
  )

  layout = order_lines(network)
  Console.print("{layout.orders[1]}")  // [1, 0]: route 1 keeps north, and crosses neither arm.
  Console.print("{layout.branch_slots[0][0]} {network.branch_stops[0][0]}")  // [1, 1] [1, 2, 3]
}
```

Runs may overlap in either direction, as a timetable's services do, and may rejoin or never touch. `Network.with_branches(…)` fails as `Network(…)` does, or with a `BadBranch` that gives the route, the branch and its `Problem`.

- **Turns.** A turn is a pair of edges by which a run passes through a node, and it counts once however many of the route's runs make it. Only turns join runs, so **a branch that merely starts at a node of its route isn't joined there.** A route forks where two of its turns share an edge.
- **Crossings** are between turns. Each is named by the first run that makes it, and they're sorted by route, run and step. Two routes cross twice along a stretch only if one of them forks at or between those crossings.
- **Unavoidable.** A shared part of two routes is a largest set of edges that both use, linked by turns that both make. If the fewest crossings that the pair could have there is n, the first n are called unavoidable, by node and then as listed. So is any crossing of two turns with no edge in common.
- **The limit.** Where a part has a fork and its linking turns close a loop, as when two lines both split and rejoin, fewer than n may be called unavoidable. It's never more, and at most one fewer for each loop.

## Keeping a route to a side
The map that's posted for one line can show it on the outside of its bundle. Call `order_lines_keeping` in place of `order_lines`, with the route and `:left` or `:right`.

```stet
import local/lineorder { Edge, Network, Route, order_lines_keeping }

// (0) -0-.           .-3- (4)
//         (2) -2- (3)
// (1) -1-'           '-4- (5)
fn main() {
  ends = [(0, 2), (1, 2), (2, 3), (3, 4), (3, 5)]
  network = Network(
    edges: ends.map(((from, to)) => Edge { from, to }),
    clockwise: [[0], [1], [0, 2, 1], [2, 3, 4], [3], [4]],
    routes: [Route { start: 0, edges: [0, 2, 4] }, Route { start: 1, edges: [1, 2, 3] }],
  )

  layout = order_lines_keeping(network, route: 1, side: :left)
  Console.print("{layout.orders[2]}")  // [1, 0]: heading east, route 1 is on the left.
  Console.print("{layout.crossings[2].size}")  // 1: it crosses route 0 as soon as they meet.
}
```

The route takes the outermost slot on each edge of its main run, within the limit below, and a ring does so all the way round. The side is seen looking the way that the main run travels, whichever way an edge points. The other routes are ordered around it. That may cost crossings, and it doesn't make them unavoidable.

It fails with an `UnknownRoute`, which gives the number, if there's no such route. If the main run has no edges, you get the layout that `order_lines` gives.

- **The limit.** Two routes still never cross twice along a stretch. So **a route that joins the kept one from the chosen side, and leaves to that side again, stays outside it on that stretch,** unless one of them forks at or between those nodes. The kept route is outside all the others. This is common where lines are thick: in a busy test town, 78 of 300 lines could be outermost on the left throughout, and a kept line was outermost on 58% of its edges. `layout.slots[route]` shows where it is.
- **Branches.** Edges that only its branches use are ordered as usual. But where a branch carries the main run on without forking, a line that follows it there keeps its side, if it could otherwise cross twice on that one stretch. Very rarely, such a branch has to be kept to the side too.

## How it chooses
It sorts each edge by following pairs of lines to where they part (compare.stet). Then it lifts out each route that has an avoidable crossing and lays it back in its cheapest lanes (improve.stet), and undoes any double crossing that has no fork in it (untangle.stet). A forked route is laid back whole, though where its branches close loops only a few choices are tried (loops.stet). It repeats that while it helps, up to a fixed number of rounds that few networks reach. If a route is kept to a side, each line beside it is first moved to the side where it belongs, and from then on may not pass it (sides.stet).

A thick network with branches stops sooner, once a pass over the routes saves no more than one crossing in 200. That's one with 32 or more lines abreast on average, and 1,000 or more crossings. Those that were tried ended with up to about 1% more crossings than carrying on would have left.

If every crossing is unavoidable, no layout has fewer. Otherwise there may be a better one, since finding the best is NP-hard. Of 2,000 test corridors, whose routes often end midway, 50 end with a crossing that isn't called unavoidable, and 15 of those have one more than the best layout.

Of 2,000 such corridors in which the routes fork, 6 miss the fewest possible, one by two crossings and the rest by one. Of 4,000 networks with up to eight nodes and three forked routes, which may rejoin and close loops, none does.

With a route kept to a side, of 1,000 networks of each kind, these miss the fewest crossings that the choice allows: 4 plain corridors, 3 forked ones and 13 whose main runs turn back early, each by one crossing, and one small forked network, by two.

The time grows a little faster than the square of the number of lines in a node. Where many of them are rings, it grows with the cube: 200 rings among 200 wires on one loop take 1 s, and 800 among 800 take 48 s. bench/main.stet measured these, on a machine whose times vary by half as much again:

| Network | Edges | Routes | Most abreast | Time |
|-|-:|-:|-:|-:|
| A town | 1,740 | 300 | 8 | 3 ms |
| A busy town, whose lines favor the same streets | 7,080 | 800 | 102 | 0.8 s |
| A region, with two million crossings | 79,600 | 10,000 | 23 | 9 s |
| A harness | 200 | 200 | 117 | 0.3 s |
| A thick harness | 200 | 1,000 | 522 | 18 s |

Keeping a route to a side usually adds little to those, and has about doubled them at worst. It costs far more in a thick bundle where nothing would otherwise cross: a cable of 1,000 wires takes 0.8 s, and 14 s if the kept one has to cross all the others.

A thick cable with spliced wires usually takes less than twice as long as the same runs as separate routes. These run along 200 edges, and each spliced wire has a branch that follows it from its start and then takes a spur:

| Wires | Spliced | Crossings | Time | As separate routes |
|-:|-|-:|-:|-:|
| 200 | One in 3 | 14,396 | 1.0 s | 0.6 s |
| 500 | One in 3 | 88,920 | 6.3 s | 3.9 s |
| 500 | One in 20 | 66,429 | 3.0 s | 1.7 s |

Other branches that overlap their trunks have taken longer: 2 to 3 times as long in a busy town where a third of the lines have a second service, and 3 to 7 times in cables of 10 to 50 wires, which are improved to the end. Along 200 edges, those take about 0.3 s at most. Branches that barely overlap have taken 2 to 4 times as long, and about 10 times on lines with a spur or a siding at every node, since their joins add crossings that separate routes don't have.

## What's proved
These hold for any input, as long as memory doesn't run out:
- `Network(…)`, `Network.with_branches(…)`, `order_lines` and `order_lines_keeping` always finish, and never panic. No limit on their time is proved.
- A network is refused exactly if it makes no sense. It makes sense if each edge joins two different nodes, each node lists just its own edges, once each, and each run starts at a node, goes from edge to edge without a gap or a repeat, and comes back if it's a ring. The `Problem` or `BadBranch` that it gives is true of the input, at the place that it names.
- Keeping a route to a side is refused exactly if there's no such route, and the failure has its number.
- A kept route is as far to its side as it can be without a double crossing. A line stays outside its main run only where any other choice would break the rule below against crossing twice. So it may not be outermost.

These hold of every layout, with or without a kept route:
- Each edge's order has exactly the routes with a run on it, once each, and each run's slot is its route's place in that order.
- Two routes never cross twice along one continuous shared stretch, unless one of them forks at or between those crossings.
- The reported crossings are exactly those in a recount of the turns from the orders, once each, sorted, and named by the first run to make each turn.
- A crossing of two routes without branches is called unavoidable exactly if they cross on that stretch in every choice of orders.
- Where a branch adds an edge or a turn to either route, and the two must cross n times in a shared part, just the first n crossings there are called unavoidable. If the part has a loop, it's only proved that no others are.
- No choice of orders has fewer crossings than are called unavoidable. So if they all are, no layout has fewer.

The exact definitions are in sense.stet, rules.stet and line.stet. They share a few short lookups with the code, such as the two edges of a turn, so the tests also check those six rules and the kept side against a model that doesn't use them. The proofs take the claims of Stet's standard library as given.

Your own code can rely on these claims, as with `claim never panics`, `claim terminates`, `claim result.orders.size == network.edges.size`, or that keeping a route succeeds exactly if it exists. Your program then proves the package's claims again, which takes a few minutes the first time. It may say `must terminate` or `must only panic explicitly`, but one that says `must not panic` is rejected.

## What's only tested
- That crossings are few. The proofs would allow any number of avoidable ones. Tests on small networks check that in the end no one route could be laid differently to lower their number, unless its branches close a loop, and that no more networks than are given above miss the fewest possible, which a slow search finds.
- That a loop in a shared part hides at most one unavoidable crossing.
- That a branch that adds no edge or turn to its route's earlier runs changes no order, and no crossing's node, routes or verdict.
- That a thick cable with branches takes at most twice the work of its runs as separate routes, and ends within 2% of the crossings that carrying on would leave. test/branch_cost.sh counts the work on eight, and test/spliced_cables.stet runs the three above.
- That a kept route's branches are ordered as usual, and that keeping a route whose main run has no edges changes nothing.
- That the work grows in step with a network's length, for as many lines abreast. test/growth.sh counts it on five kinds of long network, three of them with branches, and on three with a kept route.
- That a program that relies on the claims can be proved and released. slow/release.sh tries two. It's too slow for `stet test`, which tries a small part of that, so run it after any change to the code or the proofs.
- The wording of each `Problem`, `BadBranch` and `UnknownRoute`.
