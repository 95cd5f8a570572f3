# lineorder
Transit maps and wiring diagrams draw several lines side by side along the same edges. This Stet package decides their order on each edge, so that they seldom cross. You give it the routes, and the clockwise order of the edges around each node. It returns a slot for each line on each edge, lists the crossings in each node, and says which of those can't be avoided.

## Laying out a network
Add the package to your project with `stet add PATH/TO/THIS/FOLDER local/lineorder`. Nodes, edges and routes are named by their positions in your lists.

```stet
import local/lineorder { Edge, Network, Route, order_lines }

// (0) -0-.           .-3- (4)
//         (2) -2- (3)
// (1) -1-'           '-4- (5)
fn main() {
  ends = [(0, 2), (1, 2), (2, 3), (3, 4), (3, 5)]
  network = Network(
    edges: ends.map(((from, to)) => Edge { from, to }),
    clockwise: [[0], [1], [0, 2, 1], [2, 3, 4], [3], [4]],
    routes: [Route { start: 0, edges: [0, 2, 4] }, Route { start: 1, edges: [1, 2, 3] }],
  )

  layout = order_lines(network)
  Console.print("{layout.orders[2]}")  // [0, 1]: heading east, route 0 is on the left.
  for crossing in layout.crossings[3] {
    // 0 crosses 1, unavoidable: true
    (a, b) = (crossing.first.route, crossing.second.route)
    Console.print("{a} crosses {b}, unavoidable: {crossing.is_unavoidable}")
  }
}
```

A route may travel an edge either way, come back to a node, or be a ring (`is_ring: true`), but it can't use an edge twice. An edge has to join two different nodes. Two nodes may have several edges between them, and the network needn't be planar. `Network(…)` fails with a `Problem` that says what's wrong and where.

| Result | What it holds |
|-|-|
| `layout.orders[edge]` | The routes on that edge from left to right, looking from its `from` to its `to` |
| `layout.slots[route][step]` | The route's position in the order of its edge `edges[step]` |
| `layout.crossings[node]` | The crossings in that node. `first` and `second` each give a route, the step by which it leaves, and any `branch`. They're sorted by route, run and step |
| `network.stops[route]` | The nodes that the route visits |
| `layout.branch_slots[route][branch]`, `network.branch_stops[route][branch]` | The slots and stops of `network.branches[route][branch]` |

Lines cross only inside nodes. A *stretch* is an unbroken series of edges that two routes follow together, and they never cross twice on one unless either of them forks.

To see a whole program that works out the clockwise orders from coordinates and draws a map, run `stet run demo/main.stet > map.svg` in this folder.

## Branches, and keeping a route to a side
A line that forks, or a wire that's spliced, is one route with several *runs*: a main run and its branches. Runs may overlap in either direction, rejoin or never touch, and the route has one slot on each edge that any of them uses.

A map that's posted for one line can show that line outermost. `order_lines_keeping` keeps a route's main run to the `:left` or `:right`, looking the way that it travels. That may cost crossings, and it doesn't make them unavoidable.

```stet
import local/lineorder { BranchedRoute, Edge, Network, Route, order_lines, order_lines_keeping }

//                     .-2- (3)
// (0) -0- (1) -1- (2)
//                     '-3- (4)
fn main() {
  ends = [(0, 1), (1, 2), (2, 3), (2, 4)]
  network = Network.with_branches(
    edges: ends.map(((from, to)) => Edge { from, to }),
    clockwise: [[0], [0, 1], [1, 2, 3], [2], [3]],
    routes: [
      // The branch begins one edge before the fork, which joins it to the main run.
      BranchedRoute {
        main: Route { start: 0, edges: [0, 1, 3] },
        branches: [Route { start: 1, edges: [1, 2] }],
      },
      BranchedRoute { main: Route { start: 0, edges: [0, 1, 2] } },
    ],
  )

  layout = order_lines(network)
  Console.print("{layout.orders[1]}")  // [1, 0]: route 1 keeps north, and crosses neither arm.

  poster = order_lines_keeping(network, route: 0, side: :left)
  Console.print("{poster.orders[1]} {poster.crossings[2].size}")  // [0, 1] 1: now it crosses one.
}
```

`Network.with_branches(…)` can also fail with a `BadBranch`, which gives the route, the branch and its `Problem`. `order_lines_keeping` fails with an `UnknownRoute` if there's no such route.

A *turn* is a pair of edges by which a run goes through a node. It counts once, however many of the route's runs make it. Crossings are between turns, and a route forks where two of its turns share an edge. A *shared part* of two routes is a largest set of edges that both use, linked by turns that both make.

## Limits
- **There may be a layout with fewer crossings,** unless every crossing is unavoidable. Finding the best is NP-hard, so the package redraws one route at a time, for a limited number of rounds. Of each kind of small network in the tests, at most 1.3% miss the best, by one or two crossings.
- **A thick network with branches stops sooner,** once redrawing its routes saves no more than one crossing in 200. That's one with 32 or more lines abreast on average, and 1,000 or more crossings. It has cost up to about 1% more crossings.
- **"Unavoidable" is about two routes at a time.** A crossing that takes three routes to force isn't called so. Where two routes both split and rejoin, each such loop in a shared part may hide one unavoidable crossing.
- **A branch that merely starts at a node of its route isn't joined there,** since only turns join runs. Begin it an edge earlier.
- **A kept route isn't always outermost.** A line that joins it from the chosen side, and leaves to that side again, stays outside it on that stretch, unless one of them forks at or between those nodes. That's common where lines are thick: in a busy test town, a kept line was outermost on 58% of its edges. `layout.slots[route]` shows where it is.
- **A kept route's branches are ordered as usual,** with one exception. Where a branch carries the main run on without forking, a line that follows it keeps its side if it could otherwise cross twice. Very rarely, such a branch has to be kept to the side too.
- **A program that says `must not panic` can't use the package.** It may say `must terminate` or `must only panic explicitly`.

## Speed
The time grows in step with a network's length, and a little faster than the square of the number of lines in a node. Where many of those are rings, it grows with the cube.

These are medians of three runs on one machine, whose times can vary by a factor of two from day to day. To measure your own, run `stet build bench/main.stet -o tmp/bench && tmp/bench`, which takes a minute or two.

| Network | Edges | Routes | Most abreast | Time |
|-|-:|-:|-:|-:|
| A town | 1,740 | 300 | 8 | 2 ms |
| A busy town | 7,080 | 800 | 102 | 0.4 s |
| A region, with two million crossings | 79,600 | 10,000 | 23 | 6 s |
| A harness | 200 | 200 | 117 | 0.2 s |
| A thick harness | 200 | 1,000 | 522 | 9 s |
| A harness, half of whose routes are rings | 200 | 400 | 317 | 1.4 s |
| A thick harness, half of whose routes are rings | 200 | 1,600 | 1,234 | 59 s |
| A cable, with one wire in three spliced | 800 | 200 | 200 | 0.4 s |
| A thick cable, spliced likewise | 1,700 | 500 | 500 | 2.8 s |
| Parallel wires, with no crossings | 200 | 1,001 | 1,001 | 0.7 s |
| The same, with one kept across all the others | 200 | 1,001 | 1,001 | 2.1 s |

Keeping a route to a side usually adds little, and less than doubles the time except in a case like the last. Branches usually take up to twice as long as the same runs would as separate routes. They take 2 to 4 times as long where they barely overlap their routes, up to 7 times in cables of 10 to 50 wires, and up to 10 times on lines with a spur or a siding at nearly every node.

## What's proved
These hold for any input, as long as memory doesn't run out:
- `Network(…)`, `Network.with_branches(…)`, `order_lines` and `order_lines_keeping` always finish, and never panic. No limit on their time is proved.
- A network is refused exactly if it makes no sense. It makes sense if each edge joins two different nodes, each node lists just its own edges, once each, and each run starts at a node, goes from edge to edge without a gap or a repeat, and comes back if it's a ring. The reason that's given is true of the input, at the place that it names.
- Keeping a route to a side is refused exactly if there's no such route, and the failure has its number.
- A line stays outside a kept route's main run only where any other choice would break the rule below against crossing twice.

These hold of every layout, with or without a kept route:
- Each edge's order has exactly the routes with a run on it, once each, and each run's slot is its route's position in that order.
- Two routes never cross twice along one stretch, unless one of them forks at or between those crossings.
- The reported crossings are exactly those in a recount from the orders, once each, sorted, and named by the first run to make each turn.
- A crossing of two routes without branches is called unavoidable exactly if they cross on that stretch in every choice of orders.
- Where a branch adds an edge or a turn to either route, and the two must cross n times in a shared part, just the first n crossings there are called unavoidable. If the part has a loop, it's only proved that no others are.
- No choice of orders has fewer crossings than are called unavoidable.

The exact definitions are in sense.stet, rules.stet and line.stet. They share a few short lookups with the code, such as the two edges of a turn, so the tests also check those six rules and the kept side against a model that doesn't use them. The proofs take the claims of Stet's standard library as given.

Your own claims, such as `claim never panics`, can rely on these. Your program then proves the package's claims again, which takes a few minutes the first time.

## What's only tested
- Crossings are few. The proofs would allow any number of avoidable ones. The tests compare small networks with the best layouts that a slow search finds, and check that no one route could do better alone, unless its branches close a loop.
- A loop in a shared part hides at most one unavoidable crossing.
- A branch that adds no edge or turn to its route's earlier runs changes no order, and no crossing's node, routes or verdict.
- A kept route's branches are ordered as usual, and keeping a route whose main run has no edges changes nothing.
- The work grows in step with a network's length. A thick cable with branches takes at most twice the work of its runs as separate routes, and ends within 2% of the crossings that carrying on would leave.
- Each failure's message has the right wording.
- A program that relies on the claims can be proved and released.

## Changing the package
DESIGN.md explains the modules and the code's words, and NOTES.md has the rules that a change must keep. After a change, run `stet prove --thorough` and `stet test --thorough --scripts`. Then run `sh slow/release.sh`, which takes some minutes, since a proof that passes here can fail in a program that imports the package.
