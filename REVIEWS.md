# Reviews

## 2027-01-09, of eceabb6
Two new bugs: one costs minutes, and the other a few crossings. The bug in the review below is still there, and its caller fails at the same line.

### Bug 1: a cable with some spliced wires takes minutes, where its runs as separate routes take seconds
**Input.** Call `order_lines(cable(500, 200))`. The wires leave the trunk in another order than they joined it. Every third one has a branch that follows it from its start, and then takes a spur of one edge.

```stet
// A trunk of edges 0..length. Each wire has its own edge in, and its own edge out.
fn cable(wires: Int, length: Int) -> Network {
  var edges = List.filled_by(length, at => Edge { from: at, to: at + 1 })
  var clockwise = List.filled_by(length + 1, at => [at - 1, at].filter(e => 0 <= e < length))
  for wire in 0..3 * wires {
    node = if wire < wires {
      0
    } else if wire < 2 * wires {
      length
    } else {
      1 + wire * 53 % (length - 1)
    }

    clockwise[node].insert(
      if wire < 2 * wires or wire % 2 == 0 { 1 } else { clockwise[node].size },
      edges.size,
    )
    clockwise.push([edges.size])
    edges.push(Edge { from: node, to: clockwise.size - 1 })
  }

  routes = List.filled_by(wires, wire => {
    (start, way_in, spur) = (length + 1 + wire, length + wire, length + 2 * wires + wire)
    trunk = [way_in] + List.filled_by(length, at => at)
    main = Route { start, edges: trunk + [length + wires + wire * 37 % wires] }
    branch = Route { start, edges: trunk[..1 + edges[spur].from] + [spur] }
    BranchedRoute { main, branches: if wire % 3 == 0 { [branch] } else { [] } }
  })

  Network.with_branches(edges, clockwise, routes)
}
```

**The right answer.** A layout in about 6 s. README.md says "Branches that overlap their trunks take up to twice as long as the same runs as separate routes", and the ticket accepts branches at that cost. The worst that README.md gives for any kind of branch is about 10 times.

**What it did.** It took 150 s, and the ratio tends to grow with the number of wires. The separate routes are `Network(n.edges, n.clockwise, n.routes + n.branches.flat_map(each => each))`.

| Call | With branches | As separate routes | Ratio |
|-|-:|-:|-:|
| `cable(100, 60)` | 0.47 s | 0.045 s | 10 |
| `cable(150, 60)` | 1.5 s | 0.067 s | 23 |
| `cable(200, 200)` | 6.3 s | 0.37 s | 17 |
| `cable(400, 200)` | 53 s | 1.9 s | 28 |
| `cable(500, 200)` | 150 s | 2.8 s | 53 |
| The same, with `wire % 20` for `wire % 3` | 49 s | 1.3 s | 39 |

This machine matches README.md's times: its thick harness, with 522 abreast, took 33 s. The package was as slow before the last ticket (7.6 s for `cable(200, 200)` at bfe8b7d). bench/main.stet doesn't show it, since its forked networks take 0.6 to 2.1 times as long as their runs.

### Bug 2: a line is kept inside a kept route's branch where it couldn't cross twice, which costs crossings
**Input.** Keep route 0 left. Its main run is a short service, 1, 2, 3 from node 1. Its branches are 0, 1, 2, 3, 4, 6 from node 0, and 4, 7 from node 4. Route 1 runs 0, 1, 8, 3, 4, 5 from node 0, so it leaves route 0 at node 2 and rejoins it at node 3.

```
                                         .-5- (6)
(0) -0- (1) -1- (2) -2- (3) -3- (4) -4- (5) -6- (7)
                  '--8--'                '-7- (8)
```

Every edge points east, and `clockwise` is `[[0], [0, 1], [1, 2, 8], [2, 3, 8], [3, 4], [4, 5, 6, 7], [5], [6], [7]]`.

**The right answer.** Edge 3 has [0, 1] and edge 4 has [1, 0], with one crossing, in node 4. Only branches of route 0 use edge 4, and the ticket says that such edges "are ordered as usual". README.md's exception is for a line that "could otherwise cross twice", and this would be the pair's only crossing anywhere.

**What it did.** Edge 4 has [0, 1], so route 1 crosses both arms of the fork in node 5. That's two crossings, and 20 copies of route 1 get 40 where 20 would do. If route 1 starts at node 1 and leaves out edge 0, which is on their other stretch, the program gives the right answer.

### What I tried, with nothing found
All of it went through programs that import the package.
- **Old callers' layouts.** With no choice, 15,000 drawn networks with branches got the same orders, slots and crossings as before the last ticket (bfe8b7d), and 15,000 without got the same as before branches (4df9ffc).
- **The time that the ticket wanted back.** Six busy towns of 30 by 30 to 60 by 60 nodes, up to 169 abreast, were all at least as fast as before branches.
- **Known answers.** I built 95,000 networks from a layout with no crossings, with forks, loops and rings, up to about 100 abreast. In half I kept a route that was outermost in that layout. Two got one crossing, as README.md allows, and the rest got none.
- **The same network, told differently.** I renumbered the routes, reordered and reversed the runs, flipped the edges and mirrored 2,300 networks, ten ways each. They included streets of one-way pairs, and rings with spurs. The number of crossings moved by 11 in 303 at most.
- **A kept route that a branch carries on at both ends,** in 8,500 forked corridors and towns of up to 150 lines. None needed README.md's rare case of keeping the whole branch to the side.
- **Times in towns** whose lines are rings, rings with a spur, or come back by other streets. Those with branches took up to about 4 times as long as their runs, and keeping a route never doubled the time.

## 2027-01-09, of a1cac61
One bug, which stops some importing programs from being released. I found no wrong layout.

### Bug: a program that relies on a claim of `order_lines` can't be proved or released
**Input.** Make a new tool, add this package with `stet add PATH local/lineorder`, and give it this src/main.stet:

```stet
import local/lineorder { Layout, Network, order_lines }

fn poster(network: Network) -> Layout {
  claim never panics
  claim terminates

  order_lines(network)
}

fn main() { _ = poster(Network([], [], [])) }
```

**The right answer.** `stet prove` and `stet release` pass. README.md at a1cac61 says "Your own code can rely on the first point by `claim never panics` and `claim terminates`", and the ticket says "With no route chosen, existing callers work unchanged". Both commands pass for this same program with the package as it was before the ticket (bfe8b7d).

**What it did.** `stet release` ends with `release: FAILED: the claim at deps/local.lineorder/sides.stet:213 isn't proved.` `stet prove` fails at the same place, also with `--thorough` and an empty `STET_CACHE`.

- It's the same with either claim alone, with `claim result.orders.size == network.edges.size` (which also passed before the ticket), and with `order_lines_keeping`.
- These still pass: `stet build`, the two claims on a caller of just `Network(…)`, and `must terminate` or `must only panic explicitly` in a program that needs none of the package's claims.
- `stet prove deps` passes too, so it doesn't show the bug, and neither does the gate.
- README.md's "What's proved" ends with a warning about this, which should go once it's mended.

### For the owner to decide
- **A kept route often isn't outermost,** though the ticket asks for that on each edge. On the ticket's network, let route 0 run 0, 3, 4, 5, and keep route 1 (2, 3, 4, 7) left. Edges 3 and 4 get [0, 1], so the poster has another line next to the station names. In my town of 300 lines, 81 were outermost throughout when kept left, and kept lines were outermost on 57% of their edges. It's deliberate, since the spec forbids the double crossing, and it's the open question in NOTES.md.
- **Keeping a route can take about 18 times as long,** where README.md said about twice at worst. Take a cable of identical wires along 99 edges, and one more wire that follows it for 50 and leaves to the right. Keeping that one left takes 2.3 s against 0.13 s with 400 wires, and 14 s against 0.8 s with 1,000. That's within README.md's time for a thick harness, so I don't count it as a bug.

### What I tried, with nothing found
All of it went through a program that imports the package, and was checked against a model of my own.
- 24,000 drawn networks with rings, parallel edges, forks, loops and empty runs, each with no choice and with two choices. I checked the orders, slots, recount, double crossings, verdicts, the limit on loops and the kept side. Branches that add nothing changed nothing, and nor did keeping an empty main run.
- 4,800 networks built from a layout with no crossings, up to 60 abreast. Each got none.
- 7,500 small networks with two or three routes. Where a search of all orders was small enough, it found none with fewer crossings, with no choice or on the edges off a kept main run.
- Keeping each of 900 lines to each side, in towns where a branch carries the main run on. None needed its branch kept to the side as well.
- Times on many ties (up to 1,000 identical wires or rings, and 400 identical forks), out-and-back services, routes given as shuffled turns, a splice of 3,000 arms and a trunk of 256,000 edges.
- README.md's three examples, the demo, and choosing a route that doesn't exist.
