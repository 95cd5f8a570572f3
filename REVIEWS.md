# Reviews

## 2027-01-09, of a1cac61
One bug, which stops some importing programs from being released. I found no wrong layout.

### Bug: a program that relies on a claim of `order_lines` can't be proved or released
**Input.** Make a new tool, add this package with `stet add PATH local/lineorder`, and give it this src/main.stet:

```stet
import local/lineorder { Layout, Network, order_lines }

fn poster(network: Network) -> Layout {
  claim never panics
  claim terminates

  order_lines(network)
}

fn main() { _ = poster(Network([], [], [])) }
```

**The right answer.** `stet prove` and `stet release` pass. README.md at a1cac61 says "Your own code can rely on the first point by `claim never panics` and `claim terminates`", and the ticket says "With no route chosen, existing callers work unchanged". Both commands pass for this same program with the package as it was before the ticket (bfe8b7d).

**What it did.** `stet release` ends with `release: FAILED: the claim at deps/local.lineorder/sides.stet:213 isn't proved.` `stet prove` fails at the same place, also with `--thorough` and an empty `STET_CACHE`.

- It's the same with either claim alone, with `claim result.orders.size == network.edges.size` (which also passed before the ticket), and with `order_lines_keeping`.
- These still pass: `stet build`, the two claims on a caller of just `Network(…)`, and `must terminate` or `must only panic explicitly` in a program that needs none of the package's claims.
- `stet prove deps` passes too, so it doesn't show the bug, and neither does the gate.
- README.md's "What's proved" ends with a warning about this, which should go once it's mended.

### For the owner to decide
- **A kept route often isn't outermost,** though the ticket asks for that on each edge. On the ticket's network, let route 0 run 0, 3, 4, 5, and keep route 1 (2, 3, 4, 7) left. Edges 3 and 4 get [0, 1], so the poster has another line next to the station names. In my town of 300 lines, 81 were outermost throughout when kept left, and kept lines were outermost on 57% of their edges. It's deliberate, since the spec forbids the double crossing, and it's the open question in NOTES.md.
- **Keeping a route can take about 18 times as long,** where README.md said about twice at worst. Take a cable of identical wires along 99 edges, and one more wire that follows it for 50 and leaves to the right. Keeping that one left takes 2.3 s against 0.13 s with 400 wires, and 14 s against 0.8 s with 1,000. That's within README.md's time for a thick harness, so I don't count it as a bug.

### What I tried, with nothing found
All of it went through a program that imports the package, and was checked against a model of my own.
- 24,000 drawn networks with rings, parallel edges, forks, loops and empty runs, each with no choice and with two choices. I checked the orders, slots, recount, double crossings, verdicts, the limit on loops and the kept side. Branches that add nothing changed nothing, and nor did keeping an empty main run.
- 4,800 networks built from a layout with no crossings, up to 60 abreast. Each got none.
- 7,500 small networks with two or three routes. Where a search of all orders was small enough, it found none with fewer crossings, with no choice or on the edges off a kept main run.
- Keeping each of 900 lines to each side, in towns where a branch carries the main run on. None needed its branch kept to the side as well.
- Times on many ties (up to 1,000 identical wires or rings, and 400 identical forks), out-and-back services, routes given as shuffled turns, a splice of 3,000 arms and a trunk of 256,000 edges.
- README.md's three examples, the demo, and choosing a route that doesn't exist.
