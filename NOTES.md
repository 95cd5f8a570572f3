# Notes

## Open questions about the spec
None.

## Rules that must always hold
1. Each edge's order has exactly the routes with a run on it, once each. A route's slot is its position in that order, so its runs agree on it.
2. Two routes cross twice along one continuous shared stretch only if one of them forks at or between those crossings.
3. The reported crossings are the ones that I'd count from the turns and the orders: none is missing, made up or listed twice.
4. A crossing is called unavoidable only if the branching of its own two routes forces it, so no layout has fewer crossings than are called so. If the fewest that two routes could have in a shared part is n, it's the first n there, by node and then as listed, in whichever of the part's nodes they fall. Where the part has a fork and its links close a loop, it may be fewer, and never more. A crossing of two turns that share no edge is always unavoidable, even if they're of one route.
5. A network that doesn't make sense is refused with the reason, and any other network gets a layout.
6. A branch that adds no edge or turn to its route's earlier runs changes no order, and no crossing's node, routes or verdict.
7. A route that's kept to a side is outermost there on each edge of its main run, looking the way that the run travels, except for the routes that rule 2 keeps outside it: it never crosses another twice to stay outermost. The rules above hold with such a choice too.

## Other rules
- The same network always gets the same layout.
- A route may end in any slot. It stops where its last edge meets the node, and crosses nothing there. A run that comes back to its start has two such ends, unless it's marked as a ring.
- A route or a branch with no edges is accepted, and appears nowhere in the layout. Its start still has to be a node.
- If both a main run and a branch are bad, the main run's problem is the one that's given, whichever routes they belong to.
- A route that crosses itself is both `first` and `second` of that crossing.
- A line that follows a kept route from its main run onto a branch is held to its side there in two cases, each about that stretch alone: it parts to the outside at the stretch's other end, or the stretch runs onto a branch at both ends and they part at neither.
- Improving stops at a limit, even if more would save a few crossings. Each of its two stages has at most 30 rounds. A thick network with branches gets at most 60 sweeps instead, of just the routes that had an avoidable crossing at first, but goes on like any other network if a sweep leaves fewer than 1,000 crossings.
- A result may gain fields, so a pattern that names every field of one may need a `..`.
