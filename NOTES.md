# Notes

## Open questions about the spec
None.

## Rules that must always hold
1. Each edge's order has exactly the routes with a run on it, once each. A route's slot is its place in that order, so its runs agree on it.
2. Two routes cross twice along one continuous shared stretch only if one of them forks at or between those crossings.
3. The reported crossings are the ones that I'd count from the turns and the orders: none is missing, made up or listed twice.
4. If the fewest crossings that two routes could have in a shared part is n, the first n there are called unavoidable, by node and then as listed. Where the part has a fork and its linking turns close a loop, it may be fewer, and never more.
5. A network that doesn't make sense is refused with the reason, and any other network gets a layout.
6. No layout has fewer crossings than are called unavoidable.
7. A branch that adds no edge or turn to its route's earlier runs changes no order, and no crossing's node, routes or verdict.
8. A route that's kept to a side is outermost there on each edge of its main run, looking the way that the run travels, except for the routes that rule 2 keeps outside it: it never crosses another twice to stay outermost. Rules 1 to 7 hold with such a choice too.

## Other rules
- A route may end in any slot. It stops where its last edge meets the node, and crosses nothing there.
- "Unavoidable" concerns only the branching of the two routes that cross. A crossing that takes three or more routes to force, or that keeping a route to a side forces, is reported but isn't called unavoidable.
- A line that follows a kept route from its main run onto a branch is held to its side there in two cases, each about that stretch alone: it parts to the outside at the stretch's other end, or the stretch runs onto a branch at both ends and they part at neither.
- Each of the two stages of improving stops after 30 rounds, even if more would save a few crossings.
- A thick network with branches, which stops sooner, only redraws the routes that had an avoidable crossing at first, and makes at most 60 passes. If fewer than 1,000 crossings are left after a pass, it goes on like any other network.
- A result may gain fields, so a pattern that names every field of one may need a `..`.
- A route or a branch with no edges is accepted, and appears nowhere in the layout. Its start still has to be a node.
- If both a main run and a branch are bad, the main run's problem is the one that's given, whichever routes they belong to.
- The same network always gets the same layout.
- An edge with both ends at one node is refused, since neither a clockwise list nor a route could say which end it meant.
- A run that comes back to its start has two ends there, unless it's marked as a ring.
- Two turns that cross without sharing an edge have an unavoidable crossing. They may be of one route, which is then both `first` and `second`.
- An unavoidable crossing may be put in any node of its shared part.
