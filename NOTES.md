# Notes

## Open questions about the spec
- **Must a route end on the outside of its bundle?** The spec doesn't say so, and here it needn't. A route stops where its last edge meets the node, in whichever slot it has, and crosses nothing at that node.
- **What does "the routes' branching forces it" cover?** Here it's the branching of the two routes that cross. Three or more routes can also force a crossing among them without forcing it on any one pair. Such a crossing is reported, but isn't called unavoidable.
- **Is a quick answer worth a few more crossings?** The spec sets no limit on time. Here each of the two stages of improving stops after 30 rounds. Of 4,000 long corridors with a repeating pattern, that leaves two with noticeably more crossings, by up to 7%. With no limit, those two take 13 s for 5,000 routes in place of under 1 s, and four times as long for twice the length.
- **Must a caller that takes a `Leg` or a `Layout` apart, field by field, compile unchanged?** Here it doesn't: `Leg` has gained `branch` and `Layout` has gained `branch_slots`, so a pattern that lists every field needs a `..`. Reading, building and comparing them work as before, and `Route`, `Problem` and `Network(…)` are as they were. Avoiding even that would take a second set of result types.

## Rules that must always hold
1. Each edge's order has exactly the routes with a run on it, once each. A route's slot is its place in that order, so its runs agree on it.
2. Two routes cross twice along one continuous shared stretch only if one of them forks at or between those crossings.
3. The reported crossings are the ones that I'd count from the turns and the orders: none is missing, made up or listed twice.
4. If the fewest crossings that two routes could have in a shared part is n, the first n there are called unavoidable, by node and then as listed. Where the part has a fork and its linking turns close a loop, it may be fewer, and never more.
5. A network that doesn't make sense is refused with the reason, and any other network gets a layout.
6. No layout has fewer crossings than are called unavoidable.
7. A branch that adds no edge or turn to its route's earlier runs changes no order, and no crossing's node, routes or verdict.

## Other rules
- A route or a branch with no edges is accepted, and appears nowhere in the layout. Its start still has to be a node.
- If both a main run and a branch are bad, the main run's problem is the one that's given, whichever routes they belong to.
- The same network always gets the same layout.
- An edge with both ends at one node is refused, since neither a clockwise list nor a route could say which end it meant.
- A run that comes back to its start has two ends there, unless it's marked as a ring.
- Two turns that cross without sharing an edge have an unavoidable crossing. They may be of one route, which is then both `first` and `second`.
- An unavoidable crossing may be put in any node of its shared part.
