# Notes

## Open questions about the spec
- **Must a route end on the outside of its bundle?** The spec doesn't say so, and here it needn't. A route stops where its last edge meets the node, in whichever slot it has, and crosses nothing at that node.
- **What does "the routes' branching forces it" cover?** Here it's the branching of the two routes that cross. Three or more routes can also force a crossing among them without forcing it on any one pair. Such a crossing is reported, but isn't called unavoidable.
- **May a route use an edge twice, or fork?** Here it may not, since an edge's order has each route once. It may come back to a node, and it may be a ring. Give each arm of a forked line as a route of its own.
- **Is a quick answer worth a few more crossings?** The spec sets no limit on time. Here each of the two stages of improving stops after 30 rounds. Of 4,000 long corridors with a repeating pattern, that leaves two with noticeably more crossings, by up to 7%. With no limit, those two take 13 s for 5,000 routes in place of under 1 s, and four times as long for twice the length.

## Rules that must always hold
1. Each edge's order has exactly the routes that use the edge, once each, and a route's slot is its place in that order.
2. Two routes never cross twice along one continuous shared stretch.
3. The reported crossings are the ones that I'd count from the orders: none is missing, made up or listed twice.
4. A crossing is called unavoidable exactly if no choice of orders could keep those two routes from crossing on that stretch.
5. A network that doesn't make sense is refused with the reason, and any other network gets a layout.
6. No layout has fewer crossings than are called unavoidable.

## Other rules
- A route with no edges is accepted, and appears nowhere in the layout.
- The same network always gets the same layout.
- An edge with both ends at one node is refused, since neither a clockwise list nor a route could say which end it meant.
- A route that comes back to its start has two ends there, unless it's marked as a ring.
- Two routes that cross at a node without sharing an edge there have an unavoidable crossing. So does a route that crosses itself, and it's then both `first` and `second`.
- An unavoidable crossing may be put in any node of its stretch.
