# How the code is laid out
This page is for someone who changes the package. README.md explains what a caller sees: routes, runs, branches, turns, forks, stretches, shared parts and slots.

## The modules
A layout is made in four steps. Each edge is sorted by following pairs of lines to where they part. If a route is kept to a side, the lines beside it are moved to the side where they belong. Each route that has an avoidable crossing is then lifted out and laid back in its cheapest lanes, and any double crossing is undone, until that stops helping. Last, the crossings are listed.

| Module | Its job |
|-|-|
| lineorder | Has the public calls and their claims. |
| network | Checks the input, and answers questions about it. |
| line | Merges a route's runs into pieces and turns. |
| knots | Finds the pieces whose turns have to be looked up. |
| board | Holds the orders while they're worked out. |
| compare | Makes the first orders. |
| sides | Keeps a route to a side, and lets lines go on its branches. |
| holds | Holds lines on one side of that route. |
| improve | Decides which routes to redraw, and when to stop. |
| redraw | Redraws one route, with the help of the next six. |
| outline | Unfolds the route into a tree. |
| survey | Reads a junction off the board. |
| junction | Counts what each way through one node costs. |
| course | Finds the cheapest lanes in a tree of junctions. |
| loops | Makes the places of one piece agree on its slot. |
| bounds | Says how large those costs can get. |
| untangle | Undoes double crossings. |
| crossings | Finds the crossings, and gives each its verdict. |
| stretches | Follows two routes along a stretch, which gives the verdict for simple lines. |
| parts | Gives the verdict where a route has branches. |
| rules, sense | Define a right layout and a sensible input, for the claims. |

proofs/ has the reasons for the claims. In tests/, model.tests is a slow account of the spec, and the helpers are drawings (fixed networks), generators (random ones), workloads (those for the scripts in test/), layouts and boards.

**rules.stet, sense.stet, the other spec functions and the tests' slow models may look like copies of the code. Keep them separate from it,** or one slip would change both.

## The words
### One route
| Word | Meaning |
|-|-|
| line | A route as it's drawn, with its runs merged. It's *simple* if no branch adds an edge or a turn. |
| leg | One step of one run, as the caller gave it. |
| piece | What a line has on one edge. Several legs may lie on one piece, and it's the piece that has a slot. |
| span | A piece's edge and its two nodes. |
| tip | One of a piece's two ends. It also gives a heading: away from that node, along the piece. |
| turn | A line's way through a node, between two tips. It's named by the first leg to leave by it. |
| join | A turn as one of its tips sees it, with the tip that it leads to. |
| knot | A node where a line does more than end or go through once, as when it forks or comes back. |

### Lines side by side
| Word | Meaning |
|-|-|
| slot | How many lines are on a piece's left, looking the way that its *edge* points. |
| lane | The same, looking the way that a *tip* heads. The cost search counts from the first lane that the route may take. |
| rank | How many come earlier in a list: edges in a node's clockwise list, or crossings in a part. |
| spot | Where a tip meets its node's rim. A turn is a *chord* between two spots. |
| pair | Two tips at the same end of one edge. |
| meeting | Two turns in one node, which may or may not cross. |
| contact | A meeting in a shared part, with the edges that its turns have in common. |
| link | A turn that two routes both make, which ties two edges of their part together. |
| verdict | Whether a crossing is called unavoidable. |
| trade | Swapping two lines on each edge between their two crossings, which undoes both. |

### Redrawing
| Word | Meaning |
|-|-|
| sweep | One redrawing of each route in a list. A *round* has a sweep for each tie, and a *stage* repeats rounds. |
| tie | What a route does if it can't gain: stay, keep left or keep right. |
| chase | Sweeping just the routes near those that have gained. |
| place | A position in a route's tree. A piece has one, and another for each loop that it closes. |
| limb | The junction between a place and its parent. |
| course | A lane for each place. A *pin* fixes one of them beforehand. |
| gap | Where a piece is lifted out of its edge, with the lanes that it may go back to. |
| junction | The other lines on the two edges of one of the route's turns. Those on each edge are a *bundle*. |
| bearing | What one of those lines does in the node: how its turns *lean* to the route's left or right, and where it goes on *alongside*. |
| band | Neighbors in a bundle that go through the node together. |
| source | The lane that a way through a junction comes from. Its *lead* is how much cheaper it is than all those on its left. |

### Keeping a route to a side
| Word | Meaning |
|-|-|
| outside | The side that the route is kept to. |
| skirt | To join the kept route from the outside, and leave to the outside again. |
| layer | One of three groups on an edge, from the outside in: the lines that skirt the kept route, that route, and the rest. |
| hold | The side of the kept route that one piece has to stay on. |
| exit | A pair that heads off the kept route's main run, onto a branch that carries it on. |
