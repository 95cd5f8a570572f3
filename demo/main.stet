// Lays out a small transit map, and prints it as SVG.

import lineorder { BranchedRoute, Edge, Layout, Network, Route, order_lines }
import markup

data Point { x: F64, y: F64 }

const stations: List<Point> = [
  Point { x: 60.0, y: 80.0 },
  Point { x: 60.0, y: 360.0 },
  Point { x: 200.0, y: 220.0 },
  Point { x: 360.0, y: 220.0 },
  Point { x: 520.0, y: 220.0 },
  Point { x: 680.0, y: 220.0 },
  Point { x: 820.0, y: 80.0 },
  Point { x: 820.0, y: 360.0 },
  Point { x: 360.0, y: 60.0 },
  Point { x: 520.0, y: 60.0 },
  Point { x: 520.0, y: 380.0 },
  Point { x: 250.0, y: 380.0 },
]

const tracks: List<(Int, Int)> = [
  (0, 2),
  (1, 2),
  (2, 3),
  (3, 4),
  (4, 5),
  (5, 6),
  (5, 7),
  (3, 8),
  (8, 9),
  (9, 4),
  (4, 10),
  (3, 11),
]

// The green line forks at station 3.
const routes: List<BranchedRoute> = [
  BranchedRoute { main: Route { start: 0, edges: [0, 2, 3, 4, 6] } },
  BranchedRoute { main: Route { start: 1, edges: [1, 2, 3, 4, 5] } },
  BranchedRoute { main: Route { start: 3, edges: [7, 8, 9, 3], is_ring: true } },
  BranchedRoute {
    main: Route { start: 10, edges: [10, 3, 2] },
    branches: [Route { start: 4, edges: [3, 11] }],
  },
  BranchedRoute { main: Route { start: 0, edges: [0, 2, 7, 8] } },
  BranchedRoute { main: Route { start: 9, edges: [9, 4, 5] } },
]

const colors: List<Text> = ["#d7263d", "#1b69c4", "#f2b705", "#2a9d55", "#8e44ad", "#f0782b"]
const line_spacing = 9.0
const node_radius = 30.0

// Sorts each station's edges by their angles. Since y grows downward, that's clockwise.
fn clockwise_edges(edges: [Edge]) -> List<List<Int>> {
  List.filled_by(stations.size, node => {
    List
      .filled_by(edges.size, edge => edge)
      .filter(edge => edges[edge].from == node or edges[edge].to == node)
      .sorted_by(edge => {
        far = stations[edges[edge].from + edges[edge].to - node]
        (far.y - stations[node].y).atan2(far.x - stations[node].x)
      })
  })
}

// A main run or a branch, with the nodes that it visits and its slot on each edge.
data Run { route: Route, stops: List<Int>, slots: List<Int> }

fn runs_of(network: Network, layout: Layout, route: Int) -> List<Run> {
  var runs: List<Run> = [
    Run { route: network.routes[route], stops: network.stops[route], slots: layout.slots[route] },
  ]

  for number, branch in network.branches[route] {
    runs.push(Run {
      route: branch,
      stops: network.branch_stops[route][number],
      slots: layout.branch_slots[route][number],
    })
  }

  runs
}

// Returns a point on one step of a run, at this distance from one of that edge's nodes.
fn point(network: Network, layout: Layout, run: Run, step: Int, node: Int, distance: F64) -> Text {
  edge = run.route.edges[step]
  ends = network.edges[edge]
  (dx, dy) =
    (stations[ends.to].x - stations[ends.from].x, stations[ends.to].y - stations[ends.from].y)
  length = (dx * dx + dy * dy).sqrt()
  along = if node == ends.from { distance } else { -distance }

  // Slot 0 is on the left, looking the way that the edge points.
  right = (F64(run.slots[step]) - F64(layout.orders[edge].size - 1) / 2.0) * line_spacing
  x = stations[node].x + (along * dx - right * dy) / length
  y = stations[node].y + (along * dy + right * dx) / length
  "{x.to_fixed(1)},{y.to_fixed(1)}"
}

// A run is straight along each edge, and curves through each node to its next slot.
fn path(network: Network, layout: Layout, run: Run) -> Text {
  stops = run.stops
  steps = stops.size - 1
  var commands = "M {point(network, layout, run, 0, stops[0], node_radius)}"
  for step in 0..steps {
    (node, next) = (stops[step + 1], (step + 1) % steps)
    commands.add(" L {point(network, layout, run, step, node, node_radius)}")
    if next == 0 and not run.route.is_ring { break }
    commands.add(" C {point(network, layout, run, step, node, node_radius / 3.0)}")
    commands.add(" {point(network, layout, run, next, node, node_radius / 3.0)}")
    commands.add(" {point(network, layout, run, next, node, node_radius)}")
  }

  commands
}

fn draw(network: Network, layout: Layout) -> Html {
  var shapes = List<Html>()
  for at in stations {
    shapes.push("<circle cx='{at.x}' cy='{at.y}' r='{node_radius + 4.0}' fill='#eceae4'/>\n")
  }

  for route, color in colors {
    paths = runs_of(network, layout, route).map(run => path(network, layout, run))
    shapes.push("<path d='{paths.join(" ")}' stroke='{color}'/>\n")
  }

  """
    <svg xmlns="http://www.w3.org/2000/svg" viewBox="0 0 880 440">
    <rect width="880" height="440" fill="white"/>
    <g fill="none" stroke-width="6" stroke-linecap="round">
    {shapes}</g>
    </svg>
    """
}

fn main() {
  edges = tracks.map(((from, to)) => Edge { from, to })
  network = Network.with_branches(edges, clockwise_edges(edges), routes)
  layout = order_lines(network)
  Console.print(draw(network, layout).text())
  for node, here in layout.crossings {
    for crossing in here {
      (a, b) = (crossing.first.route, crossing.second.route)
      Log.line("routes {a} and {b} cross at node {node} (unavoidable: {crossing.is_unavoidable})")
    }
  }
}
