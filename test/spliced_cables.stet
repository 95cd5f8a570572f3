// Lays out large spliced cables, and checks their crossings and their time. A busy machine can
// upset a ratio of times, so that's only held to ten times the separate routes' here.

import lineorder { Network, order_lines }
import ../bench/cables { runs_as_routes, spliced_cable }

// Returns the number of crossings, and the time that they took.
fn lay_out(network: Network) -> (Int, Duration) {
  started = Clock.monotonic()
  count = order_lines(network).crossings.sum(here => here.size)
  (count, Clock.monotonic() - started)
}

fn is_good(wires: Int, spacing: Int, most_crossings: Int) -> Bool {
  cable = spliced_cable(wires, 200, spacing)
  (count, time) = lay_out(cable)
  (_, separate_time) = lay_out(runs_as_routes(cable))
  Console.print("{wires} wires, one in {spacing} spliced: {count} crossings of {most_crossings}")
  Console.print("  in {time.ms()} ms, and {separate_time.ms()} ms as separate routes")
  count <= most_crossings and time <= separate_time * 10
}

fn main() -> u8 {
  // Each may have 1% more crossings than improving it to the end would leave.
  results = [is_good(200, 3, 14_526), is_good(500, 3, 89_246), is_good(500, 20, 66_566)]
  if results.has(false) { 1 } else { 0 }
}
