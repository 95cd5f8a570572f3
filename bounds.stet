// How large the numbers in the search for a route's cheapest lanes can get. No input is refused for
// these. They follow from what a List and a Set can hold, and show that no cost overflows an i128.

import ./line { most_turns }

// Passing a line changes a cost by its lean, which is `most_turns` at most, and by a swing of 2.
// This is rounded up to 2^33.
internal const most_per_line = 2 * most_turns

// The search through a junction passes each incoming line once at most, and each outgoing one
// twice. That's three lists of lines, which is rounded up to four, so this is 2^83.
internal const most_per_junction: i128 = 4 * i128(Size.max_items()) * most_per_line

// A route's tree has a place for its root, and at most one for each tip of each turn. This is
// rounded up to 2^34.
internal const most_places = 4 * most_turns

// The largest cost that the search takes. It's a quarter of what an i128 holds, which leaves room
// to add or subtract two costs, and to pass some more lines.
internal const most_cost: i128 = 1 << 125

// A cost adds up one junction for each place at most.
claim most_places * most_per_junction <= most_cost
