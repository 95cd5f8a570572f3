#!/bin/sh
# Checks that a longer network with as many lines abreast takes work in step with its length.
set -eu
. test/work.sh

# Takes a generator, some seeds, a length and perhaps a route to keep to each side. At four times
# that length, work that grows with the square is 16 times as much, and 6 times leaves room for a
# logarithm.
check() {
  call=order_lines${4:+_keeping}
  choice=${4:+, $4, each(lineorder.Side.all)}
  short=$(most_work "$call($1(u64(each($2)), $3)$choice)")
  long=$(most_work "$call($1(u64(each($2)), 4 * $3)$choice)")
  echo "$call of $1, seeds $2: $short units of work, and $long at four times the length"
  [ "$long" -le $((6 * short)) ]
}

# In these, each route that moves makes room for the next one along.
check repeating_corridor "855, 1106, 2463" 50

# About one pattern in a hundred does that, in one way or another.
check repeating_corridor "0..1000" 50

# The longest route meets the others again and again, against their direction.
check visited_trunk "0, 3" 1000

# It may meet them in any order and direction.
check visited_trunk "0..40" 1000

# Short routes with branches, and long ones with a branch or a loop at nearly every node.
check forked_repeating_corridor "0..200" 50
check combs "0..20" 500

# A kept route that shares long stretches, that forks all along, or whose branch carries it on.
check visited_trunk "0..10" 1000 0
check combs "0..5" 500 0
check short_trunk "0..10" 1000 0
