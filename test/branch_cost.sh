#!/bin/sh
# Checks that thick cables with branches take at most twice the work of their runs as separate
# routes. `stet eval --cost` counts the work, so the machine and its load don't matter.
set -eu

# Prints the work that laying out a network takes.
work() {
  report=$(stet eval tests/workloads.tests --for 10m --cost "lineorder.order_lines($1).slots.size > 0" 2>&1)
  if ! echo "$report" | grep -q '=> true'; then
    echo "$report" >&2
    return 1
  fi

  echo "$report" | sed -n 's/.*: \([0-9]*\) units of work.*/\1/p' | grep .
}

for seed in 0 1 2 3 4 5 6 7; do
  forked=$(work "thick_cable($seed, 120, 40)")
  separate=$(work "thick_cable_of_runs($seed, 120, 40)")
  echo "thick_cable($seed, 120, 40): $forked units of work, and $separate as separate routes"
  [ "$forked" -le $((2 * separate)) ]
done
