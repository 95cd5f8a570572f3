#!/bin/sh
# Checks that thick cables with branches take at most twice the work of their runs as separate
# routes.
set -eu
. test/work.sh

for seed in 0 1 2 3 4 5 6 7; do
  forked=$(most_work "order_lines(thick_cable($seed, 120, 40))")
  separate=$(most_work "order_lines(thick_cable_of_runs($seed, 120, 40))")
  echo "thick_cable($seed, 120, 40): $forked units of work, and $separate as separate routes"
  [ "$forked" -le $((2 * separate)) ]
done
