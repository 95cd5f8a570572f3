# Counts the work of laying out networks, for the scripts that read this file. `stet eval --cost`
# does the counting, so the answer doesn't depend on the machine or its load.

# Takes a call of the package's, whose arguments may use tests/workloads.tests and `each`. Prints
# the most work that any of those layouts takes.
most_work() {
  line="lineorder.$1.slots.size > 0"
  status=0
  report=$(stet eval tests/workloads.tests --for 10m --cost "$line" 2>&1) || status=$?
  work=$(echo "$report" | sed -n 's/.*: \([0-9]*\) units of work.*/\1/p' | sort -n | tail -n 1)
  if [ $status -ne 0 ] || [ -z "$work" ] || echo "$report" | grep '=>' | grep -qv '=> true'; then
    echo "$report" >&2
    return 1
  fi

  echo "$work"
}
