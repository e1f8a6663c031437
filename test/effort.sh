#!/bin/sh
# Checks that effort limits the work that a call really does, and not only the steps that it counts.
# `stet eval --cost` counts work without a clock, so the numbers are the same on every run.
set -eu

# The most work that one step of effort may take, beyond what no effort takes. These shapes take
# from 1 to 17.
work_per_step=20

status=0

# Prints the work that the function in $call takes with these arguments.
work() {
  stet eval tests/shapes.stet --cost "$call($1).cost" |
    sed -n 's/.*: \([0-9][0-9]*\) units of work.*/\1/p' | grep .
}

expect_at_most() {
  taken=$(work "$1")
  if [ "$taken" -gt "$2" ]; then
    echo "$call($1) took $taken units of work, and may take $2"
    status=1
  fi
}

# Takes a problem, and one of the same shape that's four times as large.
check() {
  for call in cover.solve revise_every_third keep_every_third; do
    base=$(work "$1, effort: 0")
    for effort in 1000000 8000000; do
      expect_at_most "$1, effort: $effort" $((base + work_per_step * effort))
    done

    # The work that's done whatever the effort grows about as the input does.
    expect_at_most "$2, effort: 0" $((5 * base))
  done
}

check 'chain_with_wide_option(4000)' 'chain_with_wide_option(16_000)'
check 'equal_costs()' 'scattered(4000, 800, width: 6, max_cost: 1)'
check 'scattered(3000, 300, width: 15, max_cost: 100)' 'scattered(12_000, 1200, width: 15, max_cost: 100)'
check 'triangles(300)' 'triangles(1200)'
check 'joined_triangles(300)' 'joined_triangles(1200)'
check 'trades(100)' 'trades(400)'
check 'copies(100, joined_triangles(8))' 'copies(400, joined_triangles(8))'
check 'equal_options(4000), Map.of_pairs([("x", 2000)])' 'equal_options(16_000), Map.of_pairs([("x", 8000)])'
check 'equal_options(4000), Map.of_pairs([("x", 4000)])' 'equal_options(16_000), Map.of_pairs([("x", 16_000)])'
check 'equal_options(1000) + trades(100), Map.of_pairs([("x", 500)])' 'equal_options(4000) + trades(400), Map.of_pairs([("x", 2000)])'
exit $status
