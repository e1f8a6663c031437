#!/bin/sh
# Checks that effort limits the work that `solve` really does, and not only the steps that it counts.
# `stet eval --cost` counts work without a clock, so the numbers are the same on every run.
set -eu

# The most work that one step of effort may take, beyond what no effort takes. These shapes take
# from 2 to 17.
work_per_step=20

status=0
check() {
  stet eval tests/shapes.stet --cost "cover.solve($1, effort: each(0, 1_000_000, 8_000_000)).cost" |
    awk -v shape="$1" -v limit="$work_per_step" '
      $1 == "cost" && $2 == "for" {
        gsub(/[_:]/, "", $3)
        if (cases++ == 0) base = $4
        else if ($4 - base > limit * $3) {
          printf "%s: an effort of %d took %.1f units of work a step\n", shape, $3, ($4 - base) / $3
          failed = 1
        }
      }
      END {
        if (cases != 3) print shape ": the work was not measured"
        exit failed || cases != 3
      }' || status=1
}

check 'chain_with_wide_option(4000)'
check 'scattered(1000, needs: 200, width: 6, max_cost: 1)'
check 'scattered(3000, needs: 300, width: 15, max_cost: 100)'
check 'triangles(300)'
check 'equal_options(4000), Map.of_pairs([("x", 2000)])'
exit $status
