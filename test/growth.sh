#!/bin/sh
# Fails if planning takes more work than it should as graphs grow. It uses the count of work from
# `stet eval`, which is the same on every run, and not the time.
set -eu

status=0

# With four times the nodes, the call may take at most LIMIT times the work. That goes for each
# choice, if ARGUMENTS has an `each`.
# Usage: expect_growth LIMIT FUNCTION ARGUMENTS NODES
expect_growth() {
  stet eval test/growth.stet -v --cost "$2($3, each($4, 4 * $4))" | awk -v limit="$1" -v call="$2($3)" '
    /PANIC|TOO LONG|fails/ { print; has_failed = 1 }
    /units of work/ { split($0, parts, ": "); choice[++count] = parts[1]; work[count] = parts[2] + 0 }
    END {
      if (has_failed || count == 0 || count % 2) { print call ": no result"; exit 1 }
      for (at = 2; at <= count; at += 2) {
        if (work[at] <= limit * work[at - 1]) continue
        if (!has_failed++) print call
        printf "%s: %.1f times the work, and the limit is %s\n", choice[at], work[at] / work[at - 1], limit
      }
      exit has_failed > 0
    }' || status=1
}

# Linear work grows 4 times, quadratic work 16 times, and cubic work 64 times.
nearly_linear=7
quadratic=20

basic='chain fan_out fan_in fork_join residual nested_skips grid layered tangle'
basic_costs='each(:random, :longest, :earliest, :latest)'
for shape in $basic; do
  expect_growth $nearly_linear shaped ":$shape, $basic_costs, :few, each(:unlimited, :values(8))" 2000
  expect_growth $nearly_linear shaped ":$shape, $basic_costs, :same, :random_barriers(25)" 2000
done

everyday='softmax training_step clipped_step long_skips broom residual_broom'
everyday_costs='each(:scattered, :longest, :earliest, :latest, :shortest, :equal)'
limits=':unlimited, :size(4), :size(16), :size(100), :values(2), :values(8), :values(17)'
limits="$limits, :values(1_000_000), :spaced_barriers(1), :spaced_barriers(25)"
for shape in $everyday; do
  expect_growth $nearly_linear shaped ":$shape, $everyday_costs, :same, each($limits)" 4000
done

# From here on, each node has a kind of its own. Every two kinds in a stage have to be compared, so
# the work may be quadratic even for a shape, such as the broom, that's nearly linear above.
for shape in $basic; do
  expect_growth $quadratic shaped ":$shape, $basic_costs, :distinct, :unlimited" 500
done

# These refuse edges of a stage that goes on growing. Comparing all its kinds again at each new try
# would make them cubic.
for refusal in detour clash; do expect_growth $quadratic retried ":$refusal" 150; done
expect_growth $quadratic shaped ':broom, :latest, :distinct, :values(8)' 200

exit $status
