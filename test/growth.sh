#!/bin/sh
# Fails if planning takes more work than it should as graphs grow. It uses the count of work from
# `stet eval`, which is the same on every run, and not the time.
set -eu

status=0

# With four times the nodes, the call may take at most LIMIT times the work. That goes for each
# choice, if ARGUMENTS has an `each`.
# Usage: expect_growth LIMIT FUNCTION ARGUMENTS NODES
expect_growth() {
  stet eval test/growth.stet -v --cost "$2($3, each($4, 4 * $4))" | awk -v limit="$1" -v call="$2($3)" '
    /PANIC|TOO LONG|fails/ { print; has_failed = 1 }
    /units of work/ { split($0, parts, ": "); choice[++count] = parts[1]; work[count] = parts[2] + 0 }
    END {
      if (has_failed || count == 0 || count % 2) { print call ": no result"; exit 1 }
      for (at = 2; at <= count; at += 2) {
        if (work[at] <= limit * work[at - 1]) continue
        if (!has_failed++) print call
        printf "%s: %.1f times the work, and the limit is %s\n", choice[at], work[at] / work[at - 1], limit
      }
      exit has_failed > 0
    }' || status=1
}

# Linear work grows 4 times, quadratic work 16 times, and cubic work 64 times.
nearly_linear=7
quadratic=20

for shape in chain fan_out fan_in fork_join residual training grid layered tangle; do
  for costs in random longest earliest latest; do
    expect_growth $nearly_linear shaped ":$shape, :$costs, :few, none" 2000
    expect_growth $nearly_linear shaped ":$shape, :$costs, :few, 8" 2000
    expect_growth $nearly_linear barred ":$shape, :$costs" 2000
    expect_growth $quadratic shaped ":$shape, :$costs, :distinct, none" 500
  done
done

limits=':unlimited, :size(4), :size(16), :size(100), :values(2), :values(8), :values(17)'
limits="$limits, :values(1_000_000), :barriers(1), :barriers(25)"
for workload in softmax training_step clipped_step long_skips broom residual_broom; do
  expect_growth $nearly_linear everyday ":$workload, each(Costs.all), each($limits)" 4000
done

for refusal in detour clash; do expect_growth $quadratic retried ":$refusal" 150; done
expect_growth $quadratic broom 8 200

exit $status
