#!/bin/sh
# Fails if planning takes more work than it should as graphs grow. It uses the count of work from
# `stet eval`, which is the same on every run, and not the time.
set -eu

status=0

# With four times the nodes, the call may take at most LIMIT times the work.
# Usage: expect_growth LIMIT FUNCTION ARGUMENTS NODES
expect_growth() {
  stet eval test/growth.stet --cost "$2($3, each($4, 4 * $4))" | awk -v limit="$1" -v call="$2($3)" '
    /PANIC|fails/ { print; has_failed = 1 }
    /units of work/ { sub(/.*: /, ""); work[++count] = $1 }
    END {
      if (has_failed || count != 2) { print call ": no result"; exit 1 }
      if (work[2] > limit * work[1]) {
        printf "%s: %.1f times the work, and the limit is %s\n", call, work[2] / work[1], limit
        exit 1
      }
    }' || status=1
}

# Linear work grows 4 times, quadratic work 16 times, and cubic work 64 times.
nearly_linear=7
quadratic=20

for shape in chain fan_out fan_in fork_join residual training grid layered tangle; do
  for costs in random longest earliest latest; do
    expect_growth $nearly_linear shaped ":$shape, :$costs, :few, none" 2000
    expect_growth $nearly_linear shaped ":$shape, :$costs, :few, 8" 2000
    expect_growth $nearly_linear barred ":$shape, :$costs" 2000
    expect_growth $quadratic shaped ":$shape, :$costs, :distinct, none" 500
  done
done

for refusal in detour clash; do expect_growth $quadratic retried ":$refusal" 150; done
expect_growth $quadratic broom 8 200

exit $status
