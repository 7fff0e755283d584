#!/bin/sh
# Fails if planning takes more work than it should as graphs grow. It uses the count of work from
# `stet eval`, which is the same on every run, and not the time.
set -eu

status=0

# With four times the nodes, the call may take at most LIMIT times the work.
# Usage: expect_growth LIMIT FUNCTION ARGUMENTS NODES
expect_growth() {
  stet eval test/growth.stet --cost "$2($3, each($4, 4 * $4))" | awk -v limit="$1" -v call="$2($3)" '
    /PANIC|fails/ { print; has_failed = 1 }
    /units of work/ { sub(/.*: /, ""); work[++count] = $1 }
    END {
      if (has_failed || count != 2) { print call ": no result"; exit 1 }
      printf "%s: %.1f times the work, and the limit is %s\n", call, work[2] / work[1], limit
      exit work[2] > limit * work[1]
    }' || status=1
}

# Quadratic work grows 16 times, and cubic work 64 times.
quadratic=20

for refusal in detour clash; do expect_growth $quadratic retried ":$refusal" 150; done

exit $status
