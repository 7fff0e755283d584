#!/bin/sh
# Releases and runs a separate program that imports the package. Its kinds and tests aren't ones that
# the package is proved for, and its release mustn't have to prove any of the package's claims.
set -eu

. test/support/importing_project.sh
enter_importing_project

cat > src/main.stet <<'END'
import local/fusion { Edge, Node }

const edges: List<Edge> = [Edge { from: 0, to: 1, cost: 1 }, Edge { from: 1, to: 2, cost: 2 }]

fn main() {
  names: List<Text> = ["a", "a", "b"]
  named = names.map(kind => Node { kind, size: 1 })
  Console.print("{fusion.fuse(named, edges, 8, (a, b) => a == b).stage_of}")

  scales = [0.0, 0.5, 1.0]
  scaled = List.filled_by(scales.size, kind => Node<Int> { kind, size: 1 })
  Console.print("{fusion.fuse(scaled, edges, 8, (a, b) => scales[a] - scales[b] < 0.7).stage_of}")

  limited = fusion.fuse(named, edges, 8, (_, _) => true, results: [0, 1], max_values: 2)
  Console.print("{limited.stages.map(stage => stage.writes)}")

  barred = fusion.fuse(named, edges, 8, (_, _) => true, barriers: [1])
  Console.print("{barred.unfused[0].reason}")
}
END

stet release > release.log 2>&1 || { cat release.log; exit 1; }
if grep '^Proved' release.log; then exit 1; fi
test "$(out/main)" = "[0, 0, 1]
[0, 1, 1]
[[0, 1], [2]]
edge 1 is a barrier"
