#!/bin/sh
# Proves a separate program's claims that rest on the package's. That proves the package again, for
# the program's kinds and under stricter rules, so it can fail when the package's own proof passes.
# Run it from the top of the project.
set -eu

package=$PWD
project=$(mktemp -d)
trap 'rm -rf "$project"' EXIT
cd "$project"

stet new . tool empty
stet add "$package" local/fusion
rm -f src/main.tests
cat > src/main.stet <<'END'
import local/fusion { Edge, Node, Plan }

type Device = cpu | gpu

fn plan_by_name(nodes: [Node<Text>], edges: [Edge]) -> Plan {
  claim if succeeds { result.has_each_node_once(nodes.size) }

  fusion.fuse(nodes, edges, 8, (a, b) => a == b)
}

fn plan_by_device(nodes: [Node<Device>], edges: [Edge]) -> Plan {
  claim never panics
  claim terminates
  claim succeeds == (fusion.are_in_range(nodes, edges, 8) and fusion.is_acyclic(edges))
  claim if succeeds { every edge in edges { result.runs_in_order(edge) } }

  fusion.fuse(nodes, edges, 8, (a, b) => a == b)
}

fn main() { Console.print("{plan_by_name([], []).saving + plan_by_device([], []).saving}") }
END

stet prove --thorough
