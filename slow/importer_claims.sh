#!/bin/sh
# Proves a separate program's claims that rest on the package's. That proves the package again, for
# the program's kinds and under stricter rules, so it can fail when the package's own proof passes.
# Run it from the top of the project.
set -eu

. test/support/importing_project.sh
enter_importing_project

cat > src/main.stet <<'END'
import local/fusion { Edge, Node, Plan }

type Device = cpu | gpu

fn are_same(a: Text, b: Text) -> Bool { a == b }

fn plan_by_name(nodes: [Node<Text>], edges: [Edge]) -> Plan {
  claim if succeeds { result.has_each_node_once(nodes.size) }

  // The plain terms hold of a call that gives no results and no value limit.
  claim if fails fault { fusion.is_first_fault(fault, nodes, edges, 8) }
  claim if succeeds { fusion.is_greedy(result.stage_of, nodes, edges, 8, are_same) }
  claim if succeeds {
    every left in result.unfused { left.is_explained(result.stage_of, nodes, edges, 8, are_same) }
  }

  fusion.fuse(nodes, edges, 8, are_same)
}

fn plan_by_device(nodes: [Node<Device>], edges: [Edge]) -> Plan {
  claim never panics
  claim terminates
  claim succeeds == (fusion.are_in_range(nodes, edges, 8) and fusion.is_acyclic(edges))
  claim if succeeds { every edge in edges { result.runs_in_order(edge) } }

  fusion.fuse(nodes, edges, 8, (a, b) => a == b)
}

fn plan_with_limit(nodes: [Node<Device>], edges: [Edge], results: [Int]) -> Plan {
  claim never panics
  claim if succeeds {
    every stage in result.stages {
      stage.nodes.size <= 1 or stage.reads.size + stage.writes.size <= 4
    }
  }

  claim if succeeds { result.keeps_results(edges, results) }

  fusion.fuse(nodes, edges, 8, (a, b) => a == b, results, max_values: 4)
}

// The terms on values hold of a call that gives no barriers.
fn plan_with_values(nodes: [Node<Text>], edges: [Edge], results: [Int]) -> Plan {
  claim if fails fault { fusion.is_first_fault_with_values(fault, nodes, edges, 8, results, 4) }
  claim if succeeds {
    fusion.is_greedy_with_values(result.stage_of, nodes, edges, 8, are_same, results, 4)
  }

  claim if succeeds {
    every left in result.unfused {
      left.is_explained_with_values(result.stage_of, nodes, edges, 8, are_same, results, 4)
    }
  }

  fusion.fuse(nodes, edges, 8, are_same, results, max_values: 4)
}

fn plan_with_barriers(nodes: [Node<Text>], edges: [Edge], barriers: [Int]) -> Plan {
  claim never panics
  claim if succeeds { every barrier in barriers { not result.is_fused(edges[barrier]) } }

  fusion.fuse(nodes, edges, 8, are_same, barriers: barriers)
}

// These terms hold of every call.
fn plan_with_all(nodes: [Node<Text>], edges: [Edge], results: [Int], barriers: [Int]) -> Plan {
  claim if fails fault {
    fusion.is_first_fault_with_barriers(fault, nodes, edges, 8, results, 4, barriers)
  }

  claim if succeeds {
    fusion.is_greedy_with_barriers(result.stage_of, nodes, edges, 8, are_same, results, 4, barriers)
  }

  claim if succeeds {
    every left in result.unfused {
      left.is_explained_with_barriers(result.stage_of, nodes, edges, 8, are_same, results, 4, barriers)
    }
  }

  fusion.fuse(nodes, edges, 8, are_same, results, 4, barriers)
}

fn main() {
  Console.print("{plan_by_name([], []).saving + plan_by_device([], []).saving}")
  Console.print("{plan_with_limit([], [], []).saving}")
  Console.print("{plan_with_values([], [], []).saving + plan_with_barriers([], [], []).saving}")
  Console.print("{plan_with_all([], [], [], []).saving}")
}
END

stet prove --thorough
