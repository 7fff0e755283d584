// Plans the GPU kernels for a small neural network.

import fusion { Edge, Node }

type Kind = matmul | elementwise | host

// A kernel has at most one matrix product, and work on the host can't be in one at all.
table can_share(a: Kind, b: Kind) -> Bool {
  :host   | _       => false
  _       | :host   => false
  :matmul | :matmul => false
  _       | _       => true
}

const names: List<Text> = ["embed", "relu", "project", "calibrate", "scale", "bias", "softmax"]

// A size is a count of registers.
const nodes: List<Node<Kind>> = [
  Node { kind: :matmul, size: 6 },
  Node { kind: :elementwise, size: 1 },
  Node { kind: :matmul, size: 5 },
  Node { kind: :host, size: 0 },
  Node { kind: :elementwise, size: 2 },
  Node { kind: :elementwise, size: 2 },
  Node { kind: :elementwise, size: 9 },
]

// A cost is the megabytes that are written and read again.
const edges: List<Edge> = [
  Edge { from: 0, to: 1, cost: 64 },
  Edge { from: 1, to: 2, cost: 32 },
  Edge { from: 2, to: 3, cost: 4 },
  Edge { from: 3, to: 4, cost: 1 },
  Edge { from: 2, to: 4, cost: 80 },
  Edge { from: 4, to: 5, cost: 40 },
  Edge { from: 5, to: 6, cost: 20 },
]

fn main() {
  plan = fusion.fuse(nodes, edges, max_size: 12, can_share)
  for index, stage in plan.stages {
    steps = stage.nodes.map(node => names[node]).join(" + ")
    Console.print("stage {index}: {steps}, with inputs {stage.inputs} and outputs {stage.outputs}")
  }

  for left in plan.unfused {
    edge = edges[left.edge]
    Console.print("edge {left.edge}, {names[edge.from]} to {names[edge.to]}: {left.reason}")
  }

  Console.print("saved {plan.saving} MB")
}
