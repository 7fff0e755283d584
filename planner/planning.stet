// The steps that make a plan. This is the only way into the folder, whose other functions are all
// `internal`. If one with a `proved require` were `pub`, every program that imports the package
// would have to prove it again, for its own kinds, before it could be released.

import ../fusion { Edge, InvalidInput, Node, Plan, is_within, total_size }
import ./input
import ./merging
import ./ranking { Ranking }
import ./reasons
import ./staging
import ./value_limit { ValueLimit }
import ./values

// Its other claims are on `fuse`.
pub inline fn make_plan<Kind: Key>(
  nodes: [Node<Kind>],
  edges: [Edge],
  max_size: Int,
  can_share: pure fn(Kind, Kind) -> Bool,
  results: [Int],
  max_values: Int?,
  barriers: [Int],
) -> Plan fails InvalidInput {
  claim if succeeds {
    every stage in result.stages { stage.size == total_size(stage.nodes, nodes) }
  }

  input.check_ranges(nodes, edges, max_size)
  run_order = input.run_order(nodes.size, edges)
  proof input.ordered_graph_is_acyclic(edges, run_order)
  input.check_values(nodes.size, results, max_values)
  input.check_barriers(edges.size, barriers)
  ranking = Ranking.new(edges, barriers)
  var limit = ValueLimit.new(nodes.size, edges, results, max_values)
  var (partition, graph) =
    merging.merge_all(nodes, ranking, run_order, max_size, can_share, edit limit)

  group_order = staging.order_groups(partition, edges, graph)
  stage_of = staging.number_stages(partition, group_order)
  var stages = staging.make_stages(partition, group_order, run_order)
  prove every at, stage in stages { stage.size == total_size(stage.nodes, nodes) } by {
    members = partition.groups[group_order[at]].members
    permutation_sum(stage.nodes, members, member => nodes.get(member)?.size else 0)
  }

  staging.connect(edit stages, edges, stage_of)
  values.list_reads(edit stages, edges, proof_only(stage_of))
  values.list_writes(edit stages, edges, results, stage_of)
  prove every at, stage in stages {
    stage.nodes.size <= 1 or is_within(stage.reads.size + stage.writes.size, max_values)
  } by {
    values.lists_give_count(stage, at, stage_of, edges, results)
    values.has_same_count(at, stage_of, group_order[at], partition.group_of, edges, results)
    value_limit.covers_group(limit, partition, group_order[at])
  }

  unfused = reasons.list_unfused(
    nodes,
    edges,
    partition,
    edit graph,
    stage_of,
    max_size,
    can_share,
    limit,
    ranking,
  )
  saving = staging.saving(edges, stage_of)
  plan = Plan { stages, stage_of, unfused, saving }
  proof values.can_run_on_lists(plan, edges, results)
  plan
}
