// The proofs that a repair is right for the plan that it was found in, and stays so until it's
// stale.
part of repair

// A sound chain in the whole plan's graph makes a repair that's right for the plan.
proof fn copy_is_right(found: Repair, graph: Network, chain: Chain, district: Plan) {
  require graph.is_all_of(district), channels.are_distinct(district.channels)
  require chain.is_sound(graph), found.is_copy_of(graph, chain)
  claim found.is_right_for(district)

  // The graph has the plan's score, both after the moves and before them.
  network.scores_agree(graph, district, chain.moves, found.steps)
  network.scores_agree(graph, district, [], [])
  prove every at, step in found.steps {
    lists_neighborhood(found.relied_on, district, step.access_point)
  } by {
    neighbors_are_linked(found.relied_on, graph, chain.moves[at].node, district)
  }
}

proof fn copy_needs_every_step(found: Repair, graph: Network, chain: Chain, district: Plan) {
  require graph.is_all_of(district), channels.are_distinct(district.channels)
  require chain.is_sound(graph), chain.needs_every_move(graph), found.is_copy_of(graph, chain)
  claim found.needs_every_step(district)

  network.scores_agree(graph, district, chain.moves, found.steps)
  prove every at in 0..found.steps.size {
    graph.score_after(chain.moves.without(at))
      == formula.score_after(district, found.steps.without(at))
  } by {
    network.scores_agree(graph, district, chain.moves.without(at), found.steps.without(at))
  }
}

proof fn neighbors_are_linked(ids: [Text], graph: Network, node: Size, district: Plan) {
  require graph.is_all_of(district), node < graph.nodes.size, lists_linked_nodes(ids, graph, node)
  claim lists_neighborhood(ids, district, graph.nodes[node].id)
}

// No change to the plan revives a stale repair, or spoils one without making it stale.
pub proof fn stays_valid(offered: Repair, before: Plan, after: Plan) {
  require plan_rules.follows(before, after), offered.is_valid_in(before)
  claim offered.is_valid_in(after)
  claim if offered.nothing_changed_in(after) { offered.nothing_changed_in(before) }

  // Whatever the revisions say, a repair doesn't outlast any change to what it relied on.
  claim if any id in offered.relied_on { after.points.row(id) != before.points.row(id) } {
    not offered.nothing_changed_in(after)
  }

  claim if after.channels != before.channels { not offered.nothing_changed_in(after) }
  claim if offered.nothing_changed_in(after) {
    every step in offered.steps {
      every pair: Pair {
        if pair.0 == step.access_point or pair.1 == step.access_point {
          after.readings.row(pair) == before.readings.row(pair)
        }
      }
    }
  }

  if not offered.nothing_changed_in(after) { return }

  formula.gain_is_kept(before, after, offered.steps)
}

// The plan that a repair leads to has the score that the repair foresaw.
pub proof fn gains_as_foreseen(accepted: Repair, before: Plan, after: Plan) {
  require accepted.is_right_for(before), accepted.leads_from(before, after)
  claim formula.score(after) == formula.score(before) - accepted.gain

  sum_same(
    before.readings.contents().keys(),
    pair => formula.cost(after, pair, []),
    pair => formula.cost(before, pair, accepted.steps),
  )
}
