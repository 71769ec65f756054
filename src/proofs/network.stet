// The proof that a graph has the score that the formula gives its plan.
part of network

// Whether `steps` say of the plan what `moves` say of the graph.
pub spec fn Network.has_steps(self, moves: [Move], steps: [Step]) -> Bool {
  steps.size == moves.size and every at, move in moves {
    @nodes.get(move.node) is some(node)
      and steps[at].access_point == node.id
      and channels.find(
        @channels,
        node.point.radio.band,
        steps[at].to_channel,
        node.point.radio.width,
      ) == move.to
  }
}

pub proof fn scores_agree(graph: Network, district: Plan, moves: [Move], steps: [Step]) {
  require graph.is_all_of(district), graph.has_steps(moves, steps)
  claim graph.score_after(moves) == formula.score_after(district, steps)

  prove every at in 0..graph.links.size {
    graph.exact_cost(graph.links[at], moves) == formula.cost(district, graph.pairs[at], steps)
  } by {
    costs_agree(graph, district, moves, steps, at)
  }

  formula.sums_agree(
    graph.pairs,
    district.readings.contents().keys(),
    pair => formula.cost(district, pair, steps),
  )
}

proof fn costs_agree(graph: Network, district: Plan, moves: [Move], steps: [Step], at: Int) {
  require graph.is_part_of(district), graph.has_steps(moves, steps), 0 <= at < graph.links.size
  claim graph.exact_cost(graph.links[at], moves) == formula.cost(district, graph.pairs[at], steps)

  channels_agree(graph, district, moves, steps, graph.links[at].listener)
  channels_agree(graph, district, moves, steps, graph.links[at].source)  // and at the other end
}

proof fn channels_agree(graph: Network, district: Plan, moves: [Move], steps: [Step], node: Size) {
  require graph.is_part_of(district), graph.has_steps(moves, steps), node < graph.nodes.size
  claim graph.channel_of(node, moves) == formula.channel_of(district, graph.nodes[node].id, steps)
}
