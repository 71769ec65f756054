// The proofs that a graph has the score that the formula gives its plan, and that a node's cost can
// be worked out from its gathered neighbors.
part of network

// Whether `steps` say of the plan what `moves` say of the graph.
pub spec fn Network.has_steps(self, moves: [Move], steps: [Step]) -> Bool {
  steps.size == moves.size and every at, move in moves {
    @nodes.get(move.node) is some(node)
      and steps[at].access_point == node.id
      and channels.find(
        @channels,
        node.point.radio.band,
        steps[at].to_channel,
        node.point.radio.width,
      ) == move.to
  }
}

pub proof fn scores_agree(graph: Network, district: Plan, moves: [Move], steps: [Step]) {
  require graph.is_all_of(district), graph.has_steps(moves, steps)
  claim graph.score_after(moves) == formula.score_after(district, steps)

  prove every at in 0..graph.links.size {
    graph.exact_cost(graph.links[at], moves) == formula.cost(district, graph.pairs[at], steps)
  } by {
    costs_agree(graph, district, moves, steps, at)
  }

  formula.sums_agree(
    graph.pairs,
    district.readings.contents().keys(),
    pair => formula.cost(district, pair, steps),
  )
}

proof fn costs_agree(graph: Network, district: Plan, moves: [Move], steps: [Step], at: Int) {
  require graph.is_part_of(district), graph.has_steps(moves, steps), 0 <= at < graph.links.size
  claim graph.exact_cost(graph.links[at], moves) == formula.cost(district, graph.pairs[at], steps)

  channels_agree(graph, district, moves, steps, graph.links[at].listener)
  channels_agree(graph, district, moves, steps, graph.links[at].source)  // and at the other end
}

proof fn channels_agree(graph: Network, district: Plan, moves: [Move], steps: [Step], node: Size) {
  require graph.is_part_of(district), graph.has_steps(moves, steps), node < graph.nodes.size
  claim graph.channel_of(node, moves) == formula.channel_of(district, graph.nodes[node].id, steps)
}

// Whether `neighbors` has the other end of each of the node's links, as `moves` would leave it.
pub spec fn Network.are_gathered_at(
  self,
  node: Size,
  moves: [Move],
  neighbors: [Neighbor],
) -> Bool {
  links = @links_at.get(node) else return false
  neighbors.size == links.size and every at, link in links {
    neighbors[at].strength == link.strength
      and @channel_of(link.other_end(node), moves) == neighbors[at].channel
  }
}

pub spec fn exact_cost_among(neighbors: [Neighbor], channel: Channel) -> Int {
  neighbors.sum(neighbor => neighbor.strength * channels.overlap(neighbor.channel, channel))
}

// Neighbors that were gathered before a node's move give its cost both before and after it.
pub proof fn neighbors_give_cost(graph: Network, moves: [Move], move: Move, neighbors: [Neighbor]) {
  require move.node < graph.nodes.size, graph.are_gathered_at(move.node, moves, neighbors)
  require every earlier in moves { earlier.node != move.node }

  spec links = graph.links_at[move.node]
  spec from = graph.nodes[move.node].channel
  claim exact_cost_among(neighbors, from) == graph.total(links, moves)
  claim exact_cost_among(neighbors, move.to) == graph.total(links, moves + [move])

  costs_add_up(graph, move.node, moves, neighbors, from)
  costs_add_up(graph, move.node, moves + [move], neighbors, move.to)
}

proof fn costs_add_up(
  graph: Network,
  node: Size,
  moves: [Move],
  neighbors: [Neighbor],
  own: Channel,
) {
  require node < graph.nodes.size, graph.are_gathered_at(node, moves, neighbors)
  require graph.channel_of(node, moves) == own
  claim exact_cost_among(neighbors, own) == graph.total(graph.links_at[node], moves)
}
