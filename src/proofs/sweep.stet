// The proof that a draft only ever moves what it may, to channels that it may, within its limit.
part of sweep

// Whether the node's channel is a row of the table that allows its settings.
spec fn is_tuned(node: network.Node, rows: [Channel]) -> Bool {
  (radio, row) = (node.point.radio, node.channel)
  rows.has(row)
    and (row.band, row.number, row.width) == (radio.band, radio.channel, radio.width)
    and radio.power <= row.max_power
}

pub spec fn can_sweep(graph: Network, movable: [Size]) -> Bool {
  channels.are_distinct(graph.channels) and every at in movable {
    graph.nodes.get(at) is some(node)
      and not node.point.is_pinned
      and is_tuned(node, graph.channels)
  }
}

spec fn differ_only_in_channels(now: Network, was: Network) -> Bool {
  now.channels == was.channels
    and now.links == was.links
    and now.nodes.size == was.nodes.size
    and every at, node in now.nodes {
      (radio, earlier) = (node.point.radio, was.nodes[at].point.radio)
      (radio.band, radio.width, radio.power) == (earlier.band, earlier.width, earlier.power)
        and node.point.is_pinned == was.nodes[at].point.is_pinned
    }
}

// Whether `now` is `was` with just these moves made.
spec fn follows_from(now: Network, was: Network, moves: [Move]) -> Bool {
  differ_only_in_channels(now, was)
    and every move in moves {
      now.nodes.get(move.node) is some(node)
        and node.channel == move.to
        and node.point.radio.channel == move.to.number
    }
    and every at, node in now.nodes {
      identical(node, was.nodes[at]) or any move in moves { move.node == at }
    }
}

spec fn Draft.is_away(self, node: Size) -> Bool {
  @graph.nodes.get(node)?.channel != @homes.get(node)
}

spec fn Draft.count_away(self, nodes: [Size]) -> Int { nodes.count(node => @is_away(node)) }

spec fn Draft.count_added(self, moves: [Move]) -> Int {
  moves.count(move => @homes.get(move.node) != move.to) - moves.count(move => @is_away(move.node))
}

spec fn Draft.fits(self, chain: Chain) -> Bool {
  @count_away(@homes.keys()) + @count_added(chain.moves) <= @max_changes
}

spec fn Draft.allows(self, chain: Chain) -> Bool {
  chain.is_sound(@graph) and every move in chain.moves { @homes.has(move.node) }
}

// What's true of a draft after each chain that it takes.
spec fn Draft.is_consistent(self) -> Bool {
  differ_only_in_channels(@graph, @origin)
    and can_sweep(@origin, @homes.keys())
    and can_sweep(@graph, @homes.keys())
    and @first_score == @origin.score_after([])
    and @count_away(@homes.keys()) <= @max_changes
    and every at, node in @origin.nodes {
      node.channel == (@homes.get(at) else @graph.nodes[at].channel)
    }
}

spec fn Draft.sums_up_to(self, chain: Chain) -> Bool {
  chain.is_sound(@origin)
    and chain.moves.size <= @max_changes
    and every move in chain.moves { @homes.has(move.node) }
}

proof fn stays_consistent(before: Draft, after: Draft, chain: Chain) {
  require before.is_consistent(), before.allows(chain), before.fits(chain)
  require identical(after, Draft { ..before, graph: after.graph })
  require follows_from(after.graph, before.graph, chain.moves)
  claim after.is_consistent()

  counts_add_up(before, after, before.homes.keys(), chain.moves)
}

proof fn counts_add_up(before: Draft, after: Draft, nodes: [Size], moves: [Move]) {
  require nodes.all_distinct(node => node), moves.all_distinct(move => move.node)
  require every move in moves {
    nodes.has(move.node) and after.is_away(move.node) == (before.homes.get(move.node) != move.to)
  }

  require every node in nodes {
    after.is_away(node) == before.is_away(node) or any move in moves { move.node == node }
  }

  claim after.count_away(nodes) == before.count_away(nodes) + before.count_added(moves)
  decreases moves.size

  last = moves.last() else return
  at = nodes.find(last.node) else return
  counts_add_up(before, after, nodes.without(at), moves[..moves.size - 1])
}

// Moving each node straight to where the draft has it is allowed, and gives the draft's score.
proof fn moves_lead_here(draft: Draft, moves: [Move]) {
  require draft.is_consistent()
  require every move in moves {
    draft.homes.has(move.node)
      and draft.is_away(move.node)
      and draft.graph.nodes.get(move.node)?.channel == move.to
  }

  require every node in draft.homes.keys() {
    if draft.is_away(node) {
      any move in moves { move.node == node }
    }
  }

  claim every move in moves { search.can_take(draft.origin.nodes[move.node], move.to) } by {
    rows_differ(draft.origin.channels, draft.origin.nodes[move.node].channel, move.to)
  }

  claim draft.origin.score_after(moves) == draft.graph.score_after([])

  prove every link in draft.graph.links {
    draft.origin.exact_cost(link, moves) == draft.graph.exact_cost(link, [])
  }
}

proof fn rows_differ(rows: [Channel], a: Channel, b: Channel) {
  require channels.are_distinct(rows), rows.has(a), rows.has(b), a != b
  claim (a.band, a.number, a.width) != (b.band, b.number, b.width)
}
