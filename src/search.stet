// The bounded search for a chain of channel changes that lowers the score.
//
// A chain moves one access point to another channel, then a neighbor that it now interferes with,
// and so on. A step may make things worse, as long as the whole chain makes them better. A small
// repair is a chain that's been trimmed of the moves that it doesn't need.
import ./channels { Channel }
import ./clashes { Interference }
import ./network { Move, Network, Node }

pub const max_moves = 3
const chains_extended = 16  // of each length
const neighbors_tried = 4   // at the end of each chain

// `gain` is how much the moves lower the score.
pub data Chain { moves: List<Move> = [], gain: Int = 0 }

// Whether its gain is exact, and it moves only unpinned nodes, once each, to channels they can
// take.
pub spec fn Chain.is_sound(self, graph: Network) -> Bool {
  graph.score_after(@moves) == graph.score_after([]) - @gain
    and @moves.all_distinct(move => move.node)
    and every move in @moves {
      move.node < graph.nodes.size
        and not graph.nodes[move.node].point.is_pinned
        and graph.channels.has(move.to)
        and can_take(graph.nodes[move.node], move.to)
    }
}

pub spec fn Chain.needs_every_move(self, graph: Network) -> Bool {
  every at in 0..@moves.size {
    graph.score_after(@moves.without(at)) > graph.score_after(@moves)
  }
}

// Returns the repair that the lead gets by asking from `start`, which it needn't move.
pub fn small_repair(graph: Network, start: Size) -> Chain? {
  claim if result is some(chain) {
    chain.is_sound(graph) and chain.needs_every_move(graph) and chain.moves.size <= 3
  }

  trim(graph, try best_chain(graph, start))
}

// Drops moves for as long as the rest gain as much, unless they'd then no longer ease `clash`.
pub fn trim(graph: Network, chain: Chain, clash: Interference? = none) -> Chain {
  claim result.gain >= chain.gain and result.moves.size <= chain.moves.size
  claim if chain.is_sound(graph) { result.is_sound(graph) }
  claim if chain.is_sound(graph) and clash is none { result.needs_every_move(graph) }

  spec is_easing = clash is some(pair)
    and max(pair.first, pair.second) < graph.nodes.size
    and chain.eases(graph, clash)
  claim if is_easing { result.eases(graph, clash) }

  var kept = chain
  loop {
    invariant kept.gain >= chain.gain and kept.moves.size <= chain.moves.size
    invariant if chain.is_sound(graph) { kept.is_sound(graph) }
    invariant if is_easing { kept.eases(graph, clash) }

    shorter = List.filled_by(kept.moves.size, at => kept.without(graph, at))
    as_good = shorter.filter(rest => {
      rest.gain >= kept.gain and (rest.eases(graph, clash) or not kept.eases(graph, clash))
    })

    kept = as_good.max_by(rest => rest.gain) else return kept
  }
}

fn Chain.eases(self, graph: Network, clash: Interference?) -> Bool {
  clash is some(pair) and pair.is_eased_by(graph, @moves)
}

fn Chain.without(self, graph: Network, at: Size) -> Chain {
  require at < @moves.size
  claim result.moves == @moves.without(at)
  claim if @is_sound(graph) { result.is_sound(graph) }

  var moves = @moves
  dropped = moves.remove(at)
  proof {
    if @is_sound(graph) { network.leaving_out_is_local(graph, @moves, at) }
  }

  lost = graph.cost_at(dropped.node, moves) - graph.cost_at(dropped.node, @moves)
  Chain { moves, gain: @gain - lost }
}

// Returns the best chain found that begins at `start`, and of equals the shortest.
pub fn best_chain(graph: Network, start: Size) -> Chain? {
  claim if result is some(chain) { graph.score_after(chain.moves) < graph.score_after([]) }
  claim if result is some(chain) { chain.is_sound(graph) }
  claim if result is some(chain) { 1 <= chain.moves.size <= 3 }

  var best = Chain {}, chains = extensions(graph, Chain {}, start)
  for length in 1..=max_moves {
    invariant every chain in chains { chain.is_sound(graph) and chain.moves.size <= length }

    chains.sort_by(chain => -chain.gain)
    chains.truncate(chains_extended)
    if chains.first() is some(top) and top.gain > best.gain { best = top }
    if length < max_moves { chains = longer_chains(graph, chains) }
  }

  if best.gain > 0 { best } else { none }
}

// Returns the change of just this node's channel that lowers the score most.
pub fn best_move(graph: Network, node: Size) -> Chain? {
  claim if result is some(chain) { chain.is_sound(graph) }

  chains = extensions(graph, Chain {}, node)
  best = try chains.max_by(chain => chain.gain)
  if best.gain > 0 { best } else { none }
}

fn longer_chains(graph: Network, chains: [Chain]) -> List<Chain> {
  proved require every chain in chains { chain.is_sound(graph) }
  claim every found in result {
    found.is_sound(graph) and any chain in chains { found.moves.size == chain.moves.size + 1 }
  }

  var longer = List<Chain>()
  for chain in chains {
    for node in disturbed_neighbors(graph, chain) { longer.append(extensions(graph, chain, node)) }
  }

  longer
}

// Returns `chain` with one more move, for each channel that `node` can take.
fn extensions(graph: Network, chain: Chain, node: Size) -> List<Chain> {
  proved require chain.is_sound(graph)
  claim every found in result {
    found.is_sound(graph) and found.moves.size == chain.moves.size + 1
  }

  if not chain.may_move(graph, node) { return [] }

  var longer = List<Chain>()
  neighbors = graph.neighbors_after(node, chain.moves)
  cost_before = network.cost_among(neighbors, graph.nodes[node].channel)
  for to in graph.channels {
    if not can_take(graph.nodes[node], to) { continue }
    moves = chain.moves + [Move { node, to }]
    proof network.a_move_is_local(graph, chain.moves, Move { node, to })
    proof network.neighbors_give_cost(graph, chain.moves, Move { node, to }, neighbors)
    longer.push(Chain { moves, gain: chain.gain + cost_before - network.cost_among(neighbors, to) })
  }

  longer
}

fn Chain.may_move(self, graph: Network, node: Size) -> Bool {
  not graph.nodes[node].point.is_pinned and @moves.all(move => move.node != node)
}

// A repair changes only the channel, since a narrower or quieter radio would serve its room worse.
pub fn can_take(node: Node, to: Channel) -> Bool {
  radio = node.point.radio
  to.band == radio.band
    and to.width == radio.width
    and to.number != radio.channel
    and radio.power <= to.max_power
}

// Returns the movable neighbors that interfere most with the last access point moved.
fn disturbed_neighbors(graph: Network, chain: Chain) -> List<Size> {
  last = chain.moves.last() else panic("only a chain that has begun is extended")
  var costs = Map<Size, Int>()
  for link in graph.links_at[last.node] {
    (neighbor, cost) = (link.other_end(last.node), graph.cost(link, chain.moves))
    if cost > 0 and chain.may_move(graph, neighbor) { costs.get_or_insert(neighbor, 0) += cost }
  }

  worst = costs.entry_list().sorted_by(entry => -entry.value)
  worst.first_items(neighbors_tried).map(entry => entry.key)
}
