// Whether the offers that stand keep a clash from getting its own. offers.stet says which stand.
import ./channels
import ./clashes { Interference }
import ./network { Move, Network }
import ./offers
import ./repair { Repair }
import ./search { Chain }
import ./state { State }

// The moves of some standing offers, under each node that the offer would move.
pub data Standing { by_node: Map<Size, List<List<Move>>> = Map() }

// An offer that moves either end holds `chain` back if it eases the clash, or the chain doesn't.
// With no chain, this says whether every chain would be held back.
pub fn Standing.holds_back(
  self,
  graph: Network,
  clash: Interference,
  chain: Chain? = none,
) -> Bool {
  only_helps_elsewhere = chain is some(it) and not clash.is_eased_by(graph, it.moves)
  [clash.first, clash.second].any(end => {
    at_end = @by_node.get(end) else return false
    at_end.any(moves => only_helps_elsewhere or clash.is_eased_by(graph, moves))
  })
}

pub fn Standing.add(edit self, moves: List<Move>) {
  for move in moves { @by_node.get_or_insert(move.node, []).push(moves) }
}

// Returns the saved offers that stand at the clash's ends. `state` may be newer than `graph`.
pub fn Standing.saved_at(state: State, graph: Network, clash: Interference) -> Standing {
  by_node = Map.of([clash.first, clash.second], end => {
    (end, offers.standing_at(state, graph.nodes[end].id).map(offered => as_moves(offered, graph)))
  })

  Standing { by_node }
}

// A repair from another revision may have steps that mean nothing in `graph`, which are left out.
pub fn as_moves(offered: Repair, graph: Network) -> List<Move> {
  offered.steps.filter_map(step => {
    node = try graph.find(step.access_point)
    from = graph.nodes[node].channel
    to = try channels.find(graph.channels, from.band, step.to_channel, from.width)
    some(Move { node, to })
  })
}
