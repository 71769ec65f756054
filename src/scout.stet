// The background task that looks for a repair of each clash, whenever the plan has changed.
//
// It works from a snapshot, so it holds up no upload. If the plan changes meanwhile, or the server
// stops, `searched_revision` stays behind the plan's, and another round follows.
import cores
import tasks
import server/rules
import ./channels
import ./clashes { Interference }
import ./network { Move, Network }
import ./offers
import ./repair { Repair, Step }
import ./search { Chain }
import ./state { State, database }

// This lets one round cover a burst of uploads.
const settling_time = 1s

const small_offers_per_change = 200

pub fn run() {
  while tasks.may_wait() {
    news = database.watch(state => state.is_search_due())
    _ = news.key.wait_until(forever, () => news.is_due())
    _ = tasks.sleep(settling_time)
    if next_round() is some(round) { round.carry_out() }
  }
}

// The moves of each standing offer that the round knows of, under each node that it would move.
// This saves searching for most clashes, but the saved offers have the last word.
data Offered { by_node: Map<Size, List<List<Move>>> = Map() }

fn Offered.add(edit self, moves: List<Move>) {
  for move in moves { @by_node.get_or_insert(move.node, []).push(moves) }
}

fn Offered.eases(self, graph: Network, clash: Interference) -> Bool {
  [clash.first, clash.second].any(end => {
    @by_node.get(end) is some(found) and found.any(moves => clash.is_eased_by(graph, moves))
  })
}

data Round {
  graph: Network,
  clashes: List<Interference>,
  offered: Offered,
  stale_batches: List<List<Text>>,
}

// Returns none if there's nothing new, or the server is stopping.
fn next_round() -> Frozen<Round>? {
  saved = database.state()
  if not saved.is_search_due() { return none }
  cores.compute(() => Frozen.of(Round.of(saved)))
}

fn Round.of(saved: State) -> Round {
  graph = Network.of(saved.plan)
  var offered = Offered {}, stale_small = List<Text>(), stale_large = List<Text>()
  for (id, offer) in offers.saved_as(saved, :open) + offers.saved_as(saved, :dismissed) {
    is_small = offer.repair.coverage is none
    if offer.repair.is_current(saved.plan) {
      if is_small { offered.add(as_moves(offer.repair, graph)) }
    } else if offer.status is :open {
      if is_small { stale_small.push(id) } else { stale_large.push(id) }
    }
  }

  // A batch of buildings' offers could be more than one change may write.
  stale_batches = stale_small.chunks(small_offers_per_change).map(ids => copy ids)
    + stale_large.chunks(1).map(ids => copy ids)

  clashing = clashes.interfering_pairs(graph).filter(pair => pair.is_clash)
  Round { graph, clashes: clashing, offered, stale_batches }
}

// A repair from another revision may have steps that mean nothing in `graph`, which are left out.
fn as_moves(offered: Repair, graph: Network) -> List<Move> {
  offered.steps.filter_map(step => {
    node = try graph.find(step.access_point)
    from = graph.nodes[node].channel
    to = try channels.find(graph.channels, from.band, step.to_channel, from.width)
    some(Move { node, to })
  })
}

fn Round.carry_out(self) {
  for ids in @stale_batches {
    database.change(rules.no_caller(), (state, tx) => offers.mark_stale(edit state, ids, tx.now))
  }

  var offered = copy @offered, best_from = Map<Size, Chain?>()
  for clash in @clashes {
    if offered.eases(@graph, clash) { continue }
    ends = [clash.first, clash.second]
    for end in ends {
      if best_from.has(end) { continue }
      some(best) = cores.compute(() => search.best_chain(@graph, end)) else return
      best_from[end] = best
    }

    untrimmed = ends.filter_map(end => try best_from.get(end))
    if untrimmed.is_empty() { continue }
    var chains = cores.compute(() => trim_for(@graph, clash, untrimmed)) else return

    // A chain can lower the score without easing this clash. That's only offered for want of any
    // other offer at either end, so it isn't offered twice.
    easing = chains.filter(it => clash.is_eased_by(@graph, it.moves))
    if not easing.is_empty() or ends.any(end => offered.by_node.has(end)) { chains = easing }

    chain = chains.min_by(it => (-it.gain, it.moves.size)) else continue
    if offer_unless_held_back(@graph, clash, chain) { offered.add(chain.moves) }
  }

  database.change(rules.no_caller(), (state, _) => state.searched_revision = @graph.revision)
}

// Trimming mustn't cost a clash's offer any gain. So this leaves out a chain that only eases the
// clash once it's trimmed, if it gains less than the one that would have come first.
fn trim_for(graph: Network, clash: Interference, chains: [Chain]) -> List<Chain> {
  first = chains.max_by(it => (clash.is_eased_by(graph, it.moves), it.gain)) else return []
  chains.map(it => search.trim(graph, it, clash)).filter(it => it.gain >= first.gain)
}

// Returns false if it's held back by an offer that the lead has asked for since the round began.
fn offer_unless_held_back(graph: Network, clash: Interference, chain: Chain) -> Bool {
  (found, is_easing) = (Repair.of(graph, chain), clash.is_eased_by(graph, chain.moves))
  database.change(rules.no_caller(), (state, tx) => {
    is_held_back = [clash.first, clash.second].any(end => {
      offers.any_stands(state, graph.nodes[end].id, other => {
        not is_easing or clash.is_eased_by(graph, as_moves(other, graph))
      })
    })

    if is_held_back { return false }

    // One that moves neither end isn't held back by its own earlier offer.
    if not offers.already_stands(state, found) { _ = offers.make(edit state, edit tx, found) }
    true
  })
}
