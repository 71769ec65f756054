// The background task that looks for a repair of each clash, whenever the plan has changed.
//
// It works from a snapshot, so it holds up no upload. If the plan changes meanwhile, or the server
// stops, `searched_revision` stays behind the plan's, and another round follows.
import cores
import tasks
import server/rules
import ./channels
import ./clashes { Interference }
import ./network { Move, Network }
import ./offers
import ./repair { Repair, Step }
import ./search { Chain }
import ./state { State, database }

// This lets one round cover a burst of uploads.
const settling_time = 1s

const small_offers_per_change = 200

pub fn run() {
  while tasks.may_wait() {
    news = database.watch(state => state.is_search_due())
    _ = news.key.wait_until(forever, () => news.is_due())
    _ = tasks.sleep(settling_time)
    if next_round() is some(round) { round.carry_out() }
  }
}

// The moves of each current small offer, under each node that it would move. That includes a
// dismissed one, so that the lead isn't asked again until something has changed.
data Offered { by_node: Map<Size, List<List<Move>>> = Map() }

fn Offered.add(edit self, moves: List<Move>) {
  for move in moves { @by_node.get_or_insert(move.node, []).push(moves) }
}

fn Offered.eases(self, graph: Network, clash: Interference) -> Bool {
  [clash.first, clash.second].any(end => {
    @by_node.get(end) is some(found) and found.any(moves => clash.is_eased_by(graph, moves))
  })
}

data Round {
  graph: Network,
  clashes: List<Interference>,
  offered: Offered,
  stale_batches: List<List<Text>>,
}

// Returns none if there's nothing new, or the server is stopping.
fn next_round() -> Frozen<Round>? {
  saved = database.state()
  if not saved.is_search_due() { return none }
  cores.compute(() => Frozen.of(Round.of(saved)))
}

fn Round.of(saved: State) -> Round {
  graph = Network.of(saved.plan)
  var offered = Offered {}, stale_small = List<Text>(), stale_large = List<Text>()
  for (id, offer) in offers.saved_as(saved, :open) + offers.saved_as(saved, :dismissed) {
    is_small = offer.repair.coverage is none
    if offer.repair.is_current(saved.plan) {
      if is_small {
        offered.add(offer.repair.steps.map(step => move_of(step, graph)))
      }
    } else if offer.status is :open {
      if is_small { stale_small.push(id) } else { stale_large.push(id) }
    }
  }

  // A batch of buildings' offers could be more than one change may write.
  stale_batches = stale_small.chunks(small_offers_per_change).map(ids => copy ids)
    + stale_large.chunks(1).map(ids => copy ids)

  clashing = clashes.interfering_pairs(graph).filter(pair => pair.is_clash)
  Round { graph, clashes: clashing, offered, stale_batches }
}

fn move_of(step: Step, graph: Network) -> Move {
  node = graph.find(step.access_point) else panic("a current repair moves only what's measured")
  from = graph.nodes[node].channel
  to = channels.find(graph.channels, from.band, step.to_channel, from.width)
    else panic("a current repair's channels are in the table")

  Move { node, to }
}

fn Round.carry_out(self) {
  for ids in @stale_batches {
    database.change(rules.no_caller(), (state, tx) => offers.mark_stale(edit state, ids, tx.now))
  }

  var offered = copy @offered, best_from = Map<Size, Chain?>()
  for clash in @clashes {
    if offered.eases(@graph, clash) { continue }
    ends = [clash.first, clash.second]
    for end in ends {
      if best_from.has(end) { continue }
      some(best) = cores.compute(() => search.best_chain(@graph, end)) else return
      best_from[end] = best
    }

    untrimmed = ends.filter_map(end => try best_from.get(end))
    if untrimmed.is_empty() { continue }
    var chains =
      cores.compute(() => untrimmed.map(it => search.trim(@graph, it, clash))) else return

    // A chain can lower the score without easing this clash. That's only offered for want of any
    // other offer at either end, so it isn't offered twice.
    easing = chains.filter(it => clash.is_eased_by(@graph, it.moves))
    if not easing.is_empty() or ends.any(end => offered.by_node.has(end)) { chains = easing }

    chain = chains.min_by(it => (-it.gain, it.moves.size)) else continue
    offered.add(chain.moves)
    found = Repair.of(@graph, chain)
    _ = database.change(rules.no_caller(), (state, tx) => offers.make(edit state, edit tx, found))
  }

  database.change(rules.no_caller(), (state, _) => state.searched_revision = @graph.revision)
}
