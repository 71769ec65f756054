// The background task that looks for a repair of each clash, whenever the plan has changed.
//
// It works from a snapshot, so it holds up no upload. If the plan changes meanwhile, or the server
// stops, `searched_revision` stays behind the plan's, and another round follows.
import cores
import tasks
import server/rules
import ./chain_choice
import ./clashes { Interference }
import ./holding_back { Standing, as_moves }
import ./network { Network }
import ./offers
import ./repair { Repair }
import ./search { Chain }
import ./state { State, database }

// This lets one round cover a burst of uploads.
const settling_time = 1s

const small_offers_per_change = 200

// The server is stopping, so the round is left unfinished.
data Stopping {}

pub fn run() {
  while tasks.may_wait() {
    news = database.watch(state => state.is_search_due())
    _ = news.key.wait_until(forever, () => news.is_due())
    _ = tasks.sleep(settling_time)
    round = next_round() else continue
    round.carry_out() catch Stopping {} {}
  }
}

data Round {
  graph: Network,
  clashes: List<Interference>,
  standing: Standing,
  stale_batches: List<List<Text>>,
}

// Returns none if there's nothing new, or the server is stopping.
fn next_round() -> Frozen<Round>? {
  saved = database.state()
  if not saved.is_search_due() { return none }
  cores.compute(() => Frozen.of(Round.of(saved)))
}

fn Round.of(saved: State) -> Round {
  graph = Network.of(saved.plan)
  var standing = Standing {}, stale_small = List<Text>(), stale_large = List<Text>()
  for (id, offer) in offers.saved_as(saved, :open) + offers.saved_as(saved, :dismissed) {
    is_small = offer.repair.coverage is none
    if offer.repair.is_current(saved.plan) {
      if is_small { standing.add(as_moves(offer.repair, graph)) }
    } else if offer.status is :open {
      if is_small { stale_small.push(id) } else { stale_large.push(id) }
    }
  }

  // A batch of buildings' offers could be more than one change may write.
  stale_batches = stale_small.chunks(small_offers_per_change).map(ids => copy ids)
    + stale_large.chunks(1).map(ids => copy ids)

  clashing = clashes.interfering_pairs(graph).filter(pair => pair.is_clash)
  Round { graph, clashes: clashing, standing, stale_batches }
}

fn Round.carry_out(self) {
  @mark_stale_offers()
  @offer_repairs()
  database.change(rules.no_caller(), (state, _) => state.searched_revision = @graph.revision)
}

fn Round.mark_stale_offers(self) {
  for ids in @stale_batches {
    database.change(rules.no_caller(), (state, tx) => offers.mark_stale(edit state, ids, tx.now))
  }
}

// The offers that the round knows of spare it most searches, but the saved ones have the last word.
fn Round.offer_repairs(self) {
  var known = copy @standing, best_from = Map<Size, Chain?>()
  for clash in @clashes {
    if known.holds_back(@graph, clash) { continue }
    chain = @chain_for(clash, edit best_from) else continue
    if known.holds_back(@graph, clash, chain) { continue }

    match @offer(clash, chain) {
      // A repeated offer does stand, and a stale one's clashes can wait for the next round.
      :offered | :repeated_or_stale => known.add(chain.moves)
      :held_back => {}
    }
  }
}

// `best_from` keeps each node's search, since many clashes can share an end.
fn Round.chain_for(self, clash: Interference, edit best_from: Map<Size, Chain?>) -> Chain? {
  ends = [clash.first, clash.second]
  for end in ends {
    if best_from.has(end) { continue }
    some(best) = cores.compute(() => search.best_chain(@graph, end)) else fail Stopping {}
    best_from[end] = best
  }

  chains = ends.filter_map(end => try best_from.get(end))
  if chains.is_empty() { return none }
  cores.compute(() => chain_choice.choose(@graph, clash, chains)) else fail Stopping {}
}

type Outcome = offered | repeated_or_stale | held_back

// The lead may have asked for an offer since the round began, so this looks at the saved ones.
fn Round.offer(self, clash: Interference, chain: Chain) -> Outcome {
  found = Repair.of(@graph, chain)
  database.change(rules.no_caller(), (state, tx) => {
    standing = Standing.saved_at(state, @graph, clash)
    if standing.holds_back(@graph, clash, chain) { return Outcome.held_back }
    id = offers.make_unasked(edit state, edit tx, found)
    if id is none { Outcome.repeated_or_stale } else { Outcome.offered }
  })
}
