// The background task that looks for a repair of each clash, whenever the plan has changed.
//
// It works from a snapshot, so it holds up no upload. If the plan changes meanwhile, or the server
// stops, `searched_revision` stays behind the plan's, and another round follows.
import cores
import tasks
import server/rules
import ./clashes { Interference }
import ./network { Network }
import ./offers
import ./repair { Repair }
import ./search { Chain }
import ./state { State, database }

// This lets one round cover a burst of uploads.
const settling_time = 1s

const offers_per_change = 200

pub fn run() {
  while tasks.may_wait() {
    news = database.watch(state => state.is_search_due())
    _ = news.key.wait_until(forever, () => news.is_due())
    _ = tasks.sleep(settling_time)
    if next_round() is some(round) { round.carry_out() }
  }
}

// `covered` has the nodes that a current offer would move. That includes a dismissed offer, so that
// the lead isn't asked again until something has changed.
data Round {
  graph: Network,
  clashes: List<Interference>,
  covered: Set<Size>,
  stale_ids: List<Text>,
}

// Returns none if there's nothing new, or the server is stopping.
fn next_round() -> Frozen<Round>? {
  saved = database.state()
  if not saved.is_search_due() { return none }
  cores.compute(() => Frozen.of(Round.of(saved)))
}

fn Round.of(saved: State) -> Round {
  graph = Network.of(saved.plan)
  var covered = Set<Size>(), stale_ids = List<Text>()
  for (id, offer) in offers.saved_as(saved, :open) + offers.saved_as(saved, :dismissed) {
    if offer.repair.is_current(saved.plan) {
      for moved in offer.repair.moved() {
        covered.add(graph.find(moved) else panic("a current repair moves only what's measured"))
      }
    } else if offer.status is :open {
      stale_ids.push(id)
    }
  }

  clashing = clashes.interfering_pairs(graph).filter(pair => pair.is_clash)
  Round { graph, clashes: clashing, covered, stale_ids }
}

fn Round.carry_out(self) {
  for ids in @stale_ids.chunks(offers_per_change) {
    database.change(rules.no_caller(), (state, tx) => offers.mark_stale(edit state, ids, tx.now))
  }

  var covered = copy @covered, best_from = Map<Size, Chain?>()
  for clash in @clashes {
    ends = [clash.first, clash.second]
    if ends.any(end => covered.has(end)) { continue }
    for end in ends {
      if best_from.has(end) { continue }
      some(best) = cores.compute(() => search.best_chain(@graph, end)) else return
      best_from[end] = best
    }

    chains = ends.filter_map(end => try best_from.get(end))
    chain = chains.min_by(it => (-it.gain, it.moves.size)) else continue
    covered.extend(chain.moves.map(move => move.node))
    found = Repair.of(@graph, chain)
    _ = database.change(rules.no_caller(), (state, tx) => offers.make(edit state, edit tx, found))
  }

  database.change(rules.no_caller(), (state, _) => state.searched_revision = @graph.revision)
}
