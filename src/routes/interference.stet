// The route that reports the plan's interference.
import json { Json }
import server/http { Request, SignedIn }
import server/verbs { Verbs }
import ../clashes { Interference }
import ../network { Network }
import ../state { database }
import ./views { PageSize, PointView }

pub fn add_routes(edit router: http.Router<Text>) { router.read("GET /interference", report) }

data Wanted is http.Query {
  building: Text? = none,
  clashes_only: Bool = false,
  offset: Size = 0,
  limit: PageSize = 50,
}

fn Wanted.includes(self, graph: Network, pair: Interference) -> Bool {
  if @clashes_only and not pair.is_clash { return false }
  building = @building else return true
  [pair.first, pair.second].any(end => graph.nodes[end].point.location.building == building)
}

data PairView is Json { first: PointView, second: PointView, score: Int, clash: Bool }

fn PairView.new(graph: Network, pair: Interference) -> PairView {
  (first, second) = (graph.nodes[pair.first], graph.nodes[pair.second])
  PairView {
    first: PointView(first.id, first.point),
    second: PointView(second.id, second.point),
    score: pair.score,
    clash: pair.is_clash,
  }
}

// `score` is the whole plan's, and `count` is how many pairs match, on all pages.
data Report is Json { revision: Int, score: Int, count: Int, pairs: List<PairView> }

fn report(_: SignedIn<Text>, request: Request, wanted: Wanted) -> Report {
  database.read(request, state => {
    graph = Network.of(state.plan)
    pairs = clashes.interfering_pairs(graph).filter(pair => wanted.includes(graph, pair))
    page = pairs[min(wanted.offset, pairs.size)..].first_items(wanted.limit)
    Report {
      revision: state.plan.revision,
      score: graph.score(),
      count: pairs.size,
      pairs: page.map(pair => PairView(graph, pair)),
    }
  })
}
