// The route that reports the plan's interference.
import json { Json }
import server/http { Request, SignedIn }
import server/verbs { Verbs }
import ../network { Network }
import ../state { database }

pub fn add_routes(edit router: http.Router<Text>) { router.read("GET /interference", report) }

data Report is Json { revision: Int, score: Int }

fn report(_: SignedIn<Text>, request: Request) -> Report {
  database.read(request, state => {
    Report { revision: state.plan.revision, score: Network.of(state.plan).score() }
  })
}
