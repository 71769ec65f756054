// The routes by which the network lead asks for repairs, shortens them and decides on them.
import error
import format
import json { Json }
import server/http { Request, Response, Staff }
import server/jobs
import server/saved_state { Tx }
import server/verbs { Verbs }
import ../access_point { Floor, Label, PointId }
import ../channels { Band }
import ../harm { Harm }
import ../offers { Offer, Status }
import ../plan { Plan }
import ../repair { Repair, Step }
import ../scope { ChangeLimit, Scope, max_unpinned }
import ../scout
import ../state { State, database }
import ./accounts
import ./views { PageSize }

pub fn add_routes(edit router: http.Router<Text>) {
  router.read("GET /repairs", list)
  router.read("GET /repairs/:id", show)
  router.write("POST /repairs/:id/dismiss", dismiss)

  // A time limit takes the place of the usual limits on CPU time, which a large building can pass.
  router.with(http.Options { time_limit: 10m }, group => {
    group.write("POST /repairs", seek)
    group.write("POST /repairs/:id/without", shorten)
    group.write("POST /repairs/:id/accept", accept)
  })

  router.background(() => scout.run())
  router.background(() => {
    jobs.when_due(database, state => state.offers.times(it => it.forgotten), offers.forget)
  })
}

data OfferView {
  id: Text,
  status: Status,
  changes: List<Step>,
  lowers_score_by: Int,
  calculated_at_revision: Int,
  relied_on: List<Text>,
  updated_at: Moment,
  scope: Scope?,
  score_before: Int?,
  complete: Bool?,
}

OfferView is Json { writes_null = true }

fn OfferView.new(id: Str, offer: Offer, district: Plan) -> OfferView {
  OfferView {
    id,
    status: offer.status_in(district),
    changes: offer.repair.steps,
    lowers_score_by: offer.repair.gain,
    calculated_at_revision: offer.repair.revision,
    relied_on: offer.repair.relied_on,
    updated_at: offer.updated_at,
    scope: offer.repair.coverage?.scope,
    score_before: offer.repair.coverage?.score_before,
    complete: offer.repair.coverage?.is_complete,
  }
}

fn view(state: State, id: Str) -> OfferView {
  OfferView(id, error.found(state.offers.get(id)), state.plan)
}

fn show(_: Staff<Text>, request: Request, id: Str) -> OfferView {
  database.read(request, state => view(state, id))
}

data Wanted is http.Query { status: Status = :open, from: Text = "", limit: PageSize = 50 }
data OfferPage is Json { repairs: List<OfferView>, next: Text?, searching: Bool }

fn list(_: Staff<Text>, request: Request, wanted: Wanted) -> OfferPage {
  database.read(request, state => {
    rows = state.offers.all_with_key(it => it.status, wanted.status.name)
    page = rows.page(wanted.from, wanted.limit, (id, offer) => {
      shown = OfferView(id, offer, state.plan)
      if shown.status == wanted.status { some(shown) } else { none }
    })

    OfferPage { repairs: page.items, next: page.next, searching: state.is_search_due() }
  })
}

data Asked is Json {
  access_point: PointId?,
  building: Label?,
  floor: Floor?,
  band: Band?,
  max_changes: ChangeLimit?,
}

// Each search comes before its change, so that it doesn't hold up other writers. Its refusals come
// inside, so that a repeat of an idempotency key gets its first response.
fn seek(lead: Staff<Text>, request: Request, sent: Asked) -> Response {
  match (sent.access_point, sent.building) {
    (some(id), none) => {
      if (sent.floor, sent.band, sent.max_changes) is not (none, none, none) {
        fail error.bad_request("floor, band and max_changes only go with building")
      }

      seek_from(lead, request, id)
    }
    (none, some(building)) => {
      seek_in(lead, request, Scope(building, sent.floor, sent.band, sent.max_changes))
    }
    else => fail error.bad_request("name either an access_point or a building")
  }
}

fn seek_from(lead: Staff<Text>, request: Request, id: Str) -> Response {
  best = database.read(request, state => repair.find(state.plan, id))
  database.write(request, lead, (state, tx) => {
    if not state.plan.points.has(id) { fail error.not_found() }
    found = best else fail error.conflict("no repair was found from there", code: "no_repair")
    make_offer(edit state, edit tx, found)
  })
}

fn seek_in(lead: Staff<Text>, request: Request, scope: Scope) -> Response {
  finding = database.read(request, state => repair.find_in(state.plan, scope))
  database.write(request, lead, (state, tx) => match finding {
    :found(found) => make_offer(edit state, edit tx, found)
    :empty_scope => fail error.not_found()
    :too_large => fail error.conflict(
      "a scope has at most {max_unpinned} unpinned access points",
      code: "too_large",
    )
    :no_repair => fail error.conflict("no repair was found in that scope", code: "no_repair")
  })
}

fn make_offer(edit state: State, edit tx: Tx, found: Repair) -> Response {
  id = offers.make(edit state, edit tx, found) else fail repair.stale_error()
  http.json_of(200, view(state, id))
}

data LeftOut is Json { access_points: List<PointId> }
data ShorterView is Json { offer: format.Flat<OfferView>, worse_for: List<Harm> }

fn shorten(lead: Staff<Text>, request: Request, id: Str, sent: LeftOut) -> Response {
  left_out = Set<Text>.of(sent.access_points)
  database.write(request, lead, (state, tx) => {
    shorter = offers.shorten(edit state, edit tx, id, left_out)
    shown = view(state, shorter)
    worse_for = harm.among(left_out, state.plan, shown.changes)
    http.json_of(200, ShorterView { offer: format.Flat(shown), worse_for })
  })
}

fn accept(lead: Staff<Text>, request: Request, id: Str) -> Response {
  database.write(request, lead, (state, tx) => {
    offers.accept(edit state, id, accounts.author(tx), tx.now)
    http.json_of(200, view(state, id))
  })
}

fn dismiss(lead: Staff<Text>, request: Request, id: Str) -> Response {
  database.write(request, lead, (state, tx) => {
    offers.dismiss(edit state, id, tx.now)
    http.json_of(200, view(state, id))
  })
}
