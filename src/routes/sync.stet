// The routes by which a technician's device gets the plan before a walk, and uploads after it.
import error
import json { Json }
import server/http { Request, Response, SignedIn }
import server/verbs { Verbs }
import ../access_point { PointId }
import ../channels { Channel, Power }
import ../clashes
import ../edits { Edit, EditOutcome }
import ../measurements { Measurement, MeasurementOutcome, Signal }
import ../network { Network }
import ../plan_rules { is_past_its_skips }
import ../state { database }
import ./accounts
import ./views { PointView }

pub fn add_routes(edit router: http.Router<Text>) {
  router.read("GET /plan", download)
  router.write("POST /edits", upload_edits)
  router.write("POST /measurements", upload_measurements)
  router.read("GET /access-points/:id/measurements", list_measurements)
}

data PlanView is Json { revision: Int, channels: List<Channel>, access_points: List<PointView> }

// This has no pages, since a device needs the whole plan as of one revision.
fn download(_: SignedIn<Text>, request: Request) -> PlanView {
  database.read(request, state => PlanView {
    revision: state.plan.revision,
    channels: state.plan.channels,
    access_points: state.plan.points.all().to_list().map(((id, point)) => PointView(id, point)),
  })
}

type EditBatch = List<Edit> where it.size <= 500
data EditUpload is Json { base_revision: Int, edits: EditBatch }

// `current` is the access point as it is after the whole upload, and `clashes_with` has the ids of
// those that it then clashes with.
data EditResult is Json { outcome: EditOutcome, current: PointView?, clashes_with: List<Text> }
data EditResults is Json { results: List<EditResult> }

fn upload_edits(caller: SignedIn<Text>, request: Request, sent: EditUpload) -> Response {
  database.write(request, caller, (state, tx) => {
    outcomes = state.plan.merge_edits(sent.edits, sent.base_revision, accounts.author(tx))
    graph = Network.around(state.plan, sent.edits.map(change => change.access_point))
    clashing = clashes.by_access_point(graph)

    var results = List<EditResult>()
    for at, outcome in outcomes {
      id = sent.edits[at].access_point
      current = state.plan.points.get(id).map(point => PointView(id, point))
      results.push(EditResult { outcome, current, clashes_with: clashing.get(id) else [] })
    }

    http.json_of(200, EditResults { results })
  })
}

data SentMeasurement is Json {
  listener: PointId,
  source: PointId,
  signal: Signal,
  source_power: Power,
  measured_at: Moment,
}

type MeasurementBatch = List<SentMeasurement> where it.size <= 5_000
data MeasurementUpload is Json { measurements: MeasurementBatch }
data MeasurementResults is Json { outcomes: List<MeasurementOutcome> }

fn upload_measurements(
  caller: SignedIn<Text>,
  request: Request,
  sent: MeasurementUpload,
) -> Response {
  database.write(request, caller, (state, tx) => {
    var outcomes = List<MeasurementOutcome>()
    spec earlier = state.plan
    for one in sent.measurements {
      invariant state.plan.is_measured_as_lately_as(earlier)

      // Each measurement that's recorded takes a revision. This shows `State.rules` that however
      // many there are, the plan doesn't end on a number that a restore skipped.
      invariant if is_past_its_skips(earlier) { is_past_its_skips(state.plan) }

      SentMeasurement { listener, source, signal, source_power, measured_at } = one
      taken = Measurement { signal, source_power, measured_at }
      outcomes.push(state.plan.record(listener, source, taken, tx.now))
    }

    http.json_of(200, MeasurementResults { outcomes })
  })
}

data MeasurementList is Json { measurements: List<SentMeasurement> }

fn list_measurements(_: SignedIn<Text>, request: Request, id: Str) -> MeasurementList {
  database.read(request, state => {
    if not state.plan.points.has(id) { fail error.not_found() }
    rows = state.plan.readings.get_all(state.plan.pairs_with(id))
    kept = rows.map((((listener, source), reading)) => {
      Measurement { signal, source_power, measured_at } = reading.measurement
      SentMeasurement { listener, source, signal, source_power, measured_at }
    })

    MeasurementList { measurements: kept }
  })
}
