// Helpers for the tests that run the real server on a simulated network, disk and clock.
import json
import server/scenarios { Reply, TestClient, anonymous, as_user, becomes_true }
import ./access_point { Location }
import ./channels { Channel }
import ./edits { Edit }
import ./main
import ./samples { few_channels, noon, room, sample_channels, two_channels_a_band }

pub fn with_server(scene: fn()) {
  scenarios.run(main.main, settings: ["LEAD_NAME=lead", "LEAD_PASSWORD=lead password"], scene)
}

pub fn credentials(name: Str) -> Text {
  json.object().put("name", name).put("password", "{name} password").finish()
}

pub fn log_in(name: Str) -> TestClient {
  as_user(name).with_login(anonymous().post("/login", credentials(name)))
}

pub fn put_channels(client: TestClient, channels: List<Channel>) -> Reply {
  client.put("/channels", json.object().put("channels", channels).finish())
}

pub fn refusal(reply: Reply) -> (Int, Text) { (reply.status(), reply.text_at("error")) }

pub fn hire(lead: TestClient, name: Str) -> TestClient {
  expect lead.post("/technicians", credentials(name)).status() == 201
  log_in(name)
}

pub fn post_point(
  client: TestClient,
  id: Str,
  channel: Int,
  power: Int = 15,
  band: Str = "2.4",
  building: Str = "Lincoln",
  floor: Int = 1,
) -> Reply {
  body = json.object()
    .put("id", id)
    .put("location", Location { ..room(id), building, floor })
    .put("band", band)
    .put("channel", channel)
    .put("width", 20)
    .put("power", power)

  client.post("/access-points", body.finish())
}

// Sets up a plan that has an access point in Lincoln for each id and channel, and returns its lead.
pub fn set_up(points: [(Str, Int)], rows: List<Channel> = sample_channels) -> TestClient {
  lead = log_in("lead")
  expect put_channels(lead, rows).status() == 204
  for (id, channel) in points { expect post_point(lead, id, channel).status() == 201 }
  lead
}

pub fn revision_seen(client: TestClient) -> Int { client.get("/plan").int_at("revision") }

pub fn post_edits(client: TestClient, base_revision: Int, changes: List<Edit>) -> Reply {
  client.post(
    "/edits",
    json.object().put("base_revision", base_revision).put("edits", changes).finish(),
  )
}

pub fn retune(client: TestClient, base_revision: Int, id: Str, channel: Int) -> Reply {
  post_edits(client, base_revision, [Edit { access_point: id, channel }])
}

pub fn set_power(client: TestClient, base_revision: Int, id: Str, power: Int) -> Reply {
  post_edits(client, base_revision, [Edit { access_point: id, power }])
}

// Returns the outcome of each edit, as in "applied conflict", or the upload's status and error.
pub fn outcomes_of(upload: Reply) -> Text {
  if upload.status() != 200 { return "{upload.status()} {upload.text_at("error")}" }
  List
    .filled_by(upload.int_at("results.size"), i => upload.text_at("results.{i}.outcome"))
    .join(" ")
}

pub fn turn_down(client: TestClient, id: Str) {
  expect outcomes_of(set_power(client, revision_seen(client), id, 10)) == "applied"
}

pub fn measure(
  client: TestClient,
  listener: Str,
  source: Str,
  signal: Int,
  at: Moment = noon,
) -> Reply {
  one = json.object()
    .put("listener", listener)
    .put("source", source)
    .put("signal", signal)
    .put("source_power", 15)
    .put("measured_at", at)

  client.post("/measurements", `{"measurements":[` + one.finish() + "]}")
}

pub fn score(client: TestClient) -> Int { client.get("/interference").int_at("score") }

pub fn seek_repair(client: TestClient, id: Str) -> Reply {
  client.post("/repairs", json.object().put("access_point", id).finish())
}

// `options` is the rest of the request's fields, as JSON.
pub fn seek_lincoln(client: TestClient, options: Str = "") -> Reply {
  comma = if options.is_empty() { "" } else { "," }
  client.post("/repairs", `{"building":"Lincoln"` + comma + options + "}")
}

pub fn pin(lead: TestClient, id: Str, is_pinned: Bool = true) {
  body = json.object().put("pinned", is_pinned).finish()
  expect lead.put("/access-points/{id}/pin", body).status() == 204
}

pub fn set_up_district() -> TestClient {
  lead = set_up([("a", 1), ("b", 1), ("h", 1)], two_channels_a_band)
  for id in ["c", "d"] { _ = post_point(lead, id, 1, floor: 2) }
  for id in ["e", "f"] { _ = post_point(lead, id, 36, band: "5", floor: 2) }
  for id in ["g", "x", "y"] { _ = post_point(lead, id, 1, building: "Grant") }
  for id in ["a", "c", "e"] { pin(lead, id) }
  survey = [("a", "b", -50), ("c", "d", -60), ("e", "f", -70), ("g", "h", -80), ("x", "y", -85)]
  for (listener, source, signal) in survey { _ = measure(lead, listener, source, signal) }
  expect score(lead) == 2_600
  lead
}

pub fn set_up_swap(building_of_r: Str) -> TestClient {
  lead = set_up([("p", 1), ("q", 1)], two_channels_a_band)
  _ = post_point(lead, "r", 6, building: building_of_r)
  pin(lead, "p")
  _ = measure(lead, "p", "q", -80)
  _ = measure(lead, "q", "r", -50)
  lead
}

// Two separate edits have put a and b on channel 6.
pub fn set_up_clash() -> TestClient {
  lead = set_up([("a", 1), ("b", 11), ("far", 1)])
  _ = measure(lead, "a", "b", -60)
  base = revision_seen(lead)
  for id in ["a", "b"] { _ = retune(lead, base, id, 6) }
  lead
}

// Nothing eases the clash of a and z. The chain from a goes on to b, where all of its gain is.
pub fn set_up_hopeless_clash() -> TestClient {
  lead = set_up([("a", 1), ("b", 1), ("c", 1), ("z", 1), ("far", 1)], few_channels)
  for id in ["c", "z"] { pin(lead, id) }
  survey = [("b", "c", -50), ("a", "b", -90), ("a", "c", -70), ("z", "a", -90)]
  for (listener, source, signal) in survey { _ = measure(lead, listener, source, signal) }
  base = revision_seen(lead)
  for (id, channel) in [("a", 6), ("z", 3)] { _ = retune(lead, base, id, channel) }
  lead
}

// Returns the channels that the offer would move access points to, in the offer's order.
pub fn moves_of(offer: Reply) -> Map<Text, Int> {
  var moves = Map<Text, Int>()
  for i in 0..offer.int_at("changes.size") {
    id = offer.text_at("changes.{i}.access_point")
    expect not moves.has(id)
    moves[id] = offer.int_at("changes.{i}.to_channel")
  }

  moves
}

// Returns the offer's moves, as in "a>6 b>1", and what it gains.
pub fn proposal(offer: Reply) -> (Text, Int) {
  moves = moves_of(offer).map((id, channel) => "{id}>{channel}")
  (moves.join(" "), offer.int_at("lowers_score_by"))
}

pub fn path_of(offer: Reply) -> Text { "/repairs/{offer.text_at("id")}" }

pub type Decision = accept | dismiss

pub fn post_decision(client: TestClient, offer: Reply, decision: Decision) -> Reply {
  client.post("{path_of(offer)}/{decision.name}", "")
}

pub fn decide(lead: TestClient, offer: Reply, decision: Decision) {
  expect post_decision(lead, offer, decision).status() == 200
}

pub fn leave_out(client: TestClient, offer: Reply, ids: List<Text>) -> Reply {
  client.post("{path_of(offer)}/without", json.object().put("access_points", ids).finish())
}

// Waits for the background search to end, and returns the first page of open offers.
pub fn settled_offers(lead: TestClient) -> List<Reply> {
  expect becomes_true(2m, () => lead.get("/repairs").json_at("searching") == "false")
  listed = lead.get("/repairs")
  ids = List.filled_by(listed.int_at("repairs.size"), i => listed.text_at("repairs.{i}.id"))
  ids.map(id => lead.get("/repairs/{id}"))
}

pub fn only_offer(lead: TestClient) -> Reply {
  settled = settled_offers(lead)
  expect settled.size == 1
  settled[0]
}

pub fn count_offers(lead: TestClient, status: Str) -> Int {
  var count = 0, cursor = ""
  loop {
    page = lead.get("/repairs?status={status}&limit=200&from={cursor}")
    count += page.int_at("repairs.size")
    if not page.body.contains(`"next":"`) { return count }
    cursor = page.text_at("next")
  }
}
