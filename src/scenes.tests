// Helpers for the tests that run the real server on a simulated network, disk and clock.
import json
import server/scenarios { Reply, TestClient, anonymous, as_user }
import ./access_point { Location }
import ./channels { Channel }
import ./edits { Edit }
import ./main
import ./samples { noon, room, sample_channels }

pub fn with_server(scene: fn()) {
  scenarios.run(main.main, settings: ["LEAD_NAME=lead", "LEAD_PASSWORD=lead password"], scene)
}

pub fn credentials(name: Str) -> Text {
  json.object().put("name", name).put("password", "{name} password").finish()
}

pub fn log_in(name: Str) -> TestClient {
  as_user(name).with_login(anonymous().post("/login", credentials(name)))
}

pub fn put_channels(client: TestClient, channels: List<Channel>) -> Reply {
  client.put("/channels", json.object().put("channels", channels).finish())
}

pub fn refusal(reply: Reply) -> (Int, Text) { (reply.status(), reply.text_at("error")) }

pub fn hire(lead: TestClient, name: Str) -> TestClient {
  expect lead.post("/technicians", credentials(name)).status() == 201
  log_in(name)
}

pub fn post_point(
  client: TestClient,
  id: Str,
  channel: Int,
  power: Int = 15,
  band: Str = "2.4",
  building: Str = "Lincoln",
  floor: Int = 1,
) -> Reply {
  body = json.object()
    .put("id", id)
    .put("location", Location { ..room(id), building, floor })
    .put("band", band)
    .put("channel", channel)
    .put("width", 20)
    .put("power", power)

  client.post("/access-points", body.finish())
}

// Sets up a plan that has an access point for each id and channel, and returns its lead.
pub fn set_up(points: [(Str, Int)]) -> TestClient {
  lead = log_in("lead")
  expect put_channels(lead, sample_channels).status() == 204
  for (id, channel) in points { expect post_point(lead, id, channel).status() == 201 }
  lead
}

pub fn revision_seen(client: TestClient) -> Int { client.get("/plan").int_at("revision") }

pub fn post_edits(client: TestClient, base_revision: Int, changes: List<Edit>) -> Reply {
  client.post(
    "/edits",
    json.object().put("base_revision", base_revision).put("edits", changes).finish(),
  )
}

pub fn retune(client: TestClient, base_revision: Int, id: Str, channel: Int) -> Reply {
  post_edits(client, base_revision, [Edit { access_point: id, channel }])
}

pub fn measure(
  client: TestClient,
  listener: Str,
  source: Str,
  signal: Int,
  at: Moment = noon,
) -> Reply {
  one = json.object()
    .put("listener", listener)
    .put("source", source)
    .put("signal", signal)
    .put("source_power", 15)
    .put("measured_at", at)

  client.post("/measurements", `{"measurements":[` + one.finish() + "]}")
}

pub fn score(client: TestClient) -> Int { client.get("/interference").int_at("score") }

pub fn seek_repair(client: TestClient, id: Str) -> Reply {
  client.post("/repairs", json.object().put("access_point", id).finish())
}

// `options` is the rest of the request's fields, as JSON.
pub fn seek_lincoln(client: TestClient, options: Str = "") -> Reply {
  comma = if options.is_empty() { "" } else { "," }
  client.post("/repairs", `{"building":"Lincoln"` + comma + options + "}")
}
