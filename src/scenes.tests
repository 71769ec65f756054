// Helpers for the tests that run the real server on a simulated network, disk and clock.
import json
import server/scenarios { Reply, TestClient, anonymous, as_user }
import ./channels { Channel }
import ./main

pub fn with_server(scene: fn()) {
  scenarios.run(main.main, settings: ["LEAD_NAME=lead", "LEAD_PASSWORD=lead password"], scene)
}

pub fn credentials(name: Str) -> Text {
  json.object().put("name", name).put("password", "{name} password").finish()
}

pub fn log_in(name: Str) -> TestClient {
  as_user(name).with_login(anonymous().post("/login", credentials(name)))
}

pub fn put_channels(client: TestClient, channels: List<Channel>) -> Reply {
  client.put("/channels", json.object().put("channels", channels).finish())
}

pub fn refusal(reply: Reply) -> (Int, Text) { (reply.status(), reply.text_at("error")) }

pub fn hire(lead: TestClient, name: Str) -> TestClient {
  expect lead.post("/technicians", credentials(name)).status() == 201
  log_in(name)
}
