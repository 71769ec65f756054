// These find each route by themselves, including any that's added later.
import json
import server/access_test { Customer }
import server/request_search
import server/scenarios
import ./channels { Channel }
import ./samples { sample_channels }
import ./scenes {
  hire, leave_out, log_in, measure, path_of, pin, post_decision, post_point, put_channels, retune,
  revision_seen, seek_repair, with_server,
}

with scenarios

// Sends each route a request that works. Everyone shares the one plan.
fn set_up_team(name: Str) -> Customer {
  lead = log_in("lead")
  (technician, spare) = (hire(lead, name), hire(lead, "{name}-spare"))
  change = "\{\"password\":\"{name}-spare password\",\"new_password\":\"another password\"}"
  changed = spare.post("/password", change)
  removed = spare.with_login(changed)
  _ = lead.delete("/technicians/{changed.text_at("id")}")

  second_at_6 = Channel { band: :ghz_6, number: 5, width: 20, low_mhz: 5965, max_power: 18 }
  _ = put_channels(lead, sample_channels + [second_at_6])
  (a, b) = ("{name}-a", "{name}-b")
  for id in [a, b] { _ = post_point(lead, id, 1) }
  _ = measure(technician, a, b, -60)
  _ = post_decision(lead, seek_repair(lead, a), :dismiss)
  _ = post_decision(lead, seek_repair(lead, a), :accept)
  _ = retune(technician, revision_seen(technician), b, 6)
  pin(lead, a)
  _ = seek_repair(lead, b)

  // No two open offers share an access point. If accepting one made another stale, the access test
  // would blame the background task's change on whoever called next.
  for (band, channel) in [("2.4", 1), ("5", 36), ("6", 1)] {
    pair = ["c", "d"].map(end => "{name}-{end}{band[..1]}")
    for id in pair {
      _ = post_point(lead, id, channel, band: band, building: name)
    }

    _ = measure(technician, pair[0], pair[1], -60)
    _ = lead.post("/repairs", json.object().put("building", name).put("band", band).finish())
  }

  // This offer has two changes, so one can be left out.
  annex = "{name}-annex"
  rooms = ["e", "f", "g", "h"].map(room => "{name}-{room}")
  for id in rooms { _ = post_point(lead, id, 1, building: annex) }
  for pair in rooms.chunks(2) { _ = measure(technician, pair[0], pair[1], -60) }
  whole = lead.post("/repairs", json.object().put("building", annex).finish())
  shorter = leave_out(lead, whole, [whole.text_at("changes.0.access_point")])
  _ = post_decision(lead, shorter, :dismiss)

  field_work = "/plan /edits /measurements /access-points/:id/measurements /interference"
  lead_only = "/* except {field_work} /login /logout /password /healthz"
  Customer {
    people: [lead, technician],
    refused: [(technician, lead_only), (removed, "/* except /login /healthz")],
  }
}

test "strangers and removed technicians are kept out, and technicians from the lead's routes" {
  set_time_limit(5m)
  access_test.run(with_server, set_up_team, [:shared("/*")])
}

test "no sequence of requests breaks a rule" (seed: request_search.Seed) {
  set_time_limit(5m)
  request_search.run(with_server, seed, set_up_team)
}
