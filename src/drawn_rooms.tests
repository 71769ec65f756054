// Small generated schools, for the tests that run the real server.
import random
import server/scenarios { TestClient }
import ./plan { Plan }
import ./samples { NarrowLowBandRow, heard, noon, plan_with, radio_on, room, sample_channels }
import ./scenes { measure, pin, post_point, retune, revision_seen, set_up }

// At 2.4 GHz and 20 MHz. Each hears the ones before it.
type Loudness = Int where 0 <= it <= 5
pub data DrawnRoom { row: NarrowLowBandRow, is_pinned: Bool, hears: [Loudness; 6] }

// The rooms are r0 and so on, each tuned by a separate upload. Nothing hears the one called far.
pub fn set_up_rooms(rooms: [DrawnRoom]) -> TestClient {
  lead = set_up([("far", 1)])
  for i, drawn in rooms {
    _ = post_point(lead, "r{i}", if drawn.row == 0 { 11 } else { 1 })
    if drawn.is_pinned { pin(lead, "r{i}") }
    for j in 0..i { _ = measure(lead, "r{i}", "r{j}", -95 + 10 * drawn.hears[j]) }
  }

  base = revision_seen(lead)
  for i, drawn in rooms {
    _ = retune(lead, base, "r{i}", sample_channels[drawn.row].number)
  }

  lead
}

// Returns a copy of the server's plan, whose bands, widths and powers have to be the usual ones.
pub fn downloaded_rooms(client: TestClient) -> Plan {
  saved = client.get("/plan")
  var district = plan_with([])
  for i in 0..saved.int_at("access_points.size") {
    (id, channel) =
      (saved.text_at("access_points.{i}.id"), saved.int_at("access_points.{i}.channel"))
    _ = district.add_point(id, room(id), radio_on(channel), "lead")
    district.set_pinned(id, saved.json_at("access_points.{i}.pinned") == "true")
  }

  for id in district.points.all().keys() {
    kept = client.get("/access-points/{id}/measurements")
    for i in 0..kept.int_at("measurements.size") {
      ends = ["listener", "source"].map(end => kept.text_at("measurements.{i}.{end}"))
      _ = district.record(ends[0], ends[1], heard(kept.int_at("measurements.{i}.signal")), noon)
    }
  }

  district
}

// Most hear each other, so channels are scarce.
pub fn crowded_rooms(seed: u64) -> List<DrawnRoom> {
  var rng = random.new(seed)
  List.filled_by(6, i => {
    var drawn = DrawnRoom { row: rng.below(4), is_pinned: rng.below(4) == 0, hears: [0; 6] }
    for j in 0..i { drawn.hears[j] = rng.below(6) }
    drawn
  })
}
