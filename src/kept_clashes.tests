// A clash that an accepted repair doesn't end stays a clash.
import server/scenarios { TestClient, kill, start }
import ./samples { few_channels, noon, two_channels_a_band }
import ./scenes {
  decide, hire, measure, only_offer, outcomes_of, pin, post_point, proposal, retune, revision_seen,
  score, seek_lincoln, set_power, set_up, with_server,
}

with scenarios

// Returns each pair in the report, with its score and whether it's a clash.
fn pairs_listed(lead: TestClient) -> List<(Text, Text, Int, Bool)> {
  report = lead.get("/interference")
  pairs = List.filled_by(report.int_at("count"), i => {
    (first, second) = (report.text_at("pairs.{i}.first.id"), report.text_at("pairs.{i}.second.id"))
    (first, second, report.int_at("pairs.{i}.score"), report.json_at("pairs.{i}.clash") == "true")
  })

  expect lead.get("/interference?clashes_only=true").int_at("count") == pairs.count(it => it.3)
  pairs
}

fn accept_only_offer(lead: TestClient, id: Str, to_channel: Int, gain: Int) {
  shown = only_offer(lead)
  expect proposal(shown) == ("{id}>{to_channel}", gain)
  decide(lead, shown, :accept)
}

// b clashes with a and c, which are pinned. Its repair gets it away from a, but closer to c, and
// onto the channel of d, if there is one.
fn repair_one_of_two_clashes(has_d: Bool = false) -> TestClient {
  lead = set_up([("a", 1), ("b", 3), ("c", 6)], few_channels)
  for id in ["a", "c"] { pin(lead, id) }
  _ = measure(lead, "a", "b", -50)
  _ = measure(lead, "b", "c", -85)
  if has_d {
    _ = post_point(lead, "d", 6)
    pin(lead, "d")
    _ = measure(lead, "b", "d", -90)
  }

  base = revision_seen(lead)
  for (id, channel) in [("a", 6), ("b", 6), ("c", 3)] { _ = retune(lead, base, id, channel) }
  if has_d { _ = retune(lead, base, "d", 1) }
  expect pairs_listed(lead) == [("a", "b", 900, true), ("b", "c", 50, true)]
  accept_only_offer(lead, "b", 1, if has_d { 750 } else { 850 })
  lead
}

test "a clash that a repair didn't end stays one, and is searched, even after a restart" {
  with_server(() => {
    lead = repair_one_of_two_clashes()
    expect pairs_listed(lead) == [("b", "c", 100, true)]

    kill()
    start([])
    pin(lead, "c", is_pinned: false)
    accept_only_offer(lead, "c", 6, 100)
    expect score(lead) == 0
  })
}

test "a clash that a repair didn't end outlasts measurements, but not an applied edit" {
  with_server(() => {
    lead = repair_one_of_two_clashes()
    _ = measure(lead, "b", "c", -120, noon + 1m)
    expect pairs_listed(lead).is_empty()
    _ = measure(lead, "b", "c", -85, noon + 2m)
    expect pairs_listed(lead) == [("b", "c", 100, true)]

    base = revision_seen(lead)
    same = set_power(lead, base, "c", 15)
    expect outcomes_of(same) == "unchanged"
    expect same.json_at("results.0.clashes_with") == `["b"]`

    quieter = set_power(lead, base, "c", 10)
    expect outcomes_of(quieter) == "applied"
    expect pairs_listed(lead) == [("b", "c", 50, false)]
  })
}

test "interference that a repair begins isn't a clash" {
  with_server(() => {
    lead = repair_one_of_two_clashes(has_d: true)
    expect pairs_listed(lead) == [("b", "c", 100, true), ("b", "d", 100, false)]
  })
}

test "a building's repair keeps a clash that it doesn't end, and conflicts with an offline edit" {
  with_server(() => {
    lead = set_up([("u", 6), ("v", 6), ("w", 1)], two_channels_a_band)
    pin(lead, "w")
    for id in ["u", "v"] { _ = measure(lead, "w", id, -50) }
    _ = measure(lead, "u", "v", -90)
    base = revision_seen(lead)
    for id in ["u", "v"] { _ = retune(lead, base, id, 1) }
    ann = hire(lead, "ann")
    downloaded = revision_seen(ann)

    offer = seek_lincoln(lead)
    expect proposal(offer) == ("u>6 v>6", 1_800)
    decide(lead, offer, :accept)
    report = lead.get("/interference")
    expect report.int_at("count") == 1 and report.int_at("pairs.0.score") == 100
    expect (report.text_at("pairs.0.first.id"), report.text_at("pairs.0.second.id")) == ("u", "v")
    expect report.json_at("pairs.0.clash") == "true"
    expect outcomes_of(retune(ann, downloaded, "u", 1)) == "conflict"
  })
}
