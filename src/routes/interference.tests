import server/scenarios
import ../scenes { measure, retune, revision_seen, set_up, with_server }

with scenarios

test "the report scores both directions" {
  with_server(() => {
    lead = set_up([("a", 1), ("b", 1)])
    expect lead.get("/interference").int_at("score") == 0
    _ = measure(lead, "a", "b", -60)
    _ = measure(lead, "b", "a", -70)
    expect lead.get("/interference").int_at("score") == (35 + 25) * 20
  })
}

test "a measurement that arrives after two edits shows that they clash" {
  with_server(() => {
    lead = set_up([("a", 1), ("b", 11), ("c", 1), ("d", 1)])
    base = revision_seen(lead)
    for id in ["a", "b"] { _ = retune(lead, base, id, 6) }
    _ = measure(lead, "c", "d", -50)
    expect lead.get("/interference?clashes_only=true").int_at("count") == 0

    _ = measure(lead, "b", "a", -60)
    found = lead.get("/interference?clashes_only=true")
    expect found.int_at("count") == 1 and found.int_at("pairs.0.score") == 700
    expect found.text_at("pairs.0.first.id") == "a" and found.text_at("pairs.0.second.id") == "b"

    everything = lead.get("/interference")
    expect everything.json_at("pairs.0.clash") == "false"
      and everything.json_at("pairs.1.clash") == "true"
    expect lead.get("/interference?building=Lincoln").int_at("count") == 2
    expect lead.get("/interference?building=Adams").int_at("count") == 0
    expect lead.get("/interference?limit=1").int_at("pairs.size") == 1
    expect lead.get("/interference?offset=1").json_at("pairs") == found.json_at("pairs")
    expect lead.get("/interference?offset=3").json_at("pairs") == "[]"
  })
}
