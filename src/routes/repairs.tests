import tasks
import server/scenarios
import ../scenes {
  hire, measure, refusal, retune, revision_seen, score, seek_repair, set_up, with_server,
}

with scenarios

test "the lead asks for a repair, and accepting it lowers the score" {
  with_server(() => {
    lead = set_up([("a", 1), ("b", 1)])
    _ = measure(lead, "a", "b", -60)
    offered = seek_repair(lead, "a")
    id = offered.text_at("id")
    expect offered.json_at("changes") == `[{"access_point":"a","from_channel":1,"to_channel":6}]`
    expect offered.int_at("lowers_score_by") == 700 and score(lead) == 700
    expect seek_repair(lead, "a").text_at("id") == id

    expect hire(lead, "ann").post("/repairs/{id}/accept", "").status() == 403
    expect lead.post("/repairs/{id}/accept", "").text_at("status") == "accepted"
    expect score(lead) == 0
    expect refusal(lead.post("/repairs/{id}/accept", "")) == (409, "already_decided")
    expect lead.get("/repairs").int_at("repairs.size") == 0
    expect lead.get("/repairs?status=accepted").text_at("repairs.0.id") == id
  })
}

test "there's no repair of an access point that's pinned, unmeasured or unknown" {
  with_server(() => {
    lead = set_up([("a", 1), ("b", 1), ("c", 1)])
    _ = measure(lead, "a", "b", -60)
    _ = lead.put("/access-points/a/pin", `{"pinned":true}`)
    for id in ["a", "c"] { expect refusal(seek_repair(lead, id)) == (409, "no_repair") }
    expect seek_repair(lead, "z").status() == 404
  })
}

test "a repair is refused after a neighbor is edited" {
  with_server(() => {
    lead = set_up([("a", 1), ("b", 1)])
    _ = measure(lead, "a", "b", -60)
    id = seek_repair(lead, "a").text_at("id")
    _ = retune(lead, revision_seen(lead), "b", 6)
    expect lead.get("/repairs/{id}").text_at("status") == "stale"
    expect lead.get("/repairs").int_at("repairs.size") == 0
    expect refusal(lead.post("/repairs/{id}/accept", "")) == (409, "stale_repair")
    expect score(lead) == 0
  })
}

test "a dismissed repair can't be accepted" {
  with_server(() => {
    lead = set_up([("a", 1), ("b", 1)])
    _ = measure(lead, "a", "b", -60)
    id = seek_repair(lead, "a").text_at("id")
    expect lead.post("/repairs/{id}/dismiss", "").text_at("status") == "dismissed"
    expect refusal(lead.post("/repairs/{id}/accept", "")) == (409, "already_decided")
  })
}

// Together they'd put both access points on channel 6.
test "of two neighbors' repairs that are accepted at the same time, one is refused" {
  with_server(() => {
    lead = set_up([("a", 1), ("b", 1)])
    _ = measure(lead, "a", "b", -60)
    ids = ["a", "b"].map(start => seek_repair(lead, start).text_at("id"))
    statuses = simulate(only: [], () => {
      tasks.map_index(2, i => lead.post("/repairs/{ids[i]}/accept", "").status())
    })

    expect statuses.sorted() == [200, 409] and score(lead) == 0
  })
}
