// Buildings' repairs, through the real server. ../sweep.tests judges the search itself.
import tasks
import server/scenarios { kill, start }
import ../samples { two_channels_a_band }
import ../scenes {
  hire, measure, path_of, pin, post_decision, post_point, proposal, refusal, retune, revision_seen,
  score, seek_lincoln, seek_repair, set_up, set_up_district, set_up_swap, settled_offers, turn_down,
  with_server,
}

with scenarios

test "a building gets one offer, which outlasts a restart and is accepted as one edit" {
  with_server(() => {
    lead = set_up_district()
    offer = seek_lincoln(lead)
    expect proposal(offer) == ("b>6 d>6 f>44 h>6", 2_400)
    expect offer.int_at("score_before") == 2_400 and offer.json_at("complete") == "true"
    expect offer.json_at("relied_on") == `["a","b","c","d","e","f","g","h"]`
    expect offer.json_at("scope")
      == `{"building":"Lincoln","floor":null,"band":null,"max_changes":500}`
    expect seek_lincoln(lead).body == offer.body

    kill()
    start([])
    expect seek_lincoln(lead).body == offer.body
    expect lead.post("/repairs", offer.json_at("scope")).body == offer.body
    expect lead.get("/repairs").json_at("repairs") == "[{offer.body}]"

    revision = revision_seen(lead)
    accepted = post_decision(lead, offer, :accept)
    expect accepted.text_at("status") == "accepted" and accepted.int_at("score_before") == 2_400
    expect revision_seen(lead) == revision + 1 and score(lead) == 200
    expect refusal(seek_lincoln(lead)) == (409, "no_repair")
  })
}

test "a floor, a band and a limit each narrow a building's repair" {
  with_server(() => {
    lead = set_up_district()
    for (options, moves, gain, score_before, complete) in [
      (`"floor":2`, "d>6 f>44", 1_200, 1_200, "true"),
      (`"floor":2,"band":"5"`, "f>44", 500, 500, "true"),
      (`"max_changes":2`, "b>6 d>6", 1_600, 2_400, "false"),
      (`"max_changes":4`, "b>6 d>6 f>44 h>6", 2_400, 2_400, "true"),
      (`"max_changes":500`, "b>6 d>6 f>44 h>6", 2_400, 2_400, "true"),
    ] {
      offer = seek_lincoln(lead, options)
      expect proposal(offer) == (moves, gain) and offer.json_at("scope").contains(options)
      expect offer.int_at("score_before") == score_before and offer.json_at("complete") == complete
    }
  })
}

test "a building's repair goes stale by a neighbor in another building, but by nothing further off" {
  with_server(() => {
    lead = set_up_district()
    offer = seek_lincoln(lead)
    turn_down(lead, "x")
    expect lead.get(path_of(offer)).text_at("status") == "open"

    turn_down(lead, "g")
    before = lead.get("/plan").body
    expect refusal(post_decision(lead, offer, :accept)) == (409, "stale_repair")
    expect lead.get("/plan").body == before
  })
}

test "a change elsewhere in the scope leaves an offer as it was, and asking again tells of it" {
  with_server(() => {
    lead = set_up_district()
    first = seek_lincoln(lead, `"max_changes":2`)
    turn_down(lead, "f")
    second = seek_lincoln(lead, `"max_changes":2`)
    expect proposal(second) == proposal(first) and second.int_at("score_before") == 2_300
    expect lead.get(path_of(first)).body == first.body
  })
}

test "a building's repair takes a chain where no single move helps, if the limit allows" {
  with_server(() => {
    lead = set_up_swap("Lincoln")
    expect refusal(seek_lincoln(lead, `"max_changes":1`)) == (409, "no_repair")
    offer = seek_lincoln(lead)
    expect proposal(offer) == ("q>6 r>1", 300)

    small = seek_repair(lead, "q")
    expect small.json_at("changes") == offer.json_at("changes") and path_of(small) != path_of(offer)
  })
}

test "a building's repair takes no chain that leaves the building" {
  with_server(() => {
    lead = set_up_swap("Grant")
    expect refusal(seek_lincoln(lead)) == (409, "no_repair")
    expect proposal(seek_repair(lead, "q")) == ("q>6 r>1", 300)
  })
}

test "a building's repair ends a clash that no one chain can" {
  with_server(() => {
    lead = set_up([("p", 6), ("q", 6), ("r", 6), ("s", 6)], two_channels_a_band)
    pin(lead, "p")
    _ = measure(lead, "p", "q", -60)
    for source in ["r", "s"] { _ = measure(lead, "q", source, -50) }
    base = revision_seen(lead)
    for id in ["p", "q"] { _ = retune(lead, base, id, 1) }
    expect lead.get("/interference?clashes_only=true").int_at("pairs.0.score") == 700

    expect settled_offers(lead).is_empty()
    expect refusal(seek_repair(lead, "q")) == (409, "no_repair")
    expect proposal(seek_lincoln(lead)) == ("q>6 r>1 s>1", 700)
  })
}

test "two requests for a building at the same time get one offer" {
  with_server(() => {
    lead = set_up_district()
    paths = simulate(only: [], () => tasks.map_index(2, _ => path_of(seek_lincoln(lead))))
    expect paths[0] == paths[1]
  })
}

// Together they'd put g and h on channel 6.
test "a building's repair that's accepted during a neighbor's edit is made whole or not at all" {
  with_server(() => {
    lead = set_up_district()
    (base, offer) = (revision_seen(lead), seek_lincoln(lead))
    (edited, accepted) = simulate(
      only: [],
      () => tasks.all(() => retune(lead, base, "g", 6), () => post_decision(lead, offer, :accept)),
    )

    was_edited_first = edited.int_at("results.0.current.channel_edit.revision") == base + 1
    expect (accepted.status(), score(lead))
      == if was_edited_first { (409, 2_300) } else { (200, 500) }
  })
}

test "whatever fails, a building's repair is made whole or not at all" {
  set_time_limit(5m)
  with_server(() => {
    lead = set_up_district()
    offer = seek_lincoln(lead)
    reply = simulate(() => post_decision(lead, offer, :accept))
    if reply.end is :status(200) { expect score(lead) == 200 }
    status = lead.get(path_of(offer)).text_at("status")
    expect score(lead) == if status == "accepted" { 200 } else { 2_600 }
  })
}

test "a request for a building has to be well formed, match something and come from the lead" {
  with_server(() => {
    lead = set_up_district()
    expect lead.post("/repairs", `{"building":"lincoln"}`).status() == 404
    expect seek_lincoln(lead, `"floor":3`).status() == 404
    for options in [
      `"max_changes":0`,
      `"max_changes":501`,
      `"band":"7"`,
      `"floor":201`,
      `"access_point":"b"`,
    ] {
      expect seek_lincoln(lead, options).status() == 400
    }

    for body in [`{}`, `{"building":""}`, `{"floor":1}`] {
      expect lead.post("/repairs", body).status() == 400
    }

    for option in [`"floor":1`, `"band":"2.4"`, `"max_changes":500`] {
      expect lead.post("/repairs", `{"access_point":"b",` + option + "}").status() == 400
    }

    expect seek_lincoln(hire(lead, "ann")).status() == 403
  })
}

test "a scope has at most 500 unpinned access points" {
  set_time_limit(2m)
  with_server(() => {
    lead = set_up([], two_channels_a_band)
    for i in 0..501 { _ = post_point(lead, "r{i}", 1) }
    expect refusal(seek_lincoln(lead)) == (409, "too_large")
    pin(lead, "r0")
    expect refusal(seek_lincoln(lead)) == (409, "no_repair")
  })
}
