import tasks
import server/scenarios
import ../samples { noon, two_channels_a_band }
import ../scenes {
  decide, hire, measure, path_of, pin, post_decision, proposal, refusal, retune, revision_seen,
  score, seek_repair, set_up, with_server,
}

with scenarios

test "the lead asks for a repair, and accepting it lowers the score" {
  with_server(() => {
    lead = set_up([("a", 1), ("b", 1)])
    _ = measure(lead, "a", "b", -60)
    offer = seek_repair(lead, "a")
    expect offer.json_at("changes") == `[{"access_point":"a","from_channel":1,"to_channel":6}]`
    expect offer.int_at("lowers_score_by") == 700 and score(lead) == 700
    expect path_of(seek_repair(lead, "a")) == path_of(offer)
    for field in ["scope", "score_before", "complete"] { expect offer.json_at(field) == "null" }

    expect post_decision(hire(lead, "ann"), offer, :accept).status() == 403
    expect post_decision(lead, offer, :accept).text_at("status") == "accepted"
    expect score(lead) == 0
    expect refusal(post_decision(lead, offer, :accept)) == (409, "already_decided")
    expect lead.get("/repairs").int_at("repairs.size") == 0
    expect lead.get("/repairs?status=accepted").text_at("repairs.0.id") == offer.text_at("id")
  })
}

test "there's no repair of an access point that's pinned, unmeasured or unknown" {
  with_server(() => {
    lead = set_up([("a", 1), ("b", 1), ("c", 1)])
    _ = measure(lead, "a", "b", -60)
    pin(lead, "a")
    for id in ["a", "c"] { expect refusal(seek_repair(lead, id)) == (409, "no_repair") }
    expect seek_repair(lead, "z").status() == 404
  })
}

test "a repair is refused after a neighbor is edited" {
  with_server(() => {
    lead = set_up([("a", 1), ("b", 1)])
    _ = measure(lead, "a", "b", -60)
    offer = seek_repair(lead, "a")
    _ = retune(lead, revision_seen(lead), "b", 6)
    expect lead.get(path_of(offer)).text_at("status") == "stale"
    expect lead.get("/repairs").int_at("repairs.size") == 0
    expect refusal(post_decision(lead, offer, :accept)) == (409, "stale_repair")
    expect score(lead) == 0
  })
}

test "a dismissed repair can't be accepted" {
  with_server(() => {
    lead = set_up([("a", 1), ("b", 1)])
    _ = measure(lead, "a", "b", -60)
    offer = seek_repair(lead, "a")
    expect post_decision(lead, offer, :dismiss).text_at("status") == "dismissed"
    expect refusal(post_decision(lead, offer, :accept)) == (409, "already_decided")
  })
}

// Together they'd put both access points on channel 6.
test "of two neighbors' repairs that are accepted at the same time, one is refused" {
  with_server(() => {
    lead = set_up([("a", 1), ("b", 1)])
    _ = measure(lead, "a", "b", -60)
    both = ["a", "b"].map(from => seek_repair(lead, from))
    statuses = simulate(only: [], () => {
      tasks.map_index(2, i => post_decision(lead, both[i], :accept).status())
    })

    expect statuses.sorted() == [200, 409] and score(lead) == 0
  })
}

test "the lead is shown a whole chain, and accepting it changes the plan in just that way" {
  with_server(() => {
    // The only channel that's free for a is b's, and b can move on to 11.
    lead = set_up([("a", 1), ("b", 6), ("far", 1), ("on-1", 1), ("on-11", 11)])
    for id in ["on-1", "on-11"] { pin(lead, id) }
    for source in ["b", "on-1", "on-11"] { _ = measure(lead, "a", source, -60) }
    _ = measure(lead, "b", "on-1", -60)
    calculated_at = revision_seen(lead)
    offer = seek_repair(lead, "a")
    _ = retune(lead, calculated_at, "far", 3)

    shown = lead.get(path_of(offer))
    expect shown.json_at("changes")
      == `[{"access_point":"a","from_channel":1,"to_channel":6},`
        + `{"access_point":"b","from_channel":6,"to_channel":11}]`
    expect shown.json_at("relied_on") == `["a","b","on-1","on-11"]`
    expect shown.int_at("calculated_at_revision") == calculated_at
    expect shown.int_at("lowers_score_by") == 700 and score(lead) == 700
    expect lead.get("/repairs").json_at("repairs.0") == shown.body

    decide(lead, offer, :accept)
    expect score(lead) == 0
    saved = lead.get("/plan")
    expect List.filled_by(5, i => saved.int_at("access_points.{i}.channel")) == [6, 11, 3, 1, 11]
    expect saved.text_at("access_points.0.channel_edit.author") == "lead"
    expect saved.int_at("access_points.0.channel_edit.base_revision") == calculated_at
  })
}

test "a repair that's sought and accepted during a pin moves nothing once it's pinned" {
  with_server(() => {
    lead = set_up([("a", 1), ("b", 1)])
    _ = measure(lead, "a", "b", -60)
    channel_of_a = "access_points.0.channel"
    (when_pinned, outcome) = simulate(
      only: [],
      () => tasks.all(
        () => {
          pin(lead, "a")
          lead.get("/plan").int_at(channel_of_a)
        },
        () => {
          var reply = seek_repair(lead, "a")
          if reply.status() == 200 { reply = post_decision(lead, reply, :accept) }

          reply.text_at(if reply.status() == 200 { "status" } else { "error" })
        },
      ),
    )

    expect lead.get("/plan").int_at(channel_of_a) == when_pinned
    expect if when_pinned == 6 {
      outcome == "accepted"
    } else {
      ["no_repair", "stale_repair"].has(outcome)
    }
  })
}

test "a small repair drops a change that does harm or nothing, even of where it was asked from" {
  with_server(() => {
    lead = set_up([("a", 1), ("b", 6), ("c", 6)], two_channels_a_band)
    pin(lead, "c")
    for (listener, source, signal) in [("b", "c", -50), ("a", "b", -90), ("a", "c", -70)] {
      _ = measure(lead, listener, source, signal)
    }

    expect proposal(seek_repair(lead, "a")) == ("b>1", 800)
    for source in ["b", "c"] { _ = measure(lead, "a", source, -80, noon + 1m) }
    expect proposal(seek_repair(lead, "a")) == ("b>1", 600)
  })
}
