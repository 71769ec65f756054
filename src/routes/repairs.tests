import json
import tasks
import server/scenarios { Reply, kill, start }
import ../samples { noon, two_channels_a_band }
import ../scenes {
  Decision, DrawnRoom, decide, hire, leave_out, measure, path_of, pin, post_decision, post_point,
  proposal, refusal, retune, revision_seen, score, seek_lincoln, seek_repair, set_up,
  set_up_district, set_up_rooms, set_up_swap, settled_offers, turn_down, with_server,
}

with scenarios

test "the lead asks for a repair, and accepting it lowers the score" {
  with_server(() => {
    lead = set_up([("a", 1), ("b", 1)])
    _ = measure(lead, "a", "b", -60)
    offer = seek_repair(lead, "a")
    expect offer.json_at("changes") == `[{"access_point":"a","from_channel":1,"to_channel":6}]`
    expect offer.int_at("lowers_score_by") == 700 and score(lead) == 700
    expect path_of(seek_repair(lead, "a")) == path_of(offer)
    for field in ["scope", "score_before", "complete"] { expect offer.json_at(field) == "null" }

    expect post_decision(hire(lead, "ann"), offer, :accept).status() == 403
    expect post_decision(lead, offer, :accept).text_at("status") == "accepted"
    expect score(lead) == 0
    expect refusal(post_decision(lead, offer, :accept)) == (409, "already_decided")
    expect lead.get("/repairs").int_at("repairs.size") == 0
    expect lead.get("/repairs?status=accepted").text_at("repairs.0.id") == offer.text_at("id")
  })
}

test "there's no repair of an access point that's pinned, unmeasured or unknown" {
  with_server(() => {
    lead = set_up([("a", 1), ("b", 1), ("c", 1)])
    _ = measure(lead, "a", "b", -60)
    pin(lead, "a")
    for id in ["a", "c"] { expect refusal(seek_repair(lead, id)) == (409, "no_repair") }
    expect seek_repair(lead, "z").status() == 404
  })
}

test "a repair is refused after a neighbor is edited" {
  with_server(() => {
    lead = set_up([("a", 1), ("b", 1)])
    _ = measure(lead, "a", "b", -60)
    offer = seek_repair(lead, "a")
    _ = retune(lead, revision_seen(lead), "b", 6)
    expect lead.get(path_of(offer)).text_at("status") == "stale"
    expect lead.get("/repairs").int_at("repairs.size") == 0
    expect refusal(post_decision(lead, offer, :accept)) == (409, "stale_repair")
    expect score(lead) == 0
  })
}

test "a dismissed repair can't be accepted" {
  with_server(() => {
    lead = set_up([("a", 1), ("b", 1)])
    _ = measure(lead, "a", "b", -60)
    offer = seek_repair(lead, "a")
    expect post_decision(lead, offer, :dismiss).text_at("status") == "dismissed"
    expect refusal(post_decision(lead, offer, :accept)) == (409, "already_decided")
  })
}

// Together they'd put both access points on channel 6.
test "of two neighbors' repairs that are accepted at the same time, one is refused" {
  with_server(() => {
    lead = set_up([("a", 1), ("b", 1)])
    _ = measure(lead, "a", "b", -60)
    both = ["a", "b"].map(from => seek_repair(lead, from))
    statuses = simulate(only: [], () => {
      tasks.map_index(2, i => post_decision(lead, both[i], :accept).status())
    })

    expect statuses.sorted() == [200, 409] and score(lead) == 0
  })
}

test "the lead is shown a whole chain, and accepting it changes the plan in just that way" {
  with_server(() => {
    // The only channel that's free for a is b's, and b can move on to 11.
    lead = set_up([("a", 1), ("b", 6), ("far", 1), ("on-1", 1), ("on-11", 11)])
    for id in ["on-1", "on-11"] { pin(lead, id) }
    for source in ["b", "on-1", "on-11"] { _ = measure(lead, "a", source, -60) }
    _ = measure(lead, "b", "on-1", -60)
    calculated_at = revision_seen(lead)
    offer = seek_repair(lead, "a")
    _ = retune(lead, calculated_at, "far", 3)

    shown = lead.get(path_of(offer))
    expect shown.json_at("changes")
      == `[{"access_point":"a","from_channel":1,"to_channel":6},`
        + `{"access_point":"b","from_channel":6,"to_channel":11}]`
    expect shown.json_at("relied_on") == `["a","b","on-1","on-11"]`
    expect shown.int_at("calculated_at_revision") == calculated_at
    expect shown.int_at("lowers_score_by") == 700 and score(lead) == 700
    expect lead.get("/repairs").json_at("repairs.0") == shown.body

    decide(lead, offer, :accept)
    expect score(lead) == 0
    saved = lead.get("/plan")
    expect List.filled_by(5, i => saved.int_at("access_points.{i}.channel")) == [6, 11, 3, 1, 11]
    expect saved.text_at("access_points.0.channel_edit.author") == "lead"
    expect saved.int_at("access_points.0.channel_edit.base_revision") == calculated_at
  })
}

test "a repair that's sought and accepted during a pin moves nothing once it's pinned" {
  with_server(() => {
    lead = set_up([("a", 1), ("b", 1)])
    _ = measure(lead, "a", "b", -60)
    channel_of_a = "access_points.0.channel"
    (when_pinned, outcome) = simulate(
      only: [],
      () => tasks.all(
        () => {
          pin(lead, "a")
          lead.get("/plan").int_at(channel_of_a)
        },
        () => {
          var reply = seek_repair(lead, "a")
          if reply.status() == 200 { reply = post_decision(lead, reply, :accept) }

          reply.text_at(if reply.status() == 200 { "status" } else { "error" })
        },
      ),
    )

    expect lead.get("/plan").int_at(channel_of_a) == when_pinned
    expect if when_pinned == 6 {
      outcome == "accepted"
    } else {
      ["no_repair", "stale_repair"].has(outcome)
    }
  })
}

test "a small repair drops a change that does harm or nothing, even of where it was asked from" {
  with_server(() => {
    lead = set_up([("a", 1), ("b", 6), ("c", 6)], two_channels_a_band)
    pin(lead, "c")
    for (listener, source, signal) in [("b", "c", -50), ("a", "b", -90), ("a", "c", -70)] {
      _ = measure(lead, listener, source, signal)
    }

    expect proposal(seek_repair(lead, "a")) == ("b>1", 800)
    for source in ["b", "c"] { _ = measure(lead, "a", source, -80, noon + 1m) }
    expect proposal(seek_repair(lead, "a")) == ("b>1", 600)
  })
}

// The offer as other routes show it, given that its reply warns of nothing.
fn without_warning(shorter: Reply) -> Text { shorter.body.replace(`,"worse_for":[]`, "") }

test "a shorter offer leaves the first and the plan alone, outlasts a restart and can be accepted" {
  with_server(() => {
    lead = set_up_district()
    (before, first) = (lead.get("/plan"), seek_lincoln(lead))
    shorter = leave_out(lead, first, ["d"])
    expect shorter.status() == 200 and path_of(shorter) != path_of(first)
    expect proposal(shorter) == ("b>6 f>44 h>6", 1_700)
    expect shorter.json_at("relied_on") == `["a","b","e","f","g","h"]`
    expect shorter.int_at("score_before") == 2_400 and shorter.json_at("complete") == "false"
    expect lead.get("/repairs").json_at("repairs") == "[{first.body},{without_warning(shorter)}]"
    expect lead.get("/plan").body == before.body

    kill()
    start([])
    expect leave_out(lead, first, ["d"]).body == shorter.body

    decide(lead, shorter, :accept)
    after = lead.get("/plan")
    expect after.int_at("revision") == before.int_at("revision") + 1 and score(lead) == 900
    expect after.text_at("access_points.3.id") == "d"
    expect after.json_at("access_points.3") == before.json_at("access_points.3")
    expect lead.get(path_of(first)).text_at("status") == "stale"
  })
}

test "a shorter offer can be shortened again, and outlasts the dismissal of the longer ones" {
  with_server(() => {
    lead = set_up_district()
    first = seek_lincoln(lead)
    second = leave_out(lead, first, ["h", "d", "h"])
    expect proposal(second) == ("b>6 f>44", 1_400)

    third = leave_out(lead, second, ["f"])
    expect proposal(third) == ("b>6", 900) and third.json_at("relied_on") == `["a","b"]`
    expect third.json_at("scope") == first.json_at("scope")
    expect leave_out(lead, first, ["d", "f", "h", "f"]).body == third.body

    for longer in [first, second] { decide(lead, longer, :dismiss) }
    decide(lead, third, :accept)
    expect score(lead) == 1_700
  })
}

test "a shorter offer has the first one's revision, but only goes stale by what it relies on" {
  with_server(() => {
    lead = set_up_district()
    first = seek_lincoln(lead)
    turn_down(lead, "x")
    (without_d, without_h) = (leave_out(lead, first, ["d"]), leave_out(lead, first, ["h"]))
    expect without_d.int_at("calculated_at_revision") == first.int_at("calculated_at_revision")

    // It's refused both before the background task has marked it stale, and after.
    turn_down(lead, "c")
    expect refusal(leave_out(lead, first, ["b"])) == (409, "stale_repair")
    expect refusal(leave_out(lead, first, ["d"])) == (409, "stale_repair")
    expect settled_offers(lead).size == 1
    expect lead.get("/repairs").json_at("repairs") == "[{without_warning(without_d)}]"
    expect refusal(leave_out(lead, first, ["d"])) == (409, "stale_repair")
    expect refusal(post_decision(lead, without_h, :accept)) == (409, "stale_repair")

    decide(lead, without_d, :accept)
    expect score(lead) == 900
  })
}

test "a shorter offer's gain and neighbors count what was left out as staying where it is" {
  with_server(() => {
    lead = set_up([("u", 1), ("v", 1), ("w", 1)], two_channels_a_band)
    pin(lead, "w")
    for id in ["u", "v"] { _ = measure(lead, "w", id, -50) }
    _ = measure(lead, "u", "v", -90)
    first = seek_lincoln(lead)
    expect score(lead) == 1_900 and proposal(first) == ("u>6 v>6", 1_800)

    shorter = leave_out(lead, first, ["v"])
    expect proposal(shorter) == ("u>6", 1_000) and shorter.json_at("relied_on") == `["u","v","w"]`
    decide(lead, shorter, :accept)
    expect score(lead) == 900
  })
}

test "a small offer that's shortened is still a small one" {
  with_server(() => {
    lead = set_up([("p", 1), ("q", 1), ("r", 6)], two_channels_a_band)
    pin(lead, "p")
    _ = measure(lead, "p", "q", -50)
    _ = measure(lead, "q", "r", -80)
    first = seek_repair(lead, "q")
    expect proposal(first) == ("q>6 r>1", 900)

    shorter = leave_out(lead, first, ["r"])
    expect proposal(shorter) == ("q>6", 600)
    for field in ["scope", "score_before", "complete"] { expect shorter.json_at(field) == "null" }
    decide(lead, shorter, :accept)
    expect score(lead) == 300
  })
}

test "only the lead shortens an offer, by some but not all of its changes, while it's undecided" {
  decision = each(Decision.all)
  with_server(() => {
    lead = set_up_district()
    first = seek_lincoln(lead)
    for ids in [`[]`, `["a"]`, `["d","zz"]`, `["b","d","f","h"]`, `["D"]`, `[""]`, `"d"`, `null`] {
      expect lead.post("{path_of(first)}/without", `{"access_points":` + ids + "}").status() == 400
    }

    expect leave_out(hire(lead, "ann"), first, ["d"]).status() == 403
    expect lead.post("/repairs/unknown/without", `{"access_points":["d"]}`).status() == 404
    expect lead.get("/repairs").json_at("repairs") == "[{first.body}]"

    decide(lead, first, decision)
    for id in ["d", "zz"] {
      expect refusal(leave_out(lead, first, [id])) == (409, "already_decided")
    }
  })
}

test "an offer isn't shortened to changes that wouldn't lower the score" {
  is_small = each(true, false)
  with_server(() => {
    lead = set_up_swap("Lincoln")
    first = if is_small { seek_repair(lead, "q") } else { seek_lincoln(lead) }
    for id in ["q", "r"] {
      expect refusal(leave_out(lead, first, [id])) == (409, "no_repair")
    }

    expect lead.get("/repairs").json_at("repairs") == "[{first.body}]" and score(lead) == 300
  })
}

test "a matching open offer is given back with its own revision, but a dismissed one isn't" {
  with_server(() => {
    lead = set_up_district()
    first = seek_lincoln(lead)
    shorter = leave_out(lead, first, ["d"])
    decide(lead, first, :dismiss)
    turn_down(lead, "x")
    later = seek_lincoln(lead)
    expect leave_out(lead, later, ["d"]).body == shorter.body

    decide(lead, shorter, :dismiss)
    again = leave_out(lead, later, ["d"])
    expect path_of(again) != path_of(shorter) and proposal(again) == proposal(shorter)
    expect again.int_at("calculated_at_revision") == revision_seen(lead)
  })
}

test "two requests to leave out the same room at the same time get one offer" {
  with_server(() => {
    lead = set_up_district()
    first = seek_lincoln(lead)
    paths = simulate(only: [], () => {
      tasks.map_index(2, _ => path_of(leave_out(lead, first, ["d"])))
    })

    expect paths[0] == paths[1]
  })
}

test "an offer that's shortened as it's accepted leaves no open offer" {
  with_server(() => {
    lead = set_up_district()
    first = seek_lincoln(lead)
    (shorter, _) = simulate(only: [], () => {
      tasks.all(() => leave_out(lead, first, ["d"]), () => decide(lead, first, :accept))
    })

    expect shorter.status() == 200 or refusal(shorter) == (409, "already_decided")
    expect lead.get("/repairs").int_at("repairs.size") == 0 and score(lead) == 200
  })
}

test "the lead is told when a room that's left out would get worse" {
  with_server(() => {
    lead = set_up_swap("Lincoln")
    for id in ["a", "b"] { _ = post_point(lead, id, 1) }
    pin(lead, "a")
    _ = measure(lead, "a", "b", -50)
    first = seek_lincoln(lead)
    expect proposal(first) == ("b>6 q>6 r>1", 1_200)

    shorter = leave_out(lead, first, ["r"])
    expect proposal(shorter) == ("b>6 q>6", 300)
    expect shorter.json_at("worse_for") == `[{"access_point":"r","rises_by":900}]`
    expect leave_out(lead, first, ["r", "r"]).body == shorter.body

    shortest = leave_out(lead, first, ["r", "q"])
    expect proposal(shortest) == ("b>6", 900) and shortest.json_at("worse_for") == "[]"

    others = [first, lead.get("/repairs"), post_decision(lead, shorter, :accept)]
    for reply in others {
      expect reply.status() == 200 and not reply.contains("worse_for")
    }
  })
}

test "shortening again doesn't warn of the room that was left out the first time" {
  with_server(() => {
    lead = set_up_swap("Lincoln")
    for (listener, source) in [("a", "b"), ("c", "d")] {
      for id in [listener, source] { _ = post_point(lead, id, 1) }
      pin(lead, listener)
      _ = measure(lead, listener, source, -50)
    }

    first = seek_lincoln(lead)
    expect proposal(first) == ("b>6 d>6 q>6 r>1", 2_100)
    shorter = leave_out(lead, first, ["r"])
    expect proposal(shorter) == ("b>6 d>6 q>6", 1_200)
    expect shorter.json_at("worse_for") == `[{"access_point":"r","rises_by":900}]`
    shortest = leave_out(lead, shorter, ["d"])
    expect proposal(shortest) == ("b>6 q>6", 300) and shortest.json_at("worse_for") == "[]"
  })
}

fn own_interference(report: Reply, id: Str) -> Int {
  List
    .filled_by(report.int_at("count"), i => "pairs.{i}")
    .filter(pair => ["first", "second"].any(end => report.text_at("{pair}.{end}.id") == id))
    .sum(pair => report.int_at("{pair}.score"))
}

test "accepting a shorter offer makes what was left out worse by just what the lead was told" (
  rooms: [DrawnRoom; 6],
  picks: [u8; 3],
  picks_just_one: Bool,
) {
  set_time_limit(5m)
  with_server(() => {
    lead = set_up_rooms(rooms.map(room => DrawnRoom { ..room, is_pinned: false }))
    first = seek_lincoln(lead)
    if first.status() != 200 { return }
    named = picks.first_items(if picks_just_one { 1 } else { 3 }).map(pick => {
      first.text_at("changes.{Int(pick) % first.int_at("changes.size")}.access_point")
    })

    (shorter, before) = (leave_out(lead, first, named), lead.get("/interference"))
    if shorter.status() is 400 | 409 { return }
    decide(lead, shorter, :accept)
    after = lead.get("/interference")
    rises = Set.of(named).keys().sorted().filter_map(id => {
      rise = own_interference(after, id) - own_interference(before, id)
      if rise <= 0 { return none }
      some(json.object().put("access_point", id).put("rises_by", rise).finish())
    })

    expect shorter.json_at("worse_for") == "[{rises.join(",")}]"
  })
}
