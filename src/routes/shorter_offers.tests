// Leaving rooms out of an offer, through the real server. ../harm.tests has `worse_for`.
import tasks
import server/scenarios { Reply, kill, start }
import ../samples { two_channels_a_band }
import ../scenes {
  Decision, decide, hire, leave_out, measure, path_of, pin, post_decision, proposal, refusal,
  revision_seen, score, seek_lincoln, seek_repair, set_up, set_up_district, set_up_swap,
  settled_offers, turn_down, with_server,
}

with scenarios

// The offer as other routes show it, given that its reply warns of nothing.
fn without_warning(shorter: Reply) -> Text { shorter.body.replace(`,"worse_for":[]`, "") }

test "a shorter offer leaves the first and the plan alone, outlasts a restart and can be accepted" {
  with_server(() => {
    lead = set_up_district()
    (before, first) = (lead.get("/plan"), seek_lincoln(lead))
    shorter = leave_out(lead, first, ["d"])
    expect shorter.status() == 200 and path_of(shorter) != path_of(first)
    expect proposal(shorter) == ("b>6 f>44 h>6", 1_700)
    expect shorter.json_at("relied_on") == `["a","b","e","f","g","h"]`
    expect shorter.int_at("score_before") == 2_400 and shorter.json_at("complete") == "false"
    expect lead.get("/repairs").json_at("repairs") == "[{first.body},{without_warning(shorter)}]"
    expect lead.get("/plan").body == before.body

    kill()
    start([])
    expect leave_out(lead, first, ["d"]).body == shorter.body

    decide(lead, shorter, :accept)
    after = lead.get("/plan")
    expect after.int_at("revision") == before.int_at("revision") + 1 and score(lead) == 900
    expect after.text_at("access_points.3.id") == "d"
    expect after.json_at("access_points.3") == before.json_at("access_points.3")
    expect lead.get(path_of(first)).text_at("status") == "stale"
  })
}

test "a shorter offer can be shortened again, and outlasts the dismissal of the longer ones" {
  with_server(() => {
    lead = set_up_district()
    first = seek_lincoln(lead)
    second = leave_out(lead, first, ["h", "d", "h"])
    expect proposal(second) == ("b>6 f>44", 1_400)

    third = leave_out(lead, second, ["f"])
    expect proposal(third) == ("b>6", 900) and third.json_at("relied_on") == `["a","b"]`
    expect third.json_at("scope") == first.json_at("scope")
    expect leave_out(lead, first, ["d", "f", "h", "f"]).body == third.body

    for longer in [first, second] { decide(lead, longer, :dismiss) }
    decide(lead, third, :accept)
    expect score(lead) == 1_700
  })
}

test "a shorter offer has the first one's revision, but only goes stale by what it relies on" {
  with_server(() => {
    lead = set_up_district()
    first = seek_lincoln(lead)
    turn_down(lead, "x")
    (without_d, without_h) = (leave_out(lead, first, ["d"]), leave_out(lead, first, ["h"]))
    expect without_d.int_at("calculated_at_revision") == first.int_at("calculated_at_revision")

    // It's refused both before the background task has marked it stale, and after.
    turn_down(lead, "c")
    expect refusal(leave_out(lead, first, ["b"])) == (409, "stale_repair")
    expect refusal(leave_out(lead, first, ["d"])) == (409, "stale_repair")
    expect settled_offers(lead).size == 1
    expect lead.get("/repairs").json_at("repairs") == "[{without_warning(without_d)}]"
    expect refusal(leave_out(lead, first, ["d"])) == (409, "stale_repair")
    expect refusal(post_decision(lead, without_h, :accept)) == (409, "stale_repair")

    decide(lead, without_d, :accept)
    expect score(lead) == 900
  })
}

test "a shorter offer's gain and neighbors count what was left out as staying where it is" {
  with_server(() => {
    lead = set_up([("u", 1), ("v", 1), ("w", 1)], two_channels_a_band)
    pin(lead, "w")
    for id in ["u", "v"] { _ = measure(lead, "w", id, -50) }
    _ = measure(lead, "u", "v", -90)
    first = seek_lincoln(lead)
    expect score(lead) == 1_900 and proposal(first) == ("u>6 v>6", 1_800)

    shorter = leave_out(lead, first, ["v"])
    expect proposal(shorter) == ("u>6", 1_000) and shorter.json_at("relied_on") == `["u","v","w"]`
    decide(lead, shorter, :accept)
    expect score(lead) == 900
  })
}

test "a small offer that's shortened is still a small one" {
  with_server(() => {
    lead = set_up([("p", 1), ("q", 1), ("r", 6)], two_channels_a_band)
    pin(lead, "p")
    _ = measure(lead, "p", "q", -50)
    _ = measure(lead, "q", "r", -80)
    first = seek_repair(lead, "q")
    expect proposal(first) == ("q>6 r>1", 900)

    shorter = leave_out(lead, first, ["r"])
    expect proposal(shorter) == ("q>6", 600)
    for field in ["scope", "score_before", "complete"] { expect shorter.json_at(field) == "null" }
    decide(lead, shorter, :accept)
    expect score(lead) == 300
  })
}

test "only the lead shortens an offer, by some but not all of its changes, while it's undecided" {
  decision = each(Decision.all)
  with_server(() => {
    lead = set_up_district()
    first = seek_lincoln(lead)
    for ids in [`[]`, `["a"]`, `["d","zz"]`, `["b","d","f","h"]`, `["D"]`, `[""]`, `"d"`, `null`] {
      expect lead.post("{path_of(first)}/without", `{"access_points":` + ids + "}").status() == 400
    }

    expect leave_out(hire(lead, "ann"), first, ["d"]).status() == 403
    expect lead.post("/repairs/unknown/without", `{"access_points":["d"]}`).status() == 404
    expect lead.get("/repairs").json_at("repairs") == "[{first.body}]"

    decide(lead, first, decision)
    for id in ["d", "zz"] {
      expect refusal(leave_out(lead, first, [id])) == (409, "already_decided")
    }
  })
}

test "an offer isn't shortened to changes that wouldn't lower the score" {
  is_small = each(true, false)
  with_server(() => {
    lead = set_up_swap("Lincoln")
    first = if is_small { seek_repair(lead, "q") } else { seek_lincoln(lead) }
    for id in ["q", "r"] {
      expect refusal(leave_out(lead, first, [id])) == (409, "no_repair")
    }

    expect lead.get("/repairs").json_at("repairs") == "[{first.body}]" and score(lead) == 300
  })
}

test "a matching open offer is given back with its own revision, but a dismissed one isn't" {
  with_server(() => {
    lead = set_up_district()
    first = seek_lincoln(lead)
    shorter = leave_out(lead, first, ["d"])
    decide(lead, first, :dismiss)
    turn_down(lead, "x")
    later = seek_lincoln(lead)
    expect leave_out(lead, later, ["d"]).body == shorter.body

    decide(lead, shorter, :dismiss)
    again = leave_out(lead, later, ["d"])
    expect path_of(again) != path_of(shorter) and proposal(again) == proposal(shorter)
    expect again.int_at("calculated_at_revision") == revision_seen(lead)
  })
}

test "two requests to leave out the same room at the same time get one offer" {
  with_server(() => {
    lead = set_up_district()
    first = seek_lincoln(lead)
    paths = simulate(only: [], () => {
      tasks.map_index(2, _ => path_of(leave_out(lead, first, ["d"])))
    })

    expect paths[0] == paths[1]
  })
}

test "an offer that's shortened as it's accepted leaves no open offer" {
  with_server(() => {
    lead = set_up_district()
    first = seek_lincoln(lead)
    (shorter, _) = simulate(only: [], () => {
      tasks.all(() => leave_out(lead, first, ["d"]), () => decide(lead, first, :accept))
    })

    expect shorter.status() == 200 or refusal(shorter) == (409, "already_decided")
    expect lead.get("/repairs").int_at("repairs.size") == 0 and score(lead) == 200
  })
}
