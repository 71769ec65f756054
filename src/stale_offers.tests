// What becomes of an offer once it's stale: how it's listed, replaced and forgotten.
import server/scenarios { Reply, day, move_clock, wait }
import ./scenes {
  count_offers, measure, only_offer, path_of, post_decision, post_point, refusal, retune,
  revision_seen, seek_lincoln, set_up, set_up_clash, set_up_district, settled_offers, turn_down,
  with_server,
}

with scenarios

test "an offer outlasts a distant edit, but a stale one is replaced, and forgotten after a week" {
  with_server(() => {
    lead = set_up_clash()
    first = only_offer(lead)
    _ = retune(lead, revision_seen(lead), "far", 11)
    expect only_offer(lead).body == first.body

    _ = measure(lead, "b", "a", -70)
    second = only_offer(lead)
    expect second.int_at("lowers_score_by") == 1_200
    expect lead.get("/repairs?status=stale").text_at("repairs.0.id") == first.text_at("id")
    expect refusal(post_decision(lead, first, :accept)) == (409, "stale_repair")

    move_clock(day * 7)
    wait(5s)
    expect lead.get(path_of(first)).status() == 404 and only_offer(lead).body == second.body
  })
}

test "a building's stale offer is listed as one, and isn't replaced unasked" {
  with_server(() => {
    lead = set_up_district()
    offer = seek_lincoln(lead)
    turn_down(lead, "g")
    expect settled_offers(lead).is_empty()
    expect lead.get("/repairs?status=stale").json_at("repairs.0.scope") == offer.json_at("scope")
  })
}

test "however often a neighbor is edited, only the latest 1,000 stale offers are kept" {
  set_time_limit(2m)
  with_server(() => {
    // There are 40 clashes, and the repair of each relies on the hall.
    lead = set_up([("hall", 1)])
    rooms = List.filled_by(80, i => "r{i}")
    for id in rooms {
      _ = post_point(lead, id, 1)
      _ = measure(lead, id, "hall", -120)
    }

    for pair in rooms.chunks(2) { _ = measure(lead, pair[0], pair[1], -60) }
    base = revision_seen(lead)
    for id in rooms { _ = retune(lead, base, id, 6) }

    var batches = List<List<Reply>>()
    for turn in 0..27 {
      batches.push(settled_offers(lead))
      _ = retune(lead, revision_seen(lead), "hall", [11, 1][turn % 2])
    }

    expect settled_offers(lead).size == 40
    expect count_offers(lead, "stale") == 1_000
    for offer in batches[1] { expect post_decision(lead, offer, :accept).status() == 404 }
    for offer in batches[2] + batches[26] {
      expect refusal(post_decision(lead, offer, :accept)) == (409, "stale_repair")
    }
  })
}
