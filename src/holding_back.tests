// Which offers keep a clash from getting its own, and when a dismissed repair comes back.
import server/scenarios { Reply, TestClient, set_disk_fault, wait }
import ./drawn_rooms { crowded_rooms, set_up_rooms }
import ./edits { Edit }
import ./samples { two_channels_a_band }
import ./scenes {
  count_offers, decide, leave_out, measure, moves_of, only_offer, path_of, pin, post_decision,
  post_edits, post_point, proposal, retune, revision_seen, score, seek_lincoln, seek_repair, set_up,
  set_up_clash, set_up_hopeless_clash, settled_offers, with_server,
}

with scenarios

test "a clash that a chain's later move settles gets no offer of its own" {
  with_server(() => {
    lead = set_up([("a", 11), ("b", 11), ("on-1", 11), ("on-6", 11), ("on-11", 11)])
    for id in ["on-1", "on-6", "on-11"] { pin(lead, id) }

    for source in ["b", "on-6", "on-11"] { _ = measure(lead, "a", source, -40) }
    _ = measure(lead, "b", "on-1", -60)
    base = revision_seen(lead)
    for (id, channel) in [("a", 6), ("on-6", 6), ("b", 1), ("on-1", 1)] {
      _ = retune(lead, base, id, channel)
    }

    expect lead.get("/interference?clashes_only=true").int_at("count") == 2
    expect only_offer(lead).int_at("lowers_score_by") == score(lead)
  })
}

test "a clash gets its own offer if another's moves one end without easing it" {
  with_server(() => {
    lead = set_up([("a", 1), ("b", 1), ("c", 1), ("on-6", 6), ("on-11", 11)])
    for id in ["a", "on-6", "on-11"] { pin(lead, id) }
    for (listener, source) in [("a", "b"), ("b", "on-11"), ("c", "on-6"), ("c", "on-11")] {
      _ = measure(lead, listener, source, -40)
    }

    base = revision_seen(lead)
    for (id, channel) in [("a", 6), ("b", 6), ("c", 3)] { _ = retune(lead, base, id, channel) }
    _ = measure(lead, "b", "c", -60)

    // To get away from a, b moves to channel 1, which shares even more with c's channel 3.
    changes = settled_offers(lead).map(offer => offer.json_at("changes"))
    expect changes == [
      `[{"access_point":"b","from_channel":6,"to_channel":1}]`,
      `[{"access_point":"c","from_channel":3,"to_channel":1}]`,
    ]
  })
}

test "a building's offer, open or dismissed, doesn't hold back a clash's own" {
  is_dismissed = each(true, false)
  with_server(() => {
    lead = set_up([("m", 6), ("n", 6)], two_channels_a_band)
    pin(lead, "m")
    _ = measure(lead, "m", "n", -60)
    base = revision_seen(lead)
    for id in ["m", "n"] { _ = retune(lead, base, id, 1) }
    first = seek_lincoln(lead)
    if is_dismissed { decide(lead, first, :dismiss) }

    listed = settled_offers(lead)
    last = if is_dismissed { 0 } else { 1 }
    expect listed.size == last + 1
    small = listed[last]
    expect path_of(small) != path_of(first) and small.json_at("scope") == "null"
    expect proposal(small) == ("n>6", 700)

    again = seek_lincoln(lead)
    expect proposal(again) == ("n>6", 700) and path_of(again) != path_of(small)
    expect (path_of(again) != path_of(first)) == is_dismissed
  })
}

test "a shorter offer holds back a clash's own only if it's a small one" {
  is_small = each(true, false)
  with_server(() => {
    lead = set_up([("p", 6), ("q", 6), ("r", 6), ("far", 6)], two_channels_a_band)
    pin(lead, "p")
    for (listener, source, signal) in [("p", "q", -50), ("q", "r", -80), ("r", "far", -120)] {
      _ = measure(lead, listener, source, signal)
    }

    base = revision_seen(lead)
    for id in ["p", "q"] { _ = retune(lead, base, id, 1) }
    first = if is_small { seek_repair(lead, "q") } else { seek_lincoln(lead) }
    shorter = leave_out(lead, first, ["r"])

    // Only an offer that moves r relies on this one.
    pin(lead, "far")
    paths = settled_offers(lead).map(path_of)
    expect lead.get(path_of(first)).text_at("status") == "stale"
    expect paths.has(path_of(shorter)) and paths.size == if is_small { 1 } else { 2 }
  })
}

test "a dismissed repair isn't offered again until a neighbor changes" {
  with_server(() => {
    lead = set_up_clash()
    decide(lead, only_offer(lead), :dismiss)
    _ = retune(lead, revision_seen(lead), "far", 11)
    expect settled_offers(lead).is_empty()
    _ = measure(lead, "b", "a", -70)
    expect settled_offers(lead).size == 1
  })
}

test "a dismissed repair that moves neither end of its clash only comes back if the lead asks" {
  with_server(() => {
    lead = set_up_hopeless_clash()
    decide(lead, only_offer(lead), :dismiss)
    _ = retune(lead, revision_seen(lead), "far", 6)
    expect settled_offers(lead).is_empty()
    expect path_of(seek_repair(lead, "a")) == path_of(only_offer(lead))
  })
}

// Runs `act` once the search has made its first offer. A slow disk gives it time.
fn during_search(lead: TestClient, act: fn()) {
  set_disk_fault(:slow(20ms))
  while lead.get("/repairs?limit=1").int_at("repairs.size") == 0 { wait(10ms) }
  act()
  expect lead.get("/repairs?limit=1").json_at("searching") == "true"
  set_disk_fault(:ok)
}

// There are `count` loud clashes, and a faint one of m and n, which is searched last.
fn set_up_many_clashes(count: Size, pins_m: Bool) -> TestClient {
  lead = set_up([])
  rooms = List.filled_by(2 * count, i => "p{i}")
  for id in rooms + ["m", "n"] { _ = post_point(lead, id, 40, band: "5") }
  if pins_m { pin(lead, "m") }
  for pair in rooms.chunks(2) { _ = measure(lead, pair[0], pair[1], -50) }
  _ = measure(lead, "m", "n", -80)
  expect settled_offers(lead).is_empty()

  base = revision_seen(lead)
  for id in ["m", "n"] { _ = retune(lead, base, id, 36) }
  for side in 0..2 {
    _ = post_edits(lead, base, rooms.chunks(2)
      .map(pair => Edit { access_point: pair[side], channel: 36 }))
  }

  lead
}

fn dismiss_repair_from_n(lead: TestClient) {
  asked = seek_repair(lead, "n")
  expect proposal(asked) == ("n>40", 300)
  decide(lead, asked, :dismiss)
}

test "a repair that's dismissed during the search isn't offered again" {
  set_time_limit(2m)
  with_server(() => {
    lead = set_up_many_clashes(500, pins_m: true)
    during_search(lead, () => dismiss_repair_from_n(lead))
    _ = settled_offers(lead)
    expect count_offers(lead, "open") == 500
  })
}

test "a repair that's asked for during the search holds back one from the clash's other end" {
  is_dismissed = each(true, false)
  with_server(() => {
    lead = set_up_many_clashes(20, pins_m: false)
    during_search(lead, () => {
      if is_dismissed { dismiss_repair_from_n(lead) } else { _ = seek_repair(lead, "n") }
    })

    expect settled_offers(lead).size == if is_dismissed { 20 } else { 21 }
  })
}

type Pause = Int where 0 <= it <= 12  // in tenths of a second

test "whenever a repair is dismissed, it isn't offered again, and nor is the next best" (
  seed: u64,
  pause: Pause,
) {
  set_time_limit(5m)
  with_server(() => {
    lead = set_up_rooms(crowded_rooms(seed))
    set_disk_fault(:slow(100ms), optional: true)
    wait(100ms * pause)
    var dismissed = List<Reply>()
    for i in 0..6 {
      asked = seek_repair(lead, "r{i}")
      if asked.status() == 200 { dismissed.push(post_decision(lead, asked, :dismiss)) }
    }

    for offer in settled_offers(lead) {
      for earlier in dismissed {
        if earlier.text_at("updated_at") >= offer.text_at("updated_at") { continue }
        expect moves_of(offer) != moves_of(earlier)
      }

      decide(lead, offer, :dismiss)
    }

    _ = retune(lead, revision_seen(lead), "far", 11)
    expect settled_offers(lead).is_empty()
  })
}
