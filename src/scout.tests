import random
import server/scenarios { Reply, TestClient, set_disk_fault, wait }
import ./edits { Edit }
import ./samples { few_channels, noon, sample_channels, two_channels_a_band }
import ./scenes {
  DrawnRoom, count_offers, decide, downloaded_rooms, leave_out, measure, moves_of, only_offer,
  path_of, pin, post_decision, post_edits, post_point, proposal, retune, revision_seen, score,
  seek_lincoln, seek_repair, set_up, set_up_clash, set_up_rooms, settled_offers, with_server,
}
import ./scope { Scope }

with scenarios

test "a clash gets one offer, which changes nothing until it's accepted" {
  with_server(() => {
    lead = set_up_clash()
    offer = only_offer(lead)
    expect score(lead) == 700
    decide(lead, offer, :accept)
    expect score(lead) == 0 and settled_offers(lead).is_empty()
  })
}

test "a clash of two pinned access points gets an offer once either is unpinned" {
  with_server(() => {
    lead = set_up_clash()
    for id in ["a", "b"] { pin(lead, id) }
    expect settled_offers(lead).is_empty()

    freed = each("a", "b")
    pin(lead, freed, is_pinned: false)
    expect only_offer(lead).text_at("changes.0.access_point") == freed
  })
}

// slow/many_buildings.py has offers that are large enough to need this.
test "each building's offer is marked stale in a change of its own" {
  var saved = State { plan: samples.plan_with([("a", 1), ("b", 1)]) }
  _ = saved.plan.record("a", "b", samples.heard(-60), noon)
  :found(large) = repair.find_in(saved.plan, Scope("Lincoln")) else panic("a can move")
  small = Repair { ..large, coverage: none }
  for at, found in [large, small, large, small] {
    saved.offers.insert("{at}", offers.Offer { repair: found, status: :open, updated_at: noon })
  }

  saved.plan.set_pinned("b", true)
  expect Round.of(saved).stale_batches.map(ids => ids.join(" ")) == ["1 3", "0", "2"]
}

test "a dismissed repair isn't offered again until a neighbor changes" {
  with_server(() => {
    lead = set_up_clash()
    decide(lead, only_offer(lead), :dismiss)
    _ = retune(lead, revision_seen(lead), "far", 11)
    expect settled_offers(lead).is_empty()
    _ = measure(lead, "b", "a", -70)
    expect settled_offers(lead).size == 1
  })
}

// Runs `act` once the search has made its first offer. A slow disk gives it time.
fn during_search(lead: TestClient, act: fn()) {
  set_disk_fault(:slow(20ms))
  while lead.get("/repairs?limit=1").int_at("repairs.size") == 0 { wait(10ms) }
  act()
  expect lead.get("/repairs?limit=1").json_at("searching") == "true"
  set_disk_fault(:ok)
}

// There are `count` loud clashes, and a faint one of m and n, which is searched last.
fn set_up_many_clashes(count: Size, pins_m: Bool) -> TestClient {
  lead = set_up([])
  rooms = List.filled_by(2 * count, i => "p{i}")
  for id in rooms + ["m", "n"] { _ = post_point(lead, id, 40, band: "5") }
  if pins_m { pin(lead, "m") }
  for pair in rooms.chunks(2) { _ = measure(lead, pair[0], pair[1], -50) }
  _ = measure(lead, "m", "n", -80)
  expect settled_offers(lead).is_empty()

  base = revision_seen(lead)
  for id in ["m", "n"] { _ = retune(lead, base, id, 36) }
  for side in 0..2 {
    _ = post_edits(lead, base, rooms.chunks(2)
      .map(pair => Edit { access_point: pair[side], channel: 36 }))
  }

  lead
}

fn dismiss_repair_from_n(lead: TestClient) {
  asked = seek_repair(lead, "n")
  expect proposal(asked) == ("n>40", 300)
  decide(lead, asked, :dismiss)
}

test "a repair that's dismissed during the search isn't offered again" {
  set_time_limit(2m)
  with_server(() => {
    lead = set_up_many_clashes(500, pins_m: true)
    during_search(lead, () => dismiss_repair_from_n(lead))
    _ = settled_offers(lead)
    expect count_offers(lead, "open") == 500
  })
}

test "a repair that's asked for during the search holds back one from the clash's other end" {
  is_dismissed = each(true, false)
  with_server(() => {
    lead = set_up_many_clashes(20, pins_m: false)
    during_search(lead, () => {
      if is_dismissed { dismiss_repair_from_n(lead) } else { _ = seek_repair(lead, "n") }
    })

    expect settled_offers(lead).size == if is_dismissed { 20 } else { 21 }
  })
}

test "each clash gets an offer from its better end, and other interference gets none" {
  with_server(() => {
    lead = set_up(
      [("a", 1), ("b", 11), ("c", 1), ("d", 11), ("hub", 1), ("x", 1), ("y", 1)],
      sample_channels.filter(row => row.number != 3),
    )
    for (listener, source, signal) in [
      ("a", "hub", -50),
      ("b", "hub", -55),
      ("c", "d", -60),
      ("x", "y", -40),
    ] {
      _ = measure(lead, listener, source, signal)
    }

    // Moving the hub settles two clashes, where moving a or b would settle one.
    base = revision_seen(lead)
    for id in ["a", "b", "c", "d", "hub"] { _ = retune(lead, base, id, 6) }
    shown = settled_offers(lead)
    expect shown
        .map(it => (it.text_at("changes.0.access_point"), it.int_at("lowers_score_by")))
        .sorted()
      == [("c", 700), ("hub", 1_700)]

    for offer in shown { decide(lead, offer, :accept) }
    expect score(lead) == 1_100 and settled_offers(lead).is_empty()
  })
}

test "a clash gets its own offer if another's moves one end without easing it" {
  with_server(() => {
    lead = set_up([("a", 1), ("b", 1), ("c", 1), ("on-6", 6), ("on-11", 11)])
    for id in ["a", "on-6", "on-11"] { pin(lead, id) }
    for (listener, source) in [("a", "b"), ("b", "on-11"), ("c", "on-6"), ("c", "on-11")] {
      _ = measure(lead, listener, source, -40)
    }

    base = revision_seen(lead)
    for (id, channel) in [("a", 6), ("b", 6), ("c", 3)] { _ = retune(lead, base, id, channel) }
    _ = measure(lead, "b", "c", -60)

    // To get away from a, b moves to channel 1, which shares even more with c's channel 3.
    changes = settled_offers(lead).map(offer => offer.json_at("changes"))
    expect changes == [
      `[{"access_point":"b","from_channel":6,"to_channel":1}]`,
      `[{"access_point":"c","from_channel":3,"to_channel":1}]`,
    ]
  })
}

test "a clash that a chain's later move settles gets no offer of its own" {
  with_server(() => {
    lead = set_up([("a", 11), ("b", 11), ("on-1", 11), ("on-6", 11), ("on-11", 11)])
    for id in ["on-1", "on-6", "on-11"] { pin(lead, id) }

    for source in ["b", "on-6", "on-11"] { _ = measure(lead, "a", source, -40) }
    _ = measure(lead, "b", "on-1", -60)
    base = revision_seen(lead)
    for (id, channel) in [("a", 6), ("on-6", 6), ("b", 1), ("on-1", 1)] {
      _ = retune(lead, base, id, channel)
    }

    expect lead.get("/interference?clashes_only=true").int_at("count") == 2
    expect only_offer(lead).int_at("lowers_score_by") == score(lead)
  })
}

test "a clash's own offer keeps the change that eases it, though it would gain more without" {
  with_server(() => {
    lead = set_up([("a", 6), ("b", 6), ("c", 6), ("z", 6)], two_channels_a_band)
    for id in ["c", "z"] { pin(lead, id) }
    survey = [("b", "c", -50), ("a", "b", -90), ("a", "c", -70), ("z", "a", -90)]
    for (listener, source, signal) in survey { _ = measure(lead, listener, source, signal) }
    base = revision_seen(lead)
    for id in ["a", "z"] { _ = retune(lead, base, id, 1) }

    expect proposal(only_offer(lead)) == ("a>6 b>1", 500)
    expect proposal(seek_repair(lead, "a")) == ("b>1", 800)
  })
}

// Nothing eases the clash of a and z. The chain from a goes on to b, where all of its gain is.
fn set_up_hopeless_clash() -> TestClient {
  lead = set_up([("a", 1), ("b", 1), ("c", 1), ("z", 1), ("far", 1)], few_channels)
  for id in ["c", "z"] { pin(lead, id) }
  survey = [("b", "c", -50), ("a", "b", -90), ("a", "c", -70), ("z", "a", -90)]
  for (listener, source, signal) in survey { _ = measure(lead, listener, source, signal) }
  base = revision_seen(lead)
  for (id, channel) in [("a", 6), ("z", 3)] { _ = retune(lead, base, id, channel) }
  lead
}

test "a clash's offer that only lowers the score elsewhere needn't move either end" {
  with_server(() => {
    lead = set_up_hopeless_clash()
    expect proposal(only_offer(lead)) == ("b>6", 800)
  })
}

test "a chain that only eases a clash once it's trimmed doesn't displace one that gains more" {
  with_server(() => {
    lead = set_up([("a", 1), ("b", 1), ("c", 6), ("d", 1), ("e", 3), ("f", 1)], few_channels)
    signals = [-90, -93, -74, -75, -68, -80, -85, -77, -84]
    for at, pair in ["ba", "cb", "dc", "ea", "eb", "ed", "fa", "fb", "fd"] {
      _ = measure(lead, pair[..1], pair[1..], signals[at])
    }

    base = revision_seen(lead)
    for (id, channel) in [("a", 6), ("b", 3)] { _ = retune(lead, base, id, channel) }
    expect proposal(only_offer(lead)) == ("b>6 c>1 d>6", 815)
    expect proposal(seek_repair(lead, "a")) == ("f>6 b>1", 505)
  })
}

test "a dismissed repair that moves neither end of its clash only comes back if the lead asks" {
  with_server(() => {
    lead = set_up_hopeless_clash()
    decide(lead, only_offer(lead), :dismiss)
    _ = retune(lead, revision_seen(lead), "far", 6)
    expect settled_offers(lead).is_empty()
    expect path_of(seek_repair(lead, "a")) == path_of(only_offer(lead))
  })
}

// How many MHz the two ends of the report's pair would share after `moves`.
fn shared_mhz(report: Reply, pair: Int, moves: Map<Text, Int>) -> Int {
  overlap_of(["first", "second"].map(end => {
    path = "pairs.{pair}.{end}"
    moves.get(report.text_at("{path}.id")) else report.int_at("{path}.channel")
  }))
}

fn overlap_of(two_channels: [Int]) -> Int {
  lows = two_channels.map(number => {
    (sample_channels.first_where(row => row.number == number) else panic("not a channel")).low_mhz
  })

  max(0, 20 - (lows[0] - lows[1]).abs())
}

fn untrimmed_from(graph: Network, id: Str) -> Map<Text, Int> {
  node = graph.find(id) else panic("every room is measured")
  chain = search.best_chain(graph, node) else Chain {}
  Map.of(chain.moves, move => (graph.nodes[move.node].id, move.to.number))
}

test "the lead is offered help with each clash that a chain would help, and only once" (
  rooms: [DrawnRoom; 6],
) {
  set_time_limit(5m)
  with_server(() => {
    lead = set_up_rooms(rooms)
    shown = settled_offers(lead)
    offers = shown.map(offer => moves_of(offer))
    for offer in shown.first_items(1) { decide(lead, offer, :dismiss) }
    _ = retune(lead, revision_seen(lead), "far", 11)
    expect settled_offers(lead).map(path_of) == shown[min(1, shown.size)..].map(path_of)

    report = lead.get("/interference?clashes_only=true")
    graph = Network.of(downloaded_rooms(lead))
    for pair in 0..report.int_at("count") {
      ends = ["first", "second"].map(end => report.text_at("pairs.{pair}.{end}.id"))
      now = shared_mhz(report, pair, Map())
      replies = ends.map(end => seek_repair(lead, end))
      found = replies.filter(it => it.status() == 200).map(it => moves_of(it))
      expect found.is_empty()
        or offers.any(moves => ends.any(it => moves.has(it)) or found.has(moves))
      for end in ends {
        if shared_mhz(report, pair, untrimmed_from(graph, end)) < now {
          expect offers.any(moves => shared_mhz(report, pair, moves) < now)
        }
      }
    }
  })
}

// Most hear each other, so channels are scarce.
fn crowded_rooms(seed: u64) -> List<DrawnRoom> {
  var rng = random.new(seed)
  List.filled_by(6, i => {
    var drawn = DrawnRoom { row: rng.below(4), is_pinned: rng.below(4) == 0, hears: [0; 6] }
    for j in 0..i { drawn.hears[j] = rng.below(6) }
    drawn
  })
}

fn score_after(rooms: [DrawnRoom], moves: Map<Text, Int>) -> Int {
  tuned =
    List.filled_by(rooms.size, i => { moves.get("r{i}") else sample_channels[rooms[i].row].number })

  var total = 0
  for i, room in rooms {
    for j in 0..i {
      total += 10 * room.hears[j] * overlap_of([tuned[i], tuned[j]])
    }
  }

  total
}

test "each change of a clash's own offer is needed, to lower the score or to ease a clash" (
  seed: u64,
) {
  set_time_limit(5m)
  with_server(() => {
    rooms = crowded_rooms(seed)
    lead = set_up_rooms(rooms)
    report = lead.get("/interference?clashes_only=true")
    pairs = List.filled_by(report.int_at("count"), i => i)
    for offer in settled_offers(lead) {
      moves = moves_of(offer)
      for left_out in moves.keys() {
        rest = moves.filter((moved, _) => moved != left_out)
        expect score_after(rooms, rest) > score_after(rooms, moves) or pairs.any(pair => {
          now = shared_mhz(report, pair, Map())
          shared_mhz(report, pair, moves) < now <= shared_mhz(report, pair, rest)
        })
      }
    }
  })
}

type Pause = Int where 0 <= it <= 12  // in tenths of a second

test "whenever a repair is dismissed, it isn't offered again, and nor is the next best" (
  seed: u64,
  pause: Pause,
) {
  set_time_limit(5m)
  with_server(() => {
    lead = set_up_rooms(crowded_rooms(seed))
    set_disk_fault(:slow(100ms), optional: true)
    wait(100ms * pause)
    var dismissed = List<Reply>()
    for i in 0..6 {
      asked = seek_repair(lead, "r{i}")
      if asked.status() == 200 { dismissed.push(post_decision(lead, asked, :dismiss)) }
    }

    for offer in settled_offers(lead) {
      for earlier in dismissed {
        if earlier.text_at("updated_at") >= offer.text_at("updated_at") { continue }
        expect moves_of(offer) != moves_of(earlier)
      }

      decide(lead, offer, :dismiss)
    }

    _ = retune(lead, revision_seen(lead), "far", 11)
    expect settled_offers(lead).is_empty()
  })
}

test "a change in the middle of a search leads to another" {
  with_server(() => {
    lead = set_up_clash()
    simulate(only: [], () => {
      wait(settling_time)
      _ = measure(lead, "b", "a", -70)
    })

    expect only_offer(lead).int_at("lowers_score_by") == 1_200
  })
}

test "whatever fails, an acknowledged edit is kept and its clash gets one offer" {
  set_time_limit(5m)
  with_server(() => {
    lead = set_up([("a", 1), ("b", 11)])
    _ = measure(lead, "a", "b", -60)
    base = revision_seen(lead)
    _ = retune(lead, base, "a", 6)
    reply = simulate(() => {
      sent = retune(lead, base, "b", 6)
      wait(2s)
      sent
    })

    if reply.end is :status(200) { expect score(lead) == 700 }

    // A device that got no reply sends its upload again.
    expect retune(lead, base, "b", 6).json_at("results.0.clashes_with") == `["a"]`
    decide(lead, only_offer(lead), :accept)
    expect score(lead) == 0
  })
}

test "a shorter offer holds back a clash's own only if it's a small one" {
  is_small = each(true, false)
  with_server(() => {
    lead = set_up([("p", 6), ("q", 6), ("r", 6), ("far", 6)], two_channels_a_band)
    pin(lead, "p")
    for (listener, source, signal) in [("p", "q", -50), ("q", "r", -80), ("r", "far", -120)] {
      _ = measure(lead, listener, source, signal)
    }

    base = revision_seen(lead)
    for id in ["p", "q"] { _ = retune(lead, base, id, 1) }
    first = if is_small { seek_repair(lead, "q") } else { seek_lincoln(lead) }
    shorter = leave_out(lead, first, ["r"])

    // Only an offer that moves r relies on this one.
    pin(lead, "far")
    paths = settled_offers(lead).map(path_of)
    expect lead.get(path_of(first)).text_at("status") == "stale"
    expect paths.has(path_of(shorter)) and paths.size == if is_small { 1 } else { 2 }
  })
}
