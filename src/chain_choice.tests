import server/scenarios { Reply }
import ./drawn_rooms { DrawnRoom, crowded_rooms, downloaded_rooms, set_up_rooms }
import ./samples { few_channels, sample_channels, two_channels_a_band }
import ./scenes {
  decide, measure, moves_of, only_offer, path_of, pin, proposal, retune, revision_seen, score,
  seek_repair, set_up, set_up_hopeless_clash, settled_offers, with_server,
}

with scenarios

test "each clash gets an offer from its better end, and other interference gets none" {
  with_server(() => {
    lead = set_up(
      [("a", 1), ("b", 11), ("c", 1), ("d", 11), ("hub", 1), ("x", 1), ("y", 1)],
      sample_channels.filter(row => row.number != 3),
    )
    for (listener, source, signal) in [
      ("a", "hub", -50),
      ("b", "hub", -55),
      ("c", "d", -60),
      ("x", "y", -40),
    ] {
      _ = measure(lead, listener, source, signal)
    }

    // Moving the hub settles two clashes, where moving a or b would settle one.
    base = revision_seen(lead)
    for id in ["a", "b", "c", "d", "hub"] { _ = retune(lead, base, id, 6) }
    shown = settled_offers(lead)
    expect shown
        .map(it => (it.text_at("changes.0.access_point"), it.int_at("lowers_score_by")))
        .sorted()
      == [("c", 700), ("hub", 1_700)]

    for offer in shown { decide(lead, offer, :accept) }
    expect score(lead) == 1_100 and settled_offers(lead).is_empty()
  })
}

test "a clash's own offer keeps the change that eases it, though it would gain more without" {
  with_server(() => {
    lead = set_up([("a", 6), ("b", 6), ("c", 6), ("z", 6)], two_channels_a_band)
    for id in ["c", "z"] { pin(lead, id) }
    survey = [("b", "c", -50), ("a", "b", -90), ("a", "c", -70), ("z", "a", -90)]
    for (listener, source, signal) in survey { _ = measure(lead, listener, source, signal) }
    base = revision_seen(lead)
    for id in ["a", "z"] { _ = retune(lead, base, id, 1) }

    expect proposal(only_offer(lead)) == ("a>6 b>1", 500)
    expect proposal(seek_repair(lead, "a")) == ("b>1", 800)
  })
}

test "a clash's offer that only lowers the score elsewhere needn't move either end" {
  with_server(() => {
    lead = set_up_hopeless_clash()
    expect proposal(only_offer(lead)) == ("b>6", 800)
  })
}

test "a chain that only eases a clash once it's trimmed doesn't displace one that gains more" {
  with_server(() => {
    lead = set_up([("a", 1), ("b", 1), ("c", 6), ("d", 1), ("e", 3), ("f", 1)], few_channels)
    signals = [-90, -93, -74, -75, -68, -80, -85, -77, -84]
    for at, pair in ["ba", "cb", "dc", "ea", "eb", "ed", "fa", "fb", "fd"] {
      _ = measure(lead, pair[..1], pair[1..], signals[at])
    }

    base = revision_seen(lead)
    for (id, channel) in [("a", 6), ("b", 3)] { _ = retune(lead, base, id, channel) }
    expect proposal(only_offer(lead)) == ("b>6 c>1 d>6", 815)
    expect proposal(seek_repair(lead, "a")) == ("f>6 b>1", 505)
  })
}

// How many MHz the two ends of the report's pair would share after `moves`.
fn shared_mhz(report: Reply, pair: Int, moves: Map<Text, Int>) -> Int {
  overlap_of(["first", "second"].map(end => {
    path = "pairs.{pair}.{end}"
    moves.get(report.text_at("{path}.id")) else report.int_at("{path}.channel")
  }))
}

fn overlap_of(two_channels: [Int]) -> Int {
  lows = two_channels.map(number => {
    (sample_channels.first_where(row => row.number == number) else panic("not a channel")).low_mhz
  })

  max(0, 20 - (lows[0] - lows[1]).abs())
}

fn untrimmed_from(graph: Network, id: Str) -> Map<Text, Int> {
  node = graph.find(id) else panic("every room is measured")
  chain = search.best_chain(graph, node) else Chain {}
  Map.of(chain.moves, move => (graph.nodes[move.node].id, move.to.number))
}

test "the lead is offered help with each clash that a chain would help, and only once" (
  rooms: [DrawnRoom; 6],
) {
  set_time_limit(5m)
  with_server(() => {
    lead = set_up_rooms(rooms)
    shown = settled_offers(lead)
    offers = shown.map(offer => moves_of(offer))
    for offer in shown.first_items(1) { decide(lead, offer, :dismiss) }
    _ = retune(lead, revision_seen(lead), "far", 11)
    expect settled_offers(lead).map(path_of) == shown[min(1, shown.size)..].map(path_of)

    report = lead.get("/interference?clashes_only=true")
    graph = Network.of(downloaded_rooms(lead))
    for pair in 0..report.int_at("count") {
      ends = ["first", "second"].map(end => report.text_at("pairs.{pair}.{end}.id"))
      now = shared_mhz(report, pair, Map())
      replies = ends.map(end => seek_repair(lead, end))
      found = replies.filter(it => it.status() == 200).map(it => moves_of(it))
      expect found.is_empty()
        or offers.any(moves => ends.any(it => moves.has(it)) or found.has(moves))
      for end in ends {
        if shared_mhz(report, pair, untrimmed_from(graph, end)) < now {
          expect offers.any(moves => shared_mhz(report, pair, moves) < now)
        }
      }
    }
  })
}

fn score_after(rooms: [DrawnRoom], moves: Map<Text, Int>) -> Int {
  tuned =
    List.filled_by(rooms.size, i => { moves.get("r{i}") else sample_channels[rooms[i].row].number })

  var total = 0
  for i, room in rooms {
    for j in 0..i {
      total += 10 * room.hears[j] * overlap_of([tuned[i], tuned[j]])
    }
  }

  total
}

test "each change of a clash's own offer is needed, to lower the score or to ease a clash" (
  seed: u64,
) {
  set_time_limit(5m)
  with_server(() => {
    rooms = crowded_rooms(seed)
    lead = set_up_rooms(rooms)
    report = lead.get("/interference?clashes_only=true")
    pairs = List.filled_by(report.int_at("count"), i => i)
    for offer in settled_offers(lead) {
      moves = moves_of(offer)
      for left_out in moves.keys() {
        rest = moves.filter((moved, _) => moved != left_out)
        expect score_after(rooms, rest) > score_after(rooms, moves) or pairs.any(pair => {
          now = shared_mhz(report, pair, Map())
          shared_mhz(report, pair, moves) < now <= shared_mhz(report, pair, rest)
        })
      }
    }
  })
}
