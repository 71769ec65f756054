// The pairs of access points that interfere, and which of those are clashes between edits.
part proofs/clashes

import ./access_point { AccessPoint, Stamp }
import ./channels
import ./formula
import ./network { Link, Move, Network, Node }
import ./plan { KeptClashes, Pair, Plan }
import ./plan_rules
import ./repair { Repair, Step }
import ./scoring

// `score` is what the two nodes add to the plan's score, in both directions.
pub data Interference { first: Size, second: Size, score: Int, is_clash: Bool }

// Whether the two would interfere less after `moves`, which change no power.
pub fn Interference.is_eased_by(self, graph: Network, moves: [Move]) -> Bool {
  channels.overlap(graph.channel_after(@first, moves), graph.channel_after(@second, moves))
    < channels.overlap(graph.nodes[@first].channel, graph.nodes[@second].channel)
}

spec fn joins(link: Link, a: Int, b: Int) -> Bool {
  (link.listener == a and link.source == b) or (link.listener == b and link.source == a)
}

spec fn score_between(graph: Network, links: [Link], a: Int, b: Int) -> Int {
  links.sum(link => if joins(link, a, b) { graph.exact_cost(link, []) } else { 0 })
}

// They're from different uploads, and each was saved after the other's author had downloaded.
spec fn crossed(a: Stamp, b: Stamp) -> Bool {
  a.revision != b.revision and a.revision > b.base_revision and b.revision > a.base_revision
}

spec fn have_crossed_edits(a: AccessPoint, b: AccessPoint) -> Bool {
  any ours in [a.tuning_stamp, a.power_stamp] {
    any theirs in [b.tuning_stamp, b.power_stamp] { crossed(ours, theirs) }
  }
}

// A repair left `own` clashing with `other`, and every setting of both was saved by then.
spec fn keeps(row: KeptClashes?, own: AccessPoint, other: AccessPoint, other_id: Text) -> Bool {
  row is some(kept)
    and kept.others.has(other_id)
    and every stamp in [own.tuning_stamp, own.power_stamp, other.tuning_stamp, other.power_stamp] {
      stamp.revision <= kept.revision
    }
}

spec fn have_kept_clash(a: Node, b: Node) -> Bool {
  keeps(a.kept_clashes, a.point, b.point, b.id) or keeps(b.kept_clashes, b.point, a.point, a.id)
}

// Returns them worst first, and then by their ids. In each, `first` has the lower id.
pub fn interfering_pairs(graph: Network) -> List<Interference> {
  claim every pair in result {
    graph.nodes.get(pair.first) is some(first)
      and graph.nodes.get(pair.second) is some(second)
      and first.id < second.id
      and pair.is_clash
        == (have_crossed_edits(first.point, second.point) or have_kept_clash(first, second))
  }

  claim every pair in result {
    pair.score > 0 and pair.score == score_between(graph, graph.links, pair.first, pair.second)
  }

  // No pair that interferes is left out, or listed twice.
  claim every link in graph.links {
    if graph.exact_cost(link, []) > 0 {
      any pair in result { joins(link, pair.first, pair.second) }
    }
  }

  claim result.all_distinct(pair => (pair.first, pair.second))

  var scores = Map<(Size, Size), Int>()
  for done, link in graph.links {
    invariant every (first, second), score in scores {
      first < graph.nodes.size
        and second < graph.nodes.size
        and graph.nodes[first].id < graph.nodes[second].id
        and score > 0
    }

    invariant every first: Size {
      every second: Size {
        if first < graph.nodes.size
            and second < graph.nodes.size
            and graph.nodes[first].id < graph.nodes[second].id {
          (scores.get((first, second)) else 0)
            == score_between(graph, graph.links[..done], first, second)
        }
      }
    }

    invariant every earlier in graph.links[..done] {
      graph.exact_cost(earlier, []) == 0
        or scores.has((earlier.listener, earlier.source))
        or scores.has((earlier.source, earlier.listener))
    }

    cost = graph.cost(link)
    if cost == 0 { continue }
    (a, b) = (link.listener, link.source)
    scores.get_or_insert(
      if graph.nodes[a].id < graph.nodes[b].id { (a, b) } else { (b, a) },
      0,
    ) += cost
  }

  var pairs = scores.map(((first, second), score) => {
    (a, b) = (graph.nodes[first], graph.nodes[second])
    is_clash = were_edited_apart(a.point, b.point) or is_kept(a, b)
    Interference { first, second, score, is_clash }
  })

  pairs.sort_by(
    pair => (-pair.score, graph.nodes[pair.first].id[..], graph.nodes[pair.second].id[..])
  )
  pairs
}

// Whether each has a setting that was chosen without knowing of the other's. This is worked out
// from the stamps each time, so that a measurement which arrives after both edits still shows it.
fn were_edited_apart(a: AccessPoint, b: AccessPoint) -> Bool {
  claim result == have_crossed_edits(a, b)

  a.tuning_stamp.is_apart_from(b.tuning_stamp)
    or a.tuning_stamp.is_apart_from(b.power_stamp)
    or a.power_stamp.is_apart_from(b.tuning_stamp)
    or a.power_stamp.is_apart_from(b.power_stamp)
}

// Whether a repair left the two clashing, and neither has been edited or moved since.
fn is_kept(a: Node, b: Node) -> Bool {
  claim result == have_kept_clash(a, b)

  edited_in = max(a.point.last_edited_in(), b.point.last_edited_in())
  (a.kept_clashes is some(ours) and ours.revision >= edited_in and ours.others.has(b.id))
    or (b.kept_clashes is some(theirs) and theirs.revision >= edited_in and theirs.others.has(a.id))
}

// Returns the neighbors that `id` would still clash with after `steps`. A clash that's already kept
// counts even if it doesn't interfere at the moment.
pub fn left_after(district: Plan, steps: [Step], id: Str) -> List<Text> {
  claim are_all_left(result, district, steps, id)
  claim every other in result { may_keep(district, id, other, steps) }

  own = Node.of(district, id)
  pairs = district.pairs_with(id)
  var left = List<Text>()
  for done, pair in pairs {
    invariant every other: Text {
      if outlast(district, id, other, steps)
          and (pairs[..done].has((id, other)) or pairs[..done].has((other, id))) {
        left.has(other)
      }
    }

    other = Node.of(district, if pair.0 == id { pair.1 } else { pair.0 })
    is_clash = is_kept(own, other)
      or (were_edited_apart(own.point, other.point) and interfere(district, id, other.id, []))

    if is_clash and interfere(district, id, other.id, steps) { left.push_unique(other.id) }
  }

  left
}

fn interfere(district: Plan, a: Str, b: Str, steps: [Step]) -> Bool {
  claim result == add_to_score(district, a, b, steps)

  scoring.cost(district, (a, b), steps) > 0 or scoring.cost(district, (b, a), steps) > 0
}

// Returns the ids that each access point clashes with, worst first.
pub fn by_access_point(graph: Network) -> Map<Text, List<Text>> {
  var others = Map<Text, List<Text>>()
  for pair in interfering_pairs(graph) {
    if not pair.is_clash { continue }
    (first, second) = (graph.nodes[pair.first].id, graph.nodes[pair.second].id)
    others.get_or_insert(first, []).push(second)
    others.get_or_insert(second, []).push(first)
  }

  others
}
