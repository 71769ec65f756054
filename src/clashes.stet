// The pairs of access points that interfere, and which of those are clashes between edits.
import ./access_point { AccessPoint }
import ./network { Network }

// `score` is what the two nodes add to the plan's score, in both directions.
pub data Interference { first: Size, second: Size, score: Int, is_clash: Bool }

// Returns them worst first, and then by their ids. In each, `first` has the lower id.
pub fn interfering_pairs(graph: Network) -> List<Interference> {
  var scores = Map<(Size, Size), Int>()
  for link in graph.links {
    cost = graph.cost(link)
    if cost == 0 { continue }
    (a, b) = (link.listener, link.source)
    scores.get_or_insert(
      if graph.nodes[a].id < graph.nodes[b].id { (a, b) } else { (b, a) },
      0,
    ) += cost
  }

  var pairs = scores.map(((first, second), score) => {
    is_clash = were_edited_apart(graph.nodes[first].point, graph.nodes[second].point)
    Interference { first, second, score, is_clash }
  })

  pairs.sort_by(
    pair => (-pair.score, graph.nodes[pair.first].id[..], graph.nodes[pair.second].id[..])
  )
  pairs
}

// Whether each has a setting that was chosen without knowing of the other's. This is worked out
// from the stamps each time, so that a measurement which arrives after both edits still shows it.
fn were_edited_apart(a: AccessPoint, b: AccessPoint) -> Bool {
  a.tuning_stamp.is_apart_from(b.tuning_stamp)
    or a.tuning_stamp.is_apart_from(b.power_stamp)
    or a.power_stamp.is_apart_from(b.tuning_stamp)
    or a.power_stamp.is_apart_from(b.power_stamp)
}

// Returns the ids that each access point clashes with, worst first.
pub fn by_access_point(graph: Network) -> Map<Text, List<Text>> {
  var others = Map<Text, List<Text>>()
  for pair in interfering_pairs(graph) {
    if not pair.is_clash { continue }
    (first, second) = (graph.nodes[pair.first].id, graph.nodes[pair.second].id)
    others.get_or_insert(first, []).push(second)
    others.get_or_insert(second, []).push(first)
  }

  others
}
