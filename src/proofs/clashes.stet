// The proof that a repair takes no pair off the list of clashes while it still interferes.
part of clashes

// Whether the two add to the score after `steps`, by the formula.
spec fn add_to_score(district: Plan, a: Text, b: Text, steps: [Step]) -> Bool {
  formula.cost(district, (a, b), steps) > 0 or formula.cost(district, (b, a), steps) > 0
}

spec fn are_kept(district: Plan, a: Text, b: Text) -> Bool {
  first = district.points.row(a) else return false
  second = district.points.row(b) else return false
  keeps(district.kept_clashes.row(a), first, second, b)
    or keeps(district.kept_clashes.row(b), second, first, a)
}

// Whether the two are listed as a clash whenever they interfere.
spec fn are_marked(district: Plan, a: Text, b: Text) -> Bool {
  first = district.points.row(a) else return false
  second = district.points.row(b) else return false
  have_crossed_edits(first, second) or are_kept(district, a, b)
}

pub proof fn report_shows_marks(graph: Network, district: Plan) {
  require graph.is_part_of(district)
  claim every pair in interfering_pairs(graph) {
    pair.is_clash == are_marked(district, graph.nodes[pair.first].id, graph.nodes[pair.second].id)
  }
}

// Whether the two are a clash, and would still interfere after `steps`.
spec fn outlast(district: Plan, a: Text, b: Text, steps: [Step]) -> Bool {
  are_marked(district, a, b)
    and add_to_score(district, a, b, [])
    and add_to_score(district, a, b, steps)
}

// A repair makes no new clash, and ends one whose two ends it parts.
spec fn may_keep(district: Plan, a: Text, b: Text, steps: [Step]) -> Bool {
  outlast(district, a, b, steps)
    or (are_kept(district, a, b) and add_to_score(district, a, b, steps))
}

// Whether `others` has each neighbor whose clash with `id` outlasts `steps`.
pub spec fn are_all_left(others: [Text], district: Plan, steps: [Step], id: Text) -> Bool {
  every other: Text {
    if outlast(district, id, other, steps) { others.has(other) }
  }
}

pub spec fn none_are_hidden(before: Plan, after: Plan) -> Bool {
  every a: Text {
    every b: Text {
      if are_marked(before, a, b)
          and add_to_score(before, a, b, [])
          and add_to_score(after, a, b, []) {
        are_marked(after, a, b)
      }
    }
  }
}

// It's enough to keep the clashes of what's moved.
pub proof fn stay_listed(accepted: Repair, before: Plan, after: Plan) {
  require accepted.is_right_for(before), accepted.leads_from(before, after)
  require plan_rules.has_no_part_ahead(after)
  require every step in accepted.steps {
    after.kept_clashes.row(step.access_point) is some(kept)
      and kept.revision == after.revision
      and are_all_left(kept.others, before, accepted.steps, step.access_point)
  }

  require every id: Text {
    identical(after.kept_clashes.row(id), before.kept_clashes.row(id))
      or any step in accepted.steps { step.access_point == id }
  }

  claim none_are_hidden(before, after)

  prove every pair: Pair {
    formula.cost(after, pair, []) == formula.cost(before, pair, accepted.steps)
  }
}
