// What remains of a repair when the lead leaves some access points out.
part of repair

// The rest of a repair that's current in `district`. It's none if that wouldn't lower the score,
// as when a step only helps because one that's left out makes way for it.
pub fn Repair.without(self, left_out: Set<Text>, district: Plan) -> Repair? {
  claim (result is none) == (formula.gain(district, @steps_without(left_out)) <= 0)
  claim if result is some(rest) {
    rest.is_rest_of(self, left_out) and rest.revision == @revision
  }

  claim if result is some(rest) {
    every id in rest.relied_on { relies_on(rest.steps, district, id) }
  }

  // So it can be offered, and passes the audit.
  claim if result is some(rest) and @is_valid_in(district) and @nothing_changed_in(district) {
    rest.nothing_changed_in(district) and rest.is_right_for(district)
  }

  steps = @steps.filter(step => not left_out.has(step.access_point))
  around = scoring.readings_around(district, steps)
  gain = scoring.gain(district, steps, around)
  if gain <= 0 { return none }

  relied_on = relied_on_by(steps, around)
  prove every id in relied_on { relies_on(steps, district, id) }
  prove if @is_right_for(district) {
    every id in relied_on { @relied_on.has(id) }
  }

  coverage = @coverage.map(it => Coverage { ..it, is_complete: false })
  Repair { steps, gain, revision: @revision, relied_on, coverage }
}

pub spec fn Repair.steps_without(self, left_out: Set<Text>) -> [Step] {
  @steps.filter(step => not left_out.has(step.access_point))
}

pub spec fn Repair.is_rest_of(self, first: Repair, left_out: Set<Text>) -> Bool {
  @steps == first.steps_without(left_out)
    and @coverage?.scope == first.coverage?.scope
    and @coverage?.score_before == first.coverage?.score_before
    and @coverage?.is_complete != true
}

spec fn relies_on(steps: [Step], district: Plan, id: Text) -> Bool {
  any step in steps { is_near(district, step.access_point, id) }
}

spec fn is_near(district: Plan, one: Text, other: Text) -> Bool {
  one == other
    or district.readings.row((one, other)) is not none
    or district.readings.row((other, one)) is not none
}

// Unlike a search, shortening has no graph, so this goes by the measurements of what `steps` move.
fn relied_on_by(steps: [Step], around: Readings) -> List<Text> {
  claim every step in steps { result.has(step.access_point) }
  claim every pair, _ in around { result.has(pair.0) and result.has(pair.1) }
  claim every id in result { is_named_in(steps, around, id) }

  var ids = Set<Text>.of(steps.map(step => step.access_point))
  for pair, _ in around {
    invariant every id in ids.keys() { is_named_in(steps, around, id) }

    ids.add(pair.0)
    ids.add(pair.1)
  }

  ids.keys().sorted()
}

spec fn is_named_in(steps: [Step], around: Readings, id: Text) -> Bool {
  any step in steps { step.access_point == id }
    or any pair, _ in around { pair.0 == id or pair.1 == id }
}
