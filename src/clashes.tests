import ./edits { Edit }
import ./model { DrawnPlan, plain_score }
import ./plan { Plan }
import ./samples { heard, noon, plan_with }

// They hear each other, but start on channels that are apart.
fn two_rooms() -> Plan {
  var district = plan_with([("a", 1), ("b", 11)])
  _ = district.record("a", "b", heard(-60), noon)
  district
}

fn to_six(id: Str) -> Edit { Edit { access_point: id, channel: 6 } }

fn clash_flags(district: Plan) -> List<Bool> {
  interfering_pairs(Network.of(district)).map(pair => pair.is_clash)
}

test "two edits that were made apart clash if they interfere" {
  var district = two_rooms()
  base = district.revision
  _ = district.merge_edits([to_six("a")], base, "ann")
  expect clash_flags(district).is_empty()
  _ = district.merge_edits([to_six("b")], base, "bo")
  expect clash_flags(district) == [true]

  // A later change of power doesn't hide it.
  _ = district.merge_edits([Edit { access_point: "a", power: 9 }], district.revision, "cy")
  expect clash_flags(district) == [true]
}

test "an edit doesn't clash with one that its author had seen, or with its own upload" {
  var in_turn = two_rooms(), together = two_rooms()
  for id in ["a", "b"] { _ = in_turn.merge_edits([to_six(id)], in_turn.revision, id) }
  _ = together.merge_edits([to_six("a"), to_six("b")], together.revision, "ann")
  expect clash_flags(in_turn) == [false] and clash_flags(together) == [false]
}

test "a rise in power clashes with a neighbor's edit" {
  (louder, other) = each(("a", "b"), ("b", "a"))
  var district = plan_with([(louder, 6), (other, 3)])
  _ = district.record(other, louder, heard(-97), noon)
  base = district.revision
  _ = district.merge_edits(
    [each(to_six(other), Edit { access_point: other, power: 9 })],
    base,
    "ann",
  )
  expect clash_flags(district).is_empty()
  _ = district.merge_edits([Edit { access_point: louder, power: 20 }], base, "bo")
  expect clash_flags(district) == [true]
}

test "the pairs add up to the plan's score, worst first" (drawn: DrawnPlan) {
  district = drawn.build()
  scores = interfering_pairs(Network.of(district)).map(pair => pair.score)
  expect scores.sum() == plain_score(district) and scores.reversed().is_sorted()
}
