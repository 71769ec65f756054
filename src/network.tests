import ./edits { Edit }
import ./model { DrawnPlan, plain_score }
import ./samples { heard, noon, plan_with }

test "a measurement scores its dB above the noise floor for each shared MHz" {
  (channel, shared_mhz) = each((1, 20), (3, 10), (6, 0))
  var district = plan_with([("a", 1), ("b", channel)])
  _ = district.record("a", "b", heard(-60), noon)
  expect Network.of(district).score() == 35 * shared_mhz
}

test "the score follows the source's power, and not the listener's" {
  (id, power, score) = each(("b", 20, 200), ("b", 11, 20), ("b", 5, 0), ("a", 20, 100))
  var district = plan_with([("a", 1), ("b", 1)])
  _ = district.record("a", "b", heard(-90), noon)
  _ = district.merge_edits([Edit { access_point: id, power }], district.revision, "ann")
  expect Network.of(district).score() == score
}

test "the score agrees with the plain version" (drawn: DrawnPlan) {
  district = drawn.build()
  expect Network.of(district).score() == plain_score(district)
}
