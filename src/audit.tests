import ./offers { two_rooms }
import ./scope { Scope }

// The repair moves a to channel 6, away from b.
fn passes_audit(damage: fn(edit Repair), pins_a: Bool = false) -> Bool {
  var (saved, found) = two_rooms()
  saved.plan.set_pinned("a", pins_a)
  damage(edit found)
  passes(found, saved.plan)
}

test "a new offer has to be clear of pins, and right about its revision, steps, gain and neighbors" {
  expect passes_audit(_ => {})
  expect not passes_audit(_ => {}, pins_a: true)
  expect not passes_audit(it => it.revision += 1)
  expect not passes_audit(it => it.gain += each(-1, 1))
  expect not passes_audit(it => it.relied_on = [each("a", "b")])
  expect not passes_audit(it => it.steps[0].from_channel = 3)
  expect not passes_audit(it => it.steps[0].to_channel = each(3, 36))
  expect not passes_audit(it => it.steps = it.steps + it.steps)
}

test "a building's new offer has to keep to its scope" {
  (building, should_pass) = each(("Lincoln", true), ("Grant", false))
  coverage = repair.Coverage { scope: Scope(building), score_before: 700, is_complete: true }
  expect passes_audit(it => it.coverage = coverage) == should_pass
}
