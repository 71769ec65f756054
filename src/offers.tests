import ./samples { heard, noon, plan_with }

// An earlier version saved such offers, when a neighbor had come and gone.
test "an offer that's saved as stale is refused, even if the plan shows no change" {
  var saved = State { plan: plan_with([("a", 1), ("b", 1)]) }
  _ = saved.plan.record("a", "b", heard(-60), noon)
  found = repair.find(saved.plan, "a") else panic("a can move to channel 6")
  saved.offers.insert("offer", Offer { repair: found, status: :stale, updated_at: noon })
  expect accept(edit saved, "offer", "lead", noon) fails error.Error { status: 409, .. }
}
