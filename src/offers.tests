import server/saved_state
import ./samples { heard, noon, plan_with }

// Returns a state with a and b on one channel, and a repair that moves a to channel 6.
pub fn two_rooms() -> (State, Repair) {
  var saved = State { plan: plan_with([("a", 1), ("b", 1)]) }
  _ = saved.plan.record("a", "b", heard(-60), noon)
  found = repair.find(saved.plan, "a") else panic("a can move to channel 6")
  (saved, found)
}

// An earlier version saved such offers, when a neighbor had come and gone.
test "an offer that's saved as stale is refused, even if the plan shows no change" {
  var (saved, found) = two_rooms()
  saved.offers.insert("offer", Offer { repair: found, status: :stale, updated_at: noon })
  expect accept(edit saved, "offer", "lead", noon) fails error.Error { status: 409, .. }
}

test "a repair that went stale during the search isn't offered" {
  var (saved, found) = two_rooms()
  var tx = saved_state.fake_tx("lead", noon)
  saved.plan.set_pinned(each("a", "b"), true)
  expect make(edit saved, edit tx, found) is none and saved.offers.size() == 0
}

// An earlier version had no limit.
test "a new stale offer takes the place of the oldest, even if there are too many already" {
  var (saved, found) = two_rooms()
  count = each(999, 1_000, 1_500)
  for i in 0..count {
    saved.offers.insert("{i}", Offer { repair: found, status: :stale, updated_at: noon - 1s * i })
  }

  saved.offers.insert("new", Offer { repair: found, status: :open, updated_at: noon })
  mark_stale(edit saved, ["new"], noon)
  expect saved.offers.get("new")?.status == :stale and stale_count(saved) == max(count, 1_000)
  expect saved.offers.has("{count - 1}") == (count < 1_000)
}
