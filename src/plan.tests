// These break each rule in `State.rules` on purpose. The routes never do, so nothing else would
// notice if one were weakened. They're here since only this module's tests can damage a Plan.
import server/saved_state
import ./offers { Offer, Status }
import ./repair
import ./samples { heard, noon, plan_with }
import ./scope { Scope }
import ./state { State }

// Returns the rule that `damage` breaks. It starts with a and b on one channel, and an offer to
// move a to channel 6. `prepare` runs before the change.
fn broken_rule(
  prepare: fn(edit State) fails error.Error,
  damage: fn(edit State) fails error.Error,
  role: Int = 1,
) -> Text? {
  var before = State { plan: plan_with([("a", 1), ("b", 1), ("pinned", 1)]) }
  before.plan.set_pinned("pinned", true)
  _ = before.plan.record("a", "b", heard(-60), noon)
  found = repair.find(before.plan, "a") else panic("a can move to channel 6")
  before.offers.insert("offer", Offer { repair: found, status: :open, updated_at: noon })
  prepare(edit before)

  var after = copy before, tx = saved_state.fake_tx("someone", noon, role: role)
  damage(edit after)
  saved_state.run_rules(before, after, edit tx)
  tx.broken_rule.map(rule => "{rule}")
}

fn rule_against(damage: fn(edit State) fails error.Error) -> Text? {
  broken_rule(_ => {}, damage)
}

fn retune(edit saved: State, id: Str, channel: Int) {
  _ = saved.plan.merge_edits([Edit { access_point: id, channel }], saved.plan.revision, "ann")
}

fn accept_as(edit saved: State, channel: Int) {
  retune(edit saved, "a", channel)
  _ = saved.offers.update("offer", offer => offer.status = :accepted)
}

test "settings stay within the channel table" {
  rule = "the channel table allows every setting"
  expect rule_against(it => it.plan.channels = []) == rule
  expect rule_against(it => {
    _ = it.plan.points.update("a", point => point.radio.power = 21)
  }) == rule
}

test "an edit has to have seen what it replaces" {
  rule = "no unseen edit is overwritten"
  expect rule_against(it => retune(edit it, "a", 6)) is none
  expect rule_against(it => {
    _ = it.plan.points.update("a", point => point.radio.channel = 6)
  }) == rule

  expect rule_against(it => {
    _ = it.plan.points.update("a", point => point.radio.power = 6)
  }) == rule
}

// The plan goes from revision 6 to 100.
fn restore_and_pin(edit saved: State) {
  saved.plan.skip_to(100)
  saved.plan.set_pinned("b", true)
}

test "an edit can't come from a revision that was skipped" {
  (base_revision, is_fair) = each((6, true), (7, false), (99, false), (100, true))
  expect broken_rule(restore_and_pin, it => {
    retune(edit it, "a", 6)
    _ = it.plan.points.update("a", point => point.tuning_stamp.base_revision = base_revision)
  }) == if is_fair { none } else { some("no edit comes from a skipped revision") }
}

test "a skip can't be ignored, shortened, forgotten or backdated" {
  rule = "a skipped revision stays skipped"
  expect rule_against(restore_and_pin) is none
  expect broken_rule(it => it.plan.skip_to(100), it => it.plan.revision += 1) == rule
  expect broken_rule(it => it.plan.skip_to(100), it => it.plan.skips.put(6, 1)) == rule
  expect broken_rule(restore_and_pin, it => it.plan.skips.remove(6)) == rule
  expect rule_against(it => it.plan.skips.put(2, 1)) == rule
}

test "a measurement can't go back in time" {
  expect rule_against(it => {
    _ = it.plan.readings.update(("a", "b"), reading => {
      reading.measurement.measured_at -= 1ms
      reading.revision = it.plan.revision + 1
    })

    it.plan.revision += 1
  }) == "measurements are never lost or made older"
}

test "a measurement can't be dropped while both of its access points stay" {
  expect rule_against(it => {
    revision = it.plan.next_revision()
    it.plan.readings.remove(("a", "b"))
    for id in ["a", "b"] { it.plan.losses.put(id, revision) }
  }) == "measurements are never lost or made older"
}

test "a measurement needs two access points, for as long as it's kept" {
  rule = "a measurement is between two access points"
  expect rule_against(it => {
    _ = it.plan.next_revision()
    it.plan.points.remove(each("a", "b"))
  }) == rule

  expect rule_against(it => {
    reading = Reading { measurement: heard(-60), revision: it.plan.next_revision() }
    it.plan.readings.put(each(("a", "a"), ("a", "z"), ("z", "a")), reading)
  }) == rule
}

test "a change can't be hidden from a repair" {
  rule = "whatever changes gets a new revision"
  expect rule_against(it => it.plan.channels = it.plan.channels.reversed()) == rule
  expect rule_against(it => {
    _ = it.plan.points.update("a", point => point.is_pinned = true)
  }) == rule

  expect rule_against(it => {
    _ = it.plan.readings.update(("a", "b"), reading => reading.measurement.signal = -50)
  }) == rule
}

test "a removal can't be hidden from a repair" {
  rule = "whatever changes gets a new revision"
  expect rule_against(it => it.plan.remove_point("b")) is none
  expect rule_against(it => it.plan.points.remove("pinned")) == rule
  expect broken_rule(it => it.plan.remove_point("b"), it => it.plan.losses.remove("a")) == rule
  expect rule_against(it => {
    it.plan.remove_point("b")
    it.plan.losses.remove("a")
  }) == rule
}

test "the plan's revision never falls, and no part's gets ahead of it" {
  expect rule_against(it => it.plan.revision -= 1) == "the plan's revision never falls"
  expect rule_against(it => it.searched_revision = it.plan.revision + 1)
    == "the search is never ahead of the plan"

  // Each of these is a fair change whose revision the plan then forgets.
  part = each("table", "point", "reading", "loss")
  expect rule_against(it => {
    match part {
      "table" => it.plan.set_channels(it.plan.channels.reversed())
      "point" => it.plan.set_pinned("a", true)
      "reading" => _ = it.plan.record("b", "a", heard(-60), noon)
      else => it.plan.losses.put("a", it.plan.next_revision())
    }

    it.plan.revision -= 1
  }) == "whatever changes gets a new revision"
}

test "a stamp can't be backdated, run ahead or claim to have seen the future" {
  (revision_error, base_error) = each((-1, 0), (1, 0), (0, 1))
  is_of_power = each(true, false)
  expect rule_against(it => {
    change = Edit { access_point: "a", channel: 6, power: 9 }
    _ = it.plan.merge_edits([change], it.plan.revision, "ann")
    _ = it.plan.points.update("a", point => {
      edit stamp = if is_of_power { point.power_stamp } else { point.tuning_stamp }
      stamp.revision += revision_error
      stamp.base_revision += base_error
    })
  }) == "a changed setting gets a new stamp"
}

test "a change of the channel or the width can't be backdated or run ahead" {
  (is_of_width, drift) = (each(true, false), each(-1, 1))
  expect rule_against(it => {
    change = Edit { access_point: "a", channel: 3, width: 40 }
    _ = it.plan.merge_edits([change], it.plan.revision, "ann")
    revision = it.plan.revision + drift
    _ = it.plan.points.update("a", point => {
      if is_of_width { point.width_revision = revision } else { point.channel_revision = revision }
    })
  }) == "a changed setting gets a new stamp"
}

test "an accepted repair has to be the lead's, current, clear of pins and as good as it said" {
  expect rule_against(it => accept_as(edit it, 6)) is none
  expect broken_rule(_ => {}, it => accept_as(edit it, 6), role: 0)
    == "only the lead accepts a repair"
  expect broken_rule(it => it.plan.set_pinned("b", true), it => accept_as(edit it, 6))
    == "a stale repair is refused"
  expect rule_against(it => accept_as(edit it, 3)) == "a repair lowers the score by its gain"
  expect rule_against(it => {
    accept_as(edit it, 6)
    retune(edit it, "pinned", 6)
  }) == "a repair changes nothing that's pinned"
}

test "an accepted repair makes the changes that it listed, and no others" {
  rule = "a repair makes just the changes that it listed"

  // None of these changes the score by a different amount.
  expect rule_against(it => accept_as(edit it, 11)) == rule
  extra = each("neighbor", "power", "pin", "removal", "table", "measurement")
  expect rule_against(it => {
    accept_as(edit it, 6)
    match extra {
      "neighbor" => retune(edit it, "b", 11)
      "power" => {
        _ = it.plan.merge_edits([Edit { access_point: "a", power: 9 }], it.plan.revision, "ann")
      }
      "pin" => it.plan.set_pinned("a", true)
      "removal" => it.plan.remove_point("b")
      "table" => it.plan.set_channels(it.plan.channels.reversed())
      else => _ = it.plan.record("b", "a", heard(-60), noon)
    }
  }) == rule
}

// The offer moves a and b away from the pinned one, and says that it was asked for `scope`.
fn offer_for(edit saved: State, scope: Scope) {
  for id in ["a", "b"] { _ = saved.plan.record(id, "pinned", heard(-60), noon) }
  :found(found) = repair.find_in(saved.plan, Scope("Lincoln")) else panic("both can move")
  coverage = repair.Coverage { scope, score_before: found.gain, is_complete: true }
  _ = saved.offers.update("offer", offer => offer.repair = repair.Repair { ..found, coverage })
}

test "an accepted building's repair keeps to its building, floor, band and limit" {
  (scope, is_fair) = each(
    (Scope("Lincoln", 1, :ghz_2_4, 2), true),
    (Scope("Grant"), false),
    (Scope("Lincoln", floor: 2), false),
    (Scope("Lincoln", band: :ghz_5), false),
    (Scope("Lincoln", max_changes: 1), false),
  )

  broken = broken_rule(
    it => offer_for(edit it, scope),
    it => offers.accept(edit it, "offer", "lead", noon),
  )
  expect broken
    == if is_fair { none } else { some("a building's repair keeps to its scope and its limit") }
}

// a and b clash, and the offer moves a to channel 1, which still overlaps b's channel 3.
fn offer_half_a_repair(edit saved: State) {
  saved.plan.set_pinned("b", true)
  base = saved.plan.revision
  for id in ["a", "b"] {
    _ = saved.plan.merge_edits([Edit { access_point: id, channel: 3 }], base, id)
  }

  saved.plan.set_channels(saved.plan.channels.filter(row => row.number <= 3))
  found = repair.find(saved.plan, "a") else panic("a can move to channel 1")
  _ = saved.offers.update("offer", offer => offer.repair = found)
}

test "an accepted repair leaves a clash listed if it still interferes" {
  expect broken_rule(offer_half_a_repair, it => accept_as(edit it, 1)) == "a repair hides no clash"
  expect broken_rule(offer_half_a_repair, it => offers.accept(edit it, "offer", "lead", noon))
    is none
}

test "a kept clash can't be dropped or dated ahead, and goes with its access point" {
  damage = each("drop", "empty", "ahead", "remove")
  expect broken_rule(
    it => it.plan.keep_clashes("a", ["b"]),
    it => match damage {
      "drop" => it.plan.kept_clashes.remove("a")
      "empty" => it.plan.keep_clashes("a", [])
      "ahead" => _ = it.plan.kept_clashes.update("a", kept => kept.revision += 1)
      else => {
        it.plan.remove_point("a")
        expect it.plan.kept_clashes.size() == 0
      }
    },
  ) == if damage == "remove" { none } else { some("whatever changes gets a new revision") }
}

test "an offer's repair can't be changed" {
  field = each("steps", "gain", "revision", "relied_on")
  expect rule_against(it => {
    _ = it.offers.update("offer", offer => match field {
      "steps" => offer.repair.steps[0].to_channel = 11
      "gain" => offer.repair.gain += 1
      "revision" => offer.repair.revision += 1
      else => offer.repair.relied_on = ["a"]
    })
  }) == "an offer never changes, and a decision is final"
}

fn set_status(edit saved: State, status: Status?) {
  match status {
    some(new) => _ = saved.offers.update("offer", offer => offer.status = new)
    none => saved.offers.remove("offer")
  }
}

test "an offer is never reopened or decided twice, and only a stale one is deleted" {
  was = each(Status.all)
  now = each(none, some(Status.open), some(:accepted), some(:dismissed), some(:stale))
  is_fair = now == was
    or (was is :open and now is not none)
    or (was is :stale and now is none | some(:dismissed))
  broken = broken_rule(it => set_status(edit it, was), it => set_status(edit it, now))
  expect (broken != "an offer never changes, and a decision is final") == is_fair
}

test "a dismissed repair is only offered again for the lead, or after a change under it" {
  (role, is_changed) = (each(0, 1), each(true, false))
  broken = broken_rule(
    it => {
      set_status(edit it, :dismissed)
      it.plan.set_pinned("b", is_changed)
    },
    it => {
      found = repair.find(it.plan, "a") else panic("a can still move to channel 6")
      it.offers.insert("again", Offer { repair: found, status: :open, updated_at: noon })
    },
    role,
  )

  rule = "a repair is only offered again if the lead asks"
  expect broken == if role == 1 or is_changed { none } else { some(rule) }
}

fn add_stale_offers(edit saved: State, count: Size) {
  offer = saved.offers.get("offer") else panic("`broken_rule` makes this offer")
  for i in 0..count {
    saved.offers.insert("stale-{i}", Offer { ..offer, status: :stale })
  }
}

test "no change takes the number of stale offers over 1,000, or further over" {
  count = each(999, 1_000, 1_001)
  expect broken_rule(it => add_stale_offers(edit it, count), it => set_status(edit it, :stale))
    == if count < 1_000 { none } else { some("stale offers don't pile up") }
  expect broken_rule(it => add_stale_offers(edit it, count), it => retune(edit it, "a", 6)) is none
}
