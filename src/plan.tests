// These break each rule about the plan on purpose. The routes never do, so nothing else would
// notice if one were weakened. They're here since only this module's tests can damage a Plan.
import server/saved_state
import ./offers { Offer }
import ./repair
import ./samples { heard, noon, plan_with }
import ./state { State }

// Returns the rule that `damage` breaks. It starts with a and b on one channel, and an offer to
// move a to channel 6. `prepare` runs before the change.
pub fn broken_rule(
  prepare: fn(edit State) fails error.Error,
  damage: fn(edit State) fails error.Error,
  role: Int = 1,
) -> Text? {
  var before = State { plan: plan_with([("a", 1), ("b", 1), ("pinned", 1)]) }
  before.plan.set_pinned("pinned", true)
  _ = before.plan.record("a", "b", heard(-60), noon)
  found = repair.find(before.plan, "a") else panic("a can move to channel 6")
  before.offers.insert("offer", Offer { repair: found, status: :open, updated_at: noon })
  prepare(edit before)

  var after = copy before, tx = saved_state.fake_tx("someone", noon, role: role)
  damage(edit after)
  saved_state.run_rules(before, after, edit tx)
  tx.broken_rule.map(rule => "{rule}")
}

pub fn rule_against(damage: fn(edit State) fails error.Error) -> Text? {
  broken_rule(_ => {}, damage)
}

pub fn retune(edit saved: State, id: Str, channel: Int) {
  _ = saved.plan.merge_edits([Edit { access_point: id, channel }], saved.plan.revision, "ann")
}

test "settings stay within the channel table" {
  rule = "the channel table allows every setting"
  expect rule_against(it => it.plan.channels = []) == rule
  expect rule_against(it => {
    _ = it.plan.points.update("a", point => point.radio.power = 21)
  }) == rule
}

test "an edit has to have seen what it replaces" {
  rule = "no unseen edit is overwritten"
  expect rule_against(it => retune(edit it, "a", 6)) is none
  expect rule_against(it => {
    _ = it.plan.points.update("a", point => point.radio.channel = 6)
  }) == rule

  expect rule_against(it => {
    _ = it.plan.points.update("a", point => point.radio.power = 6)
  }) == rule
}

// The plan goes from revision 6 to 100.
fn restore_and_pin(edit saved: State) {
  saved.plan.skip_to(100)
  saved.plan.set_pinned("b", true)
}

test "an edit can't come from a revision that was skipped" {
  (base_revision, should_pass) = each((6, true), (7, false), (99, false), (100, true))
  expect broken_rule(restore_and_pin, it => {
    retune(edit it, "a", 6)
    _ = it.plan.points.update("a", point => point.tuning_stamp.base_revision = base_revision)
  }) == if should_pass { none } else { some("no edit comes from a skipped revision") }
}

test "a skip can't be ignored, shortened, forgotten or backdated" {
  rule = "a skipped revision stays skipped"
  expect rule_against(restore_and_pin) is none
  expect broken_rule(it => it.plan.skip_to(100), it => it.plan.revision += 1) == rule
  expect broken_rule(it => it.plan.skip_to(100), it => it.plan.skips.put(6, 1)) == rule
  expect broken_rule(restore_and_pin, it => it.plan.skips.remove(6)) == rule
  expect rule_against(it => it.plan.skips.put(2, 1)) == rule
}

test "a measurement can't go back in time" {
  expect rule_against(it => {
    _ = it.plan.readings.update(("a", "b"), reading => {
      reading.measurement.measured_at -= 1ms
      reading.revision = it.plan.revision + 1
    })

    it.plan.revision += 1
  }) == "measurements are never lost or made older"
}

test "a measurement can't be dropped while both of its access points stay" {
  expect rule_against(it => {
    revision = it.plan.next_revision()
    it.plan.readings.remove(("a", "b"))
    for id in ["a", "b"] { it.plan.losses.put(id, revision) }
  }) == "measurements are never lost or made older"
}

test "a measurement needs two access points, for as long as it's kept" {
  rule = "a measurement is between two access points"
  expect rule_against(it => {
    _ = it.plan.next_revision()
    it.plan.points.remove(each("a", "b"))
  }) == rule

  expect rule_against(it => {
    reading = Reading { measurement: heard(-60), revision: it.plan.next_revision() }
    it.plan.readings.put(each(("a", "a"), ("a", "z"), ("z", "a")), reading)
  }) == rule
}

test "a change can't be hidden from a repair" {
  rule = "whatever changes gets a new revision"
  expect rule_against(it => it.plan.channels = it.plan.channels.reversed()) == rule
  expect rule_against(it => {
    _ = it.plan.points.update("a", point => point.is_pinned = true)
  }) == rule

  expect rule_against(it => {
    _ = it.plan.readings.update(("a", "b"), reading => reading.measurement.signal = -50)
  }) == rule
}

test "a removal can't be hidden from a repair" {
  rule = "whatever changes gets a new revision"
  expect rule_against(it => it.plan.remove_point("b")) is none
  expect rule_against(it => it.plan.points.remove("pinned")) == rule
  expect broken_rule(it => it.plan.remove_point("b"), it => it.plan.losses.remove("a")) == rule
  expect rule_against(it => {
    it.plan.remove_point("b")
    it.plan.losses.remove("a")
  }) == rule
}

test "the plan's revision never falls, and no part's gets ahead of it" {
  expect rule_against(it => it.plan.revision -= 1) == "the plan's revision never falls"
  expect rule_against(it => it.searched_revision = it.plan.revision + 1)
    == "the search is never ahead of the plan"

  // Each of these is a fair change whose revision the plan then forgets.
  part = each("table", "point", "reading", "loss")
  expect rule_against(it => {
    match part {
      "table" => it.plan.set_channels(it.plan.channels.reversed())
      "point" => it.plan.set_pinned("a", true)
      "reading" => _ = it.plan.record("b", "a", heard(-60), noon)
      else => it.plan.losses.put("a", it.plan.next_revision())
    }

    it.plan.revision -= 1
  }) == "whatever changes gets a new revision"
}

test "a stamp can't be backdated, run ahead or claim to have seen the future" {
  (revision_error, base_error) = each((-1, 0), (1, 0), (0, 1))
  is_of_power = each(true, false)
  expect rule_against(it => {
    change = Edit { access_point: "a", channel: 6, power: 9 }
    _ = it.plan.merge_edits([change], it.plan.revision, "ann")
    _ = it.plan.points.update("a", point => {
      edit stamp = if is_of_power { point.power_stamp } else { point.tuning_stamp }
      stamp.revision += revision_error
      stamp.base_revision += base_error
    })
  }) == "a changed setting gets a new stamp"
}

test "a change of the channel or the width can't be backdated or run ahead" {
  (is_of_width, drift) = (each(true, false), each(-1, 1))
  expect rule_against(it => {
    change = Edit { access_point: "a", channel: 3, width: 40 }
    _ = it.plan.merge_edits([change], it.plan.revision, "ann")
    revision = it.plan.revision + drift
    _ = it.plan.points.update("a", point => {
      if is_of_width { point.width_revision = revision } else { point.channel_revision = revision }
    })
  }) == "a changed setting gets a new stamp"
}

test "a kept clash can't be dropped or dated ahead, and goes with its access point" {
  damage = each("drop", "empty", "ahead", "remove")
  expect broken_rule(
    it => it.plan.keep_clashes("a", ["b"]),
    it => match damage {
      "drop" => it.plan.kept_clashes.remove("a")
      "empty" => it.plan.keep_clashes("a", [])
      "ahead" => _ = it.plan.kept_clashes.update("a", kept => kept.revision += 1)
      else => {
        it.plan.remove_point("a")
        expect it.plan.kept_clashes.size() == 0
      }
    },
  ) == if damage == "remove" { none } else { some("whatever changes gets a new revision") }
}
