// These break each rule about offers on purpose, as plan.tests does with those about the plan.
import ./edits { Edit }
import ./offers { Offer }
import ./plan { broken_rule, retune, rule_against }
import ./samples { heard, noon }
import ./scope { Scope }

fn accept_as(edit saved: State, channel: Int) {
  retune(edit saved, "a", channel)
  _ = saved.offers.update("offer", offer => offer.status = :accepted)
}

test "an accepted repair has to be the lead's, current, clear of pins and as good as it said" {
  expect rule_against(it => accept_as(edit it, 6)) is none
  expect broken_rule(_ => {}, it => accept_as(edit it, 6), role: 0)
    == "only the lead accepts a repair"
  expect broken_rule(it => it.plan.set_pinned("b", true), it => accept_as(edit it, 6))
    == "a stale repair is refused"
  expect rule_against(it => accept_as(edit it, 3)) == "a repair lowers the score by its gain"
  expect rule_against(it => {
    accept_as(edit it, 6)
    retune(edit it, "pinned", 6)
  }) == "a repair changes nothing that's pinned"
}

test "an accepted repair makes the changes that it listed, and no others" {
  rule = "a repair makes just the changes that it listed"

  // None of these changes the score by a different amount.
  expect rule_against(it => accept_as(edit it, 11)) == rule
  extra = each("neighbor", "power", "pin", "removal", "table", "measurement")
  expect rule_against(it => {
    accept_as(edit it, 6)
    match extra {
      "neighbor" => retune(edit it, "b", 11)
      "power" => {
        _ = it.plan.merge_edits([Edit { access_point: "a", power: 9 }], it.plan.revision, "ann")
      }
      "pin" => it.plan.set_pinned("a", true)
      "removal" => it.plan.remove_point("b")
      "table" => it.plan.set_channels(it.plan.channels.reversed())
      else => _ = it.plan.record("b", "a", heard(-60), noon)
    }
  }) == rule
}

// The offer moves a and b away from the pinned one, and says that it was asked for `scope`.
fn offer_for(edit saved: State, scope: Scope) {
  for id in ["a", "b"] { _ = saved.plan.record(id, "pinned", heard(-60), noon) }
  :found(found) = repair.find_in(saved.plan, Scope("Lincoln")) else panic("both can move")
  coverage = repair.Coverage { scope, score_before: found.gain, is_complete: true }
  _ = saved.offers.update("offer", offer => offer.repair = repair.Repair { ..found, coverage })
}

test "an accepted building's repair keeps to its building, floor, band and limit" {
  (scope, should_pass) = each(
    (Scope("Lincoln", 1, :ghz_2_4, 2), true),
    (Scope("Grant"), false),
    (Scope("Lincoln", floor: 2), false),
    (Scope("Lincoln", band: :ghz_5), false),
    (Scope("Lincoln", max_changes: 1), false),
  )

  broken = broken_rule(
    it => offer_for(edit it, scope),
    it => offers.accept(edit it, "offer", "lead", noon),
  )
  expect broken
    == if should_pass { none } else { some("a building's repair keeps to its scope and its limit") }
}

// a and b clash, and the offer moves a to channel 1, which still overlaps b's channel 3.
fn offer_half_a_repair(edit saved: State) {
  saved.plan.set_pinned("b", true)
  base = saved.plan.revision
  for id in ["a", "b"] {
    _ = saved.plan.merge_edits([Edit { access_point: id, channel: 3 }], base, id)
  }

  saved.plan.set_channels(saved.plan.channels.filter(row => row.number <= 3))
  found = repair.find(saved.plan, "a") else panic("a can move to channel 1")
  _ = saved.offers.update("offer", offer => offer.repair = found)
}

test "an accepted repair leaves a clash listed if it still interferes" {
  expect broken_rule(offer_half_a_repair, it => accept_as(edit it, 1)) == "a repair hides no clash"
  expect broken_rule(offer_half_a_repair, it => offers.accept(edit it, "offer", "lead", noon))
    is none
}

test "an offer's repair can't be changed" {
  field = each("steps", "gain", "revision", "relied_on")
  expect rule_against(it => {
    _ = it.offers.update("offer", offer => match field {
      "steps" => offer.repair.steps[0].to_channel = 11
      "gain" => offer.repair.gain += 1
      "revision" => offer.repair.revision += 1
      else => offer.repair.relied_on = ["a"]
    })
  }) == "an offer never changes, and a decision is final"
}

fn set_status(edit saved: State, status: Status?) {
  match status {
    some(new) => _ = saved.offers.update("offer", offer => offer.status = new)
    none => saved.offers.remove("offer")
  }
}

test "an offer is never reopened or decided twice, and only a stale one is deleted" {
  was = each(Status.all)
  now = each(none, some(Status.open), some(:accepted), some(:dismissed), some(:stale))
  should_pass = now == was
    or (was is :open and now is not none)
    or (was is :stale and now is none | some(:dismissed))
  broken = broken_rule(it => set_status(edit it, was), it => set_status(edit it, now))
  expect (broken != "an offer never changes, and a decision is final") == should_pass
}

test "a dismissed repair is only offered again for the lead, or after a change under it" {
  (role, is_changed) = (each(0, 1), each(true, false))
  broken = broken_rule(
    it => {
      set_status(edit it, :dismissed)
      it.plan.set_pinned("b", is_changed)
    },
    it => {
      found = repair.find(it.plan, "a") else panic("a can still move to channel 6")
      it.offers.insert("again", Offer { repair: found, status: :open, updated_at: noon })
    },
    role,
  )

  rule = "a repair is only offered again if the lead asks"
  expect broken == if role == 1 or is_changed { none } else { some(rule) }
}

fn add_stale_offers(edit saved: State, count: Size) {
  offer = saved.offers.get("offer") else panic("`broken_rule` makes this offer")
  for i in 0..count {
    saved.offers.insert("stale-{i}", Offer { ..offer, status: :stale })
  }
}

test "no change takes the number of stale offers over 1,000, or further over" {
  count = each(999, 1_000, 1_001)
  expect broken_rule(it => add_stale_offers(edit it, count), it => set_status(edit it, :stale))
    == if count < 1_000 { none } else { some("stale offers don't pile up") }
  expect broken_rule(it => add_stale_offers(edit it, count), it => retune(edit it, "a", 6)) is none
}
