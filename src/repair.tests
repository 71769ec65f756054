import ./audit
import ./measurements { Measurement, Signal }
import ./model { DrawnPlan, Name, plain_score }
import ./samples { AnyRow, heard, noon, plan_with, radio_on, room, sample_channels }

// a and b interfere. a is heard by c, and hears d too faintly to count. Only b hears far.
fn floor_plan() -> Plan {
  var district = plan_with([("a", 1), ("b", 1), ("c", 11), ("d", 6), ("far", 11)])
  for (listener, source, signal) in [
    ("a", "b", -60),
    ("c", "a", -60),
    ("a", "d", -97),
    ("b", "far", -60),
  ] {
    _ = district.record(listener, source, heard(signal), noon)
  }

  district
}

// Returns whether a repair of a can still be applied after `change`.
fn applies_after(change: fn(edit Plan) fails error.Error) -> Bool {
  var district = floor_plan()
  found = find(district, "a") else panic("a can move to channel 6")
  change(edit district)
  found.apply(edit district, "lead") catch failure {
    expect failure.client_code() == "stale_repair"
    return false
  }

  true
}

fn Plan.edit_one(edit self, change: Edit) { _ = @merge_edits([change], @revision, "ann") }

test "a repair relies on every neighbor of what it moves" {
  expect find(floor_plan(), "a") is some(found)
    and found.steps == [Step { access_point: "a", from_channel: 1, to_channel: 6 }]
    and found.gain == 700
    and found.relied_on == ["a", "b", "c", "d"]
}

test "a repair is refused once something that it relied on is edited, pinned or removed" {
  (id, applies) = each(("a", false), ("b", false), ("c", false), ("d", false), ("far", true))
  expect applies_after(it => it.edit_one(Edit { access_point: id, channel: 3 })) == applies
  expect applies_after(it => it.edit_one(Edit { access_point: id, power: 16 })) == applies
  expect applies_after(it => it.set_pinned(id, true)) == applies
  expect applies_after(it => it.remove_point(id)) == applies
}

test "a repair is refused even if a neighbor is put back as it was" {
  expect not applies_after(
    it => for power in [16, 15] { it.edit_one(Edit { access_point: "b", power }) }
  )
  expect not applies_after(it => {
    it.remove_point("b")
    _ = it.add_point("b", room("b"), radio_on(1), "lead")
  })
}

test "a repair is refused after a new measurement of what it moves, even from a new neighbor" {
  (listener, source, applies) =
    each(("a", "b", false), ("a", "far", false), ("far", "a", false), ("b", "far", true))
  expect applies_after(it => { _ = it.record(listener, source, heard(-40), noon) }) == applies
}

test "a repair stays stale when the new neighbor that made it so is removed" {
  (listener, source) = each(("a", "far"), ("far", "a"))
  expect not applies_after(it => {
    _ = it.record(listener, source, heard(-40), noon)
    it.remove_point("far")
  })
}

test "a repair is refused once the channel table is different" {
  expect not applies_after(it => it.set_channels(sample_channels.filter(row => row.width == 20)))
  expect applies_after(it => it.set_channels(sample_channels))
}

type Event =
  | retune(Name, AnyRow)
  | set_power(Name, channels.Power)
  | measure(Name, Name, Signal)
  | pin(Name, Bool)
  | replace(Name)
  | accept_latest

fn Plan.undergo(edit self, event: Event, latest: Repair?, now: Moment) {
  match event {
    :retune(name, at) => {
      row = sample_channels[at]
      @edit_one(Edit { access_point: name.name, channel: row.number, width: row.width })
    }
    :set_power(name, power) => @edit_one(Edit { access_point: name.name, power })
    :measure(listener, source, signal) => {
      _ = @record(
        listener.name,
        source.name,
        Measurement { ..heard(signal), measured_at: now },
        now,
      )
    }
    :pin(name, is_pinned) => @set_pinned(name.name, is_pinned)
    :replace(name) => {
      @remove_point(name.name)
      _ = @add_point(name.name, room(name.name), radio_on(6), "lead")
    }
    :accept_latest => if latest is some(found) and found.is_current(self) {
      found.apply(edit self, "lead")
    }
  }
}

// This judges by the plan that results, and not by the rule for what's stale.
fn expect_harmless(found: Repair, before: Plan) {
  var after = copy before
  found.apply(edit after, "lead") catch error.Error { status: 409, .. } {
    expect found.revision < before.revision and after.revision == before.revision
    return
  }

  expect plain_score(after) == plain_score(before) - found.gain
  for (id, point) in before.points.all().to_list() {
    if point.is_pinned { expect after.points.get(id) == point }
  }
}

test "whatever happens first, a repair is refused or lowers the score and spares what's pinned" (
  drawn: DrawnPlan,
  events: [Event; 6],
) {
  var district = drawn.build(), found = List<Repair>()
  for at, event in events {
    found.append(Name.all.filter_map(name => find(district, name.name)))
    district.undergo(event, found.last(), noon + 1m * (at + 1))
    for one in found { expect_harmless(one, district) }
  }
}

// p is pinned, and there are two channels, so q can only get clear of it by taking r's.
test "half of a swap is only a repair if it lowers the score by itself" {
  (signal, gain) = each((-51, some(20)), (-50, none), (-49, none))
  var district = plan_with([("p", 1), ("q", 1), ("r", 6)])
  district.set_channels([sample_channels[0], sample_channels[2]])
  district.set_pinned("p", true)
  _ = district.record("p", "q", heard(-50), noon)
  _ = district.record("q", "r", heard(signal), noon)
  whole = find(district, "q") else panic("q and r can swap")
  expect whole.moved() == ["q", "r"]
  expect whole.without(Set.of(["r"]), district)?.gain == gain
  expect whole.without(Set.of(["q"]), district) is none
}

test "the rest of a repair gains what its steps would as edits, or is none if they'd gain nothing" (
  drawn: DrawnPlan,
  is_left_out: [Bool; 5],
) {
  district = drawn.build()
  var found = Name.all.filter_map(name => find(district, name.name))
  if find_in(district, Scope("Lincoln")) is :found(large) { found.push(large) }

  for whole in found {
    var left_out = Set<Text>(), kept = List<Step>(), after = copy district
    for at, step in whole.steps {
      if is_left_out[at] {
        left_out.add(step.access_point)
      } else {
        kept.push(step)
        after.edit_one(Edit { access_point: step.access_point, channel: step.to_channel })
      }
    }

    gain = plain_score(district) - plain_score(after)
    match whole.without(left_out, district) {
      some(shorter) => {
        expect shorter.steps == kept and shorter.gain == gain and audit.passes(shorter, district)
        expect_harmless(shorter, district)
      }
      none => expect gain <= 0
    }
  }
}
