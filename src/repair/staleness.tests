import error
import ../edits { Edit }
import ../plan { Plan }
import ../repair { Step, edit_one, find }
import ../samples { heard, noon, plan_with, radio_on, room, sample_channels }

// a and b interfere. a is heard by c, and hears d too faintly to count. Only b hears far.
fn floor_plan() -> Plan {
  var district = plan_with([("a", 1), ("b", 1), ("c", 11), ("d", 6), ("far", 11)])
  for (listener, source, signal) in [
    ("a", "b", -60),
    ("c", "a", -60),
    ("a", "d", -97),
    ("b", "far", -60),
  ] {
    _ = district.record(listener, source, heard(signal), noon)
  }

  district
}

// Returns whether a repair of a can still be applied after `change`.
fn applies_after(change: fn(edit Plan) fails error.Error) -> Bool {
  var district = floor_plan()
  found = find(district, "a") else panic("a can move to channel 6")
  change(edit district)
  found.apply(edit district, "lead") catch failure {
    expect failure.client_code() == "stale_repair"
    return false
  }

  true
}

test "a repair relies on every neighbor of what it moves" {
  expect find(floor_plan(), "a") is some(found)
    and found.steps == [Step { access_point: "a", from_channel: 1, to_channel: 6 }]
    and found.gain == 700
    and found.relied_on == ["a", "b", "c", "d"]
}

test "a repair is refused once something that it relied on is edited, pinned or removed" {
  (id, applies) = each(("a", false), ("b", false), ("c", false), ("d", false), ("far", true))
  expect applies_after(it => edit_one(edit it, Edit { access_point: id, channel: 3 })) == applies
  expect applies_after(it => edit_one(edit it, Edit { access_point: id, power: 16 })) == applies
  expect applies_after(it => it.set_pinned(id, true)) == applies
  expect applies_after(it => it.remove_point(id)) == applies
}

test "a repair is refused even if a neighbor is put back as it was" {
  expect not applies_after(
    it => for power in [16, 15] { edit_one(edit it, Edit { access_point: "b", power }) }
  )
  expect not applies_after(it => {
    it.remove_point("b")
    _ = it.add_point("b", room("b"), radio_on(1), "lead")
  })
}

test "a repair is refused after a new measurement of what it moves, even from a new neighbor" {
  (listener, source, applies) =
    each(("a", "b", false), ("a", "far", false), ("far", "a", false), ("b", "far", true))
  expect applies_after(it => { _ = it.record(listener, source, heard(-40), noon) }) == applies
}

test "a repair stays stale when the new neighbor that made it so is removed" {
  (listener, source) = each(("a", "far"), ("far", "a"))
  expect not applies_after(it => {
    _ = it.record(listener, source, heard(-40), noon)
    it.remove_point("far")
  })
}

test "a repair is refused once the channel table is different" {
  expect not applies_after(it => it.set_channels(sample_channels.filter(row => row.width == 20)))
  expect applies_after(it => it.set_channels(sample_channels))
}
