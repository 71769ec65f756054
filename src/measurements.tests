import ./samples { heard, noon, plan_with, radio_on, room }

type Small = Int where 0 <= it <= 2

test "the same measurement is kept, whatever the order of uploads" (
  drawn: List<(Small, Small, Small)>,
) {
  taken = drawn.map(((age, signal, power)) => {
    Measurement { signal: -60 - signal, source_power: power, measured_at: noon - 1h * age }
  })

  var forward = plan_with([("a", 1), ("b", 1)]), backward = plan_with([("a", 1), ("b", 1)])
  for one in taken { _ = forward.record("a", "b", one, noon) }
  for one in taken.reversed() { _ = backward.record("a", "b", one, noon) }

  kept = forward.readings.get(("a", "b"))?.measurement
  expect kept == backward.readings.get(("a", "b"))?.measurement
  expect kept?.measured_at == taken.map(one => one.measured_at).max()
}

test "a tie goes to the stronger signal, and a repeat changes nothing" {
  var district = plan_with([("a", 1), ("b", 1)])
  expect district.record("a", "b", heard(-70), noon) == :recorded
  expect district.record("a", "b", heard(-60), noon) == :recorded
  revision = district.revision
  expect district.record("a", "b", heard(each(-70, -60)), noon) == :superseded
  expect district.revision == revision
}

test "a measurement may be five minutes ahead of the server's clock, and no more" {
  var district = plan_with([("a", 1), ("b", 1)])
  expect district.record("a", "b", heard(-60), noon - 301s) == :in_future
  expect district.record("a", "b", heard(-60), noon - 300s) == :recorded
}

test "each direction is kept, until either access point is removed" {
  var district = plan_with([("a", 1), ("ab", 1), ("c", 1)])
  for (listener, source) in [("a", "ab"), ("ab", "a"), ("ab", "c")] {
    expect district.record(listener, source, heard(-60), noon) == :recorded
  }

  district.remove_point("a")
  expect district.readings.size() == 1 and district.readings.has(("ab", "c"))
}

test "an access point is in at most 200 measurements, which can still be replaced" {
  var district = plan_with([("hub", 1)])
  for i in 0..=200 {
    _ = district.add_point("{i}", room("{i}"), radio_on(1), "lead")
  }

  for i in 0..200 {
    expect district.record("hub", "{i}", heard(-60), noon) == :recorded
  }

  expect district.record("hub", "200", heard(-60), noon) == :too_many
  expect district.record("200", "hub", heard(-60), noon) == :too_many
  expect district.record("hub", "0", heard(-50), noon) == :recorded
}
