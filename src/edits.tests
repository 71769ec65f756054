import ./plan { Plan }
import ./samples { plan_with, radio_on, room, sample_channels }

fn Plan.radio(self) -> Radio? { @points.get("a")?.radio }

test "one person's channel merges with another's power, in either order" {
  var district = plan_with([("a", 1)])
  base = district.revision
  changes = [Edit { access_point: "a", channel: 6 }, Edit { access_point: "a", power: 9 }]
  first = each(0, 1)
  expect district.merge_edits([changes[first]], base, "ann") == [:applied]
  expect district.merge_edits([changes[1 - first]], base, "bo") == [:applied]
  expect district.radio() == Radio { ..radio_on(6), power: 9 }
}

test "an edit to a setting that has changed unseen is refused whole, until it has been seen" {
  var district = plan_with([("a", 1)])
  base = district.revision
  earlier = each(Edit { access_point: "a", channel: 6 }, Edit { access_point: "a", power: 9 })
  _ = district.merge_edits([earlier], base, "ann")
  (radio, revision) = (district.radio(), district.revision)

  later = Edit { access_point: "a", channel: 3, width: 40, power: 5 }
  expect district.merge_edits([later], base, "bo") == [:conflict]
  expect district.radio() == radio and district.revision == revision
  expect district.merge_edits([later], revision, "bo") == [:applied]
}

test "a width conflicts with someone else's channel" {
  var district = plan_with([("a", 1)])
  base = district.revision
  _ = district.merge_edits([Edit { access_point: "a", channel: 3 }], base, "ann")
  expect district.merge_edits([Edit { access_point: "a", width: 40 }], base, "bo") == [:conflict]
}

test "a channel and a width that an earlier release saved both count as changed then" {
  saved = Stamp { revision: 5, base_revision: 4, author: "ann" }
  var point = AccessPoint {
    location: room("a"),
    radio: radio_on(3),
    is_pinned: false,
    tuning_stamp: saved,
    power_stamp: saved,
    revision: 5,
  }

  (base_revision, outcome) = each((4, EditOutcome.conflict), (5, EditOutcome.unchanged))
  late = Stamp { revision: 7, base_revision, author: "bo" }
  (channel, width) = (Edit { access_point: "a", channel: 3 }, Edit { access_point: "a", width: 20 })
  for half in [channel, width] {
    expect merge(edit point, half, late, sample_channels) == outcome
  }

  // A new width doesn't make the channel any newer.
  wider = Stamp { revision: 6, base_revision: 5, author: "cy" }
  expect merge(edit point, Edit { ..width, width: 40 }, wider, sample_channels) == :applied
  expect merge(edit point, Edit { ..width, width: 40 }, late, sample_channels) == outcome
}

test "two people who make the same edit don't conflict" {
  var district = plan_with([("a", 1)])
  (base, change) = (district.revision, Edit { access_point: "a", channel: 6 })
  _ = district.merge_edits([change], base, "ann")
  expect district.merge_edits([change], base, "bo") == [:unchanged]
}

test "two edits that are allowed apart can't merge into settings that the table forbids" {
  var district = plan_with([("a", 1)])
  base = district.revision
  _ = district.merge_edits([Edit { access_point: "a", power: 20 }], base, "ann")
  outcomes = district.merge_edits([Edit { access_point: "a", channel: 11 }], base, "bo")
  expect outcomes == [:not_in_table]
}

test "an upload's edits apply in order, and a bad one doesn't hold up the rest" {
  var district = plan_with([("a", 1)])
  changes = [
    Edit { access_point: "a", channel: 6 },
    Edit { access_point: "gone", channel: 6 },
    Edit { access_point: "a", channel: 36 },
    Edit { access_point: "a", channel: 11 },
  ]

  outcomes = district.merge_edits(changes, district.revision, "ann")
  expect outcomes == [:applied, :unknown_access_point, :not_in_table, :applied]
  expect district.radio() == radio_on(11)
}
