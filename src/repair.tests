import ./measurements { Measurement, Signal }
import ./model { DrawnPlan, Name, plain_score }
import ./samples { AnyRow, heard, noon, radio_on, room, sample_channels }

pub fn edit_one(edit district: Plan, change: Edit) {
  _ = district.merge_edits([change], district.revision, "ann")
}

type Event =
  | retune(Name, AnyRow)
  | set_power(Name, channels.Power)
  | measure(Name, Name, Signal)
  | pin(Name, Bool)
  | replace(Name)
  | accept_latest

fn Plan.undergo(edit self, event: Event, latest: Repair?, now: Moment) {
  match event {
    :retune(name, at) => {
      row = sample_channels[at]
      edit_one(edit self, Edit { access_point: name.name, channel: row.number, width: row.width })
    }
    :set_power(name, power) => edit_one(edit self, Edit { access_point: name.name, power })
    :measure(listener, source, signal) => {
      _ = @record(
        listener.name,
        source.name,
        Measurement { ..heard(signal), measured_at: now },
        now,
      )
    }
    :pin(name, is_pinned) => @set_pinned(name.name, is_pinned)
    :replace(name) => {
      @remove_point(name.name)
      _ = @add_point(name.name, room(name.name), radio_on(6), "lead")
    }
    :accept_latest => if latest is some(found) and found.is_current(self) {
      found.apply(edit self, "lead")
    }
  }
}

// This judges by the plan that results, and not by the rule for what's stale.
pub fn expect_harmless(found: Repair, before: Plan) {
  var after = copy before
  found.apply(edit after, "lead") catch error.Error { status: 409, .. } {
    expect found.revision < before.revision and after.revision == before.revision
    return
  }

  expect plain_score(after) == plain_score(before) - found.gain
  for (id, point) in before.points.all().to_list() {
    if point.is_pinned { expect after.points.get(id) == point }
  }
}

test "whatever happens first, a repair is refused or lowers the score and spares what's pinned" (
  drawn: DrawnPlan,
  events: [Event; 6],
) {
  var district = drawn.build(), found = List<Repair>()
  for at, event in events {
    found.append(Name.all.filter_map(name => find(district, name.name)))
    district.undergo(event, found.last(), noon + 1m * (at + 1))
    for one in found { expect_harmless(one, district) }
  }
}
