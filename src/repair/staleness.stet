// A repair is current until something that it relied on changes, and stale from then on.
part of repair

// A new measurement counts as a change, since it can bring in a neighbor that nobody knew of.
pub fn Repair.is_current(self, district: Plan) -> Bool {
  claim result == @nothing_changed_in(district)

  district.channels_revision <= @revision
    and @relied_on.all(id => district.points.get(id) is some(point) and point.revision <= @revision)
    and not @steps.any(step => district.was_measured_after(step.access_point, @revision))
}

pub spec fn Repair.nothing_changed_in(self, district: Plan) -> Bool {
  district.channels_revision <= @revision
    and every id in @relied_on {
      district.points.row(id) is some(point) and point.revision <= @revision
    }
    and every step in @steps {
      if district.losses.row(step.access_point) is some(lost_at) { lost_at <= @revision }
    }
    and every step in @steps {
      every pair: Pair {
        if district.readings.row(pair) is some(reading) and reading.revision > @revision {
          pair.0 != step.access_point and pair.1 != step.access_point
        }
      }
    }
}

// What's true of every saved offer: for as long as it isn't stale, it's right.
pub spec fn Repair.is_valid_in(self, district: Plan) -> Bool {
  district.came_through(@revision)
    and every step in @steps { @relied_on.has(step.access_point) }
    and if @nothing_changed_in(district) { @is_right_for(district) }
}

pub fn stale_error() -> error.Error {
  error.conflict("something that this repair relied on has changed", code: "stale_repair")
}
