// How the plan may change. `State.rules` applies these to every change.
import ./access_point { AccessPoint, Stamp }
import ./plan { Pair, Plan }
import ./channels

// What's true of every plan that the server saves. The proofs start from this.
pub spec fn is_valid(district: Plan) -> Bool {
  is_scorable(district) and has_no_part_ahead(district) and is_past_its_skips(district)
}

// Only a skip that follows the latest revision can still be ahead.
pub spec fn is_past_its_skips(district: Plan) -> Bool {
  every last: Int {
    if district.skips.row(last) is some(count) {
      last == district.revision or last + count < district.revision
    }
  }
}

pub spec fn is_scorable(district: Plan) -> Bool {
  channels.are_distinct(district.channels)
    and every id: Text {
      if district.points.row(id) is some(point) { point.radio.is_allowed_by(district.channels) }
    }
    and every pair: Pair {
      if district.readings.row(pair) is not none {
        pair.0 != pair.1
          and district.points.row(pair.0) is not none
          and district.points.row(pair.1) is not none
      }
    }
}

pub spec fn has_no_part_ahead(district: Plan) -> Bool {
  0 <= district.channels_revision <= district.revision
    and every id: Text {
      if district.points.row(id) is some(point) {
        point.channel_changed_in() <= point.tuning_stamp.revision
          and point.width_changed_in() <= point.tuning_stamp.revision
          and point.tuning_stamp.revision <= point.revision
          and point.power_stamp.revision <= point.revision
          and point.revision <= district.revision
      }
    }
    and every pair: Pair {
      if district.readings.row(pair) is some(reading) { reading.revision <= district.revision }
    }
    and every id: Text {
      if district.losses.row(id) is some(lost_at) { lost_at <= district.revision }
    }
}

// What the proofs about repairs need of any change. The revision doesn't fall, and all that a
// repair could rely on is as it was, or has a later revision. Only the skip after the latest
// revision may differ, so every revision that the plan has had stays one.
pub spec fn follows(before: Plan, after: Plan) -> Bool {
  same_table =
    after.channels == before.channels and after.channels_revision == before.channels_revision

  after.revision >= before.revision
    and every last: Int {
      after.skips.row(last) == before.skips.row(last) or last == before.revision
    }
    and (same_table or after.channels_revision > before.revision)
    and every id: Text {
      if after.points.row(id) is some(point) {
        before.points.row(id) == point or point.revision > before.revision
      }
    }
    and every pair: Pair {
      after.readings.row(pair) == before.readings.row(pair) or match after.readings.row(pair) {
        some(reading) => reading.revision > before.revision
        none => shows_loss(pair.0, before, after) and shows_loss(pair.1, before, after)
      }
    }
    and every id: Text {
      after.losses.row(id) == before.losses.row(id) or shows_loss(id, before, after)
    }
}

spec fn shows_loss(id: Text, before: Plan, after: Plan) -> Bool {
  after.points.row(id) is none
    or (after.losses.row(id) is some(lost_at) and lost_at > before.revision)
}

pub fn settings_are_allowed(before: Plan, after: Plan) -> Bool {
  if after.channels != before.channels {
    return after.points.all().values().all(point => point.radio.is_allowed_by(after.channels))
  }

  after.points.all_new_values(
    before.points,
    point => point.radio,
    radio => radio.is_allowed_by(after.channels),
  )
}

fn has_same_tuning(was: AccessPoint, now: AccessPoint) -> Bool {
  now.radio.channel == was.radio.channel and now.radio.width == was.radio.width
}

pub fn keeps_unseen_edits(before: Plan, after: Plan) -> Bool {
  after.points.all_changes(before.points, (_, old_row, new_row) => {
    (some(was), some(now)) = (old_row, new_row) else return true
    same_power = now.radio.power == was.radio.power
    (has_same_tuning(was, now) or now.tuning_stamp.base_revision >= was.tuning_stamp.revision)
      and (same_power or now.power_stamp.base_revision >= was.power_stamp.revision)
  })
}

// A download that a restore has lost says nothing of what its holder has seen of this plan.
pub fn bases_no_edit_on_a_skip(before: Plan, after: Plan) -> Bool {
  after.points.all_changes(before.points, (_, old_row, new_row) => {
    (some(was), some(now)) = (old_row, new_row) else return true
    (has_same_tuning(was, now) or after.has_had(now.tuning_stamp.base_revision))
      and (now.radio.power == was.radio.power or after.has_had(now.power_stamp.base_revision))
  })
}

// A revision that the plan has had stays one, and a number that it has skipped never becomes one.
pub fn keeps_skips(before: Plan, after: Plan) -> Bool {
  after.has_had(after.revision)
    and after.skips.all_changes(before.skips, (last, old_count, new_count) => {
      last == before.revision and (new_count else 0) >= (old_count else 0)
    })
}

// A measurement that's dropped could be followed by an older one, so it may only go with one of its
// access points.
pub fn keeps_newest(before: Plan, after: Plan) -> Bool {
  after.readings.all_changes(before.readings, (pair, old_row, new_row) => {
    was = old_row else return true
    now = new_row else return not after.points.has(pair.0) or not after.points.has(pair.1)
    now.measurement.measured_at >= was.measurement.measured_at
  })
}

// No score could be worked out for a plan that broke this.
pub fn measures_own_points(before: Plan, after: Plan) -> Bool {
  after.readings.all_changes(before.readings, (pair, _, new_row) => {
    new_row is none or (pair.0 != pair.1 and after.points.has(pair.0) and after.points.has(pair.1))
  })
    and after.points.all_changes(before.points, (id, _, new_row) => {
      new_row is not none or after.pairs_with(id).is_empty()
    })
}

// Whether this change made `revision`. One that was any later would be given out a second time.
fn is_new(revision: Int, before: Plan, after: Plan) -> Bool {
  before.revision < revision <= after.revision
}

// This is how a repair tells that it's stale.
pub fn marks_changes(before: Plan, after: Plan) -> Bool {
  same_table =
    after.channels == before.channels and after.channels_revision == before.channels_revision

  (same_table or is_new(after.channels_revision, before, after))
    and after.points.all_changes(before.points, (_, _, new_row) => {
      is_new(new_row?.revision else after.revision, before, after)
    })
    and after.readings.all_changes(before.readings, (pair, _, new_row) => match new_row {
      some(reading) => is_new(reading.revision, before, after)
      none => marks_loss(pair.0, before, after) and marks_loss(pair.1, before, after)
    })
    and after.losses.all_changes(before.losses, (id, _, _) => marks_loss(id, before, after))
    and after.kept_clashes.all_changes(before.kept_clashes, (id, _, new_row) => match new_row {
      some(kept) => is_new(kept.revision, before, after)
      none => not after.points.has(id)
    })
}

fn marks_loss(id: Str, before: Plan, after: Plan) -> Bool {
  match after.losses.get(id) {
    some(lost_at) => is_new(lost_at, before, after)
    none => not after.points.has(id)
  }
}

// This is how conflicts and clashes are found.
pub fn stamps_settings(before: Plan, after: Plan) -> Bool {
  after.points.all_changes(before.points, (_, old_row, new_row) => {
    now = new_row else return true
    same_tuning = old_row is some(was)
      and has_same_tuning(was, now)
      and now.radio.band == was.radio.band
      and now.tuning_stamp == was.tuning_stamp

    same_power = old_row is some(was)
      and now.radio.power == was.radio.power
      and now.power_stamp == was.power_stamp

    same_channel = old_row is some(was)
      and now.radio.channel == was.radio.channel
      and now.channel_changed_in() == was.channel_changed_in()

    same_width = old_row is some(was)
      and now.radio.width == was.radio.width
      and now.width_changed_in() == was.width_changed_in()

    (same_tuning or is_new_stamp(now.tuning_stamp, before, after))
      and (same_channel or is_new(now.channel_changed_in(), before, after))
      and (same_width or is_new(now.width_changed_in(), before, after))
      and (same_power or is_new_stamp(now.power_stamp, before, after))
  })
}

fn is_new_stamp(stamp: Stamp, before: Plan, after: Plan) -> Bool {
  is_new(stamp.revision, before, after) and stamp.base_revision < stamp.revision
}
