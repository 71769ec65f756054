// The district's one channel plan. Only this module changes it.
import error
import server/store
import ./access_point { AccessPoint, Location, Radio, Stamp }
import ./channels { Channels }
import ./edits { Edit, EditOutcome }
import ./measurements { Measurement, MeasurementOutcome }
import ./plan_rules

const max_points = 10_000
const max_readings = 300_000
const max_readings_per_point = 200

// The ids of a listener and a source.
pub type Pair = (Text, Text)

// The newest measurement of a pair, and the revision that recorded it.
pub data Reading { measurement: Measurement, revision: Int }

pub data ReadingIndexes { point: store.Index<Text> }

pub ReadingIndexes is store.Indexes<Pair, Reading> {
  fn add_keys(edit self, pair: Pair, _reading: Reading) {
    @point.add(pair.0)
    @point.add(pair.1)
  }
}

// The neighbors with which a repair left an access point still clashing, and the revision that it
// was accepted in. Each of those clashes is kept until either end gets a later stamp.
pub data KeptClashes { others: List<Text>, revision: Int }

// `revision` goes up with every change to the plan. Each part of the plan records the revision in
// which it last changed, which shows whether an offline edit or a repair knew of that change.
pub type Plan {
  pub readonly revision: Int = 0,
  pub readonly channels: Channels = [],
  pub readonly channels_revision: Int = 0,
  pub readonly points: store.Table<Text, AccessPoint> = store.Table(),
  pub readonly readings: store.Table<Pair, Reading, store.InMemory, ReadingIndexes> = store.Table(),

  // The last revision in which each access point lost a measurement, whose own row can't say so.
  pub readonly losses: store.Table<Text, Int> = store.Table(),

  // For each access point that a repair has moved, from the last one that did.
  pub readonly kept_clashes: store.Table<Text, KeptClashes> = store.Table(),

  // How many numbers are skipped after each revision that a backup was restored to.
  pub readonly skips: store.Table<Int, Size> = store.Table(),
}

pub Plan is store.Tables

pub fn Plan.new() -> Plan { Plan {} }

// The revision that the next change will get.
pub fn Plan.upcoming_revision(self) -> Int { @revision + 1 + (@skips.get(@revision) else 0) }

// This leaves the revision alone until something changes, so a download that's taken meanwhile is
// still good if the same backup is restored again.
pub fn Plan.skip_to(edit self, upcoming: Int) {
  require upcoming >= @upcoming_revision()

  @skips.put(@revision, upcoming - @revision - 1)
}

pub spec fn Plan.came_through(self, revision: Int) -> Bool {
  0 <= revision <= @revision and every last: Int {
    if @skips.row(last) is some(count) { revision <= last or revision > last + count }
  }
}

// Whether a download at `revision` was of this plan, and not of one that a restore has lost.
pub fn Plan.has_had(self, revision: Int) -> Bool {
  claim result == @came_through(revision)

  0 <= revision <= @revision
    and not @skips.all().to_map().any((last, count) => last < revision <= last + count)
}

fn Plan.next_revision(edit self) -> Int {
  @revision = @upcoming_revision()
  @revision
}

// Begins a revision for someone who can see the plan as it is now.
fn Plan.next_stamp(edit self, author: Str) -> Stamp {
  base_revision = @revision
  Stamp { revision: @next_revision(), base_revision, author }
}

pub fn Plan.set_channels(edit self, take new_channels: Channels) {
  if channels.has_duplicates(new_channels) {
    fail error.bad_request("a channel is listed twice at one width", code: "duplicate_channel")
  }

  if not @points.all().values().all(point => point.radio.is_allowed_by(new_channels)) {
    fail error.conflict(
      "an access point has settings that this table forbids",
      code: "channel_in_use",
    )
  }

  if new_channels == @channels { return }
  @channels = new_channels
  @channels_revision = @next_revision()
}

pub fn Plan.add_point(
  edit self,
  id: Str,
  location: Location,
  radio: Radio,
  author: Str,
) -> AccessPoint {
  if @points.has(id) {
    fail error.conflict("another access point has that id", code: "taken")
  }

  if @points.size() >= max_points {
    fail error.conflict("a plan has at most {max_points} access points", code: "plan_full")
  }

  if not radio.is_allowed_by(@channels) {
    fail error.bad_request("the channel table doesn't allow those settings", code: "not_in_table")
  }

  stamp = @next_stamp(author)
  point = AccessPoint {
    location,
    radio,
    is_pinned: false,
    tuning_stamp: stamp,
    power_stamp: stamp,
    revision: stamp.revision,
  }

  @points.insert(id, point)
  point
}

pub fn Plan.set_pinned(edit self, id: Str, is_pinned: Bool) {
  point = error.found(@points.get(id))
  if point.is_pinned == is_pinned { return }
  revision = @next_revision()
  @points.put(id, AccessPoint { ..point, is_pinned, revision })
}

pub fn Plan.remove_point(edit self, id: Str) {
  if not @points.has(id) { fail error.not_found() }
  revision = @next_revision()
  pairs = @pairs_with(id)
  for done, pair in pairs {
    invariant every gone in pairs[..done] { @readings.row(gone) is none }
    invariant every other: Text {
      @losses.row(other) == (old @losses).row(other) or @losses.row(other) == revision
    }

    invariant every kept: Pair {
      identical(@readings.row(kept), (old @readings).row(kept))
        or (@readings.row(kept) is none
          and ((kept.0 == id and @losses.row(kept.1) == revision)
            or (kept.1 == id and @losses.row(kept.0) == revision)))
    }

    @readings.remove(pair)
    @losses.put(if pair.0 == id { pair.1 } else { pair.0 }, revision)
  }

  @losses.remove(id)
  @kept_clashes.remove(id)
  @points.remove(id)
}

spec fn Plan.has_newer_half(self, change: Edit, base_revision: Int) -> Bool {
  point = @points.row(change.access_point) else return false
  edits.other_half_changed_in(point, change) is some(revision) and revision > base_revision
}

// Merges, in order, the edits that `author` made to their copy of the plan at `base_revision`.
pub fn Plan.merge_edits(
  edit self,
  changes: [Edit],
  base_revision: Int,
  author: Str,
) -> List<EditOutcome> {
  // Whatever else is in the upload, half a tuning conflicts if the other half has changed unseen.
  claim if succeeds and plan_rules.has_no_part_ahead(old self) {
    result.size == changes.size and every at, change in changes {
      if (old self).has_newer_half(change, base_revision) { result[at] is :conflict }
    }
  }

  if not @has_had(base_revision) {
    fail error.bad_request("the plan has had no such revision", code: "unknown_revision")
  }

  upload = Stamp { revision: @upcoming_revision(), base_revision, author }
  var outcomes = List<EditOutcome>()
  for done, change in changes {
    invariant outcomes.size == done
    invariant every id: Text {
      identical(@points.row(id), (old @points).row(id))
        or any earlier in changes[..done] { earlier.access_point == id }
    }

    // This is for repairs, which edit no access point twice.
    invariant if changes.all_distinct(it => it.access_point) {
      every at in 0..done {
        if (old @points).row(changes[at].access_point) is some(was) {
          @points.row(changes[at].access_point) is some(now)
            and edits.takes_alone(was, now, changes[at], outcomes[at], upload, @channels)
        }
      }
    }

    // This is for the rules on revisions, stamps and unseen edits.
    invariant every id: Text {
      identical(@points.row(id), (old @points).row(id))
        or (outcomes.has(:applied)
          and (old @points).row(id) is some(was)
          and @points.row(id) is some(now)
          and edits.is_edited_by(was, now, upload)
          and now.radio.is_allowed_by(@channels))
    }

    outcomes.push(@merge_edit(change, upload))
  }

  if outcomes.has(:applied) { @revision = upload.revision }
  outcomes
}

fn Plan.merge_edit(edit self, change: Edit, upload: Stamp) -> EditOutcome {
  var point = @points.get(change.access_point) else return :unknown_access_point
  outcome = edits.merge(edit point, change, upload, @channels)
  if outcome is :applied { @points.put(change.access_point, point) }
  outcome
}

// This is for the repair that has just moved `id`, and is part of its revision.
pub fn Plan.keep_clashes(edit self, id: Str, take others: List<Text>) {
  @kept_clashes.put(id, KeptClashes { others, revision: @revision })
}

// Returns the measured pairs in which `id` is the listener or the source.
pub fn Plan.pairs_with(self, id: Str) -> List<Pair> {
  claim every pair in result {
    @readings.row(pair) is not none and (pair.0 == id or pair.1 == id)
  }

  claim every pair: Pair {
    if @readings.row(pair) is not none and (pair.0 == id or pair.1 == id) { result.has(pair) }
  }

  @readings.all_with_key(it => it.point, id).keys()
}

// Whether a measurement of `id` was added, replaced or removed after `revision`.
pub fn Plan.was_measured_after(self, id: Str, revision: Int) -> Bool {
  if @losses.get(id) is some(lost_at) and lost_at > revision { return true }
  @readings.all_with_key(it => it.point, id).values().any(reading => reading.revision > revision)
}

// No measurement that `earlier` had is lost, or replaced by an older one.
pub spec fn Plan.is_measured_as_lately_as(self, earlier: Plan) -> Bool {
  every pair: Pair {
    if earlier.readings.row(pair) is some(was) {
      @readings.row(pair) is some(kept)
        and kept.measurement.measured_at >= was.measurement.measured_at
    }
  }
}

pub fn Plan.record(
  edit self,
  listener: Str,
  source: Str,
  measurement: Measurement,
  now: Moment,
) -> MeasurementOutcome {
  claim if result is :recorded {
    @readings.row((listener, source))?.measurement == measurement
  }

  claim @is_measured_as_lately_as(old self)

  // A newer measurement always replaces an older one, unless it's over five minutes ahead.
  claim if (old @readings).row((listener, source)) is some(kept)
      and kept.measurement.measured_at < measurement.measured_at <= now + 5m
      and plan_rules.is_scorable(old self) {
    result is :recorded
  }

  if not @points.has(listener) or not @points.has(source) { return :unknown_access_point }
  if listener == source { return :same_access_point }
  if measurement.is_in_future(now) { return :in_future }

  match @readings.get((listener, source)) {
    some(kept) => if not measurement.replaces(kept.measurement) { return :superseded }
    none => if not @has_room_at(listener) or not @has_room_at(source) { return :too_many }
  }

  revision = @next_revision()
  @readings.put((listener, source), Reading { measurement, revision })
  :recorded
}

fn Plan.has_room_at(self, id: Str) -> Bool {
  @readings.size() < max_readings
    and @readings.count_by(it => it.point, id) < max_readings_per_point
}
