// Merging an edit that was made offline into an access point that may have changed since.
import json { Json }
import ./access_point { AccessPoint, PointId, Radio, Stamp }
import ./channels { Channel, ChannelNumber, Power, Width }

// It has only the settings that the technician changed.
pub data Edit {
  access_point: PointId,
  channel: ChannelNumber? = none,
  width: Width? = none,
  power: Power? = none,
}

pub Edit is Json

pub type EditOutcome = applied | unchanged | conflict | not_in_table | unknown_access_point
pub EditOutcome is Json

// For an edit that names just one of channel and width, the revision that last changed the other.
pub spec fn other_half_changed_in(point: AccessPoint, change: Edit) -> Int? {
  match (change.channel, change.width) {
    (some(_), none) => point.width_changed_in()
    (none, some(_)) => point.channel_changed_in()
    else => none
  }
}

// Whether that came after the edit's download, and not from its own upload.
spec fn misses_other_half(point: AccessPoint, change: Edit, upload: Stamp) -> Bool {
  revision = other_half_changed_in(point, change) else return false
  revision > upload.base_revision and revision != upload.revision
}

// Whether `now` is `was` after some edits from `upload`. Each setting is as it was, or else has the
// upload's stamp in place of one that its author knew of.
pub spec fn is_edited_by(was: AccessPoint, now: AccessPoint, upload: Stamp) -> Bool {
  same_channel =
    now.radio.channel == was.radio.channel and now.channel_changed_in() == was.channel_changed_in()
  same_width =
    now.radio.width == was.radio.width and now.width_changed_in() == was.width_changed_in()
  same_tuning = same_channel and same_width and now.tuning_stamp == was.tuning_stamp
  same_power = now.radio.power == was.radio.power and now.power_stamp == was.power_stamp
  now.revision == upload.revision
    and now.location == was.location
    and now.is_pinned == was.is_pinned
    and now.radio.band == was.radio.band
    and (same_channel or now.channel_changed_in() == upload.revision)
    and (same_width or now.width_changed_in() == upload.revision)
    and (same_tuning or (now.tuning_stamp == upload and upload.knew_of(was.tuning_stamp)))
    and (same_power or (now.power_stamp == upload and upload.knew_of(was.power_stamp)))
}

// What an edit does to an access point that nothing else in its upload touches.
pub spec fn takes_alone(
  was: AccessPoint,
  now: AccessPoint,
  change: Edit,
  outcome: EditOutcome,
  upload: Stamp,
  rows: [Channel],
) -> Bool {
  wanted = Radio {
    band: was.radio.band,
    channel: change.channel else was.radio.channel,
    width: change.width else was.radio.width,
    power: change.power else was.radio.power,
  }

  must_apply = wanted != was.radio
    and was.tuning_stamp.revision <= upload.base_revision
    and was.power_stamp.revision <= upload.base_revision
    and not misses_other_half(was, change, upload)
    and channels.are_distinct(rows)
    and channels.allow(rows, wanted.band, wanted.channel, wanted.width, wanted.power)

  if outcome is not :applied { return not must_apply and now == was }
  now.radio == wanted and (change.power is not none or now.power_stamp == was.power_stamp)
}

// Applies all of the edit or none of it. `upload` is the stamp of the upload that it came in.
pub fn merge(edit point: AccessPoint, change: Edit, upload: Stamp, rows: [Channel]) -> EditOutcome {
  claim if result is not :applied { point == old point }
  claim takes_alone(old point, point, change, result, upload, rows)
  claim if result is :applied { point.radio.is_allowed_by(rows) }

  // An edit that's reported as done has the settings that it named, and leaves the others alone.
  claim if result is :applied | :unchanged {
    point.radio.channel == (change.channel else (old point).radio.channel)
      and point.radio.width == (change.width else (old point).radio.width)
      and point.radio.power == (change.power else (old point).radio.power)
  }

  // A setting that was saved after the download, and before this upload, is never overwritten.
  claim if upload.base_revision < (old point).tuning_stamp.revision < upload.revision {
    point.radio.channel == (old point).radio.channel
      and point.radio.width == (old point).radio.width
  }

  claim if upload.base_revision < (old point).power_stamp.revision < upload.revision {
    point.radio.power == (old point).radio.power
  }

  // Half a tuning is never taken with another half that its author hadn't seen.
  spec was = old point
  claim if misses_other_half(was, change, upload) { result is :conflict }

  // A half counts as changed just when its value does.
  claim if point.radio.channel == was.radio.channel {
    point.channel_changed_in() == was.channel_changed_in()
  } else {
    point.channel_changed_in() == upload.revision
  }

  claim if point.radio.width == was.radio.width {
    point.width_changed_in() == was.width_changed_in()
  } else {
    point.width_changed_in() == upload.revision
  }

  // There's no other conflict, unless a setting that it would change was saved after the download.
  spec retunes = (change.channel is some(channel) and channel != was.radio.channel)
    or (change.width is some(width) and width != was.radio.width)

  spec repowers = change.power is some(power) and power != was.radio.power
  claim if result is :conflict and not misses_other_half(was, change, upload) {
    (retunes and was.tuning_stamp.revision > upload.base_revision)
      or (repowers and was.power_stamp.revision > upload.base_revision)
  }

  // Otherwise only the channel table can refuse it.
  claim result is not :unknown_access_point
  claim if result is :not_in_table and channels.are_distinct(rows) {
    not channels.allow(
      rows,
      was.radio.band,
      change.channel else was.radio.channel,
      change.width else was.radio.width,
      change.power else was.radio.power,
    )
  }

  // Its author meant the half that they left out to stay as they had downloaded it.
  knew_of_the_rest = match (change.channel, change.width) {
    (some(_), none) => upload.knew_of_revision(point.width_changed_in())
    (none, some(_)) => upload.knew_of_revision(point.channel_changed_in())
    else => true
  }

  if not knew_of_the_rest { return :conflict }

  wanted = Radio {
    band: point.radio.band,
    channel: change.channel else point.radio.channel,
    width: change.width else point.radio.width,
    power: change.power else point.radio.power,
  }

  if wanted == point.radio { return :unchanged }

  changes_channel = wanted.channel != point.radio.channel
  changes_width = wanted.width != point.radio.width
  changes_tuning = changes_channel or changes_width
  changes_power = wanted.power != point.radio.power
  if changes_tuning and not upload.knew_of(point.tuning_stamp) { return :conflict }
  if changes_power and not upload.knew_of(point.power_stamp) { return :conflict }
  if not wanted.is_allowed_by(rows) { return :not_in_table }

  point.radio = wanted
  point.revision = upload.revision
  if changes_tuning {
    (channel_revision, width_revision) = (point.channel_changed_in(), point.width_changed_in())
    point.channel_revision = if changes_channel { upload.revision } else { channel_revision }
    point.width_revision = if changes_width { upload.revision } else { width_revision }
    point.tuning_stamp = upload
  }

  if changes_power { point.power_stamp = upload }
  :applied
}
