// One access point. It has one radio, so a unit with several is entered once for each.
import json { Json }
import ./channels { Band, Channel, ChannelNumber, Power, Width }

// An id has to be usable as it is in a URL's path.
pub type PointId = Text where 1 <= it.size <= 64, it.bytes.all(is_id_byte)

fn is_id_byte(byte: u8) -> Bool {
  byte.is_letter() or byte.is_digit() or byte is '-' | '_' | ':'
}

pub type Label = Text where 1 <= it.size <= 100
pub type Floor = Int where -20 <= it <= 200
pub data Location { building: Label, floor: Floor, room: Label }
pub Location is Json

pub data Radio { band: Band, channel: ChannelNumber, width: Width, power: Power }

pub fn Radio.is_allowed_by(self, rows: [Channel]) -> Bool {
  spec is_listed = channels.allow(rows, @band, @channel, @width, @power)
  claim if result { is_listed }
  claim if is_listed and channels.are_distinct(rows) { result }

  channels.find(rows, @band, @channel, @width) is some(row) and @power <= row.max_power
}

// Where a setting came from. It was saved in the plan's `revision`, by someone who had seen the
// plan as of `base_revision`.
pub data Stamp { revision: Int, base_revision: Int, author: Text }
pub Stamp is Json

// An editor knows of what they had downloaded, and of the rest of their own upload.
pub fn Stamp.knew_of_revision(self, revision: Int) -> Bool {
  revision <= @base_revision or revision == @revision
}

pub fn Stamp.knew_of(self, other: Stamp) -> Bool { @knew_of_revision(other.revision) }

pub fn Stamp.is_apart_from(self, other: Stamp) -> Bool {
  not @knew_of(other) and not other.knew_of(self)
}

// A channel only means something at a width, so those two are one setting, called the tuning.
// `revision` is the last one in which anything here changed, including the pin.
pub data AccessPoint {
  location: Location,
  radio: Radio,
  is_pinned: Bool,
  tuning_stamp: Stamp,
  power_stamp: Stamp,
  revision: Int,

  // The last revision in which each half of the tuning changed. They're none if it's as it was
  // added, or as an earlier release saved it, and then both count as changed with `tuning_stamp`.
  channel_revision: Int? = none,
  width_revision: Int? = none,
}

pub fn AccessPoint.channel_changed_in(self) -> Int { @channel_revision else @tuning_stamp.revision }

pub fn AccessPoint.width_changed_in(self) -> Int { @width_revision else @tuning_stamp.revision }

// The last revision in which an edit or a repair changed any of its settings.
pub fn AccessPoint.last_edited_in(self) -> Int {
  max(@tuning_stamp.revision, @power_stamp.revision)
}
