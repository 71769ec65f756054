// What several routes send.
import json { Json }
import ../access_point { AccessPoint, Location, Stamp }
import ../channels { Band }

pub type PageSize = Int where 1 <= it <= 200

pub data PointView {
  id: Text,
  location: Location,
  band: Band,
  channel: Int,
  width: Int,
  power: Int,
  pinned: Bool,
  channel_edit: Stamp,
  power_edit: Stamp,
}

pub PointView is Json

pub fn PointView.new(id: Str, point: AccessPoint) -> PointView {
  PointView {
    id,
    location: point.location,
    band: point.radio.band,
    channel: point.radio.channel,
    width: point.radio.width,
    power: point.radio.power,
    pinned: point.is_pinned,
    channel_edit: point.tuning_stamp,
    power_edit: point.power_stamp,
  }
}
