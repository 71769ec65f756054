// The channel table, which the network lead supplies. The service knows no channels of its own.
import json { Json }

pub type Band = ghz_2_4 | ghz_5 | ghz_6

pub Band is Json {
  ghz_2_4 as "2.4"
  ghz_5 as "5"
  ghz_6 as "6"
}

pub type ChannelNumber = Int where 1 <= it <= 255
pub type Width = Int where 1 <= it <= 320            // in MHz
pub type Frequency = Int where 2_400 <= it <= 7_125  // in MHz
pub type Power = Int where -10 <= it <= 40           // in dBm

// One channel at one width. It occupies `width` MHz, from `low_mhz` up.
pub data Channel {
  band: Band,
  number: ChannelNumber,
  width: Width,
  low_mhz: Frequency,
  max_power: Power,
}

pub Channel is Json { number as "channel" }

pub type Channels = List<Channel> where it.size <= 500

pub fn find(channels: [Channel], band: Band, number: Int, width: Int) -> Channel? {
  claim if result is some(found) {
    channels.has(found) and (found.band, found.number, found.width) == (band, number, width)
  }

  claim if result is none {
    every row in channels { (row.band, row.number, row.width) != (band, number, width) }
  }

  channels.first_where(row => row.band == band and row.number == number and row.width == width)
}

pub spec fn allow(channels: [Channel], band: Band, number: Int, width: Int, power: Int) -> Bool {
  any row in channels {
    row.band == band and row.number == number and row.width == width and power <= row.max_power
  }
}

pub spec fn are_distinct(channels: [Channel]) -> Bool {
  channels.all_distinct(row => (row.band, row.number, row.width))
}

pub fn has_duplicates(channels: [Channel]) -> Bool {
  claim result == not are_distinct(channels)

  Set.of(channels.map(row => (row.band, row.number, row.width))).size != channels.size
}

// Returns how many MHz the two channels share.
pub fn overlap(a: Channel, b: Channel) -> Int {
  max(min(a.low_mhz + a.width, b.low_mhz + b.width) - max(a.low_mhz, b.low_mhz), 0)
}

pub proof fn overlap_counts_shared_mhz(a: Channel, b: Channel) {
  claim overlap(a, b) == count_within(a.low_mhz, a.width, b)
}

// How many of the `width` MHz from `low_mhz` up are in the channel.
spec fn count_within(low_mhz: Int, width: Int, channel: Channel) -> Int {
  if width <= 0 { return 0 }
  is_within = channel.low_mhz <= low_mhz + width - 1 < channel.low_mhz + channel.width
  count_within(low_mhz, width - 1, channel) + if is_within { 1 } else { 0 }
}
