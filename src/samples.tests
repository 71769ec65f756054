// Sample data that the tests share.
import ./access_point { Location, Radio }
import ./channels { Channel, ChannelNumber, Channels }
import ./measurements { Measurement, Signal }
import ./plan { Plan }

// At 2.4 GHz, 1, 6 and 11 are apart, and 3 overlaps 1 and 6. At 5 GHz, 38 covers 36 and 40.
// 6 GHz has a channel 1 of its own.
pub const sample_channels: Channels = [
  Channel { band: :ghz_2_4, number: 1, width: 20, low_mhz: 2402, max_power: 20 },
  Channel { band: :ghz_2_4, number: 3, width: 20, low_mhz: 2412, max_power: 20 },
  Channel { band: :ghz_2_4, number: 6, width: 20, low_mhz: 2427, max_power: 20 },
  Channel { band: :ghz_2_4, number: 11, width: 20, low_mhz: 2452, max_power: 17 },
  Channel { band: :ghz_2_4, number: 3, width: 40, low_mhz: 2402, max_power: 17 },
  Channel { band: :ghz_5, number: 36, width: 20, low_mhz: 5170, max_power: 23 },
  Channel { band: :ghz_5, number: 40, width: 20, low_mhz: 5190, max_power: 23 },
  Channel { band: :ghz_5, number: 38, width: 40, low_mhz: 5170, max_power: 23 },
  Channel { band: :ghz_6, number: 1, width: 20, low_mhz: 5945, max_power: 18 },
]

// Positions in sample_channels, for tests to draw.
pub type AnyRow = Int where 0 <= it < 9
pub type LowBandRow = Int where 0 <= it < 5        // at 2.4 GHz
pub type NarrowLowBandRow = Int where 0 <= it < 4  // at 2.4 GHz, and 20 MHz wide

// At 2.4 GHz, only 1 and 6 are apart. At 5 GHz, each channel has two widths.
pub const few_channels: Channels = [
  Channel { band: :ghz_2_4, number: 1, width: 20, low_mhz: 2402, max_power: 20 },
  Channel { band: :ghz_2_4, number: 3, width: 20, low_mhz: 2412, max_power: 20 },
  Channel { band: :ghz_2_4, number: 6, width: 20, low_mhz: 2427, max_power: 20 },
  Channel { band: :ghz_5, number: 36, width: 20, low_mhz: 5170, max_power: 20 },
  Channel { band: :ghz_5, number: 36, width: 40, low_mhz: 5170, max_power: 20 },
  Channel { band: :ghz_5, number: 44, width: 20, low_mhz: 5210, max_power: 20 },
  Channel { band: :ghz_5, number: 44, width: 40, low_mhz: 5210, max_power: 20 },
]

// It has 1 and 6, and 36 and 44, none of which overlap.
pub const two_channels_a_band: Channels =
  few_channels.filter(row => row.width == 20 and row.number != 3)

pub fn room(name: Str) -> Location { Location { building: "Lincoln", floor: 1, room: name } }

pub fn radio_on(channel: ChannelNumber) -> Radio {
  Radio { band: :ghz_2_4, channel, width: 20, power: 15 }
}

// Returns a plan that has an access point for each id and channel.
pub fn plan_with(points: [(Str, ChannelNumber)]) -> Plan {
  var made = Plan()
  made.set_channels(sample_channels)
  for (id, channel) in points { _ = made.add_point(id, room(id), radio_on(channel), "lead") }
  made
}

pub const noon = Moment.from_seconds(1_798_804_800)  // on 2027-01-01

pub fn heard(signal: Signal) -> Measurement {
  Measurement { signal, source_power: 15, measured_at: noon }
}
