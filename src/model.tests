// Small generated plans, and a plain version of the score. That's written from README.md, and
// shares no code with the real one.
import ./access_point { Radio }
import ./channels { Power }
import ./measurements { Measurement, Signal }
import ./plan { Plan }
import ./samples { AnyRow, noon, plan_with, room, sample_channels }

pub type Name = a | b | c | d | e

type AllowedPower = Int where -10 <= it <= 17
pub data DrawnPoint { row: AnyRow, power: AllowedPower, hears: [(Signal, Power)?; 5] }
pub data DrawnPlan { points: [DrawnPoint; 5], pinned: [Name?; 2] }

pub fn DrawnPlan.build(self) -> Plan {
  var district = plan_with([])
  for name in Name.all {
    drawn = @points[Int(name)]
    row = sample_channels[drawn.row]
    radio = Radio { band: row.band, channel: row.number, width: row.width, power: drawn.power }
    _ = district.add_point(name.name, room(name.name), radio, "lead")
    district.set_pinned(name.name, @pinned.has(name))
  }

  for listener in Name.all {
    for source in Name.all {
      (signal, source_power) = @points[Int(listener)].hears[Int(source)] else continue
      measurement = Measurement { signal, source_power, measured_at: noon }
      _ = district.record(listener.name, source.name, measurement, noon)
    }
  }

  district
}

fn frequencies(district: Plan, id: Str) -> List<Int> {
  radio = (district.points.get(id) else panic("no such access point")).radio
  var used = List<Int>()
  for row in district.channels {
    if (row.band, row.number, row.width) != (radio.band, radio.channel, radio.width) { continue }
    for step in 0..row.width { used.push(row.low_mhz + step) }
  }

  used
}

pub fn plain_score(district: Plan) -> Int {
  var total = 0
  for ((listener, source), reading) in district.readings.all().to_list() {
    power = (district.points.get(source) else panic("no such access point")).radio.power
    received = power - (reading.measurement.source_power - reading.measurement.signal)
    listened_to = frequencies(district, listener)
    for mhz in frequencies(district, source) {
      if listened_to.has(mhz) and received > -95 { total += received + 95 }
    }
  }

  total
}
