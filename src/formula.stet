// README.md's formula for the interference score, on the stored plan itself. The proofs judge the
// graph and the repairs by this, so it mustn't use any of their code.
part proofs/formula

import ./channels { Channel }
import ./plan { Pair, Plan }
import ./repair { Step }

// The score that the plan would have after `steps`.
pub spec fn score_after(district: Plan, steps: [Step]) -> Int {
  district.readings.contents().keys().sum(pair => cost(district, pair, steps))
}

pub spec fn score(district: Plan) -> Int { score_after(district, []) }

pub spec fn gain(district: Plan, steps: [Step]) -> Int {
  score(district) - score_after(district, steps)
}

// How much `steps` would add to an access point's own interference, the sum of its pairs' scores.
pub spec fn rise_at(district: Plan, id: Text, steps: [Step]) -> Int {
  district.readings.contents().keys().sum(pair => rise_by(district, id, pair, steps))
}

spec fn rise_by(district: Plan, id: Text, pair: Pair, steps: [Step]) -> Int {
  if pair.0 != id and pair.1 != id { return 0 }
  cost(district, pair, steps) - cost(district, pair, [])
}

pub spec fn cost(district: Plan, pair: Pair, steps: [Step]) -> Int {
  listened_to = channel_of(district, pair.0, steps) else return 0
  sent_on = channel_of(district, pair.1, steps) else return 0
  strength(district, pair) * channels.overlap(listened_to, sent_on)
}

pub spec fn strength(district: Plan, pair: Pair) -> Int {
  reading = district.readings.row(pair) else return 0
  source = district.points.row(pair.1) else return 0
  max(0, reading.measurement.signal + source.radio.power - reading.measurement.source_power + 95)
}

pub spec fn channel_of(district: Plan, id: Text, steps: [Step]) -> Channel? {
  radio = (try district.points.row(id)).radio
  number = steps.first_where(step => step.access_point == id)?.to_channel else radio.channel
  channels.find(district.channels, radio.band, number, radio.width)
}
