// A second look at a repair as it's offered. The search works from a snapshot, through a graph.
// This reads the plan as it is now, and only the rows around the repair.
import ./access_point { Radio }
import ./channels { Channel }
import ./formula
import ./plan { Pair, Plan }
import ./repair { Repair, Step }
import ./network

pub fn passes(found: Repair, district: Plan) -> Bool {
  claim if channels.are_distinct(district.channels) {
    result == (found.revision <= district.revision and found.is_right_for(district))
  }

  moved = found.moved()
  found.revision <= district.revision
    and Set.of(moved).size == moved.size
    and found.steps.all(step => is_allowed(step, district))
    and found.steps.all(step => lists_neighbors(found.relied_on, district, step.access_point))
    and found.keeps_to_scope(district)
    and gain_of(found.steps, district) == found.gain
}

fn is_allowed(step: Step, district: Plan) -> Bool {
  claim if channels.are_distinct(district.channels) { result == step.is_allowed_in(district) }

  point = district.points.get(step.access_point) else return false
  not point.is_pinned
    and step.from_channel == point.radio.channel
    and step.to_channel != point.radio.channel
    and Radio { ..point.radio, channel: step.to_channel }.is_allowed_by(district.channels)
}

fn lists_neighbors(ids: [Text], district: Plan, id: Text) -> Bool {
  claim result == repair.has_neighbors(ids, district, id)

  ids.has(id) and district.pairs_with(id).all(pair => ids.has(pair.0) and ids.has(pair.1))
}

fn gain_of(steps: [Step], district: Plan) -> Int {
  claim result == formula.gain(district, steps)

  var pairs = Set<Pair>()
  for step in steps { pairs.extend(district.pairs_with(step.access_point)) }
  keys = pairs.keys()
  proof formula.gain_is_local(district, steps, keys)
  keys.sum(pair => cost(district, pair, []) - cost(district, pair, steps))
}

// What the pair's measurement would add to the score after `steps`.
pub fn cost(district: Plan, pair: Pair, steps: [Step]) -> Int {
  claim result == formula.cost(district, pair, steps)

  reading = district.readings.get(pair) else return 0
  (some(listener), some(source)) =
    (district.points.get(pair.0), district.points.get(pair.1)) else return 0
  listened_to = channel_after(district, pair.0, listener.radio, steps) else return 0
  sent_on = channel_after(district, pair.1, source.radio, steps) else return 0
  network.strength_at(source.radio.power, reading.measurement)
    * channels.overlap(listened_to, sent_on)
}

fn channel_after(district: Plan, id: Str, radio: Radio, steps: [Step]) -> Channel? {
  number = steps.first_where(step => step.access_point == id)?.to_channel else radio.channel
  channels.find(district.channels, radio.band, number, radio.width)
}
