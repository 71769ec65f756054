// A second look at a repair as it's offered. The search works from a snapshot, through a graph.
// This reads the plan as it is now, and only the rows around the repair.
import ./access_point { Radio }
import ./channels { Channel, Power }
import ./formula
import ./plan { Pair, Plan }
import ./repair { Repair, Step }
import ./network

pub fn passes(found: Repair, district: Plan) -> Bool {
  claim if channels.are_distinct(district.channels) {
    result == (district.came_through(found.revision) and found.is_right_for(district))
  }

  moved = found.moved()
  district.has_had(found.revision)
    and Set.of(moved).size == moved.size
    and found.steps.all(step => is_allowed(step, district))
    and found.keeps_to_scope(district)
    and gain_among(found.relied_on, district, found.steps) == found.gain
}

fn is_allowed(step: Step, district: Plan) -> Bool {
  claim if channels.are_distinct(district.channels) { result == step.is_allowed_in(district) }

  point = district.points.get(step.access_point) else return false
  not point.is_pinned
    and step.from_channel == point.radio.channel
    and step.to_channel != point.radio.channel
    and Radio { ..point.radio, channel: step.to_channel }.is_allowed_by(district.channels)
}

// How much `steps` would lower the score. It's none unless `ids` has all that they rely on.
pub fn gain_among(ids: [Text], district: Plan, steps: [Step]) -> Int? {
  claim (result is not none)
    == every step in steps { repair.has_neighbors(ids, district, step.access_point) }
  claim if result is some(found) { found == formula.gain(district, steps) }

  ends = ends_of(ids, district, steps)
  if not steps.all(step => ends.has(step.access_point)) { return none }

  pairs = Set.of(steps.flat_map(step => district.pairs_with(step.access_point))).keys()
  var gain = 0
  for done, pair in pairs {
    invariant every earlier in pairs[..done] { ends.has(earlier.0) and ends.has(earlier.1) }
    invariant gain == pairs[..done].sum(it => {
      formula.cost(district, it, []) - formula.cost(district, it, steps)
    })

    gain += saving(district, pair, try ends.get(pair.0), try ends.get(pair.1))
  }

  proof formula.gain_is_local(district, steps, pairs)
  gain
}

// An access point's power, and its channel before and after a repair.
data End { power: Power, before: Channel?, after: Channel? }

spec fn is_end(end: End?, district: Plan, id: Text, steps: [Step]) -> Bool {
  known = end else return district.points.row(id) is none
  district.points.row(id)?.radio.power == known.power
    and known.before == formula.channel_of(district, id, [])
    and known.after == formula.channel_of(district, id, steps)
}

// Other writers wait for the audit, so each access point is looked up only once.
fn ends_of(ids: [Text], district: Plan, steps: [Step]) -> Map<Text, End?> {
  claim every id: Text { result.has(id) == ids.has(id) }
  claim every id, end in result { is_end(end, district, id, steps) }

  Map.of(ids, id => (id, End.of(district, id, steps)))
}

fn End.of(district: Plan, id: Str, steps: [Step]) -> End? {
  claim is_end(result, district, id, steps)

  radio = (try district.points.get(id)).radio
  End {
    power: radio.power,
    before: channel_after(district, id, radio, []),
    after: channel_after(district, id, radio, steps),
  }
}

fn saving(district: Plan, pair: Pair, listener: End?, source: End?) -> Int {
  reading = district.readings.get(pair) else return 0
  (some(hearing), some(sending)) = (listener, source) else return 0
  network.strength_at(sending.power, reading.measurement)
    * (shared_mhz(hearing.before, sending.before) - shared_mhz(hearing.after, sending.after))
}

fn shared_mhz(a: Channel?, b: Channel?) -> Int {
  channels.overlap(a else return 0, b else return 0)
}

// What the pair's measurement would add to the score after `steps`.
pub fn cost(district: Plan, pair: Pair, steps: [Step]) -> Int {
  claim result == formula.cost(district, pair, steps)

  reading = district.readings.get(pair) else return 0
  (some(listener), some(source)) =
    (district.points.get(pair.0), district.points.get(pair.1)) else return 0
  listened_to = channel_after(district, pair.0, listener.radio, steps) else return 0
  sent_on = channel_after(district, pair.1, source.radio, steps) else return 0
  network.strength_at(source.radio.power, reading.measurement)
    * channels.overlap(listened_to, sent_on)
}

fn channel_after(district: Plan, id: Str, radio: Radio, steps: [Step]) -> Channel? {
  number = steps.first_where(step => step.access_point == id)?.to_channel else radio.channel
  channels.find(district.channels, radio.band, number, radio.width)
}
