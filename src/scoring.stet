// Scores part of the stored plan straight from its rows. audit.stet checks the searches by this, so
// keep it apart from their graph, in network.stet.
import ./channels { Channel, Power }
import ./formula
import ./measurements { Measurement }
import ./network { strength_at }
import ./plan { Pair, Plan, Reading }
import ./repair { Step }

// What the pair's measurement would add to the score after `steps`.
pub fn cost(district: Plan, pair: Pair, steps: [Step]) -> Int {
  claim result == formula.cost(district, pair, steps)

  reading = district.readings.get(pair) else return 0
  cost_between(
    End.of(district, pair.0, steps),
    End.of(district, pair.1, steps),
    reading.measurement,
  )
}

// One end of a measurement, as some steps would leave it.
data End { power: Power, channel: Channel }

fn End.of(district: Plan, id: Str, steps: [Step]) -> End? {
  claim is_end(result, district, id, steps)

  radio = (try district.points.get(id)).radio
  number = steps.first_where(step => step.access_point == id)?.to_channel else radio.channel
  channel = try channels.find(district.channels, radio.band, number, radio.width)
  End { power: radio.power, channel }
}

spec fn is_end(end: End?, district: Plan, id: Text, steps: [Step]) -> Bool {
  end?.channel == formula.channel_of(district, id, steps)
    and if end is some(known) { district.points.row(id)?.radio.power == known.power }
}

fn cost_between(listener: End?, source: End?, measurement: Measurement) -> Int {
  (some(hearing), some(sending)) = (listener, source) else return 0
  strength_at(sending.power, measurement) * channels.overlap(hearing.channel, sending.channel)
}

pub type Readings = Map<Pair, Reading>

// Returns the measurements of all that `steps` move.
pub fn readings_around(district: Plan, steps: [Step]) -> Readings {
  claim are_around(result, district, steps)

  var around = Map<Pair, Reading>()
  for done, step in steps {
    invariant are_around(around, district, steps[..done])

    for row in district.readings.all_with_key(it => it.point, step.access_point) {
      invariant every pair: Pair {
        if _rest.rows_left().has(pair) {
          _rest.rows_left().get(pair) == district.readings.row(pair)
            and (pair.0 == step.access_point or pair.1 == step.access_point)
        } else {
          around.get(pair) == reading_around(district, steps[..done + 1], pair)
        }
      }

      around[row.key()] = row.value()
    }
  }

  around
}

pub spec fn are_around(readings: Readings, district: Plan, steps: [Step]) -> Bool {
  every pair: Pair { readings.get(pair) == reading_around(district, steps, pair) }
}

spec fn reading_around(district: Plan, steps: [Step], pair: Pair) -> Reading? {
  if formula.moves_either(steps, pair) { district.readings.row(pair) } else { none }
}

// How much `steps` would lower the whole score. It's given the `readings_around` them, which are
// slow to gather, and which its callers need too.
pub fn gain(district: Plan, steps: [Step], around: Readings) -> Int {
  proved require are_around(around, district, steps)
  claim result == formula.gain(district, steps)

  var known = Map<Text, Shift>(), total = 0
  spec var done = 0
  for pair, reading in around {
    invariant total == around.keys()[..done].sum(it => {
      formula.cost(district, it, []) - formula.cost(district, it, steps)
    })

    listener = shift_of(district, pair.0, steps, edit known)
    source = shift_of(district, pair.1, steps, edit known)
    total += cost_between(listener.before, source.before, reading.measurement)
      - cost_between(listener.after, source.after, reading.measurement)
    spec done += 1
  }

  proof formula.gain_is_local(district, steps, around.keys())
  total
}

// An access point before and after some steps.
data Shift { before: End?, after: End? }

spec fn Shift.is_of(self, district: Plan, id: Text, steps: [Step]) -> Bool {
  is_end(@before, district, id, []) and is_end(@after, district, id, steps)
}

// Other writers wait while a gain is worked out, so `known` keeps each that has been looked up.
fn shift_of(district: Plan, id: Text, steps: [Step], edit known: Map<Text, Shift>) -> Shift {
  proved require every other, shift in known { shift.is_of(district, other, steps) }
  claim every other, shift in known { shift.is_of(district, other, steps) }
  claim result.is_of(district, id, steps)

  if known.get(id) is some(shift) { return shift }
  shift = Shift { before: End.of(district, id, []), after: End.of(district, id, steps) }
  known[id] = shift
  shift
}
