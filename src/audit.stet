// The check that every repair has to pass before it's saved as an offer.
//
// A search works from a snapshot, through a graph. This reads the plan as it is now, and works out
// the gain again by scoring.stet. A shorter offer's gain came from there in the first place, so
// what vouches for that one is the proof that scoring.stet follows the formula.
import ./access_point { Radio }
import ./channels
import ./plan { Plan }
import ./repair { Repair, Step }
import ./scoring { Readings }

pub fn passes(found: Repair, district: Plan) -> Bool {
  claim if channels.are_distinct(district.channels) {
    result == (district.came_through(found.revision) and found.is_right_for(district))
  }

  moved = found.moved()
  around = scoring.readings_around(district, found.steps)
  district.has_had(found.revision)
    and Set.of(moved).size == moved.size
    and found.steps.all(step => is_allowed(step, district))
    and found.keeps_to_scope(district)
    and lists_all_it_relies_on(found, district, around)
    and scoring.gain(district, found.steps, around) == found.gain
}

fn is_allowed(step: Step, district: Plan) -> Bool {
  claim if channels.are_distinct(district.channels) { result == step.is_allowed_in(district) }

  point = district.points.get(step.access_point) else return false
  not point.is_pinned
    and step.from_channel == point.radio.channel
    and step.to_channel != point.radio.channel
    and Radio { ..point.radio, channel: step.to_channel }.is_allowed_by(district.channels)
}

fn lists_all_it_relies_on(found: Repair, district: Plan, around: Readings) -> Bool {
  proved require scoring.are_around(around, district, found.steps)
  claim result == every step in found.steps {
    repair.lists_neighborhood(found.relied_on, district, step.access_point)
  }

  listed = Set.of(found.relied_on)
  found.steps.all(step => listed.has(step.access_point))
    and around.all((pair, _) => listed.has(pair.0) and listed.has(pair.1))
}
