// A repair, which may only be applied while everything that it was calculated from is unchanged.
// This file says what a repair is and when it's right. The parts in repair/ have what's done with
// one.
part repair/finding, repair/shortening, repair/staleness, repair/applying, proofs/repair

import error
import json { Json }
import ./access_point { PointId, Radio }
import ./channels { ChannelNumber }
import ./clashes
import ./edits { Edit }
import ./formula
import ./network { Network }
import ./plan { Pair, Plan }
import ./plan_rules
import ./scope { Scope, max_unpinned }
import ./scoring { Readings }
import ./search { Chain }
import ./sweep

pub data Step { access_point: PointId, from_channel: ChannelNumber, to_channel: ChannelNumber }
pub Step is Json

// What a building's repair says of its scope. It's complete if it would leave no single move or
// small repair to make there. One that's been shortened never counts as complete.
pub data Coverage { scope: Scope, score_before: Int, is_complete: Bool }

// It was calculated from the plan at `revision`, and lowers the score by `gain`. `relied_on` has
// the access points that it moves, and all that hear one of those or are heard by one.
pub data Repair {
  steps: List<Step>,
  gain: Int,
  revision: Int,
  relied_on: List<Text>,
  coverage: Coverage? = none,  // A small repair has none.
} where gain > 0, steps.size > 0

pub fn Repair.moved(self) -> List<Text> { @steps.map(step => step.access_point) }

pub fn Repair.first_moved(self) -> Str { @steps[0].access_point }

// All that the lead is promised about a repair, in terms of the stored plan.
pub spec fn Repair.is_right_for(self, district: Plan) -> Bool {
  @steps.all_distinct(step => step.access_point)
    and every step in @steps { step.is_allowed_in(district) }
    and every step in @steps { lists_neighborhood(@relied_on, district, step.access_point) }
    and formula.gain(district, @steps) == @gain
    and @is_within_scope(district)
}

pub spec fn Step.is_allowed_in(self, district: Plan) -> Bool {
  point = district.points.row(@access_point) else return false
  radio = point.radio
  not point.is_pinned
    and @from_channel == radio.channel
    and @to_channel != radio.channel
    and channels.allow(district.channels, radio.band, @to_channel, radio.width, radio.power)
}

pub fn Repair.keeps_to_scope(self, district: Plan) -> Bool {
  claim result == @is_within_scope(district)

  asked = @coverage?.scope else return true
  @steps.size <= asked.max_changes
    and @steps.all(step => district.points.get(step.access_point) is some(it) and asked.covers(it))
}

pub spec fn Repair.is_within_scope(self, district: Plan) -> Bool {
  asked = @coverage?.scope else return true
  @steps.size <= asked.max_changes and every step in @steps {
    district.points.row(step.access_point) is some(point)
      and point.location.building == asked.building
      and if asked.floor is some(floor) { point.location.floor == floor }
      and if asked.band is some(band) { point.radio.band == band }
  }
}

// Whether `ids` has `id`, and both ends of each of its measurements.
pub spec fn lists_neighborhood(ids: [Text], district: Plan, id: Text) -> Bool {
  ids.has(id) and every pair: Pair {
    if district.readings.row(pair) is not none and (pair.0 == id or pair.1 == id) {
      ids.has(pair.0) and ids.has(pair.1)
    }
  }
}
