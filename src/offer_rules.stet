// How offers may change, and what accepting one may do. `State.rules` applies these to every
// change.
import ./network { Network }
import ./offers { Status }
import ./plan { Plan }
import ./repair { Repair }
import ./state { State }
import ./channels
import ./clashes
import ./plan_rules
import ./formula

pub spec fn are_valid(saved: State) -> Bool {
  every id: Text {
    if saved.offers.row(id) is some(offer) { offer.repair.is_valid_in(saved.plan) }
  }
}

// Each offer was there before with the same repair, or is right for the plan that it's saved with.
pub spec fn are_old_or_right(before: State, after: State) -> Bool {
  every id: Text {
    if after.offers.row(id) is some(offer) {
      before.offers.row(id)?.repair == offer.repair
        or if channels.are_distinct(after.plan.channels) {
          after.plan.came_through(offer.repair.revision) and offer.repair.is_right_for(after.plan)
        }
    }
  }
}

pub proof fn stay_valid(before: State, after: State) {
  spec keeps_the_rules = plan_rules.follows(before.plan, after.plan)
    and channels.are_distinct(after.plan.channels)
    and are_old_or_right(before, after)
  claim if are_valid(before) and keeps_the_rules { are_valid(after) }

  if not (are_valid(before) and keeps_the_rules) { return }
  prove every id: Text {
    if before.offers.row(id) is some(offer) { offer.repair.is_valid_in(after.plan) }
  } by {
    if before.offers.row(id) is some(offer) {
      repair.stays_valid(offer.repair, before.plan, after.plan)
    }
  }
}

// What the lead is shown is what they'll accept, and a decision is final.
pub fn keeps_offers(before: State, after: State) -> Bool {
  after.offers.all_changes(before.offers, (_, old_row, new_row) => match (old_row, new_row) {
    (some(was), some(now)) => now.repair == was.repair and may_become(was.status, now.status)
    (some(was), none) => was.status is :stale
    (none, _) => new_row?.status == :open
  })
}

table may_become(was: Status, now: Status) -> Bool {
  :open  | _          => true
  :stale | :dismissed => true
  _      | _          => false
}

pub fn repeats_no_offer(before: State, after: State) -> Bool {
  after.offers.all_changes(before.offers, (_, old_row, new_row) => {
    (none, some(made)) = (old_row, new_row) else return true
    not offers.already_stands(before, made.repair)
  })
}

// Any upload can make many offers stale. An earlier release may have saved more than the limit.
pub fn limits_stale_offers(before: State, after: State) -> Bool {
  offers.stale_count(after) <= max(offers.max_stale_offers, offers.stale_count(before))
}

// Whether `rule` holds for each repair that the change accepts, as it was before the change.
pub fn all_accepted(before: State, after: State, rule: fn(Repair) -> Bool) -> Bool {
  after.offers.all_changes(before.offers, (_, old_row, new_row) => {
    new_row?.status != :accepted or (old_row is some(shown) and rule(shown.repair))
  })
}

pub fn makes_just_its_steps(accepted: Repair, before: Plan, after: Plan) -> Bool {
  makes_each_step = accepted.steps.all(step => {
    before.points.get(step.access_point)?.radio.channel == step.from_channel
      and after.points.get(step.access_point)?.radio.channel == step.to_channel
  })

  changes_nothing_else = after.points.all_changes(before.points, (id, old_row, new_row) => {
    (some(was), some(now)) = (old_row, new_row) else return false
    accepted.steps.any(step => step.access_point == id)
      and (now.radio.band, now.radio.width) == (was.radio.band, was.radio.width)
      and (now.radio.power, now.power_stamp) == (was.radio.power, was.power_stamp)
      and (now.location, now.is_pinned) == (was.location, was.is_pinned)
  })

  makes_each_step
    and changes_nothing_else
    and after.channels == before.channels
    and after.readings.all_changes(before.readings, (_, _, _) => false)
}

// What `has_its_gain` tests, but of the whole plan, by the formula.
pub spec fn lowers_whole_score(before: State, after: State) -> Bool {
  every id: Text {
    if before.offers.row(id) is some(shown)
        and shown.status is not :accepted
        and after.offers.row(id)?.status == :accepted {
      formula.score(after.plan) == formula.score(before.plan) - shown.repair.gain
    }
  }
}

pub fn has_its_gain(accepted: Repair, before: Plan, after: Plan) -> Bool {
  moved = accepted.moved()
  Network.around(before, moved).score() - Network.around(after, moved).score() == accepted.gain
}

// Whether each clash of what's moved is still listed as one, unless it no longer interferes.
pub fn hides_no_clash(accepted: Repair, before: Plan, after: Plan) -> Bool {
  moved = accepted.moved()
  clashed = clashes.by_access_point(Network.around(before, moved))
  graph = Network.around(after, moved)
  clashes.interfering_pairs(graph).all(pair => {
    others = clashed.get(graph.nodes[pair.first].id) else return true
    pair.is_clash or not others.has(graph.nodes[pair.second].id)
  })
}

// What `hides_no_clash` tests, but of every pair in the plan, by the formula.
pub spec fn hides_no_clash_anywhere(before: State, after: State) -> Bool {
  every id: Text {
    if before.offers.row(id)?.status != :accepted and after.offers.row(id)?.status == :accepted {
      clashes.none_are_hidden(before.plan, after.plan)
    }
  }
}
