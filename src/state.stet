// The stored data, and the rules that every change to it has to pass.
import server/saved_state { Tx }
import server/store
import ./network { Network }
import ./offers { Offer, OfferIndexes }
import ./plan { Plan }
import ./repair { Repair }

// Technicians have role 0.
pub const lead_role = 1

pub type State {
  pub plan: Plan = Plan(),
  pub offers: store.Table<Text, Offer, store.InMemory, OfferIndexes> = store.Table(),
  pub searched_revision: Int = 0,  // the last one whose clashes have all been searched for repairs
}

pub State is store.Tables

pub fn State.is_search_due(self) -> Bool { @searched_revision < @plan.revision }

pub const database = saved_state.Database<State>.new()

pub State is saved_state.Stored {
  keeps_members = true

  // A change that breaks one of these isn't saved, whichever route or task made it.
  fn rules(before: State, after: State, edit tx: Tx) {
    tx.guard_rule(
      "the channel table allows every setting",
      settings_are_allowed(before.plan, after.plan),
    )

    tx.guard_rule("no unseen edit is overwritten", keeps_unseen_edits(before.plan, after.plan))
    tx.guard_rule("whatever changes gets a new revision", marks_changes(before.plan, after.plan))

    newest = keeps_newest(before.plan, after.plan)
    kept_newest = tx.keeps_rule("measurements never get older", newest)
    proved require kept_newest

    by_lead = all_accepted(before, after, _ => tx.role >= lead_role)
    kept_by_lead = tx.keeps_rule("only the lead accepts a repair", by_lead)
    proved require kept_by_lead

    current = all_accepted(before, after, accepted => accepted.is_current(before.plan))
    kept_current = tx.keeps_rule("a stale repair is refused", current)
    proved require kept_current

    unpinned = all_accepted(before, after, _ => {
      after.plan.points.all_old_rows(before.plan.points, point => not point.is_pinned)
    })

    tx.guard_rule("a repair changes nothing that's pinned", unpinned)

    gains = all_accepted(before, after, accepted => has_its_gain(accepted, before.plan, after.plan))
    tx.guard_rule("a repair lowers the score by its gain", gains)
  }
}

fn settings_are_allowed(before: Plan, after: Plan) -> Bool {
  if after.channels != before.channels {
    return after.points.all().values().all(point => point.radio.is_allowed_by(after.channels))
  }

  after.points.all_new_values(
    before.points,
    point => point.radio,
    radio => radio.is_allowed_by(after.channels),
  )
}

fn keeps_unseen_edits(before: Plan, after: Plan) -> Bool {
  after.points.all_changes(before.points, (_, old_row, new_row) => {
    (some(was), some(now)) = (old_row, new_row) else return true
    same_tuning = now.radio.channel == was.radio.channel and now.radio.width == was.radio.width
    same_power = now.radio.power == was.radio.power
    (same_tuning or now.tuning_stamp.base_revision >= was.tuning_stamp.revision)
      and (same_power or now.power_stamp.base_revision >= was.power_stamp.revision)
  })
}

fn keeps_newest(before: Plan, after: Plan) -> Bool {
  after.readings.all_changes(before.readings, (_, old_row, new_row) => {
    (some(was), some(now)) = (old_row, new_row) else return true
    now.measurement.measured_at >= was.measurement.measured_at
  })
}

// This is how a repair tells that it's stale.
fn marks_changes(before: Plan, after: Plan) -> Bool {
  (after.channels == before.channels or after.channels_revision > before.revision)
    and after.points.all_new_values(
      before.points,
      point => point,
      point => point.revision > before.revision,
    )
    and after.readings.all_new_values(
      before.readings,
      reading => reading,
      reading => reading.revision > before.revision,
    )
}

// Whether `rule` holds for each repair that the change accepts.
fn all_accepted(before: State, after: State, rule: fn(Repair) -> Bool) -> Bool {
  after.offers.all_changes(before.offers, (_, _, new_row) => {
    offer = new_row else return true
    offer.status is not :accepted or rule(offer.repair)
  })
}

fn has_its_gain(accepted: Repair, before: Plan, after: Plan) -> Bool {
  moved = accepted.moved()
  Network.around(before, moved).score() - Network.around(after, moved).score() == accepted.gain
}
