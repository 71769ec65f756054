// The stored data, and the rules that every change to it has to pass.
import server/saved_state { Tx }
import server/store
import ./offer_rules { all_accepted }
import ./offers { Offer, OfferIndexes }
import ./plan { Plan }
import ./plan_rules

// Technicians have role 0. This is the first lead's, and each later lead's is higher.
pub const lead_role = 1

pub type State {
  pub plan: Plan = Plan(),
  pub offers: store.Table<Text, Offer, store.InMemory, OfferIndexes> = store.Table(),
  pub searched_revision: Int = 0,  // the last one whose clashes have all been searched for repairs
}

pub State is store.Tables

pub fn State.is_search_due(self) -> Bool { @searched_revision < @plan.revision }

spec fn State.is_valid(self) -> Bool { plan_rules.is_valid(@plan) and offer_rules.are_valid(self) }

pub proof fn new_state_is_valid() { claim State {}.is_valid() }

pub const database = saved_state.Database<State>.new()

pub State is saved_state.Stored {
  keeps_members = true

  // A change that breaks one of these isn't saved, whichever route or task made it.
  fn rules(before: State, after: State, edit tx: Tx) {
    allowed = plan_rules.settings_are_allowed(before.plan, after.plan)
    kept_allowed = tx.keeps_rule("the channel table allows every setting", allowed)
    proved require kept_allowed

    rising = after.plan.revision >= before.plan.revision
    kept_rising = tx.keeps_rule("the plan's revision never falls", rising)
    proved require kept_rising

    behind = after.searched_revision <= after.plan.revision
    tx.guard_rule("the search is never ahead of the plan", behind)

    unseen = plan_rules.keeps_unseen_edits(before.plan, after.plan)
    tx.guard_rule("no unseen edit is overwritten", unseen)

    skipped = plan_rules.keeps_skips(before.plan, after.plan)
    tx.guard_rule("a skipped revision stays skipped", skipped)

    marked = plan_rules.marks_changes(before.plan, after.plan)
    kept_marked = tx.keeps_rule("whatever changes gets a new revision", marked)
    proved require kept_marked

    stamped = plan_rules.stamps_settings(before.plan, after.plan)
    kept_stamped = tx.keeps_rule("a changed setting gets a new stamp", stamped)
    proved require kept_stamped

    grounded = plan_rules.edits_own_revisions(before.plan, after.plan)
    tx.guard_rule("no edit comes from a skipped revision", grounded)

    newest = plan_rules.keeps_newest(before.plan, after.plan)
    kept_newest = tx.keeps_rule("measurements are never lost or made older", newest)
    proved require kept_newest

    measured = plan_rules.measures_own_points(before.plan, after.plan)
    kept_measured = tx.keeps_rule("a measurement is between two access points", measured)
    proved require kept_measured

    fixed = offer_rules.keeps_offers(before, after)
    kept_fixed = tx.keeps_rule("an offer never changes, and a decision is final", fixed)
    proved require kept_fixed

    wanted = tx.role >= lead_role or offer_rules.repeats_no_offer(before, after)
    kept_wanted = tx.keeps_rule("a repair is only offered again if the lead asks", wanted)
    proved require kept_wanted

    limited = offer_rules.limits_stale_offers(before, after)
    tx.guard_rule("stale offers don't pile up", limited)

    by_lead = all_accepted(before, after, _ => tx.role >= lead_role)
    kept_by_lead = tx.keeps_rule("only the lead accepts a repair", by_lead)
    proved require kept_by_lead

    current = all_accepted(before, after, accepted => accepted.is_current(before.plan))
    kept_current = tx.keeps_rule("a stale repair is refused", current)
    proved require kept_current

    unpinned = all_accepted(before, after, _ => {
      after.plan.points.all_old_rows(before.plan.points, point => not point.is_pinned)
    })

    tx.guard_rule("a repair changes nothing that's pinned", unpinned)

    scoped = all_accepted(before, after, accepted => accepted.keeps_to_scope(before.plan))
    tx.guard_rule("a building's repair keeps to its scope and its limit", scoped)

    gains = all_accepted(before, after, accepted => {
      offer_rules.has_its_gain(accepted, before.plan, after.plan)
    })

    tx.guard_rule("a repair lowers the score by its gain", gains)

    as_shown = all_accepted(before, after, accepted => {
      offer_rules.makes_just_its_steps(accepted, before.plan, after.plan)
    })

    tx.guard_rule("a repair makes just the changes that it listed", as_shown)

    listed = all_accepted(before, after, accepted => {
      offer_rules.hides_no_clash(accepted, before.plan, after.plan)
    })

    tx.guard_rule("a repair hides no clash", listed)

    // A new server's state is valid, and every change keeps it so.
    if not tx.skips_proof {
      proved require plan_rules.follows(before.plan, after.plan)
      proved require offer_rules.are_old_or_right(before, after)
      proof offer_rules.stay_valid(before, after)
      proved require if before.is_valid() { after.is_valid() }

      // So the guards above never refuse a change for these.
      proved require if before.is_valid() { unseen }
      proved require if before.is_valid() { skipped }
      proved require if before.is_valid() { grounded }
      proved require if before.is_valid() { unpinned }
      proved require if before.is_valid() { scoped }
      proved require if before.is_valid() { as_shown }

      // These are the gain and the clashes again, but of the whole plan, by the formula.
      proved require if before.is_valid() { offer_rules.lowers_whole_score(before, after) }
      proved require if before.is_valid() { offer_rules.hides_no_clash_anywhere(before, after) }
    }
  }
}
