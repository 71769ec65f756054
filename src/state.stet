// The stored data, and the rules that every change to it has to pass.
import server/saved_state { Tx }
import server/store
import ./offer_rules { all_accepted }
import ./offers { Offer, OfferIndexes }
import ./plan { Plan }
import ./plan_rules

// Technicians have role 0. This is the first lead's, and each later lead's is higher.
pub const lead_role = 1

pub type State {
  pub plan: Plan = Plan(),
  pub offers: store.Table<Text, Offer, store.InMemory, OfferIndexes> = store.Table(),
  pub searched_revision: Int = 0,  // the last one whose clashes have all been searched for repairs
}

pub State is store.Tables

pub fn State.is_search_due(self) -> Bool { @searched_revision < @plan.revision }

spec fn State.is_valid(self) -> Bool { plan_rules.is_valid(@plan) and offer_rules.are_valid(self) }

pub proof fn new_state_is_valid() { claim State {}.is_valid() }

pub const database = saved_state.Database<State>.new()

pub State is saved_state.Stored {
  keeps_members = true

  // Each rule is tested on every change, whichever route or task made it, and a change that breaks
  // one isn't saved. Most are also proved, so that their test never fails:
  // - `keeps_rule` is for a rule that's proved whatever data is stored.
  // - `guard_rule` is for the rest. If a rule can be proved only of valid data, that's required on
  //   the next line. If it isn't proved at all, a comment says so.
  fn rules(before: State, after: State, edit tx: Tx) {
    check_plan(before, after, edit tx)
    check_offers(before, after, edit tx)
    check_acceptances(before, after, edit tx)

    // A new server's state is valid, and every change keeps it so.
    if not tx.skips_proof {
      proved require plan_rules.follows(before.plan, after.plan)
      proved require offer_rules.are_old_or_right(before, after)
      proof offer_rules.stay_valid(before, after)
      proved require if before.is_valid() { after.is_valid() }
    }
  }
}

// Only the tests that break a rule on purpose skip its proof.
spec fn starts_valid(before: State, tx: Tx) -> Bool { not tx.skips_proof and before.is_valid() }

fn check_plan(before: State, after: State, edit tx: Tx) {
  allowed = plan_rules.settings_are_allowed(before.plan, after.plan)
  kept_allowed = tx.keeps_rule("the channel table allows every setting", allowed)
  proved require kept_allowed

  rising = after.plan.revision >= before.plan.revision
  kept_rising = tx.keeps_rule("the plan's revision never falls", rising)
  proved require kept_rising

  // This isn't proved, since the search's revision comes from an earlier snapshot.
  search_is_behind = after.searched_revision <= after.plan.revision
  tx.guard_rule("the search is never ahead of the plan", search_is_behind)

  keeps_unseen_edits = plan_rules.keeps_unseen_edits(before.plan, after.plan)
  tx.guard_rule("no unseen edit is overwritten", keeps_unseen_edits)
  proved require if starts_valid(before, tx) { keeps_unseen_edits }

  keeps_skips = plan_rules.keeps_skips(before.plan, after.plan)
  tx.guard_rule("a skipped revision stays skipped", keeps_skips)
  proved require if starts_valid(before, tx) { keeps_skips }

  no_edit_from_a_skip = plan_rules.bases_no_edit_on_a_skip(before.plan, after.plan)
  tx.guard_rule("no edit comes from a skipped revision", no_edit_from_a_skip)
  proved require if starts_valid(before, tx) { no_edit_from_a_skip }

  marked = plan_rules.marks_changes(before.plan, after.plan)
  kept_marked = tx.keeps_rule("whatever changes gets a new revision", marked)
  proved require kept_marked

  stamped = plan_rules.stamps_settings(before.plan, after.plan)
  kept_stamped = tx.keeps_rule("a changed setting gets a new stamp", stamped)
  proved require kept_stamped

  newest = plan_rules.keeps_newest(before.plan, after.plan)
  kept_newest = tx.keeps_rule("measurements are never lost or made older", newest)
  proved require kept_newest

  both_ends = plan_rules.measures_own_points(before.plan, after.plan)
  kept_both_ends = tx.keeps_rule("a measurement is between two access points", both_ends)
  proved require kept_both_ends
}

fn check_offers(before: State, after: State, edit tx: Tx) {
  unaltered = offer_rules.keeps_offers(before, after)
  kept_unaltered = tx.keeps_rule("an offer never changes, and a decision is final", unaltered)
  proved require kept_unaltered

  asked_or_new = tx.role >= lead_role or offer_rules.repeats_no_offer(before, after)
  kept_asked_or_new = tx.keeps_rule("a repair is only offered again if the lead asks", asked_or_new)
  proved require kept_asked_or_new

  // This isn't proved.
  limits_stale_offers = offer_rules.limits_stale_offers(before, after)
  tx.guard_rule("stale offers don't pile up", limits_stale_offers)
}

fn check_acceptances(before: State, after: State, edit tx: Tx) {
  by_lead = all_accepted(before, after, _ => tx.role >= lead_role)
  kept_by_lead = tx.keeps_rule("only the lead accepts a repair", by_lead)
  proved require kept_by_lead

  current = all_accepted(before, after, accepted => accepted.is_current(before.plan))
  kept_current = tx.keeps_rule("a stale repair is refused", current)
  proved require kept_current

  spares_pins = all_accepted(before, after, _ => {
    after.plan.points.all_old_rows(before.plan.points, point => not point.is_pinned)
  })

  tx.guard_rule("a repair changes nothing that's pinned", spares_pins)
  proved require if starts_valid(before, tx) { spares_pins }

  keeps_to_scope = all_accepted(before, after, accepted => accepted.keeps_to_scope(before.plan))
  tx.guard_rule("a building's repair keeps to its scope and its limit", keeps_to_scope)
  proved require if starts_valid(before, tx) { keeps_to_scope }

  // The gain is tested just around what's moved, but proved of the whole plan. So are the clashes.
  has_its_gain = all_accepted(before, after, accepted => {
    offer_rules.has_its_gain(accepted, before.plan, after.plan)
  })

  tx.guard_rule("a repair lowers the score by its gain", has_its_gain)
  proved require if starts_valid(before, tx) { offer_rules.lowers_whole_score(before, after) }

  makes_just_its_steps = all_accepted(before, after, accepted => {
    offer_rules.makes_just_its_steps(accepted, before.plan, after.plan)
  })

  tx.guard_rule("a repair makes just the changes that it listed", makes_just_its_steps)
  proved require if starts_valid(before, tx) { makes_just_its_steps }

  hides_no_clash = all_accepted(before, after, accepted => {
    offer_rules.hides_no_clash(accepted, before.plan, after.plan)
  })

  tx.guard_rule("a repair hides no clash", hides_no_clash)
  proved require if starts_valid(before, tx) { offer_rules.hides_no_clash_anywhere(before, after) }
}
