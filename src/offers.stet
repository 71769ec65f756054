// The repairs that have been offered to the network lead, and what became of each.
import error
import json { Json }
import server/saved_state { Tx }
import server/store
import ./audit
import ./formula
import ./plan { Plan }
import ./repair { Repair }
import ./state { State }

pub type Status = open | accepted | dismissed | stale
pub Status is Json

pub data Offer { repair: Repair, status: Status, updated_at: Moment }

const stale_offer_lifetime = 24h * 7
pub const max_stale_offers = 1_000

pub data OfferIndexes {
  status: store.Index<Text>,
  open_from: store.Index<Text>,    // by the first access point that it moves
  standing_at: store.Index<Text>,  // by each that it moves
  forgotten: store.Due,
}

pub OfferIndexes is store.Indexes<Text, Offer> {
  fn add_keys(edit self, _id: Text, offer: Offer) {
    claim every id: Text {
      @open_from.has(id)
        == ((old @open_from).has(id)
          or (offer.status is :open and offer.repair.steps[0].access_point == id))
    }

    claim every id: Text {
      @standing_at.has(id)
        == ((old @standing_at).has(id)
          or (offer.may_stand() and any step in offer.repair.steps { step.access_point == id }))
    }

    @status.add(offer.status.name)
    if offer.status is :open { @open_from.add(offer.repair.first_moved()) }
    if offer.status is :stale { @forgotten.add(offer.updated_at + stale_offer_lifetime) }
    if offer.may_stand() {
      for step in offer.repair.steps { @standing_at.add(step.access_point) }
    }
  }
}

// A small offer stands for as long as it's current. That includes a dismissed one, so that the lead
// isn't asked again until something has changed.
fn Offer.may_stand(self) -> Bool { @repair.coverage is none and @status is :open | :dismissed }

// Returns the repairs of the standing offers that move `id`.
pub fn standing_at(state: State, id: Str) -> List<Repair> {
  state.offers.all_with_key(it => it.standing_at, id).values().filter_map(offer => {
    if offer.repair.is_current(state.plan) { some(offer.repair) } else { none }
  })
}

// Whether a standing offer has just these steps, in any order.
pub fn already_stands(state: State, found: Repair) -> Bool {
  claim every key: Text {
    if state.offers.row(key) is some(offer)
        and offer.status is :dismissed
        and offer.repair.coverage is none
        and offer.repair.nothing_changed_in(state.plan)
        and every step in found.steps { offer.repair.steps.has(step) }
        and every step in offer.repair.steps { found.steps.has(step) } {
      result
    }
  }

  standing_at(state, found.first_moved()).any(other => {
    found.steps.all(step => other.steps.has(step))
      and other.steps.all(step => found.steps.has(step))
  })
}

// An offer is stale from the moment that the plan changes under it, whatever its row says.
pub fn Offer.status_in(self, district: Plan) -> Status {
  if @status is :open and not @repair.is_current(district) { :stale } else { @status }
}

pub fn saved_as(state: State, status: Status) -> List<(Text, Offer)> {
  state.offers.all_with_key(it => it.status, status.name).to_list()
}

pub fn stale_count(state: State) -> Int {
  state.offers.count_by(it => it.status, Status.stale.name)
}

// Returns the offer's id, which is an earlier one's if that's open and has the same steps and
// coverage. Returns none if the repair has gone stale since the search began.
pub fn make(edit state: State, edit tx: Tx, found: Repair) -> Text? {
  claim if result is some(key) {
    state.offers.row(key) is some(offer)
      and offer.status is :open
      and offer.repair.nothing_changed_in(state.plan)
      and offer.repair.steps == found.steps
      and offer.repair.coverage == found.coverage
  }

  claim every key: Text {
    identical(state.offers.row(key), (old state).offers.row(key))
      or (result == key and (old state).offers.row(key) is none)
  }

  if not found.is_current(state.plan) { return none }
  for row in state.offers.all_with_key(it => it.open_from, found.first_moved()) {
    earlier = row.value().repair
    is_same = earlier.steps == found.steps and earlier.coverage == found.coverage
    if is_same and earlier.is_current(state.plan) { return row.key() }
  }

  // A proof can't know that the search's snapshot was an earlier version of this plan.
  if not audit.passes(found, state.plan) { panic("a current repair is right for the plan") }

  id = tx.new_id()
  state.offers.insert(id, Offer { repair: found, status: :open, updated_at: tx.now })
  id
}

// As `make`, but it also returns none if the same repair stands already, even as a dismissed one.
// holding_back.stet can't see to that, since a repair needn't move either end of its clash.
pub fn make_unasked(edit state: State, edit tx: Tx, found: Repair) -> Text? {
  if already_stands(state, found) { return none }
  make(edit state, edit tx, found)
}

fn undecided(state: State, id: Str) -> Offer {
  offer = error.found(state.offers.get(id))
  if offer.status is :accepted | :dismissed {
    fail error.conflict("this repair has already been {offer.status}", code: "already_decided")
  }

  offer
}

pub fn accept(edit state: State, id: Str, author: Str, now: Moment) {
  offer = undecided(state, id)
  if offer.status is :stale { fail repair.stale_error() }
  offer.repair.apply(edit state.plan, author)
  state.offers.put(id, Offer { ..offer, status: :accepted, updated_at: now })
}

pub fn dismiss(edit state: State, id: Str, now: Moment) {
  offer = undecided(state, id)
  state.offers.put(id, Offer { ..offer, status: :dismissed, updated_at: now })
}

// Returns the id of an open offer that has this one's steps, apart from those of `left_out`.
pub fn shorten(edit state: State, edit tx: Tx, id: Str, left_out: Set<Text>) -> Text {
  claim if succeeds {
    (old state).offers.row(id) is some(longer)
      and longer.status_in(state.plan) is :open
      and state.offers.row(result) is some(shorter)
      and shorter.status_in(state.plan) is :open
      and shorter.repair.is_rest_of(longer.repair, left_out)
      and every step in shorter.repair.steps {
        not left_out.has(step.access_point) and longer.repair.steps.has(step)
      }
  }

  // A request is only refused for one of the reasons that README.md gives.
  claim succeeds
    == ((old state).offers.row(id) is some(longer)
      and longer.status_in((old state).plan) is :open
      and not left_out.is_empty()
      and every name in left_out {
        any step in longer.repair.steps { step.access_point == name }
      }
      and formula.gain((old state).plan, longer.repair.steps_without(left_out)) > 0)

  // It may add the offer that it returns, and changes nothing else.
  claim identical(state.plan, (old state).plan)
  claim every key: Text {
    identical(state.offers.row(key), (old state).offers.row(key))
      or (succeeds and key == result and (old state).offers.row(key) is none)
  }

  first = undecided(state, id)
  if first.status_in(state.plan) is :stale { fail repair.stale_error() }

  moved = Set.of(first.repair.moved())
  if not moved.has_all(left_out) {
    fail error.bad_request("only what this repair moves can be left out")
  }

  if left_out.is_empty() or left_out.has_all(moved) {
    fail error.bad_request("leave out some of what this repair moves, but not all")
  }

  rest = first.repair.without(left_out, state.plan)
    else fail error.conflict("the other changes wouldn't lower the score", code: "no_repair")

  make(edit state, edit tx, rest) else panic("the rest of a current repair is current")
}

// A stale repair never becomes current again, so `ids` may come from an earlier snapshot.
pub fn mark_stale(edit state: State, ids: [Text], now: Moment) {
  make_room_for_stale(edit state, ids.size)
  for id in ids {
    invariant every key: Text {
      identical(state.offers.row(key), (old state).offers.row(key))
        or ((old state).offers.row(key)?.status == :stale and state.offers.row(key) is none)
        or ((old state).offers.row(key) is some(was)
          and state.offers.row(key) is some(marked)
          and was.status is :open
          and marked.status is :stale
          and identical(marked.repair, was.repair))
    }

    if state.offers.get(id) is some(offer) and offer.status is :open {
      state.offers.put(id, Offer { ..offer, status: :stale, updated_at: now })
    }
  }
}

// Forgets the offers that went stale first. It stops at `count`, to keep the change small.
fn make_room_for_stale(edit state: State, count: Int) {
  excess = min(stale_count(state) + count - max_stale_offers, count)
  for id in state.offers.all_by(it => it.forgotten.index).limit(excess).keys() {
    remove_stale(edit state, id)
  }
}

pub fn forget(edit state: State, edit _tx: Tx, id: Str) { remove_stale(edit state, id) }

fn remove_stale(edit state: State, id: Str) {
  if state.offers.get(id)?.status != :stale { panic("only a stale offer is due to be forgotten") }
  state.offers.remove(id)
}
