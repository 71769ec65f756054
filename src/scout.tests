import server/scenarios { wait }
import ./samples { noon }
import ./scenes {
  decide, measure, only_offer, pin, retune, revision_seen, score, set_up, set_up_clash,
  settled_offers, with_server,
}
import ./scope { Scope }

with scenarios

test "a clash gets one offer, which changes nothing until it's accepted" {
  with_server(() => {
    lead = set_up_clash()
    offer = only_offer(lead)
    expect score(lead) == 700
    decide(lead, offer, :accept)
    expect score(lead) == 0 and settled_offers(lead).is_empty()
  })
}

test "a clash of two pinned access points gets an offer once either is unpinned" {
  with_server(() => {
    lead = set_up_clash()
    for id in ["a", "b"] { pin(lead, id) }
    expect settled_offers(lead).is_empty()

    freed = each("a", "b")
    pin(lead, freed, is_pinned: false)
    expect only_offer(lead).text_at("changes.0.access_point") == freed
  })
}

// slow/many_buildings.py has offers that are large enough to need this.
test "each building's offer is marked stale in a change of its own" {
  var saved = State { plan: samples.plan_with([("a", 1), ("b", 1)]) }
  _ = saved.plan.record("a", "b", samples.heard(-60), noon)
  :found(large) = repair.find_in(saved.plan, Scope("Lincoln")) else panic("a can move")
  small = Repair { ..large, coverage: none }
  for at, found in [large, small, large, small] {
    saved.offers.insert("{at}", offers.Offer { repair: found, status: :open, updated_at: noon })
  }

  saved.plan.set_pinned("b", true)
  expect Round.of(saved).stale_batches.map(ids => ids.join(" ")) == ["1 3", "0", "2"]
}

test "a change in the middle of a search leads to another" {
  with_server(() => {
    lead = set_up_clash()
    simulate(only: [], () => {
      wait(settling_time)
      _ = measure(lead, "b", "a", -70)
    })

    expect only_offer(lead).int_at("lowers_score_by") == 1_200
  })
}

test "whatever fails, an acknowledged edit is kept and its clash gets one offer" {
  set_time_limit(5m)
  with_server(() => {
    lead = set_up([("a", 1), ("b", 11)])
    _ = measure(lead, "a", "b", -60)
    base = revision_seen(lead)
    _ = retune(lead, base, "a", 6)
    reply = simulate(() => {
      sent = retune(lead, base, "b", 6)
      wait(2s)
      sent
    })

    if reply.end is :status(200) { expect score(lead) == 700 }

    // A device that got no reply sends its upload again.
    expect retune(lead, base, "b", 6).json_at("results.0.clashes_with") == `["a"]`
    decide(lead, only_offer(lead), :accept)
    expect score(lead) == 0
  })
}
