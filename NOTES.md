# Notes

## Open questions
None.

## Rules that must always hold
1. A repair never changes a pinned access point, whether it's only proposed or accepted.
2. A repair always lowers the interference score, by just as much as it said that it would.
3. An older measurement never replaces a newer one, and a measurement is only removed along with one
   of its access points.
4. A repair is refused if any neighbor that it relied on has changed since it was calculated.
5. Nobody's edit is overwritten by someone who hadn't seen it, even after a restore that's done as
   README.md says.
6. Every access point is on a channel, a width and a power that the channel table allows.
7. Only the network lead accepts a repair.
8. An offer's repair never changes, and accepting it makes just the changes that the lead was shown.
9. The plan's revision never falls, every change raises it, and no part's revision is ahead of it.
10. No change takes the number of stale offers over 1,000, since any upload can make many.
11. Accepting a repair never takes a pair off the list of clashes while it still interferes.
12. An edit of just the channel, or just the width, is never `applied` or `unchanged` if the other
    changed without its author seeing.
13. A building's repair never moves an access point that's pinned or outside its scope, nor more than
    `max_changes` of them.
14. Accepting a building's repair makes all of its changes and lowers the score by just what it said,
    or, if anything that it relied on has changed, makes none.
15. A shorter offer never moves an access point that was left out, and makes no change that the first
    offer didn't list.
16. Shortening an offer changes neither that offer nor the plan.
17. Nobody can remove a lead who was added after them.
18. Unless the lead asks, a dismissed small repair is never offered again while nothing has changed
    under it.

## Other rules
- A pin stops only repairs. A technician may still edit a pinned access point.
- Two access points were edited "separately" if neither editor had downloaded the other's edit. Other
  interference counts in the score and is listed, but a repair for it is only sought when the lead asks.
- The score is by README.md's formula.
- When two people change the same setting, the first upload wins. The second is told, and can
  download the plan and make the edit again.
- Times are compared to the microsecond. Of two measurements taken in the same one, the one with more
  interference is kept.
- A measurement dated over five minutes ahead of the server's clock is refused.
- Measurements don't expire. To retire one, upload a newer one with a signal of -120.
- A loud measurement doesn't push out a faint one. An access point that's in 200 gets `too_many` for a
  new neighbor, even if all 200 are retired, until it or a neighbor is removed.
- Two uploads from the same download count as separate, even from one person, so they can conflict
  or clash.
- If the table refuses half of a technician's swap, the other half is applied, and isn't a clash.
- Under an idempotency key, a retried upload with a very large reply gets 409 `already_done`, and a
  retried search runs again.
- Adding an access point counts as an edit of it, so an offline edit of a neighbor can clash with it.
- Adding an access point changes both its channel and its width. A channel and width that an earlier
  release saved both count as changed when they were saved.
- An edit of just the channel, or just the width, that's sent twice is `unchanged` the second time. If
  one upload changes both, in an edit each, then sending it again gets `conflict` for both.
- An accepted repair counts as one edit by the lead, who had seen the plan that it was calculated
  from, and no later one. So it can clash with an edit that was saved between then and its acceptance,
  once a measurement links the two. It also conflicts or clashes with offline edits, as any other does.
- A repair only keeps the clashes of what it moves. The rest are still judged by who had seen what.
- If a new channel table has parted a kept clash, and a repair brings the two together again, it's
  still a clash. A clash that a repair hid under an earlier release isn't found again.
- An upload with a malformed or out-of-range field, or a `base_revision` that the plan never had,
  gets 400 and saves nothing.
- A start with `RESTORED=1` leaves the plan's revision as it is. It's the next change that skips numbers.
- Removing an access point removes its measurements and drops its pin. To change its band or correct
  its location, remove it, add it again, and pin it again if it was pinned.
- An id that's added again accepts measurements from before its removal, since that's how a survey is
  reloaded after a mistyped room. Its pin doesn't come back.
- A channel table is refused if it lists a band, channel and width twice, or forbids settings in use.
- A pin, an edit that's later undone, or a newer measurement with the same signal also makes a repair
  stale. A stale repair stays stale, even if what made it so is removed.
- A clash gets no new offer while an open or dismissed small one, with nothing changed under it, would
  ease it, by having its two ends share fewer MHz. The lead can still ask for one.
- For rule 18, the same changes in another order are the same repair.
- Dismissing a repair doesn't bring up the next best. Pinning what it would move does.
- Of the best chains from a clash's two ends, one that eases it comes first. One that only lowers the
  score elsewhere needn't move either end, and is offered if no other small offer would.
- Trimming never costs a clash's offer any gain. So a chain that only eases it once it's trimmed isn't
  offered if it gains less than the other end's did, though the lead can ask for it.
- A shorter offer, or one that an earlier release saved, may have a change that it doesn't need.
- Asking from a pinned access point gets 409 `no_repair`, even if a neighbor could move.
- A small repair comes from one chain, so a clash may need a building's offer.
- A building's offer is only made when the lead asks, and never holds back a clash's small offer.
- A building's repair has no idle change, leaves only leftovers that wouldn't fit `max_changes`, and
  gains at least as much as any one change or small repair in its scope that would. None of that is
  promised once it's shortened, and its `complete` is then false even if there's no leftover.
- A small repair is in a scope if all that it moves is, wherever it's asked from.
- Asking for a building again gets an open offer back only if its `scope`, changes, `score_before`
  and `complete` are all as a new one's would be. So another `max_changes` is another offer.
- A building's `score_before` and `complete` describe the plan at `calculated_at_revision`. A later
  change in the scope that the repair didn't rely on alters neither, and leaves the offer open.
- If an upload changes what a repair relies on while it's being sought, asking gets 409 `stale_repair`.
- In `POST /repairs`, a null counts as left out, so an offer's `scope` can be sent back as it is.
- A shorter offer that wouldn't lower the score gets 409 `no_repair`, and nothing is saved.
- Shortening checks the offer before the names, so an unknown, decided or stale offer gets its 404 or
  409 even if the list is empty or wrong. Only a malformed body or access point id gets its 400 first.
- Shortening only gives back an open offer whose changes are in the same order. That one keeps its own
  `calculated_at_revision`. Asking for a repair can likewise give back a shorter offer that matches.
- A shorter offer goes stale only by what it relies on itself, so it can outlast the first. A small
  one holds back a clash's offer as any small one does.
- When a shorter offer is shortened again, `worse_for` says nothing of what was left out the first time.
- Leaving an access point out doesn't pin it, so another offer may still move it.
- A stale offer is deleted after a week, or sooner if it's the oldest of 1,000 and another goes stale.
  Accepting it then gets 404. Accepted and dismissed ones are kept, and can't be decided again.
- A removed technician's or lead's edits and measurements stay, and so do a lead's offers.
- Leads whom an earlier release added are equals, so it takes a new lead to remove any of them.
- `GET /technicians` lists the technicians and then the leads, each in the order that they were added.
- The lead chooses a technician's first password, so can sign in as them until they change it.
- An id has 1 to 64 ASCII letters, digits, `-`, `_` or `:`, and its case matters. A building or a room
  has 1 to 100 bytes, and a floor is -20 to 200.
- A band is "2.4", "5" or "6". A channel is 1 to 255, a width 1 to 320, `low_mhz` 2,400 to 7,125, a
  power -10 to 40, and a signal -120 to 0.
- A plan holds 500 table rows, 10,000 access points and 300,000 measurements, and one access point is
  in at most 200 of those. An upload holds 500 edits or 5,000 measurements, in 2 MB. A page has 50
  items, or up to 200 by `limit`. A page of very large offers ends sooner, and has a `next`.
