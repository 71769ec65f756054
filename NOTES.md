# Notes

## Open questions
None.

## Rules that must always hold
1. A repair never changes a pinned access point, whether it's only proposed or accepted. Nor does a
   building's repair move one outside its scope, or more than `max_changes` of them.
2. An offer's repair never changes, and always lowers the score. Accepting it makes all of the changes
   that the lead was shown, and no others, and lowers the score by just what it said. If anything that
   it relied on has changed since it was calculated, it's refused, and makes none.
3. Only the network lead accepts a repair.
4. Accepting a repair never takes a pair off the list of clashes while it still interferes.
5. Shortening an offer changes neither that offer nor the plan. The shorter one never moves an access
   point that was left out, and makes no change that the first didn't list.
6. Unless the lead asks, a dismissed small repair is never offered again, with its changes in any order,
   while nothing has changed under it.
7. No change takes the number of stale offers over 1,000, since any upload can make many.
8. An older measurement never replaces a newer one, and a measurement is only removed along with one
   of its access points.
9. Nobody's edit is overwritten by someone who hadn't seen it, even after a restore that's done as
   README.md says. An edit of just the channel, or just the width, is never `applied` or `unchanged` if
   the other changed without its author seeing.
10. Every access point is on a channel, a width and a power that the channel table allows.
11. The plan's revision never falls, every change raises it, and no part's revision is ahead of it.
12. Nobody can remove a lead who was added after them.

## Other rules

### The plan and its edits
- A channel table is refused if it lists a band, channel and width twice, or forbids settings in use.
- An upload with a malformed or out-of-range field, or a `base_revision` that the plan never had,
  gets 400 and saves nothing.
- Two uploads from the same download count as separate, even from one person, so they can conflict or
  clash. One upload's edits never clash, even if the table refuses half of a swap and the rest applies.
- Adding an access point counts as an edit of all its settings, so an offline edit of a neighbor can
  clash with it. A channel and width that an earlier release saved both count as changed when saved.
- An edit of just the channel, or just the width, that's sent twice is `unchanged` the second time. If
  one upload changes both, in an edit each, then sending it again gets `conflict` for both.
- Under an idempotency key, a retried upload with a very large reply gets 409 `already_done`, and a
  retried search runs again.
- A start with `RESTORED=1` leaves the plan's revision as it is. It's the next change that skips numbers.

### Measurements
- Times are compared to the microsecond. Of two measurements taken in the same one, the one with more
  interference is kept.
- Measurements don't expire, and a loud one doesn't push out a faint one. To retire one, upload a newer
  one with a signal of -120. It still counts toward the limits, until either end is removed.

### A clash's own offer
- A clash gets no new offer while an open or dismissed small one, with nothing changed under it, would
  ease it, by having its two ends share fewer MHz. So dismissing a repair doesn't bring up the next
  best, but pinning what it would move does. A building's offer holds nothing back.
- Of the best chains from a clash's two ends, one that eases it comes first. One that only lowers the
  score elsewhere needn't move either end, and is offered if no other small offer would. A chain that
  only eases the clash once it's trimmed isn't offered if it gains less than the other end's did.
- A repair only keeps the clashes of what it moves. If a new channel table has parted a kept clash, and
  a repair brings the two together again, it's still a clash.

### Asking for, shortening and keeping offers
- Asking from a pinned access point gets 409 `no_repair`, even if a neighbor could move. A small repair
  comes from one chain, so a clash may need a building's offer, which is only made when the lead asks.
- If an upload changes what a repair relies on while it's being sought, asking gets 409 `stale_repair`.
- In `POST /repairs`, a null counts as left out, so an offer's `scope` can be sent back as it is.
- Asking, like shortening, gives back any open offer that has the same changes in the same order, and
  the same `scope`, `score_before` and `complete`. That one keeps its own `calculated_at_revision`.
  Another `max_changes` is another offer.
- Shortening checks the offer before the names, so an unknown, decided or stale offer gets its 404 or
  409 even if the list is empty or wrong. Only a malformed body or access point id gets its 400 first.
- Leaving an access point out doesn't pin it, so another offer may still move it.
- A shorter offer, or one that an earlier release saved, may have a change that it doesn't need.
- A pin, an edit that's later undone, or a newer measurement with the same signal also makes a repair
  stale. But only what it relies on itself counts, so a building's offer can outlast a change in its
  scope, and a shorter offer can outlast the first.
- A stale offer is deleted after a week, or sooner if it's the oldest of 1,000 and another goes stale.
  Accepting it then gets 404. Accepted and dismissed ones are kept.

### Accounts
- The lead chooses a technician's first password, so can sign in as them until they change it.
- A removed technician's or lead's edits and measurements stay, and so do a lead's offers.
- Leads whom an earlier release added are equals, so it takes a new lead to remove any of them.
- `GET /technicians` lists the technicians and then the leads, each in the order that they were added.

### Limits
- An id has 1 to 64 ASCII letters, digits, `-`, `_` or `:`, and its case matters. A building or a room
  has 1 to 100 bytes, and a floor is -20 to 200.
- A band is "2.4", "5" or "6". A channel is 1 to 255, a width 1 to 320, `low_mhz` 2,400 to 7,125, a
  power -10 to 40, and a signal -120 to 0.
- A plan holds 500 table rows, 10,000 access points and 300,000 measurements, and one access point is
  in at most 200 of those. An upload holds 500 edits or 5,000 measurements, in 2 MB. A page has 50
  items, or up to 200 by `limit`. A page of very large offers ends sooner, and has a `next`.
