# Reviews

## 2027-01-08, of commit 224ef1c

One small bug was found. Unless it says otherwise, an example has one building, channels 1 and 6
(`low_mhz` 2402 and 2427), every width 20, and every power and `source_power` 15.

### Bug: a repair that's dismissed during the background search is offered again

**Input.** The table has 5 GHz channels 36 and 40 (`low_mhz` 5170 and 5190).
1. Add p0 to p999, m and n on channel 40, and pin m. p0 hears p1 at -50, p2 hears p3 at -50, and so
   on. m hears n at -80. Wait until `searching` is false.
2. From one download, send four uploads that put them on 36: m, then n, the even ones, and the odd ones.
3. Poll `GET /repairs?limit=1` every 10 ms. As soon as it lists an offer, send `POST /repairs` with
   `{"access_point": "n"}`. That moves n to 40, for 300. Dismiss it.
4. Wait until `searching` is false, and list the open offers.

**Right answer.** None moves n. NOTES.md says that a clash gets no new offer while a dismissed small
one, with nothing changed under it, would ease it. The plan hasn't changed since step 2.

**What it did.** A new open offer, made after the dismissal, moves n to 40, for 300, at the same
revision. That happened in three runs of three, and in two denser plans. It didn't when the dismissal
came before the search began. The search lasted 0.1 s here, and 1.3 s with 9,000 access points and
270,000 measurements. The plan isn't harmed, and the lead has to dismiss the repair twice.

### For the owner to decide

Each of these was seen, and breaks no written rule.
1. **Should a shorter offer warn that it splits a swap?** Put a, b, p and q on 1 and r on 6, and pin a
   and p. a hears b at -50, p hears q at -80, and q hears r at -50. The building's offer moves b, q and
   r, for 1,200. Leaving out r, the exam room, gives b and q, for 300. Accepting that puts q on r's
   channel, so the exam room's interference goes from 0 to 900. It isn't a clash, and no offer follows.
   Leaving out q as well would gain 900. Without a and b, the same request gets 409 `no_repair`, which
   is NOTES.md's open question.
2. **Should a small repair have a change that only does harm?** Put a on 1, and b and c on 6, and pin
   c. b hears c at -50, a hears b at -90, and a hears c at -70. Asking from a moves a and b, for 400,
   though moving just b gains 800. In drawn plans, 268 of the 1,326 small repairs that were asked for
   would have gained more with a change left out.
3. **Should a small repair move two neighbors of one access point?** Put p, q, r and s on 6, and pin p.
   p hears q at -60, and q hears r and s at -50. Two uploads from one download put p and q on 1. That
   clash gets no offer, though three changes end it. Asking for the building finds them.
4. **Should a room that was left out stay out?** Put u, v and w on 6, and pin w. w hears u and v at -50,
   and u hears v at -90. Three uploads from one download put them on 1. Leave v out of the building's
   offer, and accept the rest. A second later, the service offers to move v.
5. **Should a retried upload always get its outcomes?** Under an `Idempotency-Key`, a reply of 0.6 MB
   was sent again, but one of 1.4 MB (100 edits with 200 clashes each, and the longest ids) got 409
   `already_done`. The edits were saved, but a technician who lost that reply isn't told of conflicts.

A clock that's just under five minutes fast still shuts out a newer measurement, as the owner has
already accepted.

### What else was tried, on the built server, and held
- 150 drawn histories of 220 steps, with kills, against a separate model of the score, the newest
  measurement, staleness, shortening, idle changes and single leftover moves. They made 382 shorter
  offers and accepted 785 offers.
- A stranger, a technician and a removed technician. Repeats and reused keys, also over a restart.
- Eight shortenings at once, and two acceptances, a dismissal and an edit at once, 25 times each.
- Odd building names, times, queries and bodies.
- The largest plan, with its largest offer shortened 40 times and accepted, and 30 readers at once.
- Buildings of 500 in four shapes, one with every signal tied. With 60 measurements each and nine
  channels they took up to a second, and with 200 and 25 or 59 channels, up to 13 s.
- A second server on the same folder, which is refused, and a linked folder. Each data file was cut
  short, and the server then either kept its last revision or refused to start.

## 2027-01-08, of commit b3e7451

This looked where the review above didn't. The code is the same, so that one's bug is still there.
One more was found, which needs a restored backup. The examples have the same defaults as above.

### Bug: after a backup is restored, an offline edit overwrites one that its author never saw

**Input.** The table also has channel 11 (`low_mhz` 2452).
1. Add a and b on channel 1. The plan is at revision 3. Stop the server, copy its data folder, and
   start it again.
2. Ann sets b's power to 10. Bob downloads the plan, at revision 4, and goes offline.
3. Stop the server, put the copy in place of the folder, and start it. The plan is at revision 3.
4. From revision 3, Ann puts a on 6. The plan is at revision 4 again.
5. Bob uploads a on 11, with a `base_revision` of 4.

**Right answer.** Bob gets `conflict` or a refusal, and a stays on 6. Rule 5 in NOTES.md says that
nobody's edit is overwritten by someone who hadn't seen it. A restore has to lose step 2, but Ann made
step 4 after it. Neither README.md nor NOTES.md warns that devices must download again after a restore.

**What it did.** Bob's edit was `applied`, a is on 11, and neither of them was told. Before step 4, the
same upload got 400 `unknown_revision`. Only a restore by copying the folder was tried.

### For the owner to decide

Each of these was seen, and breaks no written rule.
1. **Should a lead who has left be removable?** Start with the lead lee, and restart with `LEAD_NAME`
   kim. Both are now leads. `GET /technicians` doesn't show lee, and kim's `DELETE /technicians/:id` of
   lee gets 403 `outranked`. lee still signed in, accepted a repair and removed an access point.
2. **Should half of a technician's swap be a clash?** Put a on 1 at power 10, and b on 6. a hears b at
   -50. After a download, the lead lowers channel 1's `max_power` to 10. One upload from that download
   swaps their channels, and gets `applied` for a and `not_in_table` for b. Both are on 6, and the score
   goes from 0 to 900. `clashes_with` and the list of clashes are empty, and no offer follows.
3. **Should a pin outlast correcting a room?** Put a on 1 and b on 6, and pin a. a hears b at -50. After
   a download, remove a, add it again and reload its measurement, as NOTES.md advises for a mistyped
   room. Its pin is gone, which neither page mentions. An upload from that download puts b on 1, and
   the service offers to move a.
4. **Should a retried search be answered at once?** Take a building of 500, each in 200 measurements,
   on 255 channels. Asking under an `Idempotency-Key` took 44 s, and repeating that request took 45 s.

### What else was tried, on the built server, and held
- 150 drawn histories of 300 steps, with two widths, overlapping channels, power limits, new tables,
  removals and kills. A separate model judged 35,876 edits' outcomes, `clashes_with`, kept clashes, and
  the report's order and filters. It also judged 2,821 buildings' offers on `score_before`, `complete`,
  their least gain and their leftovers, including small repairs.
- Data from three earlier releases (7b96a8b, 7777ef2 and 3bd0ecb), stopped or killed. The plan, clashes,
  offers and sessions were as before, and old offers could be shortened and accepted.
- Accounts: odd and repeated names, 228 technicians, changing a password, signing out, the lead removing
  themselves, a technician's name as `LEAD_NAME`, and two people using one idempotency key.
- Eight kills during or just after the acceptance of 500 changes. It made all or none, and a retry made
  them once. A stop during eight long searches, which had held up neither uploads nor a clash's offer.
- A data file that couldn't grow. The upload got 507 and saved nothing, and the service went on once
  there was room. With its folder replaced while in use, it took one more upload and then gave a 503.
- The largest plan with up to 8,045 open offers, which a new table had replaced within 6 s.
- Eight of its heaviest uploads with 20 readers, and then 20 searches at once. All succeeded, also on
  one core and in 1 GB of memory. In 512 MB some got 500 or 503, and the server recovered.
