# Reviews

## 2027-01-08, of commit 224ef1c

One small bug was found. Unless it says otherwise, an example has one building, channels 1 and 6
(`low_mhz` 2402 and 2427), every width 20, and every power and `source_power` 15.

### Bug: a repair that's dismissed during the background search is offered again

**Input.** The table has 5 GHz channels 36 and 40 (`low_mhz` 5170 and 5190).
1. Add p0 to p999, m and n on channel 40, and pin m. p0 hears p1 at -50, p2 hears p3 at -50, and so
   on. m hears n at -80. Wait until `searching` is false.
2. From one download, send four uploads that put them on 36: m, then n, the even ones, and the odd ones.
3. Poll `GET /repairs?limit=1` every 10 ms. As soon as it lists an offer, send `POST /repairs` with
   `{"access_point": "n"}`. That moves n to 40, for 300. Dismiss it.
4. Wait until `searching` is false, and list the open offers.

**Right answer.** None moves n. NOTES.md says that a clash gets no new offer while a dismissed small
one, with nothing changed under it, would ease it. The plan hasn't changed since step 2.

**What it did.** A new open offer, made after the dismissal, moves n to 40, for 300, at the same
revision. That happened in three runs of three, and in two denser plans. It didn't when the dismissal
came before the search began. The search lasted 0.1 s here, and 1.3 s with 9,000 access points and
270,000 measurements. The plan isn't harmed, and the lead has to dismiss the repair twice.

### For the owner to decide

Each of these was seen, and breaks no written rule.
1. **Should a shorter offer warn that it splits a swap?** Put a, b, p and q on 1 and r on 6, and pin a
   and p. a hears b at -50, p hears q at -80, and q hears r at -50. The building's offer moves b, q and
   r, for 1,200. Leaving out r, the exam room, gives b and q, for 300. Accepting that puts q on r's
   channel, so the exam room's interference goes from 0 to 900. It isn't a clash, and no offer follows.
   Leaving out q as well would gain 900. Without a and b, the same request gets 409 `no_repair`, which
   is NOTES.md's open question.
2. **Should a small repair have a change that only does harm?** Put a on 1, and b and c on 6, and pin
   c. b hears c at -50, a hears b at -90, and a hears c at -70. Asking from a moves a and b, for 400,
   though moving just b gains 800. In drawn plans, 268 of the 1,326 small repairs that were asked for
   would have gained more with a change left out.
3. **Should a small repair move two neighbors of one access point?** Put p, q, r and s on 6, and pin p.
   p hears q at -60, and q hears r and s at -50. Two uploads from one download put p and q on 1. That
   clash gets no offer, though three changes end it. Asking for the building finds them.
4. **Should a room that was left out stay out?** Put u, v and w on 6, and pin w. w hears u and v at -50,
   and u hears v at -90. Three uploads from one download put them on 1. Leave v out of the building's
   offer, and accept the rest. A second later, the service offers to move v.
5. **Should a retried upload always get its outcomes?** Under an `Idempotency-Key`, a reply of 0.6 MB
   was sent again, but one of 1.4 MB (100 edits with 200 clashes each, and the longest ids) got 409
   `already_done`. The edits were saved, but a technician who lost that reply isn't told of conflicts.

A clock that's just under five minutes fast still shuts out a newer measurement, as the owner has
already accepted.

### What else was tried, on the built server, and held
- 150 drawn histories of 220 steps, with kills, against a separate model of the score, the newest
  measurement, staleness, shortening, idle changes and single leftover moves. They made 382 shorter
  offers and accepted 785 offers.
- A stranger, a technician and a removed technician. Repeats and reused keys, also over a restart.
- Eight shortenings at once, and two acceptances, a dismissal and an edit at once, 25 times each.
- Odd building names, times, queries and bodies.
- The largest plan, with its largest offer shortened 40 times and accepted, and 30 readers at once.
- Buildings of 500 in four shapes, one with every signal tied. With 60 measurements each and nine
  channels they took up to a second, and with 200 and 25 or 59 channels, up to 13 s.
- A second server on the same folder, which is refused, and a linked folder. Each data file was cut
  short, and the server then either kept its last revision or refused to start.
