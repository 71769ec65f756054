# School wireless channel plan

This HTTP service keeps a school district's wireless channel plan: the channel, width and power of
every access point. Technicians download the plan and walk their buildings offline. Then they upload
their edits, and their measurements of how strongly the access points hear each other. The service
merges the uploads, spots edits that interfere with each other, and suggests channel changes to the
network lead. A suggestion changes nothing until the lead accepts it.

These words are used throughout:
- The **score** is a whole number that says how much interference the plan has. Lower is better.
- Two access points are **neighbors** if a measurement says that one hears the other.
- A **clash** is a pair of neighbors that interfere, and were edited by people who hadn't seen each
  other's edits.
- A **repair** is a list of channel changes that lowers the score, by an amount called its *gain*. The
  service looks for a small one for each clash. For other interference, the lead has to ask.
- An **offer** is a repair that's been put to the lead, who can accept it, dismiss it, or leave rooms
  out of it. It goes **stale**, and can't be accepted, once anything that it relied on has changed.
- The lead can **pin** an access point to keep repairs off it. Technicians can still edit it.
- The plan's **revision** is a number that rises with each change. An upload of edits names the revision
  that was downloaded, which shows what its author had seen.

## Running it

    stet build
    LEAD_NAME=lee LEAD_PASSWORD='a long password' tmp/main

Those two settings make the lead's account at the first start. The server listens on `HOST` and
`PORT` (127.0.0.1:8080), and keeps its data in the folder `DATA` (data/).

## A clash and its repair

Start the server as above, with no data yet, and run these in a second terminal. They need Python 3,
and curl 7.82 or later. First sign in, and set up a library and a lab that hears it.

```sh
pick() { python3 -c "import json, sys; print(json.load(sys.stdin)$1)"; }
TOKEN=$(curl -s 127.0.0.1:8080/login --json '{"name":"lee","password":"a long password"}' | pick '["token"]')
api() { curl -s -w '\n' -H "Authorization: Bearer $TOKEN" -X "$1" "127.0.0.1:8080$2" ${3:+--json} ${3:+"$3"}; }

api PUT /channels '{"channels":[
  {"band":"2.4","channel":1,"width":20,"low_mhz":2402,"max_power":20},
  {"band":"2.4","channel":6,"width":20,"low_mhz":2427,"max_power":20},
  {"band":"2.4","channel":11,"width":20,"low_mhz":2452,"max_power":20}]}'
api POST /access-points '{"id":"library","band":"2.4","channel":1,"width":20,"power":15,
  "location":{"building":"Lincoln","floor":1,"room":"104"}}'
api POST /access-points '{"id":"lab","band":"2.4","channel":11,"width":20,"power":15,
  "location":{"building":"Lincoln","floor":2,"room":"204"}}'
api POST /measurements '{"measurements":[{"listener":"lab","source":"library",
  "signal":-60,"source_power":15,"measured_at":"2027-01-04T09:30:00Z"}]}'
api GET /plan    # It's at revision 4.
```

Now send two uploads from that revision, as two technicians would. Each chooses channel 6. The second
reply names the clash in `clashes_with`, and about a second later there's an offer.

```sh
api POST /edits '{"base_revision":4,"edits":[{"access_point":"library","channel":6}]}'
api POST /edits '{"base_revision":4,"edits":[{"access_point":"lab","channel":6}]}'
api GET /interference | pick '["score"]'    # This prints 700.

while [ "$(api GET /repairs | pick '["searching"]')" = True ]; do sleep 1; done
OFFER=$(api GET /repairs | pick '["repairs"][0]["id"]')
api GET "/repairs/$OFFER"
```

The offer is to move the lab to channel 1. Yours will have another `id` and `updated_at`.

```json
{"id":"06648880bbe7c00e3b16b9eb8f7e7387","status":"open",
 "changes":[{"access_point":"lab","from_channel":6,"to_channel":1}],
 "lowers_score_by":700,"calculated_at_revision":6,"relied_on":["lab","library"],
 "updated_at":"2027-01-08T09:30:01.000Z","scope":null,"score_before":null,"complete":null}
```

Accepting it ends the clash.

```sh
api POST "/repairs/$OFFER/accept"
api GET /interference | pick '["score"]'    # This prints 0.
```

## The API

Bodies are JSON. Widths are in MHz, and powers and signals in dBm. A refusal is
`{"error": CODE, "message": …}`. A write to the plan can be retried under an `Idempotency-Key` header.

| For everyone with an account | |
|-|-|
| `POST /login`, `POST /logout` | `{name, password}` gets a bearer `token` |
| `POST /password` | `{password, new_password}` gets a new `token` |
| `GET /plan` | The `revision`, `channels` and `access_points` |
| `POST /edits` | Merges edits of `channel`, `width` and `power` |
| `POST /measurements` | Merges measurements |
| `GET /access-points/:id/measurements` | Those that are kept, in both directions |
| `GET /interference` | The `score`, and the `pairs` that interfere, worst first. Takes `building`, `clashes_only`, `offset` and `limit` |

| For the lead | |
|-|-|
| `POST /technicians`, `GET /technicians`, `DELETE /technicians/:id` | Adds (`{name, password}`), lists and removes them. It also lists and removes the leads whom the caller outranks. Removing yourself or any other lead gets 403 `outranked` |
| `PUT /channels` | Replaces the channel table |
| `POST /access-points`, `DELETE /access-points/:id` | Adds or removes one. Removing it drops its pin and its measurements. Enter each radio of a dual-band unit by itself |
| `PUT /access-points/:id/pin` | `{"pinned": true}` keeps repairs off it |
| `GET /repairs`, `GET /repairs/:id` | The offers. Takes `status` (`open`, which is the default, `accepted`, `dismissed` or `stale`), `limit`, and a page's `next` as `from`. `searching` is true while more may come |
| `POST /repairs` | `{access_point}` seeks a repair from there, clash or not. 409 `no_repair` if it finds none |
| `POST /repairs` | Or `{building}` seeks one for a building, with an optional `floor`, `band` and `max_changes` (1 to 500, and 500 by default). 404 if nothing matches, 409 `too_large` if over 500 unpinned access points do, and 409 `no_repair` if it finds none |
| `POST /repairs/:id/without` | `{"access_points": ["d"]}` gets a shorter offer, with `worse_for`. 404 if the offer is unknown, and 409 `already_decided` or `stale_repair` if it isn't open. 400 for naming none, all that it moves, or one that it doesn't. 409 `no_repair` if the other changes wouldn't lower the score |
| `POST /repairs/:id/accept`, `POST /repairs/:id/dismiss` | Accepting gets 409 `stale_repair` if it's too late |

## How it decides

**Edits.** Send only the settings that you changed, with the downloaded plan's revision as
`base_revision`, and then download the plan again. Channel and width merge as one setting, and power
as another. Edits apply in order, each whole or not at all. An edit's outcome is `applied`,
`unchanged`, `conflict` (that setting has changed since your download), `not_in_table` or
`unknown_access_point`. An edit that names just one of channel and width is also a `conflict` if
another upload or a repair has changed the other since your download, even if it was changed back.

**Measurements.** The latest by `measured_at` is kept for each listener and source. An outcome is
`recorded`, `superseded`, `in_future` (over five minutes ahead of the server's clock),
`unknown_access_point`, `same_access_point` or `too_many`.

**Correcting an access point.** To change its band or mend a mistyped room, remove it and add it again.
**Removing it drops its pin, so pin it again.** Its measurements go too, but it accepts ones from
before its removal, so you can reload the survey. A unit that has really moved needs a new id.

**The score** adds this up over all measurements, where a channel covers `width` MHz from `low_mhz`:

    MHz that the two channels share × max(0, signal + source's planned power − source_power + 95)

**A clash** is a pair that adds to the score, where each has a setting whose author hadn't seen the
other's. A measurement can reveal one long after the edits. An accepted repair counts as one edit by
the lead, who had seen the plan at the revision that it was calculated at, so it can conflict or clash
as any other edit can.

A clash that still interferes after a repair is accepted stays a clash, whether it got better or
worse. It's kept until an edit of either end is `applied`, a repair that moves either end leaves the
two not interfering, or either is removed. Pins, measurements and a new channel table don't end it,
though it's only listed while the pair interferes.

**A small repair** moves an access point to another channel, then perhaps a neighbor that it disturbs, up
to three in all. Bands, widths and powers stay as they are. That chain is then trimmed until leaving
out any one change would give a higher score, so it needn't move the access point that it began at.
About a second after the plan changes, the service searches from both ends of each clash. A clash's
own offer also keeps a change without which it wouldn't ease that clash. The search extends only the
16 best chains of each length, by 4 neighbors each, so it can miss a repair. A repair relies on the
access points that it moves, all their measured neighbors, their measurements and the channel table.
Once any of those changes it's stale for good, and if the clash remains, another is sought.

**A building's repair** changes the channels of up to `max_changes` unpinned access points in its
*scope*: those that match the building exactly, and the floor and band if given. It's judged by the
whole plan's score, and goes stale and is accepted as a small one is. It's made of single moves and
small repairs, taking first those that gain most for each change. That may not be the best possible,
but it gains at least as much as any one of them that fits, and leaving out any change would give a
higher score. A *leftover* is a single move, or a small repair from anywhere, that moves only what's in
the scope and would still lower the score afterward. There's only one if it wouldn't fit `max_changes`.
The offer lists its changes by id, and has three fields that are null in a small one:

| Field | As of `calculated_at_revision` |
|-|-|
| `scope` | The `building`, `floor`, `band` and `max_changes` that were used |
| `score_before` | The score of the pairs that have at least one end in the scope |
| `complete` | Whether there's no leftover |

In the largest plan, 500 access points, each in 60 measurements, on nine channels, take between one
and two seconds, or up to five if they have thousands of unpinned neighbors outside the scope. With
200 measurements each and 255 channels, it's over a minute. A request is given up after ten minutes.
Uploads go on during a search, and wait only while its offer is saved or accepted. For the largest
offer, those take a quarter of a second and two seconds.

**A shorter offer** has another offer's changes, in the same order, apart from those that the lead
left out. Nothing is searched for, and the first offer and the plan stay as they are. Its
`lowers_score_by` and `relied_on` are those of the changes that remain, and its
`calculated_at_revision`, `scope` and `score_before` are the first offer's. A building's is never
`complete`, and the search's promises about gain, idle changes and leftovers don't cover it. If an
open offer already has the same changes, `scope`, `score_before` and `complete`, that one is given
back as it is. A shorter offer is treated like any other of its kind, and can be shortened again.
Like any repair it has to lower the score, so leaving out half of a swap may be refused. Uploads
wait while it's made, for up to about a second.

A room that's left out can still get worse, if a neighbor moves onto its channel. So this one reply
also has `worse_for`, as in `[{"access_point": "r", "rises_by": 900}]`. That lists, once each and by
id, the access points named in the request whose own interference, the sum of their pairs' scores,
would rise if the shorter offer were accepted now.

NOTES.md has the limits and the smaller rules.

## Handing over to a new lead

Restart with a new `LEAD_NAME` and `LEAD_PASSWORD`. The new lead outranks all earlier ones, who keep
every other right until they're removed. Nobody is added if the name is someone's already, or has ever
been a lead's.

## Backing up and restoring

To back up, stop the server, copy its whole data folder, and start it again. To restore, stop it, put
a copy in place of the folder, and **start it with `RESTORED=1`**, along with its usual settings:

    cp -a data backup                     # to back up
    mv data lost && cp -a backup data     # to restore
    RESTORED=1 tmp/main

From then on, an upload of edits whose download had changes that the restore lost gets 400
`unknown_revision`, and saves nothing. Its technician has to download the plan and make the edits
again. Downloads from before the copy, or after the restore, work as usual. Revisions go on from the
time in microseconds, so they have 16 digits, but stay below 2^53. Once the server is listening, later
starts don't need the setting. Setting it needlessly refuses no upload and makes no offer stale.

- **Every restore needs the setting,** even of the same copy, since a copy can't be told from the
  original. If you forget it, restart with it at once. If the plan has changed meanwhile, lost
  revisions have been given out again, and uploads from those can overwrite edits unseen. Every device
  then has to discard its download.
- **The clock has to be right** at each start with the setting. If it's behind an earlier such start,
  the revision skips at random instead. A wrong clock makes a repeated revision possible, though unlikely.
- **Everything since the copy is lost,** including measurements, pins, dismissals and changes to
  accounts. Removed people, old passwords and old tokens work again, so repeat those changes.
- A copy that's taken while the server runs may be damaged.

## What's proved, and what's only tested

`stet prove --thorough` checks the proofs, and `stet test --thorough --scripts` runs the tests.

The proofs take the store and sign-in libraries on trust, and assume that whatever an earlier release
saved kept these rules too. They don't rule out a request failing on an internal check or a time limit.
Those about repairs cover offers, and wouldn't cover new code that made the same moves as plain edits.

### SPEC.md's promises

These are proved for every route and background task, including any that's added later.
1. **A repair never changes a pinned access point,** as an open offer or when it's accepted.
2. **A repair always lowers the score,** by exactly its `lowers_score_by`.
3. **An older measurement never replaces a newer one.** A measurement is only removed along with one of
   its access points.
4. **A repair is refused if any neighbor that it relied on has changed.** It relies on all that it moves
   and all their neighbors. A change to any of those, to a measurement of what it moves, or to the
   channel table makes it stale for good.

A new offer's pins, gain, neighbors, channels and scope are checked each time one is made, and one that
fails isn't saved. What's proved is that this check is exact, and that what it found stays true until
the offer is stale.

### Also proved for every route and task

- **The plan.** The channel table allows every access point's settings. The revision never falls, and
  any change to the table, an access point or a measurement raises it.
- **Edits.** Each setting records the revision that last changed it. It's never overwritten by an edit
  whose `base_revision` is earlier than that, or is a number that a restore skipped. A skipped number
  never becomes a revision.
- **Offers.** Nothing in an offer changes but its `status` and `updated_at`. A decision is final, and
  only a stale offer is deleted. Only a lead's request can offer a dismissed small repair again, while
  nothing that it relied on has changed. A building's offer keeps to its `scope` and `max_changes`.
- **Accepting.** Only a lead accepts an offer. That makes the listed changes, and touches no other
  setting, pin or measurement. A clash that still interferes afterward is still a clash.

Most of these rules are also checked on every change, in src/state.stet, in case the stored data is bad.
Two more are only checked there: that the background search is never ahead of the plan, and that stale
offers don't pile up.

### Proved of single functions

That the rest of the service uses these functions properly is only tested.

- **Merging edits.** An edit of just the channel, or just the width, is a `conflict` if the other
  changed between its download and its upload. Otherwise, an edit of a known access point is only
  refused if a setting that it would change is newer than its download, or the table forbids it. A
  refused edit changes nothing.
  *Only tested:* Two edits in the same upload don't conflict with each other.
- **Merging measurements.** A newer one replaces the one that's kept, if it's at most five minutes
  ahead of the clock.
  *Only tested:* One that's further ahead is refused, a pair's first is recorded while there's room,
  and the right one wins a tie.
- **Scoring.** The score follows the formula above. Each pair that interferes is listed once, with its
  score.
  *Only tested:* The pairs are in order, and are filtered as asked.
- **Finding clashes.** A pair is marked as a clash just if its settings are from two uploads, each
  saved after the other's download, or if a repair kept the clash and neither end has been edited or
  moved since. A repair only keeps pairs that were clashes or kept already, and that still interfere.
  *Only tested:* The revisions capture who had seen what. A kept clash outlasts pins, measurements and
  channel tables, and ends when it should.
- **Small repairs.** One that the lead asks for passes the check above in the plan that was searched.
  It has one to three changes, and leaving any one out gives a higher score. Trimming a chain never
  lowers its gain, nor stops it from easing its clash.
  *Only tested:* The search finds repairs. A clash gets an offer that eases it if such a chain is
  found, that offer has no needless change, and the right offers hold it back.
- **Buildings' repairs.** One that's found passes the check above in the plan that was searched, and
  has the scope and the limit that were asked for.
  *Only tested:* The search ends, and keeps its promises about order, needless changes, leftovers,
  gain, `score_before` and `complete`.
- **Shortening.** The result is open, has just the first offer's other changes, in order, with its
  `scope` and `score_before`, and is never `complete`. The plan and the earlier offers stay as they
  were. It's refused, and adds no offer, exactly when the first isn't open, nothing is named, something
  that it doesn't move is named, or the rest wouldn't lower the score. It's worked out with the first
  one's revision, and to rely on just what it moves and their neighbors.
  *Only tested:* That revision and that list are the ones saved. Shortening notices when the first
  offer has gone stale.
- **`worse_for`.** It has just the named access points whose own interference would rise, each with its
  exact rise.
  *Only tested:* Each comes once, in order.
- **Open offers.** An open offer's changes can all be applied.
  *Only tested:* An offer goes stale no sooner than it should.

### Only tested

- A start with `RESTORED=1` skips every revision that the restore lost, and stays below 2^53.
- The routes save what was sent, such as a pin, and show what's stored, such as an offer's `status` and
  an upload's `clashes_with`. Each refusal has the right status and code.
- Asking or shortening again gets the same offer when it should.
- Each route admits just those who may call it, and a lead sees and removes just the earlier leads.
- The service copes with simultaneous requests, crashes and disk faults, and with the largest plan and
  buildings. The scripts in test/ try those sizes, and those in slow/ are run by hand.
