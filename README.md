# School wireless channel plan

An HTTP service that keeps a school district's one wireless channel plan. Technicians download it,
walk their buildings offline, and upload their edits and measurements. The service merges those,
spots edits that interfere with each other, and offers small repairs to the network lead, who can
also ask for one repair of a whole building, and leave rooms out of any offer.

## Running it

    stet build
    LEAD_NAME=lee LEAD_PASSWORD='a long password' tmp/main

Those two settings make the lead's account at the first start. The server listens on `HOST` and
`PORT` (127.0.0.1:8080), and keeps its data in the folder `DATA` (data/).

To hand over to a new lead, restart with a new `LEAD_NAME` and `LEAD_PASSWORD`. They outrank all
earlier leads, who keep every other right until they're removed. Nobody is added if the name is
someone's already, or has ever been a lead's.

## Backing up and restoring

To back up, stop the server, copy its whole data folder, and start it again. To restore, stop it, put
a copy in place of the folder, and **start it with `RESTORED=1`**, along with its usual settings:

    cp -a data backup                     # to back up
    mv data lost && cp -a backup data     # to restore
    RESTORED=1 tmp/main

From then on, an upload of edits whose download had changes that the restore lost gets 400
`unknown_revision`, and saves nothing. Its technician has to download the plan and make the edits
again. Downloads from before the copy, or after the restore, work as usual. Revisions go on from the
time in microseconds, so they have 16 digits, but stay below 2^53. Once the server is listening, later
starts don't need the setting. Setting it needlessly refuses no upload and makes no offer stale.

- **Every restore needs the setting,** even of the same copy, since a copy can't be told from the
  original. If you forget it, restart with it at once. If the plan has changed meanwhile, lost
  revisions have been given out again, and uploads from those can overwrite edits unseen. Every device
  then has to discard its download.
- **The clock has to be right** at each start with the setting. If it's behind an earlier such start,
  the revision skips at random instead. A wrong clock makes a repeated revision possible, though unlikely.
- **Everything since the copy is lost,** including measurements, pins, dismissals and changes to
  accounts. Removed people, old passwords and old tokens work again, so repeat those changes.
- A copy that's taken while the server runs may be damaged.

## A clash and its repair

This needs curl and Python, and starts from an empty plan.

```sh
pick() { python3 -c "import json, sys; print(json.load(sys.stdin)$1)"; }
TOKEN=$(curl -s 127.0.0.1:8080/login --json '{"name":"lee","password":"a long password"}' | pick '["token"]')
api() { curl -s -w '\n' -H "Authorization: Bearer $TOKEN" -X "$1" "127.0.0.1:8080$2" ${3:+--json "$3"}; }

api PUT /channels '{"channels":[
  {"band":"2.4","channel":1,"width":20,"low_mhz":2402,"max_power":20},
  {"band":"2.4","channel":6,"width":20,"low_mhz":2427,"max_power":20},
  {"band":"2.4","channel":11,"width":20,"low_mhz":2452,"max_power":20}]}'
api POST /access-points '{"id":"library","band":"2.4","channel":1,"width":20,"power":15,
  "location":{"building":"Lincoln","floor":1,"room":"104"}}'
api POST /access-points '{"id":"lab","band":"2.4","channel":11,"width":20,"power":15,
  "location":{"building":"Lincoln","floor":2,"room":"204"}}'
api POST /measurements '{"measurements":[{"listener":"lab","source":"library",
  "signal":-60,"source_power":15,"measured_at":"2027-01-04T09:30:00Z"}]}'
api GET /plan    # It's at revision 4.

# Two people each choose channel 6, on different floors. The second reply names the clash.
api POST /edits '{"base_revision":4,"edits":[{"access_point":"library","channel":6}]}'
api POST /edits '{"base_revision":4,"edits":[{"access_point":"lab","channel":6}]}'
api GET /interference    # The score is 700.

sleep 2
api POST "/repairs/$(api GET /repairs | pick '["repairs"][0]["id"]')/accept"
api GET /interference    # The score is 0.
```

## The API

Bodies are JSON. Widths are in MHz, and powers and signals in dBm. A refusal is
`{"error": CODE, "message": …}`. A write to the plan can be retried under an `Idempotency-Key` header.

| For everyone with an account | |
|-|-|
| `POST /login`, `POST /logout` | `{name, password}` gets a bearer `token` |
| `POST /password` | `{password, new_password}` gets a new `token` |
| `GET /plan` | The `revision`, `channels` and `access_points` |
| `POST /edits` | Merges edits of `channel`, `width` and `power` |
| `POST /measurements` | Merges measurements |
| `GET /access-points/:id/measurements` | Those that are kept, in both directions |
| `GET /interference` | The `score`, and the `pairs` that interfere, worst first. Takes `building`, `clashes_only`, `offset` and `limit` |

| For the lead | |
|-|-|
| `POST /technicians`, `GET /technicians`, `DELETE /technicians/:id` | Adds (`{name, password}`), lists and removes them. It also lists and removes the leads whom the caller outranks. Removing yourself or any other lead gets 403 `outranked` |
| `PUT /channels` | Replaces the channel table |
| `POST /access-points`, `DELETE /access-points/:id` | Adds or removes one. Removing it drops its pin and its measurements. Enter each radio of a dual-band unit by itself |
| `PUT /access-points/:id/pin` | `{"pinned": true}` keeps repairs off it |
| `GET /repairs`, `GET /repairs/:id` | The offers. Takes `status` (`open`, which is the default, `accepted`, `dismissed` or `stale`), `limit`, and a page's `next` as `from`. `searching` is true while more may come |
| `POST /repairs` | `{access_point}` seeks a repair from there, clash or not. 409 `no_repair` if it finds none |
| `POST /repairs` | Or `{building}` seeks one for a building, with an optional `floor`, `band` and `max_changes` (1 to 500, and 500 by default). 404 if nothing matches, 409 `too_large` if over 500 unpinned access points do, and 409 `no_repair` if it finds none |
| `POST /repairs/:id/without` | `{"access_points": ["d"]}` gets a shorter offer, with `worse_for`. 404 if the offer is unknown, and 409 `already_decided` or `stale_repair` if it isn't open. 400 for naming none, all that it moves, or one that it doesn't. 409 `no_repair` if the other changes wouldn't lower the score |
| `POST /repairs/:id/accept`, `POST /repairs/:id/dismiss` | Accepting gets 409 `stale_repair` if it's too late |

## How it decides

**Edits.** Send only the settings that you changed, with the downloaded plan's revision as
`base_revision`, and then download the plan again. Channel and width merge as one setting, and power
as another. Edits apply in order, each whole or not at all. An edit's outcome is `applied`,
`unchanged`, `conflict` (that setting has changed since your download), `not_in_table` or
`unknown_access_point`. An edit that names just one of channel and width is also a `conflict` if
another upload or a repair has changed the other since your download, even if it was changed back.

**Measurements.** The latest by `measured_at` is kept for each listener and source. An outcome is
`recorded`, `superseded`, `in_future`, `unknown_access_point`, `same_access_point` or `too_many`.
An id that's removed and added again accepts measurements from before its removal, so you can reload
a survey after correcting a mistyped room. Removing it drops its pin, so pin it again. A unit that has
really moved needs a new id.

**The score** adds this up over all measurements, where a channel covers `width` MHz from `low_mhz`:

    MHz that the two channels share × max(0, signal + source's planned power − source_power + 95)

**A clash** is a pair that adds to the score, where each has a setting whose author hadn't seen the
other's. A measurement can reveal one long after the edits. An accepted repair counts as an edit by
someone who had seen the plan at the revision that it was calculated at.

A clash that still interferes after a repair is accepted stays a clash, whether it got better or
worse. It's kept until an edit of either end is `applied`, a repair that moves either end leaves the
two not interfering, or either is removed. Pins, measurements and a new channel table don't end it,
though it's only listed while the pair interferes.

**A small repair** moves an access point to another channel, then perhaps a neighbor that it disturbs, up
to three in all. Bands, widths and powers stay as they are. That chain is then trimmed until leaving
out any one change would give a higher score, so it needn't move the access point that it began at.
About a second after the plan changes, the service searches from both ends of each clash. A clash's
own offer also keeps a change without which it wouldn't ease that clash. The search extends only the
16 best chains of each length, by 4 neighbors each, so it can miss a repair. A repair relies on the
access points that it moves, all their measured neighbors, their measurements and the channel table.
Once any of those changes it's stale for good, and if the clash remains, another is sought.

**A building's repair** changes the channels of up to `max_changes` unpinned access points in its
*scope*: those that match the building exactly, and the floor and band if given. It's judged by the
whole plan's score, and goes stale and is accepted as a small one is. It's made of single moves and
small repairs, taking first those that gain most for each change. That may not be the best possible,
but it gains at least as much as any one of them that fits, and leaving out any change would give a
higher score. A *leftover* is a single move or a small repair, all within the scope, that would still
lower the score afterward. There's only one if it wouldn't fit `max_changes`. The offer lists its
changes by id, and has three fields that are null in a small one:

| Field | As of `calculated_at_revision` |
|-|-|
| `scope` | The `building`, `floor`, `band` and `max_changes` that were used |
| `score_before` | The score of the pairs that have at least one end in the scope |
| `complete` | Whether there's no leftover |

In the largest plan, 500 access points, each in 60 measurements, on nine channels, take between one
and two seconds, or up to five if they have thousands of unpinned neighbors outside the scope. With
200 measurements each and 255 channels, it's over a minute. A request is given up after ten minutes.
Uploads go on during a search, and wait only while its offer is saved or accepted. For the largest
offer, those take a quarter of a second and two seconds.

**A shorter offer** has another offer's changes, in the same order, apart from those that the lead
left out. Nothing is searched for, and the first offer and the plan stay as they are. Its
`lowers_score_by` and `relied_on` are those of the changes that remain, and its
`calculated_at_revision`, `scope` and `score_before` are the first offer's. A building's is never
`complete`, and the search's promises about gain, idle changes and leftovers don't cover it. If an
open offer already has the same changes, `scope`, `score_before` and `complete`, that one is given
back as it is. A shorter offer is treated like any other of its kind, and can be shortened again.
Like any repair it has to lower the score, so leaving out half of a swap may be refused. Uploads
wait while it's made, for up to about a second.

A room that's left out can still get worse, if a neighbor moves onto its channel. So this one reply
also has `worse_for`, as in `[{"access_point": "r", "rises_by": 900}]`. That lists, once each and by
id, the access points named in the request whose own interference, the sum of their pairs' scores,
would rise if the shorter offer were accepted now.

## What's proved, and what isn't

All the proofs have these limits:
- They take the store and sign-in libraries on trust, and assume that whatever an earlier release saved
  kept these rules too.
- They don't rule out a request failing on an internal check or a time limit.
- The rules on repairs, such as sparing pins, apply to offers. New code that made the same moves as
  plain edits wouldn't be held to them.

**Proved for every route and background task,** including any that's added later:
- An open offer is *right* for the plan. That's checked each time an offer is made, and one that fails
  isn't saved. What's proved is that the check is exact, and that the offer stays right until it's
  stale. A right offer:
  - moves nothing that's pinned, and goes from the channels in use to ones that the table allows
  - relies on all that it moves, and on every measured neighbor of those
  - would lower the whole score by exactly its `lowers_score_by`, which is above zero
  - keeps to its `scope` and `max_changes`, if it's a building's.
- A repair goes stale on any change to an access point that it relied on, a measurement of what it
  moves, or the channel table. It then stays stale, and can't be accepted.
- Nothing in an offer changes but its `status` and `updated_at`. Only a stale one is deleted, and a
  decision is final.
- Unless a lead asks, no new offer has the changes of a dismissed small one, in any order, while
  nothing that it relied on has changed.
- Only a lead accepts a repair. That makes the listed changes, touches no other setting, pin or
  measurement, and lowers the score by what it said.
- A pair that's a clash just before a repair is accepted, and interferes just after, is still a clash.
- A measurement is never replaced by an older one. It's removed when one of its access points is,
  and only then.
- The plan's revision never falls, and every change raises it. Each channel, width and power records
  the revision that last changed it.
- A setting is never overwritten by an edit whose `base_revision` is from before it was saved, or is a
  number that the plan skipped. A number that's been skipped never becomes a revision.
- The channel table allows every access point's settings.

**Proved of single functions.** That the rest of the service uses them properly is only tested.
- The score follows the formula above, over all the plan's measurements.
- Each pair that interferes is listed once, with its score. It's marked as a clash in just two cases.
  One is that the two have settings from different uploads, each saved after the other's download. The
  other is that a repair kept the clash, and neither end has been edited or moved since.
- A repair only keeps pairs that were already clashes, or kept ones, and that still interfere after it.
- Any repair that a search finds is right for the plan that was searched. A small one has one to three
  changes, and a building's keeps to the scope and the limit that were asked for.
- Leaving out any one change of a small repair that the lead asks for gives a higher score. That a
  clash's own offer has no needless change is only tested.
- Trimming a chain never lowers its gain, nor stops it from easing the clash that it's for.
- An open offer's changes can all be applied.
- A shorter offer is open, and has just the first one's other changes, in order, with its `scope` and
  `score_before`. It's never `complete`. It's worked out with the first one's revision, and to rely on
  just what it still moves and their measured neighbors. That those two are saved is only tested.
- `worse_for` has just the named access points whose own interference would rise, each with its exact
  rise. That each comes once, in order, is only tested.
- Shortening leaves the plan and every earlier offer as they were, and a refusal adds no offer.
- Shortening is refused exactly when the offer isn't open, nothing is named, something that it doesn't
  move is named, or the changes that remain, if any, wouldn't lower the score. That it notices when
  the first offer has gone stale is only tested.
- An edit of just the channel, or just the width, is a `conflict` if the other changed after its
  download and before its upload.
- Otherwise, an edit of an access point that exists is only refused if a setting that it would change
  has changed since its download, or the channel table forbids it. One that's refused changes nothing.
- A newer measurement replaces the one that's kept, if it's at most five minutes ahead of the server's
  clock. That one dated later is refused is only tested.

**Checked on every change,** which isn't saved if it fails: the rules in src/state.stet. They repeat
most of the first list, as a guard against bad stored data. Two are only checked there: that the
background search's revision is never ahead of the plan's, and that stale offers don't pile up.

**Only tested:**
- That the recorded revisions capture who had seen what, and that an offer goes stale no sooner than it
  should. src/history.tests draws histories of downloads, uploads, measurements, shorter offers and
  accepted repairs, and compares them with a plain version that has no revisions.
- That a start with `RESTORED=1` skips every revision that the restore lost, and stays below 2^53.
  src/restore.tests draws histories of backups, restores and clocks that are set back.
- That two edits of one access point in the same upload don't conflict with each other.
- That a kept clash outlasts pins, measurements and channel tables, and ends when it should.
- That a pair's first measurement is recorded while there's room for it, and which of two taken at the
  same time is kept.
- That the routes save what was sent, such as a pin, and show what's stored. That includes an offer's
  `status`, the order and filtering of the pairs, and an upload's `clashes_with`.
- That the search finds repairs, and that the background task offers one that eases each clash for
  which it finds such a chain.
- That a building's search ends, lists its changes in order, has none that's idle, leaves only the
  leftovers that it may, gains as much as promised, and is right about `score_before` and `complete`.
  src/sweep.tests tries every single move and small repair on drawn plans.
- When asking or shortening again gets the same offer, which status and code a refusal has, and which
  offers hold back a clash's own.
- Which leads a lead sees and may remove. src/routes/accounts.tests draws successions of them.
- Who may call the other routes, simultaneous requests, crashes and disk faults, the largest plan
  (test/run.py) and the largest buildings (test/buildings.py, and by hand the scripts in slow/).

NOTES.md has the limits and the smaller rules.
