// Backups and restores of the real server's data folder.
import server/scenarios { TestClient, main_host, move_clock, power_loss, send_sigterm, start, wait }
import ./samples { noon }
import ./scenes {
  decide, hire, measure, outcomes_of, pin, retune, revision_seen, score, seek_repair, set_power,
  set_up, settled_offers, turn_down, with_server,
}

with scenarios

type Backup = Map<Text, List<u8>>

fn back_up() -> Backup {
  send_sigterm()
  files = main_host().edit_disk(disk => copy disk.files)
  start(["RESTORED=0"])
  files
}

// The server's own work takes no time in a scene, so a restart has to.
fn start_as_restored() {
  wait(1s)
  start(["RESTORED=1"])
}

fn restore(backup: Backup) {
  send_sigterm()
  main_host().edit_disk(disk => disk.files = backup)
  start_as_restored()
}

const refused = "400 unknown_revision"

test "a download whose changes were lost is refused, through later changes, restarts and restores" {
  with_server(() => {
    lead = set_up([("a", 1), ("b", 1)])
    (ann, bob, cy) = (hire(lead, "ann"), hire(lead, "bob"), hire(lead, "cy"))
    before_copy = revision_seen(cy)
    backup = back_up()
    turn_down(ann, "b")
    lost = revision_seen(bob)

    restore(backup)
    _ = retune(ann, revision_seen(ann), "a", 6)
    expect outcomes_of(retune(bob, lost, "a", 11)) == refused
    expect lead.get("/plan").int_at("access_points.0.channel") == 6
    expect outcomes_of(retune(cy, before_copy, "a", 11)) == "conflict"
    expect outcomes_of(set_power(cy, before_copy, "b", 12)) == "applied"

    start(["RESTORED=0"])
    expect outcomes_of(retune(bob, lost, "a", 11)) == refused
    expect outcomes_of(retune(bob, revision_seen(bob), "a", 11)) == "applied"

    lost_later = revision_seen(cy)
    restore(backup)
    for power in 1..=10 {
      expect outcomes_of(set_power(ann, revision_seen(ann), "a", power)) == "applied"
    }

    for base in [lost_later, lost] { expect outcomes_of(retune(bob, base, "b", 6)) == refused }
  })
}

test "a needless RESTORED=1 refuses no upload and makes no offer stale" {
  with_server(() => {
    lead = set_up([("a", 1), ("b", 1)])
    _ = measure(lead, "a", "b", -50)
    (base, offer) = (revision_seen(lead), seek_repair(lead, "a"))
    expect offer.int_at("lowers_score_by") == 900

    start_as_restored()
    expect settled_offers(lead).size == 1
    expect lead.get("/repairs").json_at("repairs") == "[{offer.body}]"
    decide(lead, offer, :accept)
    expect score(lead) == 0
    expect outcomes_of(set_power(lead, base, "b", 12)) == "applied"
  })
}

// Returns the first access point's channel, who chose that, and whether it's pinned.
fn first_point(lead: TestClient) -> (Int, Text, Bool) {
  saved = lead.get("/plan")
  author = saved.text_at("access_points.0.channel_edit.author")
  is_pinned = saved.json_at("access_points.0.pinned") == "true"
  (saved.int_at("access_points.0.channel"), author, is_pinned)
}

test "a restore undoes a pin, an edit and a technician's removal, and she stays a technician" {
  with_server(() => {
    lead = set_up([("a", 1)])
    ann = hire(lead, "ann")
    listed = lead.get("/technicians")
    expect listed.int_at("technicians.size") == 1 and listed.text_at("technicians.0.name") == "ann"
    backup = back_up()

    pin(lead, "a")
    expect outcomes_of(retune(ann, revision_seen(ann), "a", 6)) == "applied"
    expect lead.delete("/technicians/{listed.text_at("technicians.0.id")}").status() == 204
    expect ann.get("/plan").status() == 401 and first_point(lead) == (6, "ann", true)

    restore(backup)
    expect ann.get("/plan").status() == 200 and first_point(lead) == (1, "lead", false)

    start(["RESTORED=0", "LEAD_NAME=ann"])
    expect ann.get("/repairs").status() == 403 and lead.get("/technicians").body == listed.body
  })
}

test "revisions go on from the time, unless the clock is behind them or absurdly far ahead" {
  expect unused_revision(4, noon, 7) == 1_798_804_800_000_000
  expect unused_revision(noon.micros(), noon - 1us, 7) == noon.micros() + leap + 7
  expect unused_revision(4, each(Moment.epoch(), noon + 24h * 365 * 300), 7) == 4 + leap + 7
}

type Slot = Int where 0 <= it < 2

type Upheaval = back_up(Slot) | restore(Slot) | needless_setting | power_cut | set_clock_back

// `edits` numbers the edits that had gone into the plan. All of them set a's power.
data Download { revision: Int, edits: Set<Int> }

fn Download.outcome_after(self, edits: Set<Int>) -> Str {
  if not edits.has_all(@edits) { return refused }
  if @edits == edits { "applied" } else { "conflict" }
}

test "whatever is restored, an upload is judged by just the edits that its download had" (
  rounds: [(Upheaval, Bool); 8],
) {
  set_time_limit(5m)
  with_server(() => {
    lead = set_up([("a", 1)])
    var edits = Set<Int>(), downloads = List<Download>()
    var backups = List.filled(2, (back_up(), edits))
    for number, (upheaval, uploads) in rounds {
      match upheaval {
        :back_up(slot) => backups[slot] = (back_up(), edits)
        :restore(slot) => {
          restore(backups[slot].0)
          edits = backups[slot].1
        }
        :needless_setting => start_as_restored()
        :power_cut => {
          power_loss()
          start(["RESTORED=0"])
        }
        :set_clock_back => move_clock(-1h)
      }

      downloads.push(Download { revision: revision_seen(lead), edits })
      if not uploads { continue }

      // Every download so far tries the edit, until one that's up to date makes it.
      for download in downloads {
        outcome = outcomes_of(set_power(lead, download.revision, "a", number))
        expect outcome == download.outcome_after(edits)
        if outcome == "applied" { break }
      }

      edits.add(number)
      expect revision_seen(lead) < 1 << 53
    }
  })
}
