// Starting from a backup. Devices may hold downloads of revisions that the copy knows nothing of,
// so the plan has to go on from numbers that can't have been given out.
import server/rules
import ./state { database }

// The year 2112, in microseconds. That leaves room below 2^53, past which a device may round a
// revision.
const latest_time = 1 << 52

// Without a clock to go by, the revision skips at least this far, which should be past all that a
// restore has lost. It skips up to as far again at random, so that two restores of one copy land
// apart. Even so, half a million such skips fit between `latest_time` and 2^53.
const leap = 1 << 32

pub fn skip_lost_revisions() {
  luck = Random.below(leap)
  database.change(rules.no_caller(), (state, tx) => {
    tx.allow_when_full()
    state.plan.skip_to(unused_revision(state.plan.upcoming_revision(), tx.now, luck))
  })
}

// The clock is all that a restore doesn't put back. A revision takes over a microsecond to make, so
// none has caught up with it. If it's plainly wrong, only chance can keep two restores apart.
fn unused_revision(upcoming: Int, now: Moment, luck: Int) -> Int {
  if upcoming <= now.micros() <= latest_time { now.micros() } else { upcoming + leap + luck }
}
