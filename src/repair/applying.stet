// Making an accepted repair's changes to the plan.
part of repair

pub fn Repair.apply(self, edit district: Plan, author: Str) {
  claim if not @nothing_changed_in(old district) { fails and identical(district, old district) }

  // A saved offer that isn't stale can always be applied, and does just what it said.
  claim if @nothing_changed_in(old district)
      and @is_valid_in(old district)
      and plan_rules.is_valid(old district) {
    succeeds
      and @leads_from(old district, district)
      and formula.score(district) == formula.score(old district) - @gain
      and clashes.none_are_hidden(old district, district)
  }

  if not @is_current(district) { fail stale_error() }

  // The moves replace the stamps that show these clashes.
  left = @steps.map(step => clashes.left_after(district, @steps, step.access_point))

  changes = @steps.map(step => Edit { access_point: step.access_point, channel: step.to_channel })
  spec is_sure = @is_valid_in(district) and plan_rules.is_valid(district)
  prove if is_sure { changes.all_distinct(it => it.access_point) }
  outcomes = district.merge_edits(changes, @revision, author)

  // This shows that no saved offer reaches the panic.
  prove if is_sure {
    every outcome in outcomes { outcome is :applied }
  }

  if outcomes.any(outcome => outcome is not :applied) {
    panic("a current repair's steps all apply")
  }

  for done, step in @steps {
    invariant if is_sure {
      every at in 0..done {
        district.kept_clashes.row(@steps[at].access_point) is some(kept)
          and kept.revision == district.revision
          and identical(kept.others, left[at])
      }
    }

    invariant every id: Text {
      identical(district.kept_clashes.row(id), (old district).kept_clashes.row(id))
        or (district.kept_clashes.row(id)?.revision == district.revision
          and any moved in @steps { moved.access_point == id })
    }

    district.keep_clashes(step.access_point, left[done])
  }

  proof {
    if is_sure {
      gains_as_foreseen(self, old district, district)
      clashes.stay_listed(self, old district, district)
    }
  }
}

// Whether `after` is `before` with each step's channel, and all other settings as they were.
pub spec fn Repair.leads_from(self, before: Plan, after: Plan) -> Bool {
  after.channels == before.channels
    and identical(after.readings, before.readings)
    and every step in @steps {
      before.points.row(step.access_point) is some(was)
        and after.points.row(step.access_point) is some(now)
        and now.radio == Radio { ..was.radio, channel: step.to_channel }
        and (now.location, now.is_pinned, now.power_stamp)
          == (was.location, was.is_pinned, was.power_stamp)
    }
    and every id: Text {
      identical(after.points.row(id), before.points.row(id))
        or any step in @steps { step.access_point == id }
    }
}
