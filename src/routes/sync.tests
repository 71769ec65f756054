import tasks
import server/scenarios
import ../scenes { hire, refusal, retune, revision_seen, set_up, with_server }

with scenarios

test "an upload says what became of each edit, and who got there first" {
  with_server(() => {
    lead = set_up([("a", 1)])
    (ann, bo) = (hire(lead, "ann"), hire(lead, "bo"))
    base = revision_seen(ann)
    expect retune(ann, base, "a", 6).text_at("results.0.outcome") == "applied"

    late = retune(bo, base, "a", 11)
    expect late.text_at("results.0.outcome") == "conflict"
    expect late.int_at("results.0.current.channel") == 6
    expect late.text_at("results.0.current.channel_edit.author") == "ann"
  })
}

test "an upload can't claim to have seen a revision that doesn't exist yet" {
  with_server(() => {
    lead = set_up([("a", 1)])
    expect refusal(retune(lead, revision_seen(lead) + 1, "a", 6)) == (400, "unknown_revision")
  })
}

test "of several edits to one channel at the same time, exactly one is applied" {
  with_server(() => {
    lead = set_up([("a", 1)])
    (base, wanted) = (revision_seen(lead), [3, 6, 11])
    outcomes = simulate(only: [], () => {
      tasks.map_index(3, i => retune(lead, base, "a", wanted[i]).text_at("results.0.outcome"))
    })

    saved = lead.get("/plan").int_at("access_points.0.channel")
    expect wanted.has(saved)
    for i, outcome in outcomes {
      expect outcome == if wanted[i] == saved { "applied" } else { "conflict" }
    }
  })
}
