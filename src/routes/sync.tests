import tasks
import server/scenarios { TestClient }
import ../samples { few_channels, noon, two_channels_a_band }
import ../scenes {
  hire, measure, outcomes_of, post_edits, post_point, put_channels, refusal, retune, revision_seen,
  set_up, settled_offers, with_server,
}

with scenarios

test "an upload says what became of each edit, and who got there first" {
  with_server(() => {
    lead = set_up([("a", 1)])
    (ann, bo) = (hire(lead, "ann"), hire(lead, "bo"))
    base = revision_seen(ann)
    expect outcomes_of(retune(ann, base, "a", 6)) == "applied"

    late = retune(bo, base, "a", 11)
    expect outcomes_of(late) == "conflict"
    expect late.int_at("results.0.current.channel") == 6
    expect late.text_at("results.0.current.channel_edit.author") == "ann"
  })
}

// x is on channel 36 at 20 MHz.
fn set_up_x() -> TestClient {
  lead = set_up([], few_channels)
  expect post_point(lead, "x", 36, band: "5").status() == 201
  lead
}

test "just a channel, or just a width, conflicts once someone else has changed the other" {
  with_server(() => {
    lead = set_up_x()
    base = revision_seen(lead)
    for (change, outcome, power) in [
      (Edit { access_point: "x", channel: 44, width: 40 }, "applied", 15),
      (Edit { access_point: "x", width: 40 }, "conflict", 15),
      (Edit { access_point: "x", channel: 44 }, "conflict", 15),
      (Edit { access_point: "x", width: 40, power: 9 }, "conflict", 15),
      (Edit { access_point: "x", channel: 44, width: 40 }, "unchanged", 15),
      (Edit { access_point: "x", power: 9 }, "applied", 9),
    ] {
      expect outcomes_of(post_edits(lead, base, [change])) == outcome
      expect lead.get("/plan").int_at("access_points.0.power") == power
    }
  })
}

test "just a channel, or just a width, doesn't conflict with a repeat or with its own upload" {
  with_server(() => {
    lead = set_up_x()
    base = revision_seen(lead)
    for outcome in ["applied", "unchanged"] {
      expect outcomes_of(retune(lead, base, "x", 44)) == outcome
    }

    halves: List<Edit> = [
      Edit { access_point: "x", channel: 36 },
      Edit { access_point: "x", width: 40 },
    ]
    expect outcomes_of(post_edits(lead, revision_seen(lead), halves)) == "applied applied"
  })
}

test "an upload of both halves, in an edit each, can only be repeated under its idempotency key" {
  with_server(() => {
    lead = set_up_x()
    expect revision_seen(lead) == 2
    halves: List<Edit> = [
      Edit { access_point: "x", channel: 44 },
      Edit { access_point: "x", width: 40 },
    ]

    with_key = lead.with_header("Idempotency-Key", "one-upload")
    first = post_edits(with_key, 2, halves)
    expect outcomes_of(first) == "applied applied"
    expect post_edits(with_key, 2, halves).body == first.body
    expect outcomes_of(post_edits(lead, 2, halves)) == "conflict conflict"
    expect revision_seen(lead) == 3
  })
}

test "an upload can't claim to have seen a revision that doesn't exist yet" {
  with_server(() => {
    lead = set_up([("a", 1)])
    expect refusal(retune(lead, revision_seen(lead) + 1, "a", 6)) == (400, "unknown_revision")
  })
}

test "of several edits to one channel at the same time, exactly one is applied" {
  with_server(() => {
    lead = set_up([("a", 1)])
    (base, wanted) = (revision_seen(lead), [3, 6, 11])
    outcomes = simulate(only: [], () => {
      tasks.map_index(3, i => outcomes_of(retune(lead, base, "a", wanted[i])))
    })

    saved = lead.get("/plan").int_at("access_points.0.channel")
    expect wanted.has(saved)
    for i, outcome in outcomes {
      expect outcome == if wanted[i] == saved { "applied" } else { "conflict" }
    }
  })
}

test "an upload says what became of each measurement" {
  with_server(() => {
    ann = hire(set_up([("a", 1), ("b", 1)]), "ann")
    expect measure(ann, "a", "b", -60).text_at("outcomes.0") == "recorded"
    expect measure(ann, "a", "b", -50, noon - 1ms).text_at("outcomes.0") == "superseded"
    expect measure(ann, "a", "b", -70, noon + 1ms).text_at("outcomes.0") == "recorded"
    expect measure(ann, "a", "b", -60, noon + 9_000h).text_at("outcomes.0") == "in_future"
    expect measure(ann, "a", "a", -60).text_at("outcomes.0") == "same_access_point"
    expect measure(ann, "a", "z", -60).text_at("outcomes.0") == "unknown_access_point"
    expect measure(ann, "z", "a", -60).text_at("outcomes.0") == "unknown_access_point"
    expect measure(ann, "a", "b", 60).status() == 400
  })
}

test "an upload names the access points that its edits clash with" {
  with_server(() => {
    lead = set_up([("a", 1), ("b", 11)])
    _ = measure(lead, "a", "b", -60)
    base = revision_seen(lead)
    expect retune(hire(lead, "ann"), base, "a", 6).json_at("results.0.clashes_with") == "[]"
    expect retune(hire(lead, "bo"), base, "b", 6).json_at("results.0.clashes_with") == `["a"]`
  })
}

test "if the table refuses half of a swap, the other half is applied, and isn't a clash" {
  with_server(() => {
    lead = set_up([("b", 6)], two_channels_a_band)
    _ = post_point(lead, "a", 1, power: 10)
    _ = measure(lead, "a", "b", -50)
    base = revision_seen(lead)
    var rows = few_channels.filter(row => row.number is 1 | 6)
    rows[0].max_power = 10
    expect put_channels(lead, rows).status() == 204

    halves: List<Edit> = [
      Edit { access_point: "a", channel: 6 },
      Edit { access_point: "b", channel: 1 },
    ]
    expect outcomes_of(post_edits(lead, base, halves)) == "applied not_in_table"
    report = lead.get("/interference")
    expect report.int_at("pairs.0.score") == 900 and report.json_at("pairs.0.clash") == "false"
    expect settled_offers(lead).is_empty()
  })
}

test "of several measurements that are uploaded at the same time, the newest is kept" {
  with_server(() => {
    lead = set_up([("a", 1), ("b", 1)])
    _ = simulate(
      only: [],
      () => tasks.map_index(3, i => measure(lead, "a", "b", -60 - i, noon + 1s * i)),
    )
    for id in ["a", "b"] {
      kept = lead.get("/access-points/{id}/measurements")
      expect kept.int_at("measurements.size") == 1 and kept.int_at("measurements.0.signal") == -62
      expect kept.text_at("measurements.0.listener") == "a"
    }

    expect lead.get("/access-points/z/measurements").status() == 404
  })
}

test "a download has each setting as it was uploaded, and who chose it" {
  with_server(() => {
    lead = set_up([("a", 1)])
    (ann, bo) = (hire(lead, "ann"), hire(lead, "bo"))
    _ = ann.post(
      "/edits",
      `{"base_revision":2,"edits":[{"access_point":"a","channel":3,"width":40}]}`,
    )
    _ = bo.post("/edits", `{"base_revision":2,"edits":[{"access_point":"a","power":9}]}`)
    expect ann.get("/plan").json_at("access_points.0")
      == `{"id":"a","location":{"building":"Lincoln","floor":1,"room":"a"},`
        + `"band":"2.4","channel":3,"width":40,"power":9,"pinned":false,`
        + `"channel_edit":{"revision":3,"base_revision":2,"author":"ann"},`
        + `"power_edit":{"revision":4,"base_revision":2,"author":"bo"}}`
  })
}

test "a batch's newest measurement is kept as it was sent, and scored at the planned power" {
  with_server(() => {
    lead = set_up([("a", 1), ("b", 1)])
    start = `{"listener":"a","source":"b",`
    newer = start + `"signal":-70,"source_power":5,"measured_at":"2027-01-02T00:00:00.000Z"}`
    older = start + `"signal":-40,"source_power":20,"measured_at":"2027-01-01T00:00:00.000Z"}`
    batch = each("{newer},{older}", "{older},{newer}")
    expect lead.post("/measurements", `{"measurements":[` + batch + "]}").status() == 200
    expect lead.get("/access-points/a/measurements").json_at("measurements") == "[{newer}]"
    expect scenes.score(lead) == 20 * (-70 + 15 - 5 + 95)
  })
}
