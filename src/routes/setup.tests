import server/scenarios { anonymous }
import ../samples { noon, sample_channels, two_channels_a_band }
import ../scenes {
  log_in, measure, pin, post_point, proposal, put_channels, refusal, score, seek_repair, set_up,
  with_server,
}

with scenarios

test "the lead supplies a channel table, which has no channel twice" {
  with_server(() => {
    lead = log_in("lead")
    expect put_channels(anonymous(), sample_channels).status() == 401
    expect put_channels(lead, sample_channels).status() == 204
    twice = sample_channels + [sample_channels[0]]
    expect refusal(put_channels(lead, twice)) == (400, "duplicate_channel")
  })
}

test "a new access point needs an id of its own, and settings that the table allows" {
  with_server(() => {
    lead = set_up([("a", 1)])
    expect refusal(post_point(lead, "a", 6)) == (409, "taken")
    expect post_point(lead, "a/b", 6).status() == 400
    expect refusal(post_point(lead, "b", 36)) == (400, "not_in_table")
    expect refusal(post_point(lead, "b", 11, power: 18)) == (400, "not_in_table")
    expect post_point(lead, "b", 11, power: 17).status() == 201
    expect lead.get("/plan").int_at("access_points.1.channel") == 11
  })
}

test "a channel can't leave the table until its access points have" {
  with_server(() => {
    lead = set_up([("a", 1)])
    others = sample_channels.filter(row => row.number != 1)
    expect refusal(put_channels(lead, others)) == (409, "channel_in_use")
    expect lead.delete("/access-points/a").status() == 204
    expect lead.delete("/access-points/a").status() == 404
    expect put_channels(lead, others).status() == 204
    expect lead.get("/plan").int_at("channels.size") == others.size
  })
}

test "the lead pins and unpins an access point" {
  with_server(() => {
    lead = set_up([("a", 1)])
    for is_pinned in [true, false] {
      pin(lead, "a", is_pinned)
      expect lead.get("/plan").json_at("access_points.0.pinned") == "{is_pinned}"
    }
  })
}

test "an id that's removed and added again has no pin, and accepts an older measurement" {
  with_server(() => {
    lead = set_up([("a", 1), ("b", 1)], two_channels_a_band)
    pin(lead, "a")
    expect measure(lead, "a", "b", -50, noon - 2h).text_at("outcomes.0") == "recorded"
    expect measure(lead, "a", "b", -60, noon - 3h).text_at("outcomes.0") == "superseded"
    expect score(lead) == 900

    expect lead.delete("/access-points/a").status() == 204
    expect post_point(lead, "a", 1).json_at("pinned") == "false" and score(lead) == 0
    expect measure(lead, "a", "b", -60, noon - 3h).text_at("outcomes.0") == "recorded"
    expect proposal(seek_repair(lead, "a")) == ("a>6", 700)
  })
}
