import server/scenarios { anonymous }
import ../samples { sample_channels }
import ../scenes { log_in, put_channels, refusal, with_server }

with scenarios

test "the lead supplies a channel table, which has no channel twice" {
  with_server(() => {
    lead = log_in("lead")
    expect put_channels(anonymous(), sample_channels).status() == 401
    expect put_channels(lead, sample_channels).status() == 204
    twice = sample_channels + [sample_channels[0]]
    expect refusal(put_channels(lead, twice)) == (400, "duplicate_channel")
  })
}
