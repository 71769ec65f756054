import server/scenarios
import ../scenes { measure, set_up, with_server }

with scenarios

test "the report scores both directions" {
  with_server(() => {
    lead = set_up([("a", 1), ("b", 1)])
    expect lead.get("/interference").int_at("score") == 0
    _ = measure(lead, "a", "b", -60)
    _ = measure(lead, "b", "a", -70)
    expect lead.get("/interference").int_at("score") == (35 + 25) * 20
  })
}
