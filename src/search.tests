import ./edits { Edit }
import ./model { DrawnPlan, Name, plain_score }
import ./plan { Plan }
import ./samples { heard, noon, plan_with, radio_on, room }

fn moves_from(district: Plan, id: Str) -> Text? {
  graph = Network.of(district)
  chain = try best_chain(graph, try graph.find(id))
  chain.moves.map(move => "{graph.nodes[move.node].id}>{move.to.number}").join(" ")
}

// Gives `id` a loud, pinned neighbor on `channel`.
fn block(edit district: Plan, id: Str, channel: Int) {
  blocker = "{id}-{channel}"
  _ = district.add_point(blocker, room(blocker), radio_on(channel), "lead")
  district.set_pinned(blocker, true)
  _ = district.record(id, blocker, heard(-30), noon)
}

// Returns a row of access points in which the first suffers a little from a pinned neighbor, and
// each can only go to the channel of the next, once that has left it.
fn corridor(length: Size) -> Plan {
  cycle = [1, 6, 11]
  var district = plan_with([("gym", 1)])
  district.set_channels(district.channels.filter(row => cycle.has(row.number)))
  district.set_pinned("gym", true)
  for i in 0..length {
    _ = district.add_point("r{i}", room("r{i}"), radio_on(cycle[i % 3]), "lead")
    block(edit district, "r{i}", cycle[(i + 2) % 3])
    if i > 0 { _ = district.record("r{i}", "r{i - 1}", heard(-40), noon) }
  }

  _ = district.record("r0", "gym", heard(-80), noon)
  district
}

test "a chain goes through worse steps, for up to three moves" {
  expect moves_from(corridor(1), "r0") == "r0>6"
  expect moves_from(corridor(2), "r0") == "r0>6 r1>11"
  expect moves_from(corridor(3), "r0") == "r0>6 r1>11 r2>1"
  expect moves_from(corridor(4), "r0") is none
}

test "a pin anywhere along a chain stops it" {
  var district = corridor(3)
  district.set_pinned(each("r0", "r1", "r2"), true)
  expect moves_from(district, "r0") is none
}

test "an access point isn't moved to a channel that forbids its power" {
  var district = plan_with([("a", 1)])
  for channel in [1, 6] { block(edit district, "a", channel) }
  district.set_channels(district.channels.filter(row => row.number != 3))
  expect moves_from(district, "a") == "a>11"
  _ = district.merge_edits([Edit { access_point: "a", power: 18 }], district.revision, "ann")
  expect moves_from(district, "a") is none
}

// Returns none if the channel table forbids any of them.
fn gain_of(district: Plan, changes: [Edit]) -> Int? {
  var edited = copy district
  if edited.merge_edits(changes, edited.revision, "ann").any(it => it is not :applied) {
    return none
  }

  plain_score(district) - plain_score(edited)
}

test "a chain gains what it says, and at least as much as any one move" (
  drawn: DrawnPlan,
  start: Name,
) {
  district = drawn.build()
  graph = Network.of(district)
  node = graph.find(start.name) else return
  chain = each(best_chain(graph, node), small_repair(graph, node)) else Chain {}
  changes = chain.moves.map(move => Edit {
    access_point: graph.nodes[move.node].id,
    channel: move.to.number,
  })

  expect gain_of(district, changes) == chain.gain

  if drawn.pinned.has(start) { return }
  for row in district.channels {
    gain = gain_of(district, [Edit { access_point: start.name, channel: row.number }]) else continue
    expect gain <= chain.gain
  }
}
