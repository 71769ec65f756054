// What `worse_for` says of the rooms that a shorter offer leaves out.
import json
import server/scenarios { Reply }
import ./drawn_rooms { DrawnRoom, set_up_rooms }
import ./scenes {
  decide, leave_out, measure, pin, post_decision, post_point, proposal, seek_lincoln, set_up_swap,
  with_server,
}

with scenarios

test "the lead is told when a room that's left out would get worse" {
  with_server(() => {
    lead = set_up_swap("Lincoln")
    for id in ["a", "b"] { _ = post_point(lead, id, 1) }
    pin(lead, "a")
    _ = measure(lead, "a", "b", -50)
    first = seek_lincoln(lead)
    expect proposal(first) == ("b>6 q>6 r>1", 1_200)

    shorter = leave_out(lead, first, ["r"])
    expect proposal(shorter) == ("b>6 q>6", 300)
    expect shorter.json_at("worse_for") == `[{"access_point":"r","rises_by":900}]`
    expect leave_out(lead, first, ["r", "r"]).body == shorter.body

    shortest = leave_out(lead, first, ["r", "q"])
    expect proposal(shortest) == ("b>6", 900) and shortest.json_at("worse_for") == "[]"

    others = [first, lead.get("/repairs"), post_decision(lead, shorter, :accept)]
    for reply in others {
      expect reply.status() == 200 and not reply.contains("worse_for")
    }
  })
}

test "shortening again doesn't warn of the room that was left out the first time" {
  with_server(() => {
    lead = set_up_swap("Lincoln")
    for (listener, source) in [("a", "b"), ("c", "d")] {
      for id in [listener, source] { _ = post_point(lead, id, 1) }
      pin(lead, listener)
      _ = measure(lead, listener, source, -50)
    }

    first = seek_lincoln(lead)
    expect proposal(first) == ("b>6 d>6 q>6 r>1", 2_100)
    shorter = leave_out(lead, first, ["r"])
    expect proposal(shorter) == ("b>6 d>6 q>6", 1_200)
    expect shorter.json_at("worse_for") == `[{"access_point":"r","rises_by":900}]`
    shortest = leave_out(lead, shorter, ["d"])
    expect proposal(shortest) == ("b>6 q>6", 300) and shortest.json_at("worse_for") == "[]"
  })
}

fn own_interference(report: Reply, id: Str) -> Int {
  List
    .filled_by(report.int_at("count"), i => "pairs.{i}")
    .filter(pair => ["first", "second"].any(end => report.text_at("{pair}.{end}.id") == id))
    .sum(pair => report.int_at("{pair}.score"))
}

test "accepting a shorter offer makes what was left out worse by just what the lead was told" (
  rooms: [DrawnRoom; 6],
  picks: [u8; 3],
  picks_just_one: Bool,
) {
  set_time_limit(5m)
  with_server(() => {
    lead = set_up_rooms(rooms.map(room => DrawnRoom { ..room, is_pinned: false }))
    first = seek_lincoln(lead)
    if first.status() != 200 { return }
    named = picks.first_items(if picks_just_one { 1 } else { 3 }).map(pick => {
      first.text_at("changes.{Int(pick) % first.int_at("changes.size")}.access_point")
    })

    (shorter, before) = (leave_out(lead, first, named), lead.get("/interference"))
    if shorter.status() is 400 | 409 { return }
    decide(lead, shorter, :accept)
    after = lead.get("/interference")
    rises = Set.of(named).keys().sorted().filter_map(id => {
      rise = own_interference(after, id) - own_interference(before, id)
      if rise <= 0 { return none }
      some(json.object().put("access_point", id).put("rises_by", rise).finish())
    })

    expect shorter.json_at("worse_for") == "[{rises.join(",")}]"
  })
}
