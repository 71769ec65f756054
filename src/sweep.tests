// A building's repair, judged as the lead could: by editing the plan and reading the plain score.
import random
import ./access_point { AccessPoint, Location, Radio }
import ./channels { Band }
import ./edits { Edit }
import ./model { DrawnPlan, plain_score }
import ./plan { Plan }
import ./repair { Repair, Step }
import ./samples { heard, noon, plan_with, radio_on, room, sample_channels }
import ./scope { Scope }

fn is_in(scope: Scope, point: AccessPoint) -> Bool {
  Location { building, floor, .. } = point.location
  (building, floor, point.radio.band)
    == (scope.building, scope.floor else floor, scope.band else point.radio.band)
}

fn point_of(district: Plan, id: Str) -> AccessPoint {
  district.points.get(id) else panic("no such access point")
}

fn may_move(district: Plan, scope: Scope, id: Str) -> Bool {
  is_in(scope, point_of(district, id)) and not point_of(district, id).is_pinned
}

// Returns none unless each step changes a channel to one that the table allows.
fn edited(district: Plan, steps: [Step]) -> Plan? {
  var after = copy district
  changes = steps.map(step => Edit { access_point: step.access_point, channel: step.to_channel })
  outcomes = after.merge_edits(changes, after.revision, "ann")
  if outcomes.all(it => it is :applied) { after } else { none }
}

// Returns the better plans that one channel change or one small repair in the scope leads to.
fn better_by_hand(district: Plan, scope: Scope) -> List<Plan> {
  var tries = List<List<Step>>()
  for (id, point) in district.points.all().to_list() {
    if repair.find(district, id) is some(small) { tries.push(small.steps) }
    for row in district.channels {
      from_channel = point.radio.channel
      tries.push([Step { access_point: id, from_channel, to_channel: row.number }])
    }
  }

  score = plain_score(district)
  tries
    .filter(steps => steps.all(step => may_move(district, scope, step.access_point)))
    .filter_map(steps => edited(district, steps))
    .filter(after => plain_score(after) < score)
}

fn count_changed(before: Plan, after: Plan) -> Int {
  before.points.all().keys().count(id => point_of(before, id).radio != point_of(after, id).radio)
}

// It's what the score would lose if the whole scope were removed.
fn score_of_scope(district: Plan, scope: Scope) -> Int {
  var rest = copy district
  for (id, point) in district.points.all().to_list() {
    if is_in(scope, point) { rest.remove_point(id) }
  }

  plain_score(district) - plain_score(rest)
}

// Returns what's found for the scope, once it has been held to all of README.md's promises.
fn checked_repair(district: Plan, scope: Scope) -> Repair? {
  openings = better_by_hand(district, scope)
    .filter(after => count_changed(district, after) <= scope.max_changes)

  finding = repair.find_in(district, scope)
  :found(found) = finding else {
    is_empty = not district.points.all().values().any(point => is_in(scope, point))
    expect openings.is_empty() and finding == if is_empty { :empty_scope } else { :no_repair }
    return none
  }

  moved = found.moved()
  expect moved == Set.of(moved).keys().sorted() and moved.size <= scope.max_changes
  for step in found.steps {
    expect may_move(district, scope, step.access_point)
    expect step.from_channel == point_of(district, step.access_point).radio.channel
  }

  pairs = district.readings.all().keys().filter(pair => moved.has(pair.0) or moved.has(pair.1))
  expect found.relied_on == Set.of(pairs.map(it => it.0) + pairs.map(it => it.1)).keys().sorted()

  after = edited(district, found.steps) else panic("a step is forbidden")
  score = plain_score(after)
  expect score == plain_score(district) - found.gain
  for opening in openings { expect score <= plain_score(opening) }
  for left_out in found.steps {
    rest = found.steps.filter(step => step != left_out)
    expect edited(district, rest) is some(partly) and plain_score(partly) > score
  }

  leftovers = better_by_hand(after, scope)
  for leftover in leftovers { expect count_changed(district, leftover) > scope.max_changes }
  expect found.coverage == repair.Coverage {
    scope,
    score_before: score_of_scope(district, scope),
    is_complete: leftovers.is_empty(),
  }

  found
}

type FewChanges = Int where 1 <= it <= 8

test "a building's repair keeps its promises at any widths, powers and signals" (
  drawn: DrawnPlan,
  band: Band?,
  max_changes: FewChanges,
) {
  _ = checked_repair(drawn.build(), Scope("Lincoln", none, band, max_changes))
}

// Each room hears some of the five before it. A few are pinned, upstairs or in another building.
fn crowded_school(seed: u64, size: Size) -> Plan {
  var rng = random.new(seed), district = plan_with([])
  for i in 0..size {
    building = if rng.below(8) == 0 { "Grant" } else { "Lincoln" }
    location = Location { building, floor: if rng.below(5) == 0 { 2 } else { 1 }, room: "r{i}" }
    row = sample_channels[rng.below(4)]
    radio = Radio { ..radio_on(row.number), power: row.max_power - rng.below(8) }
    _ = district.add_point("r{i}", location, radio, "lead")
    district.set_pinned("r{i}", rng.below(8) == 0)
    for j in max(i - 5, 0)..i {
      if rng.below(4) > 0 {
        _ = district.record("r{i}", "r{j}", heard(-40 - rng.below(60)), noon)
      }
    }
  }

  district
}

test "a building's repair keeps its promises where channels are scarce" (
  seed: u64,
  is_one_floor: Bool,
  max_changes: FewChanges?,
) {
  floor = if is_one_floor { some(1) } else { none }
  _ = checked_repair(crowded_school(seed, 12), Scope("Lincoln", floor, none, max_changes))
}

test "one repair leaves nothing to do in a school of 60" {
  found = checked_repair(crowded_school(each(1, 2, 3), 60), Scope("Lincoln"))
  expect found?.coverage?.is_complete == true
}

// Moving q and r together gains 1,000, and moving either alone does harm. Each of `singles` gains
// by leaving p's channel.
fn swap_and_singles(singles: [(Str, Int)]) -> Plan {
  var district = plan_with([("p", 1), ("q", 1), ("r", 6)])
  district.set_channels(sample_channels.filter(row => row.number is 1 | 6))
  district.set_pinned("p", true)
  _ = district.record("p", "q", heard(-45), noon)
  _ = district.record("q", "r", heard(-30), noon)
  for (id, gain) in singles {
    _ = district.add_point(id, room(id), radio_on(1), "lead")
    _ = district.record("p", id, heard(gain / 20 - 95), noon)
  }

  district
}

fn moved_within(max_changes: Int, district: Plan) -> Text? {
  (try checked_repair(district, Scope("Lincoln", max_changes: max_changes))).moved().join(" ")
}

test "a few changes are spent on single moves or on a chain, whichever gains more" {
  expect moved_within(2, swap_and_singles([("a", 600), ("b", 600)])) == "a b"
  expect moved_within(2, swap_and_singles([("a", 600), ("b", 100)])) == "q r"
  expect moved_within(3, swap_and_singles([("a", 400), ("b", 440), ("c", 400)])) == "b q r"
}

test "a change that a later one makes idle is taken back" {
  // Moving the hub gains most at first. Then a and b leave its old channel, for their own reasons.
  var district = plan_with([("hub", 1), ("a", 1), ("b", 1), ("p", 1), ("q", each(6, 11))])
  for id in ["p", "q"] { district.set_pinned(id, true) }
  for id in ["a", "b"] {
    _ = district.record(id, "hub", heard(-50), noon)
    for pinned in ["p", "q"] { _ = district.record(id, pinned, heard(-90), noon) }
  }

  expect moved_within(500, district) == "a b"
}

test "a small repair that's only found from another building isn't left over" {
  // Asking from q or r also moves u or v. Asking from s gets just the swap, once it's trimmed.
  var district = swap_and_singles([])
  for (id, channel) in [("s", 6), ("u", 6), ("v", 1), ("on-1", 1)] {
    _ = district.add_point(
      id,
      Location { ..room(id), building: "Grant" },
      radio_on(channel),
      "lead",
    )
  }

  district.set_pinned("on-1", true)
  for (listener, source) in [("s", "on-1"), ("u", "q"), ("v", "r")] {
    _ = district.record(listener, source, heard(-90), noon)
  }

  _ = district.record("s", "q", heard(-94), noon)
  expect ["q", "r", "s"].map(
    id => repair.find(district, id).map(it => it.moved().join(" ")) else ""
  ) == ["q r v", "r q u", "q r"]
  expect moved_within(500, district) == "q r"
}
