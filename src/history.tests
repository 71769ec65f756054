// Drawn histories of downloads, uploads and repairs, set against a plain version of README.md.
// That has no revisions. It remembers which edits each person had seen.
import error
import server/saved_state
import ./access_point { PointId, Radio }
import ./channels { ChannelNumber, Channels }
import ./clashes
import ./edits { Edit, EditOutcome }
import ./measurements { Measurement }
import ./network { Network }
import ./offers
import ./repair { Coverage, Repair }
import ./samples { LowBandRow, noon, plan_with, radio_on, room, sample_channels }
import ./scope { Scope }
import ./state { State, lead_role }

// There are few of everything, so that events often meet.
type Name = a | b | c | d
type Device = Int where 0 <= it < 3
type Small = Int where 0 <= it <= 2
type Half = channel | width
data DrawnEdit { name: Name, row: LowBandRow?, left_out: Half?, power: Small? }

type Event =
  | download(Device)
  | upload(Device, DrawnEdit, DrawnEdit?)
  | measure(Name, Name, Small, Small)
  | add_or_remove(Name)
  | pin_or_unpin(Name)
  | swap_table
  | seek(Name)
  | seek_building(Small)
  | shorten(Small, Name, Name?)
  | accept(Small)

// The edit that a setting came from, and the edits that its author knew of, including that one.
data Origin { number: Int, known: Set<Int> }

data PlainPoint {
  radio: Radio,
  is_pinned: Bool,
  tuning: Origin,
  power: Origin,
  channel_edits: Set<Int>,  // all that have changed it
  width_edits: Set<Int>,
}

data Download { revision: Int, known: Set<Int> }

data PlainOffer {
  id: Text,
  moves: List<(PointId, ChannelNumber)>,
  gain: Int,
  known: Set<Int>,
  relied_on: Set<Text>,
  coverage: Coverage?,
  status: offers.Status = :open,
}

fn PlainOffer.moves_either(self, pair: (Text, Text)) -> Bool {
  @moves.any(((id, _)) => id == pair.0 or id == pair.1)
}

type PlainPlan {
  channels: Channels = sample_channels,
  edits: Set<Int> = Set(),
  points: Map<Text, PlainPoint> = Map(),
  measurements: Map<(Text, Text), Measurement> = Map(),
  offers: List<PlainOffer> = [],
  kept_clashes: Set<(Text, Text)> = Set(),  // that a repair didn't end, with the lower id first
}

fn PlainPlan.new_edit(edit self, known: Set<Int>) -> Origin {
  number = @edits.size
  @edits.add(number)
  Origin { number, known: known.union(Set.of([number])) }
}

fn PlainPlan.spoil_offers(edit self, is_affected: fn(PlainOffer) -> Bool) {
  for edit offer in @offers {
    if offer.status is :open and is_affected(offer) { offer.status = :stale }
  }
}

fn PlainPlan.note_change(edit self, id: Str) { @spoil_offers(offer => offer.relied_on.has(id)) }

fn PlainPlan.note_measurement(edit self, pair: (Text, Text)) {
  @spoil_offers(offer => offer.moves_either(pair))
}

fn PlainPlan.end_kept_clashes(edit self, id: Str) {
  @kept_clashes.retain(pair => pair.0 != id and pair.1 != id)
}

fn PlainPlan.frequencies(self, radio: Radio) -> Set<Int>? {
  row = try @channels.first_where(it => {
    (it.band, it.number, it.width) == (radio.band, radio.channel, radio.width)
  })

  if radio.power > row.max_power { return none }
  Set.of(List.filled_by(row.width, step => row.low_mhz + step))
}

fn PlainPlan.merge(edit self, change: Edit, origin: Origin) -> EditOutcome {
  var point = @points.get(change.access_point) else return :unknown_access_point
  match (change.channel, change.width) {
    (some(_), none) => if not origin.known.has_all(point.width_edits) { return :conflict }
    (none, some(_)) => if not origin.known.has_all(point.channel_edits) { return :conflict }
    else => {}
  }

  was = point.radio
  if change.channel is some(channel) { point.radio.channel = channel }
  if change.width is some(width) { point.radio.width = width }
  if change.power is some(power) { point.radio.power = power }
  if point.radio == was { return :unchanged }

  if (point.radio.channel, point.radio.width) != (was.channel, was.width) {
    if not origin.known.has(point.tuning.number) { return :conflict }
    point.tuning = origin
    if point.radio.channel != was.channel { point.channel_edits.add(origin.number) }
    if point.radio.width != was.width { point.width_edits.add(origin.number) }
  }

  if point.radio.power != was.power {
    if not origin.known.has(point.power.number) { return :conflict }
    point.power = origin
  }

  if @frequencies(point.radio) is none { return :not_in_table }
  @points[change.access_point] = point
  @note_change(change.access_point)
  :applied
}

// How much `listener` suffers from `source`.
fn PlainPlan.cost(self, listener: Str, source: Str) -> Int {
  taken = @measurements.get((listener, source)) else return 0
  (ear, mouth) = (@points[listener].radio, @points[source].radio)
  (some(heard), some(sent)) =
    (@frequencies(ear), @frequencies(mouth)) else panic("not in the table")
  heard.intersection(sent).size * max(0, taken.signal + mouth.power - taken.source_power + 95)
}

fn PlainPlan.score(self) -> Int { @measurements.keys().sum(pair => @cost(pair.0, pair.1)) }

// Returns each pair that interferes, with its score and whether it's a clash, worst first.
fn PlainPlan.pairs(self) -> List<(Text, Text, Int, Bool)> {
  var found = List<(Text, Text, Int, Bool)>()
  for first in @points.keys().sorted() {
    for second in @points.keys().sorted() {
      score = @cost(first, second) + @cost(second, first)
      if first >= second or score == 0 { continue }
      is_apart = [@points[first].tuning, @points[first].power].any(one => {
        [@points[second].tuning, @points[second].power].any(other => {
          not one.known.has(other.number) and not other.known.has(one.number)
        })
      })

      found.push((first, second, score, is_apart or @kept_clashes.has((first, second))))
    }
  }

  found.sorted_by(pair => -pair.2)
}

// The real state and the plain version, which go through the same events.
type History { saved: State, plain: PlainPlan = PlainPlan {}, devices: List<Download> = [] }

fn History.download(self) -> Download {
  Download { revision: @saved.plan.revision, known: @plain.edits }
}

fn DrawnEdit.build(self) -> Edit {
  row = @row.map(at => sample_channels[at])
  Edit {
    access_point: @name.name,
    channel: if @left_out == :channel { none } else { row?.number },
    width: if @left_out == :width { none } else { row?.width },
    power: @power.map(step => 12 + 3 * step),
  }
}

fn History.upload(edit self, from: Download, changes: [Edit]) {
  origin = @plain.new_edit(from.known)
  outcomes = changes.map(change => @plain.merge(change, origin))
  expect @saved.plan.merge_edits(changes, from.revision, "ann") == outcomes
  for at, outcome in outcomes {
    if outcome is :applied { @plain.end_kept_clashes(changes[at].access_point) }
  }
}

// The faintest signal only counts once its source has been turned up.
fn History.measure(edit self, listener: Str, source: Str, age: Small, faintness: Small) {
  taken = Measurement {
    signal: -56 - 20 * faintness,
    source_power: 15,
    measured_at: noon - 1h * age,
  }

  pair: (Text, Text) = (listener, source)
  is_news = listener != source
    and @plain.points.has(listener)
    and @plain.points.has(source)
    and match @plain.measurements.get(pair) {
      some(kept) => (taken.measured_at, taken.signal) > (kept.measured_at, kept.signal)
      none => true
    }

  expect (@saved.plan.record(listener, source, taken, noon) == :recorded) == is_news
  if not is_news { return }
  @plain.measurements[pair] = taken
  @plain.note_measurement(pair)
}

fn History.add_or_remove(edit self, id: Str) {
  if @plain.points.swap_remove(id) is none {
    origin = @plain.new_edit(copy @plain.edits)
    @plain.points[id] = PlainPoint {
      radio: radio_on(6),
      is_pinned: false,
      tuning: origin,
      power: origin,
      channel_edits: Set.of([origin.number]),
      width_edits: Set.of([origin.number]),
    }

    _ = @saved.plan.add_point(id, room(id), radio_on(6), "lead")
  } else {
    @plain.measurements.retain((pair, _) => pair.0 != id and pair.1 != id)
    @plain.end_kept_clashes(id)
    @plain.note_change(id)
    @saved.plan.remove_point(id)
  }
}

fn History.pin_or_unpin(edit self, id: Str) {
  edit point = @plain.points.get(id) else return
  point.is_pinned = not point.is_pinned
  @saved.plan.set_pinned(id, point.is_pinned)
  @plain.note_change(id)
}

// The other table has channel 3 clear of all the rest, and channel 11 partly over channel 6.
fn History.swap_table(edit self) {
  var rows = copy sample_channels
  if @plain.channels == sample_channels {
    rows[1].low_mhz = 2472
    rows[3].low_mhz = 2442
  }

  @saved.plan.set_channels(rows)
  @plain.channels = rows
  @plain.spoil_offers(_ => true)
}

// The plain version has no search, so it takes the real one's moves, and judges them below.
fn History.offer(edit self, found: Repair, edit tx: saved_state.Tx) {
  id = offers.make(edit @saved, edit tx, found)
    else panic("a repair that was just found is current")
  if @plain.offers.any(offer => offer.id == id) { return }

  relied_on = @plain.neighborhood(found.moved())
  moves = found.steps.map(step => (step.access_point, step.to_channel))
  (gain, coverage) = (found.gain, found.coverage)
  @plain.offers.push(PlainOffer { id, moves, gain, known: @plain.edits, relied_on, coverage })
}

fn PlainPlan.neighborhood(self, moved: [Text]) -> Set<Text> {
  pairs = @measurements.keys().filter(pair => moved.has(pair.0) or moved.has(pair.1))
  Set.of(pairs.map(pair => pair.0) + pairs.map(pair => pair.1))
}

// Returns none if it's refused. The result still has the first offer's id.
fn PlainPlan.shortened(self, first: PlainOffer, left_out: [Text]) -> PlainOffer? {
  if first.status is not :open { return none }
  if not left_out.all(id => first.moves.any(move => move.0 == id)) { return none }

  moves = first.moves.filter(move => not left_out.has(move.0))
  var trial = copy self
  for (id, channel) in moves { trial.points[id].radio.channel = channel }
  if trial.score() >= @score() { return none }

  PlainOffer {
    ..first,
    moves,
    gain: @score() - trial.score(),
    relied_on: @neighborhood(moves.map(move => move.0)),
    coverage: first.coverage.map(it => Coverage { ..it, is_complete: false }),
  }
}

fn History.shorten(edit self, at: Int, left_out: [Text], edit tx: saved_state.Tx) {
  first = @plain.offers.get(at) else return
  expected = @plain.shortened(first, left_out)
  id = offers.shorten(edit @saved, edit tx, first.id, Set.of(left_out)) catch _ {
    expect expected is none
    return
  }

  shorter = expected else panic("this should have been refused")
  match @plain.offers.first_where(it => {
    it.status is :open and it.moves == shorter.moves and it.coverage == shorter.coverage
  }) {
    some(earlier) => expect id == earlier.id
    none => @plain.offers.push(PlainOffer { ..shorter, id })
  }
}

// A repair is an edit by someone who downloaded the plan when it was calculated.
fn PlainPlan.carry_out(edit self, offer: PlainOffer) {
  (score, before, origin) = (@score(), @pairs(), @new_edit(offer.known))
  for (id, channel) in offer.moves {
    expect not @points[id].is_pinned
    expect @merge(Edit { access_point: id, channel }, origin) == :applied
  }

  expect offer.gain > 0 and @score() == score - offer.gain

  for (first, second, _, was_clash) in before {
    if was_clash and offer.moves_either((first, second)) { @kept_clashes.add((first, second)) }
  }

  interfering = @pairs().map(pair => (pair.0, pair.1))
  @kept_clashes.retain(pair => interfering.has(pair) or not offer.moves_either(pair))
}

fn History.accept(edit self, at: Int) {
  offer = copy @plain.offers.get(at) else return
  offers.accept(edit @saved, offer.id, "lead", noon) catch error.Error { status: 409, .. } {
    expect offer.status is not :open
    return
  }

  expect offer.status is :open
  @plain.carry_out(offer)
  @plain.offers[at].status = :accepted
}

fn History.undergo(edit self, event: Event) {
  before = copy @saved

  // An id comes from the time, so each offer needs a time of its own.
  var tx = saved_state.fake_tx("lead", noon + 1s * @plain.offers.size, role: lead_role)
  match event {
    :download(device) => @devices[device] = @download()
    :upload(device, first, second) => {
      @upload(copy @devices[device], [some(first), second].filter_map(it => (try it).build()))
    }
    :measure(listener, source, age, faintness) =>
      @measure(listener.name, source.name, age, faintness)
    :add_or_remove(name) => @add_or_remove(name.name)
    :pin_or_unpin(name) => @pin_or_unpin(name.name)
    :swap_table => @swap_table()
    :seek(name) => if repair.find(@saved.plan, name.name) is some(found) { @offer(found, edit tx) }
    :seek_building(extra) => {
      finding = repair.find_in(@saved.plan, Scope("Lincoln", max_changes: 1 + extra))
      if finding is :found(found) { @offer(found, edit tx) }
    }
    :shorten(age, one, other) => {
      @shorten(@plain.offers.size - 1 - age, [one.name, (other else one).name], edit tx)
    }
    :accept(age) => @accept(@plain.offers.size - 1 - age)
  }

  saved_state.run_rules(before, @saved, edit tx)
  expect tx.broken_rule is none
  @expect_agreement()
}

fn History.expect_agreement(self) {
  district = @saved.plan
  expect district.points.all().to_map().map((id, point) => (id, point.radio, point.is_pinned))
    == @plain.points
      .map((id, point) => (id, point.radio, point.is_pinned))
      .sorted_by(it => it.0[..])
  expect Map.of(district.readings.all().to_list(), ((pair, row)) => (pair, row.measurement))
    == @plain.measurements

  (graph, pairs) = (Network.of(district), @plain.pairs())
  expect pairs == clashes.interfering_pairs(graph).map(pair => {
    (graph.nodes[pair.first].id, graph.nodes[pair.second].id, pair.score, pair.is_clash)
  })

  // An upload's reply is worked out from just the measurements of what it edited.
  for id in @plain.points.keys() {
    own = pairs.filter(pair => pair.3 and (pair.0 == id or pair.1 == id))
    expect (clashes.by_access_point(Network.around(district, [id])).get(id) else [])
      == own.map(pair => if pair.0 == id { pair.1 } else { pair.0 })
  }

  expect @saved.offers.size() == @plain.offers.size
  for offer in @plain.offers {
    expect @saved.offers.get(offer.id) is some(real)
      and real.repair.steps.map(step => (step.access_point, step.to_channel)) == offer.moves
      and (real.repair.gain, real.repair.coverage) == (offer.gain, offer.coverage)
      and real.repair.relied_on == offer.relied_on.keys().sorted()
    expect @saved.offers.get(offer.id).map(it => it.status_in(district)) == offer.status
    if offer.status is :open {
      var trial = copy @plain
      trial.carry_out(offer)
    }
  }
}

// Four access points on one channel, in a row, of which each hears the next.
fn History.new() -> History {
  var history = History { saved: State { plan: plan_with([]) } }
  for name in Name.all { history.add_or_remove(name.name) }
  for at in 0..3 {
    history.measure(Name.all[at].name, Name.all[at + 1].name, 1, at)
  }

  history.devices = List.filled(3, history.download())
  history
}

test "conflicts, clashes and offers agree with the plain version" (events: [Event; 30]) {
  var history = History()
  for event in events { history.undergo(event) }
}

// All four hear each other and were edited apart, and there are too few channels to part them.
fn History.crowded(rows: [LowBandRow; 4]) -> History {
  var history = History()
  for listener in Name.all {
    history.undergo(:upload(0, to_row(listener, rows[Int(listener)]), none))
    for source in Name.all[..Int(listener)] { history.undergo(:measure(listener, source, 1, 1)) }
  }

  history
}

test "the clashes that repairs leave agree with the plain version" (
  rows: [LowBandRow; 4],
  rounds: [(Name?, Event, Event); 6],
) {
  var history = History.crowded(rows)
  for (start, first, second) in rounds {
    seek = if start is some(name) { Event.seek(name) } else { Event.seek_building(2) }
    for event in [seek, :accept(0), first, second] { history.undergo(event) }
  }
}

test "shorter offers agree with the plain version" (
  rows: [LowBandRow; 4]?,
  rounds: [(Name?, Event, [(Small, Name); 3], Event, Small); 4],
) {
  var history = if rows is some(drawn) { History.crowded(drawn) } else { History() }
  for (start, before, requests, after, accepted) in rounds {
    history.undergo(if start is some(name) { :seek(name) } else { :seek_building(2) })
    history.undergo(before)
    for (age, name) in requests { history.undergo(:shorten(age, name, none)) }
    history.undergo(after)
    history.undergo(:accept(accepted))
  }
}

fn to_row(name: Name, row: LowBandRow, left_out: Half? = none) -> DrawnEdit {
  DrawnEdit { name, row, left_out, power: none }
}

// The rows are channel 1, and channel 3 at both of its widths, so each half often changes back.
test "edits of one access point's channel and width agree with the plain version" (
  uploads: [(Device, Bool, [(Small, Half?); 2], Bool); 12],
) {
  var history = History()
  for (device, downloads_first, drawn, sends_both) in uploads {
    if downloads_first { history.undergo(:download(device)) }
    changes = drawn.map(((at, left_out)) => to_row(:a, [0, 1, 4][at], left_out))
    history.undergo(:upload(device, changes[0], if sends_both { changes[1] } else { none }))
  }
}

test "an accepted repair is an edit made from the revision that it was calculated at" {
  is_calculated_first = each(true, false)
  var history = History()
  (seek, upload) = (Event.seek(:a), Event.upload(0, to_row(:d, 3), none))
  for event in if is_calculated_first { [seek, upload] } else { [upload, seek] } {
    history.undergo(event)
  }

  // The repair moves b to channel 11, where d has gone too.
  history.undergo(:accept(0))
  history.undergo(:measure(:b, :d, 0, 0))
  expect history.plain.pairs().has(("b", "d", 780, is_calculated_first))
}
