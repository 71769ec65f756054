// A repair, which may only be applied while everything that it was calculated from is unchanged.
part proofs/repair

import error
import json { Json }
import ./access_point { PointId, Radio }
import ./channels { ChannelNumber }
import ./clashes
import ./edits { Edit }
import ./formula
import ./network { Network }
import ./plan { Pair, Plan }
import ./plan_rules
import ./scope { Scope, max_unpinned }
import ./scoring { Readings }
import ./search { Chain }
import ./sweep

pub data Step { access_point: PointId, from_channel: ChannelNumber, to_channel: ChannelNumber }
pub Step is Json

// What a building's repair says of its scope. It's complete if it would leave no single move or
// small repair to make there. One that's been shortened never counts as complete.
pub data Coverage { scope: Scope, score_before: Int, is_complete: Bool }

// It was calculated from the plan at `revision`, and lowers the score by `gain`. `relied_on` has
// the access points that it moves, and all that hear one of those or are heard by one.
pub data Repair {
  steps: List<Step>,
  gain: Int,
  revision: Int,
  relied_on: List<Text>,
  coverage: Coverage? = none,  // A small repair has none.
} where gain > 0, steps.size > 0

// All that the lead is promised about a repair, in terms of the stored plan.
pub spec fn Repair.is_right_for(self, district: Plan) -> Bool {
  @steps.all_distinct(step => step.access_point)
    and every step in @steps { step.is_allowed_in(district) }
    and every step in @steps { lists_neighborhood(@relied_on, district, step.access_point) }
    and formula.gain(district, @steps) == @gain
    and @is_within_scope(district)
}

// Whether leaving out any one step would give a higher score.
spec fn Repair.needs_every_step(self, district: Plan) -> Bool {
  every at in 0..@steps.size {
    formula.score_after(district, @steps.without(at)) > formula.score_after(district, @steps)
  }
}

pub spec fn Repair.is_within_scope(self, district: Plan) -> Bool {
  asked = @coverage?.scope else return true
  @steps.size <= asked.max_changes and every step in @steps {
    district.points.row(step.access_point) is some(point)
      and point.location.building == asked.building
      and if asked.floor is some(floor) { point.location.floor == floor }
      and if asked.band is some(band) { point.radio.band == band }
  }
}

pub fn Repair.keeps_to_scope(self, district: Plan) -> Bool {
  claim result == @is_within_scope(district)

  asked = @coverage?.scope else return true
  @steps.size <= asked.max_changes
    and @steps.all(step => district.points.get(step.access_point) is some(it) and asked.covers(it))
}

pub spec fn Step.is_allowed_in(self, district: Plan) -> Bool {
  point = district.points.row(@access_point) else return false
  radio = point.radio
  not point.is_pinned
    and @from_channel == radio.channel
    and @to_channel != radio.channel
    and channels.allow(district.channels, radio.band, @to_channel, radio.width, radio.power)
}

// Whether `ids` has `id`, and both ends of each of its measurements.
pub spec fn lists_neighborhood(ids: [Text], district: Plan, id: Text) -> Bool {
  ids.has(id) and every pair: Pair {
    if district.readings.row(pair) is not none and (pair.0 == id or pair.1 == id) {
      ids.has(pair.0) and ids.has(pair.1)
    }
  }
}

pub fn Repair.of(graph: Network, chain: Chain, district: Plan) -> Repair {
  claim every step in result.steps {
    lists_neighborhood(result.relied_on, district, step.access_point)
  }

  claim result.is_copy_of(graph, chain)

  steps = chain.moves.map(move => {
    node = graph.nodes[move.node]
    Step { access_point: node.id, from_channel: node.channel.number, to_channel: move.to.number }
  })

  relied_on = relied_on_by(steps, scoring.readings_around(district, steps))
  Repair { steps, gain: chain.gain, revision: graph.revision, relied_on }
}

spec fn Repair.is_copy_of(self, graph: Network, chain: Chain) -> Bool {
  @gain == chain.gain
    and @revision == graph.revision
    and @coverage is none
    and @steps.size == chain.moves.size
    and every at, move in chain.moves {
      graph.nodes.get(move.node) is some(node)
        and @steps[at].access_point == node.id
        and @steps[at].from_channel == node.channel.number
        and @steps[at].to_channel == move.to.number
    }
}

// Looks for a small repair from `id`.
pub fn find(district: Plan, id: Str) -> Repair? {
  claim if result is some(found) and channels.are_distinct(district.channels) {
    found.is_right_for(district)
  }

  claim if result is some(found) {
    found.revision == district.revision and found.steps.size <= 3
  }

  claim if result is some(found) and channels.are_distinct(district.channels) {
    found.needs_every_step(district)
  }

  graph = Network.of(district)
  chain = try search.small_repair(graph, try graph.find(id))
  found = Repair.of(graph, chain, district)
  proof {
    if channels.are_distinct(district.channels) {
      copy_is_right(found, graph, chain, district)
      copy_needs_every_step(found, graph, chain, district)
    }
  }

  found
}

pub type Finding = found(Repair) | empty_scope | too_large | no_repair

// Looks for one repair of all that's in `scope`. Its steps are in order of id.
pub fn find_in(district: Plan, scope: Scope) -> Finding {
  claim if result is :found(found) {
    found.revision == district.revision and found.coverage?.scope == scope
  }

  claim if result is :found(found) and plan_rules.is_scorable(district) {
    found.is_right_for(district)
  }

  covered = district.points.all().to_list().filter(((_, point)) => scope.covers(point))
  if covered.is_empty() { return :empty_scope }
  unpinned = covered.filter(((_, point)) => not point.is_pinned)
  if unpinned.size > max_unpinned { return :too_large }

  graph = Network.of(district)
  movable = unpinned.filter_map(((id, _)) => graph.find(id))
  swept = sweep.find(graph, movable, scope.max_changes) else return :no_repair
  coverage = Coverage { scope, score_before: scope.score_in(graph), is_complete: swept.is_complete }
  found = Repair.of(graph, swept.chain, district)
  proof {
    if plan_rules.is_scorable(district) {
      prove every node in movable {
        node < graph.nodes.size
          and scope.covers(graph.nodes[node].point)
          and not graph.nodes[node].point.is_pinned
      }

      prove sweep.can_sweep(graph, movable)
      copy_is_right(found, graph, swept.chain, district)
    }
  }

  :found(Repair { ..found, coverage })
}

// The rest of a repair that's current in `district`. It's none if that wouldn't lower the score,
// as when a step only helps because one that's left out makes way for it.
pub fn Repair.without(self, left_out: Set<Text>, district: Plan) -> Repair? {
  claim (result is none) == (formula.gain(district, @steps_without(left_out)) <= 0)
  claim if result is some(rest) {
    rest.is_rest_of(self, left_out) and rest.revision == @revision
  }

  claim if result is some(rest) {
    every id in rest.relied_on { relies_on(rest.steps, district, id) }
  }

  // So it can be offered, and passes the audit.
  claim if result is some(rest) and @is_valid_in(district) and @nothing_changed_in(district) {
    rest.nothing_changed_in(district) and rest.is_right_for(district)
  }

  steps = @steps.filter(step => not left_out.has(step.access_point))
  around = scoring.readings_around(district, steps)
  gain = scoring.gain(district, steps, around)
  if gain <= 0 { return none }

  relied_on = relied_on_by(steps, around)
  prove every id in relied_on { relies_on(steps, district, id) }
  prove if @is_right_for(district) {
    every id in relied_on { @relied_on.has(id) }
  }

  coverage = @coverage.map(it => Coverage { ..it, is_complete: false })
  Repair { steps, gain, revision: @revision, relied_on, coverage }
}

pub spec fn Repair.steps_without(self, left_out: Set<Text>) -> [Step] {
  @steps.filter(step => not left_out.has(step.access_point))
}

pub spec fn Repair.is_rest_of(self, first: Repair, left_out: Set<Text>) -> Bool {
  @steps == first.steps_without(left_out)
    and @coverage?.scope == first.coverage?.scope
    and @coverage?.score_before == first.coverage?.score_before
    and @coverage?.is_complete != true
}

spec fn relies_on(steps: [Step], district: Plan, id: Text) -> Bool {
  any step in steps { is_near(district, step.access_point, id) }
}

spec fn is_near(district: Plan, one: Text, other: Text) -> Bool {
  one == other
    or district.readings.row((one, other)) is not none
    or district.readings.row((other, one)) is not none
}

// `around` has the measurements of what `steps` move.
fn relied_on_by(steps: [Step], around: Readings) -> List<Text> {
  claim every step in steps { result.has(step.access_point) }
  claim every pair, _ in around { result.has(pair.0) and result.has(pair.1) }
  claim every id in result { is_named_in(steps, around, id) }

  var ids = Set<Text>.of(steps.map(step => step.access_point))
  for pair, _ in around {
    invariant every step in steps { ids.has(step.access_point) }
    invariant every id in ids.keys() { is_named_in(steps, around, id) }

    ids.add(pair.0)
    ids.add(pair.1)
  }

  ids.keys().sorted()
}

spec fn is_named_in(steps: [Step], around: Readings, id: Text) -> Bool {
  any step in steps { step.access_point == id }
    or any pair, _ in around { pair.0 == id or pair.1 == id }
}

pub fn Repair.first_moved(self) -> Str { @steps[0].access_point }

pub fn Repair.moved(self) -> List<Text> { @steps.map(step => step.access_point) }

// A new measurement counts as a change, since it can bring in a neighbor that nobody knew of.
pub fn Repair.is_current(self, district: Plan) -> Bool {
  claim result == @nothing_changed_in(district)

  district.channels_revision <= @revision
    and @relied_on.all(id => district.points.get(id) is some(point) and point.revision <= @revision)
    and not @steps.any(step => district.was_measured_after(step.access_point, @revision))
}

pub spec fn Repair.nothing_changed_in(self, district: Plan) -> Bool {
  district.channels_revision <= @revision
    and every id in @relied_on {
      district.points.row(id) is some(point) and point.revision <= @revision
    }
    and every step in @steps {
      if district.losses.row(step.access_point) is some(lost_at) { lost_at <= @revision }
    }
    and every step in @steps {
      every pair: Pair {
        if district.readings.row(pair) is some(reading) and reading.revision > @revision {
          pair.0 != step.access_point and pair.1 != step.access_point
        }
      }
    }
}

// What's true of every saved offer: for as long as it isn't stale, it's right.
pub spec fn Repair.is_valid_in(self, district: Plan) -> Bool {
  district.came_through(@revision)
    and every step in @steps { @relied_on.has(step.access_point) }
    and if @nothing_changed_in(district) { @is_right_for(district) }
}

// Whether `after` is `before` with each step's channel, and all other settings as they were.
pub spec fn Repair.leads_from(self, before: Plan, after: Plan) -> Bool {
  after.channels == before.channels
    and identical(after.readings, before.readings)
    and every step in @steps {
      before.points.row(step.access_point) is some(was)
        and after.points.row(step.access_point) is some(now)
        and now.radio == Radio { ..was.radio, channel: step.to_channel }
        and (now.location, now.is_pinned, now.power_stamp)
          == (was.location, was.is_pinned, was.power_stamp)
    }
    and every id: Text {
      identical(after.points.row(id), before.points.row(id))
        or any step in @steps { step.access_point == id }
    }
}

pub fn stale_error() -> error.Error {
  error.conflict("something that this repair relied on has changed", code: "stale_repair")
}

pub fn Repair.apply(self, edit district: Plan, author: Str) {
  claim if not @nothing_changed_in(old district) { fails and identical(district, old district) }

  // A saved offer that isn't stale can always be applied, and does just what it said.
  claim if @nothing_changed_in(old district)
      and @is_valid_in(old district)
      and plan_rules.is_valid(old district) {
    succeeds
      and @leads_from(old district, district)
      and formula.score(district) == formula.score(old district) - @gain
      and clashes.none_are_hidden(old district, district)
  }

  if not @is_current(district) { fail stale_error() }

  // The moves replace the stamps that show these clashes.
  left = @steps.map(step => clashes.left_after(district, @steps, step.access_point))

  changes = @steps.map(step => Edit { access_point: step.access_point, channel: step.to_channel })
  spec is_sure = @is_valid_in(district) and plan_rules.is_valid(district)
  prove if is_sure { changes.all_distinct(it => it.access_point) }
  outcomes = district.merge_edits(changes, @revision, author)

  // This shows that no saved offer reaches the panic.
  prove if is_sure {
    every outcome in outcomes { outcome is :applied }
  }

  if outcomes.any(outcome => outcome is not :applied) {
    panic("a current repair's steps all apply")
  }

  for done, step in @steps {
    invariant if is_sure {
      every at in 0..done {
        district.kept_clashes.row(@steps[at].access_point) is some(kept)
          and kept.revision == district.revision
          and identical(kept.others, left[at])
      }
    }

    invariant every id: Text {
      identical(district.kept_clashes.row(id), (old district).kept_clashes.row(id))
        or (district.kept_clashes.row(id)?.revision == district.revision
          and any moved in @steps { moved.access_point == id })
    }

    district.keep_clashes(step.access_point, left[done])
  }

  proof {
    if is_sure {
      gains_as_foreseen(self, old district, district)
      clashes.stay_listed(self, old district, district)
    }
  }
}
