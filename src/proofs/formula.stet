// The proofs that a repair's gain depends only on the rows around it.
part of formula

pub spec fn moves_either(steps: [Step], pair: Pair) -> Bool {
  any step in steps { step.access_point == pair.0 or step.access_point == pair.1 }
}

// Only the measurements of what's moved count toward the gain.
pub proof fn gain_is_local(district: Plan, steps: [Step], pairs: List<Pair>) {
  require pairs.all_distinct(pair => pair)
  require every pair: Pair {
    if district.readings.row(pair) is not none and moves_either(steps, pair) { pairs.has(pair) }
  }

  claim gain(district, steps)
    == pairs.sum(pair => cost(district, pair, []) - cost(district, pair, steps))

  sums_agree(
    district.readings.contents().keys(),
    pairs,
    pair => cost(district, pair, []) - cost(district, pair, steps),
  )
}

pub proof fn rise_is_local(district: Plan, id: Text, steps: [Step], pairs: List<Pair>) {
  require pairs.all_distinct(pair => pair)
  require every pair: Pair {
    pairs.has(pair) == (district.readings.row(pair) is not none and (pair.0 == id or pair.1 == id))
  }

  claim rise_at(district, id, steps)
    == pairs.sum(pair => cost(district, pair, steps) - cost(district, pair, []))

  sums_agree(district.readings.contents().keys(), pairs, pair => rise_by(district, id, pair, steps))
}

// The gain depends only on the table, the measurements of what's moved, and both ends of those.
pub proof fn gain_is_kept(before: Plan, after: Plan, steps: [Step]) {
  require after.channels == before.channels
  require every pair: Pair {
    if moves_either(steps, pair) {
      after.readings.row(pair) == before.readings.row(pair)
        and if before.readings.row(pair) is not none {
          after.points.row(pair.0) == before.points.row(pair.0)
            and after.points.row(pair.1) == before.points.row(pair.1)
        }
    }
  }

  claim gain(after, steps) == gain(before, steps)

  // Each gain is a sum of savings, and each pair saves the same in both plans.
  gain_adds_up(before, steps)
  gain_adds_up(after, steps)

  prove every pair: Pair { saving(after, pair, steps) == saving(before, pair, steps) }

  sums_agree(
    before.readings.contents().keys(),
    after.readings.contents().keys(),
    pair => saving(before, pair, steps),
  )
}

spec fn saving(district: Plan, pair: Pair, steps: [Step]) -> Int {
  cost(district, pair, []) - cost(district, pair, steps)
}

proof fn gain_adds_up(district: Plan, steps: [Step]) {
  claim gain(district, steps)
    == district.readings.contents().keys().sum(pair => saving(district, pair, steps))
}

// Two lists of pairs have the same sum if they differ only in order, and in pairs that add nothing.
pub proof fn sums_agree(some_pairs: [Pair], others: [Pair], amount: fn(Pair) -> Int) {
  require some_pairs.all_distinct(pair => pair), others.all_distinct(pair => pair)
  require every pair in some_pairs { amount(pair) == 0 or others.has(pair) }
  require every pair in others { amount(pair) == 0 or some_pairs.has(pair) }
  claim some_pairs.sum(amount) == others.sum(amount)
  decreases some_pairs.size

  last = some_pairs.last() else return
  rest = some_pairs[..some_pairs.size - 1]
  match others.find(last) {
    some(at) => sums_agree(rest, others.without(at), amount)
    none => sums_agree(rest, others, amount)
  }
}
