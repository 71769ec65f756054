import ../audit
import ../edits { Edit }
import ../model { DrawnPlan, Name, plain_score }
import ../repair { Step, edit_one, expect_harmless, find, find_in }
import ../samples { heard, noon, plan_with, sample_channels }
import ../scope { Scope }

// p is pinned, and there are two channels, so q can only get clear of it by taking r's.
test "half of a swap is only a repair if it lowers the score by itself" {
  (signal, gain) = each((-51, some(20)), (-50, none), (-49, none))
  var district = plan_with([("p", 1), ("q", 1), ("r", 6)])
  district.set_channels([sample_channels[0], sample_channels[2]])
  district.set_pinned("p", true)
  _ = district.record("p", "q", heard(-50), noon)
  _ = district.record("q", "r", heard(signal), noon)
  whole = find(district, "q") else panic("q and r can swap")
  expect whole.moved() == ["q", "r"]
  expect whole.without(Set.of(["r"]), district)?.gain == gain
  expect whole.without(Set.of(["q"]), district) is none
}

test "the rest of a repair gains what its steps would as edits, or is none if they'd gain nothing" (
  drawn: DrawnPlan,
  is_left_out: [Bool; 5],
) {
  district = drawn.build()
  var found = Name.all.filter_map(name => find(district, name.name))
  if find_in(district, Scope("Lincoln")) is :found(large) { found.push(large) }

  for whole in found {
    var left_out = Set<Text>(), kept = List<Step>(), after = copy district
    for at, step in whole.steps {
      if is_left_out[at] {
        left_out.add(step.access_point)
      } else {
        kept.push(step)
        edit_one(edit after, Edit { access_point: step.access_point, channel: step.to_channel })
      }
    }

    gain = plain_score(district) - plain_score(after)
    match whole.without(left_out, district) {
      some(shorter) => {
        expect shorter.steps == kept and shorter.gain == gain and audit.passes(shorter, district)
        expect_harmless(shorter, district)
      }
      none => expect gain <= 0
    }
  }
}
