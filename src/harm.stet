// What a shorter offer would do to the access points that were left out of it.
import json { Json }
import ./formula
import ./plan { Plan }
import ./repair { Step }
import ./scoring

pub data Harm { access_point: Text, rises_by: Int }
pub Harm is Json

// Returns those of `ids` whose own interference `steps` would raise, in order of id.
pub fn among(ids: Set<Text>, district: Plan, steps: [Step]) -> List<Harm> {
  claim every it in result {
    ids.has(it.access_point)
      and it.rises_by > 0
      and it.rises_by == formula.rise_at(district, it.access_point, steps)
  }

  claim every id in ids {
    if formula.rise_at(district, id, steps) > 0 {
      any it in result { it.access_point == id }
    }
  }

  ids.keys()
    .sorted()
    .map(id => Harm { access_point: id, rises_by: rise_at(district, id, steps) })
    .filter(it => it.rises_by > 0)
}

fn rise_at(district: Plan, id: Text, steps: [Step]) -> Int {
  claim result == formula.rise_at(district, id, steps)

  pairs = district.pairs_with(id)
  proof formula.rise_is_local(district, id, steps, pairs)
  pairs.sum(pair => scoring.cost(district, pair, steps) - scoring.cost(district, pair, []))
}
