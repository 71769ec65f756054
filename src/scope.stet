// The part of the plan that a building's repair is asked for, and how much of it may change.
import json { Json }
import ./access_point { AccessPoint, Floor, Label }
import ./channels { Band }
import ./network { Network }

pub const max_unpinned = 500

pub type ChangeLimit = Int where 1 <= it <= 500

pub data Scope { building: Label, floor: Floor?, band: Band?, max_changes: ChangeLimit }
pub Scope is Json { writes_null = true }

pub fn Scope.new(
  building: Label,
  floor: Floor? = none,
  band: Band? = none,
  max_changes: ChangeLimit? = none,
) -> Scope {
  Scope { building, floor, band, max_changes: max_changes else 500 }
}

pub fn Scope.covers(self, point: AccessPoint) -> Bool {
  point.location.building == @building
    and (@floor is none or @floor == point.location.floor)
    and (@band is none or @band == point.radio.band)
}

// Adds up the links that have at least one end in the scope.
pub fn Scope.score_in(self, graph: Network) -> Int {
  is_covered = graph.nodes.map(node => @covers(node.point))
  graph.links.sum(link => {
    if is_covered[link.listener] or is_covered[link.source] { graph.cost(link) } else { 0 }
  })
}
