// The weighted median: the place that makes the total distance to a set of users shortest.
import ./city { Families }
import ./geo { Point }

pub data Users { at: Point, families: Families }

// Some families at one position along a line.
data Weight { position: Int, families: Families }

// On a street grid, each coordinate can be chosen alone. Returns none if there are no families.
pub fn center(users: [Users]) -> Point? {
  claim (result is none) == every group in users { group.families == 0 }
  claim if result is some(point) { is_center(users, point) }

  if users.all(group => group.families == 0) { return none }
  latitudes = users.map(group => Weight { position: group.at.latitude, families: group.families })
  longitudes = users.map(group => Weight { position: group.at.longitude, families: group.families })
  Point {
    latitude: along_line(latitudes, geo.max_latitude),
    longitude: along_line(longitudes, geo.max_longitude),
  }
}

// At most half of the families are to the north of the point, and the same for each other side.
pub spec fn is_center(users: [Users], point: Point) -> Bool {
  total = users.sum(group => group.families)
  north = users.sum(group => if group.at.latitude > point.latitude { group.families } else { 0 })
  south = users.sum(group => if group.at.latitude < point.latitude { group.families } else { 0 })
  east = users.sum(group => if group.at.longitude > point.longitude { group.families } else { 0 })
  west = users.sum(group => if group.at.longitude < point.longitude { group.families } else { 0 })
  2 * north <= total and 2 * south <= total and 2 * east <= total and 2 * west <= total
}

// Bisects for the lowest position that has at most half of the families above it.
fn along_line(weights: [Weight], bound: Size) -> Int {
  proved require every weight in weights { -bound <= weight.position <= bound }
  claim -bound <= result <= bound
  claim 2 * below(weights, result) <= weights.sum(weight => weight.families)
  claim 2 * above(weights, result) <= weights.sum(weight => weight.families)
  claim every other: Int { travel(weights, result) <= travel(weights, other) }

  total = weights.sum(weight => weight.families)
  var low: Int = -bound, high: Int = bound
  while low < high {
    invariant -bound <= low <= high <= bound
    invariant 2 * below(weights, low) <= total and 2 * above(weights, high) <= total

    middle = low + (high - low) / 2
    beyond = weights.sum(weight => if weight.position > middle { weight.families } else { 0 })
    proof splits(weights, middle)
    if 2 * beyond <= total { high = middle } else { low = middle + 1 }
  }

  prove every other: Int { travel(weights, low) <= travel(weights, other) } by {
    cost_of_moving(weights, low, other)
  }

  low
}

spec fn travel(weights: [Weight], to: Int) -> Int {
  weights.sum(weight => weight.families * max(weight.position - to, to - weight.position))
}

spec fn below(weights: [Weight], position: Int) -> Int {
  weights.sum(weight => if weight.position < position { weight.families } else { 0 })
}

spec fn above(weights: [Weight], position: Int) -> Int {
  weights.sum(weight => if weight.position > position { weight.families } else { 0 })
}

proof fn splits(weights: [Weight], position: Int) {
  claim below(weights, position + 1) + above(weights, position)
    == weights.sum(weight => weight.families)
}

// A move saves at most its length for each family ahead, and costs its length for all the others.
proof fn cost_of_moving(weights: [Weight], from: Int, to: Int) {
  spec total = weights.sum(weight => weight.families)
  spec added = travel(weights, to) - travel(weights, from)
  claim if to >= from { added >= (to - from) * (total - 2 * above(weights, from)) }
  claim if to <= from { added >= (from - to) * (total - 2 * below(weights, from)) }

  if weights.size > 0 { cost_of_moving(weights[..weights.size - 1], from, to) }
}
