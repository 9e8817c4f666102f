import ./towns { home, host }

fn two_homes() -> City {
  City {
    neighborhoods: [home(0, 5), home(9, 4)],
    hosts: [host(1, 4), host(5, 9), host(8, 9)],
    max_trip: 3,
  }
}

const from_west = Assignment { neighborhood: 0, stop: 1, families: 4, trip: 1 }
const from_east = Assignment { neighborhood: 1, stop: 0, families: 4, trip: 1 }

fn accepts(take assignments: List<Assignment>, take unserved: List<Families>) -> Bool {
  is_valid(two_homes(), [2, 0], Flow { assignments, unserved })
}

test "a plan assigns families to the chosen hosts" {
  city = two_homes()
  expect Plan.new(Frozen.of(city), [2, 0]).flow
    == Flow { assignments: [from_west, from_east], unserved: [1, 0] }
}

test "the check refuses a family that's lost or counted twice" {
  expect accepts([from_west, from_east], [1, 0])
  expect not accepts([from_west, from_east], [0, 0])
  expect not accepts([from_west, from_east], [1])
  expect not accepts([from_west, from_east, from_east], [1, 0])
}

test "the check refuses an assignment of nobody, whose trip could pass for the longest" {
  expect not accepts([Assignment { ..from_west, families: 0 }, from_east], [5, 0])
}

test "the check refuses an overfull stop" {
  expect not accepts([Assignment { ..from_west, families: 5 }, from_east], [0, 0])
}

test "the check refuses a long trip, even if it's labeled as a short one" {
  far = Assignment { neighborhood: 0, stop: 0, families: 1, trip: 8 }
  expect not accepts([far, from_west, from_east], [0, 0])
  expect not accepts([Assignment { ..far, trip: 1 }, from_west, from_east], [0, 0])
}

test "the check refuses a stop or a neighborhood that doesn't exist" {
  expect not accepts([Assignment { ..from_west, stop: 2 }, from_east], [1, 0])
  expect not accepts([Assignment { ..from_west, neighborhood: 2 }, from_east], [5, 0])
}

test "a trial scores the same as the plan that's made from it" (seed: u64) {
  city = towns.random_city(seed, max_homes: 10, max_hosts: 7, max_families: 30)
  stops = List.filled_by(city.hosts.size, position => Size(position))
  expect trial_score(city, stops) == Plan.new(Frozen.of(city), stops).score()
}
