import ./towns { home, host, promised, random_city }

fn hosts_in(city: City, mask: Int) -> List<Size> {
  List
    .filled_by(city.hosts.size, position => Size(position))
    .filter(position => city.hosts[position].is_pinned or ((mask >> position) & 1) == 1)
}

test "a host adds what it would save the families who gain most, as far as they fit" {
  city = Frozen.of(City {
    neighborhoods: [home(4, 10), home(3, 10), home(0, 10)],
    hosts: [host(0, 50), host(4, 15)],
    max_trip: 9,
  })

  expect Ceiling.new(Plan.new(city, [0])).at([0, 1]) == Score { served: 30, travel: 2000 }
}

test "a host cuts the shortfall only by what's promised to those in its reach" {
  city = Frozen.of(City {
    neighborhoods: [promised(0, 40, minimum: 9), promised(20, 40, minimum: 5)],
    hosts: [host(0, 50), host(20, 50), host(21, 3)],
    max_trip: 2,
  })

  ceiling = Ceiling.new(Plan.new(city, []))
  expect [ceiling.at([0]), ceiling.at([1]), ceiling.at([2])].map(most => most.shortfall)
    == [5, 9, 11]
}

// The proofs only say that a ceiling is high enough. One that's too high makes the search slow.
test "a plan reaches its own ceiling, and no choice passes it" (seed: u64, mask: u8, other: u8) {
  city = Frozen.of(random_city(seed, max_homes: 10, max_hosts: 8, max_families: 30))
  chosen = Plan.new(city, hosts_in(city, mask))
  ceiling = Ceiling.new(chosen)
  expect ceiling.at(chosen.stops) == chosen.score()
  expect not plan.trial_score(city, hosts_in(city, other)).beats(ceiling.at(hosts_in(city, other)))
}
