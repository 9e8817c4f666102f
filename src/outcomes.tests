import ./flow
import ./towns

fn every_outcome(city: City) -> List<Outcome> { choose(city, city.pinned_count(), city.hosts.size) }

test "the plan without minimums is the one that a city with none gets" (seed: u64) {
  city = towns.random_city(seed, max_homes: 10, max_hosts: 6, max_families: 30)
  var plain = copy city
  for edit place in plain.neighborhoods { place.minimum = 0 }
  expect every_outcome(city).map(outcome => outcome.without else outcome.chosen)
    == every_outcome(plain).map(outcome => outcome.chosen)
}

// Of 52 hosts, there are too many ways to choose 3.
test "beyond the limit, a plan is never worse than the one without minimums" {
  city = towns.tight_city(u64(each(0..30)), home_count: 12, host_count: 52)
  for outcome in choose(city, 0, extra: 4) {
    plain = outcome.without else outcome.chosen
    expect not flow.score(city, plain.flow.assignments).beats(outcome.chosen.score())
  }
}

test "the hosts that are found without minimums are taken up where the local search misses them" {
  city = towns.tight_city(1, home_count: 12, host_count: 52)
  expect choose(city, 3, extra: 0)[0].chosen.beats(search.plans_up_to(city, 3)[3])
    == city.has_minimums()
}
