import ./flow { Score }
import ./outcomes
import ./towns { home, host, random_city }

fn score_at(city: City, stops: [Size]) -> Score {
  flow.score(city, flow.assign(city, plan.sites(city, stops)).assignments)
}

// The plans as the command finds them, with those for no minimums as their rivals.
fn full_plans_up_to(city: City, most: Size) -> List<Plan> {
  plans_up_to(city, most, outcomes.plans_without_minimums(city, most))
}

// The plans as they would be if there were too many choices to consider them all.
fn local_plans_up_to(city: City, most: Size) -> List<Plan> {
  var plans: List<Plan> = [only_pinned(city)]
  for last in 0..most - city.pinned_count() { plans.push(grow_locally(plans[last])) }
  plans
}

// Every small city has few choices, which would hide a mistake in the local search, so try both.
fn either_plans_up_to(city: City, most: Size) -> List<Plan> {
  if each(false, true) { local_plans_up_to(city, most) } else { full_plans_up_to(city, most) }
}

test "the first stop moves aside for the second" {
  city = City {
    neighborhoods: [home(0, 9), home(5, 2), home(10, 9)],
    hosts: [host(0, 50), host(5, 50), host(10, 50)],
    max_trip: 30,
  }

  expect either_plans_up_to(city, 3).map(found => "{found.stops.sorted()}")
    == ["[]", "[1]", "[0, 2]", "[0, 1, 2]"]
}

test "moving to the medians finds a pair of hosts that no single swap leads to" {
  city = City {
    neighborhoods: [home(1, 2, north: 7), home(5, 5, north: 1), home(6, 1, north: 1)],
    hosts: [host(7, 6, north: 3), host(4, 3), host(0, 7, north: 1), host(3, 3, north: 6)],
    max_trip: 13,
  }

  plans = either_plans_up_to(city, 2)
  expect plans[2].stops == [0, 3] and plans[2].score() == best_of_every_choice(city, 2)
  expect plans[2].beats(swap_hosts(add_best_host(plans[1])))
}

test "a roomy host is chosen over a small one at the median" {
  city = City { neighborhoods: [home(0, 40)], hosts: [host(0, 10), host(2, 40)], max_trip: 3 }
  expect either_plans_up_to(city, 1)[1].stops == [1]
}

test "of two equally good hosts, the earlier row gets the stop" {
  side = each(-1, 1)
  city = City { neighborhoods: [home(0, 5)], hosts: [host(side, 9), host(-side, 9)], max_trip: 3 }
  expect either_plans_up_to(city, 1)[1].stops == [0]
}

test "the earlier row gets the stop though an equally good host is nearer the median" {
  city = City {
    neighborhoods: [home(0, 1), home(4, 1)],
    hosts: [host(3, 9, north: 1), host(1, 9, north: 1)],
    max_trip: 9,
  }

  expect score_at(city, [0]) == score_at(city, [1])
  expect either_plans_up_to(city, 1)[1].stops == [0]
}

test "a host isn't closed when just adding a stop is as good" {
  city = City {
    neighborhoods: [home(5, 2, north: 4), home(5, 3), home(0, 2, north: 6)],
    hosts: [host(3, 20, north: 4), host(5, 20, north: 4), host(6, 20, north: 1)],
    max_trip: 20,
  }

  expect score_at(city, [0, 2]) == score_at(city, [1, 2])
  expect either_plans_up_to(city, 2).map(found => "{found.stops}") == ["[]", "[1]", "[1, 2]"]
}

test "a host isn't closed for nothing along with a move that helps" {
  city = City {
    neighborhoods: [home(2, 2, 7), home(4, 2, 5), home(1, 2, 5), home(2, 1, 3), home(7, 1, 1)],
    hosts: [
      host(7, 3, 2),
      host(7, 3, 7),
      host(2, 20, 1),
      host(5, 3, 4),
      host(6, 20, 7),
      host(5, 3, 5),
      host(4, 20, 2),
    ],
    max_trip: 8,
  }

  plans = local_plans_up_to(city, 3)
  expect score_at(city, [0, 2, 5]) == score_at(city, [2, 4, 5])
  expect plans[2].stops == [6, 4] and plans[3].stops.sorted() == [2, 4, 5]
  expect full_plans_up_to(city, 2)[2].beats(plans[2])
}

test "a pinned stop stays where nobody can reach it" {
  city = City {
    neighborhoods: [home(0, 40)],
    hosts: [host(0, 50), host(9, 50, is_pinned: true)],
    max_trip: 3,
  }

  expect either_plans_up_to(city, 2).map(found => "{found.stops}") == ["[1]", "[1, 0]"]
}

test "no added stop and no single move would do better" (seed: u64) {
  city = random_city(seed, max_homes: 10, max_hosts: 7, max_families: 30)
  plans = either_plans_up_to(city, city.hosts.size)
  for position, found in plans {
    for free in 0..city.hosts.size {
      if found.stops.has(free) { continue }
      next = plans[position + 1].score()
      expect not found.score().beats(next)
      expect not score_at(city, found.stops + [free]).beats(next)
      for closed in found.stops {
        if city.hosts[closed].is_pinned { continue }
        expect not score_at(city, found.stops.filter(open => open != closed) + [free])
          .beats(found.score())
      }
    }
  }
}

test "the plan priced for an extra stop is the one found by asking for that many" (seed: u64) {
  city = random_city(seed, max_homes: 10, max_hosts: 6, max_families: 30)
  for position, priced in full_plans_up_to(city, city.hosts.size) {
    asked = full_plans_up_to(city, priced.stops.size)
    expect asked[position].stops == priced.stops and asked[position].flow == priced.flow
  }
}

fn every_choice(city: City, count: Size) -> List<List<Size>> {
  var all = List<List<Size>>()
  for mask in 0..(1 << city.hosts.size) {
    var stops = List<Size>()
    for position, site in city.hosts {
      if site.is_pinned or ((mask >> position) & 1) == 1 { stops.push(position) }
    }

    if stops.size == count { all.push(stops) }
  }

  all
}

fn best_of_every_choice(city: City, count: Size) -> Score {
  var best = score_at(city, [])
  for stops in every_choice(city, count) {
    score = score_at(city, stops)
    if score.beats(best) { best = score }
  }

  best
}

// A local search can't promise this of every city, but a change that loses one of these is worse.
test "in 300 small cities, the search matches the best of every choice of hosts" {
  city = random_city(u64(each(0..300)), max_homes: 12, max_hosts: 9, max_families: 30)
  for found in either_plans_up_to(city, city.hosts.size) {
    expect found.score() == best_of_every_choice(city, found.stops.size)
  }
}

test "with 30 neighborhoods and 12 hosts, no other choice of up to 4 is better" {
  var city = towns.tight_city(u64(each(0..30)), home_count: 30, host_count: 12)
  city.hosts[5].is_pinned = each(false, true)
  for found in full_plans_up_to(city, 4) {
    expect found.score() == best_of_every_choice(city, found.stops.size)
  }
}

test "no choice is better, or as good with fewer hosts closed" (seed: u64) {
  city = random_city(seed, max_homes: 6, max_hosts: 8, max_families: 3)
  plans = full_plans_up_to(city, city.hosts.size)
  for position, after in plans[1..] {
    before = plans[position].stops
    for stops in every_choice(city, after.stops.size) {
      score = score_at(city, stops)
      expect not score.beats(after.score())
      if score != after.score() { continue }
      expect before.count(open => stops.has(open)) <= before.count(open => after.stops.has(open))
    }
  }
}

// Of 17 hosts, there are too many ways to choose 8 or 9, but not 7 or 10.
test "across the limit and back, an extra stop is as priced, and moves nothing without a gain" {
  city = towns.tight_city(u64(each(0..3)), home_count: 30, host_count: 17)
  rivals = outcomes.plans_without_minimums(city, 10)
  plans = plans_up_to(city, 10, rivals)
  expect full_plans_up_to(city, 8) == plans[..9]
  for count in 7..=10 {
    (before, after) = (plans[count - 1], plans[count])
    expect not before.beats(after)
    if count is 8 | 9 { expect after == grow_locally(before, rivals.get(count)) }

    for closed in before.stops.filter(open => not after.stops.has(open)) {
      expect after.beats(add_best_host(before))
      for stop, opened in after.stops {
        expect before.stops.has(opened) or after.beats(after.with_stop_moved(stop, closed))
      }
    }
  }
}

test "a rival's hosts are taken up where the local search misses them" {
  city = towns.tight_city(1, home_count: 12, host_count: 52)
  plans = full_plans_up_to(city, 3)
  expect plans[3].beats(grow(plans[2])) == city.has_minimums()
}
