// The rules of NOTES.md, as terms for claims. `stops` has the position of each stop's host.
import ./city { City }
import ./flow { Assignment, Flow, Score }
import ./geo

// Every stop is at a listed host, and no host has two.
pub spec fn are_at_hosts(city: City, stops: [Size]) -> Bool {
  (every host in stops { host < city.hosts.size })
    and (every i in 0..stops.size {
      every j in 0..i { stops[i] != stops[j] }
    })
}

pub spec fn are_same_hosts(a: [Size], b: [Size]) -> Bool {
  (every host in a { b.has(host) }) and every host in b { a.has(host) }
}

// Every pinned host has a stop.
pub spec fn keeps_pins(city: City, stops: [Size]) -> Bool {
  every host in 0..city.hosts.size {
    if city.hosts[host].is_pinned { stops.has(host) }
  }
}

pub spec fn differs_only_in_minimums(a: City, b: City) -> Bool {
  a.hosts == b.hosts
    and a.max_trip == b.max_trip
    and a.neighborhoods.size == b.neighborhoods.size
    and every at, home in a.neighborhoods {
      other = b.neighborhoods[at]
      home.name == other.name and home.at == other.at and home.families == other.families
    }
}

// The families are assigned to these stops in a way that's allowed, though it may be a poor one.
pub spec fn is_allowed(city: City, stops: [Size], assigned: Flow) -> Bool {
  trips_are_within_limit(city, stops, assigned)
    and counts_every_family(city, assigned)
    and loads_fit(city, stops, assigned)
}

// Each assignment gives the true trip from its neighborhood to its host, which is within the limit.
pub spec fn trips_are_within_limit(city: City, stops: [Size], assigned: Flow) -> Bool {
  every sent in assigned.assignments {
    city.neighborhoods.get(sent.neighborhood) is some(home)
      and stops.get(sent.stop) is some(position)
      and city.hosts.get(position) is some(host)
      and sent.trip == geo.trip(home.at, host.at)
      and sent.trip <= city.max_trip
  }
}

// A neighborhood's assigned and unserved families add up to all of its families.
pub spec fn counts_every_family(city: City, assigned: Flow) -> Bool {
  assigned.unserved.size == city.neighborhoods.size and every home in 0..city.neighborhoods.size {
    sent_from(assigned.assignments, home) + assigned.unserved[home]
      == city.neighborhoods[home].families
  }
}

// No stop is sent more families than its host's capacity.
pub spec fn loads_fit(city: City, stops: [Size], assigned: Flow) -> Bool {
  every stop in 0..stops.size {
    city.hosts.get(stops[stop]) is some(host) and load(assigned.assignments, stop) <= host.capacity
  }
}

// No allowed way of assigning the families to these stops is better.
pub spec fn is_best(city: City, stops: [Size], assigned: Flow) -> Bool {
  every other: Flow {
    if is_allowed(city, stops, other) { not is_better(city, other, assigned) }
  }
}

// These could be the hosts of a plan with `count` stops.
pub spec fn is_choice(city: City, stops: [Size], count: Int) -> Bool {
  are_at_hosts(city, stops) and keeps_pins(city, stops) and stops.size == count
}

// The number of ways to choose `count` things out of `total`, in any order, by Pascal's rule.
pub spec fn ways(total: Int, count: Int) -> Int {
  claim result >= 0
  claim if 0 <= total < count { result == 0 }

  if count == 0 { return 1 }
  if total <= 0 { return 0 }
  ways(total - 1, count - 1) + ways(total - 1, count)
}

pub spec fn has_few_choices(city: City, count: Int) -> Bool {
  ways(city.hosts.size - city.pinned_count(), count - city.pinned_count()) <= 20_000
}

// No choice of `count` hosts is better, however the families are assigned to them.
pub spec fn is_best_of_all(city: City, count: Int, assigned: Flow) -> Bool {
  every stops: List<Size> {
    every other: Flow {
      if is_choice(city, stops, count) and is_allowed(city, stops, other) {
        not is_better(city, other, assigned)
      }
    }
  }
}

pub spec fn sent_from(assignments: [Assignment], neighborhood: Int) -> Int {
  assignments.sum(sent => if sent.neighborhood == neighborhood { sent.families } else { 0 })
}

pub spec fn load(assignments: [Assignment], stop: Int) -> Int {
  assignments.sum(sent => if sent.stop == stop { sent.families } else { 0 })
}

pub spec fn served(assignments: [Assignment]) -> Int { assignments.sum(sent => sent.families) }

// The sum of every served family's trip, in hundredths of a mile.
pub spec fn travel(assignments: [Assignment]) -> Int {
  assignments.sum(sent => sent.families * sent.trip.units)
}

// How many more of a neighborhood's families would have to be served to reach its minimum.
pub spec fn shortfall_at(city: City, assignments: [Assignment], home: Int) -> Int {
  max((city.neighborhoods.get(home)?.minimum else 0) - sent_from(assignments, home), 0)
}

pub spec fn shortfall(city: City, assignments: [Assignment]) -> Int {
  range_list(0, city.neighborhoods.size).sum(home => shortfall_at(city, assignments, home))
}

// `a` has less shortfall than `b`. Or else it has as much, and serves more families, or as many
// with less travel.
pub spec fn is_better(city: City, a: Flow, b: Flow) -> Bool {
  if shortfall(city, a.assignments) != shortfall(city, b.assignments) {
    return shortfall(city, a.assignments) < shortfall(city, b.assignments)
  }

  served(a.assignments) > served(b.assignments)
    or (served(a.assignments) == served(b.assignments)
      and travel(a.assignments) < travel(b.assignments))
}

// The flow is no better than this score.
pub spec fn is_at_most(city: City, assigned: Flow, most: Score) -> Bool {
  if shortfall(city, assigned.assignments) != most.shortfall {
    return shortfall(city, assigned.assignments) > most.shortfall
  }

  served(assigned.assignments) < most.served
    or (served(assigned.assignments) == most.served and travel(assigned.assignments) >= most.travel)
}

// The served and the unserved are all of the city's families.
pub proof fn totals_add_up(city: City, stops: [Size], assigned: Flow) {
  require is_allowed(city, stops, assigned)
  claim served(assigned.assignments) + assigned.unserved.sum()
    == city.neighborhoods.sum(home => home.families)

  served_by_neighborhood(assigned.assignments, city.neighborhoods.size)
}

proof fn served_by_neighborhood(assignments: [Assignment], count: Int) {
  require every sent in assignments { sent.neighborhood < count }
  claim served(assignments) == range_list(0, count).sum(home => sent_from(assignments, home))

  if assignments.last() is some(last) {
    rest = assignments[..assignments.size - 1]
    served_by_neighborhood(rest, count)
    sum_differs_at(
      range_list(0, count),
      last.neighborhood,
      home => sent_from(assignments, home),
      home => sent_from(rest, home),
    )
  }
}

// Whatever can be done with some stops can be done with the same ones in another order.
pub proof fn order_is_ignored(city: City, stops: [Size], reordered: [Size], assigned: Flow) {
  require are_at_hosts(city, stops), are_at_hosts(city, reordered), are_same_hosts(stops, reordered)
  require reordered.size <= 1 << 48, is_allowed(city, stops, assigned)
  claim any other: Flow {
    is_allowed(city, reordered, other)
      and shortfall(city, other.assignments) == shortfall(city, assigned.assignments)
      and served(other.assignments) == served(assigned.assignments)
      and travel(other.assignments) == travel(assigned.assignments)
  }

  places = stops.map(host => Size(reordered.find(host) else 0))
  prove every stop, host in stops {
    places[stop] < reordered.size and reordered[places[stop]] == host
  }

  renumbered = Flow {
    ..assigned,
    assignments: assigned.assignments.map(sent => Assignment { ..sent, stop: places[sent.stop] }),
  }

  prove trips_are_within_limit(city, reordered, renumbered)

  // Each family goes to the same host as before, so this is the other flow.
  prove is_allowed(city, reordered, renumbered)
}

pub proof fn best_in_any_order(city: City, stops: [Size], reordered: [Size], assigned: Flow) {
  require are_at_hosts(city, stops), are_at_hosts(city, reordered), are_same_hosts(stops, reordered)
  require stops.size <= 1 << 48, is_best(city, stops, assigned)
  claim is_best(city, reordered, assigned)

  prove every other: Flow {
    if is_allowed(city, reordered, other) { not is_better(city, other, assigned) }
  } by {
    order_is_ignored(city, reordered, stops, other)
  }
}
