// Checks that no assignment to the same stops is better than a given one.
//
// Suppose that each served family earns a reward, less the cost of its trip, and that each stop
// charges a toll for each family. No assignment can earn more than the tolls on full stops plus
// what each family would keep at its best stop, whatever the tolls are. So an assignment that earns
// that much is the best. (The tolls are a solution of the dual linear program.)
import ./city { City, Neighborhood }
import ./flow { Assignment, Flow, Prices }
import ./geo
import ./rules { are_at_hosts, is_allowed, is_better, served, travel }

// Wrong prices can only make this false.
pub fn is_shown_best(city: City, stops: [Size], assigned: Flow, prices: Prices) -> Bool {
  proved require are_at_hosts(city, stops), is_allowed(city, stops, assigned)
  claim if result { rules.is_best(city, stops, assigned) }

  if prices.tolls.size != stops.size { return false }
  score = flow.score(city, assigned.assignments)

  // If trips are free and the reward is 1, an assignment earns the number that it serves.
  head_count = Prices { reward: 1, tolls: bottleneck_tolls(city, stops, assigned) }
  score.served >= most_earned(city, stops, head_count, are_trips_free: true)
    and i128(prices.reward) * score.served - score.travel
      >= most_earned(city, stops, prices, are_trips_free: false)
}

// Puts a toll of 1 on each stop that an unserved family can reach, or that the users of another
// such stop can. If any of those had room, one more family could be served.
pub fn bottleneck_tolls(city: City, stops: [Size], assigned: Flow) -> List<Size> {
  claim result.size == stops.size

  var tolls = List.filled(stops.size, Size(0)), waiting = List<Size>()
  for home, families in assigned.unserved {
    if families > 0 { waiting.push(home) }
  }

  while waiting.pop() is some(home) {
    for stop, host in stops {
      if tolls[stop] == 1 { continue }
      if geo.trip(city.neighborhoods[home].at, city.hosts[host].at) > city.max_trip { continue }
      tolls[stop] = 1
      for sent in assigned.assignments {
        if sent.stop == stop { waiting.push(sent.neighborhood) }
      }
    }
  }

  tolls
}

fn most_earned(city: City, stops: [Size], prices: Prices, are_trips_free: Bool) -> i128 {
  proved require are_at_hosts(city, stops), prices.tolls.size == stops.size
  claim every other: Flow {
    if is_allowed(city, stops, other) {
      earned(other.assignments, prices.reward, are_trips_free) <= result
    }
  }

  kept = city.neighborhoods.map(home => most_kept(city, stops, prices, are_trips_free, home))
  var total = i128(0)
  for at, home in city.neighborhoods {
    invariant total == range_list(0, at).sum(i => kept[i] * city.neighborhoods[i].families)

    total += kept[at] * home.families
  }

  spec all_kept = total
  for stop, host in stops {
    invariant total
      == all_kept + range_list(0, stop).sum(i => prices.tolls[i] * city.hosts[stops[i]].capacity)

    total += i128(prices.tolls[stop]) * city.hosts[host].capacity
  }

  prove every other: Flow {
    if is_allowed(city, stops, other) {
      earned(other.assignments, prices.reward, are_trips_free) <= total
    }
  } by {
    earnings_are_shared(other.assignments, prices, are_trips_free, kept)
    sum_le(
      range_list(0, kept.size),
      i => kept[i] * rules.sent_from(other.assignments, i),
      i => kept[i] * city.neighborhoods[i].families,
    )
    sum_le(
      range_list(0, stops.size),
      i => prices.tolls[i] * rules.load(other.assignments, i),
      i => prices.tolls[i] * city.hosts[stops[i]].capacity,
    )
  }

  total
}

// Returns what a family here would keep after the trip and the toll, at the stop where that's most.
pub fn most_kept(
  city: City,
  stops: [Size],
  prices: Prices,
  are_trips_free: Bool,
  home: Neighborhood,
) -> i128 {
  proved require are_at_hosts(city, stops), prices.tolls.size == stops.size
  claim result >= 0
  claim every stop, host in stops {
    trip = geo.trip(home.at, city.hosts[host].at)
    if trip <= city.max_trip {
      result + prices.tolls[stop] >= prices.reward - if are_trips_free { 0 } else { trip.units }
    }
  }

  var most = i128(0)
  for stop, host in stops {
    trip = geo.trip(home.at, city.hosts[host].at)
    if trip > city.max_trip { continue }
    cost = if are_trips_free { 0 } else { trip.units }
    most = max(most, i128(prices.reward) - cost - prices.tolls[stop])
  }

  most
}

pub spec fn earned(assignments: [Assignment], reward: Int, are_trips_free: Bool) -> Int {
  reward * served(assignments) - if are_trips_free { 0 } else { travel(assignments) }
}

// If what's kept and the toll cover each family's earnings, they cover the total.
proof fn earnings_are_shared(
  assignments: [Assignment],
  prices: Prices,
  are_trips_free: Bool,
  kept: [i128],
) {
  require every sent in assignments {
    sent.neighborhood < kept.size
      and sent.stop < prices.tolls.size
      and kept[sent.neighborhood] + prices.tolls[sent.stop]
        >= prices.reward - if are_trips_free { 0 } else { sent.trip.units }
  }

  claim earned(assignments, prices.reward, are_trips_free)
    <= range_list(0, kept.size).sum(i => kept[i] * rules.sent_from(assignments, i))
      + range_list(0, prices.tolls.size).sum(i => prices.tolls[i] * rules.load(assignments, i))

  if assignments.last() is some(last) {
    rest = assignments[..assignments.size - 1]
    earnings_are_shared(rest, prices, are_trips_free, kept)
    sum_differs_at(
      range_list(0, kept.size),
      last.neighborhood,
      i => kept[i] * rules.sent_from(assignments, i),
      i => kept[i] * rules.sent_from(rest, i),
    )
    sum_differs_at(
      range_list(0, prices.tolls.size),
      last.stop,
      i => prices.tolls[i] * rules.load(assignments, i),
      i => prices.tolls[i] * rules.load(rest, i),
    )
  }
}
