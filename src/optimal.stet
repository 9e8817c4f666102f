// Checks that no assignment to the same stops is better than a given one.
//
// Suppose that each served family earns a reward, less the cost of its trip, that each family of
// shortfall is fined, and that each stop charges a toll for each family. No assignment can earn
// more than the tolls on full stops plus what each neighborhood would keep at its best stop,
// whatever the tolls are. So an assignment that earns that much is the best. (The tolls are a
// solution of the dual linear program.)
import ./city { City, Neighborhood }
import ./flow { Assignment, Flow, Prices, Rates }
import ./geo { Miles }
import ./rules { are_at_hosts, is_allowed, is_better, served, shortfall, travel }

// Wrong prices can only make this false.
pub fn is_shown_best(city: City, stops: [Size], assigned: Flow, prices: Prices) -> Bool {
  proved require are_at_hosts(city, stops), is_allowed(city, stops, assigned)
  claim if result { rules.is_best(city, stops, assigned) }

  if prices.tolls.size != stops.size or prices.rates.are_trips_free { return false }
  score = flow.score(city, assigned.assignments)
  earnings = i128(prices.rates.reward) * score.served
    - i128(prices.rates.fine) * score.shortfall
    - score.travel

  // None has less shortfall, and none serves more. So of those that tie, one that earned no more
  // would have no less travel.
  (score.shortfall == 0
      or -score.shortfall >= most_earned(city, stops, shortfall_prices(city, stops, assigned)))
    and score.served >= most_earned(city, stops, head_count_prices(city, stops, assigned))
    and earnings >= most_earned(city, stops, prices)
}

// At these prices, an assignment loses its shortfall, and earns nothing.
pub fn shortfall_prices(city: City, stops: [Size], assigned: Flow) -> Prices {
  claim result.rates == Rates { reward: 0, fine: 1, are_trips_free: true }
  claim result.tolls.size == stops.size

  is_left_out = flow.shortfalls(city, assigned.assignments).map(families => families > 0)
  Prices {
    rates: Rates { reward: 0, fine: 1, are_trips_free: true },
    tolls: bottleneck_tolls(city, stops, assigned, is_left_out),
  }
}

// At these prices, an assignment earns the number that it serves.
pub fn head_count_prices(city: City, stops: [Size], assigned: Flow) -> Prices {
  claim result.rates == Rates { reward: 1, fine: 0, are_trips_free: true }
  claim result.tolls.size == stops.size

  is_left_out = assigned.unserved.map(families => families > 0)
  Prices {
    rates: Rates { reward: 1, fine: 0, are_trips_free: true },
    tolls: bottleneck_tolls(city, stops, assigned, is_left_out),
  }
}

// Puts a toll of 1 on each stop that a neighborhood that's left out can reach, or that the users of
// another such stop can. If any of those had room, one more of its families could be served.
fn bottleneck_tolls(city: City, stops: [Size], assigned: Flow, is_left_out: [Bool]) -> List<Size> {
  claim result.size == stops.size

  var tolls = List.filled(stops.size, Size(0)), waiting = List<Size>()
  for home in 0..is_left_out.size {
    if is_left_out[home] { waiting.push(home) }
  }

  while waiting.pop() is some(home) {
    for stop, host in stops {
      if tolls[stop] == 1 { continue }
      if geo.trip(city.neighborhoods[home].at, city.hosts[host].at) > city.max_trip { continue }
      tolls[stop] = 1
      for sent in assigned.assignments {
        if sent.stop == stop { waiting.push(sent.neighborhood) }
      }
    }
  }

  tolls
}

fn most_earned(city: City, stops: [Size], prices: Prices) -> i128 {
  proved require are_at_hosts(city, stops), prices.tolls.size == stops.size
  claim every other: Flow {
    if is_allowed(city, stops, other) { earned(city, other.assignments, prices.rates) <= result }
  }

  kept = city.neighborhoods.map(home => most_kept(city, stops, prices, home))
  var total = total_kept(city, kept)
  for stop, host in stops {
    total += i128(prices.tolls[stop]) * city.hosts[host].capacity
  }

  prove every other: Flow {
    if is_allowed(city, stops, other) { earned(city, other.assignments, prices.rates) <= total }
  } by {
    earnings_are_covered(city, stops, other, prices.rates, prices.tolls, kept)
  }

  total
}

// Returns what a family here would keep after the trip and the toll, at the stop where that's most.
// It may be a loss, but never more than the fine for leaving the family out.
pub fn most_kept(city: City, stops: [Size], prices: Prices, home: Neighborhood) -> Int {
  proved require are_at_hosts(city, stops), prices.tolls.size == stops.size
  claim result >= -prices.rates.fine
  claim every stop, host in stops {
    trip = geo.trip(home.at, city.hosts[host].at)
    if trip <= city.max_trip { result + prices.tolls[stop] >= pay_for(prices.rates, trip) }
  }

  var most = -Int(prices.rates.fine)
  for stop, host in stops {
    trip = geo.trip(home.at, city.hosts[host].at)
    if trip > city.max_trip { continue }
    most = max(most, pay(prices.rates, trip) - prices.tolls[stop])
  }

  most
}

// Returns what a family earns by making this trip.
pub fn pay(rates: Rates, trip: Miles) -> Int {
  claim result == pay_for(rates, trip)

  Int(rates.reward) - if rates.are_trips_free { 0 } else { trip.units }
}

// `kept` has what one family keeps, for each neighborhood.
pub fn total_kept(city: City, kept: [Int]) -> i128 {
  proved require kept.size == city.neighborhoods.size
  claim result == kept_by_all(city, kept)

  var total = i128(0)
  for at, home in city.neighborhoods {
    total += i128(kept[at]) * if kept[at] >= 0 { home.families } else { home.minimum }
  }

  total
}

// The most that a whole neighborhood keeps. Only the families that it's promised have to take a
// loss.
pub spec fn kept_by(home: Neighborhood, kept: Int) -> Int {
  if kept >= 0 { kept * home.families } else { kept * home.minimum }
}

pub spec fn kept_by_all(city: City, kept: [Int]) -> Int {
  require kept.size == city.neighborhoods.size

  range_list(0, kept.size).sum(i => kept_by(city.neighborhoods[i], kept[i]))
}

pub spec fn pay_for(rates: Rates, trip: Miles) -> Int {
  rates.reward - if rates.are_trips_free { 0 } else { trip.units }
}

pub spec fn earned(city: City, assignments: [Assignment], rates: Rates) -> Int {
  paid(assignments, rates) - rates.fine * shortfall(city, assignments)
}

spec fn paid(assignments: [Assignment], rates: Rates) -> Int {
  rates.reward * served(assignments) - if rates.are_trips_free { 0 } else { travel(assignments) }
}

// If what's kept and the toll cover each family's pay, then no more is earned than the
// neighborhoods can keep and the stops can charge.
pub proof fn earnings_are_covered(
  city: City,
  stops: [Size],
  assigned: Flow,
  rates: Rates,
  tolls: [Size],
  kept: [Int],
) {
  require are_at_hosts(city, stops), is_allowed(city, stops, assigned)
  require tolls.size == stops.size, kept.size == city.neighborhoods.size
  require every amount in kept { amount >= -rates.fine }
  require every sent in assigned.assignments {
    kept[sent.neighborhood] + tolls[sent.stop] >= pay_for(rates, sent.trip)
  }

  claim earned(city, assigned.assignments, rates)
    <= kept_by_all(city, kept)
      + range_list(0, stops.size).sum(i => tolls[i] * city.hosts[stops[i]].capacity)

  pay_is_shared(assigned.assignments, rates, tolls, kept)
  losses_are_capped(city, assigned, rates.fine, kept, kept.size)
  sum_le(
    range_list(0, stops.size),
    i => tolls[i] * rules.load(assigned.assignments, i),
    i => tolls[i] * city.hosts[stops[i]].capacity,
  )
}

// Serving fewer than a minimum saves no more in losses than it costs in fines.
proof fn losses_are_capped(city: City, assigned: Flow, fine: Int, kept: [Int], count: Int) {
  require rules.counts_every_family(city, assigned), fine >= 0
  require 0 <= count <= kept.size, kept.size == city.neighborhoods.size
  require every amount in kept { amount >= -fine }
  claim range_list(0, count).sum(i => kept[i] * rules.sent_from(assigned.assignments, i))
      - fine * range_list(0, count).sum(i => rules.shortfall_at(city, assigned.assignments, i))
    <= range_list(0, count).sum(i => kept_by(city.neighborhoods[i], kept[i]))

  if count > 0 {
    last = count - 1
    losses_are_capped(city, assigned, fine, kept, last)
    prove kept[last] * rules.sent_from(assigned.assignments, last)
        - fine * rules.shortfall_at(city, assigned.assignments, last)
      <= kept_by(city.neighborhoods[last], kept[last])
  }
}

// If what's kept and the toll cover each family's pay, they cover the total.
proof fn pay_is_shared(assignments: [Assignment], rates: Rates, tolls: [Size], kept: [Int]) {
  require every sent in assignments {
    sent.neighborhood < kept.size
      and sent.stop < tolls.size
      and kept[sent.neighborhood] + tolls[sent.stop] >= pay_for(rates, sent.trip)
  }

  claim paid(assignments, rates)
    <= range_list(0, kept.size).sum(i => kept[i] * rules.sent_from(assignments, i))
      + range_list(0, tolls.size).sum(i => tolls[i] * rules.load(assignments, i))

  if assignments.last() is some(last) {
    rest = assignments[..assignments.size - 1]
    pay_is_shared(rest, rates, tolls, kept)
    sum_differs_at(
      range_list(0, kept.size),
      last.neighborhood,
      i => kept[i] * rules.sent_from(assignments, i),
      i => kept[i] * rules.sent_from(rest, i),
    )
    sum_differs_at(
      range_list(0, tolls.size),
      last.stop,
      i => tolls[i] * rules.load(assignments, i),
      i => tolls[i] * rules.load(rest, i),
    )
  }
}
