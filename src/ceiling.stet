// Uses one plan's prices to put a ceiling on the score of every other choice of hosts, so that most
// choices can be ruled out without assigning their families.
//
// As in optimal.stet, a served family earns a reward, less its trip, and shortfall is fined. Let
// each family keep what it keeps in that plan. Whatever else is earned is then earned at some host,
// which can only take so many families. So no choice earns more than what's kept, plus the most
// that each of its hosts can add.
import parallel
import ./city { City, Host }
import ./flow { Flow, Prices, Rates, Score }
import ./geo
import ./optimal { earned, kept_by, kept_by_all }
import ./plan { Plan }
import ./rules { are_at_hosts, is_allowed }

// `added` has an amount for each of the city's hosts.
data Earnings { kept: i128, added: List<i128> }

// The most that's earned in all if one host is added, and the toll there that shows it.
data Bid { most: i128, toll: Size }

pub type Ceiling {
  pub readonly city: Frozen<City>,
  reward: Size,
  fine: Size,
  earnings: Earnings,
  head_count: Earnings,
  shortfall: Earnings?,  // A plan with no shortfall can't show that any choice has one.
}
  claim is_never_passed(@earnings, @city, Rates { reward: @reward, fine: @fine })
  claim is_never_passed(@head_count, @city, Rates { reward: 1, fine: 0, are_trips_free: true })
  claim if @shortfall is some(most) {
    is_never_passed(most, @city, Rates { reward: 0, fine: 1, are_trips_free: true })
  }

spec fn is_never_passed(most: Earnings, city: City, rates: Rates) -> Bool {
  most.added.size == city.hosts.size and every stops: List<Size> {
    every other: Flow {
      if are_at_hosts(city, stops) and is_allowed(city, stops, other) {
        earned(city, other.assignments, rates) <= most.kept + stops.sum(host => most.added[host])
      }
    }
  }
}

// The ceiling is lowest for choices that are like this plan's.
pub fn Ceiling.new(from: Plan) -> Ceiling {
  claim result.city == from.city

  Ceiling {
    city: from.city,
    reward: from.prices.rates.reward,
    fine: from.prices.rates.fine,
    earnings: Earnings.new(from, from.prices),
    head_count: Earnings.new(from, optimal.head_count_prices(from.city, from.stops, from.flow)),
    shortfall: if from.score().shortfall == 0 {
      none
    } else {
      Earnings.new(from, optimal.shortfall_prices(from.city, from.stops, from.flow))
    },
  }
}

// Returns a score that no assignment to these stops can beat.
pub fn Ceiling.at(self, stops: [Size]) -> Score {
  proved require are_at_hosts(@city, stops)
  claim every other: Flow {
    if is_allowed(@city, stops, other) { rules.is_at_most(@city, other, result) }
  }

  shortfall = if @shortfall is some(most) { max(-most.at(stops), 0) } else { i128(0) }
  served = @head_count.at(stops)
  Score {
    shortfall: Int(shortfall),
    served: Int(served),
    travel: served * @reward - shortfall * @fine - @earnings.at(stops),
  }
}

fn Earnings.at(self, stops: [Size]) -> i128 { @kept + stops.sum(host => @added[host]) }

fn Earnings.new(from: Plan, prices: Prices) -> Earnings {
  proved require prices.tolls.size == from.stops.size
  claim is_never_passed(result, from.city, prices.rates)

  city = from.city
  kept = city.neighborhoods.map(home => optimal.most_kept(city, from.stops, prices, home))
  all_kept = optimal.total_kept(city, kept)
  bids = parallel.map(city.hosts, host => bid(city, kept, prices.rates, host))
  added = bids.map(found => found.most - all_kept)
  prove every stops: List<Size> {
    every other: Flow {
      if are_at_hosts(city, stops) and is_allowed(city, stops, other) {
        earned(city, other.assignments, prices.rates) <= all_kept + stops.sum(host => added[host])
      }
    }
  } by {
    bids_cover(city, stops, other, prices.rates, kept, bids, added)
  }

  Earnings { kept: all_kept, added }
}

// Lets each family either come to this host or keep what it has.
fn bid(city: City, kept: [Int], rates: Rates, host: Host) -> Bid {
  proved require kept.size == city.neighborhoods.size
  claim is_true_bid(result, city, kept, rates, host)

  offered = List.filled_by(kept.size, home => {
    trip = geo.trip(city.neighborhoods[home].at, host.at)
    if trip > city.max_trip { kept[home] } else { optimal.pay(rates, trip) }
  })

  toll = toll_that_fills(city, kept, offered, host)
  raised = List.filled_by(kept.size, home => max(kept[home], offered[home] - toll))
  prove raised == kept_with(city, kept, rates, host, toll)
  Bid { most: i128(toll) * host.capacity + optimal.total_kept(city, raised), toll }
}

// Fills the host with the families who gain most there, and returns the gain of the first who
// doesn't fit. Any toll would give a true ceiling, and this one gives the lowest.
fn toll_that_fills(city: City, kept: [Int], offered: [Int], host: Host) -> Size {
  var gainers = List<(Int, Int)>()
  for at, home in city.neighborhoods {
    // Only the promised families take a loss, so only they gain by its being less.
    promised_gain = offered[at] - kept[at]
    other_gain = offered[at] - max(kept[at], 0)
    if home.minimum > 0 and promised_gain > 0 { gainers.push((promised_gain, home.minimum)) }
    if other_gain > 0 { gainers.push((other_gain, home.families - home.minimum)) }
  }

  gainers.sort_by_int(((gain, _)) => gain)
  var room = Int(host.capacity)
  for _, (gain, families) in reverse gainers {
    room -= families
    if room < 0 { return gain }
  }

  0
}

spec fn is_true_bid(found: Bid, city: City, kept: [Int], rates: Rates, host: Host) -> Bool {
  kept.size == city.neighborhoods.size
    and found.most
      == found.toll * host.capacity
        + kept_by_all(city, kept_with(city, kept, rates, host, found.toll))
}

// What a family of each neighborhood keeps if it may also use this host.
spec fn kept_with(city: City, kept: [Int], rates: Rates, host: Host, toll: Int) -> [Int] {
  require kept.size == city.neighborhoods.size
  claim result.size == kept.size

  range_list(0, kept.size).map(home => {
    trip = geo.trip(city.neighborhoods[home].at, host.at)
    if trip > city.max_trip {
      kept[home]
    } else {
      max(kept[home], optimal.pay_for(rates, trip) - toll)
    }
  })
}

// The same if it may use all of these, each with its bid's toll.
spec fn kept_with_all(city: City, kept: [Int], rates: Rates, stops: [Size], bids: [Bid]) -> [Int] {
  require kept.size == city.neighborhoods.size, bids.size == city.hosts.size
  require every host in stops { host < bids.size }
  claim result.size == kept.size
  claim every home in 0..kept.size { result[home] >= kept[home] }
  claim every host in stops {
    every home in 0..kept.size {
      trip = geo.trip(city.neighborhoods[home].at, city.hosts[host].at)
      if trip <= city.max_trip {
        result[home] + bids[host].toll >= optimal.pay_for(rates, trip)
      }
    }
  }

  last = stops.last() else return kept
  before = kept_with_all(city, kept, rates, stops[..stops.size - 1], bids)
  kept_with(city, before, rates, city.hosts[last], bids[last].toll)
}

spec fn are_true_bids(bids: [Bid], added: [i128], city: City, kept: [Int], rates: Rates) -> Bool {
  kept.size == city.neighborhoods.size
    and bids.size == city.hosts.size
    and added.size == bids.size
    and every host, found in bids {
      is_true_bid(found, city, kept, rates, city.hosts[host])
        and added[host] == found.most - kept_by_all(city, kept)
    }
}

proof fn bids_cover(
  city: City,
  stops: [Size],
  assigned: Flow,
  rates: Rates,
  kept: [Int],
  bids: [Bid],
  added: [i128],
) {
  require are_at_hosts(city, stops), is_allowed(city, stops, assigned)
  require are_true_bids(bids, added, city, kept, rates),
    every amount in kept { amount >= -rates.fine }
  claim earned(city, assigned.assignments, rates)
    <= kept_by_all(city, kept) + stops.sum(host => added[host])

  tolls = stops.map(host => bids[host].toll)
  optimal.earnings_are_covered(
    city,
    stops,
    assigned,
    rates,
    tolls,
    kept_with_all(city, kept, rates, stops, bids),
  )
  hosts_add_less_together(city, stops, rates, kept, bids, added)
}

// Several hosts add no more than the sum of what each adds alone.
proof fn hosts_add_less_together(
  city: City,
  stops: [Size],
  rates: Rates,
  kept: [Int],
  bids: [Bid],
  added: [i128],
) {
  require are_true_bids(bids, added, city, kept, rates), every host in stops { host < bids.size }
  claim kept_by_all(city, kept_with_all(city, kept, rates, stops, bids))
      + stops.sum(host => bids[host].toll * city.hosts[host].capacity)
    <= kept_by_all(city, kept) + stops.sum(host => added[host])

  if stops.last() is some(last) {
    rest = stops[..stops.size - 1]
    hosts_add_less_together(city, rest, rates, kept, bids, added)
    before = kept_with_all(city, kept, rates, rest, bids)
    host_adds_less_later(city, rates, kept, before, city.hosts[last], bids[last].toll)
  }
}

// A host adds no more once families keep more.
proof fn host_adds_less_later(
  city: City,
  rates: Rates,
  kept: [Int],
  later: [Int],
  host: Host,
  toll: Int,
) {
  require kept.size == city.neighborhoods.size, later.size == kept.size
  require every home in 0..kept.size { later[home] >= kept[home] }

  spec alone = kept_with(city, kept, rates, host, toll)
  spec both = kept_with(city, later, rates, host, toll)
  claim kept_by_all(city, both) + kept_by_all(city, kept)
    <= kept_by_all(city, alone) + kept_by_all(city, later)

  homes = city.neighborhoods
  prove every i in 0..kept.size { both[i] == max(alone[i], later[i]) and alone[i] >= kept[i] }

  // A neighborhood has only one best stop, so its gains from two never add up.
  prove every i in 0..kept.size {
    kept_by(homes[i], both[i]) + kept_by(homes[i], kept[i])
      <= kept_by(homes[i], alone[i]) + kept_by(homes[i], later[i])
  }

  sum_le(
    range_list(0, kept.size),
    i => kept_by(homes[i], both[i]) + kept_by(homes[i], kept[i]),
    i => kept_by(homes[i], alone[i]) + kept_by(homes[i], later[i]),
  )
}
