// Uses one plan's prices to put a ceiling on the score of every other choice of hosts, so that most
// choices can be ruled out without assigning their families.
//
// As in optimal.stet, a served family earns a reward, less its trip. Let each keep what it keeps in
// that plan. Whatever else is earned is then earned at some host, which can only take so many
// families. So no choice earns more than what's kept, plus the most that each of its hosts can add.
import parallel
import ./city { City, Host }
import ./flow { Assignment, Flow, Prices, Score }
import ./geo
import ./optimal { earned }
import ./plan { Plan }
import ./rules { are_at_hosts, is_allowed }

// `added` has an amount for each of the city's hosts.
data Earnings { kept: i128, added: List<i128> }

pub type Ceiling {
  pub readonly city: Frozen<City>,
  reward: Size,
  earnings: Earnings,
  head_count: Earnings,  // If trips are free and the reward is 1, it's families that are earned.
}
  claim is_never_passed(@earnings, @city, @reward, are_trips_free: false)
  claim is_never_passed(@head_count, @city, 1, are_trips_free: true)

spec fn is_never_passed(most: Earnings, city: City, reward: Int, are_trips_free: Bool) -> Bool {
  most.added.size == city.hosts.size and every stops: List<Size> {
    every other: Flow {
      if are_at_hosts(city, stops) and is_allowed(city, stops, other) {
        earned(other.assignments, reward, are_trips_free)
          <= most.kept + stops.sum(host => most.added[host])
      }
    }
  }
}

// The ceiling is lowest for choices that are like this plan's.
pub fn Ceiling.new(from: Plan) -> Ceiling {
  claim result.city == from.city

  tolls = optimal.bottleneck_tolls(from.city, from.stops, from.flow)
  Ceiling {
    city: from.city,
    reward: from.prices.reward,
    earnings: Earnings.new(from, from.prices, are_trips_free: false),
    head_count: Earnings.new(from, Prices { reward: 1, tolls }, are_trips_free: true),
  }
}

// Returns a score that no assignment to these stops can beat.
pub fn Ceiling.at(self, stops: [Size]) -> Score {
  proved require are_at_hosts(@city, stops)
  claim every other: Flow {
    if is_allowed(@city, stops, other) { rules.is_at_most(@city, other, result) }
  }

  served = @head_count.at(stops)
  Score { served: Int(served), travel: served * @reward - @earnings.at(stops) }
}

fn Earnings.at(self, stops: [Size]) -> i128 { @kept + stops.sum(host => @added[host]) }

fn Earnings.new(from: Plan, prices: Prices, are_trips_free: Bool) -> Earnings {
  proved require prices.tolls.size == from.stops.size
  claim is_never_passed(result, from.city, prices.reward, are_trips_free)

  city = from.city
  reward = prices.reward
  kept = city.neighborhoods.map(
    home => optimal.most_kept(city, from.stops, prices, are_trips_free, home)
  )
  added = parallel.map(city.hosts, host => most_added(city, kept, reward, are_trips_free, host))
  all_kept = for_all_families(city, kept)
  prove every stops: List<Size> {
    every other: Flow {
      if are_at_hosts(city, stops) and is_allowed(city, stops, other) {
        earned(other.assignments, reward, are_trips_free)
          <= all_kept + stops.sum(host => added[host])
      }
    }
  } by {
    earnings_by_stop(other.assignments, stops.size, kept, reward, are_trips_free)
    prove every stop, host in stops {
      added_at(other.assignments, stop, kept, reward, are_trips_free) <= added[host]
    }

    sum_le(
      range_list(0, stops.size),
      stop => added_at(other.assignments, stop, kept, reward, are_trips_free),
      stop => added[stops[stop]],
    )
    prove range_list(0, stops.size).sum(stop => added[stops[stop]])
      == stops.sum(host => added[host])
  }

  Earnings { kept: all_kept, added }
}

// Returns the most that families could earn at this host, beyond what they keep.
fn most_added(city: City, kept: [i128], reward: Size, are_trips_free: Bool, host: Host) -> i128 {
  proved require kept.size == city.neighborhoods.size
  claim every stops: List<Size> {
    every other: Flow {
      every stop, position in stops {
        if is_allowed(city, stops, other) and city.hosts[position] == host {
          added_at(other.assignments, stop, kept, reward, are_trips_free) <= result
        }
      }
    }
  }

  gains = List.filled_by(kept.size, home => {
    trip = geo.trip(city.neighborhoods[home].at, host.at)
    cost = if are_trips_free { 0 } else { trip.units }
    if trip > city.max_trip { i128(0) } else { i128(reward) - kept[home] - cost }
  })

  toll = toll_that_fills(city, gains, host)
  left = gains.map(gain => max(gain - toll, 0))
  most = toll * host.capacity + for_all_families(city, left)
  prove every stops: List<Size> {
    every other: Flow {
      every stop, position in stops {
        if is_allowed(city, stops, other) and city.hosts[position] == host {
          added_at(other.assignments, stop, kept, reward, are_trips_free) <= most
        }
      }
    }
  } by {
    toll_and_rest_cover(other.assignments, stop, kept, reward, are_trips_free, toll, left)
  }

  most
}

// Fills the host with the families who gain most there, and returns the gain of the first who
// doesn't fit. Any toll would give a true ceiling, and this one gives the lowest.
fn toll_that_fills(city: City, gains: [i128], host: Host) -> i128 {
  claim result >= 0

  var gainers = List<(i128, Int)>()
  for home, gain in gains {
    if gain > 0 { gainers.push((gain, city.neighborhoods[home].families)) }
  }

  gainers.sort()
  var room = Int(host.capacity)
  for _, (gain, families) in reverse gainers {
    room -= families
    if room < 0 { return gain }
  }

  0
}

// Adds up an amount for each family, given by its neighborhood.
fn for_all_families(city: City, amounts: [i128]) -> i128 {
  proved require amounts.size == city.neighborhoods.size, every amount in amounts { amount >= 0 }
  claim every stops: List<Size> {
    every other: Flow {
      if is_allowed(city, stops, other) { for_served(other.assignments, amounts) <= result }
    }
  }

  var total = i128(0)
  for at, home in city.neighborhoods { total += amounts[at] * home.families }

  prove every stops: List<Size> {
    every other: Flow {
      if is_allowed(city, stops, other) { for_served(other.assignments, amounts) <= total }
    }
  } by {
    served_by_neighborhood(other.assignments, amounts)
    sum_le(
      range_list(0, amounts.size),
      i => amounts[i] * rules.sent_from(other.assignments, i),
      i => amounts[i] * city.neighborhoods[i].families,
    )
  }

  total
}

spec fn for_served(assignments: [Assignment], amounts: [i128]) -> Int {
  assignments.sum(sent => sent.families * (amounts.get(sent.neighborhood) else 0))
}

spec fn gain_of(sent: Assignment, kept: [i128], reward: Int, are_trips_free: Bool) -> Int {
  reward - (kept.get(sent.neighborhood) else 0) - if are_trips_free { 0 } else { sent.trip.units }
}

spec fn added_at(
  assignments: [Assignment],
  stop: Int,
  kept: [i128],
  reward: Int,
  are_trips_free: Bool,
) -> Int {
  assignments.sum(sent => if sent.stop == stop {
    sent.families * gain_of(sent, kept, reward, are_trips_free)
  } else {
    0
  })
}

proof fn served_by_neighborhood(assignments: [Assignment], amounts: [i128]) {
  require every sent in assignments { sent.neighborhood < amounts.size }
  claim for_served(assignments, amounts)
    == range_list(0, amounts.size).sum(i => amounts[i] * rules.sent_from(assignments, i))

  if assignments.last() is some(last) {
    rest = assignments[..assignments.size - 1]
    served_by_neighborhood(rest, amounts)
    sum_differs_at(
      range_list(0, amounts.size),
      last.neighborhood,
      i => amounts[i] * rules.sent_from(assignments, i),
      i => amounts[i] * rules.sent_from(rest, i),
    )
  }
}

proof fn earnings_by_stop(
  assignments: [Assignment],
  count: Int,
  kept: [i128],
  reward: Int,
  are_trips_free: Bool,
) {
  require every sent in assignments { sent.stop < count }
  claim earned(assignments, reward, are_trips_free)
    == for_served(assignments, kept)
      + range_list(0, count).sum(stop => added_at(assignments, stop, kept, reward, are_trips_free))

  if assignments.last() is some(last) {
    rest = assignments[..assignments.size - 1]
    earnings_by_stop(rest, count, kept, reward, are_trips_free)
    sum_differs_at(
      range_list(0, count),
      last.stop,
      stop => added_at(assignments, stop, kept, reward, are_trips_free),
      stop => added_at(rest, stop, kept, reward, are_trips_free),
    )
  }
}

proof fn toll_and_rest_cover(
  assignments: [Assignment],
  stop: Int,
  kept: [i128],
  reward: Int,
  are_trips_free: Bool,
  toll: Int,
  left: [i128],
) {
  require every sent in assignments {
    left.get(sent.neighborhood) is some(amount)
      and amount >= 0
      and (sent.stop != stop or gain_of(sent, kept, reward, are_trips_free) <= toll + amount)
  }

  claim added_at(assignments, stop, kept, reward, are_trips_free)
    <= toll * rules.load(assignments, stop) + for_served(assignments, left)

  if assignments.size > 0 {
    toll_and_rest_cover(
      assignments[..assignments.size - 1],
      stop,
      kept,
      reward,
      are_trips_free,
      toll,
      left,
    )
  }
}
