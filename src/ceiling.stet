// Uses one plan's prices to put a ceiling on the score of every other choice of hosts, so that most
// choices can be ruled out without assigning their families.
//
// As in optimal.stet, a served family earns a reward, less its trip, and shortfall is fined. Let
// each family keep what it keeps in that plan. Whatever else is earned is then earned at some host,
// which can only take so many families. So no choice earns more than what's kept, plus the most
// that each of its hosts can add.
import parallel
import ./city { City, Host }
import ./flow { Flow, Prices, Rates, Score }
import ./geo
import ./optimal { earned }
import ./plan { Plan }
import ./rules { are_at_hosts, is_allowed }

// `added` has an amount for each of the city's hosts.
data Earnings { kept: i128, added: List<i128> }

pub type Ceiling {
  pub readonly city: Frozen<City>,
  reward: Size,
  fine: Size,
  earnings: Earnings,
  head_count: Earnings,
  shortfall: Earnings?,  // A plan with no shortfall can't show that any choice has one.
}
  claim is_never_passed(@earnings, @city, Rates { reward: @reward, fine: @fine })
  claim is_never_passed(@head_count, @city, Rates { reward: 1, fine: 0, are_trips_free: true })
  claim if @shortfall is some(most) {
    is_never_passed(most, @city, Rates { reward: 0, fine: 1, are_trips_free: true })
  }

spec fn is_never_passed(most: Earnings, city: City, rates: Rates) -> Bool {
  most.added.size == city.hosts.size and every stops: List<Size> {
    every other: Flow {
      if are_at_hosts(city, stops) and is_allowed(city, stops, other) {
        earned(city, other.assignments, rates) <= most.kept + stops.sum(host => most.added[host])
      }
    }
  }
}

// The ceiling is lowest for choices that are like this plan's.
pub fn Ceiling.new(from: Plan) -> Ceiling {
  claim result.city == from.city

  Ceiling {
    city: from.city,
    reward: from.prices.rates.reward,
    fine: from.prices.rates.fine,
    earnings: Earnings.new(from, from.prices),
    head_count: Earnings.new(from, optimal.head_count_prices(from.city, from.stops, from.flow)),
    shortfall: if from.score().shortfall == 0 {
      none
    } else {
      Earnings.new(from, optimal.shortfall_prices(from.city, from.stops, from.flow))
    },
  }
}

// Returns a score that no assignment to these stops can beat.
pub fn Ceiling.at(self, stops: [Size]) -> Score {
  proved require are_at_hosts(@city, stops)
  claim every other: Flow {
    if is_allowed(@city, stops, other) { rules.is_at_most(@city, other, result) }
  }

  shortfall = if @shortfall is some(most) { max(-most.at(stops), 0) } else { i128(0) }
  served = @head_count.at(stops)
  Score {
    shortfall: Int(shortfall),
    served: Int(served),
    travel: served * @reward - shortfall * @fine - @earnings.at(stops),
  }
}

fn Earnings.at(self, stops: [Size]) -> i128 { @kept + stops.sum(host => @added[host]) }

fn Earnings.new(from: Plan, prices: Prices) -> Earnings {
  proved require prices.tolls.size == from.stops.size
  claim is_never_passed(result, from.city, prices.rates)

  city = from.city
  kept = city.neighborhoods.map(home => optimal.most_kept(city, from.stops, prices, home))
  all_kept = optimal.total_kept(city, kept)
  added = parallel.map(city.hosts, host => most_with(city, kept, prices.rates, host) - all_kept)
  Earnings { kept: all_kept, added }
}

// Returns the most that could be earned if each family either came to this host or kept what it
// has.
fn most_with(city: City, kept: [Int], rates: Rates, host: Host) -> i128 {
  proved require kept.size == city.neighborhoods.size

  offered = List.filled_by(kept.size, home => {
    trip = geo.trip(city.neighborhoods[home].at, host.at)
    if trip > city.max_trip { kept[home] } else { optimal.pay(rates, trip) }
  })

  toll = toll_that_fills(city, kept, offered, host)
  raised = List.filled_by(kept.size, home => max(kept[home], offered[home] - toll))
  i128(toll) * host.capacity + optimal.total_kept(city, raised)
}

// Fills the host with the families who gain most there, and returns the gain of the first who
// doesn't fit. Any toll would give a true ceiling, and this one gives the lowest.
fn toll_that_fills(city: City, kept: [Int], offered: [Int], host: Host) -> Int {
  claim result >= 0

  var gainers = List<(Int, Int)>()
  for at, home in city.neighborhoods {
    // Only the promised families take a loss, so only they gain by its being less.
    promised_gain = offered[at] - kept[at]
    other_gain = offered[at] - max(kept[at], 0)
    if home.minimum > 0 and promised_gain > 0 { gainers.push((promised_gain, home.minimum)) }
    if other_gain > 0 { gainers.push((other_gain, home.families - home.minimum)) }
  }

  gainers.sort_by_int(((gain, _)) => gain)
  var room = Int(host.capacity)
  for _, (gain, families) in reverse gainers {
    room -= families
    if room < 0 { return gain }
  }

  0
}
