// Assigns families to stops by least-cost flow.
import ./city { City, Families }
import ./geo { Miles, Point }
import ./rules
import ./transport { Offer }

// A stop needn't be at a host, since stops move freely during the search.
pub data Stop { at: Point, capacity: Families }

// Some of one neighborhood's families, and the stop that they use. Both are given by position.
pub data Assignment { neighborhood: Size, stop: Size, families: Families, trip: Miles }

// `unserved` has a count for each neighborhood.
pub data Flow { assignments: List<Assignment>, unserved: List<Families> }

// A way to weigh a flow as one number: each served family earns the reward, less its trip, and each
// family of shortfall is fined. Amounts are in hundredths of a mile. See optimal.stet.
pub data Rates { reward: Size, fine: Size, are_trips_free: Bool = false }

// The evidence that no flow earns more at these rates, which is a toll for each stop.
pub data Prices { rates: Rates, tolls: List<Size> }

// Some of a neighborhood's families: either as many as it's promised, or the rest.
data Group { neighborhood: Size, families: Int, is_promised: Bool }

// `travel` is the sum of every served family's trip, in hundredths of a mile.
pub data Score { shortfall: Int = 0, served: Int, travel: i128 }

// Higher is better. Any shortfall outweighs the number served, and that outweighs any travel.
pub fn Score.rank(self) -> (Int, Int, i128) { (-@shortfall, @served, -@travel) }

pub fn Score.beats(self, other: Score) -> Bool { @rank() > other.rank() }

pub fn score(city: City, assignments: [Assignment]) -> Score {
  claim result.shortfall == rules.shortfall(city, assignments)
  claim result.served == rules.served(assignments) and result.travel == rules.travel(assignments)

  Score {
    shortfall: shortfalls(city, assignments).sum(),
    served: total_served(assignments),
    travel: total_travel(assignments),
  }
}

// Returns each neighborhood's shortfall.
pub fn shortfalls(city: City, assignments: [Assignment]) -> List<Int> {
  claim result.size == city.neighborhoods.size
  claim every home, short in result { short == rules.shortfall_at(city, assignments, home) }

  var short = city.neighborhoods.map(home => Int(home.minimum))
  for sent in assignments {
    short[sent.neighborhood] = max(short[sent.neighborhood] - sent.families, 0)
  }

  short
}

pub fn total_served(assignments: [Assignment]) -> Int {
  claim result == rules.served(assignments)

  assignments.sum(sent => Int(sent.families))
}

pub fn total_travel(assignments: [Assignment]) -> i128 {
  claim result == rules.travel(assignments)

  assignments.sum(sent => i128(sent.families) * sent.trip.units)
}

// Returns the served families' average trip, to the nearest hundredth of a mile, with a half
// rounded up.
pub fn average_trip(assignments: [Assignment]) -> i128? {
  spec served = rules.served(assignments)
  claim (result is none) == (served == 0)
  claim if result is some(average) {
    -served < 2 * (average * served - rules.travel(assignments)) <= served
  }

  count = total_served(assignments)
  if count == 0 { return none }
  (2 * total_travel(assignments) + count).floor_div(2 * i128(count))
}

pub fn longest_trip(assignments: [Assignment]) -> Miles? {
  claim (result is none) == assignments.is_empty()
  claim if result is some(longest) {
    (any sent in assignments { sent.trip == longest })
      and every sent in assignments { sent.trip <= longest }
  }

  assignments.max_by(sent => sent.trip)?.trip
}

// Leaves the least shortfall that the capacities and the trip limit allow, then serves as many
// families as they allow, with the least total travel.
pub fn assign(city: City, stops: [Stop]) -> Flow { assign_with_prices(city, stops).0 }

pub fn assign_with_prices(city: City, stops: [Stop]) -> (Flow, Prices) {
  claim are_in_order(result.0.assignments)

  homes = city.neighborhoods
  groups = groups_of(city)
  var offers = stops.map(site => Offer {
    capacity: site.capacity,
    costs: groups.map(
      group => trip_cost(geo.trip(homes[group.neighborhood].at, site.at), city.max_trip)
    ),
  })

  // Going unserved is one more outlet. Making room for a family takes at most one new trip to each
  // stop, so this outlet costs more than that, and is only used when there's no other way. It costs
  // a promised family twice as much, which is enough for it to take any other's place.
  penalty = 1 + offers.sum(offer => offer.costs.filter_map(cost => cost).max() else 0)
  offers.push(Offer {
    capacity: Int.max_value(),
    costs: groups.map(group => some(if group.is_promised { 2 * penalty } else { penalty })),
  })

  intakes = transport.solve(groups.map(group => group.families), offers)
  received = intakes.map(intake => by_neighborhood(city, groups, intake.sent))

  var assignments = List<Assignment>()
  for neighborhood, home in homes {
    for stop, site in stops {
      invariant are_in_order(assignments)
        and every sent in assignments { (sent.neighborhood, sent.stop) < (neighborhood, stop) }

      families = received[stop][neighborhood]
      if families == 0 { continue }
      assignments.push(Assignment {
        neighborhood,
        stop,
        families,
        trip: geo.trip(home.at, site.at),
      })
    }
  }

  tolls = intakes[..stops.size].map(intake => Size(intake.price))
  prices = Prices { rates: Rates { reward: penalty, fine: penalty }, tolls }
  (Flow { assignments, unserved: received[stops.size] }, prices)
}

// The assignments are in order of neighborhood, and then of stop.
pub spec fn are_in_order(assignments: [Assignment]) -> Bool {
  every next in 1..assignments.size {
    (a, b) = (assignments[next - 1], assignments[next])
    (a.neighborhood, a.stop) < (b.neighborhood, b.stop)
  }
}

// The groups are in the order of the neighborhoods' rows, which is what settles ties.
fn groups_of(city: City) -> List<Group> {
  var groups = List<Group>()
  for neighborhood, home in city.neighborhoods {
    if home.minimum > 0 {
      groups.push(Group { neighborhood, families: home.minimum, is_promised: true })
    }

    groups.push(Group { neighborhood, families: home.families - home.minimum, is_promised: false })
  }

  groups
}

// Turns a count for each group into one for each neighborhood.
fn by_neighborhood(city: City, groups: [Group], counts: [Int]) -> List<Families> {
  var totals = List.filled(city.neighborhoods.size, Families(0))
  for at, group in groups { totals[group.neighborhood] += counts[at] }
  totals
}

fn trip_cost(trip: Miles, limit: Miles) -> Int? {
  if trip <= limit { trip.units } else { none }
}
