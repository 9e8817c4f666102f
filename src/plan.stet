// A plan is a choice of hosts, with the families assigned to them. Only this module can make one,
// and every plan keeps the rules that are claimed below.
import ./city { City, Families, Host }
import ./flow { Assignment, Flow, Prices, Score, Stop }
import ./geo
import ./optimal
import ./rules

// `stops` has the position of each stop's host in the city's list.
pub type Plan {
  pub readonly city: Frozen<City>,
  pub readonly stops: List<Size>,
  pub readonly flow: Flow,
  pub readonly prices: Prices,
}
  claim rules.are_at_hosts(@city, @stops)
  claim rules.keeps_pins(@city, @stops)
  claim rules.is_allowed(@city, @stops, @flow)
  claim rules.is_best(@city, @stops, @flow)
  claim every sent in @flow.assignments { sent.families > 0 }
  claim @prices.tolls.size == @stops.size and not @prices.rates.are_trips_free

pub fn sites(city: City, stops: [Size]) -> List<Stop> {
  stops.map(host => Stop { at: city.hosts[host].at, capacity: city.hosts[host].capacity })
}

// Returns the score that a plan at these hosts would have. The search tries thousands of choices,
// and only pays for checking those that it makes into plans.
pub fn trial_score(city: City, stops: [Size]) -> Score {
  flow.score(city, flow.assign(city, sites(city, stops)).assignments)
}

// Assigns the city's families to stops at these hosts.
pub fn Plan.new(city: Frozen<City>, take stops: List<Size>) -> Plan {
  proved require rules.are_at_hosts(city, stops), rules.keeps_pins(city, stops)
  claim result.city == city and result.stops == old stops
  claim result.flow == flow.assign(city, sites(city, result.stops))

  (assigned, prices) = flow.assign_with_prices(city, sites(city, stops))
  if not is_valid(city, stops, assigned) { panic("the least-cost flow broke a rule") }
  if not optimal.is_shown_best(city, stops, assigned, prices) {
    panic("the least-cost flow couldn't be shown to be the best")
  }

  Plan { city, stops, flow: assigned, prices }
}

// Nothing is proved about how a flow is found, so each one is checked before it becomes a plan.
fn is_valid(city: City, stops: [Size], assigned: Flow) -> Bool {
  proved require rules.are_at_hosts(city, stops)
  claim if result { rules.trips_are_within_limit(city, stops, assigned) }
  claim if result { rules.counts_every_family(city, assigned) }
  claim if result { rules.loads_fit(city, stops, assigned) }
  claim if result {
    every sent in assigned.assignments { sent.families > 0 }
  }

  homes = city.neighborhoods
  var served = List.filled(homes.size, 0), loads = List.filled(stops.size, 0)
  for done, next in assigned.assignments {
    invariant every home in 0..homes.size {
      served[home] == assigned.assignments[..done].sum(sent => if sent.neighborhood == home {
        sent.families
      } else {
        0
      })
    }

    invariant every stop in 0..stops.size {
      loads[stop] == assigned.assignments[..done].sum(sent => if sent.stop == stop {
        sent.families
      } else {
        0
      })
    }

    if next.neighborhood >= homes.size or next.stop >= stops.size { return false }
    if next.families == 0 { return false }
    trip = geo.trip(homes[next.neighborhood].at, city.hosts[stops[next.stop]].at)
    if next.trip != trip or trip > city.max_trip { return false }
    served[next.neighborhood] += next.families
    loads[next.stop] += next.families
  }

  if assigned.unserved.size != homes.size { return false }
  for home in 0..homes.size {
    if served[home] + assigned.unserved[home] != homes[home].families { return false }
  }

  for stop, host in stops {
    if loads[stop] > city.hosts[host].capacity { return false }
  }

  true
}

pub fn Plan.score(self) -> Score { flow.score(@city, @flow.assignments) }

pub fn Plan.unserved(self) -> Int {
  claim result == @city.neighborhoods.sum(home => home.families) - rules.served(@flow.assignments)

  proof rules.totals_add_up(@city, @stops, @flow)
  @flow.unserved.sum()
}

pub fn Plan.beats(self, other: Plan) -> Bool {
  claim if other.city == @city { result == rules.is_better(@city, @flow, other.flow) }

  @score().beats(other.score())
}

pub fn Plan.host(self, stop: Size) -> read Host { @city.hosts[@stops[stop]] }

pub fn Plan.with_stop_at(self, host: Size) -> Plan {
  proved require host < @city.hosts.size and not @stops.has(host)
  claim result.city == @city and result.stops == @stops + [host]
  claim not rules.is_better(@city, @flow, result.flow)

  // The families could all stay where they are, and the new plan is the best.
  prove rules.is_allowed(@city, @stops + [host], @flow)
  Plan.new(@city, @stops + [host])
}

pub fn Plan.with_stop_moved(self, stop: Size, host: Size) -> Plan {
  proved require stop < @stops.size and not @host(stop).is_pinned
  proved require host < @city.hosts.size and not @stops.has(host)
  claim result.city == @city and result.stops == @stops.with_item_at(stop, host)

  Plan.new(@city, @stops_after_move(stop, host))
}

pub fn Plan.stops_after_move(self, stop: Size, host: Size) -> List<Size> {
  var stops = @stops
  stops[stop] = host
  stops
}

pub fn pinned_hosts(city: City) -> List<Size> {
  claim rules.are_at_hosts(city, result)
    and rules.keeps_pins(city, result)
    and result.size == city.pinned_count()
  claim every host in result { city.hosts[host].is_pinned }

  var pinned = List<Size>()
  for position, host in city.hosts {
    if host.is_pinned { pinned.push(position) }
  }

  pinned
}

// Returns the hosts that have no stop.
pub fn free_hosts(city: City, stops: [Size]) -> List<Size> {
  claim every host in result { host < city.hosts.size and not stops.has(host) }
  claim every host in 0..city.hosts.size { stops.has(host) or result.has(host) }
  claim rules.are_at_hosts(city, result)

  var free = List<Size>()
  for host in 0..city.hosts.size {
    if not stops.has(host) { free.push(host) }
  }

  free
}

// No family goes without while a stop within its reach has room. This follows from a plan's being
// the best, and is what the report means when it says that the stops are full.
pub proof fn no_room_goes_to_waste(chosen: Plan, neighborhood: Size, stop: Size) {
  require neighborhood < chosen.city.neighborhoods.size and stop < chosen.stops.size
  require chosen.flow.assignments.size < 1 << 48  // Otherwise the list couldn't hold one more.

  spec host = chosen.city.hosts[chosen.stops[stop]]
  spec trip = geo.trip(chosen.city.neighborhoods[neighborhood].at, host.at)
  claim if chosen.flow.unserved[neighborhood] > 0 and trip <= chosen.city.max_trip {
    rules.load(chosen.flow.assignments, stop) == host.capacity
  }

  left = chosen.flow.unserved[neighborhood]
  if left > 0 and trip <= chosen.city.max_trip {
    one_more = Flow {
      assignments: chosen.flow.assignments + [Assignment { neighborhood, stop, families: 1, trip }],
      unserved: chosen.flow.unserved.with_item_at(neighborhood, left - 1),
    }

    // That would be better than the best, so it has to overfill the stop.
    prove not rules.is_allowed(chosen.city, chosen.stops, one_more)
  }
}

// No stop takes a neighborhood past its minimum while another within its reach is short of its own.
pub proof fn promises_come_first(chosen: Plan, short: Size, position: Size) {
  require short < chosen.city.neighborhoods.size and position < chosen.flow.assignments.size
  require chosen.flow.assignments.size < 1 << 48  // Otherwise the list couldn't hold one more.

  spec homes = chosen.city.neighborhoods
  spec all = chosen.flow.assignments
  spec sent = all[position]
  spec trip = geo.trip(homes[short].at, chosen.city.hosts[chosen.stops[sent.stop]].at)
  spec is_waiting =
    rules.sent_from(all, short) < homes[short].minimum and trip <= chosen.city.max_trip
  claim if is_waiting {
    rules.sent_from(all, sent.neighborhood) <= homes[sent.neighborhood].minimum
  }

  if is_waiting and rules.sent_from(all, sent.neighborhood) > homes[sent.neighborhood].minimum {
    left = chosen.flow.unserved
    traded = Flow {
      assignments: all.with_item_at(position, Assignment { ..sent, families: sent.families - 1 })
        + [Assignment { neighborhood: short, stop: sent.stop, families: 1, trip }],
      unserved: left
        .with_item_at(short, left[short] - 1)
        .with_item_at(sent.neighborhood, left[sent.neighborhood] + 1),
    }

    // Trading one family's place would be allowed, and better than the best.
    prove rules.is_allowed(chosen.city, chosen.stops, traded)
    sum_differs_at(
      range_list(0, homes.size),
      short,
      home => rules.shortfall_at(chosen.city, all, home),
      home => rules.shortfall_at(chosen.city, traded.assignments, home),
    )
    prove rules.is_better(chosen.city, traded, chosen.flow)
  }
}
