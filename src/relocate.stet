// Alternates between assigning families and moving stops to their users, and then settles on hosts.
import ./city { City }
import ./flow { Flow, Stop }
import ./geo
import ./median { Users }
import ./plan { Plan }
import ./rules

// The result can be worse than `start`, since the hosts nearest the ideal places may be poor ones.
pub fn relocate(start: Plan) -> Plan {
  claim result.city == start.city and result.stops.size == start.stops.size

  settle(start, drift(start))
}

// Moves each unpinned stop in turn to the weighted median of its users, whether or not there's a
// host there, and assigns the families again, until no move helps.
fn drift(start: Plan) -> List<Stop> {
  city = start.city
  var sites = plan.sites(city, start.stops), assigned = start.flow
  loop {
    var has_moved = false
    for stop, host in start.stops {
      if city.hosts[host].is_pinned { continue }
      center = median.center(users_of(city, assigned, stop)) else continue
      previous = replace(edit sites[stop].at, center)

      // A median knows nothing of the trip limit, so a move to it may strand families.
      trial = flow.assign(city, sites)
      if flow.score(trial.assignments).beats(flow.score(assigned.assignments)) {
        assigned = trial
        has_moved = true
      } else {
        sites[stop].at = previous
      }
    }

    if not has_moved { return sites }
  }
}

fn users_of(city: City, assigned: Flow, stop: Size) -> List<Users> {
  assigned.assignments
    .filter(sent => sent.stop == stop)
    .map(sent => Users { at: city.neighborhoods[sent.neighborhood].at, families: sent.families })
}

// Moves each unpinned stop in turn to the host that's nearest its ideal place and has no other
// stop.
fn settle(start: Plan, ideal: [Stop]) -> Plan {
  claim result.city == start.city and result.stops.size == start.stops.size

  city = start.city
  var stops = start.stops
  for stop in 0..start.stops.size {
    invariant stops.size == start.stops.size
      and rules.are_at_hosts(city, stops)
      and rules.keeps_pins(city, stops)

    if city.hosts[stops[stop]].is_pinned { continue }
    place = ideal[stop].at
    nearest = plan.free_hosts(city, stops).min_by(host => geo.trip(place, city.hosts[host].at))
      else continue
    if geo.trip(place, city.hosts[nearest].at) < geo.trip(place, city.hosts[stops[stop]].at) {
      stops[stop] = nearest
    }
  }

  Plan.new(city, stops)
}
