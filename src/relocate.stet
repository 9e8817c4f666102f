// Alternates between assigning families and moving stops to their users, and then settles on hosts.
import ./city { City }
import ./flow { Flow, Stop }
import ./geo { Point }
import ./median { Users }
import ./plan { Plan }
import ./rules { is_better }

// Stops that may be anywhere, whether or not there's a host there, with the families assigned.
data Draft { sites: List<Stop>, flow: Flow }

// The result can be worse than `start`, since the hosts nearest the ideal places may be poor ones.
pub fn relocate(start: Plan) -> Plan {
  claim result.city == start.city and result.stops.size == start.stops.size
  claim identical(result, settle(start, drift(start).sites))

  settle(start, drift(start).sites)
}

// Moves each unpinned stop in turn to the weighted median of its users, and assigns the families
// again, until no move helps.
fn drift(start: Plan) -> Draft {
  claim leaves_pins(start, result.sites) and not is_better(start.city, start.flow, result.flow)
  claim every stop in 0..start.stops.size {
    start.host(stop).is_pinned or move_to_center(start.city, result, stop) is none
  }

  var draft = Draft { sites: plan.sites(start.city, start.stops), flow: start.flow }
  loop {
    var has_moved = false
    for stop in 0..start.stops.size {
      invariant leaves_pins(start, draft.sites)
      invariant has_moved or every tried in 0..stop {
        start.host(tried).is_pinned or move_to_center(start.city, draft, tried) is none
      }

      if start.host(stop).is_pinned { continue }
      draft = move_to_center(start.city, draft, stop) else continue
      has_moved = true
    }

    if not has_moved { return draft }
  }
}

spec fn leaves_pins(start: Plan, sites: [Stop]) -> Bool {
  sites.size == start.stops.size and every stop, host in start.stops {
    if start.city.hosts[host].is_pinned { sites[stop].at == start.city.hosts[host].at }
  }
}

// Returns the draft with this stop at the weighted median of its users, if that's an improvement. A
// median knows nothing of the trip limit, so a move to it may strand families.
fn move_to_center(city: City, draft: Draft, stop: Size) -> Draft? {
  require stop < draft.sites.size
  claim if result is some(moved) {
    place = moved.sites[stop].at
    median.is_center(users_of(city, draft.flow, stop), place)
      and identical(moved, with_stop_at(city, draft, stop, place))
  }

  claim (result is not none)
    == (median.center(users_of(city, draft.flow, stop)) is some(center)
      and is_better(city, with_stop_at(city, draft, stop, center).flow, draft.flow))

  moved = with_stop_at(city, draft, stop, try median.center(users_of(city, draft.flow, stop)))
  is_gain = flow.score(city, moved.flow.assignments).beats(flow.score(city, draft.flow.assignments))
  if is_gain { moved } else { none }
}

fn with_stop_at(city: City, draft: Draft, stop: Size, place: Point) -> Draft {
  require stop < draft.sites.size
  claim result.sites == draft.sites.with_item_at(stop, Stop { ..draft.sites[stop], at: place })
  claim result.flow == flow.assign(city, result.sites)

  var sites = copy draft.sites
  sites[stop].at = place
  Draft { flow: flow.assign(city, sites), sites }
}

fn users_of(city: City, assigned: Flow, stop: Size) -> List<Users> {
  assigned.assignments
    .filter(sent => sent.stop == stop)
    .map(sent => Users { at: city.neighborhoods[sent.neighborhood].at, families: sent.families })
}

// Moves each unpinned stop in turn to the host that's nearest its ideal place and has no other
// stop.
fn settle(start: Plan, ideal: [Stop]) -> Plan {
  require ideal.size == start.stops.size
  claim result.city == start.city and result.stops.size == start.stops.size
  claim every stop in 0..start.stops.size { is_settled(start, result.stops, stop, ideal[stop].at) }

  city = start.city
  var stops = start.stops
  for stop in 0..start.stops.size {
    invariant stops.size == start.stops.size
      and rules.are_at_hosts(city, stops)
      and rules.keeps_pins(city, stops)
    invariant stops[stop..] == start.stops[stop..]
    invariant every done in 0..stop { is_settled(start, stops, done, ideal[done].at) }

    if city.hosts[stops[stop]].is_pinned { continue }
    place = ideal[stop].at
    nearest = plan.free_hosts(city, stops).min_by(host => geo.trip(place, city.hosts[host].at))
      else continue
    if geo.trip(place, city.hosts[nearest].at) < geo.trip(place, city.hosts[stops[stop]].at) {
      stops[stop] = nearest
    }
  }

  Plan.new(city, stops)
}

// A pinned stop is where it was. Any other is at least as near its ideal place as its old host is,
// or any host that had no stop in its turn.
spec fn is_settled(start: Plan, stops: [Size], stop: Size, place: Point) -> Bool {
  hosts = start.city.hosts
  if start.host(stop).is_pinned { return stops[stop] == start.stops[stop] }
  every other in 0..hosts.size {
    if not stops[..stop].has(other) and not start.stops[stop + 1..].has(other) {
      geo.trip(place, hosts[stops[stop]].at) <= geo.trip(place, hosts[other].at)
    }
  }
}
