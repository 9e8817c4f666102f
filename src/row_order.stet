// The search leaves a plan's stops in the order that it found them, and ties between assignments
// fall by that order. Every plan that's reported is put in the order of the sheets' rows instead.
// Staff can then compare reports from week to week, and pinning a stop changes no assignment.
import ./flow
import ./plan { Plan }
import ./rules { is_better }

// Returns the plan at the same hosts that doesn't depend on the order that they were found in.
pub fn in_row_order(found: Plan) -> Plan {
  claim result.city == found.city and result.stops == found.stops.sorted()
  claim is_in_row_order(result)
  claim not is_better(found.city, found.flow, result.flow)
    and not is_better(found.city, result.flow, found.flow)

  reordered = Plan.new(found.city, found.stops.sorted())
  proof rules.best_in_any_order(found.city, found.stops, reordered.stops, found.flow)
  proof rules.best_in_any_order(found.city, reordered.stops, found.stops, reordered.flow)
  reordered
}

// The stops are in the order of their hosts' rows, and the families were assigned in that order.
pub fn is_in_row_order(chosen: Plan) -> Bool {
  // The assignments are then in the order of the neighborhoods' rows, and then of the hosts'.
  claim if result {
    every next in 1..chosen.flow.assignments.size {
      (a, b) = (chosen.flow.assignments[next - 1], chosen.flow.assignments[next])
      a.neighborhood < b.neighborhood
        or (a.neighborhood == b.neighborhood and chosen.stops[a.stop] <= chosen.stops[b.stop])
    }
  }

  chosen.stops.is_sorted()
    and chosen.flow == flow.assign(chosen.city, plan.sites(chosen.city, chosen.stops))
}

// The same stops get the same assignments, whichever of them are pinned.
pub proof fn pins_change_no_assignment(a: Plan, b: Plan) {
  require a.city.neighborhoods == b.city.neighborhoods and a.city.max_trip == b.city.max_trip
  require a.city.hosts.size == b.city.hosts.size
  require every position, host in a.city.hosts {
    host.at == b.city.hosts[position].at and host.capacity == b.city.hosts[position].capacity
  }

  require rules.are_same_hosts(a.stops, b.stops)
  claim if is_in_row_order(a) and is_in_row_order(b) { a.stops == b.stops and a.flow == b.flow }

  if a.stops.is_sorted() and b.stops.is_sorted() {
    same_members_sorted(a.stops, b.stops, (x, y) => x < y)
  }
}
