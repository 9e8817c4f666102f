// Chooses hosts for each number of stops. It starts with a local search, which may miss the very
// best choice, and then considers every choice if there are few enough.
import parallel
import ./ceiling { Ceiling }
import ./city { City }
import ./exhaustive
import ./flow { Flow }
import ./plan { Plan }
import ./relocate { relocate }
import ./rules { is_better }

// Returns a plan for each number of stops, from just the pinned ones up to `most`. `rivals` may
// have another search's plans for those numbers, whose hosts are then tried too.
pub fn plans_up_to(city: City, most: Size, rivals: [Plan] = []) -> List<Plan> {
  require city.pinned_count() <= most <= city.hosts.size
  proved require are_rivals(city, rivals)
  claim result.size == most - city.pinned_count() + 1
  claim every added, found in result { is_plan_for(city, city.pinned_count() + added, found) }
  claim every found in result { is_best_if_few(found) }
  claim every added, found in result { matches_rival(found, rivals.get(added)) }

  // Each grows out of the one before, and is never worse.
  claim identical(result[0], only_pinned(city))
  claim every next in 1..result.size {
    identical(result[next], grow(result[next - 1], rivals.get(next)))
  }

  claim every next in 1..result.size {
    not is_better(city, result[next - 1].flow, result[next].flow)
  }

  var plans: List<Plan> = [only_pinned(city)]
  proof exhaustive.pins_alone_are_best(plans[0])
  for last in 0..most - city.pinned_count() {
    invariant plans.size == last + 1
    invariant every added, found in plans { is_plan_for(city, city.pinned_count() + added, found) }
    invariant every found in plans { is_best_if_few(found) }
    invariant every added, found in plans { matches_rival(found, rivals.get(added)) }

    plans.push(grow(plans[last], rivals.get(last + 1)))
  }

  plans
}

fn only_pinned(city: City) -> Plan { Plan.new(Frozen.of(city), plan.pinned_hosts(city)) }

// Adds one stop, and lets the others move to make the most of it. `rival` is a plan that was found
// some other way, perhaps for other minimums.
fn grow(start: Plan, rival: Plan? = none) -> Plan {
  proved require is_rival(start.city, start.stops.size + 1, rival)
  claim is_grown_well(start, rival, result)

  // With few choices, this is the best, and no choice that's as good closes fewer hosts.
  claim if rules.has_few_choices(start.city, result.stops.size) {
    rules.is_best_of_all(start.city, result.stops.size, result.flow)
      and exhaustive.is_unrivaled(result, start.stops)
  }

  found = grow_locally(start, rival)
  grown = exhaustive.improve(found, start.stops)
  proof improving_keeps_promises(start, rival, found, grown)
  grown
}

// Adds one stop by medians and swaps.
fn grow_locally(start: Plan, rival: Plan? = none) -> Plan {
  proved require is_rival(start.city, start.stops.size + 1, rival)
  claim is_grown_well(start, rival, result)

  added = add_best_host(start)
  var grown = rearrange(added)
  if rival is some(other) {
    at_its_hosts = Plan.new(start.city, other.stops)
    if at_its_hosts.beats(grown) { grown = swap_hosts(at_its_hosts) }
  }

  // Each round makes the plan better or closes one host fewer, so this ends.
  while undo_needless_move(start, grown) is some(undone) {
    invariant matches_rival(grown, rival)

    grown = swap_hosts(undone)
  }

  grown
}

// Swaps hosts, both from where the stops are and from where their medians lead.
fn rearrange(start: Plan) -> Plan {
  claim result.city == start.city and result.stops.size == start.stops.size
  claim identical(result, start) or is_better(start.city, result.flow, start.flow)
  claim not is_better(start.city, swap_hosts(relocate(start)).flow, result.flow)

  settled = relocate(start)
  from_start = swap_hosts(start)
  if settled == start { return from_start }

  // Settling can move stops and gain nothing, or even lose ground, so it has to win outright.
  from_settled = swap_hosts(settled)
  if from_settled.beats(from_start) { from_settled } else { from_start }
}

// Returns `after` with a stop that it opens put back at a host that it closes, if that's no worse.
fn undo_needless_move(before: Plan, after: Plan) -> Plan? {
  proved require after.city == before.city
  claim if result is none { closures_pay_off(before, after) }
  claim result is none or any host in before.stops { not after.stops.has(host) }
  claim if result is some(undone) {
    undone.city == after.city
      and undone.stops.size == after.stops.size
      and not is_better(after.city, after.flow, undone.flow)
  }

  for closed in before.stops {
    if after.stops.has(closed) { continue }
    for stop, opened in after.stops {
      if before.stops.has(opened) { continue }
      undone = after.with_stop_moved(stop, closed)
      if not after.beats(undone) { return undone }
    }
  }

  none
}

fn add_best_host(start: Plan) -> Plan {
  claim result.city == start.city and result.stops.size == start.stops.size + 1
  claim not is_better(start.city, start.flow, result.flow)
  claim every host in start.stops { result.stops.has(host) }

  free = plan.free_hosts(start.city, start.stops)
  scores = parallel.map(free, host => plan.trial_score(start.city, start.stops + [host]))
  best = scores.find_max_by(score => score.rank())
    else panic("there are at least as many hosts as stops")
  start.with_stop_at(free[best])
}

// Moves one stop at a time to the free host that helps most, until none does. This mends what a
// median can't see: the hosts' capacities, and the families that no stop reaches yet.
fn swap_hosts(start: Plan) -> Plan {
  claim result.city == start.city and result.stops.size == start.stops.size
  claim identical(result, start) or is_better(start.city, result.flow, start.flow)

  var current = start, stop: Size = 0, untried = start.stops.size
  while untried > 0 {
    if better_host(current, stop) is some(moved) {
      current = moved
      untried = start.stops.size
    }

    untried -= 1
    stop = (stop + 1) % start.stops.size
  }

  current
}

// Returns the plan with this stop at the best free host, if it may move and that's an improvement.
fn better_host(start: Plan, stop: Size) -> Plan? {
  require stop < start.stops.size
  claim if result is some(moved) {
    moved.city == start.city
      and moved.stops.size == start.stops.size
      and is_better(start.city, moved.flow, start.flow)
  }

  if start.host(stop).is_pinned { return none }

  // Most hosts can be shown to be no help without assigning the families.
  ceiling = Ceiling.new(start)
  to_beat = start.score()
  free = plan.free_hosts(start.city, start.stops)
    .filter(host => ceiling.at(start.stops_after_move(stop, host)).beats(to_beat))
  scores =
    parallel.map(free, host => plan.trial_score(start.city, start.stops_after_move(stop, host)))
  best = try scores.find_max_by(score => score.rank())
  moved = start.with_stop_moved(stop, free[best])
  if moved.beats(start) { moved } else { none }
}

pub spec fn is_plan_for(city: City, count: Int, found: Plan) -> Bool {
  found.city == Frozen.of(city) and found.stops.size == count
}

// If there are few choices of as many hosts, none is better.
pub spec fn is_best_if_few(found: Plan) -> Bool {
  if rules.has_few_choices(found.city, found.stops.size) {
    rules.is_best_of_all(found.city, found.stops.size, found.flow)
  }
}

pub spec fn are_rivals(city: City, rivals: [Plan]) -> Bool {
  every added, rival in rivals { is_rival(city, city.pinned_count() + added, rival) }
}

// The rival's hosts would do for a plan with `count` stops in this city.
pub spec fn is_rival(city: City, count: Int, rival: Plan?) -> Bool {
  if rival is some(other) { rules.is_choice(city, other.stops, count) }
}

// What's promised of an extra stop, however many choices there are.
spec fn is_grown_well(start: Plan, rival: Plan?, grown: Plan) -> Bool {
  grown.city == start.city
    and grown.stops.size == start.stops.size + 1
    and not is_better(start.city, start.flow, grown.flow)
    and matches_rival(grown, rival)
    and matches_medians(start, grown)
    and moves_only_to_gain(start, grown)
    and closures_pay_off(start, grown)
}

// No assignment to the rival's hosts is better.
pub spec fn matches_rival(found: Plan, rival: Plan?) -> Bool {
  if rival is some(other) { rules.is_best(found.city, other.stops, found.flow) }
}

// The plan is at least as good as what comes of moving the stops to their users' medians.
spec fn matches_medians(start: Plan, grown: Plan) -> Bool {
  if swap_hosts(relocate(add_best_host(start))) returns settled {
    not is_better(start.city, settled.flow, grown.flow)
  }
}

// Stops move only if that beats just adding one.
spec fn moves_only_to_gain(start: Plan, grown: Plan) -> Bool {
  if add_best_host(start) returns added {
    grown.stops == added.stops or is_better(start.city, grown.flow, added.flow)
  }
}

// Putting a stop that `after` opens back at a host that it closes would be worse, however the
// families were assigned.
spec fn closures_pay_off(before: Plan, after: Plan) -> Bool {
  opaque

  every closed in before.stops {
    every stop, opened in after.stops {
      after.stops.has(closed) or before.stops.has(opened) or is_worse_moved(after, stop, closed)
    }
  }
}

spec fn is_worse_moved(chosen: Plan, stop: Size, host: Size) -> Bool {
  every other: Flow {
    if rules.is_allowed(chosen.city, chosen.stops.with_item_at(stop, host), other) {
      is_better(chosen.city, chosen.flow, other)
    }
  }
}

// A plan doesn't depend on how much further the search goes.
pub proof fn plans_start_alike(
  city: City,
  most: Size,
  rivals: [Plan],
  other_most: Size,
  other_rivals: [Plan],
  added: Size,
) {
  require city.pinned_count() + added <= most <= city.hosts.size
  require city.pinned_count() + added <= other_most <= city.hosts.size
  require are_rivals(city, rivals), are_rivals(city, other_rivals)
  require every at in 0..=added { identical(rivals.get(at), other_rivals.get(at)) }
  claim if plans_up_to(city, most, rivals) returns plans
      and plans_up_to(city, other_most, other_rivals) returns others {
    identical(plans[added], others[added])
  }

  if added > 0
      and plans_up_to(city, most, rivals) returns plans
      and plans_up_to(city, other_most, other_rivals) returns others {
    plans_start_alike(city, most, rivals, other_most, other_rivals, added - 1)
    prove identical(plans[added - 1], others[added - 1])
    prove identical(plans[added], grow(plans[added - 1], rivals.get(added)))
  }
}

// A plan that's preferred after considering every choice keeps the local search's promises.
proof fn improving_keeps_promises(start: Plan, rival: Plan?, found: Plan, grown: Plan) {
  require is_grown_well(start, rival, found)
  require grown.city == found.city and grown.stops.size == found.stops.size
  require identical(grown, found)
    or (exhaustive.is_preferred(grown.stops, grown.flow, found, start.stops)
      and exhaustive.is_unrivaled(grown, start.stops))
  claim is_grown_well(start, rival, grown)

  if not identical(grown, found) {
    closing_fewest_pays_off(start, grown)
    prove matches_medians(start, grown)
    if add_best_host(start) returns added {
      prove exhaustive.kept(start.stops, added.stops) == start.stops.size
    }
  }
}

proof fn closing_fewest_pays_off(before: Plan, after: Plan) {
  require after.city == before.city
  claim if exhaustive.is_unrivaled(after, before.stops) { closures_pay_off(before, after) }

  if exhaustive.is_unrivaled(after, before.stops) {
    prove every at, closed in before.stops {
      every stop, opened in after.stops {
        if not after.stops.has(closed) and not before.stops.has(opened) {
          is_worse_moved(after, stop, closed)
        }
      }
    } by {
      moved = after.stops.with_item_at(stop, closed)
      prove rules.is_choice(after.city, moved, after.stops.size)
      count_differs_at(before.stops, at, host => moved.has(host), host => after.stops.has(host))
    }
  }
}
