// Chooses hosts for each number of stops. It starts with a local search, which may miss the very
// best choice, and then considers every choice if there are few enough.
import parallel
import ./ceiling { Ceiling }
import ./city { City }
import ./exhaustive
import ./flow { Flow }
import ./plan { Plan }
import ./relocate { relocate }
import ./rules { is_better }

// The plan for some number of stops, and the one that the same search finds with no minimums.
pub data Outcome { chosen: Plan, without: Plan }

pub fn Outcome.in_row_order(self) -> Outcome {
  spec city = @chosen.city
  proved require rules.differs_only_in_minimums(city, @without.city)
  proved require rules.is_best(city, @without.stops, @chosen.flow)
  claim result.chosen.city == city and result.chosen.stops == @chosen.stops.sorted()
  claim result.without.city == @without.city and result.without.stops == @without.stops.sorted()
  claim plan.is_in_row_order(result.chosen) and plan.is_in_row_order(result.without)
  claim not is_better(city, @chosen.flow, result.chosen.flow)
    and not is_better(city, result.chosen.flow, @chosen.flow)

  // The plan without minimums may now have less shortfall, but the chosen one is still no worse.
  claim not is_better(city, result.without.flow, result.chosen.flow)

  without = @without.in_row_order()
  prove rules.is_allowed(city, without.stops, without.flow)
  proof rules.best_in_any_order(city, @without.stops, without.stops, @chosen.flow)
  Outcome { chosen: @chosen.in_row_order(), without }
}

// Returns an outcome for each number of stops, from just the pinned ones up to `most`.
pub fn outcomes_up_to(city: City, most: Size) -> List<Outcome> {
  require city.pinned_count() <= most <= city.hosts.size
  claim result.size == most - city.pinned_count() + 1
  claim every added, found in result { is_sound(city, city.pinned_count() + added, found) }

  // Each grows out of the one before, and is never worse.
  claim identical(result[0], first_outcome(city))
  claim every next in 1..result.size { identical(result[next], next_outcome(result[next - 1])) }
  claim every next in 1..result.size {
    not is_better(city, result[next - 1].chosen.flow, result[next].chosen.flow)
  }

  // The plans without minimums start and grow just as they would in a city that has none.
  claim identical(result[0].chosen, only_pinned(city))
  claim if city.has_minimums() {
    result[0].without.city == Frozen.of(city.without_minimums())
      and identical(result[0].without, only_pinned(result[0].without.city))
  }

  claim if city.has_minimums() {
    every next in 1..result.size {
      identical(result[next].without, grow(result[next - 1].without))
    }
  } else {
    every next in 1..result.size {
      identical(result[next].chosen, grow(result[next - 1].chosen))
    }
  }

  var outcomes: List<Outcome> = [first_outcome(city)]
  for last in 0..most - city.pinned_count() {
    invariant outcomes.size == last + 1
    invariant every added, found in outcomes { is_sound(city, city.pinned_count() + added, found) }

    outcomes.push(next_outcome(outcomes[last]))
  }

  outcomes
}

// Both plans have `count` stops. The chosen one is no worse than any assignment to the other's, and
// is the best of all if there are few choices.
pub spec fn is_sound(city: City, count: Int, found: Outcome) -> Bool {
  found.chosen.city == Frozen.of(city)
    and rules.differs_only_in_minimums(city, found.without.city)
    and found.chosen.stops.size == count
    and found.without.stops.size == count
    and rules.is_best(city, found.without.stops, found.chosen.flow)
    and if rules.has_few_choices(city, count) {
      rules.is_best_of_all(city, count, found.chosen.flow)
    }
}

// The plan that's priced for an extra stop is the one that asking for that many stops gives,
// however many extra stops either run prices.
pub proof fn priced_is_as_asked(city: City, most: Size, other_most: Size, added: Size) {
  require city.pinned_count() + added <= most <= city.hosts.size
  require city.pinned_count() + added <= other_most <= city.hosts.size
  claim if outcomes_up_to(city, most) returns priced
      and outcomes_up_to(city, other_most) returns asked {
    identical(priced[added], asked[added])
  }

  if added > 0 { priced_is_as_asked(city, most, other_most, added - 1) }
}

// The plan without minimums is the very one that the same run gives if there are none.
pub proof fn without_is_as_asked(city: City, plain: City, most: Size, added: Size) {
  require city.has_minimums(), identical(plain, city.without_minimums())
  require city.pinned_count() + added <= most <= city.hosts.size
  claim if outcomes_up_to(city, most) returns promised
      and outcomes_up_to(plain, most) returns asked {
    identical(promised[added].without, asked[added].chosen)
  }

  if added > 0 { without_is_as_asked(city, plain, most, added - 1) }
}

fn first_outcome(city: City) -> Outcome {
  claim is_sound(city, city.pinned_count(), result)
  claim identical(result.chosen, only_pinned(city))
  claim if city.has_minimums() {
    result.without.city == Frozen.of(city.without_minimums())
      and identical(result.without, only_pinned(result.without.city))
  }

  chosen = only_pinned(city)
  proof exhaustive.pins_alone_are_best(chosen)
  Outcome {
    chosen,
    without: if city.has_minimums() { only_pinned(city.without_minimums()) } else { chosen },
  }
}

fn next_outcome(before: Outcome) -> Outcome {
  spec count = before.chosen.stops.size
  proved require is_sound(before.chosen.city, count, before)
  claim is_sound(before.chosen.city, count + 1, result)
  claim not is_better(before.chosen.city, before.chosen.flow, result.chosen.flow)
  claim if before.chosen.city.has_minimums() {
    identical(result.without, grow(before.without))
  } else {
    identical(result.chosen, grow(before.chosen))
  }

  city = before.chosen.city
  if not city.has_minimums() {
    chosen = grow(before.chosen)
    return Outcome { chosen, without: chosen }
  }

  // A local search that follows the minimums can miss the hosts that one without them finds.
  without = grow(before.without)

  // Minimums don't change what's allowed, so the plan at those hosts is at least as good.
  prove rules.is_allowed(city, without.stops, without.flow)
  Outcome { chosen: grow(before.chosen, Plan.new(city, without.stops)), without }
}

fn only_pinned(city: City) -> Plan { Plan.new(Frozen.of(city), plan.pinned_hosts(city)) }

// Adds one stop, and lets the others move to make the most of it. `rival` is a plan that was found
// some other way.
fn grow(start: Plan, rival: Plan? = none) -> Plan {
  proved require is_rival(start, rival)
  claim is_grown_well(start, rival, result)

  // With few choices, this is the best, and no choice that's as good closes fewer hosts.
  claim if rules.has_few_choices(start.city, result.stops.size) {
    rules.is_best_of_all(start.city, result.stops.size, result.flow)
      and exhaustive.is_unrivaled(result, start.stops)
  }

  found = grow_locally(start, rival)
  grown = exhaustive.improve(found, start.stops)
  prove not is_better(start.city, add_best_host(start).flow, found.flow)
  proof closing_fewest_pays_off(start, grown)
  grown
}

// Adds one stop by medians and swaps.
fn grow_locally(start: Plan, rival: Plan? = none) -> Plan {
  proved require is_rival(start, rival)
  claim is_grown_well(start, rival, result)

  added = add_best_host(start)
  var grown = rearrange(added)
  if rival is some(other) and other.beats(grown) { grown = swap_hosts(other) }

  // Each round makes the plan better or closes one host fewer, so this ends.
  while undo_needless_move(start, grown) is some(undone) { grown = swap_hosts(undone) }

  grown
}

// What's promised of an extra stop, however many choices there are.
spec fn is_grown_well(start: Plan, rival: Plan?, grown: Plan) -> Bool {
  city = start.city
  has_one_more_stop = grown.city == city and grown.stops.size == start.stops.size + 1
  is_no_worse = not is_better(city, start.flow, grown.flow)
  matches_rival = if rival is some(other) { not is_better(city, other.flow, grown.flow) }
  matches_medians = if swap_hosts(relocate(add_best_host(start))) returns settled {
    not is_better(city, settled.flow, grown.flow)
  }

  moves_only_to_gain = if add_best_host(start) returns added {
    grown.stops == added.stops or is_better(city, grown.flow, added.flow)
  }

  has_one_more_stop
    and is_no_worse
    and matches_rival
    and matches_medians
    and moves_only_to_gain
    and closures_pay_off(start, grown)
}

spec fn is_rival(start: Plan, rival: Plan?) -> Bool {
  if rival is some(other) {
    other.city == start.city and other.stops.size == start.stops.size + 1
  }
}

// Putting a stop that `after` opens back at a host that it closes would be worse, however the
// families were assigned.
spec fn closures_pay_off(before: Plan, after: Plan) -> Bool {
  every closed in before.stops {
    every stop, opened in after.stops {
      after.stops.has(closed) or before.stops.has(opened) or is_worse_moved(after, stop, closed)
    }
  }
}

spec fn is_worse_moved(chosen: Plan, stop: Size, host: Size) -> Bool {
  every other: Flow {
    if rules.is_allowed(chosen.city, chosen.stops.with_item_at(stop, host), other) {
      is_better(chosen.city, chosen.flow, other)
    }
  }
}

proof fn closing_fewest_pays_off(before: Plan, after: Plan) {
  require after.city == before.city
  claim if exhaustive.is_unrivaled(after, before.stops) { closures_pay_off(before, after) }

  if exhaustive.is_unrivaled(after, before.stops) {
    prove every at, closed in before.stops {
      every stop, opened in after.stops {
        if not after.stops.has(closed) and not before.stops.has(opened) {
          is_worse_moved(after, stop, closed)
        }
      }
    } by {
      moved = after.stops.with_item_at(stop, closed)
      prove rules.is_choice(after.city, moved, after.stops.size)
      count_differs_at(before.stops, at, host => moved.has(host), host => after.stops.has(host))
    }
  }
}

// Swaps hosts, both from where the stops are and from where their medians lead.
fn rearrange(start: Plan) -> Plan {
  claim result.city == start.city and result.stops.size == start.stops.size
  claim identical(result, start) or is_better(start.city, result.flow, start.flow)
  claim not is_better(start.city, swap_hosts(relocate(start)).flow, result.flow)

  settled = relocate(start)
  from_start = swap_hosts(start)
  if settled == start { return from_start }

  // Settling can move stops and gain nothing, or even lose ground, so it has to win outright.
  from_settled = swap_hosts(settled)
  if from_settled.beats(from_start) { from_settled } else { from_start }
}

// Returns `after` with a stop that it opens put back at a host that it closes, if that's no worse.
fn undo_needless_move(before: Plan, after: Plan) -> Plan? {
  proved require after.city == before.city
  claim if result is none { closures_pay_off(before, after) }
  claim result is none or any host in before.stops { not after.stops.has(host) }
  claim if result is some(undone) {
    undone.city == after.city
      and undone.stops.size == after.stops.size
      and not is_better(after.city, after.flow, undone.flow)
  }

  for closed in before.stops {
    if after.stops.has(closed) { continue }
    for stop, opened in after.stops {
      if before.stops.has(opened) { continue }
      undone = after.with_stop_moved(stop, closed)
      if not after.beats(undone) { return undone }
    }
  }

  none
}

fn add_best_host(start: Plan) -> Plan {
  claim result.city == start.city and result.stops.size == start.stops.size + 1
  claim not is_better(start.city, start.flow, result.flow)
  claim every host in start.stops { result.stops.has(host) }

  free = plan.free_hosts(start.city, start.stops)
  scores = parallel.map(free, host => plan.trial_score(start.city, start.stops + [host]))
  best = scores.find_max_by(score => score.rank())
    else panic("there are at least as many hosts as stops")
  start.with_stop_at(free[best])
}

// Moves one stop at a time to the free host that helps most, until none does. This mends what a
// median can't see: the hosts' capacities, and the families that no stop reaches yet.
fn swap_hosts(start: Plan) -> Plan {
  claim result.city == start.city and result.stops.size == start.stops.size
  claim identical(result, start) or is_better(start.city, result.flow, start.flow)

  var current = start, stop: Size = 0, untried = start.stops.size
  while untried > 0 {
    if better_host(current, stop) is some(moved) {
      current = moved
      untried = start.stops.size
    }

    untried -= 1
    stop = (stop + 1) % start.stops.size
  }

  current
}

// Returns the plan with this stop at the best free host, if it may move and that's an improvement.
fn better_host(start: Plan, stop: Size) -> Plan? {
  require stop < start.stops.size
  claim if result is some(moved) {
    moved.city == start.city
      and moved.stops.size == start.stops.size
      and is_better(start.city, moved.flow, start.flow)
  }

  if start.host(stop).is_pinned { return none }

  // Most hosts can be shown to be no help without assigning the families.
  ceiling = Ceiling.new(start)
  to_beat = start.score()
  free = plan.free_hosts(start.city, start.stops)
    .filter(host => ceiling.at(start.stops_after_move(stop, host)).beats(to_beat))
  scores =
    parallel.map(free, host => plan.trial_score(start.city, start.stops_after_move(stop, host)))
  best = try scores.find_max_by(score => score.rank())
  moved = start.with_stop_moved(stop, free[best])
  if moved.beats(start) { moved } else { none }
}
