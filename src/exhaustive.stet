// Finds the very best hosts, when there are few enough ways to choose them to consider every one.
import ./ceiling { Ceiling }
import ./choices
import ./city { City }
import ./flow { Flow }
import ./plan { Plan }
import ./rules { has_few_choices, is_allowed, is_better, is_choice }

pub const max_choices = 20_000

// Returns `found`, unless there are few choices of as many hosts and one of those is preferred.
// `before` has the hosts of the plan with one stop fewer.
pub fn improve(found: Plan, before: [Size]) -> Plan {
  claim result.city == found.city and result.stops.size == found.stops.size
  claim identical(result, found) or is_preferred(result.stops, result.flow, found, before)
  claim if has_few_choices(found.city, found.stops.size) {
    is_unrivaled(result, before)
  } else {
    identical(result, found)
  }

  if has_too_many_choices(found) { return found }

  city = found.city
  pins = plan.pinned_hosts(city)
  unpinned = plan.free_hosts(city, pins)
  proof splits_at_pins(city, found.stops, pins, unpinned)
  candidates = choices.list(unpinned, found.stops.size - pins.size)

  // Each plan that has to be made gives another ceiling, so most choices never need one.
  var best = found, ceilings: List<Ceiling> = [Ceiling.new(found)]
  for done, choice in candidates {
    invariant best.city == city and best.stops.size == found.stops.size
    invariant every tried in 0..done { has_no_rival_at(pins + candidates[tried], best, before) }
    invariant every known in ceilings { known.city == city }

    stops = copy pins + choice
    if is_ruled_out(stops, ceilings, best, before) { continue }
    rival = Plan.new(city, stops)
    ceilings.push(Ceiling.new(rival))
    best = preferred(best, rival, before)
  }

  prove every stops: List<Size> {
    if is_choice(city, stops, found.stops.size) { has_no_rival_at(stops, best, before) }
  } by {
    splits_at_pins(city, stops, pins, unpinned)
    picked = unpinned.filter(host => stops.has(host))
    prove candidates.has(picked)
    prove rules.are_at_hosts(city, pins + picked)
    order_is_no_help(stops, pins + picked, best, before)
  }

  best
}

// The search and the report's warning both go by this, so the warning covers just the plans that
// `improve` doesn't look at.
pub fn has_too_many_choices(found: Plan) -> Bool {
  claim result == not has_few_choices(found.city, found.stops.size)

  pinned = found.city.pinned_count()
  choices.are_over(found.city.hosts.size - pinned, found.stops.size - pinned, max_choices)
}

fn is_ruled_out(stops: [Size], ceilings: [Ceiling], best: Plan, before: [Size]) -> Bool {
  proved require rules.are_at_hosts(best.city, stops),
    every known in ceilings { known.city == best.city }
  claim if result { has_no_rival_at(stops, best, before) }

  to_beat = standing(best, before)
  still_open = count_open(before, stops)
  ceilings.any(known => (known.at(stops).rank(), still_open) <= to_beat)
}

// A tie goes to `best`.
fn preferred(best: Plan, rival: Plan, before: [Size]) -> Plan {
  proved require rival.city == best.city
  claim identical(result, best)
    or (identical(result, rival) and is_preferred(rival.stops, rival.flow, best, before))
  claim has_no_rival_at(rival.stops, result, before)
  claim every stops: List<Size> {
    if has_no_rival_at(stops, best, before) { has_no_rival_at(stops, result, before) }
  }

  if standing(rival, before) > standing(best, before) { rival } else { best }
}

// Higher is preferred.
fn standing(option: Plan, before: [Size]) -> ((Int, Int, i128), Int) {
  (option.score().rank(), count_open(before, option.stops))
}

fn count_open(before: [Size], stops: [Size]) -> Int { before.count(host => stops.has(host)) }

// These stops, with the families assigned like this, are better than the plan. Or else they're as
// good, and keep more of the earlier hosts open.
pub spec fn is_preferred(stops: [Size], assigned: Flow, than: Plan, before: [Size]) -> Bool {
  is_better(than.city, assigned, than.flow)
    or (not is_better(than.city, than.flow, assigned)
      and kept(before, stops) > kept(before, than.stops))
}

pub spec fn kept(before: [Size], stops: [Size]) -> Int { before.count(host => stops.has(host)) }

// No choice of as many hosts is preferred.
pub spec fn is_unrivaled(chosen: Plan, before: [Size]) -> Bool {
  every stops: List<Size> {
    if is_choice(chosen.city, stops, chosen.stops.size) { has_no_rival_at(stops, chosen, before) }
  }
}

pub spec fn has_no_rival_at(stops: [Size], chosen: Plan, before: [Size]) -> Bool {
  every other: Flow {
    if is_allowed(chosen.city, stops, other) { not is_preferred(stops, other, chosen, before) }
  }
}

// With no stop to choose, there's only one choice.
pub proof fn pins_alone_are_best(chosen: Plan) {
  require every host in chosen.stops { chosen.city.hosts[host].is_pinned }
  claim rules.is_best_of_all(chosen.city, chosen.stops.size, chosen.flow)

  prove every stops: List<Size> {
    if is_choice(chosen.city, stops, chosen.stops.size) { has_no_rival_at(stops, chosen, []) }
  } by {
    pigeonhole(chosen.stops, host => host, stops)
    order_is_no_help(stops, chosen.stops, chosen, [])
  }
}

// Any choice is made up of the pins and some of the other hosts.
proof fn splits_at_pins(city: City, stops: [Size], pins: [Size], unpinned: [Size]) {
  require rules.are_at_hosts(city, stops), rules.keeps_pins(city, stops)
  require rules.are_at_hosts(city, pins), every host in pins { city.hosts[host].is_pinned }
  require rules.keeps_pins(city, pins)
  require rules.are_at_hosts(city, unpinned), every host in unpinned { not pins.has(host) }
  require every host in 0..city.hosts.size { pins.has(host) or unpinned.has(host) }

  claim pins.size + unpinned.size == city.hosts.size

  spec parts = pins + unpinned.filter(host => stops.has(host))
  claim parts.size == stops.size and rules.are_same_hosts(stops, parts)

  picked = unpinned.filter(host => stops.has(host))
  prove every host in stops { pins.has(host) or picked.has(host) }
  pigeonhole(parts, host => host, stops)
  pigeonhole(stops, host => host, parts)

  pigeonhole_in_range(pins + unpinned, host => host, 0, city.hosts.size)
  pigeonhole(range_list(0, city.hosts.size), host => host, (pins + unpinned).map(host => Int(host)))
}

proof fn order_is_no_help(stops: [Size], reordered: [Size], chosen: Plan, before: [Size]) {
  require rules.are_at_hosts(chosen.city, stops), rules.are_at_hosts(chosen.city, reordered)
  require rules.are_same_hosts(stops, reordered), has_no_rival_at(reordered, chosen, before)
  require reordered.size == chosen.stops.size
  claim has_no_rival_at(stops, chosen, before)

  prove every other: Flow {
    if is_allowed(chosen.city, stops, other) { not is_preferred(stops, other, chosen, before) }
  } by {
    rules.order_is_ignored(chosen.city, stops, reordered, other)
  }
}
