// Pairs the plan for each number of stops with the one that there would be with no minimums, so
// that the report can show what the minimums cost.
import ./city { City }
import ./plan { Plan }
import ./row_order { in_row_order, is_in_row_order }
import ./rules { is_better }
import ./search

// What's reported for one number of stops. Only this module can make one.
pub type Outcome { pub readonly chosen: Plan, pub readonly without: Plan? }
  // There's a plan without minimums just when there are some to do without.
  claim (@without is not none) == @chosen.city.has_minimums()
  claim if @without is some(plain) {
    rules.differs_only_in_minimums(@chosen.city, plain.city)
      and plain.stops.size == @chosen.stops.size
  }

  // However many ways there are to choose hosts, the chosen plan is no worse than that one.
  claim if @without is some(plain) { not is_better(@chosen.city, plain.flow, @chosen.flow) }

  // It has the best hosts, if there are few enough ways.
  claim search.is_best_if_few(@chosen)

  claim is_in_row_order(@chosen) and if @without is some(plain) { is_in_row_order(plain) }

// Returns the outcome that was asked for, and then one for each extra stop, as far as the hosts go.
pub fn choose(city: City, stops: Size, extra: Int) -> List<Outcome> {
  require city.pinned_count() <= stops <= city.hosts.size, extra >= 0
  claim result.size == 1 + min(extra, city.hosts.size - stops)
  claim every added, outcome in result {
    outcome.chosen.city == Frozen.of(city) and outcome.chosen.stops.size == stops + added
  }

  // An extra stop never makes the plan worse.
  claim every next in 1..result.size {
    not is_better(city, result[next - 1].chosen.flow, result[next].chosen.flow)
  }

  // Each is made of the plans that the two searches find for that many stops.
  spec last = stops + min(extra, city.hosts.size - stops)
  claim if plans_without_minimums(city, last) returns plain
      and search.plans_up_to(city, last, plain) returns found {
    every added, outcome in result {
      at = stops - city.pinned_count() + added
      is_made_of(outcome, found[at], plain.get(at))
    }
  }

  most = stops + min(extra, city.hosts.size - stops)
  without = plans_without_minimums(city, most)

  // A search that follows the minimums can miss the hosts that one without them finds.
  chosen = search.plans_up_to(city, most, rivals: without)
  first = stops - city.pinned_count()
  wanted = List.filled_by(
    chosen.size - first,
    added => Outcome.new(chosen[first + added], without.get(first + added)),
  )
  prove every added, outcome in wanted {
    is_made_of(outcome, chosen[first + added], without.get(first + added))
  }

  prove every added, outcome in wanted {
    not is_better(city, outcome.chosen.flow, chosen[first + added].flow)
      and not is_better(city, chosen[first + added].flow, outcome.chosen.flow)
  }

  prove every next in 1..wanted.size {
    not is_better(city, chosen[first + next - 1].flow, chosen[first + next].flow)
  }

  wanted
}

// There are no such plans if there are no minimums to do without.
pub fn plans_without_minimums(city: City, most: Size) -> List<Plan> {
  if city.has_minimums() { search.plans_up_to(city.without_minimums(), most) } else { [] }
}

fn Outcome.new(found: Plan, plain: Plan?) -> Outcome {
  proved require (plain is not none) == found.city.has_minimums(), search.is_best_if_few(found)
  proved require if plain is some(other) {
    rules.differs_only_in_minimums(found.city, other.city)
      and other.stops.size == found.stops.size
      and rules.is_best(found.city, other.stops, found.flow)
  }

  claim is_made_of(result, found, plain)
  claim not is_better(found.city, found.flow, result.chosen.flow)
    and not is_better(found.city, result.chosen.flow, found.flow)

  chosen = in_row_order(found)
  other = plain else return Outcome { chosen, without: none }

  // In row order, this may have less shortfall than it did, but the chosen plan is still no worse.
  without = in_row_order(other)
  prove rules.is_allowed(found.city, without.stops, without.flow)
  proof rules.best_in_any_order(found.city, other.stops, without.stops, found.flow)
  Outcome { chosen, without }
}

// The outcome has these two plans, each put in row order.
pub spec fn is_made_of(outcome: Outcome, found: Plan, plain: Plan?) -> Bool {
  is_reordered(outcome.chosen, found)
    and (outcome.without is none) == (plain is none)
    and if outcome.without is some(without) and plain is some(other) {
      is_reordered(without, other)
    }
}

spec fn is_reordered(ordered: Plan, found: Plan) -> Bool {
  in_row_order(found) returns _ and identical(ordered, in_row_order(found))
}

// The outcome that's priced for an extra stop is the one that asking for that many stops gives,
// however many extra stops either run prices.
pub proof fn priced_is_as_asked(
  city: City,
  stops: Size,
  extra: Int,
  added: Size,
  other_extra: Int,
) {
  require city.pinned_count() <= stops and stops + added <= city.hosts.size
  require added <= extra and other_extra >= 0
  claim if choose(city, stops, extra) returns priced
      and choose(city, stops + added, other_extra) returns asked {
    identical(priced[added], asked[0])
  }

  most = stops + min(extra, city.hosts.size - stops)
  other_most = stops + added + min(other_extra, city.hosts.size - stops - added)
  last = stops + added - city.pinned_count()
  if choose(city, stops, extra) returns _ and choose(city, stops + added, other_extra) returns _ {
    without = plans_without_minimums(city, most)
    other_without = plans_without_minimums(city, other_most)
    if city.has_minimums() {
      plain = city.without_minimums()
      prove identical(without, search.plans_up_to(plain, most))
      prove identical(other_without, search.plans_up_to(plain, other_most))
      prove every at in 0..=last { identical(without[at], other_without[at]) } by {
        search.plans_start_alike(plain, most, [], other_most, [], at)
      }
    }

    search.plans_start_alike(city, most, without, other_most, other_without, last)
  }
}

// The plan without minimums is the very one that the same run gives if there are none.
pub proof fn without_is_as_asked(city: City, plain: City, stops: Size, extra: Int, added: Size) {
  require city.has_minimums(), identical(plain, city.without_minimums())
  require city.pinned_count() <= stops and stops + added <= city.hosts.size and added <= extra
  claim if choose(city, stops, extra) returns promised
      and choose(plain, stops, extra) returns asked {
    promised[added].without is some(without) and identical(without, asked[added].chosen)
  }
}
