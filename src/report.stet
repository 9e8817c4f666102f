// Words the outcomes for the staff. Their plans are in row order, so nothing here sorts.
import unicode
import ./city { City }
import ./exhaustive
import ./flow { Score }
import ./outcomes { Outcome }
import ./plan { Plan }
import ./report/layout { Table, average_trip, further_section, longest_trip, miles }
import ./report/plan_tables { describe }
import ./rules

// The first outcome is the one that was asked for, and the rest are priced if `extra` is above 0.
pub fn whole(found: [Outcome], extra: Int) -> Text {
  proved require found.size > 0, are_successive(found.map(outcome => outcome.chosen))
  spec start = describe(found[0].chosen) + cost_of_minimums(found[0].chosen, found[0].without)
  spec end = warning(found.map(outcome => outcome.chosen))
  claim if extra == 0 { result == start + end }
  claim if extra > 0 {
    result == start + "\n" + gains(found.map(outcome => outcome.chosen)) + end
  }

  asked = found[0]
  plans = found.map(outcome => outcome.chosen)
  var text = describe(asked.chosen) + cost_of_minimums(asked.chosen, asked.without)
  if extra > 0 { text += "\n" + gains(plans) }
  text + warning(plans)
}

// Compares the plan with the one for no minimums, if there is one.
pub fn cost_of_minimums(chosen: Plan, without: Plan?) -> Text {
  claim if without is some(plain) {
    result == "\n" + with_and_without(chosen, plain).text()
  } else {
    result.is_empty()
  }

  if without is some(plain) { further_section(with_and_without(chosen, plain)) } else { "" }
}

fn with_and_without(chosen: Plan, without: Plan) -> Table {
  claim result.rows == [
    comparison_row("With", chosen, chosen.city),
    comparison_row("Without", without, chosen.city),
  ]

  Table {
    title: "Cost of the minimums",
    header: comparison_header("Minimums", chosen.city),
    alignments: [:left, :right, :right, :right, :right, :right, :right],
    rows: [
      comparison_row("With", chosen, chosen.city),
      comparison_row("Without", without, chosen.city),
    ],
  }
}

// Each plan is for the same city as the one before, has one more stop, and is no worse.
pub spec fn are_successive(plans: [Plan]) -> Bool {
  every next in 1..plans.size {
    plans[next].city == plans[next - 1].city
      and plans[next].stops.size == plans[next - 1].stops.size + 1
      and not rules.is_better(plans[next].city, plans[next - 1].flow, plans[next].flow)
  }
}

// Compares each plan with the one before it. The first is the chosen one.
pub fn gains(plans: [Plan]) -> Text {
  require plans.size > 0
  proved require are_successive(plans)
  claim result == comparison(plans).text() + "\n" + remarks(plans).join("")

  comparison(plans).text() + "\n" + remarks(plans).join("")
}

fn comparison(plans: [Plan]) -> Table {
  require plans.size > 0
  claim result.rows.size == plans.size
  claim every position, priced in plans {
    result.rows[position] == comparison_row("{priced.stops.size}", priced, priced.city)
  }

  header = comparison_header("Stops", plans[0].city)
  Table {
    title: "Gain from each extra stop",
    alignments: List.filled(header.size, :right),
    header,
    rows: plans.map(priced => comparison_row("{priced.stops.size}", priced, priced.city)),
  }
}

// The figures by which plans are compared, from left to right.
table Column  | heading: Str {
  served      | "Served"
  unserved    | "Unserved"
  shortfall   | "Shortfall"
  average     | "Average"
  longest     | "Longest"
  total_miles | "Total miles"
}

fn columns(city: City) -> List<Column> {
  claim if city.has_minimums() {
    result == [:served, :unserved, :shortfall, :average, :longest, :total_miles]
  } else {
    result == [:served, :unserved, :average, :longest, :total_miles]
  }

  Column.all.filter(column => column != :shortfall or city.has_minimums())
}

fn comparison_header(label: Str, city: City) -> List<Text> {
  claim result.size == 1 + columns(city).size and result[0] == label
  claim every position, column in columns(city) { result[1..][position] == column.heading }

  ["{label}"] + columns(city).map(column => "{column.heading}")
}

fn comparison_row(label: Str, compared: Plan, promised: City) -> List<Text> {
  claim result.size == 1 + columns(promised).size and result[0] == label
  claim every position, column in columns(promised) {
    result[1..][position] == figure(column, compared, promised)
  }

  ["{label}"] + columns(promised).map(column => figure(column, compared, promised))
}

// The shortfall is measured against the minimums of `promised`, which the plan may have ignored.
fn figure(column: Column, compared: Plan, promised: City) -> Text {
  spec assigned = compared.flow.assignments
  spec families = compared.city.neighborhoods.sum(home => home.families)
  claim match column {
    :served => result == decimal_with_commas(rules.served(assigned))
    :unserved => result == decimal_with_commas(families - rules.served(assigned))
    :shortfall => result == decimal_with_commas(rules.shortfall(promised, assigned))
    :average => result == average_trip(assigned)
    :longest => result == longest_trip(assigned)
    :total_miles => result == miles(flow.total_travel(assigned))
  }

  match column {
    :served => flow.total_served(compared.flow.assignments).with_commas()
    :unserved => compared.unserved().with_commas()
    :shortfall => flow.score(promised, compared.flow.assignments).shortfall.with_commas()
    :average => average_trip(compared.flow.assignments)
    :longest => longest_trip(compared.flow.assignments)
    :total_miles => miles(flow.total_travel(compared.flow.assignments))
  }
}

// Returns the remark on each extra stop, and then says if there can be no more.
fn remarks(plans: [Plan]) -> List<Text> {
  require plans.size > 0
  proved require are_successive(plans)
  spec last = plans[plans.size - 1]
  claim result.size == plans.size - if last.stops.size < last.city.hosts.size { 1 } else { 0 }
  claim every next in 1..plans.size { result[next - 1] == extra_stop(plans[next - 1], plans[next]) }

  var lines = List.filled_by(plans.size - 1, at => extra_stop(plans[at], plans[at + 1]))
  largest = plans[plans.size - 1]
  if largest.stops.size >= largest.city.hosts.size {
    lines.push("  No host is left for another stop.\n")
  }

  lines
}

fn extra_stop(before: Plan, after: Plan) -> Text {
  proved require after.city == before.city
  claim result
    == "  Stop {after.stops.size} {gain(before.score(), after.score())}.\n"
      + changes(before, after).join("")

  "  Stop {after.stops.size} {gain(before.score(), after.score())}.\n"
    + changes(before, after).join("")
}

// Returns a line for each host to open or close. There are none if the change would gain nothing.
fn changes(before: Plan, after: Plan) -> List<Text> {
  proved require after.city == before.city
  spec opened = after.stops.filter(host => not before.stops.has(host))
  spec closed = before.stops.filter(host => not after.stops.has(host))
  claim if rules.is_better(after.city, after.flow, before.flow) {
    result.size == opened.size + closed.size
      and (every at, host in opened { result[at] == change("Open", after, host) })
      and (every at, host in closed { result[opened.size + at] == change("Close", before, host) })
  } else {
    result.is_empty()
  }

  if not after.beats(before) { return [] }
  opening = after.stops.filter(host => not before.stops.has(host))
  closing = before.stops.filter(host => not after.stops.has(host))
  opening.map(host => change("Open", after, host))
    + closing.map(host => change("Close", before, host))
}

fn change(verb: Str, priced: Plan, host: Size) -> Text {
  require host < priced.city.hosts.size
  claim result.ends_with(unicode.format_table([["{verb} {priced.city.hosts[host].name}"]], []))

  // As a table's cell, the name is made safe to print in the same way as everywhere else.
  "    " + unicode.format_table([["{verb} {priced.city.hosts[host].name}"]], [])
}

// Newly served families travel too, so a better plan can have more miles in all. One that cuts the
// shortfall may even serve fewer.
fn gain(before: Score, after: Score) -> Text {
  spec cut = before.shortfall - after.shortfall
  spec more = after.served - before.served
  claim (result == "gains nothing") == (after == before)
  claim if cut == 0 and more > 0 {
    result.starts_with("serves " + decimal_with_commas(more) + " more famil")
  }

  claim if cut > 0 {
    result.starts_with(
      "cuts the shortfall by " + decimal_with_commas(cut) + ", " + change_in_served(before, after)
    )
  }

  claim if after.travel < before.travel {
    result.ends_with("saves {miles(before.travel - after.travel)} miles of travel")
  }

  claim if after.travel > before.travel {
    result.ends_with("adds {miles(after.travel - before.travel)} miles of travel")
  }

  // A figure that stays the same isn't said to change.
  claim if cut == 0 and more == 0 and after != before {
    result.starts_with("saves ") or result.starts_with("adds ")
  }

  claim if (cut > 0 or more > 0) and after.travel == before.travel {
    result.ends_with("saves {miles(0)} miles of travel")
  }

  saved = before.travel - after.travel
  travel = if saved >= 0 {
    "saves {miles(saved)} miles of travel"
  } else {
    "adds {miles(-saved)} miles of travel"
  }

  if after.shortfall != before.shortfall {
    return "cuts the shortfall by {(before.shortfall - after.shortfall).with_commas()}, "
      + "{change_in_served(before, after)}, and {travel}"
  }

  if after.served == before.served {
    return if saved == 0 { "gains nothing" } else { travel }
  }

  "{change_in_served(before, after)}, and {travel}"
}

fn change_in_served(before: Score, after: Score) -> Text {
  spec more = after.served - before.served
  claim if more > 0 {
    result.starts_with("serves " + decimal_with_commas(more) + " more famil")
  }

  claim if more < 0 {
    result.starts_with("serves " + decimal_with_commas(-more) + " fewer famil")
  }

  claim if more == 0 { result == "serves as many families" }

  if after.served > before.served {
    "serves {(after.served - before.served).with_noun("more family", "more families")}"
  } else if after.served < before.served {
    "serves {(before.served - after.served).with_noun("fewer family", "fewer families")}"
  } else {
    "serves as many families"
  }
}

// Says which of these plans may not have the best hosts. It's empty if they all do.
fn warning(plans: [Plan]) -> Text {
  claim result.is_empty() == (unsure_range(plans) is none)
  claim if unsure_range(plans) is some((fewest, most)) {
    result.starts_with("\nBetter hosts may exist for " + range_of_stops(fewest, most))
  }

  (fewest, most) = unsure_range(plans) else return ""
  "\nBetter hosts may exist for {range_of_stops(fewest, most)}, "
    + "since there are over {exhaustive.max_choices.with_commas()} ways to choose them.\n"
}

// Returns the fewest and the most stops among the plans that have too many ways to choose.
fn unsure_range(plans: [Plan]) -> (Size, Size)? {
  claim every priced in plans {
    rules.has_few_choices(priced.city, priced.stops.size)
      or (result is some((fewest, most)) and fewest <= priced.stops.size <= most)
  }

  claim if result is some((fewest, most)) {
    every count in [fewest, most] {
      any priced in plans {
        priced.stops.size == count and not rules.has_few_choices(priced.city, count)
      }
    }
  }

  unsure = plans.filter(priced => exhaustive.has_too_many_choices(priced))
  counts = unsure.map(priced => Size(priced.stops.size))
  (try counts.min(), try counts.max())
}

fn range_of_stops(fewest: Size, most: Size) -> Text {
  if fewest == most {
    most.with_noun("stop")
  } else {
    "{fewest.with_commas()} to {most.with_noun("stop")}"
  }
}
