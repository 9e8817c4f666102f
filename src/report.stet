// Words the outcomes for the staff. Their plans are in row order, so nothing here sorts.
import unicode
import ./city { City, Neighborhood }
import ./exhaustive
import ./flow { Assignment, Score }
import ./geo
import ./outcomes { Outcome }
import ./plan { Plan }
import ./rules

table Obstacle      | explanation: Str {
  no_host_in_reach  | "no listed host is within the limit"
  hosts_are_skipped | "only skipped hosts are within the limit"
  no_stop_in_reach  | "no stop is within the limit"
  stops_are_full    | "the stops within the limit are full"
}

// `header` is empty if the rows have labels of their own.
data Table {
  title: Text,
  header: List<Text>,
  alignments: List<unicode.Align>,
  rows: List<List<Text>>,
}

// The first outcome is the one that was asked for, and the rest are priced if `extra` is above 0.
pub fn whole(found: [Outcome], extra: Int) -> Text {
  proved require found.size > 0, are_successive(found.map(outcome => outcome.chosen))
  spec start = describe(found[0].chosen) + cost_of_minimums(found[0].chosen, found[0].without)
  spec end = warning(found.map(outcome => outcome.chosen))
  claim if extra == 0 { result == start + end }
  claim if extra > 0 {
    result == start + "\n" + gains(found.map(outcome => outcome.chosen)) + end
  }

  asked = found[0]
  plans = found.map(outcome => outcome.chosen)
  var text = describe(asked.chosen) + cost_of_minimums(asked.chosen, asked.without)
  if extra > 0 { text += "\n" + gains(plans) }
  text + warning(plans)
}

fn describe(chosen: Plan) -> Text {
  claim result
    == summary(chosen).text()
      + further_section(stop_table(chosen))
      + further_section(skipped_table(chosen.city))
      + further_section(assignment_table(chosen))
      + further_section(unserved_table(chosen))
      + further_section(shortfall_table(chosen))

  var text = summary(chosen).text()
  text += further_section(stop_table(chosen))
  text += further_section(skipped_table(chosen.city))
  text += further_section(assignment_table(chosen))
  text += further_section(unserved_table(chosen))
  text += further_section(shortfall_table(chosen))
  text
}

fn further_section(section: Table) -> Text {
  claim if not section.rows.is_empty() { result == "\n" + section.text() }
  claim if section.rows.is_empty() { result.is_empty() }

  if section.rows.is_empty() { "" } else { "\n" + section.text() }
}

fn summary(chosen: Plan) -> Table {
  spec city = chosen.city
  spec assigned = chosen.flow.assignments
  spec families = city.neighborhoods.sum(home => home.families)
  spec served = ["Families served", decimal_with_commas(rules.served(assigned))]
  spec unserved = ["Families unserved", decimal_with_commas(families - rules.served(assigned))]
  spec shortfall = ["Shortfall", decimal_with_commas(rules.shortfall(city, assigned))]
  spec average = ["Average trip", average_trip(assigned)]
  spec longest = ["Longest trip", longest_trip(assigned)]
  spec limit = ["Trip limit", "{city.max_trip}"]
  claim if city.has_minimums() {
    result.rows == [served, unserved, shortfall, average, longest, limit]
  } else {
    result.rows == [served, unserved, average, longest, limit]
  }

  score = chosen.score()
  var rows = List<List<Text>>()
  rows.push(["Families served", score.served.with_commas()])
  rows.push(["Families unserved", chosen.unserved().with_commas()])
  if chosen.city.has_minimums() { rows.push(["Shortfall", score.shortfall.with_commas()]) }
  rows.push(["Average trip", average_trip(chosen.flow.assignments)])
  rows.push(["Longest trip", longest_trip(chosen.flow.assignments)])
  rows.push(["Trip limit", "{chosen.city.max_trip}"])
  Table {
    title: "Plan for {chosen.stops.size.with_noun("stop")} (trips are in miles, one way)",
    header: [],
    alignments: [:left, :right],
    rows,
  }
}

fn stop_table(chosen: Plan) -> Table {
  claim result.rows.size == chosen.stops.size
  claim every stop in 0..chosen.stops.size { result.rows[stop] == stop_row(chosen, stop) }

  Table {
    title: "Stops",
    header: ["Host", "Families", "Capacity", "Average", "Longest", "Pinned"],
    alignments: [:left, :right, :right, :right, :right],
    rows: List.filled_by(chosen.stops.size, stop => stop_row(chosen, stop)),
  }
}

fn stop_row(chosen: Plan, stop: Size) -> List<Text> {
  require stop < chosen.stops.size
  spec site = chosen.city.hosts[chosen.stops[stop]]
  spec users = chosen.flow.assignments.filter(sent => sent.stop == stop)
  claim result.size == 6 and result[0] == site.name
  claim result[1] == decimal_with_commas(rules.load(chosen.flow.assignments, stop))
  claim result[2] == decimal_with_commas(site.capacity)
  claim result[3] == average_trip(users) and result[4] == longest_trip(users)
  claim (result[5] == "yes") == site.is_pinned

  host = chosen.host(stop)
  assigned = chosen.flow.assignments.filter(sent => sent.stop == stop)
  [
    host.name,
    flow.total_served(assigned).with_commas(),
    host.capacity.with_commas(),
    average_trip(assigned),
    longest_trip(assigned),
    if host.is_pinned { "yes" } else { "no" },
  ]
}

fn skipped_table(city: City) -> Table {
  claim result.rows.size == city.skipped.size
  claim every position, host in city.skipped { result.rows[position] == [host.name] }

  Table {
    title: "Skipped hosts",
    header: [],
    alignments: [:left],
    rows: city.skipped.map(host => [host.name]),
  }
}

fn assignment_table(chosen: Plan) -> Table {
  claim result.rows.size == chosen.flow.assignments.size
  claim every position, sent in chosen.flow.assignments {
    home = chosen.city.neighborhoods[sent.neighborhood]
    host = chosen.city.hosts[chosen.stops[sent.stop]]
    result.rows[position]
      == [home.name, decimal_with_commas(sent.families), "{geo.trip(home.at, host.at)}", host.name]
  }

  Table {
    title: "Assignments",
    header: ["Neighborhood", "Families", "Trip", "Stop"],
    alignments: [:left, :right, :right],
    rows: chosen.flow.assignments.map(sent => [
      chosen.city.neighborhoods[sent.neighborhood].name,
      sent.families.with_commas(),
      "{sent.trip}",
      chosen.host(sent.stop).name,
    ]),
  }
}

fn unserved_table(chosen: Plan) -> Table {
  spec homes = chosen.city.neighborhoods
  spec with_unserved =
    range_list(0, homes.size).filter(neighborhood => chosen.flow.unserved[neighborhood] > 0)
  claim result.rows.size == with_unserved.size
  claim every position, neighborhood in with_unserved {
    result.rows[position] == unserved_row(chosen, neighborhood)
  }

  var left_out = List<Size>()
  for neighborhood, families in chosen.flow.unserved {
    invariant left_out
      == range_list(0, neighborhood).filter(earlier => chosen.flow.unserved[earlier] > 0)

    if families > 0 { left_out.push(neighborhood) }
  }

  Table {
    title: "Unserved",
    header: ["Neighborhood", "Families", "Why"],
    alignments: [:left, :right],
    rows: left_out.map(neighborhood => unserved_row(chosen, neighborhood)),
  }
}

fn unserved_row(chosen: Plan, neighborhood: Size) -> List<Text> {
  require neighborhood < chosen.city.neighborhoods.size
  spec place = chosen.city.neighborhoods[neighborhood]
  spec served = rules.sent_from(chosen.flow.assignments, neighborhood)
  claim result == [
    place.name,
    decimal_with_commas(place.families - served),
    obstacle(chosen, place).explanation,
  ]

  home = chosen.city.neighborhoods[neighborhood]
  [home.name, chosen.flow.unserved[neighborhood].with_commas(), obstacle(chosen, home).explanation]
}

fn obstacle(chosen: Plan, home: Neighborhood) -> Obstacle {
  spec limit = chosen.city.max_trip
  spec reaches_remaining = any host in chosen.city.hosts { geo.trip(home.at, host.at) <= limit }
  spec reaches_skipped = any host in chosen.city.skipped { geo.trip(home.at, host.at) <= limit }
  claim (result == :no_host_in_reach) == (not reaches_remaining and not reaches_skipped)
  claim (result == :hosts_are_skipped) == (not reaches_remaining and reaches_skipped)
  claim (result == :stops_are_full)
    == any host in chosen.stops { geo.trip(home.at, chosen.city.hosts[host].at) <= limit }

  in_reach = chosen.city.hosts.map(host => geo.trip(home.at, host.at) <= chosen.city.max_trip)
  if chosen.stops.any(host => in_reach[host]) { return :stops_are_full }
  if in_reach.has(true) { return :no_stop_in_reach }
  if chosen.city.skipped.any(host => geo.trip(home.at, host.at) <= chosen.city.max_trip) {
    :hosts_are_skipped
  } else {
    :no_host_in_reach
  }
}

fn shortfall_table(chosen: Plan) -> Table {
  spec below_minimum = range_list(0, chosen.city.neighborhoods.size).filter(
    neighborhood => rules.shortfall_at(chosen.city, chosen.flow.assignments, neighborhood) > 0
  )
  claim result.rows.size == below_minimum.size
  claim every position, neighborhood in below_minimum {
    result.rows[position] == shortfall_row(chosen, neighborhood)
  }

  var owed = List<Size>()
  for neighborhood, families in flow.shortfalls(chosen.city, chosen.flow.assignments) {
    invariant owed == range_list(0, neighborhood)
      .filter(earlier => rules.shortfall_at(chosen.city, chosen.flow.assignments, earlier) > 0)

    if families > 0 { owed.push(neighborhood) }
  }

  Table {
    title: "Short of their minimums",
    header: ["Neighborhood", "Minimum", "Served", "Shortfall"],
    alignments: [:left, :right, :right, :right],
    rows: owed.map(neighborhood => shortfall_row(chosen, neighborhood)),
  }
}

fn shortfall_row(chosen: Plan, neighborhood: Size) -> List<Text> {
  require neighborhood < chosen.city.neighborhoods.size
  spec place = chosen.city.neighborhoods[neighborhood]
  spec received = rules.sent_from(chosen.flow.assignments, neighborhood)
  claim result == [
    place.name,
    decimal_with_commas(place.minimum),
    decimal_with_commas(received),
    decimal_with_commas(place.minimum - received),
  ]

  home = chosen.city.neighborhoods[neighborhood]
  served = home.families - chosen.flow.unserved[neighborhood]
  [
    home.name,
    home.minimum.with_commas(),
    served.with_commas(),
    (home.minimum - served).with_commas(),
  ]
}

// Compares the plan with the one for no minimums, if there is one.
fn cost_of_minimums(chosen: Plan, without: Plan?) -> Text {
  claim if without is some(plain) {
    result == "\n" + with_and_without(chosen, plain).text()
  } else {
    result.is_empty()
  }

  if without is some(plain) { further_section(with_and_without(chosen, plain)) } else { "" }
}

fn with_and_without(chosen: Plan, without: Plan) -> Table {
  claim result.rows == [
    comparison_row("With", chosen, chosen.city),
    comparison_row("Without", without, chosen.city),
  ]

  Table {
    title: "Cost of the minimums",
    header: comparison_header("Minimums", chosen.city),
    alignments: [:left, :right, :right, :right, :right, :right, :right],
    rows: [
      comparison_row("With", chosen, chosen.city),
      comparison_row("Without", without, chosen.city),
    ],
  }
}

// Each plan is for the same city as the one before, has one more stop, and is no worse.
pub spec fn are_successive(plans: [Plan]) -> Bool {
  every next in 1..plans.size {
    plans[next].city == plans[next - 1].city
      and plans[next].stops.size == plans[next - 1].stops.size + 1
      and not rules.is_better(plans[next].city, plans[next - 1].flow, plans[next].flow)
  }
}

// Compares each plan with the one before it. The first is the chosen one.
fn gains(plans: [Plan]) -> Text {
  require plans.size > 0
  proved require are_successive(plans)
  claim result == comparison(plans).text() + "\n" + remarks(plans).join("")

  comparison(plans).text() + "\n" + remarks(plans).join("")
}

fn comparison(plans: [Plan]) -> Table {
  require plans.size > 0
  claim result.rows.size == plans.size
  claim every position, priced in plans {
    result.rows[position] == comparison_row("{priced.stops.size}", priced, priced.city)
  }

  header = comparison_header("Stops", plans[0].city)
  Table {
    title: "Gain from each extra stop",
    alignments: List.filled(header.size, :right),
    header,
    rows: plans.map(priced => comparison_row("{priced.stops.size}", priced, priced.city)),
  }
}

// The figures by which plans are compared, from left to right.
table Column  | heading: Str {
  served      | "Served"
  unserved    | "Unserved"
  shortfall   | "Shortfall"
  average     | "Average"
  longest     | "Longest"
  total_miles | "Total miles"
}

fn columns(city: City) -> List<Column> {
  claim if city.has_minimums() {
    result == [:served, :unserved, :shortfall, :average, :longest, :total_miles]
  } else {
    result == [:served, :unserved, :average, :longest, :total_miles]
  }

  Column.all.filter(column => column != :shortfall or city.has_minimums())
}

fn comparison_header(label: Str, city: City) -> List<Text> {
  claim result.size == 1 + columns(city).size and result[0] == label
  claim every position, column in columns(city) { result[1..][position] == column.heading }

  ["{label}"] + columns(city).map(column => "{column.heading}")
}

fn comparison_row(label: Str, compared: Plan, promised: City) -> List<Text> {
  claim result.size == 1 + columns(promised).size and result[0] == label
  claim every position, column in columns(promised) {
    result[1..][position] == figure(column, compared, promised)
  }

  ["{label}"] + columns(promised).map(column => figure(column, compared, promised))
}

// The shortfall is measured against the minimums of `promised`, which the plan may have ignored.
fn figure(column: Column, compared: Plan, promised: City) -> Text {
  spec assigned = compared.flow.assignments
  spec families = compared.city.neighborhoods.sum(home => home.families)
  claim match column {
    :served => result == decimal_with_commas(rules.served(assigned))
    :unserved => result == decimal_with_commas(families - rules.served(assigned))
    :shortfall => result == decimal_with_commas(rules.shortfall(promised, assigned))
    :average => result == average_trip(assigned)
    :longest => result == longest_trip(assigned)
    :total_miles => result == miles(flow.total_travel(assigned))
  }

  match column {
    :served => flow.total_served(compared.flow.assignments).with_commas()
    :unserved => compared.unserved().with_commas()
    :shortfall => flow.score(promised, compared.flow.assignments).shortfall.with_commas()
    :average => average_trip(compared.flow.assignments)
    :longest => longest_trip(compared.flow.assignments)
    :total_miles => miles(flow.total_travel(compared.flow.assignments))
  }
}

// Returns the remark on each extra stop, and then says if there can be no more.
fn remarks(plans: [Plan]) -> List<Text> {
  require plans.size > 0
  proved require are_successive(plans)
  spec last = plans[plans.size - 1]
  claim result.size == plans.size - if last.stops.size < last.city.hosts.size { 1 } else { 0 }
  claim every next in 1..plans.size { result[next - 1] == extra_stop(plans[next - 1], plans[next]) }

  var lines = List.filled_by(plans.size - 1, at => extra_stop(plans[at], plans[at + 1]))
  largest = plans[plans.size - 1]
  if largest.stops.size >= largest.city.hosts.size {
    lines.push("  No host is left for another stop.\n")
  }

  lines
}

fn extra_stop(before: Plan, after: Plan) -> Text {
  proved require after.city == before.city
  claim result
    == "  Stop {after.stops.size} {gain(before.score(), after.score())}.\n"
      + changes(before, after).join("")

  "  Stop {after.stops.size} {gain(before.score(), after.score())}.\n"
    + changes(before, after).join("")
}

// Returns a line for each host to open or close. There are none if the change would gain nothing.
fn changes(before: Plan, after: Plan) -> List<Text> {
  proved require after.city == before.city
  spec opened = after.stops.filter(host => not before.stops.has(host))
  spec closed = before.stops.filter(host => not after.stops.has(host))
  claim if rules.is_better(after.city, after.flow, before.flow) {
    result.size == opened.size + closed.size
      and (every at, host in opened { result[at] == change("Open", after, host) })
      and (every at, host in closed { result[opened.size + at] == change("Close", before, host) })
  } else {
    result.is_empty()
  }

  if not after.beats(before) { return [] }
  opening = after.stops.filter(host => not before.stops.has(host))
  closing = before.stops.filter(host => not after.stops.has(host))
  opening.map(host => change("Open", after, host))
    + closing.map(host => change("Close", before, host))
}

fn change(verb: Str, priced: Plan, host: Size) -> Text {
  require host < priced.city.hosts.size
  claim result.ends_with(unicode.format_table([["{verb} {priced.city.hosts[host].name}"]], []))

  // As a table's cell, the name is made safe to print in the same way as everywhere else.
  "    " + unicode.format_table([["{verb} {priced.city.hosts[host].name}"]], [])
}

// Newly served families travel too, so a better plan can have more miles in all. One that cuts the
// shortfall may even serve fewer.
fn gain(before: Score, after: Score) -> Text {
  spec cut = before.shortfall - after.shortfall
  spec more = after.served - before.served
  claim (result == "gains nothing") == (after == before)
  claim if cut == 0 and more > 0 {
    result.starts_with("serves " + decimal_with_commas(more) + " more famil")
  }

  claim if cut > 0 {
    result.starts_with(
      "cuts the shortfall by " + decimal_with_commas(cut) + ", " + change_in_served(before, after)
    )
  }

  claim if after.travel < before.travel {
    result.ends_with("saves {miles(before.travel - after.travel)} miles of travel")
  }

  claim if after.travel > before.travel {
    result.ends_with("adds {miles(after.travel - before.travel)} miles of travel")
  }

  // A figure that stays the same isn't said to change.
  claim if cut == 0 and more == 0 and after != before {
    result.starts_with("saves ") or result.starts_with("adds ")
  }

  claim if (cut > 0 or more > 0) and after.travel == before.travel {
    result.ends_with("saves {miles(0)} miles of travel")
  }

  saved = before.travel - after.travel
  travel = if saved >= 0 {
    "saves {miles(saved)} miles of travel"
  } else {
    "adds {miles(-saved)} miles of travel"
  }

  if after.shortfall != before.shortfall {
    return "cuts the shortfall by {(before.shortfall - after.shortfall).with_commas()}, "
      + "{change_in_served(before, after)}, and {travel}"
  }

  if after.served == before.served {
    return if saved == 0 { "gains nothing" } else { travel }
  }

  "{change_in_served(before, after)}, and {travel}"
}

fn change_in_served(before: Score, after: Score) -> Text {
  spec more = after.served - before.served
  claim if more > 0 {
    result.starts_with("serves " + decimal_with_commas(more) + " more famil")
  }

  claim if more < 0 {
    result.starts_with("serves " + decimal_with_commas(-more) + " fewer famil")
  }

  claim if more == 0 { result == "serves as many families" }

  if after.served > before.served {
    "serves {(after.served - before.served).with_noun("more family", "more families")}"
  } else if after.served < before.served {
    "serves {(before.served - after.served).with_noun("fewer family", "fewer families")}"
  } else {
    "serves as many families"
  }
}

// Says which of these plans may not have the best hosts. It's empty if they all do.
fn warning(plans: [Plan]) -> Text {
  claim result.is_empty() == (unsure_range(plans) is none)
  claim if unsure_range(plans) is some((fewest, most)) {
    result.starts_with("\nBetter hosts may exist for " + range_of_stops(fewest, most))
  }

  (fewest, most) = unsure_range(plans) else return ""
  "\nBetter hosts may exist for {range_of_stops(fewest, most)}, "
    + "since there are over {exhaustive.max_choices.with_commas()} ways to choose them.\n"
}

// Returns the fewest and the most stops among the plans that have too many ways to choose.
fn unsure_range(plans: [Plan]) -> (Size, Size)? {
  claim every priced in plans {
    rules.has_few_choices(priced.city, priced.stops.size)
      or (result is some((fewest, most)) and fewest <= priced.stops.size <= most)
  }

  claim if result is some((fewest, most)) {
    every count in [fewest, most] {
      any priced in plans {
        priced.stops.size == count and not rules.has_few_choices(priced.city, count)
      }
    }
  }

  unsure = plans.filter(priced => exhaustive.has_too_many_choices(priced))
  counts = unsure.map(priced => Size(priced.stops.size))
  (try counts.min(), try counts.max())
}

fn range_of_stops(fewest: Size, most: Size) -> Text {
  if fewest == most {
    most.with_noun("stop")
  } else {
    "{fewest.with_commas()} to {most.with_noun("stop")}"
  }
}

fn average_trip(assigned: [Assignment]) -> Text {
  claim if flow.average_trip(assigned) is some(average) {
    result == miles(average)
  } else {
    result == "-"
  }

  miles(flow.average_trip(assigned) else return "-")
}

fn longest_trip(assigned: [Assignment]) -> Text {
  claim if flow.longest_trip(assigned) is some(longest) {
    result == "{longest}"
  } else {
    result == "-"
  }

  longest = flow.longest_trip(assigned) else return "-"
  "{longest}"
}

// A total of many trips may not fit in a `Miles`.
fn miles(hundredths: i128) -> Text {
  require hundredths >= 0

  "{hundredths / 100}.{Int(hundredths % 100).zero_pad(2)}".with_commas()
}

fn Table.text(self) -> Text {
  rows = if @header.is_empty() { @rows } else { [@header] + @rows }
  aligned = unicode.format_table(rows, @alignments)
  "{@title}\n" + aligned.lines().map(line => "  {line}\n").join("")
}
