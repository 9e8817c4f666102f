// Describes one plan: its totals, its stops, where the families go, and who goes without.
import ../city { City, Neighborhood }
import ../flow
import ../geo
import ../plan { Plan }
import ../rules
import ./layout { Table, average_trip, further_section, longest_trip }

table Obstacle      | explanation: Str {
  no_host_in_reach  | "no listed host is within the limit"
  hosts_are_skipped | "only skipped hosts are within the limit"
  no_stop_in_reach  | "no stop is within the limit"
  stops_are_full    | "the stops within the limit are full"
}

pub fn describe(chosen: Plan) -> Text {
  claim result
    == summary(chosen).text()
      + further_section(stop_table(chosen))
      + further_section(skipped_table(chosen.city))
      + further_section(assignment_table(chosen))
      + further_section(unserved_table(chosen))
      + further_section(shortfall_table(chosen))

  var text = summary(chosen).text()
  text += further_section(stop_table(chosen))
  text += further_section(skipped_table(chosen.city))
  text += further_section(assignment_table(chosen))
  text += further_section(unserved_table(chosen))
  text += further_section(shortfall_table(chosen))
  text
}

fn summary(chosen: Plan) -> Table {
  spec city = chosen.city
  spec assigned = chosen.flow.assignments
  spec families = city.neighborhoods.sum(home => home.families)
  spec served = ["Families served", decimal_with_commas(rules.served(assigned))]
  spec unserved = ["Families unserved", decimal_with_commas(families - rules.served(assigned))]
  spec shortfall = ["Shortfall", decimal_with_commas(rules.shortfall(city, assigned))]
  spec average = ["Average trip", average_trip(assigned)]
  spec longest = ["Longest trip", longest_trip(assigned)]
  spec limit = ["Trip limit", "{city.max_trip}"]
  claim if city.has_minimums() {
    result.rows == [served, unserved, shortfall, average, longest, limit]
  } else {
    result.rows == [served, unserved, average, longest, limit]
  }

  score = chosen.score()
  var rows = List<List<Text>>()
  rows.push(["Families served", score.served.with_commas()])
  rows.push(["Families unserved", chosen.unserved().with_commas()])
  if chosen.city.has_minimums() { rows.push(["Shortfall", score.shortfall.with_commas()]) }
  rows.push(["Average trip", average_trip(chosen.flow.assignments)])
  rows.push(["Longest trip", longest_trip(chosen.flow.assignments)])
  rows.push(["Trip limit", "{chosen.city.max_trip}"])
  Table {
    title: "Plan for {chosen.stops.size.with_noun("stop")} (trips are in miles, one way)",
    header: [],
    alignments: [:left, :right],
    rows,
  }
}

fn stop_table(chosen: Plan) -> Table {
  claim result.rows.size == chosen.stops.size
  claim every stop in 0..chosen.stops.size { result.rows[stop] == stop_row(chosen, stop) }

  Table {
    title: "Stops",
    header: ["Host", "Families", "Capacity", "Average", "Longest", "Pinned"],
    alignments: [:left, :right, :right, :right, :right],
    rows: List.filled_by(chosen.stops.size, stop => stop_row(chosen, stop)),
  }
}

fn stop_row(chosen: Plan, stop: Size) -> List<Text> {
  require stop < chosen.stops.size
  spec site = chosen.city.hosts[chosen.stops[stop]]
  spec users = chosen.flow.assignments.filter(sent => sent.stop == stop)
  claim result.size == 6 and result[0] == site.name
  claim result[1] == decimal_with_commas(rules.load(chosen.flow.assignments, stop))
  claim result[2] == decimal_with_commas(site.capacity)
  claim result[3] == average_trip(users) and result[4] == longest_trip(users)
  claim (result[5] == "yes") == site.is_pinned

  host = chosen.host(stop)
  assigned = chosen.flow.assignments.filter(sent => sent.stop == stop)
  [
    host.name,
    flow.total_served(assigned).with_commas(),
    host.capacity.with_commas(),
    average_trip(assigned),
    longest_trip(assigned),
    if host.is_pinned { "yes" } else { "no" },
  ]
}

fn skipped_table(city: City) -> Table {
  claim result.rows.size == city.skipped.size
  claim every position, host in city.skipped { result.rows[position] == [host.name] }

  Table {
    title: "Skipped hosts",
    header: [],
    alignments: [:left],
    rows: city.skipped.map(host => [host.name]),
  }
}

fn assignment_table(chosen: Plan) -> Table {
  claim result.rows.size == chosen.flow.assignments.size
  claim every position, sent in chosen.flow.assignments {
    home = chosen.city.neighborhoods[sent.neighborhood]
    host = chosen.city.hosts[chosen.stops[sent.stop]]
    result.rows[position]
      == [home.name, decimal_with_commas(sent.families), "{geo.trip(home.at, host.at)}", host.name]
  }

  Table {
    title: "Assignments",
    header: ["Neighborhood", "Families", "Trip", "Stop"],
    alignments: [:left, :right, :right],
    rows: chosen.flow.assignments.map(sent => [
      chosen.city.neighborhoods[sent.neighborhood].name,
      sent.families.with_commas(),
      "{sent.trip}",
      chosen.host(sent.stop).name,
    ]),
  }
}

fn unserved_table(chosen: Plan) -> Table {
  spec homes = chosen.city.neighborhoods
  spec with_unserved =
    range_list(0, homes.size).filter(neighborhood => chosen.flow.unserved[neighborhood] > 0)
  claim result.rows.size == with_unserved.size
  claim every position, neighborhood in with_unserved {
    result.rows[position] == unserved_row(chosen, neighborhood)
  }

  var left_out = List<Size>()
  for neighborhood, families in chosen.flow.unserved {
    invariant left_out
      == range_list(0, neighborhood).filter(earlier => chosen.flow.unserved[earlier] > 0)

    if families > 0 { left_out.push(neighborhood) }
  }

  Table {
    title: "Unserved",
    header: ["Neighborhood", "Families", "Why"],
    alignments: [:left, :right],
    rows: left_out.map(neighborhood => unserved_row(chosen, neighborhood)),
  }
}

fn unserved_row(chosen: Plan, neighborhood: Size) -> List<Text> {
  require neighborhood < chosen.city.neighborhoods.size
  spec place = chosen.city.neighborhoods[neighborhood]
  spec served = rules.sent_from(chosen.flow.assignments, neighborhood)
  claim result == [
    place.name,
    decimal_with_commas(place.families - served),
    obstacle(chosen, place).explanation,
  ]

  home = chosen.city.neighborhoods[neighborhood]
  [home.name, chosen.flow.unserved[neighborhood].with_commas(), obstacle(chosen, home).explanation]
}

fn obstacle(chosen: Plan, home: Neighborhood) -> Obstacle {
  spec limit = chosen.city.max_trip
  spec reaches_remaining = any host in chosen.city.hosts { geo.trip(home.at, host.at) <= limit }
  spec reaches_skipped = any host in chosen.city.skipped { geo.trip(home.at, host.at) <= limit }
  claim (result == :no_host_in_reach) == (not reaches_remaining and not reaches_skipped)
  claim (result == :hosts_are_skipped) == (not reaches_remaining and reaches_skipped)
  claim (result == :stops_are_full)
    == any host in chosen.stops { geo.trip(home.at, chosen.city.hosts[host].at) <= limit }

  in_reach = chosen.city.hosts.map(host => geo.trip(home.at, host.at) <= chosen.city.max_trip)
  if chosen.stops.any(host => in_reach[host]) { return :stops_are_full }
  if in_reach.has(true) { return :no_stop_in_reach }
  if chosen.city.skipped.any(host => geo.trip(home.at, host.at) <= chosen.city.max_trip) {
    :hosts_are_skipped
  } else {
    :no_host_in_reach
  }
}

fn shortfall_table(chosen: Plan) -> Table {
  spec below_minimum = range_list(0, chosen.city.neighborhoods.size).filter(
    neighborhood => rules.shortfall_at(chosen.city, chosen.flow.assignments, neighborhood) > 0
  )
  claim result.rows.size == below_minimum.size
  claim every position, neighborhood in below_minimum {
    result.rows[position] == shortfall_row(chosen, neighborhood)
  }

  var owed = List<Size>()
  for neighborhood, families in flow.shortfalls(chosen.city, chosen.flow.assignments) {
    invariant owed == range_list(0, neighborhood)
      .filter(earlier => rules.shortfall_at(chosen.city, chosen.flow.assignments, earlier) > 0)

    if families > 0 { owed.push(neighborhood) }
  }

  Table {
    title: "Short of their minimums",
    header: ["Neighborhood", "Minimum", "Served", "Shortfall"],
    alignments: [:left, :right, :right, :right],
    rows: owed.map(neighborhood => shortfall_row(chosen, neighborhood)),
  }
}

fn shortfall_row(chosen: Plan, neighborhood: Size) -> List<Text> {
  require neighborhood < chosen.city.neighborhoods.size
  spec place = chosen.city.neighborhoods[neighborhood]
  spec received = rules.sent_from(chosen.flow.assignments, neighborhood)
  claim result == [
    place.name,
    decimal_with_commas(place.minimum),
    decimal_with_commas(received),
    decimal_with_commas(place.minimum - received),
  ]

  home = chosen.city.neighborhoods[neighborhood]
  served = home.families - chosen.flow.unserved[neighborhood]
  [
    home.name,
    home.minimum.with_commas(),
    served.with_commas(),
    (home.minimum - served).with_commas(),
  ]
}
