// Words a plan for the staff.
import printf
import unicode
import ./city { Neighborhood }
import ./flow { Assignment, Score }
import ./geo
import ./plan { Plan }

table Obstacle     | explanation: Str {
  no_host_in_reach | "no listed host is within the limit"
  no_stop_in_reach | "no stop is within the limit"
  stops_are_full   | "the stops within the limit are full"
}

pub fn describe(chosen: Plan) -> Text {
  var sections: List<Text> = [summary(chosen), stops(chosen)]
  if not chosen.flow.assignments.is_empty() { sections.push(assignments(chosen)) }
  if chosen.flow.unserved.any(families => families > 0) { sections.push(unserved(chosen)) }
  sections.join("\n")
}

fn summary(chosen: Plan) -> Text {
  sent = chosen.flow.assignments
  rows: List<List<Text>> = [
    ["Families served", chosen.score().served.with_commas()],
    ["Families unserved", chosen.unserved().with_commas()],
    ["Average trip", average_trip(sent)],
    ["Longest trip", longest_trip(sent)],
    ["Trip limit", "{chosen.city.max_trip}"],
  ]
  title = "Plan for {chosen.stops.size.with_noun("stop")} (trips are in miles, one way)"
  section(title, rows, [:left, :right])
}

fn stops(chosen: Plan) -> Text {
  var rows: List<List<Text>> = [["Host", "Families", "Capacity", "Average", "Longest", "Pinned"]]
  for stop in 0..chosen.stops.size {
    host = chosen.host(stop)
    sent = chosen.flow.assignments.filter(assignment => assignment.stop == stop)
    rows.push([
      host.name,
      flow.score(sent).served.with_commas(),
      host.capacity.with_commas(),
      average_trip(sent),
      longest_trip(sent),
      if host.is_pinned { "yes" } else { "no" },
    ])
  }

  section("Stops", rows, [:left, :right, :right, :right, :right])
}

fn assignments(chosen: Plan) -> Text {
  var rows: List<List<Text>> = [["Neighborhood", "Families", "Trip", "Stop"]]
  for sent in chosen.flow.assignments {
    home = chosen.city.neighborhoods[sent.neighborhood]
    rows.push([home.name, sent.families.with_commas(), "{sent.trip}", chosen.host(sent.stop).name])
  }

  section("Assignments", rows, [:left, :right, :right])
}

fn unserved(chosen: Plan) -> Text {
  var rows: List<List<Text>> = [["Neighborhood", "Families", "Why"]]
  for position, home in chosen.city.neighborhoods {
    families = chosen.flow.unserved[position]
    if families > 0 {
      rows.push([home.name, families.with_commas(), obstacle(chosen, home).explanation])
    }
  }

  section("Unserved", rows, [:left, :right])
}

fn obstacle(chosen: Plan, home: Neighborhood) -> Obstacle {
  in_reach = chosen.city.hosts.map(host => geo.trip(home.at, host.at) <= chosen.city.max_trip)
  if chosen.stops.any(host => in_reach[host]) { return :stops_are_full }
  if in_reach.has(true) { :no_stop_in_reach } else { :no_host_in_reach }
}

// Compares each plan with the one before it, which has one stop fewer. The first is the chosen one.
pub fn gains(plans: [Plan]) -> Text {
  require plans.size > 0

  var rows: List<List<Text>> = [
    ["Stops", "Served", "Unserved", "Average", "Longest", "Total miles"],
  ]
  for option in plans {
    rows.push([
      "{option.stops.size}",
      option.score().served.with_commas(),
      option.unserved().with_commas(),
      average_trip(option.flow.assignments),
      longest_trip(option.flow.assignments),
      miles(option.score().travel),
    ])
  }

  var text = section("Gain from each extra stop", rows, [:right; 6]) + "\n"
  for next in 1..plans.size { text += extra_stop(plans[next - 1], plans[next]) }
  largest = plans[plans.size - 1]
  if largest.stops.size == largest.city.hosts.size {
    text += "  No host is left for another stop.\n"
  }

  text
}

fn extra_stop(before: Plan, after: Plan) -> Text {
  var text = "  Stop {after.stops.size} {gain(before.score(), after.score())}.\n"
  if not after.beats(before) { return text }
  for host in after.stops {
    if not before.stops.has(host) { text += "    Open {host_name(after, host)}\n" }
  }

  for host in before.stops {
    if not after.stops.has(host) { text += "    Close {host_name(before, host)}\n" }
  }

  text
}

fn host_name(option: Plan, host: Size) -> Text {
  printf.replace_control_chars(option.city.hosts[host].name)
}

// Newly served families travel too, so a better plan can have more miles in all.
fn gain(before: Score, after: Score) -> Text {
  saved = before.travel - after.travel
  travel = if saved >= 0 {
    "saves {miles(saved)} miles of travel"
  } else {
    "adds {miles(-saved)} miles of travel"
  }

  if after.served == before.served {
    return if saved == 0 { "gains nothing" } else { travel }
  }

  "serves {(after.served - before.served).with_noun("more family", "more families")}, and {travel}"
}

fn average_trip(sent: [Assignment]) -> Text { miles(flow.average_trip(sent) else return "-") }

fn longest_trip(sent: [Assignment]) -> Text {
  longest = flow.longest_trip(sent) else return "-"
  "{longest}"
}

// A total of many trips may not fit in a `Miles`.
fn miles(hundredths: i128) -> Text {
  require hundredths >= 0

  "{hundredths / 100}.{Int(hundredths % 100).zero_pad(2)}".with_commas()
}

fn section(title: Str, rows: [List<Text>], alignments: [unicode.Align]) -> Text {
  aligned = unicode.format_table(rows, alignments)
  "{title}\n" + aligned.lines().map(line => "  {line}\n").join("")
}
