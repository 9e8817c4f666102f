// Compares plans in a table, with a row for each: with and without minimums, or by their stops.
import ../city { City }
import ../flow
import ../plan { Plan }
import ../rules
import ./layout { Table, average_trip, further_section, longest_trip, miles }

// The figures by which plans are compared, from left to right.
table Column  | heading: Str {
  served      | "Served"
  unserved    | "Unserved"
  shortfall   | "Shortfall"
  average     | "Average"
  longest     | "Longest"
  total_miles | "Total miles"
}

// Compares the plan with the one for no minimums, if there is one.
pub fn cost_of_minimums(chosen: Plan, without: Plan?) -> Text {
  claim if without is some(plain) {
    result == "\n" + with_and_without(chosen, plain).text()
  } else {
    result.is_empty()
  }

  if without is some(plain) { further_section(with_and_without(chosen, plain)) } else { "" }
}

fn with_and_without(chosen: Plan, without: Plan) -> Table {
  claim result.rows
    == [plan_row("With", chosen, chosen.city), plan_row("Without", without, chosen.city)]

  Table {
    title: "Cost of the minimums",
    header: header_row("Minimums", chosen.city),
    alignments: [:left, :right, :right, :right, :right, :right, :right],
    rows: [plan_row("With", chosen, chosen.city), plan_row("Without", without, chosen.city)],
  }
}

pub fn by_stops(plans: [Plan]) -> Table {
  require plans.size > 0
  claim result.rows.size == plans.size
  claim every position, priced in plans {
    result.rows[position] == plan_row("{priced.stops.size}", priced, priced.city)
  }

  header = header_row("Stops", plans[0].city)
  Table {
    title: "Gain from each extra stop",
    alignments: List.filled(header.size, :right),
    header,
    rows: plans.map(priced => plan_row("{priced.stops.size}", priced, priced.city)),
  }
}

fn header_row(label: Str, city: City) -> List<Text> {
  claim result.size == 1 + columns(city).size and result[0] == label
  claim every position, column in columns(city) { result[1..][position] == column.heading }

  ["{label}"] + columns(city).map(column => "{column.heading}")
}

fn plan_row(label: Str, compared: Plan, promised: City) -> List<Text> {
  claim result.size == 1 + columns(promised).size and result[0] == label
  claim every position, column in columns(promised) {
    result[1..][position] == figure(column, compared, promised)
  }

  ["{label}"] + columns(promised).map(column => figure(column, compared, promised))
}

fn columns(city: City) -> List<Column> {
  claim if city.has_minimums() {
    result == [:served, :unserved, :shortfall, :average, :longest, :total_miles]
  } else {
    result == [:served, :unserved, :average, :longest, :total_miles]
  }

  Column.all.filter(column => column != :shortfall or city.has_minimums())
}

// The shortfall is measured against the minimums of `promised`, which the plan may have ignored.
fn figure(column: Column, compared: Plan, promised: City) -> Text {
  spec assigned = compared.flow.assignments
  spec families = compared.city.neighborhoods.sum(home => home.families)
  claim match column {
    :served => result == decimal_with_commas(rules.served(assigned))
    :unserved => result == decimal_with_commas(families - rules.served(assigned))
    :shortfall => result == decimal_with_commas(rules.shortfall(promised, assigned))
    :average => result == average_trip(assigned)
    :longest => result == longest_trip(assigned)
    :total_miles => result == miles(flow.total_travel(assigned))
  }

  match column {
    :served => flow.total_served(compared.flow.assignments).with_commas()
    :unserved => compared.unserved().with_commas()
    :shortfall => flow.score(promised, compared.flow.assignments).shortfall.with_commas()
    :average => average_trip(compared.flow.assignments)
    :longest => longest_trip(compared.flow.assignments)
    :total_miles => miles(flow.total_travel(compared.flow.assignments))
  }
}
