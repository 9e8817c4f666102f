// Says what each extra stop gains, and which hosts would open and close for it.
import unicode
import ../flow { Score }
import ../plan { Plan }
import ../rules
import ./comparison
import ./layout { miles }

// Each plan is for the same city as the one before, has one more stop, and is no worse.
pub spec fn are_successive(plans: [Plan]) -> Bool {
  every next in 1..plans.size {
    plans[next].city == plans[next - 1].city
      and plans[next].stops.size == plans[next - 1].stops.size + 1
      and not rules.is_better(plans[next].city, plans[next - 1].flow, plans[next].flow)
  }
}

// Compares each plan with the one before it. The first is the chosen one.
pub fn gains(plans: [Plan]) -> Text {
  require plans.size > 0
  proved require are_successive(plans)
  claim result == comparison.by_stops(plans).text() + "\n" + remarks(plans).join("")

  comparison.by_stops(plans).text() + "\n" + remarks(plans).join("")
}

// Returns the remark on each extra stop, and then says if there can be no more.
fn remarks(plans: [Plan]) -> List<Text> {
  require plans.size > 0
  proved require are_successive(plans)
  spec last = plans[plans.size - 1]
  claim result.size == plans.size - if last.stops.size < last.city.hosts.size { 1 } else { 0 }
  claim every next in 1..plans.size { result[next - 1] == extra_stop(plans[next - 1], plans[next]) }

  var lines = List.filled_by(plans.size - 1, at => extra_stop(plans[at], plans[at + 1]))
  largest = plans[plans.size - 1]
  if largest.stops.size >= largest.city.hosts.size {
    lines.push("  No host is left for another stop.\n")
  }

  lines
}

fn extra_stop(before: Plan, after: Plan) -> Text {
  proved require after.city == before.city
  claim result
    == "  Stop {after.stops.size} {gain(before.score(), after.score())}.\n"
      + changes(before, after).join("")

  "  Stop {after.stops.size} {gain(before.score(), after.score())}.\n"
    + changes(before, after).join("")
}

// Returns a line for each host to open or close. There are none if the change would gain nothing.
fn changes(before: Plan, after: Plan) -> List<Text> {
  proved require after.city == before.city
  spec opened = after.stops.filter(host => not before.stops.has(host))
  spec closed = before.stops.filter(host => not after.stops.has(host))
  claim if rules.is_better(after.city, after.flow, before.flow) {
    result.size == opened.size + closed.size
      and (every at, host in opened { result[at] == change("Open", after, host) })
      and (every at, host in closed { result[opened.size + at] == change("Close", before, host) })
  } else {
    result.is_empty()
  }

  if not after.beats(before) { return [] }
  opening = after.stops.filter(host => not before.stops.has(host))
  closing = before.stops.filter(host => not after.stops.has(host))
  opening.map(host => change("Open", after, host))
    + closing.map(host => change("Close", before, host))
}

fn change(verb: Str, priced: Plan, host: Size) -> Text {
  require host < priced.city.hosts.size
  claim result.ends_with(unicode.format_table([["{verb} {priced.city.hosts[host].name}"]], []))

  // As a table's cell, the name is made safe to print in the same way as everywhere else.
  "    " + unicode.format_table([["{verb} {priced.city.hosts[host].name}"]], [])
}

// Newly served families travel too, so a better plan can have more miles in all. One that cuts the
// shortfall may even serve fewer.
fn gain(before: Score, after: Score) -> Text {
  spec cut = before.shortfall - after.shortfall
  spec more = after.served - before.served
  claim (result == "gains nothing") == (after == before)
  claim if cut == 0 and more > 0 {
    result.starts_with("serves " + decimal_with_commas(more) + " more famil")
  }

  claim if cut > 0 {
    result.starts_with(
      "cuts the shortfall by " + decimal_with_commas(cut) + ", " + change_in_served(before, after)
    )
  }

  claim if after.travel < before.travel {
    result.ends_with("saves {miles(before.travel - after.travel)} miles of travel")
  }

  claim if after.travel > before.travel {
    result.ends_with("adds {miles(after.travel - before.travel)} miles of travel")
  }

  // A figure that stays the same isn't said to change.
  claim if cut == 0 and more == 0 and after != before {
    result.starts_with("saves ") or result.starts_with("adds ")
  }

  claim if (cut > 0 or more > 0) and after.travel == before.travel {
    result.ends_with("saves {miles(0)} miles of travel")
  }

  saved = before.travel - after.travel
  travel = if saved >= 0 {
    "saves {miles(saved)} miles of travel"
  } else {
    "adds {miles(-saved)} miles of travel"
  }

  if after.shortfall != before.shortfall {
    return "cuts the shortfall by {(before.shortfall - after.shortfall).with_commas()}, "
      + "{change_in_served(before, after)}, and {travel}"
  }

  if after.served == before.served {
    return if saved == 0 { "gains nothing" } else { travel }
  }

  "{change_in_served(before, after)}, and {travel}"
}

fn change_in_served(before: Score, after: Score) -> Text {
  spec more = after.served - before.served
  claim if more > 0 {
    result.starts_with("serves " + decimal_with_commas(more) + " more famil")
  }

  claim if more < 0 {
    result.starts_with("serves " + decimal_with_commas(-more) + " fewer famil")
  }

  claim if more == 0 { result == "serves as many families" }

  if after.served > before.served {
    "serves {(after.served - before.served).with_noun("more family", "more families")}"
  } else if after.served < before.served {
    "serves {(before.served - after.served).with_noun("fewer family", "fewer families")}"
  } else {
    "serves as many families"
  }
}
