// The command: reads the two sheets, searches for plans, and prints the report.
import cli
import io
import system
import ./city { City, Families }
import ./geo { Miles }
import ./input { Percent }
import ./plan
import ./report
import ./rules
import ./search { Outcome }
import ./skips

type StopCount = Int where it >= 1, "has to be at least 1"
type ExtraCount = Int where it >= 0, "can't be negative"
type TripLimit = Miles where it >= 0, "can't be negative"

// Places diaper pickup stops at willing hosts, to serve the most families with the shortest trips.
data Options {
  // CSV with the columns name, latitude, longitude, families and maybe minimum
  neighborhoods: cli.File,
  hosts: cli.File,         // CSV with the columns name, latitude, longitude, capacity and pinned
  stops: StopCount,        // how many stops the van makes, counting the pinned ones
  max_trip: TripLimit,     // the longest one-way trip that a family may be assigned
  van_load: Families?,     // the most families that the van can supply at one stop
  min_share: Percent = 0,  // the share of its families that each neighborhood is promised
  extra: ExtraCount = 2,   // how many extra stops to work out the gain from
  skip: List<Text>,        // a host that can't take the van this week, by its whole name
}

Options is cli.Cli {
  neighborhoods as "NEIGHBORHOODS",
  hosts as "HOSTS",
  max_trip as "--max-trip MILES",
  van_load as "--van-load FAMILIES",
  min_share as "--min-share PERCENT",
  skip as "--skip HOST"
}

// Input that can't be planned for, with the message for the user.
type Refusal { message: Text }

fn read_sheet<T: Owned>(file: cli.File, parse: fn(Str) -> T fails input.Mistake) -> T {
  text = io.read_text(file.path()) catch e { fail Refusal { message: "{e.unquoted()}" } }
  parse(text) catch e { fail Refusal { message: "{file.path()}: {e}" } }
}

fn read_city(options: Options) -> City {
  claim if succeeds { result.max_trip == options.max_trip }
  claim if succeeds and options.van_load is some(load) {
    every host in result.hosts { host.capacity <= load }
  }

  claim if succeeds {
    every home in result.neighborhoods { 100 * home.minimum >= options.min_share * home.families }
  }

  // Stops are chosen from all that's left after the skips, which include no pinned host.
  claim if succeeds {
    any skips.split(_, names) returned hosts {
      names == options.skip and result.hosts == hosts.remaining and result.skipped == hosts.skipped
    }
  }

  claim if succeeds {
    every host in result.hosts { not skips.is_named(host, options.skip) }
  }

  neighborhoods =
    read_sheet(options.neighborhoods, text => input.neighborhoods(text, options.min_share))
  listed = read_sheet(options.hosts, text => input.hosts(text, options.van_load))
  hosts = skips.split(listed, options.skip) catch e { fail Refusal { message: e.message() } }
  City { neighborhoods, hosts: hosts.remaining, skipped: hosts.skipped, max_trip: options.max_trip }
}

// Returns the outcome that was asked for, and then one for each extra stop, as far as the hosts go.
// The search has its own order of stops, so each plan's families are assigned once more at the end.
fn choose_plans(city: City, stops: StopCount, extra: ExtraCount) -> List<Outcome> {
  claim succeeds == (city.pinned_count() <= stops <= city.hosts.size)
  claim if succeeds {
    result.size == 1 + min(extra, city.hosts.size - stops)
      and report.are_successive(result.map(found => found.chosen))
      and every added, found in result {
        found.chosen.city == Frozen.of(city) and found.chosen.stops.size == stops + added
      }
  }

  // The plans without minimums have the same hosts to choose from.
  claim if succeeds {
    every found in result { found.without.city.hosts == city.hosts }
  }

  // Each has the best hosts, if there are few enough ways to choose them.
  claim if succeeds {
    every added, found in result {
      if rules.has_few_choices(city, stops + added) {
        rules.is_best_of_all(city, stops + added, found.chosen.flow)
      }
    }
  }

  claim if succeeds {
    every found in result {
      plan.is_in_row_order(found.chosen) and plan.is_in_row_order(found.without)
    }
  }

  // Each has the hosts that a search for just that many stops ends with.
  claim if succeeds {
    every added, found in result {
      if search.outcomes_up_to(city, stops + added) returns asked {
        identical(found, asked[asked.size - 1].in_row_order())
      }
    }
  }

  // However many ways there are, none is worse than the plan without minimums.
  claim if succeeds {
    every found in result {
      not rules.is_better(city, found.without.flow, found.chosen.flow)
    }
  }

  pinned = city.pinned_count()
  if stops < pinned {
    fail Refusal { message: "--stops is {stops}, but {pinned} hosts are pinned" }
  }

  if stops > city.hosts.size {
    shortage = if city.skipped.is_empty() {
      "the list has only {city.hosts.size.with_noun("host")}"
    } else {
      "only {city.hosts.size.with_noun("host remains", "hosts remain")} after --skip"
    }

    fail Refusal { message: "--stops is {stops}, but {shortage}" }
  }

  most = stops + min(extra, city.hosts.size - stops)
  outcomes = search.outcomes_up_to(city, most)
  prove every count in stops..=most {
    if search.outcomes_up_to(city, count) returns asked {
      identical(outcomes[count - pinned], asked[count - pinned])
    }
  } by {
    search.priced_is_as_asked(city, most, count, count - pinned)
  }

  wanted = outcomes[stops - pinned..]
  prove every added, found in wanted { search.is_sound(city, stops + added, found) }
  prove every next in 1..wanted.size {
    not rules.is_better(city, wanted[next - 1].chosen.flow, wanted[next].chosen.flow)
  }

  ordered = wanted.map(found => found.in_row_order())
  prove every added, found in ordered {
    found.chosen.city == Frozen.of(city)
      and found.chosen.stops.size == stops + added
      and not rules.is_better(city, found.chosen.flow, wanted[added].chosen.flow)
      and not rules.is_better(city, wanted[added].chosen.flow, found.chosen.flow)
  }

  ordered
}

fn whole_report(outcomes: [Outcome], extra: ExtraCount) -> Text {
  proved require outcomes.size > 0, report.are_successive(outcomes.map(found => found.chosen))
  spec start = report.describe(outcomes[0].chosen)
    + report.cost_of_minimums(outcomes[0].chosen, outcomes[0].without)
  spec end = report.warning(outcomes.map(found => found.chosen))
  claim if extra == 0 { result == start + end }
  claim if extra > 0 {
    result == start + "\n" + report.gains(outcomes.map(found => found.chosen)) + end
  }

  asked = outcomes[0]
  plans = outcomes.map(found => found.chosen)
  var text = report.describe(asked.chosen) + report.cost_of_minimums(asked.chosen, asked.without)
  if extra > 0 { text += "\n" + report.gains(plans) }
  text + report.warning(plans)
}

pub fn main() -> u8 {
  // Apart from --help, a run that exits with 0 has printed its plans' report, and nothing else.
  claim if result == 0 {
    (cli.read<Options> failed _ and cli.report returned 0)
      or any choose_plans(_, _, extra) returned outcomes {
        io.printed() == whole_report(outcomes, extra).bytes
      }
  }

  // The plans are for what the command line asks.
  claim before choose_plans(city, stops, extra) {
    any cli.read<Options>(_, _, _, _, _) returned options {
      stops == options.stops
        and extra == options.extra
        and any read_city(given) returned found { identical(given, options) and found == city }
    }
  }

  // No plan that's printed or priced has a stop at a skipped host.
  claim before whole_report(outcomes, _) {
    any cli.read<Options>(_, _, _, _, _) returned options {
      every found in outcomes {
        skips.avoids(found.chosen, options.skip) and skips.avoids(found.without, options.skip)
      }
    }
  }

  // Each has the assignments that its stops get if they're all pinned.
  claim before whole_report(outcomes, _) {
    every found in outcomes {
      plan.is_in_row_order(found.chosen) and plan.is_in_row_order(found.without)
    }
  }

  options = cli.read<Options>("stops") catch e { return cli.report(e) }
  outcomes = choose_plans(read_city(options), options.stops, options.extra) catch e {
    return io.report(2, "stops: {system.unquoted_line(e.message)}")
  }

  text = whole_report(outcomes, options.extra)
  io.with_stdout(add => add(text)) catch e {
    return io.report(3, "stops: the output is incomplete: {e}")
  }

  0
}
