// The command: reads the two sheets, searches for plans, and prints the report.
import cli
import io
import system
import ./city { City, Families }
import ./geo { Miles }
import ./input
import ./plan { Plan }
import ./report
import ./rules
import ./search

type StopCount = Int where it >= 1, "has to be at least 1"
type ExtraCount = Int where it >= 0, "can't be negative"
type TripLimit = Miles where it >= 0, "can't be negative"

// Places diaper pickup stops at willing hosts, to serve the most families with the shortest trips.
data Options {
  neighborhoods: cli.File,  // CSV with the columns name, latitude, longitude and families
  hosts: cli.File,          // CSV with the columns name, latitude, longitude, capacity and pinned
  stops: StopCount,         // how many stops the van makes, counting the pinned ones
  max_trip: TripLimit,      // the longest one-way trip that a family may be assigned
  van_load: Families?,      // the most families that the van can supply at one stop
  extra: ExtraCount = 2,    // how many extra stops to work out the gain from
}

Options is cli.Cli {
  neighborhoods as "NEIGHBORHOODS",
  hosts as "HOSTS",
  max_trip as "--max-trip MILES",
  van_load as "--van-load FAMILIES"
}

// Input that can't be planned for, with the message for the user.
type Refusal { message: Text }

fn read_sheet<T: Owned>(file: cli.File, parse: fn(Str) -> T fails input.Mistake) -> T {
  text = io.read_text(file.path()) catch e { fail Refusal { message: "{e.unquoted()}" } }
  parse(text) catch e { fail Refusal { message: "{file.path()}: {e}" } }
}

fn read_city(options: Options) -> City {
  claim if succeeds { result.max_trip == options.max_trip }
  claim if succeeds and options.van_load is some(load) {
    every host in result.hosts { host.capacity <= load }
  }

  City {
    neighborhoods: read_sheet(options.neighborhoods, text => input.neighborhoods(text)),
    hosts: read_sheet(options.hosts, text => input.hosts(text, options.van_load)),
    max_trip: options.max_trip,
  }
}

// Returns the plan that was asked for, and then one for each extra stop, as far as the hosts go.
fn choose_plans(city: City, stops: StopCount, extra: ExtraCount) -> List<Plan> {
  claim succeeds == (city.pinned_count() <= stops <= city.hosts.size)
  claim if succeeds {
    result.size == 1 + min(extra, city.hosts.size - stops)
      and report.are_successive(result)
      and every added, found in result {
        found.city == Frozen.of(city) and found.stops.size == stops + added
      }
  }

  // Each has the best hosts, if there are few enough ways to choose them.
  claim if succeeds {
    every added, found in result {
      if rules.has_few_choices(city, stops + added) {
        rules.is_best_of_all(city, stops + added, found.flow)
      }
    }
  }

  // Each is the plan that a search for just that many stops ends with.
  claim if succeeds {
    every added, found in result {
      if search.outcomes_up_to(city, stops + added) returns asked {
        identical(found, asked[asked.size - 1].chosen)
      }
    }
  }

  pinned = city.pinned_count()
  if stops < pinned {
    fail Refusal { message: "--stops is {stops}, but {pinned} hosts are pinned" }
  }

  if stops > city.hosts.size {
    fail Refusal {
      message: "--stops is {stops}, but the list has only {city.hosts.size.with_noun("host")}",
    }
  }

  most = stops + min(extra, city.hosts.size - stops)
  plans = search.outcomes_up_to(city, most).map(found => found.chosen)
  prove every count in stops..=most {
    if search.outcomes_up_to(city, count) returns asked {
      identical(plans[count - pinned], asked[count - pinned].chosen)
    }
  } by {
    search.priced_is_as_asked(city, most, count, count - pinned)
  }

  copy plans[stops - pinned..]
}

fn whole_report(plans: [Plan], extra: ExtraCount) -> Text {
  proved require plans.size > 0, report.are_successive(plans)
  claim if extra == 0 { result == report.describe(plans[0]) }
  claim if extra > 0 {
    result == report.describe(plans[0]) + "\n" + report.gains(plans)
  }

  text = report.describe(plans[0])
  if extra == 0 { text } else { text + "\n" + report.gains(plans) }
}

fn main() -> u8 {
  // Apart from --help, a run that exits with 0 has printed its plans' report, and nothing else.
  claim if result == 0 {
    (cli.read<Options> failed _ and cli.report returned 0)
      or any choose_plans(_, _, extra) returned plans {
        io.printed() == whole_report(plans, extra).bytes
      }
  }

  // The plans are for what the command line asks.
  claim before choose_plans(city, stops, extra) {
    any cli.read<Options>(_, _, _, _, _) returned options {
      stops == options.stops
        and extra == options.extra
        and any read_city(given) returned found { identical(given, options) and found == city }
    }
  }

  options = cli.read<Options>("stops") catch e { return cli.report(e) }
  plans = choose_plans(read_city(options), options.stops, options.extra) catch e {
    return io.report(2, "stops: {system.unquoted_line(e.message)}")
  }

  text = whole_report(plans, options.extra)
  io.with_stdout(add => add(text)) catch e {
    return io.report(3, "stops: the output is incomplete: {e}")
  }

  0
}
