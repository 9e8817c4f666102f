// The command: reads the two sheets, searches for plans, and prints the report.
import cli
import io
import system
import ./city { City, Families }
import ./geo { Miles }
import ./input
import ./report
import ./search

type StopCount = Int where it >= 1, "has to be at least 1"
type ExtraCount = Int where it >= 0, "can't be negative"
type TripLimit = Miles where it >= 0, "can't be negative"

// Places diaper pickup stops at willing hosts, to serve the most families with the shortest trips.
data Options {
  neighborhoods: cli.File,  // CSV with the columns name, latitude, longitude and families
  hosts: cli.File,          // CSV with the columns name, latitude, longitude, capacity and pinned
  stops: StopCount,         // how many stops the van makes, counting the pinned ones
  max_trip: TripLimit,      // the longest one-way trip that a family may be assigned
  van_load: Families?,      // the most families that the van can supply at one stop
  extra: ExtraCount = 2,    // how many extra stops to work out the gain from
}

Options is cli.Cli {
  neighborhoods as "NEIGHBORHOODS",
  hosts as "HOSTS",
  max_trip as "--max-trip MILES",
  van_load as "--van-load FAMILIES"
}

// Input that can't be planned for, with the message for the user.
type Refusal { message: Text }

fn read_sheet<T: Owned>(file: cli.File, parse: fn(Str) -> T fails input.Mistake) -> T {
  text = io.read_text(file.path()) catch e { fail Refusal { message: "{e.unquoted()}" } }
  parse(text) catch e { fail Refusal { message: "{file.path()}: {e}" } }
}

fn read_city(options: Options) -> City {
  City {
    neighborhoods: read_sheet(options.neighborhoods, text => input.neighborhoods(text)),
    hosts: read_sheet(options.hosts, text => input.hosts(text, options.van_load)),
    max_trip: options.max_trip,
  }
}

fn plan_and_report(city: City, stops: StopCount, extra: ExtraCount) -> Text {
  // The plan that's described is for this city, and has as many stops as were asked for.
  claim before report.describe(shown) {
    shown.city == Frozen.of(city) and shown.stops.size == stops
  }

  pinned = city.pinned_count()
  if stops < pinned {
    fail Refusal { message: "--stops is {stops}, but {pinned} hosts are pinned" }
  }

  if stops > city.hosts.size {
    fail Refusal {
      message: "--stops is {stops}, but the list has only {city.hosts.size.with_noun("host")}",
    }
  }

  plans = search.plans_up_to(city, stops + min(extra, city.hosts.size - stops))
  chosen = stops - pinned
  text = report.describe(plans[chosen])
  if extra == 0 { text } else { text + "\n" + report.gains(plans[chosen..]) }
}

fn main() -> u8 {
  options = cli.read<Options>("stops") catch e { return cli.report(e) }
  text = plan_and_report(read_city(options), options.stops, options.extra) catch e {
    return io.report(2, "stops: {system.unquoted_line(e.message)}")
  }

  io.with_stdout(add => add(text)) catch e {
    return io.report(3, "stops: the output is incomplete: {e}")
  }

  0
}
