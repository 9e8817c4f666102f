// The command: reads the two sheets, searches for plans, and prints the report.
import cli
import io
import system
import ./city { City, Families }
import ./geo { Miles }
import ./input { Percent }
import ./outcomes
import ./report
import ./skips

type StopCount = Int where it >= 1, "has to be at least 1"
type ExtraCount = Int where it >= 0, "can't be negative"
type TripLimit = Miles where it >= 0, "can't be negative"

// Places diaper pickup stops at willing hosts, to serve the most families with the shortest trips.
data Options {
  // CSV with the columns name, latitude, longitude, families and maybe minimum
  neighborhoods: cli.File,
  hosts: cli.File,         // CSV with the columns name, latitude, longitude, capacity and pinned
  stops: StopCount,        // how many stops the van makes, counting the pinned ones
  max_trip: TripLimit,     // the longest one-way trip that a family may be assigned
  van_load: Families?,     // the most families that the van can supply at one stop
  min_share: Percent = 0,  // the share of its families that each neighborhood is promised
  extra: ExtraCount = 2,   // how many extra stops to work out the gain from
  skip: List<Text>,        // a host that can't take the van this week, by its whole name
}

Options is cli.Cli {
  neighborhoods as "NEIGHBORHOODS",
  hosts as "HOSTS",
  max_trip as "--max-trip MILES",
  van_load as "--van-load FAMILIES",
  min_share as "--min-share PERCENT",
  skip as "--skip HOST"
}

// Input that can't be planned for, with the message for the user.
type Refusal { message: Text }

fn read_sheet<T: Owned>(file: cli.File, parse: fn(Str) -> T fails input.Mistake) -> T {
  text = io.read_text(file.path()) catch e { fail Refusal { message: "{e.unquoted()}" } }
  parse(text) catch e { fail Refusal { message: "{file.path()}: {e}" } }
}

fn read_city(options: Options) -> City {
  claim if succeeds { result.max_trip == options.max_trip }
  claim if succeeds and options.van_load is some(load) {
    every host in result.hosts { host.capacity <= load }
  }

  claim if succeeds {
    every home in result.neighborhoods { 100 * home.minimum >= options.min_share * home.families }
  }

  // Stops are chosen from all that's left after the skips, which include no pinned host.
  claim if succeeds {
    any skips.split(_, names) returned hosts {
      names == options.skip and result.hosts == hosts.remaining and result.skipped == hosts.skipped
    }
  }

  claim if succeeds {
    every host in result.hosts { not skips.is_named(host, options.skip) }
  }

  neighborhoods =
    read_sheet(options.neighborhoods, text => input.neighborhoods(text, options.min_share))
  listed = read_sheet(options.hosts, text => input.hosts(text, options.van_load))
  hosts = skips.split(listed, options.skip) catch e { fail Refusal { message: e.message() } }
  City { neighborhoods, hosts: hosts.remaining, skipped: hosts.skipped, max_trip: options.max_trip }
}

fn check_stop_count(city: City, stops: StopCount) {
  claim succeeds == (city.pinned_count() <= stops <= city.hosts.size)

  pinned = city.pinned_count()
  if stops < pinned {
    fail Refusal { message: "--stops is {stops}, but {pinned} hosts are pinned" }
  }

  if stops > city.hosts.size {
    shortage = if city.skipped.is_empty() {
      "the list has only {city.hosts.size.with_noun("host")}"
    } else {
      "only {city.hosts.size.with_noun("host remains", "hosts remain")} after --skip"
    }

    fail Refusal { message: "--stops is {stops}, but {shortage}" }
  }
}

fn refuse(refusal: Refusal) -> u8 {
  io.report(2, "stops: {system.unquoted_line(refusal.message)}")
}

pub fn main() -> u8 {
  // Apart from --help, a run that exits with 0 has printed its plans' report, and nothing else.
  claim if result == 0 {
    (cli.read<Options> failed _ and cli.report returned 0)
      or any outcomes.choose(_, _, extra) returned chosen {
        io.printed() == report.whole(chosen, extra).bytes
      }
  }

  // The plans are for what the command line asks.
  claim before outcomes.choose(asked, stops, extra) {
    any cli.read<Options>(_, _, _, _, _) returned options {
      stops == options.stops
        and extra == options.extra
        and any read_city(given) returned loaded { identical(given, options) and loaded == asked }
    }
  }

  // No plan that's printed or priced has a stop at a skipped host.
  claim before report.whole(reported, _) {
    any cli.read<Options>(_, _, _, _, _) returned options {
      every outcome in reported {
        skips.avoids(outcome.chosen, options.skip)
          and if outcome.without is some(plain) { skips.avoids(plain, options.skip) }
      }
    }
  }

  options = cli.read<Options>("stops") catch e { return cli.report(e) }
  city = read_city(options) catch e { return refuse(e) }
  check_stop_count(city, options.stops) catch e { return refuse(e) }
  found = outcomes.choose(city, options.stops, options.extra)
  text = report.whole(found, options.extra)
  io.with_stdout(add => add(text)) catch e {
    return io.report(3, "stops: the output is incomplete: {e}")
  }

  0
}
