import server/scenarios { CommandResult, run_command }
import ../city { City }
import ../command {
  add_skipped_hosts, expect_run, printed_hosts, printed_rows, skip_options, with_tool, write_sheets,
}
import ../towns { home, host, promised }
import ./plan_tables { describe }

// The number of stops, the served and unserved families, any shortfall, and the average and longest
// trips.
fn printed_totals(output: Str) -> List<Text> {
  figures =
    printed_rows(output, "Plan").filter(row => row[0] != "Trip").map(row => row[row.size - 1])
  ["{printed_hosts(output).size}"] + figures
}

// The remarks

test "each extra stop says what it gains, and which hosts change" {
  city = Frozen.of(City {
    neighborhoods: [home(0, 300), home(10, 100)],
    hosts: [host(0, 500), host(4, 500), host(10, 500)],
    max_trip: 6,
  })

  plans = [Plan.new(city, [1]), Plan.new(city, [0, 2]), Plan.new(city, [0, 2, 1])]
  expect gains(plans) == """
    Gain from each extra stop
      Stops  Served  Unserved  Average  Longest  Total miles
          1     400         0     4.50     6.00     1,800.00
          2     400         0     0.00     0.00         0.00
          3     400         0     0.00     0.00         0.00

      Stop 2 saves 1,800.00 miles of travel.
        Open host 0 0
        Open host 10 0
        Close host 4 0
      Stop 3 gains nothing.
      No host is left for another stop.

    """
}

test "serving more families may add miles" {
  expect gain(Score { served: 4, travel: 100 }, Score { served: 5, travel: 105 })
    == "serves 1 more family, and adds 0.05 miles of travel"
}

test "the hosts that change are listed when only the number served does" {
  city = Frozen.of(City {
    neighborhoods: [home(0, 3), home(10, 4), home(20, 5)],
    hosts: [host(0, 9), host(10, 9), host(20, 9)],
    max_trip: 2,
  })

  expect extra_stop(Plan.new(city, [0]), Plan.new(city, [1, 2])) == """
      Stop 2 serves 6 more families, and saves 0.00 miles of travel.
        Open host 10 0
        Open host 20 0
        Close host 0 0

    """
}

test "a stop that cuts the shortfall says what it does to the number served" {
  (served, middle) = each(
    (0, "2,000 fewer families"),
    (1999, "1 fewer family"),
    (2000, "as many families"),
    (2001, "1 more family"),
    (2040, "40 more families"),
  )

  (travel, end) = each((99, "saves 0.01"), (100, "saves 0.00"), (101, "adds 0.01"))
  before = Score { shortfall: 1500, served: 2000, travel: 100 }
  expect gain(before, Score { shortfall: 300, served, travel })
    == "cuts the shortfall by 1,200, serves {middle}, and {end} miles of travel"
}

test "a stop that only cuts the shortfall lists its hosts" {
  city = Frozen.of(City {
    neighborhoods: [home(0, 3), promised(10, 3, minimum: 3)],
    hosts: [host(0, 9), host(10, 9), host(20, 9)],
    max_trip: 2,
  })

  expect extra_stop(Plan.new(city, [0]), Plan.new(city, [1, 2])) == """
      Stop 2 cuts the shortfall by 3, serves as many families, and saves 0.00 miles of travel.
        Open host 10 0
        Open host 20 0
        Close host 0 0

    """
}

test "a host is named the same way in the tables and in the line that opens it" {
  (written, shown) = each(("Hall\u{200f}", "Hall"), ("A\u{61c} B", "A B"), ("A\nB", "A\u{fffd}B"))
  var city = City { neighborhoods: [home(0, 1)], hosts: [host(0, 1)], max_trip: 2 }
  city.hosts[0].name = written
  opened = Plan.new(Frozen.of(city), [0])
  expect describe(opened).ends_with("  {shown}\n")
  expect changes(Plan.new(Frozen.of(city), []), opened) == ["    Open {shown}\n"]
}

// The whole command

test "--extra may be 0, or more than there are hosts" with scenarios {
  with_tool(() => {
    command = "homes hosts --stops 1 --max-trip 4"
    whole = run_command(command).stdout
    expect run_command("{command} --extra {Int.max_value()}").stdout == whole
    expect run_command("{command} --extra 0").stdout == whole.cut_text("\nGain").0
  })
}

test "an extra stop's row and changes are what we get by asking for it" with scenarios {
  var city = towns.random_city(u64(each(0..60)), max_homes: 8, max_hosts: 6, max_families: 9)
  if each(false, true) { city.max_trip = 0 }  // Every plan then has the same total miles.
  if each(false, true) { add_skipped_hosts(edit city) }
  with_tool(() => {
    write_sheets(city)
    command = "homes hosts --max-trip {city.max_trip} --extra 1 {skip_options(city)}"
    for stops in max(city.pinned_count(), 1)..city.hosts.size {
      before = run_command("{command} --stops {stops}").stdout
      after = run_command("{command} --stops {stops + 1}").stdout
      gains = printed_rows(before, "Gain")
      miles = if city.has_minimums() { 6 } else { 5 }
      expect gains[1][..miles] == printed_totals(before)
        and gains[2][..miles] == printed_totals(after)

      changes = printed_rows(before, "  Stop ").filter(row => row[0] != "No")
      if gains[1][1..miles - 2] == gains[2][1..miles - 2] and gains[1][miles] == gains[2][miles] {
        expect before.contains("gains nothing") and changes.is_empty()
        continue
      }

      var open = printed_hosts(before)
      for row in changes {
        expect row[0] == if open.has(row[1]) { "Close" } else { "Open" }
        if row[0] == "Open" { open.push(row[1]) } else { open.retain(name => name != row[1]) }
      }

      expect open.sorted() == printed_hosts(after)
    }
  })
}

test "an extra stop leaves the first where it is, though its twin has an earlier row"
    with scenarios {
  home_sheet = """
    name,latitude,longitude,families
    Brightmoor,42.393,-83.249,90
    Warrendale,42.348,-83.229,80
    """

  host_sheet = """
    name,latitude,longitude,capacity,pinned
    Ash Church,42.39,-83.245,100,
    Birch Pantry,42.35,-83.225,100,
    Ash Church Gym,42.39,-83.245,,
    """

  stdout = """
    Plan for 1 stop (trips are in miles, one way)
      Families served     170
      Families unserved     0
      Average trip       1.97
      Longest trip       3.72
      Trip limit         5.00

    Stops
      Host            Families  Capacity  Average  Longest  Pinned
      Ash Church Gym       170       300     1.97     3.72  no

    Assignments
      Neighborhood  Families  Trip  Stop
      Brightmoor          90  0.42  Ash Church Gym
      Warrendale          80  3.72  Ash Church Gym

    Gain from each extra stop
      Stops  Served  Unserved  Average  Longest  Total miles
          1     170         0     1.97     3.72       335.40
          2     170         0     0.39     0.42        65.80

      Stop 2 saves 269.60 miles of travel.
        Open Birch Pantry

    """
  expect_run(
    home_sheet,
    host_sheet,
    "--stops 1 --max-trip 5.00 --van-load 300 --extra 1",
    CommandResult { stdout },
  )
}
