// These tests run the real main on a simulated machine.
import server/scenarios { CommandResult, run_command, start_command, write_file }
import ./command { expect_run, refusal, street_homes, street_hosts, with_tool }
import ./towns

test "the whole report for one stop" with scenarios {
  with_tool(() => {
    stdout = """
      Plan for 1 stop (trips are in miles, one way)
        Families served      45
        Families unserved    15
        Average trip       2.23
        Longest trip       3.46
        Trip limit         4.00

      Stops
        Host     Families  Capacity  Average  Longest  Pinned
        Library        45        45     2.23     3.46  no

      Assignments
        Neighborhood  Families  Trip  Stop
        South               30  2.77  Library
        Middle              10  0.00  Library
        North                5  3.46  Library

      Unserved
        Neighborhood  Families  Why
        North               15  the stops within the limit are full

      Gain from each extra stop
        Stops  Served  Unserved  Average  Longest  Total miles
            1      45        15     2.23     3.46       100.40
            2      60         0     0.46     2.77        27.70
            3      60         0     0.00     0.00         0.00

        Stop 2 serves 15 more families, and saves 72.70 miles of travel.
          Open Church
          Open School
          Close Library
        Stop 3 saves 27.70 miles of travel.
          Open Library
        No host is left for another stop.

      """
    expect run_command("homes hosts --stops 1 --max-trip 4 --van-load 45")
      == CommandResult { stdout }
  })
}

test "a pinned host gets the only stop, though another would serve more" with scenarios {
  with_tool(() => {
    write_file("hosts", street_hosts + "yes")
    outcome = run_command("homes hosts --stops 1 --max-trip 4")
    expect outcome.stdout.contains("  School        30        50     1.15     3.46  yes\n")
  })
}

test "there have to be enough hosts for the stops, and enough stops for the pins" with scenarios {
  with_tool(() => {
    expect run_command("homes hosts --stops 4 --max-trip 4")
      == refusal("--stops is 4, but the list has only 3 hosts")
    write_file("hosts", street_hosts.replace("50,", "50,yes"))
    expect run_command("homes hosts --stops 2 --max-trip 4")
      == refusal("--stops is 2, but 3 hosts are pinned")
  })
}

test "a blank capacity needs --van-load" with scenarios {
  with_tool(() => {
    command = "homes hosts --stops 1 --max-trip 4"
    filled_in = run_command(command)
    write_file("hosts", street_hosts.replace("50", ""))
    expect run_command("{command} --van-load 50") == filled_in
    expect run_command(command)
      == refusal("hosts: line 2: the capacity is blank, so fill it in or give --van-load")
  })
}

test "a bad file is named" with scenarios {
  with_tool(() => {
    expect run_command("homes lost --stops 1 --max-trip 4")
      == refusal("lost: no such file or folder")
    expect run_command("hosts homes --stops 1 --max-trip 4")
      == refusal(`hosts: line 1: there's no "families" column`)
  })
}

test "a bad or missing option is named" with scenarios {
  (name, arguments) = each(
    ("--stops", "--max-trip 4"),
    ("--stops", "--stops 0 --max-trip 4"),
    ("--max-trip", "--stops 1"),
    ("--max-trip", "--stops 1 --max-trip -1"),
    ("--max-trip", "--stops 1 --max-trip 3.459"),
    ("--extra", "--stops 1 --max-trip 4 --extra -1"),
    ("--van-load", "--stops 1 --max-trip 4 --van-load -1"),
    ("--min-share", "--stops 1 --max-trip 4 --min-share 101"),
    ("--min-share", "--stops 1 --max-trip 4 --min-share -1"),
    ("--min-share", "--stops 1 --max-trip 4 --min-share 12.5"),
    ("--min-share", "--stops 1 --max-trip 4 --min-share 25%"),
  )
  with_tool(() => {
    outcome = run_command("homes hosts {arguments}")
    expect outcome.exit_code == 2 and outcome.stdout == ""
    expect outcome.stderr.lines()[0].contains(name)
  })
}

test "a reader that goes away ends the tool with 141" with scenarios {
  with_tool(() => {
    process = start_command("homes hosts --stops 1 --max-trip 4")
    process.close_output()
    expect process.wait_for_exit(1m) == 141
  })
}

test "a minimum above its row's families is refused, with its line and column" with scenarios {
  home_sheet = """
    name,latitude,longitude,families,minimum
    Brightmoor,42.398,-83.111,128,128
    Warrendale,42.417,-83.102,96,97
    Grandmont,42.417,-83.12,107,
    Bagley,42.375,-83.131,85,
    """

  with_tool(() => {
    write_file("homes", home_sheet)
    expect run_command("homes hosts --stops 1 --max-trip 6.00 --van-load 200 --extra 0") == refusal(
      `homes: line 3: minimum should be blank or a whole number from 0 to 96 (its families), but is "97"`
    )
  })
}

const valid_homes = """
  name,latitude,longitude,families
  Brightmoor,42.393,-83.249,140
  Warrendale,42.348,-83.229,160
  Grandmont,42.39,-83.211,60
  """

const valid_hosts = """
  name,latitude,longitude,capacity,pinned
  Ash Church,42.401,-83.244,,
  Birch Pantry,42.358,-83.223,,
  Cedar School,42.379,-83.204,,
  """

const valid_options = "--stops 2 --max-trip 4.00 --van-load 300 --extra 0"

const stray_quote =
  "a cell has a line break and enough commas for a row, so look for a stray quote mark"

test "ditto marks that would swallow a neighborhood are refused" with scenarios {
  home_sheet = """
    name,latitude,longitude,families,notes
    Brightmoor,42.393,-83.249,140,call first
    Warrendale,42.348,-83.229,160,"
    Grandmont,42.39,-83.211,60,"
    """

  expect_run(home_sheet, valid_hosts, valid_options, refusal("homes: line 3: {stray_quote}"))
}

test "ditto marks that would move a host and drop its pin are refused" with scenarios {
  host_sheet = """
    name,notes,latitude,longitude,capacity,pinned
    Ash Church,side door,42.401,-83.244,,
    Birch Pantry,",42.358,-83.223,,yes
    Cedar School,",42.379,-83.204,,
    """

  expect_run(valid_homes, host_sheet, valid_options, refusal("hosts: line 3: {stray_quote}"))
}

test "a misspelled heading for the minimums is refused" with scenarios {
  home_sheet = """
    name,latitude,longitude,families,minimums
    Brightmoor,42.393,-83.249,140,
    Warrendale,42.348,-83.229,160,
    Grandmont,42.39,-83.211,60,40
    """

  expect_run(
    home_sheet,
    valid_hosts,
    valid_options,
    refusal(
      `homes: line 1: "minimums" may be a misspelling, so rename it or add a "minimum" column`
    ),
  )
}

test "pinning today's stops doesn't change who goes without" with scenarios {
  home_sheet = """
    name,latitude,longitude,families
    Dexter-Linwood,42.38,-83.06,60
    North End,42.38,-83.1,80
    Banglatown,42.37,-83.1,90
    """

  pinned = each("yes", "no")
  host_sheet = """
    name,latitude,longitude,capacity,pinned
    Ash Church,42.38,-83.14,,
    Birch Pantry,42.37,-83.08,,{pinned}
    Cedar School,42.36,-83.1,,{pinned}
    """

  stdout = """
    Plan for 2 stops (trips are in miles, one way)
      Families served     160
      Families unserved    70
      Average trip       1.17
      Longest trip       1.39
      Trip limit         5.00

    Stops
      Host          Families  Capacity  Average  Longest  Pinned
      Birch Pantry        80        80     1.03     1.03  {pinned}
      Cedar School        80        80     1.30     1.39  {pinned}

    Assignments
      Neighborhood  Families  Trip  Stop
      North End           70  1.39  Cedar School
      Banglatown          80  1.03  Birch Pantry
      Banglatown          10  0.70  Cedar School

    Unserved
      Neighborhood    Families  Why
      Dexter-Linwood        60  the stops within the limit are full
      North End             10  the stops within the limit are full

    """
  expect_run(
    home_sheet,
    host_sheet,
    "--stops 2 --max-trip 5.00 --van-load 80 --extra 0",
    CommandResult { stdout },
  )
}

// Returns each assignment's neighborhood, host and families.
fn by_host(found: plan.Plan) -> List<(Size, Size, Families)> {
  found.flow.assignments
    .map(sent => (sent.neighborhood, found.stops[sent.stop], sent.families))
    .sorted()
}

test "every plan has the assignments that it gets with just its stops pinned" (seed: u64) {
  city = towns.random_city(seed, max_homes: 10, max_hosts: 6, max_families: 9)
  for outcome in choose_plans(city, max(city.pinned_count(), 1), extra: 9) {
    for found in [outcome.chosen, outcome.without] {
      var pinned = City { ..found.city }
      for host in found.stops { pinned.hosts[host].is_pinned = true }
      expect by_host(found) == by_host(choose_plans(pinned, found.stops.size, extra: 0)[0].chosen)
    }
  }
}

test "a name with a line break or a tab is printed with one space" with scenarios {
  home_sheet = """
    name,latitude,longitude,families,minimum,minors,notes
    Brightmoor,42.393,-83.249,140,,210,"call Ann, Bo, Cy\nor Di, on Mon, Tue, Wed"
    Warrendale,42.348,-83.229,160,,250,"sizes 1, 2, 3, 4, 5, 6, 7"
    "Grandmont\nRosedale",42.39,-83.211,60,,90,
    """

  host_sheet = """
    name,latitude,longitude,capacity,pinned
    Ash\tChurch,42.401,-83.244,,
    "Birch \r\nPantry",42.358,-83.223,,
    "Cedar\nSchool",42.379,-83.204,,
    """

  stdout = """
    Plan for 1 stop (trips are in miles, one way)
      Families served     300
      Families unserved    60
      Average trip       2.10
      Longest trip       3.75
      Trip limit         4.00

    Stops
      Host          Families  Capacity  Average  Longest  Pinned
      Birch Pantry       300       300     2.10     3.75  no

    Skipped hosts
      Cedar School

    Assignments
      Neighborhood        Families  Trip  Stop
      Brightmoor                80  3.75  Birch Pantry
      Warrendale               160  1.00  Birch Pantry
      Grandmont Rosedale        60  2.83  Birch Pantry

    Unserved
      Neighborhood  Families  Why
      Brightmoor          60  the stops within the limit are full

    Gain from each extra stop
      Stops  Served  Unserved  Average  Longest  Total miles
          1     300        60     2.10     3.75       629.80
          2     360         0     1.17     2.45       420.40

      Stop 2 serves 60 more families, and saves 209.40 miles of travel.
        Open Ash Church
      No host is left for another stop.

    """
  expect_run(
    home_sheet,
    host_sheet,
    "--stops 1 --max-trip 4.00 --van-load 300 --skip 'Cedar School' --extra 1",
    CommandResult { stdout },
  )
}

// Every section of this report has a name with the gap in it.
fn report_with_gap(gap: Str) -> Text {
  write_file(
    "homes",
    street_homes
      .replace("South", "\"South{gap}End\"")
      .replace("North", "\"{gap}Far{gap}North{gap}\""),
  )

  var host_sheet = street_hosts + "\nHall,42.3,-83.1,50,"
  for name in ["Church", "Library", "School", "Hall"] {
    host_sheet = host_sheet.replace(name, "\"Elm{gap}{name}\"")
  }

  write_file("hosts", host_sheet)
  run_command(
    "homes hosts --stops 1 --max-trip 4 --van-load 45 --min-share 90 --skip 'Elm Hall'"
  ).stdout
}

test "the whole report is the same with any run of spaces, tabs and line breaks in the names"
    with scenarios {
  gap = each(" ", "\t", "\n", "\r", "\u{a0}", "\u{2028}")
    + each("", " ", "\t", "\n", "\r\n", "\u{200f} ")
  with_tool(() => {
    plain = report_with_gap(" ")
    expect ["Skipped", "Unserved\n", "Short of", "Open Elm", "Close Elm"].all(
      part => plain.contains(part)
    )
    expect report_with_gap(gap) == plain
  })
}
