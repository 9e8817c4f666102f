// These tests run the real main on a simulated machine.
import server/scenarios { CommandResult, run_command, start_command, write_file }
import ./command {
  add_skipped_hosts, coordinates, expect_run, printed_hosts, printed_rows, refusal, skip_options,
  street_homes, street_hosts, with_tool, write_sheets,
}
import ./geo { Point }
import ./towns

test "the whole report for one stop" with scenarios {
  with_tool(() => {
    stdout = """
      Plan for 1 stop (trips are in miles, one way)
        Families served      45
        Families unserved    15
        Average trip       2.23
        Longest trip       3.46
        Trip limit         4.00

      Stops
        Host     Families  Capacity  Average  Longest  Pinned
        Library        45        45     2.23     3.46  no

      Assignments
        Neighborhood  Families  Trip  Stop
        South               30  2.77  Library
        Middle              10  0.00  Library
        North                5  3.46  Library

      Unserved
        Neighborhood  Families  Why
        North               15  the stops within the limit are full

      Gain from each extra stop
        Stops  Served  Unserved  Average  Longest  Total miles
            1      45        15     2.23     3.46       100.40
            2      60         0     0.46     2.77        27.70
            3      60         0     0.00     0.00         0.00

        Stop 2 serves 15 more families, and saves 72.70 miles of travel.
          Open Church
          Open School
          Close Library
        Stop 3 saves 27.70 miles of travel.
          Open Library
        No host is left for another stop.

      """
    expect run_command("homes hosts --stops 1 --max-trip 4 --van-load 45")
      == CommandResult { stdout }
  })
}

test "--extra may be 0, or more than there are hosts" with scenarios {
  with_tool(() => {
    command = "homes hosts --stops 1 --max-trip 4"
    whole = run_command(command).stdout
    expect run_command("{command} --extra {Int.max_value()}").stdout == whole
    expect run_command("{command} --extra 0").stdout == whole.cut_text("\nGain").0
  })
}

test "a pinned host gets the only stop, though another would serve more" with scenarios {
  with_tool(() => {
    write_file("hosts", street_hosts + "yes")
    outcome = run_command("homes hosts --stops 1 --max-trip 4")
    expect outcome.stdout.contains("  School        30        50     1.15     3.46  yes\n")
  })
}

test "there have to be enough hosts for the stops, and enough stops for the pins" with scenarios {
  with_tool(() => {
    expect run_command("homes hosts --stops 4 --max-trip 4")
      == refusal("--stops is 4, but the list has only 3 hosts")
    write_file("hosts", street_hosts.replace("50,", "50,yes"))
    expect run_command("homes hosts --stops 2 --max-trip 4")
      == refusal("--stops is 2, but 3 hosts are pinned")
  })
}

// The number of stops, the served and unserved families, any shortfall, and the average and longest
// trips.
fn printed_totals(output: Str) -> List<Text> {
  figures =
    printed_rows(output, "Plan").filter(row => row[0] != "Trip").map(row => row[row.size - 1])
  ["{printed_hosts(output).size}"] + figures
}

test "an extra stop's row and changes are what we get by asking for it" with scenarios {
  var city = towns.random_city(u64(each(0..60)), max_homes: 8, max_hosts: 6, max_families: 9)
  if each(false, true) { city.max_trip = 0 }  // Every plan then has the same total miles.
  if each(false, true) { add_skipped_hosts(edit city) }
  with_tool(() => {
    write_sheets(city)
    command = "homes hosts --max-trip {city.max_trip} --extra 1 {skip_options(city)}"
    for stops in max(city.pinned_count(), 1)..city.hosts.size {
      before = run_command("{command} --stops {stops}").stdout
      after = run_command("{command} --stops {stops + 1}").stdout
      gains = printed_rows(before, "Gain")
      miles = if city.has_minimums() { 6 } else { 5 }
      expect gains[1][..miles] == printed_totals(before)
        and gains[2][..miles] == printed_totals(after)

      changes = printed_rows(before, "  Stop ").filter(row => row[0] != "No")
      if gains[1][1..miles - 2] == gains[2][1..miles - 2] and gains[1][miles] == gains[2][miles] {
        expect before.contains("gains nothing") and changes.is_empty()
        continue
      }

      var open = printed_hosts(before)
      for row in changes {
        expect row[0] == if open.has(row[1]) { "Close" } else { "Open" }
        if row[0] == "Open" { open.push(row[1]) } else { open.retain(name => name != row[1]) }
      }

      expect open.sorted() == printed_hosts(after)
    }
  })
}

test "a blank capacity needs --van-load" with scenarios {
  with_tool(() => {
    command = "homes hosts --stops 1 --max-trip 4"
    filled_in = run_command(command)
    write_file("hosts", street_hosts.replace("50", ""))
    expect run_command("{command} --van-load 50") == filled_in
    expect run_command(command)
      == refusal("hosts: line 2: the capacity is blank, so fill it in or give --van-load")
  })
}

test "a bad file is named" with scenarios {
  with_tool(() => {
    expect run_command("homes lost --stops 1 --max-trip 4")
      == refusal("lost: no such file or folder")
    expect run_command("hosts homes --stops 1 --max-trip 4")
      == refusal(`hosts: line 1: there's no "families" column`)
  })
}

test "a bad or missing option is named" with scenarios {
  (name, arguments) = each(
    ("--stops", "--max-trip 4"),
    ("--stops", "--stops 0 --max-trip 4"),
    ("--max-trip", "--stops 1"),
    ("--max-trip", "--stops 1 --max-trip -1"),
    ("--max-trip", "--stops 1 --max-trip 3.459"),
    ("--extra", "--stops 1 --max-trip 4 --extra -1"),
    ("--van-load", "--stops 1 --max-trip 4 --van-load -1"),
    ("--min-share", "--stops 1 --max-trip 4 --min-share 101"),
    ("--min-share", "--stops 1 --max-trip 4 --min-share -1"),
    ("--min-share", "--stops 1 --max-trip 4 --min-share 12.5"),
    ("--min-share", "--stops 1 --max-trip 4 --min-share 25%"),
  )
  with_tool(() => {
    outcome = run_command("homes hosts {arguments}")
    expect outcome.exit_code == 2 and outcome.stdout == ""
    expect outcome.stderr.lines()[0].contains(name)
  })
}

test "a reader that goes away ends the tool with 141" with scenarios {
  with_tool(() => {
    process = start_command("homes hosts --stops 1 --max-trip 4")
    process.close_output()
    expect process.wait_for_exit(1m) == 141
  })
}

test "an extra stop leaves the first where it is, though its twin has an earlier row"
    with scenarios {
  home_sheet = """
    name,latitude,longitude,families
    Brightmoor,42.393,-83.249,90
    Warrendale,42.348,-83.229,80
    """

  host_sheet = """
    name,latitude,longitude,capacity,pinned
    Ash Church,42.39,-83.245,100,
    Birch Pantry,42.35,-83.225,100,
    Ash Church Gym,42.39,-83.245,,
    """

  stdout = """
    Plan for 1 stop (trips are in miles, one way)
      Families served     170
      Families unserved     0
      Average trip       1.97
      Longest trip       3.72
      Trip limit         5.00

    Stops
      Host            Families  Capacity  Average  Longest  Pinned
      Ash Church Gym       170       300     1.97     3.72  no

    Assignments
      Neighborhood  Families  Trip  Stop
      Brightmoor          90  0.42  Ash Church Gym
      Warrendale          80  3.72  Ash Church Gym

    Gain from each extra stop
      Stops  Served  Unserved  Average  Longest  Total miles
          1     170         0     1.97     3.72       335.40
          2     170         0     0.39     0.42        65.80

      Stop 2 saves 269.60 miles of travel.
        Open Birch Pantry

    """
  expect_run(
    home_sheet,
    host_sheet,
    "--stops 1 --max-trip 5.00 --van-load 300 --extra 1",
    CommandResult { stdout },
  )
}

test "a minimum above its row's families is refused, with its line and column" with scenarios {
  home_sheet = """
    name,latitude,longitude,families,minimum
    Brightmoor,42.398,-83.111,128,128
    Warrendale,42.417,-83.102,96,97
    Grandmont,42.417,-83.12,107,
    Bagley,42.375,-83.131,85,
    """

  with_tool(() => {
    write_file("homes", home_sheet)
    expect run_command("homes hosts --stops 1 --max-trip 6.00 --van-load 200 --extra 0") == refusal(
      `homes: line 3: minimum should be blank or a whole number from 0 to 96 (its families), but is "97"`
    )
  })
}

const valid_homes = """
  name,latitude,longitude,families
  Brightmoor,42.393,-83.249,140
  Warrendale,42.348,-83.229,160
  Grandmont,42.39,-83.211,60
  """

const valid_hosts = """
  name,latitude,longitude,capacity,pinned
  Ash Church,42.401,-83.244,,
  Birch Pantry,42.358,-83.223,,
  Cedar School,42.379,-83.204,,
  """

const valid_options = "--stops 2 --max-trip 4.00 --van-load 300 --extra 0"

const stray_quote =
  "a cell has a line break and enough commas for a row, so look for a stray quote mark"

test "ditto marks that would swallow a neighborhood are refused" with scenarios {
  home_sheet = """
    name,latitude,longitude,families,notes
    Brightmoor,42.393,-83.249,140,call first
    Warrendale,42.348,-83.229,160,"
    Grandmont,42.39,-83.211,60,"
    """

  expect_run(home_sheet, valid_hosts, valid_options, refusal("homes: line 3: {stray_quote}"))
}

test "ditto marks that would move a host and drop its pin are refused" with scenarios {
  host_sheet = """
    name,notes,latitude,longitude,capacity,pinned
    Ash Church,side door,42.401,-83.244,,
    Birch Pantry,",42.358,-83.223,,yes
    Cedar School,",42.379,-83.204,,
    """

  expect_run(valid_homes, host_sheet, valid_options, refusal("hosts: line 3: {stray_quote}"))
}

const citywide_homes = """
  name,latitude,longitude,families
  Brightmoor,42.393,-83.249,140
  Warrendale,42.348,-83.229,160
  Bagley,42.425,-83.152,70
  Dexter-Linwood,42.383,-83.121,110
  Springwells,42.308,-83.124,170
  Banglatown,42.412,-83.057,130
  Osborn,42.433,-83.005,150
  Islandview,42.353,-83.009,50
  Morningside,42.397,-82.948,120
  """

// There are few enough ways to choose 6 of the 18 unpinned hosts, but not 7 or 8.
const hosts_near_the_limit = """
  name,latitude,longitude,capacity,pinned
  Ash Church,42.313,-83.119,,yes
  Birch Pantry,42.413,-83.061,,
  Cedar School,42.346,-83.235,,
  Dale Clinic,42.406,-83.146,,
  Elm Library,42.439,-83.131,,
  Fir Church,42.389,-83.255,,
  Grove Pantry,42.337,-83.221,,
  Hazel School,42.402,-82.943,,
  Ivy Clinic,42.39,-83.116,,
  Juniper Library,42.418,-83.154,,
  Kale Church,42.348,-83.002,,
  Larch Pantry,42.314,-83.114,,
  Maple School,42.312,-83.128,,
  Nutmeg Clinic,42.379,-82.987,,
  Oak Library,42.412,-83.076,,
  Pine Church,42.431,-83.03,,
  Quince Pantry,42.428,-83.011,,
  Rowan School,42.4,-82.96,,
  Spruce Clinic,42.411,-83.267,,
  """

test "the report warns of the priced plans that have too many ways to choose" with scenarios {
  stdout = """
    Plan for 7 stops (trips are in miles, one way)
      Families served    1,100
      Families unserved      0
      Average trip        1.23
      Longest trip        3.24
      Trip limit          4.00

    Stops
      Host           Families  Capacity  Average  Longest  Pinned
      Ash Church          170       200     0.61     0.61  yes
      Birch Pantry        130       200     0.28     0.28  no
      Cedar School        160       200     0.45     0.45  no
      Dale Clinic         180       200     2.38     2.87  no
      Fir Church          140       200     0.59     0.59  no
      Nutmeg Clinic       170       200     3.15     3.24  no
      Quince Pantry       150       200     0.66     0.66  no

    Assignments
      Neighborhood    Families  Trip  Stop
      Brightmoor           140  0.59  Fir Church
      Warrendale           160  0.45  Cedar School
      Bagley                70  1.62  Dale Clinic
      Dexter-Linwood       110  2.87  Dale Clinic
      Springwells          170  0.61  Ash Church
      Banglatown           130  0.28  Birch Pantry
      Osborn               150  0.66  Quince Pantry
      Islandview            50  2.92  Nutmeg Clinic
      Morningside          120  3.24  Nutmeg Clinic

    Gain from each extra stop
      Stops  Served  Unserved  Average  Longest  Total miles
          7   1,100         0     1.23     3.24     1,357.60
          8   1,100         0     0.85     2.87       931.50
          9   1,100         0     0.57     0.74       625.10

      Stop 8 saves 426.10 miles of travel.
        Open Hazel School
        Open Kale Church
        Close Nutmeg Clinic
      Stop 9 saves 306.40 miles of travel.
        Open Ivy Clinic
        Open Juniper Library
        Close Dale Clinic

    Better hosts may exist for 8 to 9 stops, since there are over 20,000 ways to choose them.

    """
  expect_run(
    citywide_homes,
    hosts_near_the_limit,
    "--stops 7 --max-trip 4.00 --van-load 200 --extra 2",
    CommandResult { stdout },
  )
}

test "the warning about better hosts comes after the cost of the minimums" with scenarios {
  stdout = """
    Plan for 8 stops (trips are in miles, one way)
      Families served     900
      Families unserved   200
      Shortfall             0
      Average trip       0.90
      Longest trip       3.24
      Trip limit         4.00

    Stops
      Host             Families  Capacity  Average  Longest  Pinned
      Ash Church            120       120     0.61     0.61  yes
      Birch Pantry          120       120     0.28     0.28  no
      Cedar School          120       120     0.45     0.45  no
      Fir Church            120       120     0.59     0.59  no
      Ivy Clinic            110       120     0.74     0.74  no
      Juniper Library        70       120     0.59     0.59  no
      Nutmeg Clinic         120       120     3.11     3.24  no
      Quince Pantry         120       120     0.66     0.66  no

    Assignments
      Neighborhood    Families  Trip  Stop
      Brightmoor           120  0.59  Fir Church
      Warrendale           120  0.45  Cedar School
      Bagley                70  0.59  Juniper Library
      Dexter-Linwood       110  0.74  Ivy Clinic
      Springwells          120  0.61  Ash Church
      Banglatown           120  0.28  Birch Pantry
      Osborn               120  0.66  Quince Pantry
      Islandview            50  2.92  Nutmeg Clinic
      Morningside           70  3.24  Nutmeg Clinic

    Unserved
      Neighborhood  Families  Why
      Brightmoor          20  the stops within the limit are full
      Warrendale          40  the stops within the limit are full
      Springwells         50  the stops within the limit are full
      Banglatown          10  the stops within the limit are full
      Osborn              30  the stops within the limit are full
      Morningside         50  the stops within the limit are full

    Cost of the minimums
      Minimums  Served  Unserved  Shortfall  Average  Longest  Total miles
      With         900       200          0     0.90     3.24       806.30
      Without      900       200         25     0.56     0.74       506.70

    Better hosts may exist for 8 stops, since there are over 20,000 ways to choose them.

    """
  expect_run(
    citywide_homes,
    hosts_near_the_limit,
    "--stops 8 --max-trip 4.00 --van-load 120 --min-share 50 --extra 0",
    CommandResult { stdout },
  )
}

test "there's no warning if a skip leaves few enough ways to choose" with scenarios {
  stdout = """
    Plan for 8 stops (trips are in miles, one way)
      Families served    1,100
      Families unserved      0
      Average trip        0.85
      Longest trip        2.87
      Trip limit          4.00

    Stops
      Host           Families  Capacity  Average  Longest  Pinned
      Ash Church          170       200     0.61     0.61  yes
      Birch Pantry        130       200     0.28     0.28  no
      Cedar School        160       200     0.45     0.45  no
      Dale Clinic         180       200     2.38     2.87  no
      Fir Church          140       200     0.59     0.59  no
      Hazel School        120       200     0.61     0.61  no
      Kale Church          50       200     0.71     0.71  no
      Quince Pantry       150       200     0.66     0.66  no

    Skipped hosts
      Elm Library

    Assignments
      Neighborhood    Families  Trip  Stop
      Brightmoor           140  0.59  Fir Church
      Warrendale           160  0.45  Cedar School
      Bagley                70  1.62  Dale Clinic
      Dexter-Linwood       110  2.87  Dale Clinic
      Springwells          170  0.61  Ash Church
      Banglatown           130  0.28  Birch Pantry
      Osborn               150  0.66  Quince Pantry
      Islandview            50  0.71  Kale Church
      Morningside          120  0.61  Hazel School

    """
  expect_run(
    citywide_homes,
    hosts_near_the_limit,
    "--stops 8 --max-trip 4.00 --van-load 200 --skip 'Elm Library' --extra 0",
    CommandResult { stdout },
  )
}

test "a sixth stop that a better five would make needless comes with a warning" with scenarios {
  home_sheet = """
    name,latitude,longitude,families
    Brightmoor,42.3930,-83.2490,140
    Warrendale,42.3480,-83.2290,160
    Grandmont,42.3900,-83.2110,60
    Bagley,42.4250,-83.1520,70
    Dexter-Linwood,42.3830,-83.1210,110
    Springwells,42.3080,-83.1240,170
    Chadsey Condon,42.3350,-83.1220,120
    North End,42.3810,-83.0750,60
    Banglatown,42.4120,-83.0570,130
    Osborn,42.4330,-83.0050,150
    Islandview,42.3530,-83.0090,50
    Morningside,42.3970,-82.9480,120
    """

  var host_sheet = "name,latitude,longitude,capacity,pinned\n"
  for i in 0..5 {
    for j in 0..7 {
      at = Point { latitude: 42_310_000 + 30_000 * i, longitude: -83_250_000 + 50_000 * j }
      host_sheet.add("H{i}{j},{coordinates(at)},,\n")
    }
  }

  with_tool(() => {
    write_file("homes", home_sheet)
    write_file("hosts", host_sheet)
    output = run_command("homes hosts --stops 5 --max-trip 3 --van-load 300").stdout
    expect output.ends_with(
      "\n\nBetter hosts may exist for 5 to 7 stops, since there are over 20,000 ways to choose them.\n"
    )
  })
}

fn count_ways(total: Int, count: Int) -> Int {
  var ways = 1
  for chosen in 0..count { ways = ways * (total - chosen) / (chosen + 1) }
  ways
}

// The ways rise and then fall, so the plans may cross the limit in either direction, or in both.
test "the last line covers just the plans that have over 20,000 ways to choose" with scenarios {
  set_time_limit(120s)
  (unpinned, pinned) = each((16, 1), (17, 0), (18, 2))
  (stops, extra) = (pinned + each(6, 8, 9, 12), each(0, 1, 20))
  var city = City {
    neighborhoods: [towns.home(0, 9)],
    hosts: List.filled_by(unpinned + pinned, at => towns.host(at, 9, is_pinned: at >= unpinned)),
    max_trip: 3,
  }

  add_skipped_hosts(edit city)
  var unsure = List<Int>()
  for count in stops..=min(stops + extra, city.hosts.size) {
    if count_ways(unpinned, count - pinned) > 20_000 { unsure.push(count) }
  }

  with_tool(() => {
    write_sheets(city)
    options = "--stops {stops} --extra {extra} --max-trip 3 {skip_options(city)}"
    outcome = run_command("homes hosts {options}")
    expect outcome.exit_code == 0
    if unsure.is_empty() {
      expect not outcome.stdout.contains("Better") and not outcome.stdout.ends_with("\n\n")
      return
    }

    counts = if unsure.size == 1 {
      "{unsure[0]}"
    } else {
      "{unsure[0]} to {unsure[unsure.size - 1]}"
    }

    expect outcome.stdout.ends_with(
      "\n\nBetter hosts may exist for {counts} stops, since there are over 20,000 ways to choose them.\n"
    )
  })
}

test "a misspelled heading for the minimums is refused" with scenarios {
  home_sheet = """
    name,latitude,longitude,families,minimums
    Brightmoor,42.393,-83.249,140,
    Warrendale,42.348,-83.229,160,
    Grandmont,42.39,-83.211,60,40
    """

  expect_run(
    home_sheet,
    valid_hosts,
    valid_options,
    refusal(
      `homes: line 1: "minimums" may be a misspelling, so rename it or add a "minimum" column`
    ),
  )
}

test "pinning today's stops doesn't change who goes without" with scenarios {
  home_sheet = """
    name,latitude,longitude,families
    Dexter-Linwood,42.38,-83.06,60
    North End,42.38,-83.1,80
    Banglatown,42.37,-83.1,90
    """

  pinned = each("yes", "no")
  host_sheet = """
    name,latitude,longitude,capacity,pinned
    Ash Church,42.38,-83.14,,
    Birch Pantry,42.37,-83.08,,{pinned}
    Cedar School,42.36,-83.1,,{pinned}
    """

  stdout = """
    Plan for 2 stops (trips are in miles, one way)
      Families served     160
      Families unserved    70
      Average trip       1.17
      Longest trip       1.39
      Trip limit         5.00

    Stops
      Host          Families  Capacity  Average  Longest  Pinned
      Birch Pantry        80        80     1.03     1.03  {pinned}
      Cedar School        80        80     1.30     1.39  {pinned}

    Assignments
      Neighborhood  Families  Trip  Stop
      North End           70  1.39  Cedar School
      Banglatown          80  1.03  Birch Pantry
      Banglatown          10  0.70  Cedar School

    Unserved
      Neighborhood    Families  Why
      Dexter-Linwood        60  the stops within the limit are full
      North End             10  the stops within the limit are full

    """
  expect_run(
    home_sheet,
    host_sheet,
    "--stops 2 --max-trip 5.00 --van-load 80 --extra 0",
    CommandResult { stdout },
  )
}

// Returns each assignment's neighborhood, host and families.
fn by_host(found: plan.Plan) -> List<(Size, Size, Families)> {
  found.flow.assignments
    .map(sent => (sent.neighborhood, found.stops[sent.stop], sent.families))
    .sorted()
}

test "every plan has the assignments that it gets with just its stops pinned" (seed: u64) {
  city = towns.random_city(seed, max_homes: 10, max_hosts: 6, max_families: 9)
  for outcome in choose_plans(city, max(city.pinned_count(), 1), extra: 9) {
    for found in [outcome.chosen, outcome.without] {
      var pinned = City { ..found.city }
      for host in found.stops { pinned.hosts[host].is_pinned = true }
      expect by_host(found) == by_host(choose_plans(pinned, found.stops.size, extra: 0)[0].chosen)
    }
  }
}

test "a name with a line break or a tab is printed with one space" with scenarios {
  home_sheet = """
    name,latitude,longitude,families,minimum,minors,notes
    Brightmoor,42.393,-83.249,140,,210,"call Ann, Bo, Cy\nor Di, on Mon, Tue, Wed"
    Warrendale,42.348,-83.229,160,,250,"sizes 1, 2, 3, 4, 5, 6, 7"
    "Grandmont\nRosedale",42.39,-83.211,60,,90,
    """

  host_sheet = """
    name,latitude,longitude,capacity,pinned
    Ash\tChurch,42.401,-83.244,,
    "Birch \r\nPantry",42.358,-83.223,,
    "Cedar\nSchool",42.379,-83.204,,
    """

  stdout = """
    Plan for 1 stop (trips are in miles, one way)
      Families served     300
      Families unserved    60
      Average trip       2.10
      Longest trip       3.75
      Trip limit         4.00

    Stops
      Host          Families  Capacity  Average  Longest  Pinned
      Birch Pantry       300       300     2.10     3.75  no

    Skipped hosts
      Cedar School

    Assignments
      Neighborhood        Families  Trip  Stop
      Brightmoor                80  3.75  Birch Pantry
      Warrendale               160  1.00  Birch Pantry
      Grandmont Rosedale        60  2.83  Birch Pantry

    Unserved
      Neighborhood  Families  Why
      Brightmoor          60  the stops within the limit are full

    Gain from each extra stop
      Stops  Served  Unserved  Average  Longest  Total miles
          1     300        60     2.10     3.75       629.80
          2     360         0     1.17     2.45       420.40

      Stop 2 serves 60 more families, and saves 209.40 miles of travel.
        Open Ash Church
      No host is left for another stop.

    """
  expect_run(
    home_sheet,
    host_sheet,
    "--stops 1 --max-trip 4.00 --van-load 300 --skip 'Cedar School' --extra 1",
    CommandResult { stdout },
  )
}

// Every section of this report has a name with the gap in it.
fn report_with_gap(gap: Str) -> Text {
  write_file(
    "homes",
    street_homes
      .replace("South", "\"South{gap}End\"")
      .replace("North", "\"{gap}Far{gap}North{gap}\""),
  )

  var host_sheet = street_hosts + "\nHall,42.3,-83.1,50,"
  for name in ["Church", "Library", "School", "Hall"] {
    host_sheet = host_sheet.replace(name, "\"Elm{gap}{name}\"")
  }

  write_file("hosts", host_sheet)
  run_command(
    "homes hosts --stops 1 --max-trip 4 --van-load 45 --min-share 90 --skip 'Elm Hall'"
  ).stdout
}

test "the whole report is the same with any run of spaces, tabs and line breaks in the names"
    with scenarios {
  gap = each(" ", "\t", "\n", "\r", "\u{a0}", "\u{2028}")
    + each("", " ", "\t", "\n", "\r\n", "\u{200f} ")
  with_tool(() => {
    plain = report_with_gap(" ")
    expect ["Skipped", "Unserved\n", "Short of", "Open Elm", "Close Elm"].all(
      part => plain.contains(part)
    )
    expect report_with_gap(gap) == plain
  })
}
