import server/scenarios { CommandResult, run_command, write_file }
import ../city { City }
import ../command {
  add_skipped_hosts, coordinates, expect_run, skip_options, with_tool, write_sheets,
}
import ../geo { Point }
import ../towns { home, host }

const citywide_homes = """
  name,latitude,longitude,families
  Brightmoor,42.393,-83.249,140
  Warrendale,42.348,-83.229,160
  Bagley,42.425,-83.152,70
  Dexter-Linwood,42.383,-83.121,110
  Springwells,42.308,-83.124,170
  Banglatown,42.412,-83.057,130
  Osborn,42.433,-83.005,150
  Islandview,42.353,-83.009,50
  Morningside,42.397,-82.948,120
  """

// There are few enough ways to choose 6 of the 18 unpinned hosts, but not 7 or 8.
const hosts_near_the_limit = """
  name,latitude,longitude,capacity,pinned
  Ash Church,42.313,-83.119,,yes
  Birch Pantry,42.413,-83.061,,
  Cedar School,42.346,-83.235,,
  Dale Clinic,42.406,-83.146,,
  Elm Library,42.439,-83.131,,
  Fir Church,42.389,-83.255,,
  Grove Pantry,42.337,-83.221,,
  Hazel School,42.402,-82.943,,
  Ivy Clinic,42.39,-83.116,,
  Juniper Library,42.418,-83.154,,
  Kale Church,42.348,-83.002,,
  Larch Pantry,42.314,-83.114,,
  Maple School,42.312,-83.128,,
  Nutmeg Clinic,42.379,-82.987,,
  Oak Library,42.412,-83.076,,
  Pine Church,42.431,-83.03,,
  Quince Pantry,42.428,-83.011,,
  Rowan School,42.4,-82.96,,
  Spruce Clinic,42.411,-83.267,,
  """

fn count_ways(total: Int, count: Int) -> Int {
  var ways = 1
  for chosen in 0..count { ways = ways * (total - chosen) / (chosen + 1) }
  ways
}

test "one stop is warned of if there are over 20,000 hosts for it" {
  hosts = List.filled(each(20_000, 20_001), host(0, 9))
  city = Frozen.of(City { neighborhoods: [home(0, 1)], hosts, max_trip: 1 })
  expect warning([Plan.new(city, [0])])
    == if hosts.size == 20_000 {
      ""
    } else {
      "\nBetter hosts may exist for 1 stop, since there are over 20,000 ways to choose them.\n"
    }
}

test "the report warns of the priced plans that have too many ways to choose" with scenarios {
  stdout = """
    Plan for 7 stops (trips are in miles, one way)
      Families served    1,100
      Families unserved      0
      Average trip        1.23
      Longest trip        3.24
      Trip limit          4.00

    Stops
      Host           Families  Capacity  Average  Longest  Pinned
      Ash Church          170       200     0.61     0.61  yes
      Birch Pantry        130       200     0.28     0.28  no
      Cedar School        160       200     0.45     0.45  no
      Dale Clinic         180       200     2.38     2.87  no
      Fir Church          140       200     0.59     0.59  no
      Nutmeg Clinic       170       200     3.15     3.24  no
      Quince Pantry       150       200     0.66     0.66  no

    Assignments
      Neighborhood    Families  Trip  Stop
      Brightmoor           140  0.59  Fir Church
      Warrendale           160  0.45  Cedar School
      Bagley                70  1.62  Dale Clinic
      Dexter-Linwood       110  2.87  Dale Clinic
      Springwells          170  0.61  Ash Church
      Banglatown           130  0.28  Birch Pantry
      Osborn               150  0.66  Quince Pantry
      Islandview            50  2.92  Nutmeg Clinic
      Morningside          120  3.24  Nutmeg Clinic

    Gain from each extra stop
      Stops  Served  Unserved  Average  Longest  Total miles
          7   1,100         0     1.23     3.24     1,357.60
          8   1,100         0     0.85     2.87       931.50
          9   1,100         0     0.57     0.74       625.10

      Stop 8 saves 426.10 miles of travel.
        Open Hazel School
        Open Kale Church
        Close Nutmeg Clinic
      Stop 9 saves 306.40 miles of travel.
        Open Ivy Clinic
        Open Juniper Library
        Close Dale Clinic

    Better hosts may exist for 8 to 9 stops, since there are over 20,000 ways to choose them.

    """
  expect_run(
    citywide_homes,
    hosts_near_the_limit,
    "--stops 7 --max-trip 4.00 --van-load 200 --extra 2",
    CommandResult { stdout },
  )
}

test "the warning about better hosts comes after the cost of the minimums" with scenarios {
  stdout = """
    Plan for 8 stops (trips are in miles, one way)
      Families served     900
      Families unserved   200
      Shortfall             0
      Average trip       0.90
      Longest trip       3.24
      Trip limit         4.00

    Stops
      Host             Families  Capacity  Average  Longest  Pinned
      Ash Church            120       120     0.61     0.61  yes
      Birch Pantry          120       120     0.28     0.28  no
      Cedar School          120       120     0.45     0.45  no
      Fir Church            120       120     0.59     0.59  no
      Ivy Clinic            110       120     0.74     0.74  no
      Juniper Library        70       120     0.59     0.59  no
      Nutmeg Clinic         120       120     3.11     3.24  no
      Quince Pantry         120       120     0.66     0.66  no

    Assignments
      Neighborhood    Families  Trip  Stop
      Brightmoor           120  0.59  Fir Church
      Warrendale           120  0.45  Cedar School
      Bagley                70  0.59  Juniper Library
      Dexter-Linwood       110  0.74  Ivy Clinic
      Springwells          120  0.61  Ash Church
      Banglatown           120  0.28  Birch Pantry
      Osborn               120  0.66  Quince Pantry
      Islandview            50  2.92  Nutmeg Clinic
      Morningside           70  3.24  Nutmeg Clinic

    Unserved
      Neighborhood  Families  Why
      Brightmoor          20  the stops within the limit are full
      Warrendale          40  the stops within the limit are full
      Springwells         50  the stops within the limit are full
      Banglatown          10  the stops within the limit are full
      Osborn              30  the stops within the limit are full
      Morningside         50  the stops within the limit are full

    Cost of the minimums
      Minimums  Served  Unserved  Shortfall  Average  Longest  Total miles
      With         900       200          0     0.90     3.24       806.30
      Without      900       200         25     0.56     0.74       506.70

    Better hosts may exist for 8 stops, since there are over 20,000 ways to choose them.

    """
  expect_run(
    citywide_homes,
    hosts_near_the_limit,
    "--stops 8 --max-trip 4.00 --van-load 120 --min-share 50 --extra 0",
    CommandResult { stdout },
  )
}

test "there's no warning if a skip leaves few enough ways to choose" with scenarios {
  stdout = """
    Plan for 8 stops (trips are in miles, one way)
      Families served    1,100
      Families unserved      0
      Average trip        0.85
      Longest trip        2.87
      Trip limit          4.00

    Stops
      Host           Families  Capacity  Average  Longest  Pinned
      Ash Church          170       200     0.61     0.61  yes
      Birch Pantry        130       200     0.28     0.28  no
      Cedar School        160       200     0.45     0.45  no
      Dale Clinic         180       200     2.38     2.87  no
      Fir Church          140       200     0.59     0.59  no
      Hazel School        120       200     0.61     0.61  no
      Kale Church          50       200     0.71     0.71  no
      Quince Pantry       150       200     0.66     0.66  no

    Skipped hosts
      Elm Library

    Assignments
      Neighborhood    Families  Trip  Stop
      Brightmoor           140  0.59  Fir Church
      Warrendale           160  0.45  Cedar School
      Bagley                70  1.62  Dale Clinic
      Dexter-Linwood       110  2.87  Dale Clinic
      Springwells          170  0.61  Ash Church
      Banglatown           130  0.28  Birch Pantry
      Osborn               150  0.66  Quince Pantry
      Islandview            50  0.71  Kale Church
      Morningside          120  0.61  Hazel School

    """
  expect_run(
    citywide_homes,
    hosts_near_the_limit,
    "--stops 8 --max-trip 4.00 --van-load 200 --skip 'Elm Library' --extra 0",
    CommandResult { stdout },
  )
}

test "a sixth stop that a better five would make needless comes with a warning" with scenarios {
  home_sheet = """
    name,latitude,longitude,families
    Brightmoor,42.3930,-83.2490,140
    Warrendale,42.3480,-83.2290,160
    Grandmont,42.3900,-83.2110,60
    Bagley,42.4250,-83.1520,70
    Dexter-Linwood,42.3830,-83.1210,110
    Springwells,42.3080,-83.1240,170
    Chadsey Condon,42.3350,-83.1220,120
    North End,42.3810,-83.0750,60
    Banglatown,42.4120,-83.0570,130
    Osborn,42.4330,-83.0050,150
    Islandview,42.3530,-83.0090,50
    Morningside,42.3970,-82.9480,120
    """

  var host_sheet = "name,latitude,longitude,capacity,pinned\n"
  for i in 0..5 {
    for j in 0..7 {
      at = Point { latitude: 42_310_000 + 30_000 * i, longitude: -83_250_000 + 50_000 * j }
      host_sheet.add("H{i}{j},{coordinates(at)},,\n")
    }
  }

  with_tool(() => {
    write_file("homes", home_sheet)
    write_file("hosts", host_sheet)
    output = run_command("homes hosts --stops 5 --max-trip 3 --van-load 300").stdout
    expect output.ends_with(
      "\n\nBetter hosts may exist for 5 to 7 stops, since there are over 20,000 ways to choose them.\n"
    )
  })
}

// The ways rise and then fall, so the plans may cross the limit in either direction, or in both.
test "the last line covers just the plans that have over 20,000 ways to choose" with scenarios {
  set_time_limit(120s)
  (unpinned, pinned) = each((16, 1), (17, 0), (18, 2))
  (stops, extra) = (pinned + each(6, 8, 9, 12), each(0, 1, 20))
  var city = City {
    neighborhoods: [home(0, 9)],
    hosts: List.filled_by(unpinned + pinned, at => host(at, 9, is_pinned: at >= unpinned)),
    max_trip: 3,
  }

  add_skipped_hosts(edit city)
  var unsure = List<Int>()
  for count in stops..=min(stops + extra, city.hosts.size) {
    if count_ways(unpinned, count - pinned) > 20_000 { unsure.push(count) }
  }

  with_tool(() => {
    write_sheets(city)
    options = "--stops {stops} --extra {extra} --max-trip 3 {skip_options(city)}"
    outcome = run_command("homes hosts {options}")
    expect outcome.exit_code == 0
    if unsure.is_empty() {
      expect not outcome.stdout.contains("Better") and not outcome.stdout.ends_with("\n\n")
      return
    }

    counts = if unsure.size == 1 {
      "{unsure[0]}"
    } else {
      "{unsure[0]} to {unsure[unsure.size - 1]}"
    }

    expect outcome.stdout.ends_with(
      "\n\nBetter hosts may exist for {counts} stops, since there are over 20,000 ways to choose them.\n"
    )
  })
}
