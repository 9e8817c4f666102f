import server/scenarios { CommandResult, run_command }
import ./city { City }
import ./command {
  add_skipped_hosts, expect_run, printed_hosts, refusal, skip_options, valid_homes, with_tool,
  write_sheets,
}
import ./towns

const homes_for_skips = """
  name,latitude,longitude,families
  Bagley,42.364,-83.165,40
  Corktown,42.411,-83.142,60
  Delray,42.38,-83.142,20
  Eliza Howell,42.4,-83.101,20
  """

const hosts_to_skip = """
  name,latitude,longitude,capacity,pinned
  Ash Church,42.37,-83.177,,
  Birch Pantry,42.418,-83.152,80,
  Cedar School,42.389,-83.107,,
  Dale Clinic,42.341,-83.112,80,
  """

const limits = "--max-trip 5.00 --van-load 100 --extra 2"

fn named(name: Str, is_pinned: Bool = false) -> Host {
  Host { ..towns.host(0, 9, is_pinned: is_pinned), name }
}

// Which hosts are skipped

test "a name is compared as the sheet's names are" {
  name = each(
    "St Ren\u{e9}",
    "ST REN\u{c9}",
    " st \t\u{a0}ren\u{e9} ",
    "\u{feff}St Re\u{ad}n\u{e9}\u{200f}",
    "St Rene\u{301}",
  )
  (church, hall) = (named("St  Re\u{200b}n\u{e9}"), named("St Ren\u{e9} Hall"))
  expect split([church, hall], [name]) == Split { remaining: [hall], skipped: [church] }
}

test "only a whole name will do" {
  name = each("Ash", "Church", "AshChurch", "Ash Church 2", "Ash Church,Hall", "", "\u{200b}")
  expect split([named("Ash Church"), named("Hall")], ["Hall", name]) fails Problem.not_listed(name)
}

test "each host is skipped once and in row order, however it's named" {
  (a, b, c, d) = (named("A"), named("B"), named("C", is_pinned: true), named("D"))
  expect split([a, b, c, d], ["d", "A", "D"]) == Split { remaining: [b, c], skipped: [a, d] }
  expect split([a, b, c, d], []) == Split { remaining: [a, b, c, d], skipped: [] }
}

// What is refused

test "a pinned host can't be skipped" {
  expect split([named("A"), named("B", is_pinned: true)], ["a", "b"]) fails Problem.pinned("B")
}

test "a skip of a name that isn't in the sheet is refused" with scenarios {
  expect_run(
    homes_for_skips,
    hosts_to_skip,
    "{limits} --stops 1 --skip 'Birch Pantry' --skip Cedar",
    refusal(`can't skip "Cedar", since no host has that name`),
  )
}

test "a skip of a pinned host is refused" with scenarios {
  expect_run(
    homes_for_skips,
    hosts_to_skip + "yes",
    "{limits} --stops 1 --skip 'dale clinic'",
    refusal(`can't skip "Dale Clinic", since it's pinned. To skip it, unpin it in the sheet`),
  )
}

test "a skip of a pinned host is refused, though another host could take its stop" with scenarios {
  host_sheet = """
    name,latitude,longitude,capacity,pinned
    Ash Church,42.401,-83.244,,
    Birch Pantry,42.358,-83.223,,yes
    Cedar School,42.433,-83.005,,
    """

  expect_run(
    valid_homes,
    host_sheet,
    "--stops 1 --max-trip 4.00 --van-load 300 --skip 'birch pantry' --extra 2",
    refusal(`can't skip "Birch Pantry", since it's pinned. To skip it, unpin it in the sheet`),
  )
}

test "skips have to leave enough hosts for the stops" with scenarios {
  (more, remain) = each(
    ("", "2 hosts remain"),
    ("--skip 'ash church'", "2 hosts remain"),
    ("--skip 'Birch Pantry'", "1 host remains"),
    ("--skip 'Birch Pantry' --skip 'Cedar School'", "0 hosts remain"),
  )
  expect_run(
    homes_for_skips,
    hosts_to_skip,
    "{limits} --stops 3 --skip 'Ash Church' --skip 'Dale Clinic' {more}",
    refusal("--stops is 3, but only {remain} after --skip"),
  )
}

test "a mistake in a skipped row is refused" with scenarios {
  expect_run(
    homes_for_skips,
    hosts_to_skip.replace("-83.152,80", "-83.152,closed"),
    "{limits} --stops 1 --skip 'Birch Pantry'",
    refusal(
      `hosts: line 3: capacity should be a whole number from 0 to 4294967295, but is "closed"`
    ),
  )
}

// The plans

test "a skipped host gets no stop, though it would serve the most" with scenarios {
  with_tool(() => {
    command = "homes hosts --stops 1 --max-trip 4"
    expect printed_hosts(run_command(command).stdout) == ["Library"]
    output = run_command("{command} --skip library").stdout
    expect printed_hosts(output) == ["Church"]
    expect output.ends_with("    Open School\n  No host is left for another stop.\n")
  })
}

fn expect_same_as_deleting(city: City, options: Str) {
  with_tool(() => {
    command = "homes hosts --max-trip {city.max_trip} {options}"
    write_sheets(City { ..city, skipped: [] })
    deleted = run_command(command)
    write_sheets(city)
    skipped = run_command("{command} {skip_options(city)}")
    expect deleted.exit_code == 0 and skipped.exit_code == 0

    // Only the list of skipped hosts and the reason for going unserved differ.
    names = List.filled_by(city.skipped.size, position => "  S{position}\n").join("")
    rest = skipped.stdout.replace("\nSkipped hosts\n{names}", "")
    expect rest.replace("only skipped hosts are", "no listed host is") == deleted.stdout
  })
}

test "skipping hosts gives the plans that deleting their rows does" with scenarios {
  var city = towns.random_city(u64(each(0..60)), max_homes: 8, max_hosts: 6, max_families: 9)
  add_skipped_hosts(edit city)
  expect_same_as_deleting(city, "--stops {max(city.pinned_count(), 1)} --extra 9")
}

// There are few enough ways to choose 3 of 50 hosts, but not of 53.
test "skipped hosts don't count toward the ways to choose" with scenarios {
  var city = towns.tight_city(u64(each(0..10)), home_count: 12, host_count: 50)
  add_skipped_hosts(edit city)
  expect_same_as_deleting(city, "--stops 3 --extra 1")
}

test "the plans with and without minimums both leave out a skipped host" with scenarios {
  home_sheet = """
    name,latitude,longitude,families
    Bagley,42.348,-83.069,30
    Corktown,42.408,-83.148,40
    Delray,42.361,-83.146,90
    Eliza Howell,42.338,-83.184,40
    """

  host_sheet = """
    name,latitude,longitude,capacity,pinned
    Ash Church,42.409,-83.167,80,
    Birch Pantry,42.374,-83.141,80,
    Cedar School,42.398,-83.145,120,
    Dale Clinic,42.373,-83.064,,
    """

  stdout = """
    Plan for 2 stops (trips are in miles, one way)
      Families served     110
      Families unserved    90
      Shortfall            20
      Average trip       1.88
      Longest trip       2.61
      Trip limit         5.00

    Stops
      Host          Families  Capacity  Average  Longest  Pinned
      Cedar School        80        80     1.84     2.61  no
      Dale Clinic         30        80     1.99     1.99  no

    Skipped hosts
      Birch Pantry

    Assignments
      Neighborhood  Families  Trip  Stop
      Bagley              30  1.99  Dale Clinic
      Corktown            35  0.85  Cedar School
      Delray              45  2.61  Cedar School

    Unserved
      Neighborhood  Families  Why
      Corktown             5  the stops within the limit are full
      Delray              45  the stops within the limit are full
      Eliza Howell        40  only skipped hosts are within the limit

    Short of their minimums
      Neighborhood  Minimum  Served  Shortfall
      Eliza Howell       20       0         20

    Cost of the minimums
      Minimums  Served  Unserved  Shortfall  Average  Longest  Total miles
      With         110        90         20     1.88     2.61       206.90
      Without      130        70         35     2.26     4.39       294.30

    """
  expect_run(
    home_sheet,
    host_sheet,
    "--stops 2 --max-trip 5.00 --van-load 80 --min-share 50 --skip 'Birch Pantry' --extra 0",
    CommandResult { stdout },
  )
}

// The report

test "a skipped host is listed below the stops, and a pin is kept" with scenarios {
  home_sheet = """
    name,latitude,longitude,families
    Bagley,42.377,-83.137,50
    Corktown,42.343,-83.158,40
    Delray,42.386,-83.107,80
    Eliza Howell,42.376,-83.164,20
    """

  host_sheet = """
    name,latitude,longitude,capacity,pinned
    Ash Church,42.368,-83.115,120,yes
    Birch Pantry,42.342,-83.113,80,
    Cedar School,42.372,-83.102,120,
    Dale Clinic,42.355,-83.065,120,
    """

  stdout = """
    Plan for 2 stops (trips are in miles, one way)
      Families served     190
      Families unserved     0
      Average trip       2.25
      Longest trip       3.35
      Trip limit         6.00

    Stops
      Host          Families  Capacity  Average  Longest  Pinned
      Ash Church         120       120     1.93     3.06  yes
      Birch Pantry        70        80     2.79     3.35  no

    Skipped hosts
      Cedar School

    Assignments
      Neighborhood  Families  Trip  Stop
      Bagley              50  1.75  Ash Church
      Corktown            40  2.37  Birch Pantry
      Delray              50  1.66  Ash Church
      Delray              30  3.35  Birch Pantry
      Eliza Howell        20  3.06  Ash Church

    """
  expect_run(
    home_sheet,
    host_sheet,
    "--stops 2 --max-trip 6.00 --van-load 150 --skip 'Cedar School' --extra 0",
    CommandResult { stdout },
  )
}

test "skipped hosts are listed once each, and extra stops go as far as the others" with scenarios {
  home_sheet = """
    name,latitude,longitude,families
    Bagley,42.354,-83.127,30
    Corktown,42.357,-83.197,90
    Delray,42.331,-83.157,30
    Eliza Howell,42.416,-83.072,20
    """

  host_sheet = """
    name,latitude,longitude,capacity,pinned
    Ash Church,42.411,-83.19,80,
    Birch Pantry,42.402,-83.089,,
    Cedar School,42.419,-83.086,80,
    Dale Clinic,42.337,-83.139,120,
    Elm Library,42.335,-83.195,80,
    """

  stdout = """
    Plan for 2 stops (trips are in miles, one way)
      Families served     150
      Families unserved    20
      Average trip       3.53
      Longest trip       4.79
      Trip limit         6.00

    Stops
      Host         Families  Capacity  Average  Longest  Pinned
      Ash Church         70        80     4.09     4.09  no
      Elm Library        80        80     3.04     4.79  no

    Skipped hosts
      Birch Pantry
      Dale Clinic

    Assignments
      Neighborhood  Families  Trip  Stop
      Bagley              30  4.79  Elm Library
      Corktown            70  4.09  Ash Church
      Corktown            20  1.63  Elm Library
      Delray              30  2.22  Elm Library

    Unserved
      Neighborhood  Families  Why
      Eliza Howell        20  no stop is within the limit

    Gain from each extra stop
      Stops  Served  Unserved  Average  Longest  Total miles
          2     150        20     3.53     4.79       529.20
          3     170         0     3.22     4.79       547.80

      Stop 3 serves 20 more families, and adds 18.60 miles of travel.
        Open Cedar School
      No host is left for another stop.

    """
  skips = "--skip 'dale clinic' --skip 'Birch  Pantry' --skip 'DALE CLINIC'"
  expect_run(
    home_sheet,
    host_sheet,
    "--stops 2 --max-trip 6.00 --van-load 100 {skips} --extra 2",
    CommandResult { stdout },
  )
}

test "those who can reach only skipped hosts are told apart from the other unserved"
    with scenarios {
  home_sheet = """
    name,latitude,longitude,families
    Bagley,42.381,-83.075,70
    Corktown,42.375,-83.141,60
    Delray,42.349,-83.173,70
    Eliza Howell,42.403,-83.134,30
    Fitzgerald,42.391,-83.123,50
    """

  host_sheet = """
    name,latitude,longitude,capacity,pinned
    Ash Church,42.342,-83.164,120,
    Birch Pantry,42.379,-83.159,80,
    Cedar School,42.412,-83.1,,
    """

  stdout = """
    Plan for 1 stop (trips are in miles, one way)
      Families served      80
      Families unserved   200
      Average trip       2.53
      Longest trip       2.63
      Trip limit         3.00

    Stops
      Host          Families  Capacity  Average  Longest  Pinned
      Cedar School        80       100     2.53     2.63  no

    Skipped hosts
      Birch Pantry

    Assignments
      Neighborhood  Families  Trip  Stop
      Eliza Howell        30  2.36  Cedar School
      Fitzgerald          50  2.63  Cedar School

    Unserved
      Neighborhood  Families  Why
      Bagley              70  no listed host is within the limit
      Corktown            60  only skipped hosts are within the limit
      Delray              70  no stop is within the limit

    """
  expect_run(
    home_sheet,
    host_sheet,
    "--stops 1 --max-trip 3.00 --van-load 100 --skip 'Birch Pantry' --extra 0",
    CommandResult { stdout },
  )
}

test "a full stop is still the reason where a skipped host is in reach too" with scenarios {
  stdout = """
    Plan for 1 stop (trips are in miles, one way)
      Families served     100
      Families unserved    40
      Average trip       2.68
      Longest trip       3.31
      Trip limit         5.00

    Stops
      Host          Families  Capacity  Average  Longest  Pinned
      Cedar School       100       100     2.68     3.31  no

    Skipped hosts
      Ash Church

    Assignments
      Neighborhood  Families  Trip  Stop
      Corktown            60  3.31  Cedar School
      Delray              20  2.41  Cedar School
      Eliza Howell        20  1.07  Cedar School

    Unserved
      Neighborhood  Families  Why
      Bagley              40  the stops within the limit are full

    Gain from each extra stop
      Stops  Served  Unserved  Average  Longest  Total miles
          1     100        40     2.68     3.31       268.20
          2     140         0     2.22     4.69       311.40

      Stop 2 serves 40 more families, and adds 43.20 miles of travel.
        Open Birch Pantry

    """
  expect_run(
    homes_for_skips,
    hosts_to_skip,
    "--stops 1 --max-trip 5.00 --van-load 100 --skip 'Ash Church' --extra 1",
    CommandResult { stdout },
  )
}
