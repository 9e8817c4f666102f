// These tests run the real main on a simulated machine.
import server/scenarios { CommandResult, run_command, start_command, write_file }
import ./command { expect_run, refusal, street_hosts, valid_homes, with_tool }

test "the whole report for one stop" with scenarios {
  with_tool(() => {
    stdout = """
      Plan for 1 stop (trips are in miles, one way)
        Families served      45
        Families unserved    15
        Average trip       2.23
        Longest trip       3.46
        Trip limit         4.00

      Stops
        Host     Families  Capacity  Average  Longest  Pinned
        Library        45        45     2.23     3.46  no

      Assignments
        Neighborhood  Families  Trip  Stop
        South               30  2.77  Library
        Middle              10  0.00  Library
        North                5  3.46  Library

      Unserved
        Neighborhood  Families  Why
        North               15  the stops within the limit are full

      Gain from each extra stop
        Stops  Served  Unserved  Average  Longest  Total miles
            1      45        15     2.23     3.46       100.40
            2      60         0     0.46     2.77        27.70
            3      60         0     0.00     0.00         0.00

        Stop 2 serves 15 more families, and saves 72.70 miles of travel.
          Open Church
          Open School
          Close Library
        Stop 3 saves 27.70 miles of travel.
          Open Library
        No host is left for another stop.

      """
    expect run_command("homes hosts --stops 1 --max-trip 4 --van-load 45")
      == CommandResult { stdout }
  })
}

test "every stop is placed, even one that nobody would use" with scenarios {
  host_sheet = """
    name,latitude,longitude,capacity,pinned
    Ash Church,42.401,-83.244,,
    Birch Pantry,42.358,-83.223,,
    Cedar School,42.433,-83.005,,yes
    Dale Clinic,42.353,-83.009,50,
    """

  stdout = """
    Plan for 3 stops (trips are in miles, one way)
      Families served     360
      Families unserved     0
      Average trip       1.17
      Longest trip       2.45
      Trip limit         4.00

    Stops
      Host          Families  Capacity  Average  Longest  Pinned
      Ash Church         200       300     1.30     2.45  no
      Birch Pantry       160       300     1.00     1.00  no
      Cedar School         0       300        -        -  yes

    Assignments
      Neighborhood  Families  Trip  Stop
      Brightmoor         140  0.81  Ash Church
      Warrendale         160  1.00  Birch Pantry
      Grandmont           60  2.45  Ash Church

    Gain from each extra stop
      Stops  Served  Unserved  Average  Longest  Total miles
          3     360         0     1.17     2.45       420.40
          4     360         0     1.17     2.45       420.40

      Stop 4 gains nothing.
      No host is left for another stop.

    """
  expect_run(
    valid_homes,
    host_sheet,
    "--stops 3 --max-trip 4.00 --van-load 300 --extra 1",
    CommandResult { stdout },
  )
}

test "a plan that serves nobody has no assignments, average or longest trip" with scenarios {
  host_sheet = """
    name,latitude,longitude,capacity,pinned
    Ash Church,42.401,-83.244,0,yes
    Cedar School,42.433,-83.005,,
    """

  stdout = """
    Plan for 1 stop (trips are in miles, one way)
      Families served       0
      Families unserved   360
      Average trip          -
      Longest trip          -
      Trip limit         2.00

    Stops
      Host        Families  Capacity  Average  Longest  Pinned
      Ash Church         0         0        -        -  yes

    Unserved
      Neighborhood  Families  Why
      Brightmoor         140  the stops within the limit are full
      Warrendale         160  no listed host is within the limit
      Grandmont           60  no listed host is within the limit

    """
  expect_run(
    valid_homes,
    host_sheet,
    "--stops 1 --max-trip 2.00 --van-load 300 --extra 0",
    CommandResult { stdout },
  )
}

test "a trip may equal the limit, and a neighborhood with no families isn't listed" with scenarios {
  home_sheet = """
    name,latitude,longitude,families
    Brightmoor,42.393,-83.249,1400
    Warrendale,42.348,-83.229,1600
    Grandmont,42.39,-83.211,0
    Parkland,42.3478,-83.229,25
    """

  host_sheet = """
    name,latitude,longitude,capacity,pinned
    Ash Church,42.401,-83.244,5000,
    """

  stdout = """
    Plan for 1 stop (trips are in miles, one way)
      Families served    3,000
      Families unserved     25
      Average trip        2.74
      Longest trip        4.43
      Trip limit          4.43

    Stops
      Host        Families  Capacity  Average  Longest  Pinned
      Ash Church     3,000     5,000     2.74     4.43  no

    Assignments
      Neighborhood  Families  Trip  Stop
      Brightmoor       1,400  0.81  Ash Church
      Warrendale       1,600  4.43  Ash Church

    Unserved
      Neighborhood  Families  Why
      Parkland            25  no listed host is within the limit

    Gain from each extra stop
      Stops  Served  Unserved  Average  Longest  Total miles
          1   3,000        25     2.74     4.43     8,222.00

      No host is left for another stop.

    """
  expect_run(home_sheet, host_sheet, "--stops 1 --max-trip 4.43 --extra 2", CommandResult {
    stdout,
  })
}

test "a pinned host gets the only stop, though another would serve more" with scenarios {
  with_tool(() => {
    write_file("hosts", street_hosts + "yes")
    outcome = run_command("homes hosts --stops 1 --max-trip 4")
    expect outcome.stdout.contains("  School        30        50     1.15     3.46  yes\n")
  })
}

test "there have to be enough hosts for the stops, and enough stops for the pins" with scenarios {
  with_tool(() => {
    expect run_command("homes hosts --stops 4 --max-trip 4")
      == refusal("--stops is 4, but the list has only 3 hosts")
    write_file("hosts", street_hosts.replace("50,", "50,yes"))
    expect run_command("homes hosts --stops 2 --max-trip 4")
      == refusal("--stops is 2, but 3 hosts are pinned")
  })
}

test "too many pins are refused, though another host is free" with scenarios {
  host_sheet = """
    name,latitude,longitude,capacity,pinned
    Ash Church,42.401,-83.244,,yes
    Birch Pantry,42.358,-83.223,,yes
    Cedar School,42.433,-83.005,,
    """

  expect_run(
    valid_homes,
    host_sheet,
    "--stops 1 --max-trip 4.00 --van-load 300 --extra 2",
    refusal("--stops is 1, but 2 hosts are pinned"),
  )
}

test "a bad or missing option is named" with scenarios {
  (name, arguments) = each(
    ("--stops", "--max-trip 4"),
    ("--stops", "--stops 0 --max-trip 4"),
    ("--max-trip", "--stops 1"),
    ("--max-trip", "--stops 1 --max-trip -1"),
    ("--max-trip", "--stops 1 --max-trip 3.459"),
    ("--extra", "--stops 1 --max-trip 4 --extra -1"),
    ("--van-load", "--stops 1 --max-trip 4 --van-load -1"),
    ("--min-share", "--stops 1 --max-trip 4 --min-share 101"),
    ("--min-share", "--stops 1 --max-trip 4 --min-share -1"),
    ("--min-share", "--stops 1 --max-trip 4 --min-share 12.5"),
    ("--min-share", "--stops 1 --max-trip 4 --min-share 25%"),
  )
  with_tool(() => {
    outcome = run_command("homes hosts {arguments}")
    expect outcome.exit_code == 2 and outcome.stdout == ""
    expect outcome.stderr.lines()[0].contains(name)
  })
}

test "a reader that goes away ends the tool with 141" with scenarios {
  with_tool(() => {
    process = start_command("homes hosts --stops 1 --max-trip 4")
    process.close_output()
    expect process.wait_for_exit(1m) == 141
  })
}
