import server/scenarios { CommandResult }
import ./command { expect_run }
import ./towns { home, host }

// Hosts 0 and 1 serve everyone between them, and so do 2 and 3, but no other pair does.
fn two_good_pairs() -> Frozen<City> {
  Frozen.of(City {
    neighborhoods: [home(0, 1), home(2, 1), home(0, 1, north: 2), home(2, 1, north: 2)],
    hosts: [host(1, 2), host(1, 2, north: 2), host(0, 2, north: 1), host(2, 2, north: 1)],
    max_trip: 1,
  })
}

test "of equally good choices, the one that keeps a host open wins, though it takes two moves" {
  expect improve(Plan.new(two_good_pairs(), [0, 1]), before: [3]).stops == [2, 3]
  expect improve(Plan.new(two_good_pairs(), [2, 3]), before: [1]).stops == [0, 1]
}

test "a tie that's left goes to the plan that was found, or else to the earlier rows" {
  expect improve(Plan.new(two_good_pairs(), [3, 2]), before: []).stops == [3, 2]
  expect improve(Plan.new(two_good_pairs(), [1, 3]), before: []).stops == [0, 1]
}

test "the best host is chosen from 20,000 unpinned ones, and with one more the plan is left" {
  (unpinned, expected) = each((20_000, 2), (20_001, 1))
  var hosts = List.filled(1 + unpinned, host(5, 9))
  hosts[0].is_pinned = true
  hosts[2] = host(0, 9)
  city = Frozen.of(City { neighborhoods: [home(0, 1)], hosts, max_trip: 1 })
  expect improve(Plan.new(city, [0, 1]), before: [0]).stops == [0, expected]
}

// The whole command

test "two stops serve everyone where some pair of hosts can" with scenarios {
  home_sheet = """
    name,latitude,longitude,families
    Brightmoor,42.379,-83.158,70
    Warrendale,42.348,-83.05,110
    Grandmont,42.417,-83.056,70
    Bagley,42.366,-83.113,140
    """

  host_sheet = """
    name,latitude,longitude,capacity,pinned
    Ash Church,42.408,-83.031,,
    Birch Pantry,42.412,-83.067,100,
    Cedar School,42.366,-83.055,,
    Dale Clinic,42.365,-83.15,150,
    Elm Library,42.338,-83.077,200,
    Fern Hall,42.359,-83.08,,
    """

  stdout = """
    Plan for 2 stops (trips are in miles, one way)
      Families served     390
      Families unserved     0
      Average trip       2.17
      Longest trip       3.58
      Trip limit         4.00

    Stops
      Host          Families  Capacity  Average  Longest  Pinned
      Cedar School       240       250     2.47     3.58  no
      Dale Clinic        150       150     1.69     1.96  no

    Assignments
      Neighborhood  Families  Trip  Stop
      Brightmoor          70  1.38  Dale Clinic
      Warrendale         110  1.50  Cedar School
      Grandmont           70  3.58  Cedar School
      Bagley              60  2.97  Cedar School
      Bagley              80  1.96  Dale Clinic

    Gain from each extra stop
      Stops  Served  Unserved  Average  Longest  Total miles
          2     390         0     2.17     3.58       847.20
          3     390         0     1.69     2.97       660.30

      Stop 3 saves 186.90 miles of travel.
        Open Birch Pantry

    """
  expect_run(
    home_sheet,
    host_sheet,
    "--stops 2 --max-trip 4.00 --van-load 250 --extra 1",
    CommandResult { stdout },
  )
}

test "two stops take the least travel of any pair that serves as many" with scenarios {
  home_sheet = """
    name,latitude,longitude,families
    Brightmoor,42.397,-83.04,40
    Warrendale,42.427,-83.177,100
    Grandmont,42.428,-83.177,30
    Bagley,42.381,-83.142,30
    Springwells,42.355,-83.164,100
    """

  host_sheet = """
    name,latitude,longitude,capacity,pinned
    Ash Church,42.383,-83.132,,
    Birch Pantry,42.425,-83.046,100,
    Cedar School,42.35,-83.199,200,
    Dale Clinic,42.381,-83.095,150,
    Elm Library,42.35,-83.154,100,
    """

  stdout = """
    Plan for 2 stops (trips are in miles, one way)
      Families served     170
      Families unserved   130
      Average trip       1.85
      Longest trip       3.92
      Trip limit         5.00

    Stops
      Host         Families  Capacity  Average  Longest  Pinned
      Dale Clinic        70       150     3.27     3.92  no
      Elm Library       100       100     0.86     0.86  no

    Assignments
      Neighborhood  Families  Trip  Stop
      Brightmoor          40  3.92  Dale Clinic
      Bagley              30  2.40  Dale Clinic
      Springwells        100  0.86  Elm Library

    Unserved
      Neighborhood  Families  Why
      Warrendale         100  no listed host is within the limit
      Grandmont           30  no listed host is within the limit

    Gain from each extra stop
      Stops  Served  Unserved  Average  Longest  Total miles
          2     170       130     1.85     3.92       314.80
          3     170       130     1.15     2.25       195.50

      Stop 3 saves 119.30 miles of travel.
        Open Ash Church
        Open Birch Pantry
        Close Dale Clinic

    """
  expect_run(
    home_sheet,
    host_sheet,
    "--stops 2 --max-trip 5.00 --van-load 300 --extra 1",
    CommandResult { stdout },
  )
}

test "an extra stop is priced at its best hosts" with scenarios {
  home_sheet = """
    name,latitude,longitude,families
    Brightmoor,42.343,-83.108,40
    Warrendale,42.423,-83.2,150
    Grandmont,42.377,-83.033,130
    Bagley,42.349,-83.188,100
    Springwells,42.418,-83.098,70
    """

  host_sheet = """
    name,latitude,longitude,capacity,pinned
    Ash Church,42.419,-83.136,100,
    Birch Pantry,42.409,-83.027,150,
    Cedar School,42.336,-83.193,,
    Dale Clinic,42.388,-83.197,,
    Elm Library,42.377,-83.159,150,
    Fern Hall,42.401,-83.17,200,
    Grove Center,42.381,-83.044,,
    """

  stdout = """
    Plan for 2 stops (trips are in miles, one way)
      Families served     400
      Families unserved    90
      Average trip       2.79
      Longest trip       4.25
      Trip limit         5.00

    Stops
      Host          Families  Capacity  Average  Longest  Pinned
      Birch Pantry       150       150     2.75     4.25  no
      Dale Clinic        250       250     2.81     3.16  no

    Assignments
      Neighborhood  Families  Trip  Stop
      Warrendale         150  2.58  Dale Clinic
      Grandmont          130  2.52  Birch Pantry
      Bagley             100  3.16  Dale Clinic
      Springwells         20  4.25  Birch Pantry

    Unserved
      Neighborhood  Families  Why
      Brightmoor          40  no stop is within the limit
      Springwells         50  the stops within the limit are full

    Gain from each extra stop
      Stops  Served  Unserved  Average  Longest  Total miles
          2     400        90     2.79     4.25     1,115.60
          3     490         0     2.90     4.85     1,423.30

      Stop 3 serves 90 more families, and adds 307.70 miles of travel.
        Open Cedar School
        Open Fern Hall
        Close Dale Clinic

    """
  expect_run(
    home_sheet,
    host_sheet,
    "--stops 2 --max-trip 5.00 --van-load 250 --extra 1",
    CommandResult { stdout },
  )
}

test "the best hosts are chosen around a pin" with scenarios {
  home_sheet = """
    name,latitude,longitude,families
    Brightmoor,42.4,-83.08,130
    Warrendale,42.334,-83.034,60
    Grandmont,42.362,-83.025,100
    Bagley,42.391,-83.168,160
    Springwells,42.366,-83.194,100
    Osborn,42.372,-83.115,70
    """

  host_sheet = """
    name,latitude,longitude,capacity,pinned
    Ash Church,42.353,-83.142,150,
    Birch Pantry,42.337,-83.032,200,
    Cedar School,42.373,-83.154,,yes
    Dale Clinic,42.392,-83.171,,
    Elm Library,42.378,-83.062,,
    Fern Hall,42.332,-83.03,100,
    Grove Center,42.387,-83.101,,
    """

  stdout = """
    Plan for 3 stops (trips are in miles, one way)
      Families served     610
      Families unserved    10
      Average trip       1.88
      Longest trip       2.53
      Trip limit         3.00

    Stops
      Host          Families  Capacity  Average  Longest  Pinned
      Birch Pantry       160       200     1.42     2.09  no
      Cedar School       250       250     2.17     2.53  yes
      Grove Center       200       250     1.90     1.97  no

    Assignments
      Neighborhood  Families  Trip  Stop
      Brightmoor         130  1.97  Grove Center
      Warrendale          60  0.31  Birch Pantry
      Grandmont          100  2.09  Birch Pantry
      Bagley             160  1.96  Cedar School
      Springwells         90  2.53  Cedar School
      Osborn              70  1.76  Grove Center

    Unserved
      Neighborhood  Families  Why
      Springwells         10  the stops within the limit are full

    Gain from each extra stop
      Stops  Served  Unserved  Average  Longest  Total miles
          3     610        10     1.88     2.53     1,148.20
          4     620         0     1.45     2.53       896.70

      Stop 4 serves 10 more families, and saves 251.50 miles of travel.
        Open Dale Clinic

    """
  expect_run(
    home_sheet,
    host_sheet,
    "--stops 3 --max-trip 3.00 --van-load 250 --extra 1",
    CommandResult { stdout },
  )
}

test "the best two of 200 unpinned hosts are chosen" with scenarios {
  home_sheet = """
    name,latitude,longitude,families
    Brightmoor,42.427,-83.11,100
    Warrendale,42.412,-83.188,140
    Grandmont,42.344,-83.172,120
    Bagley,42.4,-83.147,80
    Springwells,42.344,-83.171,120
    Osborn,42.398,-83.103,150
    Islandview,42.389,-83.05,50
    """

  var host_sheet = "name,latitude,longitude,capacity,pinned\n"
  for hall in 0..195 {
    host_sheet.add(
      "Outer Hall {hall + 1},42.{55 + hall / 14},-83.{(20 - hall % 14).zero_pad(2)},,\n"
    )
  }

  host_sheet += """
    Ash Church,42.409,-83.155,100,
    Birch Pantry,42.414,-83.181,,
    Cedar School,42.342,-83.119,,yes
    Dale Clinic,42.362,-83.127,,
    Elm Library,42.38,-83.063,,
    Fern Hall,42.42,-83.048,200,
    """

  stdout = """
    Plan for 3 stops (trips are in miles, one way)
      Families served     660
      Families unserved   100
      Average trip       2.31
      Longest trip       3.29
      Trip limit         4.00

    Stops
      Host          Families  Capacity  Average  Longest  Pinned
      Birch Pantry       220       250     1.30     2.71  no
      Cedar School       240       250     2.83     2.85  yes
      Elm Library        200       250     2.79     3.29  no

    Assignments
      Neighborhood  Families  Trip  Stop
      Warrendale         140  0.50  Birch Pantry
      Grandmont          120  2.85  Cedar School
      Bagley              80  2.71  Birch Pantry
      Springwells        120  2.80  Cedar School
      Osborn             150  3.29  Elm Library
      Islandview          50  1.29  Elm Library

    Unserved
      Neighborhood  Families  Why
      Brightmoor         100  no stop is within the limit

    """
  expect_run(
    home_sheet,
    host_sheet,
    "--stops 3 --max-trip 4.00 --van-load 250 --extra 0",
    CommandResult { stdout },
  )
}
