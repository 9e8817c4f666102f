// TOP What minimums do to the plans and the report. input.tests covers reading them from the sheet.
// END
import server/scenarios { CommandResult, run_command }
import ./command { expect_run, printed_rows, with_tool, write_sheets }
import ./towns

// The plan

test "the report says nothing of minimums that are all 0" with scenarios {
  home_sheet = """
    name,latitude,longitude,families,minimum
    Brightmoor,42.398,-83.111,128,0
    Warrendale,42.417,-83.102,96,
    Grandmont,42.417,-83.12,107,0
    Bagley,42.375,-83.131,85,
    """

  host_sheet = """
    name,latitude,longitude,capacity,pinned
    Ash Church,42.398,-83.083,60,
    Birch Pantry,42.419,-83.095,140,
    """

  stdout = """
    Plan for 1 stop (trips are in miles, one way)
      Families served     140
      Families unserved   276
      Average trip       0.79
      Longest trip       1.42
      Trip limit         6.00

    Stops
      Host          Families  Capacity  Average  Longest  Pinned
      Birch Pantry       140       140     0.79     1.42  no

    Assignments
      Neighborhood  Families  Trip  Stop
      Warrendale          96  0.50  Birch Pantry
      Grandmont           44  1.42  Birch Pantry

    Unserved
      Neighborhood  Families  Why
      Brightmoor         128  the stops within the limit are full
      Grandmont           63  the stops within the limit are full
      Bagley              85  the stops within the limit are full

    Gain from each extra stop
      Stops  Served  Unserved  Average  Longest  Total miles
          1     140       276     0.79     1.42       110.48
          2     200       216     0.98     1.43       196.28

      Stop 2 serves 60 more families, and adds 85.80 miles of travel.
        Open Ash Church
      No host is left for another stop.

    """
  expect_run(
    home_sheet,
    host_sheet,
    "--stops 1 --max-trip 6.00 --van-load 200 --min-share 0 --extra 1",
    CommandResult { stdout },
  )
}

test "a share reaches the far neighborhoods, and the report shows the miles that it costs"
    with scenarios {
  home_sheet = """
    name,latitude,longitude,families
    Brightmoor,42.398,-83.111,128
    Warrendale,42.417,-83.102,96
    Grandmont,42.417,-83.12,107
    Bagley,42.375,-83.131,85
    """

  host_sheet = """
    name,latitude,longitude,capacity,pinned
    Ash Church,42.398,-83.083,60,
    Birch Pantry,42.419,-83.095,140,
    """

  stdout = """
    Plan for 1 stop (trips are in miles, one way)
      Families served     140
      Families unserved   276
      Shortfall             0
      Average trip       1.77
      Longest trip       4.88
      Trip limit         6.00

    Stops
      Host          Families  Capacity  Average  Longest  Pinned
      Birch Pantry       140       140     1.77     4.88  no

    Assignments
      Neighborhood  Families  Trip  Stop
      Brightmoor          32  2.27  Birch Pantry
      Warrendale          59  0.50  Birch Pantry
      Grandmont           27  1.42  Birch Pantry
      Bagley              22  4.88  Birch Pantry

    Unserved
      Neighborhood  Families  Why
      Brightmoor          96  the stops within the limit are full
      Warrendale          37  the stops within the limit are full
      Grandmont           80  the stops within the limit are full
      Bagley              63  the stops within the limit are full

    Cost of the minimums
      Minimums  Served  Unserved  Shortfall  Average  Longest  Total miles
      With         140       276          0     1.77     4.88       247.84
      Without      140       276         54     0.79     1.42       110.48

    """
  expect_run(
    home_sheet,
    host_sheet,
    "--stops 1 --max-trip 6.00 --van-load 200 --min-share 25 --extra 0",
    CommandResult { stdout },
  )
}

test "keeping the minimums takes hosts that serve fewer families" with scenarios {
  home_sheet = """
    name,latitude,longitude,families,minimum
    Brightmoor,42.398,-83.111,128,50
    Warrendale,42.413,-83.054,133,80
    Grandmont,42.375,-83.131,85,20
    Bagley,42.358,-83.068,67,60
    Osborn,42.38,-83.12,150,
    """

  host_sheet = """
    name,latitude,longitude,capacity,pinned
    Ash Church,42.417,-83.103,140,
    Birch Pantry,42.353,-83.057,140,
    Cedar School,42.412,-83.157,100,
    Dale Clinic,42.394,-83.06,,
    """

  stdout = """
    Plan for 2 stops (trips are in miles, one way)
      Families served     280
      Families unserved   283
      Shortfall             0
      Average trip       2.54
      Longest trip       3.89
      Trip limit         4.00

    Stops
      Host          Families  Capacity  Average  Longest  Pinned
      Cedar School       100       100     3.43     3.89  no
      Dale Clinic        180       180     2.05     2.90  no

    Assignments
      Neighborhood  Families  Trip  Stop
      Brightmoor          80  3.32  Cedar School
      Warrendale         120  1.62  Dale Clinic
      Grandmont           20  3.89  Cedar School
      Bagley              60  2.90  Dale Clinic

    Unserved
      Neighborhood  Families  Why
      Brightmoor          48  the stops within the limit are full
      Warrendale          13  the stops within the limit are full
      Grandmont           65  the stops within the limit are full
      Bagley               7  the stops within the limit are full
      Osborn             150  no stop is within the limit

    Cost of the minimums
      Minimums  Served  Unserved  Shortfall  Average  Longest  Total miles
      With         280       283          0     2.54     3.89       711.80
      Without      320       243         33     1.92     3.43       614.36

    Gain from each extra stop
      Stops  Served  Unserved  Shortfall  Average  Longest  Total miles
          2     280       283          0     2.54     3.89       711.80
          3     420       143          0     2.45     3.89     1,028.50

      Stop 3 serves 140 more families, and adds 316.70 miles of travel.
        Open Ash Church

    """
  expect_run(
    home_sheet,
    host_sheet,
    "--stops 2 --max-trip 4.00 --van-load 180 --extra 1",
    CommandResult { stdout },
  )
}

test "the row without minimums is the plan that's printed when there are none" with scenarios {
  city = towns.random_city(u64(each(0..30)), max_homes: 8, max_hosts: 6, max_families: 9)
  with_tool(() => {
    command = "homes hosts --max-trip {city.max_trip} --stops {max(city.pinned_count(), 1)}"
    write_sheets(city.without_minimums())
    plain = run_command(command).stdout
    write_sheets(city)
    promised = run_command("{command} --min-share 30").stdout
    if city.neighborhoods.all(home => home.families == 0) {
      expect promised == plain
      return
    }

    without = printed_rows(promised, "Cost")[2]
    expect without[1..3] + without[4..] == printed_rows(plain, "Gain")[1][1..]
  })
}

// Extra stops

test "those who are short are listed, and extra stops around a pin cut the shortfall"
    with scenarios {
  home_sheet = """
    name,latitude,longitude,families
    Brightmoor,42.354,-83.096,151
    Warrendale,42.343,-83.168,119
    Grandmont,42.373,-83.08,125
    Bagley,42.392,-83.086,147
    Osborn,42.39,-83.15,30
    Islandview,42.363,-83.122,142
    """

  host_sheet = """
    name,latitude,longitude,capacity,pinned
    Ash Church,42.349,-83.089,,
    Birch Pantry,42.337,-83.074,60,yes
    Cedar School,42.391,-83.058,,
    Dale Clinic,42.332,-83.161,140,
    Elm Library,42.35,-83.031,100,
    """

  stdout = """
    Plan for 2 stops (trips are in miles, one way)
      Families served     210
      Families unserved   504
      Shortfall           149
      Average trip       1.99
      Longest trip       2.80
      Trip limit         3.50

    Stops
      Host          Families  Capacity  Average  Longest  Pinned
      Ash Church         150       150     1.66     2.66  no
      Birch Pantry        60        60     2.80     2.80  yes

    Assignments
      Neighborhood  Families  Trip  Stop
      Brightmoor          76  0.71  Ash Church
      Grandmont            3  2.12  Ash Church
      Grandmont           60  2.80  Birch Pantry
      Islandview          71  2.66  Ash Church

    Unserved
      Neighborhood  Families  Why
      Brightmoor          75  the stops within the limit are full
      Warrendale         119  no stop is within the limit
      Grandmont           62  the stops within the limit are full
      Bagley             147  the stops within the limit are full
      Osborn              30  no listed host is within the limit
      Islandview          71  the stops within the limit are full

    Short of their minimums
      Neighborhood  Minimum  Served  Shortfall
      Warrendale         60       0         60
      Bagley             74       0         74
      Osborn             15       0         15

    Cost of the minimums
      Minimums  Served  Unserved  Shortfall  Average  Longest  Total miles
      With         210       504        149     1.99     2.80       417.18
      Without      210       504        224     1.30     2.80       274.00

    Gain from each extra stop
      Stops  Served  Unserved  Shortfall  Average  Longest  Total miles
          2     210       504        149     1.99     2.80       417.18
          3     360       354         75     1.78     2.80       640.56
          4     479       235         15     1.62     2.80       773.84

      Stop 3 cuts the shortfall by 74, serves 150 more families, and adds 223.38 miles of travel.
        Open Cedar School
      Stop 4 cuts the shortfall by 60, serves 119 more families, and adds 133.28 miles of travel.
        Open Dale Clinic

    """
  expect_run(
    home_sheet,
    host_sheet,
    "--stops 2 --max-trip 3.50 --van-load 150 --min-share 50 --extra 2",
    CommandResult { stdout },
  )
}

test "an extra stop may serve fewer families to cut the shortfall" with scenarios {
  home_sheet = """
    name,latitude,longitude,families,minimum
    Brightmoor,42.345,-83.092,130,50
    Warrendale,42.362,-83.135,115,100
    Grandmont,42.42,-83.154,58,10
    Bagley,42.352,-83.064,118,10
    Osborn,42.365,-83.148,125,
    """

  host_sheet = """
    name,latitude,longitude,capacity,pinned
    Ash Church,42.366,-83.134,,
    Birch Pantry,42.386,-83.161,100,
    Cedar School,42.399,-83.107,60,
    Dale Clinic,42.365,-83.122,60,
    """

  stdout = """
    Plan for 1 stop (trips are in miles, one way)
      Families served     200
      Families unserved   346
      Shortfall            70
      Average trip       0.53
      Longest trip       0.79
      Trip limit         3.50

    Stops
      Host        Families  Capacity  Average  Longest  Pinned
      Ash Church       200       200     0.53     0.79  no

    Assignments
      Neighborhood  Families  Trip  Stop
      Warrendale         115  0.33  Ash Church
      Osborn              85  0.79  Ash Church

    Unserved
      Neighborhood  Families  Why
      Brightmoor         130  no stop is within the limit
      Grandmont           58  no stop is within the limit
      Bagley             118  no listed host is within the limit
      Osborn              40  the stops within the limit are full

    Short of their minimums
      Neighborhood  Minimum  Served  Shortfall
      Brightmoor         50       0         50
      Grandmont          10       0         10
      Bagley             10       0         10

    Cost of the minimums
      Minimums  Served  Unserved  Shortfall  Average  Longest  Total miles
      With         200       346         70     0.53     0.79       105.10
      Without      200       346         70     0.53     0.79       105.10

    Gain from each extra stop
      Stops  Served  Unserved  Shortfall  Average  Longest  Total miles
          1     200       346         70     0.53     0.79       105.10
          2     160       386         10     2.82     2.99       451.00

      Stop 2 cuts the shortfall by 60, serves 40 fewer families, and adds 345.90 miles of travel.
        Open Birch Pantry
        Open Dale Clinic
        Close Ash Church

    """
  expect_run(
    home_sheet,
    host_sheet,
    "--stops 1 --max-trip 3.50 --van-load 200 --extra 1",
    CommandResult { stdout },
  )
}

test "a share and a column are kept together, and an extra stop serves as many" with scenarios {
  home_sheet = """
    name,latitude,longitude,families,minimum
    Brightmoor,42.378,-83.154,72,
    Warrendale,42.336,-83.056,40,10
    Grandmont,42.399,-83.128,111,
    Bagley,42.4,-83.052,52,50
    Osborn,42.36,-83.072,124,60
    """

  host_sheet = """
    name,latitude,longitude,capacity,pinned
    Ash Church,42.405,-83.075,,
    Birch Pantry,42.366,-83.071,60,
    Cedar School,42.354,-83.138,140,
    Dale Clinic,42.404,-83.093,,
    """

  stdout = """
    Plan for 1 stop (trips are in miles, one way)
      Families served     200
      Families unserved   199
      Shortfall            34
      Average trip       2.75
      Longest trip       3.27
      Trip limit         4.00

    Stops
      Host        Families  Capacity  Average  Longest  Pinned
      Ash Church       200       200     2.75     3.27  no

    Assignments
      Neighborhood  Families  Trip  Stop
      Grandmont           88  3.12  Ash Church
      Bagley              52  1.52  Ash Church
      Osborn              60  3.27  Ash Church

    Unserved
      Neighborhood  Families  Why
      Brightmoor          72  no stop is within the limit
      Warrendale          40  no stop is within the limit
      Grandmont           23  the stops within the limit are full
      Osborn              64  the stops within the limit are full

    Short of their minimums
      Neighborhood  Minimum  Served  Shortfall
      Brightmoor         22       0         22
      Warrendale         12       0         12

    Cost of the minimums
      Minimums  Served  Unserved  Shortfall  Average  Longest  Total miles
      With         200       199         34     2.75     3.27       549.80
      Without      200       199         57     2.73     3.27       546.35

    Gain from each extra stop
      Stops  Served  Unserved  Shortfall  Average  Longest  Total miles
          1     200       199         34     2.75     3.27       549.80
          2     200       199          2     3.29     3.79       658.00

      Stop 2 cuts the shortfall by 32, serves as many families, and adds 108.20 miles of travel.
        Open Birch Pantry
        Open Cedar School
        Close Ash Church

    """
  expect_run(
    home_sheet,
    host_sheet,
    "--stops 1 --max-trip 4.00 --van-load 200 --min-share 30 --extra 1",
    CommandResult { stdout },
  )
}
