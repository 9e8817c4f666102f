import ../towns { home, host, promised }
import ./comparison { cost_of_minimums }

test "a plan lists its stops, its assignments, and why each family is unserved" {
  city = City {
    neighborhoods: [home(0, 1500), home(3, 100), home(4, 0), home(20, 7), home(40, 3)],
    hosts: [host(1, 1000, is_pinned: true), host(2, 500), host(21, 50)],
    max_trip: 2,
  }

  expect describe(Plan.new(Frozen.of(city), [0, 1])) == """
    Plan for 2 stops (trips are in miles, one way)
      Families served    1,500
      Families unserved    110
      Average trip        1.27
      Longest trip        2.00
      Trip limit          2.00

    Stops
      Host      Families  Capacity  Average  Longest  Pinned
      host 1 0     1,000     1,000     1.00     1.00  yes
      host 2 0       500       500     1.80     2.00  no

    Assignments
      Neighborhood  Families  Trip  Stop
      home 0 0         1,000  1.00  host 1 0
      home 0 0           400  2.00  host 2 0
      home 3 0           100  1.00  host 2 0

    Unserved
      Neighborhood  Families  Why
      home 0 0           100  the stops within the limit are full
      home 20 0            7  no stop is within the limit
      home 40 0            3  no listed host is within the limit

    """
}

test "skipped hosts are the reason only if no other host is in reach" {
  city = City {
    neighborhoods: [home(0, 9), home(10, 9), home(20, 9), home(21, 9)],
    hosts: [host(1, 5), host(11, 5)],
    skipped: [host(0, 50), host(10, 50), host(18, 0)],
    max_trip: 2,
  }

  expect unserved_table(Plan.new(Frozen.of(city), [0])).rows == [
    ["home 0 0", "4", "the stops within the limit are full"],
    ["home 10 0", "9", "no stop is within the limit"],
    ["home 20 0", "9", "only skipped hosts are within the limit"],
    ["home 21 0", "9", "no listed host is within the limit"],
  ]
}

test "a plan with minimums shows its shortfall, who is short, and what the minimums cost" {
  city = City {
    neighborhoods: [promised(30, 1500, minimum: 1200), home(0, 50), promised(2, 90, minimum: 70)],
    hosts: [host(0, 60)],
    max_trip: 2,
  }

  chosen = Plan.new(Frozen.of(city), [0])
  without = Plan.new(Frozen.of(city.without_minimums()), [0])
  expect summary(chosen).rows[2] == ["Shortfall", "1,210"]
  expect further_section(shortfall_table(chosen)) + cost_of_minimums(chosen, without) == """

    Short of their minimums
      Neighborhood  Minimum  Served  Shortfall
      home 30 0       1,200       0      1,200
      home 2 0           70      60         10

    Cost of the minimums
      Minimums  Served  Unserved  Shortfall  Average  Longest  Total miles
      With          60     1,580      1,210     2.00     2.00       120.00
      Without       60     1,580      1,260     0.33     2.00        20.00

    """

  expect cost_of_minimums(without, none) == ""
}
