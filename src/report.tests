import ./row_order { in_row_order }
import ./towns { home, host, promised }

test "a plan lists its stops, its assignments, and why each family is unserved" {
  city = City {
    neighborhoods: [home(0, 1500), home(3, 100), home(4, 0), home(20, 7), home(40, 3)],
    hosts: [host(1, 1000, is_pinned: true), host(2, 500), host(21, 50)],
    max_trip: 2,
  }

  expect describe(Plan.new(Frozen.of(city), [0, 1])) == """
    Plan for 2 stops (trips are in miles, one way)
      Families served    1,500
      Families unserved    110
      Average trip        1.27
      Longest trip        2.00
      Trip limit          2.00

    Stops
      Host      Families  Capacity  Average  Longest  Pinned
      host 1 0     1,000     1,000     1.00     1.00  yes
      host 2 0       500       500     1.80     2.00  no

    Assignments
      Neighborhood  Families  Trip  Stop
      home 0 0         1,000  1.00  host 1 0
      home 0 0           400  2.00  host 2 0
      home 3 0           100  1.00  host 2 0

    Unserved
      Neighborhood  Families  Why
      home 0 0           100  the stops within the limit are full
      home 20 0            7  no stop is within the limit
      home 40 0            3  no listed host is within the limit

    """
}

test "stops are listed in the order of the hosts' rows, whatever order they were found in" {
  city = Frozen.of(City {
    neighborhoods: [home(9, 25), home(0, 4)],
    hosts: [host(3, 10), host(1, 10), host(2, 10), host(30, 10), host(20, 10)],
    max_trip: 9,
  })

  found = each([0, 1, 2], [0, 2, 1], [1, 0, 2], [1, 2, 0], [2, 0, 1], [2, 1, 0])
  after = in_row_order(Plan.new(city, found.map(position => Size(position))))
  expect stop_table(after).rows.map(row => row[0]) == ["host 3 0", "host 1 0", "host 2 0"]
  expect assignment_table(after).rows == [
    ["home 9 0", "10", "6.00", "host 3 0"],
    ["home 9 0", "5", "8.00", "host 1 0"],
    ["home 9 0", "10", "7.00", "host 2 0"],
    ["home 0 0", "4", "1.00", "host 1 0"],
  ]

  expect changes(in_row_order(Plan.new(city, [4, 3])), after).map(line => "{line.trim()}")
    == ["Open host 3 0", "Open host 1 0", "Open host 2 0", "Close host 30 0", "Close host 20 0"]
}

test "skipped hosts are the reason only if no other host is in reach" {
  city = City {
    neighborhoods: [home(0, 9), home(10, 9), home(20, 9), home(21, 9)],
    hosts: [host(1, 5), host(11, 5)],
    skipped: [host(0, 50), host(10, 50), host(18, 0)],
    max_trip: 2,
  }

  expect unserved_table(Plan.new(Frozen.of(city), [0])).rows == [
    ["home 0 0", "4", "the stops within the limit are full"],
    ["home 10 0", "9", "no stop is within the limit"],
    ["home 20 0", "9", "only skipped hosts are within the limit"],
    ["home 21 0", "9", "no listed host is within the limit"],
  ]
}

test "there's no average or longest trip if nobody is served" {
  expect average_trip([]) == "-" and longest_trip([]) == "-"
}

test "a name can't send control codes to the terminal" {
  var city = City { neighborhoods: [home(0, 1)], hosts: [host(0, 1)], max_trip: 2 }
  city.hosts[0].name = "a\u{1b}[2Jb"
  city.skipped = [host(1, 1)]
  city.skipped[0].name = "c\u{1b}[2Jd"
  opened = Plan.new(Frozen.of(city), [0])
  expect not describe(opened).contains("\u{1b}")
  expect not gains([Plan.new(Frozen.of(city), []), opened]).contains("\u{1b}")
}

test "a host is named the same way in the tables and in the line that opens it" {
  (written, shown) = each(("Hall\u{200f}", "Hall"), ("A\u{61c} B", "A B"), ("A\nB", "A\u{fffd}B"))
  var city = City { neighborhoods: [home(0, 1)], hosts: [host(0, 1)], max_trip: 2 }
  city.hosts[0].name = written
  opened = Plan.new(Frozen.of(city), [0])
  expect describe(opened).ends_with("  {shown}\n")
  expect changes(Plan.new(Frozen.of(city), []), opened) == ["    Open {shown}\n"]
}

test "each extra stop says what it gains, and which hosts change" {
  city = Frozen.of(City {
    neighborhoods: [home(0, 300), home(10, 100)],
    hosts: [host(0, 500), host(4, 500), host(10, 500)],
    max_trip: 6,
  })

  plans = [Plan.new(city, [1]), Plan.new(city, [0, 2]), Plan.new(city, [0, 2, 1])]
  expect gains(plans) == """
    Gain from each extra stop
      Stops  Served  Unserved  Average  Longest  Total miles
          1     400         0     4.50     6.00     1,800.00
          2     400         0     0.00     0.00         0.00
          3     400         0     0.00     0.00         0.00

      Stop 2 saves 1,800.00 miles of travel.
        Open host 0 0
        Open host 10 0
        Close host 4 0
      Stop 3 gains nothing.
      No host is left for another stop.

    """
}

test "serving more families may add miles" {
  expect gain(Score { served: 4, travel: 100 }, Score { served: 5, travel: 105 })
    == "serves 1 more family, and adds 0.05 miles of travel"
}

test "the hosts that change are listed when only the number served does" {
  city = Frozen.of(City {
    neighborhoods: [home(0, 3), home(10, 4), home(20, 5)],
    hosts: [host(0, 9), host(10, 9), host(20, 9)],
    max_trip: 2,
  })

  expect extra_stop(Plan.new(city, [0]), Plan.new(city, [1, 2])) == """
      Stop 2 serves 6 more families, and saves 0.00 miles of travel.
        Open host 10 0
        Open host 20 0
        Close host 0 0

    """
}

test "miles have two decimal places, and commas" (hundredths: u64) {
  expect miles(hundredths)
    == "{Int(hundredths / 100).with_commas()}.{hundredths / 10 % 10}{hundredths % 10}"
}

test "a plan with minimums shows its shortfall, who is short, and what the minimums cost" {
  city = City {
    neighborhoods: [promised(30, 1500, minimum: 1200), home(0, 50), promised(2, 90, minimum: 70)],
    hosts: [host(0, 60)],
    max_trip: 2,
  }

  chosen = Plan.new(Frozen.of(city), [0])
  without = Plan.new(Frozen.of(city.without_minimums()), [0])
  expect summary(chosen).rows[2] == ["Shortfall", "1,210"]
  expect further_section(shortfall_table(chosen)) + cost_of_minimums(chosen, without) == """

    Short of their minimums
      Neighborhood  Minimum  Served  Shortfall
      home 30 0       1,200       0      1,200
      home 2 0           70      60         10

    Cost of the minimums
      Minimums  Served  Unserved  Shortfall  Average  Longest  Total miles
      With          60     1,580      1,210     2.00     2.00       120.00
      Without       60     1,580      1,260     0.33     2.00        20.00

    """

  expect cost_of_minimums(without, none) == ""
}

test "a stop that cuts the shortfall says what it does to the number served" {
  (served, middle) = each(
    (0, "2,000 fewer families"),
    (1999, "1 fewer family"),
    (2000, "as many families"),
    (2001, "1 more family"),
    (2040, "40 more families"),
  )

  (travel, end) = each((99, "saves 0.01"), (100, "saves 0.00"), (101, "adds 0.01"))
  before = Score { shortfall: 1500, served: 2000, travel: 100 }
  expect gain(before, Score { shortfall: 300, served, travel })
    == "cuts the shortfall by 1,200, serves {middle}, and {end} miles of travel"
}

test "a stop that only cuts the shortfall lists its hosts" {
  city = Frozen.of(City {
    neighborhoods: [home(0, 3), promised(10, 3, minimum: 3)],
    hosts: [host(0, 9), host(10, 9), host(20, 9)],
    max_trip: 2,
  })

  expect extra_stop(Plan.new(city, [0]), Plan.new(city, [1, 2])) == """
      Stop 2 cuts the shortfall by 3, serves as many families, and saves 0.00 miles of travel.
        Open host 10 0
        Open host 20 0
        Close host 0 0

    """
}

test "one stop is warned of if there are over 20,000 hosts for it" {
  hosts = List.filled(each(20_000, 20_001), host(0, 9))
  city = Frozen.of(City { neighborhoods: [home(0, 1)], hosts, max_trip: 1 })
  expect warning([Plan.new(city, [0])])
    == if hosts.size == 20_000 {
      ""
    } else {
      "\nBetter hosts may exist for 1 stop, since there are over 20,000 ways to choose them.\n"
    }
}
