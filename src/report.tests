import ./towns { home, host, promised }

test "a name can't send control codes to the terminal" {
  var city = City { neighborhoods: [home(0, 1)], hosts: [host(0, 1)], max_trip: 2 }
  city.hosts[0].name = "a\u{1b}[2Jb"
  city.skipped = [host(1, 1)]
  city.skipped[0].name = "c\u{1b}[2Jd"
  opened = Plan.new(Frozen.of(city), [0])
  expect not describe(opened).contains("\u{1b}")
  expect not gains([Plan.new(Frozen.of(city), []), opened]).contains("\u{1b}")
}

test "a host is named the same way in the tables and in the line that opens it" {
  (written, shown) = each(("Hall\u{200f}", "Hall"), ("A\u{61c} B", "A B"), ("A\nB", "A\u{fffd}B"))
  var city = City { neighborhoods: [home(0, 1)], hosts: [host(0, 1)], max_trip: 2 }
  city.hosts[0].name = written
  opened = Plan.new(Frozen.of(city), [0])
  expect describe(opened).ends_with("  {shown}\n")
  expect changes(Plan.new(Frozen.of(city), []), opened) == ["    Open {shown}\n"]
}

test "each extra stop says what it gains, and which hosts change" {
  city = Frozen.of(City {
    neighborhoods: [home(0, 300), home(10, 100)],
    hosts: [host(0, 500), host(4, 500), host(10, 500)],
    max_trip: 6,
  })

  plans = [Plan.new(city, [1]), Plan.new(city, [0, 2]), Plan.new(city, [0, 2, 1])]
  expect gains(plans) == """
    Gain from each extra stop
      Stops  Served  Unserved  Average  Longest  Total miles
          1     400         0     4.50     6.00     1,800.00
          2     400         0     0.00     0.00         0.00
          3     400         0     0.00     0.00         0.00

      Stop 2 saves 1,800.00 miles of travel.
        Open host 0 0
        Open host 10 0
        Close host 4 0
      Stop 3 gains nothing.
      No host is left for another stop.

    """
}

test "serving more families may add miles" {
  expect gain(Score { served: 4, travel: 100 }, Score { served: 5, travel: 105 })
    == "serves 1 more family, and adds 0.05 miles of travel"
}

test "the hosts that change are listed when only the number served does" {
  city = Frozen.of(City {
    neighborhoods: [home(0, 3), home(10, 4), home(20, 5)],
    hosts: [host(0, 9), host(10, 9), host(20, 9)],
    max_trip: 2,
  })

  expect extra_stop(Plan.new(city, [0]), Plan.new(city, [1, 2])) == """
      Stop 2 serves 6 more families, and saves 0.00 miles of travel.
        Open host 10 0
        Open host 20 0
        Close host 0 0

    """
}

test "a stop that cuts the shortfall says what it does to the number served" {
  (served, middle) = each(
    (0, "2,000 fewer families"),
    (1999, "1 fewer family"),
    (2000, "as many families"),
    (2001, "1 more family"),
    (2040, "40 more families"),
  )

  (travel, end) = each((99, "saves 0.01"), (100, "saves 0.00"), (101, "adds 0.01"))
  before = Score { shortfall: 1500, served: 2000, travel: 100 }
  expect gain(before, Score { shortfall: 300, served, travel })
    == "cuts the shortfall by 1,200, serves {middle}, and {end} miles of travel"
}

test "a stop that only cuts the shortfall lists its hosts" {
  city = Frozen.of(City {
    neighborhoods: [home(0, 3), promised(10, 3, minimum: 3)],
    hosts: [host(0, 9), host(10, 9), host(20, 9)],
    max_trip: 2,
  })

  expect extra_stop(Plan.new(city, [0]), Plan.new(city, [1, 2])) == """
      Stop 2 cuts the shortfall by 3, serves as many families, and saves 0.00 miles of travel.
        Open host 10 0
        Open host 20 0
        Close host 0 0

    """
}

test "one stop is warned of if there are over 20,000 hosts for it" {
  hosts = List.filled(each(20_000, 20_001), host(0, 9))
  city = Frozen.of(City { neighborhoods: [home(0, 1)], hosts, max_trip: 1 })
  expect warning([Plan.new(city, [0])])
    == if hosts.size == 20_000 {
      ""
    } else {
      "\nBetter hosts may exist for 1 stop, since there are over 20,000 ways to choose them.\n"
    }
}
