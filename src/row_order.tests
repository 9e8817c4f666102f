import server/scenarios { CommandResult }
import ./city { City, Families }
import ./command { expect_run, printed_rows }
import ./outcomes
import ./report/extra_stops { gains }
import ./report/plan_tables { describe }
import ./towns { home, host }

// Returns each assignment's neighborhood, host and families.
fn by_host(found: Plan) -> List<(Size, Size, Families)> {
  found.flow.assignments
    .map(sent => (sent.neighborhood, found.stops[sent.stop], sent.families))
    .sorted()
}

test "stops are listed in the order of the hosts' rows, whatever order they were found in" {
  city = Frozen.of(City {
    neighborhoods: [home(9, 25), home(0, 4)],
    hosts: [host(3, 10), host(1, 10), host(2, 10), host(30, 10), host(20, 10)],
    max_trip: 9,
  })

  found = each([0, 1, 2], [0, 2, 1], [1, 0, 2], [1, 2, 0], [2, 0, 1], [2, 1, 0])
  after = in_row_order(Plan.new(city, found.map(position => Size(position))))
  tables = describe(after)
  expect printed_rows(tables, "Stops")[1..].map(row => row[..3].join(" "))
    == ["host 3 0", "host 1 0", "host 2 0"]
  expect printed_rows(tables, "Assignments")[1..].map(row => row.join(" ")) == [
    "home 9 0 10 6.00 host 3 0",
    "home 9 0 5 8.00 host 1 0",
    "home 9 0 10 7.00 host 2 0",
    "home 0 0 4 1.00 host 1 0",
  ]

  before = in_row_order(Plan.new(city, [4, 3]))
  expect printed_rows(gains([before, after]), "  Stop ").map(row => row.join(" "))
    == ["Open host 3 0", "Open host 1 0", "Open host 2 0", "Close host 30 0", "Close host 20 0"]
}

test "pinning today's stops doesn't change who goes without" with scenarios {
  home_sheet = """
    name,latitude,longitude,families
    Dexter-Linwood,42.38,-83.06,60
    North End,42.38,-83.1,80
    Banglatown,42.37,-83.1,90
    """

  pinned = each("yes", "no")
  host_sheet = """
    name,latitude,longitude,capacity,pinned
    Ash Church,42.38,-83.14,,
    Birch Pantry,42.37,-83.08,,{pinned}
    Cedar School,42.36,-83.1,,{pinned}
    """

  stdout = """
    Plan for 2 stops (trips are in miles, one way)
      Families served     160
      Families unserved    70
      Average trip       1.17
      Longest trip       1.39
      Trip limit         5.00

    Stops
      Host          Families  Capacity  Average  Longest  Pinned
      Birch Pantry        80        80     1.03     1.03  {pinned}
      Cedar School        80        80     1.30     1.39  {pinned}

    Assignments
      Neighborhood  Families  Trip  Stop
      North End           70  1.39  Cedar School
      Banglatown          80  1.03  Birch Pantry
      Banglatown          10  0.70  Cedar School

    Unserved
      Neighborhood    Families  Why
      Dexter-Linwood        60  the stops within the limit are full
      North End             10  the stops within the limit are full

    """
  expect_run(
    home_sheet,
    host_sheet,
    "--stops 2 --max-trip 5.00 --van-load 80 --extra 0",
    CommandResult { stdout },
  )
}

test "every plan has the assignments that it gets with just its stops pinned" (seed: u64) {
  city = towns.random_city(seed, max_homes: 10, max_hosts: 6, max_families: 9)
  for outcome in outcomes.choose(city, max(city.pinned_count(), 1), extra: 9) {
    for found in [outcome.chosen, outcome.without else outcome.chosen] {
      var pinned = City { ..found.city }
      for at in found.stops { pinned.hosts[at].is_pinned = true }
      expect by_host(found)
        == by_host(outcomes.choose(pinned, found.stops.size, extra: 0)[0].chosen)
    }
  }
}
