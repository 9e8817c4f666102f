import ./towns { home, host, point }

// Two clusters, each with a host a mile from its center, and two more hosts between them.
fn two_clusters() -> City {
  City {
    neighborhoods: [home(0, 5), home(1, 9), home(2, 5), home(20, 5), home(21, 9), home(22, 5)],
    hosts: [host(9, 50), host(12, 50), host(1, 50, north: 1), host(21, 50, north: 1)],
    max_trip: 30,
  }
}

test "stops drift to the medians, and settle on the nearest hosts" {
  city = two_clusters()
  start = Plan.new(Frozen.of(city), [0, 1])
  expect drift(start).sites.map(site => site.at) == [point(1), point(21)]
  expect relocate(start).stops == [2, 3]
}

test "a pinned stop neither drifts nor settles elsewhere" {
  var city = two_clusters()
  city.hosts[0].is_pinned = true
  start = Plan.new(Frozen.of(city), [0, 1])
  expect drift(start).sites.map(site => site.at) == [point(9), point(21)]
  expect relocate(start).stops == [0, 3]
}

test "a stop moves again when its users change" {
  city = City {
    neighborhoods: [home(3, 1), home(4, 3), home(6, 9)],
    hosts: [host(0, 50)],
    max_trip: 3,
  }

  expect drift(Plan.new(Frozen.of(city), [0])).sites[0].at == point(6)
}

test "a stop doesn't drift to a median that serves fewer families" {
  city = City { neighborhoods: [home(0, 9), home(4, 1)], hosts: [host(2, 50)], max_trip: 2 }
  expect drift(Plan.new(Frozen.of(city), [0])).sites[0].at == point(2)
}

test "two stops that want the same host don't both get it" {
  city = City {
    neighborhoods: [home(0, 10)],
    hosts: [host(8, 5), host(9, 5), host(0, 5), host(1, 5)],
    max_trip: 30,
  }

  expect relocate(Plan.new(Frozen.of(city), [0, 1])).stops == [2, 3]
}

test "a stop's users are the families assigned to it" {
  city = two_clusters()
  expect users_of(city, Plan.new(Frozen.of(city), [0, 1]).flow, 1) == [
    Users { at: point(20), families: 5 },
    Users { at: point(21), families: 9 },
    Users { at: point(22), families: 5 },
  ]
}
