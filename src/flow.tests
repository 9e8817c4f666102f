import graph
import ./city { Host, Neighborhood }
import ./towns { home, host, promised, random_city }

fn assign_to_hosts(city: City) -> Flow {
  assign(city, city.hosts.map(site => Stop { at: site.at, capacity: site.capacity }))
}

test "a neighborhood is split when its nearest stop fills up" {
  city = City { neighborhoods: [home(0, 10)], hosts: [host(2, 9), host(1, 6)], max_trip: 5 }
  expect assign_to_hosts(city) == Flow {
    assignments: [
      Assignment { neighborhood: 0, stop: 0, families: 4, trip: 2 },
      Assignment { neighborhood: 0, stop: 1, families: 6, trip: 1 },
    ],
    unserved: [0],
  }
}

test "families go farther to make room for those with no other stop in reach" {
  hosts: List<Host> = [host(2, 5), host(5, 5)]
  city = City { neighborhoods: [home(2, 5), home(0, 5)], hosts, max_trip: 3 }
  expect score(city, assign_to_hosts(city).assignments) == Score { served: 10, travel: 2500 }
}

test "a trip may be as long as the limit, and no longer" {
  city = City { neighborhoods: [home(0, 5)], hosts: [host(3, 9)], max_trip: 3 }
  expect assign_to_hosts(city).unserved == [0]
  expect assign_to_hosts(City { ..city, max_trip: 2.99 }).unserved == [5]
}

test "a short load goes to the nearest families" {
  city = City { neighborhoods: [home(3, 5), home(1, 5)], hosts: [host(0, 7)], max_trip: 9 }
  expect assign_to_hosts(city).unserved == [3, 0]
  expect assign(city, []).unserved == [5, 5]
}

test "a minimum is met before nearer families are served, and no further" {
  city = City {
    neighborhoods: [home(1, 5), promised(3, 5, minimum: 3)],
    hosts: [host(0, 7)],
    max_trip: 9,
  }

  expect assign_to_hosts(city).unserved == [1, 2]
}

test "a promised family takes another's place, however many have to go farther for it" {
  city = City {
    neighborhoods: [home(8, 1), promised(4, 1, minimum: 1), promised(0, 1, minimum: 1)],
    hosts: [host(4, 1), host(8, 1)],
    max_trip: 4,
  }

  expect assign_to_hosts(city).unserved == [1, 0, 0]
}

test "when not all minimums can be met, the nearest are, and a tie goes to the earlier row" {
  homes: List<Neighborhood> = [3, 2, -2, 1].map(east => promised(east, 9, minimum: 4))
  city = City { neighborhoods: homes, hosts: [host(0, 9)], max_trip: 9 }
  expect assign_to_hosts(city).unserved == [9, 5, 8, 5]
}

// Tries every stop, and no stop, for each family in turn. A family is given by its neighborhood,
// and `served` counts those of each that have a stop so far.
fn best_by_trial(
  city: City,
  families: [Size],
  edit room: List<Int>,
  edit served: List<Int>,
) -> Score {
  family = families.first() else {
    shortfalls =
      List.filled_by(served.size, at => max(city.neighborhoods[at].minimum - served[at], 0))
    return Score { shortfall: shortfalls.sum(), served: served.sum(), travel: 0 }
  }

  var best = best_by_trial(city, families[1..], edit room, edit served)
  for stop, site in city.hosts {
    trip = geo.trip(city.neighborhoods[family].at, site.at)
    if room[stop] == 0 or trip > city.max_trip { continue }
    room[stop] -= 1
    served[family] += 1
    var found = best_by_trial(city, families[1..], edit room, edit served)
    room[stop] += 1
    served[family] -= 1
    found.travel += trip.units
    if (found.shortfall, -found.served, found.travel)
        < (best.shortfall, -best.served, best.travel) {
      best = found
    }
  }

  best
}

test "no way of assigning the families is better" {
  city = random_city(u64(each(0..500)), max_homes: 4, max_hosts: 3, max_families: 2)
  var families = List<Size>()
  for at, place in city.neighborhoods { families.grow_by(place.families, at) }
  var room = city.hosts.map(site => Int(site.capacity))
  var served = List.filled(city.neighborhoods.size, 0)
  expect score(city, assign_to_hosts(city).assignments)
    == best_by_trial(city, families, edit room, edit served)
}

// The same job, done by the library's general solver.
fn assign_by_network(city: City, stops: [Stop]) -> Flow {
  var routes = List<Assignment>()
  for neighborhood, home in city.neighborhoods {
    for stop, site in stops {
      trip = geo.trip(home.at, site.at)
      if trip <= city.max_trip {
        routes.push(Assignment { neighborhood, stop, families: home.families, trip })
      }
    }
  }

  // The nodes are the neighborhoods, the stops, a source and a sink. The routes are the first
  // edges.
  first_stop = city.neighborhoods.size
  source = first_stop + stops.size
  sink = source + 1
  var edges = routes.map(route => (Int(route.neighborhood), Int(first_stop + route.stop)))
  var capacities = routes.map(route => u32(route.families))
  var costs = routes.map(route => u32(route.trip.units))

  // The solver sends as many as it can, and each family beyond a minimum costs more than any route.
  for neighborhood, home in city.neighborhoods {
    edges += [(source, neighborhood), (source, neighborhood)]
    capacities += [u32(home.minimum), u32(home.families - home.minimum)]
    costs += [0, 1_000_000_000]
  }

  for stop, site in stops {
    edges.push((first_stop + stop, sink))
    capacities.push(u32(site.capacity))
  }

  costs.grow_to(edges.size, 0)
  network = graph.Network.from_edges(sink + 1, edges) else panic("every edge joins two nodes")
  carried = network.min_cost_flow(source, sink, capacities, costs, Int.max_value()).edge_flows

  var flow = Flow { assignments: [], unserved: city.neighborhoods.map(home => home.families) }
  for edge, route in routes {
    if carried[edge] == 0 { continue }
    flow.assignments.push(Assignment { ..route, families: carried[edge] })
    flow.unserved[route.neighborhood] -= carried[edge]
  }

  flow
}

test "larger cities score the same as with a general solver" {
  city = random_city(
    u64(each(0..300)),
    max_homes: 60,
    max_hosts: 12,
    max_families: each(3, 50, 30_000_000),
  )
  stops = city.hosts.map(site => Stop { at: site.at, capacity: site.capacity })
  expect score(city, assign(city, stops).assignments)
    == score(city, assign_by_network(city, stops).assignments)
}

test "any city on Earth scores the same as with a general solver" (city: City, stops: List<Stop>) {
  expect score(city, assign(city, stops).assignments)
    == score(city, assign_by_network(city, stops).assignments)
}

test "an average is weighted by families, and half a hundredth is rounded up" {
  near = Assignment { neighborhood: 0, stop: 0, families: 3, trip: 1 }
  far = Assignment { ..near, families: 1, trip: 1.02 }
  expect average_trip([near, far]) == 101 and longest_trip([near, far]) == 1.02
  expect average_trip([near, Assignment { ..far, trip: 1.01 }]) == 100
}

test "a shortfall counts those out of reach, and a surplus elsewhere doesn't make up for it" {
  city = City {
    neighborhoods: [
      promised(0, 9, minimum: 2),
      promised(1, 9, minimum: 7),
      promised(30, 9, minimum: 4),
    ],
    hosts: [],
    max_trip: 3,
  }

  sent = [
    Assignment { neighborhood: 0, stop: 0, families: 9, trip: 0 },
    Assignment { neighborhood: 1, stop: 0, families: 2, trip: 1 },
    Assignment { neighborhood: 1, stop: 1, families: 3, trip: 2 },
  ]

  expect shortfalls(city, sent) == [0, 2, 4]
  expect score(city, sent) == Score { shortfall: 6, served: 14, travel: 800 }
}

test "less shortfall comes first, then more families, and then less travel" {
  plain = Score { shortfall: 5, served: 100, travel: 100 }
  expect Score { shortfall: 4, served: 1, travel: 900 }.beats(plain)
  expect Score { ..plain, served: 101, travel: 900 }.beats(plain)
  expect Score { ..plain, travel: 99 }.beats(plain) and not plain.beats(plain)
}
