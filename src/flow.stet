// Assigns families to stops by least-cost flow.
import graph
import ./city { City, Families }
import ./geo { Miles, Point }

// A stop needn't be at a host, since stops move freely during the search.
pub data Stop { at: Point, capacity: Families }

// Some of one neighborhood's families, and the stop that they use. Both are given by position.
pub data Assignment { neighborhood: Size, stop: Size, families: Families, trip: Miles }

// `unserved` has a count for each neighborhood.
pub data Flow { assignments: List<Assignment>, unserved: List<Families> }

// `travel` is the sum of every served family's trip, in hundredths of a mile.
pub data Score { served: Int, travel: i128 }

// Higher is better. Serving one more family outweighs any amount of travel.
pub fn Score.rank(self) -> (Int, i128) { (@served, -@travel) }

pub fn Score.beats(self, other: Score) -> Bool { @rank() > other.rank() }

pub fn score(assignments: [Assignment]) -> Score {
  var total = Score { served: 0, travel: 0 }
  for assignment in assignments {
    total.served += assignment.families
    total.travel += i128(assignment.families) * assignment.trip.units
  }

  total
}

// Serves as many families as the capacities and the trip limit allow, with the least total travel.
// The assignments are in order of neighborhood, and then of stop.
pub fn assign(city: City, stops: [Stop]) -> Flow {
  var routes = List<Assignment>()
  for neighborhood, home in city.neighborhoods {
    for stop, site in stops {
      trip = geo.trip(home.at, site.at)
      if trip <= city.max_trip {
        routes.push(Assignment { neighborhood, stop, families: home.families, trip })
      }
    }
  }

  // The nodes are the neighborhoods, the stops, a source and a sink. The routes are the first
  // edges.
  first_stop = city.neighborhoods.size
  source = first_stop + stops.size
  sink = source + 1
  var edges = routes.map(route => (Int(route.neighborhood), Int(first_stop + route.stop)))
  var capacities = routes.map(route => u32(route.families))
  var costs = routes.map(route => u32(route.trip.units))
  for neighborhood, home in city.neighborhoods {
    edges.push((source, neighborhood))
    capacities.push(u32(home.families))
  }

  for stop, site in stops {
    edges.push((first_stop + stop, sink))
    capacities.push(u32(site.capacity))
  }

  costs.grow_to(edges.size, 0)
  network = graph.Network.from_edges(sink + 1, edges) else panic("every edge joins two nodes")
  carried = network.min_cost_flow(source, sink, capacities, costs, Int.max_value()).edge_flows

  var flow = Flow { assignments: [], unserved: city.neighborhoods.map(home => home.families) }
  for edge, route in routes {
    if carried[edge] == 0 { continue }
    flow.assignments.push(Assignment { ..route, families: carried[edge] })
    flow.unserved[route.neighborhood] -= carried[edge]
  }

  flow
}
