import ./city { Families }
import ./plan
import ./towns { home, host, promised, random_city }

fn solve(city: City, stops: [Size]) -> (Flow, Prices) {
  flow.assign_with_prices(city, plan.sites(city, stops))
}

fn every_host(city: City) -> List<Size> { List.filled_by(city.hosts.size, host => Size(host)) }

fn accepts_solver(city: City) -> Bool {
  (assigned, prices) = solve(city, every_host(city))
  is_shown_best(city, every_host(city), assigned, prices)
}

test "the solver's flow is shown to be the best in crowded cities" {
  seed = u64(each(0..300))
  expect accepts_solver(random_city(seed, 60, 12, max_families: each(3, 50, 30_000_000)))
}

test "the solver's flow is shown to be the best in any city on Earth" (city: City) {
  expect accepts_solver(city)
}

// Tries the solver's prices, and all small ones.
fn accepts_at_any_price(city: City, assignments: [Assignment], unserved: [Families]) -> Bool {
  assigned = Flow { assignments: copy assignments, unserved: copy unserved }
  if is_shown_best(city, [0, 1], assigned, solve(city, [0, 1]).1) { return true }
  for reward in 0..=900 by 100 {
    for first in 0..=900 by 100 {
      for second in 0..=900 by 100 {
        for fine in 0..=900 by 100 {
          prices = Prices { rates: Rates { reward, fine }, tolls: [first, second] }
          if is_shown_best(city, [0, 1], assigned, prices) { return true }
        }
      }
    }
  }

  false
}

test "a flow is refused if it could serve more, even by sending others farther" {
  city = City {
    neighborhoods: [home(2, 5), home(0, 5)],
    hosts: [host(2, 5), host(5, 5)],
    max_trip: 3,
  }

  stays = Assignment { neighborhood: 0, stop: 0, families: 5, trip: 0 }
  makes_room = Assignment { neighborhood: 0, stop: 1, families: 5, trip: 3 }
  takes_room = Assignment { neighborhood: 1, stop: 0, families: 5, trip: 2 }
  expect accepts_at_any_price(city, [makes_room, takes_room], [0, 0])
  expect not accepts_at_any_price(city, [stays], [0, 5])
  expect not accepts_at_any_price(city, [], [5, 5])
}

test "a flow is refused if two families could trade stops and travel less" {
  city = City {
    neighborhoods: [home(0, 1), home(1, 1)],
    hosts: [host(0, 1), host(1, 1)],
    max_trip: 3,
  }

  west = Assignment { neighborhood: 0, stop: 0, families: 1, trip: 0 }
  east = Assignment { neighborhood: 1, stop: 1, families: 1, trip: 0 }
  crossed = [Assignment { ..west, stop: 1, trip: 1 }, Assignment { ..east, stop: 0, trip: 1 }]
  expect accepts_at_any_price(city, [west, east], [0, 0])
  expect not accepts_at_any_price(city, crossed, [0, 0])
}

test "a flow is refused if it leaves a shortfall that it needn't, or travels to pass a minimum" {
  city = City {
    neighborhoods: [home(0, 5), promised(2, 5, minimum: 2)],
    hosts: [host(0, 5), host(30, 5)],
    max_trip: 3,
  }

  far = each(1..=3)
  sent = [
    Assignment { neighborhood: 0, stop: 0, families: 5 - far, trip: 0 },
    Assignment { neighborhood: 1, stop: 0, families: far, trip: 2 },
  ]

  expect accepts_at_any_price(city, sent, [Families(far), Families(5 - far)]) == (far == 2)
}
