// Small cities for tests. They lie on the equator, where a mile east is as wide as a mile north.
// A test that draws a city runs twice: with no minimums, and then with some.
import random
import ./city { City, Families, Host, Neighborhood }
import ./geo { Miles, Point }

const microdegrees_per_mile = 14_473

pub fn point(east: Int, north: Int = 0) -> Point {
  Point { latitude: north * microdegrees_per_mile, longitude: east * microdegrees_per_mile }
}

pub fn home(east: Int, families: Families, north: Int = 0) -> Neighborhood {
  Neighborhood { name: "home {east} {north}", at: point(east, north), families }
}

pub fn promised(east: Int, families: Families, minimum: Families) -> Neighborhood {
  Neighborhood { ..home(east, families), minimum }
}

pub fn host(east: Int, capacity: Families, north: Int = 0, is_pinned: Bool = false) -> Host {
  Host { name: "host {east} {north}", at: point(east, north), capacity, is_pinned }
}

// Loads and trips are short and no host is pinned, which often traps a local search.
pub fn tight_city(seed: u64, home_count: Size, host_count: Size) -> City {
  var rng = random.new(seed)
  city = City {
    neighborhoods: List.filled_by(
      home_count,
      _ => home(rng.below(12), rng.below(60), rng.below(12)),
    ),
    hosts: List.filled_by(
      host_count,
      _ => host(rng.below(12), 100 + rng.below(200), rng.below(12)),
    ),
    max_trip: 5,
  }

  if each(false, true) { with_minimums(city, seed) } else { city }
}

// Places are on a small grid, so ties are common, as are empty neighborhoods and full stops.
pub fn random_city(seed: u64, max_homes: Size, max_hosts: Size, max_families: Size) -> City {
  var rng = random.new(seed)
  var city = City { neighborhoods: [], hosts: [], max_trip: Miles.units(100 * rng.below(14)) }
  for _ in 0..rng.below(max_homes + 1) {
    city.neighborhoods.push(home(rng.below(8), rng.below(max_families + 1), rng.below(8)))
  }

  host_count = 1 + rng.below(max_hosts)
  max_capacity = 2 + 2 * max_families * city.neighborhoods.size / host_count
  for _ in 0..host_count {
    city.hosts.push(host(rng.below(8), rng.below(max_capacity), rng.below(8), rng.below(6) == 0))
  }

  if each(false, true) { with_minimums(city, seed) } else { city }
}

// Gives most of the neighborhoods a minimum, which for some is all of their families.
fn with_minimums(take city: City, seed: u64) -> City {
  var rng = random.new(~seed)
  for edit place in city.neighborhoods {
    place.minimum = match rng.below(6) {
      0 | 1 => 0
      2 => place.families
      else => rng.below(place.families + 1)
    }
  }

  city
}
