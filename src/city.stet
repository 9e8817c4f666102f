// What the staff supply: who needs diapers, who is willing to host, and how far a trip may be.
import ./geo { Miles, Point }
import ./rules

pub type Families = Int where 0 <= it <= u32.max_value()

// `minimum` is how many of its families the neighborhood is promised.
pub data Neighborhood { name: Text, at: Point, families: Families, minimum: Families = 0 }
  where minimum <= families

// `capacity` is the most families that a stop here can serve. A pinned host always has a stop.
pub data Host { name: Text, at: Point, capacity: Families, is_pinned: Bool }

// Stops are chosen from `hosts`. Those that are `skipped` this week are only kept for messages.
pub data City {
  neighborhoods: List<Neighborhood>,
  hosts: List<Host>,
  skipped: List<Host> = [],
  max_trip: Miles,
}

pub fn City.pinned_count(self) -> Size { @hosts.count(host => host.is_pinned) }

pub fn City.has_minimums(self) -> Bool { @neighborhoods.any(home => home.minimum > 0) }

pub fn City.without_minimums(self) -> City {
  claim rules.differs_only_in_minimums(self, result) and not result.has_minimums()

  City { ..self, neighborhoods: @neighborhoods.map(home => Neighborhood { ..home, minimum: 0 }) }
}
