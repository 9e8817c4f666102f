// Sets aside the hosts that can't take the van this week, before any stops are chosen.
import ./city { Host }
import ./plan { Plan }
import ./spelling { as_key }

// The name is as it was given if it isn't listed, and as the sheet spells it if it's pinned.
pub type Problem = not_listed(Text) | pinned(Text)

pub fn Problem.message(self) -> Text {
  match self {
    :not_listed(name) => "can't skip \"{name}\", since no host has that name"
    :pinned(name) => "can't skip \"{name}\", since it's pinned. To skip it, unpin it in the sheet"
  }
}

pub data Split { remaining: List<Host>, skipped: List<Host> }

pub spec fn is_named(host: Host, names: [Text]) -> Bool {
  any name in names { as_key(name) == as_key(host.name) }
}

pub spec fn avoids(chosen: Plan, names: [Text]) -> Bool {
  every host in chosen.stops { not is_named(chosen.city.hosts[host], names) }
}

// Both lists keep the order of the rows.
pub fn split(listed: [Host], names: [Text]) -> Split {
  spec are_listed = every name in names {
    any host in listed { as_key(host.name) == as_key(name) }
  }

  claim succeeds
    == (are_listed and not listed.any(host => host.is_pinned and is_named(host, names)))
  claim if succeeds {
    result.remaining == listed.filter(host => not is_named(host, names))
  }

  claim if succeeds {
    result.skipped == listed.filter(host => is_named(host, names))
  }

  // No pin is lost.
  claim if succeeds {
    every host in listed {
      if host.is_pinned { result.remaining.has(host) }
    }
  }

  listed_keys = Set.of(listed.map(host => as_key(host.name)))
  for name in names {
    if not listed_keys.has(as_key(name)) { fail Problem.not_listed(name) }
  }

  keys = Set.of(names.map(name => as_key(name)))
  prove every host in listed { keys.has(as_key(host.name)) == is_named(host, names) }
  proof filter_same(listed, host => keys.has(as_key(host.name)), host => is_named(host, names))
  proof filter_same(
    listed,
    host => not keys.has(as_key(host.name)),
    host => not is_named(host, names),
  )
  skipped = listed.filter(host => keys.has(as_key(host.name)))

  // A pinned host always has a stop and a skipped one never does, so no plan could do both.
  for host in skipped {
    if host.is_pinned { fail Problem.pinned(host.name) }
  }

  Split { remaining: listed.filter(host => not keys.has(as_key(host.name))), skipped }
}
