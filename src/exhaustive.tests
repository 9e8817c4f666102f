import ./towns { home, host }

// Hosts 0 and 1 serve everyone between them, and so do 2 and 3, but no other pair does.
fn two_good_pairs() -> Frozen<City> {
  Frozen.of(City {
    neighborhoods: [home(0, 1), home(2, 1), home(0, 1, north: 2), home(2, 1, north: 2)],
    hosts: [host(1, 2), host(1, 2, north: 2), host(0, 2, north: 1), host(2, 2, north: 1)],
    max_trip: 1,
  })
}

test "of equally good choices, the one that keeps a host open wins, though it takes two moves" {
  expect improve(Plan.new(two_good_pairs(), [0, 1]), before: [3]).stops == [2, 3]
  expect improve(Plan.new(two_good_pairs(), [2, 3]), before: [1]).stops == [0, 1]
}

test "a tie that's left goes to the plan that was found, or else to the earlier rows" {
  expect improve(Plan.new(two_good_pairs(), [3, 2]), before: []).stops == [3, 2]
  expect improve(Plan.new(two_good_pairs(), [1, 3]), before: []).stops == [0, 1]
}

test "the best host is chosen from 20,000 unpinned ones, and with one more the plan is left" {
  (unpinned, expected) = each((20_000, 2), (20_001, 1))
  var hosts = List.filled(1 + unpinned, host(5, 9))
  hosts[0].is_pinned = true
  hosts[2] = host(0, 9)
  city = Frozen.of(City { neighborhoods: [home(0, 1)], hosts, max_trip: 1 })
  expect improve(Plan.new(city, [0, 1]), before: [0]).stops == [0, expected]
}
