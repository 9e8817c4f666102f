fn first(count: Size) -> List<Size> { List.filled_by(count, host => Size(host)) }

test "each choice is listed once, with the earlier hosts first" {
  expect list([2, 4, 5, 9], 2) == [[2, 4], [2, 5], [4, 5], [2, 9], [4, 9], [5, 9]]
  expect not are_over(4, 2, limit: 6) and are_over(4, 2, limit: 5)
  expect list([2, 4], 0) == [[]] and list([2, 4], 2) == [[2, 4]]
}

fn count_choices(hosts: Size, count: Size) -> Int? {
  if are_over(hosts, count, 20_000) { none } else { list(first(hosts), count).size }
}

test count_choices {
  16, 8     => 12_870
  17, 7     => 19_448
  17, 8     => none
  17, 10    => 19_448
  27, 4     => 17_550
  27, 23    => 17_550
  28, 4     => none
  200, 2    => 19_900
  201, 2    => none
  150, 75   => none
  150, 149  => 150
  20_000, 1 => 20_000
  20_001, 1 => none
}

test "counting the ways agrees with listing them" {
  hosts = each(0..=8)
  (count, limit) = (each(0..=hosts), each(1, 9, 10, 69, 70))
  expect are_over(hosts, count, limit) == (list(first(hosts), count).size > limit)
}
