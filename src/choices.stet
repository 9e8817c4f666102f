// Lists the ways to choose some of the hosts.
import ./rules { ways }

// Returns every way to choose `count` of the hosts. Those that need a later host come after those
// that don't. There can be far too many to list, so ask `are_over` first.
pub fn list(hosts: [Size], count: Size) -> List<List<Size>> {
  proved require count <= hosts.size, hosts.all_distinct(host => host)
  claim result.size == ways(hosts.size, count)
  claim every choice in result { is_drawn_from(hosts, choice) and choice.size == count }
  claim is_complete(result, hosts, count)

  if count == 0 { return [[]] }
  var all = List<List<Size>>()
  for last in count - 1..hosts.size {
    // The choices that end before `last` are all listed.
    invariant is_complete(all, hosts[..last], count)

    all += list(hosts[..last], count - 1).map(choice => choice + [hosts[last]])
  }

  all
}

// Returns true if there are more than `limit` ways to choose `count` of `total` hosts. It's much
// quicker than listing them.
pub fn are_over(total: Size, count: Size, limit: Size) -> Bool {
  claim result == (ways(total, count) > limit)

  // A row of Pascal's triangle, in which anything over the limit is counted as just over.
  var row = List.filled_by(count + 1, chosen => if chosen == 0 { 1 } else { 0 })
  for done in 0..total {
    invariant every chosen in 0..=count { row[chosen] == min(ways(done, chosen), limit + 1) }

    row = List.filled_by(count + 1, chosen => if chosen == 0 {
      1
    } else {
      min(row[chosen - 1] + row[chosen], limit + 1)
    })
  }

  row[count] > limit
}

pub spec fn is_drawn_from(hosts: [Size], choice: [Size]) -> Bool {
  choice.all_distinct(host => host) and every host in choice { hosts.has(host) }
}

// Whichever `count` of the hosts are wanted, one of the choices is just those.
pub spec fn is_complete(all: [List<Size>], hosts: [Size], count: Int) -> Bool {
  every wanted: List<Size> {
    picked = hosts.filter(host => wanted.has(host))
    if picked.size == count { all.has(picked) }
  }
}
