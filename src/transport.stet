// A least-cost flow from many sources to a few outlets. The search solves thousands of these, and
// a general network solver is far slower at this shape.
//
// Sources are added one at a time, each along the cheapest path to an outlet with room. A path may
// pass through full outlets, bumping earlier sources on to the next, so only outlets are searched.

// Sending one unit of `source` to another outlet would add `cost`, which may be negative.
data Bump { cost: Int, source: Size }

fn is_cheaper(a: Bump, b: Bump) -> Bool { (a.cost, b.source) < (b.cost, a.source) }

// The end of a path to an outlet: `source` arrives from the outlet `from`, or is the one being
// added.
data Arrival { cost: Int, hops: Int, source: Size, from: Size? }

// Preferring fewer hops stops a tie from bumping a single unit back and forth.
fn Arrival.is_before(self, other: Arrival?) -> Bool {
  known = other else return true
  (@cost, @hops) < (known.cost, known.hops)
}

type Outlet {
  room: Int,
  costs: List<Int?>,  // For each source, or none if it can't use this outlet.
  sent: List<Int>,    // From each source.

  // A full outlet's price rises until every source is where its cost plus the price is least. That
  // keeps each step of a path from being negative, as Dijkstra's algorithm needs.
  price: Int,

  // For each other outlet, who could go there. A source that has left is dropped when it comes up.
  bumps: List<Heap<Bump>>,

  // The state of the search for one path.
  arrival: Arrival?,
  is_visited: Bool,
}

pub data Offer { capacity: Int, costs: List<Int?> }

// What one outlet gets from each source, and its final price, which is 0 unless it's full.
pub data Intake { sent: List<Int>, price: Int }

// Returns each outlet's intake. There has to be a way to send everything.
pub fn solve(supplies: [Int], offers: [Offer]) -> List<Intake> {
  require offers.all(offer => offer.costs.size == supplies.size)

  var outlets = offers.map(offer => Outlet {
    room: offer.capacity,
    costs: offer.costs,
    sent: List.filled(supplies.size, 0),
    price: 0,
    bumps: List.filled_by(offers.size, _ => Heap<Bump>()),
    arrival: none,
    is_visited: false,
  })

  for source, supply in supplies {
    var left = supply
    while left > 0 {
      end = find_path(edit outlets, source)
      raise_prices(edit outlets, end)
      amount = min(left, path_capacity(outlets, end))
      send_along_path(edit outlets, end, amount)
      left -= amount
    }
  }

  outlets.map(outlet => Intake { sent: outlet.sent, price: outlet.price })
}

// Returns the outlet with room that's cheapest to reach. Its arrivals lead back along the path.
fn find_path(edit outlets: [Outlet], source: Size) -> Size {
  for edit outlet in outlets {
    outlet.arrival = outlet.costs[source].map(cost => Arrival {
      cost: cost + outlet.price,
      hops: 0,
      source,
      from: none,
    })

    outlet.is_visited = false
  }

  loop {
    at = cheapest_unvisited(outlets) else panic("there's a way to send everything")
    if outlets[at].room > 0 { return at }
    outlets[at].is_visited = true
    reached = outlets[at].reached()
    for next in 0..outlets.size {
      if outlets[next].is_visited { continue }
      bump = outlets[at].cheapest_bump(next) else continue
      cost = reached.cost + bump.cost + outlets[next].price - outlets[at].price
      arrival = Arrival { cost, hops: reached.hops + 1, source: bump.source, from: at }
      if arrival.is_before(outlets[next].arrival) { outlets[next].arrival = arrival }
    }
  }
}

fn cheapest_unvisited(outlets: [Outlet]) -> Size? {
  var cheapest: Size? = none, best: Arrival? = none
  for at, outlet in outlets {
    if not outlet.is_visited and outlet.arrival is some(arrival) and arrival.is_before(best) {
      cheapest = at
      best = arrival
    }
  }

  cheapest
}

fn Outlet.reached(self) -> Arrival { @arrival else panic("the search reached this outlet") }

fn Outlet.cheapest_bump(edit self, to: Size) -> Bump? {
  loop {
    bump = try @bumps[to].peek()
    if @sent[bump.source] > 0 { return bump }
    @bumps[to].pop(is_cheaper)
  }
}

fn raise_prices(edit outlets: [Outlet], end: Size) {
  total = outlets[end].reached().cost
  for edit outlet in outlets {
    if outlet.is_visited { outlet.price += total - outlet.reached().cost }
  }
}

fn path_capacity(outlets: [Outlet], end: Size) -> Int {
  var amount = outlets[end].room, arrival = outlets[end].reached()
  while arrival.from is some(from) {
    amount = min(amount, outlets[from].sent[arrival.source])
    arrival = outlets[from].reached()
  }

  amount
}

fn send_along_path(edit outlets: [Outlet], end: Size, amount: Int) {
  outlets[end].room -= amount
  var at = end
  loop {
    arrival = outlets[at].reached()
    if outlets[at].sent[arrival.source] == 0 { list_bumps(edit outlets, at, arrival.source) }
    outlets[at].sent[arrival.source] += amount
    at = arrival.from else return
    outlets[at].sent[arrival.source] -= amount
  }
}

// Notes where else a source that's new to this outlet could go.
fn list_bumps(edit outlets: [Outlet], at: Size, source: Size) {
  here = outlets[at].costs[source] else panic("a source is only sent where it may go")
  for other in 0..outlets.size {
    if other != at and outlets[other].costs[source] is some(there) {
      outlets[at].bumps[other].push(Bump { cost: there - here, source }, is_cheaper)
    }
  }
}
