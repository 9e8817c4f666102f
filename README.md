# stops

Places a diaper bank's few pickup stops at willing hosts, shares out the van's limited loads, and works out what each extra stop would gain. A plan first serves as many families as it can, and then makes their trips short.

## Running it
    stet build -o tmp/stops
    tmp/stops example/neighborhoods.csv example/hosts.csv --stops 4 --max-trip 4 --van-load 300

That prints the average and longest trips, each stop's load, where each neighborhood's families go, who is unserved and why, and then:

    Gain from each extra stop
      Stops  Served  Unserved  Average  Longest  Total miles
          4   1,060       280     1.83     3.75     1,943.20
          5   1,200       140     1.85     3.75     2,214.30
          6   1,260        80     1.59     3.41     2,004.90

      Stop 5 serves 140 more families, and adds 271.10 miles of travel.
        Open Livernois Library
        Open Conant School
        Close Dexter Pantry
      Stop 6 serves 60 more families, and saves 209.40 miles of travel.
        Open Fenkell Church

Unpinned stops may move when one is added. To price one more stop with today's left where they are, pin them all. The example's hosts and counts are made up.

| Option | |
|-|-|
| `--stops N` | How many stops the van makes, counting the pinned ones. Required. |
| `--max-trip MILES` | The longest one-way trip, with up to two decimal places. Required. |
| `--van-load FAMILIES` | The most families that the van can supply at one stop. |
| `--extra N` | How many extra stops to price. The default is 2. |

Both files are UTF-8 CSV with a header row, and coordinates are in decimal degrees.
- **Neighborhoods** have `name`, `latitude`, `longitude` and `families`.
- **Hosts** have `name`, `latitude`, `longitude`, `capacity` and `pinned`. A stop serves at most its host's capacity or one van load, whichever is smaller, and a blank capacity means one van load. A host with `yes` under `pinned` always gets a stop.

It exits with 0 for a plan, even one that leaves families unserved, with 2 for a mistake in the options or the files, and with 3 if the output can't be written.

## How it plans
A trip is measured along a street grid, as miles north or south plus miles east or west, and not along real roads.

Starting from the pinned stops, it adds one stop at a time, at the host that helps most. Each time, it alternates between assigning families by least-cost flow and moving each unpinned stop to the weighted median of its users, and settles the stops on the nearest free hosts. It then swaps stops to other hosts while that helps, starting both from the settled hosts and from the earlier ones, and keeps the better plan.

That's a local search, so a better choice of hosts can exist. On four cores, 8 stops and 2 extra take about 0.2 s for 200 neighborhoods and 60 hosts, and 3 s for 900 and 150.

## What's proved, checked and tested
**Proved** of every plan, for the hosts as they were read:
- Stops are only at listed hosts, and no host has two.
- Every pinned host has a stop.
- The plan that's described has as many stops as were asked for, and each plan that the search returns has one more than the last.

It's also proved that the weighted median of positions along a line makes the total distance to them shortest.

**Checked on every plan as the program runs.** It's proved that no plan gets past the check if it breaks one of these, and the program would panic instead of printing it:
- Every family is assigned to one stop or counted as unserved.
- No stop exceeds its capacity.
- Nobody is assigned a trip beyond the limit.

**Only tested:**
- No assignment to the same stops is better. That's compared with trying every assignment, and with a general flow solver.
- The choice of hosts, which is compared with trying every choice in small cities.
- An extra stop never serves fewer families, and its plan is the one that asking for that many stops gives.
- Moving stops to their users' medians, and settling them on the nearest hosts.
- Measuring trips, reading the files, limiting capacities to the van load, and the report's wording and totals.
