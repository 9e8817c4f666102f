# stops

Places a diaper bank's few pickup stops at willing hosts, shares out the van's limited loads, and works out what each extra stop would gain. A plan first comes as near as it can to any minimums that neighborhoods are promised, then serves as many families as it can, and then makes their trips short. "Better" and "worse" below mean that order. "Short" means the least travel in all, so the longest trip matters only through `--max-trip`.

## Running it
    stet build -o tmp/stops
    tmp/stops example/neighborhoods.csv example/hosts.csv --stops 4 --max-trip 4 --van-load 300

That prints the average and longest trips, each stop's load, where each neighborhood's families go, who is unserved and why, and then:

    Gain from each extra stop
      Stops  Served  Unserved  Average  Longest  Total miles
          4   1,060       280     1.83     3.75     1,943.20
          5   1,200       140     1.85     3.75     2,214.30
          6   1,260        80     1.59     3.41     2,004.90

      Stop 5 serves 140 more families, and adds 271.10 miles of travel.
        Open Livernois Library
        Open Conant School
        Close Dexter Pantry
      Stop 6 serves 60 more families, and saves 209.40 miles of travel.
        Open Fenkell Church

Stops are listed in the order of the hosts' rows. Unpinned stops may move when one is added. To price one more stop with today's left where they are, pin them all. The same stops get the same assignments, whichever of them are pinned, so that doesn't change who goes without. The example's hosts and counts are made up.

| Option | |
|-|-|
| `--stops N` | How many stops the van makes, counting the pinned ones. Required. |
| `--max-trip MILES` | The longest one-way trip, with up to two decimal places. Required. |
| `--van-load FAMILIES` | The most families that the van can supply at one stop. |
| `--min-share PERCENT` | The share of its families that each neighborhood is promised, as a whole number from 0 to 100. The default is 0. |
| `--extra N` | How many extra stops to price. The default is 2. |
| `--skip HOST` | A host that can't take the van this week. Give it once for each such host. |

Both files are UTF-8 CSV with a header row, and coordinates are in decimal degrees.
- **Neighborhoods** have `name`, `latitude`, `longitude` and `families`, and may have `minimum`, which is blank or a whole number up to the row's families. With no `minimum` column, any heading that starts with "min" is refused, in case it's a misspelling. Case, spaces around it and invisible characters don't matter. To keep a column such as `minors`, rename it or add a `minimum` column, which may be blank. Other slips, such as `mnimum`, aren't noticed, and nor is any heading beside a `minimum` column.
- **Hosts** have `name`, `latitude`, `longitude`, `capacity` and `pinned`. A stop serves at most its host's capacity or one van load, whichever is smaller, and a blank capacity means one van load. A host with `yes` under `pinned` always gets a stop.

The report shows any run of spaces, tabs and line breaks in a name as one space, and `--skip` takes that spelling. Other control characters, and codes that override the direction of text, are shown as `�`, so take those out of the sheet.

**A stray quote mark could swallow a row,** as two ditto marks (`"`) in a column of notes do. So a cell anywhere in either sheet is refused if it has a line break and enough commas for a row, which is one fewer than the headings, or more. The message gives the line where its row starts. A real note like that is refused too, so take out its line breaks or some commas. Other cells may have line breaks or commas, so a swallowed row that was short of cells can go unnoticed.

**A file that's cut off inside its last number can't be noticed.** If `30` ends as `3`, it's read as 3.

It exits with 0 for a plan, even one that leaves families unserved or falls short of a minimum, with 2 for a mistake in the options or the files, and with 3 if the output can't be written. A closed pipe, as after `| head`, ends it quietly with 141.

## Skipping a host for one week
When a host can't take the van, leave its row in the sheet and give its whole name to `--skip`. Case, runs of spaces and invisible characters don't matter, and neither does naming it twice.

    tmp/stops example/neighborhoods.csv example/hosts.csv --stops 4 --max-trip 4 --van-load 300 --skip "Gratiot Hall" --skip "conant school"

Every plan is chosen as if those rows weren't there, though a mistake in one is still refused. The report lists them below the stops, and says who can reach no other host, so that you know whom to call:

    Skipped hosts
      Conant School
      Gratiot Hall
    ...
    Unserved
      Neighborhood  Families  Why
      Brightmoor          60  the stops within the limit are full
      Bagley              70  no stop is within the limit
      Banglatown         130  only skipped hosts are within the limit
      Osborn             150  only skipped hosts are within the limit
      Islandview          50  no stop is within the limit

A skip is refused, with exit 2, if the name isn't in the sheet or too few hosts remain for `--stops`. **A pinned host can't be skipped,** since a pinned stop never moves. To skip one, unpin it in the sheet for that week.

## Promising a minimum
When loads run short, the nearest neighborhoods get everything. To promise every neighborhood a share of its families, rounded up, give `--min-share`. To promise one place a number, fill in its `minimum`. A neighborhood with both gets the larger.

    tmp/stops example/neighborhoods.csv example/hosts.csv --stops 4 --max-trip 4 --van-load 300 --min-share 50 --extra 1

The summary then has a Shortfall, which is how many more families would have to be served to reach every minimum, and the report ends with:

    Short of their minimums
      Neighborhood  Minimum  Served  Shortfall
      North End          30       0         30
      Islandview         25       0         25

    Cost of the minimums
      Minimums  Served  Unserved  Shortfall  Average  Longest  Total miles
      With       1,040       300         55     2.01     3.75     2,088.30
      Without    1,060       280        100     1.83     3.75     1,943.20

    Gain from each extra stop
      Stops  Served  Unserved  Shortfall  Average  Longest  Total miles
          4   1,040       300         55     2.01     3.75     2,088.30
          5   1,200       140         25     1.85     3.75     2,214.30

      Stop 5 cuts the shortfall by 30, serves 160 more families, and adds 126.00 miles of travel.
        Open Conant School

"Without" is the plan that the same run gives with no minimums. Keeping a promise may take hosts that serve fewer families, as it does here, even when a stop is added. Capacities, the trip limit and pins never give way to a minimum.

**When not all minimums can be met, travel decides who falls short, so a lower share may spread the loads more evenly.** In the example with `--stops 4 --max-trip 8 --van-load 150`, a share of 75 leaves four neighborhoods with nothing, and a share of 40 is met everywhere.

## When the hosts are the very best
If there are 20,000 ways or fewer to choose the unpinned stops from the unpinned hosts, no other choice is better. To check your own list, leave out the skipped hosts, the pinned hosts and their stops, and count the rest:

| Unpinned stops | The plan is the best with up to this many unpinned hosts |
|-|-|
| 1 | 20,000 |
| 2 | 200 |
| 3 | 50 |
| 4 | 27 |
| 5 | 20 |
| 6 | 18 |
| 7 | 17 |
| Any number | 16 |

If most hosts get a stop, look up the number that get none instead, so 23 stops among 27 hosts count as 4. Each extra stop's plan is counted by itself. With 25 unpinned hosts and 4 unpinned stops, the plan is the best, but the ones priced for a fifth and a sixth stop may not be.

If any plan that's printed or priced has over 20,000 ways, the report ends with a line that gives the fewest and the most stops among such plans:

    Better hosts may exist for 5 to 6 stops, since there are over 20,000 ways to choose them.

That covers the "Without" plan too. It doesn't mean that better hosts do exist, only that not every choice was considered. **Be wary of a gain or a cost that involves those plans,** since other hosts might do as well without the extra stop. Pinning or skipping hosts leaves fewer ways.

## How it plans
A trip is measured along a street grid, as miles north or south plus miles east or west, and not along real roads.

Starting from the pinned stops, it adds one stop at a time, at the host that helps most. Each time, it alternates between assigning families by least-cost flow and moving each unpinned stop to the weighted median of its users, and settles the stops on the nearest free hosts. It then swaps stops to other hosts while that helps, starting both from the settled hosts and from the earlier ones, and keeps the better plan. With minimums it also runs the whole search without them, and swaps from those hosts if they're better.

Within the limit above, it then goes through every choice of hosts, skipping those that can be shown to be no better. Of equally good choices, it takes one that closes the fewest hosts. Beyond the limit there's only the local search, so a better choice can exist, even one that has less shortfall or serves more families.

Last, each plan's families are assigned just as they would be if only its stops were pinned. Equally good assignments are settled by the order of the rows, so reordering a sheet can change who goes without.

On four cores, 8 stops and 2 extra take about 0.3 s for 200 neighborhoods and 16 or 60 hosts, and 3 to 7 s for 900 and 150. Minimums take two to six times as long, which was at most 23 s in drawn cities of that larger size. The time grows steeply with the stops, and 20 of them take about 30 s in that city with no minimums, and 75 s with them.

## What's proved, checked and tested
The proofs start from the neighborhoods and hosts as they were read, and from each trip as it was measured. They cover runs that finish, and don't rule out a panic.

**Checked on every plan as the program runs.** It's proved that no plan gets past the check if it breaks one of these, and the program would panic instead of printing it:
- Every family is assigned to one stop or counted as unserved.
- No stop exceeds its capacity.
- Nobody is assigned a trip beyond the limit.
- No assignment to the same stops is better, so none has less shortfall. It follows that nobody goes without while a stop in reach has room, and that no stop takes a neighborhood past its minimum while another in its reach is short.

Wherever a rule below calls a plan better or worse, its proof rests on that check.

**Proved of skips:**
- No plan that's printed or priced has a stop at a skipped host, and that includes the "Without" plan.
- Only the hosts that you name are skipped. Stops are chosen from all the others, which keep the order of their rows.
- A name is refused just when it isn't in the sheet or its host is pinned, so a skip never drops a pin.

Two things are only tested: which spellings count as the same name, and that skipping a host gives exactly the plans that deleting its row does.

**Proved of the plans,** where "the hosts" are those that aren't skipped:
- Stops are only at listed hosts, no host has two, and every pinned host has one.
- The plan has as many stops as were asked for, and each extra plan has one more, as far as `--extra` and the hosts go. A number of stops from 1 up is refused only if there are too few hosts or too many pins.
- The trip limit is the one that was given, no capacity is above the van load, and no minimum is below the share.
- With 20,000 ways or fewer to choose a plan's hosts, no other choice is better, however its families are assigned.
- The plan that's priced for an extra stop is the one that asking for that many stops gives.
- An extra stop never makes the plan worse.
- Two plans with the same stops have the same assignments, whichever stops are pinned, if the neighborhoods, their minimums, the limit and the hosts' places and capacities are the same. That includes the priced plans and the "Without" plan.
- The "Without" plan has the hosts that the search gives with every minimum at 0, and however many ways there are, the "With" plan is never worse.

**Proved of the step that adds a stop:**
- It closes a host only if moving any one of the newly opened stops back there would be worse.
- With 20,000 ways or fewer, no equally good choice closes fewer hosts.
- Its plan is at least as good as the one that comes of moving stops to their medians, settling them and swapping.

With no minimums, those three are proved of the plans in the report too. With minimums, it's only tested that the report uses this step's hosts.

**Proved of moving the stops:**
- The step that moves a stop puts it at a weighted median of its users, and the moving ends only when no such step would help an unpinned stop. Listing a stop's users, and the flows and scores of the choices that the local search merely tries, are only tested.
- Each unpinned stop in turn settles on the nearest host that has no other stop.
- The weighted median of positions along a line makes the total distance to them shortest.

**Proved of the report:**
- A run that exits with 0, other than for `--help`, has printed the report of those plans and nothing else.
- Its tables have a row for each stop, each skipped host, each assignment, each neighborhood with unserved families, each one with a shortfall, each priced plan, and the plans with and without minimums, with that row's own names and figures.
- The served and the unserved add up to all the families. Averages are right to the nearest hundredth, and they and the longest trips cover just the served families.
- The reason that's picked for unserved families fits the hosts, skipped hosts and stops within their reach.
- Each extra stop's remark gives the difference in shortfall, families and miles from the plan before. If it gains anything, there's a line for each host to open or close, and for no other.
- Every plan that's printed or priced either has the best hosts, or has a number of stops in the range that the last line warns of. Both ends of that range are plans with over 20,000 ways, and with no such plan there's no line.
- The stops, the skipped hosts, each neighborhood's assignments, the Open lines and then the Close lines are each in the order of the hosts' rows.

These stop at the tables' cells, the remarks' lines and the two ends of the warning's range. Laying those out, writing miles as decimals, and the titles, headings and wording are only tested.

**Only tested:**
- The flow solver's answer always passes the check. It's also compared with trying every assignment, and with a general flow solver.
- How good the local search's choice of hosts is, which is compared with trying every choice in small cities, and how other ties are broken.
- Measuring trips, and reading the options and the files, including the pins, the hosts' own capacities and each neighborhood's minimum.
- That no row is lost inside another's cell, that a heading like `minimums` is refused, and the spacing of names.
- That every row that's read is passed on to the planning, and the message and exit code of each refusal.
