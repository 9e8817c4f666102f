# stops

A Detroit diaper bank can send its van to only a few pickup stops each week. This command helps the bank's staff choose them. You give it a sheet of neighborhoods and a sheet of willing hosts, such as churches and clinics. It tells you which hosts to use, where each neighborhood's families should go, who would be left out, and what one more stop would gain.

It serves as many families as it can, and then keeps their total travel as low as it can. If you promise some neighborhoods a minimum, it puts those promises ahead of both. Where this page calls a plan better or worse, it goes by the same priorities.

## Making a plan
Save both sheets as UTF-8 CSV files with a header row, and give coordinates in decimal degrees. The folder example/ has a pair with made-up hosts and counts. The neighborhoods begin like this:

    name,latitude,longitude,families
    Brightmoor,42.3930,-83.2490,140
    Warrendale,42.3480,-83.2290,160
    Grandmont,42.3900,-83.2110,60

The hosts begin like this:

    name,latitude,longitude,capacity,pinned
    Vernor Clinic,42.3130,-83.1190,,yes
    Fenkell Church,42.4010,-83.2440,200,
    Joy Road Center,42.3580,-83.2230,,

A host with `yes` under `pinned` always gets a stop. Each stop gets its own van load, and serves at most that load or its host's capacity, whichever is smaller. A blank capacity means one van load.

Build the command, and ask for four stops, with trips of up to 4 miles and supplies for 300 families at each:

    stet build -o tmp/stops
    tmp/stops example/neighborhoods.csv example/hosts.csv --stops 4 --max-trip 4 --van-load 300

It prints this report:

    Plan for 4 stops (trips are in miles, one way)
      Families served    1,060
      Families unserved    280
      Average trip        1.83
      Longest trip        3.75
      Trip limit          4.00

    Stops
      Host             Families  Capacity  Average  Longest  Pinned
      Vernor Clinic         290       300     1.05     1.68  yes
      Joy Road Center       300       300     2.10     3.75  no
      Dexter Pantry         170       300     1.21     2.64  no
      Gratiot Hall          300       300     2.67     3.41  no

    Assignments
      Neighborhood    Families  Trip  Stop
      Brightmoor            80  3.75  Joy Road Center
      Warrendale           160  1.00  Joy Road Center
      Grandmont             60  2.83  Joy Road Center
      Dexter-Linwood       110  0.43  Dexter Pantry
      Springwells          170  0.61  Vernor Clinic
      Chadsey Condon       120  1.68  Vernor Clinic
      North End             60  2.64  Dexter Pantry
      Banglatown           130  3.34  Gratiot Hall
      Osborn               150  2.00  Gratiot Hall
      Morningside           20  3.41  Gratiot Hall

    Unserved
      Neighborhood  Families  Why
      Brightmoor          60  the stops within the limit are full
      Bagley              70  no stop is within the limit
      Islandview          50  no stop is within the limit
      Morningside        100  the stops within the limit are full

    Gain from each extra stop
      Stops  Served  Unserved  Average  Longest  Total miles
          4   1,060       280     1.83     3.75     1,943.20
          5   1,200       140     1.85     3.75     2,214.30
          6   1,260        80     1.59     3.41     2,004.90

      Stop 5 serves 140 more families, and adds 271.10 miles of travel.
        Open Livernois Library
        Open Conant School
        Close Dexter Pantry
      Stop 6 serves 60 more families, and saves 209.40 miles of travel.
        Open Fenkell Church

A trip is measured along a street grid, as miles north or south plus miles east or west, and not along real roads. Averages and longest trips cover only the families who are served. Stops and neighborhoods are listed in the order of their rows.

| Option | What it sets |
|-|-|
| `--stops N` | This is how many stops the van makes, counting the pinned ones. It's required, and can't be more than the hosts or fewer than the pins. |
| `--max-trip MILES` | This is the longest one-way trip, with up to two decimal places. It's required. |
| `--van-load FAMILIES` | This is the most families that the van can supply at one stop. It's needed if any capacity is blank. |
| `--min-share PERCENT` | This is the share of its families that each neighborhood is promised, as a whole number from 0 to 100. The default is 0. |
| `--extra N` | This is how many extra stops to price, as far as the hosts go. The default is 2. |
| `--skip HOST` | This is a host that can't take the van this week. Give it once for each such host. |

**If a few trips are long, try a lower `--max-trip`.** Only the total travel is kept low, so a few families may be sent far to save others a little. In the example with `--stops 6 --van-load 300`, a limit of 8 gives a longest trip of 6.82, and a limit of 6 serves as many with 4.97.

**Unpinned stops may move when one is added.** To price one more stop with today's left where they are, pin them all. Pinning them doesn't change who goes without, but reordering a sheet can, since ties are settled by the order of the rows.

The command exits with 0 for a plan, even one that leaves families unserved or falls short of a minimum, with 2 for a mistake in the options or the files, and with 3 if the output can't be written. A closed pipe, as after `| head`, ends it quietly with 141.

## Taking care with the sheets
The command refuses a sheet in which it finds a mistake, and gives the line. These cases need your attention:
- **A stray quote mark could swallow a row,** as two ditto marks (`"`) in a column of notes do. So a cell anywhere in either sheet is refused if it has a line break and enough commas for a row, which is one fewer than the headings, or more. The message gives the line where its row starts. A real note like that is refused too, so take out its line breaks or some commas. A swallowed row that was short of cells can still go unnoticed.
- **A file that's cut off inside its last number can't be noticed.** If `30` ends as `3`, it's read as 3.
- **A misspelled `minimum` heading could drop your promises.** So if the neighborhoods have no `minimum` column, any heading that starts with "min", in any case, is refused. To keep a column such as `minors`, rename it or add a `minimum` column, which may be blank. Other slips, such as `mnimum`, aren't noticed, and nor is any heading beside a `minimum` column.
- **Some characters in a name can't be shown.** The report shows any run of spaces, tabs and line breaks as one space, and `--skip` takes that spelling. Other control characters, and codes that override the direction of text, are shown as `�`, so take those out of the sheet.

## Skipping a host for one week
When a host can't take the van, leave its row in the sheet and give its whole name to `--skip`. Case, runs of spaces and invisible characters don't matter, and neither does naming it twice.

    tmp/stops example/neighborhoods.csv example/hosts.csv --stops 4 --max-trip 4 --van-load 300 --skip "Gratiot Hall" --skip "conant school"

Every plan is chosen as if those rows weren't there, though a mistake in one is still refused. The report lists them below the stops, and says who can reach no other host, so that you know whom to call:

    Skipped hosts
      Conant School
      Gratiot Hall
    ...
    Unserved
      Neighborhood  Families  Why
      Brightmoor          60  the stops within the limit are full
      Bagley              70  no stop is within the limit
      Banglatown         130  only skipped hosts are within the limit
      Osborn             150  only skipped hosts are within the limit
      Islandview          50  no stop is within the limit

A skip is refused, with exit 2, if the name isn't in the sheet or too few hosts remain for `--stops`. **A pinned host can't be skipped,** since a pinned stop never moves. To skip one, unpin it in the sheet for that week.

## Promising a minimum
When loads run short, the nearest neighborhoods get everything. To promise every neighborhood a share of its families, rounded up, give `--min-share`. To promise one place a number, add a `minimum` column to the neighborhoods, and give that row a whole number up to its families. A blank cell promises nothing. A neighborhood with both gets the larger.

    tmp/stops example/neighborhoods.csv example/hosts.csv --stops 4 --max-trip 4 --van-load 300 --min-share 50 --extra 1

The summary then has a Shortfall, which is how many more families would have to be served to reach every minimum, and the report ends with:

    Short of their minimums
      Neighborhood  Minimum  Served  Shortfall
      North End          30       0         30
      Islandview         25       0         25

    Cost of the minimums
      Minimums  Served  Unserved  Shortfall  Average  Longest  Total miles
      With       1,040       300         55     2.01     3.75     2,088.30
      Without    1,060       280        100     1.83     3.75     1,943.20

    Gain from each extra stop
      Stops  Served  Unserved  Shortfall  Average  Longest  Total miles
          4   1,040       300         55     2.01     3.75     2,088.30
          5   1,200       140         25     1.85     3.75     2,214.30

      Stop 5 cuts the shortfall by 30, serves 160 more families, and adds 126.00 miles of travel.
        Open Conant School

"Without" is the plan that the same run gives with no minimums. Keeping a promise may take hosts that serve fewer families, as it does here, even when a stop is added. Capacities, the trip limit and pins never give way to a minimum.

**When not all minimums can be met, travel decides who falls short, so a lower share may spread the loads more evenly.** In the example with `--stops 4 --max-trip 8 --van-load 150`, a share of 75 leaves four neighborhoods with nothing, and a share of 40 is met everywhere.

## When the hosts are the very best
If there are 20,000 ways or fewer to choose the unpinned stops from the unpinned hosts, no other choice is better. To check your own list, leave out the skipped hosts, the pinned hosts and their stops, and count the rest:

| Unpinned stops | The plan is the best with up to this many unpinned hosts |
|-|-|
| 1 | 20,000 |
| 2 | 200 |
| 3 | 50 |
| 4 | 27 |
| 5 | 20 |
| 6 | 18 |
| 7 | 17 |
| Any number | 16 |

If most hosts get a stop, look up the number that get none instead, so 23 stops among 27 hosts count as 4. Each extra stop's plan is counted by itself. With 25 unpinned hosts and 4 unpinned stops, the plan is the best, but the ones priced for a fifth and a sixth stop may not be.

If any plan that's printed or priced has over 20,000 ways, the report ends with a line that gives the fewest and the most stops among such plans:

    Better hosts may exist for 5 to 6 stops, since there are over 20,000 ways to choose them.

That covers the "Without" plan too. It doesn't mean that better hosts do exist, only that not every choice was considered. **Be wary of a gain or a cost that involves those plans,** since other hosts might do as well without the extra stop. Pinning or skipping hosts leaves fewer ways.

With too many ways, the command relies on a quicker search. It adds one stop at a time, moves each unpinned stop to a host near the weighted median of its families, and swaps hosts for as long as that helps. That can miss hosts that would serve more families or leave less shortfall.

## How long it takes
On four cores, 8 stops and 2 extra take about 0.3 s for 200 neighborhoods and 16 or 60 hosts, and 3 to 7 s for 900 neighborhoods and 150 hosts. Minimums take two to six times as long. The time grows steeply with the stops, so 20 of them take about 30 s in a city of the larger size, and can take minutes with minimums.

## What you can rely on
The checks and proofs start from the sheets as they were read and the trips as they were measured. They cover runs that finish, and don't rule out a crash.

**These are checked on every plan as the program runs.** It's proved that a plan that breaks one would stop the program instead of being printed.
- Every family is assigned to one stop or counted as unserved.
- No stop is sent more families than its capacity, and nobody is sent beyond the trip limit.
- There's no better way to assign the families to the same stops, so nobody goes without while a stop in reach has room.

**These are proved.** Those that compare plans rest on that check.
- You get as many stops as you asked for, each at a different listed host. Every pinned host has one, and no skipped host does.
- The trip limit is the one that you gave, no stop's capacity is above the van load, and no minimum is below your share.
- Every plan has the best hosts, unless the report's last line warns of its number of stops.
- An extra stop's plan is the one that you'd get by asking for that many stops, and it's never worse than the plan before.
- An extra stop closes a host only if moving a newly opened stop back there would be worse.
- The same stops get the same assignments, whichever of them are pinned.
- The "Without" plan is the one that you'd get with no minimums, and the "With" plan is never worse.
- The report's rows have those plans' own names and figures, in the order of your sheets. Its reasons for going unserved and its lists of hosts to open and close fit the plans too.

**These are only tested.**
- The options and every row of both sheets are read correctly and reach the planning, including the pins, capacities and minimums. Mistakes are refused with the right message and exit code.
- Trips are measured correctly.
- `--skip` matches the spellings that it should, and gives the same plans as deleting the host's row.
- The check above never stops the program.
- Beyond 20,000 ways, the search still finds good hosts.
- The report's layout, headings, wording and decimals are right.

## Changing the program
src/main.stet has the command's steps, and each other module begins by saying what it does. Tests are in the .tests file that's named for their subject, and NOTES.md has the rules that a change has to keep. Before you commit, run `stet prove --thorough` and `stet test --thorough --scripts`.
