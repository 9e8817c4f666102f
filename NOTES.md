# Notes

## Open questions
None.

## Rules that must always hold
1. Every family is assigned to one stop or counted as unserved.
2. No stop is sent more families than its capacity.
3. Nobody is assigned a trip beyond the stated limit.
4. Stops end up only at listed hosts, one to a host, and there are as many as we asked for.
5. A pinned stop never moves.
6. No shortfall is left, no family goes unserved, and no mile is traveled, that a better assignment to the same stops would avoid.
7. The gain shown for an extra stop is what we get if we ask for that many stops with the same skips, and an extra stop never makes the plan worse.
8. An extra stop moves the others only if that beats just adding it, and never closes a host that would do as well as one that it opens.
9. If there are 20,000 ways or fewer to choose a plan's unpinned stops from the unpinned hosts that aren't skipped, no other choice is better. Each plan is counted by itself, and rules 7 and 8 hold on both sides of that limit and across it.
10. However many ways there are, a plan is never worse than the one that the same run gives with no minimums.
11. Nobody goes without while a stop in reach has room.
12. No plan that's printed or priced has a stop at a skipped host. The stops are chosen as if its row weren't there.
13. A whole row is never lost inside another row's cell.
14. Every plan that's printed or priced either has the best hosts or is covered by the report's last line.
15. The same stops get the same assignments, whichever of them are pinned.

In all of these, the better plan has less shortfall, then more families served, and then less travel. A neighborhood's shortfall is how many more of its families would have to be served to reach its minimum, and a plan's is the sum over every neighborhood, in reach or not. Rules 1 to 5 never give way to a minimum.

## Other rules
- A stop's capacity is the smaller of its host's and one van load, and each stop brings its own load.
- Trips are measured one way along a street grid.
- A neighborhood's minimum is the larger of its `minimum` cell and `--min-share` percent of its families, rounded up. The column is optional, and a blank cell is 0. A cell above the row's families is refused.
- If every minimum is 0, however that comes about, the report says nothing of minimums.
- The "Without" row is the plan with no minimums just as it would be printed. Its shortfall is measured on those assignments, which take no account of the minimums.
- A neighborhood's families may be split among stops. Each family goes to one.
- A trip is rounded up to a hundredth of a mile, and may equal the limit. Coordinates are read to a millionth of a degree.
- Averages, longest trips and total miles cover only the served families, and an average is rounded to the nearest hundredth, with a half going up. With nobody served, an average or a longest trip is shown as "-".
- Where rule 9 leaves equally good choices, the plan is one that closes the fewest hosts of the plan with one stop fewer.
- The same input always gives the same plan. If a tie between choices of hosts is still left, the plan that was found first is kept. The search by medians and swaps goes first, then the hosts of the plan with no minimums, and hosts are tried in the order of their rows.
- Stops are listed in the order of their hosts' rows: in the table of stops, among one neighborhood's assignments, and among an extra stop's Open lines and its Close lines. Open lines come first.
- Every stop that's asked for is placed, even if nobody would use it.
- An extra stop's hosts to open and close are listed only if it cuts the shortfall, serves more families or saves miles.
- Asking for more stops than there are hosts left after any skips, or fewer than are pinned, is refused. Extra stops are priced only as far as those hosts go.
- `--skip` takes a whole name, compared as the sheet's names are, and naming a host twice is the same as once. A name that isn't in the sheet is refused, and so is a pinned host's.
- A skipped row is still read, and a mistake in either sheet is reported before a mistake in a skip.
- Skipped hosts are listed after the table of stops, once each, in row order and spelled as in the sheet, apart from its spacing.
- Unserved families get the reason "only skipped hosts are within the limit" if some host is within it and all such hosts are skipped, whatever their capacities.
- Columns may be in any order and any case, and blank rows are ignored, as are other columns that README.md doesn't say are refused. A row is blank if it has only commas and spaces, and it may be above the header. Every other row needs one cell for each heading.
- A stray quote mark is looked for before any other mistake in its row, and in the header too. Blank headings count toward the commas that a row needs, and a line break is an LF or a CR.
- A column that's used can't be there twice. `capacity` and `pinned` have to be there even if they're blank, so that a misspelled heading can't drop a pin.
- If several headings are refused for starting with "min", the first is quoted. A missing column is reported before that.
- `pinned` is yes, y, true or 1, or else no, n, false, 0 or blank, in any case. Anything else is refused.
- A file needs at least one row. Its names can't be blank or repeated, whatever their case.
- Invisible characters, such as zero-width spaces and direction marks, count for nothing in a heading or a cell, and any run of spaces counts as one. So names that differ only in those are repeats.
- When a name is printed, any Unicode space or line break counts as a space, even a no-break one. Invisible characters that stand alone between spaces are part of the run.
- Family counts, capacities and the van load are whole numbers from 0 to 4,294,967,295.
