# Notes

## Rules that must always hold
One plan is better than another if it has less shortfall, then if it serves more families, and then if it has less travel. A neighborhood's shortfall is how many more of its families would have to be served to reach its minimum, and a plan's is the sum over every neighborhood, in reach or not. Rules 1 to 4 never give way to a minimum.

1. Every family is assigned to one stop or counted as unserved.
2. No stop is sent more families than its capacity.
3. Nobody is assigned a trip beyond the stated limit.
4. Stops end up only at listed hosts, one to a host, and there are as many as we asked for. A pinned stop never moves.
5. No plan that's printed or priced has a stop at a skipped host. The stops are chosen as if its row weren't there.
6. No other assignment to the same stops is better, so nobody goes without while a stop in reach has room.
7. The same stops get the same assignments, whichever of them are pinned.
8. Every plan that's printed or priced has the best hosts if there are 20,000 ways or fewer to choose its unpinned stops from the unpinned hosts that aren't skipped. Otherwise the report's last line covers it. Each plan is counted by itself, and every other rule holds on both sides of that limit and across it.
9. A plan is never worse than the one that the same run gives with no minimums.
10. The gain shown for an extra stop is what we get if we ask for that many stops with the same skips, and an extra stop never makes the plan worse.
11. An extra stop moves the others only if that beats just adding it, and never closes a host that would do as well as one that it opens.
12. A whole row is never lost inside another row's cell.

## Other rules

### Planning
- A neighborhood's families may be split among stops.
- Every stop that's asked for is placed, even if nobody would use it.
- A trip is rounded up to a hundredth of a mile, and may equal the limit. Coordinates are read to a millionth of a degree.
- The same input always gives the same plan. Where rule 8 leaves equally good choices of hosts, the plan closes the fewest hosts of the plan with one stop fewer. Any other tie goes to the plan that was found first. The search by medians and swaps goes first, then the hosts of the plan with no minimums, and hosts are tried in the order of their rows.

### The report
- Total miles cover only the served families. An average is rounded to the nearest hundredth, with a half going up. With nobody served, an average or a longest trip is shown as "-".
- If every minimum is 0, however that comes about, the report says nothing of minimums.
- The shortfall in the "Without" row is measured on the assignments that would be printed with no minimums, which take no account of them.
- An extra stop's hosts are listed only if its plan is better than the one before, with the Open lines before the Close lines.
- The Open lines, the Close lines, the skipped hosts and each neighborhood's assignments are in the order of the hosts' rows.
- Skipped hosts are listed once each, and spelled as in the sheet, apart from their spacing.
- Unserved families get the reason "only skipped hosts are within the limit" if some host is within it and all such hosts are skipped, whatever their capacities.

### The sheets
- Columns may be in any order and any case. Other columns are ignored, unless README.md says that they're refused. A column that's used can't be there twice, and `capacity` and `pinned` have to be there even if they're blank, so that a misspelled heading can't drop a pin.
- A row that has only commas and spaces is ignored, even above the header. A sheet needs at least one other row below its header, and each needs one cell for each heading.
- Invisible characters, such as zero-width spaces and direction marks, count for nothing in a heading or a cell. Any run of Unicode spaces and line breaks counts as one space, even if it has no-break spaces, or invisible characters that stand alone between its spaces.
- A sheet's names can't be blank or repeated. Names that differ only in case, spacing or invisible characters are repeats.
- `pinned` is yes, y, true or 1, or else no, n, false, 0 or blank, in any case. Anything else is refused.
- Family counts, capacities and the van load are whole numbers from 0 to 4,294,967,295.
- In the search for a stray quote mark, blank headings count toward the commas that a row needs, and a line break is an LF or a CR.
- Only one mistake is reported. A stray quote mark comes before any other mistake in its row or header, a missing column before a heading that starts with "min", the first such heading before the others, and a mistake in either sheet before one in a skip.
