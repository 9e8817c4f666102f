# Reviews

## 2027-01-08, at 3140526 (after `--skip`)
**No bug found.**

### What was tried
- 6,000 small drawn cities, with ties, pins, skips, minimums, counts up to 4,294,967,295, and limits equal to a trip or just under it. Every plan's shortfall, families and miles matched a separate solver that tries every choice of hosts. Refusals, the "Without" row, the reasons for going unserved and the first extra stop's Open and Close lines were right too, and skipping matched deleting the rows.
- Sheets with a byte-order mark, other line ends and encodings, stray quotes, odd numbers, the same content twice, or the end cut off. Also a pipe, a link, a folder, and the report as input.
- Skips with accents, commas, line breaks, invisible characters and blank names, skipping every host, and the edges of each option.
- 1,500 drawn cities of up to 150 neighborhoods, most near 20,000 ways, on grids, lines and clusters. None panicked or took over 6 s. 20,000 neighborhoods with 20 hosts took 9 s, and 5,000 hosts took 5 s.
- README.md's example runs, which match.

### For the owner to decide
README.md or NOTES.md allows each of these, but they could hurt a user.

1. **Beyond 20,000 ways, a plan can leave out families that other hosts would serve, and the report doesn't say so.** Take example/neighborhoods.csv, and 35 unpinned hosts `Hij` with blank capacities, at latitude 42.31 + 0.03i and longitude -83.25 + 0.05j, for i from 0 to 4 and then j from 0 to 6. `--stops 5 --max-trip 3 --van-load 300` serves 1,170, and says that a sixth stop would serve 60 more. Adding `--skip H44` serves those 1,230 with five stops. In 10 of 300 drawn cities with 30 hosts and 5 stops, some skip gave less shortfall or served more. Should the report say when its hosts may not be the best?
2. **A misspelled `minimum` heading drops that column's promises without a word.** With the heading `minimums`, the run exits with 0 and plans as if there were none, since other columns are ignored. `pinned` is guarded against the same slip.
3. **When minimums can't all be met, some neighborhoods get nothing.** As README.md warns, the example with `--stops 4 --max-trip 8 --van-load 150 --min-share 75` leaves four with nothing, though a share of 40 is met everywhere.
4. **A pinned host can't be skipped.** This is the open question in NOTES.md. Staff have to edit the sheet and remember to undo it, which is what the ticket set out to end.
5. **A damaged sheet that's still valid CSV loses families without a word.** If two rows in a hand-typed notes column each hold just a ditto mark (`"`), everything between the marks is one cell, and the second row is gone, even a pinned host's. A file cut off inside its last number, so that `30` ends as `3`, is read as it stands.
6. **Twenty stops can take minutes.** With 900 neighborhoods of 0 to 20 families and 150 hosts drawn evenly over Detroit, `--stops 20 --max-trip 8 --van-load 225` took 51 s on four cores, and 197 s with `--min-share 50`. README.md gives about 30 s and 75 s for its own city of that size. With 8 stops, the slowest run took 21 s.

## 2027-01-08, at 6ec993e (a second look at the same code)
**No bug found.** The six points above are still open.

### What was tried
- 2,000 drawn cities with 21 to 55 hosts and 3 to 9 unpinned stops, so on both sides of 20,000 ways, with pins, skips, minimums, and counts of 1 beside counts of a billion. In each:
  - The plan and three extra stops matched a separate flow solver at the same hosts.
  - Each extra stop's row, and its Open and Close lines, matched a run that asked for that many stops.
  - Stops moved only if that beat pinning them and adding one, and no host was closed for nothing (rule 8, which with minimums is only tested). Hosts were closed in 573 of the cities.
  - The "Without" row matched a run with no minimums, and one core printed the same report as four.
- 949 timed cities of 200 to 900 neighborhoods near 20,000 ways. None panicked or took over 5 s.
- Cities built so that few choices can be ruled out, with evenly spread families, short limits, and 2 stops among 200 hosts. The slowest took 13 s. One stop among 20,000 hosts took 5 s, and 47 among 50 took 17 s.
- The sheets swapped, a "Total" row, longitudes without their minus signs, a host at 0,0, names with tabs, line breaks and wide characters, and repeated options.

### For the owner to decide
NOTES.md or README.md allows each of these too.

7. **A few families can be sent much farther to save next to nothing, since the longest trip counts for nothing below the limit.** The example with `--stops 6 --max-trip 8 --van-load 300` sends 20 Islandview families 6.82 miles. With `--max-trip 6`, the same stops serve everyone with a longest trip of 4.97, for 5.40 more miles in 2,287.80. Rounding alone can decide it. On longitude -83.1, put 10 families at each of 42.30 and 42.33, and hosts with a capacity of 10 at 42.33 and 42.36. `--stops 2 --max-trip 5` gives trips of 4.15 and 0.00, though 2.08 for everyone is the same distance before rounding. Should README.md suggest trying a lower limit?
8. **"Cost of the minimums" can credit the minimums with a gain that's really a miss by the search.** This follows from point 1. With that point's 35 hosts, `--stops 7 --max-trip 4 --van-load 200 --min-share 75` shows 1,340 served with minimums and 1,290 without. The run with no minimums leaves out Islandview's 50 and says that an eighth stop would serve them, though seven can. "With" served more in 3 of the 2,000 drawn cities.
9. **Pinning today's stops can change who goes without.** README.md suggests pinning them to price one more. The totals stay the same, but ties can fall another way. That changed the assignments in 28 of the 2,000 cities, who was unserved in 5, and the longest trip in 3 (once from 9.89 to 8.72).
10. **Asking for a stop at every host is slow, though there's only one choice.** This is point 6 at its worst. In a city of that size, `--stops 150 --max-trip 4 --van-load 60` hadn't finished after 400 s, and took 0.1 s with every host pinned. For 200 neighborhoods and 60 hosts, it took 24 s. It isn't counted as a bug, since SPEC.md is for a few stops.
11. **A name with a line break in its cell can't be copied from the report to `--skip`.** The report shows the break as `�`, and that spelling is refused with exit 2. Typing a space there works.
