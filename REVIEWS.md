# Reviews

## 2027-01-08, at 3140526 (after `--skip`)
**No bug found.**

### What was tried
- 6,000 small drawn cities, with ties, pins, skips, minimums, counts up to 4,294,967,295, and limits equal to a trip or just under it. Every plan's shortfall, families and miles matched a separate solver that tries every choice of hosts. Refusals, the "Without" row, the reasons for going unserved and the first extra stop's Open and Close lines were right too, and skipping matched deleting the rows.
- Sheets with a byte-order mark, other line ends and encodings, stray quotes, odd numbers, the same content twice, or the end cut off. Also a pipe, a link, a folder, and the report as input.
- Skips with accents, commas, line breaks, invisible characters and blank names, skipping every host, and the edges of each option.
- 1,500 drawn cities of up to 150 neighborhoods, most near 20,000 ways, on grids, lines and clusters. None panicked or took over 6 s. 20,000 neighborhoods with 20 hosts took 9 s, and 5,000 hosts took 5 s.
- README.md's example runs, which match.

### For the owner to decide
README.md or NOTES.md allows each of these, but they could hurt a user.

1. **Beyond 20,000 ways, a plan can leave out families that other hosts would serve, and the report doesn't say so.** Take example/neighborhoods.csv, and 35 unpinned hosts `Hij` with blank capacities, at latitude 42.31 + 0.03i and longitude -83.25 + 0.05j, for i from 0 to 4 and then j from 0 to 6. `--stops 5 --max-trip 3 --van-load 300` serves 1,170, and says that a sixth stop would serve 60 more. Adding `--skip H44` serves those 1,230 with five stops. In 10 of 300 drawn cities with 30 hosts and 5 stops, some skip gave less shortfall or served more. Should the report say when its hosts may not be the best?
2. **A misspelled `minimum` heading drops that column's promises without a word.** With the heading `minimums`, the run exits with 0 and plans as if there were none, since other columns are ignored. `pinned` is guarded against the same slip.
3. **When minimums can't all be met, some neighborhoods get nothing.** As README.md warns, the example with `--stops 4 --max-trip 8 --van-load 150 --min-share 75` leaves four with nothing, though a share of 40 is met everywhere.
4. **A pinned host can't be skipped.** This is the open question in NOTES.md. Staff have to edit the sheet and remember to undo it, which is what the ticket set out to end.
5. **A damaged sheet that's still valid CSV loses families without a word.** If two rows in a hand-typed notes column each hold just a ditto mark (`"`), everything between the marks is one cell, and the second row is gone, even a pinned host's. A file cut off inside its last number, so that `30` ends as `3`, is read as it stands.
6. **Twenty stops can take minutes.** With 900 neighborhoods of 0 to 20 families and 150 hosts drawn evenly over Detroit, `--stops 20 --max-trip 8 --van-load 225` took 51 s on four cores, and 197 s with `--min-share 50`. README.md gives about 30 s and 75 s for its own city of that size. With 8 stops, the slowest run took 21 s.
