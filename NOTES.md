# Notes

## Open questions
- **Who goes without when the loads run short?** The spec asks for a least-cost flow, so a plan serves as many families as it can, and then makes their total travel as short as it can. That leaves out the families who live farthest from a stop, and the same ones every week. Should a shortage be spread over the neighborhoods instead?
- **Whose is a stop's capacity?** Here it's the host's own capacity or one van load, whichever is smaller. The van is taken to reload for each stop, so an extra stop brings an extra load.
- **How is a trip measured?** There's no road map in the input, so it's one way along a street grid: miles north or south, plus miles east or west. That's the distance that a weighted median makes shortest. It overstates a trip along a diagonal avenue, and knows nothing of rivers or freeways.
- **Does the choice of hosts have to be the very best?** The spec's method is a local search. With 20 random neighborhoods, 11 hosts and 2 to 6 stops, 5 plans in 750 served fewer families than the best hosts would, at worst 1,036 against 1,079. A miss also skews the gain that's shown for the stops on either side of it. Should every choice be tried when there are few enough hosts?

## Rules that must always hold
1. Every family is assigned to one stop or counted as unserved.
2. No stop is sent more families than its capacity.
3. Nobody is assigned a trip beyond the stated limit.
4. Stops end up only at listed hosts, one to a host, and there are as many as we asked for.
5. A pinned stop never moves.
6. No family goes unserved, and no mile is traveled, that a better assignment to the same stops would avoid.
7. The gain shown for an extra stop is what we get if we ask for that many stops, and an extra stop never serves fewer families.
8. An extra stop moves the others only if that beats just adding it, and never closes a host that would do as well as one that it opens.

## Other rules
- A neighborhood's families may be split among stops. Each family goes to one.
- A trip is rounded up to a hundredth of a mile, and may equal the limit. Coordinates are read to a millionth of a degree.
- Averages, longest trips and total miles cover only the served families, and an average is rounded to the nearest hundredth, with a half going up. With nobody served, an average or a longest trip is shown as "-".
- The same input always gives the same plan. If rule 8 leaves a tie, the plan that was found first is kept, and hosts are tried in the order of their rows.
- Every stop that's asked for is placed, even if nobody would use it.
- An extra stop's hosts to open and close are listed only if it serves more families or saves miles.
- Asking for more stops than there are hosts, or fewer than are pinned, is refused. Extra stops are priced only as far as the hosts go.
- Columns may be in any order and any case, and other columns and blank rows are ignored. A row is blank if it has only commas and spaces, and it may be above the header. Every other row needs one cell for each heading.
- A column that's used can't be there twice. `capacity` and `pinned` have to be there even if they're blank, so that a misspelled heading can't drop a pin.
- `pinned` is yes, y, true or 1, or else no, n, false, 0 or blank, in any case. Anything else is refused.
- A file needs at least one row. Its names can't be blank or repeated, whatever their case.
- Invisible characters, such as zero-width spaces and direction marks, count for nothing in a heading or a cell, and any run of spaces counts as one. So names that differ only in those are repeats.
- Family counts, capacities and the van load are whole numbers from 0 to 4,294,967,295.
