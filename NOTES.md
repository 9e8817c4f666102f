# Notes

## Open questions
- **Who goes without when the loads run short?** The spec asks for a least-cost flow, so a plan serves as many families as it can, and then makes their total travel as short as it can. That leaves out the families who live farthest from a stop, and the same ones every week. Should a shortage be spread over the neighborhoods instead?
- **Whose is a stop's capacity?** Here it's the host's own capacity or one van load, whichever is smaller. The van is taken to reload for each stop, so an extra stop brings an extra load.
- **How is a trip measured?** There's no road map in the input, so it's one way along a street grid: miles north or south, plus miles east or west. That's the distance that a weighted median makes shortest. It overstates a trip along a diagonal avenue, and knows nothing of rivers or freeways.

## Rules that must always hold
1. Every family is assigned to one stop or counted as unserved.
2. No stop is sent more families than its capacity.
3. Nobody is assigned a trip beyond the stated limit.
4. Stops end up only at listed hosts, one to a host, and there are as many as we asked for.
5. A pinned stop never moves.
6. No family goes unserved, and no mile is traveled, that a better assignment to the same stops would avoid.
7. The gain shown for an extra stop is what we get if we ask for that many stops, and an extra stop never serves fewer families.
