# Notes

## Open questions
- **How is the hardware reached?** The spec doesn't say, so the reviver runs a driver program that
  the rack's owner supplies.
- **Do units that fail together try their own resets first?** The spec asks both for the mildest
  reset and for a single hub reset. Here they go straight to the hub, as the likely culprit.
- **What is a valid test hour?** Here it's the time between two polls in a row at which the unit
  said that it was testing. Time that's in doubt doesn't count.

## Rules that must always hold
1. My unit never loses power for a neighbor's sake until it has saved its place or timed out.
2. A frozen unit gets the mildest reset that could work, and nothing is reset unless a unit is frozen.
3. Units that fail together under one hub cause a single hub reset.
4. My unit's test time follows its serial number, whatever port it turns up on.
5. The report never counts time in which my unit was frozen, paused or being reset.
6. A unit that's beyond saving doesn't keep its neighbors from testing.
