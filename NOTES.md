# Notes

## Rules that must always hold
1. My unit never loses power for a neighbor's sake until it has saved its place or timed out.
2. A frozen unit gets the mildest reset that could work, and nothing is reset unless a unit is frozen.
3. Units that fail together under one hub cause a single hub reset, unless that's barred.
4. My unit's test time follows its serial number, whatever port it turns up on.
5. The report never counts time across a missed poll, a pause or a reset.
6. A unit that's beyond saving doesn't keep its neighbors from testing, except where rule 1 requires it.
   One that has never been seen never costs another an interruption.
7. A unit that answers at a known port is never taken for frozen, or left unasked before a cycle,
   because the listing left it out.
8. The report never shows a reset that failed as one that worked.
9. One freeze never has the same hub or strip cycled twice in a run.
10. A unit that's short of its hours is never put through more cycles for others than its limit.
11. Every planned unit is in the report, and is `met` only if it has its hours.
12. A unit is retried only with `--retry-after`, and only once it has been given up for all of that time.
13. One freeze is one interruption in the report, however often it's retried. In a run its row says
    `froze` exactly once, before any reset that's for the unit's own sake.
14. Every climb gets past a reset that keeps failing, however often the unit moves.
15. No reset is ordered once the night is ending.

## Other rules
These are the ones that neither SPEC.md nor README.md gives.

### Finding the units
- A unit outside the plan joins the night when it's first listed, and never by answering.
- A port is *known* if a unit has been seen or is planned there. After a restart, the ports where units
  have been seen begin as each unit's last.
- While a good listing leaves out a known unit, even a finished one, every known port that it shows as
  empty is polled too. The unit counts as listed, for that round, at whichever port it answers. One
  that's neither listed nor answering is *off the bus*.
- A listing with a bad line, or with a serial number or a place twice, is refused whole. At the start
  that's an error, and isn't counted in the report. Later on, every known port is polled until there's a
  good listing, and a paused unit is resumed at the port where it answers.
- A name can't contain a space, a slash or an ASCII control character, or begin with `-` or `+`.

### Polls
- A paused unit is resumed, even if someone paused it by hand. Its first `paused` isn't a missed poll.
- A round off the bus is a missed poll, so a unit that's unplugged before it's done climbs the whole
  ladder once. Misses don't count during the boot time after a reset, which ends early once the unit is
  testing.
- A command that can't be started for lack of file descriptors is tried again, for up to the command
  timeout. A poll that can't be started at all is logged and counts as missed, but nothing on the rack
  is reset in that round.
- A neighbor is *held* from when it's asked to save until the cycle starts or is called off. While a unit
  is held or has an order in progress, its answers neither earn it time nor count against it. But `done`
  counts from any unit at any port, and a held unit is polled for that, except during an order.
- A finished or given-up unit that answers `testing` at a known port is testing again, in any round. If it
  has an order in progress, it earns hours only once that's over.

### The climb
- A freeze lasts until the unit tests or finishes. One that keeps freezing isn't given up, as long as each
  climb revives it.
- A unit that's off the bus skips the soft reset, and its port too if another unit is now there.
- Units fail together if both are frozen and neither has been reset yet. A frozen unit waits up to two
  more rounds for a neighbor that has begun to miss polls. They go to the nearest hub above them all, and
  if that doesn't help, each gets the milder resets that it skipped before anything wider.
- Each reset is tried once in a climb, even if the driver says that it failed. The one repeat that README.md
  gives needs the unit to move before its next reset, and each retry is a new climb.
- A cycle counts as tried for every unit under it that didn't save, and for every one that's in a freeze,
  even if it saved. A hub or a strip that a unit skipped counts as tried once it has had a wider cycle.
- At most 64 orders run at once, and 64 more for units that are given up, missing or done. So slow resets
  can put off another unit's resume.

### Saving
- No cycle waits for a unit that's given up, missing or done to save, and it isn't asked, even just after
  a reset. Once it says `testing`, it's asked and waited for like any other.
- A save that fails is asked for again each round, until the save timeout.
- A neighbor that's off the bus is waited for until the save timeout, and the report shows it as asked.
  If it's back by then, it's sent a save, and has the whole timeout from that moment. So is one that
  moves or leaves the bus after it was sent a save, but only once for each cycle.
- A cycle that's waiting for saves is called off if its unit recovers, if the night ends, or once
  listings or polls have been failing to run for a whole save timeout. That's checked at the end of each
  round, so a listing that hangs keeps the neighbors paused for longer. Each time that an outage calls
  a cycle off, that limit doubles for the rest of the run. Within the limit, a frozen unit isn't resumed.

### The report
- Fewer than three missed polls cost a unit time, but aren't an interruption. A freeze is dated from the
  third, and may be noted only after a neighbor's cycle.
- An interruption lasts until the unit is testing or done, however many resets it takes.
- A reset's result replaces `ordered` in the next round after its command ends, in every row that has it.
- The count of failed listings runs across restarts, and the last reason is in the log's words.
- The report rounds hours down, and gives local times. Setting the clock during an interruption changes
  its length, which may then be negative, but not the hours.

### Stopping and restarting
- The night can end in the middle of a round, whose answers still count. A reset is ordered once it's
  logged so, and is then seen through, even if it has yet to start because the ledger is being saved or 64
  others are running.
- The ledger is saved after each round, and before any cycle for others starts. If that fails the night
  goes on, so a restart may then forget such a cycle. If the last save fails, the report is still printed
  and the exit code is 1.
- A restart earns nothing for the time that it was down, and starts each ladder, each wait for a retry and
  each count of retries again. A unit that was given up is still shown so during that climb.
- The exit code is 0 even if units were given up, 1 for an error and 2 for a bad command line.

### With a plan
- HOURS is digits with at most one point, so `.5` will do, and `+8`, `1e1` and `8.0000` won't. A comment
  may be indented. A plan with no units is still a plan.
- A plan is read when the run starts, so editing the file later changes nothing. A later plan forgets a
  missing unit that it omits, and moves one that it expects elsewhere. It changes nothing in the record of a
  unit that has been seen.
- A missing unit can be found by its answer even in a round whose listing failed. What's done to it until
  it's found is only logged, and it then starts afresh, like any unit that has just joined.
- A missing unit gets its port cycle once it's frozen, once in each run, and never fails together with
  others. Another unit is at that port if it's listed or answers there, or was last seen there and isn't
  done, even if it has never joined the night. A port that another unit has left in this run isn't cycled
  until every unit that isn't done or missing is on the bus, since one that's off it may have been
  renumbered there.
- A missing unit stays frozen until it's seen, even while it may be booting from a cycle. So it bars no
  cycle, even with a LIMIT of 0, and none counts toward its limit. Any other unit isn't frozen after a reset
  until it has missed three more polls, and in that time it can be protected.
- A hub or strip cycle counts toward a unit's limit when it's ordered, if the unit is neither frozen nor
  done, with or without a plan. In a ledger from before plans, those are the ones that come straight
  after `saved` or `save timed out`.
- Any cycle above the place where a protected unit was last seen is barred, even of a port. One that was
  waiting for saves is called off, in the first round whose listing and polls work.
- If the hub of units that fail together is barred, each climbs its own ladder.
- A `waiting` unit isn't given up, and doesn't delay the night's end. Its row gains `waiting for B` once
  for each wait, even if another unit takes over the bar. A wait ends when the bar lifts, or the unit is
  reset or is no longer frozen.

### With `--retry-after`
- A retry begins in the first round whose listing and polls work, and in which the unit has no order in
  progress. It starts from the mildest reset that can reach the unit, and counts even if there's none.
- A retried unit has been reset, so it never fails together with others.
- A cycle for a neighbor doesn't start the wait again, but the unit has to be found frozen after that cycle
  before it's retried.
