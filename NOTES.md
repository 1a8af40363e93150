# Notes

## Rules that must always hold
1. My unit never loses power for a neighbor's sake until it has saved its place or timed out.
2. A frozen unit gets the mildest reset that could work, and nothing is reset unless a unit is frozen.
3. Units that fail together under one hub cause a single hub reset, unless that's barred.
4. My unit's test time follows its serial number, whatever port it turns up on.
5. The report never counts time across a missed poll, a pause or a reset.
6. A unit that's beyond saving doesn't keep its neighbors from testing. But rule 1 outranks this one, so a
   frozen unit that changes hubs faster than its neighbors can save may keep them paused until it stays put.
7. A unit that answers at a known port is never taken for frozen, or left unasked before a cycle,
   because the listing left it out.
8. The report never shows a reset that failed as one that worked.
9. One freeze never has the same hub or strip cycled twice in a run.
10. A unit that's short of its hours is never put through more cycles for others than its limit.
11. Every planned unit is in the report, and is `met` only if it has its hours.
12. A unit that has never been seen never costs another an interruption.
13. No unit is retried before it has been given up for the whole of `--retry-after`.
14. One freeze is one interruption in the report, however often it's retried.
15. Without `--retry-after`, no unit is ever retried.
16. My row says `froze` before any reset that's for my unit's own sake.
17. Every climb gets past a reset that keeps failing, however often the unit moves.
18. No reset is ordered once the night is ending.

## Other rules
- A unit outside the plan joins the night when it's first listed, and never by answering. So one that
  never gets onto the bus is neither revived nor reported.
- Valid time is the time between two polls in a row at which the unit said that it was testing, however
  long the gap, as under Ctrl-Z. Time from before a freeze counts, though the unit may not have saved it.
- A unit is frozen after three missed polls in a row, and its interruption is dated from the third.
  Fewer cost it time, but aren't an interruption. Misses don't count during the boot time after a reset,
  which ends early once the unit is testing.
- A freeze lasts until the unit tests or finishes. In a run it shows `froze` exactly once, when the unit
  is first found frozen, which may be after a neighbor's cycle.
- A paused unit is resumed, even if someone paused it by hand. One that stays paused counts as frozen.
- `done` counts at whichever port it's heard, even from a unit that's held for a cycle or has an order in
  progress. A held unit is polled for that, except while an order is in progress.
- A unit that has said `done` is never asked to save, resumed or revived, and may be unplugged. Any
  other that's unplugged looks frozen, and climbs the whole ladder once.
- A finished unit that answers `testing` at a known port is testing again, listed or not, in any round.
  It's polled for that even during an order, but earns hours only once that order is over.
- While a good listing leaves out a known unit, even a finished one, every port where a unit has been seen
  or is planned, and where that listing shows none, is polled too. After a restart, the ports where units
  have been seen begin as each unit's last.
- A known unit that's left out counts as listed, for that round, at whichever port it answers. While
  it's held or has an order in progress, an answer counts only as it would from a listed unit, and shows
  where it is. One that's neither listed nor answering is off the bus.
- A unit that's off the bus skips the soft reset, and its port too if another unit is now there.
- In a chain of hubs, each is a rung, from the nearest up.
- Units fail together if both are frozen and neither has been reset yet. A frozen unit waits up to
  two more rounds for a neighbor that's missing polls. They go straight to the nearest hub above them all.
- If that doesn't help, each gets the milder resets that it skipped before anything wider.
- Each reset is tried once in a climb, even if the driver says that it failed. But if a soft reset or
  a port cycle fails, and the unit moves before its next reset, that one is sent once more, to the new
  port. Each gets one such repeat in a climb, and a retry is a new climb.
- A reset whose command fails or times out is shown as `hub cycle failed`, and so on, in every row that
  has it. Until the next round after its command ends, it's shown as `hub cycle ordered`. It stays that
  way if the reviver is killed first.
- A cycle counts as tried for every unit under it that didn't save, and for every one that froze and
  hasn't tested or finished since, even if it saved.
- Wherever a frozen unit moves, it skips a hub or a strip whose name has been cycled for it, until it
  tests or finishes. Otherwise it keeps its height on the ladder, counted up from its port, until it's
  retried. A rung that it skipped counts as tried once it has had a wider cycle.
- A unit with nothing left to try is given up. It's still polled, and counts again if it comes back.
  One that keeps freezing isn't given up, as long as each climb revives it.
- No hub or strip cycle waits for a command to a unit that's given up, missing or done, and no cycle
  waits for one to save. Such a unit is polled even during an order. It isn't asked to save until it
  says `testing`, even just after a reset, and is then waited for like any other.
- A save that fails is asked for again each round, until the save timeout.
- A neighbor that's off the bus is waited for until the save timeout, and the report shows it as asked.
  If it's back by then, it's sent a save, and has the whole timeout from that moment. So is one that
  moves or leaves the bus after it was sent a save, but only once for each cycle.
- A cycle that's waiting for saves is called off if its unit recovers, if the night ends, or once
  listings or polls have been failing to run for a whole save timeout. Each time that an outage calls
  one off, that limit doubles for the rest of the run. Within the limit, a frozen unit isn't resumed.
- The night is ending from the signal, or from when `--for` is up, even in the middle of a round. That
  round's answers still count, but it begins no reset or retry. A reset is ordered once it's logged so.
  It's then seen through, even if it has yet to start because the ledger is being saved or 64 others are
  running.
- A command that can't be started for lack of file descriptors is tried again, for up to the command
  timeout. A poll that can't be started at all is logged and counts as missed, but nothing on the rack
  is reset in that round.
- A listing with a bad line, or with a serial number or a place twice, is refused whole. At the start
  that's an error. Later on, every reset waits for a good listing. Meanwhile every known port is
  polled, and a paused unit is resumed at the port where it answers.
- If any round's listing failed or was refused, the report ends with how many did, across restarts, and
  the last reason in the log's words. The check at the start isn't a round.
- A name can't contain a space, a slash or an ASCII control character, or begin with `-` or `+`.
- An interruption lasts until the unit is testing or done, however many resets it takes.
- The report rounds hours down, and gives local times. Setting the clock during an interruption changes
  its length, which may then be negative, but not the hours.
- The ledger is saved after each round, and before any cycle for others starts. If that fails the night
  goes on, so a restart may then forget such a cycle. If the last save fails, the report is still printed
  and the exit code is 1.
- A restart keeps the ledger, earns nothing for the time that it was down, and starts each ladder again.
- The exit code is 0 even if units were given up, 1 for an error and 2 for a bad command line.

### With a plan
- HOURS is digits with at most one point, so `.5` will do, and `+8`, `1e1` and `8.0000` won't. A comment
  may be indented. A plan with no units is still a plan.
- A plan is read when the run starts, so editing the file later changes nothing.
- A planned unit is `missing` until it's listed or answers, even in a round whose listing failed. What's
  done to it until then is only logged. It then starts afresh, like any unit that has just joined.
- Once frozen, a missing unit gets one port cycle in each run and nothing else, and it never fails together
  with others. It doesn't get that while another unit is there: one that's listed or answers there, or was
  last seen there and isn't done, even if it has never joined the night. A port that another unit has left
  in this run isn't cycled until every unit that isn't done or missing is on the bus, since one that's off
  it may have been renumbered there.
- A missing unit stays frozen until it's seen, even while it may be booting from a cycle. So it's never
  waited for and bars no cycle, even with a LIMIT of 0, and no cycle counts toward its limit until then.
- Any other unit isn't frozen after a reset, until it has missed three more polls. In that time it can be
  protected, and a cycle that's ordered counts toward its limit.
- A later plan forgets a missing unit that it omits, and moves one that it expects elsewhere. A unit that
  has been seen keeps its row, its place and its count of cycles.
- A hub or strip cycle counts toward a unit's limit when it's ordered, if the unit is neither frozen nor
  done, with or without a plan. In a ledger from before plans, those are the ones that come straight
  after `saved` or `save timed out`.
- A unit is protected while it has reached its limit, is short of its hours, and is neither frozen nor
  done. Any cycle above the place where it was last seen is barred, even of a port. One that was waiting
  for saves is called off, in the first round whose listing and polls work.
- If the hub of units that fail together is barred, each climbs its own ladder.
- A frozen unit whose next rung is barred is `waiting`. It isn't given up, and doesn't delay the night's
  end. Its row gains `waiting for B` once for each wait, even if another unit takes over the bar. A wait
  ends when the bar lifts, or the unit is reset or is no longer frozen.

### With `--retry-after`
- A unit that has been given up for that long and is still frozen is retried, in the first round whose
  listing and polls work and in which it has no order in progress. One that's `missing` or `waiting` isn't.
- A retry starts the climb again from the mildest reset that can reach the unit, but skips each hub and
  strip that has been cycled for this freeze. It does cycle one that the unit has moved to. A retried unit
  has been reset, so it never fails together with others.
- The wait runs from the row's latest `given up` in this run. A cycle for a neighbor doesn't start it
  again, but the unit has to be found frozen after that cycle before it's retried.
- One freeze gets three retries at most in a run, and one that finds nothing to try still counts.
- A restart doesn't keep the option, the wait or the count.
