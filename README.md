# Test Rig Reviver

`reviver` watches a rack of prototype headphones through their overnight noise tests. When one
freezes, it climbs from a soft reset to cycling the unit's port, its hub and finally its power strip,
and has the healthy neighbors save their place first. In the morning it reports each unit's valid
test hours and interruptions.

    reviver run NIGHT --driver PROGRAM [--plan FILE] [--for 10h]   # watch the rack, and then report
    reviver report NIGHT                                           # report, during the night or after

NIGHT is a folder for the night's ledger, so use a new one each night. Running again with the same
folder carries on the same night. Without `--for`, it runs until Ctrl-C or SIGTERM. Either way it
orders no reset or retry after that moment, and sees through any that was already ordered before it
stops, unless you press Ctrl-C again.
`reviver run --help` lists the timings.

## Try it
This uses a pretend rack of five units, which needs Python 3.10.

    stet build
    export PRETEND_RACK=tmp/rack.json
    examples/pretend-rack freeze HP-1 hub
    examples/pretend-rack freeze HP-2 hub
    examples/pretend-rack freeze HP-5 port
    tmp/main run tmp/night --driver examples/pretend-rack --for 30s --poll-every 500ms --boot-time 1s

It logs what it does to standard error, and then prints a report like this:

    SERIAL  PLACE          VALID HOURS  INTERRUPTIONS  STATE
    HP-1    left/hub-a/3         0.007              1  testing
    HP-2    left/hub-a/2         0.007              1  testing
    HP-3    left/hub-a/1         0.007              1  testing
    HP-4    left/hub-b/1         0.008              0  testing
    HP-5    right/hub-c/1        0.006              1  testing

    SERIAL  INTERRUPTED AT       FOR  WHAT HAPPENED
    HP-1    2027-01-07 09:00:11   2s  froze, hub cycle
    HP-2    2027-01-07 09:00:11   2s  froze, hub cycle
    HP-3    2027-01-07 09:00:11   2s  asked to save, saved, hub cycle
    HP-5    2027-01-07 09:00:11   5s  froze, soft reset, port cycle

A reset that the driver refused, or that timed out, is shown as `hub cycle failed`, and so on. One
whose result isn't known, because it's still running or the reviver was killed, is `hub cycle ordered`.
If the listing failed in any round of the night, the report ends with a line such as this:

    The listing failed in 2 rounds, so resets had to wait. Last reason: serial number A is at two places

## The plan
With `--plan FILE`, the reviver knows which units to expect and what each one needs:

    # SERIAL PLACE HOURS LIMIT
    A left/hub-a/1 8 -
    B left/hub-a/2 7.5 2

HOURS is the valid time needed, with three decimals at most. LIMIT is how many hub or strip cycles the
unit may be put through for others, or `-` for no limit. A bad line stops the run before it begins. The
night keeps its plan, for `report` and for restarts, until a later `--plan` replaces it. The report's
first table then has two more columns:

    SERIAL  PLACE         VALID HOURS  INTERRUPTIONS  STATE    NEEDED  RESULT
    A       left/hub-a/1        8.000              0  testing   8.000  met
    B       left/hub-a/2        7.250              2  testing   7.500  short by 0.250
    C       left/hub-a/3        1.000              3  waiting       -  unplanned

A planned unit is `missing` until it's listed or answers. It may be a typing mistake, so it gets one
port cycle, unless another unit is there, and nothing wider.

A unit that has reached its limit is *protected* until it has its hours, except while it's frozen or
done. A cycle above it is barred. A frozen unit that needs that cycle gets its milder resets, and is then
`waiting`, with `waiting for B` in its row, until the bar lifts.

## Retries
A unit with nothing left to try is given up. But one that has overheated may only need time, so with
`--retry-after 30m`, a unit that has been given up for that long and is still frozen starts its climb
again. It's `interrupted` once more, in the same row:

    froze, soft reset, port cycle, hub cycle, strip cycle, given up, retried, soft reset, port cycle

A retry skips each hub and strip that has been cycled for that freeze, so unless the unit has moved,
it gets just a soft reset and a port cycle. If those don't help, it's given up again, and the wait
starts over. One freeze gets three retries at most in a run. Units that are `missing` or `waiting` aren't
retried, and the night doesn't keep the option for a restart.

## The driver
The driver is your program for the hardware. It's run once for each command, many at a time, and
exits with 0 if the command worked. A place is a strip, any hubs below it, and a port, as in
`left/hub-a/3`.

| Command | What it has to do |
|-|-|
| `list` | Print `SERIAL PLACE` for each unit on the bus, and leave out any other device. Nothing is reset while this fails, so it mustn't hang on a frozen unit or hub. |
| `poll PLACE` | Ask the unit there, even if `list` didn't show one, and print its serial number and then `testing`, `paused` or `done`. Say `testing` only if the test is making progress. |
| `save PLACE SERIAL` | Have the unit save its place and pause. |
| `resume PLACE SERIAL` | Have it carry on from its saved place, or start its test. |
| `soft-reset PLACE SERIAL` | Tell it to restart. |
| `cycle-port PLACE SERIAL` | Turn that port's power off and on again, even if it seems empty. |
| `cycle-hub STRIP/HUB`, `cycle-strip STRIP` | Turn that hub or strip off and on again. |

Ports may be renumbered at any time, so **a command with a SERIAL has to fail, and do nothing, if it
finds another unit at PLACE.** Strips and hubs should keep their names.

Nobody can tell whether a move made a reset fail. So in each climb, a failed soft reset is sent to a new
port only once more, and so is a failed port cycle. The climb then goes on:

    froze, soft reset failed, soft reset failed, port cycle

A frozen unit that moves skips any hub or strip whose name has already been cycled for it, until it
tests or finishes, or the reviver is restarted. Otherwise it keeps its height on the ladder, since a
move can't be told from a renamed hub. So its new hub or strip may never be cycled for it, and one
that changes both its name and its height above the unit may be cycled again. A retry starts from the
bottom and goes by the names alone, so it cycles a new hub or strip, and also one that has been renamed.

A hub or a strip may be cycled while a command to a given-up, missing or finished unit under it is still
running, and such a unit may be polled during one.

A command may leave a helper running, such as the player of a test. Send the helper's output and
errors to a file, since nobody reads them once the command has ended. A `list` whose output is still
held open by a helper counts as failed.

## What's proved and what's tested
The proofs are about the code that decides what to do, given the listings, answers and times that it's
handed. They share these limits:
- They cover only the units that have been listed or planned, and take the listing's word for where each
  one is. Any other unit, or one that's listed under the wrong hub, can lose power without saving.
- They cover the moment at which an order is decided. It may run later, since only 64 run at once,
  and 64 more for retired units.
- They cover one run. What a restart keeps is only tested.

A *rung* is one reset of a unit's climb, and a frozen unit *calls for* the one that it should get next. A
neighbor is *held* from when it's asked to save until the cycle starts or is called off. A unit is *off
the bus* if it's neither listed nor answering, and *retired* if it's done, given up or missing.
src/rules.stet has the exact rules.

**Frozen units**
- A unit is frozen only after three polls in a row that it didn't answer, or answered with `paused`.
  A round off the bus counts as such a poll, and so does one that couldn't be started. A unit that has
  said `done` is never frozen, unless it starts testing again.
- The ledger is told `froze` once in a freeze, in the round that first finds the unit frozen. Only a frozen
  unit calls for a reset, so that comes before any of its own.
- While a good listing leaves out a known unit, done or not, every known port that it shows as empty
  is chosen for polling. A known unit that's left out counts as listed at the port where it answered.
- `done` counts from any known unit at any port, and ends its hold. `testing` counts likewise from a
  retired one. No other answer counts for or against a unit that's held or has a command in progress.
- Every cycle has a frozen unit under it, and only a frozen unit gets a soft reset.
- Nothing is reset unless that same round's listing worked, and all of its polls were started.
- Once those polls are in, each round checks whether the night is ending. If so, it orders no reset and
  retries no unit. That the check notices a signal or the end of `--for` is only tested.

**Neighbors**
- A cycle is ordered only when every unit under it has saved, has timed out, is frozen or is retired,
  and none of them has a command in progress. But a hub or a strip doesn't wait for a command to a retired
  unit, or for its port's cycle.
- A unit has saved only if a save for its own serial number worked, and it hasn't been resumed or
  reset since.
- A unit on the bus has timed out only a whole timeout after a save was ordered for it, at the port
  where it was listed then. That save may not have reached it. One that's off the bus can time out
  without being sent anything.
- In a round that allows resets, a unit is held only for a cycle above it that's called for.

**Which reset**
- A unit that fails alone calls for the mildest reset that it hasn't tried and that can reach it, as
  NOTES.md defines those, unless that's barred. A rung counts as tried only if it was ordered, whether or
  not it worked, or was skipped as a repeat on the way to a wider one. A unit that moves keeps its
  height, so its new hub may count as tried.
- A rung stays tried until the unit tests, finishes, is retried or stops being missing. A move can give back
  only the soft reset and the port cycle, and each only once in that time.
- Units that fail together call for the nearest hub above them all. Once they've stopped waiting for
  other neighbors to freeze, none of them is reset by itself, and a round orders at most one cycle
  that reaches them. It's of that hub, unless another unit calls for a wider one. But if that hub is
  barred, each is treated as if it had failed alone.
- One freeze never calls for the same hub or strip twice. Once a cycle has been ordered above a unit that
  has frozen, or that didn't save for it, that unit doesn't call for a hub or strip of that name until it
  tests or finishes, even if it moves or is retried. A unit that freezes or moves there later still may.
- Only resets that are called for are ordered. Unless a wider one is called for too, each is ordered
  as soon as resets are allowed and the units that it affects are ready.
- The ledger is told that a reset worked only if the driver said so. If it didn't, that's noted for
  each unit that it was ordered for and that isn't done.

**Hours**
- A unit earns exactly the time from one answer of `testing` to the next, however far apart they are.
  It earns that once, under the serial number that answered. It earns none across any other result of
  a poll, a hold, or an order that reaches it.
- The ledger adds that time to that serial number and to no other, and a move to another port neither
  adds nor removes any.

**The plan**
- No cycle is ordered above a unit that's at its limit, unless that unit is frozen or done. A barred cycle
  isn't called for, so no unit is held for it in a round that allows resets.
- A unit is at its limit exactly when the ledger has it short of its hours, with that many cycles or more.
- The ledger is told to count a cycle for just those units under a hub's or a strip's cycle that are
  neither frozen nor done. That the count adds up over a night is only tested.
- A missing unit stays so until it's listed or answers. Until then it never fails together with others,
  and calls for nothing but its own port's cycle, if that's untried. It doesn't call for that while another
  unit is listed there, or was last seen there and isn't done.
- The ledger has an account for every planned unit, and a new plan leaves alone those of the units that
  have been seen. A unit's result is `met` exactly when it has its hours. Printing the rows is only tested.

**Retries**
- A check for retries picks just the frozen units that have been given up for the whole of `--retry-after`,
  aren't missing, have no command in progress and have had fewer than three retries. Each starts its climb
  again. Without the option it picks none.
- That time is counted from the unit's latest `given up`. A unit that tests, finishes or begins waiting for
  a protected one is no longer due a retry.
- A unit's count of retries is cleared only when it tests or finishes. Until then, a retried unit gets no
  second `froze`, and never fails together with others.
- The ledger opens no second interruption while one is open, and only `testing` or `done` closes it.

**Only tested**
- The driver: running its commands, reading their output, and noticing one that couldn't start.
- Each round: polling every listed unit, remembering the ports, passing on the answers, the orders
  and their results, and that retired units' orders don't take the others' turns.
- The climb: the boot time, getting from one rung to the next, that a move gives back just the reset that
  failed, and giving up.
- Neighbors: that a save which works ends a unit's wait, repeating a save at the same port or a new one,
  how long they stay paused, and resuming.
- The plan: reading it, noticing any other unit at a missing unit's port, that a missing unit gets no
  interruptions, and the `waiting` state and its rows.
- Retries: passing on `--retry-after`, checking for them in just the rounds that allow resets, and a
  retried unit's state and row.
- The record: stopping and restarting, saving the ledger, counting failed listings, and the interruptions
  and the report, where a reset's result takes the place of its order.

Whether an order reaches the right unit after ports are renumbered depends on your driver's check of the
serial number.

The tests play whole nights on simulated racks. A referee that sees only the hardware's side objects to
any order that the rules didn't call for, puts a floor under each unit's hours, and checks that each
reset is reported as the hardware took it. Generated nights vary the rack and overlap freezes, dead and
finished units, second tests, renumbering, broken switches and listings that fail or leave units out,
and check that the hours never exceed the true ones. For a lone freeze the resets and the hours are
checked exactly, and for units that fail together or a dead unit that moves, the resets. Other nights
have a listing that comes and goes, or fails for good. A night whose listing leaves out units that
answer has to match the same night with a full listing. Nights with a plan are held to its limits, and
one whose plan has only typing mistakes has to match the same night with no plan. The referee is told
when a row gains `froze`, `given up`, `waiting for` or `retried`, and objects to a retry that wasn't
due. Some nights have a dead unit that never stops moving, or units stuck at `paused`, and some end at
each point of a round. A night in which a given-up or missing unit's orders are slow has to match, for
the others, the same night with quick ones. Scripts run the built program on the pretend rack, on 1,000
units with a plan, with retries and with neither, with few file descriptors, and with a driver that
leaves helpers running. It hasn't met real hardware.
