# Test Rig Reviver

`reviver` watches a rack of prototype headphones through their overnight noise tests, and revives the
ones that freeze. It tries the mildest reset that could work, and has the healthy neighbors save their
place before it cuts their power. In the morning it reports each unit's valid test hours and
interruptions. It reaches the hardware through a small program of yours, the [driver](#the-driver).

## Try it
This example uses a pretend rack of five units, which needs Python 3.10 or later. Run it from the top of
the project. `stet build` writes the program to `tmp/main`, which is the `reviver` of this page.

    stet build
    export PRETEND_RACK=tmp/rack.json
    examples/pretend-rack freeze HP-1 hub
    examples/pretend-rack freeze HP-2 hub
    examples/pretend-rack freeze HP-5 port
    tmp/main run tmp/night --driver examples/pretend-rack --for 30s --poll-every 500ms --boot-time 1s

It logs what it does to standard error, and after 30 seconds it prints a report like this:

    SERIAL  PLACE          VALID HOURS  INTERRUPTIONS  STATE
    HP-1    left/hub-a/3         0.007              1  testing
    HP-2    left/hub-a/2         0.007              1  testing
    HP-3    left/hub-a/1         0.007              1  testing
    HP-4    left/hub-b/1         0.008              0  testing
    HP-5    right/hub-c/1        0.007              1  testing

    SERIAL  INTERRUPTED AT       FOR  WHAT HAPPENED
    HP-1    2027-01-07 09:00:11   1s  froze, hub cycle
    HP-2    2027-01-07 09:00:11   1s  froze, hub cycle
    HP-3    2027-01-07 09:00:11   1s  asked to save, saved, hub cycle
    HP-5    2027-01-07 09:00:11   3s  froze, soft reset, port cycle

Running the example again adds to the same night, so the hours and the interruptions grow. To start
over, remove `tmp/night` and `tmp/rack.json`.

## Running a night

    reviver run NIGHT --driver PROGRAM [--plan FILE] [--for 10h]   # watch the rack, and then report
    reviver report NIGHT                                           # report, during the night or after

NIGHT is a folder for the night's record, the *ledger*, so use a new one each night. Running again with
the same folder carries on the same night. Without `--for`, the reviver runs until Ctrl-C or SIGTERM.
Either way it orders no reset or retry after that moment. It sees through any that was already ordered
before it stops, unless you press Ctrl-C again. `reviver run --help` lists the timings.

In each round, which is every 10 seconds by default, the reviver lists the units and polls them all. A
unit earns valid time between two polls in a row at which it says that it's testing. **It counts as frozen
after three polls in a row that show no progress,** because it doesn't answer or it stays paused. A unit
that has said `done` is never asked to save, resumed or revived, and may be unplugged.

A frozen unit climbs a ladder of resets until it's testing again. It gets a soft reset, and then a power
cycle of its port, of each hub above it from the nearest up, and finally of its power strip. Units that
freeze together under one hub go straight to one cycle of that hub. Before a hub or a strip is cycled,
the neighbors on it are asked to save their place, and have until `--save-timeout` to do so. They're
resumed afterward. A unit with nothing left to try is *given up*, but it's still polled, and counts again
if it comes back.

The report shows a reset that the driver refused, or that timed out, as `hub cycle failed`, and so on. One
whose result isn't known, because it's still running or the reviver was killed, is `hub cycle ordered`.
If the listing failed in any round of the night, the report ends with a line such as this:

    The listing failed in 2 rounds, so resets had to wait. Last reason: serial number A is at two places

NOTES.md has the finer rules.

## The plan
With `--plan FILE`, the reviver knows which units to expect and what each one needs:

    # SERIAL PLACE HOURS LIMIT
    A left/hub-a/1 8 -
    B left/hub-a/2 7.5 2

HOURS is the valid time needed, with three decimals at most. LIMIT is how many hub or strip cycles the
unit may be put through for others, or `-` for no limit. A bad line stops the run before it begins. The
night keeps its plan, for `report` and for restarts, until a later `--plan` replaces it. The report's
first table then has two more columns:

    SERIAL  PLACE         VALID HOURS  INTERRUPTIONS  STATE    NEEDED  RESULT
    A       left/hub-a/1        8.000              0  testing   8.000  met
    B       left/hub-a/2        7.250              2  testing   7.500  short by 0.250
    C       left/hub-a/3        1.000              3  waiting       -  unplanned

A planned unit is `missing` until it's listed or answers. It may be a typing mistake, so it gets one
port cycle, unless another unit is there, and nothing wider.

A unit that has reached its limit is *protected* until it has its hours, except while it's frozen or
done. A cycle above it is barred. A frozen unit that needs that cycle gets its milder resets, and is then
`waiting`, with `waiting for B` in its row, until the bar lifts.

## Retries
A unit that has overheated may only need time. So with `--retry-after 30m`, a unit that has been given up
for that long and is still frozen starts its climb again. It's `interrupted` once more, in the same row:

    froze, soft reset, port cycle, hub cycle, strip cycle, given up, retried, soft reset, port cycle

A retry skips each hub and strip that has been cycled for that freeze, so unless the unit has moved,
it gets just a soft reset and a port cycle. If those don't help, it's given up again, and the wait
starts over. One freeze gets three retries at most in a run. Units that are `missing` or `waiting` aren't
retried, and the night doesn't keep the option for a restart.

## The driver
The driver is your program for the hardware. It's run once for each command, many at a time, and
exits with 0 if the command worked. A place is a strip, any hubs below it, and a port, as in
`left/hub-a/3`.

| Command | What it has to do |
|-|-|
| `list` | Print `SERIAL PLACE` for each unit on the bus, and leave out any other device. Nothing is reset while this fails, so it mustn't hang on a frozen unit or hub. |
| `poll PLACE` | Ask the unit there, even if `list` didn't show one, and print its serial number and then `testing`, `paused` or `done`. Say `testing` only if the test is making progress. |
| `save PLACE SERIAL` | Have the unit save its place and pause. |
| `resume PLACE SERIAL` | Have it carry on from its saved place, or start its test. |
| `soft-reset PLACE SERIAL` | Tell it to restart. |
| `cycle-port PLACE SERIAL` | Turn that port's power off and on again, even if it seems empty. |
| `cycle-hub STRIP/HUB`, `cycle-strip STRIP` | Turn that hub or strip off and on again. |

Ports may be renumbered at any time, so **a command with a SERIAL has to fail, and do nothing, if it
finds another unit at PLACE.** Strips and hubs should keep their names.

Nobody can tell whether a move made a reset fail. So in each climb, a failed soft reset is sent to a new
port only once more, and so is a failed port cycle. The climb then goes on:

    froze, soft reset failed, soft reset failed, port cycle

A frozen unit that moves skips any hub or strip whose name has already been cycled for it, until it
tests or finishes, or the reviver is restarted. Otherwise it keeps its height on the ladder, since a
move can't be told from a renamed hub. So its new hub or strip may never be cycled for it, and one
that changes both its name and its height above the unit may be cycled again. A retry starts from the
bottom and goes by the names alone, so it cycles a new hub or strip, and also one that has been renamed.

A hub or a strip may be cycled while a command to a given-up, missing or finished unit under it is still
running, and such a unit may be polled during one.

A command may leave a helper running, such as the player of a test. Send the helper's output and
errors to a file, since nobody reads them once the command has ended. A `list` whose output is still
held open by a helper counts as failed.

## What to watch out for
These can cost a unit its night, or much of it:
- **A retry doesn't repeat a hub or strip cycle, even one that failed.** A unit that needs its hub stays
  given up if the driver refused that cycle once, or if it came before the unit had cooled down.
- **A hub that's dead when the night starts is never cycled for its planned units.** Each gets one port
  cycle and stays `missing`, even with `--retry-after`.
- **A cycle that the driver refused still uses up a LIMIT.** A frozen unit can then be left `waiting` for
  a neighbor that never lost power.
- **A frozen unit that moves may be given up** without its new hub having been cycled.
- **A frozen unit that changes hubs faster than its neighbors can save may keep them paused** until it
  stays put. The reviver would rather keep them waiting than cut their power before they've saved.
- **A unit that keeps freezing interrupts its neighbors each time** that it needs their hub, unless they
  have a LIMIT. One that's dead or unplugged has its hub and strip cycled again at each restart.
- **Two units with one serial number stop every reset,** on every strip.

A unit can lose power without having saved its latest work:
- **A unit that starts testing again after it has saved isn't asked again,** though its row says `saved`.
- **A save timeout runs on while the driver is failing,** so an outage can use up a neighbor's time.
- **The listing is believed over a poll.** A unit that's listed under the wrong hub isn't asked to save for
  its real one. Nor is a unit that has never been listed or planned, and the report leaves that one out.

The report can mislead:
- **A unit that misses every other poll earns nothing, but looks healthy.** It's never reset, and its row
  says `testing`, with no interruptions.
- **`met` can rest on time that was never saved.** Time from before a freeze counts, even if the unit's test
  then began again from the top.
- **A test that lasts exactly its HOURS is reported as short,** since the time before its first `testing`
  and after its last isn't counted.
- **Time under Ctrl-Z counts as valid,** if the unit is testing before and after it.

## What's proved and what's tested
The proofs cover what the reviver decides in one run, given the listings, answers and times that it's
handed. They take the driver's word for where each unit is, and they're about the moment at which an order
is decided, though it may run later. Within those bounds, these are proved:
- Nothing is reset unless a unit that it reaches is frozen, and that round's listing worked. No reset is
  ordered once the reviver has noticed that the night is ending.
- A cycle is ordered only when every known unit under it has saved or timed out, or is frozen, done, given
  up or missing.
- A unit that freezes alone gets the mildest reset that it hasn't tried and that can reach it, unless that's
  barred or a wider cycle is needed. Units that freeze together share one cycle of their nearest hub, with
  the same exceptions. One freeze never calls for the same hub or strip twice.
- A unit earns exactly the time from one `testing` to the next, under its own serial number, and none
  across a missed poll, a pause or a reset.
- A reset is noted as having worked only if the driver said so.
- No cycle is ordered above a protected unit. That its count of cycles adds up over a night is only tested.
- The ledger has every planned unit, and one is `met` exactly when it has its hours. A missing unit calls
  for nothing but its own port's cycle.
- No unit is retried early, without `--retry-after`, or more than three times in one freeze.

The rest is only tested. That includes running the driver, passing on its answers and the orders, reading
the plan, noticing a signal, saving the ledger, restarting and printing the report. It also includes that
things move on: that a climb gets from one reset to the next, and that paused neighbors are resumed.

Most tests play whole nights on simulated racks, many of them drawn at random, before a referee that objects
to any order that the rules didn't call for. Scripts run the built program on the pretend rack and on 1,000
units. **It hasn't met real hardware.** To run all of the checks, use `stet prove --thorough` and then
`stet test --thorough --scripts`.
