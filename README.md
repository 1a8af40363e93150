# Test Rig Reviver

`reviver` watches a rack of prototype headphones through their overnight noise tests. When one
freezes, it climbs from a soft reset to cycling the unit's port, its hub and finally its power strip,
and has the healthy neighbors save their place first. In the morning it reports each unit's valid
test hours and interruptions.

    reviver run NIGHT --driver PROGRAM [--for 10h]   # watch the rack, and then print the report
    reviver report NIGHT                             # print the report, during the night or after

NIGHT is a folder for the night's ledger, so use a new one each night. Running again with the same
folder carries on the same night. Without `--for`, it runs until Ctrl-C or SIGTERM. Either way it
sees through any reset that has begun before it stops, unless you press Ctrl-C again.
`reviver run --help` lists the timings.

## Try it
This uses a pretend rack of five units, which needs Python 3.10.

    stet build
    export PRETEND_RACK=tmp/rack.json
    examples/pretend-rack freeze HP-1 hub
    examples/pretend-rack freeze HP-2 hub
    examples/pretend-rack freeze HP-5 port
    tmp/main run tmp/night --driver examples/pretend-rack --for 30s --poll-every 500ms --boot-time 1s

It logs what it does to standard error, and then prints a report like this:

    SERIAL  PLACE          VALID HOURS  INTERRUPTIONS  STATE
    HP-1    left/hub-a/3         0.007              1  testing
    HP-2    left/hub-a/2         0.007              1  testing
    HP-3    left/hub-a/1         0.007              1  testing
    HP-4    left/hub-b/1         0.008              0  testing
    HP-5    right/hub-c/1        0.006              1  testing

    SERIAL  INTERRUPTED AT       FOR  WHAT HAPPENED
    HP-1    2027-01-07 09:00:11   2s  froze, hub cycle
    HP-2    2027-01-07 09:00:11   2s  froze, hub cycle
    HP-3    2027-01-07 09:00:11   2s  asked to save, saved, hub cycle
    HP-5    2027-01-07 09:00:11   5s  froze, soft reset, port cycle

## The driver
The driver is your program for the hardware. It's run once for each command, many at a time, and
exits with 0 if the command worked. A place is a strip, any hubs below it, and a port, as in
`left/hub-a/3`.

| Command | What it has to do |
|-|-|
| `list` | Print `SERIAL PLACE` for each unit on the bus, and leave out any other device. Nothing is reset while this fails, so it mustn't hang on a frozen unit or hub. |
| `poll PLACE` | Ask the unit there, and print its serial number and then `testing`, `paused` or `done`. Say `testing` only if the test is making progress. |
| `save PLACE SERIAL` | Have the unit save its place and pause. |
| `resume PLACE SERIAL` | Have it carry on from its saved place, or start its test. |
| `soft-reset PLACE SERIAL` | Tell it to restart. |
| `cycle-port PLACE SERIAL` | Turn that port's power off and on again, even if it seems empty. |
| `cycle-hub STRIP/HUB`, `cycle-strip STRIP` | Turn that hub or strip off and on again. |

Ports may be renumbered at any time, so **a command with a SERIAL has to fail, and do nothing, if it
finds another unit at PLACE.** Strips and hubs should keep their names.

## What's proved and what's tested
These are proved of the code that decides, for the rack as it was last listed:
- A cycle is chosen only when every unit under that switch has saved or timed out, or else is frozen
  or has finished its test, and none of them has a command in progress.
- No cycle is chosen while no unit is frozen.
- A unit that climbs alone is given the lowest rung that could work, and never one that's marked as
  tried. Which rungs could work, the marking, and which switch a rung stands for are only tested.
- Two units that have just frozen under one hub call for a hub cycle or wait, and call for no other
  reset. Which units share a hub, and that it comes to exactly one cycle of the right hub, are only
  tested.
- A unit earns time only from one answer of `testing` to the next, and only under the serial number
  that answered. The ledger adds it to that serial number and to no other, and a move to another
  port neither adds nor removes any.

Everything else is tested: that resets do happen and neighbors are resumed, the loop that carries out
the decisions, the driver's commands, stopping, saving and the report. The tests play whole nights on
a simulated rack, some with generated mishaps, and compare the reported hours with the true ones.
Scripts run the built program on the pretend rack and on 1,000 units. It hasn't met real hardware.
