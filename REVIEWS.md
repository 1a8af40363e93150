# Reviews

## 2027-01-07, at 7f84dfa
Two bugs, both of which cost healthy units some test time. No lost data, wrong hours or panic.

Tried, on the built program: the 24 given cases; 600 random nights on a separate simulated rack, with
plans, retries, renumbering, slow orders and failing listings; Ctrl-C, `timeout`, a hangup and a kill
during a cycle; Ctrl-Z; `nohup`; a full or closed log; helpers left running; odd names, plans and time
zones; a ledger that's cut short, linked or removed in use; 3,000 units that fail together; and a report
of 300,000 rows.

### Bug 1: one freeze has its strip cycled twice, if the unit is stuck at `paused`
- **Input:** `A s/h/1`, `B s/g/1` and a healthy `C s/k/1`, with `--for 4s --poll-every 50ms
  --boot-time 100ms --save-timeout 400ms`. From round 3, A answers every poll with `paused`, whatever is
  done to it. So does B from round 6. Every driver command exits with 0, including their saves.
- **Right answer:** one `cycle-strip s`, and one interruption for C. Rule 9 says that one freeze never
  has the same strip cycled twice, and B froze once and never tested again. If A and B fall silent
  instead, the strip is cycled once.
- **What it did:** it cycled the strip twice, the second time for B, and interrupted C twice. B's row is
  `stopped by itself, froze, soft reset, port cycle, hub cycle, asked to save, saved, strip cycle, strip
  cycle, given up`, and A's has both cycles too. With all three on one hub, and B stuck from round 9,
  that hub is cycled twice. NOTES.md only counts a cycle for a unit "that didn't save", but rule 9 has
  no such exception.

### Bug 2: a hub cycle waits for a missing unit, with the neighbors paused
- **Input:** `A s/h/1`, `B s/h/2`, `C s/h/3` and the plan `M s/h/9 8 -`, with `--for 25s
  --poll-every 500ms --save-timeout 2s`. M doesn't exist, and `cycle-port s/h/9 M` takes 20 s to fail.
  After 2 s, A and B fall silent until their hub is cycled.
- **Right answer:** the hub is cycled once C has saved, and each unit is interrupted for 1 s, as it is
  without the plan. NOTES.md says that a missing unit is "never waited for", and README.md said that no
  cycle waits for one.
- **What it did:** C saved, and then stayed paused until M's command ended. A and B were interrupted for
  18 s, and C for 19 s. The wait can last a whole `--command-timeout`.

### For the owner to decide
README.md or NOTES.md names each of these gaps. Each was seen, and could hurt.

1. **A retry skips a hub or strip cycle that failed.** A needed its hub, and the driver refused the hub
   and the strip once. Both worked afterward, but three retries sent only soft resets and port cycles,
   so A stayed given up. The same goes for a unit that needs its hub once it has cooled down, which is
   the first open question in NOTES.md.
2. **A unit that starts another test after `done` isn't looked for if the listing leaves it out.** B was
   testing, and would have answered at its old port, but lost power unasked. It was left paused, and the
   report said `done`, with no interruption. Rule 7 seems to forbid this. If it's listed, it saves first.
3. **The listing is believed over a poll.** B and C swapped hubs, and the listing stayed stale. Each
   answered at its new port, yet B was asked to save and C lost power. C's row says `stopped by itself`.
4. **A unit that's never listed or planned loses power unasked,** and isn't in the report.
5. **Slow resets keep healthy units paused,** since only 64 orders run at once. 130 soft resets of 4 s
   each, on another strip, put off three resumes by 8 s. With resets that hang for the default minute,
   that would be two minutes.
6. **A unit that keeps freezing interrupts its hub mates without end, unless they have a LIMIT.** One
   that tested for one poll after each hub cycle cost its neighbor 12 interruptions in 200 rounds.
7. **Time under Ctrl-Z counts as valid.** A unit that was paused for the whole 7.5 s earned it all.
8. **A frozen unit that moves may never get its new hub.** It was given up, though that would have cured it.
9. **Two units with one serial number stop every reset,** on every strip. The report does say so.

## 2027-01-07, second review, at 0c010c6
Three more bugs, and the first can cost a unit its whole night. No lost data, wrong hours or panic.
The numbers carry on from the review above, whose bugs I didn't try again.

Tried, on the built program: 300 random nights with plans and renumbering, each stopped or killed and
restarted two to five times (nothing found); units that keep moving; a stop in the middle of a round;
listings and resumes that hang; a driver that traps or ignores SIGTERM, or prints megabytes of garbage;
extreme durations, HOURS and LIMITs; a plan from a pipe; another program's ledger.json; and 90 s at
`--poll-every 1ms`, which leaked no memory, descriptors or processes. No real hardware.

### Bug 3: a frozen unit that keeps changing ports never gets past a reset that fails
- **Input:** `A s/h/1` and a healthy `B s/h/2`, with `--for 5m` and the default timings. From round 2, A
  is listed but silent, and a port cycle would cure it. Each `soft-reset` reaches A at its right port and
  exits with 1. A is renumbered 15 s after each, from `s/h/1` to `s/h/3` or back. The listing is always true.
- **Right answer:** `froze, soft reset failed, port cycle`, and A is testing again, as happens if it stays
  at one port. NOTES.md tries each reset once in a climb, unless it failed at a port which the unit *had
  left*, and A hadn't. README.md says that ports may be renumbered at any time.
- **What it did:** it sent a soft reset every minute until the night ended, and nothing else. A earned
  nothing, and was never given up, so `--retry-after` doesn't help. Its row is `froze, soft reset failed,
  froze, soft reset failed, …`, for one freeze. The same happens if A moves every fourth round by itself.
  And if the hub refuses every `cycle-port`, such a unit gets `port cycle failed` without end (22 times in
  120 rounds), and never the hub cycle that would cure it.

### Bug 4: a cycle or a retry can begin after Ctrl-C, or after `--for` is up
- **Input:** `A s/h/1`, `B s/h/2` and `C s/h/3`, with the default timings. From round 2, polls of A and B
  hang until they time out. C is asked to save at 25 s, and does. Ctrl-C comes at 31 s, during those polls.
- **Right answer:** the hub cycle is called off and C is resumed, as happens with Ctrl-C at 27 s. NOTES.md
  calls off a waiting cycle if the night ends, and only a reset that has begun is to be seen through.
- **What it did:** it ran `cycle-hub s/h` at 35 s, cutting all three units' power 4 s after it was told to
  stop. While a frozen unit's polls hang, half of each round is open to this. `--for` does it too: with
  `--for 9500ms --poll-every 3s --poll-timeout 2s --boot-time 1s`, the hub was cycled at 11 s.
- **A retry too:** take a dead `A s/1`, with `--retry-after 2s --poll-timeout 3s --poll-every 50ms
  --boot-time 100ms`. Its first poll after `given up` hangs, and Ctrl-C comes 0.5 s into that. It was
  `retried`, and sent a soft reset, 2.5 s after the Ctrl-C, when the retry hadn't even been due. TICKET.md
  says that a retry which hasn't begun doesn't delay the night's end. README.md lists "no check is made
  once the night is ending" as proved, which this contradicts.

### Bug 5: a given-up unit holds up its hub's cycle, with the neighbors paused
- **Input:** A, B, C and D at `s/h/1` to `s/h/4`, with `--for 22s --poll-every 50ms --boot-time 100ms
  --save-timeout 400ms`. From round 3, D answers `paused` whatever is done to it, and its resumes fail. Once
  it's given up, each takes 15 s to fail. At 3 s, A and B fall silent until their hub is cycled.
- **Right answer:** the hub is cycled once C has saved, and each of the three loses under a second, as
  happens if D's resumes fail at once. By rule 6, a unit that's beyond saving doesn't keep others from testing.
- **What it did:** C saved, and then A, B and C all lost 13 s, waiting for D's resume. D is sent one after
  another all night, so every cycle above it can wait up to a `--command-timeout`. The run also ended at
  77 s, after four more of them. This is like bug 2, but needs no plan. README.md does say that a cycle
  waits for commands in progress.

### For the owner to decide
README.md or NOTES.md allows each of these, and the first review didn't list them. Each was seen.

10. **A unit that misses every other poll earns nothing, and looks healthy.** After 400 rounds it had had
    no reset, and its row was `0.000` hours, 0 interruptions and `testing`.
11. **A driver outage uses up a neighbor's time to save.** Every command failed for 2.8 s of a 3 s
    `--save-timeout`. In the first good round, C lost power while testing, without another try at its save.
12. **A unit that starts testing again after it has saved loses power without saving again.** C did so
    while another neighbor's save was failing, and said `testing` to every poll. Its row says `saved`.
13. **If a hub is dead when the night starts, its planned units lose the whole night.** They got one port
    cycle each and stayed `missing`, even with `--retry-after`. A hub cycle would have cured them.
14. **A test that lasts exactly its HOURS is reported as short,** since the time before its first `testing`
    and after its last isn't counted. A 7.2 s test with HOURS of 0.002 was `done` and `short by 0.001`.
15. **`met` can rest on time that was never saved.** A unit that needed 7.2 s tested for 5 s, froze, lost
    power, and tested for under 5 s more. It was `met`, which is wrong if its test began again from the top.
16. **A cycle that the driver refused uses up a LIMIT.** B had a LIMIT of 1, and never lost power. After
    `hub cycle failed`, A was `waiting for B`, and never got the strip cycle that would have cured it.
17. **Each restart cycles the hub and the strip again for a unit that's dead or unplugged.** Three runs cost
    its hub mate six interruptions. During those climbs, its state stays `given up`.
18. **A listing that hangs keeps a saved neighbor paused for three command timeouts.** That was 19 s, with
    `--command-timeout 6s --save-timeout 3s`, so it would be three minutes with the defaults.
