# Reviews

## 2027-01-07, at 7f84dfa
Two bugs, both of which cost healthy units some test time. No lost data, wrong hours or panic.

Tried, on the built program: the 24 given cases; 600 random nights on a separate simulated rack, with
plans, retries, renumbering, slow orders and failing listings; Ctrl-C, `timeout`, a hangup and a kill
during a cycle; Ctrl-Z; `nohup`; a full or closed log; helpers left running; odd names, plans and time
zones; a ledger that's cut short, linked or removed in use; 3,000 units that fail together; and a report
of 300,000 rows.

### Bug 1: one freeze has its strip cycled twice, if the unit is stuck at `paused`
- **Input:** `A s/h/1`, `B s/g/1` and a healthy `C s/k/1`, with `--for 4s --poll-every 50ms
  --boot-time 100ms --save-timeout 400ms`. From round 3, A answers every poll with `paused`, whatever is
  done to it. So does B from round 6. Every driver command exits with 0, including their saves.
- **Right answer:** one `cycle-strip s`, and one interruption for C. Rule 9 says that one freeze never
  has the same strip cycled twice, and B froze once and never tested again. If A and B fall silent
  instead, the strip is cycled once.
- **What it did:** it cycled the strip twice, the second time for B, and interrupted C twice. B's row is
  `stopped by itself, froze, soft reset, port cycle, hub cycle, asked to save, saved, strip cycle, strip
  cycle, given up`, and A's has both cycles too. With all three on one hub, and B stuck from round 9,
  that hub is cycled twice. NOTES.md only counts a cycle for a unit "that didn't save", but rule 9 has
  no such exception.

### Bug 2: a hub cycle waits for a missing unit, with the neighbors paused
- **Input:** `A s/h/1`, `B s/h/2`, `C s/h/3` and the plan `M s/h/9 8 -`, with `--for 25s
  --poll-every 500ms --save-timeout 2s`. M doesn't exist, and `cycle-port s/h/9 M` takes 20 s to fail.
  After 2 s, A and B fall silent until their hub is cycled.
- **Right answer:** the hub is cycled once C has saved, and each unit is interrupted for 1 s, as it is
  without the plan. NOTES.md says that a missing unit is "never waited for", and README.md said that no
  cycle waits for one.
- **What it did:** C saved, and then stayed paused until M's command ended. A and B were interrupted for
  18 s, and C for 19 s. The wait can last a whole `--command-timeout`.

### For the owner to decide
README.md or NOTES.md names each of these gaps. Each was seen, and could hurt.

1. **A retry skips a hub or strip cycle that failed.** A needed its hub, and the driver refused the hub
   and the strip once. Both worked afterward, but three retries sent only soft resets and port cycles,
   so A stayed given up. The same goes for a unit that needs its hub once it has cooled down, which is
   the first open question in NOTES.md.
2. **A unit that starts another test after `done` isn't looked for if the listing leaves it out.** B was
   testing, and would have answered at its old port, but lost power unasked. It was left paused, and the
   report said `done`, with no interruption. Rule 7 seems to forbid this. If it's listed, it saves first.
3. **The listing is believed over a poll.** B and C swapped hubs, and the listing stayed stale. Each
   answered at its new port, yet B was asked to save and C lost power. C's row says `stopped by itself`.
4. **A unit that's never listed or planned loses power unasked,** and isn't in the report.
5. **Slow resets keep healthy units paused,** since only 64 orders run at once. 130 soft resets of 4 s
   each, on another strip, put off three resumes by 8 s. With resets that hang for the default minute,
   that would be two minutes.
6. **A unit that keeps freezing interrupts its hub mates without end, unless they have a LIMIT.** One
   that tested for one poll after each hub cycle cost its neighbor 12 interruptions in 200 rounds.
7. **Time under Ctrl-Z counts as valid.** A unit that was paused for the whole 7.5 s earned it all.
8. **A frozen unit that moves may never get its new hub.** It was given up, though that would have cured it.
9. **Two units with one serial number stop every reset,** on every strip. The report does say so.
