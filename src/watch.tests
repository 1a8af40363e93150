// Whole nights on a simulated rack, in simulated time.
import sim
import system { FakeLog }
import ./fake_rig { FakeRig, Headphones, Layout }
import ./ledger { Reset, Step }
import ./orders { Request }
import ./nights/harness {
  five_units, history, hour_long, is_untouched, night_with, planned, retrying, set_rack, steps_of,
  time_lost, wait, wait_for_order, watch_for, whole_climb,
}
import ./nights/mishaps {
  Limit, Mishaps, Need, Rounds, Victim, check_night, expect_recovery, plan_for, play_night, unit_at,
}
import ./nights/model { ladder_of }

with Rig = five_units(), Log = FakeLog.new()

test "an order that's cut short doesn't count as having worked" {
  Rig.carry_out.answer_next(each(:timed_out, :canceled, :malformed))
  expect not carry_out(:request(Request { verb: :save, place: ["s", "h", "2"], serial: "B" }))
}

test "a cycle doesn't wait for its turn behind the orders of many given-up units" {
  crowd = List.filled_by(max_at_once, index => "U{index}")
  Rig.units.extend(FakeRig(crowd.map(serial => "{serial} u/{serial}").join(",")).units)
  for serial in crowd { Rig.jam(serial) }
  night = night_with(schedule: Schedule { ..hour_long, length: 15m }, () => {
    for serial in crowd { Rig.order_times_ms[serial] = 55_000 }
    for serial in ["A", "B"] { Rig.freeze(serial, cure: :hub) }
  })

  expect night.accounts["C"].valid_time == 15m - 40s
}

test "wherever the night ends in a climb, the neighbors are left testing" {
  Rig.freeze("A", cure: :strip)
  night = watch_for(10s * each(1..30) + 5s, Ledger.new())
  for unit in Rig.units[1..] {
    expect unit.status == :testing and night.accounts[unit.serial].state == :testing
  }
}

test "at whatever moment the night ends, no reset or retry is ordered after it" {
  // Each round takes 2 s to list the units, and 6 s more to poll those that are frozen.
  Rig.list_time_ms = 2_000
  Rig.silence_ms = 6_000
  for serial in ["A", "B"] { Rig.freeze(serial) }
  sim.set_max_delay(0ms)
  (end, is_canceled) = (10s * each(0..45) + each(1s, 5s, 9s), each(false, true))
  var steps_by_then = List<Step>()
  dawn = Clock.monotonic() + end
  (night, resets_by_then) = tasks.race(
    () => run(Ledger.new(), retrying(30s, if is_canceled { forever } else { end }), so_far => {
      if Clock.monotonic() < dawn { steps_by_then = steps_of(so_far, "A") }
    }),
    () => {
      wait(end)
      resets = Rig.resets()
      if not is_canceled { wait(1h) }
      resets
    },
  )

  expect Rig.resets() == resets_by_then
  expect not steps_of(night, "A")[steps_by_then.size..].has(:retried)

  // The last answers count, and each neighbor is left testing.
  expect steps_of(night, "A").has(:froze) or end < 20s
  for unit in Rig.units[2..] {
    expect unit.status == :testing and night.accounts[unit.serial].state == :testing
  }
}

test "a restart revives a unit that dropped off the bus in between" {
  evening = watch_for(1m, Ledger.new())
  Rig.freeze("A", cure: :port)
  Rig.unplug("A")
  night = watch_for(10m, evening)
  expect history(night, "A") == ["froze, port cycle"] and night.accounts["A"].state == :testing
  expect night.accounts["B"].valid_time == 11m
}

test "a restart climbs the ladder again for a unit that was given up" {
  Rig.freeze("A")
  evening = watch_for(10m, Ledger.new())
  expect evening.accounts["A"].state == :given_up
  Rig.freeze("A", cure: :soft)
  expect watch_for(10m, evening).accounts["A"].state == :testing
}

test "a hub is cycled again for a new freeze, or after a restart" {
  Rig.freeze("A", cure: :hub)
  evening = night_with(() => Rig.freeze("A"))
  _ = watch_for(10m, evening)
  expect Rig.orders.count(order => order == "cycle-hub s/h") == 3
}

test "a restart leaves alone a unit that was done and has been unplugged" {
  Rig.set_status("A", :done)
  evening = watch_for(1m, Ledger.new())
  Rig.unplug("A")
  night = watch_for(10m, evening)
  expect Rig.orders == [] and night.accounts["A"].state == :done
}

test "the rest of the rack is polled during a slow reset" {
  Rig.order_time_ms = 55_000
  night = night_with(() => Rig.freeze("A", cure: :hub))
  expect history(night, "A") == ["froze, soft reset, port cycle, hub cycle"]
  expect Rig.orders.count(order => order.starts_with("save")) == 2
  expect is_untouched(night, "D")
}

test "a hub or strip cycle counts for those that are neither frozen nor done, even if it fails" {
  Rig.broken = each([], [Reset.hub])
  night = night_with(planned("Z s/h/9 8 -"), () => {
    Rig.set_status("C", :done)
    Rig.freeze("A", cure: :strip)
  })

  expect ["A", "B", "C", "D", "E", "Z"].map(serial => night.accounts[serial].cycles_for_others)
    == [0, 2, 0, 1, 0, 0]
}

test "a cycle has been counted in the saved ledger by the time that it starts" {
  Rig.freeze("A", cure: :hub)
  sim.set_max_delay(0ms)
  var saved_count = 0
  _ = run(Ledger.new(), hour_long, night => {
    wait(1s)  // The disk is slow.
    expect Rig.orders.count(order => order == "cycle-hub s/h") <= saved_count
    saved_count = night.accounts["B"].cycles_for_others
  })

  expect Rig.orders.has("cycle-hub s/h")
}

test "a unit that keeps freezing costs a hub mate only its limit, and then waits" {
  night = night_with(planned("B s/h/2 8 2"), () => {
    for _ in 0..4 {
      Rig.freeze("A", cure: :hub)
      wait(10m)
    }
  })

  expect history(night, "A")[2..] == ["froze, soft reset, port cycle, waiting for B"]
  expect history(night, "B").size == 2 and history(night, "C").size == 2
  expect night.accounts["A"].state == :waiting and Rig.rounds.size == 361
}

test "a waiting unit names the first protected unit under its cycle, by serial number"
    with Rig = FakeRig("X s/h/1, D s/h/2, C s/h/3, B s/h/4, A s/g/1") {
  plan = "D s/h/2 8 0, C s/h/3 8 0, B s/h/4 8 1, A s/g/1 8 0"
  night = night_with(planned(plan), () => {
    Rig.freeze("X", cure: :hub)
    wait(10m)
    Rig.set_status("C", :done)  // D still bars it, and it's the same wait.
  })

  expect history(night, "X") == ["froze, soft reset, port cycle, waiting for C"]
  expect not Rig.orders.any(order => order.starts_with("save"))
}

test "the climb goes on when the protected unit has its hours, finishes or freezes" {
  ending = each("hours", "done", "frozen")
  night = night_with(planned("B s/h/2 {if ending == "hours" { "0.5" } else { "8" }} 0"), () => {
    Rig.freeze("A", cure: :hub)
    wait(19m + 50s)
    expect Rig.resets().size == 2 and Rig.orders.size == 2
    if ending == "done" { Rig.set_status("B", :done) }
    if ending == "frozen" { Rig.freeze("B", cure: :hub) }
    wait(if ending == "frozen" { 30s } else { 10s })
    expect Rig.orders.has("save s/h/3 C")
  })

  expect history(night, "A") == ["froze, soft reset, port cycle, waiting for B, hub cycle"]
  expect night.accounts["A"].state == :testing
}

test "a unit waits again if the bar comes back, and the cycle is called off" {
  night = night_with(planned("B s/h/2 8 0"), () => {
    Rig.set_can_save("C", false)
    Rig.freeze("A", cure: :hub)
    wait(10m)
    Rig.freeze("B")
    wait(40s)
    Rig.thaw("B")
  })

  expect history(night, "A") == ["froze, soft reset, port cycle, waiting for B, waiting for B"]
  expect history(night, "C") == ["asked to save"] and night.accounts["C"].state == :testing
  expect Rig.resets().size == 2 and night.accounts["A"].state == :waiting
}

test "a unit isn't shown as waiting once the bar has lifted" {
  Rig.set_can_save("C", false)
  Rig.freeze("A", cure: :hub)
  night = watch_for(6m + 30s, planned("B s/h/2 0.1 0"))
  expect history(night, "A") == ["froze, soft reset, port cycle, waiting for B"]
  expect night.accounts["A"].state == :interrupted
}

test "a protected unit that turns up under a cycle calls it off" {
  night = night_with(planned("F s/h/4 8 0"), () => {
    Rig.freeze("A", cure: :hub)
    wait_for_order("save s/h/2 B")
    Rig.units.push(Headphones { serial: "F", place: ["s", "h", "4"] })
  })

  expect history(night, "A") == ["froze, soft reset, port cycle, waiting for F"]
  expect history(night, "B") == ["asked to save, saved"] and time_lost(night, "B") == 30s
  expect history(night, "F") == []
}

test "units that fail together under a barred hub get their milder resets, and then wait" {
  night = night_with(planned("C s/h/3 8 0"), () => {
    Rig.freeze("A", cure: :port)
    Rig.freeze("B", cure: :hub)
  })

  expect history(night, "A") == ["froze, soft reset, port cycle"]
  expect history(night, "B") == ["froze, soft reset, port cycle, waiting for C"]
  expect is_untouched(night, "C")
}

test "a barred strip doesn't hold up a hub below it, and an outage doesn't end a wait" {
  night = night_with(planned("D s/g/1 8 0"), () => {
    Rig.freeze("A")
    wait(10m)
    Rig.can_list = false
    wait(5m)
    Rig.can_list = true
    Rig.freeze("B", cure: :hub)
  })

  expect history(night, "A")
    == ["froze, soft reset, port cycle, hub cycle, waiting for D, hub cycle, waiting for D"]
  expect night.accounts["B"].state == :testing and is_untouched(night, "D")
}

test "a unit's count of cycles lasts across restarts, and a given-up unit waits if it's barred" {
  Rig.freeze("A")
  evening = watch_for(10m, Ledger.new())
  expect evening.accounts["A"].state == :given_up
  night = watch_for(10m, planned("B s/h/2 8 3", evening))
  expect history(night, "A")[0]
    .ends_with("given up, froze, soft reset, port cycle, hub cycle, waiting for B")
  expect night.accounts["A"].state == :waiting and night.accounts["B"].cycles_for_others == 3
}

// A night with retries after five minutes. A unit that's dead from the start is given up
// at 4m 40s, and one that dies as the story begins at 14m 50s.
fn night_of_retries(start: Ledger = Ledger.new(), story: concurrent fn()) -> Ledger {
  night_with(start, retrying(5m), story)
}

const vain_retry = ", retried, soft reset, port cycle, given up"

test "a unit that has cooled down is revived by a retry, in the same interruption" {
  night = night_of_retries(() => {
    Rig.freeze("A")
    wait(9m + 44s)
    expect Rig.resets().size == 4
    Rig.freeze("A", cure: :port)
    wait(2s)
    expect Rig.resets()[4..] == ["soft-reset s/h/1 A"]
  })

  expect history(night, "A") == ["{whole_climb}, retried, soft reset, port cycle"]
  expect night.accounts["A"].state == :testing
}

test "a freeze gets three retries, and none cycles its hub or strip again" {
  night = night_of_retries(() => Rig.freeze("A"))
  expect history(night, "A") == [whole_climb + vain_retry.repeat(3)]
  expect night.accounts["A"].state == :given_up and time_lost(night, "B") == 80s
}

test "a later freeze has three retries of its own" {
  Rig.freeze("A")
  night = night_of_retries(() => {
    wait(each(3m, 18m))  // That's after one retry, or after all three.
    Rig.thaw("A")
    wait(1m)
    Rig.freeze("A")
  })

  expect history(night, "A")[1..] == [whole_climb + vain_retry.repeat(3)]
}

test "a unit that tests or finishes is no longer due a retry" {
  night = night_of_retries(() => {
    Rig.freeze("A")
    wait(9m + 40s)
    Rig.thaw("A")
    Rig.set_status("A", each(:testing, :done))
  })

  expect history(night, "A") == [whole_climb]
}

test "units that are retried together don't fail together again" {
  night = night_of_retries(() => {
    for serial in ["A", "B"] { Rig.freeze(serial) }
  })

  climb = "froze, hub cycle, soft reset, port cycle, strip cycle, given up"
  for serial in ["A", "B"] {
    expect history(night, serial) == [climb + vain_retry.repeat(3)]
  }

  expect history(night, "C").size == 2
}

test "a retried unit doesn't fail together with a hub mate that has just frozen" {
  night = night_of_retries(() => {
    Rig.freeze("A")
    wait(9m + 10s * each(0..=5))
    Rig.freeze("B", cure: :soft)
  })

  expect history(night, "B")[2..] == ["froze, soft reset"] and history(night, "C").size == 2
}

test "a retry skips the resets that can't reach the unit, and counts even if that's all of them" {
  (is_port_taken, retry) =
    each((false, ", retried, port cycle, given up"), (true, ", retried, given up"))
  night = night_of_retries(() => {
    Rig.freeze("A")
    wait(6m)
    Rig.unplug("A")
    if is_port_taken { Rig.swap_ports("A", "B") }
  })

  expect history(night, "A") == [whole_climb + retry.repeat(3)] and time_lost(night, "B") == 80s
}

test "a retry reaches a hub that the unit has moved to, once, or waits if that's barred" {
  (plan, ending) =
    each(("", "hub cycle, given up" + vain_retry.repeat(2)), ("D s/g/1 8 1", "waiting for D"))

  night = night_of_retries(planned(plan), () => {
    Rig.freeze("A")
    wait(6m)
    Rig.move("A", "s/g/2")
  })

  expect history(night, "A") == ["{whole_climb}, retried, soft reset, port cycle, {ending}"]
  expect Rig.cut_off == []
}

test "a unit that was given up isn't retried once it's waiting, and nor is a missing one" {
  night = night_of_retries(planned("E t/h/1 8 0, Z s/h/9 8 -"), () => {
    Rig.freeze("A")
    wait(6m)
    Rig.move("A", "t/h/x/1")
  })

  expect history(night, "A") == ["{whole_climb}, waiting for E"]
  expect Rig.orders.count(order => order.ends_with(" Z")) == 1
}

test "a retry waits for a good listing" {
  (outage, retries) = each((10m, 3), (1h, 0))
  night = night_of_retries(() => {
    Rig.freeze("A")
    wait(6m)
    Rig.can_list = false
    wait(outage)
    expect Rig.resets().size == 4
    Rig.can_list = true
  })

  expect history(night, "A") == [whole_climb + vain_retry.repeat(retries)]
}

test "a cycle for a neighbor doesn't start the wait for a retry again" {
  night = night_of_retries(() => {
    Rig.freeze("A")
    wait(5m)
    Rig.freeze("B", cure: :hub)
    wait(4m + 46s)
    expect Rig.resets().last_items(2) == ["cycle-hub s/h", "soft-reset s/h/1 A"]
  })

  expect history(night, "A") == ["{whole_climb}, hub cycle" + vain_retry.repeat(3)]
}

test "the night's end waits for a retry's reset, but not for a retry" {
  Rig.freeze("A")
  sim.set_max_delay(0ms)
  (length, ends_at, steps) =
    each((9m + 40s, 9m + 40s, ""), (9m + 45s, 10m + 35s, ", retried, soft reset"))
  dusk = Clock.monotonic()
  night = run(Ledger.new(), retrying(5m, length), _ => {})
  expect history(night, "A") == [whole_climb + steps] and Clock.monotonic() - dusk == ends_at
}

test "a restart climbs the whole ladder, and then has its own wait and its own retries" {
  Rig.freeze("A")
  evening = night_of_retries(() => {})
  expect history(watch_for(1h, evening), "A") == ["{history(evening, "A")[0]}, {whole_climb}"]
  night = run(evening, retrying(5m), _ => {})
  expect history(night, "A") == [[whole_climb + vain_retry.repeat(3); 2].join(", ")]
}

test "whatever goes wrong, no limit is passed, and a unit is left waiting only behind a bar" (
  layout: Layout,
  needs: [(Need, Limit)?; 7],
  mishaps: Mishaps,
  is_slow: Bool,
  renumbers: Bool,
) {
  lines = fake_rig.lines_of(layout)
  check_night(lines, mishaps, is_slow, renumbers, plan_for(lines, needs))
}

test "whatever goes wrong, retries pass no limit, and a unit stays given up only after three" (
  layout: Layout,
  needs: [(Need, Limit)?; 7],
  dead: [Bool; 3],
  mishaps: Mishaps,
  retry_rounds: Rounds,
  is_slow: Bool,
  renumbers: Bool,
) {
  // Some units die first, so that the other mishaps come during their retries.
  var story: Mishaps = []
  for victim in 0..3 {
    if dead[victim] { story.push((:freeze(victim, none), 12)) }
  }

  story.extend(mishaps.first_items(13))
  schedule = retrying(10s * retry_rounds + 5s, length: 90m)
  lines = fake_rig.lines_of(layout)
  (night, excuses) =
    play_night(lines, story, is_slow, renumbers, start: plan_for(lines, needs), schedule: schedule)
  expect_recovery(night, excuses)
  for serial, account in night.accounts {
    rows = history(night, serial)
    for row in rows {
      expect row.count("retried") <= 3 and row.cut_text("retried").1?.contains("froze") != true
    }

    if account.state is :given_up { expect rows.last()?.count("retried") == 3 }
  }
}

test "a lone freeze climbs to just below the first cycle that would pass a limit" (
  layout: Layout,
  victim: Victim,
  limits: [Limit?; 7],
) {
  lines = fake_rig.lines_of(layout)
  set_rack(lines)
  frozen = unit_at(victim)
  var resets = List<Text>(), cycles = [0; 7], ending: Text = "given up"
  for (_, order, reached) in ladder_of(frozen) {
    if reached.first_where(index => limits[index] == cycles[index]) is some(index) {
      ending = "waiting for U{index}"
      break
    }

    resets.push(order)
    for index in reached { cycles[index] += 1 }
  }

  start = plan_for(lines, limits.map(limit => limit.map(count => (Need.whole, count))))
  night = night_with(start, () => Rig.freeze(frozen.serial))
  expect Rig.resets() == resets
  steps = night.accounts[frozen.serial].interruptions[0].steps
  expect steps.size == resets.size + 2 and steps.last()?.label() == ending
  for index, unit in Rig.units {
    expect night.accounts[unit.serial].cycles_for_others == cycles[index]
    if unit.serial != frozen.serial { expect history(night, unit.serial).size == cycles[index] }
  }
}

test "each climb may send a failed reset to a new port, in a retry or a later freeze too" {
  Rig.broken = [:soft, :port]
  night = night_of_retries(() => {
    for round in 0..290 {
      if round is 0 | 201 { Rig.freeze("E") }
      if round == 200 {
        Rig.thaw("E")
        Rig.set_status("E", :testing)
      }

      Rig.move("E", "t/h/{round}")
      wait(10s)
    }
  })

  twice = "soft reset failed, soft reset failed, port cycle failed, port cycle failed"
  [first, second] = history(night, "E") else panic("it froze twice")
  for row in [first, second] {
    expect row.starts_with("froze, {twice}, hub cycle, strip cycle, given up, retried, {twice}")
  }
}
