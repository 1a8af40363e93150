// Given-up units that are tried again, with `--retry-after`.
import sim
import system { FakeLog }
import ../fake_rig { Layout }
import ../ledger { Ledger }
import ../rig { Rig }
import ../watch
import ./harness {
  five_units, history, night_with, planned, retrying, time_lost, wait, watch_for, whole_climb,
}
import ./mishaps { Limit, Mishaps, Need, Rounds, expect_recovery, plan_for, play_night }

with Rig = five_units(), Log = FakeLog.new()

const vain_retry = ", retried, soft reset, port cycle, given up"

// A night with retries after five minutes. A unit that's dead from the start is given up at 4m 40s,
// and one that dies as the story begins at 14m 50s.
fn night_of_retries(start: Ledger = Ledger.new(), story: concurrent fn()) -> Ledger {
  night_with(start, retrying(5m), story)
}

test "a unit that has cooled down is revived by a retry, in the same interruption" {
  night = night_of_retries(() => {
    Rig.freeze("A")
    wait(9m + 44s)
    expect Rig.resets().size == 4
    Rig.freeze("A", cure: :port)
    wait(2s)
    expect Rig.resets()[4..] == ["soft-reset s/h/1 A"]
  })

  expect history(night, "A") == ["{whole_climb}, retried, soft reset, port cycle"]
  expect night.accounts["A"].state == :testing
}

test "a freeze gets three retries, and none cycles its hub or strip again" {
  night = night_of_retries(() => Rig.freeze("A"))
  expect history(night, "A") == [whole_climb + vain_retry.repeat(3)]
  expect night.accounts["A"].state == :given_up and time_lost(night, "B") == 80s
}

test "a later freeze has three retries of its own" {
  Rig.freeze("A")
  night = night_of_retries(() => {
    wait(each(3m, 18m))  // That's after one retry, or after all three.
    Rig.thaw("A")
    wait(1m)
    Rig.freeze("A")
  })

  expect history(night, "A")[1..] == [whole_climb + vain_retry.repeat(3)]
}

test "a unit that tests or finishes is no longer due a retry" {
  night = night_of_retries(() => {
    Rig.freeze("A")
    wait(9m + 40s)
    Rig.thaw("A")
    Rig.set_status("A", each(:testing, :done))
  })

  expect history(night, "A") == [whole_climb]
}

test "units that are retried together don't fail together again" {
  night = night_of_retries(() => {
    for serial in ["A", "B"] { Rig.freeze(serial) }
  })

  climb = "froze, hub cycle, soft reset, port cycle, strip cycle, given up"
  for serial in ["A", "B"] {
    expect history(night, serial) == [climb + vain_retry.repeat(3)]
  }

  expect history(night, "C").size == 2
}

test "a retried unit doesn't fail together with a hub mate that has just frozen" {
  night = night_of_retries(() => {
    Rig.freeze("A")
    wait(9m + 10s * each(0..=5))
    Rig.freeze("B", cure: :soft)
  })

  expect history(night, "B")[2..] == ["froze, soft reset"] and history(night, "C").size == 2
}

test "a retry skips the resets that can't reach the unit, and counts even if that's all of them" {
  (is_port_taken, retry) =
    each((false, ", retried, port cycle, given up"), (true, ", retried, given up"))
  night = night_of_retries(() => {
    Rig.freeze("A")
    wait(6m)
    Rig.unplug("A")
    if is_port_taken { Rig.swap_ports("A", "B") }
  })

  expect history(night, "A") == [whole_climb + retry.repeat(3)] and time_lost(night, "B") == 80s
}

test "a retry reaches a hub that the unit has moved to, once, or waits if that's barred" {
  (plan, ending) =
    each(("", "hub cycle, given up" + vain_retry.repeat(2)), ("D s/g/1 8 1", "waiting for D"))

  night = night_of_retries(planned(plan), () => {
    Rig.freeze("A")
    wait(6m)
    Rig.move("A", "s/g/2")
  })

  expect history(night, "A") == ["{whole_climb}, retried, soft reset, port cycle, {ending}"]
  expect Rig.cut_off == []
}

test "a unit that was given up isn't retried once it's waiting, and nor is a missing one" {
  night = night_of_retries(planned("E t/h/1 8 0, Z s/h/9 8 -"), () => {
    Rig.freeze("A")
    wait(6m)
    Rig.move("A", "t/h/x/1")
  })

  expect history(night, "A") == ["{whole_climb}, waiting for E"]
  expect Rig.orders.count(order => order.ends_with(" Z")) == 1
}

test "a retry waits for a good listing" {
  (outage, retries) = each((10m, 3), (1h, 0))
  night = night_of_retries(() => {
    Rig.freeze("A")
    wait(6m)
    Rig.can_list = false
    wait(outage)
    expect Rig.resets().size == 4
    Rig.can_list = true
  })

  expect history(night, "A") == [whole_climb + vain_retry.repeat(retries)]
}

test "a cycle for a neighbor doesn't start the wait for a retry again" {
  night = night_of_retries(() => {
    Rig.freeze("A")
    wait(5m)
    Rig.freeze("B", cure: :hub)
    wait(4m + 46s)
    expect Rig.resets().last_items(2) == ["cycle-hub s/h", "soft-reset s/h/1 A"]
  })

  expect history(night, "A") == ["{whole_climb}, hub cycle" + vain_retry.repeat(3)]
}

test "each climb may send a failed reset to a new port, in a retry or a later freeze too" {
  Rig.broken = [:soft, :port]
  night = night_of_retries(() => {
    for round in 0..290 {
      if round is 0 | 201 { Rig.freeze("E") }
      if round == 200 {
        Rig.thaw("E")
        Rig.set_status("E", :testing)
      }

      Rig.move("E", "t/h/{round}")
      wait(10s)
    }
  })

  twice = "soft reset failed, soft reset failed, port cycle failed, port cycle failed"
  [first, second] = history(night, "E") else panic("it froze twice")
  for row in [first, second] {
    expect row.starts_with("froze, {twice}, hub cycle, strip cycle, given up, retried, {twice}")
  }
}

test "the night's end waits for a retry's reset, but not for a retry" {
  Rig.freeze("A")
  sim.set_max_delay(0ms)
  (length, ends_at, steps) =
    each((9m + 40s, 9m + 40s, ""), (9m + 45s, 10m + 35s, ", retried, soft reset"))
  dusk = Clock.monotonic()
  night = watch.run(Ledger.new(), retrying(5m, length), _ => {})
  expect history(night, "A") == [whole_climb + steps] and Clock.monotonic() - dusk == ends_at
}

test "a restart climbs the whole ladder, and then has its own wait and its own retries" {
  Rig.freeze("A")
  evening = night_of_retries(() => {})
  expect history(watch_for(1h, evening), "A") == ["{history(evening, "A")[0]}, {whole_climb}"]
  night = watch.run(evening, retrying(5m), _ => {})
  expect history(night, "A") == [[whole_climb + vain_retry.repeat(3); 2].join(", ")]
}

test "whatever goes wrong, retries pass no limit, and a unit stays given up only after three" (
  layout: Layout,
  needs: [(Need, Limit)?; 7],
  dead: [Bool; 3],
  mishaps: Mishaps,
  retry_rounds: Rounds,
  is_slow: Bool,
  renumbers: Bool,
) {
  // Some units die first, so that the other mishaps come during their retries.
  var story: Mishaps = []
  for victim in 0..3 {
    if dead[victim] { story.push((:freeze(victim, none), 12)) }
  }

  story.extend(mishaps.first_items(13))
  schedule = retrying(10s * retry_rounds + 5s, length: 90m)
  lines = fake_rig.lines_of(layout)
  (night, excuses) =
    play_night(lines, story, is_slow, renumbers, start: plan_for(lines, needs), schedule: schedule)
  expect_recovery(night, excuses)
  for serial, account in night.accounts {
    rows = history(night, serial)
    for row in rows {
      expect row.count("retried") <= 3 and row.cut_text("retried").1?.contains("froze") != true
    }

    if account.state is :given_up { expect rows.last()?.count("retried") == 3 }
  }
}
