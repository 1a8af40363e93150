// The end of a night, and a restart that carries it on.
import sim
import system { FakeLog }
import tasks
import ../ledger { Ledger, Step }
import ../rig { Rig }
import ../watch
import ./harness { five_units, history, night_with, retrying, steps_of, wait, watch_for }

with Rig = five_units(), Log = FakeLog.new()

test "wherever the night ends in a climb, the neighbors are left testing" {
  Rig.freeze("A", cure: :strip)
  night = watch_for(10s * each(1..30) + 5s, Ledger.new())
  for unit in Rig.units[1..] {
    expect unit.status == :testing and night.accounts[unit.serial].state == :testing
  }
}

test "at whatever moment the night ends, no reset or retry is ordered after it" {
  // Each round takes 2 s to list the units, and 6 s more to poll those that are frozen.
  Rig.list_time_ms = 2_000
  Rig.silence_ms = 6_000
  for serial in ["A", "B"] { Rig.freeze(serial) }
  sim.set_max_delay(0ms)
  (end, is_canceled) = (10s * each(0..45) + each(1s, 5s, 9s), each(false, true))
  var steps_by_then = List<Step>()
  dawn = Clock.monotonic() + end
  (night, resets_by_then) = tasks.race(
    () => watch.run(
      Ledger.new(),
      retrying(30s, if is_canceled { forever } else { end }),
      so_far => {
        if Clock.monotonic() < dawn { steps_by_then = steps_of(so_far, "A") }
      },
    ),
    () => {
      wait(end)
      resets = Rig.resets()
      if not is_canceled { wait(1h) }
      resets
    },
  )

  expect Rig.resets() == resets_by_then
  expect not steps_of(night, "A")[steps_by_then.size..].has(:retried)

  // The last answers count, and each neighbor is left testing.
  expect steps_of(night, "A").has(:froze) or end < 20s
  for unit in Rig.units[2..] {
    expect unit.status == :testing and night.accounts[unit.serial].state == :testing
  }
}

test "a restart revives a unit that dropped off the bus in between" {
  evening = watch_for(1m, Ledger.new())
  Rig.freeze("A", cure: :port)
  Rig.unplug("A")
  night = watch_for(10m, evening)
  expect history(night, "A") == ["froze, port cycle"] and night.accounts["A"].state == :testing
  expect night.accounts["B"].valid_time == 11m
}

test "a restart climbs the ladder again for a unit that was given up" {
  Rig.freeze("A")
  evening = watch_for(10m, Ledger.new())
  expect evening.accounts["A"].state == :given_up
  Rig.freeze("A", cure: :soft)
  expect watch_for(10m, evening).accounts["A"].state == :testing
}

test "a hub is cycled again for a new freeze, or after a restart" {
  Rig.freeze("A", cure: :hub)
  evening = night_with(() => Rig.freeze("A"))
  _ = watch_for(10m, evening)
  expect Rig.orders.count(order => order == "cycle-hub s/h") == 3
}

test "a restart leaves alone a unit that was done and has been unplugged" {
  Rig.set_status("A", :done)
  evening = watch_for(1m, Ledger.new())
  Rig.unplug("A")
  night = watch_for(10m, evening)
  expect Rig.orders == [] and night.accounts["A"].state == :done
}
