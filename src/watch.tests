// Whole nights on a simulated rack, in simulated time.
import sim
import system { FakeLog }
import ./fake_rig { FakeRig }

// A, B and C share a hub. D is on another hub of their strip, and E is on another strip.
with Rig = FakeRig("A s/h/1, B s/h/2, C s/h/3, D s/g/1, E t/h/1"), Log = FakeLog.new()

const hour_long = Schedule { poll_every: 10s, length: 1h }

// Watches for an hour. The story begins after ten minutes, halfway between two rounds.
fn night_with(story: concurrent fn()) -> Ledger {
  sim.set_max_delay(0ms)
  (night, _) = tasks.all(
    () => run(Ledger.new(), hour_long, _ => {}),
    () => {
      wait(10m + 5s)
      story()
    },
  )

  night
}

fn wait(time: Duration) { _ = tasks.sleep(time) }

// The steps of each of a unit's interruptions.
fn Ledger.history(self, serial: Str) -> List<Text> {
  @accounts[serial].interruptions.map(each => each.steps.map(step => step.label()).join(", "))
}

fn Ledger.time_lost(self, serial: Str) -> Duration { 1h - @accounts[serial].valid_time }

fn Ledger.is_untouched(self, serial: Str) -> Bool {
  @history(serial).is_empty() and @time_lost(serial) == 0s
}

test "on a quiet night, every unit earns the whole night" {
  night = night_with(() => {})
  expect ["A", "B", "C", "D", "E"].all(serial => night.is_untouched(serial))
}

test "two missed polls cost time, but aren't an interruption" {
  night = night_with(() => {
    Rig.freeze("A")
    wait(20s)
    Rig.thaw("A")
  })

  expect night.history("A") == [] and night.time_lost("A") == 30s
}

test "time follows the serial number when ports are renumbered" {
  night = night_with(() => {
    Rig.swap_ports("A", "D")
    Rig.set_status("A", :done)
  })

  expect night.accounts["A"].valid_time == 10m and night.accounts["A"].place == ["s", "g", "1"]
  expect night.is_untouched("D") and night.accounts["D"].place == ["s", "h", "1"]
}

test "time follows the serial number even if the listing is out of date" {
  night = night_with(() => {
    Rig.can_list = false
    Rig.swap_ports("A", "D")
    Rig.freeze("A")
  })

  expect night.accounts["A"].valid_time == 10m and night.history("A") == ["froze"]
  expect night.is_untouched("D")
}

test "a unit that's done may be unplugged" {
  night = night_with(() => {
    Rig.set_status("A", :done)
    wait(1m)
    Rig.unplug("A")
  })

  expect night.history("A") == [] and night.accounts["A"].state == :done
}
