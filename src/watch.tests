// Whole nights on a simulated rack, in simulated time.
import sim
import system { FakeLog }
import ./fake_rig { FakeRig }

// A, B and C share a hub. D is on another hub of their strip, and E is on another strip.
with Rig = FakeRig("A s/h/1, B s/h/2, C s/h/3, D s/g/1, E t/h/1"), Log = FakeLog.new()

const hour_long = Schedule { poll_every: 10s, length: 1h, timing: Timing { boot_time: 30s } }

// Watches for an hour. The story begins after ten minutes, halfway between two rounds.
fn night_with(story: concurrent fn()) -> Ledger {
  sim.set_max_delay(0ms)
  (night, _) = tasks.all(
    () => run(Ledger.new(), hour_long, _ => {}),
    () => {
      wait(10m + 5s)
      story()
    },
  )

  night
}

fn wait(time: Duration) { _ = tasks.sleep(time) }

// The steps of each of a unit's interruptions.
fn Ledger.history(self, serial: Str) -> List<Text> {
  @accounts[serial].interruptions.map(each => each.steps.map(step => step.label()).join(", "))
}

fn Ledger.time_lost(self, serial: Str) -> Duration { 1h - @accounts[serial].valid_time }

fn Ledger.is_untouched(self, serial: Str) -> Bool {
  @history(serial).is_empty() and @time_lost(serial) == 0s
}

test "on a quiet night, every unit earns the whole night" {
  night = night_with(() => {})
  expect ["A", "B", "C", "D", "E"].all(serial => night.is_untouched(serial))
  expect Rig.orders == []
}

test "two missed polls cost time, but aren't an interruption" {
  night = night_with(() => {
    Rig.freeze("A")
    wait(20s)
    Rig.thaw("A")
  })

  expect night.history("A") == [] and night.time_lost("A") == 30s
}

test "time follows the serial number when ports are renumbered" {
  night = night_with(() => {
    Rig.swap_ports("A", "D")
    Rig.set_status("A", :done)
  })

  expect night.accounts["A"].valid_time == 10m and night.accounts["A"].place == ["s", "g", "1"]
  expect night.is_untouched("D") and night.accounts["D"].place == ["s", "h", "1"]
}

test "time follows the serial number even if the listing is out of date" {
  night = night_with(() => {
    Rig.can_list = false
    Rig.swap_ports("A", "D")
    Rig.freeze("A")
  })

  expect night.accounts["A"].valid_time == 10m and night.history("A") == ["froze"]
  expect night.is_untouched("D")
}

test "a unit that's done may be unplugged" {
  night = night_with(() => {
    Rig.set_status("A", :done)
    wait(1m)
    Rig.unplug("A")
  })

  expect night.history("A") == [] and night.accounts["A"].state == :done
}

test "a soft reset revives a unit, and nobody else notices" {
  night = night_with(() => Rig.freeze("A", cure: :soft))
  expect Rig.orders == ["soft-reset s/h/1 A", "resume s/h/1 A"]
  expect night.history("A") == ["froze, soft reset"] and night.time_lost("A") == 1m
  expect night.is_untouched("B")
}

test "a unit that freezes again starts from the mildest reset again" {
  night = night_with(() => {
    Rig.freeze("A", cure: :soft)
    wait(10m)
    Rig.freeze("A", cure: :soft)
  })

  expect night.history("A") == ["froze, soft reset", "froze, soft reset"]
}

test "a unit that stops by itself is resumed, and not reset" {
  night = night_with(() => Rig.set_status("A", :paused))
  expect Rig.orders == ["resume s/h/1 A"]
  expect night.history("A") == ["stopped by itself"] and night.time_lost("A") == 20s
}

test "a unit that answers but won't resume is reset" {
  night = night_with(() => Rig.jam("A", cure: :soft))
  expect night.history("A") == ["stopped by itself, froze, soft reset"]
  expect night.accounts["A"].state == :testing
}

test "nothing is reset until the units can be listed" {
  night = night_with(() => {
    Rig.can_list = false
    Rig.freeze("A", cure: :soft)
    wait(10m)
    expect Rig.orders == []
    Rig.can_list = true
  })

  expect night.history("A") == ["froze, soft reset"] and night.is_untouched("B")
}
