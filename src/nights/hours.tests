// The time that a unit earns.
import system { FakeLog }
import ../fake_rig { Layout }
import ../rig { Rig }
import ./harness { five_units, history, is_untouched, night_with, time_lost, wait }
import ./mishaps { Mishaps, check_night, mixed_rack }

with Rig = five_units(), Log = FakeLog.new()

test "on a quiet night, every unit earns the whole night" {
  night = night_with(() => {})
  expect ["A", "B", "C", "D", "E"].all(serial => is_untouched(night, serial))
  expect Rig.orders == []
}

test "two missed polls cost time, but aren't an interruption" {
  night = night_with(() => {
    Rig.freeze("A")
    wait(20s)
    Rig.thaw("A")
  })

  expect history(night, "A") == [] and time_lost(night, "A") == 30s
}

test "time follows the serial number when ports are renumbered" {
  night = night_with(() => {
    Rig.swap_ports("A", "D")
    Rig.set_status("A", :done)
  })

  expect night.accounts["A"].valid_time == 10m and night.accounts["A"].place == ["s", "g", "1"]
  expect is_untouched(night, "D") and night.accounts["D"].place == ["s", "h", "1"]
}

test "time follows the serial number even if the listing is out of date" {
  night = night_with(() => {
    Rig.can_list = false
    Rig.swap_ports("A", "D")
    Rig.freeze("A")
  })

  expect night.accounts["A"].valid_time == 10m and history(night, "A") == ["froze"]
  expect is_untouched(night, "D")
}

test "whatever goes wrong, the units end up testing and their hours are honest" (
  mishaps: Mishaps,
  is_slow: Bool,
  renumbers: Bool,
) {
  check_night(mixed_rack, mishaps, is_slow, renumbers)
}

test "on a rack of any shape, the units end up testing and their hours are honest" (
  layout: Layout,
  mishaps: Mishaps,
  is_slow: Bool,
  renumbers: Bool,
) {
  check_night(fake_rig.lines_of(layout), mishaps, is_slow, renumbers)
}
