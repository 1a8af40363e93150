// One frozen unit's climb up its ladder, and the resets that fail on the way.
import system { FakeLog }
import ../fake_rig { FakeRig, Layout }
import ../ledger { Reset, State }
import ../rig { Rig }
import ./harness { five_units, history, is_untouched, night_with, set_rack, time_lost, wait }
import ./mishaps { Mishaps, Victim, play_night, unit_at }
import ./model { Bystander, cast, ladder_of }

with Rig = five_units(), Log = FakeLog.new()

test "a unit that stops by itself is resumed, and not reset" {
  night = night_with(() => Rig.set_status("A", :paused))
  expect Rig.orders == ["resume s/h/1 A"]
  expect history(night, "A") == ["stopped by itself"] and time_lost(night, "A") == 20s
}

test "a soft reset revives a unit, and nobody else notices" {
  night = night_with(() => Rig.freeze("A", cure: :soft))
  expect Rig.orders == ["soft-reset s/h/1 A", "resume s/h/1 A"]
  expect history(night, "A") == ["froze, soft reset"] and time_lost(night, "A") == 1m
  expect is_untouched(night, "B")
}

test "a unit that answers but won't resume is reset" {
  night = night_with(() => Rig.jam("A", cure: :soft))
  expect history(night, "A") == ["stopped by itself, froze, soft reset"]
  expect night.accounts["A"].state == :testing
}

test "a port cycle comes after a soft reset, and spares the neighbors" {
  night = night_with(() => Rig.freeze("A", cure: :port))
  expect Rig.orders == ["soft-reset s/h/1 A", "cycle-port s/h/1 A", "resume s/h/1 A"]
  expect is_untouched(night, "B")
}

test "the strip is the last resort, and everyone on it saves" {
  night = night_with(() => Rig.freeze("A", cure: :strip))
  expect Rig.resets()
    == ["soft-reset s/h/1 A", "cycle-port s/h/1 A", "cycle-hub s/h", "cycle-strip s"]
  expect history(night, "D") == ["asked to save, saved, strip cycle"]
  expect is_untouched(night, "E") and Rig.cut_off == []
  expect night.accounts.all((_, account) => account.state == :testing)
}

test "a unit that nothing revives is given up, until it comes back by itself" {
  night = night_with(() => {
    Rig.freeze("A")
    wait(30m)
    Rig.thaw("A")
  })

  expect history(night, "A") == ["froze, soft reset, port cycle, hub cycle, strip cycle, given up"]
  expect Rig.resets().size == 4 and time_lost(night, "B") == 80s
  expect night.accounts["A"].state == :testing
}

test "a unit that freezes again starts from the mildest reset again" {
  night = night_with(() => {
    Rig.freeze("A", cure: :soft)
    wait(10m)
    Rig.freeze("A", cure: :soft)
  })

  expect history(night, "A") == ["froze, soft reset", "froze, soft reset"]
}

test "each hub of a chain is a rung" with Rig = FakeRig("A s/outer/inner/1, B s/outer/2") {
  _ = night_with(() => Rig.freeze("A"))
  expect Rig.resets()[2..] == ["cycle-hub s/outer/inner", "cycle-hub s/outer", "cycle-strip s"]
}

test "a unit may be on a strip with no hub" with Rig = FakeRig("A s/1") {
  _ = night_with(() => Rig.freeze("A"))
  expect Rig.resets() == ["soft-reset s/1 A", "cycle-port s/1 A", "cycle-strip s"]
}

test "a unit that's off the bus skips the soft reset" {
  _ = night_with(() => {
    Rig.freeze("A", cure: :port)
    Rig.unplug("A")
  })

  expect Rig.resets() == ["cycle-port s/h/1 A"]
}

test "the old port of a unit that's off the bus isn't cycled once another has that number" {
  _ = night_with(() => {
    Rig.freeze("A", cure: :port)
    Rig.unplug("A")
    Rig.swap_ports("A", "B")
  })

  expect Rig.resets() == ["cycle-hub s/h"] and Rig.cut_off == []
}

test "a lone freeze costs just the resets up to its cure, and just the time that they take" (
  layout: Layout,
  victim: Victim,
  cure: Reset?,
  roles: [Bystander; 7],
) {
  set_rack(fake_rig.lines_of(layout))
  frozen = unit_at(victim)
  var resets = List<Text>(), reset_after = 0s, lost = [0s; 7], cycles = [0; 7]
  for (reset, order, reached) in ladder_of(frozen) {
    asked = reached.filter(index => roles[index] is not :done)
    is_timed_out = asked.any(index => roles[index] is :unable_to_save)
    saving = if is_timed_out { 1m } else if asked.is_empty() { 0s } else { 10s }

    // It takes three polls to freeze, and after a reset the boot time comes first.
    reset_after += saving + if resets.is_empty() { 30s } else { 1m }
    resets.push(order)
    for index in asked {
      lost[index] += saving + 30s  // It takes three rounds to boot, resume and be seen testing.
      cycles[index] += 1
    }

    if cure is some(needed) and Int(needed) <= Int(reset) { break }
  }

  night = night_with(() => {
    for index, unit in copy Rig.units {
      if unit != frozen { cast(unit.serial, roles[index]) }
    }

    Rig.freeze(frozen.serial, cure)
  })

  expect Rig.resets() == resets
  for index, unit in Rig.units {
    expected: (State, Duration, Int) = if unit.serial == frozen.serial {
      if cure is none { (:given_up, 50m, 1) } else { (:testing, reset_after + 30s, 1) }
    } else if roles[index] is :done {
      (:done, 50m, 0)
    } else {
      (:testing, lost[index], cycles[index])
    }

    account = night.accounts[unit.serial]
    expect (account.state, time_lost(night, unit.serial), account.interruptions.size) == expected
  }
}

test "a reset that the hardware refuses is passed over" {
  night = night_with(() => {
    Rig.broken = [:port]
    Rig.freeze("A", cure: :port)
  })

  expect history(night, "A") == ["froze, soft reset, port cycle failed, hub cycle"]
}

test "a cycle that fails is shown so for each neighbor, and rewrites no earlier row" {
  night = night_with(() => {
    Rig.freeze("A", cure: :hub)
    wait(10m)
    Rig.set_status("C", :done)
    Rig.broken = [:hub, :strip]
    Rig.freeze("A", cure: :hub)
  })

  expect history(night, "B")[..2]
    == ["asked to save, saved, hub cycle", "asked to save, saved, hub cycle failed"]
  expect history(night, "C") == ["asked to save, saved, hub cycle"]
  expect history(night, "D") == ["asked to save, saved, strip cycle failed"]
}

type BrokenResets = List<Reset> where it.size <= 4

test "whichever resets are broken, each row shows what became of each of its resets" (
  layout: Layout,
  mishaps: Mishaps,
  broken: BrokenResets,
  is_slow: Bool,
  renumbers: Bool,
) {
  Rig.broken = broken
  _ = play_night(fake_rig.lines_of(layout), mishaps, is_slow, renumbers)
}
