// Several units that are frozen at once.
import system { FakeLog }
import ../fake_rig { FakeRig, Layout }
import ../ledger { Reset, State }
import ../places { Place }
import ../rig { Rig }
import ./harness {
  five_units, history, is_untouched, night_with, set_rack, set_slow_orders, time_lost, wait,
}
import ./mishaps { Failure, inflict_failures, mixed_rack }
import ./model { Bystander, cast, ladder_of }

with Rig = five_units(), Log = FakeLog.new()

test "units that fail together, up to two rounds apart, cause a single hub cycle" {
  night = night_with(() => {
    Rig.freeze("A", cure: :hub)
    wait(each(0s, 10s, 20s))
    Rig.freeze("B", cure: :hub)
  })

  expect Rig.resets() == ["cycle-hub s/h"] and Rig.cut_off == []
  expect history(night, "A") == ["froze, hub cycle"] and history(night, "B") == ["froze, hub cycle"]
  expect history(night, "C") == ["asked to save, saved, hub cycle"] and is_untouched(night, "D")
}

test "however far apart two units fail, one hub cycle that finds both frozen serves both" {
  night = night_with(() => {
    Rig.freeze("A", cure: :hub)
    wait(10s * each(3..16))
    Rig.freeze("B", cure: :hub)
  })

  expect Rig.orders.count(order => order == "cycle-hub s/h") == 1
  expect night.accounts.all((_, account) => account.state == :testing)
}

test "a neighbor that only misses a poll or two doesn't turn a soft reset into a hub cycle" {
  _ = night_with(() => {
    Rig.freeze("A", cure: :soft)
    for _ in 0..10 {
      for serial in ["B", "C"] {
        Rig.freeze(serial)
        wait(20s)
        Rig.thaw(serial)
      }
    }
  })

  expect Rig.resets() == ["soft-reset s/h/1 A"]
}

test "units that fail together under different hubs get their own resets" {
  _ = night_with(() => {
    for serial in ["A", "D", "E"] { Rig.freeze(serial, cure: :soft) }
  })

  expect Rig.resets() == ["soft-reset s/h/1 A", "soft-reset s/g/1 D", "soft-reset t/h/1 E"]
}

test "units that fail together cycle the nearest hub above them all"
    with Rig = FakeRig("A s/top/x/1, B s/top/x/2, C s/top/y/1, D s/top/3") {
  (other, hub) = each(("B", "s/top/x"), ("C", "s/top"), ("D", "s/top"))
  _ = night_with(() => {
    for serial in ["A", other] { Rig.freeze(serial, cure: :hub) }
  })

  expect Rig.resets() == ["cycle-hub {hub}"]
}

test "units whose joint hub cycle doesn't help get the milder resets before the strip" {
  night = night_with(() => {
    for serial in ["A", "B"] { Rig.freeze(serial, cure: :strip) }
  })

  expect history(night, "B") == ["froze, hub cycle, soft reset, port cycle, strip cycle"]
  expect Rig.resets().size == 6
}

test "a unit that was given up doesn't count as failing together with a later one" {
  night = night_with(() => {
    Rig.freeze("A")
    wait(20m)
    Rig.freeze("B", cure: :soft)
  })

  expect history(night, "B").last() == "froze, soft reset"
}

type Lateness = Int where 0 <= it <= 2  // in rounds
type Fate = freezes(Lateness) | drops_off_bus(Lateness) | survives(Bystander)

fn Fate.lateness(self) -> Lateness? {
  if self is :freezes(rounds) | :drops_off_bus(rounds) { rounds } else { none }
}

// The deepest hub that has all of these places under it, if there is one.
fn shared_hub(group: [Place]) -> Text? {
  for depth in reverse 2..group[0].size {
    path = group[0][..depth]
    if group.all(place => place.size > depth and place[..depth] == path) { return path.join("/") }
  }

  none
}

fn check_joint_failure(lines: Text, fates: [Fate]) {
  set_rack(lines)
  units = copy Rig.units
  failing = units.filter(unit => fates[Rig.index_of(unit.serial)].lateness() is not none)
  var resets = Set<Text>(), cures = Map<Text, Reset>()
  for unit in failing {
    group = failing.map(other => copy other.place).filter(place => {
      place == unit.place or shared_hub([place, unit.place]) is not none
    })

    is_on_bus = fates[Rig.index_of(unit.serial)] is :freezes(_)
    (reset, order, _) = ladder_of(unit)[if is_on_bus { 0 } else { 1 }]
    cures[unit.serial] = if group.size > 1 { :hub } else { reset }
    resets.add(
      if group.size > 1 and shared_hub(group) is some(hub) { "cycle-hub {hub}" } else { order }
    )
  }

  night = night_with(() => {
    for round in 0..3 {
      for index, unit in units {
        if fates[index] is :survives(role) and round == 0 { cast(unit.serial, role) }
        if fates[index].lateness() != round { continue }
        Rig.freeze(unit.serial, cures[unit.serial])
        if fates[index] is :drops_off_bus(_) { Rig.unplug(unit.serial) }
      }

      wait(10s)
    }
  })

  expect Rig.resets().sorted() == resets.keys().sorted()
  for unit in failing {
    expect night.accounts[unit.serial].state == :testing and history(night, unit.serial).size == 1
  }
}

test "however many units fail together, each group costs one cycle of its nearest hub" (
  layout: Layout,
  fates: [Fate; 7],
  is_slow: Bool,
) {
  set_slow_orders(is_slow)
  check_joint_failure(fake_rig.lines_of(layout), fates)
}

test "for every set of one rack's units that fail together, each group costs one hub cycle" {
  fates = List.filled_by(7, index => each(Fate.survives(:testing), :freezes(index % 3)))
  check_joint_failure(mixed_rack, fates)
}

test "units on different hubs climb at the same time, and share one strip cycle" {
  night = night_with(() => {
    Rig.freeze("A", cure: :strip)
    Rig.freeze("D", cure: :strip)
    Rig.freeze("E", cure: :soft)
  })

  expect Rig.orders.count(order => order == "cycle-strip s") == 1 and Rig.cut_off == []
  expect time_lost(night, "E") == 1m
  expect night.accounts.all((_, account) => account.state == :testing)
}

test "a cycle that a stuck unit saves for, between two of its own resets, is its own too" {
  // It's on another hub of the strip, or on the same hub.
  (other, cycle) = each(("D", "cycle-strip s"), ("B", "cycle-hub s/h"))
  night = night_with(() => {
    Rig.jam("A")
    wait(100s)
    Rig.jam(other)
  })

  expect history(night, other)[0].contains("asked to save, saved")
  expect Rig.orders.count(order => order == cycle) == 1
  expect history(night, "C").size == 2
}

test "however units that fail for good overlap, no freeze has a hub or strip cycled twice" (
  layout: Layout,
  failures: [Failure?; 7],
  is_slow: Bool,
) {
  set_rack(fake_rig.lines_of(layout))
  set_slow_orders(is_slow)
  for_good =
    failures[..layout.size].map(fate => fate.map(failure => Failure { ..failure, cure: none }))
  night = night_with(() => inflict_failures(for_good))
  for index, unit in Rig.units {
    state = night.accounts[unit.serial].state
    expect state == if failures[index] is none { State.testing } else { State.given_up }
  }
}
