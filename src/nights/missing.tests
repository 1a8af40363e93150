// Planned units that have never been listed or answered.
import system { FakeLog }
import ../fake_rig { FakeRig, Layout, Spot }
import ../ledger { Account, Ledger }
import ../rig { Rig }
import ./harness {
  five_units, history, hour_long, is_untouched, night_with, planned, refereed_night, time_lost,
  wait, watch_for,
}
import ./mishaps { Mishaps, Victim, play_night }

with Rig = five_units(), Log = FakeLog.new()

test "a planned unit joins by answering, at its own port or another that's known" {
  Rig.left_out = ["B"]
  plan = each("B s/h/2 8 -", "B t/h/7 8 -, Z s/h/2 8 -")
  night = night_with(planned(plan), () => Rig.freeze("A", cure: :hub))
  expect night.accounts["B"].place == ["s", "h", "2"] and time_lost(night, "B") == 40s
  expect history(night, "B") == ["asked to save, saved, hub cycle"]
}

test "a planned unit joins by answering even while the listing fails" {
  Rig.can_list = false
  night = night_with(planned("B t/h/7 8 -, Z s/h/2 8 -"), () => {})
  expect night.accounts["B"] == Account { place: ["s", "h", "2"], state: :testing, valid_time: 1h }
}

test "a unit that an earlier run saw isn't missing, and is looked for where the plan says too" {
  evening = watch_for(1m, Ledger.new())
  Rig.move("A", "t/g/1")
  Rig.left_out = ["A"]
  night = watch_for(10m, planned("A t/g/1 8 -", evening))
  expect night.accounts["A"] == Account { place: ["t", "g", "1"], state: :testing, valid_time: 11m }
}

test "a missing unit gets one port cycle, however the plan's other units fare" {
  night = night_with(planned("Y s/h/8 8 0, Z s/h/9 8 0"), () => Rig.freeze("A", cure: :hub))
  expect Rig.resets() == [
    "cycle-port s/h/8 Y", "cycle-port s/h/9 Z", "soft-reset s/h/1 A", "cycle-port s/h/1 A",
    "cycle-hub s/h",
  ]
  expect history(night, "A") == ["froze, soft reset, port cycle, hub cycle"]
  expect time_lost(night, "B") == 40s and night.accounts["Z"].state == :missing
}

test "a missing unit that its port cycle revives has had no interruption" {
  // A slow cycle hasn't ended by the time that the unit is listed.
  Rig.order_time_ms = each(0, 35_000)
  Rig.freeze("A", cure: :port)
  Rig.unplug("A")
  night = night_with(planned("A s/h/1 8 -"), () => {})
  expect Rig.orders == ["cycle-port s/h/1 A", "resume s/h/1 A"]
  expect history(night, "A") == [] and night.accounts["A"].state == :testing
}

test "a missing unit that turns up frozen climbs from the bottom" {
  Rig.freeze("A", cure: :hub)
  Rig.unplug("A")
  night = night_with(planned("A s/h/1 8 -"), () => Rig.plug_in("A"))
  expect history(night, "A") == ["froze, soft reset, port cycle, hub cycle"]
}

test "a missing unit doesn't fail together with a hub mate" {
  Rig.freeze("A", cure: :soft)
  night = night_with(planned("Z s/h/9 8 -"), () => {})
  expect Rig.resets() == ["cycle-port s/h/9 Z", "soft-reset s/h/1 A"]
  expect is_untouched(night, "B")
}

test "a missing unit's port isn't cycled while another unit is there" {
  // B is under that place, or was until it left the bus. It may be listed, or only answer.
  (place, leaves_bus) = each(("s/h/2", false), ("s/h/2", true), ("s/h", false))
  if place == "s/h/2" and each(false, true) { Rig.left_out = ["B"] }
  _ = refereed_night(planned("Z {place} 8 -"), hour_long, () => {
    if leaves_bus { Rig.unplug("B") }
  })

  expect not Rig.orders.any(order => order.ends_with(" Z"))
}

test "a missing unit's port isn't cycled under a stranger, even while that misses its polls" {
  Rig.left_out = ["B"]
  _ = night_with(planned("Z s/h/2 8 -"), () => Rig.freeze("B"))
  expect Rig.orders == []
}

test "a missing unit's port isn't cycled while a unit that's off the bus may have moved onto it" {
  mishaps: Mishaps = [(:leave_bus(2), 3), (:renumber, 0)]
  _ = play_night("A s/0, B s/1, C s/2", mishaps, start: planned("Z s/0 8 0"))
  expect Rig.resets() == ["cycle-port s/2 C"]
}

test "a missing unit gets its port cycle once the other unit has moved, or finished and left" {
  moves = each(true, false)
  _ = night_with(planned("Z s/h/2 8 -"), () => {
    expect Rig.orders == []
    if moves { Rig.move("B", "s/h/4") } else { Rig.set_status("B", :done) }
    wait(10s)
    if not moves { Rig.unplug("B") }
  })

  expect Rig.orders == ["cycle-port s/h/2 Z"]
}

// Where a unit that doesn't exist is expected: at a port, which may be another unit's, or at a hub.
type Typos = List<(Spot, Victim?)> where 1 <= it.size <= 3

test "units that are never seen change nothing for the others" (
  layout: Layout,
  typos: Typos,
  mishaps: Mishaps,
  renumbers: Bool,
) {
  expected = Set.of(typos.map(((spot, port)) => {
    if port is none and not spot.hubs.is_empty() {
      spot.branch()
    } else {
      "{spot.branch()}/{port else 7}"
    }
  }))

  var plan = List<Text>()
  for place in expected { plan.push("Z{plan.size} {place} 8 0") }

  // A finished unit that starts a test and leaves the bus before the next poll can't be told from
  // one that's unplugged, so a missing unit's port cycle may reach it.
  story: Mishaps = mishaps.filter(((mishap, _)) => mishap is not :test_again(_))
  lines = fake_rig.lines_of(layout)
  outcomes = [Ledger.new(), planned(plan.join(","))].map(start => {
    with Rig = FakeRig(lines) {
      (night, _) = play_night(lines, story, renumbers: renumbers, start: start)
      Rig.units.map(unit => {
        account = night.accounts[unit.serial]
        "{account.valid_time} {account.state} {history(night, unit.serial)}"
      })
    }
  })

  expect outcomes[1] == outcomes[0]
}
