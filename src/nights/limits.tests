// The plan's limits on cycles for others, and the units that wait behind them.
import system { FakeLog }
import ../fake_rig { FakeRig, Headphones, Layout }
import ../ledger { Ledger, Reset }
import ../rig { Rig }
import ./harness {
  five_units, history, is_untouched, night_with, planned, set_rack, time_lost, wait, wait_for_order,
  watch_for,
}
import ./mishaps { Limit, Mishaps, Need, Victim, check_night, plan_for, unit_at }
import ./model { ladder_of }

with Rig = five_units(), Log = FakeLog.new()

test "a hub or strip cycle counts for those that are neither frozen nor done, even if it fails" {
  Rig.broken = each([], [Reset.hub])
  night = night_with(planned("Z s/h/9 8 -"), () => {
    Rig.set_status("C", :done)
    Rig.freeze("A", cure: :strip)
  })

  expect ["A", "B", "C", "D", "E", "Z"].map(serial => night.accounts[serial].cycles_for_others)
    == [0, 2, 0, 1, 0, 0]
}

test "a unit that keeps freezing costs a hub mate only its limit, and then waits" {
  night = night_with(planned("B s/h/2 8 2"), () => {
    for _ in 0..4 {
      Rig.freeze("A", cure: :hub)
      wait(10m)
    }
  })

  expect history(night, "A")[2..] == ["froze, soft reset, port cycle, waiting for B"]
  expect history(night, "B").size == 2 and history(night, "C").size == 2
  expect night.accounts["A"].state == :waiting and Rig.rounds.size == 361
}

test "a waiting unit names the first protected unit under its cycle, by serial number"
    with Rig = FakeRig("X s/h/1, D s/h/2, C s/h/3, B s/h/4, A s/g/1") {
  plan = "D s/h/2 8 0, C s/h/3 8 0, B s/h/4 8 1, A s/g/1 8 0"
  night = night_with(planned(plan), () => {
    Rig.freeze("X", cure: :hub)
    wait(10m)
    Rig.set_status("C", :done)  // D still bars it, and it's the same wait.
  })

  expect history(night, "X") == ["froze, soft reset, port cycle, waiting for C"]
  expect not Rig.orders.any(order => order.starts_with("save"))
}

test "the climb goes on when the protected unit has its hours, finishes or freezes" {
  ending = each("hours", "done", "frozen")
  night = night_with(planned("B s/h/2 {if ending == "hours" { "0.5" } else { "8" }} 0"), () => {
    Rig.freeze("A", cure: :hub)
    wait(19m + 50s)
    expect Rig.resets().size == 2 and Rig.orders.size == 2
    if ending == "done" { Rig.set_status("B", :done) }
    if ending == "frozen" { Rig.freeze("B", cure: :hub) }
    wait(if ending == "frozen" { 30s } else { 10s })
    expect Rig.orders.has("save s/h/3 C")
  })

  expect history(night, "A") == ["froze, soft reset, port cycle, waiting for B, hub cycle"]
  expect night.accounts["A"].state == :testing
}

test "a unit waits again if the bar comes back, and the cycle is called off" {
  night = night_with(planned("B s/h/2 8 0"), () => {
    Rig.set_can_save("C", false)
    Rig.freeze("A", cure: :hub)
    wait(10m)
    Rig.freeze("B")
    wait(40s)
    Rig.thaw("B")
  })

  expect history(night, "A") == ["froze, soft reset, port cycle, waiting for B, waiting for B"]
  expect history(night, "C") == ["asked to save"] and night.accounts["C"].state == :testing
  expect Rig.resets().size == 2 and night.accounts["A"].state == :waiting
}

test "a unit isn't shown as waiting once the bar has lifted" {
  Rig.set_can_save("C", false)
  Rig.freeze("A", cure: :hub)
  night = watch_for(6m + 30s, planned("B s/h/2 0.1 0"))
  expect history(night, "A") == ["froze, soft reset, port cycle, waiting for B"]
  expect night.accounts["A"].state == :interrupted
}

test "a protected unit that turns up under a cycle calls it off" {
  night = night_with(planned("F s/h/4 8 0"), () => {
    Rig.freeze("A", cure: :hub)
    wait_for_order("save s/h/2 B")
    Rig.units.push(Headphones { serial: "F", place: ["s", "h", "4"] })
  })

  expect history(night, "A") == ["froze, soft reset, port cycle, waiting for F"]
  expect history(night, "B") == ["asked to save, saved"] and time_lost(night, "B") == 30s
  expect history(night, "F") == []
}

test "units that fail together under a barred hub get their milder resets, and then wait" {
  night = night_with(planned("C s/h/3 8 0"), () => {
    Rig.freeze("A", cure: :port)
    Rig.freeze("B", cure: :hub)
  })

  expect history(night, "A") == ["froze, soft reset, port cycle"]
  expect history(night, "B") == ["froze, soft reset, port cycle, waiting for C"]
  expect is_untouched(night, "C")
}

test "a barred strip doesn't hold up a hub below it, and an outage doesn't end a wait" {
  night = night_with(planned("D s/g/1 8 0"), () => {
    Rig.freeze("A")
    wait(10m)
    Rig.can_list = false
    wait(5m)
    Rig.can_list = true
    Rig.freeze("B", cure: :hub)
  })

  expect history(night, "A")
    == ["froze, soft reset, port cycle, hub cycle, waiting for D, hub cycle, waiting for D"]
  expect night.accounts["B"].state == :testing and is_untouched(night, "D")
}

test "a unit's count of cycles lasts across restarts, and a given-up unit waits if it's barred" {
  Rig.freeze("A")
  evening = watch_for(10m, Ledger.new())
  expect evening.accounts["A"].state == :given_up
  night = watch_for(10m, planned("B s/h/2 8 3", evening))
  expect history(night, "A")[0]
    .ends_with("given up, froze, soft reset, port cycle, hub cycle, waiting for B")
  expect night.accounts["A"].state == :waiting and night.accounts["B"].cycles_for_others == 3
}

test "a lone freeze climbs to just below the first cycle that would pass a limit" (
  layout: Layout,
  victim: Victim,
  limits: [Limit?; 7],
) {
  lines = fake_rig.lines_of(layout)
  set_rack(lines)
  frozen = unit_at(victim)
  var resets = List<Text>(), cycles = [0; 7], ending: Text = "given up"
  for (_, order, reached) in ladder_of(frozen) {
    if reached.first_where(index => limits[index] == cycles[index]) is some(index) {
      ending = "waiting for U{index}"
      break
    }

    resets.push(order)
    for index in reached { cycles[index] += 1 }
  }

  start = plan_for(lines, limits.map(limit => limit.map(count => (Need.whole, count))))
  night = night_with(start, () => Rig.freeze(frozen.serial))
  expect Rig.resets() == resets
  steps = night.accounts[frozen.serial].interruptions[0].steps
  expect steps.size == resets.size + 2 and steps.last()?.label() == ending
  for index, unit in Rig.units {
    expect night.accounts[unit.serial].cycles_for_others == cycles[index]
    if unit.serial != frozen.serial { expect history(night, unit.serial).size == cycles[index] }
  }
}

test "whatever goes wrong, no limit is passed, and a unit is left waiting only behind a bar" (
  layout: Layout,
  needs: [(Need, Limit)?; 7],
  mishaps: Mishaps,
  is_slow: Bool,
  renumbers: Bool,
) {
  lines = fake_rig.lines_of(layout)
  check_night(lines, mishaps, is_slow, renumbers, plan_for(lines, needs))
}
