// Neighbors save their place before a cycle, or time out.
import system { FakeLog }
import ../fake_rig { Headphones }
import ../rig { Rig }
import ./harness { five_units, history, is_untouched, night_with, time_lost, wait, wait_for_order }
import ./mishaps { Mishaps, check_night, mixed_rack }

with Rig = five_units(), Log = FakeLog.new()

test "neighbors save before a hub cycle, and carry on after it" {
  night = night_with(() => Rig.freeze("A", cure: :hub))
  expect Rig.orders[2..5] == ["save s/h/2 B", "save s/h/3 C", "cycle-hub s/h"]
  expect history(night, "A") == ["froze, soft reset, port cycle, hub cycle"]
  expect history(night, "B") == ["asked to save, saved, hub cycle"] and time_lost(night, "B") == 40s
  expect is_untouched(night, "D") and Rig.cut_off == []
}

test "a cycle is called off if its unit recovers while the neighbors save" {
  night = night_with(() => {
    Rig.freeze("A", cure: :hub)
    wait_for_order("save s/h/2 B")
    Rig.thaw("A")
  })

  expect not Rig.orders.has("cycle-hub s/h")
  expect history(night, "B") == ["asked to save, saved"] and night.accounts["B"].state == :testing
}

test "a neighbor that can't save holds up the cycle for the whole timeout, and no longer" {
  night = night_with(() => {
    Rig.set_can_save("B", false)
    Rig.freeze("A", cure: :hub)
    wait_for_order("save s/h/2 B")
    wait(54s)  // The request came 5 s before it was noticed here.
    expect not Rig.orders.has("cycle-hub s/h")
    wait(2s)
    expect Rig.orders.has("cycle-hub s/h")
  })

  expect history(night, "B") == ["asked to save, save timed out, hub cycle"]
  expect Rig.orders.count(order => order == "save s/h/2 B") == 6  // once in each round
}

test "a save that fails is tried again, and a neighbor that turns up meanwhile saves too" {
  night = night_with(() => {
    Rig.set_can_save("B", false)
    Rig.freeze("A", cure: :hub)
    wait_for_order("save s/h/2 B")
    wait(20s)
    Rig.set_can_save("B", true)
    Rig.units.push(Headphones { serial: "F", place: ["s", "h", "4"] })
  })

  expect history(night, "F") == ["asked to save, saved, hub cycle"] and Rig.cut_off == []
}

test "a neighbor that stays off the bus holds up the cycle for one timeout" {
  night = night_with(() => {
    Rig.freeze("A", cure: :hub)
    wait(140s)
    Rig.unplug("B")
    wait(64s)
    expect not Rig.orders.has("cycle-hub s/h")
    wait(2s)
    expect Rig.orders.has("cycle-hub s/h")
    Rig.plug_in("B")
  })

  expect history(night, "B") == ["asked to save, save timed out, hub cycle"]
}

test "a neighbor that's back on the bus when its time is up is still asked to save" {
  night = night_with(() => {
    Rig.freeze("A", cure: :hub)
    wait(140s)  // The neighbors are asked to save in the next round.
    Rig.unplug("B")
    wait(10s * each(1..=6))
    Rig.plug_in("B")
  })

  expect history(night, "B") == ["asked to save, saved, hub cycle"] and Rig.cut_off == []
}

test "a neighbor whose saves all went to its old port is sent one at its new port" {
  Rig.renumbers_before = "save s/h/2 B"
  night = night_with(() => {
    Rig.freeze("A", cure: :hub)
    wait_for_order("save s/h/2 B")
    Rig.renumbers_before = none
    Rig.can_list = false
    wait(50s)
    Rig.can_list = true
  })

  expect history(night, "B") == ["asked to save, saved, hub cycle"] and Rig.cut_off == []
}

test "a neighbor that can't save and keeps moving holds up each cycle for one more timeout" {
  Rig.units.push(Headphones { serial: "F", place: ["s", "h", "4"], status: :done })
  night = night_with(() => {
    Rig.set_can_save("B", false)
    Rig.freeze("A", cure: :strip)
    for _ in 0..100 {
      Rig.swap_ports("B", "F")
      wait(10s)
    }
  })

  // Each cycle takes the round that finds B gone, a whole timeout, and three rounds to come back.
  expect history(night, "C").size == 2 and time_lost(night, "C") == (10s + 1m + 30s) * 2
}

test "wherever a neighbor has got to, it isn't cut off while it's on the bus and able to save" {
  // As its first save goes out, B is renumbered, or leaves the bus for some rounds, or both.
  (is_renumbered, rounds_away) = (each(false, true), each(0..=6))

  // An absence that no listing shows looks just like a unit that can't save.
  blind_rounds = each(0, if rounds_away == 0 { 5 } else { max(rounds_away - 2, 0) })
  Rig.order_time_ms = each(0, 12_000)
  if is_renumbered { Rig.renumbers_before = "save s/h/2 B" }
  if rounds_away > 0 { Rig.unplugs_before_save = "B" }
  night = night_with(() => {
    Rig.freeze("A", cure: :hub)
    wait_for_order("save s/h/2 B")
    Rig.renumbers_before = none
    for round in 1..=6 {
      Rig.can_list = round > blind_rounds
      if round == rounds_away { Rig.plug_in("B") }
      wait(10s)
    }
  })

  expect Rig.cut_off == [] and night.accounts["A"].state == :testing
}

test "a neighbor that stalls through all of its saves has timed out, even if it then recovers" {
  mishaps: Mishaps = [(:drop_off_bus(1, none), 4), (:renumber, 5), (:stall(0), 5)]
  check_night(mixed_rack, mishaps, is_slow: true)
  expect Rig.cut_off == ["A"]
}

test "a unit that has saved, and tests again without having said `done`, isn't asked again" {
  mishaps: Mishaps = [(:freeze(1, none), 12), (:list_all, 5), (:test_again(0), 0)]
  check_night("A s/0, B s/1", mishaps, is_slow: true)
  expect Rig.cut_off == ["A"]
}

test "a neighbor that dies as it's asked to save is shown as frozen before its own resets" {
  night = night_with(() => {
    Rig.freeze("A", cure: :hub)
    wait(140s)  // The neighbors are asked to save in the next round.
    Rig.freeze("C")
  })

  expect history(night, "C") == [
    "asked to save, save timed out, hub cycle, froze, soft reset, port cycle, strip cycle, given up",
  ]
}

test "whenever a neighbor fails in another's climb, its freeze shows `froze` once" {
  night = night_with(() => {
    Rig.freeze("A", cure: :strip)
    wait(10s * each(0..30))
    if each(false, true) { Rig.jam("C", cure: :strip) } else { Rig.freeze("C") }
    wait(15m)
    Rig.freeze("C")
  })

  expect history(night, "C").last()?.count("froze") == 1
}
