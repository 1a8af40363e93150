// Units that have said `done`, and those that then start another test.
import system { FakeLog }
import ../rig { Rig }
import ./harness { five_units, history, night_with, time_lost, wait, wait_for_order }
import ./mishaps { Mishap, Mishaps, check_night, mixed_rack, play_night }

with Rig = five_units(), Log = FakeLog.new()

test "a unit that's done may be unplugged" {
  night = night_with(() => {
    Rig.set_status("A", :done)
    wait(1m)
    Rig.unplug("A")
  })

  expect history(night, "A") == [] and night.accounts["A"].state == :done
  expect Rig.rounds.last()?.polled.size == 5 and Rig.orders == []  // It's only looked for.
}

test "a unit that's done isn't asked to save, or started again after a cycle" {
  night = night_with(() => {
    Rig.set_status("B", :done)
    Rig.freeze("A", cure: :hub)
  })

  expect not Rig.orders.any(order => order.ends_with(" B")) and history(night, "B") == []
}

test "a neighbor that finishes while it's held is done, and is neither waited for nor resumed" {
  (is_left_out, can_list) = each((false, true), (true, true), (false, false))
  night = night_with(() => {
    Rig.set_can_save("B", false)
    Rig.freeze("A", cure: :hub)
    wait_for_order("save s/h/2 B")
    Rig.set_status("B", :done)
    if is_left_out { Rig.left_out = ["B"] }
    Rig.can_list = can_list
    wait(10s)
    expect Rig.orders.has("cycle-hub s/h") == can_list
    Rig.can_list = true
  })

  expect Rig.orders.filter(order => order.ends_with(" B")) == ["save s/h/2 B"]
  expect history(night, "B") == ["asked to save"] and night.accounts["B"].state == :done
}

test "a unit that finishes during an order is done, and its row still gets a reset's result" {
  (order, row) = each(
    ("save s/h/2 B", "asked to save"),
    ("cycle-hub s/h", "asked to save, saved, hub cycle failed"),
  )

  Rig.order_time_ms = 25_000
  Rig.broken = [:hub]
  night = night_with(() => {
    Rig.left_out = ["B"]  // So its port is polled all the while.
    Rig.freeze("A", cure: :hub)
    wait_for_order(order)
    Rig.set_status("B", :done)
  })

  expect history(night, "B") == [row] and night.accounts["B"].state == :done
}

test "a unit that's left out and finishes fares as a listed one does, even while it's held" {
  wait_rounds = each(0, 5)
  omission: Mishap = each(:leave_out(1), :list_all)
  mishaps: Mishaps = [
    (:drop_off_bus(0, none), 3),
    (:renumber, 1),
    (omission, wait_rounds),
    (:finish(1, false), 0),
  ]

  (night, _) = play_night(mixed_rack, mishaps)
  expect night.accounts["B"].state == :done
}

test "a unit that says done during an outage gets no row for a later cycle" {
  mishaps: Mishaps = [
    (:leave_bus(0), 1),
    (:toggle_listing, 0),
    (:finish(0, false), 0),
    (:drop_off_bus(1, none), 1),
    (:leave_all_out, 0),
  ]

  (night, _) = play_night("A s/0, B s/1", mishaps)
  expect Rig.orders.has("cycle-strip s") and history(night, "A") == []
}

test "a held unit that's renumbered onto a polled port is done if it says so there" {
  mishaps: Mishaps = [
    (:renumber, 0),
    (:toggle_listing, 0),
    (:drop_off_bus(0, none), 0),
    (:toggle_listing, 3),
    (:toggle_listing, 0),
    (:finish(1, false), 0),
    (:renumber, 1),
    (:renumber, 0),
  ]

  check_night("A s/0, B s/1", mishaps)
  expect Rig.rounds.any(round => round.replies.get("B") == :done)
}

test "a unit that tests again after `done` earns hours and saves, though it's left out" {
  night = night_with(() => {
    Rig.set_status("B", :done)
    wait(1m)
    Rig.left_out = ["B"]
    Rig.set_status("B", :testing)
    for serial in ["A", "C"] { Rig.freeze(serial, cure: :hub) }
  })

  expect history(night, "B") == ["asked to save, saved, hub cycle"] and Rig.cut_off == []
  expect night.accounts["B"].state == :testing and time_lost(night, "B") == 70s + 40s
}

test "in whichever round a finished unit tests again, it's heard in the next" {
  Rig.order_time_ms = 25_000
  Rig.broken = [:hub]  // So it can still answer during that cycle.
  Rig.set_status("B", :done)
  (is_left_out, can_list) = each((false, true), (true, true), (false, false))
  night = night_with(() => {
    if is_left_out { Rig.left_out = ["B"] }
    for serial in ["A", "C"] { Rig.freeze(serial, cure: :soft) }
    wait(10s * each(0..8))
    Rig.can_list = can_list
    Rig.set_status("B", :testing)
    wait(10s)
    expect not Rig.has_said_done("B")
    Rig.can_list = true
  })

  expect night.accounts["B"].state == :testing and time_lost(night, "B") <= 13m
}

test "a save from before a unit finished doesn't count for its next test" {
  Rig.order_time_ms = 25_000
  night = night_with(() => {
    Rig.left_out = ["B"]  // So its port is polled all the while.
    Rig.freeze("A", cure: :hub)
    wait_for_order("save s/h/2 B")
    Rig.set_status("B", :done)
    wait(10s)
    Rig.set_status("B", :testing)
  })

  expect history(night, "B") == ["asked to save", "asked to save, saved, hub cycle"]
  expect Rig.cut_off == []
}
