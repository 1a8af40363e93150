// How the watch carries out its orders. The nights on other subjects are in nights/.
import sim
import system { FakeLog }
import ./fake_rig { FakeRig }
import ./orders { Request }
import ./nights/harness { five_units, history, hour_long, is_untouched, night_with, wait }

with Rig = five_units(), Log = FakeLog.new()

test "an order that's cut short doesn't count as having worked" {
  Rig.carry_out.answer_next(each(:timed_out, :canceled, :malformed))
  expect not carry_out(:request(Request { verb: :save, place: ["s", "h", "2"], serial: "B" }))
}

test "the rest of the rack is polled during a slow reset" {
  Rig.order_time_ms = 55_000
  night = night_with(() => Rig.freeze("A", cure: :hub))
  expect history(night, "A") == ["froze, soft reset, port cycle, hub cycle"]
  expect Rig.orders.count(order => order.starts_with("save")) == 2
  expect is_untouched(night, "D")
}

test "a cycle doesn't wait for its turn behind the orders of many given-up units" {
  crowd = List.filled_by(max_at_once, index => "U{index}")
  Rig.units.extend(FakeRig(crowd.map(serial => "{serial} u/{serial}").join(",")).units)
  for serial in crowd { Rig.jam(serial) }
  night = night_with(schedule: Schedule { ..hour_long, length: 15m }, () => {
    for serial in crowd { Rig.order_times_ms[serial] = 55_000 }
    for serial in ["A", "B"] { Rig.freeze(serial, cure: :hub) }
  })

  expect night.accounts["C"].valid_time == 15m - 40s
}

test "a cycle has been counted in the saved ledger by the time that it starts" {
  Rig.freeze("A", cure: :hub)
  sim.set_max_delay(0ms)
  var saved_count = 0
  _ = run(Ledger.new(), hour_long, night => {
    wait(1s)  // The disk is slow.
    expect Rig.orders.count(order => order == "cycle-hub s/h") <= saved_count
    saved_count = night.accounts["B"].cycles_for_others
  })

  expect Rig.orders.has("cycle-hub s/h")
}
