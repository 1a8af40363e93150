// A unit that's beyond saving doesn't hold up the others, however slow its orders are.
import system { FakeLog }
import ../fake_rig { FakeRig, Layout }
import ../ledger { Ledger }
import ../rig { Rig }
import ./harness {
  five_units, history, hour_long, night_with, planned, refereed_night, time_lost, wait, whole_climb,
}
import ./mishaps { Failure, Rounds, inflict_failures }

with Rig = five_units(), Log = FakeLog.new()

// D is on the hub of A, B and C, and each order for it takes five minutes once it's given up.
fn night_with_slow_d(fail_d: concurrent fn(), story: concurrent fn()) -> Ledger {
  Rig.move("D", "s/h/4")
  night_with(() => {
    fail_d()
    wait(10m)
    Rig.order_times_ms["D"] = 300_000
    story()
  })
}

test "a given-up unit's slow resume doesn't hold up its neighbors' cycle" {
  night = night_with_slow_d(
    () => Rig.jam("D"),
    () => {
      for serial in ["A", "B"] { Rig.freeze(serial, cure: :hub) }
    },
  )

  expect history(night, "D") == ["stopped by itself, {whole_climb}, hub cycle"]
  expect time_lost(night, "C") == 40s * 3  // Two of those cycles were for D.
}

test "a given-up unit that starts testing during its resume is asked to save" {
  is_left_out = each(false, true)
  night = night_with_slow_d(
    () => Rig.jam("D"),
    () => {
      if is_left_out { Rig.left_out = ["D"] }
      Rig.units[Rig.index_of("D")].ignores_resume = false
      for serial in ["A", "B"] { Rig.freeze(serial, cure: :hub) }
    },
  )

  expect history(night, "D")[1..] == ["asked to save, saved, hub cycle"] and Rig.cut_off == []
}

test "a missing unit's slow port cycle doesn't hold up its neighbors' cycle" {
  Rig.order_times_ms["Z"] = 300_000
  Rig.freeze("A", cure: :hub)
  night = night_with(planned("Z s/h/4 8 -"), () => {})
  expect history(night, "C") == ["asked to save, saved, hub cycle"] and time_lost(night, "C") == 40s
}

// What a unit that's beyond saving is still sent: resumes, a soft reset once it's back on the bus,
// or a port cycle if it has never been seen.
type LostCause = stuck | back_on_bus | never_seen

fn have_given_up(serial: Str, cause: LostCause) {
  if cause is :stuck {
    Rig.jam(serial)
  } else {
    Rig.freeze(serial)
    Rig.unplug(serial)
  }

  wait(15m)
  Rig.plug_in(serial)
}

test "the others have just the same night, however slow the orders of a unit that's beyond saving" (
  layout: Layout,
  cause: LostCause,
  failures: [Failure?; 7],
  haste: Rounds,
) {
  lines = fake_rig.lines_of(layout)
  freezes = failures[1..layout.size].map(fate => fate.map(failure => Failure {
    ..failure,
    is_silent: true,
  }))

  // It's beside U0, which climbs its whole ladder.
  beside = FakeRig(lines).units[0].place
  lost = "X {beside[..beside.size - 1].join("/")}/9"
  outcomes = [0, 305_000 - 25_000 * haste].map(order_time_ms => {
    with Rig = FakeRig(if cause is :never_seen { lines } else { "{lines},{lost}" }) {
      (night, _) = refereed_night(planned("{lost} 8 -"), hour_long, () => {
        if cause is not :never_seen { have_given_up("X", cause) }
        Rig.order_times_ms["X"] = order_time_ms
        inflict_failures([some(Failure { after: 0, is_silent: true, cure: none })] + freezes)
      })

      Rig.units[..layout.size].map(unit => {
        lengths = night.accounts[unit.serial].interruptions.map(
          row => row.ended.map(ended => ended - row.began) else 0s
        )
        "{history(night, unit.serial)} {lengths}"
      })
    }
  })

  expect outcomes[1] == outcomes[0]
}
