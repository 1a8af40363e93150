// The listing fails, for a while or for good.
import system { FakeLog }
import ../fake_rig { Layout }
import ../ledger { Ledger }
import ../rig { Rig }
import ./harness {
  five_units, history, is_untouched, night_with, set_slow_orders, time_lost, wait, wait_for_order,
}
import ./mishaps { Mishaps, mixed_rack, play_night }

with Rig = five_units(), Log = FakeLog.new()

test "nothing is reset until the units can be listed" {
  night = night_with(() => {
    Rig.can_list = false
    Rig.freeze("A", cure: :soft)
    wait(10m)
    expect Rig.orders == []
    Rig.can_list = true
  })

  expect history(night, "A") == ["froze, soft reset"] and is_untouched(night, "B")
}

test "a cycle is called off once the listing has failed for a whole save timeout" {
  night = night_with(() => {
    Rig.freeze("A", cure: :hub)
    wait_for_order("save s/h/2 B")
    Rig.can_list = false
  })

  expect not Rig.orders.has("cycle-hub s/h")
  expect history(night, "B") == ["asked to save, saved"] and time_lost(night, "B") == 90s
}

test "a listing that keeps failing now and then doesn't keep the neighbors paused" {
  night = night_with(() => {
    Rig.set_can_save("B", false)
    Rig.freeze("A", cure: :hub)
    good_spell = 10s * each(1..=6)
    wait_for_order("save s/h/2 B")
    for _ in 0..30 {
      Rig.can_list = false
      wait(10s)
      Rig.can_list = true
      wait(good_spell)
    }
  })

  expect history(night, "C") == ["asked to save, saved, hub cycle"]
  expect time_lost(night, "C") <= 2m
}

// A needs a hub cycle. Once its neighbors are asked to save, the listing works only in spells.
fn night_with_outages(outage: Duration, good_spell: Duration, is_jammed: Bool) -> Ledger {
  night_with(() => {
    if is_jammed { Rig.jam("A", cure: :hub) } else { Rig.freeze("A", cure: :hub) }
    wait_for_order("save s/h/2 B")
    for _ in 0..40m / (outage + good_spell) {
      Rig.can_list = false
      wait(outage)
      Rig.can_list = true
      wait(good_spell)
    }
  })
}

test "lone listings between long outages don't have the neighbors save over and over" {
  night = night_with_outages(outage: 90s, good_spell: 10s, is_jammed: false)
  expect history(night, "C") == ["asked to save, saved", "asked to save, saved, hub cycle"]
}

test "slow resumes of a frozen unit don't put off its cycle at every good listing" {
  Rig.order_time_ms = 12_000
  night = night_with_outages(outage: 10s, good_spell: 10s, is_jammed: true)
  expect time_lost(night, "C") <= 2m
}

type OutageRounds = Int where 1 <= it <= 15
type GoodRounds = Int where 1 <= it <= 3

test "however the listing comes and goes, a cycle costs a neighbor only a few outages" (
  outage: OutageRounds,
  good_spell: GoodRounds,
  is_jammed: Bool,
  is_slow: Bool,
  can_save: Bool,
) {
  set_slow_orders(is_slow)
  Rig.set_can_save("B", can_save)
  night = night_with_outages(10s * outage, 10s * good_spell, is_jammed)
  expect night.accounts["A"].state == :testing
  expect time_lost(night, "C") <= 2m + 10s * outage * 3
}

test "the neighbors carry on after a cycle, even if the listing never works again" {
  // The last good listing is from before the cycle, or from while they were booting.
  (renumbers, lag) = each((true, 0s), (false, 10s))
  Rig.renumbers_after_cycle = renumbers
  night = night_with(() => {
    Rig.freeze("A", cure: :hub)
    wait_for_order("cycle-hub s/h")
    wait(lag)
    Rig.can_list = false
  })

  expect history(night, "B") == ["asked to save, saved, hub cycle"] and time_lost(night, "B") == 40s
}

fn check_blind_night(lines: Text, mishaps: Mishaps, is_slow: Bool, renumbers: Bool = false) {
  (night, _) = play_night(lines, mishaps, is_slow, renumbers, ends_blind: true)
  for unit in Rig.units {
    if unit.is_frozen or Rig.has_said_done(unit.serial) { continue }
    expect unit.status == :testing and night.accounts[unit.serial].state == :testing
  }
}

test "whenever the listing fails for good, every unit that's able to test ends up testing" (
  layout: Layout,
  mishaps: Mishaps,
  is_slow: Bool,
  renumbers: Bool,
) {
  check_blind_night(fake_rig.lines_of(layout), mishaps, is_slow, renumbers)
}

test "if the listing fails for good in any round of a shared cycle, the neighbors end up testing" {
  mishaps: Mishaps = [(:drop_off_bus(0, :strip), 8), (:renumber, each(0..=12))]
  check_blind_night(mixed_rack, mishaps, is_slow: each(false, true), renumbers: each(false, true))
}

test "a unit that comes back after it's given up off the bus isn't taken to be held" {
  mishaps: Mishaps = [
    (:stall(0), 1),
    (:drop_off_bus(0, :hub), 11),
    (:leave_bus(0), 5),
    (:renumber, 1),
    (:stop(0), 0),
  ]
  check_blind_night("A s/0", mishaps, is_slow: true)
}
