// Nights that are drawn at random: what can go wrong, and what has to hold all the same.
import ../fake_rig { Headphones }
import ../ledger { Ledger, Reset }
import ../rig { Rig }
import ../watch { Schedule }
import ./harness {
  five_units, hour_long, limit_of, planned, refereed_night, set_rack, set_slow_orders, wait,
}

// Each test provides its own. This only tells the helpers which fake that is.
with Rig = five_units()

pub const mixed_rack = "A s/h/1, B s/h/2, C s/h/3, D s/h/x/1, E s/h/x/2, F s/g/1, G t/1"

// A unit's position on the rack, counting around again if the rack is smaller.
pub type Victim = Int where 0 <= it < 7

pub fn unit_at(victim: Victim) -> Headphones { Rig.units[victim % Rig.units.size] }

pub type Mishap =
  | freeze(Victim, cure: Reset?)
  | drop_off_bus(Victim, cure: Reset?)
  | stop(Victim)
  | finish(Victim, is_unplugged: Bool)
  | test_again(Victim)  // It finishes, and starts another test when the next mishap is due.
  | fill_storage(Victim)
  | stall(Victim)  // This one and the next end by themselves, when the next mishap is due.
  | leave_bus(Victim)
  | renumber
  | toggle_listing
  | leave_out(Victim)
  | leave_all_out
  | list_all

pub type Rounds = Int where 0 <= it <= 12

// Each mishap comes with the number of rounds until the next.
pub type Mishaps = List<(Mishap, Rounds)> where it.size <= 16

// The units that a night's mishaps excuse from the usual outcome.
pub type Excuses { may_stay_frozen: List<Text> = [], may_be_cut_off: List<Text> = [] }

fn inflict(mishap: Mishap, length: Duration, edit excuses: Excuses) {
  Rig.count_time()
  match mishap {
    :freeze(victim, cure) | :drop_off_bus(victim, cure) => {
      unit = unit_at(victim)
      if not unit.is_frozen {
        Rig.freeze(unit.serial, cure)
        if mishap is :drop_off_bus(_, _) { Rig.unplug(unit.serial) }

        // If it hasn't been seen testing since its last reset, then to the reviver that reset
        // didn't work, so it has no duty to try it again.
        if cure is none or not unit.has_said_testing { excuses.may_stay_frozen.push(unit.serial) }
      }
    }
    :stop(victim) => Rig.set_status(unit_at(victim).serial, :paused)
    :finish(victim, is_unplugged) => {
      serial = unit_at(victim).serial
      Rig.set_status(serial, :done)
      wait(length)
      if is_unplugged and Rig.has_said_done(serial) { Rig.unplug(serial) }
      return
    }
    :test_again(victim) => {
      Rig.set_status(unit_at(victim).serial, :done)
      wait(length)
      Rig.count_time()
      unit = unit_at(victim)
      if unit.status is not :done or not unit.is_reachable() { return }
      Rig.set_status(unit.serial, :testing)

      // If no poll caught its `done`, then a save that it has just made still stands.
      latest = Rig.orders.last_where(order => order.ends_with(" {unit.serial}"))
      if latest?.starts_with("save ") == true and not Rig.has_said_done(unit.serial) {
        excuses.may_be_cut_off.push(unit.serial)
      }

      return
    }
    :fill_storage(victim) => {
      Rig.set_can_save(unit_at(victim).serial, false)
      excuses.may_be_cut_off.push(unit_at(victim).serial)
    }
    :stall(victim) => if not unit_at(victim).is_frozen {
      (serial, order_count) = (unit_at(victim).serial, Rig.orders.size)
      Rig.freeze(serial)
      wait(length)
      Rig.count_time()
      Rig.thaw(serial)

      // It may have missed its last chance to save.
      meanwhile = Rig.orders[order_count..]
      if meanwhile.any(order => order.starts_with("save ") and order.ends_with(" {serial}")) {
        excuses.may_be_cut_off.push(serial)
      }

      return
    }
    :leave_bus(victim) => if unit_at(victim).is_on_bus {
      Rig.unplug(unit_at(victim).serial)
      excuses.may_be_cut_off.push(unit_at(victim).serial)
      wait(length)
      Rig.plug_in(unit_at(victim).serial)
      return
    }
    :renumber => Rig.renumber()
    :toggle_listing => Rig.can_list = not Rig.can_list
    :leave_out(victim) => Rig.left_out.push(unit_at(victim).serial)
    :leave_all_out => Rig.left_out = Rig.units.map(unit => copy unit.serial)
    :list_all => Rig.left_out = []
  }

  wait(length)
}

// A refereed night, in which no unit earns more than its true time or is cut off without an excuse.
// After the mishaps, the listing either works or fails for the rest of the night.
pub fn play_night(
  lines: Text,
  mishaps: Mishaps,
  is_slow: Bool = false,
  renumbers: Bool = false,
  ends_blind: Bool = false,
  start: Ledger = Ledger.new(),
  schedule: Schedule = hour_long,
) -> (Ledger, Excuses) {
  set_rack(lines)
  set_slow_orders(is_slow)
  Rig.renumbers_after_cycle = renumbers
  (night, excuses) = refereed_night(start, schedule, () => {
    var excused = Excuses {}
    for (mishap, rounds) in mishaps { inflict(mishap, 10s * rounds, edit excused) }
    Rig.can_list = not ends_blind
    excused
  })

  Rig.count_time()
  for unit in Rig.units {
    expect night.accounts[unit.serial].valid_time <= Rig.true_time[unit.serial]
    if Rig.cut_off.has(unit.serial) { expect excuses.may_be_cut_off.has(unit.serial) }
  }

  (night, excuses)
}

pub fn check_night(
  lines: Text,
  mishaps: Mishaps,
  is_slow: Bool = false,
  renumbers: Bool = false,
  start: Ledger = Ledger.new(),
) {
  (night, excuses) = play_night(lines, mishaps, is_slow, renumbers, start: start)
  expect_recovery(night, excuses)
}

// Each unit ends up done or testing, unless it's waiting behind a bar or may be given up.
pub fn expect_recovery(night: Ledger, excuses: Excuses) {
  for unit in Rig.units {
    account = night.accounts[unit.serial]
    if Rig.has_said_done(unit.serial) {
      expect account.state == :done
    } else if not unit.is_frozen {
      expect unit.status == :testing and account.state == :testing and account.place == unit.place
    } else if account.state is :waiting {
      expect Rig.units.any(other => {
        neighbor = night.accounts[other.serial]
        neighbor.state is :testing
          and neighbor.place[0] == account.place[0]
          and limit_of(night, other.serial) == neighbor.cycles_for_others
      })
    } else {
      expect excuses.may_stay_frozen.has(unit.serial) and account.state == :given_up
    }
  }
}

// After so many rounds, a unit falls silent or sticks at `paused`, until it gets this reset.
pub data Failure { after: Rounds, is_silent: Bool, cure: Reset? }

// Each failure is for the unit at that position on the rack.
pub fn inflict_failures(failures: [Failure?]) {
  for round in 0..=12 {
    for index, fate in failures {
      if fate is some(Failure { after, is_silent, cure }) and after == round {
        serial = Rig.units[index].serial
        if is_silent { Rig.freeze(serial, cure) } else { Rig.jam(serial, cure) }
      }
    }

    wait(10s)
  }
}

pub type Limit = Int where 0 <= it <= 2

// The hours that a unit needs. A bar has to lift in good time for the climb to end, or never.
pub table Need | hours: Str {
  tiny         | "0.001"
  short        | "0.05"
  longer       | "0.2"
  whole        | "8"
}

// A ledger whose plan has the units of this rack that have a need.
pub fn plan_for(lines: Text, needs: [(Need, Limit)?]) -> Ledger {
  var plan = List<Text>()
  for index, line in lines.split(',').list() {
    (need, limit) = needs[index] else continue
    plan.push("{line} {need.hours} {limit}")
  }

  planned(plan.join(","))
}
