// Which reset the rules in NOTES.md call for, in the terms that the claims use. Nothing here is
// built, and it must share no helper with the ladder, or one slip would change them both.
import ./freeze { Climb }
import ./orders { Switch }
import ./places { Name, Serial, is_under }
import ./unit { Answer, Unit }

// It says `testing`, and is either left to run or retired.
pub spec fn is_heard_testing(unit: Unit, answers: Map<Serial, Answer>) -> Bool {
  answers.get(unit.serial)?.status == :testing
    and ((unit.pending is none and unit.hold is :free) or is_retired(unit))
}

pub spec fn given_up_at(unit: Unit) -> MonotonicTime? {
  if unit.freeze.standing is :given_up(since) { since } else { none }
}

// It has finished, is given up or has never been seen.
pub spec fn is_retired(unit: Unit) -> Bool {
  unit.is_done or unit.freeze.standing is :given_up(_) or not unit.is_seen
}

// Nothing is in progress on it, and it has saved, has timed out, or has no test to save. It can
// time out while it's still owed a save only if it's off the bus. But a retired unit holds up a hub
// or a strip only while another of those is being cycled.
pub spec fn is_ready(unit: Unit, switch: Switch, now: MonotonicTime) -> Bool {
  if unit.pending is some(order) {
    return is_retired(unit)
      and switch.path.size < unit.place.size
      and order is :request(_) | :cycle(Switch { kind: :port, .. })
  }

  match unit.hold {
    :saved => true
    :saving(deadline) => deadline <= now
    :unasked(deadline) => deadline <= now and not unit.is_listed
    :free => unit.is_frozen() or is_retired(unit)
  }
}

pub spec fn has_test_to_save(unit: Unit) -> Bool {
  unit.hold is not :free or not (unit.is_frozen() or is_retired(unit))
}

pub spec fn are_ready_for(switch: Switch, units: [Unit], now: MonotonicTime) -> Bool {
  every unit in units {
    if is_under(unit.place, switch.path) { is_ready(unit, switch, now) }
  }
}

// Both are under one hub, which is the name after the strip's, unless that's their port.
pub spec fn are_hub_mates(unit: Unit, other: Unit) -> Bool {
  unit.place.size >= 3
    and other.place.size >= 3
    and unit.place[0] == other.place[0]
    and unit.place[1] == other.place[1]
}

// A unit that has been retried was reset before that.
pub spec fn has_had_no_reset(unit: Unit) -> Bool {
  unit.freeze.climb.tried.is_empty() and unit.freeze.retries == 0
}

// Both have been seen and are frozen under one hub, and neither has been reset for it yet.
pub spec fn fail_together(unit: Unit, other: Unit) -> Bool {
  are_hub_mates(unit, other)
    and unit.is_seen
    and other.is_seen
    and unit.is_frozen()
    and other.is_frozen()
    and has_had_no_reset(unit)
    and has_had_no_reset(other)
}

pub spec fn has_company(unit: Unit, units: [Unit]) -> Bool {
  any other in units { other.serial != unit.serial and fail_together(unit, other) }
}

// It's frozen, and isn't waiting to see whether a neighbor that's missing polls will freeze too,
// which it does for up to two rounds before its first reset. One that has never been seen waits for
// nobody, but may be booting.
pub spec fn is_due(unit: Unit, units: [Unit]) -> Bool {
  if not unit.is_seen { return unit.is_frozen() and unit.awaited is not :boot }
  unit.is_frozen()
    and not (has_had_no_reset(unit) and unit.misses < 5 and any other in units {
      are_hub_mates(unit, other)
        and other.is_seen
        and has_had_no_reset(other)
        and 1 <= other.misses <= 2
    })
}

// `path` is a hub above all the units that fail together with this one, and no hub below it is.
pub spec fn is_nearest_hub(path: [Name], unit: Unit, units: [Unit]) -> Bool {
  2 <= path.size < unit.place.size
    and every other in units {
      if fail_together(unit, other) { path.size < other.place.size and is_under(other.place, path) }
    }
    and any other in units {
      fail_together(unit, other)
        and (other.place.size == path.size + 1 or other.place[path.size] != unit.place[path.size])
    }
}

pub spec fn is_protected(unit: Unit) -> Bool {
  unit.is_at_limit and not unit.is_frozen() and not unit.is_done
}

pub spec fn is_barred(path: [Name], units: [Unit]) -> Bool {
  any unit in units { is_protected(unit) and is_under(unit.place, path) }
}

pub spec fn is_first_protected(serial: Serial, path: [Name], units: [Unit]) -> Bool {
  any unit in units {
    unit.serial == serial and is_protected(unit) and is_under(unit.place, path)
  }
    and every unit in units {
      if is_protected(unit) and is_under(unit.place, path) { serial <= unit.serial }
    }
}

// It fails together with another, and their hub isn't barred. Otherwise it climbs its own ladder.
pub spec fn goes_to_hub(unit: Unit, units: [Unit]) -> Bool {
  has_company(unit, units) and every depth in 2..unit.place.size {
    not (is_nearest_hub(unit.place[..depth], unit, units) and is_barred(unit.place[..depth], units))
  }
}

// Rung 0 is a soft reset. Rung 1 cuts the power at the unit's whole place, which is its port, and
// each rung after that leaves one more name off the end.
pub spec fn rung_of(switch: Switch, unit: Unit) -> Int { unit.place.size + 1 - switch.path.size }

// The rung is a hub or a strip that has been cycled for this unit, wherever the unit was then.
pub spec fn is_repeat(rung: Int, unit: Unit) -> Bool {
  2 <= rung <= unit.place.size and unit.freeze.cycled.has(unit.place[..unit.place.size + 1 - rung])
}

// A cycle above it counts as tried. It froze and hasn't tested or finished since, or didn't save.
pub spec fn may_be_failing(unit: Unit) -> Bool { unit.freeze.is_noted or unit.hold is not :saved }

// The cycle is on this rung, or passes over it as a repeat.
pub spec fn is_climbed(rung: Int, switch: Switch, unit: Unit) -> Bool {
  rung == rung_of(switch, unit) or (rung < rung_of(switch, unit) and is_repeat(rung, unit))
}

// Each rung is still marked as tried, except that the soft reset's and the port's can each be given
// back, once.
pub spec fn keeps_its_rungs(before: Climb, after: Climb) -> Bool {
  every rung in before.tried {
    after.tried.has(rung)
      or (rung <= 1 and after.given_back.has(rung) and not before.given_back.has(rung))
  } and every rung in before.given_back { after.given_back.has(rung) }
}

// Another unit may still be at the port, is listed there, or was last seen there and isn't done.
pub spec fn is_occupied(unit: Unit, units: [Unit]) -> Bool {
  unit.occupant is not none or any other in units {
    other.is_seen and is_under(other.place, unit.place) and (other.is_listed or not other.is_done)
  }
}

// The rung has been tried, would be a repeat, or can't reach a unit that's off the bus. A unit that
// has never been seen has only its port.
pub spec fn is_ruled_out(rung: Int, unit: Unit, units: [Unit]) -> Bool {
  if not unit.is_seen {
    return rung != 1 or unit.freeze.climb.tried.has(1) or is_occupied(unit, units)
  }

  unit.freeze.climb.tried.has(rung)
    or is_repeat(rung, unit)
    or (rung == 0 and not unit.is_listed)
    or (rung == 1
      and not unit.is_listed
      and any other in units { other.is_listed and is_under(other.place, unit.place) })
}

pub spec fn is_mildest(rung: Int, unit: Unit, units: [Unit]) -> Bool {
  not is_ruled_out(rung, unit, units)
    and every milder in 0..rung { is_ruled_out(milder, unit, units) }
}

pub spec fn calls_for_soft_reset(unit: Unit, units: [Unit]) -> Bool {
  is_due(unit, units) and not goes_to_hub(unit, units) and is_mildest(0, unit, units)
}

// It's the nearest hub above the units that fail together, or else the unit's own mildest rung,
// and it isn't barred.
pub spec fn calls_for_cycle(unit: Unit, switch: Switch, units: [Unit]) -> Bool {
  opaque

  is_due(unit, units)
    and is_own_switch(switch, unit)
    and not is_barred(switch.path, units)
    and if goes_to_hub(unit, units) {
      is_nearest_hub(switch.path, unit, units)
    } else {
      is_mildest(rung_of(switch, unit), unit, units)
    }
}

// It's above the unit, and goes to the driver as the right command.
pub spec fn is_own_switch(switch: Switch, unit: Unit) -> Bool {
  is_under(unit.place, switch.path) and match switch.kind {
    :port => switch.path.size == unit.place.size and switch.owner == unit.serial
    :hub => 1 < switch.path.size < unit.place.size and switch.owner is none
    :strip => switch.path.size == 1 and switch.owner is none
  }
}

// Its mildest rung is a cycle that's barred.
pub spec fn waits_for(serial: Serial, unit: Unit, units: [Unit]) -> Bool {
  is_due(unit, units) and not goes_to_hub(unit, units) and any rung in 1..=unit.place.size {
    is_mildest(rung, unit, units)
      and is_first_protected(serial, unit.place[..unit.place.size + 1 - rung], units)
  }
}

pub spec fn has_nothing_left(unit: Unit, units: [Unit]) -> Bool {
  is_due(unit, units)
    and not goes_to_hub(unit, units)
    and every rung in 0..=unit.place.size { is_ruled_out(rung, unit, units) }
}

// It has been given up for the whole of `wait`, is still frozen, and has a retry left.
pub spec fn is_due_a_retry(unit: Unit, wait: Duration?, now: MonotonicTime) -> Bool {
  unit.freeze.standing is :given_up(since)
    and wait is some(whole)
    and since + whole <= now
    and unit.is_seen
    and unit.is_frozen()
    and unit.pending is none
    and unit.freeze.retries < 3
}

pub spec fn are_distinct(units: [Unit]) -> Bool {
  every index, unit in units {
    every earlier in 0..index { units[earlier].serial != unit.serial }
  }
}

pub spec fn is_called_for(switch: Switch, units: [Unit]) -> Bool {
  any unit in units { calls_for_cycle(unit, switch, units) }
}

pub spec fn is_in_the_way(unit: Unit, units: [Unit]) -> Bool {
  any switch: Switch {
    is_called_for(switch, units) and is_under(unit.place, switch.path)
  }
}

pub spec fn is_under_any(unit: Unit, switches: [Switch]) -> Bool {
  any switch in switches { is_under(unit.place, switch.path) }
}

pub spec fn is_cycled_for_others(unit: Unit, cycles: [Switch]) -> Bool {
  not unit.is_frozen() and not unit.is_done and any switch in cycles {
    switch.kind is :hub | :strip and is_under(unit.place, switch.path)
  }
}

// It's called for, and no wider cycle that's called for would cut the same power.
pub spec fn is_wanted(switch: Switch, units: [Unit]) -> Bool {
  is_called_for(switch, units) and every wider: Switch {
    if is_called_for(wider, units) and is_under(switch.path, wider.path) {
      wider.path.size == switch.path.size
    }
  }
}

// No cycle is listed twice, or beside a wider one.
pub spec fn are_apart(cycles: [Switch]) -> Bool {
  every one in 0..cycles.size {
    every other in 0..cycles.size {
      one == other or not is_under(cycles[one].path, cycles[other].path)
    }
  }
}

// Units that fail together have only one nearest hub, so it's that one's bar which decides.
pub proof fn goes_unless_barred(path: [Name], unit: Unit, units: [Unit]) {
  require has_company(unit, units), is_nearest_hub(path, unit, units), is_under(unit.place, path)

  claim goes_to_hub(unit, units) == not is_barred(path, units)
}

// The rules leave no choice.
pub proof fn calls_for_one_cycle(unit: Unit, one: Switch, other: Switch, units: [Unit]) {
  require calls_for_cycle(unit, one, units), calls_for_cycle(unit, other, units)

  claim one == other
}

// A hub or a strip is called for only by a frozen unit that it hasn't been cycled for.
pub proof fn is_no_repeat(switch: Switch, units: [Unit]) {
  require is_called_for(switch, units), switch.kind is not :port

  claim any unit in units {
    unit.is_frozen()
      and is_under(unit.place, switch.path)
      and switch.path.size < unit.place.size
      and not unit.freeze.cycled.has(switch.path)
  }
}

// A unit that has never been seen calls for nothing that could interrupt one that has.
pub proof fn a_missing_unit_costs_nothing(unit: Unit, switch: Switch, units: [Unit]) {
  require not unit.is_seen, calls_for_cycle(unit, switch, units)

  claim switch.kind is :port and switch.owner == unit.serial and not unit.freeze.climb.tried.has(1)
  claim every other in units {
    if other.is_seen and is_under(other.place, switch.path) {
      other.is_done and not other.is_listed
    }
  }
}

// The spec's own rule, as it follows from what `Rack.decide` claims of its `cycles`.
pub proof fn a_group_causes_one_cycle(unit: Unit, hub: Switch, cycles: [Switch], units: [Unit]) {
  require units.has(unit), goes_to_hub(unit, units), calls_for_cycle(unit, hub, units)
  require are_apart(cycles), every cycle in cycles { is_wanted(cycle, units) }

  claim hub.kind is :hub

  // None of them is reset by itself. A cycle that reaches one of them takes in their whole hub.
  claim every other in units {
    if fail_together(unit, other) {
      is_under(other.place, hub.path)
        and not calls_for_soft_reset(other, units)
        and every cycle in cycles {
          if is_under(other.place, cycle.path) { is_under(hub.path, cycle.path) }
        }
    }
  }

  // There's only one such cycle.
  claim every one in 0..cycles.size {
    every other in 0..one {
      not (is_under(hub.path, cycles[one].path) and is_under(hub.path, cycles[other].path))
    }
  }

  // It's of that very hub, unless a unit outside the group calls for a wider one.
  claim every cycle in cycles {
    cycle == hub or any other in units {
      calls_for_cycle(other, cycle, units) and not fail_together(unit, other)
    }
  } by {
    prove every other in units {
      if calls_for_cycle(other, cycle, units) and fail_together(unit, other) { cycle == hub }
    }
  }

  prove is_called_for(hub, units)
}
