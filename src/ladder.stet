// Chooses the reset that a frozen unit should get next. Rung 0 of its ladder is a soft reset, rung
// 1 cycles its port, and each rung after that cycles the next hub up, until the last cycles its
// strip.
import ./freeze { Rung, port_rung, soft_rung }
import ./orders { Switch }
import ./places { Name, Serial, is_under }
import ./rules
import ./unit { Unit, misses_to_freeze }

pub type Remedy = nothing | soft_reset | cycle(Switch) | wait_for(Serial) | give_up

pub spec fn is_right(remedy: Remedy, unit: Unit, units: [Unit]) -> Bool {
  match remedy {
    :nothing => not rules.is_due(unit, units)
    :soft_reset => rules.calls_for_soft_reset(unit, units)
    :cycle(switch) => rules.calls_for_cycle(unit, switch, units)
    :wait_for(serial) => rules.waits_for(serial, unit, units)
    :give_up => rules.has_nothing_left(unit, units)
  }
}

// The remedy for each of the rack's units, and the cycles that those add up to.
pub fn resets_wanted(units: [Unit]) -> (List<Remedy>, List<Switch>) {
  claim result.0.size == units.size
  claim every index, unit in units { is_right(result.0[index], unit, units) }
  claim every switch in result.1 { rules.is_wanted(switch, units) }
  claim every switch: Switch {
    if rules.is_called_for(switch, units) {
      any wider in result.1 { is_under(switch.path, wider.path) }
    }
  }

  claim rules.are_apart(result.1)

  remedies = units.map(unit => remedy(unit, units))
  prove every index, unit in units {
    every switch: Switch {
      if rules.calls_for_cycle(unit, switch, units) { remedies[index] == :cycle(switch) }
    }
  } by {
    only_remedy(remedies[index], unit, units)
  }

  wanted = cycles_wanted(remedies)
  (remedies, wanted)
}

proof fn only_remedy(chosen: Remedy, unit: Unit, units: [Unit]) {
  require is_right(chosen, unit, units)

  claim every switch: Switch {
    if rules.calls_for_cycle(unit, switch, units) { chosen == :cycle(switch) }
  }
}

// `units` is the whole rack.
fn remedy(unit: Unit, units: [Unit]) -> Remedy {
  proved require units.has(unit)

  claim is_right(result, unit, units)

  if not unit.is_frozen() or unit.awaited is :boot { return :nothing }
  if is_newly_failing(unit) {
    fellows = units.filter(other => is_newly_failing(other) and shares_a_hub(unit, other))
    if should_wait_for(fellows, unit) { return :nothing }
    frozen = fellows.filter(other => other.is_frozen())
    if frozen.any(other => other.serial != unit.serial) {
      hub = hub_above(unit, frozen)
      proof rules.goes_unless_barred(hub.path, unit, units)
      if first_protected(hub, units) is none { return :cycle(hub) }
    }
  }

  prove not rules.goes_to_hub(unit, units)
  rung = mildest_rung(unit, units) else return :give_up
  if rung == soft_rung { return :soft_reset }
  switch = switch_at(unit, rung)
  if first_protected(switch, units) is some(serial) { :wait_for(serial) } else { :cycle(switch) }
}

// Any such unit bars the cycle.
fn first_protected(switch: Switch, units: [Unit]) -> Serial? {
  claim if result is some(serial) {
    rules.is_first_protected(serial, switch.path, units)
  } else {
    not rules.is_barred(switch.path, units)
  }

  var first: Serial? = none
  for unit in units {
    if not unit.is_protected() or not switch.covers(unit.place) { continue }
    if first is some(earlier) and earlier <= unit.serial { continue }
    first = unit.serial
  }

  first
}

fn is_newly_failing(unit: Unit) -> Bool {
  unit.is_seen and unit.misses > 0 and unit.freeze.is_untreated()
}

// The names between a place's strip and its port are hubs, and the first is above the rest.
fn shares_a_hub(unit: Unit, other: Unit) -> Bool {
  unit.place.size > 2 and other.place.size > 2 and is_under(other.place, unit.place[..2])
}

// Units that fail together may not miss their first poll in the same round. So a frozen one waits
// to see how the others turn out, but only for those that began to fail before it counted as
// frozen.
fn should_wait_for(fellows: [Unit], unit: Unit) -> Bool {
  unit.misses < 2 * misses_to_freeze - 1 and fellows.any(other => not other.is_frozen())
}

// The nearest hub above this unit and all the others. They have to share one.
fn hub_above(unit: Unit, others: [Unit]) -> Switch {
  claim result.kind is :hub and result.owner is none
  claim is_above(result.path, unit) and every other in others { is_above(result.path, other) }
  claim result.path.size == unit.place.size - 1
    or any other in others { not is_above(unit.place[..result.path.size + 1], other) }

  var depth = unit.place.size - 1
  while depth > 0 and not others.all(other => is_above(unit.place[..depth], other)) { depth -= 1 }

  Switch { kind: :hub, path: unit.place[..depth] }
}

fn is_above(path: [Name], unit: Unit) -> Bool {
  path.size < unit.place.size and is_under(unit.place, path)
}

fn mildest_rung(unit: Unit, units: [Unit]) -> Rung? {
  claim if result is some(chosen) {
    0 <= chosen <= unit.place.size and rules.is_mildest(chosen, unit, units)
  } else {
    every rung in 0..=unit.place.size { rules.is_ruled_out(rung, unit, units) }
  }

  for rung in 0..=unit.place.size {
    if could_work(unit, rung, units) { return rung }
  }

  none
}

fn could_work(unit: Unit, rung: Rung, units: [Unit]) -> Bool {
  claim result == not rules.is_ruled_out(rung, unit, units)

  if unit.freeze.climb.tried.has(rung) or unit.has_had_cycle(rung) { return false }
  if not unit.is_seen { return rung == port_rung and is_port_empty(unit, units) }
  if unit.is_listed { return true }

  // A soft reset can't reach a unit that's off the bus. And if another unit has turned up at its
  // port, the ports have been renumbered, and cycling that one would only hit the other unit.
  if rung == soft_rung { return false }
  rung != port_rung or not units.any(other => other.is_listed and is_under(other.place, unit.place))
}

// For a unit that may be a typing mistake, even a neighbor that's off the bus is in the way.
fn is_port_empty(unit: Unit, units: [Unit]) -> Bool {
  unit.occupant is none and not units.any(other => {
    other.is_seen and (other.is_listed or not other.is_done) and is_under(other.place, unit.place)
  })
}

fn switch_at(unit: Unit, rung: Rung) -> Switch {
  require port_rung <= rung <= unit.place.size

  claim rules.is_own_switch(result, unit) and rules.rung_of(result, unit) == rung

  path = copy unit.path_at(rung)
  if rung == port_rung { return Switch { kind: :port, path, owner: unit.serial } }
  Switch { kind: if rung == unit.place.size { :strip } else { :hub }, path }
}

// The cycles that these remedies call for. Each is listed once, and not at all if a wider one will
// cut the same power.
fn cycles_wanted(remedies: [Remedy]) -> List<Switch> {
  claim every switch in result { remedies.has(:cycle(switch)) }
  claim every each in remedies {
    if each is :cycle(switch) {
      any wider in result { is_under(switch.path, wider.path) }
    }
  }

  claim rules.are_apart(result)

  asked_for = remedies.filter_map(each => if each is :cycle(switch) { switch } else { none })
  var wanted = List<Switch>()
  widest_first = asked_for.sorted_by(each => each.path.size)
  for index, switch in widest_first {
    invariant every kept in wanted {
      any earlier in 0..index { widest_first[earlier] == kept }
    }

    invariant every earlier in 0..index {
      any wider in wanted { is_under(widest_first[earlier].path, wider.path) }
    }

    if not wanted.any(wider => wider.covers(switch.path)) { wanted.push(switch) }
  }

  wanted
}
