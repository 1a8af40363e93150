// Chooses the reset that a frozen unit should get next. Rung 0 of its ladder is a soft reset, rung
// 1 cycles its port, and each rung after that cycles the next hub up, until the last cycles its
// strip.
import ./orders { Switch }
import ./places { Name, is_under }
import ./unit { Rung, Unit, misses_to_freeze, port_rung, soft_rung }

pub type Remedy = nothing | soft_reset | cycle(Switch) | give_up

// `units` is the whole rack.
pub fn remedy(unit: Unit, units: [Unit]) -> Remedy {
  claim if not unit.is_frozen() { result is :nothing }

  // Of two units that have just frozen under one hub, neither is reset by itself or by its strip.
  claim every other in units {
    if units.has(unit)
        and other != unit
        and shares_a_hub(unit, other)
        and [unit, other].all(each => each.is_frozen() and each.tried.is_empty()) {
      result is :nothing or (result is :cycle(switch) and switch.kind is :hub)
    }
  }

  if not unit.is_frozen() { return :nothing }
  if is_newly_failing(unit) {
    fellows = units.filter(other => is_newly_failing(other) and shares_a_hub(unit, other))
    if should_wait_for(fellows, unit) { return :nothing }
    if hub_above(fellows.filter(other => other.is_frozen())) is some(hub) { return :cycle(hub) }
  }

  rung = mildest_rung(unit, units) else return :give_up
  if rung == soft_rung { :soft_reset } else { :cycle(switch_at(unit, rung)) }
}

fn is_newly_failing(unit: Unit) -> Bool { unit.misses > 0 and unit.tried.is_empty() }

// The names between a place's strip and its port are hubs, and the first is above the rest.
fn shares_a_hub(unit: Unit, other: Unit) -> Bool {
  unit.place.size > 2 and other.place.size > 2 and is_under(other.place, unit.place[..2])
}

// Units that fail together may not miss their first poll in the same round. So a frozen one waits
// to see how the others turn out, but only for those that began to fail before it counted as
// frozen.
fn should_wait_for(fellows: [Unit], unit: Unit) -> Bool {
  unit.misses < 2 * misses_to_freeze - 1 and fellows.any(other => not other.is_frozen())
}

// The nearest hub above all of these units, if there are several. They have to share one.
fn hub_above(units: [Unit]) -> Switch? {
  if units.size < 2 { return none }
  var path: List<Name> = units[0].place
  for unit in units {
    while path.size >= unit.place.size or not is_under(unit.place, path) { _ = path.pop() }
  }

  Switch { kind: :hub, path }
}

fn mildest_rung(unit: Unit, units: [Unit]) -> Rung? {
  claim if result is some(chosen) {
    0 <= chosen <= unit.place.size
      and not unit.tried.has(chosen)
      and every milder in 0..chosen { not could_work(unit, milder, units) }
  } else {
    every rung in 0..=unit.place.size { not could_work(unit, rung, units) }
  }

  for rung in 0..=unit.place.size {
    if could_work(unit, rung, units) { return rung }
  }

  none
}

fn could_work(unit: Unit, rung: Rung, units: [Unit]) -> Bool {
  if unit.tried.has(rung) { return false }
  if unit.is_listed { return true }

  // A soft reset can't reach a unit that's off the bus. And if another unit has turned up at its
  // port, the ports have been renumbered, and cycling that one would only hit the other unit.
  if rung == soft_rung { return false }
  rung != port_rung or not units.any(other => other.is_listed and is_under(other.place, unit.place))
}

fn switch_at(unit: Unit, rung: Rung) -> Switch {
  require port_rung <= rung <= unit.place.size

  path = copy unit.place[..unit.place.size + 1 - rung]
  if rung == port_rung { return Switch { kind: :port, path, owner: unit.serial } }
  Switch { kind: if rung == unit.place.size { :strip } else { :hub }, path }
}

// The cycles that these remedies call for. Each is listed once, and not at all if a wider one will
// cut the same power.
pub fn cycles_wanted(remedies: [Remedy]) -> List<Switch> {
  asked_for = remedies.filter_map(each => if each is :cycle(switch) { switch } else { none })
  var wanted = List<Switch>()
  for switch in asked_for.sorted_by(each => each.path.size) {
    if not wanted.any(wider => wider.covers(switch.path)) { wanted.push(switch) }
  }

  wanted
}
