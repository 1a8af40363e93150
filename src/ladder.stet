// Chooses the reset that a frozen unit should get next. Rung 0 of its ladder is a soft reset, rung
// 1 cycles its port, and each rung after that cycles the next hub up, until the last cycles its
// strip.
import ./orders { Switch }
import ./places { Place, is_under }
import ./unit { Rung, Unit, port_rung, soft_rung }

pub type Remedy = nothing | soft_reset | cycle(Switch) | give_up

// `units` is the whole rack.
pub fn remedy(unit: Unit, units: [Unit]) -> Remedy {
  claim (result is :nothing) == not unit.is_frozen()

  if not unit.is_frozen() { return :nothing }
  rung = mildest_rung(unit, units) else return :give_up
  if rung == soft_rung { :soft_reset } else { :cycle(switch_at(unit.place, rung)) }
}

fn mildest_rung(unit: Unit, units: [Unit]) -> Rung? {
  claim if result is some(chosen) {
    0 <= chosen <= unit.place.size
      and not unit.tried.has(chosen)
      and every milder in 0..chosen { not could_work(unit, milder, units) }
  } else {
    every rung in 0..=unit.place.size { not could_work(unit, rung, units) }
  }

  for rung in 0..=unit.place.size {
    if could_work(unit, rung, units) { return rung }
  }

  none
}

fn could_work(unit: Unit, rung: Rung, units: [Unit]) -> Bool {
  if unit.tried.has(rung) { return false }
  if unit.is_listed { return true }

  // A soft reset can't reach a unit that's off the bus. And if another unit has turned up at its
  // port, the ports have been renumbered, and cycling that one would only hit the other unit.
  if rung == soft_rung { return false }
  rung != port_rung or not units.any(other => other.is_listed and is_under(other.place, unit.place))
}

fn switch_at(place: Place, rung: Rung) -> Switch {
  require port_rung <= rung <= place.size

  Switch {
    kind: if rung == port_rung { :port } else if rung == place.size { :strip } else { :hub },
    path: copy place[..place.size + 1 - rung],
  }
}

// The cycles that these remedies call for. Each is listed once, and not at all if a wider one will
// cut the same power.
pub fn cycles_wanted(remedies: [Remedy]) -> List<Switch> {
  asked_for = remedies.filter_map(each => if each is :cycle(switch) { switch } else { none })
  var wanted = List<Switch>()
  for switch in asked_for.sorted_by(each => each.path.size) {
    if not wanted.any(wider => wider.covers(switch.path)) { wanted.push(switch) }
  }

  wanted
}
