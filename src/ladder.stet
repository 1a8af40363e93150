// Chooses the reset that a frozen unit should get next.
import ./unit { Rung, Unit, soft_rung }

pub type Remedy = nothing | soft_reset | give_up

pub fn remedy(unit: Unit) -> Remedy {
  if not unit.is_frozen() { return :nothing }
  if could_work(unit, soft_rung) { :soft_reset } else { :give_up }
}

// A soft reset is a message, so it can't reach a unit that has dropped off the bus.
fn could_work(unit: Unit, rung: Rung) -> Bool { not unit.tried.has(rung) and unit.is_listed }
