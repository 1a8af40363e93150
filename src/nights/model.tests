// For the nights in which the rules leave no choice, so that the resets and the hours are known
// exactly. Like the referee, it calls none of the reviver's code.
import ../fake_rig { Headphones }
import ../ledger { Reset }
import ../rig { Rig }
import ./harness { five_units }

// Each test provides its own. This only tells the helpers which fake that is.
with Rig = five_units()

// What a unit does while others freeze.
pub type Bystander = testing | unable_to_save | done

pub fn cast(serial: Str, role: Bystander) {
  match role {
    :testing => {}
    :unable_to_save => Rig.set_can_save(serial, false)
    :done => Rig.set_status(serial, :done)
  }
}

// A unit's resets, mildest first, each with the order for it and the units that it reaches.
pub fn ladder_of(unit: Headphones) -> List<(Reset, Text, List<Int>)> {
  port = "{unit.place.join("/")} {unit.serial}"
  var rungs: List<(Reset, Text, List<Int>)> = [
    (:soft, "soft-reset {port}", []),
    (:port, "cycle-port {port}", []),
  ]
  for depth in reverse 1..unit.place.size {
    path = unit.place[..depth]
    reached = Rig.units.filter(other => other != unit and other.place.first_items(depth) == path)
    indexes = reached.map(other => Rig.index_of(other.serial))
    rungs.push(
      if depth == 1 {
        (:strip, "cycle-strip {path[0]}", indexes)
      } else {
        (:hub, "cycle-hub {path.join("/")}", indexes)
      }
    )
  }

  rungs
}
