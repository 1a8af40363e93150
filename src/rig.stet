// The rack's hardware.
import error
import system
import ./orders { Order }
import ./places { Listing, Place, Serial }
import ./unit { Status }

pub data Reply { serial: Serial, status: Status }

// A provider puts its own time limit on each operation.
pub port Rig {
  list() within forever -> listed(Listing) | failed(reason: Text)

  // `not_sent` is a fault of this machine, and says nothing about the unit.
  poll(place: Place) within forever -> answered(Reply) | silent | not_sent(reason: Text)
  carry_out(order: Order) within forever -> done | failed(reason: Text)
}

pub fn list_units() -> Listing {
  match Rig.list() {
    :listed(listing) => listing
    :failed(reason) => fail error.other("can't list the units: {system.unquoted_line(reason)}")
    :timed_out | :canceled | :malformed => fail error.other("can't list the units")
  }
}
