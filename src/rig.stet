// The rack's hardware.
import system
import ./orders { Order }
import ./places { Listing, Place, Serial }
import ./unit { Status }

pub data Reply { serial: Serial, status: Status }

// A provider puts its own time limit on each operation.
pub port Rig {
  list() within forever -> listed(Listing) | failed(reason: Text)

  // `not_sent` is a fault of this machine, and says nothing about the unit.
  poll(place: Place) within forever -> answered(Reply) | silent | not_sent(reason: Text)
  carry_out(order: Order) within forever -> done | failed(reason: Text)
}

pub data ListingFailure { reason: LogLine }

pub ListingFailure is Shown {
  fn text(self) -> LogLine { "can't list the units: {@reason}" }
}

pub fn list_units() -> Listing {
  match Rig.list() {
    :listed(listing) => listing
    :failed(reason) => fail ListingFailure { reason: system.unquoted_line(reason) }
    :timed_out | :canceled | :malformed => fail ListingFailure { reason: "it was cut short" }
  }
}
