// The rack's hardware.
import ./places { Listing, Place, Serial }
import ./unit { Status }

pub data Reply { serial: Serial, status: Status }

// A provider puts its own time limit on each operation.
pub port Rig {
  list() within forever -> listed(Listing) | failed(reason: Text)
  poll(place: Place) within forever -> answered(Reply) | silent
}
