// What the reviver can have the hardware do.
import ./places { Place, Serial }

pub table Verb | command: Str {
  resume       | "resume"
  soft_reset   | "soft-reset"
}

// It has the serial number as well as the place, so that it can't reach the wrong unit.
pub data Request { verb: Verb, place: Place, serial: Serial }

pub type Order = request(Request)

// An order as the driver's arguments.
pub fn Order.words(self) -> List<Text> {
  match self {
    :request(request) => [request.verb.command, places.path_text(request.place), request.serial]
  }
}
