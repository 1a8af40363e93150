// What the reviver can have the hardware do.
import ./ledger { Reset }
import ./places { Name, Place, Serial }

pub table Verb | command: Str {
  save         | "save"
  resume       | "resume"
  soft_reset   | "soft-reset"
}

// It has the serial number as well as the place, so that it can't reach the wrong unit.
pub data Request { verb: Verb, place: Place, serial: Serial }

pub table SwitchKind | command: Str  | reset: Reset {
  port               | "cycle-port"  | :port
  hub                | "cycle-hub"   | :hub
  strip              | "cycle-strip" | :strip
}

// Something whose power can be turned off and on again.
pub data Switch {
  kind: SwitchKind,
  path: List<Name>,
  // Whose port it is. Ports may be renumbered while an order is on its way, and nobody has saved
  // for a port cycle, so the driver has to refuse if it finds another unit there.
  owner: Serial? = none,
}

pub fn Switch.covers(self, path: [Name]) -> Bool { places.is_under(path, @path) }

pub type Order = request(Request) | cycle(Switch)

// An order as the driver's arguments.
pub fn Order.words(self) -> List<Text> {
  match self {
    :request(request) => [request.verb.command, places.path_text(request.place), request.serial]
    :cycle(switch) => {
      var words: List<Text> = [switch.kind.command, places.path_text(switch.path)]
      if switch.owner is some(serial) { words.push(serial) }
      words
    }
  }
}

// The port that an order was addressed to, unless it's for a hub or a strip.
pub fn Order.port(self) -> List<Name>? {
  match self {
    :request(request) => request.place
    :cycle(switch) => if switch.kind is :port { switch.path } else { none }
  }
}

// The unit that an order was addressed to, unless it's for a hub or a strip.
pub fn Order.serial(self) -> Serial? {
  match self {
    :request(request) => request.serial
    :cycle(switch) => switch.owner
  }
}

pub fn Order.reset(self) -> Reset? {
  match self {
    :request(request) => if request.verb is :soft_reset { :soft } else { none }
    :cycle(switch) => switch.kind.reset
  }
}
