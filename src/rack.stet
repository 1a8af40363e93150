// The state of the whole rack. It uses no ports: it's told what happened, and says what to do.
import ./ladder { Remedy }
import ./ledger { Note }
import ./orders { Order, Request }
import ./places { Listing, Place, Serial }
import ./unit { Answer, Timing, Unit }

pub type Rack { timing: Timing, units: List<Unit> = [] }

pub fn Rack.new(timing: Timing) -> Rack { Rack { timing } }

// Finds the units again by serial number, and adds any new ones.
pub fn Rack.locate(edit self, listing: Listing) -> List<Note> {
  var notes = List<Note>(), known = Set<Serial>()
  for edit unit in @units {
    listed_at = listing.get(unit.serial)
    if listed_at is some(place) and place != unit.place { notes.push(unit.note(:found(place))) }
    unit.locate(listed_at)
    known.add(unit.serial)
  }

  for serial, place in listing {
    if known.has(serial) { continue }
    @units.push(Unit(serial, place))
    notes.push(Note { serial, news: :found(place) })
  }

  notes
}

pub fn Rack.places_to_poll(self) -> List<Place> {
  @units.filter_map(unit => if unit.is_listed and unit.is_free() { unit.place } else { none })
}

// Takes in a round of polls. Each answer is filed under the serial number that the unit itself
// gave, since the ports may have been renumbered after they were listed.
pub fn Rack.hear(edit self, answers: Map<Serial, Answer>, now: MonotonicTime) -> List<Note> {
  var notes = List<Note>()
  for edit unit in @units {
    if not unit.is_free() { continue }
    if unit.hear(answers.get(unit.serial), now) is some(news) { notes.push(unit.note(news)) }
  }

  notes
}

// The orders to start now, and what they mean for the ledger.
pub data Plan { requests: List<Request> = [], notes: List<Note> = [] }

pub fn Plan.orders(self) -> List<Order> { @requests.map(request => Order.request(request)) }

// Decides what to do after a round of polls. Each order has to be reported to `finish` when it
// ends.
pub fn Rack.plan(edit self, may_reset: Bool) -> Plan {
  remedies = @units.map(unit => if may_reset { ladder.remedy(unit) } else { Remedy.nothing })
  var plan = Plan {}
  for index, edit unit in @units {
    if unit.pending is none { plan.treat(edit unit, remedies[index]) }
  }

  plan
}

fn Plan.treat(edit self, edit unit: Unit, remedy: Remedy) {
  if remedy is :soft_reset {
    @requests.push(unit.begin_soft_reset())
    @notes.push(unit.note(:step(:reset(:soft))))
    return
  }

  if remedy is :give_up and unit.give_up() { @notes.push(unit.note(:step(:given_up))) }
  if unit.begin_resume() is some(request) { @requests.push(request) }
}

pub fn Rack.finish(edit self, order: Order, now: MonotonicTime) {
  for edit unit in @units {
    if unit.pending == order { unit.finish(now, @timing) }
  }
}
