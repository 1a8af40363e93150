// The state of the whole rack. It uses no ports: it's told what happened, and says what to do.
import ./ledger { Note }
import ./places { Listing, Place, Serial }
import ./unit { Answer, Unit }

pub type Rack { units: List<Unit> = [] }

pub fn Rack.new() -> Rack { Rack {} }

// Finds the units again by serial number, and adds any new ones.
pub fn Rack.locate(edit self, listing: Listing) -> List<Note> {
  var notes = List<Note>(), known = Set<Serial>()
  for edit unit in @units {
    listed_at = listing.get(unit.serial)
    if listed_at is some(place) and place != unit.place { notes.push(unit.note(:found(place))) }
    unit.locate(listed_at)
    known.add(unit.serial)
  }

  for serial, place in listing {
    if known.has(serial) { continue }
    @units.push(Unit(serial, place))
    notes.push(Note { serial, news: :found(place) })
  }

  notes
}

pub fn Rack.places_to_poll(self) -> List<Place> {
  @units.filter_map(unit => if unit.is_listed { unit.place } else { none })
}

// Takes in a round of polls. Each answer is filed under the serial number that the unit itself
// gave, since the ports may have been renumbered after they were listed.
pub fn Rack.hear(edit self, answers: Map<Serial, Answer>) -> List<Note> {
  var notes = List<Note>()
  for edit unit in @units {
    if unit.hear(answers.get(unit.serial)) is some(news) { notes.push(unit.note(news)) }
  }

  notes
}
