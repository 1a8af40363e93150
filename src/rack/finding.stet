// Finds the units: where to poll, which missing ones have turned up, and where each one is now.
part of rack

// Looks for the planned units that have never been seen. `listing` is none if it failed.
pub fn Rack.greet(edit self, listing: Listing?, answers: Map<Serial, Answer>) -> List<Note> {
  claim every note in result { note.news is :found(_) }
  claim @units.size == (old @units).size

  // A unit is missing until it's listed or answers, and it's then at that place.
  claim every index, before in old @units {
    if before.is_seen {
      identical(@units[index], before)
    } else if sighting(before.serial, listing, answers) is some(place) {
      @units[index].is_seen and @units[index].place == place
    } else {
      not @units[index].is_seen
        and @units[index].place == before.place
        and @units[index].freeze.climb.tried == before.freeze.climb.tried
    }
  }

  known = Set.of(@units.map(unit => copy unit.serial))
  are_all_on_bus = @units.all(unit => {
    not unit.is_seen or unit.is_done or sighting(unit.serial, listing, answers) is not none
  })

  var notes = List<Note>()
  for edit unit in @units {
    if unit.is_seen { continue }
    if sighting(unit.serial, listing, answers) is some(place) {
      unit.greet(place)
      notes.push(unit.note(:found(place)))
    } else if seen_under(unit.place, listing, answers) is some(other) {
      unit.set_occupant(other)
    } else if unit.occupant is some(other) and known.has(other) and are_all_on_bus {
      // Until then, its port may still have a unit that never joined, or one that's off the bus and
      // has been renumbered onto it.
      unit.set_occupant(none)
    }
  }

  notes
}

fn sighting(serial: Serial, listing: Listing?, answers: Map<Serial, Answer>) -> Place? {
  claim (result is not none) == (answers.has(serial) or (listing is some(all) and all.has(serial)))

  if listing is some(listed) and listed.get(serial) is some(place) { return place }
  answers.get(serial)?.place
}

fn seen_under(port: Place, listing: Listing?, answers: Map<Serial, Answer>) -> Serial? {
  for serial, answer in answers {
    if places.is_under(answer.place, port) { return serial }
  }

  for serial, place in try listing {
    if places.is_under(place, port) { return serial }
  }

  none
}

// Finds the units again by serial number, and adds any new ones.
pub fn Rack.locate(edit self, listing: Listing) -> List<Note> {
  // Each unit goes where its serial number is listed, and keeps the test time that it has running.
  claim every note in result { note.news is :found(_) }
  claim @units.size >= (old @units).size
  claim every index, before in old @units {
    @units[index].serial == before.serial
      and @units[index].place == (listing.get(before.serial) else before.place)
      and @units[index].testing_at == before.testing_at
  }

  // No listing starts a timeout or counts as a save. But the first time that a unit is gone from
  // the port that its saves went to, it can no longer time out on the bus without another.
  claim every index, unit in @units {
    unit.hold
      == if (old @units).get(index) is some(before) {
        if before.hold is :saving(deadline)
            and listing.get(before.serial) != before.place
            and not before.has_strayed {
          Hold.unasked(deadline)
        } else {
          before.hold
        }
      } else {
        Hold.free
      }
  }

  // No listed unit is left out, or taken to be off the bus, since it would then not be asked to
  // save.
  claim every unit in @units { unit.is_listed == listing.has(unit.serial) }
  claim every serial, place in listing {
    any unit in @units { unit.serial == serial and unit.place == place }
  }

  @ports.extend(listing.values())
  var notes = List<Note>(), known = Set<Serial>()
  for index, edit unit in @units {
    invariant every earlier in 0..index { known.has((old @units)[earlier].serial) }
    invariant every serial in known {
      any earlier in 0..index { (old @units)[earlier].serial == serial }
    }

    listed_at = listing.get(unit.serial)
    if listed_at is some(place) and place != unit.place { notes.push(unit.note(:found(place))) }
    unit.locate(listed_at)
    known.add(unit.serial)
  }

  for serial, place in listing {
    invariant every unit in @units { known.has(unit.serial) or not _rest.has(unit.serial) }
    invariant every done, _ in listing {
      _rest.has(done) or any unit in @units { unit.serial == done }
    }

    invariant every unit in @units { unit.place == (listing.get(unit.serial) else unit.place) }

    if known.has(serial) { continue }
    @units.push(Unit(serial, place))
    notes.push(Note { serial, news: :found(place) })
  }

  notes
}

// Takes this round's listing, before `locate` does.
pub fn Rack.places_to_poll(self, listing: Listing) -> List<Place> {
  // While any unit is left out, it's looked for at every port that seems empty.
  claim if any unit in @units { not listing.has(unit.serial) } {
    every port in @ports { result.has(port) or listing.values().has(port) }
  }

  busy = Set.of(@units.filter(unit => not unit.is_polled()).map(unit => copy unit.serial))
  listed = listing.filter_map((serial, place) => if busy.has(serial) { none } else { copy place })
  if @units.all(unit => listing.has(unit.serial)) { return listed }
  @ports.difference(Set.of(listing.values())).keys() + listed
}

// Without a fresh listing, a unit may have come back or been renumbered to any of the ports.
pub fn Rack.places_to_poll_blind(self) -> List<Place> {
  busy = @units.filter_map(unit => {
    if unit.is_listed and not unit.is_polled() { copy unit.place } else { none }
  })

  @ports.difference(Set.of(busy)).keys()
}

// A known unit that the listing left out counts as listed at the port where it answered.
pub fn Rack.fill_in(self, listing: Listing, answers: Map<Serial, Answer>) -> Listing {
  claim every serial: Serial {
    result.get(serial)
      == if not listing.has(serial) and any unit in @units { unit.serial == serial } {
        answers.get(serial)?.place
      } else {
        listing.get(serial)
      }
  }

  var filled = copy listing
  for unit in @units {
    if not listing.has(unit.serial) and answers.get(unit.serial) is some(answer) {
      filled[unit.serial] = answer.place
    }
  }

  filled
}
