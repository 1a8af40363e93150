// Where things are in the rack's tree. A path such as strip-a/hub-1/3 names a power strip, then any
// hubs below it, and then a port.

// A serial number, or the name of a strip, a hub or a port. The driver gets these as arguments, so
// one can't look like an option.
pub type Name = Text where is_name(it)

fn is_name(text: Str) -> Bool {
  first = text.bytes.first() else return false
  first is not '-' | '+' and text.bytes.all(byte => byte > ' ' and byte != '/' and byte != 127)
}

pub type Serial = Name

// The path of a port.
pub type Place = List<Name> where it.size >= 2

// Whether cutting the power at `branch` cuts it at `path` too.
pub fn is_under(path: [Name], branch: [Name]) -> Bool {
  claim result
    == (branch.size <= path.size and every level in 0..branch.size { path[level] == branch[level] })

  branch.size <= path.size and path[..branch.size] == branch
}

pub fn path_text(path: [Name]) -> Text { path.join("/") }

pub fn parse_place(text: Str) -> Place? {
  var names = List<Name>()
  for name in text.split('/') { names.push(try Name.of(name)) }
  Place.of(names)
}

// The units that are on the bus, and where each one is.
pub type Listing = Map<Serial, Place>

pub type BadListing = unreadable(line_number: Int) | serial_twice(Serial) | place_twice(Place)

BadListing is Shown {
  fn text(self) -> LogLine {
    match self {
      :unreadable(line_number) => "line {line_number} isn't SERIAL STRIP/HUB/PORT"
      :serial_twice(serial) => "serial number {serial} is at two places"
      :place_twice(place) => "two units are at {path_text(place)}"
    }
  }
}

// Reads lines such as "HP-1 strip-a/hub-1/3". One bad line fails them all, because a unit that's
// left out would lose power without being asked to save.
pub fn parse_listing(text: Str) -> Listing {
  var listing = Map<Serial, Place>(), taken = Set<Place>()
  for index, line in text.lines() {
    if line.is_blank() { continue }
    (serial, place) = parse_line(line) else fail BadListing.unreadable(index + 1)
    if listing.has(serial) { fail BadListing.serial_twice(serial) }
    if not taken.add(place) { fail BadListing.place_twice(place) }
    listing[serial] = place
  }

  listing
}

fn parse_line(line: Str) -> (Serial, Place)? {
  [serial, place] = line.words().list() else return none
  (try Serial.of(serial), try parse_place(place))
}
