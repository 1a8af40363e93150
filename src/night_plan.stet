// What the night is meant to achieve: the units that are expected, and what each one needs.
import json { Json }
import ./places { Place, Serial }

pub type Hours = Decimal(3)

// Rounds down, so that a unit never seems to have reached a target that it missed.
pub fn hours_in(time: Duration) -> Hours { Hours.units(time / (1h / 1000)) }

// A thousandth of an hour is 3.6 seconds.
pub spec fn is_enough(time: Duration, needed: Hours) -> Bool {
  time.micros() >= needed.units * 3_600_000
}

pub type NeededHours = Hours where it > 0

pub data Goal {
  place: Place,  // This only says where to expect it.
  hours: NeededHours,
  limit: Int?,  // how many hub or strip cycles it may be put through for others
}

pub Goal is Json

pub type NightPlan = Map<Serial, Goal>

pub type Fault = unreadable | bad_hours | bad_limit | serial_twice(Serial) | place_twice(Place)

pub data BadLine { number: Int, fault: Fault }

pub BadLine is Shown {
  fn text(self) -> LogLine {
    match @fault {
      :unreadable => "line {@number} isn't SERIAL PLACE HOURS LIMIT"
      :bad_hours => "line {@number} needs HOURS above 0, with three decimals at most"
      :bad_limit => "line {@number} needs a LIMIT that's a whole number from 0, or -"
      :serial_twice(serial) => "line {@number} repeats the serial number {serial}"
      :place_twice(place) => "line {@number} repeats the place {places.path_text(place)}"
    }
  }
}

// Reads lines such as "HP-1 strip-a/hub-1/3 7.5 2".
pub fn parse(contents: [u8]) -> NightPlan {
  var plan = Map<Serial, Goal>(), taken = Set<Place>()

  // An editor may begin the file with a byte-order mark, which is no part of a serial number.
  lines = (contents.strip_prefix("\u{feff}") else contents).split('\n').list()
  for index, line in lines {
    if line.trim().first() is none | some('#') { continue }
    number = index + 1
    (serial, goal) = parse_line(line) catch fault { fail BadLine { number, fault } }
    if plan.has(serial) { fail BadLine { number, fault: :serial_twice(serial) } }
    if not taken.add(goal.place) { fail BadLine { number, fault: :place_twice(goal.place) } }
    plan[serial] = goal
  }

  plan
}

fn parse_line(line: [u8]) -> (Serial, Goal) {
  text = line.utf8() else fail Fault.unreadable
  [name, path, hours, limit] = text.words().list() else fail Fault.unreadable
  serial = Serial.of(name) else fail Fault.unreadable
  place = places.parse_place(path) else fail Fault.unreadable
  (serial, Goal { place, hours: parse_hours(hours), limit: parse_limit(limit) })
}

fn parse_hours(text: Str) -> NeededHours {
  is_plain = text.bytes.all(byte => byte.is_digit() or byte == '.')
  decimals = text.cut('.').1 else ""
  hours = Hours.read(text) else fail Fault.bad_hours
  if not is_plain or decimals.size > 3 or hours <= 0 { fail Fault.bad_hours }
  hours
}

fn parse_limit(text: Str) -> Int? {
  if text == "-" { return none }
  count = text.parse_digits(10) else fail Fault.bad_limit
  Int.of(count) else fail Fault.bad_limit
}
