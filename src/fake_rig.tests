// A rack of simulated headphones.
import ./places { Place, Serial }
import ./rig { Reply, Rig }
import ./unit { Status }

pub data Headphones {
  serial: Serial,
  place: Place,
  status: Status = :testing,
  is_frozen: Bool = false,
  is_on_bus: Bool = true,
}

pub shared type FakeRig { pub units: List<Headphones>, pub can_list: Bool = true }

// Takes a listing, in which commas separate the lines.
pub fn FakeRig.new(lines: Str) -> FakeRig {
  listing = places.parse_listing(lines.replace(",", "\n")) catch e { panic("bad test rack: {e}") }
  FakeRig { units: listing.map((serial, place) => Headphones { serial, place }) }
}

pub fn FakeRig.index_of(self, serial: Str) -> Int {
  @units.find_where(unit => unit.serial == serial) else panic("{serial} isn't on the test rack")
}

pub fn FakeRig.freeze(edit self, serial: Str) { @units[@index_of(serial)].is_frozen = true }

pub fn FakeRig.thaw(edit self, serial: Str) { @units[@index_of(serial)].is_frozen = false }

pub fn FakeRig.unplug(edit self, serial: Str) { @units[@index_of(serial)].is_on_bus = false }

pub fn FakeRig.set_status(edit self, serial: Str, status: Status) {
  @units[@index_of(serial)].status = status
}

pub fn FakeRig.swap_ports(edit self, first: Str, second: Str) {
  @units.edit_two(@index_of(first), @index_of(second), (a, b) => swap(edit a.place, edit b.place))
}

pub FakeRig is Rig {
  fn list(self) -> Rig.list {
    if not @can_list { return :failed("the bus is busy") }
    :listed(Map.of(@units.filter(unit => unit.is_on_bus), unit => (unit.serial, unit.place)))
  }

  fn poll(self, place: Place) -> Rig.poll {
    unit = @units.first_where(each => each.is_on_bus and each.place == place) else return :silent
    if unit.is_frozen { return :silent }
    :answered(Reply { serial: unit.serial, status: unit.status })
  }
}
