// A rack of simulated headphones.
import sim { Sim }
import ./ledger { Reset }
import ./orders { Order, Request, Switch }
import ./places { Listing, Place, Serial }
import ./referee { Attempt, Round }
import ./rig { Reply, Rig }
import ./unit { Status }

pub data Headphones {
  serial: Serial,
  place: Place,
  status: Status = :testing,
  is_frozen: Bool = false,
  cure: Reset? = none,  // the mildest reset that ends its freeze
  is_on_bus: Bool = true,
  ignores_resume: Bool = false,
  can_save: Bool = true,
  has_said_testing: Bool = false,  // since it last booted, and with no request in progress
  busy_until: MonotonicTime = MonotonicTime.distant_past(),
  boots_at: MonotonicTime = MonotonicTime.distant_past(),
}

const boot_time = 15s

pub fn Headphones.is_reachable(self) -> Bool { @is_on_bus and Clock.monotonic() >= @boots_at }

fn Headphones.reboot(edit self, reset: Reset) {
  if @cure is some(cure) and Int(cure) <= Int(reset) {
    self = Headphones { serial: @serial, place: @place }
  }

  @status = :paused
  @has_said_testing = false
  @boots_at = Clock.monotonic() + boot_time
}

pub shared type FakeRig {
  pub units: List<Headphones>,
  pub can_list: Bool = true,
  pub left_out: List<Text> = [],            // of the listing, though they may be on the bus
  pub lists_all_that_answer: Bool = false,  // even those
  pub next_listing: Listing? = none,        // in place of the true one
  pub broken: List<Reset> = [],             // Each of these fails, and does nothing.
  // The units whose power was cut while they were testing.
  pub cut_off: List<Text> = [],
  pub orders: List<Text> = [],
  pub rounds: List<Round> = [],
  pub order_time_ms: Int = 0,  // An order takes effect at once, and its answer comes this late.
  pub order_times_ms: Map<Text, Int> = Map(),  // the same, for the orders that name these units
  pub list_time_ms: Int = 0,
  pub silence_ms: Int = 0,                // how long a poll of a frozen unit hangs
  pub renumbers_before: Text? = none,     // an order
  pub unplugs_before_save: Text? = none,  // a serial number, which leaves the bus once
  pub renumbers_after_cycle: Bool = false,
  // How long each unit has really tested for, up to `counted_to`.
  pub true_time: Map<Text, Duration> = Map(),
  counted_to: MonotonicTime,
}

// Takes a listing, in which commas separate the lines.
pub fn FakeRig.new(lines: Str) -> FakeRig {
  listing = places.parse_listing(lines.replace(",", "\n")) catch e { panic("bad test rack: {e}") }
  units = listing.map((serial, place) => Headphones { serial, place })
  FakeRig { units, counted_to: Clock.monotonic() }
}

// With so few names, generated units often share a strip, a hub or a chain of hubs.
pub type Hub = h | g
pub type Chain = List<Hub> where it.size <= 3
pub data Spot { is_on_second_strip: Bool, hubs: Chain }
pub type Layout = List<Spot> where 1 <= it.size <= 7

pub fn Spot.branch(self) -> Text {
  strip = if @is_on_second_strip { "t" } else { "s" }
  "{strip}{@hubs.map(hub => "/{hub.name}").join("")}"
}

// A listing for `FakeRig.new`, in which the units of one hub are next to each other.
pub fn lines_of(layout: Layout) -> Text {
  branches = layout.map(spot => spot.branch())
  var lines = List<Text>()
  for index, branch in branches.sorted() { lines.push("U{index} {branch}/{index}") }
  lines.join(",")
}

pub fn FakeRig.index_of(self, serial: Str) -> Int {
  @units.find_where(unit => unit.serial == serial) else panic("{serial} isn't on the test rack")
}

pub fn FakeRig.freeze(edit self, serial: Str, cure: Reset? = none) {
  edit unit = @units[@index_of(serial)]
  unit.is_frozen = true
  unit.cure = cure
}

pub fn FakeRig.jam(edit self, serial: Str, cure: Reset? = none) {
  edit unit = @units[@index_of(serial)]
  unit.status = :paused
  unit.ignores_resume = true
  unit.cure = cure
}

pub fn FakeRig.thaw(edit self, serial: Str) { @units[@index_of(serial)].is_frozen = false }

pub fn FakeRig.unplug(edit self, serial: Str) { @units[@index_of(serial)].is_on_bus = false }

pub fn FakeRig.plug_in(edit self, serial: Str) { @units[@index_of(serial)].is_on_bus = true }

pub fn FakeRig.set_can_save(edit self, serial: Str, can_save: Bool) {
  @units[@index_of(serial)].can_save = can_save
}

// The orders so far that were resets.
pub fn FakeRig.resets(self) -> List<Text> {
  @orders.filter(order => order.starts_with("soft-reset") or order.starts_with("cycle"))
}

// Whether it has said `done`, and not `testing` since.
pub fn FakeRig.has_said_done(self, serial: Str) -> Bool {
  said = @rounds.last_where(round => round.replies.get(serial) is some(:testing | :done))
  said?.replies.get(serial) == :done
}

pub fn FakeRig.set_status(edit self, serial: Str, status: Status) {
  @units[@index_of(serial)].status = status
}

pub fn FakeRig.swap_ports(edit self, first: Str, second: Str) {
  @units.edit_two(@index_of(first), @index_of(second), (a, b) => swap(edit a.place, edit b.place))
}

pub fn FakeRig.move(edit self, serial: Str, place: Str) {
  @units[@index_of(serial)].place = places.parse_place(place) else panic("{place} isn't a place")
}

// Passes the port numbers of each hub along by one unit.
pub fn FakeRig.renumber(edit self) {
  for index in 1..@units.size {
    (before, here) = (@units[index - 1].place, @units[index].place)
    if before[..before.size - 1] == here[..here.size - 1] {
      @swap_ports(@units[index - 1].serial, @units[index].serial)
    }
  }
}

// Call this before any change to a unit.
pub fn FakeRig.count_time(edit self) {
  elapsed = Clock.monotonic() - replace(edit @counted_to, Clock.monotonic())
  for unit in @units {
    is_testing = unit.status is :testing and not unit.is_frozen
    @true_time.get_or_insert(unit.serial, 0s) += if is_testing { elapsed } else { 0s }
  }
}

pub FakeRig is Rig {
  fn list(edit self) -> Rig.list {
    Sim.delay(@list_time_ms)
    listed = @units.filter(unit => {
      is_hidden = @left_out.has(unit.serial) and (unit.is_frozen or not @lists_all_that_answer)
      unit.is_reachable() and not is_hidden
    })

    listing = @next_listing.take() else Map.of(listed, unit => (unit.serial, unit.place))
    @rounds.push(Round { at: Clock.monotonic(), listing: if @can_list { listing } else { none } })
    if @can_list { :listed(listing) } else { :failed("the bus is busy") }
  }

  fn poll(edit self, place: Place) -> Rig.poll {
    edit round = @rounds[@rounds.size - 1]
    round.polled.push(place)
    edit unit =
      @units.first_where(each => each.is_reachable() and each.place == place) else return :silent
    if unit.is_frozen {
      Sim.delay(@silence_ms)
      return :silent
    }

    if unit.status is :testing and round.at >= unit.busy_until { unit.has_said_testing = true }
    round.replies[unit.serial] = unit.status
    round.heard_at[unit.serial] = place
    :answered(Reply { serial: unit.serial, status: unit.status })
  }

  fn carry_out(edit self, order: Order) -> Rig.carry_out {
    words = order.words()
    time_ms = @order_times_ms.get(words[words.size - 1]) else @order_time_ms
    Sim.delay(time_ms)
    @count_time()
    @orders.push(words.join(" "))
    if @orders.last() == @renumbers_before { @renumber() }
    if order is :request(Request { verb: :save, serial, .. }) and @unplugs_before_save == serial {
      @unplugs_before_save = none
      @unplug(serial)
    }

    outcome = match order {
      :request(Request { verb: :soft_reset, .. }) if @broken.has(:soft) => :failed("it's refused")
      :request(request) => {
        edit unit = @units[@index_of(request.serial)]
        unit.busy_until = Clock.monotonic() + 1ms * time_ms
        unit.obey(request)
      }
      :cycle(switch) => @cycle(switch)
    }

    attempt = Attempt { order, has_worked: outcome is :done, length: 1ms * time_ms }
    @rounds[@rounds.size - 1].orders.push(attempt)
    outcome
  }
}

fn Headphones.obey(edit self, request: Request) -> Rig.carry_out {
  if not @is_reachable() or @place != request.place { return :failed("it isn't there") }
  if @is_frozen and request.verb is not :soft_reset { return :failed("it doesn't answer") }
  match request.verb {
    :save => if @can_save { @status = :paused } else { return :failed("its storage is busy") }
    :resume => if not @ignores_resume { @status = :testing }
    :soft_reset => @reboot(:soft)
  }

  :done
}

fn FakeRig.cycle(edit self, switch: Switch) -> Rig.carry_out {
  if @broken.has(switch.kind.reset) { return :failed("the switch is broken") }
  if switch.owner is some(owner)
      and @units.any(
        unit => unit.is_reachable() and unit.place == switch.path and unit.serial != owner
      ) {
    return :failed("another unit is there")
  }

  branch = "{places.path_text(switch.path)}/"
  for edit unit in @units {
    if not "{places.path_text(unit.place)}/".starts_with(branch) { continue }
    if unit.status is :testing and not unit.is_frozen { @cut_off.push(unit.serial) }
    unit.reboot(switch.kind.reset)
  }

  if @renumbers_after_cycle and switch.kind is not :port { @renumber() }
  :done
}
