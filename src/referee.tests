// Judges a night by what the hardware saw of it, and by the rules in NOTES.md. It calls none of the
// reviver's code, so that it can't share a mistake with it.
import ./night_plan { NightPlan }
import ./orders { Order, Request, Switch }
import ./places { Listing, Name, Place, Serial }
import ./unit { Status, Timing }

// What the hardware was asked from one listing to the next, and what it answered.
pub data Round {
  at: MonotonicTime,
  listing: Listing?,
  polled: List<Place> = [],
  replies: Map<Serial, Status> = Map(),
  heard_at: Map<Serial, Place> = Map(),
  orders: List<Attempt> = [],
  // The hardware can't see these, so they're taken from the rows.
  froze: List<Serial> = [],
  given_up: List<Serial> = [],
  waiting: List<Serial> = [],
  retried: List<Serial> = [],
}

pub data Attempt { order: Order, has_worked: Bool, length: Duration = 0s }

// How much of a unit's place a reset names: 1 for its strip, all of it for its port, and one more
// than that for a soft reset. So a deeper reset is a milder one.
type Depth = Int

pub data Record {
  place: Place,
  is_listed: Bool = true,
  is_done: Bool = false,
  // The polls in a row that showed no progress, once it had had time to boot.
  bad_polls: Int = 0,
  booted_at: MonotonicTime = MonotonicTime.distant_past(),
  busy_until: MonotonicTime = MonotonicTime.distant_past(),
  // These three are about the cycle that it's held for, if any.
  asked_at: MonotonicTime? = none,
  has_saved: Bool = false,
  may_be_held: Bool = false,
  has_frozen: Bool = false,
  // The resets that it has had since it last tested, and those that it didn't save for while well.
  had: Set<Depth> = Set(),
  used_up: Set<Depth> = Set(),
  refused: Depth? = none,
  // The failed resets that a move has given back to it in this climb, by their depth below its
  // port.
  given_back: Set<Int> = Set(),
  cycled: Set<List<Name>> = Set(),  // the hubs and strips that it has used up, by name
  given_up_at: MonotonicTime? = none,
  retries: Int = 0,
  // Its answer in the last round, if that was `testing` and no order has reached it since.
  testing_at: MonotonicTime? = none,
  // The time between such answers. It may earn more, if it's heard at a place that isn't its own.
  time_owed: Duration = 0s,
}

// A planned unit that has been neither listed nor heard.
pub data Absentee {
  place: Place,
  rounds: Int = 0,
  has_had_port_cycle: Bool = false,
  busy_until: MonotonicTime = MonotonicTime.distant_past(),
}

pub data Foul { what: Text, why: Text }

pub data Verdict {
  records: Map<Serial, Record> = Map(),
  missing: Map<Serial, Absentee> = Map(),
  ports: Set<Place> = Set(),
  // The resets that reached each unit before it was done, as the report should word them.
  resets: Map<Serial, List<Text>> = Map(),
  // The hub and strip cycles that reached each unit while it was surely neither frozen nor done.
  cycles_for_others: Map<Serial, Int> = Map(),
  fouls: List<Foul> = [],
}

pub fn judge(rounds: [Round], timing: Timing, plan: NightPlan = Map()) -> Verdict {
  var verdict = Verdict {}
  for serial, goal in plan {
    verdict.missing[serial] = Absentee { place: goal.place }
    verdict.ports.add(goal.place)
  }

  for round in rounds {
    time = round.at - rounds[0].at
    if round.listing is some(listing)
        and not verdict.has_looked_for_the_unlisted(listing, round.polled) {
      verdict.fouls.push(Foul { what: "an empty port at {time}", why: "it wasn't polled" })
    }

    verdict.admit(round)
    if round.listing is some(listing) { verdict.locate(listing, round.heard_at) }

    for serial, edit record in verdict.records {
      if not record.hear(serial, round) {
        verdict.fouls.push(Foul { what: "{serial} at {time}", why: "it wasn't polled" })
      }
    }

    for serial in round.froze { verdict.records[serial].has_frozen = true }
    for serial in round.retried {
      if verdict.records[serial].retry(round, timing) is some(why) {
        verdict.fouls.push(Foul { what: "the retry of {serial} at {time}", why })
      }
    }

    for serial in round.given_up { verdict.records[serial].given_up_at = round.at }
    for serial in round.waiting { verdict.records[serial].given_up_at = none }

    // A round's orders are decided together, so they're all judged before any takes effect.
    for attempt in round.orders {
      if verdict.foul_in(attempt.order, round, timing) is some(why) {
        verdict.fouls.push(Foul { what: "{attempt.order.words().join(" ")} at {time}", why })
      }
    }

    verdict.guess_holds(round, timing)
    for attempt in round.orders { verdict.take_in(attempt, round.at, timing) }
  }

  verdict
}

fn Verdict.has_looked_for_the_unlisted(self, listing: Listing, polled: [Place]) -> Bool {
  has_all = @missing.all((serial, _) => listing.has(serial))
    and @records.all((serial, _) => listing.has(serial))
  has_all or @ports.all(port => polled.has(port) or listing.any((_, place) => place == port))
}

fn Verdict.admit(edit self, round: Round) {
  for serial, edit absentee in @missing {
    absentee.rounds += 1
    place = round.listing?.get(serial) else round.heard_at.get(serial) else continue
    @records[serial] = Record { place, is_listed: false, busy_until: absentee.busy_until }
  }

  @missing.retain((serial, _) => not @records.has(serial))
}

fn Verdict.locate(edit self, listing: Listing, heard_at: Map<Serial, Place>) {
  for serial, place in listing {
    @ports.add(place)
    if not @records.has(serial) { @records[serial] = Record { place } }
  }

  for serial, edit record in @records {
    record.is_listed = listing.has(serial) or heard_at.has(serial)
    place = listing.get(serial) else heard_at.get(serial) else continue
    if record.place != place
        and record.refused.take() is some(depth)
        and record.used_up.has(depth)
        and record.given_back.add(depth - record.place.size) {
      record.used_up.swap_remove(depth)
    }

    // It keeps its height above its port.
    shift = place.size - record.place.size
    record.had = Set.of(record.had.map(depth => depth + shift))
    record.used_up = Set.of(record.used_up.map(depth => depth + shift))
    record.place = place
  }
}

// Returns false if the unit should have been polled, and wasn't.
fn Record.hear(edit self, serial: Serial, round: Round) -> Bool {
  since = @testing_at.take()
  reply = round.replies.get(serial)
  if reply == :done {
    self = Record { ..@recovered(), is_done: true }
    return true
  }

  // A finished or given-up unit may start testing at any time, even while an order is in progress.
  is_busy = round.at < @busy_until
  if is_busy and not @is_done and @given_up_at is none { return true }
  if @is_listed and not round.polled.has(@place) { return false }
  if is_busy {
    if reply == :testing { self = @recovered() }
    return true
  }

  if not @may_be_held { self = Record { ..self, asked_at: none, has_saved: false } }

  if reply != :testing {
    is_excused = @is_done or round.at < @booted_at or (@has_saved and reply == :paused)
    if not is_excused { @bad_polls += 1 }
  } else if not @may_be_held {
    self = @recovered()
    @testing_at = round.at
    @time_owed += round.at - (since else round.at)
  } else {
    // Its ladder starts again, unless it was being held.
    @has_frozen = false
    @used_up.clear()
    @given_back.clear()
    @cycled.clear()
    @retries = 0
    @booted_at = MonotonicTime.distant_past()
  }

  true
}

fn Record.recovered(self) -> Record {
  Record { place: @place, is_listed: @is_listed, busy_until: @busy_until, time_owed: @time_owed }
}

// Starts its climb again, and says what was wrong with that, if anything.
fn Record.retry(edit self, round: Round, timing: Timing) -> Text? {
  self = Record { ..self, had: Set(), used_up: Set(), refused: none, retries: @retries + 1 }
  @given_back.clear()
  wait = timing.retry_after else return "retries weren't asked for"
  since = @given_up_at.take() else return "the unit wasn't given up"
  if round.at - since < wait { return "it was early" }
  if @retries > 3 { return "the freeze had had three" }
  if @is_frozen() { none } else { "the unit wasn't frozen" }
}

// The hardware isn't told when a hold ends, or when one begins for a unit that's off the bus. But a
// hold needs a frozen unit on the strip, and one on the bus is sent saves until it saves or times
// out.
fn Verdict.guess_holds(edit self, round: Round, timing: Timing) {
  troubled = @records.values().filter(record => record.is_frozen()).map(each => copy each.place[0])
  for _, edit record in @records {
    if round.at < record.busy_until { continue }
    if record.given_up_at is not none
        or (round.listing is not none and not troubled.has(record.place[0])) {
      record.may_be_held = false
    } else if not record.is_listed {
      if round.listing is not none and not record.is_done { record.may_be_held = true }
    } else if not record.has_saved and not record.has_timed_out(round, timing) {
      record.may_be_held = false
    }
  }
}

fn Record.has_timed_out(self, round: Round, timing: Timing) -> Bool {
  @asked_at is some(asked) and round.at >= asked + timing.save_timeout
}

fn Record.is_frozen(self) -> Bool { @bad_polls >= 3 }

fn Record.skips(self, depth: Depth) -> Bool {
  1 <= depth < @place.size and @cycled.has(@place[..depth])
}

fn starts_with(path: [Name], start: [Name]) -> Bool { path.first_items(start.size) == start }

fn Verdict.under(self, path: [Name]) -> List<Record> {
  @records.values().filter(record => starts_with(record.place, path))
}

fn Verdict.foul_in(self, order: Order, round: Round, timing: Timing) -> Text? {
  if round.orders.count(attempt => attempt.order == order) > 1 { return "it was sent twice" }
  match order {
    :request(request) => @foul_in_request(request, round)
    :cycle(switch) => @foul_in_cycle(switch, round, timing)
  }
}

fn Verdict.foul_in_request(self, request: Request, round: Round) -> Text? {
  record = @records.get(request.serial) else return "the unit has never been seen"
  if record.is_done { return "the unit is done" }
  if request.verb is :save and record.given_up_at is not none { return "the unit is given up" }
  place = if request.verb is :resume { round.heard_at.get(request.serial) } else { record.place }
  if place != request.place { return "the unit was last seen elsewhere" }
  is_needed = match request.verb {
    :resume => round.replies.get(request.serial) == :paused
    :save => round.listing is none or @under(record.place[..1]).any(other => other.is_frozen())
    :soft_reset =>
      round.listing is not none and record.is_listed and @is_next(record, record.place.size + 1)
  }

  if is_needed { none } else { "nothing called for it" }
}

fn Verdict.foul_in_cycle(self, switch: Switch, round: Round, timing: Timing) -> Text? {
  if round.listing is none { return "the listing had failed" }
  if round.orders.any(
    attempt => attempt.order is :cycle(wider)
      and wider != switch
      and starts_with(switch.path, wider.path)
  ) {
    return "a wider cycle cut the same power"
  }

  affected = @under(switch.path)
  if switch.owner is some(owner) and @missing.get(owner) is some(absentee) {
    is_taken = affected.any(record => record.is_listed or not record.is_done)
      or round.heard_at.any((_, place) => starts_with(place, switch.path))
    is_due =
      absentee.rounds >= 3 and not absentee.has_had_port_cycle and switch.path == absentee.place
    return if is_taken {
      "another unit is there"
    } else if is_due {
      none
    } else {
      "nothing called for it"
    }
  }

  for record in affected {
    has_timed_out = record.has_timed_out(round, timing)
    is_excused =
      record.is_frozen() or record.is_done or record.given_up_at is not none or not record.is_listed
    if not (record.has_saved or has_timed_out or is_excused) { return "a neighbor wasn't ready" }
  }

  if affected.any(record => @is_next(record, switch.path.size)) { return none }
  if switch.kind is :hub and has_joint_failure(affected, switch.path.size) { return none }
  "nothing called for it"
}

// Whether the unit is frozen, hasn't used this reset up, and has nothing milder left to try.
fn Verdict.is_next(self, record: Record, depth: Depth) -> Bool {
  if not record.is_frozen() or record.used_up.has(depth) or record.skips(depth) { return false }
  is_port_taken = not record.is_listed and @under(record.place).any(other => other.is_listed)
  mildest = record.place.size + if record.is_listed { 1 } else if is_port_taken { -1 } else { 0 }
  depth <= mildest
    and every milder in depth + 1..=mildest { record.had.has(milder) or record.skips(milder) }
}

// Whether two of a hub's units have just frozen, on different branches of it.
fn has_joint_failure(affected: [Record], depth: Depth) -> Bool {
  fresh = affected.filter(
    record => record.is_frozen() and record.used_up.is_empty() and record.retries == 0
  )
  fresh.any(one => one.place[depth] != fresh[0].place[depth] or one.place.size == depth + 1)
    and fresh.size >= 2
}

fn Verdict.take_in(edit self, attempt: Attempt, now: MonotonicTime, timing: Timing) {
  for _, edit absentee in @missing {
    if attempt.order is :cycle(switch) and starts_with(absentee.place, switch.path) {
      absentee.busy_until = max(absentee.busy_until, now + attempt.length)
      if switch.path == absentee.place { absentee.has_had_port_cycle = true }
    }
  }

  for serial, edit record in @records {
    match attempt.order {
      :request(request) => {
        if request.serial != serial { continue }
        match request.verb {
          :resume => {}
          :save => {
            record.asked_at = record.asked_at else now
            record.has_saved = attempt.has_worked
          }
          :soft_reset => record.reset(record.place.size + 1, attempt, now + timing.boot_time)
        }
      }
      :cycle(switch) => {
        if not starts_with(record.place, switch.path) { continue }
        if switch.kind is not :port and not record.is_frozen() and not record.is_done {
          @cycles_for_others.increment(serial)
        }

        record.reset(switch.path.size, attempt, now + timing.boot_time)
      }
    }

    record.testing_at = none
    record.busy_until = max(record.busy_until, now + attempt.length)
    record.may_be_held = attempt.order is :request(Request { verb: :save, .. })
    if attempt.reset_name() is some(name) and not record.is_done {
      edit resets = @resets.get_or_insert(serial, [])
      resets.push(if attempt.has_worked { name } else { "{name} failed" })
    }
  }
}

fn Attempt.reset_name(self) -> Text? {
  match @order {
    :request(request) => if request.verb is :soft_reset { "soft reset" } else { none }
    :cycle(switch) => "{switch.kind.name} cycle"
  }
}

fn Record.reset(edit self, depth: Depth, attempt: Attempt, booted_at: MonotonicTime) {
  @had.add(depth)
  if @has_frozen or not @has_saved {
    // It has now climbed past any that it skipped.
    for milder in depth + 1..@place.size {
      if @skips(milder) {
        @had.add(milder)
        @used_up.add(milder)
      }
    }

    @used_up.add(depth)
    if depth < @place.size { @cycled.add(@place[..depth]) }
  }

  @refused = if depth >= @place.size and not attempt.has_worked { depth } else { none }
  self = Record { ..self, bad_polls: 0, booted_at, asked_at: none, has_saved: false }
}

// A misses every poll, beside B, which is testing. The order comes in the last of the rounds.
fn fouls_after(round_count: Int, order: Order) -> List<Text> {
  listing = places.parse_listing("A s/h/1\nB s/h/2\nC s/g/1")
  replies = Map<Serial, Status>.of_pairs([("B", :testing), ("C", :done)])
  round = Round { at: Clock.monotonic(), listing, polled: listing.values(), replies }
  var rounds = List.filled(round_count, round)
  rounds[round_count - 1].orders.push(Attempt { order, has_worked: true })
  judge(rounds, Timing { boot_time: 30s, save_timeout: 1m }).fouls.map(foul => foul.why)
}

test "the referee objects to a reset that's early, too wide, misplaced or unannounced" {
  soft_reset = Order.request(Request { verb: :soft_reset, place: ["s", "h", "1"], serial: "A" })
  expect fouls_after(3, soft_reset) == []
  expect fouls_after(2, soft_reset) == ["nothing called for it"]
  expect fouls_after(3, :cycle(Switch { kind: :port, path: ["s", "h", "1"] }))
    == ["nothing called for it"]
  expect fouls_after(3, :cycle(Switch { kind: :hub, path: ["s", "g"] }))
    == ["nothing called for it"]
  expect fouls_after(3, :cycle(Switch { kind: :hub, path: ["s", "h"] }))
    == ["a neighbor wasn't ready"]
}
