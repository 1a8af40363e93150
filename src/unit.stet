// What the reviver knows about one unit, and how that changes with each poll and order.
import ./freeze { Freeze, Rung, port_rung, soft_rung }
import ./ledger { News, Note, State }
import ./orders { Order, Request, Switch, Verb }
import ./places { Name, Place, Serial }
import ./rules

// A unit is frozen once it has missed this many polls in a row.
pub const misses_to_freeze = 3

pub data Timing {
  boot_time: Duration,  // After a reset, missed polls are forgiven for this long.
  save_timeout: Duration,
  retry_after: Duration? = none,  // how long a unit stays given up, if not for good
}

pub type Status = testing | paused | done

// A unit's answer to a poll, when it came, and the port that it came from.
pub data Answer { status: Status, at: MonotonicTime, place: Place }

// How far a unit has got with saving its place, for a cycle that will cut its power.
pub type Hold =
  | free
  | unasked(deadline: MonotonicTime)  // It's owed a save, which it can only be sent on the bus.
  | saving(deadline: MonotonicTime)
  | saved

// What the reviver has yet to see, after it has held or reset a unit.
pub type Awaited =
  | nothing
  | comeback  // that it's testing, frozen or done
  | boot      // that a missing unit, which stays frozen through a cycle, has had time to boot
  | result    // how the order ends during which it finished, since its row needs that

pub type Unit {
  pub readonly serial: Serial,

  // Where it was last listed. Another unit may be there now, unless `is_listed`.
  pub readonly place: Place,
  pub readonly is_listed: Bool = true,
  // Whether it has ever been listed or answered. If not, `place` is only where the plan expects it.
  pub readonly is_seen: Bool = true,
  // Until it's seen, the last unit that was at its port, unless the port is known to be empty.
  pub readonly occupant: Serial? = none,

  // What it said to each poll so far, or none for no answer.
  pub readonly polls: ProofOnly<List<Status?>> = proof_only([]),
  pub readonly misses: Int = 0,
  // Once its test is over, it may be unplugged or switched off.
  pub readonly is_done: Bool = false,
  // When it last said that it was testing, if nothing has cast doubt on that since.
  pub readonly testing_at: MonotonicTime? = none,
  // Whether it has said `paused` since it last tested or was reset.
  has_paused: Bool = false,
  // Where it has just said `paused`. That isn't its `place` if the listing is out of date.
  resume_at: Place? = none,

  // The order that's being carried out on it.
  pub readonly pending: Order? = none,
  // An earlier one that's still in progress, since a hub's or a strip's cycle didn't wait for it.
  pub readonly overtaken: Order? = none,
  pub readonly awaited: Awaited = :nothing,
  booting_until: MonotonicTime = MonotonicTime.distant_past(),

  pub readonly hold: Hold = :free,
  // Whether it has left the port that its saves went to, in this hold.
  pub readonly has_strayed: Bool = false,
  // Whether it's short of its hours, and may be put through no more cycles for others.
  pub readonly is_at_limit: Bool = false,

  pub readonly freeze: Freeze = Freeze(),
}
  // Its misses are real polls, in a row.
  claim has_missed(@polls, @misses)
  claim if @misses >= misses_to_freeze { not @is_done and @hold is :free }

  // Nothing is done about a freeze that hasn't been noted.
  claim @freeze.is_noted or (@misses < misses_to_freeze and @freeze.retries == 0)
  claim @is_seen or @freeze.retries == 0

  // Its time runs only while it's left alone, after an answer of `testing`.
  claim if @testing_at is not none {
    @polls.size > 0 and @polls[@polls.size - 1] == :testing and @pending is none and @hold is :free
  }

  claim if @pending is some(:request(request)) { request.serial == @serial }
  claim if @overtaken is some(:request(request)) { request.serial == @serial }

  claim if @awaited is :boot { not @is_seen }
  claim if @awaited is not :nothing { (@awaited is :result) == @is_done }

// Whether the last `count` polls all showed no progress.
pub spec fn has_missed(polls: [Status?], count: Int) -> Bool {
  0 <= count <= polls.size
    and every at in polls.size - count..polls.size { polls[at] is none | some(:paused) }
}

pub fn Unit.new(serial: Serial, place: Place) -> Unit { Unit { serial, place } }

// A unit that's planned, or that an earlier run of the same night knew of.
pub fn Unit.remembered(serial: Serial, place: Place, state: State) -> Unit {
  Unit { serial, place, is_listed: false, is_seen: state is not :missing, is_done: state is :done }
}

pub fn Unit.is_frozen(self) -> Bool {
  // It takes three missed polls in a row. The number is written out, so that the constant can't
  // change unnoticed.
  claim result == (@misses >= 3)
  claim if result { has_missed(@polls, 3) }

  @misses >= misses_to_freeze
}

// Whether it's left to run its test. If not, no poll counts against it or earns it time.
pub fn Unit.is_free(self) -> Bool { @pending is none and @hold is :free }

// Whether it has finished, is given up or has never been seen, so that no cycle need wait for it.
// It's then polled even during an order, in case it starts testing.
pub fn Unit.is_retired(self) -> Bool {
  @is_done or @freeze.standing is :given_up(_) or not @is_seen
}

// Whether the night could end, and leave it neither paused nor powered off by the reviver.
pub fn Unit.is_settled(self) -> Bool { @awaited is :nothing }

pub fn Unit.is_polled(self) -> Bool { @pending is none or @is_retired() }

// Where one of its rungs cuts the power.
pub fn Unit.path_at(self, rung: Rung) -> [Name] { @place[..@place.size + 1 - rung] }

// Whether the hub or strip on this rung has been cycled for it, from wherever it was then.
pub fn Unit.has_had_cycle(self, rung: Rung) -> Bool {
  claim result == rules.is_repeat(rung, self)

  port_rung < rung <= @place.size and @freeze.cycled.has(@path_at(rung))
}

// That's as far as anyone knows, so one that has only missed a poll or two still has.
pub fn Unit.has_test_in_progress(self) -> Bool { not @is_frozen() and not @is_retired() }

// Whether a cycle above it would be for others.
pub fn Unit.is_bystander(self) -> Bool { not @is_frozen() and not @is_done }

pub fn Unit.is_protected(self) -> Bool { @is_at_limit and @is_bystander() }

pub fn Unit.set_at_limit(edit self, is_at_limit: Bool) { @is_at_limit = is_at_limit }

pub fn Unit.may_lose_power(self, switch: Switch, now: MonotonicTime) -> Bool {
  if @pending is some(order) {
    return @is_retired() and switch.path.size < @place.size and order.port() is not none
  }

  match @hold {
    :free => not @has_test_in_progress()
    :unasked(deadline) => now >= deadline and not @is_listed
    :saving(deadline) => now >= deadline
    :saved => true
  }
}

pub fn Unit.note(self, news: News) -> Note { Note { serial: @serial, news } }

// Takes in its first sign of life. It may have only just been plugged in, so nothing that happened
// while it was missing counts against it. But it may still be booting from a cycle.
pub fn Unit.greet(edit self, place: Place) {
  proved require not @is_seen

  if @awaited is :boot { @awaited = :comeback }
  @is_seen = true
  @occupant = none
  @place = place
  @end_freeze()
}

pub fn Unit.set_occupant(edit self, serial: Serial?) { @occupant = serial }

// Takes in where the latest listing has this unit's serial number, if it does.
pub fn Unit.locate(edit self, listed_at: Place?) {
  // Its saves may never have reached it, so it's owed another. That's only once in a hold, or a
  // unit that keeps moving could keep the others paused all night.
  if @hold is :saving(deadline) and listed_at != @place and not @has_strayed {
    @hold = :unasked(deadline)
    @has_strayed = true
  }

  @is_listed = listed_at is not none
  @place = listed_at else return
  @freeze.move_to(@place)
}

// Takes in the result of a poll, which is none if the unit didn't answer.
pub fn Unit.hear(edit self, answer: Answer?, now: MonotonicTime) -> News? {
  proved require @pending is none and @hold is :free

  claim @polls == old @polls + [answer?.status]
  claim @is_done == (answer?.status == :done or (old @is_done and answer?.status != :testing))

  // Silence counts against it exactly when it's neither done nor booting. A pause counts only if
  // it's been seen paused before.
  claim if answer is none {
    @misses == old @misses + if @is_done or now < @booting_until { 0 } else { 1 }
  } else if answer?.status == :paused and old @has_paused {
    old @misses <= @misses <= old @misses + 1
  } else {
    not @is_frozen()
  }

  // A unit earns time only from one answer of `testing` to the next, and any other result of a
  // poll breaks that chain.
  claim if answer is some(heard) and heard.status is :testing {
    @testing_at == heard.at
      and result == :testing(if old @testing_at is some(since) { heard.at - since } else { 0s })
  } else {
    @testing_at is none and result is not some(:testing(_))
  }

  since = @testing_at.take()
  @resume_at = none
  if answer?.status is some(:testing | :done) {
    @recover()
    @is_done = answer?.status == :done
    @awaited = :nothing
  }

  @polls = proof_only(@polls + [answer?.status])
  Answer { status, at, place } = answer else return @miss(now)
  match status {
    :testing => {
      @testing_at = at
      :testing(if since is some(earlier) { at - earlier } else { 0s })
    }
    :done => :done
    :paused => @hear_paused(place, now)
  }
}

// Takes in a `done` from a unit that isn't free. It no longer has anything to save, but an order
// that has begun is still seen through.
pub fn Unit.hear_done(edit self) {
  claim @is_done and @hold is :free and @polls == old @polls + [Status.done]

  @recover()
  @is_done = true
  @awaited = if @awaited is :nothing or @pending is none { :nothing } else { :result }
  @hold = :free
  @polls = proof_only(@polls + [Status.done])
  @testing_at = none
}

// Takes in a `testing` from a retired unit that has an order in progress. It has a test to save
// again, but earns nothing until that order has been seen through.
pub fn Unit.hear_testing_again(edit self) {
  claim not @is_done and @polls == old @polls + [Status.testing]

  @recover()
  @is_done = false
  @awaited = :comeback
  @polls = proof_only(@polls + [Status.testing])
}

// A resume is milder than any reset, so a unit that turns up paused gets a full run of polls to
// respond to one. If it stays paused, it's as good as frozen.
fn Unit.hear_paused(edit self, place: Place, now: MonotonicTime) -> News? {
  proved require @hold is :free and has_missed(@polls, @misses + 1)

  if @is_done { return none }
  @resume_at = place
  if @has_paused { return @miss(now) }
  @has_paused = true
  @misses = 0
  _ = @freeze.end_wait()
  :paused
}

// Takes in that it's testing or done, so that nothing from before counts against it or excuses it.
fn Unit.recover(edit self) {
  @end_freeze()
  @booting_until = MonotonicTime.distant_past()
  @has_paused = false
}

fn Unit.end_freeze(edit self) {
  @misses = 0
  @freeze = Freeze()
}

fn Unit.miss(edit self, now: MonotonicTime) -> News? {
  proved require @hold is :free and has_missed(@polls, @misses + 1)

  if @is_done or now < @booting_until { return none }
  @misses += 1
  if @misses < misses_to_freeze { return none }
  @awaited = :nothing
  if @freeze.note() { :step(:froze) } else { none }
}

// Returns a request to carry on with its test, if its latest poll called for one.
pub fn Unit.begin_resume(edit self) -> Request? {
  place = try @resume_at.take()
  @begin_request(:resume, place)
}

pub fn Unit.begin_soft_reset(edit self) -> Request {
  @freeze.mark_tried(soft_rung)
  @begin_reset()
  @begin_request(:soft_reset, @place)
}

// Starts the time that it has to save its place. Returns false if there's no need to.
pub fn Unit.begin_hold(edit self, now: MonotonicTime, timing: Timing) -> Bool {
  // The whole timeout is ahead of it, and asking again doesn't move its deadline.
  claim @hold == if result { :unasked(now + timing.save_timeout) } else { old @hold }
  claim not (result and @has_strayed)

  if @hold is not :free or not @has_test_in_progress() { return false }
  @hold = :unasked(now + timing.save_timeout)
  @has_strayed = false
  @testing_at = none
  @has_paused = false
  @awaited = :comeback
  true
}

// The timeout starts again with the first save that's sent, however long it was off the bus. A save
// that fails is neither done nor timed out, so it's asked for again until the deadline.
pub fn Unit.begin_save(edit self, now: MonotonicTime, timing: Timing) -> Request? {
  if not @is_listed { return none }
  match @hold {
    :unasked(_) => @hold = :saving(now + timing.save_timeout)
    :saving(deadline) => if now >= deadline { return none }
    :free | :saved => return none
  }

  @begin_request(:save, @place)
}

// Its next poll will find it paused, if it did save, and it's resumed then.
pub fn Unit.release(edit self) { @hold = :free }

pub fn Unit.begin_cycle(edit self, switch: Switch) {
  // A unit that froze is still failing, even if it saved, and one that didn't save may be. So this
  // cycle is its own as well, which keeps the units under one switch from calling for it in turn.
  if @freeze.is_noted or @hold is not :saved { @climb_to(@place.size + 1 - switch.path.size) }
  @hold = :free
  @begin_reset()
  @begin(:cycle(switch))
}

// The rungs that it skipped are behind it too, or it would go back down if a hub were renamed.
fn Unit.climb_to(edit self, rung: Rung) {
  claim every other: Rung {
    @freeze.climb.tried.has(other)
      == ((old @freeze.climb.tried).has(other)
        or other == rung
        or (other < rung and rules.is_repeat(other, old self)))
  }

  claim every path: List<Name> {
    @freeze.cycled.has(path)
      == ((old @freeze.cycled).has(path) or (rung > 1 and path == @place[..@place.size + 1 - rung]))
  }

  for lower in port_rung..rung {
    invariant every other: Rung {
      @freeze.climb.tried.has(other)
        == ((old @freeze.climb.tried).has(other)
          or (other < lower and rules.is_repeat(other, old self)))
    }

    if @has_had_cycle(lower) { @freeze.mark_tried(lower) }
  }

  @freeze.mark_cycled(rung, copy @path_at(rung))
}

// Returns false if it had been given up already.
pub fn Unit.give_up(edit self, now: MonotonicTime) -> Bool { @freeze.give_up(now) }

// Starts its climb again, if that's due.
pub fn Unit.retry(edit self, now: MonotonicTime, timing: Timing) -> Bool {
  claim result == rules.is_due_a_retry(old self, timing.retry_after, now)

  wait = timing.retry_after else return false
  if not @is_seen or not @is_frozen() or @pending is not none { return false }
  @freeze.retry(now, wait)
}

// Returns false if it was waiting already.
pub fn Unit.begin_wait(edit self) -> Bool { @freeze.begin_wait() }

// Returns false if it wasn't waiting.
pub fn Unit.end_wait(edit self) -> Bool { @freeze.end_wait() }

// Its freeze goes on, but what it said before a reset says nothing about it afterward. One that has
// never been seen stays frozen, so that no cycle waits for a unit that may not exist.
fn Unit.begin_reset(edit self) {
  @freeze.begin_reset()
  if @is_seen { @misses = 0 }
  @has_paused = false
  if not @is_done {
    @awaited = if @is_seen { :comeback } else { :boot }
  }
}

fn Unit.begin_request(edit self, verb: Verb, place: Place) -> Request {
  request = Request { verb, place, serial: @serial }
  @begin(:request(request))
  request
}

fn Unit.begin(edit self, order: Order) {
  proved require if order is :request(request) { request.serial == @serial }

  // The time that a save or a reset takes is never credited.
  claim @testing_at is none

  @overtaken = replace(edit @pending, order)
  @testing_at = none
  @resume_at = none
}

// Of two orders, either may end first. Whichever is left becomes `pending`, so that the unit is
// busy until both are over.
fn Unit.end(edit self, order: Order) {
  if @pending == order { @pending = @overtaken }
  @overtaken = none
}

// Takes in the end of one of its orders. A reset that failed counts as tried, because many hubs
// can't switch a single port, and the next rung may still work.
pub fn Unit.finish(
  edit self,
  order: Order,
  has_worked: Bool,
  now: MonotonicTime,
  timing: Timing,
) -> News? {
  proved require @pending == order or @overtaken == order

  // Only a save that worked counts as one.
  claim @hold == old @hold or (has_worked and order is :request(Request { verb: :save, .. }))

  // It's a sign of life too, so the polls that it missed before are forgiven.
  claim @hold == old @hold or @misses == 0

  // A reset's result is what the driver said.
  claim if not old @is_done and order.reset() is some(reset) {
    result == :step(if has_worked { :reset(reset) } else { :reset_failed(reset) })
  }

  @end(order)
  match order {
    :request(Request { verb: :resume, .. }) => {}
    // Its hold is over if it has finished meanwhile, even if it has begun another test.
    :request(Request { verb: :save, .. }) => if has_worked and @hold is not :free {
      @hold = :saved
      @misses = 0
      return :step(:saved)
    }
    :request(Request { verb: :soft_reset, .. }) | :cycle(_) => {
      @booting_until = now + timing.boot_time
      if not has_worked and order.port() is some(port) {
        @freeze.mark_refused(if order is :cycle(_) { port_rung } else { soft_rung }, port)
      }
    }
  }

  // A finished unit's row has no use for a result, unless it finished during an order.
  if @is_done and @awaited is not :result { return none }
  if @is_done and @pending is none { @awaited = :nothing }
  reset = try order.reset()
  :step(if has_worked { :reset(reset) } else { :reset_failed(reset) })
}
