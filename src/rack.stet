// The state of the whole rack. It uses no ports: it's told what happened, and says what to do.
part proofs/rack

import ./ladder { Remedy }
import ./ledger { Ledger, Note, Step }
import ./orders { Order, Request, Switch, Verb }
import ./places { Listing, Name, Place, Serial }
import ./rules
import ./unit { Answer, Hold, Status, Timing, Unit }

pub type Rack {
  timing: Timing,
  units: List<Unit>,
  ports: Set<Place>,  // every place at which a unit has been listed or is planned
}
  // A serial number stands for one unit.
  claim rules.are_distinct(@units)

  // Only a listing can move a unit that has been seen, and none is ever forgotten.
  claim every method except [locate, greet] {
    @units.size == (old @units).size and every index, before in old @units {
      @units[index].serial == before.serial
        and @units[index].place == before.place
        and @units[index].is_listed == before.is_listed
    }
  }

  // Only `greet` can decide that a missing unit has been seen, and it leaves the others alone.
  claim every method except [greet] {
    every index, before in old @units { @units[index].is_seen == before.is_seen }
  }

  // Nothing but a round of polls can count against a unit, or show that it's done.
  claim every method except [hear] {
    every index, unit in @units {
      if (old @units).get(index) is some(before) {
        unit.serial == before.serial
          and unit.polls == before.polls
          and unit.is_done == before.is_done
      } else {
        unit.polls == [] and not unit.is_done
      }
    }
  }

  // Only `decide`, which sends the saves, can start or move a timeout.
  claim every method except [decide, finish, locate] {
    every index, unit in @units {
      unit.hold == (old @units).get(index)?.hold or unit.hold is :free
    }
  }

  // What's been cycled for a unit changes only with an order or a poll, and never with a move.
  claim every method except [decide, hear, greet] {
    every index, unit in @units {
      if (old @units).get(index) is some(before) {
        identical(unit.freeze.cycled, before.freeze.cycled)
      } else {
        unit.freeze.cycled.is_empty()
      }
    }
  }

  // Only `decide`, which orders the resets, can mark one as tried.
  claim every method except [decide] {
    every index, unit in @units {
      every rung in unit.freeze.climb.tried {
        index < (old @units).size and (old @units)[index].freeze.climb.tried.has(rung)
      }
    }
  }

  // A rung stays marked until a poll or a retry clears it. The soft reset's and the port's can each
  // be given back before that, but only once.
  claim every method except [hear, greet, retry] {
    every index, before in old @units {
      every rung in before.freeze.climb.tried {
        @units[index].freeze.climb.tried.has(rung)
          or (rung <= 1
            and @units[index].freeze.climb.given_back.has(rung)
            and not before.freeze.climb.given_back.has(rung))
      }
        and every rung in before.freeze.climb.given_back {
          @units[index].freeze.climb.given_back.has(rung)
        }
    }
  }

  // Only `decide` can give a unit up, which starts its wait for a retry.
  claim every method except [decide] {
    every index, unit in @units {
      unit.freeze.standing is not :given_up(_)
        or unit.freeze.standing == (old @units).get(index)?.freeze.standing
    }
  }

  // Only a poll begins or ends the freeze of a unit that has been seen.
  claim every method except [hear, greet] {
    every index, unit in @units {
      unit.freeze.is_noted == ((old @units).get(index)?.freeze.is_noted else false)
    }
  }

  // Only a retry or a poll changes how often a unit has been retried.
  claim every method except [retry, hear] {
    every index, unit in @units {
      unit.freeze.retries == ((old @units).get(index)?.freeze.retries else 0)
    }
  }

// Starts from the units in the ledger, so that one that's off the bus at a restart is still
// revived.
pub fn Rack.new(night: Ledger, timing: Timing) -> Rack {
  units =
    night.accounts.map((serial, account) => Unit.remembered(serial, account.place, account.state))
  var ports = Set.of(units.map(unit => copy unit.place))
  if night.plan is some(plan) { ports.extend(plan.map((_, goal) => copy goal.place)) }
  Rack { timing, ports, units }
}

// Whether the reviver could stop now, and leave no unit paused or powered off on its account.
pub fn Rack.is_settled(self) -> Bool { @units.all(unit => unit.is_settled()) }

// Whether any unit is being held for a cycle.
pub fn Rack.is_holding(self) -> Bool { @units.any(unit => unit.hold is not :free) }

pub fn Rack.retired(self) -> Set<Serial> {
  Set.of(@units.filter(unit => unit.is_retired()).map(unit => copy unit.serial))
}

// Looks for the planned units that have never been seen. `listing` is none if it failed.
pub fn Rack.greet(edit self, listing: Listing?, answers: Map<Serial, Answer>) -> List<Note> {
  claim every note in result { note.news is :found(_) }
  claim @units.size == (old @units).size

  // A unit is missing until it's listed or answers, and it's then at that place.
  claim every index, before in old @units {
    if before.is_seen {
      identical(@units[index], before)
    } else if sighting(before.serial, listing, answers) is some(place) {
      @units[index].is_seen and @units[index].place == place
    } else {
      not @units[index].is_seen
        and @units[index].place == before.place
        and @units[index].freeze.climb.tried == before.freeze.climb.tried
    }
  }

  known = Set.of(@units.map(unit => copy unit.serial))
  are_all_on_bus = @units.all(unit => {
    not unit.is_seen or unit.is_done or sighting(unit.serial, listing, answers) is not none
  })

  var notes = List<Note>()
  for edit unit in @units {
    if unit.is_seen { continue }
    if sighting(unit.serial, listing, answers) is some(place) {
      unit.greet(place)
      notes.push(unit.note(:found(place)))
    } else if seen_under(unit.place, listing, answers) is some(other) {
      unit.set_occupant(other)
    } else if unit.occupant is some(other) and known.has(other) and are_all_on_bus {
      // Until then, its port may still have a unit that never joined, or one that's off the bus and
      // has been renumbered onto it.
      unit.set_occupant(none)
    }
  }

  notes
}

fn sighting(serial: Serial, listing: Listing?, answers: Map<Serial, Answer>) -> Place? {
  claim (result is not none) == (answers.has(serial) or (listing is some(all) and all.has(serial)))

  if listing is some(listed) and listed.get(serial) is some(place) { return place }
  answers.get(serial)?.place
}

fn seen_under(port: Place, listing: Listing?, answers: Map<Serial, Answer>) -> Serial? {
  for serial, answer in answers {
    if places.is_under(answer.place, port) { return serial }
  }

  for serial, place in try listing {
    if places.is_under(place, port) { return serial }
  }

  none
}

// Finds the units again by serial number, and adds any new ones.
pub fn Rack.locate(edit self, listing: Listing) -> List<Note> {
  // Each unit goes where its serial number is listed, and keeps the test time that it has running.
  claim every note in result { note.news is :found(_) }
  claim @units.size >= (old @units).size
  claim every index, before in old @units {
    @units[index].serial == before.serial
      and @units[index].place == (listing.get(before.serial) else before.place)
      and @units[index].testing_at == before.testing_at
  }

  // No listing starts a timeout or counts as a save. But the first time that a unit is gone from
  // the port that its saves went to, it can no longer time out on the bus without another.
  claim every index, unit in @units {
    unit.hold
      == if (old @units).get(index) is some(before) {
        if before.hold is :saving(deadline)
            and listing.get(before.serial) != before.place
            and not before.has_strayed {
          Hold.unasked(deadline)
        } else {
          before.hold
        }
      } else {
        Hold.free
      }
  }

  // No listed unit is left out, or taken to be off the bus, since it would then not be asked to
  // save.
  claim every unit in @units { unit.is_listed == listing.has(unit.serial) }
  claim every serial, place in listing {
    any unit in @units { unit.serial == serial and unit.place == place }
  }

  @ports.extend(listing.values())
  var notes = List<Note>(), known = Set<Serial>()
  for index, edit unit in @units {
    invariant every earlier in 0..index { known.has((old @units)[earlier].serial) }
    invariant every serial in known {
      any earlier in 0..index { (old @units)[earlier].serial == serial }
    }

    listed_at = listing.get(unit.serial)
    if listed_at is some(place) and place != unit.place { notes.push(unit.note(:found(place))) }
    unit.locate(listed_at)
    known.add(unit.serial)
  }

  for serial, place in listing {
    invariant every unit in @units { known.has(unit.serial) or not _rest.has(unit.serial) }
    invariant every done, _ in listing {
      _rest.has(done) or any unit in @units { unit.serial == done }
    }

    invariant every unit in @units { unit.place == (listing.get(unit.serial) else unit.place) }

    if known.has(serial) { continue }
    @units.push(Unit(serial, place))
    notes.push(Note { serial, news: :found(place) })
  }

  notes
}

// Takes this round's listing, before `locate` does.
pub fn Rack.places_to_poll(self, listing: Listing) -> List<Place> {
  // While any unit is left out, it's looked for at every port that seems empty.
  claim if any unit in @units { not listing.has(unit.serial) } {
    every port in @ports { result.has(port) or listing.values().has(port) }
  }

  busy = Set.of(@units.filter(unit => not unit.is_polled()).map(unit => copy unit.serial))
  listed = listing.filter_map((serial, place) => if busy.has(serial) { none } else { copy place })
  if @units.all(unit => listing.has(unit.serial)) { return listed }
  @ports.difference(Set.of(listing.values())).keys() + listed
}

// Without a fresh listing, a unit may have come back or been renumbered to any of the ports.
pub fn Rack.places_to_poll_blind(self) -> List<Place> {
  busy = @units.filter_map(unit => {
    if unit.is_listed and not unit.is_polled() { copy unit.place } else { none }
  })

  @ports.difference(Set.of(busy)).keys()
}

// A known unit that the listing left out counts as listed at the port where it answered.
pub fn Rack.fill_in(self, listing: Listing, answers: Map<Serial, Answer>) -> Listing {
  claim every serial: Serial {
    result.get(serial)
      == if not listing.has(serial) and any unit in @units { unit.serial == serial } {
        answers.get(serial)?.place
      } else {
        listing.get(serial)
      }
  }

  var filled = copy listing
  for unit in @units {
    if not listing.has(unit.serial) and answers.get(unit.serial) is some(answer) {
      filled[unit.serial] = answer.place
    }
  }

  filled
}

// Takes in a round of polls. Each answer is filed under the serial number that the unit itself
// gave, since the ports may have been renumbered after they were listed.
pub fn Rack.hear(edit self, answers: Map<Serial, Answer>, now: MonotonicTime) -> List<Note> {
  // Time goes only to a serial number that has just said that it's testing.
  claim every note in result {
    if note.news is :testing(_) { answers.get(note.serial)?.status == :testing }
  }

  // It gets all the time since its last such answer, once, and a unit that's held or busy gets
  // none.
  claim every unit in old @units {
    if unit.pending is none
        and unit.hold is :free
        and answers.get(unit.serial) is some(Answer { status: :testing, at, .. }) {
      result.has(Note { serial: unit.serial, news: :testing(at - (unit.testing_at else at)) })
    } else if rules.is_heard_testing(unit, answers) {
      result.has(unit.note(:testing(0s)))
    } else {
      every note in result { note.serial != unit.serial or note.news is not :testing(_) }
    }
  }

  claim every index, note in result {
    every earlier in 0..index { result[earlier].serial != note.serial }
  }

  claim every unit in @units {
    if unit.testing_at is some(at) {
      answers.get(unit.serial) is some(answer) and answer.status is :testing and answer.at == at
    }
  }

  // A round is one poll for each unit that was left to run. For the others, only `done` counts, or
  // `testing` from one that's retired.
  claim every index, before in old @units {
    if before.pending is none and before.hold is :free {
      @units[index].polls == before.polls + [answers.get(before.serial)?.status]
        and (before.is_done
          or not @units[index].is_done
          or answers.get(before.serial)?.status == :done)
    } else if rules.is_heard_testing(before, answers) {
      @units[index].polls == before.polls + [Status.testing]
    } else if answers.get(before.serial)?.status != :done {
      identical(@units[index], before)
    } else {
      @units[index].polls == before.polls + [Status.done]
    }
  }

  // It counts from any unit and any port, and nothing else ends a hold here.
  claim every index, before in old @units {
    if answers.get(before.serial)?.status == :done {
      @units[index].is_done and @units[index].hold is :free and result.has(before.note(:done))
    } else {
      @units[index].hold == before.hold
    }
  }

  // A finished unit stays so until it says `testing`, and is then testing again in any round.
  claim every index, before in old @units {
    if before.is_done {
      @units[index].is_done == (answers.get(before.serial)?.status != :testing)
    }
  }

  // A poll starts its ladder again only when it's testing or done.
  claim every index, before in old @units {
    (@units[index].freeze.climb.tried == before.freeze.climb.tried
        and @units[index].freeze.cycled == before.freeze.cycled
        and @units[index].freeze.climb.given_back == before.freeze.climb.given_back)
      or answers.get(before.serial)?.status is some(:testing | :done)
  }

  // That ends its freeze, so it's due no retry, and the next freeze has its own.
  claim every index, before in old @units {
    if answers.get(before.serial)?.status == :done or rules.is_heard_testing(before, answers) {
      rules.given_up_at(@units[index]) is none and @units[index].freeze.retries == 0
    } else {
      rules.given_up_at(@units[index]) == rules.given_up_at(before)
        and @units[index].freeze.retries == before.freeze.retries
    }
  }

  // A freeze is noted once, when the unit is first found frozen, and lasts until then.
  claim every index, before in old @units {
    result.has(before.note(:step(:froze)))
      == (@units[index].is_frozen() and not before.freeze.is_noted)
  }

  claim every index, before in old @units {
    if answers.get(before.serial)?.status == :done or rules.is_heard_testing(before, answers) {
      not @units[index].freeze.is_noted
    } else {
      @units[index].freeze.is_noted == (before.freeze.is_noted or @units[index].is_frozen())
    }
  }

  // So a unit that has been retried doesn't freeze a second time.
  claim every unit in old @units {
    unit.freeze.retries == 0 or not result.has(unit.note(:step(:froze)))
  }

  var notes = List<Note>()
  for index, edit unit in @units {
    invariant every note in notes {
      any earlier in 0..index { (old @units)[earlier].serial == note.serial }
    }

    answer = answers.get(unit.serial)
    if unit.is_free() {
      if unit.hear(answer, now) is some(news) { notes.push(unit.note(news)) }
    } else if answer?.status == :done {
      unit.hear_done()
      notes.push(unit.note(:done))
    } else if answer?.status == :testing and unit.is_retired() {
      unit.hear_testing_again()
      notes.push(unit.note(:testing(0s)))
    }
  }

  notes
}

// Takes in which units have reached their limits, before `decide` decides anything.
pub fn Rack.apply_limits(edit self, night: Ledger) {
  claim every unit in @units { unit.is_at_limit == night.is_at_limit(unit.serial) }

  for edit unit in @units { unit.set_at_limit(night.is_at_limit(unit.serial)) }
}

// Starts the climb again for each unit that has been given up for long enough.
pub fn Rack.retry(edit self, now: MonotonicTime) -> List<Note> {
  claim every note in result { note.news is :step(:retried) }
  claim every unit in old @units {
    result.has(unit.note(:step(:retried))) == rules.is_due_a_retry(unit, @timing.retry_after, now)
  }

  claim every index, before in old @units {
    if rules.is_due_a_retry(before, @timing.retry_after, now) {
      @units[index].freeze.climb.tried.is_empty()
        and rules.given_up_at(@units[index]) is none
        and @units[index].freeze.retries == before.freeze.retries + 1
    } else {
      identical(@units[index], before)
    }
  }

  // Nobody is retried unasked, and no retry by itself keeps the night from ending.
  claim if @timing.retry_after is none { result == [] and identical(@units, old @units) }
  claim every index, before in old @units { @units[index].awaited == before.awaited }

  var notes = List<Note>()
  for index, edit unit in @units {
    invariant every at, before in old @units {
      notes.has(before.note(:step(:retried)))
        == (at < index and rules.is_due_a_retry(before, @timing.retry_after, now))
    }

    if unit.retry(now, @timing) { notes.push(unit.note(:step(:retried))) }
  }

  notes
}

// Whether a round may start resets. If they're only postponed, the neighbors go on waiting for
// them.
pub type Resets = allowed | postponed | called_off

// The orders to start now, and what they mean for the ledger.
pub data Batch { cycles: List<Switch>, requests: List<Request> = [], notes: List<Note> = [] }

pub fn Batch.orders(self) -> List<Order> {
  // What's claimed of the cycles and the requests holds for the orders too.
  claim result.size == @cycles.size + @requests.size
  claim every index, switch in @cycles { result[index] == :cycle(switch) }
  claim every index, request in @requests { result[@cycles.size + index] == :request(request) }

  @cycles.map(switch => Order.cycle(switch)) + @requests.map(request => Order.request(request))
}

spec fn request_for(verb: Verb, unit: Unit) -> Request {
  Request { verb, place: unit.place, serial: unit.serial }
}

// Decides what to do after a round of polls. Each order has to be reported to `finish` when it
// ends. The cycles that are wanted are worked out afresh each time, so one that's still waiting for
// saves is called off if its unit recovers, and takes in any neighbor that has just turned up.
pub fn Rack.decide(edit self, now: MonotonicTime, resets: Resets) -> Batch {
  // A cycle waits until every unit that it affects has saved or timed out, or has nothing to save.
  claim every switch in result.cycles { rules.are_ready_for(switch, old @units, now) }

  // A timeout runs in full, from the round in which the unit is sent a save at its listed port. If
  // it's off the bus and can't be sent one, that's from the round in which the wait began.
  claim every index, before in old @units {
    @units[index].hold == before.hold or match @units[index].hold {
      :free => true
      :unasked(deadline) =>
        deadline == now + @timing.save_timeout and before.hold is :free and not before.is_listed
      :saving(deadline) => deadline == now + @timing.save_timeout
        and before.hold is :free | :unasked(_)
        and result.requests.has(request_for(:save, before))
      :saved => false
    }
  }

  // A unit that's resumed or reset no longer counts as saved or timed out.
  claim every request in result.requests {
    every unit in @units {
      if unit.serial == request.serial { request.verb is :save or unit.hold is :free }
    }
  }

  claim every switch in result.cycles {
    every unit in @units {
      if places.is_under(unit.place, switch.path) { unit.hold is :free }
    }
  }

  // No switch is cycled unless a unit under it is frozen, and no healthy unit gets a soft reset.
  claim every switch in result.cycles {
    resets is :allowed and any unit in old @units {
      places.is_under(unit.place, switch.path) and unit.is_frozen() and not unit.is_done
    }
  }

  claim every request in result.requests {
    every unit in old @units {
      if request.verb is :soft_reset and request.serial == unit.serial {
        resets is :allowed and request.place == unit.place and unit.is_frozen() and not unit.is_done
      }
    }
  }

  // A unit that has reached its limit is put through no cycle, unless it's frozen or done.
  claim every switch in result.cycles {
    every unit in old @units {
      if unit.is_at_limit and places.is_under(unit.place, switch.path) {
        unit.is_frozen() or unit.is_done
      }
    }
  }

  // Each reset is the very one that the rules call for.
  claim every switch in result.cycles { rules.is_wanted(switch, old @units) }
  claim rules.are_apart(result.cycles)

  claim every request in result.requests {
    every unit in old @units {
      if request.verb is :soft_reset and request.serial == unit.serial {
        rules.calls_for_soft_reset(unit, old @units)
      }
    }
  }

  // A cycle that's wanted starts as soon as its units are ready.
  claim every switch: Switch {
    if resets is :allowed
        and rules.is_wanted(switch, old @units)
        and rules.are_ready_for(switch, old @units, now) {
      any cycle in result.cycles { cycle.path == switch.path }
    }
  }

  // Until then each unit under it that has a test to save is held, and no other unit is.
  claim every index, before in old @units {
    if resets is :allowed and before.pending is none {
      (@units[index].hold is not :free)
        == (rules.has_test_to_save(before)
          and rules.is_in_the_way(before, old @units)
          and not rules.is_under_any(before, result.cycles))
    }
  }

  claim every unit in @units {
    if resets is :called_off and unit.pending is none { unit.hold is :free }
  }

  // A soft reset that's called for is sent, unless the unit is busy or about to lose its power.
  claim every unit in old @units {
    if resets is :allowed
        and unit.pending is none
        and rules.calls_for_soft_reset(unit, old @units) {
      result.requests.has(request_for(:soft_reset, unit)) != rules.is_in_the_way(unit, old @units)
    }
  }

  // A hub or a strip is cycled only for a frozen unit that hasn't had that very cycle.
  claim every switch in result.cycles {
    switch.kind is :port or any index, before in old @units {
      before.is_frozen()
        and not before.freeze.cycled.has(switch.path)
        and @units[index].freeze.cycled.has(switch.path)
    }
  }

  // A unit in the middle of a freeze can never call for one that it has been through.
  claim every index, before in old @units {
    every switch in result.cycles {
      if before.freeze.is_noted
          and switch.path.size < before.place.size
          and places.is_under(before.place, switch.path) {
        @units[index].freeze.cycled.has(switch.path)
      }
    }
  }

  // It then counts for each unit under it that froze or didn't save, and nothing else does.
  claim every index, before in old @units {
    every path: List<Name> {
      @units[index].freeze.cycled.has(path)
        == (before.freeze.cycled.has(path)
          or (rules.may_be_failing(before)
            and path.size < before.place.size
            and places.is_under(before.place, path)
            and any switch in result.cycles { switch.path == path }))
    }
  }

  // A rung is marked as tried exactly when it's ordered, or is a repeat that a wider cycle passes
  // over, unless the unit was well and had saved for that cycle.
  claim every index, before in old @units {
    every rung: Int {
      @units[index].freeze.climb.tried.has(rung)
        == (before.freeze.climb.tried.has(rung)
          or (rung == 0 and result.requests.has(request_for(:soft_reset, before)))
          or (rules.may_be_failing(before) and any switch in result.cycles {
            places.is_under(before.place, switch.path) and rules.is_climbed(rung, switch, before)
          }))
    }
  }

  // The wait for a retry runs from the round that notes `given up`, and never from before it.
  claim every index, before in old @units {
    if result.notes.has(before.note(:step(:given_up))) {
      rules.given_up_at(@units[index]) == now
    } else {
      rules.given_up_at(@units[index]) is none
        or rules.given_up_at(@units[index]) == rules.given_up_at(before)
    }
  }

  // Ordering a reset doesn't make it one that worked.
  claim every note in result.notes { note.news is not :step(:reset(_)) }

  // A hub's or a strip's cycle counts for each unit under it that's neither frozen nor done.
  claim every unit in old @units {
    result.notes.has(unit.note(:cycled_for_others))
      == rules.is_cycled_for_others(unit, result.cycles)
  }

  // A batch earns nobody any time, and no time runs across a cycle, a save or a soft reset.
  claim every note in result.notes { note.news is :step(_) | :bar_lifted | :cycled_for_others }
  claim every index, before in old @units {
    if rules.is_under_any(before, result.cycles)
        or result.requests.any(request => request.serial == before.serial)
        or @units[index].hold is not :free {
      @units[index].testing_at is none
    } else {
      @units[index].testing_at == before.testing_at
    }
  }

  (remedies, wanted) = if resets is :allowed {
    ladder.resets_wanted(@units)
  } else {
    (List.filled(@units.size, Remedy.nothing), List<Switch>())
  }

  cycles = wanted.filter(switch => may_cycle(switch, @units, now))
  counts = count_for_bystanders(cycles, @units)
  decision = Decision { remedies, wanted, cycles, is_postponed: resets is :postponed }
  actions = act_on(decision, edit @units, now, @timing)

  // These steps keep the proofs of the claims above quick.
  prove every unit in old @units {
    every one in decision.cycles {
      every other in decision.cycles {
        if places.is_under(unit.place, one.path) and places.is_under(unit.place, other.path) {
          one == other
        }
      }
    }
  }

  prove every unit in old @units {
    if resets is :allowed {
      rules.is_under_any(unit, decision.wanted) == rules.is_in_the_way(unit, old @units)
    }
  }

  prove every switch in decision.cycles {
    switch.kind is :port or any before in old @units {
      before.is_frozen()
        and before.hold is :free
        and places.is_under(before.place, switch.path)
        and switch.path.size < before.place.size
        and not before.freeze.cycled.has(switch.path)
    }
  } by {
    if switch.kind is not :port { rules.is_no_repeat(switch, old @units) }
  }

  prove every index, before in old @units {
    actions.requests.has(request_for(:soft_reset, before))
      == (before.pending is none and is_sent(:soft_reset, @units[index]))
  }

  Batch { cycles: decision.cycles, requests: actions.requests, notes: actions.notes + counts }
}

// `wanted` has the cycles that can start now, and those that are waiting for saves.
data Decision {
  remedies: List<Remedy>,
  wanted: List<Switch>,
  cycles: List<Switch>,
  is_postponed: Bool,
}

fn act_on(decision: Decision, edit units: [Unit], now: MonotonicTime, timing: Timing) -> Actions {
  proved require decision.remedies.size == units.size and rules.are_distinct(units)

  claim every index, before in old units {
    follows(before, units[index], decision.remedies[index], decision, now + timing.save_timeout)
  }

  claim are_pending(result.requests, old units, units, units.size)
  claim every index, before in old units { is_dated(before, units[index], result.notes, now) }
  claim every note in result.notes {
    note.news is :bar_lifted or (note.news is :step(step) and step is not :reset(_))
  }

  var actions = Actions {}
  for index, edit unit in units {
    // Each unit is dealt with by itself, so those that are done already follow the decision.
    invariant every earlier in 0..index {
      follows(
        (old units)[earlier],
        units[earlier],
        decision.remedies[earlier],
        decision,
        now + timing.save_timeout,
      )
    }

    // And the requests so far are just theirs.
    invariant are_pending(actions.requests, old units, units, index)

    // So are the notes, so each `given up` goes with its own unit's time.
    invariant every at, before in old units {
      if at < index {
        is_dated(before, units[at], actions.notes, now)
      } else {
        not actions.notes.has(before.note(:step(:given_up)))
      }
    }

    cycle = decision.cycles.first_where(each => each.covers(unit.place))
    if unit.pending is not none and cycle is none { continue }
    if decision.remedies[index] is :cycle(_) { actions.end_wait(edit unit) }
    if cycle is some(switch) {
      actions.cycle(edit unit, switch)
    } else if decision.wanted.any(each => each.covers(unit.place))
        or (decision.is_postponed and (unit.hold is not :free or unit.is_frozen())) {
      // A frozen unit is sent nothing. Even a resume could still be running when its cycle is due.
      actions.ask_to_save(edit unit, now, timing)
    } else {
      actions.treat(edit unit, decision.remedies[index], now)
    }
  }

  actions
}

fn may_cycle(switch: Switch, units: [Unit], now: MonotonicTime) -> Bool {
  claim result == rules.are_ready_for(switch, units, now)

  units.all(unit => not switch.covers(unit.place) or unit.may_lose_power(switch, now))
}

fn count_for_bystanders(cycles: [Switch], units: [Unit]) -> List<Note> {
  proved require rules.are_distinct(units)

  claim every note in result { note.news is :cycled_for_others }
  claim every unit in units {
    result.has(unit.note(:cycled_for_others)) == rules.is_cycled_for_others(unit, cycles)
  }

  shared = cycles.filter(switch => switch.kind is not :port)
  bystanders =
    units.filter(unit => unit.is_bystander() and shared.any(switch => switch.covers(unit.place)))
  bystanders.map(unit => unit.note(:cycled_for_others))
}

type Actions { requests: List<Request> = [], notes: List<Note> = [] }

fn Actions.note(edit self, unit: Unit, step: Step) { @notes.push(unit.note(:step(step))) }

fn Actions.end_wait(edit self, edit unit: Unit) {
  if unit.end_wait() { @notes.push(unit.note(:bar_lifted)) }
}

fn Actions.cycle(edit self, edit unit: Unit, switch: Switch) {
  if unit.hold is :unasked(_) | :saving(_) { @note(unit, :save_timed_out) }
  if not unit.is_done { @note(unit, :reset_ordered(switch.kind.reset)) }
  unit.begin_cycle(switch)
}

fn Actions.ask_to_save(edit self, edit unit: Unit, now: MonotonicTime, timing: Timing) {
  if unit.begin_hold(now, timing) { @note(unit, :asked_to_save) }
  if unit.begin_save(now, timing) is some(request) { @requests.push(request) }
}

// Looks after a unit that no cycle is going to affect.
fn Actions.treat(edit self, edit unit: Unit, remedy: Remedy, now: MonotonicTime) {
  unit.release()
  if remedy is :soft_reset {
    @requests.push(unit.begin_soft_reset())
    @note(unit, :reset_ordered(:soft))
    return
  }

  if remedy is :wait_for(serial) and unit.begin_wait() { @note(unit, :waiting_for(serial)) }
  if remedy is :give_up and unit.give_up(now) { @note(unit, :given_up) }
  if unit.begin_resume() is some(request) { @requests.push(request) }
}

pub fn Rack.finish(edit self, order: Order, has_worked: Bool, now: MonotonicTime) -> List<Note> {
  claim every note in result { note.news is :step(_) }
  claim every index, before in old @units { @units[index].testing_at == before.testing_at }

  // A reset is noted as done only if it worked. If it didn't, each unit that it was for is told so.
  claim has_worked or every note in result { note.news is not :step(:reset(_)) }
  claim every unit in old @units {
    if not has_worked
        and (unit.pending == order or unit.overtaken == order)
        and not unit.is_done
        and order.reset() is some(reset) {
      result.has(unit.note(:step(:reset_failed(reset))))
    }
  }

  // A unit has saved only once the driver says that a save for its own serial number worked.
  claim every index, before in old @units {
    @units[index].hold == before.hold
      or (@units[index].hold is :saved
        and has_worked
        and order is :request(request)
        and request.verb is :save
        and request.serial == before.serial)
  }

  var notes = List<Note>()
  for edit unit in @units {
    if unit.pending != order and unit.overtaken != order { continue }
    if unit.finish(order, has_worked, now, @timing) is some(news) { notes.push(unit.note(news)) }
  }

  notes
}
