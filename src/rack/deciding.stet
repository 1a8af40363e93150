// Decides a round's retries and orders.
part of rack

// Takes in which units have reached their limits, before `decide` decides anything.
pub fn Rack.apply_limits(edit self, night: Ledger) {
  claim every unit in @units { unit.is_at_limit == night.is_at_limit(unit.serial) }

  for edit unit in @units { unit.set_at_limit(night.is_at_limit(unit.serial)) }
}

// Starts the climb again for each unit that has been given up for long enough.
pub fn Rack.retry(edit self, now: MonotonicTime) -> List<Note> {
  claim every note in result { note.news is :step(:retried) }
  claim every unit in old @units {
    result.has(unit.note(:step(:retried))) == rules.is_due_a_retry(unit, @timing.retry_after, now)
  }

  claim every index, before in old @units {
    if rules.is_due_a_retry(before, @timing.retry_after, now) {
      @units[index].freeze.climb.tried.is_empty()
        and rules.given_up_at(@units[index]) is none
        and @units[index].freeze.retries == before.freeze.retries + 1
    } else {
      identical(@units[index], before)
    }
  }

  // Nobody is retried unasked, and no retry by itself keeps the night from ending.
  claim if @timing.retry_after is none { result == [] and identical(@units, old @units) }
  claim every index, before in old @units { @units[index].awaited == before.awaited }

  var notes = List<Note>()
  for index, edit unit in @units {
    invariant every at, before in old @units {
      notes.has(before.note(:step(:retried)))
        == (at < index and rules.is_due_a_retry(before, @timing.retry_after, now))
    }

    if unit.retry(now, @timing) { notes.push(unit.note(:step(:retried))) }
  }

  notes
}

// Whether a round may start resets. If they're only postponed, the neighbors go on waiting for
// them.
pub type Resets = allowed | postponed | called_off

// The orders to start now, and what they mean for the ledger.
pub data Batch { cycles: List<Switch>, requests: List<Request> = [], notes: List<Note> = [] }

pub fn Batch.orders(self) -> List<Order> {
  // What's claimed of the cycles and the requests holds for the orders too.
  claim result.size == @cycles.size + @requests.size
  claim every index, switch in @cycles { result[index] == :cycle(switch) }
  claim every index, request in @requests { result[@cycles.size + index] == :request(request) }

  @cycles.map(switch => Order.cycle(switch)) + @requests.map(request => Order.request(request))
}

spec fn request_for(verb: Verb, unit: Unit) -> Request {
  Request { verb, place: unit.place, serial: unit.serial }
}

// Decides what to do after a round of polls. Each order has to be reported to `finish` when it
// ends. The cycles that are wanted are worked out afresh each time, so one that's still waiting for
// saves is called off if its unit recovers, and takes in any neighbor that has just turned up.
pub fn Rack.decide(edit self, now: MonotonicTime, resets: Resets) -> Batch {
  // --- Which cycles start ---

  // No switch is cycled unless resets are allowed and a unit under it is frozen.
  claim every switch in result.cycles {
    resets is :allowed and any unit in old @units {
      places.is_under(unit.place, switch.path) and unit.is_frozen() and not unit.is_done
    }
  }

  // Each cycle is the very one that the rules call for.
  claim every switch in result.cycles { rules.is_wanted(switch, old @units) }

  // No cycle is ordered twice, or beside a wider one.
  claim rules.are_apart(result.cycles)

  // A cycle that's wanted starts as soon as its units are ready.
  claim every switch: Switch {
    if resets is :allowed
        and rules.is_wanted(switch, old @units)
        and rules.are_ready_for(switch, old @units, now) {
      any cycle in result.cycles { cycle.path == switch.path }
    }
  }

  // --- Which soft resets are sent ---

  // Only a frozen unit gets a soft reset, at its own port, and only if resets are allowed.
  claim every request in result.requests {
    every unit in old @units {
      if request.verb is :soft_reset and request.serial == unit.serial {
        resets is :allowed and request.place == unit.place and unit.is_frozen() and not unit.is_done
      }
    }
  }

  // Each soft reset is one that the rules call for.
  claim every request in result.requests {
    every unit in old @units {
      if request.verb is :soft_reset and request.serial == unit.serial {
        rules.calls_for_soft_reset(unit, old @units)
      }
    }
  }

  // A soft reset that's called for is sent, unless the unit is busy or about to lose its power.
  claim every unit in old @units {
    if resets is :allowed
        and unit.pending is none
        and rules.calls_for_soft_reset(unit, old @units) {
      result.requests.has(request_for(:soft_reset, unit)) != rules.is_in_the_way(unit, old @units)
    }
  }

  // --- Neighbors and their saves ---

  // A cycle waits until every unit that it affects has saved or timed out, or has nothing to save.
  claim every switch in result.cycles { rules.are_ready_for(switch, old @units, now) }

  // While a cycle waits, each unit under it that has a test to save is held, and no other unit is.
  claim every index, before in old @units {
    if resets is :allowed and before.pending is none {
      (@units[index].hold is not :free)
        == (rules.has_test_to_save(before)
          and rules.is_in_the_way(before, old @units)
          and not rules.is_under_any(before, result.cycles))
    }
  }

  // A timeout runs in full, from the round in which the unit is sent a save at its listed port. If
  // it's off the bus and can't be sent one, that's from the round in which its hold began.
  claim every index, before in old @units {
    @units[index].hold == before.hold or match @units[index].hold {
      :free => true
      :unasked(deadline) =>
        deadline == now + @timing.save_timeout and before.hold is :free and not before.is_listed
      :saving(deadline) => deadline == now + @timing.save_timeout
        and before.hold is :free | :unasked(_)
        and result.requests.has(request_for(:save, before))
      :saved => false
    }
  }

  // A unit that's resumed or gets a soft reset no longer counts as saved or timed out.
  claim every request in result.requests {
    every unit in @units {
      if unit.serial == request.serial { request.verb is :save or unit.hold is :free }
    }
  }

  // A cycle ends the hold of every unit under it, so one save never serves for two cycles.
  claim every switch in result.cycles {
    every unit in @units {
      if places.is_under(unit.place, switch.path) { unit.hold is :free }
    }
  }

  // When resets are called off, every unit that isn't busy is released.
  claim every unit in @units {
    if resets is :called_off and unit.pending is none { unit.hold is :free }
  }

  // --- The plan's limits ---

  // A unit that has reached its limit is put through no cycle, unless it's frozen or done.
  claim every switch in result.cycles {
    every unit in old @units {
      if unit.is_at_limit and places.is_under(unit.place, switch.path) {
        unit.is_frozen() or unit.is_done
      }
    }
  }

  // A hub's or a strip's cycle counts toward the limit of each unit under it that's neither frozen
  // nor done.
  claim every unit in old @units {
    result.notes.has(unit.note(:cycled_for_others))
      == rules.is_cycled_for_others(unit, result.cycles)
  }

  // --- What counts as tried ---

  // A rung is marked as tried exactly when it's ordered, or is a repeat that a wider cycle passes
  // over, unless the unit was well and had saved for that cycle.
  claim every index, before in old @units {
    every rung: Int {
      @units[index].freeze.climb.tried.has(rung)
        == (before.freeze.climb.tried.has(rung)
          or (rung == 0 and result.requests.has(request_for(:soft_reset, before)))
          or (rules.may_be_failing(before) and any switch in result.cycles {
            places.is_under(before.place, switch.path) and rules.is_climbed(rung, switch, before)
          }))
    }
  }

  // A hub or a strip is marked as cycled exactly when it's ordered, for each unit under it that
  // froze or didn't save.
  claim every index, before in old @units {
    every path: List<Name> {
      @units[index].freeze.cycled.has(path)
        == (before.freeze.cycled.has(path)
          or (rules.may_be_failing(before)
            and path.size < before.place.size
            and places.is_under(before.place, path)
            and any switch in result.cycles { switch.path == path }))
    }
  }

  // A unit in the middle of a freeze has every hub or strip cycle above it marked, even if it
  // saved.
  claim every index, before in old @units {
    every switch in result.cycles {
      if before.freeze.is_noted
          and switch.path.size < before.place.size
          and places.is_under(before.place, switch.path) {
        @units[index].freeze.cycled.has(switch.path)
      }
    }
  }

  // A hub or a strip is cycled only for a frozen unit that hasn't had that very cycle.
  claim every switch in result.cycles {
    switch.kind is :port or any index, before in old @units {
      before.is_frozen()
        and not before.freeze.cycled.has(switch.path)
        and @units[index].freeze.cycled.has(switch.path)
    }
  }

  // The wait for a retry runs from the round that notes `given up`, and never from before it.
  claim every index, before in old @units {
    if result.notes.has(before.note(:step(:given_up))) {
      rules.given_up_at(@units[index]) == now
    } else {
      rules.given_up_at(@units[index]) is none
        or rules.given_up_at(@units[index]) == rules.given_up_at(before)
    }
  }

  // --- What the ledger is told ---

  // No note earns a unit any time.
  claim every note in result.notes { note.news is :step(_) | :bar_lifted | :cycled_for_others }

  // Ordering a reset doesn't make it one that worked.
  claim every note in result.notes { note.news is not :step(:reset(_)) }

  // No test time runs across a cycle, a request or a hold, and nothing else here stops it.
  claim every index, before in old @units {
    if rules.is_under_any(before, result.cycles)
        or result.requests.any(request => request.serial == before.serial)
        or @units[index].hold is not :free {
      @units[index].testing_at is none
    } else {
      @units[index].testing_at == before.testing_at
    }
  }

  (remedies, wanted) = if resets is :allowed {
    ladder.resets_wanted(@units)
  } else {
    (List.filled(@units.size, Remedy.nothing), List<Switch>())
  }

  cycles = wanted.filter(switch => may_cycle(switch, @units, now))
  counts = count_for_bystanders(cycles, @units)
  decision = Decision { remedies, wanted, cycles, is_postponed: resets is :postponed }
  actions = act_on(decision, edit @units, now, @timing)

  // These steps keep the proofs of the claims above quick.
  prove every unit in old @units {
    every one in decision.cycles {
      every other in decision.cycles {
        if places.is_under(unit.place, one.path) and places.is_under(unit.place, other.path) {
          one == other
        }
      }
    }
  }

  prove every unit in old @units {
    if resets is :allowed {
      rules.is_under_any(unit, decision.wanted) == rules.is_in_the_way(unit, old @units)
    }
  }

  prove every switch in decision.cycles {
    switch.kind is :port or any before in old @units {
      before.is_frozen()
        and before.hold is :free
        and places.is_under(before.place, switch.path)
        and switch.path.size < before.place.size
        and not before.freeze.cycled.has(switch.path)
    }
  } by {
    if switch.kind is not :port { rules.is_no_repeat(switch, old @units) }
  }

  prove every index, before in old @units {
    actions.requests.has(request_for(:soft_reset, before))
      == (before.pending is none and is_sent(:soft_reset, @units[index]))
  }

  Batch { cycles: decision.cycles, requests: actions.requests, notes: actions.notes + counts }
}

fn may_cycle(switch: Switch, units: [Unit], now: MonotonicTime) -> Bool {
  claim result == rules.are_ready_for(switch, units, now)

  units.all(unit => not switch.covers(unit.place) or unit.may_lose_power(switch, now))
}

fn count_for_bystanders(cycles: [Switch], units: [Unit]) -> List<Note> {
  proved require rules.are_distinct(units)

  claim every note in result { note.news is :cycled_for_others }
  claim every unit in units {
    result.has(unit.note(:cycled_for_others)) == rules.is_cycled_for_others(unit, cycles)
  }

  shared = cycles.filter(switch => switch.kind is not :port)
  bystanders =
    units.filter(unit => unit.is_bystander() and shared.any(switch => switch.covers(unit.place)))
  bystanders.map(unit => unit.note(:cycled_for_others))
}
