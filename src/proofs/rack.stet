// Describes the loop in `act_on`, so that the claims of `Rack.decide` can be proved without it.
part of rack

// The requests are those that the first `count` units have just begun.
spec fn are_pending(requests: [Request], before: [Unit], after: [Unit], count: Int) -> Bool {
  count <= before.size
    and count <= after.size
    and every request in requests {
      any index in 0..count {
        before[index].pending is none and after[index].pending == :request(request)
      }
    }
    and every index in 0..count {
      if before[index].pending is none and after[index].pending is some(:request(request)) {
        requests.has(request)
      }
    }
}

// What a decision does to one unit.
spec fn follows(
  before: Unit,
  after: Unit,
  remedy: Remedy,
  decision: Decision,
  deadline: MonotonicTime,
) -> Bool {
  if before.pending is not none and not rules.is_under_any(before, decision.cycles) {
    return identical(after, before)
  }

  if after.serial != before.serial or after.place != before.place { return false }
  if after.is_listed != before.is_listed or after.is_seen != before.is_seen { return false }
  if after.polls != before.polls or after.is_done != before.is_done { return false }
  if not identical(after.freeze.climb.given_back, before.freeze.climb.given_back) { return false }
  if after.is_free() and after.testing_at != before.testing_at { return false }
  if rules.is_under_any(before, decision.cycles) {
    is_cycled(before, after, decision.cycles)
  } else if rules.is_under_any(before, decision.wanted)
      or (decision.is_postponed and (before.hold is not :free or before.is_frozen())) {
    is_held(before, after, deadline)
  } else if remedy is :soft_reset {
    after.hold is :free and is_sent(:soft_reset, after) and is_marked(before, after, 0)
  } else {
    after.hold is :free
      and after.pending is none | some(:request(Request { verb: :resume, .. }))
      and is_marked(before, after, none)
  }
}

spec fn is_cycled(before: Unit, after: Unit, cycles: [Switch]) -> Bool {
  some(:cycle(switch)) = after.pending else return false
  after.hold is :free
    and cycles.has(switch)
    and places.is_under(before.place, switch.path)
    and if rules.may_be_failing(before) {
      has_climbed(before, after, switch)
    } else {
      is_marked(before, after, none)
    }
}

spec fn has_climbed(before: Unit, after: Unit, switch: Switch) -> Bool {
  every rung: Int {
    after.freeze.climb.tried.has(rung)
      == (before.freeze.climb.tried.has(rung) or rules.is_climbed(rung, switch, before))
  }
    and every path: List<Name> {
      after.freeze.cycled.has(path)
        == (before.freeze.cycled.has(path)
          or (path == switch.path and path.size < before.place.size))
    }
}

spec fn is_held(before: Unit, after: Unit, deadline: MonotonicTime) -> Bool {
  is_marked(before, after, none)
    and (after.hold is :free) == not rules.has_test_to_save(before)
    and (after.pending is none or is_sent(:save, after))
    and (after.hold == before.hold or match after.hold {
      :unasked(until) => until == deadline and before.hold is :free and not before.is_listed
      :saving(until) =>
        until == deadline and before.hold is :free | :unasked(_) and is_sent(:save, after)
      :free | :saved => false
    })
}

spec fn is_sent(verb: Verb, unit: Unit) -> Bool {
  unit.pending == :request(request_for(verb, unit))
}

spec fn is_marked(before: Unit, after: Unit, marked: Int?) -> Bool {
  identical(after.freeze.cycled, before.freeze.cycled) and every rung: Int {
    after.freeze.climb.tried.has(rung) == (before.freeze.climb.tried.has(rung) or rung == marked)
  }
}

spec fn is_dated(before: Unit, after: Unit, notes: [Note], now: MonotonicTime) -> Bool {
  if notes.has(before.note(:step(:given_up))) {
    rules.given_up_at(after) == now
  } else {
    rules.given_up_at(after) is none or rules.given_up_at(after) == rules.given_up_at(before)
  }
}
