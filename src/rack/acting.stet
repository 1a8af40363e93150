// Applies a round's decision to each unit, and collects the requests and notes that follow.
part of rack

// `wanted` has the cycles that can start now, and those that are waiting for saves.
data Decision {
  remedies: List<Remedy>,
  wanted: List<Switch>,
  cycles: List<Switch>,
  is_postponed: Bool,
}

fn act_on(decision: Decision, edit units: [Unit], now: MonotonicTime, timing: Timing) -> Actions {
  proved require decision.remedies.size == units.size and rules.are_distinct(units)

  claim every index, before in old units {
    follows(before, units[index], decision.remedies[index], decision, now + timing.save_timeout)
  }

  claim are_pending(result.requests, old units, units, units.size)
  claim every index, before in old units { is_dated(before, units[index], result.notes, now) }
  claim every note in result.notes {
    note.news is :bar_lifted or (note.news is :step(step) and step is not :reset(_))
  }

  var actions = Actions {}
  for index, edit unit in units {
    // Each unit is dealt with by itself, so those that are done already follow the decision.
    invariant every earlier in 0..index {
      follows(
        (old units)[earlier],
        units[earlier],
        decision.remedies[earlier],
        decision,
        now + timing.save_timeout,
      )
    }

    // And the requests so far are just theirs.
    invariant are_pending(actions.requests, old units, units, index)

    // So are the notes, so each `given up` goes with its own unit's time.
    invariant every at, before in old units {
      if at < index {
        is_dated(before, units[at], actions.notes, now)
      } else {
        not actions.notes.has(before.note(:step(:given_up)))
      }
    }

    cycle = decision.cycles.first_where(each => each.covers(unit.place))
    if unit.pending is not none and cycle is none { continue }
    if decision.remedies[index] is :cycle(_) { actions.end_wait(edit unit) }
    if cycle is some(switch) {
      actions.cycle(edit unit, switch)
    } else if decision.wanted.any(each => each.covers(unit.place))
        or (decision.is_postponed and (unit.hold is not :free or unit.is_frozen())) {
      // A frozen unit is sent nothing. Even a resume could still be running when its cycle is due.
      actions.ask_to_save(edit unit, now, timing)
    } else {
      actions.treat(edit unit, decision.remedies[index], now)
    }
  }

  actions
}

type Actions { requests: List<Request> = [], notes: List<Note> = [] }

fn Actions.note(edit self, unit: Unit, step: Step) { @notes.push(unit.note(:step(step))) }

fn Actions.end_wait(edit self, edit unit: Unit) {
  if unit.end_wait() { @notes.push(unit.note(:bar_lifted)) }
}

fn Actions.cycle(edit self, edit unit: Unit, switch: Switch) {
  if unit.hold is :unasked(_) | :saving(_) { @note(unit, :save_timed_out) }
  if not unit.is_done { @note(unit, :reset_ordered(switch.kind.reset)) }
  unit.begin_cycle(switch)
}

fn Actions.ask_to_save(edit self, edit unit: Unit, now: MonotonicTime, timing: Timing) {
  if unit.begin_hold(now, timing) { @note(unit, :asked_to_save) }
  if unit.begin_save(now, timing) is some(request) { @requests.push(request) }
}

// Looks after a unit that no cycle is going to affect.
fn Actions.treat(edit self, edit unit: Unit, remedy: Remedy, now: MonotonicTime) {
  unit.release()
  if remedy is :soft_reset {
    @requests.push(unit.begin_soft_reset())
    @note(unit, :reset_ordered(:soft))
    return
  }

  if remedy is :wait_for(serial) and unit.begin_wait() { @note(unit, :waiting_for(serial)) }
  if remedy is :give_up and unit.give_up(now) { @note(unit, :given_up) }
  if unit.begin_resume() is some(request) { @requests.push(request) }
}
