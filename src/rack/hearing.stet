// Hears what the units said to their polls.
part of rack

// Takes in a round of polls. Each answer is filed under the serial number that the unit itself
// gave, since the ports may have been renumbered after they were listed.
pub fn Rack.hear(edit self, answers: Map<Serial, Answer>, now: MonotonicTime) -> List<Note> {
  // --- Which answers count ---

  // A round is one poll for each unit that was left to run. For the others, only `done` counts, or
  // `testing` from one that's retired.
  claim every index, before in old @units {
    if before.pending is none and before.hold is :free {
      @units[index].polls == before.polls + [answers.get(before.serial)?.status]
        and (before.is_done
          or not @units[index].is_done
          or answers.get(before.serial)?.status == :done)
    } else if rules.is_heard_testing(before, answers) {
      @units[index].polls == before.polls + [Status.testing]
    } else if answers.get(before.serial)?.status != :done {
      identical(@units[index], before)
    } else {
      @units[index].polls == before.polls + [Status.done]
    }
  }

  // `done` counts from any unit at any port, and it's the only answer that ends a hold.
  claim every index, before in old @units {
    if answers.get(before.serial)?.status == :done {
      @units[index].is_done and @units[index].hold is :free and result.has(before.note(:done))
    } else {
      @units[index].hold == before.hold
    }
  }

  // A finished unit stays so until it says `testing`, and is then testing again in any round.
  claim every index, before in old @units {
    if before.is_done {
      @units[index].is_done == (answers.get(before.serial)?.status != :testing)
    }
  }

  // No unit gets two notes in a round, so nothing is credited twice.
  claim every index, note in result {
    every earlier in 0..index { result[earlier].serial != note.serial }
  }

  // --- Test time ---

  // Time goes only to a serial number that has just said that it's testing.
  claim every note in result {
    if note.news is :testing(_) { answers.get(note.serial)?.status == :testing }
  }

  // A unit that says `testing` gets all the time since it last did, unless it's held or busy.
  claim every unit in old @units {
    if unit.pending is none
        and unit.hold is :free
        and answers.get(unit.serial) is some(Answer { status: :testing, at, .. }) {
      result.has(Note { serial: unit.serial, news: :testing(at - (unit.testing_at else at)) })
    } else if rules.is_heard_testing(unit, answers) {
      result.has(unit.note(:testing(0s)))
    } else {
      every note in result { note.serial != unit.serial or note.news is not :testing(_) }
    }
  }

  // A unit's time runs on from this round only if it has just said `testing`.
  claim every unit in @units {
    if unit.testing_at is some(at) {
      answers.get(unit.serial) is some(answer) and answer.status is :testing and answer.at == at
    }
  }

  // --- Freezes ---

  // `froze` is noted once in a freeze, when the unit is first found frozen. A retried unit gets no
  // second one, since Unit claims that its freeze has been noted.
  claim every index, before in old @units {
    result.has(before.note(:step(:froze)))
      == (@units[index].is_frozen() and not before.freeze.is_noted)
  }

  // A freeze lasts until the unit is heard testing or done.
  claim every index, before in old @units {
    if answers.get(before.serial)?.status == :done or rules.is_heard_testing(before, answers) {
      not @units[index].freeze.is_noted
    } else {
      @units[index].freeze.is_noted == (before.freeze.is_noted or @units[index].is_frozen())
    }
  }

  // A poll starts a unit's ladder again only if the answer is `testing` or `done`.
  claim every index, before in old @units {
    (@units[index].freeze.climb.tried == before.freeze.climb.tried
        and @units[index].freeze.cycled == before.freeze.cycled
        and @units[index].freeze.climb.given_back == before.freeze.climb.given_back)
      or answers.get(before.serial)?.status is some(:testing | :done)
  }

  // A unit that's heard testing or done is due no retry, and its next freeze has its own retries.
  claim every index, before in old @units {
    if answers.get(before.serial)?.status == :done or rules.is_heard_testing(before, answers) {
      rules.given_up_at(@units[index]) is none and @units[index].freeze.retries == 0
    } else {
      rules.given_up_at(@units[index]) == rules.given_up_at(before)
        and @units[index].freeze.retries == before.freeze.retries
    }
  }

  var notes = List<Note>()
  for index, edit unit in @units {
    invariant every note in notes {
      any earlier in 0..index { (old @units)[earlier].serial == note.serial }
    }

    answer = answers.get(unit.serial)
    if unit.is_free() {
      if unit.hear(answer, now) is some(news) { notes.push(unit.note(news)) }
    } else if answer?.status == :done {
      unit.hear_done()
      notes.push(unit.note(:done))
    } else if answer?.status == :testing and unit.is_retired() {
      unit.hear_testing_again()
      notes.push(unit.note(:testing(0s)))
    }
  }

  notes
}
