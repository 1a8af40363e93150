// What the reviver knows about one unit, and how that changes with each poll.
import ./ledger { Note, News }
import ./places { Place, Serial }

// A unit is frozen once it has missed this many polls in a row.
pub const misses_to_freeze = 3

pub type Status = testing | paused | done

// A unit's answer to a poll, and when it came.
pub data Answer { status: Status, at: MonotonicTime }

pub type Unit {
  pub readonly serial: Serial,
  // Where it was last listed. Another unit may be there now, unless `is_listed`.
  pub readonly place: Place,
  pub readonly is_listed: Bool = true,
  // Once its test is over, it may be unplugged or switched off.
  pub readonly is_done: Bool = false,
  pub readonly misses: Int = 0,
  // When it last said that it was testing, if nothing has cast doubt on that since.
  pub readonly testing_at: MonotonicTime? = none,
}

pub fn Unit.new(serial: Serial, place: Place) -> Unit { Unit { serial, place } }

pub fn Unit.is_frozen(self) -> Bool { @misses >= misses_to_freeze }

pub fn Unit.note(self, news: News) -> Note { Note { serial: @serial, news } }

// Takes in where the latest listing has this unit's serial number, if it does.
pub fn Unit.locate(edit self, listed_at: Place?) {
  @is_listed = listed_at is not none
  if listed_at is some(place) { @place = place }
}

// Takes in the result of a poll, which is none if the unit didn't answer.
pub fn Unit.hear(edit self, answer: Answer?) -> News? {
  // A unit earns time only from one answer of `testing` to the next, and any other result of a
  // poll breaks that chain.
  claim if answer is some(heard) and heard.status is :testing {
    @testing_at == heard.at
      and result == :testing(if old @testing_at is some(since) { heard.at - since } else { 0s })
  } else {
    @testing_at is none and result is not some(:testing(_))
  }

  since = @testing_at.take()
  Answer { status, at } = answer else return @miss()
  match status {
    :testing => {
      @recover(is_done: false)
      @testing_at = at
      :testing(if since is some(earlier) { at - earlier } else { 0s })
    }
    :done => {
      @recover(is_done: true)
      :done
    }
    :paused => @miss() else :paused
  }
}

fn Unit.recover(edit self, is_done: Bool) {
  @misses = 0
  @is_done = is_done
}

fn Unit.miss(edit self) -> News? {
  if @is_done { return none }
  @misses += 1
  if @misses == misses_to_freeze { :step(:froze) } else { none }
}
