// The night's record of each unit. It's keyed by serial number, and a place is only a detail in it.
import json { Json }
import time
import ./night_plan { Goal, NightPlan }
import ./places { Place, Serial }

pub table Reset | label: Str {
  soft          | "soft reset"
  port          | "port cycle"
  hub           | "hub cycle"
  strip         | "strip cycle"
}

// Something that happens to a unit in the course of an interruption.
pub type Step =
  | froze
  | stopped  // It paused without being asked to, as after a reboot.
  | asked_to_save
  | saved
  | save_timed_out
  | reset_ordered(Reset)  // One of the next two takes its place when the driver is done.
  | reset(Reset)
  | reset_failed(Reset)
  | given_up
  | waiting_for(Serial)  // Its next reset is barred, since this unit is protected.
  | retried              // It had been given up, and its climb starts again.

pub fn Step.label(self) -> Text {
  match self {
    :froze => "froze"
    :stopped => "stopped by itself"
    :asked_to_save => "asked to save"
    :saved => "saved"
    :save_timed_out => "save timed out"
    :reset_ordered(reset) => "{reset.label} ordered"
    :reset(reset) => reset.label
    :reset_failed(reset) => "{reset.label} failed"
    :given_up => "given up"
    :waiting_for(serial) => "waiting for {serial}"
    :retried => "retried"
  }
}

pub type News =
  | found(Place)
  | testing(valid_time: Duration)  // This is the time that it has earned since its last poll.
  | paused
  | done
  | step(Step)
  | bar_lifted
  | cycled_for_others  // A hub or strip cycle was ordered while it was neither frozen nor done.

pub data Note { serial: Serial, news: News }

pub table State | label: Str {
  missing       | "missing"  // It's planned, and has never been listed or answered.
  not_started   | "not started"
  testing       | "testing"
  interrupted   | "interrupted"
  waiting       | "waiting"
  given_up      | "given up"
  done          | "done"
}

// One break in a unit's test, however many resets it took.
pub data Interruption { began: Moment, ended: Moment? = none, steps: List<Step> }

pub data Account {
  place: Place,
  state: State = :not_started,
  valid_time: time.Milliseconds = 0s,
  interruptions: List<Interruption> = [],
  cycles_for_others: Int = 0,
}

Account is Json {
  valid_time as "valid_ms"
  version = 2

  fn upgrade(take old: AccountV1) -> Account {
    cycles_for_others = old.interruptions.flat_map(each => cycles_held_for(each.steps)).size
    AccountV1 { place, state, valid_time, interruptions } = take old
    Account { place, state, valid_time, interruptions, cycles_for_others }
  }
}

// An account from before the cycles were counted.
data AccountV1 {
  place: Place,
  state: State = :not_started,
  valid_time: time.Milliseconds = 0s,
  interruptions: List<Interruption> = [],
}

AccountV1 is Json { valid_time as "valid_ms" }

// A unit that was neither frozen nor done had always just saved or timed out.
fn cycles_held_for(steps: [Step]) -> List<Reset> {
  var cycles = List<Reset>(), was_held = false
  for step in steps {
    if was_held
        and step is :reset_ordered(reset) | :reset(reset) | :reset_failed(reset)
        and reset is :hub | :strip {
      cycles.push(reset)
    }

    was_held = step is :saved | :save_timed_out
  }

  cycles
}

// The rounds whose listing failed or was refused.
pub data FailedListings { rounds: Int, last_reason: Text }

pub type Ledger {
  pub readonly accounts: Map<Serial, Account> = Map(),
  pub readonly failed_listings: FailedListings? = none,
  pub readonly plan: NightPlan? = none,
}
  // Every planned unit has an account, and so a row in the report.
  claim if @plan is some(goals) {
    every serial, _ in goals { @accounts.has(serial) }
  }

pub Ledger is Json { is_saved = true }

pub fn Ledger.new() -> Ledger { Ledger {} }

// Replaces any earlier plan.
pub fn Ledger.adopt(edit self, plan: NightPlan) {
  claim @plan == plan

  // A unit that has been seen keeps its account. Any other has one only if this plan expects it.
  claim every serial: Serial {
    if (old @accounts).get(serial) is some(account) and account.state is not :missing {
      @accounts.get(serial) == account
    } else if plan.get(serial) is some(goal) {
      @accounts.get(serial) == Account { place: goal.place, state: :missing }
    } else {
      not @accounts.has(serial)
    }
  }

  @plan = plan
  @accounts.retain((_, account) => account.state is not :missing)
  for serial, goal in plan {
    if not @accounts.has(serial) {
      @accounts[serial] = Account { place: goal.place, state: :missing }
    }
  }
}

// Whether the unit is short of its hours, and has had all the cycles for others that it may.
pub fn Ledger.is_at_limit(self, serial: Serial) -> Bool {
  claim result
    == (@plan?.get(serial) is some(goal)
      and goal.limit is some(limit)
      and @accounts[serial].cycles_for_others >= limit
      and not night_plan.is_enough(@accounts[serial].valid_time, goal.hours))

  some(Goal { hours, limit: some(limit), .. }) = @plan?.get(serial) else return false
  account = @accounts[serial]
  account.cycles_for_others >= limit and night_plan.hours_in(account.valid_time) < hours
}

pub fn Ledger.record_failed_listing(edit self, reason: Str) {
  rounds = (@failed_listings?.rounds else 0) + 1
  @failed_listings = FailedListings { rounds, last_reason: reason }
}

spec fn earned(news: News) -> Duration {
  if news is :testing(valid_time) { valid_time } else { 0s }
}

spec fn is_interrupted(account: Account) -> Bool {
  account.interruptions.size > 0
    and account.interruptions[account.interruptions.size - 1].ended is none
}

// A unit's first note has to be `found`.
pub fn Ledger.record(edit self, note: Note, now: Moment) {
  // A note leaves the account of every other serial number alone, even one at the same place.
  claim every other: Serial {
    other == note.serial or @accounts.get(other) == (old @accounts).get(other)
  }

  // The unit gains what the note says it earned. So a move neither costs it time nor gives it any.
  claim @accounts.has(note.serial)
  claim @accounts[note.serial].valid_time
    == ((old @accounts).get(note.serial)?.valid_time else 0s) + earned(note.news)

  // Its count of cycles changes in the same way.
  claim @accounts[note.serial].cycles_for_others
    == ((old @accounts).get(note.serial)?.cycles_for_others else 0)
      + if note.news is :cycled_for_others { 1 } else { 0 }

  // An interruption stays one, however often the unit is retried, until it's testing or done.
  claim if (old @accounts).get(note.serial) is some(before) and is_interrupted(before) {
    @accounts[note.serial].interruptions.size == before.interruptions.size
      and is_interrupted(@accounts[note.serial]) == (note.news is not :testing(_) | :done)
  }

  if note.news is :found(place) and not @accounts.has(note.serial) {
    @accounts[note.serial] = Account { place }
  }

  edit account = @accounts.get(note.serial) else panic("a unit is found before it has other news")
  account.record(note.news, now)
}

fn Account.record(edit self, news: News, now: Moment) {
  match news {
    :found(place) => {
      @place = place
      if @state is :missing { @state = :not_started }
    }
    :testing(valid_time) => {
      @valid_time += valid_time
      @end_interruption(:testing, now)
    }
    :done => @end_interruption(:done, now)
    // A pause is expected before the test starts and after a reset.
    :paused if @state is :testing => @add_step(:stopped, now)
    :paused | :bar_lifted => if @state is :waiting { @state = :interrupted }
    :step(step) => if step is :reset(reset) | :reset_failed(reset) {
      @replace_order(reset, step)
    } else if @state is not :missing {
      @add_step(step, now)
    }
    :cycled_for_others => @cycles_for_others += 1
  }
}

// A result is no new step. The unit may have finished since the reset was ordered, or been missing
// then, in which case no row has the order. Or a wider cycle may have been ordered since.
fn Account.replace_order(edit self, reset: Reset, outcome: Step) {
  edit latest = @interruptions.last() else return
  if latest.steps.find_last_where(step => step == :reset_ordered(reset)) is some(at) {
    latest.steps[at] = outcome
  }
}

fn Account.add_step(edit self, step: Step, now: Moment) {
  if edit @interruptions.last() is some(latest) and latest.ended is none {
    latest.steps.push(step)
  } else {
    @interruptions.push(Interruption { began: now, steps: [step] })
  }

  if step is :given_up {
    @state = :given_up
  } else if step is :waiting_for(_) {
    @state = :waiting
  } else if step is :retried or @state is not :given_up {
    @state = :interrupted
  }
}

fn Account.end_interruption(edit self, state: State, now: Moment) {
  if edit @interruptions.last() is some(latest) and latest.ended is none { latest.ended = now }
  @state = state
}
