// The night's loop. Each round lists the units, polls them all at once, and decides what to do.
// Orders are carried out in the background, so a slow reset never holds up the rest of the rack.
import queue { Queue }
import system
import tasks
import ./ledger { Ledger, Note }
import ./orders { Order }
import ./outage { Outage }
import ./places { Listing, Place, Serial }
import ./rack { Batch, Rack, Resets }
import ./rig { Reply, Rig }
import ./unit { Answer, Timing }

// This many polls may run at once, and as many orders in each lane. Each is a process, with file
// descriptors.
const max_at_once = 64

pub data Schedule {
  poll_every: Duration,
  length: Duration,  // of the whole night
  timing: Timing,
}

data Outcome { order: Order, has_worked: Bool }

// Orders for retired units have a queue and workers of their own, so that no save or cycle waits
// its turn behind them.
type Lane = ordinary | retired

// No queue needs a limit, since a unit has two orders at most.
shared port Orders = Queue<Order> { handle }
shared port RetiredOrders = Queue<Order> { handle }
shared port Outcomes = Queue<Outcome> { handle }

fn Lane.order_queue(self, take request: queue.Request<Order>) -> queue.Response<Order> {
  match self {
    :ordinary => Orders.handle(request)
    :retired => RetiredOrders.handle(request)
  }
}

fn outcome_queue(take request: queue.Request<Outcome>) -> queue.Response<Outcome> {
  Outcomes.handle(request)
}

type Watch {
  rack: Rack,
  night: Ledger,
  schedule: Schedule,
  next_round: MonotonicTime,
  outage: Outage,
}

// Watches the rack until the night is over or the task is canceled, and returns the ledger. That's
// also passed to `keep` after each round, and before a cycle that counts toward a limit.
pub fn run(take night: Ledger, schedule: Schedule, keep: fn(Ledger)) -> Ledger {
  var watch = Watch {
    rack: Rack.new(night, schedule.timing),
    night,
    schedule,
    next_round: Clock.monotonic(),
    outage: Outage(schedule.timing.save_timeout),
  }

  // A cancel mustn't interrupt an order, or a cycle could end with the power off.
  with Orders = Queue<Order>.new(system.no_limit),
      RetiredOrders = Queue<Order>.new(system.no_limit),
      Outcomes = Queue<Outcome>.new(system.no_limit) {
    _ = tasks.all(
      () => {
        watch.work_until(Clock.monotonic() + schedule.length, keep)
        tasks.uncanceled(forever, () => watch.wind_down(keep))
        for lane in Lane.all { queue.close<Order>(request => lane.order_queue(request)) }
      },
      () => tasks.uncanceled(forever, () => tasks.map(Lane.all, lane => lane.run_workers())),
    )
  }

  watch.night
}

// Returns once its queue is closed and empty.
fn Lane.run_workers(self) {
  tasks.each_index(max_at_once, _ => {
    while queue.pop<Order>(request => @order_queue(request)) is :ok(order) {
      outcome = Outcome { order, has_worked: carry_out(order) }
      if not queue.try_put(outcome_queue, outcome) { panic("outcomes always have room") }
    }
  })
}

fn dispatch(orders: [Order], retired: Set<Serial>) {
  for order in orders {
    lane: Lane = if order.serial() is some(serial) and retired.has(serial) {
      :retired
    } else {
      :ordinary
    }

    if not queue.try_put(request => lane.order_queue(request), order) {
      panic("orders always have room")
    }
  }
}

fn carry_out(order: Order) -> Bool {
  reason = match Rig.carry_out(order) {
    :done => return true
    :failed(message) => message
    :timed_out | :canceled | :malformed => "it was cut short"
  }

  Log.line(system.unquoted_line("{order.words().join(" ")} failed: {reason}"))
  false
}

fn Watch.work_until(edit self, morning: MonotonicTime, keep: fn(Ledger)) {
  while not is_ending(morning) {
    @round(morning, keep)
    sleep_until(min(@next_round, morning))
  }
}

// Call this outside `tasks.uncanceled`, which hides a cancel.
fn is_ending(morning: MonotonicTime) -> Bool { tasks.is_canceled() or Clock.monotonic() >= morning }

// Credits the last of the test time, and sees through any reset that has begun.
fn Watch.wind_down(edit self, keep: fn(Ledger)) {
  // The night is over, so no new reset or retry is ordered.
  claim before Rack.decide(_, _, given) { given is :called_off and Rack.apply_limits called }
  claim Rack.retry never called

  @round_without_resets(keep)
  if not @rack.is_settled() {
    Log.line("stopping once the units that were disturbed are back")
  }

  while not @rack.is_settled() {
    sleep_until(@next_round)
    @round_without_resets(keep)
  }
}

fn Watch.round_without_resets(edit self, keep: fn(Ledger)) {
  now = @survey()
  @act(now, :called_off, keep)
}

// A cancel ends this early.
fn sleep_until(time: MonotonicTime) { _ = tasks.sleep(max(time - Clock.monotonic(), 0s)) }

fn Watch.round(edit self, morning: MonotonicTime, keep: fn(Ledger)) {
  // Nothing is reset unless this very round has listed the units, and sent every poll.
  claim before Rack.decide(_, _, given) {
    if given is :allowed {
      rig.list_units returned _
        and Rack.locate called
        and poll_all returned Polls { are_all_sent: true, .. }
    }
  }

  claim before Rack.decide(_, _, _) { Rack.apply_limits called }

  // Nor is anything reset or retried if the night was ending by the time that the polls were in.
  claim before is_ending(given) { given == morning and poll_all returned _ }
  claim before Rack.decide(_, _, given) { given is not :allowed or last is_ending returned false }
  claim before Rack.retry(_, _) { last is_ending returned false }

  // A poll that's canceled would count as missed, and a canceled save would be lost.
  now = tasks.uncanceled(forever, () => @survey())
  resets: Resets = if is_ending(morning) { :called_off } else { @outage.resets(now) }
  tasks.uncanceled(forever, () => @act(now, resets, keep))
}

// Takes in the outcomes, the listing and the polls. Returns when the last poll had ended.
fn Watch.survey(edit self) -> MonotonicTime {
  @next_round = Clock.monotonic() + @schedule.poll_every

  // Outcomes are taken only here, so that no listing or poll that overlapped a unit's reset
  // counts against it.
  for outcome in queue.drain(outcome_queue) {
    @record(@rack.finish(outcome.order, outcome.has_worked, Clock.monotonic()))
  }

  listing = @list_units()
  polls = poll_all(
    if listing is some(listed) {
      @rack.places_to_poll(listed)
    } else {
      @rack.places_to_poll_blind()
    }
  )

  @record(@rack.greet(listing, polls.answers))
  if listing is some(listed) { @record(@rack.locate(@rack.fill_in(listed, polls.answers))) }
  now = Clock.monotonic()
  @record(@rack.hear(polls.answers, now))
  @outage.record_round(is_blind: listing is none or not polls.are_all_sent, now: now)
  now
}

fn Watch.act(edit self, now: MonotonicTime, resets: Resets, keep: fn(Ledger)) {
  if resets is :allowed { @record(@rack.retry(now)) }
  @send(@decide(now, resets), keep)
}

fn Watch.decide(edit self, now: MonotonicTime, resets: Resets) -> Batch {
  was_holding = @rack.is_holding()
  @rack.apply_limits(@night)
  batch = @rack.decide(now, resets)
  if resets is :called_off and was_holding and not @rack.is_holding() { @outage.record_call_off() }
  batch
}

// Records a batch and starts its orders.
fn Watch.send(edit self, batch: Batch, keep: fn(Ledger)) {
  @record(batch.notes)

  // The count is saved before the cycle starts, or a restart could forget it and pass a limit.
  if batch.notes.any(note => note.news is :cycled_for_others) { keep(@night) }
  dispatch(batch.orders(), @rack.retired())
  keep(@night)
}

// Returns none if the listing failed.
fn Watch.list_units(edit self) -> Listing? {
  rig.list_units() catch e {
    Log.line("{e}")
    @night.record_failed_listing(e.reason.unquoted())
    return none
  }
}

data Polls { answers: Map<Serial, Answer> = Map(), are_all_sent: Bool = true }

fn poll_all(polled: [Place]) -> Polls {
  results = tasks.map(polled, max_tasks: max_at_once, place => {
    result = Rig.poll(place)
    (result, Clock.monotonic())
  })

  var polls = Polls {}
  for index, (result, at) in results {
    match result {
      :answered(Reply { serial, status }) => {
        polls.answers[serial] = Answer { status, at, place: polled[index] }
      }
      :not_sent(reason) => {
        if polls.are_all_sent {
          Log.line(system.unquoted_line("can't send a poll: {reason}"))
        }

        polls.are_all_sent = false
      }
      :silent | :timed_out | :canceled | :malformed => {}
    }
  }

  polls
}

fn Watch.record(edit self, notes: [Note]) {
  now = Clock.now()
  for note in notes {
    state_before = @night.accounts.get(note.serial)?.state
    @night.record(note, now)
    state = @night.accounts[note.serial].state
    match note.news {
      :found(place) => log(note.serial, "found at {places.path_text(place)}")
      :step(step) => log(note.serial, step.label())
      :testing(_) | :paused | :done | :bar_lifted => if state != state_before {
        log(note.serial, state.label)
      }
      :cycled_for_others => {}
    }
  }
}

fn log(serial: Serial, message: Str) { Log.line(system.unquoted_line("{serial}: {message}")) }
