// What the other files in this folder share, to play whole nights on a simulated rack in simulated
// time. Each night is judged by the referee, except those that call `watch.run` or `watch_for`.
import sim
import tasks
import ../fake_rig { FakeRig }
import ../ledger { Account, Ledger, Step }
import ../night_plan
import ../places { Serial }
import ../referee
import ../rig { Rig }
import ../unit { Timing }
import ../watch { Schedule }

// Each test provides its own. This only tells the helpers which fake that is.
with Rig = five_units()

// A, B and C share a hub. D is on another hub of their strip, and E is on another strip.
pub fn five_units() -> FakeRig { FakeRig("A s/h/1, B s/h/2, C s/h/3, D s/g/1, E t/h/1") }

pub const hour_long = Schedule {
  poll_every: 10s,
  length: 1h,
  timing: Timing { boot_time: 30s, save_timeout: 1m },
}

pub fn retrying(after: Duration, length: Duration = 1h) -> Schedule {
  Schedule { ..hour_long, length, timing: Timing { ..hour_long.timing, retry_after: after } }
}

// The row of a unit that nothing revives, on a hub.
pub const whole_climb = "froze, soft reset, port cycle, hub cycle, strip cycle, given up"

// Commas separate the lines of the plan.
pub fn planned(lines: Str, take night: Ledger = Ledger.new()) -> Ledger {
  night.adopt(night_plan.parse(lines.replace(",", "\n")) catch e { panic("bad test plan: {e}") })
  night
}

// Commas separate the lines of the listing.
pub fn set_rack(lines: Str) { Rig.units = FakeRig(lines).units }

// A slow order outlasts a round.
pub fn set_slow_orders(is_slow: Bool) {
  Rig.order_time_ms = if is_slow { 12_000 } else { 0 }
}

pub fn wait(time: Duration) { _ = tasks.sleep(time) }

// A story that's halfway between two rounds stays so, and goes on 5 s after the order.
pub fn wait_for_order(order: Str) {
  while not Rig.orders.has(order) { wait(10s) }
}

// The steps of each of a unit's interruptions.
pub fn history(night: Ledger, serial: Str) -> List<Text> {
  night.accounts[serial].interruptions.map(each => each.steps.map(step => step.label()).join(", "))
}

pub fn steps_of(night: Ledger, serial: Str) -> List<Step> {
  night.accounts[serial].interruptions.flat_map(each => copy each.steps)
}

// Of an hour-long night.
pub fn time_lost(night: Ledger, serial: Str) -> Duration { 1h - night.accounts[serial].valid_time }

pub fn is_untouched(night: Ledger, serial: Str) -> Bool {
  history(night, serial).is_empty() and time_lost(night, serial) == 0s
}

// Returns none once the unit has its hours.
pub fn limit_of(night: Ledger, serial: Str) -> Int? {
  goal = try night.plan?.get(serial)
  if night.accounts[serial].valid_time < 3600ms * goal.hours.units { goal.limit } else { none }
}

// A refereed night whose story begins after ten minutes, halfway between two rounds.
pub fn night_with(
  start: Ledger = Ledger.new(),
  schedule: Schedule = hour_long,
  story: concurrent fn(),
) -> Ledger {
  (night, _) = refereed_night(start, schedule, () => {
    wait(10m)
    story()
  })

  night
}

// The story begins halfway between the first two rounds. Returns the ledger and the story's result.
pub fn refereed_night<T>(
  start: Ledger,
  schedule: Schedule,
  story: concurrent fn() -> T,
) -> (Ledger, T) {
  sim.set_max_delay(0ms)
  (night, outcome) = tasks.all(
    () => run_for_referee(start, schedule),
    () => {
      wait(5s)
      story()
    },
  )

  expect_fair_play(night, schedule.timing)
  (night, outcome)
}

// A night with no story and no referee, which may carry on from an earlier one.
pub fn watch_for(length: Duration, take so_far: Ledger) -> Ledger {
  sim.set_max_delay(0ms)
  watch.run(so_far, Schedule { ..hour_long, length }, _ => {})
}

// It notes the round in which a row gains `froze`, `given up`, `waiting for` or `retried`.
fn run_for_referee(start: Ledger, schedule: Schedule) -> Ledger {
  var steps_seen = Map<Serial, Int>()
  watch.run(start, schedule, night => {
    for serial, account in night.accounts {
      if account.state is :testing | :done { continue }
      steps = steps_of(night, serial)
      for step in steps[replace(edit steps_seen.get_or_insert(serial, 0), steps.size)..] {
        if step is :froze { Rig.rounds[Rig.rounds.size - 1].froze.push(serial) }
        if step is :given_up { Rig.rounds[Rig.rounds.size - 1].given_up.push(serial) }
        if step is :waiting_for(_) { Rig.rounds[Rig.rounds.size - 1].waiting.push(serial) }
        if step is :retried { Rig.rounds[Rig.rounds.size - 1].retried.push(serial) }
      }
    }
  })
}

// Every order was called for, every unit has at least the time that its answers earned it, and its
// rows show each of its resets as the hardware took it. None is put through more than its limit.
fn expect_fair_play(night: Ledger, timing: Timing) {
  verdict = referee.judge(Rig.rounds, timing, night.plan else Map())
  expect verdict.fouls == []
  for serial, record in verdict.records {
    expect night.accounts[serial].valid_time >= record.time_owed

    labels = steps_of(night, serial).map(step => step.label())
    shown = labels.filter(label => label.contains("reset") or label.contains("cycle"))
    expect shown == (verdict.resets.get(serial) else [])
    expect (night.accounts[serial].state == :done) == record.is_done
    expect night.accounts[serial].state != :missing
    for row in night.accounts[serial].interruptions { expect_reasons(row.steps) }

    count = night.accounts[serial].cycles_for_others
    shared = shown.count(label => label.starts_with("hub") or label.starts_with("strip"))
    expect (verdict.cycles_for_others.get(serial) else 0) <= count <= shared
    if limit_of(night, serial) is some(limit) { expect count <= limit }
  }

  for serial, absentee in verdict.missing {
    expect night.accounts[serial] == Account { place: absentee.place, state: :missing }
  }
}

// A row has one `froze` at most. Before that, all it may show is what it went through for others.
fn expect_reasons(steps: [Step]) {
  expect steps.count(step => step is :froze) <= 1
  var is_ready = false
  for step in steps[..steps.find(:froze) else steps.size] {
    if step is :reset_ordered(reset) | :reset(reset) | :reset_failed(reset) {
      expect is_ready and reset != :soft
    } else {
      expect step is :stopped | :asked_to_save | :saved | :save_timed_out
    }

    is_ready = step is :saved | :save_timed_out
  }
}
