const port: Place = ["s", "h", "1"]

fn Unit.say(edit self, status: Status?) {
  now = Clock.monotonic()
  _ = @hear(status.map(said => Answer { status: said, at: now, place: port }), now)
}

fn Unit.reboot(edit self, boot_time: Duration) {
  order = Order.request(@begin_soft_reset())
  _ = @finish(order, has_worked: true, now: Clock.monotonic(), timing: Timing {
    boot_time,
    save_timeout: 1m,
  })
}

// How many more polls with this result it takes to freeze, if ten are enough.
fn Unit.polls_to_freeze(take self, status: Status?) -> Int? {
  for count in 1..=10 {
    @say(status)
    if @is_frozen() { return count }
  }

  none
}

test "the boot time ends early once a unit is testing" {
  var unit = Unit("A", port)
  unit.reboot(boot_time: 1h)
  expect unit.polls_to_freeze(none) is none
  unit.say(:testing)
  expect unit.polls_to_freeze(none) == 3
}

test "a pause after a test, a hold or a reset is a new one, and gets three resumes" {
  var unit = Unit("A", port)
  unit.say(:paused)
  expect unit.polls_to_freeze(:paused) == 3

  match each("test", "hold", "reset") {
    "test" => unit.say(:testing)
    "hold" => {
      expect unit.begin_hold(Clock.monotonic(), Timing { boot_time: 0s, save_timeout: 1m })
      unit.release()
    }
    else => unit.reboot(boot_time: 0s)
  }

  expect unit.polls_to_freeze(:paused) == 4
}

test "a unit that's retried and then pauses doesn't freeze a second time" {
  now = Clock.monotonic()
  var unit = Unit("A", port)
  for _ in 0..3 { unit.say(none) }
  expect unit.give_up(now)
  expect unit.retry(now + 1m, Timing { boot_time: 0s, save_timeout: 1m, retry_after: 1m })
  unit.say(:paused)
  for _ in 0..3 { expect unit.hear(none, now) is none }
  expect unit.is_frozen()
}
