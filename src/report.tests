import ./ledger { Note }

test "hours are rounded down" {
  expect [0s, 90m, 8h - 1ms, 100h].map(valid_time => hours_text(valid_time))
    == ["0.000", "1.500", "7.999", "100.000"]
}

test "the report lists units by serial number, with their interruptions in local time" {
  var night = Ledger.new()
  start = Moment.epoch() + 22h
  night.record(Note { serial: "HP-2", news: :found(["s", "h", "1"]) }, start)
  night.record(Note { serial: "HP-1", news: :found(["s", "h", "2"]) }, start)
  night.record(Note { serial: "HP-1", news: :step(:froze) }, start)
  night.record(Note { serial: "HP-1", news: :step(:reset_ordered(:soft)) }, start)
  night.record(Note { serial: "HP-1", news: :step(:reset(:soft)) }, start)
  night.record(Note { serial: "HP-1", news: :testing(0s) }, start + 75.5s)
  night.record(Note { serial: "HP-1", news: :testing(450m) }, start + 8h)
  night.record(Note { serial: "HP-2", news: :step(:asked_to_save) }, start + 8h)

  expect text(night, zone.parse_posix("CET-1") else panic("that's a zone")) == """
    SERIAL  PLACE  VALID HOURS  INTERRUPTIONS  STATE
    HP-1    s/h/2        7.500              1  testing
    HP-2    s/h/1        0.000              1  interrupted

    SERIAL  INTERRUPTED AT            FOR  WHAT HAPPENED
    HP-1    1970-01-01 23:00:00     1m15s  froze, soft reset
    HP-2    1970-01-02 07:00:00  not over  asked to save

    """
}

test "trouble with the listing comes last, after the interruptions" {
  var night = Ledger.new()
  night.record(Note { serial: "A", news: :found(["s", "1"]) }, Moment.epoch())
  night.record(Note { serial: "A", news: :step(:froze) }, Moment.epoch())
  for round in 1..=1200 { night.record_failed_listing("reason {round}") }

  expect text(night, zone.parse_posix("UTC0") else panic("that's a zone")) == """
    SERIAL  PLACE  VALID HOURS  INTERRUPTIONS  STATE
    A       s/1          0.000              1  interrupted

    SERIAL  INTERRUPTED AT            FOR  WHAT HAPPENED
    A       1970-01-01 00:00:00  not over  froze

    The listing failed in 1200 rounds, so resets had to wait. Last reason: reason 1200

    """
}

fn night_of(plan: Str, valid_times: [(Text, Duration)]) -> Ledger {
  var night = Ledger.new()
  night.adopt(night_plan.parse(plan))
  for (name, valid_time) in valid_times {
    serial = places.Serial.of(name) else panic("that's a serial number")
    night.record(Note { serial, news: :found(["s", serial]) }, Moment.epoch())
    night.record(Note { serial, news: :testing(valid_time) }, Moment.epoch())
  }

  night
}

test "with a plan, each unit is shown beside what it needed" {
  plan = "A s/1 8 -\nB s/2 8 -\nD s/4 100.5 0\nE s/5 0.001 1"
  night = night_of(plan, [("A", 8h), ("B", 8h - 1ms), ("C", 1h), ("E", 9h)])
  expect text(night, zone.parse_posix("UTC0") else panic("that's a zone")) == """
    SERIAL  PLACE  VALID HOURS  INTERRUPTIONS  STATE     NEEDED  RESULT
    A       s/A          8.000              0  testing    8.000  met
    B       s/B          7.999              0  testing    8.000  short by 0.001
    C       s/C          1.000              0  testing        -  unplanned
    D       s/4          0.000              0  missing  100.500  short by 100.500
    E       s/E          9.000              0  testing    0.001  met

    """
}

test "a plan with no units is still a plan" {
  report = text(night_of("", [("A", 1h)]), zone.parse_posix("UTC0") else panic("that's a zone"))
  expect report.ends_with("testing       -  unplanned\n")
}
