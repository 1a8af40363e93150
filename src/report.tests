import ./ledger { Note }

test "hours are rounded down" {
  expect [0s, 90m, 8h - 1ms, 100h].map(valid_time => hours_text(valid_time))
    == ["0.000", "1.500", "7.999", "100.000"]
}

test "the report lists units by serial number, with their interruptions in local time" {
  var night = Ledger.new()
  start = Moment.epoch() + 22h
  night.record(Note { serial: "HP-2", news: :found(["s", "h", "1"]) }, start)
  night.record(Note { serial: "HP-1", news: :found(["s", "h", "2"]) }, start)
  night.record(Note { serial: "HP-1", news: :step(:froze) }, start)
  night.record(Note { serial: "HP-1", news: :step(:reset_ordered(:soft)) }, start)
  night.record(Note { serial: "HP-1", news: :step(:reset(:soft)) }, start)
  night.record(Note { serial: "HP-1", news: :testing(0s) }, start + 75.5s)
  night.record(Note { serial: "HP-1", news: :testing(450m) }, start + 8h)
  night.record(Note { serial: "HP-2", news: :step(:asked_to_save) }, start + 8h)

  expect text(night, zone.parse_posix("CET-1") else panic("that's a zone")) == """
    SERIAL  PLACE  VALID HOURS  INTERRUPTIONS  STATE
    HP-1    s/h/2        7.500              1  testing
    HP-2    s/h/1        0.000              1  interrupted

    SERIAL  INTERRUPTED AT            FOR  WHAT HAPPENED
    HP-1    1970-01-01 23:00:00     1m15s  froze, soft reset
    HP-2    1970-01-02 07:00:00  not over  asked to save

    """
}

test "trouble with the listing comes last, after the interruptions" {
  var night = Ledger.new()
  night.record(Note { serial: "A", news: :found(["s", "1"]) }, Moment.epoch())
  night.record(Note { serial: "A", news: :step(:froze) }, Moment.epoch())
  for round in 1..=1200 { night.record_failed_listing("reason {round}") }

  expect text(night, zone.parse_posix("UTC0") else panic("that's a zone")) == """
    SERIAL  PLACE  VALID HOURS  INTERRUPTIONS  STATE
    A       s/1          0.000              1  interrupted

    SERIAL  INTERRUPTED AT            FOR  WHAT HAPPENED
    A       1970-01-01 00:00:00  not over  froze

    The listing failed in 1200 rounds, so resets had to wait. Last reason: reason 1200

    """
}
