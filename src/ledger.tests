// Records one note each minute, starting at minute 0.
fn ledger_of(notes: [(Serial, News)]) -> Ledger {
  var ledger = Ledger.new()
  for index, (serial, news) in notes { ledger.record(Note { serial, news }, minute(index)) }
  ledger
}

fn minute(count: Int) -> Moment { Moment.epoch() + 1m * count }

test "two units that swap ports keep their own time" {
  ledger = ledger_of([
    ("A", :found(["s", "1"])),
    ("B", :found(["s", "2"])),
    ("A", :testing(1h)),
    ("A", :found(["s", "2"])),
    ("B", :found(["s", "1"])),
    ("A", :testing(2h)),
    ("B", :testing(5m)),
  ])

  expect ledger.accounts["A"] == Account { place: ["s", "2"], state: :testing, valid_time: 3h }
  expect ledger.accounts["B"] == Account { place: ["s", "1"], state: :testing, valid_time: 5m }
}

test "an interruption lasts until the unit is testing again" {
  ledger = ledger_of([
    ("A", :found(["s", "1"])),
    ("A", :paused),
    ("A", :testing(0s)),
    ("A", :step(:froze)),
    ("A", :step(:reset_ordered(:soft))),
    ("A", :step(:reset(:soft))),
    ("A", :paused),
    ("A", :testing(0s)),
    ("A", :paused),
  ])

  expect ledger.accounts["A"].state == :interrupted
  expect ledger.accounts["A"].interruptions == [
    Interruption { began: minute(3), ended: minute(7), steps: [:froze, :reset(:soft)] },
    Interruption { began: minute(8), steps: [:stopped] },
  ]
}

test "a ledger reads back as it was saved" {
  ledger = ledger_of([
    ("A", :found(["s", "1"])),
    ("A", :testing(1500ms)),
    ("A", :step(:reset_ordered(:hub))),
    ("A", :step(:reset(:hub))),
    ("A", :step(:given_up)),
  ])

  expect json.decode_saved<Ledger>(json.encode(ledger)) == ledger
}
