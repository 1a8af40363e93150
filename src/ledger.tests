// Records one note each minute, starting at minute 0.
fn ledger_of(notes: [(Serial, News)]) -> Ledger {
  var ledger = Ledger.new()
  for index, (serial, news) in notes { ledger.record(Note { serial, news }, minute(index)) }
  ledger
}

fn minute(count: Int) -> Moment { Moment.epoch() + 1m * count }

test "two units that swap ports keep their own time" {
  ledger = ledger_of([
    ("A", :found(["s", "1"])),
    ("B", :found(["s", "2"])),
    ("A", :testing(1h)),
    ("A", :found(["s", "2"])),
    ("B", :found(["s", "1"])),
    ("A", :testing(2h)),
    ("B", :testing(5m)),
  ])

  expect ledger.accounts["A"] == Account { place: ["s", "2"], state: :testing, valid_time: 3h }
  expect ledger.accounts["B"] == Account { place: ["s", "1"], state: :testing, valid_time: 5m }
}

test "an interruption lasts until the unit is testing again" {
  ledger = ledger_of([
    ("A", :found(["s", "1"])),
    ("A", :paused),
    ("A", :testing(0s)),
    ("A", :step(:froze)),
    ("A", :step(:reset_ordered(:soft))),
    ("A", :step(:reset(:soft))),
    ("A", :paused),
    ("A", :testing(0s)),
    ("A", :paused),
  ])

  expect ledger.accounts["A"].state == :interrupted
  expect ledger.accounts["A"].interruptions == [
    Interruption { began: minute(3), ended: minute(7), steps: [:froze, :reset(:soft)] },
    Interruption { began: minute(8), steps: [:stopped] },
  ]
}

test "a retry carries on the same interruption, and the unit is no longer given up" {
  steps: List<Step> = [:froze, :given_up, :retried, :reset_ordered(:soft), :given_up, :retried]
  var ledger = ledger_of([("A", :found(["s", "1"]))])
  for step in steps {
    ledger.record(Note { serial: "A", news: :step(step) }, minute(1))
    expect ledger.accounts["A"].state == if step is :given_up { :given_up } else { :interrupted }
  }

  expect ledger.accounts["A"].interruptions == [Interruption { began: minute(1), steps }]
  expect json.decode_saved<Ledger>(json.encode(ledger)) == ledger
}

test "a ledger reads back as it was saved" {
  ledger = ledger_of([
    ("A", :found(["s", "1"])),
    ("A", :testing(1500ms)),
    ("A", :step(:reset_ordered(:hub))),
    ("A", :step(:reset(:hub))),
    ("A", :step(:given_up)),
  ])

  expect json.decode_saved<Ledger>(json.encode(ledger)) == ledger
}

test "what's done to a missing unit is no interruption, even if it ends once the unit is found" {
  var ledger = Ledger.new()
  ledger.adopt(night_plan.parse("A s/1 8 -"))
  for step in [Step.froze, :reset_ordered(:port)] {
    ledger.record(Note { serial: "A", news: :step(step) }, minute(0))
  }

  expect ledger.accounts["A"] == Account { place: ["s", "1"], state: :missing }
  ledger.record(Note { serial: "A", news: :found(["s", "2"]) }, minute(1))
  ledger.record(Note { serial: "A", news: :step(:reset(:port)) }, minute(2))
  expect ledger.accounts["A"] == Account { place: ["s", "2"], state: :not_started }
}

test "a later plan forgets or moves only the units that are missing, and is saved" {
  var ledger = ledger_of([("A", :found(["s", "1"])), ("B", :found(["s", "2"]))])
  ledger.adopt(night_plan.parse("A s/1 8 -\nY s/3 8 -\nZ s/4 8 -"))
  ledger.adopt(night_plan.parse("B s/5 7.5 2\nZ s/6 8 -"))
  expect ledger.accounts.map((serial, account) => "{serial} {account.place[1]}")
    == ["A 1", "B 2", "Z 6"]
  expect json.decode_saved<Ledger>(json.encode(ledger)) == ledger
}

test "a ledger from before the count has its cycles for others worked out from its rows" {
  (steps, count) = each(
    (`"asked_to_save","saved",{"reset":"hub"}`, 1),
    (`"asked_to_save","save_timed_out",{"reset_failed":"strip"}`, 1),
    (
      `"asked_to_save","saved",{"reset":"hub"},"asked_to_save","saved",{"reset_ordered":"strip"}`,
      2,
    ),
    (`"asked_to_save","saved",{"reset":"hub"},"froze",{"reset":"strip"}`, 1),
    (
      `"froze",{"reset":"soft"},"asked_to_save","save_timed_out",{"reset":"hub"},{"reset":"strip"}`,
      1,
    ),
    (`"asked_to_save","save_timed_out",{"reset":"port"}`, 0),
    (`"asked_to_save","saved"`, 0),
    (`"froze",{"reset":"hub"}`, 0),
  )

  row = `{"began":"2027-01-07T01:00:00Z","steps":[` + steps + "]}"
  saved = `{"accounts":{"A":{"place":["s","1"],"interruptions":[` + "{row},{row}" + "]}}}"
  ledger = json.decode_saved<Ledger>(saved)
  expect ledger.accounts["A"].cycles_for_others == 2 * count
  expect json.decode_saved<Ledger>(json.encode(ledger)) == ledger
}
