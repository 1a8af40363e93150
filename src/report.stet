// The morning report: a table of the units, the story of each interruption, and any trouble with
// the listing.
import time
import unicode
import zone { Zone }
import ./ledger { FailedListings, Interruption, Ledger }
import ./night_plan { Hours, NeededHours }
import ./places

pub fn text(night: Ledger, time_zone: Zone) -> Text {
  var summary: List<List<Text>> = [["SERIAL", "PLACE", "VALID HOURS", "INTERRUPTIONS", "STATE"]]
  if night.plan is not none { summary[0].append(["NEEDED", "RESULT"]) }
  var details: List<List<Text>> = [["SERIAL", "INTERRUPTED AT", "FOR", "WHAT HAPPENED"]]
  for serial in night.accounts.keys().sorted() {
    account = night.accounts[serial]
    var row: List<Text> = [
      serial,
      places.path_text(account.place),
      hours_text(account.valid_time),
      "{account.interruptions.size}",
      account.state.label,
    ]

    if night.plan is some(plan) {
      needed = plan.get(serial)?.hours
      row.append([
        needed.map(hours => hours.text()) else "-",
        outcome(account.valid_time, needed).label(),
      ])
    }

    summary.push(row)

    for interruption in account.interruptions {
      details.push([
        serial,
        time_zone.format("%Y-%m-%d %H:%M:%S", interruption.began),
        length_text(interruption),
        interruption.steps.map(step => step.label()).join(", "),
      ])
    }
  }

  var report = unicode.format_table(summary, [:left, :left, :right, :right, :left, :right])
  if details.size > 1 {
    report.add("\n{unicode.format_table(details, [:left, :left, :right])}")
  }

  if night.failed_listings is some(failed) { report.add("\n{failed_listings_text(failed)}\n") }
  report
}

fn failed_listings_text(failed: FailedListings) -> Text {
  rounds = if failed.rounds == 1 { "1 round" } else { "{failed.rounds} rounds" }
  "The listing failed in {rounds}, so resets had to wait. Last reason: {failed.last_reason}"
}

fn hours_text(valid_time: Duration) -> Text { night_plan.hours_in(valid_time).text() }

type Outcome = met | short(by: Hours) | unplanned

fn outcome(valid_time: Duration, needed: NeededHours?) -> Outcome {
  claim (result is :unplanned) == (needed is none)
  claim if needed is some(hours) { (result is :met) == night_plan.is_enough(valid_time, hours) }

  shortfall = (needed else return :unplanned) - night_plan.hours_in(valid_time)
  if shortfall > 0 { :short(shortfall) } else { :met }
}

fn Outcome.label(self) -> Text {
  match self {
    :met => "met"
    :short(hours) => "short by {hours}"
    :unplanned => "unplanned"
  }
}

fn length_text(interruption: Interruption) -> Text {
  ended = interruption.ended else return "not over"
  time.format_duration((ended - interruption.began).round_down(1s))
}
