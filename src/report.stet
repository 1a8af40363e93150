// The morning report: a table of the units, the story of each interruption, and any trouble with
// the listing.
import time
import unicode
import zone { Zone }
import ./ledger { FailedListings, Interruption, Ledger }
import ./places

pub fn text(night: Ledger, time_zone: Zone) -> Text {
  var summary: List<List<Text>> = [["SERIAL", "PLACE", "VALID HOURS", "INTERRUPTIONS", "STATE"]]
  var details: List<List<Text>> = [["SERIAL", "INTERRUPTED AT", "FOR", "WHAT HAPPENED"]]
  for serial in night.accounts.keys().sorted() {
    account = night.accounts[serial]
    summary.push([
      serial,
      places.path_text(account.place),
      hours_text(account.valid_time),
      "{account.interruptions.size}",
      account.state.label,
    ])

    for interruption in account.interruptions {
      details.push([
        serial,
        time_zone.format("%Y-%m-%d %H:%M:%S", interruption.began),
        length_text(interruption),
        interruption.steps.map(step => step.label()).join(", "),
      ])
    }
  }

  var report = unicode.format_table(summary, [:left, :left, :right, :right])
  if details.size > 1 {
    report.add("\n{unicode.format_table(details, [:left, :left, :right])}")
  }

  if night.failed_listings is some(failed) { report.add("\n{failed_listings_text(failed)}\n") }
  report
}

fn failed_listings_text(failed: FailedListings) -> Text {
  rounds = if failed.rounds == 1 { "1 round" } else { "{failed.rounds} rounds" }
  "The listing failed in {rounds}, so resets had to wait. Last reason: {failed.last_reason}"
}

// Rounds down, so that a unit never seems to have reached a target that it missed.
fn hours_text(valid_time: Duration) -> Text {
  thousandths = valid_time / (1h / 1000)
  "{thousandths / 1000}.{(thousandths % 1000).zero_pad(3)}"
}

fn length_text(interruption: Interruption) -> Text {
  ended = interruption.ended else return "not over"
  time.format_duration((ended - interruption.began).round_down(1s))
}
