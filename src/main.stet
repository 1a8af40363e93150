// reviver report NIGHT
import cli
import error
import io
import system
import zone
import ./ledger { Ledger }
import ./night_folder
import ./report

// Revives frozen headphones on an overnight test rack.
data Reviver { command: Command }

type Command =
  | report(night: cli.File)  // print the morning report from the folder NIGHT

Reviver is cli.Cli { command as "COMMAND" }

fn print_report(night: Ledger) {
  io.write_stdout(report.text(night, zone.local(system.time_zone())))
}

fn report_on(folder: Path) {
  night = night_folder.load(folder) else fail error.other("{folder.display()} has no ledger")
  print_report(night)
}

fn main() -> u8 {
  reviver = cli.read<Reviver>("reviver") catch e { return cli.report(e) }
  match reviver.command {
    :report(folder) => report_on(folder.path())
  }

  0
}
