// reviver run NIGHT --driver PROGRAM [--plan FILE] [--for DURATION] ...
// reviver report NIGHT
import cli
import error
import io
import sockets
import system
import tasks
import zone { Zone }
import ./driver { Driver }
import ./ledger { Ledger }
import ./night_folder
import ./night_plan { NightPlan }
import ./report
import ./rig { Rig }
import ./unit { Timing }
import ./watch

// Revives frozen headphones on an overnight test rack.
data Reviver { command: Command }

type Command =
  | run(night: cli.File, Run)  // watch the rack, and keep its ledger in the folder NIGHT
  | report(night: cli.File)    // print the morning report from the folder NIGHT

data Run {
  driver: cli.Setting,           // the program that works the rack's hardware
  plan: cli.File?,               // lines of SERIAL PLACE HOURS LIMIT, to replace the night's plan
  length: Period?,               // how long to run, if not until Ctrl-C
  poll_every: Period = 10s,      // how often to poll each unit
  poll_timeout: Period = 5s,     // how long a unit has to answer a poll
  save_timeout: Period = 30s,    // how long a neighbor has to save its place
  boot_time: Period = 30s,       // how long a unit has to come back after a reset
  command_timeout: Period = 1m,  // how long the driver has for a listing, a reset or a resume
  retry_after: Period?,          // how long until a unit that's given up is retried, if ever
}

type Period = Duration where it > 0s, "must be more than 0s"

Reviver is cli.Cli { command as "COMMAND" }

Run is cli.Cli {
  driver as "--driver PROGRAM"
  plan as "--plan FILE"
  length as "--for DURATION"
  poll_every as "--poll-every DURATION"
  poll_timeout as "--poll-timeout DURATION"
  save_timeout as "--save-timeout DURATION"
  boot_time as "--boot-time DURATION"
  command_timeout as "--command-timeout DURATION"
  retry_after as "--retry-after DURATION"
}

fn Run.to_driver(self) -> Driver {
  Driver {
    program: @driver,
    poll_timeout: @poll_timeout,
    save_timeout: @save_timeout,
    command_timeout: @command_timeout,
  }
}

fn Run.to_schedule(self) -> watch.Schedule {
  timing = Timing { boot_time: @boot_time, save_timeout: @save_timeout, retry_after: @retry_after }
  watch.Schedule { poll_every: @poll_every, length: @length else forever, timing }
}

fn run_night(folder: Path, options: Run) {
  // Whatever is set up wrong should fail now, while someone is still there to see it.
  time_zone = zone.local(system.time_zone())
  plan = if options.plan is some(file) { read_plan(file.path()) } else { none }
  _lock = night_folder.lock(folder)
  var so_far = night_folder.load(folder) else Ledger.new()
  if plan is some(latest) { so_far.adopt(latest) }
  with Rig = options.to_driver() {
    _ = rig.list_units()
    night_folder.save(folder, so_far)

    night = watch.run(so_far, options.to_schedule(), latest => {
      // A full disk is no reason to stop watching, and the next save that works has everything.
      night_folder.save(folder, latest) catch e { Log.line("can't save the ledger: {e}") }
    })

    // Winding down after a signal can take longer than `as_cleanup` allows.
    tasks.uncanceled(forever, () => finish_night(folder, night, time_zone))
  }
}

fn read_plan(file: Path) -> NightPlan {
  contents = io.read(file)
  night_plan.parse(contents) catch e { fail error.other("{file.display()}: {e}") }
}

fn finish_night(folder: Path, night: Ledger, time_zone: Zone) {
  night_folder.save(folder, night) catch e {
    print_report(night, time_zone)  // This is the only whole record now.
    fail e
  }

  print_report(night, time_zone)
}

fn report_on(folder: Path) {
  night = night_folder.load(folder) else fail error.other("{folder.display()} has no ledger")
  print_report(night, zone.local(system.time_zone()))
}

fn print_report(night: Ledger, time_zone: Zone) { io.write_stdout(report.text(night, time_zone)) }

fn main() -> u8 {
  reviver = cli.read<Reviver>("reviver") catch e { return cli.report(e) }
  match reviver.command {
    // A signal is the usual way to end a night, so it isn't a failure. A second Ctrl-C kills.
    :run(folder, options) => {
      _ = sockets.until_signal(
        [:int, :term, :hup],
        forever,
        () => run_night(folder.path(), options),
      )
    }
    :report(folder) => report_on(folder.path())
  }

  0
}
