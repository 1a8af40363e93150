// Reaches the hardware by running the operator's driver program. README.md has its commands.
import cli
import exec { any_argument }
import tasks
import ./orders { Order }
import ./places { Listing, Place, Serial }
import ./rig { Reply, Rig }
import ./unit { Status }

pub data Driver {
  program: cli.Setting,
  poll_timeout: Duration,
  save_timeout: Duration,
  command_timeout: Duration,
}

pub Driver is Rig {
  fn list(self) -> Rig.list {
    :listed(@read_listing() catch e { return :failed("{e}") })
  }

  fn poll(self, place: Place) -> Rig.poll {
    output = @ask(["poll", places.path_text(place)], @poll_timeout) catch e {
      return if e.result.status is :not_runnable | :failed(_) { :not_sent("{e}") } else { :silent }
    }

    :answered(parse_reply(output) else return :silent)
  }

  fn carry_out(self, order: Order) -> Rig.carry_out {
    is_save = order is :request(request) and request.verb is :save
    timeout = if is_save { @save_timeout } else { @command_timeout }
    _ = @ask(order.words(), timeout) catch e { return :failed("{e}") }
    :done
  }
}

fn Driver.read_listing(self) -> Listing { places.parse_listing(@call(["list"], @command_timeout)) }

// For a poll or an order, which has worked if it exits with 0. A listing is held to more, since one
// that's cut short would leave out a neighbor.
fn Driver.ask(self, arguments: [Text], timeout: Duration) -> Text {
  @call(arguments, timeout) catch e {
    if e.result.status is not :exited(0) { fail e }
    e.result.unchecked_output.utf8_lossy()
  }
}

// Returns what the driver printed. Fails unless it exits with 0 in time, and that's all of it, in
// UTF-8.
fn Driver.call(self, arguments: [Text], timeout: Duration) -> Text {
  command: Command = "{@program.setting()} {any_argument(arguments)}"

  // A helper that the driver leaves running is neither waited for nor killed.
  stop = exec.StopOptions { read_after: 1s }
  last_try = Clock.monotonic() + @command_timeout
  loop {
    return exec.output(command, timeout: timeout, stop: stop) catch e {
      // It never started, and there will be file descriptors again when other commands have ended.
      is_crowded = e.result.status is :failed(:too_many) and Clock.monotonic() < last_try
      if is_crowded and tasks.sleep(50ms) is :woke { continue }
      fail e
    }
  }
}

fn parse_reply(output: Str) -> Reply? {
  [serial, status] = output.words().list() else return none
  Reply { serial: try Serial.of(serial), status: try Status.from_name(status) }
}

expect parse_reply("HP-1 testing\n") == Reply { serial: "HP-1", status: :testing }
expect ["", "testing", "HP-1 busy", "HP-1 done twice"].all(output => parse_reply(output) is none)
