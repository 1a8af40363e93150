// These tests run the real main on a simulated machine.
import exec { Script }
import json
import server/scenarios {
  CommandResult, power_loss, read_file, run_command, set_disk_fault, start_command, wait,
  write_file,
}
import ./places

with scenarios

// --- Helpers: the driver ---

fn script_driver(arguments: [Text], output: Str) {
  Exec.register("rig", Script { steps: [:stdout(output)] }, arguments)
}

fn script_failure(arguments: [Text]) { Exec.register("rig", Script { code: 1 }, arguments) }

// The command works, but takes this long.
fn script_delay(arguments: [Text], length: Duration) {
  Exec.register("rig", Script { steps: [:sleep(length)] }, arguments)
}

// The driver lists these lines, no poll is answered, and every order works.
fn script_silent_rack(listing: Str) {
  script_driver(["list"], listing)
  script_failure(["poll"])
  for command in ["save", "resume", "soft-reset", "cycle-port", "cycle-hub", "cycle-strip"] {
    script_driver([command], "")
  }
}

// The driver lists these lines, each of those units is testing, and every order works.
fn script_rack(listing: Str) {
  script_silent_rack(listing)
  for serial, place in places.parse_listing(listing) {
    script_driver(["poll", places.path_text(place)], "{serial} testing\n")
  }
}

fn wait_for_call(words: Str) {
  while not Exec.calls.any(call => call[1..].join(" ") == words) { wait(10ms) }
}

// --- Helpers: an earlier run's ledger ---

// An entry of a ledger from before plans, as that version wrote it.
fn old_account(
  serial: Str,
  place: Str,
  state: Str,
  valid_time: Duration,
  interruptions: Str = "",
) -> Text {
  names = json.encode(place.split('/').map(name => "{name}"))
  "\"{serial}\":\{\"place\":{names},\"state\":\"{state}\",\"valid_ms\":{valid_time.ms()},"
    + "\"interruptions\":[{interruptions}]}"
}

// Its interruption is still open, so its row has the same time in every run.
fn stopped_account(serial: Str, place: Str, valid_time: Duration = 0s) -> Text {
  old_account(
    serial,
    place,
    "interrupted",
    valid_time,
    `{"began":"2027-01-07T01:00:00Z","steps":["stopped"]}`,
  )
}

fn write_ledger(accounts: [Text]) {
  write_file("night/ledger.json", `{"accounts":{` + accounts.join(",") + "}}")
}

// --- Helpers: running a night, and its report ---

fn with_tool(scene: fn()) { scenarios.run(main, autostart: false, scene) }

// The driver has two units, which are testing.
fn with_rack(scene: fn()) {
  with_tool(() => {
    script_rack("A s/h/1\nB s/h/2\n")
    scene()
  })
}

// An earlier run left these units interrupted. They're listed and silent, and every order works.
fn with_stopped_units(listing: Str, scene: fn()) {
  with_tool(() => {
    listed = places.parse_listing(listing)
    write_ledger(listed.map((serial, place) => stopped_account(serial, places.path_text(place))))
    script_silent_rack(listing)
    scene()
  })
}

// A night of rounds that are 100 ms apart.
fn quick_night(options: Str) -> Text {
  "run night --driver rig --poll-every 100ms --boot-time 100ms --save-timeout 300ms {options}"
}

fn report_of(command: Str) -> Text {
  night = run_command(command)
  expect night.exit_code == 0 and night.stdout == run_command("report night").stdout
  night.stdout
}

// A unit's valid time in the saved ledger, to the nearest round of polls.
fn saved_time(serial: Str) -> Duration {
  saved = read_file("night/ledger.json") else panic("there's no ledger")
  night = json.try_decode<Ledger>(saved) else panic("the ledger is damaged")
  (night.accounts[serial].valid_time + 5s).round_down(10s)
}

// What a report says of one unit. If it had a `stopped_account`, `steps` are those added since.
data Row { serial: Text, place: Text, state: Text, hours: Text, steps: Text? }

fn stopped_row(serial: Str, place: Str, state: Str, steps: Str) -> Row {
  Row { serial, place, state, hours: "0.000", steps: copy steps }
}

// The report of a night with no plan.
fn report_with(rows: [Row]) -> Text {
  width = max("PLACE".size, rows.map(row => row.place.size).max() else 0)
  var summary = "SERIAL  {"PLACE".pad_end(width)}  VALID HOURS  INTERRUPTIONS  STATE\n"
  var details = "SERIAL  INTERRUPTED AT            FOR  WHAT HAPPENED\n"
  for Row { serial, place, state, hours, steps } in rows {
    count = if steps is none { 0 } else { 1 }
    summary.add(
      "{serial}       {place.pad_end(width)}        {hours}              {count}  {state}\n"
    )
    if steps is some(added) {
      details.add("{serial}       2027-01-07 01:00:00  not over  stopped by itself, {added}\n")
    }
  }

  "{summary}\n{details}"
}

// --- The report command ---

test "report prints a saved night" {
  with_tool(() => {
    write_file(
      "night/ledger.json",
      `{"accounts":{"A":{"place":["s","h","1"],"state":"done","valid_ms":5400000}}}`,
    )

    expect run_command("report night") == CommandResult {
      stdout: """
        SERIAL  PLACE  VALID HOURS  INTERRUPTIONS  STATE
        A       s/h/1        1.500              0  done

        """,
    }
  })
}

test "report sorts an old ledger by serial number, and rounds its hours and lengths down" {
  with_tool(() => {
    write_file(
      "night/ledger.json",
      `{"accounts":{"B":{"place":["s","h","2"],"state":"interrupted","valid_ms":3599,`
        + `"interruptions":[{"began":"2027-01-07T05:00:00Z",`
        + `"steps":["asked_to_save","save_timed_out",{"reset_ordered":"hub"}]}]},`
        + `"A":{"place":["s","h","1"],"state":"done","valid_ms":28799999,"interruptions":[`
        + `{"began":"2027-01-07T01:00:00Z","ended":"2027-01-07T01:01:15.900Z",`
        + `"steps":["froze",{"reset":"soft"}]},`
        + `{"began":"2027-01-07T02:00:00Z","ended":"2027-01-07T02:00:20Z","steps":["stopped"]}]},`
        + `"C":{"place":["t","1"],"state":"not_started","valid_ms":0,"interruptions":[]}}}`,
    )

    expect run_command("report night") == CommandResult {
      stdout: """
        SERIAL  PLACE  VALID HOURS  INTERRUPTIONS  STATE
        A       s/h/1        7.999              2  done
        B       s/h/2        0.000              1  interrupted
        C       t/1          0.000              0  not started

        SERIAL  INTERRUPTED AT            FOR  WHAT HAPPENED
        A       2027-01-07 01:00:00     1m15s  froze, soft reset
        A       2027-01-07 02:00:00       20s  stopped by itself
        B       2027-01-07 05:00:00  not over  asked to save, save timed out, hub cycle ordered

        """,
    }
  })
}

test "report refuses a ledger that's missing or damaged" {
  with_tool(() => {
    missing = run_command("report night")
    expect missing.exit_code == 1 and missing.stderr.contains("has no ledger")

    write_file("night/ledger.json", `{"accounts":`)
    damaged = run_command("report night")
    expect damaged.exit_code == 1 and damaged.stderr.contains("is damaged")
  })
}

// --- Starting a night ---

test "run doesn't start with a bad option, a bad listing or a damaged ledger" {
  with_rack(() => {
    expect run_command("run night --driver rig --for 1s --poll-every 0s").exit_code == 2

    write_file("old/ledger.json", "[")
    expect run_command("run old --driver rig --for 1s").exit_code == 1
    expect read_file("old/ledger.json") == "["

    script_driver(["list"], "A s/h/1\nA s/h/2\n")
    twins = run_command("run night --driver rig --for 1s")
    expect twins.exit_code == 1 and twins.stderr.contains("is at two places")
  })
}

test "run names the place that's listed twice, and prints no report" {
  with_rack(() => {
    script_driver(["list"], "A s/h/1\nB s/h/1\n")
    night = run_command(quick_night("--for 1s"))
    expect night.exit_code == 1 and night.stdout == "" and night.stderr.contains("s/h/1")
  })
}

test "run says that a ledger which is cut short is damaged, and prints no report" {
  with_rack(() => {
    write_file("night/ledger.json", `{"accounts":`)
    night = run_command(quick_night("--for 1s"))
    expect night.exit_code == 1 and night.stdout == "" and night.stderr.contains("damaged")
  })
}

test "--retry-after has to be more than 0s" {
  with_rack(() => {
    night = run_command(quick_night("--for 1s --retry-after 0s"))
    expect night.exit_code == 2 and night.stdout == "" and night.stderr.contains("more than 0s")
  })
}

test "a bad or absent plan is an error, before the driver is run or the ledger changed" {
  with_rack(() => {
    ledger = `{"accounts":{"A":{"place":["s","h","1"]}}}`
    write_file("night/ledger.json", ledger)
    write_file("plan", "# tonight\nA s/h/1 8 -\n\nB s/h/2 7.1234 0\n")
    (file, complaint) = each(("plan", "line 4"), ("absent", "no such file"))
    night = run_command(quick_night("--for 300ms --plan {file}"))
    expect night.exit_code == 1 and night.stdout == "" and night.stderr.contains(complaint)
    expect Exec.calls == [] and read_file("night/ledger.json") == ledger
  })
}

test "a second reviver can't use the same night" {
  with_rack(() => {
    first = start_command("run night --driver rig --for 1m")
    wait(5s)
    second = run_command("run night --driver rig --for 1m")
    expect second.exit_code == 1 and second.stderr.contains("another reviver")
    expect run_command("report night").exit_code == 0
    expect first.wait_for_exit(1m) == 0
  })
}

// --- Keeping the ledger ---

test "run prints the same report that it saves, and a second run adds to it" {
  with_rack(() => {
    night = run_command("run night --driver rig --for 1m")
    expect night.exit_code == 0 and night.stdout == run_command("report night").stdout
    expect saved_time("A") == 1m

    wait(1h)
    expect run_command("run night --driver rig --for 30s").exit_code == 0
    expect saved_time("A") == 90s
  })
}

test "a power cut loses only the time since the last round" {
  with_rack(() => {
    _ = start_command("run night --driver rig")
    wait(65s)
    power_loss()
    expect saved_time("A") == 1m
  })
}

test "a reset that the reviver never saw end isn't shown as done" {
  with_stopped_units("A s/h/1\n", () => {
    Exec.register("rig", Script { steps: [:sleep(33s)], code: 1 }, ["soft-reset"])
    _ = start_command("run night --driver rig")
    wait(55s)  // The reset failed at 53 s, and the next round would have taken that in.
    power_loss()
    expect run_command("report night").stdout.ends_with("froze, soft reset ordered\n")
  })
}

test "a full disk doesn't stop the night, and the report is still printed" {
  with_rack(() => {
    reviver = start_command("run night --driver rig --for 1m")
    wait(15s)
    set_disk_fault(:full)
    expect reviver.wait_for_exit(1m) == 1
    expect reviver.stdout().contains("A       s/h/1        0.016")
  })
}

// --- Polls, and commands that can't be started ---

test "a poll that hangs earns nothing, and doesn't hold up the others" {
  with_rack(() => {
    Exec.register("rig", Script { steps: [:stdout("A testing"), :sleep(1h)] }, ["poll", "s/h/1"])
    expect run_command("run night --driver rig --for 20s").exit_code == 0
    expect saved_time("A") == 0s and saved_time("B") == 20s
  })
}

// The ways in which the reviver's own machine can fail to start a program.
type Trouble = too_many_files | busy | missing | other

type Troubles = List<Trouble> where it.size <= 2

fn fail_next_start(trouble: Trouble) {
  Exec.spawn.answer_next(:failed(match trouble {
    :too_many_files => :too_many
    :busy => :busy
    :missing => :missing
    :other => :other
  }))
}

test "whichever polls the machine can't start, a healthy unit gets no order" (
  rounds: [Troubles; 8],
) {
  with_rack(() => {
    // Each round's trouble begins while it's listing the units.
    Exec.register("rig", Script { steps: [:sleep(2s), :stdout("A s/h/1\nB s/h/2\n")] }, ["list"])
    reviver = start_command("run night --driver rig --for 2m")
    wait(3s)
    for troubles in rounds {
      for trouble in troubles { fail_next_start(trouble) }
      wait(10s)
    }

    expect reviver.wait_for_exit(3m) == 0
    expect Exec.calls.filter(call => call[1] is not "list" | "poll") == []
  })
}

test "a command that finds no file descriptors waits for them, and costs no time" {
  with_rack(() => {
    reviver = start_command("run night --driver rig --for 1m")
    wait(15s)
    for _ in 0..20 { fail_next_start(:too_many_files) }
    expect reviver.wait_for_exit(2m) == 0 and saved_time("A") == 1m
    expect not reviver.stderr().contains("can't")
  })
}

// --- The listing ---

test "units that the listing leaves out are found by their answers, at whichever ports" {
  (first, second) = each(("A", "B"), ("B", "A"))
  with_rack(() => {
    reviver = start_command("run night --driver rig --for 1m")
    wait(15s)
    script_driver(["list"], "")
    script_driver(["poll", "s/h/1"], "{first} testing\n")
    script_driver(["poll", "s/h/2"], "{second} testing\n")
    expect reviver.wait_for_exit(10m) == 0
    expect reviver.stdout().contains("{first}       s/h/1        0.016              0  testing\n")
    expect reviver.stdout().contains("{second}       s/h/2        0.016              0  testing\n")
    expect Exec.calls.all(call => call[1] is "list" | "poll")
  })
}

test "a finished unit that's left out is testing if it says so, and otherwise stays done" {
  with_tool(() => {
    write_ledger([
      old_account("A", "s/h/1", "testing", 0s),
      old_account("B", "s/h/2", "done", 1h),
      old_account("C", "s/h/3", "done", 2h),
    ])

    script_rack("A s/h/1\n")
    script_driver(["poll", "s/h/2"], "B testing\n")
    expect report_of(quick_night("--for 1s")) == """
      SERIAL  PLACE  VALID HOURS  INTERRUPTIONS  STATE
      A       s/h/1        0.000              0  testing
      B       s/h/2        1.000              0  testing
      C       s/h/3        2.000              0  done

      """
    expect Exec.calls.all(call => call[1] is "list" | "poll")
  })
}

test "nothing is reset on the word of a listing that exited with an error" {
  with_rack(() => {
    reviver = start_command("run night --driver rig --for 5m")
    wait(5s)
    Exec.register("rig", Script { steps: [:stdout("B s/h/2\n")], code: 1 }, ["list"])
    script_failure(["poll", "s/h/1"])
    expect reviver.wait_for_exit(6m) == 0 and saved_time("B") == 5m
    expect Exec.calls.all(call => call[1] is "list" | "poll")
  })
}

test "the report counts the rounds whose listing failed, across restarts" {
  with_rack(() => {
    for count in ["1 round", "2 rounds"] {
      reviver = start_command("run night --driver rig --for 30s")
      wait(5s)
      script_driver(["list"], "A s/h/1\nB s/h/2\nA s/h/3\n")
      wait(10s)
      script_driver(["list"], "A s/h/1\nB s/h/2\n")
      expect reviver.wait_for_exit(1m) == 0
      expect reviver.stdout() == run_command("report night").stdout
      expect reviver.stdout().ends_with(
        "testing\n\nThe listing failed in {count}, so resets had to wait. "
          + "Last reason: serial number A is at two places\n"
      )
    }
  })
}

type ListingFault = exits_with_error | hangs | bad_line | serial_twice | place_twice

fn listing_script(fault: ListingFault) -> Script {
  match fault {
    :exits_with_error => Script { steps: [:stderr("the bus\nis busy\n")], code: 3 }
    :hangs => Script { steps: [:sleep(1h)] }
    :bad_line => Script { steps: [:stdout("A s/h/1\nB\n")] }
    :serial_twice => Script { steps: [:stdout("É s/h/1\nÉ s/h/2\n")] }
    :place_twice => Script { steps: [:stdout("A s/h/1\nB s/h/1\n")] }
  }
}

test "whichever listings fail, and however, the report counts them and gives the log's last reason" (
  runs: [[ListingFault?; 3]; 2],
) {
  with_rack(() => {
    var count = 0, last_reason = ""
    for faults in runs {
      script_driver(["list"], "A s/h/1\nB s/h/2\n")

      // The third fault hits the round that ends the night.
      reviver = start_command("run night --driver rig --for 30s --command-timeout 2s")
      for fault in faults {
        wait(5s)
        script_driver(["list"], "A s/h/1\nB s/h/2\n")
        if fault is some(kind) {
          Exec.register("rig", listing_script(kind), ["list"])
          count += 1
        }

        wait(5s)
      }

      expect reviver.wait_for_exit(1m) == 0
      for line in reviver.stderr().lines() {
        if line.cut_text("can't list the units: ") is (_, some(reason)) { last_reason = reason }
      }

      report = run_command("report night").stdout
      expect report == reviver.stdout()
      rounds = if count == 1 { "1 round" } else { "{count} rounds" }
      line = "The listing failed in {rounds}, so resets had to wait. Last reason: {last_reason}\n"
      expect report.cut_text("\n\n").1 == if count == 0 { none } else { line }
    }
  })
}

// --- One unit's climb ---

test "a unit whose polls fail is reset through the driver" {
  with_rack(() => {
    Exec.register("rig", Script { steps: [:stdout("A testing")], code: 1 }, ["poll", "s/h/1"])
    expect run_command("run night --driver rig --for 25s").exit_code == 0
    expect Exec.calls.has(["rig", "soft-reset", "s/h/1", "A"])
  })
}

// Runs until A is given up, and returns its steps after `stopped by itself`.
fn dead_unit_steps() -> Text {
  report = report_of("run night --driver rig --for 15m")
  (_, steps) = report.cut_text("A       2027-01-07 01:00:00  not over  stopped by itself, ")
  steps else panic("A has no such row")
}

test "a unit that's neither listed nor answering is off the bus" {
  with_stopped_units("A s/h/1\n", () => {
    script_driver(["list"], "")
    expect dead_unit_steps() == "froze, port cycle, hub cycle, strip cycle, given up\n"
  })
}

test "the report shows which resets failed or timed out in the driver" {
  with_stopped_units("A s/h/1\n", () => {
    failure = each(Script { code: 1 }, Script { steps: [:sleep(1h)] })
    for command in ["soft-reset", "cycle-hub"] { Exec.register("rig", failure, [command]) }
    expect dead_unit_steps()
      == "froze, soft reset failed, port cycle, hub cycle failed, strip cycle, given up\n"
  })
}

test "a hub that can't be cycled is passed over for the one above it" {
  with_stopped_units("A s/h/x/1\n", () => {
    script_failure(["cycle-hub", "s/h/x"])
    steps = "froze, soft reset, port cycle, hub cycle failed, hub cycle, strip cycle, given up"
    expect report_of(quick_night("--for 4s"))
      == report_with([stopped_row("A", "s/h/x/1", "given up", steps)])
  })
}

test "a dead unit that turns up deeper in the tree doesn't have its strip cycled again" {
  with_stopped_units("A s/h/1\n", () => {
    reviver = start_command("run night --driver rig --for 15m")
    while not Exec.calls.has(["rig", "cycle-strip", "s"]) { wait(10s) }
    script_driver(["list"], "A s/g/x/1\n")
    expect reviver.wait_for_exit(20m) == 0
    steps = "froze, soft reset, port cycle, hub cycle, strip cycle, given up"
    expect reviver.stdout() == report_with([stopped_row("A", "s/g/x/1", "given up", steps)])
  })
}

test "a reset that fails is sent to a new port only once more, though the unit moves each time" {
  (command, steps) = each(
    ("soft-reset", "soft reset failed, soft reset failed, port cycle"),
    ("cycle-port", "soft reset, port cycle failed, port cycle failed"),
  )

  with_stopped_units("A s/h/1\n", () => {
    script_failure([command])
    reviver = start_command(quick_night("--for 4s"))
    for _ in 0..400 {
      wait(10ms)
      moves = Exec.calls.count(call => call[1] == command)
      script_driver(["list"], if moves % 2 == 0 { "A s/h/1\n" } else { "A s/h/3\n" })
    }

    expect reviver.wait_for_exit(1m) == 0
    expect reviver.stdout() == report_with([
      stopped_row("A", "s/h/1", "given up", "froze, {steps}, hub cycle, strip cycle, given up"),
    ])
  })
}

// --- Cycles that reach other units ---

test "a save that fails or hangs in the driver holds up the cycle for --save-timeout" {
  with_rack(() => {
    script_driver(["poll", "s/h/1"], "A gibberish\n")
    save = each(Script { code: 1 }, Script { steps: [:sleep(1h)] })
    Exec.register("rig", save, ["save"])

    // A's third miss is at 2 s, and each of its two own resets then takes 8 s to prove useless.
    _ = start_command("run night --driver rig --poll-every 1s --boot-time 4.5s --save-timeout 20s")
    wait(17.5s)
    expect not Exec.calls.has(["rig", "save", "s/h/2", "B"])
    wait(1s)
    expect Exec.calls.has(["rig", "save", "s/h/2", "B"])
    wait(19s)
    expect not Exec.calls.has(["rig", "cycle-hub", "s/h"])
    wait(3s)
    expect Exec.calls.has(["rig", "cycle-hub", "s/h"])
    expect run_command("report night").stdout.contains("asked to save, save timed out, hub cycle")
  })
}

test "units that fail together get their hub's cycle first, and only once" {
  with_stopped_units("A s/h/1\nB s/h/2\n", () => {
    steps = "froze, hub cycle, soft reset, port cycle, strip cycle, given up"
    expect report_of(quick_night("--for 4s")) == report_with([
      stopped_row("A", "s/h/1", "given up", steps),
      stopped_row("B", "s/h/2", "given up", steps),
    ])
    expect Exec.calls.filter(call => call[1] == "cycle-hub") == [["rig", "cycle-hub", "s/h"]]
  })
}

test "a unit that dies while it's held shows `froze` once it's found frozen" {
  with_stopped_units("A s/1\nC s/2\n", () => {
    script_driver(["poll", "s/2"], "C paused\n")
    script_failure(["save"])
    script_delay(["resume"], 2s)
    reviver = start_command(quick_night("--for 6s"))
    wait_for_call("resume s/2 C")
    script_failure(["poll", "s/2"])
    expect reviver.wait_for_exit(1m) == 0
    held = "asked to save, save timed out, strip cycle"
    expect reviver.stdout() == report_with([
      stopped_row("A", "s/1", "given up", "froze, soft reset, port cycle, strip cycle, given up"),
      stopped_row("C", "s/2", "given up", "{held}, froze, soft reset, port cycle, given up"),
    ])
  })
}

test "a frozen unit that saves for another's strip cycle doesn't have it cycled again" {
  with_stopped_units("A s/1\nB s/2\n", () => {
    script_driver(["poll", "s/2"], "B paused\n")
    script_delay(["soft-reset", "s/2"], 750ms)
    command = "run night --driver rig --for 7s --poll-every 50ms --boot-time 1500ms"
    climb = "froze, soft reset, port cycle"
    expect report_of("{command} --save-timeout 300ms") == report_with([
      stopped_row("A", "s/1", "given up", "{climb}, strip cycle, given up"),
      stopped_row("B", "s/2", "given up", "{climb}, asked to save, saved, strip cycle, given up"),
    ])
  })
}

test "a strip is cycled while a given-up unit on it is still being resumed" {
  with_stopped_units("A t/1\nD s/1\n", () => {
    for place in ["s/1", "t/2"] { script_driver(["poll", place], "D paused\n") }
    script_failure(["resume"])
    script_delay(["soft-reset", "t/1"], 4s)
    Exec.register("rig", Script { steps: [:sleep(10s)], code: 1 }, ["resume", "t/2"])
    reviver = start_command(quick_night("--for 8s"))
    while not reviver.stderr().contains("D: given up\n") { wait(100ms) }
    script_driver(["list"], "A t/1\nD t/2\n")
    expect reviver.wait_for_exit(2m) == 0
    climb = "froze, soft reset, port cycle, strip cycle, given up"
    expect reviver.stdout() == report_with([
      stopped_row("A", "t/1", "given up", climb),
      stopped_row("D", "t/2", "given up", "{climb}, strip cycle"),
    ])
  })
}

test "a strip is cycled while a missing unit's port on it is still being cycled" {
  with_stopped_units("A s/1\n", () => {
    write_file("plan", "M s/9 8 0\n")
    script_delay(["cycle-port", "M"], 3s)
    reviver = start_command(quick_night("--for 4s --plan plan"))
    wait_for_call("cycle-port s/9 M")
    wait(2s)
    expect Exec.calls.has(["rig", "cycle-strip", "s"])
    expect reviver.wait_for_exit(1m) == 0
    expect reviver.stdout() == """
      SERIAL  PLACE  VALID HOURS  INTERRUPTIONS  STATE     NEEDED  RESULT
      A       s/1          0.000              1  given up       -  unplanned
      M       s/9          0.000              0  missing    8.000  short by 8.000

      SERIAL  INTERRUPTED AT            FOR  WHAT HAPPENED
      A       2027-01-07 01:00:00  not over  stopped by itself, froze, soft reset, port cycle, strip cycle, given up

      """
  })
}

// --- The plan ---

test "the night keeps its plan, until a later one replaces it" {
  with_tool(() => {
    script_rack("A s/h/1\nB s/h/2\nC s/h/3\n")
    write_ledger([
      old_account("A", "s/h/1", "testing", 8h),
      old_account("B", "s/h/2", "testing", 7h + 15m),
      old_account("C", "s/h/3", "testing", 1h),
    ])

    write_file(
      "plan",
      "# serial place hours limit\nA s/h/1 8 -\n\nB\ts/g/9  7.5\t2\nD s/h/3 0.5 0\n",
    )
    for options in ["--for 600ms --plan plan", "--for 600ms"] {
      expect report_of(quick_night(options)) == """
        SERIAL  PLACE  VALID HOURS  INTERRUPTIONS  STATE    NEEDED  RESULT
        A       s/h/1        8.000              0  testing   8.000  met
        B       s/h/2        7.250              0  testing   7.500  short by 0.250
        C       s/h/3        1.000              0  testing       -  unplanned
        D       s/h/3        0.000              0  missing   0.500  short by 0.500

        """
    }

    write_file("later", "B s/h/2 7.25 -\nC s/h/3 1.001 0\n")
    expect report_of(quick_night("--for 300ms --plan later")) == """
      SERIAL  PLACE  VALID HOURS  INTERRUPTIONS  STATE    NEEDED  RESULT
      A       s/h/1        8.000              0  testing       -  unplanned
      B       s/h/2        7.250              0  testing   7.250  met
      C       s/h/3        1.000              0  testing   1.001  short by 0.001

      """
    expect Exec.calls.all(call => call[1] is "list" | "poll")
  })
}

test "a missing unit's port cycle is logged, and is no interruption" {
  with_tool(() => {
    script_rack("B s/h/2\n")
    write_file("plan", "A s/h/1 8 -\nB s/h/2 8 -\nZ s/h/3 8 -\n")
    reviver = start_command(quick_night("--for 2500ms --plan plan"))
    wait_for_call("cycle-port s/h/1 A")
    script_rack("A s/h/1\nB s/h/2\n")
    expect reviver.wait_for_exit(1m) == 0 and reviver.stderr().contains("Z: port cycle\n")
    expect reviver.stdout() == """
      SERIAL  PLACE  VALID HOURS  INTERRUPTIONS  STATE    NEEDED  RESULT
      A       s/h/1        0.000              0  testing   8.000  short by 8.000
      B       s/h/2        0.000              0  testing   8.000  short by 8.000
      Z       s/h/3        0.000              0  missing   8.000  short by 8.000

      """
  })
}

test "a planned unit that's never listed joins by answering, and is protected" {
  with_stopped_units("A s/h/1\n", () => {
    script_driver(["poll", "s/g/1"], "B testing\n")
    write_file("plan", "B s/g/1 8 0\n")
    expect report_of(quick_night("--for 5s --plan plan")) == """
      SERIAL  PLACE  VALID HOURS  INTERRUPTIONS  STATE    NEEDED  RESULT
      A       s/h/1        0.000              1  waiting       -  unplanned
      B       s/g/1        0.001              0  testing   8.000  short by 7.999

      SERIAL  INTERRUPTED AT            FOR  WHAT HAPPENED
      A       2027-01-07 01:00:00  not over  stopped by itself, froze, soft reset, port cycle, hub cycle, waiting for B

      """
  })
}

test "a cycle in an old ledger counts toward a limit, which ends when a unit has its hours" {
  with_tool(() => {
    script_rack("B s/h/2\nD s/h/4\n")
    script_driver(["list"], "A s/h/1\nB s/h/2\nC s/h/3\nD s/h/4\n")
    write_file("plan", "A s/h/1 8 -\nB s/h/2 2 0\nD s/h/4 8 1\n")
    write_ledger([
      stopped_account("A", "s/h/1"),
      stopped_account("C", "s/h/3"),
      old_account("B", "s/h/2", "testing", 2h),
      `"D":{"place":["s","h","4"],"state":"testing","interruptions":[`
        + `{"began":"2027-01-07T00:30:00Z","ended":"2027-01-07T00:30:40Z",`
        + `"steps":["asked_to_save","saved",{"reset_failed":"hub"}]}]}`,
    ])

    expect report_of(quick_night("--for 5s --plan plan")) == """
      SERIAL  PLACE  VALID HOURS  INTERRUPTIONS  STATE    NEEDED  RESULT
      A       s/h/1        0.000              1  waiting   8.000  short by 8.000
      B       s/h/2        2.001              0  testing   2.000  met
      C       s/h/3        0.000              1  waiting       -  unplanned
      D       s/h/4        0.001              1  testing   8.000  short by 7.999

      SERIAL  INTERRUPTED AT            FOR  WHAT HAPPENED
      A       2027-01-07 01:00:00  not over  stopped by itself, froze, soft reset, port cycle, waiting for D
      C       2027-01-07 01:00:00  not over  stopped by itself, froze, soft reset, port cycle, waiting for D
      D       2027-01-07 00:30:00       40s  asked to save, saved, hub cycle failed

      """
  })
}

test "a waiting unit's climb goes on when the protected unit is done" {
  with_stopped_units("A s/h/1\n", () => {
    script_driver(["list"], "A s/h/1\nB s/h/2\n")
    script_driver(["poll", "s/h/2"], "B testing\n")
    write_file("plan", "A s/h/1 8 -\nB s/h/2 8 0\n")
    reviver = start_command(quick_night("--for 6s --plan plan"))
    wait(2s)
    script_driver(["poll", "s/h/2"], "B done\n")
    expect reviver.wait_for_exit(1m) == 0
    expect reviver.stdout() == """
      SERIAL  PLACE  VALID HOURS  INTERRUPTIONS  STATE     NEEDED  RESULT
      A       s/h/1        0.000              1  given up   8.000  short by 8.000
      B       s/h/2        0.000              0  done       8.000  short by 8.000

      SERIAL  INTERRUPTED AT            FOR  WHAT HAPPENED
      A       2027-01-07 01:00:00  not over  stopped by itself, froze, soft reset, port cycle, waiting for B, hub cycle, strip cycle, given up

      """
  })
}

// --- Retries ---

// A is silent, and an earlier run left it interrupted after an hour. B is done.
fn with_overheated_unit(place: Str, scene: fn()) {
  with_tool(() => {
    write_ledger([stopped_account("A", place, 1h), old_account("B", "t/1", "done", 2h)])
    script_silent_rack("A {place}\nB t/1\n")
    script_driver(["poll", "t/1"], "B done\n")
    scene()
  })
}

fn overheated_report(place: Str, state: Str, steps: Str) -> Text {
  report_with([
    Row { ..stopped_row("A", place, state, "froze, {steps}"), hours: "1.000" },
    Row { serial: "B", place: "t/1", state: "done", hours: "2.000", steps: none },
  ])
}

// The night ends during this command, once A has been given up. Returns the report.
fn report_of_retry(slow_command: Str) -> Text {
  reviver = start_command(quick_night("--for 4s --retry-after 300ms"))
  while not reviver.stderr().contains("A: given up\n") { wait(100ms) }
  script_delay([slow_command], 4s)
  expect reviver.wait_for_exit(1m) == 0 and reviver.stderr().contains("A: retried\n")
  expect reviver.stdout() == run_command("report night").stdout
  reviver.stdout()
}

test "a retried unit is interrupted again, and its reset is seen through" {
  with_overheated_unit("s/h/1", () => {
    steps = "soft reset, port cycle, hub cycle, strip cycle, given up, retried, soft reset"
    expect report_of_retry("soft-reset") == overheated_report("s/h/1", "interrupted", steps)
  })
}

test "a retry sends a reset that failed before" {
  with_overheated_unit("s/1", () => {
    script_failure(["soft-reset"])
    steps =
      "soft reset failed, port cycle, strip cycle, given up, retried, soft reset failed, port cycle"
    expect report_of_retry("cycle-port") == overheated_report("s/1", "interrupted", steps)
  })
}

test "a retry of a unit that's off the bus begins at its port" {
  with_overheated_unit("s/1", () => {
    script_driver(["list"], "B t/1\n")
    steps = "port cycle, strip cycle, given up, retried, port cycle"
    expect report_of_retry("cycle-port") == overheated_report("s/1", "interrupted", steps)
  })
}

test "no unit is retried early, or without --retry-after, which the night doesn't keep" {
  with_overheated_unit("s/1", () => {
    steps = "soft reset, port cycle, strip cycle, given up"
    expect report_of(quick_night(each("--for 3s", "--for 3s --retry-after 1h")))
      == overheated_report("s/1", "given up", steps)

    expect report_of(quick_night("--for 100ms --retry-after 300ms")).ends_with("{steps}\n")
    expect report_of(quick_night("--for 3s"))
      == overheated_report("s/1", "given up", "{steps}, froze, {steps}")
  })
}

test "a dead unit is retried three times, and a restart then climbs its whole ladder again" {
  with_stopped_units("A s/1\n", () => {
    climb = "froze, soft reset, port cycle, strip cycle, given up"
    steps = climb + ", retried, soft reset, port cycle, given up".repeat(3)
    expect report_of(quick_night("--for 7s --retry-after 100ms"))
      == report_with([stopped_row("A", "s/1", "given up", steps)])
    expect report_of(quick_night("--for 3s"))
      == report_with([stopped_row("A", "s/1", "given up", "{steps}, {climb}")])
  })
}

test "a unit that's waiting or missing isn't retried" {
  with_stopped_units("A s/h/1\n", () => {
    script_driver(["list"], "A s/h/1\nB s/h/2\n")
    script_driver(["poll", "s/h/2"], "B testing\n")
    write_file("plan", "A s/h/1 8 -\nB s/h/2 8 0\nC t/1 8 -\n")
    expect report_of(quick_night("--for 2s --retry-after 300ms --plan plan")) == """
      SERIAL  PLACE  VALID HOURS  INTERRUPTIONS  STATE    NEEDED  RESULT
      A       s/h/1        0.000              1  waiting   8.000  short by 8.000
      B       s/h/2        0.000              0  testing   8.000  short by 8.000
      C       t/1          0.000              0  missing   8.000  short by 8.000

      SERIAL  INTERRUPTED AT            FOR  WHAT HAPPENED
      A       2027-01-07 01:00:00  not over  stopped by itself, froze, soft reset, port cycle, waiting for B

      """
    expect Exec.calls.count(call => call == ["rig", "cycle-port", "t/1", "C"]) == 1
  })
}

// --- Ending a night ---

test "a signal ends the night with its report" {
  with_rack(() => {
    reviver = start_command("run night --driver rig")
    wait(1m + 1s)
    reviver.signal(each(:int, :term, :hup))
    expect reviver.wait_for_exit(5s) == 0
    expect reviver.stdout() == run_command("report night").stdout and saved_time("A") == 1m
  })
}

test "a signal doesn't interrupt a cycle, which could leave the power off" {
  with_rack(() => {
    reviver = start_command("run night --driver rig")
    wait(5s)
    script_driver(["list"], "B s/h/2\n")
    script_failure(["poll", "s/h/1"])
    script_delay(["cycle-port"], 50s)
    wait(30s)
    expect Exec.calls.has(["rig", "cycle-port", "s/h/1", "A"])

    reviver.signal(:term)
    expect reviver.wait_for_exit(3m) == 0 and Exec.signals == []
  })
}

// The next polls hang, and the night ends meanwhile, by a signal or by `--for`.
fn end_during_polls(reviver: scenarios.HostProcess, is_signaled: Bool) -> Text {
  script_delay(["poll"], 5s)
  wait(1s)
  if is_signaled { reviver.signal(:int) }
  expect reviver.wait_for_exit(1m) == 0
  reviver.stdout()
}

test "no cycle is ordered if the night ends during the polls that call for it" {
  (is_signaled, length) = each((false, "--for 2s"), (true, ""))
  with_stopped_units("A s/h/1\nB s/h/2\n", () => {
    reviver = start_command(quick_night("--poll-timeout 3s {length}"))
    wait(150ms)  // Each has missed two polls.
    expect end_during_polls(reviver, is_signaled) == report_with([
      stopped_row("A", "s/h/1", "interrupted", "froze"),
      stopped_row("B", "s/h/2", "interrupted", "froze"),
    ])
  })
}

test "no retry begins if the night ends during the polls in which it falls due" {
  (is_signaled, length) = each((false, "--for 3s"), (true, ""))
  with_stopped_units("A s/1\n", () => {
    reviver = start_command(quick_night("--poll-timeout 3s --retry-after 2500ms {length}"))
    wait(2s)
    expect end_during_polls(reviver, is_signaled) == report_with([
      stopped_row("A", "s/1", "given up", "froze, soft reset, port cycle, strip cycle, given up"),
    ])
  })
}
