// The night's loop. Each round lists the units, polls them all at once, and updates the ledger.
import system
import tasks
import ./ledger { Ledger, Note }
import ./places { Place, Serial }
import ./rack { Rack }
import ./rig { Reply, Rig }
import ./unit { Answer }

// Each poll is a process, with file descriptors of its own.
const max_polls_at_once = 64

pub data Schedule {
  poll_every: Duration,
  length: Duration,  // of the whole night
}

type Watch { rack: Rack, night: Ledger }

// Watches the rack until the night is over, and returns its ledger. That's also passed to `keep`
// after each round.
pub fn run(take night: Ledger, schedule: Schedule, keep: fn(Ledger)) -> Ledger {
  var watch = Watch { rack: Rack.new(), night }
  morning = Clock.monotonic() + schedule.length
  loop {
    next_round = Clock.monotonic() + schedule.poll_every
    watch.round()
    keep(watch.night)
    if Clock.monotonic() >= morning { return watch.night }
    if tasks.sleep(min(next_round, morning) - Clock.monotonic()) is not :woke { return watch.night }
  }
}

fn Watch.round(edit self) {
  @locate()
  answers = poll_all(@rack.places_to_poll())
  @record(@rack.hear(answers))
}

fn Watch.locate(edit self) {
  listing = rig.list_units() catch e { return Log.line("{e}") }
  @record(@rack.locate(listing))
}

fn poll_all(polled: [Place]) -> Map<Serial, Answer> {
  answers = tasks.map(polled, max_tasks: max_polls_at_once, place => poll(place))
  Map.of_pairs(answers.filter_map(answer => answer))
}

fn poll(place: Place) -> (Serial, Answer)? {
  :answered(Reply { serial, status }) = Rig.poll(place) else return none
  (serial, Answer { status, at: Clock.monotonic() })
}

fn Watch.record(edit self, notes: [Note]) {
  now = Clock.now()
  for note in notes {
    state_before = @night.accounts.get(note.serial)?.state
    @night.record(note, now)
    state = @night.accounts[note.serial].state
    match note.news {
      :found(place) => log(note.serial, "found at {places.path_text(place)}")
      :step(step) => log(note.serial, step.label())
      :testing(_) | :paused | :done => if state != state_before { log(note.serial, state.label) }
    }
  }
}

fn log(serial: Serial, message: Str) { Log.line("{serial}: {system.unquoted_line(message)}") }
