// One freeze of a unit, and what has been tried for it. A retry replaces the Climb, and a unit that
// tests or finishes gets a whole new Freeze, so a field's type says how long it lasts.
import ./places { Name, Place }

// One freeze gets this many retries at most in a run.
const max_retries = 3

// How far up the ladder a reset is.
pub type Rung = Int

pub const soft_rung = 0
pub const port_rung = 1

// One trip up the ladder.
pub type Climb {
  // These stay the same if the unit moves.
  pub readonly tried: Set<Rung> = Set(),
  // Its latest reset, if that failed, and the port that it was sent to.
  refused: (Rung, List<Name>)? = none,
  // The rungs that a move has given back, since they had been refused.
  pub readonly given_back: Set<Rung> = Set(),
}
  claim if @refused is some((rung, _)) { rung <= port_rung }

// Whether its climb is going on. The report has the same words for the last two.
pub type Standing =
  | climbing
  | waiting  // Its next cycle is barred by a protected unit.
  | given_up(since: MonotonicTime)

// A unit that isn't frozen has one too, since a cycle that it didn't save for counts as tried.
pub type Freeze {
  // Whether the unit has been found frozen. A reset clears its misses, but not this.
  pub readonly is_noted: Bool = false,
  pub readonly climb: Climb = Climb {},
  // The hubs and strips that were cycled for it, which a move may put on other rungs. These outlast
  // a climb, since one freeze never has the same hub or strip cycled twice.
  pub readonly cycled: Set<List<Name>> = Set(),
  pub readonly standing: Standing = :climbing,
  pub readonly retries: Int = 0,
}
  claim @cycled.is_empty() or @retries > 0 or any rung in @climb.tried { rung > port_rung }
  claim 0 <= @retries <= 3

pub fn Freeze.new() -> Freeze { Freeze {} }

// Returns false if it had been noted already.
pub fn Freeze.note(edit self) -> Bool { not replace(edit @is_noted, true) }

// Whether the unit has had no reset for it. A retry doesn't make it a new one.
pub fn Freeze.is_untreated(self) -> Bool { @climb.tried.is_empty() and @retries == 0 }

pub fn Freeze.mark_tried(edit self, rung: Rung) { @climb.tried.add(rung) }

// `path` is where that rung cuts the power.
pub fn Freeze.mark_cycled(edit self, rung: Rung, take path: List<Name>) {
  @climb.tried.add(rung)
  if rung > port_rung { @cycled.add(path) }
}

pub fn Freeze.mark_refused(edit self, rung: Rung, take port: List<Name>) {
  proved require rung <= port_rung

  @climb.refused = (rung, port)
}

// Takes in that a reset has been ordered, which ends any wait. But a unit that's given up stays so.
pub fn Freeze.begin_reset(edit self) {
  @climb.refused = none
  _ = @end_wait()
}

// Nobody can tell whether a move made a reset fail, so any move after a failure gives that rung
// back. That's only once in a climb, or a unit that keeps moving would never get past it.
pub fn Freeze.move_to(edit self, place: Place) {
  if @climb.refused is some((rung, port)) and port != place {
    if @climb.tried.has(rung) and @climb.given_back.add(rung) { @climb.tried.swap_remove(rung) }
    @climb.refused = none
  }
}

// Returns false if it was waiting already.
pub fn Freeze.begin_wait(edit self) -> Bool { replace(edit @standing, :waiting) is not :waiting }

// Returns false if it wasn't waiting.
pub fn Freeze.end_wait(edit self) -> Bool {
  if @standing is not :waiting { return false }
  @standing = :climbing
  true
}

// Returns false if it had been given up already.
pub fn Freeze.give_up(edit self, now: MonotonicTime) -> Bool {
  if @standing is :given_up(_) { return false }
  @standing = :given_up(now)
  true
}

// Starts a new climb, if it has been given up for the whole of `wait` and has a retry left.
pub fn Freeze.retry(edit self, now: MonotonicTime, wait: Duration) -> Bool {
  :given_up(since) = @standing else return false
  if now < since + wait or @retries >= max_retries { return false }
  @retries += 1
  @standing = :climbing
  @climb = Climb {}
  true
}
