// A round is blind if it couldn't list the units, or send them all their polls. There's then no
// telling who a reset would hit, or who needs one.
import ./rack { Resets }

pub type Outage {
  // Since when every round has been blind.
  since: MonotonicTime? = none,
  // How long that can last before the cycles that are waiting for saves are called off.
  patience: Duration,
}

pub fn Outage.new(patience: Duration) -> Outage { Outage { patience } }

pub fn Outage.record_round(edit self, is_blind: Bool, now: MonotonicTime) {
  @since = if is_blind { @since else now } else { none }
}

// If every short outage called a cycle off, its wait could start over all night, with the neighbors
// paused. So at first, resets are only postponed.
pub fn Outage.resets(self, now: MonotonicTime) -> Resets {
  since = @since else return :allowed
  if now < since + @patience { :postponed } else { :called_off }
}

// Calling off the waiting cycles doubles the patience. If it didn't, a run of long outages would
// pause the neighbors again at each good round between them.
pub fn Outage.record_call_off(edit self) { @patience *= 2 }
