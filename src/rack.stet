// The state of the whole rack. It uses no ports: it's told what happened, and says what to do.
// Each part is one stage of a round. This file says which stages may change what.
part rack/finding, rack/hearing, rack/deciding, rack/acting, rack/finishing, proofs/rack

import ./ladder { Remedy }
import ./ledger { Ledger, Note, Step }
import ./orders { Order, Request, Switch, Verb }
import ./places { Listing, Name, Place, Serial }
import ./rules
import ./unit { Answer, Hold, Status, Timing, Unit }

pub type Rack {
  timing: Timing,
  units: List<Unit>,
  ports: Set<Place>,  // every place at which a unit has been listed or is planned
}
  // A serial number stands for one unit.
  claim rules.are_distinct(@units)

  // Only a listing can move a unit that has been seen, and none is ever forgotten.
  claim every method except [locate, greet] {
    @units.size == (old @units).size and every index, before in old @units {
      @units[index].serial == before.serial
        and @units[index].place == before.place
        and @units[index].is_listed == before.is_listed
    }
  }

  // Only `greet` can decide that a missing unit has been seen, and it leaves the others alone.
  claim every method except [greet] {
    every index, before in old @units { @units[index].is_seen == before.is_seen }
  }

  // Nothing but a round of polls can count against a unit, or show that it's done.
  claim every method except [hear] {
    every index, unit in @units {
      if (old @units).get(index) is some(before) {
        unit.serial == before.serial
          and unit.polls == before.polls
          and unit.is_done == before.is_done
      } else {
        unit.polls == [] and not unit.is_done
      }
    }
  }

  // Only a save, its result or a move can start a hold or change it. Anything else can only end it.
  claim every method except [decide, finish, locate] {
    every index, unit in @units {
      unit.hold == (old @units).get(index)?.hold or unit.hold is :free
    }
  }

  // What's been cycled for a unit changes only with an order or a poll, and never with a move.
  claim every method except [decide, hear, greet] {
    every index, unit in @units {
      if (old @units).get(index) is some(before) {
        identical(unit.freeze.cycled, before.freeze.cycled)
      } else {
        unit.freeze.cycled.is_empty()
      }
    }
  }

  // Only `decide`, which orders the resets, can mark one as tried.
  claim every method except [decide] {
    every index, unit in @units {
      every rung in unit.freeze.climb.tried {
        index < (old @units).size and (old @units)[index].freeze.climb.tried.has(rung)
      }
    }
  }

  // Only a poll or a retry can take a unit that has been seen back to the bottom of its ladder.
  claim every method except [hear, greet, retry] {
    every index, before in old @units {
      rules.keeps_its_rungs(before.freeze.climb, @units[index].freeze.climb)
    }
  }

  // Only `decide` can give a unit up, which starts its wait for a retry.
  claim every method except [decide] {
    every index, unit in @units {
      unit.freeze.standing is not :given_up(_)
        or unit.freeze.standing == (old @units).get(index)?.freeze.standing
    }
  }

  // Only a poll begins or ends the freeze of a unit that has been seen.
  claim every method except [hear, greet] {
    every index, unit in @units {
      unit.freeze.is_noted == ((old @units).get(index)?.freeze.is_noted else false)
    }
  }

  // Only a retry or a poll changes how often a unit has been retried.
  claim every method except [retry, hear] {
    every index, unit in @units {
      unit.freeze.retries == ((old @units).get(index)?.freeze.retries else 0)
    }
  }

// Starts from the units in the ledger, so that one that's off the bus at a restart is still
// revived.
pub fn Rack.new(night: Ledger, timing: Timing) -> Rack {
  units =
    night.accounts.map((serial, account) => Unit.remembered(serial, account.place, account.state))
  var ports = Set.of(units.map(unit => copy unit.place))
  if night.plan is some(plan) { ports.extend(plan.map((_, goal) => copy goal.place)) }
  Rack { timing, ports, units }
}

// Whether the reviver could stop now, and leave no unit paused or powered off on its account.
pub fn Rack.is_settled(self) -> Bool { @units.all(unit => unit.is_settled()) }

// Whether any unit is being held for a cycle.
pub fn Rack.is_holding(self) -> Bool { @units.any(unit => unit.hold is not :free) }

pub fn Rack.retired(self) -> Set<Serial> {
  Set.of(@units.filter(unit => unit.is_retired()).map(unit => copy unit.serial))
}
