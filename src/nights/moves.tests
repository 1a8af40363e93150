// A frozen unit that moves, or whose port is renumbered.
import system { FakeLog }
import ../fake_rig { Layout, Spot }
import ../ledger { Reset, State }
import ../rig { Rig }
import ../watch { Schedule }
import ./harness {
  five_units, history, hour_long, is_untouched, night_with, retrying, set_rack, set_slow_orders,
  wait, wait_for_order,
}
import ./mishaps { Rounds, check_night, mixed_rack }
import ./model { ladder_of }

with Rig = five_units(), Log = FakeLog.new()

test "a reset that's overtaken by a renumbering hits nobody, and is sent again" {
  (cure, first, second) = each(
    (Reset.soft, "soft-reset s/h/1 A", "soft-reset s/h/2 A"),
    (Reset.port, "cycle-port s/h/1 A", "cycle-port s/h/2 A"),
  )

  Rig.renumbers_before = first
  night = night_with(() => Rig.freeze("A", cure))
  expect Rig.resets().last_items(2) == [first, second]
  expect is_untouched(night, "C") and night.accounts["A"].state == :testing
}

test "a port cycle spares the unit that another hub's cycle has just renumbered onto it" {
  check_night(
    mixed_rack,
    [(:freeze(5, :strip), 1), (:renumber, 3), (:renumber, 3), (:freeze(0, :port), 0)],
    is_slow: true,
    renumbers: true,
  )
}

test "a unit that moves deeper and back again before its next reset still gets its strip" {
  _ = night_with(() => {
    Rig.freeze("A")
    wait_for_order("cycle-hub s/h")
    wait(20s)
    Rig.move("A", "s/h/x/1")
    wait(10s)
    Rig.move("A", "s/h/1")
  })

  expect Rig.resets()[2..] == ["cycle-hub s/h", "cycle-strip s"]
}

// The unit is at the first stop when it freezes, and goes on to the next after each reset.
fn check_moving_climb(stops: [Text]) {
  var resets = List<Text>(), height = 0
  loop {
    set_rack("A {stops[min(resets.size, stops.size - 1)]}")
    ladder = ladder_of(Rig.units[0]).map(((_, order, _)) => copy order)
    while height < ladder.size and resets.has(ladder[height]) { height += 1 }
    resets.push(ladder.get(height) else break)
    height += 1
  }

  Rig.move("A", stops[0])
  _ = night_with(() => {
    Rig.freeze("A")
    for _ in 0..100 {
      Rig.move("A", stops[min(Rig.resets().size, stops.size - 1)])
      wait(10s)
    }
  })

  expect Rig.resets() == resets
}

test "a dead unit that moves after each reset keeps its height, and skips what it has had" (
  spots: [Spot; 7],
) {
  check_moving_climb(spots.map(spot => "{spot.branch()}/0"))
}

test "a dead unit keeps its height if a hub is renamed after it was skipped" {
  check_moving_climb(["s/h/0", "s/h/0", "s/h/0", "s/h/x/0", "s/g/x/0"])
  expect Rig.resets()[2..] == ["cycle-hub s/h", "cycle-strip s"]
}

type Moves = List<(Spot, Rounds)> where it.size <= 8

test "wherever and whenever a dead unit moves, no hub or strip is cycled twice" (
  layout: Layout,
  moves: Moves,
  is_slow: Bool,
  is_retried: Bool,
) {
  set_rack(fake_rig.lines_of(layout))
  set_slow_orders(is_slow)
  schedule = if is_retried { retrying(1m, length: 90m) } else { hour_long }
  night = night_with(schedule: schedule, () => {
    Rig.freeze("U0")
    for (spot, rounds) in moves {
      wait(20s * rounds)
      Rig.move("U0", "{spot.branch()}/0")
    }
  })

  shared = Rig.resets().filter(order => not order.ends_with(" U0"))
  expect shared.all(order => shared.count(other => other == order) == 1)
  expect night.accounts.all((serial, account) => {
    account.state == if serial == "U0" { State.given_up } else { State.testing }
  })
}

type Stay = Int where 1 <= it <= 6  // in rounds, of which one reset takes six

// Where a unit goes next, whether it's off the bus there, and for how long.
type Tour = List<(Spot, Bool, Stay)> where 2 <= it.size <= 4

test "however often a dead unit moves, each climb gets past the resets that fail" (
  tour: Tour,
  works: [Bool; 4],
  is_slow: Bool,
  is_retried: Bool,
) {
  Rig.broken = Reset.all.filter(reset => not works[Int(reset)])
  set_slow_orders(is_slow)
  schedule = if is_retried { retrying(1m, 90m) } else { Schedule { ..hour_long, length: 90m } }
  night = night_with(schedule: schedule, () => {
    Rig.freeze("A")
    last_move = Clock.monotonic() + 45m
    while Clock.monotonic() < last_move {
      for index, (spot, is_off_bus, rounds) in tour {
        Rig.move("A", "{spot.branch()}/{10 + index}")
        if is_off_bus { Rig.unplug("A") } else { Rig.plug_in("A") }
        wait(10s * rounds)
      }
    }

    // Its climbs are over by now, unless it left each hub or strip before the neighbors had saved.
    if tour.all(((spot, _, _)) => spot == tour[0].0) {
      climbs = Rig.rounds.count(round => round.given_up.has("A"))
      expect climbs == if is_retried { 4 } else { 1 }
    }
  })

  [row] = history(night, "A") else panic("it froze once")
  for climb in row.split_text("retried") {
    expect climb.count("soft reset") <= 2 and climb.count("port cycle") <= 2
  }

  expect night.accounts["A"].state == :given_up
  expect row.count("retried") == if is_retried { 3 } else { 0 }
}
