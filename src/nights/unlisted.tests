// The listing works, but leaves out units that answer.
import system { FakeLog }
import ../fake_rig { FakeRig, Headphones, Layout }
import ../places
import ../rig { Rig }
import ./harness { five_units, history, is_untouched, night_with, time_lost, wait }
import ./mishaps { Mishaps, Victim, check_night, mixed_rack, play_night }

with Rig = five_units(), Log = FakeLog.new()

test "a listing that's wrongly empty costs a healthy rack nothing" {
  night = night_with(() => { Rig.left_out = ["A", "B", "C", "D", "E"] })
  expect Rig.orders == [] and night.accounts.all((serial, _) => is_untouched(night, serial))
}

test "a neighbor that's never listed again saves before a cycle, and is resumed after it" {
  Rig.renumbers_after_cycle = each(false, true)
  night = night_with(() => {
    Rig.left_out = ["B"]
    Rig.freeze("A", cure: :hub)
  })

  expect Rig.resets() == ["soft-reset s/h/1 A", "cycle-port s/h/1 A", "cycle-hub s/h"]
  expect history(night, "B") == ["asked to save, saved, hub cycle"] and time_lost(night, "B") == 40s
  expect night.accounts.all((_, account) => account.state == :testing) and Rig.cut_off == []
}

test "a unit that's left out is believed even at a port that the listing gives to another" {
  night = night_with(() => {
    Rig.freeze("A", cure: :hub)
    wait(140s)  // The neighbors are asked to save in the next round.
    Rig.swap_ports("A", "B")
    Rig.next_listing = places.parse_listing("A s/h/1\nC s/h/3\nD s/g/1\nE t/h/1")
  })

  expect Rig.orders.has("save s/h/1 B") and Rig.cut_off == []
  expect history(night, "B") == ["asked to save, saved, hub cycle"]
}

test "an unplanned unit that has never been listed doesn't join the night by answering" {
  night = night_with(() => {
    Rig.unplug("A")
    Rig.units.push(Headphones { serial: "F", place: ["s", "h", "1"], status: :paused })
    Rig.left_out = ["F"]
  })

  expect not night.accounts.has("F") and not Rig.orders.any(order => order.ends_with(" F"))
}

test "a unit that's heard testing while it's unlisted starts its ladder again" {
  check_night(
    mixed_rack,
    [
      (:drop_off_bus(1, :strip), 1),
      (:renumber, 10),
      (:toggle_listing, 3),
      (:drop_off_bus(1, none), 0),
    ],
    renumbers: true,
  )

  expect Rig.orders.count(order => order == "cycle-strip s") == 2
}

test "a unit that's left out isn't judged by an answer that overlaps its resume" {
  mishaps: Mishaps = [
    (:fill_storage(1), 0),
    (:leave_out(0), 0),
    (:toggle_listing, 0),
    (:freeze(0, :hub), 2),
    (:toggle_listing, 12),
    (:fill_storage(0), 2),
    (:toggle_listing, 1),
    (:renumber, 2),
    (:freeze(0, :soft), 0),
  ]

  check_night("A s/0, B s/1", mishaps, is_slow: true, renumbers: true)
  expect Rig.resets() == ["cycle-port s/0 A", "cycle-strip s"]
}

test "the boot time ends early for a unit that's left out, too" {
  Rig.broken = [:soft]
  mishaps: Mishaps = [(:stall(0), 3), (:leave_out(0), 1), (:freeze(0, :port), 0)]
  (night, _) = play_night("A s/0", mishaps)
  expect history(night, "A") == ["froze, soft reset failed", "froze, port cycle"]
}

test "a unit that answers has just the same night, whether or not the listing has it" (
  layout: Layout,
  omission: Victim?,
  mishaps: Mishaps,
  is_slow: Bool,
  renumbers: Bool,
) {
  var story: Mishaps = [(if omission is some(at) { :leave_out(at) } else { :leave_all_out }, 0)]

  // With slow orders no unit finishes, since only one that's left out is polled during its save.
  kept =
    mishaps.filter(((mishap, _)) => not is_slow or mishap is not :finish(_, _) | :test_again(_))
  story.extend(kept.first_items(15))
  lines = fake_rig.lines_of(layout)
  outcomes = [true, false].map(lists_all_that_answer => {
    with Rig = FakeRig(lines) {
      Rig.lists_all_that_answer = lists_all_that_answer
      (night, _) = play_night(lines, story, is_slow, renumbers)
      rows = night.accounts.map((serial, account) => {
        "{serial} {account.place} {account.valid_time} {account.state} {history(night, serial)}"
      })

      (rows, Rig.orders.sorted())
    }
  })

  expect outcomes[1] == outcomes[0]
}
