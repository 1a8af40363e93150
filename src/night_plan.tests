test "a plan gives each unit's place, hours and limit" {
  plan = parse("\u{feff}A s/h/1 8 -\r\n\n \t\n# C s/h/3 1 1\n  # later\n B\ts/2  .125\t02 ")
  expect plan == Map<Serial, Goal>.of_pairs([
    ("A", Goal { place: ["s", "h", "1"], hours: 8, limit: none }),
    ("B", Goal { place: ["s", "2"], hours: 0.125, limit: 2 }),
  ])

  expect parse("").is_empty()
}

fn fault_in(line: [u8]) -> Fault? {
  _ = parse(concat(["# tonight\n\nA s/h/1 8 -\n", line, "\nC s/h/3 8 -\n"])) catch e {
    expect e.number == 4 and "{e}".starts_with("line 4 ")
    return e.fault
  }

  none
}

test "a line that can't be read is named, counting the skipped ones" {
  line = each("B", "B s/h/2 8", "B s/h/2 8 - # late", "B s 8 -", "B s//2 8 -", "-B s/h/2 8 -")
  expect fault_in(line) == :unreadable
}

test "only a comment may be in another encoding" {
  expect fault_in(concat([[0xE9], " s/h/2 8 -"])) == :unreadable
  expect fault_in(concat(["# caf", [0xE9]])) is none
}

test "hours are above 0, with three decimals at most" {
  hours = each("0", "0.000", "-1", "+1", "-", ".", "7.1234", "7.0000", "1e1", "7,5", "1.2.3", "8h")
  expect fault_in("B s/h/2 {hours} -") == :bad_hours
}

test "a limit is a whole number from 0" {
  expect fault_in("B s/h/2 8 {each("-1", "+1", "1.0", "--", "x", "9".repeat(19))}") == :bad_limit
  expect fault_in("B s/h/2 0.001 0") is none
}

test "a serial number or a place can't be planned twice" {
  expect fault_in("A s/h/2 8 -") == :serial_twice("A")
  expect fault_in("B s/h/1 8 -") == :place_twice(["s", "h", "1"])
}

test "whatever a plan holds, it's read or one of its lines is named" (contents: List<u8>) {
  _ = parse(contents) catch e {
    expect 1 <= e.number <= contents.count(byte => byte == '\n') + 1
    return
  }
}
