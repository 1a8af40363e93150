test "a listing gives each serial number's place" {
  listing = parse_listing("A s/h/1\n\n  B\ts/h/inner/2 \r\nC s/4")
  expect listing.map((serial, place) => "{serial}@{path_text(place)}")
    == ["A@s/h/1", "B@s/h/inner/2", "C@s/4"]
  expect parse_listing("").is_empty()
}

test "a line that can't be read fails the listing" {
  line = each("B", "B s", "B s//1", "B s/h/", "B s/h/2 extra", "-B s/h/2", "B -s/h/2")
  expect parse_listing("A s/h/1\n{line}") fails BadListing.unreadable(2)
}

test "a listing that's ambiguous is refused" {
  expect parse_listing("A s/h/1\nA s/h/2") fails BadListing.serial_twice("A")
  expect parse_listing("A s/h/1\nB s/h/1") fails BadListing.place_twice(_)
}

test "a branch covers what's below it, by whole names" {
  expect is_under(["s", "h", "1"], ["s"]) and is_under(["s", "h", "1"], ["s", "h", "1"])
  expect not is_under(["s", "h10", "1"], ["s", "h1"])
  expect not is_under(["t", "h", "1"], ["s", "h"])
  expect not is_under(["s", "h"], ["s", "h", "1"])
}
