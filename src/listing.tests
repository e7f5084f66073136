fn key(origin: Str, here: Str? = none) -> Key { Key("stale figure in text: 5%", here, origin) }

test "the old slide's number doesn't tell copies apart" {
  expect key("from: old slide 1, text") == key("from: old slide 120, text")
  expect key("from: old slide 1, text: Up 5%") == key("from: old slide 2, text: Up 5%")
}

test "the rest of the origin does" {
  (first, second) = each(
    ("from: old slide 1, text", "from: old slide 1, notes"),
    ("from: old slide 1, text: See old slide 1", "from: old slide 1, text: See old slide 2"),
    ("from: old layout (slide 1), fixed text", "from: old layout (slide 2), fixed text"),
  )
  expect key(first) != key(second)
}

test "so does any edit to the wording that's shown" {
  origin = "from: old slide 1, text"
  expect key(origin, "here: Up 5%") != key(origin, each("here: up 5%", "here: Up 5%."))
  expect key(origin, "here: Up 5%") != key(origin)
}

test "a line is compared as it's printed, without the spaces at its ends" {
  expect key("\tfrom: old slide 1, text\u{a0}", "  here: \u{1b}5% ")
    == key("from: old slide 1, text", "here: \u{fffd}5%")
}
