import ./deck { Section }

test "slides have text, notes and footers" {
  pages =
    parse_deck("Title\n  point\nNOTES: say\nmore\nFooter:\nsecret\nNotes: last\n---\n---\nEnd\n")
  expect pages.map(page => page.place) == [:slide(1), :slide(2), :slide(3)]
  expect pages[0].sections == [
    Section { area: :body, text: "Title\npoint" },
    Section { area: :notes, text: "say\nmore\n\nlast" },
    Section { area: :footer, text: "secret" },
  ]
  expect pages[1].sections == []
  expect pages[2].sections == [Section { area: :body, text: "End" }]
}

expect parse_deck("a\n\u{c}b\n\u{c}") == parse_deck("a\n---\nb")

test "a slide's title is the first line of its text, and never of its notes or footer" {
  pages = parse_deck(
    "\n \n Why  Hale \nfor dairy\n---\nNotes: Team\nPriya\n---\nFooter: Legal\n---\n---\nOur\u{b}team"
  )
  expect pages.map(page => page.title()) == ["Why Hale", none, none, none, "Our"]
}

test "text from Windows is read" {
  expect decode("\u{feff}é\r\nb") == "é\nb"
  expect decode([0xff, 0xfe, 0xe9, 0, 13, 0, 10, 0]) == "é\n"
  expect decode([0xfe, 0xff, 0, 0xe9]) == "é"
}

test "what isn't text is refused" {
  expect decode("%PDF-1.4\n") fails NotText {}
  expect decode([0xd0, 0xcf, 0x11, 0xe0]) fails NotText {}
  expect decode(['a', 0, 'b', 0]) fails NotText {}
  expect decode([0xff, 0xfe, 'a']) fails NotText {}
}
