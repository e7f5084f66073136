const rate = "stale figure in text: 25.5%"
const here = "here: Taxed at 25.5%"
const origin = "from: old slide 1, text"

fn rate_entry(mark: Mark?) -> Entry { Entry { key: Key(rate, here, origin), mark } }

test "each finding is read with its mark, and other lines are ignored" {
  text = """
    Okay, checked on Monday
    slide 1 (copied from old slide 1)
    ok [statutory rate]  {rate}
        {here}
        {origin}
      {rate}
        {here}
        {origin}

    ok  old name in alt text: Olsen
        from: the old deal's list of names
    ok2go
    Checked 1 slide: 3 leftovers.
    """
  name = Key("old name in alt text: Olsen", none, "from: the old deal's list of names")
  expect parse(text) == [
    rate_entry(Mark { reason: "statutory rate" }),
    rate_entry(none),
    Entry { key: name, mark: Mark {} },
  ]
}

test "a mark's case and the spaces around it make no difference" {
  mark = each("ok ", "  OK\t", "Ok\u{a0} ", "oK[]", "ok  [ ]  ")
  end = each("\n", " \r\n", "\t\n  ")
  expect parse("{mark}{rate}{end}{here}{end}{origin}") == [rate_entry(Mark {})]
}

test "a reason may have brackets, or name a kind of finding" {
  reason = each("see [3]", "a] b", "[", "not a stale figure in text: it's the law", "é")
  expect parse("ok [ {reason} ] {rate}\n{here}\n{origin}") == [rate_entry(Mark { reason })]
}

test "a finding's own brackets aren't part of the reason" {
  headline = "stale description in notes: [x] {rate}"
  expect parse("ok [fine] {headline}\n{origin}")
    == [Entry { key: Key(headline, none, origin), mark: Mark { reason: "fine" } }]
}

test "a finding with anything else before it isn't marked" {
  note = each("no ", "not ok ", "okay ", "# ok ", "[ok] ", "ok")
  expect parse("{note}{rate}\n{here}\n{origin}") == [rate_entry(none)]
}

test "wording that reads like a finding isn't one" {
  expect parse("ok {rate}\nhere: {rate}\n{origin}").size == 1
}

test "a mark that doesn't start a whole finding is refused" {
  lines = each(
    "ok",
    "OK, thanks",
    "ok slide 1\n{rate}\n{origin}",
    "ok {here}\n{origin}",
    "ok {origin}",
    "ok {rate}",
    "ok {rate}\n{here}",
    "ok {rate}\n{here}\n{rate}\n{origin}",
    "ok {rate}\n{here}\n{here}\n{origin}",
    "ok {rate}\n\n{origin}",
    "ok [open {rate}\n{origin}",
    "ok (fine) {rate}\n{origin}",
    "ok ok {rate}\n{origin}",
    "ok stale figure in 25.5%\n{origin}",
  )
  expect parse("slide 1\n\n{lines}\n") fails StrayMark { line_number: 3 }
}

test "any text is read, or refused at a line that begins with ok" (pieces: List<(Size, Text)>) {
  parts = ["\n", "ok ", "[", "]", rate, here, origin]
  text = pieces.map(((at, other)) => copy (parts.get(at % 8) else other[..])).join("")
  _ = parse(text) catch e {
    expect unicode.trim(text.lines()[e.line_number - 1]).lower_ascii().starts_with("ok")
  }
}
