fn stale(text: Str, old_list: Str, new_list: Str) -> List<Text> {
  deals = Deals(parse_list(old_list), parse_list(new_list))
  deals.stale_names(text, letters.of(text)).map(found => copy deals.old_only[found.phrase].text)
}

test "a list has a name on each line" {
  expect parse_list("# Client\n Acme, Inc. \n\n#1 Auto").map(name => copy name.text)
    == ["Acme, Inc.", "#1 Auto"]
  expect parse_list("Acme\n???") fails NotAName { line_number: 2 }
}

test "a name that both deals list isn't stale, however they spell it" {
  expect stale("Falcon by Hale & Côté", "Falcon\nHale & Côté", "HALE AND COTE") == ["Falcon"]
}

test "a longer name of the new deal excuses only itself" {
  expect stale("Delta Dental's plan, and DELTA\nDENTAL", "Delta", "Delta Dental") == []
  expect stale("St. Delta Dental", "Delta", "St. Delta Dental") == []
  text = each(
    "Delta Dental, not Delta",
    "Delta. Dental",
    "Delta\n\nDental",
    "Delta | Dental",
    "- Delta\n- Dental",
  )
  expect stale(text, "Delta", "Delta Dental") == ["Delta"]
}

test "any added punctuation divides a name of the new deal" {
  sign = Char(u8(each(33..127)))
  if u8(Int(sign)).is_letter() or sign.is_digit() { return }
  text = each("Delta{sign} Dental", "Delta {sign}Dental", "Delta\n{sign} Dental")
  expect stale(text, "Delta", "Delta Dental") == ["Delta"]
}

test "a bullet, a quotation sign or the end of a paragraph divides it" {
  gap = each("\n▪ ", "… ", "” ", " → ", "\t", "\n \n", "\u{b}\u{b}", "\u{2029}", "-\n\n", "-\n- ")
  expect stale("Delta{gap}Dental", "Delta", "Delta Dental") == ["Delta"]
}

test "a name's own punctuation only counts in its place" {
  expect stale("St. Delta. Dental", "Delta", "St. Delta Dental") == ["Delta"]
  expect stale("Delta, Dental Inc", "Delta", "Delta Dental, Inc.") == ["Delta"]
  expect stale("Delta Dental,\nInc or Delta Dental Inc", "Delta", "Delta Dental, Inc.") == []
  expect stale("Deltas’ Delta & Co", "Delta", "Deltas' Delta and Co") == []
}

test "a space, a line break or a hyphen doesn't divide it" {
  gap = each("", "  ", "\u{a0}", " \r\n ", "\u{b}", "-", "-\n", "_", "\u{ad}")
  expect stale("Delta{gap}Dental", "Delta", "Delta Dental") == []
}

test "a shorter or an overlapping name of the new deal excuses nothing" {
  expect stale("Delta Air", "Delta Air", "Delta") == ["Delta Air"]
  expect stale("Red Oak Bank", "Red Oak", "Oak Bank") == ["Red Oak"]
}

table Break  | text: Str {
  line       | "\n"
  hyphenated | "-\n"
  indented   | " \r\n  "
  paragraph  | "\n\n"
  soft       | "\u{ad}"
}

test "a name is found among any text, wherever it's broken" (
  before: Text,
  after: Text,
  kind: Break,
  position: u8,
  is_possessive: Bool,
) {
  name = "Northwind 360 Foods"
  at = Int(position) % name.size
  text =
    "{before} {name[..at]}{kind.text}{name[at..]}{if is_possessive { "’s" } else { "" }} {after}"
  expect stale(text, name, "Heron").has(copy name)
}
