fn keys(text: Str, names: [Str]) -> List<Text> {
  section = Section { area: :body, text }
  of(section, letters.of(text), [], names.map(name => Phrase(name)), Wording {})
    .flatten()
    .map(term => term.key)
}

test "swapping a name doesn't change a statement" {
  names = ["Northwind Foods", "3M"]
  expect keys("Northwind Foods's plants", names) == ["<name>", "s", "plants"]
  expect keys("3M's plants", names) == ["<name>", "s", "plants"]
}

expect keys("Sales of $12.3M", ["3M"]) == ["sales", "of", "12.3m"]

test "an amount is read the same whichever names are listed" (dollars: u16, tenths: u8) {
  digit = Int(tenths) % 10
  amount = each(
    "${dollars}.{digit}M",
    "${digit}M",
    "{dollars}.{digit}M",
    "${dollars},360",
    "360.{digit}",
    "360%",
  )
  text = "Sales of {amount}"
  expect keys(text, ["{digit}M", "360"]) == keys(text, [])
}
