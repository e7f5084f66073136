fn found(text: Str, names: [Str]) -> List<Text> {
  folded = letters.of(text)
  find(folded, names.map(name => Phrase(name)))
    .map(hit => copy text[folded[hit.from].start..folded[hit.to - 1].end])
}

test "a phrase is found however it's written" {
  written = each(
    "Northwind Foods",
    "NORTHWIND  FOODS",
    "Northwind\nFoods",
    "Northwind\r\n\r\n• Foods",
    "North-\n  wind Foods",
    "North\nwind Foods",
    "North\u{ad}wind\u{a0}Foods",
    "northwindfoods",
    "Northwind_Foods",
    "Nörthwind Foods",
    "Ｎorthwind\u{200b}Foods",
  )
  ending = each("", "'", "'s", "’s", "ʼs", "¹", "1", "™", ".com", "Co", "-owned")
  expect found("See ({written}{ending})", ["Northwind Foods"]) == [copy written]
}

test "a phrase isn't found inside other words" {
  expect found("Falconry and gyrfalcon", ["Falcon"]) == []
  expect found("at Las Vegas", ["Atlas"]) == []
  expect found("R&D", ["Rand"]) == []
  expect found("a fee of 15%", ["a fee of 1.5%"]) == []
}

expect found("Smith and Sons", ["Smith & Sons"]) == ["Smith and Sons"]
expect found("J.P. Marlow", ["JPMarlow"]) == ["J.P. Marlow"]
expect found("ProjectFalcon_v3.xlsx", ["Falcon"]) == ["Falcon"]
expect found("关于北风食品的报告", ["北风食品"]) == ["北风食品"]
expect found("anything", ["", "?"]) == []

test "the longest phrase wins, and ones that only overlap are both found" {
  expect found("Red Oak Bank, Oak", ["Oak", "Red Oak", "Red", "Oak Bank"])
    == ["Red Oak", "Oak Bank", "Oak"]
}

expect found("Hale ＆ Co", ["Hale & Co"]) == ["Hale ＆ Co"]

test "a phrase is found whichever of its characters are full-width" (is_wide: [Bool; 18]) {
  name = "O'Hale & Co-op 3.5"
  written = Text.from_chars(List.filled_by(name.size, at => {
    if is_wide[at] and name[at] != ' ' { Char(u32(name[at]) + 0xfee0) } else { Char(name[at]) }
  }))

  expect found("See {written} now", [name]) == [copy written]
}
