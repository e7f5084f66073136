fn keys(text: Str) -> List<Text> {
  split(text, letters.of(text)).map(words => words.map(word => word.key).join(" "))
}

expect keys("Sales rose 1.5%. Mr. J. Olsen agrees") == ["sales rose 1.5", "mr j olsen agrees"]
expect keys("Overview\n- one\n- two\n\nthree") == ["overview", "one", "two", "three"]
expect keys("Year | 2024A\nSales | 1,200") == ["year 2024 a", "sales 1200"]
expect keys("Acme Corp. | NM | n.a. | EUR 5") == ["acme corp nm n a eur 5"]

expect keys("Sales of\n$5m in\nDuluth,\nMinnesota\nalone")
  == ["sales of 5 m in duluth minnesota alone"]

expect keys("family-\nowned des-\nserts") == keys("Family-owned desserts")

test "each letter is in exactly one word" (text: Text) {
  folded = letters.of(text)
  expect split(text, folded).flatten().map(word => word.key).join("") == letters.spell(folded)
}
