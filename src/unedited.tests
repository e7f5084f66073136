// A slide that was copied whole gets one finding, if it has a detail or two words of its own.
import server/scenarios { CommandResult }
import ./check { findings }
import ./running { heading, leftovers, run_on, with_tool }

test "a slide that nobody edited is one finding, even if its footer changed" {
  slide = "Overview\nSales of $412.5m\nMaker of frozen desserts"
  expect findings("{slide}\nFooter: Falcon", "{slide}\nFooter: Heron")
    == ["unedited $412.5m from slide 1"]
  expect findings("{slide} at Northwind", "{slide} at Northwind")
    == ["name Northwind from slide 1", "unedited $412.5m from slide 1"]
}

test "a slide of standard wording needs no edits" {
  disclaimer = "Disclaimer\nHale accepts no liability under the Act of April 1990"
  expect findings(disclaimer, disclaimer, disclaimer) == []
  expect findings("Agenda\n1. Valuation", "Agenda\n1. Valuation") == []
  expect findings("Agenda\nFooter: March 2024", "Agenda\nFooter: March 2024")
    == ["figure 2024 from slide 1"]
}

// `own` is the word in lower case, if it's neither filler, stock, a name nor approved.
table Word | text: Str  | own: Str {
  walmart  | "Walmart"  | "walmart"
  capitals | "WALMART"  | "walmart"
  kroger   | "• Kroger" | "kroger"
  filler   | "Our"      | ""
  stock    | "Summary:" | ""
  name     | "Hale"     | ""
  approved | "London"   | ""
}

type Words = List<Word> where 1 <= it.size <= 2
type WordLines = List<Words> where it.size <= 4

fn Word.is_own(self) -> Bool { not @own.is_empty() }

fn text_of(words: [Word]) -> Text { words.map(word => word.text).join(" ") }

test "a slide that's copied whole is reported if it has two words of its own, on any lines" (
  lines: WordLines,
  has_twin: Bool,
) {
  slide = lines.map(words => text_of(words)).join("\n\n")

  // The twin has all the same words that count, so it's as likely an ancestor.
  old_text = if has_twin { "{slide}\n---\nAll\n\n{slide}" } else { slide }
  found = findings(old_text, slide, "London")
  own = lines.map(words => words.filter(word => word.is_own()))
  if own.any(words => words.size == 2) {
    expect found.size == 1 and found[0].starts_with("unedited ")
  } else if Set.of(own.flatten().map(word => copy word.own)).size >= 2 {
    first = own.find_where(words => not words.is_empty()) else panic("there are two words")
    expect found == ["unedited {text_of(lines[first])} from slide 1"]
  } else {
    expect found == []
  }
}

test "single words don't count on an edited slide, or in notes or a footer" {
  list = "Walmart\nKroger\nCostco"
  expect findings("Northwind\n{list}", "Bluepeak\n{list}") == []

  slide = "Customers\n{each("Notes", "Footer")}: {list}"
  expect findings(slide, slide) == []
}

test "a copied slide's first line is quoted only if it has no other detail" {
  (slide, expected) = each(
    ("Walmart\nKroger\nSales of $412.5m", "unedited $412.5m from slide 1"),
    ("Overview. Wal-\nmart (key)\nKroger", "unedited Overview. Wal- mart (key) from slide 1"),
    (
      "Walmart\nKroger\nFooter: March 2024",
      "unedited Walmart from slide 1; figure 2024 from slide 1",
    ),
  )
  expect findings(slide, slide).join("; ") == expected
}

const customers = "Key customers\nWalmart\nKroger\nCostco\nSafeway\nPublix\n"

test "a list of single words that was copied whole is an unedited slide" with scenarios {
  found = "  unedited slide, first detail in text: Key customers\n    from: old slide 2, text\n"
  with_tool(() => {
    expect run_on("Northwind\n---\n{customers}", "Bluepeak\n---\n{customers}")
      == leftovers("{heading(2, 2)}{found}\nChecked 2 slides: 1 leftover.\n")
  })
}

test "stock words, approved wording and one other word don't make an unedited slide"
    with scenarios {
  offices = "Our offices\nLondon\nChicago\n"
  slides = "Agenda\nIntroduction\nValuation\nProcess\nAppendix\n---\n{offices}---\nThank you\n"
  with_tool(() => {
    expect run_on("Northwind\n---\n{slides}", "Bluepeak\n---\n{slides}", offices)
      == CommandResult { stdout: "Checked 4 slides: no leftovers.\n" }
  })
}

test "a copied slide's footer is reported apart, and single words in notes aren't" with scenarios {
  slides = "Debt of $77.7m\nSells frozen desserts\nFooter: Priced at $18.25\n---\n"
    + "Appendix\nNotes: Walmart\nKroger\n"
  expected = """
    slide 2 (copied from old slide 2)
      unedited slide, first detail in text: $77.7m
        here: Debt of $77.7m
        from: old slide 2, text
      stale figure in footer: $18.25
        here: Priced at $18.25
        from: old slide 2, footer

    Checked 3 slides: 2 leftovers.

    """
  with_tool(() => {
    expect run_on("Northwind\n---\n{slides}", "Bluepeak\n---\n{slides}") == leftovers(expected)
  })
}
