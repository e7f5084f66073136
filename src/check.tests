import random
import ./plain_text
import ./standard

fn deals() -> Deals {
  Deals(
    names.parse_list("Northwind\nFalcon\nHale"),
    names.parse_list("Bluepeak\nHeron\nHale\nFund 125"),
  )
}

fn describe(leftover: Leftover, old_places: [Place]) -> Text {
  kind = match leftover.kind {
    :name(_) => "name"
    :figure => "figure"
    :description => "description"
    :unedited => "unedited"
  }

  origin = leftover.origin.map(found => old_places[found.page].label()) else "the list"
  "{kind} {leftover.quote.text} from {origin}"
}

pub fn findings(old_text: Str, new_text: Str, approved: Str = "") -> List<Text> {
  outcome = compare(
    plain_text.parse_deck(old_text),
    plain_text.parse_deck(new_text),
    deals(),
    standard.of_pages(plain_text.parse_deck(approved)),
  )
  outcome.reviews.flat_map(page => page.leftovers.map(found => describe(found, outcome.old_places)))
}

test "a name is traced to the slide's ancestor first" {
  expect findings("Falcon agenda\n---\nFalcon risks", "Risks for Falcon")
    == ["name Falcon from slide 2"]
}

test "a figure that survived an edit is stale" {
  expect findings(
    "Northwind revenue of $412.5m, up 9%",
    "Bluepeak revenue of $412.5 million, up 11%",
  ) == ["figure $412.5 million from slide 1"]
  expect findings(
    "Results\nNotes: 14 plants\nFooter: March 2024",
    "Results today\nNotes: 14 plants\nFooter: March 2024",
  ) == ["figure 14 from slide 1", "figure 2024 from slide 1"]
}

test "a round figure needs more than being on the ancestor" {
  old_text = "Financial overview\nGrowth of 5%\nRevenue $412.5m"
  expect findings(old_text, "Financial overview\nChurn of 5%") == []
  expect findings(old_text, "Financial overview\nSteady growth, 5%") == ["figure 5% from slide 1"]
  expect findings(old_text, "Financial overview\nTurnover $412.5m")
    == ["figure $412.5m from slide 1"]
}

test "a figure that was pasted from another slide is traced to it" {
  old_text = "Summary\n---\nFinancial results in detail\nCosts and taxes by region\nMargin 18.4%"
  expect findings(old_text, "Summary\nA margin near 18.4%") == ["figure 18.4% from slide 2"]
  expect findings(old_text, "Summary\nChurn 18.4%") == []
}

test "neighboring cells make one finding" {
  expect findings(
    "Year | 2023 | 2024 | 2025\nSales | 310 | 355 | 412",
    "Year | 2023 | 2024 | 2025\nSales | 98 | 355 | 412",
  ) == ["figure 355 | 412 from slide 1"]
}

expect findings("Owned by Fund 125", "Sold by Fund 125") == []

test "a description that only had its name swapped is stale" {
  expect findings(
    "Northwind is a maker of frozen desserts.",
    "Bluepeak is a maker of\nfrozen des-\nserts.",
  ) == ["description maker of frozen des- serts from slide 1"]
}

test "the unchanged part of an edited sentence is stale" {
  expect findings(
    "Northwind makes ice cream and is headquartered in Duluth, Minnesota, with 900 staff",
    "Bluepeak sells software and is headquartered in Duluth, Minnesota, with 75 staff",
  ) == ["description headquartered in Duluth, Minnesota from slide 1"]
}

test "a short detail counts only on the slide that it was on" {
  old_text = "Management team\nMaria Olsen\n---\nAgenda and next steps for the board"
  expect findings(old_text, "Our management team\nMaria Olsen")
    == ["description Maria Olsen from slide 1"]
  expect findings(old_text, "Agenda and next steps for the board\nMaria Olsen") == []
}

test "headings that any pitch might have aren't descriptions" {
  standard = "Key investment highlights\nDiscounted cash flow analysis\nSource: Company filings\nFooter: Strictly private and confidential"
  expect findings("Northwind\n{standard}", "Bluepeak\n{standard}") == []
}

test "approved wording is never a stale figure or description, however it's laid out" {
  approved = "Hale holds under 1.25% of any issuer. See Rule 144A, dated April 1990."
  written = each(
    "{approved}",
    approved.upper_ascii(),
    approved.replace(" ", "\n"),
    approved.replace("issuer", "is-\nsuer"),
    "See Rule 144A (dated April 1990)",
  )
  expect findings("Falcon\n\n{written}", "Heron\n\n{written}") != []
  expect findings("Falcon\n\n{written}", "Heron\n\n{written}", approved) == []
}

test "approval covers the wording, and not the same figure elsewhere" {
  slide = "Our fee is 1.25% of value\nChurn 1.25%"
  expect findings("Falcon\n{slide}", "Heron\n{slide}", "Our fee is 1.25% of value")
    == ["figure 1.25% from slide 1"]
}

test "a name is reported even inside approved wording" {
  slide = "Prepared solely for Northwind"
  expect findings(slide, slide, slide) == ["name Northwind from slide 1"]
}

test "what fills a blank in approved wording isn't approved" {
  approved = "[Client] pays [amount] within 30 calendar days"
  expect findings(
    "Northwind pays $2.75m within 30 calendar days",
    "Bluepeak pays $2.75m within 30 calendar days",
    approved,
  ) == ["figure $2.75m from slide 1"]
}

// Few and overlapping lines, so that slides often tie as ancestors and origins.
table Line  | text: Str {
  old_title | "Northwind overview"
  new_title | "Bluepeak overview"
  sales     | "Sales of $412.5m"
  turnover  | "Turnover of $412.5 million"
  growth    | "Growth of 5%"
  churn     | "Churn of 5%"
  desserts  | "Maker of frozen desserts in Duluth"
  sauces    | "Maker of frozen desserts and sauces"
  fee       | "Our fee is 1.25% of value"
  notes     | "Notes: Falcon's CFO"
  footer    | "Footer:"
}

fn pages_of(slides: [List<Line>]) -> List<Page> {
  plain_text.parse_deck(
    slides.map(lines => lines.map(line => line.text).join("\n")).join("\n---\n")
  )
}

fn compare_lines(old_slides: [List<Line>], new_slides: [List<Line>]) -> Outcome {
  compare(
    pages_of(old_slides),
    pages_of(new_slides),
    deals(),
    standard.of_pages(pages_of([[:fee]])),
  )
}

fn Outcome.old_contents(self, old_slides: [List<Line>]) -> List<Content> {
  pages = pages_of(old_slides)
  @old_places
    .flat_map(place => pages.filter(page => page.place == place))
    .map(page => page.sections)
}

test "reordering either presentation changes only locations" (
  old_slides: List<List<Line>>,
  new_slides: List<List<Line>>,
  seed: u64,
) {
  var rng = random.new(seed)
  var old_shuffled = copy old_slides
  var order = List.filled_by(new_slides.size, at => at)
  rng.shuffle(edit old_shuffled)
  rng.shuffle(edit order)

  before = compare_lines(old_slides, new_slides)
  after = compare_lines(old_shuffled, order.map(at => new_slides[at]))
  for at, was_at in order { expect after.reviews[at] == before.reviews[was_at] }
  expect after.old_contents(old_shuffled) == before.old_contents(old_slides)
}

fn is_quoted_from(quote: Quote, content: Content) -> Bool {
  content.any(
    section => section.area == quote.area and section.text.replace("\n", " ").contains(quote.text)
  )
}

test "findings are real, and no old name is missed" (
  old_slides: List<List<Line>>,
  slide: List<Line>,
) {
  outcome = compare_lines(old_slides, [slide])
  leftovers = outcome.reviews[0].leftovers
  expect leftovers.count(found => found.kind is :name(_))
    == slide.count(line => line is :old_title | :notes)

  old_contents = outcome.old_contents(old_slides)
  for found in leftovers {
    expect is_quoted_from(found.quote, pages_of([slide])[0].sections)
    expect not found.quote.text.contains("1.25")
    if found.origin is some(origin) {
      expect is_quoted_from(origin.quote, old_contents[origin.page])
      expect origin.quote.text.replace(" million", "m") == found.quote.text.replace(" million", "m")
    } else {
      expect found.kind is :name(_)
    }
  }
}

test "cells of tables aren't stale just because they happen to be equal" {
  old_text = "Peers\nMargin | 16.1% | 17.3% | 18.4%\nGrowth | 11.2% | 12.5% | 13.9%"
  expect findings(old_text, "Peers\nMargin | 18.4% | 12.5% | 21.0%\nGrowth") == []
  expect findings(old_text, "Peers\nNet margin | 9.0% | 17.3% | 21.0%\nGrowth")
    == ["figure 17.3% from slide 1"]
  expect findings(old_text, "Peers\nMargin | 17.3% | 18.4% | 21.0%\nGrowth")
    == ["figure 17.3% | 18.4% from slide 1"]
}

test "a cell is stale even if its value also stands earlier in the old row" {
  expect findings("Peers\nChurn | 5% | 5% | 5%", "Peers\nChurn | 9% | 8% | 5%")
    == ["figure 5% from slide 1"]
}

test "a footer's page number isn't a figure" {
  footer = each("Confidential | 3", "Page 3 of 120")
  expect findings("Falcon agenda\nFooter: {footer}", "Heron agenda\nFooter: {footer}") == []
}

test "a table is matched to its ancestor however many of its figures were edited" {
  old_cells = List.filled_by(12, at => "{20 + at}.1%").join(" | ")
  new_cells = List.filled_by(12, at => "{20 + at}.2%").join(" | ")
  expect findings("Margin | 17.3% | {old_cells}", "Margin | 17.3% | {new_cells}")
    == ["figure 17.3% from slide 1"]
}

test "a template that has a row's label doesn't hide the row's stale cell" {
  expect findings(
    "Summary\nEBITDA margin | 16.1% | 17.3% | 18.4%",
    "Summary\nEBITDA margin | 22.6% | 17.3% | 25.1%",
    "EBITDA margin | [x] | [x] | [x]",
  ) == ["figure 17.3% from slide 1"]
}

test "slides that share only a disclaimer aren't related" {
  disclaimer = "Hale accepts no liability whatsoever toward recipients"
  expect findings(
    "Churn 18.4%\n{disclaimer}\nOvens, mixers, freezers, boilers",
    "Uptime 18.4%\n{disclaimer}\nServers, racks, cables, routers",
    disclaimer,
  ) == []
}

test "a cell is stale even if the row gained a column, or a later cell has no figure" {
  later = each("25.1% | 26.0%", "n.a.")
  expect findings(
    "Summary\nMargin | 15.0% | 16.1% | 17.3% | 18.4%",
    "Summary\nMargin | 21.0% | 22.6% | 17.3% | {later}",
  ) == ["figure 17.3% from slide 1"]
}

test "columns are counted in a row that only has spaces" {
  expect findings(
    "Summary\nMargin 16.1% 17.3% 18.4%",
    "Summary\nNet margin 22.6% 17.3% 25.1% 26.0%",
  ) == ["figure 17.3% from slide 1"]
}

// Names that hold one another, or that only seem to.
table Company | text: Str {
  oak         | "Oak"
  red_oak     | "Red Oak"
  oak_bank    | "Oak Bank"
  whole       | "Red Oak Bank"
  oakland     | "Oakland"
}

test "a name is traced to an old slide just if one has it" (
  old_slides: List<Company>,
  left: Company,
) {
  outcome = compare(
    plain_text.parse_deck(old_slides.map(company => "See {company.text}").join("\n---\n")),
    plain_text.parse_deck(left.text),
    Deals(Company.all.map(company => Phrase(company.text)), [Phrase("Heron")]),
    Wording {},
  )

  [found] = outcome.reviews[0].leftovers else panic("there should be one finding")
  holders = old_slides.filter(company => " {company.text} ".contains(" {left.text} "))
  expect (found.origin is none) == holders.is_empty()
  if found.origin is some(origin) {
    expect holders.any(company => company.text == origin.quote.text)
    :slide(number) = outcome.old_places[origin.page] else panic("the origin should be a slide")
    expect old_slides[number - 1].text == origin.quote.text
  }
}
