// A template's number that has little wording beside it has to be approved where the template has
// it, and nowhere else.
import server/scenarios
import ./comparing
import ./deck { Page, Quote }
import ./plain_text
import ./pptx
import ./running { clean_slide, one_stale_figure, run_on, run_on_both_pptx, with_tool }
import ./samples { Part }

table Line       | text: Str                              | figure: Str {
  between_blanks | "Stake | [a] | 12.5% | [b]"            | "12.5%"
  words_after    | "[a] | 13.5% | [b] | Voting rights"    | "13.5%"
  end_of_row     | "Holding | [a] | 14.5%"                | "14.5%"
  plural_label   | "Advisor[s] | [a] | 16.5%"             | "16.5%"
  short_cell     | "Notice period | 455 days"             | "455 days"
  after_blank    | "Lockup | [a] | 185 days"              | "185 days"
  after_stop     | "Term (max.) | 725 days"               | "725 days"
  own_word       | "Months | 115 months"                  | "115 months"
  with_currency  | "Retainer | USD 825 monthly"           | "USD 825 monthly"
  sentence       | "The buyer pays by [b] 275."           | "275"
  number_first   | "[a] 315 [b] Payable yearly."          | "315"
  repeated       | "Rate of 6.25% rising to [b] 6.25%."   | "6.25%"
  numbered_end   | "Seats | [a] | 37."                    | "37"
  open_year      | "Yield | [a] | 7.75% | 9.25x | 20[yy]" | "7.75%"
  plural_unit    | "395 week[s] [a]"                      | "395"
}

table Filling | text: Str {
  word        | "Olsen"
  nothing     | ""
  words       | "The Olsen family"
  company     | "Olsen Inc. Class B shares"
  short_month | "Sept."
  exclamation | "Yahoo! Japan"
}

type Format = lines | paragraphs | pptx

fn row_or_paragraph(line: Str) -> Text {
  if not line.has('|') { return samples.paragraph(line) }
  samples.row(line.split('|').map(cell => cell.trim()))
}

fn Format.pages(self, lines: [Text]) -> List<Page> {
  match self {
    :lines => plain_text.parse_deck(lines.join("\n"))
    :paragraphs => plain_text.parse_deck(lines.join("\n\n"))
    :pptx => samples.slide(lines.map(line => row_or_paragraph(line)).join(""))
  }
}

// The two presentations have the same lines under different titles.
fn Format.stale_quotes(self, lines: List<Text>, template: [Page]) -> List<Quote> {
  comparing.stale_quotes(
    @pages(["Terms for Northwind:"] + lines),
    @pages(["Terms for Bluepeak:"] + lines),
    template,
  )
}

// Returns the line of each stale figure.
fn stale_lines(template: Str, slide: Str) -> List<Text> {
  Format.lines.stale_quotes([copy slide], plain_text.parse_deck(template))
    .map(quote => quote.context)
}

data Use { line: Line, first: Filling, second: Filling }

fn Use.text(self) -> Text {
  @line.text
    .replace("[a]", @first.text)
    .replace("[b]", @second.text)
    .replace("[s]", "s")
    .replace("[yy]", "27")
}

type Uses = List<Use> where it.size <= 3

test "a template's number is approved in its own row or sentence, and not beside it" (
  before: Uses,
  other: Line,
  after: Uses,
  is_reversed: Bool,
  template_format: Format,
  format: Format,
) {
  all = Line.all.map(line => copy line.text)
  template = template_format.pages(if is_reversed { all.reversed() } else { all })
  stale: Text = "Churn was {other.figure} lately."
  lines = before.map(used => used.text()) + [copy stale] + after.map(used => used.text())
  expect format.stale_quotes(lines, template).map(quote => quote.context) == [stale]
}

test "the nearest words approve a number anywhere in their row or sentence" {
  template = "Terms | Stake | [x] | 12.5% | [y] | Voting | Listed"
  expect stale_lines(template, each("12.5% is our stake", "Voting | Inc. Ltd | 12.5%")) == []

  slide =
    each("Terms | 12.5% | Listed", "Stake | 9\nnet margin | 12.5%", "Stake in Olsen\nChurn 12.5%")
  expect stale_lines(template, slide).any(line => line.contains("12.5%"))
}

test "a sentence that has ended approves nothing in the next" {
  start =
    each("pays by card. ", "pays by card\n", "pays by June.\n", "pays by June 275. ", "pays by\n\n")
  expect stale_lines("[Client] pays by [month] 275.", "Olsen {start}Staff: 275").size == 1
  expect stale_lines("[Client] pays by [month] 275.", "Olsen pays by June. It has 275").size == 1
}

test "a number with no words in its sentence needs the nearest on its slide" {
  template = "Fees\n\nMinimum retainer\n\n[currency] 275 [period]\n\nPaid ahead"
  (words, is_approved) =
    each(("Minimum retainer", true), ("Notes: Paid ahead", true), ("Fees", false))
  expect stale_lines(template, "EUR 275 yearly\nOther terms\n{words}").is_empty() == is_approved
  expect stale_lines("[currency] 275\nNotes: Minimum retainer\nPaid ahead", "EUR 275\n{words}")
      .is_empty()
    == (words == "Minimum retainer")
}

test "a number with no words at all approves nothing" {
  expect stale_lines(each("12.5%", "[x] 12.5% [y]", "[x] | 12.5%"), "Churn 12.5%")
    == ["Churn 12.5%"]
}

test "a longer cell is approved by itself" {
  expect stale_lines("Notice | 45 business {each("days", "day[s]")}", "Paid in 45 business days")
    == []
}

test "a cell is approved with its row's label, past other cells like it" {
  expect stale_lines("Notice | 30 days | 45 days", "Notice is 45 days") == []
}

test "a blank that completes a number leaves the fixed wording approved" {
  expect stale_lines("Retainer | [currency] 275 [unit]", "Retainer | USD 275 million") == []
  expect stale_lines("Our fee is 1.25% until 20[yy]", "Our fee is 1.25% until 2027") == []
}

// "~" marks each place where a blank may start or end.
table Clause | text: Str {
  amount     | "Retainer ~of ~USD ~275 ~million ~a ~year"
  letter     | "Debt ~under ~$~325~m ~or ~8.25~x ~earnings"
  year       | "Fees ~of ~1.25~% ~until ~20~27 ~for ~lender~s"
  code       | "Spread ~of ~175 ~bps ~from ~Q~3"
  row        | "Cap | ~EUR ~415 ~bn~ | ~365~th ~day"
}

test "wherever a clause's blanks are, only what fills them can be stale" (
  clause: Clause,
  is_blank: [Bool; 10],
) {
  var template = "", fixed = ""
  for at, piece in clause.text.split('~').list() {
    if at > 0 and is_blank[at] and not piece.has('|') {
      template.add(if piece.ends_with(" ") { "[x] " } else { "[x]" })
    } else {
      template.add(piece)
      fixed.add(piece)
    }
  }

  numbers =
    ["275", "325", "8.25", "1.25", "175", "415", "365"].filter(number => fixed.contains(number))
  found = Format.lines.stale_quotes([clause.text.replace("~", "")], plain_text.parse_deck(template))
  expect found.filter(quote => numbers.any(number => quote.text.contains(number))) == []
}

test "a number that begins a sentence isn't tied to the blank that ends the last" {
  expect stale_lines("Paid to “[name].” 365\nDays of notice apply", "365 Days of notice apply")
    == []
}

test "a number is approved though the only word near it runs into a blank" {
  expect stale_lines("275\n\nAdvisor[s]", "275\n\nAdvisors") == []
}

table Term | label: Str      | cell: Str {
  days     | "Notice period" | "455 days"
  monthly  | "Retainer"      | "USD 825 monthly"
  reversed | "Minimum"       | "Staff 315"
  percent  | "Stake"         | "12.5%"
}

type Terms = List<Term> where 1 <= it.size <= 3
type Width = Size where 1 <= it <= 4

// The labels and their cells take turns to fill the table, row by row.
fn table_of(terms: [Term], width: Width) -> Text {
  terms
    .flat_map(term => [term.label, term.cell])
    .chunks(width)
    .map(row => samples.row(row))
    .join("")
}

test "a short cell is approved in its table and nowhere else, whatever the table's shape" (
  terms: Terms,
  width: Width,
  is_in_master: Bool,
) {
  xml = table_of(terms, width)
  parts: List<Part> = [
    samples.links("ppt/_rels/main.xml.rels", [("slideMaster", "master.xml")]),
    Part("ppt/master.xml", "<p:sldMaster>{xml}</p:sldMaster>"),
  ]
  template = pptx.parse_deck(
    if is_in_master { samples.presentation([], parts) } else { samples.presentation([xml]) }
  )

  rows = terms.flat_map(term => [term.label, term.cell]).chunks(width).map(row => row.join(" | "))
  expect Format.pptx.stale_quotes(rows, template) == []
  for term in terms {
    stale: Text = "Churn was {term.cell} lately."
    expect Format.pptx.stale_quotes([copy stale], template).map(quote => quote.context) == [stale]
  }
}

test "a longer cell is approved by itself in one column too, and so is a short paragraph" {
  xml = each(samples.row(["455 days or more"]), samples.paragraph("455 days"))
  template = samples.slide(samples.row(["Notice period"]) + xml)
  expect Format.pptx.stale_quotes(["Paid in 455 days or more"], template) == []
}

test "a short cell in one column is one row, and no neighbor of a blank in the next" {
  rows = ["Fees", "Max. USD 825", "[1.25%]"].map(cell => samples.row([cell]))
  template = samples.slide(rows[0] + rows[1] + rows[2])
  (line, stale) =
    each(("Max USD 825", 0), ("Max\n\nChurn of USD 825", 1), ("Max USD 825 [1.25%]", 1))
  expect Format.lines.stale_quotes([copy line], template).size == stale
}

test "a text file's stray copy of the character that marks an aside leaves its numbers approved" {
  expect stale_lines(
    "Stake\u{206a} | 12.5% [x]\nHolding | [y] | 13.5%\u{206b}",
    "Holding | a | 13.5%",
  ) == []
}

test "a template's number between blanks is only approved in its row" with scenarios {
  margin = "EBITDA margin of 12.5% in a good year"
  (old_text, new_text) = each(
    (
      "Northwind at a glance\n{margin}\nSells frozen desserts\n",
      "Bluepeak at a glance\n{margin}\nSells payroll tools\n",
    ),
    (
      "Northwind terms\nStake | Olsen | 12.5% | common\n{margin}\n",
      "Bluepeak terms\nStake | Adeyemi | 12.5% | preferred\n{margin}\n",
    ),
  )
  with_tool(() => {
    expect run_on(old_text, new_text, "Stake | [x] | 12.5% | [y]\n")
      == one_stale_figure("12.5%", margin)
  })
}

test "a template's cell of a number and a word is only approved in its row" with scenarios {
  old_text = """
    Northwind at a glance
    Customers pay in 45 days
    Sells frozen desserts
    ---
    Northwind terms
    Notice period | 45 days
    Signed in Duluth
    """
  new_text = """
    Bluepeak at a glance
    Clients settle in 45 days
    Sells payroll tools
    ---
    Bluepeak terms
    Notice period | 45 days
    Signed in Austin
    """
  with_tool(() => {
    expect run_on(old_text, new_text, "Notice period | 45 days\n") == one_stale_figure(
      "45",
      "Clients settle in 45 days",
      ": Customers pay in 45 days",
      "2 slides",
    )
  })
}

test "a template's number beside a blank is approved with its words" with scenarios {
  with_tool(() => {
    expect run_on(
      "Northwind terms\nNorthwind pays by June 30.\nMinimum retainer\n\nUSD 275 monthly\n",
      "Bluepeak terms\nBluepeak pays by June 30.\nMinimum retainer\n\nEUR 275 quarterly\n",
      "[Client] pays by [month] 30.\nMinimum retainer\n\n[currency] 275 [period]\n",
    ) == clean_slide
  })
}

test "a short cell in a template's table of one column is only approved with its words"
    with scenarios {
  column = samples.row(["Notice period"]) + samples.row(["45 days"])
  settled = samples.paragraph("Customers settle in 45 days")
  with_tool(() => {
    result = run_on_both_pptx(settled, samples.presentation([column]))
    expect result.stdout.contains("  stale figure in text: 45\n")
    expect result == run_on_both_pptx(settled, samples.presentation([
      samples.row(["Notice period", "45 days"]),
    ]))
    expect run_on_both_pptx(column, samples.presentation([column])) == clean_slide
  })
}
