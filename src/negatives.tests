// Tests figures in parentheses, which should be found and approved just as they are without them.
import server/scenarios
import ./comparing { stale_in_text }
import ./running {
  clean_slide, leftovers, one_stale_figure, run_on, run_on_both, run_on_both_pptx, with_tool,
}
import ./samples

table Dollar | text: Str {
  sign       | "$"
  country    | "US$"
  spaced     | "$ "
  padded     | "$\u{a0} "
  code       | "USD "
}

table Number | text: Str {
  digit      | "5"
  digits     | "45"
  cents      | ".45"
  decimal    | "412.5"
  thousands  | "1,200"
  like_year  | "2024"
}

table Scale | text: Str  | other: Str {
  nothing   | ""         | " million"
  letter    | "m"        | "bn"
  word      | " million" | " billion"
  capitals  | " Billion" | ""
}

// "C" stands for the currency, "N" for the number and "U" for the unit.
table Form      | text: Str {
  plain         | "CNU"
  number        | "C(N)U"
  with_currency | "(CN)U"
  with_unit     | "C(NU)"
  whole         | "(CNU)"
}

data Amount { dollar: Dollar, number: Number, scale: Scale }

fn Amount.written(self, form: Form, unit: Str) -> Text {
  pieces = form.text.bytes.map(letter => match letter {
    'C' => copy @dollar.text
    'N' => copy @number.text
    'U' => copy unit
    else => "{Char(letter)}"
  })

  "Net loss of {pieces.join("")} lately"
}

test "parentheses neither hide a dollar amount nor part it from its unit" (
  amount: Amount,
  old_form: Form,
  form: Form,
) {
  // This one is a year even without parentheses.
  if amount == (Amount { dollar: :padded, number: :like_year, scale: :nothing }) { return }

  old_line = amount.written(old_form, amount.scale.text)
  [quote] = stale_in_text(old_line, amount.written(form, amount.scale.text)) else panic("missed")
  expect quote.contains(amount.number.text.trim_prefix("."))
  expect quote.contains(amount.scale.text) and quote.count("(") == quote.count(")")
  expect stale_in_text(old_line, amount.written(form, amount.scale.other)) == []
}

test "an approved amount isn't stale in any form, even if its unit is a blank" (
  amount: Amount,
  form: Form,
) {
  line = amount.written(form, " million")
  expect stale_in_text(line, line, line) == []
  expect stale_in_text(line, line, amount.written(form, " [unit]")) == []
}

// "#" stands for a number of two digits.
table Cell | text: Str | alone: Str {
  positive | "#"       | "#"
  negative | "(#)"     | "#"
  decimal  | "(#.5)"   | "#.5"
  percent  | "(#)%"    | "(#)%"
  inside   | "(#%)"    | "#%"
  euros    | "€(#)"    | "€(#)"
}

type Cells = List<Cell> where 1 <= it.size <= 4

fn written(cells: [Cell]) -> List<Text> {
  List.filled_by(cells.size, at => cells[at].text.replace("#", "{41 + at}"))
}

test "a row's cells are stale whatever their signs, and are quoted with whole pairs" (
  cells: Cells,
  has_tabs: Bool,
) {
  figures = written(cells).join(if has_tabs { "\t" } else { " | " })
  row = "Capex{if has_tabs { "\t" } else { " | " }}{figures}"
  quote = if cells is [cell] { cell.alone.replace("#", "41") } else { figures.replace("\t", " ") }
  expect stale_in_text(row, row) == [quote]
}

test "a template's row approves its cells whatever their signs, and wherever its blanks are" (
  cells: Cells,
  is_blank: [Bool; 4],
  is_label_first: Bool,
) {
  var template = written(cells), row = written(cells)
  for at in 0..cells.size {
    if is_blank[at] { (template[at], row[at]) = ("[x]", "n.a.") }
  }

  layout = if is_label_first { "Capex | #" } else { "– | # | Capex" }
  slide = layout.replace("#", row.join(" | "))
  approved = "Terms\n{layout.replace("#", template.join(" | "))}\nUnaudited"
  expect stale_in_text(slide, slide, approved) == []
}

test "any other small number in parentheses is a marker, and a year or a period is no figure" {
  line = each(
    "EBITDA (1)",
    "EBITDA(1) % of sales",
    "Sales in EUR (1)",
    "Sales ($m)(1)",
    "(1) Million units",
    "(1) | Source",
    "(1)\tSource",
    "Sales | EBITDA (1) | (2) Net",
    "Sales | (2024) | (Q3) | (FY24)",
    "Sales (2024) % change",
    "Sales in USD (FY24)",
    "Sales in USD (2024 prices)",
  )
  expect stale_in_text(line, line) == []
}

test "a figure is quoted without a marker beside it, or words that share its parentheses" {
  (line, quote) = each(
    ("Sales of $412.5m(1)", "$412.5m"),
    ("Sales (1)$412.5m", "$412.5m"),
    ("Sales (up to $412.5m)", "$412.5m"),
    ("Loss of EUR (45) million", "EUR (45) million"),
    ("Loss of (412.5) million", "(412.5) million"),
    ("Loss of ($  2024) million", "($ 2024) million"),
    ("Loss of (45)€", "45"),
    ("Loss\t$(412.5)\tB+", "$(412.5)"),
    ("Margin | (-1.5%) | (−2.5%)", "(-1.5%) | (−2.5%)"),
  )
  expect stale_in_text(line, line) == [copy quote]
}

test "a row is read though a currency stands before the letters in a figure's parentheses" {
  row = "Loss | 10 | 20 | 30 | $(R500m)"
  expect stale_in_text(row, row) == ["10 | 20 | 30", "$(R500m)"]
  expect stale_in_text(row, row, row) == []
}

test "a row of negative figures is stale" with scenarios {
  expected = one_stale_figure("(45) | (52) | (61)", "Capex | (45) | (52) | (61)")
  with_tool(() => {
    expect run_on_both("Capex | (45) | (52) | (61)") == expected
    expect run_on_both_pptx(samples.row(["Capex", "(45)", "(52)", "(61)"])) == expected
  })
}

test "a small number in parentheses is a figure if its currency or unit touches them"
    with scenarios {
  expected = """
    slide 1 (copied from old slide 1)
      stale figure in text: $(45) million
        here: Net loss of $(45) million
        from: old slide 1, text
      stale figure in text: (12)%
        here: Growth of (12)%
        from: old slide 1, text

    Checked 1 slide: 2 leftovers.

    """
  with_tool(() => {
    expect run_on_both("Net loss of $(45) million\nGrowth of (12)%") == leftovers(expected)
  })
}

test "a figure in parentheses keeps its unit, and a marker stays a marker" with scenarios {
  loss = "Net loss of $(412.5) million"
  retyped = "Net loss of ($412.5 million)"
  markers =
    "Adjusted EBITDA (1)\n(1) Source: Company filings\n(2) | Based on management estimates\n"
  with_tool(() => {
    expect run_on("Northwind overview\n{loss}\n", "Bluepeak overview\n{retyped}\n")
      == one_stale_figure("$412.5 million", retyped, ": {loss}")
    expect run_on(
      "Northwind overview\n{loss}\n{markers}",
      "Bluepeak overview\nNet loss of $(412.5) billion\n{markers}",
    ) == clean_slide
  })
}

test "a space may only come before the parentheses after a dollar, or if there's a unit too"
    with scenarios {
  lines =
    "Net loss of (45) million\nCapex of EUR (52)\nNet debt of $ (61)\nEarnings of EUR (73) million"
  expected = """
    slide 1 (copied from old slide 1)
      stale figure in text: $ (61)
        here: Net debt of $ (61)
        from: old slide 1, text
      stale figure in text: EUR (73) million
        here: Earnings of EUR (73) million
        from: old slide 1, text

    Checked 1 slide: 2 leftovers.

    """
  with_tool(() => { expect run_on_both(lines) == leftovers(expected) })
}
