// Tests where approved wording comes from, and that each of its sentences is approved by itself.
import server/scenarios { run_command, write_file }
import ./comparing
import ./hiding { Spot }
import ./plain_text
import ./running { arguments, with_tool }
import ./samples { Run }

// Each has a figure that's stale unless it's approved. "^" stands for a footnote marker.
table Clause    | text: Str                               | figure: Str {
  fee           | "Our fee is 1.25% of value"             | "1.25%"
  unit          | "The Minimum Is $2.75 Million In Cash"  | "$2.75 Million"
  initial       | "Hale holds 4.99% under Rule 144A"      | "4.99%"
  country       | "Rates are 3.75% in the U.S"            | "3.75%"
  number_first  | "365 Days of notice apply"              | "365"
  amount_first  | "$17.5m is the limit"                   | "$17.5m"
  blank         | "[Client] pays $125k to its advisor[s]" | "$125k"
  stray_bracket | "Debt [ is capped at 8.25x"             | "8.25x"
  footnote      | "Costs^ stop at $875k"                  | "$875k"
}

table Stop | text: Str {
  period   | "."
  quoted   | ".”"
  bracket  | ".)"
}

table Numbering | text: Str {
  automatic     | ""
  period        | "5. "
  bracket       | "5) "
  letter        | "(a) "
}

type Format = text | text_box | table_cell

// `breaks` are the indexes of the words that begin a line.
data Layout { breaks: List<WordIndex>, is_marker_raised: Bool }

type WordIndex = Size where it < 7

data Entry {
  numbering: Numbering,
  clause: Clause,
  layout: Layout,
  stop: Stop,
  ends_paragraph: Bool,
}

type Entries = List<Entry> where it.size <= 3

fn Layout.runs(self, text: Str) -> List<Run> {
  var runs = List<Run>()
  for at, word in text.words().list() {
    if at > 0 {
      runs.push(if @breaks.any(first => first == at) { :line_break } else { :plain(" ") })
    }

    runs.push(:plain(word.trim_suffix("^")))
    if word.ends_with("^") {
      runs.push(if @is_marker_raised { :raised("(1)") } else { :plain("(1)") })
    }
  }

  runs
}

fn Format.pages(self, paragraphs: [List<Run>]) -> List<Page> {
  xml = paragraphs.map(runs => samples.rich_text(runs)).join("")
  match self {
    :text => {
      text = paragraphs.map(runs => samples.unformatted(runs)).join("\n").replace("&#10;", "\n")
      plain_text.parse_deck(text)
    }
    :text_box => samples.slide(xml)
    :table_cell => samples.slide(samples.rich_row([xml]))
  }
}

fn approved_file(entries: [Entry], format: Format) -> List<Page> {
  var paragraphs = List<List<Run>>(), runs = List<Run>()
  for entry in entries {
    runs.push(:plain(entry.numbering.text))
    runs.append(entry.layout.runs(entry.clause.text))
    runs.push(:plain("{entry.stop.text} "))
    if entry.ends_paragraph { paragraphs.push(replace(edit runs, [])) }
  }

  format.pages(paragraphs + [runs])
}

// The two presentations have the same paragraph under different titles.
fn Format.stale_figures(self, runs: List<Run>, template: [Page] = []) -> List<Text> {
  comparing.stale_figures(
    @pages([[:plain("Terms for Northwind:")], runs]),
    @pages([[:plain("Terms for Bluepeak:")], runs]),
    template,
  )
}

fn Clause.filled_in(self) -> Text { @text.replace("[Client]", "Olsen").replace("[s]", "s") }

test "an approved sentence has no stale figure, however either file is laid out" (
  before: Entries,
  used: Entry,
  after: Entries,
  file_format: Format,
  layout: Layout,
  slide_format: Format,
) {
  runs = layout.runs(used.clause.filled_in())
  approved = approved_file([before, [used], after].flatten(), file_format)
  expect slide_format.stale_figures(runs).any(found => used.clause.figure.starts_with(found))
  expect slide_format.stale_figures(runs, approved) == []
}

test "approval doesn't hide the same figure in other wording" (entries: Entries, format: Format) {
  figure = each("5%", each(Clause.all).figure)
  approved = approved_file(entries, format)
  expect Format.text.stale_figures([:plain("Churn was {figure} lately")], approved) == [copy figure]
}

test "a template's automatic date isn't approved" {
  date = "<a:p><a:fld type='datetime4'><a:t>March 2024</a:t></a:fld></a:p>"
  expect of_pages(samples.slide(date)) == Wording {}
}

test "a sentence is approved by itself though it shares a table's row" {
  approved = plain_text.parse_deck("Fees{each(" | ", "\t", "\u{b}")}Our fee is 1.25% of value")
  expect Format.text.stale_figures([:plain("Our fee is 1.25% of value")], approved) == []
}

// What a table of clauses may have beside one.
table Neighbor | text: Str {
  nothing      | ""
  heading      | "Fees"
  lower_case   | "see below"
  number       | "12"
  amount       | "$9.5m"
}

test "a sentence in a table's cell is approved whatever is in the cells beside it" (
  left: Neighbor,
  clause: Clause,
  layout: Layout,
  right: Neighbor,
  has_heading: Bool,
) {
  heading: List<Run> = if has_heading { [:plain("Terms"), :line_break] } else { [] }
  wording = heading + layout.runs(clause.text)
  cells = [samples.paragraph(left.text), samples.rich_text(wording), samples.paragraph(right.text)]
  approved = samples.slide(samples.rich_row(cells))
  expect Format.text_box.stale_figures(layout.runs(clause.filled_in()), approved) == []
  expect Format.text.stale_figures([:plain("Churn was $9.5m lately")], approved) == ["$9.5m"]
}

test "standard wording can come from several files" with scenarios {
  with_tool(() => {
    write_file("old", "Falcon\nFee of 1.25%\nValid for 30 days")
    write_file("new", "Heron\nFee of 1.25%\nValid for 30 days")
    write_file("fees", "Fee of 1.25%")
    write_file("legal", "Valid for 30 days")
    write_file("empty", "")
    expect run_command("{arguments} --standard empty") == run_command(arguments)
    expect run_command("{arguments} --standard fees").stdout.ends_with(": 2 leftovers.\n")
    expect run_command("{arguments} --standard fees --standard legal").exit_code == 0
  })
}

test "approved wording can come from a template's layout" with scenarios {
  wording: List<Run> = [:plain("Our fee"), :raised("1"), :plain(" is 1.25%")]
  with_tool(() => {
    write_file("old", "Falcon\nOur fee1 is 1.25%")
    write_file("new", "Heron\nOur fee1 is 1.25%")
    write_file("template", Spot.layout.holding(wording))
    expect run_command(arguments).stdout.contains("stale figure in text: 1.25%")
    expect run_command("{arguments} --standard template").exit_code == 0
  })
}

test "a template's tags approve nothing" with scenarios {
  with_tool(() => {
    write_file("old", "Falcon\nOur fee is 1.25%")
    write_file("new", "Heron\nOur fee is 1.25%")
    write_file("template", Spot.tag_value.holding([:plain("Our fee is 1.25%")]))
    expect run_command("{arguments} --standard template").exit_code == 1
  })
}
