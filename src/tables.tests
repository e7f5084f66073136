// These tests draw a financial table in which every cell was edited but one, which has to be found.
import ./comparing
import ./plain_text

const labels = ["Revenue", "Gross profit", "EBITDA", "Net income", "Capex", "Dividends"]

type RowCount = Size where 1 <= it <= 6
type ColumnCount = Size where 3 <= it <= 20

data Table { rows: RowCount, columns: ColumnCount, kept_row: u8, kept_column: u8 }

// Every cell is `digit` after its point, apart from the one that was kept.
fn Table.cells(self, row: Size, digit: Int) -> List<Text> {
  List.filled_by(@columns, column => {
    is_kept = row == Int(@kept_row) % @rows and column == Int(@kept_column) % @columns
    if is_kept { "17.3" } else { "{20 * (row + 1) + column}.{digit}" }
  })
}

fn Table.slide(self, client: Str, digit: Int) -> Text {
  rows = List.filled_by(@rows, row => "{labels[row]} | {@cells(row, digit).join(" | ")}")
  "{client} financial summary\n{rows.join("\n")}"
}

// The old table is on slide 2, after a slide that discusses it in many of the same words.
fn check_kept_cell_is_found(drawn: Table, new_slide: Str, template: Str = "") {
  commentary = "Financial commentary\nRevenue, gross profit and EBITDA rose on dairy prices"
  outcome = comparing.outcome(
    plain_text.parse_deck("{commentary}\n---\n{drawn.slide("Northwind", 1)}"),
    plain_text.parse_deck(new_slide),
    plain_text.parse_deck(template),
  )

  review = outcome.reviews[0]
  expect review.ancestor.map(page => outcome.old_places[page]) == :slide(2)
  expect review.leftovers.map(found => found.quote.text) == ["17.3"]
}

test "the one cell that wasn't edited is found in a table of any size" (drawn: Table) {
  check_kept_cell_is_found(drawn, drawn.slide("Bluepeak", 2))
}

test "it's found whichever of the table's words are approved" (
  drawn: Table,
  has_label: [Bool; 6],
  has_title: Bool,
) {
  var template: Text = if has_title { "[Client] financial summary\n" } else { "" }
  for row, label in labels {
    if has_label[row] { template.add("{label} | [x] | [x] | [x]\n") }
  }

  check_kept_cell_is_found(drawn, drawn.slide("Bluepeak", 2), template)
}

// What an edited cell may hold. "#" stands for a new figure.
table Cell  | text: Str {
  figure    | "#"
  dash      | "–"
  no_figure | "n.a."
  footnoted | "# (1)"
  with_code | "EUR #"
}

type Cells = List<Cell> where it.size <= 4

// The new row has these cells in place of its first ones, and these on its end.
test "it's found in its column whatever the other cells hold" (
  drawn: Table,
  replaced: Cells,
  added: Cells,
) {
  one_row = Table { ..drawn, rows: 1 }
  var cells = one_row.cells(0, 2)
  for at, cell in replaced.first_items(cells.size) {
    if cells[at] != "17.3" { cells[at] = cell.text.replace("#", cells[at]) }
  }

  for cell in added { cells.push(cell.text.replace("#", "99.2")) }
  check_kept_cell_is_found(one_row, "Bluepeak financial summary\nRevenue | {cells.join(" | ")}")
}
