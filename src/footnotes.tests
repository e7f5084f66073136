// These tests put raised footnote markers anywhere in two slides and a template. The figures that
// are reported have to be just those that are reported without them.
import ./check
import ./deck { Page }
import ./names { Deals }
import ./phrases { Phrase }
import ./pptx
import ./samples { Run }
import ./standard

// "^" marks each place where a marker may stand. A line is a paragraph, or a row if it has a bar.
table Line | text: Str {
  nothing  | "^"
  source   | "^Source^: Company filings^"
  indented | "^ Taxed^ at ^25.5^%^"
  shares   | "^412.5^m^ diluted shares"
  amount   | "^$^412.5^ million^ of debt"
  row      | "^Capex^|^(45)^|^(52)^"
  number   | "^14^"
  caption  | "^Plants^"
}

table Marker | text: Str {
  digit      | "1"
  digits     | "12"
  bracketed  | "(2)"
  several    | "(1, 2)"
  range      | "1–3"
  square     | "[1]"
  with_stop  | "1."
  letter     | "a"
  lettered   | "(a)"
  stars      | "**"
  dagger     | "†"
}

// There's a marker, or none, for each of a line's places in turn.
data Marked { line: Line, markers: [Marker?; 6] }

type Lines = List<Marked> where it.size <= 3

fn Marked.xml(self) -> Text {
  var cells = List<Text>(), place: Size = 0
  for cell in @line.text.split('|') {
    var runs = List<Run>()
    for at, piece in cell.split('^').list() {
      if at > 0 {
        if @markers[place] is some(marker) { runs.push(:raised(marker.text)) }
        place += 1
      }

      runs.push(:plain(piece))
    }

    cells.push(samples.rich_text(runs))
  }

  if cells is [paragraph] { return paragraph }
  "<a:tr>{cells.map(cell => "<a:tc><a:txBody>{cell}</a:txBody></a:tc>").join("")}</a:tr>"
}

fn with_markers(lines: [Marked], markers: [Marker?; 6] = [none; 6]) -> List<Marked> {
  lines.map(marked => Marked { ..marked, markers })
}

fn pages(before: Str, lines: [Marked]) -> List<Page> {
  pptx.parse_deck(samples.presentation([before + lines.map(line => line.xml()).join("")]))
}

fn stale_figures(old_lines: [Marked], new_lines: [Marked], template: [Marked]) -> List<Text> {
  outcome = check.compare(
    pages(samples.paragraph("Falcon overview"), old_lines),
    pages(samples.paragraph("Heron overview"), new_lines),
    Deals([Phrase("Falcon")], [Phrase("Heron")]),
    standard.of_pages(pages("", template)),
  )
  outcome.reviews[0].leftovers.filter(found => found.kind is :figure).map(found => found.quote.text)
}

test "raised markers never change which figures are reported" (
  lines: Lines,
  old_markers: [Marker?; 6],
  template: Lines,
) {
  expect stale_figures(with_markers(lines, old_markers), lines, template)
    == stale_figures(with_markers(lines), with_markers(lines), with_markers(template))
}

test "nor do they change a slide's title" (lines: Lines) {
  expect pages("", lines)[0].title() == pages("", with_markers(lines))[0].title()
}

test "a raised currency sign is no marker" {
  amount = samples.rich_text([:raised("$"), :plain("45")])
  expect pages(amount, [])[0].title() == "$45"
}
