// Raised footnote markers may be anywhere in two slides and a template. The figures that are
// reported have to be just those that are reported without them.
import server/scenarios
import ./comparing { stale_in_pptx }
import ./running { clean_slide, one_stale_figure, run_on, run_on_both_pptx, titled_pptx, with_tool }
import ./samples { Run }

// "^" marks each place where a marker may stand. A line is a paragraph, or a row if it has a bar.
// One at its end only says that it's a row.
table Line | text: Str {
  nothing  | "^"
  source   | "^Source^: Company filings^"
  indented | "^ Taxed^ at ^25.5^%^"
  shares   | "^412.5^m^ diluted shares"
  amount   | "^$^412.5^ million^ of debt"
  row      | "^Capex^|^(45)^|^(52)^"
  number   | "^14^"
  caption  | "^Plants^"
  blank    | "^[Source]^"
  percent  | "^Plants^|^1%^"
  days     | "^ 45 days^|^ Notice^"
  column   | "^45 days^|"
  settled  | "^Settled in 45 days^"
}

table Marker | text: Str {
  digit      | "1"
  digits     | "12"
  bracketed  | "(2)"
  several    | "(1, 2)"
  range      | "1–3"
  square     | "[1]"
  with_stop  | "1."
  letter     | "a"
  lettered   | "(a)"
  stars      | "**"
  dagger     | "†"
}

// There's a marker, or none, for each of a line's places in turn.
data Footnoted { line: Line, markers: [Marker?; 6] }

type Lines = List<Footnoted> where it.size <= 3

fn Footnoted.xml(self) -> Text {
  var cells = List<Text>(), place: Size = 0
  for cell in @line.text.trim_suffix("|").split('|') {
    var runs = List<Run>()
    for at, piece in cell.split('^').list() {
      if at > 0 {
        if @markers[place] is some(marker) { runs.push(:raised(marker.text)) }
        place += 1
      }

      runs.push(:plain(piece))
    }

    cells.push(samples.rich_text(runs))
  }

  if @line.text.has('|') { samples.rich_row(cells) } else { cells[0] }
}

fn with_markers(lines: [Footnoted], markers: [Marker?; 6] = [none; 6]) -> List<Footnoted> {
  lines.map(footnoted => Footnoted { ..footnoted, markers })
}

fn xml_of(lines: [Footnoted]) -> Text { lines.map(line => line.xml()).join("") }

test "raised markers never change which figures are reported" (
  lines: Lines,
  old_markers: [Marker?; 6],
  template: Lines,
) {
  plain = xml_of(with_markers(lines))
  expect stale_in_pptx(xml_of(with_markers(lines, old_markers)), xml_of(lines), xml_of(template))
    == stale_in_pptx(plain, plain, xml_of(with_markers(template)))
}

test "nor do they change a slide's title" (lines: Lines) {
  expect samples.slide(xml_of(lines))[0].title()
    == samples.slide(xml_of(with_markers(lines)))[0].title()
}

test "a raised currency sign is no marker" {
  amount = samples.rich_text([:raised("$"), :plain("45")])
  expect samples.slide(amount)[0].title() == "$45"
}

test "a template's marker approves itself where it's typed, and no figure with its digits" {
  (marker, wording, slide, stale) = each(
    ("1", "^ Taxed at 25.5%", "1 Taxed at 25.5%", 0),
    ("(1)", "Voting^ rights [x] 12.5%", "Voting(1) rights of 12.5%", 0),
    ("2", "Growth^", "Growth 2%", 1),
    ("2", "^412.5m diluted shares", "2412.5m diluted shares", 0),
    ("1", "Sales rose. ^ [Source]", "Sales rose. Churn of 1%", 1),
  )
  (before, some(after)) = wording.cut('^') else panic("there's no marker")
  template = samples.rich_text([:plain(before), :raised(marker), :plain(after)])
  expect stale_in_pptx(samples.paragraph(slide), samples.paragraph(slide), template).size == stale
}

test "a slide's marker doesn't stand for a template's figure" {
  slide = samples.rich_text([:plain("Churn of 25.5% and growth"), :raised("2")])
  expect stale_in_pptx(slide, slide, samples.paragraph("Churn of 25.5% and growth 2%")) == ["25.5%"]
  expect stale_in_pptx(slide, slide, samples.paragraph("Churn of 25.5% and growth (2)")) == []
}

fn footnote(marker: Str, text: Str) -> Text { samples.rich_text([:raised(marker), :plain(text)]) }

test "a raised marker that begins a footnote is no figure, and needn't match" with scenarios {
  taxed_at = " Taxed at 25.5%"
  template = samples.presentation([footnote("1", taxed_at)])
  with_tool(() => {
    expect run_on_both_pptx(footnote("1", " Source: Company filings")) == clean_slide
    expect run_on_both_pptx(footnote("2", taxed_at), template) == clean_slide
    expect run_on_both_pptx(samples.paragraph("Taxed at 25.5%"), template) == clean_slide
  })
}

test "a raised marker isn't part of the figure that follows it" with scenarios {
  shares = "412.5m diluted shares"
  with_tool(() => {
    expect run_on(
      titled_pptx("Northwind", footnote(each("1", "2"), shares)),
      titled_pptx("Bluepeak", footnote("2", shares)),
    ) == one_stale_figure("412.5m", shares)
  })
}
