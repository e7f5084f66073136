import server/scenarios
import ./asides
import ./running { clean_slide, one_stale_figure, run_on_both_pptx, with_tool }
import ./samples { Part, links, paragraph, placeholder, presentation }

fn sections(bytes: [u8]) -> List<Text> {
  parse_deck(bytes).flat_map(
    page => page.sections.map(
      section => "{page.place.label()}, {section.area.label}: {section.text}"
    )
  )
}

test "slides are read in the order shown, with their notes, footers and diagrams" {
  bytes = presentation(
    [paragraph("First"), placeholder("title", "Second") + placeholder("ftr", "Falcon")],
    [
      links("ppt/slides/_rels/1.xml.rels", [
        ("notesSlide", "../notes.xml"),
        ("diagramData", "/ppt/data.xml"),
        ("image", "a.png"),
      ]),
      Part("ppt/notes.xml", placeholder("body", "Say this")),
      Part("ppt/data.xml", "<dgm:t>{paragraph("Step")}</dgm:t>"),
    ],
  )
  expect sections(bytes) == [
    "slide 1, text: First",
    "slide 2, text: Second\n\nStep",
    "slide 2, footer: Falcon",
    "slide 2, notes: Say this",
  ]
}

test "runs are joined, without footnote markers or slide numbers" {
  slide = """
    <a:p>
      <a:r><a:t>North</a:t></a:r><a:r><a:t>wind</a:t></a:r><a:br/>
      <a:r><a:rPr baseline="0"/><a:t>12.5</a:t></a:r>
      <a:r><a:rPr baseline="30000"/><a:t>1 </a:t></a:r><a:r><a:t>tons</a:t></a:r>
      <a:fld type="slidenum"><a:t>7</a:t></a:fld>
    </a:p>
    """
  expect sections(presentation([slide])) == ["slide 1, text: Northwind\n12.5 tons"]
}

test "a footnote marker's own spaces don't cut a word" {
  slide = samples.rich_text([:plain("Ha"), :raised("(1, 2)"), :plain("le")])
  expect asides.inlined(parse_deck(presentation([slide]))[0].sections[0].text) == "Hale"
}

test "a slide says the same wherever it's moved, though its number changes" {
  slides = [3, 12].map(number => samples.rich_text([
    :plain("E"),
    :raised("3"),
    :slide_number(Size(number)),
  ]))
  pages = parse_deck(presentation([slides[0], slides[1]]))
  expect pages[0].sections == pages[1].sections
}

test "a table is read by rows, and a fallback isn't read twice" {
  row = samples.rich_row([paragraph("Net") + paragraph("sales"), paragraph("412")])
  expect sections(presentation(["<mc:Choice>{row}</mc:Choice><mc:Fallback>{row}</mc:Fallback>"]))
    == ["slide 1, text: Net\u{b}\u{b}sales | 412"]
}

test "a missing or damaged part isn't skipped" {
  expect parse_deck(presentation(["<a:p>"])) fails BadPart { name: "ppt/slides/1.xml" }
  lost_notes = links("ppt/slides/_rels/1.xml.rels", [("notesSlide", "../notes.xml")])
  expect parse_deck(presentation([""], [lost_notes])) fails BadPart { name: "ppt/notes.xml" }
  expect parse_deck(
    presentation([], [Part("ppt/main.xml", "<workbook/>")])
  ) fails NotAPresentation {}
}

test "a chart is read with its data and its workbook" {
  chart = """
    <c:chart><c:title>{paragraph("Sales")}</c:title><c:ser>
      <c:tx><c:strRef><c:strCache><c:pt><c:v>Northwind</c:v></c:pt></c:strCache></c:strRef></c:tx>
      <c:cat><c:strCache><c:pt><c:v>East</c:v></c:pt><c:pt><c:v>West</c:v></c:pt></c:strCache></c:cat>
      <c:xVal><c:numCache><c:pt><c:v>45292</c:v></c:pt></c:numCache></c:xVal>
      <c:val><c:numCache><c:pt><c:v>355</c:v></c:pt><c:pt><c:v>412</c:v></c:pt></c:numCache></c:val>
    </c:ser></c:chart>
    """
  workbook = samples.archive([
    Part("xl/sharedStrings.xml", "<sst><si><r><t>Fal</t></r><r><t>con</t></r></si></sst>"),
    Part("xl/workbook.xml", "<workbook><sheets><sheet name='Model'/></sheets></workbook>"),
  ])
  bytes = presentation(
    [""],
    [
      links("ppt/slides/_rels/1.xml.rels", [("chart", "../chart.xml")]),
      Part("ppt/chart.xml", chart),
      links("ppt/_rels/chart.xml.rels", [("package", "data.xlsx"), ("chart", "chart.xml")]),
      Part("ppt/data.xlsx", workbook),
    ],
  )
  expect sections(bytes) == [
    "slide 1, chart: Sales\n\nEast | West\n\nNorthwind | 355 | 412",
    "slide 1, embedded file: Falcon\n\nModel",
  ]
}

test "alt text, shape names, links and comments are read" {
  bytes = presentation(
    ["<p:cNvPr name='Chevron 4' descr='A logo'/><p:cNvPr name='Falcon map'/>"],
    [
      links("ppt/slides/_rels/1.xml.rels", [
        ("hyperlink", "file:///Project%20Falcon.xlsx"),
        ("comments", "../comments.xml"),
      ]),
      Part("ppt/comments.xml", "<p:cm><p:text>Fix this</p:text></p:cm>"),
    ],
  )
  expect sections(bytes) == [
    "slide 1, alt text: A logo",
    "slide 1, shape name: Falcon map",
    "slide 1, link: file:///Project Falcon.xlsx",
    "slide 1, comment: Fix this",
  ]
}

test "masters, layouts and properties are pages of their own" {
  bytes = presentation(
    [""],
    [
      links("_rels/.rels", [("officeDocument", "ppt/main.xml"), ("core-properties", "core.xml")]),
      Part("core.xml", "<cp:core><dc:title>Falcon pitch</dc:title></cp:core>"),
      links("ppt/_rels/main.xml.rels", [("slide", "slides/1.xml"), ("slideMaster", "master.xml")]),
      Part("ppt/master.xml", paragraph("Project Falcon")),
      links("ppt/_rels/master.xml.rels", [("slideLayout", "layout.xml")]),
      Part("ppt/layout.xml", "<p:cSld name='Cover'>{placeholder("ftr", "Northwind")}</p:cSld>"),
      links("ppt/_rels/layout.xml.rels", [("slideMaster", "master.xml")]),
    ],
  )
  expect sections(bytes) == [
    "document properties (core.xml), metadata: Falcon pitch",
    "master (master.xml), fixed text: Project Falcon",
    "layout (Cover), metadata: Cover",
    "layout (Cover), placeholder: Northwind",
  ]
}

// Nothing on a slide shows that it has notes, so they're the easiest text to lose.
fn with_notes(notes: [u8], more_parts: [Part] = []) -> List<u8> {
  link = links("ppt/slides/_rels/1.xml.rels", [("notesSlide", "../notes.xml")])
  presentation([paragraph("Heron")], [Part("ppt/notes.xml", notes)] + more_parts + [link])
}

test "a file with any one byte damaged is refused, or loses nothing" {
  bytes = with_notes(paragraph("Falcon"))
  whole = parse_deck(bytes)
  change: u8 = each(1, 0xff)
  for at in 0..bytes.size {
    var damaged = copy bytes
    damaged[at] ^= change
    pages = parse_deck(damaged) catch _ { continue }
    expect pages == whole
  }
}

test "a directory that hides a part is refused" {
  var bytes = with_notes(paragraph("Falcon"))
  size_at = bytes.size - 10
  last_entry = 46 + "ppt/slides/_rels/1.xml.rels".size
  shorter = u16(Int(bytes.le16(size_at) else panic("no size")) - last_entry).le_bytes()
  (bytes[size_at], bytes[size_at + 1]) = (shorter[0], shorter[1])
  expect parse_deck(bytes) fails NotAPresentation {}

  twice = with_notes(paragraph("Falcon"), [Part("ppt/NOTES.xml", paragraph("Heron"))])
  expect parse_deck(twice) fails NotAPresentation {}
}

test "text after the end of a part isn't skipped" {
  bytes = with_notes(paragraph("Heron") + each(paragraph("Falcon"), "Falcon"))
  expect parse_deck(bytes) fails BadPart { name: "ppt/notes.xml" }
}

test "an embedded workbook that's encrypted or damaged is noted, and a missing one is refused" {
  link = links("ppt/slides/_rels/1.xml.rels", [("package", "../Data.XLSX")])
  workbook = Part("ppt/data.xlsx", each("", "encrypted", "PK\u{3}\u{4}"))
  expect parse_deck(presentation([""], [link, workbook]))[0].unread == [:damaged_file]
  expect parse_deck(presentation([""], [link])) fails BadPart { name: "ppt/Data.XLSX" }

  other = links("ppt/slides/_rels/1.xml.rels", [("package", "../object.bin")])
  expect sections(presentation([""], [other, Part("ppt/object.bin", "anything")])) == []
}

fn has_falcon(kind: Str, name: Str, contents: [u8]) -> Bool {
  link = links("ppt/slides/_rels/1.xml.rels", [(kind, "/{name}")])
  sections(presentation([""], [link, Part(name, contents)])).any(text => text.ends_with(": Falcon"))
}

test "a trend line's name is read" {
  expect has_falcon("chart", "chart.xml", "<c:trendline><c:name>Falcon</c:name></c:trendline>")
}

test "an embedded workbook's headers and text boxes are read" {
  (name, xml) = each(
    (
      "xl/worksheets/sheet1.xml",
      `<oddHeader>&amp;C&amp;"Arial,Bold"&amp;12&amp;K0000FFFalcon</oddHeader>`,
    ),
    ("xl/drawings/drawing1.xml", "<a:p><a:r><a:t>Falcon</a:t></a:r></a:p>"),
  )
  expect has_falcon("package", "model.xlsx", samples.archive([Part(name, xml)]))
}

test "an embedded presentation is read" {
  expect has_falcon("package", "old.pptx", presentation([paragraph("Falcon")]))
}

test "a damaged embedded file adds no text, but the one that holds it does" {
  workbook = samples.archive([
    Part("xl/workbook.xml", "<sheet name='Hale'/>"),
    Part("xl/comments1.xml", "<"),
  ])
  document = samples.archive([
    Part("word/embeddings/a.xlsx", workbook),
    Part("word/document.xml", paragraph("Falcon")),
  ])
  link = links("ppt/slides/_rels/1.xml.rels", [("package", "/memo.docx")])
  bytes = presentation([""], [link, Part("memo.docx", document)])
  expect sections(bytes) == ["slide 1, embedded file: Falcon"]
  expect parse_deck(bytes)[0].unread == [:damaged_file]
}

fn title_of(slide: Str, other_parts: [Part] = []) -> Text? {
  parse_deck(presentation([slide], other_parts))[0].title()
}

test "a slide's title is its whole title placeholder, wherever that comes" {
  two_lines = each(paragraph("Why") + paragraph("") + paragraph(" Hale"), samples.rich_text([
    :plain("Why"),
    :line_break,
    :plain("Hale"),
  ]))
  title = samples.shape(each("title", "ctrTitle"), two_lines)
  others = paragraph("312 mandates") + placeholder("subTitle", "Credentials")
  expect title_of(others + title) == "Why Hale"
  expect title_of("{others}<p:grpSp>{title}</p:grpSp>") == "Why Hale"
  expect title_of(placeholder("title", "") + title + placeholder("title", "Team")) == "Why Hale"
}

test "without text in a title placeholder, the title is the first line of the slide's text" {
  before = each(
    "",
    placeholder("ftr", "Legal"),
    placeholder("title", " \u{a0}"),
    samples.shape("title", samples.rich_text([:slide_number(2)])),
    "<mc:Fallback>{placeholder("title", "Legal")}</mc:Fallback>",
  )
  text = samples.rich_text([:plain("312 mandates"), :line_break, :plain("since inception")])
  expect title_of(before + text) == "312 mandates"
  expect title_of(before) is none
}

test "a title has no footnote markers, and raised letters don't divide it" {
  text =
    samples.rich_text([:plain("Our"), :raised("(1)"), :plain(" M"), :raised("me"), :plain(" Cote")])
  expect title_of(each(text, samples.shape("title", text))) == "Our Mme Cote"
}

test "notes, charts and layouts give no title" {
  title = placeholder("title", "Legal")
  parts: List<Part> = [
    links("ppt/slides/_rels/1.xml.rels", [("notesSlide", "/other.xml"), ("chart", "/other.xml")]),
    links("ppt/_rels/main.xml.rels", [("slide", "slides/1.xml"), ("slideLayout", "/layout.xml")]),
    Part("layout.xml", title),
    links("_rels/layout.xml.rels", [("diagramData", "other.xml")]),
    Part("other.xml", title),
  ]
  expect parse_deck(presentation([""], parts)).map(page => page.title()) == [none, none]
}

// A field's type is its kind and then its format, in which what's quoted is fixed text.
table Format | text: Str | is_fixed: Bool {
  number     | "1"       | false
  pattern    | "yyyy"    | false
  quoted     | "'4'"     | true
  padding    | "''"      | true
  escaped    | "&apos;m" | true
  double     | "&quot;$" | true
}

test "a date field is read just as a run is if it has fixed text, and else only for names" (
  formats: List<Format>,
  is_footer: Bool,
) {
  kind = "datetime{formats.map(format => format.text).join("")}"
  slides = ["fld type=\"{kind}\"", "r"].map(tag => {
    run = "<a:{tag}><a:t>$412.5m</a:t></a:{tag.cut(' ').0}>"
    samples.shape(if is_footer { "dt" } else { "title" }, "<a:p>{run}</a:p>")
  })

  pages = parse_deck(presentation([slides[0]]))
  if formats.any(format => format.is_fixed) {
    expect pages == parse_deck(presentation([slides[1]]))
  } else {
    expect pages[0].sections.map(section => section.area) == [:field]
  }
}

test "a fixed figure in a date field is stale, and an automatic date isn't" with scenarios {
  label = `<a:p><a:fld id="{1}" type="datetime'$412.5m'"><a:t>$412.5m</a:t></a:fld></a:p>`
  date = `<a:p><a:fld id="{1}" type="datetime1"><a:t>1/8/2027</a:t></a:fld></a:p>`
  with_tool(() => {
    expect run_on_both_pptx(label) == one_stale_figure("$412.5m", "$412.5m")
    expect run_on_both_pptx(date) == clean_slide
  })
}
