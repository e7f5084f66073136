// Whatever is searched as a presentation's text or links has to be searched in an embedded file
// too.
import server/scenarios { run_command, write_file }
import ./hiding { Spot }
import ./names { Deals }
import ./phrases { Phrase }
import ./pptx
import ./reading { Reading }
import ./running { arguments, with_tool }
import ./samples { Part }
import ./standard { Wording }

fn count_name(name: Str, presentation: [u8]) -> Int {
  deals = Deals([Phrase(name)], [Phrase("Bluepeak")])
  pptx.parse_deck(presentation).sum(page => Reading(page.sections, deals, Wording {}).mentions.size)
}

// The three programs keep their charts and diagrams alike, each in its own folder.
fn with_drawings_in(folder: Str, presentation: [u8]) -> List<u8> {
  archive = zip_archive.open(presentation)
  samples.archive(
    archive.names().map(
      name => Part(
        name
          .replace("ppt/charts/", "{folder}/charts/")
          .replace("ppt/diagrams/", "{folder}/diagrams/"),
        part_bytes(archive, name),
      )
    )
  )
}

test "a presentation's text and links are searched when it's embedded" {
  spot = each(Spot.all)
  if spot.area is "metadata" | "shape name" | "embedded file" { return }

  file = with_drawings_in(each("ppt", "xl", "word"), spot.holding([:plain("Northwind")]))
  expect count_name("Northwind", hiding.attached_as("package", file, "inner.bin")) == 1
}

fn count_in_document(name: Str, runs: Str) -> Int {
  count_name(name, hiding.embedded("word/document.xml", "<w:p>{runs}</w:p>"))
}

// All that a run in Word can show, apart from its text.
const run_contents = """
  annotationRef br commentReference contentPart continuationSeparator cr dayLong dayShort drawing
  endnoteRef endnoteReference fldChar footnoteRef footnoteReference monthLong monthShort
  noBreakHyphen object pgNum pict ptab separator softHyphen sym tab yearLong yearShort
  """

test "a name may end at anything in a Word run that isn't text" {
  between = "<w:{each(run_contents.words().list())}/>"
  runs = "<w:r><w:t>FOR</w:t>{between}<w:t>NORTHWIND</w:t></w:r><w:r>{between}<w:t>ONLY</w:t></w:r>"
  expect count_in_document("Northwind", runs) == 1
}

test "a name may run across a hyphen or a link's code" {
  between =
    each("<w:noBreakHyphen/>", "<w:softHyphen/>", "<w:instrText> HYPERLINK \"a\" </w:instrText>")
  expect count_in_document("Northwind", "<w:r><w:t>North</w:t>{between}<w:t>wind</w:t></w:r>") == 1
}

test "a name may end at a part of an equation" {
  runs = "<m:e><m:r><m:t>Northwind</m:t></m:r></m:e><m:sub><m:r><m:t>old</m:t></m:r></m:sub>"
  expect count_in_document("Northwind", "<m:oMath>{runs}</m:oMath>") == 1
}

test "what doesn't show makes no name" {
  between = each("<w:rPr><w:b/></w:rPr>", "<w:lastRenderedPageBreak/>")
  expect count_in_document(
    "Falcon",
    "<w:r><w:t>Falcon</w:t></w:r><w:r>{between}<w:t>ry</w:t></w:r>",
  ) == 0
  expect count_in_document("Page", "<w:r><w:instrText> PAGE </w:instrText></w:r>") == 0
}

test "a workbook's numbers and other formulas aren't searched" {
  (name, xml) = each(
    ("xl/worksheets/sheet1.xml", "<c t='s'><v>360</v></c><c t='str'><f>360</f><v>a</v></c>"),
    ("xl/charts/chart1.xml", "<c:numCache><c:pt><c:v>360</c:v></c:pt></c:numCache>"),
  )
  expect count_name("360", hiding.embedded(name, "<root>{xml}</root>")) == 0
}

test "an old name is found in Word's special runs, and in comments, charts and SmartArt"
    with scenarios {
  document = "word/document.xml"
  series = "<c:ser><c:tx><c:v>Northwind</c:v></c:tx></c:ser>"
  hyphenated = "<w:r><w:t>Northwind</w:t></w:r><w:r><w:noBreakHyphen/><w:t>owned plants</w:t></w:r>"
  aligned = "<w:r><w:t>NORTHWIND</w:t></w:r><w:r><w:ptab/></w:r><w:r><w:t>CONFIDENTIAL</w:t></w:r>"
  link = `<w:r><w:instrText> HYPERLINK "https://northwind.example/ir" </w:instrText></w:r>`
  (file, name, xml) = each(
    ("e.docx", document, hyphenated),
    ("e.docx", document, aligned),
    ("e.docx", document, link),
    ("e.pptx", "ppt/comments/comment1.xml", "<p:cm><p:text>Ask Northwind</p:text></p:cm>"),
    ("e.xlsx", "xl/charts/chart1.xml", series),
    ("e.pptx", "ppt/charts/chart1.xml", series),
    ("e.xlsx", "xl/diagrams/data1.xml", samples.paragraph("Northwind")),
  )
  parts: List<Part> = [
    samples.links("ppt/slides/_rels/1.xml.rels", [("package", "/{file}")]),
    Part(file, samples.archive([Part(name, "<root>{xml}</root>")])),
  ]
  with_tool(() => {
    write_file("new", samples.presentation([samples.paragraph("Bluepeak")], parts))
    result = run_command(arguments)
    expect result.exit_code == 1 and result.stdout.ends_with(": 1 leftover.\n")
    expect result.stdout.lower_ascii().contains("old name in embedded file: northwind\n")
  })
}
