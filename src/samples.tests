// Builds small Office documents for tests.
import crc
import ./deck { Page }
import ./pptx

pub data Part { name: Text, contents: List<u8> }

pub fn Part.new(name: Str, contents: [u8]) -> Part { Part { name, contents } }

// Stores the parts without compressing them.
pub fn archive(parts: [Part]) -> List<u8> {
  var bytes = List<u8>(), directory = List<u8>()
  for file in parts {
    size = u32(file.contents.size).le_bytes()
    header = concat([
      zeros(10),
      crc.crc32(0, file.contents).le_bytes(),
      size,
      size,
      u32(file.name.size).le_bytes(),
    ])
    directory.append(concat([
      "PK\u{1}\u{2}",
      zeros(2),
      header,
      zeros(10),
      u32(bytes.size).le_bytes(),
      file.name,
    ]))
    bytes.append(concat(["PK\u{3}\u{4}", header, file.name, file.contents]))
  }

  sizes = concat([u32(directory.size).le_bytes(), u32(bytes.size).le_bytes()])
  count = u16(parts.size).le_bytes()
  concat([bytes, directory, "PK\u{5}\u{6}", zeros(4), count, count, sizes, zeros(2)])
}

fn zeros(count: Size) -> List<u8> { List.filled(count, u8(0)) }

// Each link is a kind and a target. Their ids are r0, r1 and so on.
pub fn links(name: Str, targets: [(Str, Str)]) -> Part {
  var text = ""
  for index, (kind, target) in targets {
    mode = if target.has(':') { "TargetMode='External'" } else { "" }
    text.add("<Relationship Id='r{index}' Type='relationships/{kind}' Target='{target}' {mode}/>")
  }

  Part(name, "<Relationships>{text}</Relationships>")
}

pub fn paragraph(text: Str) -> Text { "<a:p><a:r><a:t>{text}</a:t></a:r></a:p>" }

// A table's row, whose cells hold these paragraphs.
pub fn rich_row(cells: [Text]) -> Text {
  "<a:tr>{cells.map(cell => "<a:tc><a:txBody>{cell}</a:txBody></a:tc>").join("")}</a:tr>"
}

// A table's row, whose cells each have one paragraph.
pub fn row(cells: [Str]) -> Text { rich_row(cells.map(cell => paragraph(cell))) }

// A piece of a paragraph.
pub type Run = plain(Text) | raised(Text) | lowered(Text) | line_break | slide_number(Size)

fn escape(text: Str) -> Text { text.replace("&", "&amp;").replace("'", "&apos;") }

pub fn rich_text(runs: [Run]) -> Text {
  elements = runs.map(run => match run {
    :plain(text) => "<a:r><a:rPr lang='en-US'/><a:t>{escape(text)}</a:t></a:r>"
    :raised(text) => "<a:r><a:rPr baseline='30000'/><a:t>{escape(text)}</a:t></a:r>"
    :lowered(text) => "<a:r><a:rPr baseline='-25000'/><a:t>{escape(text)}</a:t></a:r>"
    :line_break => "<a:br/>"
    :slide_number(number) => "<a:fld type='slidenum'><a:t>{number}</a:t></a:fld>"
  })

  "<a:p>{elements.join("")}</a:p>"
}

pub fn unformatted(runs: [Run]) -> Text {
  pieces = runs.map(run => match run {
    :plain(text) | :raised(text) | :lowered(text) => escape(text)
    :slide_number(number) => "{number}"
    :line_break => "&#10;"
  })

  pieces.join("")
}

// A placeholder of the given kind, which holds these paragraphs.
pub fn shape(kind: Str, paragraphs: Str) -> Text {
  properties = "<p:nvSpPr><p:nvPr><p:ph type='{kind}'/></p:nvPr></p:nvSpPr>"
  "<p:sp>{properties}<p:txBody>{paragraphs}</p:txBody></p:sp>"
}

pub fn placeholder(kind: Str, text: Str) -> Text { shape(kind, paragraph(text)) }

// The slides' parts are numbered backward, so the last is ppt/slides/1.xml.
pub fn presentation(slides: [Str], other_parts: [Part] = []) -> List<u8> {
  names = List.filled_by(slides.size, index => "slides/{slides.size - index}.xml")
  ids = List.filled_by(slides.size, index => "<p:sldId id='{index}' r:id='r{index}'/>").join("")
  var parts: List<Part> = [
    links("_rels/.rels", [("officeDocument", "ppt/main.xml")]),
    Part("ppt/main.xml", "<p:presentation><p:sldIdLst>{ids}</p:sldIdLst></p:presentation>"),
    links("ppt/_rels/main.xml.rels", names.map(name => ("slide", name[..]))),
  ]

  for index, xml in slides {
    parts.push(Part("ppt/{names[index]}", "<p:sld>{xml}</p:sld>"))
  }

  archive(parts.filter(file => not other_parts.any(other => other.name == file.name)) + other_parts)
}

// Reads a presentation of just this slide.
pub fn slide(xml: Str) -> List<Page> { pptx.parse_deck(presentation([xml])) }

// Slide 2 has a chart whose workbook is encrypted.
pub fn with_locked_chart(first_slide: Str) -> List<u8> {
  presentation(
    [paragraph(first_slide), ""],
    [
      links("ppt/slides/_rels/1.xml.rels", [("chart", "/ppt/chart.xml")]),
      Part("ppt/chart.xml", "<c:chart/>"),
      links("ppt/_rels/chart.xml.rels", [("package", "e.xlsx")]),
      Part("ppt/e.xlsx", [0xd0, 0xcf, 0x11, 0xe0]),
    ],
  )
}
