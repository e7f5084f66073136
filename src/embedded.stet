// Reads the text of an Office file that's inside a presentation, however deeply. A chart carries
// its whole workbook with it, for any recipient to open.
import ./asides
import ./deck { Page, Unread }
import ./drawing
import ./embedded_text
import ./office
import ./plain_text
import ./xml_tree { Element }
import ./zip_archive { Archive, Damaged }

fn extension(name: Str) -> Text { name.cut_last('.').1.map(end => end.lower_ascii()) else "" }

// Such a file is an archive, unless it's damaged or encrypted.
pub fn is_office_file(name: Str) -> Bool {
  extension(name) is "xlsx" | "xlsm" | "docx" | "docm" | "pptx" | "pptm" | "sldx"
}

// An .xlsb is an archive too, but its cells aren't XML. Other programs' files have other folders.
fn is_searchable(file_name: Str, archive: Archive) -> Bool {
  if archive.has("xl/workbook.bin") { return false }
  is_office_file(file_name)
    or archive.names()
      .any(name => name.cut('/').0 is "xl" | "word" | "ppt" and extension(name) is "xml" | "rels")
}

const picture_extensions = "bmp emf emz gif jpeg jpg png svg tif tiff wdp webp wmf wmz"

// Says what a part of an embedded file is, if it's something that can't be searched.
fn unread_kind(name: Str) -> Unread? {
  if name.starts_with("docprops/thumbnail.") { return none }
  if picture_extensions.words().has(extension(name)) { return :picture }

  is_object = ["/embeddings/", "/media/", "/activex/"].any(folder => name.contains(folder))
  if is_object and not name.ends_with("/") { :object } else { none }
}

const parts_with_text: List<Text> = [
  "xl/workbook.xml",
  "xl/sharedstrings.xml",
  "xl/comments",
  "xl/threadedcomments/",
  "xl/externallinks/",
  "xl/drawings/",
  "xl/charts/",
  "xl/chartsheets/",
  "xl/diagrams/data",
  "word/document.xml",
  "word/header",
  "word/footer",
  "word/footnotes.xml",
  "word/endnotes.xml",
  "word/comments.xml",
  "word/glossary/document.xml",
  "word/charts/",
  "word/diagrams/data",
  "ppt/",
  "docprops/core.xml",
]

fn part_bytes(archive: Archive, name: Str) -> List<u8> { archive.file(name) else fail Damaged {} }

fn part_xml(archive: Archive, name: Str) -> Element {
  bytes = part_bytes(archive, name)
  xml_tree.parse(plain_text.decode(bytes)) catch _ { fail Damaged {} }
}

fn is_sheet(name: Str) -> Bool { name.starts_with("xl/worksheets/") }

// A sheet can be huge, and most keep all their text in the shared strings, so it's only parsed if
// it may have a cell of the type "str" or "inlineStr", a header, a footer or a link.
fn has_text(archive: Archive, name: Str) -> Bool {
  if name.ends_with(".rels") { return true }
  if not name.ends_with(".xml") { return false }
  if not is_sheet(name) { return parts_with_text.any(start => name.starts_with(start)) }

  bytes = part_bytes(archive, name)
  [`"str"`, "'str'", "inlineStr", "Header>", "Footer>", "hyperlink"].any(
    sign => bytes.contains(sign)
  )
}

// Word makes up the first word of these fields' codes, which is no leftover if Page was the client.
const field_kinds = "DATE HYPERLINK LINK PAGE REF SECTION TIME TITLE TOC"

fn without_kind(code: Str) -> Str {
  (first, rest) = code.trim().cut(' ')
  if field_kinds.words().has(first) { rest else "" } else { code }
}

const label_attributes = "anchor descr display location string title tooltip"

// The fields' codes, links and labels that only Word and Excel have. They're kept apart from the
// text, which may have a name that runs across them. Word may cut the `open_code` into runs.
data Labels { texts: List<Text> = [], open_code: Text = "" }

fn Labels.add(edit self, label: Str) { @texts.push(asides.unmarked(office.link_text(label))) }

fn Labels.end_code(edit self) { @add(without_kind(replace(edit @open_code, ""))) }

fn Labels.collect(edit self, element: Element) {
  match element.name {
    "instrText" | "delInstrText" => @open_code.add(element.text)
    "fldChar" => @end_code()
    "fldSimple" => @add(without_kind(element.attribute("w:instr") else ""))
    "f" if element.text.contains("HYPERLINK(") => @add(element.text)
    "hyperlink" | "docPr" | "textpath" => for (attribute, value) in element.attributes {
      if label_attributes.words().has(attribute.cut(':').1 else attribute) { @add(value) }
    }
    "Fallback" => return
    else => {}
  }

  for child in element.children { @collect(child) }
}

// Returns the links, the alt text and the number formats of shapes and charts, each as one text.
fn drawing_labels(root: Element) -> List<Text> {
  drawing.labels_of(root).all
    .filter(label => label.area is :link | :alt_text | :number_format)
    .group_by(label => label.area)
    .map((_, labels) => asides.unmarked(labels.map(label => label.text).join("\n\n")))
}

// Returns marked texts. A sheet has no drawings of its own, and its formulas would pass for links.
fn texts_of(archive: Archive, name: Str) -> List<Text> {
  root = part_xml(archive, name)
  var labels = Labels {}
  labels.collect(root)
  labels.end_code()
  if not is_sheet(name) { labels.texts.append(drawing_labels(root)) }
  [embedded_text.of(root)] + labels.texts
}

// What an embedded file holds. The texts are marked.
data Contents { texts: List<Text> = [], unread: List<Unread> = [] }

fn damaged_file() -> Contents { Contents { unread: [:damaged_file] } }

// No embedded file has turned out to be damaged or encrypted so far.
pub spec fn met_no_damage() -> Bool {
  zip_archive.open never failed and part_bytes never failed and part_xml never failed
}

fn contents_of(holder: Archive, file_name: Str) -> Contents {
  max_depth 10  // A ZIP file can be made to hold itself.

  claim if succeeds { met_no_damage() or result.unread.has(:damaged_file) }

  bytes = part_bytes(holder, file_name)
  if not zip_archive.is_archive(bytes) and not is_office_file(file_name) {
    return Contents { unread: [:object] }
  }

  archive = zip_archive.open(bytes)
  var contents = Contents {}
  if not is_searchable(file_name, archive) { contents.unread.push(:object) }
  for name in archive.names() {
    if is_office_file(name) {
      inner = contents_of(archive, name) catch Damaged {} { damaged_file() }
      contents.texts.extend(inner.texts)
      contents.unread.extend(inner.unread)
    } else if unread_kind(name) is some(kind) {
      contents.unread.push(kind)
    }

    if has_text(archive, name) { contents.texts.append(texts_of(archive, name)) }
  }

  contents
}

// A file that's damaged or encrypted adds no text, even from the parts that could be read.
pub fn collect(holder: Archive, file_name: Str, edit page: Page) {
  claim met_no_damage() or page.unread.has(:damaged_file)
  claim page.keeps_unread(old page)

  contents = contents_of(holder, file_name) catch _ { damaged_file() }
  for text in contents.texts { page.add_marked(:embedded, text) }
  for at, kind in contents.unread {
    invariant every done in contents.unread[..at] { page.unread.has(done) }

    page.note_unread(kind)
  }
}
