// Reads the text of a workbook or a document that's inside a presentation. A chart carries its
// whole workbook with it, for any recipient to open.
import ./asides
import ./deck { Page }
import ./office
import ./xml_tree { Element }
import ./zip_archive { Archive }

// Such a file is an archive, unless it's damaged or encrypted.
fn is_workbook_or_document(name: Str) -> Bool {
  name.lower_ascii().cut_last('.').1 is some("xlsx" | "xlsm" | "docx" | "docm")
}

const parts_with_text: List<Text> = [
  "xl/workbook.xml",
  "xl/sharedstrings.xml",
  "xl/comments",
  "word/document.xml",
  "word/header",
  "word/footer",
  "word/footnotes.xml",
  "word/endnotes.xml",
  "word/comments.xml",
]

// A sheet can be huge, and most keep all their text in the shared strings, so it's only parsed if
// it may have a cell of the type "str" or "inlineStr".
fn has_text(archive: Archive, name: Str) -> Bool {
  if not name.ends_with(".xml") { return false }
  if not name.starts_with("xl/worksheets/") {
    return parts_with_text.any(start => name.starts_with(start))
  }

  bytes = office.read_bytes(archive, name)
  [`"str"`, "'str'", "inlineStr"].any(sign => bytes.contains(sign))
}

fn add_words(words: Str, edit text: Text) { text.add(asides.unmarked(words)) }

fn is_raised_or_lowered(run: Element) -> Bool {
  run.child("rPr") is some(properties) and properties.child("vertAlign") is not none
}

// Adds marked text.
fn add_text(element: Element, edit text: Text) {
  match element.name {
    "t" => add_words(element.text, edit text)
    "r" if is_raised_or_lowered(element) => {
      var words = ""
      for child in element.children { add_text(child, edit words) }
      text.add(asides.mark(words))
    }
    "tab" => text.push('\t')
    "br" | "cr" => text.push('\n')
    "sheet" => add_words("{element.attribute("name") else ""}\n\n", edit text)
    "c" if element.attribute("t") == "str" => if element.child("v") is some(value) {
      add_words("{value.text}\n\n", edit text)
    }
    "p" | "si" | "is" | "rPh" | "comment" => {
      end_paragraph(edit text)
      for child in element.children { add_text(child, edit text) }
      end_paragraph(edit text)
    }
    "Fallback" => {}  // This repeats its sibling, for older programs.
    else => for child in element.children { add_text(child, edit text) }
  }
}

fn end_paragraph(edit text: Text) {
  if not text.ends_with("\n\n") { text.add("\n\n") }
}

pub fn collect(file_name: Str, bytes: [u8], edit page: Page) {
  claim if succeeds { office.skipped_nothing() }

  if not zip_archive.is_archive(bytes) and not is_workbook_or_document(file_name) { return }

  archive = zip_archive.open(bytes)
  for name in archive.names() {
    if not has_text(archive, name) { continue }
    var text = ""
    add_text(office.read_xml(archive, name), edit text)
    page.add_marked(:embedded, text)
  }
}
