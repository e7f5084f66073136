// Chooses which embedded files can be searched, and which of their parts. The parts' names are in
// lower case.
import ./deck { Unread }
import ./zip_archive { Archive }

fn extension(name: Str) -> Text { name.cut_last('.').1.map(end => end.lower_ascii()) else "" }

// Such a file is an archive, unless it's damaged or encrypted.
pub fn is_office_file(name: Str) -> Bool {
  extension(name) is "xlsx" | "xlsm" | "docx" | "docm" | "pptx" | "pptm" | "sldx"
}

// An .xlsb is an archive too, but its cells aren't XML. Other programs' files have other folders.
pub fn is_searchable(file_name: Str, archive: Archive) -> Bool {
  if archive.has("xl/workbook.bin") { return false }
  is_office_file(file_name)
    or archive.names()
      .any(name => name.cut('/').0 is "xl" | "word" | "ppt" and extension(name) is "xml" | "rels")
}

const picture_extensions = "bmp emf emz gif jpeg jpg png svg tif tiff wdp webp wmf wmz"

// Says what a part of an embedded file is, if it's something that can't be searched.
pub fn unread_kind(name: Str) -> Unread? {
  if name.starts_with("docprops/thumbnail.") { return none }
  if picture_extensions.words().has(extension(name)) { return :picture }

  is_object = ["/embeddings/", "/media/", "/activex/"].any(folder => name.contains(folder))
  if is_object and not name.ends_with("/") { :object } else { none }
}

const parts_with_text: List<Text> = [
  "xl/workbook.xml",
  "xl/sharedstrings.xml",
  "xl/comments",
  "xl/threadedcomments/",
  "xl/externallinks/",
  "xl/drawings/",
  "xl/charts/",
  "xl/chartsheets/",
  "xl/diagrams/data",
  "word/document.xml",
  "word/header",
  "word/footer",
  "word/footnotes.xml",
  "word/endnotes.xml",
  "word/comments.xml",
  "word/glossary/document.xml",
  "word/charts/",
  "word/diagrams/data",
  "ppt/",
  "docprops/core.xml",
]

pub fn is_sheet(name: Str) -> Bool { name.starts_with("xl/worksheets/") }

pub fn may_have_text(name: Str) -> Bool {
  if name.ends_with(".rels") { return true }
  name.ends_with(".xml")
    and (is_sheet(name) or parts_with_text.any(start => name.starts_with(start)))
}

// A sheet can be huge, and most keep all their text in the shared strings, so it's only parsed if
// it may have a cell of the type "str" or "inlineStr", a header, a footer or a link.
pub fn sheet_has_text(sheet: [u8]) -> Bool {
  [`"str"`, "'str'", "inlineStr", "Header>", "Footer>", "hyperlink"].any(
    sign => sheet.contains(sign)
  )
}
