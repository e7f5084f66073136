// Opens an Office file that's inside a presentation, however deeply. A chart carries its whole
// workbook with it, for any recipient to open.
import ./deck { Page, Unread }
import ./embedded_links
import ./embedded_parts
import ./embedded_text
import ./plain_text
import ./xml_tree { Element }
import ./zip_archive { Archive, Damaged }

fn part_bytes(archive: Archive, name: Str) -> List<u8> { archive.file(name) else fail Damaged {} }

fn part_xml(archive: Archive, name: Str) -> Element {
  bytes = part_bytes(archive, name)
  xml_tree.parse(plain_text.decode(bytes)) catch _ { fail Damaged {} }
}

fn has_text(archive: Archive, name: Str) -> Bool {
  if not embedded_parts.may_have_text(name) { return false }
  if not embedded_parts.is_sheet(name) or name.ends_with(".rels") { return true }
  embedded_parts.sheet_has_text(part_bytes(archive, name))
}

// Returns texts with asides. A sheet has no drawings of its own, and its formulas would pass for
// links.
fn texts_of(archive: Archive, name: Str) -> List<Text> {
  root = part_xml(archive, name)
  texts = [embedded_text.of(root)] + embedded_links.in_word_or_excel(root)
  if embedded_parts.is_sheet(name) { texts } else { texts + embedded_links.in_drawings(root) }
}

// What an embedded file holds. The texts have their asides.
data Contents { texts: List<Text> = [], unread: List<Unread> = [] }

fn damaged_file() -> Contents { Contents { unread: [:damaged_file] } }

// No embedded file has turned out to be damaged or encrypted so far.
pub spec fn met_no_damage() -> Bool {
  zip_archive.open never failed and part_bytes never failed and part_xml never failed
}

fn contents_of(holder: Archive, file_name: Str) -> Contents {
  max_depth 10  // A ZIP file can be made to hold itself.

  claim if succeeds { met_no_damage() or result.unread.has(:damaged_file) }

  bytes = part_bytes(holder, file_name)
  if not zip_archive.is_archive(bytes) and not embedded_parts.is_office_file(file_name) {
    return Contents { unread: [:object] }
  }

  archive = zip_archive.open(bytes)
  var contents = Contents {}
  if not embedded_parts.is_searchable(file_name, archive) { contents.unread.push(:object) }
  for name in archive.names() {
    if embedded_parts.is_office_file(name) {
      inner = contents_of(archive, name) catch Damaged {} { damaged_file() }
      contents.texts.extend(inner.texts)
      contents.unread.extend(inner.unread)
    } else if embedded_parts.unread_kind(name) is some(kind) {
      contents.unread.push(kind)
    }

    if has_text(archive, name) { contents.texts.append(texts_of(archive, name)) }
  }

  contents
}

// A file that's damaged or encrypted adds no text, even from the parts that could be read.
pub fn collect(holder: Archive, file_name: Str, edit page: Page) {
  claim met_no_damage() or page.unread.has(:damaged_file)
  claim page.keeps_unread(old page)

  contents = contents_of(holder, file_name) catch _ { damaged_file() }
  for text in contents.texts { page.add_with_asides(:embedded, text) }
  for at, kind in contents.unread {
    invariant every done in contents.unread[..at] { page.unread.has(done) }

    page.note_unread(kind)
  }
}
