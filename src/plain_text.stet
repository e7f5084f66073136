// Reads text files, and presentations that are written out as text.
import ./deck { Area, Page }

pub data NotText {}

// Accepts UTF-8, and UTF-16 with a byte-order mark, which is what Office saves as "Unicode text".
// Lines end with LF in the result.
pub fn decode(bytes: [u8]) -> Text {
  text: Text = match bytes {
    [0xff, 0xfe, ..] => from_utf16(bytes, pair => pair.le16(0))
    [0xfe, 0xff, ..] => from_utf16(bytes, pair => pair.be16(0))
    else => bytes.utf8() else fail NotText {}
  }

  if text.has(0) or text.starts_with("%PDF-") or text.starts_with(`{\rtf`) { fail NotText {} }

  text.trim_prefix("\u{feff}").replace("\r\n", "\n").replace("\r", "\n")
}

fn from_utf16(bytes: [u8], unit_of: fn([u8]) -> u16?) -> Text {
  Text.from_utf16(bytes.chunks(2).map(pair => unit_of(pair) else fail NotText {}))
}

table Heading | label: Str | area: Area {
  notes       | "notes"    | :notes
  footer      | "footer"   | :footer
}

// Splits a line such as "Notes: be brief" into its area and the rest.
fn cut_heading(line: Str) -> (Area, Str)? {
  (label, rest) = line.cut(':')
  heading = try Heading.all.first_where(heading => label.trim().equals_no_case_ascii(heading.label))
  (heading.area, try rest)
}

fn parse_slide(lines: [Str], number: Size) -> Page {
  var page = Page { place: :slide(number) }, area = Area.body, text = ""
  for line in lines {
    if cut_heading(line) is some((next_area, rest)) {
      page.add(area, text)
      area = next_area
      text = "{rest}\n"
    } else {
      text.add("{line.trim()}\n")
    }
  }

  page.add(area, text)
  page
}

// A line of "---" separates slides. A form feed ends one, as it ends each page from pdftotext.
pub fn parse_deck(text: Str) -> List<Page> {
  separated = text.trim_end_chars("\n").trim_suffix("\u{c}").replace("\u{c}", "\n---\n")
  var pages = List<Page>()
  for index, lines in separated.lines().split_where(line => line.trim() == "---") {
    pages.push(parse_slide(lines, index + 1))
  }

  pages
}
