// Accounts write a negative figure in parentheses, which may leave its currency or unit outside.
import unicode
import ./letters
import ./sentences { cell_dividers }

// A space that stays within one cell of one line.
pub fn is_padding(char: Char) -> Bool {
  char.is_space() and char is not '\t' and not letters.ends_line(char)
}

fn is_lead_in(char: Char) -> Bool {
  is_padding(char) or sentences.is_currency_sign(char) or char is '-' | '−' | '–' | '+' | '~' | '.'
}

// Returns where the "(" is, if only a sign or a currency such as "US$" comes between it and
// `start`.
pub fn opening_before(text: Str, start: Size) -> Size? {
  claim if result is some(opening) { opening < start }

  before =
    unicode.split_suffix_where(text[..start], char => is_lead_in(char) or char is 'A'..='Z').0
  (try before.strip_suffix("(")).size
}

// Returns where the ")" ends, if it comes next after `end`.
pub fn closing_after(text: Str, end: Size) -> Size? {
  claim if result is some(closing) { end < closing }

  text.size - (try unicode.split_prefix_where(text[end..], is_padding).1.strip_prefix(")")).size
}

// Widens `start..end` to take in the other half of each pair that it cuts, if that's next to it.
pub fn completed(text: Str, start: Size, end: Size) -> (Size, Size) {
  claim result.0 <= start and end <= result.1

  var from = start, to = end, unclosed = 0
  for byte in text.bytes[start..end] {
    if byte == '(' { unclosed += 1 }
    if byte != ')' { continue }
    if unclosed > 0 { unclosed -= 1 } else { from = opening_before(text, from) else from }
  }

  for _ in 0..unclosed { to = closing_after(text, to) else break }
  (from, to)
}

// A cell in a .pptx may have empty lines, which end with a vertical tab.
fn is_cell_padding(char: Char) -> Bool { is_padding(char) or char == '\u{b}' }

// The bytes `start..end` are a whole cell, other than a row's first.
pub fn is_later_cell(text: Str, start: Size, end: Size) -> Bool {
  before = unicode.split_suffix_where(text[..start], is_cell_padding).0.bytes.last()
  after = unicode.split_prefix_where(text[end..], is_cell_padding).1.get(0) else '\n'
  before is some(byte) and cell_dividers.has(byte) and (after == '\n' or cell_dividers.has(after))
}
