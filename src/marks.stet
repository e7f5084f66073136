// Reads a saved report, in which the findings that are fine have been marked with "ok".
import unicode
import ./listing { Key }

pub data Mark { reason: Text? = none }

pub fn Mark.text(self) -> Text {
  if @reason is some(reason) { "ok [{reason}]" } else { "ok" }
}

// One finding in a signed file.
pub data Entry { key: Key, mark: Mark? }

pub data StrayMark { line_number: Int }

// Returns what follows the word "ok", if the line begins with it.
fn after_ok(line: Str) -> Str? {
  if not line.first_bytes(2).equals_no_case_ascii("ok") { return none }
  var rest = line[2..]
  if rest.next_char() is some(next) and (unicode.is_letter(next) or next.is_digit()) { return none }
  unicode.trim(line[2..])
}

// Splits what follows "ok" into the mark and the headline. Either may have brackets of its own.
fn cut_reason(text: Str) -> (Mark, Str)? {
  if listing.is_headline(text) { return (Mark {}, text) }

  inside = try text.strip_prefix("[")
  for at, byte in inside.bytes {
    if byte != ']' { continue }
    (reason, headline) = (unicode.trim(inside[..at]), unicode.trim(inside[at + 1..]))
    if listing.is_headline(headline) {
      return (Mark { reason: if reason.is_empty() { none } else { reason } }, headline)
    }
  }

  none
}

// A finding still counts if something else was typed before it, such as "no". If it didn't, the
// mark on another copy could sign it off.
fn cut_mark(line: Str) -> (Mark?, Str)? {
  rest = after_ok(line) else return (none, try listing.headline_in(line))
  (mark, headline) = try cut_reason(rest)
  (mark, headline)
}

// Returns the finding that the lines begin with, if it's whole, and how many lines it takes.
fn first_entry(lines: [Str]) -> (Entry, Size)? {
  second = try lines.get(1)
  here: Str? = if second.starts_with("here:") { second } else { none }
  size = if here is none { 2 } else { 3 }
  origin = try lines.get(size - 1)
  if not origin.starts_with("from:") { return none }

  (mark, headline) = try cut_mark(lines[0])
  (Entry { key: Key(headline, here, origin), mark }, size)
}

pub fn parse(text: Str) -> List<Entry> {
  lines = text.lines().map(line => unicode.trim(line))
  var entries = List<Entry>(), at = 0
  while at < lines.size {
    if first_entry(lines[at..]) is some((entry, size)) {
      entries.push(entry)
      at += size
    } else if after_ok(lines[at]) is none {
      at += 1
    } else {
      fail StrayMark { line_number: at + 1 }
    }
  }

  entries
}
