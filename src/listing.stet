// The lines that list a finding in a report, and what makes two findings copies.
import printf
import unicode
import ./check { Kind, Leftover }
import ./deck { Area, Place }

fn label(kind: Kind) -> Str {
  match kind {
    :name(_) => "old name"
    :figure => "stale figure"
    :description => "stale description"
    :unedited => "unedited slide, first detail"
  }
}

fn opening(kind: Kind, area: Area) -> Text { "{label(kind)} in {area.label}: " }

pub fn headline(leftover: Leftover) -> Text {
  opening(leftover.kind, leftover.quote.area) + leftover.quote.text
}

const kinds: List<Kind> = [:name(""), :figure, :description, :unedited]
const openings: List<Text> = kinds.flat_map(kind => Area.all.map(area => opening(kind, area)))

pub fn is_headline(line: Str) -> Bool { openings.any(words => line.starts_with(words)) }

// Returns the line from where a headline first begins in it.
pub fn headline_in(line: Str) -> Str? {
  start = try openings.filter_map(words => line.bytes.find_bytes(words)).min()
  line[start..]
}

pub fn here_line(leftover: Leftover) -> Text? {
  if leftover.quote.context == leftover.quote.text { return none }
  "here: {leftover.quote.context}"
}

pub fn origin_line(leftover: Leftover, old_places: [Place]) -> Text {
  origin = leftover.origin else return "from: the old deal's list of names"
  context = origin.quote.context
  wording = if context == leftover.quote.context { "" } else { ": {context}" }
  "from: old {old_places[origin.page].label()}, {origin.quote.area.label}{wording}"
}

// Two findings are copies if their keys are equal.
pub type Key { headline: Text, here: Text?, origin: Text }

// A draft's lines and a saved report's both come through here, so they're tidied alike.
pub fn Key.new(headline: Str, here: Str?, origin: Str) -> Key {
  Key {
    headline: as_printed(headline),
    here: here.map(line => as_printed(line)),
    origin: without_slide_number(as_printed(origin)),
  }
}

pub fn key_of(leftover: Leftover, old_places: [Place]) -> Key {
  here = here_line(leftover)
  Key(headline(leftover), here.map(line => line[..]), origin_line(leftover, old_places))
}

fn as_printed(line: Str) -> Text { printf.replace_control_chars(unicode.trim(line)) }

const from_slide = "from: old slide "
const digits = ascii_set("0123456789")

fn without_slide_number(origin: Str) -> Text {
  rest = origin.strip_prefix(from_slide) else return origin
  "{from_slide}{rest.trim_start_chars(digits)}"
}
