// The lines that list a finding in a report, and what makes two findings copies.
import printf
import unicode
import ./check { Kind, Leftover }
import ./deck { Place }

fn label(kind: Kind) -> Str {
  match kind {
    :name(_) => "old name"
    :figure => "stale figure"
    :description => "stale description"
    :unedited => "unedited slide, first detail"
  }
}

pub fn headline(leftover: Leftover) -> Text {
  "{label(leftover.kind)} in {leftover.quote.area.label}: {leftover.quote.text}"
}

pub fn here_line(leftover: Leftover) -> Text? {
  if leftover.quote.context == leftover.quote.text { return none }
  "here: {leftover.quote.context}"
}

pub fn origin_line(leftover: Leftover, old_places: [Place]) -> Text {
  origin = leftover.origin else return "from: the old deal's list of names"
  context = origin.quote.context
  wording = if context == leftover.quote.context { "" } else { ": {context}" }
  "from: old {old_places[origin.page].label()}, {origin.quote.area.label}{wording}"
}

// Two findings are copies if their keys are equal.
pub type Key { headline: Text, here: Text?, origin: Text }

// A draft's lines and a saved report's both come through here, so they're tidied alike.
pub fn Key.new(headline: Str, here: Str?, origin: Str) -> Key {
  Key {
    headline: as_printed(headline),
    here: here.map(line => as_printed(line)),
    origin: without_slide_number(as_printed(origin)),
  }
}

pub fn key_of(leftover: Leftover, old_places: [Place]) -> Key {
  here = here_line(leftover)
  Key(headline(leftover), here.map(line => line[..]), origin_line(leftover, old_places))
}

fn as_printed(line: Str) -> Text { printf.replace_control_chars(unicode.trim(line)) }

const from_slide = "from: old slide "
const digits = ascii_set("0123456789")

fn without_slide_number(origin: Str) -> Text {
  rest = origin.strip_prefix(from_slide) else return origin
  "{from_slide}{rest.trim_start_chars(digits)}"
}
