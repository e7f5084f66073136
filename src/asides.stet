// An aside is raised text that's probably a footnote marker, and would turn 12.5 into 12.51. But it
// may be part of a name, like the 3 of "E³ Partners", so names are looked for with it and without.
//
// Text with asides, called `full` here, has each one between two characters that Unicode has
// retired. They're invisible, so a name can run across them, and can also start or end at them.
import unicode
import ./letters { Letter, Range }
import ./phrases { Phrase }
import ./sentences

const open = "\u{206a}"
const close = "\u{206b}"

// This keeps the place where a name may start or end, when an aside is removed from inside a word.
const seam = "\u{206c}"

pub fn set_aside(aside: Str) -> Text { "{open}{inlined(aside)}{close}" }

// An empty aside shows nothing, but lets a name start or end there.
pub const name_edge = "{open}{close}"

// Keeps the asides' text, as ordinary text.
pub fn inlined(text: Str) -> Text {
  if text.is_ascii() { text } else { text.replace(open, "").replace(close, "").replace(seam, "") }
}

// A seam anywhere else could part a number from its unit, or a full stop from its space.
fn needs_seam(before: Str, after: Str) -> Bool {
  var left = before, right = after
  (some(last), some(next)) = (left.next_back(), right.next_char()) else return false
  last.is_digit() == next.is_digit()
    and [last, next].all(char => not char.is_space() and not unicode.is_punctuation_or_symbol(char))
}

fn append(edit text: Text, piece: Str) {
  if needs_seam(text, piece) { text.add(seam) }
  text.add(piece)
}

// `full` may begin or end inside an aside.
pub fn removed(full: Str) -> Text {
  var text = "", rest = full
  while rest.cut_text(close) is (before, some(after)) {
    if before.cut_text(open) is (kept, some(_)) { append(edit text, kept) }
    rest = after
  }

  append(edit text, rest.cut_text(open).0)
  text
}

// The letter has a currency's sign just before it, or "%" just after.
fn has_sign(text: Str, letter: Letter) -> Bool {
  var before = text[..letter.start].trim_suffix(open)
  text[letter.end..].trim_prefix(close).starts_with("%")
    or before.next_back() is some(sign) and sentences.is_currency_sign(sign)
}

// The two lists have the same letters, but the typed text has a figure in the place of a marker, as
// "Growth 2%" does for "Growth²".
fn has_figure_for_marker(
  typed: Str,
  typed_letters: [Letter],
  full: Str,
  full_letters: [Letter],
) -> Bool {
  for at, letter in full_letters {
    if has_sign(typed, typed_letters[at])
        and not has_sign(full, letter)
        and has_byte(full, letter.start) {
      return true
    }
  }

  false
}

// Returns the places where the text has some wording that has asides, with those typed out.
// `folded` is the letters of `text`.
pub fn find_typed(text: Str, folded: [Letter], wording: [Phrase]) -> List<Range> {
  phrases.find(folded, wording).filter_map(found => {
    full = wording[found.phrase]
    typed = folded[found.from..found.to]
    if has_figure_for_marker(text, typed, full.text, full.letters) { none } else { found.range() }
  })
}

// Wording may spell out a footnote marker that the text has set aside. This returns such wording as
// it reads once the asides are removed. `folded` is the letters of `full`.
pub fn reworded(full: Str, folded: [Letter], wording: [Phrase]) -> List<Phrase> {
  phrases.find(folded, wording)
    .filter(found => {
      typed = wording[found.phrase]
      not has_figure_for_marker(typed.text, typed.letters, full, folded[found.from..found.to])
    })
    .map(found => full[folded[found.from].start..folded[found.to - 1].end])
    .filter(written => inlined(written) != written)
    .map(written => Phrase(removed(written)))
}

// Keeps just the asides' letters and digits, so that no "(1)" ends a sentence or "[1]" is a blank.
pub fn unpunctuated(full: Str) -> Text {
  var text = "", rest = full
  while rest.cut_text(open) is (before, some(from))
      and from.cut_text(close) is (aside, some(after)) {
    text.add(
      before
        + set_aside(unicode.split_where(aside, unicode.is_punctuation_or_symbol).join(" ").trim())
    )
    rest = after
  }

  text + rest
}

// Says whether the byte `at` is in an aside. `full` may begin or end inside one.
pub fn has_byte(full: Str, at: Size) -> Bool {
  full[at..].cut_text(open).0.contains(close)
    or full[..at].split_text(close).last() is some(since_last) and since_last.contains(open)
}

// The bytes of an aside that has letters or digits.
pub data Span { start: Size, end: Size }

pub fn spans(full: Str) -> List<Span> {
  var found = List<Span>(), rest = full
  while rest.cut_text(open) is (_, some(from)) and from.cut_text(close) is (aside, some(after)) {
    start = full.size - from.size
    if not letters.of(aside).is_empty() { found.push(Span { start, end: start + aside.size }) }
    rest = after
  }

  found
}

expect removed("$12.5{set_aside("1")} million.{set_aside("2")} Next") == "$12.5 million. Next"
expect removed("1{close}FOR{set_aside("1")}{name_edge}ACME{open}2") == "FOR{seam}ACME"
expect spans("a{set_aside("*")}b{set_aside("(1)")}") == [Span { start: 12, end: 15 }]
