// An aside is raised text that's probably a footnote marker, and would turn 12.5 into 12.51. But it
// may be part of a name, like the 3 of "E³ Partners", so names are looked for with it and without.
//
// Marked text has each aside between two characters that Unicode has retired. They're invisible,
// so a name can run across them, and can also start or end at them.
import unicode
import ./letters { Letter }
import ./phrases { Phrase }

const open = "\u{206a}"
const close = "\u{206b}"

// This keeps the place where a name may start or end, when an aside is removed from inside a word.
const seam = "\u{206c}"

pub fn mark(aside: Str) -> Text { "{open}{unmarked(aside)}{close}" }

// Keeps the asides' text.
pub fn unmarked(text: Str) -> Text {
  if text.is_ascii() { text } else { text.replace(open, "").replace(close, "").replace(seam, "") }
}

// A seam anywhere else could part a number from its unit, or a full stop from its space.
fn needs_seam(before: Str, after: Str) -> Bool {
  var left = before, right = after
  (some(last), some(next)) = (left.next_back(), right.next_char()) else return false
  last.is_digit() == next.is_digit()
    and [last, next].all(char => not char.is_space() and not unicode.is_punctuation_or_symbol(char))
}

fn append(edit text: Text, piece: Str) {
  if needs_seam(text, piece) { text.add(seam) }
  text.add(piece)
}

// `marked` may begin or end inside an aside.
pub fn removed(marked: Str) -> Text {
  var text = "", rest = marked
  while rest.cut_text(close) is (before, some(after)) {
    if before.cut_text(open) is (kept, some(_)) { append(edit text, kept) }
    rest = after
  }

  append(edit text, rest.cut_text(open).0)
  text
}

// Wording may spell out a footnote marker that the text has set aside. This returns such wording as
// it reads once the asides are removed. `folded` is the letters of `marked`.
pub fn reworded(marked: Str, folded: [Letter], wording: [Phrase]) -> List<Phrase> {
  phrases.find(folded, wording)
    .map(found => marked[folded[found.from].start..folded[found.to - 1].end])
    .filter(written => unmarked(written) != written)
    .map(written => Phrase(removed(written)))
}

// The bytes of an aside that has letters or digits.
pub data Span { start: Size, end: Size }

pub fn spans(marked: Str) -> List<Span> {
  var found = List<Span>(), rest = marked
  while rest.cut_text(open) is (_, some(from)) and from.cut_text(close) is (aside, some(after)) {
    start = marked.size - from.size
    if not letters.of(aside).is_empty() { found.push(Span { start, end: start + aside.size }) }
    rest = after
  }

  found
}

expect removed("$12.5{mark("1")} million.{mark("2")} Next") == "$12.5 million. Next"
expect removed("1{close}FOR{mark("1")}{mark("")}ACME{open}2") == "FOR{seam}ACME"
expect spans("a{mark("*")}b{mark("(1)")}") == [Span { start: 12, end: 15 }]
