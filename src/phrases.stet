// Finds names and approved wording among the letters of a text.
import ./letters { Letter }

pub data Phrase { text: Text, letters: List<Letter> }

pub fn Phrase.new(text: Str) -> Phrase { Phrase { text, letters: letters.of(text) } }

// The phrase with the index `phrase` stands at the letters `from..to`.
pub data Match { phrase: Size, from: Size, to: Size }

pub fn Match.covers(self, from: Int, to: Int) -> Bool { @from <= from and to <= @to }

fn is_edge(text: [Letter], at: Size) -> Bool { at >= text.size or text[at].gap is not :joined }

// A word may be broken by a hyphen or a new line, but not by a space: "at Las Vegas" isn't "Atlas".
fn fits(found: Letter, wanted: Letter) -> Bool {
  found.char == wanted.char and not (found.gap is :space and wanted.gap is :joined)
}

pub fn Phrase.stands_at(self, text: [Letter], at: Size) -> Bool {
  size = @letters.size
  if size == 0 or size > text.size - at { return false }
  for offset in 0..size {
    if not fits(text[at + offset], @letters[offset]) { return false }
  }

  is_edge(text, at) and is_edge(text, at + size)
}

fn longest_at(text: [Letter], phrases: [Phrase], at: Size) -> Match? {
  if not is_edge(text, at) { return none }

  var longest: Match? = none
  for index, phrase in phrases {
    if not phrase.stands_at(text, at) { continue }
    to = at + phrase.letters.size
    if longest is some(found) and found.to >= to { continue }
    longest = Match { phrase: index, from: at, to }
  }

  longest
}

// Returns the places where the phrases stand, in order, apart from those inside a longer one.
pub fn find(text: [Letter], phrases: [Phrase]) -> List<Match> {
  var matches = List<Match>()
  for at in 0..text.size {
    found = longest_at(text, phrases, at) else continue
    if matches.last() is some(last) and last.covers(found.from, found.to) { continue }
    matches.push(found)
  }

  matches
}
