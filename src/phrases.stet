// Finds names and approved wording among the letters of a text.
import ./letters { Letter, Range }

pub data Phrase { text: Text, letters: List<Letter> }

pub fn Phrase.new(text: Str) -> Phrase { Phrase { text, letters: letters.of(text) } }

// The phrase with the index `phrase` stands at the letters `from..to`.
pub data Match { phrase: Size, from: Size, to: Size }

pub fn Match.range(self) -> Range { Range { from: @from, to: @to } }

// What it means for a phrase to appear: the text has its letters, no space cuts one of its words,
// and no word runs on into either end. Nothing else about the gaps matters, so a line may break
// anywhere, and an apostrophe may follow.
pub spec fn appears(phrase: Phrase, text: [Letter], at: Int) -> Bool {
  end = at + phrase.letters.size
  0 <= at < end <= text.size
    and text[at].gap != :joined
    and (end == text.size or text[end].gap != :joined)
    and every offset, wanted in phrase.letters {
      text[at + offset].char == wanted.char
        and (text[at + offset].gap != :space or wanted.gap != :joined)
    }
}

pub spec fn is_real(found: Match, text: [Letter], phrases: [Phrase]) -> Bool {
  found.phrase < phrases.size
    and appears(phrases[found.phrase], text, found.from)
    and found.to == found.from + phrases[found.phrase].letters.size
}

fn is_edge(text: [Letter], at: Size) -> Bool { at >= text.size or text[at].gap is not :joined }

// A word may be broken by a hyphen or a new line, but not by a space: "at Las Vegas" isn't "Atlas".
fn fits(found: Letter, wanted: Letter) -> Bool {
  found.char == wanted.char and not (found.gap is :space and wanted.gap is :joined)
}

fn Phrase.is_spelled_at(self, text: [Letter], at: Size) -> Bool {
  size = @letters.size
  if size == 0 or size > text.size - at { return false }
  for offset in 0..size {
    if not fits(text[at + offset], @letters[offset]) { return false }
  }

  true
}

pub fn Phrase.stands_at(self, text: [Letter], at: Size) -> Bool {
  claim result == appears(self, text, at)

  @is_spelled_at(text, at) and is_edge(text, at) and is_edge(text, at + @letters.size)
}

// Returns the places where the phrase is spelled, even if a word runs on at either end.
pub fn Phrase.find_in_words(self, text: [Letter]) -> List<Range> {
  var ranges = List<Range>()
  for from in 0..text.size - @letters.size + 1 {
    if @is_spelled_at(text, from) { ranges.push(Range { from, to: from + @letters.size }) }
  }

  ranges
}

fn longest_at(text: [Letter], phrases: [Phrase], at: Size) -> Match? {
  claim if result is some(found) { found.from == at and is_real(found, text, phrases) }
  claim every phrase in phrases {
    if appears(phrase, text, at) {
      result is some(found) and at + phrase.letters.size <= found.to
    }
  }

  if not is_edge(text, at) { return none }

  var longest: Match? = none
  for index, phrase in phrases {
    if not phrase.stands_at(text, at) { continue }
    to = at + phrase.letters.size
    if longest is some(found) and found.to >= to { continue }
    longest = Match { phrase: index, from: at, to }
  }

  longest
}

// Returns the places where the phrases stand, in order, apart from those inside a longer one.
pub fn find(text: [Letter], phrases: [Phrase]) -> List<Match> {
  claim every found in result { is_real(found, text, phrases) }
  claim every at in 0..text.size {
    every phrase in phrases {
      if appears(phrase, text, at) {
        any found in result { found.from <= at and at + phrase.letters.size <= found.to }
      }
    }
  }

  var matches = List<Match>()
  for at in 0..text.size {
    found = longest_at(text, phrases, at) else continue
    if matches.last() is some(last) and last.range().covers(found.from, found.to) { continue }
    matches.push(found)
  }

  matches
}

// The same places, for when it doesn't matter which phrase stands in each.
pub fn ranges(text: [Letter], phrases: [Phrase]) -> List<Range> {
  claim every at in 0..text.size {
    every phrase in phrases {
      if appears(phrase, text, at) {
        any found in result { found.from <= at and at + phrase.letters.size <= found.to }
      }
    }
  }

  find(text, phrases).map(found => found.range())
}
