// The approved standard wording.
import unicode
import ./asides
import ./deck { Page, Section }
import ./letters { Letter }
import ./phrases { Match, Phrase }
import ./sentences
import ./terms { Term }
import ./vocabulary

fn parts_of(text: Str) -> List<List<Term>> {
  sentences.split_finely(text, letters.of(text)).map(words => terms.of(text, words))
}

// Each sentence is approved by itself, since a slide may use only part of a disclaimer. But one
// that is just numbers is tied to its neighbors, or a clause numbered "5." would approve every 5%.
fn sentences_of(text: Str) -> List<Phrase> {
  parts = parts_of(text)
  var approved = List<Phrase>()
  for at, part in parts {
    before = parts[..at + 1].find_last_where(has_words)
    after = parts[at..].find_where(has_words)
    if before is some(first) { approved.push(phrase_of(text, parts[first..at + 1])) }
    if after is some(steps) and steps > 0 {
      approved.push(phrase_of(text, parts[at..at + steps + 1]))
    }

    if before is none and after is none and not numbers_a_clause(text, part) {
      approved.push(phrase_of(text, parts[at..at + 1]))
    }
  }

  approved
}

const cell_dividers = ascii_set("|\t")

// A table's cell is approved by itself too, unless it's just numbers, which need their row.
fn sentences_and_cells_of(text: Str) -> List<Phrase> {
  cells = text.lines()
    .filter(line => line.find_in(cell_dividers) is not none)
    .flat_map(row => row.split_in(cell_dividers))
    .filter(cell => parts_of(cell).any(has_words))
  sentences_of(text) + cells.flat_map(cell => sentences_of(cell))
}

// A unit on a line of its own is still part of a number, and "(a)" only numbers a clause.
fn has_words(sentence: List<Term>) -> Bool {
  sentence.any(
    term => term.role is not :figure | :label
      and term.key.size > 1
      and vocabulary.unit(term.key) is none
  )
}

fn phrase_of(text: Str, parts: [List<Term>]) -> Phrase {
  last = parts[parts.size - 1]
  Phrase(text[parts[0][0].start..last[last.size - 1].end])
}

// Like the 5 of "5. [Client] agrees", but not the 30 of "by [month] 30."
fn numbers_a_clause(text: Str, sentence: [Term]) -> Bool {
  [number] = sentence else return false
  number.role is :label
    and number.key.size <= 2
    and text.get(number.end) is some('.' | ')')
    and not text[..number.start].trim_end_chars(" ").ends_with("]")
}

// Text in square brackets is a blank to fill in. This returns what's around the blanks, each piece
// with the brackets that it touches. A bracket that has no partner is just punctuation.
fn around_blanks(text: Str) -> List<Str> {
  var blanks = List<(Size, Size)>(), opened = List<Size>()
  for at, byte in text.bytes {
    if byte == '[' { opened.push(at) }
    if byte == ']' and opened.pop() is some(start) {
      while blanks.last() is some(inner) and inner.0 > start { _ = blanks.pop() }
      blanks.push((start, at))
    }
  }

  var pieces = List<Str>(), from: Size = 0
  for (start, end) in blanks {
    pieces.push(text[from..start + 1])
    from = end
  }

  pieces.push(text[from..])
  pieces
}

// Leaves out the words that run into a blank, as in "advisor[s]", since filling it changes them.
fn whole_words(piece: Str) -> Str {
  var rest = piece
  if rest.strip_prefix("]") is some(after) {
    (word, tail) = unicode.split_prefix_where(after, unicode.is_letter)
    if not word.is_empty() { rest = tail }
  }

  before = rest.strip_suffix("[") else return rest
  (head, word) = unicode.split_suffix_where(before, unicode.is_letter)
  if word.is_empty() { rest } else { head }
}

pub fn parse(text: Str) -> List<Phrase> {
  around_blanks(text).flat_map(piece => {
    trimmed = whole_words(piece)
    approved = sentences_and_cells_of(piece)
    if trimmed == piece { approved } else { approved + sentences_and_cells_of(trimmed) }
  })
}

// Wording is approved with its footnote markers and without them. An automatic date only says when
// the file was saved, and an add-in's tags are no wording.
pub fn of_pages(pages: [Page]) -> List<Phrase> {
  pages
    .flat_map(page => page.sections)
    .filter(section => section.area is not :field | :tag)
    .flat_map(section => parse(section.text) + parse(section.marked))
}

// Approved wording may spell out a footnote marker that the section has set aside. This returns
// such wording as it reads in the section's text.
fn reworded(section: Section, approved: [Phrase]) -> List<Phrase> {
  folded = letters.of(section.marked)
  phrases.find(folded, approved)
    .map(found => section.marked[folded[found.from].start..folded[found.to - 1].end])
    .filter(written => asides.unmarked(written) != written)
    .map(written => Phrase(asides.removed(written)))
}

// Each of the term's letters lies where an approved phrase appears. It needn't be the same phrase,
// since a file may be cut between a number and its unit.
pub spec fn is_approved(term: Term, folded: [Letter], approved: [Phrase]) -> Bool {
  every letter in term.from..term.to {
    any at in 0..folded.size {
      any phrase in approved {
        phrases.appears(phrase, folded, at) and at <= letter < at + phrase.letters.size
      }
    }
  }
}

fn mark_term(term: Term, wording: [Match]) -> Term {
  claim result.from == term.from and result.to == term.to
  claim result.role is :approved or any letter in term.from..term.to {
    every found in wording { not (found.from <= letter < found.to) }
  }

  for letter in term.from..term.to {
    if not wording.any(found => found.covers(letter, letter + 1)) { return term }
  }

  Term { ..term, role: :approved }
}

// Marks the terms that lie in approved wording, which is found among the letters of the whole
// section so that it doesn't matter where lines end.
pub fn mark(
  statements: [List<Term>],
  section: Section,
  folded: [Letter],
  approved: [Phrase],
) -> List<List<Term>> {
  claim every statement in result {
    every term in statement {
      if is_approved(term, folded, approved) { term.role is :approved }
    }
  }

  wording = phrases.find(folded, approved) + phrases.find(folded, reworded(section, approved))
  statements.map(statement => statement.map(term => mark_term(term, wording)))
}

expect parse("For [Client] only. See the Act of\n1933.\nDraft [").map(phrase => phrase.text)
  == ["For", "only", "See the Act of\n1933", "Draft"]

expect parse("5. Minimum fee\n$2m").map(phrase => phrase.text)
  == ["5. Minimum fee", "Minimum fee", "Minimum fee\n$2m"]

expect parse("5. [Client] pays by [month] 30. [a [b] c] [ d").map(phrase => phrase.text)
  == ["pays by", "30", "d"]
