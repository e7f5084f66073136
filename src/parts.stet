// Cuts a piece of a template wherever a sentence may end, and tells which of those parts are only
// numbers. Both the clauses and the fragments are made from these parts.
import ./blanks { Piece }
import ./letters
import ./phrases { Phrase }
import ./sentences
import ./terms { Term }
import ./vocabulary

pub fn of(piece: Piece) -> List<List<Term>> {
  text = piece.open_ended()
  sentences.split_finely(text, letters.of(text)).map(words => terms.of(text, words))
}

pub fn phrase_of(piece: Piece, parts: [List<Term>]) -> Phrase {
  last = parts[parts.size - 1]
  Phrase(piece.text[parts[0][0].start..last[last.size - 1].end])
}

// A unit on a line of its own is still part of a number, and "(a)" only numbers a clause.
pub fn has_words(sentence: List<Term>) -> Bool {
  sentence.any(
    term => not term.is_number() and term.key.size > 1 and not vocabulary.units.has(term.key)
  )
}

pub fn has_whole_words(piece: Piece, part: [Term]) -> Bool {
  has_words(part.filter(term => not piece.runs_into_blank(term)))
}

// The part has no words, and either its sentence runs on into a blank or there are none to join it
// to.
pub fn is_loose_number(piece: Piece, parts: [List<Term>], at: Size) -> Bool {
  (text, part) = (piece.text, parts[at])
  if has_words(part) { return false }
  if piece.follows_blank and are_only_numbers(text, 0, parts[..at + 1], part[part.size - 1].end) {
    return true
  }

  if numbers_a_clause(text, part) { return false }

  (piece.precedes_blank and are_only_numbers(text, part[0].start, parts[at..], text.size))
    or not parts.any(other => has_whole_words(piece, other))
}

// The bytes `start..end` have just these parts, with no words and no stop between them. There may
// be several, since a negative figure's ")" ends one.
fn are_only_numbers(text: Str, start: Size, parts: [List<Term>], end: Size) -> Bool {
  var from = start
  for part in parts {
    if has_words(part) or not runs_on(text[from..part[0].start]) { return false }
    from = part[part.size - 1].end
  }

  runs_on(text[from..end])
}

fn runs_on(gap: Str) -> Bool { not gap.bytes.any(byte => byte is '\n' | '.' | '!' | '?') }

// Like the 5 of "5. [Client] agrees".
fn numbers_a_clause(text: Str, sentence: [Term]) -> Bool {
  [number] = sentence else return false
  number.role is :label and number.key.size <= 2 and text.get(number.end) is some('.' | ')')
}
