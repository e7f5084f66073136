// The approved standard wording.
import ./letters { Letter }
import ./phrases { Match, Phrase }
import ./sentences
import ./terms { Term }

// Each sentence is approved by itself, since a slide may use only part of a disclaimer. But one
// that is just numbers is tied to its neighbors, or a clause numbered "5." would approve every 5%.
fn sentences_of(text: Str) -> List<Phrase> {
  parts = sentences.split(text, letters.of(text)).map(words => terms.of(text, words))
  var approved = List<Phrase>()
  for at in 0..parts.size {
    (first, last) = if parts[..at + 1].find_last_where(part => has_words(part)) is some(worded) {
      (worded, at)
    } else {
      (at, parts.find_where(part => has_words(part)) else at)
    }

    approved.push(Phrase(text[parts[first][0].start..parts[last][parts[last].size - 1].end]))
  }

  approved
}

fn has_words(sentence: [Term]) -> Bool { sentence.any(term => term.role is not :figure | :label) }

// Text in square brackets is a blank to fill in, so only what's around it is approved.
pub fn parse(text: Str) -> List<Phrase> {
  var approved = List<Phrase>(), rest = text
  while rest.cut('[') is (before, some(blank)) and blank.cut(']') is (_, some(after)) {
    approved.append(sentences_of(before))
    rest = after
  }

  approved + sentences_of(rest)
}

// All of the term lies where an approved phrase appears.
pub spec fn is_approved(term: Term, folded: [Letter], approved: [Phrase]) -> Bool {
  any at in 0..folded.size {
    any phrase in approved {
      phrases.appears(phrase, folded, at)
        and at <= term.from
        and term.to <= at + phrase.letters.size
    }
  }
}

fn mark_term(term: Term, wording: [Match]) -> Term {
  if wording.any(found => found.covers(term.from, term.to)) {
    Term { ..term, role: :approved }
  } else {
    term
  }
}

// Marks the terms that lie in approved wording, which is found among the letters of the whole
// section so that it doesn't matter where lines end.
pub fn mark(statements: [List<Term>], folded: [Letter], approved: [Phrase]) -> List<List<Term>> {
  claim every statement in result {
    every term in statement {
      if is_approved(term, folded, approved) { term.role is :approved }
    }
  }

  wording = phrases.find(folded, approved)
  statements.map(statement => statement.map(term => mark_term(term, wording)))
}

expect parse("For [Client] only. See the Act of\n1933.\nDraft [").map(phrase => phrase.text)
  == ["For", "only", "See the Act of\n1933", "Draft"]

expect parse("5. Minimum fee\n$2m").map(phrase => phrase.text)
  == ["5. Minimum fee", "Minimum fee", "Minimum fee\n$2m"]
