// Finds the approved wording on a slide.
import ./asides
import ./deck { Content, Section }
import ./letters { Letter, Range }
import ./phrases { Phrase }
import ./standard { Wording }
import ./terms { Term }
import ./ties

// Each of the term's letters lies where an approved phrase appears, or in one of the `tied`
// numbers. It needn't be the same phrase, since a file may be cut between a number and its unit.
spec fn lies_in(term: Term, folded: [Letter], approved: [Phrase], tied: [Range]) -> Bool {
  every letter in term.from..term.to {
    (any found in tied { found.from <= letter < found.to }) or any at in 0..folded.size {
      any phrase in approved {
        phrases.appears(phrase, folded, at) and at <= letter < at + phrase.letters.size
      }
    }
  }
}

pub spec fn is_approved(
  term: Term,
  section: Section,
  folded: [Letter],
  slide: Content,
  approved: Wording,
) -> Bool {
  opaque
  lies_in(term, folded, approved.phrases, ties.find(approved.ties, section, folded, slide))
}

fn approve_term(term: Term, wording: [Range]) -> Term {
  claim result.from == term.from and result.to == term.to
  claim result.role is :approved or any letter in term.from..term.to {
    every found in wording { not (found.from <= letter < found.to) }
  }

  for letter in term.from..term.to {
    if not wording.any(found => found.covers(letter, letter + 1)) { return term }
  }

  Term { ..term, role: :approved }
}

// Gives the role `approved` to the terms that lie in approved wording. That's found among the
// letters of the whole section, so it doesn't matter where lines end.
pub fn approve(
  statements: [List<Term>],
  section: Section,
  folded: [Letter],
  slide: Content,
  approved: Wording,
) -> List<List<Term>> {
  claim every statement in result {
    every term in statement {
      if is_approved(term, section, folded, slide, approved) { term.role is :approved }
    }
  }

  reworded =
    section.text_with_asides.map(full => asides.reworded(full, letters.of(full), approved.phrases))
  wording = phrases.ranges(folded, approved.phrases)
    + asides.find_typed(section.text, folded, approved.with_markers)
    + phrases.ranges(folded, reworded else [])
    + ties.find(approved.ties, section, folded, slide)
    + approved.blanks.find(section.text, folded)
  statements.map(statement => statement.map(term => approve_term(term, wording)))
}
