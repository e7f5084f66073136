// A section's sentences, in the form in which they're compared.
import ./approval
import ./deck { Content, Section }
import ./letters { Letter }
import ./phrases { Match, Phrase }
import ./sentences
import ./standard { Wording }
import ./terms { Term }

// A figure has to be wholly in the name, since "$12.3M" doesn't mention 3M.
fn is_part_of(term: Term, name: Match, folded: [Letter]) -> Bool {
  if term.role is not :figure { return name.from < term.to }
  folded[name.from].start <= term.start and term.end <= folded[name.to - 1].end
}

// All names get one key, and a name of several words becomes one term. So a sentence in which only
// the client's name was swapped counts as unchanged.
fn mask_names(sentence: [Term], names: [Match], folded: [Letter]) -> List<Term> {
  var masked = List<Term>()
  for term in sentence {
    next_name = names.get(names.partition_point(name => name.to <= term.from))
    is_in_name = next_name is some(name) and is_part_of(term, name, folded)
    if not is_in_name {
      masked.push(term)
    } else if edit masked.last() is some(last) and last.role is :name {
      last.to = term.to
      last.end = term.end
    } else {
      masked.push(Term { ..term, key: "<name>", role: :name, is_meaningful: false })
    }
  }

  masked
}

// Returns the terms of each sentence. `folded` is the letters of the section's text.
pub fn of(
  section: Section,
  folded: [Letter],
  slide: Content,
  names: [Phrase],
  approved: Wording,
) -> List<List<Term>> {
  claim every statement in result {
    every term in statement {
      if approval.is_approved(term, section, folded, slide, approved) { term.role is :approved }
    }
  }

  named = phrases.find(folded, names)
  masked = sentences.split(section.text, folded)
    .map(words => mask_names(terms.of(section.text, words), named, folded))
  approval.approve(masked, section, folded, slide, approved)
}
