// Finds wording that was carried over from the old presentation, and is too specific to be
// standard.
import ./reading { Reading, Statement }
import ./terms { Term }
import ./tracing { Run, Spot }

// Where each opening first stands in each old statement.
pub type Index { spots_by_opening: Map<Text, List<Spot>> }

const max_opening_terms = 8

// A description has at least two specific words, so it's looked up by its terms as far as the
// second. A fixed number of terms would find every "revenue growth of" in the presentation.
fn opening(rest: [Term]) -> Text? {
  if not rest[0].is_substantial() { return none }

  var specific_words = 0
  for at, term in rest {
    if term.role is :specific { specific_words += 1 }
    if specific_words == 2 or at + 1 == max_opening_terms { return reading.key_of(rest[..at + 1]) }
  }

  none
}

pub fn Index.new(pages: [Reading]) -> Index {
  Index { spots_by_opening: tracing.index_spots(pages, opening) }
}

// How many specific words make a run a description of the company.
table words_needed(is_on_ancestor: Bool, is_whole_statement: Bool) -> Int {
  true  | true  => 2
  false | false => 4
  _     | _     => 3
}

// Counts the terms that both lists begin with, up to the last substantial one.
fn shared_terms(rest: [Term], original: [Term]) -> Size {
  claim result <= rest.size and result <= original.size
  claim every at in 0..result { rest[at].key == original[at].key }

  var size: Size = 0
  for at, term in rest {
    other = original.get(at) else break
    if other.key != term.key { break }
    if term.is_substantial() { size = at + 1 }
  }

  size
}

fn is_description(run: Run, sentence: [Term], ancestor: Size?) -> Bool {
  end = run.at + run.size
  is_whole = not sentence[..run.at].any(term => term.is_substantial())
    and not sentence[end..].any(term => term.is_substantial())
  specific_words = sentence[run.at..end].count(term => term.role is :specific)
  specific_words >= words_needed(run.origin.page == ancestor, is_whole)
}

fn Index.run_at(self, sentence: [Term], at: Size, pages: [Reading], ancestor: Size?) -> Run? {
  claim if result is some(run) { tracing.is_copied(run, sentence, pages) }

  spots = try @spots_by_opening.get(try opening(sentence[at..]))
  spots
    .map(origin => Run { at, size: shared_terms(sentence[at..], origin.terms_in(pages)), origin })
    .filter(run => is_description(run, sentence, ancestor))
    .max_by(run => (run.size, run.origin.page == ancestor))
}

pub fn Index.stale_runs(
  self,
  statement: Statement,
  pages: [Reading],
  ancestor: Size?,
) -> List<Run> {
  claim every run in result { tracing.is_copied(run, statement.terms, pages) }

  var runs = List<Run>(), at: Size = 0
  while at < statement.terms.size {
    if @run_at(statement.terms, at, pages, ancestor) is some(run) {
      runs.push(run)
      at += run.size
    } else {
      at += 1
    }
  }

  runs
}
