// Finds the figures that were carried over from the old presentation.
import ./reading { Reading, Run, Spot, Statement }
import ./terms { Term }

// Where each figure first stands in each old statement.
pub type Index { spots_by_key: Map<Text, List<Spot>> }

pub fn Index.new(pages: [Reading]) -> Index {
  Index {
    spots_by_key: reading.index_spots(pages, rest => if rest[0].role is :figure {
      rest[0].key
    } else {
      none
    }),
  }
}

// The signs that a figure was copied, and didn't come out the same by chance. They're ordered so
// that the likeliest origin is the greatest.
data Evidence {
  is_on_ancestor: Bool,
  is_same_statement: Bool,
  shared_words: Int,
  is_distinctive: Bool,
}

Evidence is Ordered

fn Evidence.is_enough(self) -> Bool {
  signs = [@is_on_ancestor, @is_same_statement, @shared_words > 0, @is_distinctive]
  signs.count(sign => sign) >= 2
}

fn Index.origin_of(
  self,
  figure: Term,
  statement: Statement,
  pages: [Reading],
  ancestor: Size?,
) -> Spot? {
  is_distinctive = figure.is_distinctive()
  var best: (Spot, Evidence)? = none
  for spot in try @spots_by_key.get(figure.key) {
    original = pages[spot.page].statements[spot.statement]
    evidence = Evidence {
      is_on_ancestor: spot.page == ancestor,
      is_same_statement: original.key == statement.key,
      shared_words: statement.words.count(word => original.words.has(word)),
      is_distinctive,
    }

    if best is some((_, strongest)) and strongest >= evidence { continue }
    if evidence.is_enough() { best = (spot, evidence) }
  }

  (try best).0
}

// Figures that are side by side in both presentations, as in a table's row, make one run.
pub fn Index.stale_runs(
  self,
  statement: Statement,
  pages: [Reading],
  ancestor: Size?,
) -> List<Run> {
  var runs = List<Run>(), at: Size = 0
  while at < statement.terms.size {
    term = statement.terms[at]
    if term.role is :figure and @origin_of(term, statement, pages, ancestor) is some(origin) {
      size = 1 + shared_figures(statement.terms[at + 1..], origin.terms_in(pages)[1..])
      runs.push(Run { at, size, origin })
      at += size
    } else {
      at += 1
    }
  }

  runs
}

// Counts the figures that both lists begin with.
fn shared_figures(first: [Term], second: [Term]) -> Size {
  for at, term in first {
    other = second.get(at) else return at
    if term.role is not :figure or other.role is not :figure or term.key != other.key { return at }
  }

  first.size
}
