// Finds the figures that were carried over from the old presentation.
import ./reading { Reading, Run, Spot, Statement }
import ./terms { Term }

// Where each figure first stands in each old statement.
pub type Index { spots_by_key: Map<Text, List<Spot>> }

pub fn Index.new(pages: [Reading]) -> Index {
  Index {
    spots_by_key: reading.index_spots(pages, rest => if rest[0].role is :figure {
      rest[0].key
    } else {
      none
    }),
  }
}

// The signs that a figure was copied, and didn't come out the same by chance. They're ordered so
// that the likeliest origin is the greatest.
data Evidence {
  is_on_ancestor: Bool,
  is_same_statement: Bool,
  shared_words: Int,
  is_distinctive: Bool,
}

Evidence is Ordered

fn Evidence.is_enough(self) -> Bool {
  signs = [@is_on_ancestor, @is_same_statement, @shared_words > 0, @is_distinctive]
  signs.count(sign => sign) >= 2
}

// Tables hold so many numbers that some are bound to recur. So it takes more digits to stand out in
// a series, and two rows' labels only count for a figure in the same column.
fn weigh(run: Run, statement: Statement, original: Statement, ancestor: Size?) -> Evidence {
  series = [statement.is_series, original.is_series].count(is_series => is_series)
  digits = statement.terms[run.at..run.at + run.size].sum(term => term.significant_digits())
  is_same_column = statement.terms.size - run.at == original.terms.size - run.origin.term
  Evidence {
    is_on_ancestor: run.origin.page == ancestor,
    is_same_statement: original.key == statement.key,
    shared_words: if series == 2 and not is_same_column {
      0
    } else {
      statement.words.count(word => original.words.has(word))
    },
    is_distinctive: digits >= 3 + series,
  }
}

pub spec fn is_copied_figures(run: Run, sentence: [Term], pages: [Reading]) -> Bool {
  reading.is_copied(run, sentence, pages)
    and every offset in 0..run.size { sentence[run.at + offset].role is :figure }
}

// The index only has a figure's first place in a statement, but a row may repeat it in the column
// that matters, which is `from_end` terms from the row's end.
fn with_same_column(spots: [Spot], from_end: Size, pages: [Reading]) -> List<Spot> {
  var all = copy spots
  for spot in spots {
    original = pages[spot.page].statements[spot.statement]
    column = original.terms.size - from_end
    if original.is_series and column > spot.term { all.push(Spot { ..spot, term: column }) }
  }

  all
}

fn Index.run_at(self, statement: Statement, at: Size, pages: [Reading], ancestor: Size?) -> Run? {
  claim if result is some(run) {
    run.at == at and is_copied_figures(run, statement.terms, pages)
  }

  spots = try @spots_by_key.get(statement.terms[at].key)
  var best: (Run, Evidence)? = none
  for origin in with_same_column(spots, statement.terms.size - at, pages) {
    size = shared_figures(statement.terms[at..], origin.terms_in(pages))
    if size == 0 { continue }

    run = Run { at, size, origin }
    evidence = weigh(run, statement, pages[origin.page].statements[origin.statement], ancestor)
    if best is some((_, strongest)) and strongest >= evidence { continue }
    if evidence.is_enough() { best = (run, evidence) }
  }

  (try best).0
}

// Figures that are side by side in both presentations, as in a table's row, make one run.
pub fn Index.stale_runs(
  self,
  statement: Statement,
  pages: [Reading],
  ancestor: Size?,
) -> List<Run> {
  claim every run in result { is_copied_figures(run, statement.terms, pages) }

  var runs = List<Run>(), at: Size = 0
  while at < statement.terms.size {
    if @run_at(statement, at, pages, ancestor) is some(run) {
      runs.push(run)
      at += run.size
    } else {
      at += 1
    }
  }

  runs
}

// Counts the figures that both lists begin with.
fn shared_figures(first: [Term], second: [Term]) -> Size {
  for at, term in first {
    other = second.get(at) else return at
    if term.role is not :figure or other.role is not :figure or term.key != other.key { return at }
  }

  first.size
}
