// Finds the figures that were carried over from the old presentation.
import ./reading { Reading, Statement }
import ./terms { Term }
import ./tracing { Run, Spot }

// Where each figure first stands in each old statement.
pub type Index { spots_by_key: tracing.Spots }

fn figure_key(rest: [Term]) -> Text? {
  term = try rest.first()
  if term.role is :figure { term.key } else { none }
}

pub spec fn Index.is_of(self, pages: [Reading]) -> Bool {
  tracing.has_only_true_spots(@spots_by_key, pages, figure_key) and every page, old_page in pages {
    every statement in old_page.statements {
      tracing.is_filed(@spots_by_key, page, statement, statement.terms.size, pages, figure_key)
    }
  }
}

pub fn Index.new(pages: [Reading]) -> Index {
  claim result.is_of(pages)

  Index { spots_by_key: tracing.index_spots(pages, figure_key) }
}

// The figures that must never be missed: the slide's ancestor has the same one, and either its
// sentence is unchanged or it has three significant digits. A series on either side takes one more.
pub spec fn is_plainly_stale(statement: Statement, at: Int, ancestor: Reading) -> Bool {
  term = statement.terms.get(at) else return false
  new_series = if statement.is_series { 1 } else { 0 }
  old_series = if ancestor.statements.any(original => original.is_series) { 1 } else { 0 }
  term.role is :figure and any original in ancestor.statements {
    (any other in original.terms { other.role is :figure and other.key == term.key })
      and (original.key == statement.key
        or term.significant_digits() >= 3 + new_series + old_series)
  }
}

pub spec fn Index.must_find(
  self,
  statement: Statement,
  at: Int,
  pages: [Reading],
  ancestor: Size?,
) -> Bool {
  opaque

  @is_of(pages)
    and ancestor is some(page)
    and page < pages.size
    and is_plainly_stale(statement, at, pages[page])
}

// The signs that a figure was copied, and didn't come out the same by chance. They're ordered so
// that the likeliest origin is the greatest.
data Evidence {
  is_on_ancestor: Bool,
  is_same_statement: Bool,
  shared_words: Int,
  is_distinctive: Bool,
}

Evidence is Ordered

fn Evidence.is_enough(self) -> Bool {
  signs = [@is_on_ancestor, @is_same_statement, @shared_words > 0, @is_distinctive]
  signs.count(sign => sign) >= 2
}

// The terms of the old row that may be in the same column as the new row's term `at`. A row can
// gain or lose cells at either end, so they're counted from both.
fn same_column(statement: Statement, at: Size, original: Statement) -> List<Size> {
  if not original.is_series { return [] }

  var found = List<Size>()
  if Size.of(original.terms.size - (statement.terms.size - at)) is some(term) { found.push(term) }
  if statement.columns.get(at) is some(column) {
    first = original.columns.partition_point(other => other < column)
    for term in first..original.columns.partition_point(other => other <= column) {
      found.push_unique(term)
    }
  }

  found
}

// Tables hold so many numbers that some are bound to recur. So it takes more digits to stand out in
// a series, and two rows' labels only count for a figure in the same column.
fn weigh(run: Run, statement: Statement, original: Statement, ancestor: Size?) -> Evidence {
  claim result.is_on_ancestor == (run.origin.page == ancestor)
  claim result.is_same_statement == (original.key == statement.key)
  claim if run.size > 0 {
    series_count =
      (if statement.is_series { 1 } else { 0 }) + (if original.is_series { 1 } else { 0 })
    if statement.terms[run.at].significant_digits() >= 3 + series_count { result.is_distinctive }
  }

  series = [statement.is_series, original.is_series].count(is_series => is_series)
  digits = statement.terms[run.at..run.at + run.size].sum(term => term.significant_digits())
  is_same_column = same_column(statement, run.at, original).has(run.origin.term)
  Evidence {
    is_on_ancestor: run.origin.page == ancestor,
    is_same_statement: original.key == statement.key,
    shared_words: if series == 2 and not is_same_column {
      0
    } else {
      statement.words.count(word => original.words.has(word))
    },
    is_distinctive: digits >= 3 + series,
  }
}

pub spec fn is_copied_figures(run: Run, sentence: [Term], pages: [Reading]) -> Bool {
  tracing.is_copied(run, sentence, pages)
    and every offset in 0..run.size { sentence[run.at + offset].role is :figure }
}

// The index only has a figure's first place in a statement, but a row may repeat it in the column
// that matters.
fn with_same_column(spots: [Spot], statement: Statement, at: Size, pages: [Reading]) -> List<Spot> {
  claim spots.is_prefix_of(result)

  var all = copy spots
  for spot in spots {
    for term in same_column(statement, at, pages[spot.page].statements[spot.statement]) {
      if term > spot.term { all.push(Spot { ..spot, term }) }
    }
  }

  all
}

// The same figure stands at `origin`, on the ancestor, and there's one more sign that it was
// copied.
spec fn is_plain_origin(
  origin: Spot,
  statement: Statement,
  at: Int,
  pages: [Reading],
  ancestor: Size?,
) -> Bool {
  opaque

  page = pages.get(origin.page) else return false
  original = page.statements.get(origin.statement) else return false
  (some(term), some(other)) =
    (statement.terms.get(at), original.terms.get(origin.term)) else return false
  series = (if statement.is_series { 1 } else { 0 }) + (if original.is_series { 1 } else { 0 })
  origin.page == ancestor
    and term.role is :figure
    and other.role is :figure
    and other.key == term.key
    and (original.key == statement.key or term.significant_digits() >= 3 + series)
}

// Returns the figures from `at` on that also stand at `origin`, if that's unlikely to be by chance.
fn run_from(
  origin: Spot,
  statement: Statement,
  at: Size,
  pages: [Reading],
  ancestor: Size?,
) -> (Run, Evidence)? {
  claim if result is some((run, _)) {
    run.at == at and is_copied_figures(run, statement.terms, pages)
  }

  claim if is_plain_origin(origin, statement, at, pages, ancestor) { result is not none }

  size = shared_figures(statement.terms[at..], origin.terms_in(pages))
  if size == 0 { return none }

  run = Run { at, size, origin }
  evidence = weigh(run, statement, pages[origin.page].statements[origin.statement], ancestor)
  if evidence.is_enough() { (run, evidence) } else { none }
}

proof fn has_plain_origin(
  index: Index,
  statement: Statement,
  at: Size,
  pages: [Reading],
  ancestor: Size?,
) {
  claim if index.must_find(statement, at, pages, ancestor) {
    index.spots_by_key.get(statement.terms[at].key) is some(spots)
      and any spot in spots { is_plain_origin(spot, statement, at, pages, ancestor) }
  }

  if index.must_find(statement, at, pages, ancestor) and ancestor is some(page) {
    key = statement.terms[at].key
    prove every original in pages[page].statements {
      every term, other in original.terms {
        if other.role is :figure and other.key == key {
          tracing.has_spot(index.spots_by_key, key, page, original, pages)
        }
      }
    }
  }
}

fn Index.run_at(self, statement: Statement, at: Size, pages: [Reading], ancestor: Size?) -> Run? {
  claim if result is some(run) {
    run.at == at and is_copied_figures(run, statement.terms, pages)
  }

  claim if @must_find(statement, at, pages, ancestor) { result is not none }

  proof has_plain_origin(self, statement, at, pages, ancestor)
  spots = try @spots_by_key.get(statement.terms[at].key)
  origins = with_same_column(spots, statement, at, pages)
  var best: (Run, Evidence)? = none
  for index, origin in origins {
    invariant best is not none or every tried in origins[..index] {
      not is_plain_origin(tried, statement, at, pages, ancestor)
    }

    (run, evidence) = run_from(origin, statement, at, pages, ancestor) else continue
    if best is some((_, strongest)) and strongest >= evidence { continue }
    best = (run, evidence)
  }

  (try best).0
}

// Figures that are side by side in both presentations, as in a table's row, make one run.
pub fn Index.stale_runs(
  self,
  statement: Statement,
  pages: [Reading],
  ancestor: Size?,
) -> List<Run> {
  claim every run in result { is_copied_figures(run, statement.terms, pages) }
  claim every at in 0..statement.terms.size {
    if @must_find(statement, at, pages, ancestor) {
      any run in result { run.at <= at < run.at + run.size }
    }
  }

  var runs = List<Run>(), at: Size = 0
  while at < statement.terms.size {
    if @run_at(statement, at, pages, ancestor) is some(run) {
      runs.push(run)
      at += run.size
    } else {
      at += 1
    }
  }

  runs
}

// Counts the figures that both lists begin with.
fn shared_figures(first: [Term], second: [Term]) -> Size {
  claim result <= first.size and result <= second.size
  claim every at in 0..result {
    first[at].role is :figure and first[at].key == second[at].key
  }

  claim if figure_key(first) is some(key) and figure_key(second) == key { result > 0 }

  for at, term in first {
    other = second.get(at) else return at
    if term.role is not :figure or other.role is not :figure or term.key != other.key { return at }
  }

  first.size
}
