// Finds the old slide that a new one was copied from, by the words and figures that they share.
// Several new slides may have the same ancestor.

// The keys of the terms that tell a page from others.
pub data Fingerprint { figures: Set<Text> = Set(), words: Set<Text> = Set() }

// The old pages, by one of their sets of keys.
type Lookup { pages_by_key: Map<Text, List<Size>>, page_weights: List<Int> }

// A word says more about a slide the fewer other slides have it.
fn Lookup.weight(self, key: Str) -> Int {
  pages = @pages_by_key.get(key) else return 1000
  100_000 / (10_000 * pages.size).isqrt()
}

fn Lookup.total_weight(self, keys: Set<Text>) -> Int { keys.map(key => @weight(key)).sum() }

fn Lookup.new(pages: [Set<Text>]) -> Lookup {
  var lookup = Lookup { pages_by_key: Map(), page_weights: [] }
  for page, keys in pages {
    for key in keys { lookup.pages_by_key.get_or_insert(key, []).push(page) }
  }

  lookup.page_weights = pages.map(keys => lookup.total_weight(keys))
  lookup
}

// The weight of the keys that two pages have in common, and of each page's keys.
data Overlap { common: Int, new_page: Int, old_page: Int }

fn Overlap.plus(self, other: Overlap) -> Overlap {
  Overlap {
    common: @common + other.common,
    new_page: @new_page + other.new_page,
    old_page: @old_page + other.old_page,
  }
}

// A quarter of the shorter page is in the other.
fn Overlap.is_enough(self) -> Bool { @common > 0 and 4 * @common >= min(@new_page, @old_page) }

fn Overlap.similarity(self) -> F64 {
  if @common == 0 { 0.0 } else { F64(@common) / F64(@new_page + @old_page) }
}

// Returns one for each old page.
fn Lookup.overlaps(self, keys: Set<Text>) -> List<Overlap> {
  new_page = @total_weight(keys)
  var overlaps = @page_weights.map(old_page => Overlap { common: 0, new_page, old_page })
  for key in keys {
    pages = @pages_by_key.get(key) else continue
    weight = @weight(key)
    for page in pages { overlaps[page].common += weight }
  }

  overlaps
}

pub type Index { figures: Lookup, words: Lookup }

pub fn Index.new(take pages: List<Fingerprint>) -> Index {
  var figures = List<Set<Text>>(), words = List<Set<Text>>()
  for page in take pages {
    figures.push(take page.figures)
    words.push(take page.words)
  }

  Index { figures: Lookup(figures), words: Lookup(words) }
}

// Returns the most similar page, of those that share enough. Pages are compared with their figures
// and without, since a table is still the same table when all its figures have been updated. A
// tie goes to a page that this one is an exact copy of.
pub fn Index.ancestor(self, keys: Fingerprint, is_copy_of: fn(Size) -> Bool) -> Size? {
  figures = @figures.overlaps(keys.figures)
  var best: Size? = none, best_similarity = 0.0
  for page, words in @words.overlaps(keys.words) {
    whole = words.plus(figures[page])
    if not words.is_enough() and not whole.is_enough() { continue }
    similarity = words.similarity() + whole.similarity()
    if similarity >= best_similarity and is_copy_of(page) { return page }
    if similarity > best_similarity {
      best = page
      best_similarity = similarity
    }
  }

  best
}
