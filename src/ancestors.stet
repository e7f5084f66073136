// Finds the old slide that a new one was copied from, by the words and figures that they share.
// Several new slides may have the same ancestor.

// The keys of the terms that tell a page from others. Pages are also compared by their words alone,
// since a table is still the same table when all its figures have been updated.
pub data Fingerprint { with_figures: Set<Text> = Set(), words: Set<Text> = Set() }

// The old pages, by one of their sets of keys.
type Lookup { pages_by_key: Map<Text, List<Size>>, page_weights: List<Int> }

// A word says more about a slide the fewer other slides have it.
fn Lookup.weight(self, key: Str) -> Int {
  pages = @pages_by_key.get(key) else return 1000
  100_000 / (10_000 * pages.size).isqrt()
}

fn Lookup.total_weight(self, keys: Set<Text>) -> Int { keys.map(key => @weight(key)).sum() }

fn Lookup.new(pages: [Set<Text>]) -> Lookup {
  var lookup = Lookup { pages_by_key: Map(), page_weights: [] }
  for page, keys in pages {
    for key in keys { lookup.pages_by_key.get_or_insert(key, []).push(page) }
  }

  lookup.page_weights = pages.map(keys => lookup.total_weight(keys))
  lookup
}

// Two pages are close if a quarter of the shorter is in the other.
data Likeness { similarity: F64 = 0.0, is_close: Bool = false }

// Returns one for each old page.
fn Lookup.likenesses(self, keys: Set<Text>) -> List<Likeness> {
  var shared_weights = List.filled(@page_weights.size, 0)
  for key in keys {
    pages = @pages_by_key.get(key) else continue
    weight = @weight(key)
    for page in pages { shared_weights[page] += weight }
  }

  own_weight = @total_weight(keys)
  List.filled_by(shared_weights.size, page => {
    common = shared_weights[page]
    if common == 0 { return Likeness {} }
    Likeness {
      similarity: F64(common) / F64(own_weight + @page_weights[page]),
      is_close: 4 * common >= min(own_weight, @page_weights[page]),
    }
  })
}

pub type Index { with_figures: Lookup, words: Lookup }

pub fn Index.new(pages: [Fingerprint]) -> Index {
  Index {
    with_figures: Lookup(pages.map(page => page.with_figures)),
    words: Lookup(pages.map(page => page.words)),
  }
}

// Returns the most similar page, of those that are close with their figures or without.
pub fn Index.ancestor(self, fingerprint: Fingerprint) -> Size? {
  by_words = @words.likenesses(fingerprint.words)
  var best: Size? = none, best_similarity = 0.0
  for page, likeness in @with_figures.likenesses(fingerprint.with_figures) {
    similarity = likeness.similarity + by_words[page].similarity
    if (likeness.is_close or by_words[page].is_close) and similarity > best_similarity {
      best = page
      best_similarity = similarity
    }
  }

  best
}
