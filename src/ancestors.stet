// Finds the old slide that a new one was copied from, by the words and figures that they share.
// Several new slides may have the same ancestor.

pub type Index { pages_by_key: Map<Text, List<Size>>, page_weights: List<Int> }

// A word says more about a slide the fewer other slides have it.
fn Index.weight(self, key: Str) -> Int {
  pages = @pages_by_key.get(key) else return 1000
  100_000 / (10_000 * pages.size).isqrt()
}

fn Index.total_weight(self, keys: Set<Text>) -> Int { keys.map(key => @weight(key)).sum() }

// Takes the keys of each old page's terms.
pub fn Index.new(pages: [Set<Text>]) -> Index {
  var index = Index { pages_by_key: Map(), page_weights: [] }
  for page, keys in pages {
    for key in keys { index.pages_by_key.get_or_insert(key, []).push(page) }
  }

  index.page_weights = pages.map(keys => index.total_weight(keys))
  index
}

// Returns the most similar page, of those where a quarter of the shorter slide is in the other.
pub fn Index.ancestor(self, keys: Set<Text>) -> Size? {
  var shared_weights = List.filled(@page_weights.size, 0)
  for key in keys {
    pages = @pages_by_key.get(key) else continue
    weight = @weight(key)
    for page in pages { shared_weights[page] += weight }
  }

  own_weight = @total_weight(keys)
  var best: Size? = none, best_similarity = 0.0
  for page, common in shared_weights {
    if common == 0 or 4 * common < min(own_weight, @page_weights[page]) { continue }
    similarity = F64(common) / F64(own_weight + @page_weights[page])
    if similarity > best_similarity {
      best = page
      best_similarity = similarity
    }
  }

  best
}
