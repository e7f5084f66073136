// Traces an old name to where the old presentation has it.
import ./deck { Quote }
import ./phrases { Phrase }
import ./reading { Mention, Reading }
import ./tracing { Origin }

// Each list has only the first origin in each section, since a workbook may have thousands.
pub type Index {
  by_name: Map<Int, List<Origin>> = Map(),
  by_quote: Map<(Int, Quote), List<Origin>> = Map(),
}

// The name is `whole`, or part of it.
fn holds(whole: Phrase, name: Phrase) -> Bool {
  claim result == any at in 0..whole.letters.size { phrases.appears(name, whole.letters, at) }

  for at in 0..whole.letters.size {
    if name.stands_at(whole.letters, at) { return true }
  }

  false
}

// The old page mentions that name, or a longer one that holds it, with that quote.
pub spec fn is_origin_of(name: Int, origin: Origin, pages: [Reading], old_only: [Phrase]) -> Bool {
  page = pages.get(origin.page) else return false
  any mention in page.mentions {
    mention.quote == origin.quote
      and (mention.found.phrase == name
        or (old_only.get(mention.found.phrase) is some(whole)
          and old_only.get(name) is some(part)
          and holds(whole, part)))
  }
}

pub spec fn Index.is_of(self, pages: [Reading], old_only: [Phrase]) -> Bool {
  (every name, origins in @by_name {
    every origin in origins { is_origin_of(name, origin, pages, old_only) }
  })
    and every key, origins in @by_quote {
      every origin in origins { is_origin_of(key.0, origin, pages, old_only) }
    }
}

fn add_origin(edit origins: List<Origin>, origin: Origin) {
  if origins.last() is some(last)
      and last.page == origin.page
      and last.quote.area == origin.quote.area {
    return
  }

  origins.push(origin)
}

pub fn Index.new(pages: [Reading], old_only: [Phrase]) -> Index {
  claim result.is_of(pages, old_only)

  var index = Index {}
  for page, reading in pages {
    for mention in reading.mentions {
      whole = Int(mention.found.phrase)
      origin = Origin { page, quote: mention.quote }
      add_origin(edit index.by_quote.get_or_insert((whole, mention.quote), []), origin)
      for name in 0..old_only.size {
        if holds(old_only[whole], old_only[name]) {
          add_origin(edit index.by_name.get_or_insert(name, []), origin)
        }
      }
    }
  }

  index
}

// Prefers the very same line, then the ancestor, and then the same area.
pub fn Index.origin_of(self, mention: Mention, ancestor: Size?) -> Origin? {
  name = Int(mention.found.phrase)
  origins: [Origin] = if @by_quote.get((name, mention.quote)) is some(same_line) {
    same_line
  } else {
    try @by_name.get(name)
  }

  origins.max_by(origin => (origin.page == ancestor, origin.quote.area == mention.quote.area))
}

pub fn Index.unseen(self, old_only: [Phrase]) -> List<Text> {
  var names = List<Text>()
  for at, name in old_only {
    if not @by_name.has(at) { names.push(name.text) }
  }

  names
}
