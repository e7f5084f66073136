// Traces an old name to where the old presentation has it.
import ./deck { Quote }
import ./phrases { Phrase }
import ./reading { Mention, Origin, Reading }

// Each list has only the first origin in each section, since a workbook may have thousands.
pub type Index {
  by_name: Map<Int, List<Origin>> = Map(),
  by_quote: Map<(Int, Quote), List<Origin>> = Map(),
}

// The old page mentions that name, with that quote.
pub spec fn is_origin_of(name: Int, origin: Origin, pages: [Reading]) -> Bool {
  page = pages.get(origin.page) else return false
  any mention in page.mentions {
    mention.found.phrase == name and mention.quote == origin.quote
  }
}

pub spec fn Index.is_of(self, pages: [Reading]) -> Bool {
  (every name, origins in @by_name {
    every origin in origins { is_origin_of(name, origin, pages) }
  })
    and every key, origins in @by_quote {
      every origin in origins { is_origin_of(key.0, origin, pages) }
    }
}

fn add_origin(edit origins: List<Origin>, origin: Origin) {
  if origins.last() is some(last)
      and last.page == origin.page
      and last.quote.area == origin.quote.area {
    return
  }

  origins.push(origin)
}

pub fn Index.new(pages: [Reading]) -> Index {
  claim result.is_of(pages)

  var index = Index {}
  for page, reading in pages {
    for mention in reading.mentions {
      name = Int(mention.found.phrase)
      origin = Origin { page, quote: mention.quote }
      add_origin(edit index.by_name.get_or_insert(name, []), origin)
      add_origin(edit index.by_quote.get_or_insert((name, mention.quote), []), origin)
    }
  }

  index
}

// Prefers the very same line, then the ancestor, and then the same area.
pub fn Index.origin_of(self, mention: Mention, ancestor: Size?) -> Origin? {
  name = Int(mention.found.phrase)
  origins: [Origin] = if @by_quote.get((name, mention.quote)) is some(same_line) {
    same_line
  } else {
    try @by_name.get(name)
  }

  origins.max_by(origin => (origin.page == ancestor, origin.quote.area == mention.quote.area))
}

// A name that only stands inside a longer one has no mention of its own, but it has been seen.
pub fn Index.unseen(self, old_only: [Phrase]) -> List<Text> {
  seen = @by_name.map((name, _) => old_only[name].letters)
  old_only
    .filter(name => seen.all(longer => phrases.find(longer, [copy name]).is_empty()))
    .map(name => name.text)
}
