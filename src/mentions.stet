// Traces an old name to where the old presentation has it.
import ./deck { Quote }
import ./phrases { Phrase }
import ./reading { Mention, Origin, Reading }

// Each list has only the first origin in each section, since a workbook may have thousands.
pub type Index {
  by_name: Map<Int, List<Origin>> = Map(),
  by_quote: Map<Quote, List<Origin>> = Map(),
}

fn add_origin(edit origins: List<Origin>, origin: Origin) {
  if origins.last() is some(last)
      and last.page == origin.page
      and last.quote.area == origin.quote.area {
    return
  }

  origins.push(origin)
}

pub fn Index.new(pages: [Reading]) -> Index {
  var index = Index {}
  for page, reading in pages {
    for mention in reading.mentions {
      origin = Origin { page, quote: mention.quote }
      add_origin(edit index.by_name.get_or_insert(mention.name, []), origin)
      add_origin(edit index.by_quote.get_or_insert(mention.quote, []), origin)
    }
  }

  index
}

// Prefers the very same line, then the ancestor, and then the same area.
pub fn Index.origin_of(self, mention: Mention, ancestor: Size?) -> Origin? {
  origins: [Origin] = if @by_quote.get(mention.quote) is some(same_line) {
    same_line
  } else {
    try @by_name.get(mention.name)
  }

  origins.max_by(origin => (origin.page == ancestor, origin.quote.area == mention.quote.area))
}

// A name that only stands inside a longer one has no mention of its own, but it has been seen.
pub fn Index.unseen(self, old_only: [Phrase]) -> List<Text> {
  seen = @by_name.map((name, _) => old_only[name].letters)
  old_only
    .filter(name => seen.all(longer => phrases.find(longer, [copy name]).is_empty()))
    .map(name => name.text)
}
