// What's known about one page before it's compared with any other.
import ./deck { Content, Quote }
import ./letters
import ./names { Deals }
import ./statements
import ./terms { Term }

// `name` is an index in the old deal's own names.
pub data Mention { name: Size, quote: Quote }

// A sentence, a bullet point or a table's row, from the section with this index.
pub data Statement { section: Size, terms: List<Term> }

pub data Reading {
  content: Content,
  mentions: List<Mention> = [],
  statements: List<Statement> = [],
}

pub fn Reading.new(content: Content, deals: Deals) -> Reading {
  var reading = Reading { content }
  for index, section in content {
    folded = letters.of(section.text)
    for found in deals.stale_names(section.text, folded) {
      quote = section.quote(folded[found.from].start, folded[found.to - 1].end)
      reading.mentions.push(Mention { name: found.phrase, quote })
    }

    for sentence in statements.of(section.text, folded, deals.all_names) {
      reading.statements.push(Statement { section: index, terms: sentence })
    }
  }

  reading
}

// The keys of the terms that tell this page from others.
pub fn Reading.fingerprint(self) -> Set<Text> {
  var keys = Set<Text>()
  for statement in @statements {
    if @content[statement.section].area.use is not :content { continue }
    for term in statement.terms {
      if term.role is not :filler | :name { keys.add(term.key) }
    }
  }

  keys
}
