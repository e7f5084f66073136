// What's known about one page before it's compared with any other.
import ./asides
import ./deck { Content, Quote, Section }
import ./letters { Letter }
import ./names { Deals }
import ./phrases { Match, Phrase }
import ./statements
import ./terms { Term }

// `name` is an index in the old deal's own names.
pub data Mention { name: Size, quote: Quote }

// `folded` is the letters of the section's text, here and below.
fn Mention.new(found: Match, section: Section, folded: [Letter]) -> Mention {
  quote = section.quote(folded[found.from].start, folded[found.to - 1].end)
  Mention { name: found.phrase, quote }
}

fn mentions_in(section: Section, folded: [Letter], deals: Deals) -> List<Mention> {
  deals.stale_names(section.text, folded).map(found => Mention(found, section, folded))
}

fn has_aside(found: Match, folded: [Letter], spans: [asides.Span]) -> Bool {
  spans.any(span => span.start < folded[found.to - 1].end and folded[found.from].start < span.end)
}

// The names that only show when the section's asides are put back.
fn mentions_with_asides(section: Section, deals: Deals) -> List<Mention> {
  whole = section.with_asides()
  folded = letters.of(whole.text)
  spans = asides.spans(whole.text)
  deals.stale_names(whole.text, folded)
    .filter(found => has_aside(found, folded, spans))
    .map(found => Mention(found, whole, folded))
}

// `page` is an index among the old pages.
pub data Origin { page: Size, quote: Quote }

// A sentence, a bullet point or a table's row, from the section with this index. `key` stands for
// all of its terms, and `words` are the keys of those that say what it's about. A series has
// three figures side by side.
pub data Statement {
  section: Size,
  terms: List<Term>,
  key: Text,
  words: Set<Text>,
  is_series: Bool,
}

pub fn key_of(sentence: [Term]) -> Text { sentence.map(term => term.key).join(" ") }

fn Statement.new(section: Size, sentence: [Term]) -> Statement {
  words = sentence.filter(term => term.role is :stock | :specific).map(term => term.key)
  is_series =
    sentence.split_where(term => term.role is not :figure).any(figures => figures.size >= 3)
  Statement { section, terms: sentence, key: key_of(sentence), words: Set.of(words), is_series }
}

// A footer such as "Confidential | 3" or "Page 3 of 20" ends with a number that's no figure.
fn label_page_number(take sentence: List<Term>, section: Section) -> List<Term> {
  if section.area is :footer and edit sentence.last() is some(last) {
    is_bare_number = section.text[last.start..last.end].to_int() is some(0..=999)
    if last.role is :figure and is_bare_number { last.role = :label }
  }

  sentence
}

pub data Reading {
  content: Content,
  mentions: List<Mention> = [],
  statements: List<Statement> = [],
}

pub fn Reading.new(content: Content, deals: Deals, approved: [Phrase]) -> Reading {
  var reading = Reading { content }
  for index, section in content {
    folded = letters.of(section.text)
    reading.mentions.append(mentions_in(section, folded, deals))
    reading.mentions.append(mentions_with_asides(section, deals))

    if section.area.use is :names_only { continue }
    for sentence in statements.of(section, folded, deals.all_names, approved) {
      reading.statements.push(Statement(index, label_page_number(sentence, section)))
    }
  }

  reading
}

// The keys of the terms that tell this page from others.
pub fn Reading.fingerprint(self) -> Set<Text> {
  var keys = Set<Text>()
  for statement in @statements {
    if @content[statement.section].area.use is not :content { continue }
    for term in statement.terms {
      if term.role is not :filler | :name | :approved { keys.add(term.key) }
    }
  }

  keys
}

pub fn Reading.quote(self, statement: Statement, at: Size, size: Size) -> Quote {
  @content[statement.section].quote(statement.terms[at].start, statement.terms[at + size - 1].end)
}

// Where a term is among the old pages.
pub data Spot { page: Size, statement: Size, term: Size }

// Returns the terms from this one to the end of its statement.
pub fn Spot.terms_in(self, pages: [Reading]) -> [Term] {
  pages[@page].statements[@statement].terms[@term..]
}

// `size` terms of a new statement, from `at` on, that also stand at `origin`.
pub data Run { at: Size, size: Size, origin: Spot }

pub spec fn is_copied(run: Run, sentence: [Term], pages: [Reading]) -> Bool {
  page = pages.get(run.origin.page) else return false
  original = page.statements.get(run.origin.statement) else return false
  run.size > 0
    and run.at + run.size <= sentence.size
    and run.origin.term + run.size <= original.terms.size
    and every offset in 0..run.size {
      sentence[run.at + offset].key == original.terms[run.origin.term + offset].key
    }
}

fn Reading.is_repeat(self, index: Size, earlier: Size) -> Bool {
  index == earlier
    or (@statements[index].section == @statements[earlier].section
      and @statements[index].key == @statements[earlier].key)
}

// Files each spot under the key that `key_at` gives for the terms from there on. A key that repeats
// within a statement, or in copies of it on a page, is filed once, which keeps searches short.
pub fn index_spots(pages: [Reading], key_at: fn([Term]) -> Text?) -> Map<Text, List<Spot>> {
  var spots_by_key = Map<Text, List<Spot>>()
  for page, reading in pages {
    for index, statement in reading.statements {
      for term in 0..statement.terms.size {
        key = key_at(statement.terms[term..]) else continue
        edit spots = spots_by_key.get_or_insert(key, [])
        if spots.last() is some(last)
            and last.page == page
            and reading.is_repeat(index, last.statement) {
          continue
        }

        spots.push(Spot { page, statement: index, term })
      }
    }
  }

  spots_by_key
}
