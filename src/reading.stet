// What's known about one page before it's compared with any other.
import ./ancestors { Fingerprint }
import ./approval
import ./asides
import ./deck { Content, Quote, Section }
import ./letters { Letter }
import ./names { Deals }
import ./parentheses
import ./phrases { Match, Phrase }
import ./standard { Wording }
import ./statements
import ./terms { Term }

// `found.phrase` is an index in the old deal's own names.
pub data Mention { found: Match, quote: Quote }

// The quote is of the section's bytes `start..end`.
pub spec fn is_quote_of(quote: Quote, section: Section, start: Size, end: Size) -> Bool {
  section.quote(start, end) returns _ and quote == section.quote(start, end)
}

// One of the old deal's own names stands where the mention says, outside any of the new deal's
// names, and that's what it quotes.
pub spec fn Mention.is_in(self, section: Section, deals: Deals) -> Bool {
  opaque
  folded = letters.of(section.text)
  phrases.is_real(@found, folded, deals.old_only)
    and not deals.excuses(@found.from, @found.to, section.text, folded)
    and is_quote_of(@quote, section, folded[@found.from].start, folded[@found.to - 1].end)
}

pub spec fn Mention.is_on(self, content: Content, deals: Deals) -> Bool {
  any section in content {
    @is_in(section, deals) or (section.with_asides() is some(whole) and @is_in(whole, deals))
  }
}

// Each appearance of an old name is within one of the mentions, unless a new name excuses it.
pub spec fn miss_no_name(mentions: [Mention], section: Section, deals: Deals) -> Bool {
  folded = letters.of(section.text)
  every at in 0..folded.size {
    every name in deals.old_only {
      end = at + name.letters.size
      if phrases.appears(name, folded, at) and not deals.excuses(at, end, section.text, folded) {
        any mention in mentions {
          mention.is_in(section, deals) and mention.found.from <= at and end <= mention.found.to
        }
      }
    }
  }
}

spec fn is_folded(section: Section, folded: [Letter]) -> Bool {
  letters.of(section.text) returns _ and folded == letters.of(section.text)
}

fn Mention.new(found: Match, section: Section, folded: [Letter]) -> Mention {
  Mention { found, quote: section.quote(folded[found.from].start, folded[found.to - 1].end) }
}

fn mentions_in(section: Section, folded: [Letter], deals: Deals) -> List<Mention> {
  proved require is_folded(section, folded)
  claim every mention in result { mention.is_in(section, deals) }
  claim miss_no_name(result, section, deals)

  deals.stale_names(section.text, folded).map(found => Mention(found, section, folded))
}

fn has_aside(found: Match, folded: [Letter], spans: [asides.Span]) -> Bool {
  spans.any(span => span.start < folded[found.to - 1].end and folded[found.from].start < span.end)
}

// The names that only show when the section's asides are put back.
fn mentions_with_asides(section: Section, deals: Deals) -> List<Mention> {
  claim every mention in result {
    section.with_asides() is some(whole) and mention.is_in(whole, deals)
  }

  whole = section.with_asides() else return []
  folded = letters.of(whole.text)
  spans = asides.spans(whole.text)
  deals.stale_names(whole.text, folded)
    .filter(found => has_aside(found, folded, spans))
    .map(found => Mention(found, whole, folded))
}

// A sentence, a bullet point or a table's row, from the section with this index. `key` stands for
// all of its terms, and `words` are the keys of those that say what it's about. A series has
// three figures side by side, and only it has `columns`, one for each term.
pub data Statement {
  section: Size,
  terms: List<Term>,
  key: Text,
  words: Set<Text>,
  is_series: Bool,
  columns: List<Size>,
}

pub fn key_of(sentence: [Term]) -> Text { sentence.map(term => term.key).join(" ") }

// Counts the cells before each term. If no bars divide the row, each figure ends a cell.
fn columns_of(row: [Term], text: Str) -> List<Size> {
  has_bars = text[row[0].start..row[row.size - 1].end].has('|')
  var columns: List<Size> = [0]
  for at in 1..row.size {
    cells = if has_bars {
      // The amount in "$(R500m)" starts before the term "R" does.
      from = min(row[at - 1].start, row[at].start)
      text.bytes[from..row[at].start].count(byte => byte == '|')
    } else {
      Int(row[at - 1].role is :figure)
    }

    columns.push(columns[at - 1] + cells)
  }

  columns
}

// `text` is the section's.
fn Statement.new(section: Size, sentence: [Term], text: Str) -> Statement {
  words = sentence.filter(term => term.is_meaningful).map(term => term.key)
  is_series =
    sentence.split_where(term => term.role is not :figure).any(figures => figures.size >= 3)
  Statement {
    section,
    terms: sentence,
    key: key_of(sentence),
    words: Set.of(words),
    is_series,
    columns: if is_series { columns_of(sentence, text) } else { [] },
  }
}

// A footer such as "Confidential | 3" or "Page 3 of 20" ends with a number that's no figure.
fn label_page_number(take sentence: List<Term>, section: Section) -> List<Term> {
  if section.area is :footer and edit sentence.last() is some(last) {
    is_bare_number = section.text[last.start..last.end].to_int() is some(0..=999)
    if last.role is :figure and is_bare_number { last.role = :label }
  }

  sentence
}

// The statement is one of its section's sentences, and its approved wording has that role.
pub spec fn Statement.is_on(self, content: Content, deals: Deals, approved: Wording) -> Bool {
  opaque
  section = content.get(@section) else return false
  folded = letters.of(section.text)
  (any sentence in statements.of(section, folded, content, deals.all_names, approved) {
    @terms == label_page_number(sentence, section)
  })
    and every term in @terms {
      if approval.is_approved(term, section, folded, content, approved) { term.role is :approved }
    }
}

fn statements_in(
  content: Content,
  index: Size,
  folded: [Letter],
  deals: Deals,
  approved: Wording,
) -> List<Statement> {
  proved require index < content.size and is_folded(content[index], folded)
  claim every statement in result { statement.is_on(content, deals, approved) }

  section = content[index]
  if section.area.use is :names_only { return [] }
  statements.of(section, folded, content, deals.all_names, approved)
    .map(sentence => Statement(index, label_page_number(sentence, section), section.text))
}

pub data Reading {
  content: Content,
  mentions: List<Mention> = [],
  statements: List<Statement> = [],
}

pub spec fn Reading.is_of(self, content: Content, deals: Deals, approved: Wording) -> Bool {
  @content == content
    and (every mention in @mentions { mention.is_on(content, deals) })
    and (every section in content { miss_no_name(@mentions, section, deals) })
    and every statement in @statements { statement.is_on(content, deals, approved) }
}

pub fn Reading.new(content: Content, deals: Deals, approved: Wording) -> Reading {
  claim result.is_of(content, deals, approved)

  var mentions = List<Mention>(), all_statements = List<Statement>()
  for index, section in content {
    folded = letters.of(section.text)
    mentions.append(mentions_in(section, folded, deals))
    mentions.append(mentions_with_asides(section, deals))
    all_statements.append(statements_in(content, index, folded, deals, approved))
  }

  Reading { content, mentions, statements: all_statements }
}

// A disclaimer says nothing of where a slide came from, but an approved label beside figures does.
pub fn Reading.fingerprint(self) -> Fingerprint {
  var keys = Fingerprint {}
  for statement in @statements {
    if @content[statement.section].area.use is not :content { continue }
    is_standard = not statement.terms.any(term => term.is_substantial())
    for term in statement.terms {
      if term.role is :filler | :name { continue }
      if term.role is :approved and (is_standard or not term.is_meaningful) { continue }
      if term.role is :figure { keys.figures.add(term.key) } else { keys.words.add(term.key) }
    }
  }

  keys
}

// The bytes from the first term to the last. A figure at either end keeps both its parentheses.
fn bounds(first: Term, last: Term, text: Str) -> (Size, Size) {
  claim result.0 <= first.start and last.end <= result.1

  (start, end) = parentheses.completed(text, first.start, last.end)
  (
    if first.role is :figure { start } else { first.start },
    if last.role is :figure { end } else { last.end },
  )
}

// The quote runs from the first to the last of `size` terms, in the statement's own section.
pub spec fn Reading.has_quote(
  self,
  quote: Quote,
  statement: Statement,
  at: Int,
  size: Int,
) -> Bool {
  section = @content.get(statement.section) else return false
  first = statement.terms.get(at) else return false
  last = statement.terms.get(at + size - 1) else return false
  (start, end) = bounds(first, last, section.text)
  is_quote_of(quote, section, start, end)
}

pub fn Reading.quote(self, statement: Statement, at: Size, size: Size) -> Quote {
  claim @has_quote(result, statement, at, size)

  section = @content[statement.section]
  (start, end) = bounds(statement.terms[at], statement.terms[at + size - 1], section.text)
  section.quote(start, end)
}
