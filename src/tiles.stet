// Finds stale key figures of one or two digits, such as "14" above "Plants". By itself such a
// number is read as a label, since pages and sections are numbered in the same way.
import unicode
import ./reading { Reading }
import ./terms { Term }
import ./tracing { Run, Spot }

// `statements` are indexes among the page's.
data Paragraph { text: Str, statements: List<Size> }

// Returns the paragraphs of the slide's own text.
fn paragraphs_of(page: Reading) -> List<Paragraph> {
  body = page.content.find_where(section => section.area is :body) else return []
  var paragraphs = List<Paragraph>(), end: Size = 0
  var next = page.statements.partition_point(statement => statement.section < body)
  for text in page.content[body].text.split_text("\n\n") {
    end += text.size + 2
    var statements = List<Size>()
    while page.statements.get(next) is some(statement)
        and statement.section == body
        and statement.terms[0].start < end {
      statements.push(next)
      next += 1
    }

    trimmed = unicode.trim(text)
    if not trimmed.is_empty() { paragraphs.push(Paragraph { text: trimmed, statements }) }
  }

  paragraphs
}

fn Paragraph.lone_number(self) -> Int? {
  if @text.size > 2 or not @text.bytes.all(byte => byte.is_digit()) { return none }
  @text.to_int()
}

// The letters of "FY24" or "USD 5m" belong to the number.
fn is_in_words(caption: [Term]) -> Bool {
  for at, term in caption {
    is_prefix = caption.get(at + 1) is some(next) and next.is_number() and next.start <= term.end
    if not term.is_number() and term.key.size > 1 and not is_prefix { return true }
  }

  false
}

// The statement with this index is just the number. `caption` stands for the next paragraph's
// terms.
data Tile { statement: Size, caption: Text }

fn tiles_of(paragraphs: [Paragraph], page: Reading) -> List<Tile> {
  var tiles = List<Tile>()
  for at, paragraph in paragraphs {
    if paragraph.lone_number() is none or paragraph.text.starts_with("0") { continue }

    next = paragraphs.get(at + 1) else break
    caption = next.statements.flat_map(index => page.statements[index].terms)
    if is_in_words(caption) {
      tiles.push(Tile { statement: paragraph.statements[0], caption: reading.key_of(caption) })
    }
  }

  tiles
}

fn is_agenda(paragraphs: [Paragraph]) -> Bool {
  numbers = paragraphs.filter_map(paragraph => paragraph.lone_number())
  numbers.size >= 2 and numbers == List.filled_by(numbers.size, at => numbers[0] + at)
}

// It has room for just a number and its caption, apart from footers.
fn is_divider(paragraphs: [Paragraph], page: Reading) -> Bool {
  paragraphs.count(paragraph => not paragraph.statements.is_empty()) <= 2
    and page.content.all(section => section.area is :body or section.area.use is not :content)
}

// The run is one number that's neither a name nor approved, and that stands at its origin too.
pub spec fn is_copied_label(run: Run, sentence: [Term], pages: [Reading]) -> Bool {
  tracing.is_copied(run, sentence, pages) and run.size == 1 and sentence[run.at].role is :label
}

fn run_of(tile: Tile, page: Reading, old_tiles: [Tile], pages: [Reading], ancestor: Size) -> Run? {
  claim if result is some(run) {
    is_copied_label(run, page.statements[tile.statement].terms, pages)
  }

  number = page.statements[tile.statement].terms[0]
  if number.role is not :label { return none }

  original = try old_tiles.first_where(
    other => other.caption == tile.caption
      and pages[ancestor].statements[other.statement].terms[0].key == number.key
  )
  Run { at: 0, size: 1, origin: Spot { page: ancestor, statement: original.statement, term: 0 } }
}

// Returns the numbers that the ancestor has above the same caption, by their statements' indexes.
pub fn stale_runs(page: Reading, pages: [Reading], ancestor: Size?) -> Map<Int, Run> {
  claim every index, run in result {
    page.statements.get(index) is some(statement) and is_copied_label(run, statement.terms, pages)
  }

  var runs = Map<Int, Run>()
  original = ancestor else return runs
  paragraphs = paragraphs_of(page)
  tiles = tiles_of(paragraphs, page)
  if tiles.is_empty() or is_agenda(paragraphs) or is_divider(paragraphs, page) { return runs }

  old_tiles = tiles_of(paragraphs_of(pages[original]), pages[original])
  for tile in tiles {
    runs[tile.statement] = run_of(tile, page, old_tiles, pages, original) else continue
  }

  runs
}
