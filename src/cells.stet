// The cells of a template's tables. A short one, which is just a number and one word, says too
// little to be approved without its row.
import ./blanks { Piece }
import ./parts
import ./sentences { cell_dividers }
import ./terms { Term }

// A currency's code is part of its number.
fn is_number_and_word(cell: Piece) -> Bool {
  if cell.follows_blank or cell.precedes_blank { return false }

  all = parts.of(cell).flatten()
  [number] = all.filter(term => term.is_number()) else return false
  parts.has_words(all)
    and all.count(term => term.end <= number.start or number.end <= term.start) <= 1
}

// A cell that's the bytes `start..end` of a text, and its paragraph with this index.
data LoneCell { paragraph: Size, start: Size, end: Size }

// The short cells of a text's one-column tables, which no bar shows to be cells.
pub type LoneCells { all: List<LoneCell> }

pub const no_lone_cells = LoneCells { all: [] }

fn paragraphs_where(text: Str, is_lone_cell: fn(Size, Str) -> Bool) -> LoneCells {
  var all = List<LoneCell>(), start: Size = 0
  for paragraph, wording in text.split_text("\n\n").list() {
    end = start + wording.size
    if is_lone_cell(paragraph, wording) { all.push(LoneCell { paragraph, start, end }) }
    start = end + 2
  }

  LoneCells { all }
}

// `rows` is the text of each of the page's rows of one cell.
pub fn LoneCells.new(text: Str, rows: [Text]) -> LoneCells {
  paragraphs_where(text, (_, wording) => rows.has(wording) and is_number_and_word(Piece(wording)))
}

// Returns the same cells in another form of the text, which has the same paragraphs.
pub fn LoneCells.placed_in(self, text: Str) -> LoneCells {
  paragraphs = Set.of(@all.map(cell => cell.paragraph))
  paragraphs_where(text, (paragraph, _) => paragraphs.has(paragraph))
}

pub fn LoneCells.ends(self) -> List<Size> { @all.map(cell => cell.end) }

// Returns where the cell ends, if the byte `at` is in one or just after it.
pub fn LoneCells.end_of(self, at: Size) -> Size? {
  cell = try @all.get(@all.partition_point(other => other.end < at))
  if cell.start <= at { cell.end } else { none }
}

pub const ends = ascii_set("|\t\n")

fn is_beside_divider(piece: Piece, start: Size, end: Size) -> Bool {
  [start - 1, end].any(at => piece.text.get(at) is some(byte) and cell_dividers.has(byte))
}

// Returns the cells of the piece's rows, apart from those that are just a number and one word.
pub fn long_ones(piece: Piece) -> List<Piece> {
  var cells = List<Piece>(), start: Size = 0
  for text in piece.text.split_in(ends) {
    end = start + text.size
    if is_beside_divider(piece, start, end) {
      has_crlf = text.ends_with("\r") and piece.text.get(end) == '\n'
      cells.push(piece.slice(start, if has_crlf { end - 1 } else { end }))
    }

    start = end + 1
  }

  cells.filter(cell => not is_number_and_word(cell))
}

// The terms are a whole cell of a table, and are just a number and one word.
pub fn is_short(piece: Piece, wording: List<Term>, lone: LoneCells) -> Bool {
  if wording.size > 3 { return false }

  (text, first) = (piece.text, wording[0].start)
  start = text.bytes[..first].find_last_where(byte => ends.has(byte)).map(at => at + 1) else 0
  end = first + text[first..].cut_in(ends).0.size
  (is_beside_divider(piece, start, end) or lone.end_of(piece.start + first) is not none)
    and wording[wording.size - 1].end <= end
    and parts.has_words(wording)
    and is_number_and_word(piece.slice(start, end))
}
