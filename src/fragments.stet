// Cuts a template's text into the numbers and the words that ties.stet ties together.
import ./asides
import ./blanks { Piece }
import ./cells { LoneCells }
import ./letters
import ./parts
import ./phrases { Phrase }
import ./sentences { cell_dividers }
import ./terms { Term }
import ./ties { Fragment }

// Cuts the terms wherever `is_cut` holds of two neighbors.
fn cut_between(wording: [Term], is_cut: fn(Term, Term) -> Bool) -> List<List<Term>> {
  var runs = List<List<Term>>()
  for at, term in wording {
    if at == 0 or is_cut(wording[at - 1], term) { runs.push([]) }
    runs[runs.size - 1].push(term)
  }

  runs
}

// A row that begins in lower case is in the same part as the one before.
fn cells_of(text: Str, part: List<Term>) -> List<List<Term>> {
  if text[part[0].start..part[part.size - 1].end].find_in(cell_dividers) is none { return [part] }

  // The amount in "$(R500m)" starts before the term "R" does.
  cut_between(
    part,
    (a, b) => a.start < b.start and text[a.start..b.start].find_in(cells.ends) is not none,
  )
}

// Returns the numbers that have to be tied, and the words that they can be tied to, in order.
fn fragments_in(piece: Piece, lone: LoneCells) -> List<(ties.Kind, List<Term>)> {
  all = parts.of(piece)
  var found = List<(ties.Kind, List<Term>)>()
  for at, part in all {
    if parts.is_loose_number(piece, all, at) {
      found.push((:number, part))
    } else if parts.has_whole_words(piece, part) {
      for cell in cells_of(piece.text, part) {
        if cells.is_short(piece, cell, lone) {
          found.push((:short_cell, cell))
        } else if parts.has_words(cell) {
          is_cut = cell.any(term => piece.runs_into_blank(term))
          found.push((if is_cut { :cut_words } else { :words }, cell))
        }
      }
    } else if parts.has_words(part) {
      // Filling the blank of "45 day[s]" changes the only word.
      for run in cut_between(part, (a, b) => piece.runs_into_blank(a) != piece.runs_into_blank(b)) {
        found.push((if piece.runs_into_blank(run[0]) { :cut_words } else { :number }, run))
      }
    }
  }

  found
}

// The last number of "12.5% | 20[yy]" won't be there once the blank is filled.
fn number_forms(numbers: List<Term>, piece: Piece) -> List<Phrase> {
  last = numbers.size - 1
  forms = piece.forms_of(parts.phrase_of(piece, [numbers]))
  if last == 0 or not piece.precedes_blank or numbers[last].end < piece.text.size { return forms }
  forms + [parts.phrase_of(piece, [copy numbers[..last]])]
}

pub fn of(text: Str, lone: LoneCells = cells.no_lone_cells) -> List<Fragment> {
  filled = blanks.filled(text)
  passages = sentences.split_keeping_rows(filled, letters.of(filled))
  var fragments = List<Fragment>(), counted: Size = 0, cell: Size = 0
  for piece in blanks.pieces_of(text) {
    for (kind, wording) in fragments_in(piece, lone) {
      is_marker = kind is :number and wording.all(term => asides.has_byte(piece.text, term.start))
      if is_marker { continue }

      end = piece.start + wording[0].end
      cell += filled.bytes[counted..end].count(byte => cell_dividers.has(byte))
      counted = end

      // A row is one passage, even if it has a stop, as "Max. USD 45" does.
      row_end = lone.end_of(end) else end
      passage = passages.partition_point(words => words[0].start < row_end)
      forms = if kind is :number {
        number_forms(wording, piece)
      } else {
        [parts.phrase_of(piece, [wording])]
      }

      fragments.push(Fragment { kind, forms, passage, cell })
    }
  }

  fragments
}

expect of("[a] | 12.5% | 8.0x | [b]").map(found => (found.kind, found.forms[0].text))
  == [(:number, "12.5% | 8.0x")]
