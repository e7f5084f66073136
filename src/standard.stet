// The approved standard wording.
import ./asides
import ./blanks { Piece }
import ./deck { Content, Page, Section }
import ./letters
import ./phrases { Phrase }
import ./sentences { cell_dividers }
import ./terms { Term }
import ./ties { Fragment, Tie }
import ./vocabulary

// The phrases are approved wherever they stand. Those `with_markers` are marked text, for a slide
// that has typed out a footnote marker that the template has raised.
pub data Wording {
  phrases: List<Phrase> = [],
  with_markers: List<Phrase> = [],
  ties: List<Tie> = [],
  blanks: blanks.Index = blanks.Index(),
}

fn parts_of(piece: Piece) -> List<List<Term>> {
  text = piece.open_ended()
  sentences.split_finely(text, letters.of(text)).map(words => terms.of(text, words))
}

// Each sentence is approved by itself, since a slide may use only part of a disclaimer. But one
// that is just numbers is joined to its neighbors, or a clause numbered "5." would approve every
// 5%.
fn sentences_of(piece: Piece) -> List<Phrase> {
  parts = parts_of(piece)
  var approved = List<Phrase>()
  for at, part in parts {
    if is_loose_number(piece, parts, at) or is_short_cell(piece, part) { continue }

    if parts[..at + 1].find_last_where(has_words) is some(first) {
      approved.push(phrase_of(piece, parts[first..at + 1]))
    }

    if parts[at..].find_where(has_words) is some(steps) and steps > 0 {
      approved.push(phrase_of(piece, parts[at..at + steps + 1]))
    }
  }

  approved
}

// A table's cell is approved by itself too, unless it's short or just numbers, and needs its row.
fn sentences_and_cells_of(piece: Piece) -> List<Phrase> {
  sentences_of(piece) + long_cells(piece).flat_map(cell => sentences_of(cell))
}

// A currency's code is part of its number.
fn is_number_and_word(cell: Piece) -> Bool {
  if cell.follows_blank or cell.precedes_blank { return false }

  all = parts_of(cell).flatten()
  [number] = all.filter(term => term.is_number()) else return false
  has_words(all) and all.count(term => term.end <= number.start or number.end <= term.start) <= 1
}

const cell_ends = ascii_set("|\t\n")

fn is_beside_divider(piece: Piece, start: Size, end: Size) -> Bool {
  [start - 1, end].any(at => piece.text.get(at) is some(byte) and cell_dividers.has(byte))
}

// Returns the cells of the piece's rows, apart from those that are just a number and one word.
fn long_cells(piece: Piece) -> List<Piece> {
  var cells = List<Piece>(), start: Size = 0
  for text in piece.text.split_in(cell_ends) {
    end = start + text.size
    if is_beside_divider(piece, start, end) {
      has_crlf = text.ends_with("\r") and piece.text.get(end) == '\n'
      cells.push(piece.slice(start, if has_crlf { end - 1 } else { end }))
    }

    start = end + 1
  }

  cells.filter(cell => not is_number_and_word(cell))
}

// The terms are a whole cell of a table, and are just a number and one word.
fn is_short_cell(piece: Piece, wording: List<Term>) -> Bool {
  if wording.size > 3 { return false }

  (text, first) = (piece.text, wording[0].start)
  start = text.bytes[..first].find_last_where(byte => cell_ends.has(byte)).map(at => at + 1) else 0
  end = first + text[first..].cut_in(cell_ends).0.size
  is_beside_divider(piece, start, end)
    and wording[wording.size - 1].end <= end
    and has_words(wording)
    and is_number_and_word(piece.slice(start, end))
}

// The part has no words, and either its sentence runs on into a blank or there are none to join it
// to.
fn is_loose_number(piece: Piece, parts: [List<Term>], at: Size) -> Bool {
  (text, part) = (piece.text, parts[at])
  if has_words(part) { return false }
  if piece.follows_blank and are_only_numbers(text, 0, parts[..at + 1], part[part.size - 1].end) {
    return true
  }

  if numbers_a_clause(text, part) { return false }

  (piece.precedes_blank and are_only_numbers(text, part[0].start, parts[at..], text.size))
    or not parts.any(other => has_whole_words(piece, other))
}

// The bytes `start..end` have just these parts, with no words and no stop between them. There may
// be several, since a negative figure's ")" ends one.
fn are_only_numbers(text: Str, start: Size, parts: [List<Term>], end: Size) -> Bool {
  var from = start
  for part in parts {
    if has_words(part) or not runs_on(text[from..part[0].start]) { return false }
    from = part[part.size - 1].end
  }

  runs_on(text[from..end])
}

fn runs_on(gap: Str) -> Bool { not gap.bytes.any(byte => byte is '\n' | '.' | '!' | '?') }

// A unit on a line of its own is still part of a number, and "(a)" only numbers a clause.
fn has_words(sentence: List<Term>) -> Bool {
  sentence.any(
    term => not term.is_number() and term.key.size > 1 and not vocabulary.units.has(term.key)
  )
}

fn phrase_of(piece: Piece, parts: [List<Term>]) -> Phrase {
  last = parts[parts.size - 1]
  Phrase(piece.text[parts[0][0].start..last[last.size - 1].end])
}

// Like the 5 of "5. [Client] agrees".
fn numbers_a_clause(text: Str, sentence: [Term]) -> Bool {
  [number] = sentence else return false
  number.role is :label and number.key.size <= 2 and text.get(number.end) is some('.' | ')')
}

fn phrases_of(text: Str) -> List<Phrase> {
  blanks.pieces_of(text).flat_map(piece => {
    trimmed = piece.whole_words()
    approved = sentences_and_cells_of(piece).flat_map(phrase => piece.forms_of(phrase))
    if trimmed.text == piece.text { approved } else { approved + sentences_and_cells_of(trimmed) }
  })
}

fn has_whole_words(piece: Piece, part: [Term]) -> Bool {
  has_words(part.filter(term => not piece.runs_into_blank(term)))
}

// Cuts the terms wherever `is_cut` holds of two neighbors.
fn cut_between(wording: [Term], is_cut: fn(Term, Term) -> Bool) -> List<List<Term>> {
  var runs = List<List<Term>>()
  for at, term in wording {
    if at == 0 or is_cut(wording[at - 1], term) { runs.push([]) }
    runs[runs.size - 1].push(term)
  }

  runs
}

// A row that begins in lower case is in the same part as the one before.
fn cells_of(text: Str, part: List<Term>) -> List<List<Term>> {
  if text[part[0].start..part[part.size - 1].end].find_in(cell_dividers) is none { return [part] }

  // The amount in "$(R500m)" starts before the term "R" does.
  cut_between(
    part,
    (a, b) => a.start < b.start and text[a.start..b.start].find_in(cell_ends) is not none,
  )
}

// Returns the numbers that have to be tied, and the words that they can be tied to, in order.
fn fragments_in(piece: Piece) -> List<(ties.Kind, List<Term>)> {
  parts = parts_of(piece)
  var found = List<(ties.Kind, List<Term>)>()
  for at, part in parts {
    if is_loose_number(piece, parts, at) {
      found.push((:number, part))
    } else if has_whole_words(piece, part) {
      for cell in cells_of(piece.text, part) {
        if is_short_cell(piece, cell) {
          found.push((:short_cell, cell))
        } else if has_words(cell) {
          is_cut = cell.any(term => piece.runs_into_blank(term))
          found.push((if is_cut { :cut_words } else { :words }, cell))
        }
      }
    } else if has_words(part) {
      // Filling the blank of "45 day[s]" changes the only word.
      for run in cut_between(part, (a, b) => piece.runs_into_blank(a) != piece.runs_into_blank(b)) {
        found.push((if piece.runs_into_blank(run[0]) { :cut_words } else { :number }, run))
      }
    }
  }

  found
}

// The last number of "12.5% | 20[yy]" won't be there once the blank is filled.
fn number_forms(numbers: List<Term>, piece: Piece) -> List<Phrase> {
  last = numbers.size - 1
  forms = piece.forms_of(phrase_of(piece, [numbers]))
  if last == 0 or not piece.precedes_blank or numbers[last].end < piece.text.size { return forms }
  forms + [phrase_of(piece, [copy numbers[..last]])]
}

fn fragments_of(text: Str) -> List<Fragment> {
  filled = blanks.filled(text)
  passages = sentences.split_keeping_rows(filled, letters.of(filled))
  var fragments = List<Fragment>(), counted: Size = 0, cell: Size = 0
  for piece in blanks.pieces_of(text) {
    for (kind, wording) in fragments_in(piece) {
      is_marker = kind is :number and wording.all(term => asides.has_byte(piece.text, term.start))
      if is_marker { continue }

      end = piece.start + wording[0].end
      cell += filled.bytes[counted..end].count(byte => cell_dividers.has(byte))
      counted = end
      passage = passages.partition_point(words => words[0].start < end)
      forms = if kind is :number {
        number_forms(wording, piece)
      } else {
        [phrase_of(piece, [wording])]
      }

      fragments.push(Fragment { kind, forms, passage, cell })
    }
  }

  fragments
}

fn has_marker(phrase: Phrase) -> Bool { asides.unmarked(phrase.text) != phrase.text }

// Wording is approved with its footnote markers and without them. An automatic date only says when
// the file was saved, and an add-in's tags are no wording.
fn Wording.add(edit self, slide: Content) {
  shown = slide.map(section => if section.area.use is :names_only {
    []
  } else {
    fragments_of(section.text)
  })

  for at, section in slide {
    if section.area is :field | :tag { continue }
    marked = asides.unpunctuated(section.marked)
    @phrases.append(phrases_of(section.text))
    @blanks.add(section.text)
    @with_markers.append(phrases_of(marked).filter(phrase => has_marker(phrase)))
    for text in [asides.unmarked(section.text), marked] {
      @ties.append(ties.of(fragments_of(text), shown[..at].flatten(), shown[at + 1..].flatten()))
    }
  }
}

// Puts a bar after each short cell that has a row to itself, so that it's known for a cell.
fn with_bars(text: Str, lone_cells: [Text]) -> Text {
  paragraphs = text.split_text("\n\n").map(paragraph => {
    is_short = lone_cells.has(paragraph) and is_number_and_word(Piece(paragraph))
    if is_short { "{paragraph} |" } else { copy paragraph }
  })

  paragraphs.join("\n\n")
}

pub fn of_pages(pages: [Page]) -> Wording {
  var wording = Wording {}
  for page in pages {
    wording.add(page.sections.map(section => Section {
      ..section,
      text: with_bars(section.text, page.lone_cells),
    }))
  }

  wording
}

expect phrases_of("For [Client] only. See the Act of\n1933.\nDraft [").map(phrase => phrase.text)
  == ["For", "only", "See the Act of\n1933", "Draft"]

expect phrases_of("5. Minimum fee\n$2m").map(phrase => phrase.text)
  == ["5. Minimum fee", "Minimum fee", "Minimum fee\n$2m"]

expect phrases_of("5. [Client] pays by [month] 30. [a [b] c] [ d").map(phrase => phrase.text)
  == ["pays by"]
