// The approved standard wording.
import unicode
import ./asides
import ./blanks
import ./deck { Content, Page, Section }
import ./letters
import ./phrases { Phrase }
import ./sentences { cell_dividers }
import ./terms { Term }
import ./ties { Fragment, Tie }
import ./vocabulary

// The phrases are approved wherever they stand. Those `with_markers` are marked text, for a slide
// that has typed out a footnote marker that the template has raised.
pub data Wording {
  phrases: List<Phrase> = [],
  with_markers: List<Phrase> = [],
  ties: List<Tie> = [],
  blanks: blanks.Index = blanks.Index(),
}

fn parts_of(text: Str) -> List<List<Term>> {
  sentences.split_finely(text, letters.of(text)).map(words => terms.of(text, words))
}

// Each sentence is approved by itself, since a slide may use only part of a disclaimer. But one
// that is just numbers is joined to its neighbors, or a clause numbered "5." would approve every
// 5%.
fn sentences_of(text: Str) -> List<Phrase> {
  parts = parts_of(text)
  var approved = List<Phrase>()
  for at, part in parts {
    if is_loose_number(text, parts, at) or is_short_cell(text, part) { continue }

    if parts[..at + 1].find_last_where(has_words) is some(first) {
      approved.push(phrase_of(text, parts[first..at + 1]))
    }

    if parts[at..].find_where(has_words) is some(steps) and steps > 0 {
      approved.push(phrase_of(text, parts[at..at + steps + 1]))
    }
  }

  approved
}

// A table's cell is approved by itself too, unless it's short or just numbers, and needs its row.
fn sentences_and_cells_of(text: Str) -> List<Phrase> {
  cells = text.lines()
    .filter(line => line.find_in(cell_dividers) is not none)
    .flat_map(row => row.split_in(cell_dividers))
    .filter(cell => not is_number_and_word(cell))
  sentences_of(text) + cells.flat_map(cell => sentences_of(cell))
}

// A currency's code is part of its number.
fn is_number_and_word(cell: Str) -> Bool {
  all = parts_of(cell).flatten()
  [number] = all.filter(term => term.is_number()) else return false
  not cell.starts_with("]")
    and not cell.ends_with("[")
    and has_words(all)
    and all.count(term => term.end <= number.start or number.end <= term.start) <= 1
}

const cell_ends = ascii_set("|\t\n")

// The terms are a whole cell of a table, and are just a number and one word.
fn is_short_cell(text: Str, wording: List<Term>) -> Bool {
  if wording.size > 3 { return false }

  first = wording[0].start
  start = text.bytes[..first].find_last_where(byte => cell_ends.has(byte)).map(at => at + 1) else 0
  end = first + text[first..].cut_in(cell_ends).0.size
  [start - 1, end].any(at => text.get(at) is some(byte) and cell_dividers.has(byte))
    and wording[wording.size - 1].end <= end
    and has_words(wording)
    and is_number_and_word(text[start..end])
}

// The part has no words, and either its sentence runs on into a blank or there are none to join it
// to.
fn is_loose_number(piece: Str, parts: [List<Term>], at: Size) -> Bool {
  part = parts[at]
  if has_words(part) { return false }
  if piece.starts_with("]")
      and are_only_numbers(piece, 0, parts[..at + 1], part[part.size - 1].end) {
    return true
  }

  if numbers_a_clause(piece, part) { return false }

  (piece.ends_with("[") and are_only_numbers(piece, part[0].start, parts[at..], piece.size))
    or not parts.any(other => has_whole_words(piece, other))
}

// The bytes `start..end` have just these parts, with no words and no stop between them. There may
// be several, since a negative figure's ")" ends one.
fn are_only_numbers(piece: Str, start: Size, parts: [List<Term>], end: Size) -> Bool {
  var from = start
  for part in parts {
    if has_words(part) or not runs_on(piece[from..part[0].start]) { return false }
    from = part[part.size - 1].end
  }

  runs_on(piece[from..end])
}

fn runs_on(gap: Str) -> Bool { not gap.bytes.any(byte => byte is '\n' | '.' | '!' | '?') }

// A unit on a line of its own is still part of a number, and "(a)" only numbers a clause.
fn has_words(sentence: List<Term>) -> Bool {
  sentence.any(
    term => not term.is_number() and term.key.size > 1 and not vocabulary.units.has(term.key)
  )
}

fn phrase_of(text: Str, parts: [List<Term>]) -> Phrase {
  last = parts[parts.size - 1]
  Phrase(text[parts[0][0].start..last[last.size - 1].end])
}

// Like the 5 of "5. [Client] agrees".
fn numbers_a_clause(text: Str, sentence: [Term]) -> Bool {
  [number] = sentence else return false
  number.role is :label and number.key.size <= 2 and text.get(number.end) is some('.' | ')')
}

// Returns what's around the blanks, each piece with the brackets that it touches.
fn around_blanks(text: Str) -> List<Str> {
  var pieces = List<Str>(), from: Size = 0
  for (start, end) in blanks.brackets(text) {
    pieces.push(text[from..start + 1])
    from = end
  }

  pieces.push(text[from..])
  pieces
}

fn continues(char: Char, is_number: Bool) -> Bool {
  if is_number { char.is_digit() or char is '.' | ',' } else { unicode.is_letter(char) }
}

// Leaves out a word or a number that runs into a blank, as in "advisor[s]" or "20[yy]", since
// filling the blank changes it.
fn whole_words(piece: Str) -> Text {
  var rest = copy piece
  if piece.strip_prefix("]") is some(after) {
    is_number = after.get(0) is some('0'..='9')
    rest = "]{unicode.split_prefix_where(after, char => continues(char, is_number)).1}"
  }

  before = rest.strip_suffix("[") else return rest
  is_number = ends_with_digit(before)
  "{unicode.split_suffix_where(before, char => continues(char, is_number)).0}["
}

fn ends_with_digit(text: Str) -> Bool { text.bytes.last() is some('0'..='9') }

// A blank that follows a number may be filled with its unit, which makes them one figure.
fn forms_of(wording: Phrase, piece: Str) -> List<Phrase> {
  before_blank = piece.strip_suffix("[") else return [wording]
  if not ends_with_digit(wording.text)
      or not before_blank.trim_end_chars(" ").trim_suffix(")").ends_with(wording.text) {
    return [wording]
  }

  [wording] + vocabulary.units.map((unit, _) => Phrase("{wording.text} {unit}"))
}

fn phrases_of(text: Str) -> List<Phrase> {
  around_blanks(text).flat_map(piece => {
    trimmed = whole_words(piece)
    approved = sentences_and_cells_of(piece).flat_map(phrase => forms_of(phrase, piece))
    if trimmed == piece { approved } else { approved + sentences_and_cells_of(trimmed) }
  })
}

fn runs_into_blank(piece: Str, term: Term) -> Bool {
  not term.is_number() and (piece[..term.start] == "]" or piece[term.end..] == "[")
}

fn has_whole_words(piece: Str, part: [Term]) -> Bool {
  has_words(part.filter(term => not runs_into_blank(piece, term)))
}

// Cuts the terms wherever `is_cut` holds of two neighbors.
fn cut_between(wording: [Term], is_cut: fn(Term, Term) -> Bool) -> List<List<Term>> {
  var runs = List<List<Term>>()
  for at, term in wording {
    if at == 0 or is_cut(wording[at - 1], term) { runs.push([]) }
    runs[runs.size - 1].push(term)
  }

  runs
}

// A row that begins in lower case is in the same part as the one before.
fn cells_of(text: Str, part: List<Term>) -> List<List<Term>> {
  if text[part[0].start..part[part.size - 1].end].find_in(cell_dividers) is none { return [part] }

  // The amount in "$(R500m)" starts before the term "R" does.
  cut_between(
    part,
    (a, b) => a.start < b.start and text[a.start..b.start].find_in(cell_ends) is not none,
  )
}

// Returns the numbers that have to be tied, and the words that they can be tied to, in order.
fn fragments_in(piece: Str) -> List<(ties.Kind, List<Term>)> {
  parts = parts_of(piece)
  var found = List<(ties.Kind, List<Term>)>()
  for at, part in parts {
    if is_loose_number(piece, parts, at) {
      found.push((:number, part))
    } else if has_whole_words(piece, part) {
      for cell in cells_of(piece, part) {
        if is_short_cell(piece, cell) {
          found.push((:short_cell, cell))
        } else if has_words(cell) {
          found.push(
            (if cell.any(term => runs_into_blank(piece, term)) { :cut_words } else { :words }, cell)
          )
        }
      }
    } else if has_words(part) {
      // Filling the blank of "45 day[s]" changes the only word.
      for run in cut_between(
        part,
        (a, b) => runs_into_blank(piece, a) != runs_into_blank(piece, b),
      ) {
        found.push((if runs_into_blank(piece, run[0]) { :cut_words } else { :number }, run))
      }
    }
  }

  found
}

// The last number of "12.5% | 20[yy]" won't be there once the blank is filled.
fn number_forms(numbers: List<Term>, piece: Str) -> List<Phrase> {
  last = numbers.size - 1
  forms = forms_of(phrase_of(piece, [numbers]), piece)
  if last == 0 or piece[numbers[last].end..] != "[" { return forms }
  forms + [phrase_of(piece, [copy numbers[..last]])]
}

fn fragments_of(text: Str) -> List<Fragment> {
  pieces = around_blanks(text)

  // With a word of the same size for each blank's brackets, it's cut up just as a slide would be.
  filled = pieces.join("").replace("[]", "Xx")
  passages = sentences.split_keeping_rows(filled, letters.of(filled))
  var fragments = List<Fragment>(), offset: Size = 0, counted: Size = 0, cell: Size = 0
  for piece in pieces {
    for (kind, wording) in fragments_in(piece) {
      if kind is :number and wording.all(term => asides.has_byte(piece, term.start)) { continue }

      end = offset + wording[0].end
      cell += filled.bytes[counted..end].count(byte => cell_dividers.has(byte))
      counted = end
      passage = passages.partition_point(words => words[0].start < end)
      forms = if kind is :number {
        number_forms(wording, piece)
      } else {
        [phrase_of(piece, [wording])]
      }

      fragments.push(Fragment { kind, forms, passage, cell })
    }

    offset += piece.size
  }

  fragments
}

fn has_marker(phrase: Phrase) -> Bool { asides.unmarked(phrase.text) != phrase.text }

// Wording is approved with its footnote markers and without them. An automatic date only says when
// the file was saved, and an add-in's tags are no wording.
fn Wording.add(edit self, slide: Content) {
  shown = slide.map(section => if section.area.use is :names_only {
    []
  } else {
    fragments_of(section.text)
  })

  for at, section in slide {
    if section.area is :field | :tag { continue }
    marked = asides.unpunctuated(section.marked)
    @phrases.append(phrases_of(section.text))
    @blanks.add(section.text)
    @with_markers.append(phrases_of(marked).filter(phrase => has_marker(phrase)))
    for text in [asides.unmarked(section.text), marked] {
      @ties.append(ties.of(fragments_of(text), shown[..at].flatten(), shown[at + 1..].flatten()))
    }
  }
}

// Puts a bar after each short cell that has a row to itself, so that it's known for a cell.
fn with_bars(text: Str, lone_cells: [Text]) -> Text {
  paragraphs = text.split_text("\n\n").map(paragraph => {
    is_short = lone_cells.has(paragraph) and is_number_and_word(paragraph)
    if is_short { "{paragraph} |" } else { copy paragraph }
  })

  paragraphs.join("\n\n")
}

pub fn of_pages(pages: [Page]) -> Wording {
  var wording = Wording {}
  for page in pages {
    wording.add(page.sections.map(section => Section {
      ..section,
      text: with_bars(section.text, page.lone_cells),
    }))
  }

  wording
}

expect phrases_of("For [Client] only. See the Act of\n1933.\nDraft [").map(phrase => phrase.text)
  == ["For", "only", "See the Act of\n1933", "Draft"]

expect phrases_of("5. Minimum fee\n$2m").map(phrase => phrase.text)
  == ["5. Minimum fee", "Minimum fee", "Minimum fee\n$2m"]

expect phrases_of("5. [Client] pays by [month] 30. [a [b] c] [ d").map(phrase => phrase.text)
  == ["pays by"]
