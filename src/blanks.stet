// Text in square brackets is a blank to fill in. This cuts a template's text at its blanks, says
// how filling one may change the wording beside it, and finds those that a slide has left unfilled.
import unicode
import ./asides
import ./letters { Letter, Range }
import ./phrases { Phrase }
import ./sentences { cell_dividers }
import ./terms { Term }
import ./vocabulary

// Returns where each blank's "[" and "]" are. A bracket that has no partner is just punctuation.
fn brackets(text: Str) -> List<(Size, Size)> {
  var blanks = List<(Size, Size)>(), opened = List<Size>()
  for at, byte in text.bytes {
    if byte == '[' { opened.push(at) }
    if byte == ']' and opened.pop() is some(start) {
      while blanks.last() is some(inner) and inner.0 > start { _ = blanks.pop() }
      blanks.push((start, at))
    }
  }

  blanks
}

// Some fixed wording, which begins at the byte `start` of the template's text.
pub type Piece {
  pub readonly text: Str,
  pub readonly start: Size,
  pub readonly follows_blank: Bool,
  pub readonly precedes_blank: Bool,
}

// A stray bracket at either end counts as a blank there, whose other half is elsewhere.
pub fn Piece.new(
  text: Str,
  start: Size = 0,
  follows_blank: Bool = false,
  precedes_blank: Bool = false,
) -> Piece {
  from = Int(not follows_blank and text.starts_with("]"))
  to = text.size - Int(not precedes_blank and text.ends_with("["))
  Piece {
    text: text[from..to],
    start: start + from,
    follows_blank: follows_blank or from > 0,
    precedes_blank: precedes_blank or to < text.size,
  }
}

// Returns what's before, between and after the blanks.
pub fn pieces_of(text: Str) -> List<Piece> {
  var pieces = List<Piece>(), from: Size = 0
  for (start, end) in brackets(text) {
    pieces.push(Piece(text[from..start], from, follows_blank: from > 0, precedes_blank: true))
    from = end + 1
  }

  pieces.push(Piece(text[from..], from, follows_blank: from > 0))
  pieces
}

pub fn Piece.slice(self, from: Size, to: Size) -> Piece {
  Piece(
    @text[from..to],
    @start + from,
    follows_blank: @follows_blank and from == 0,
    precedes_blank: @precedes_blank and to == @text.size,
  )
}

// The text, with a stand-in for any blank after it. Otherwise the "(45)" of "Fee | (45)[x]" would
// pass for a whole cell.
pub fn Piece.open_ended(self) -> Text {
  if @precedes_blank { "{@text}_" } else { @text }
}

// Puts a word of the same size in each blank's place, so that the text reads as a slide's would.
pub fn filled(text: Str) -> Text {
  var written = ""
  for (start, end) in brackets(text) {
    written.add("{text[written.size..start]}X{"x".repeat(end - start)}")
  }

  written + text[written.size..]
}

// Filling the blank changes the word, as in "advisor[s]".
pub fn Piece.runs_into_blank(self, term: Term) -> Bool {
  not term.is_number()
    and ((@follows_blank and term.start == 0) or (@precedes_blank and term.end == @text.size))
}

fn continues(char: Char, is_number: Bool) -> Bool {
  if is_number { char.is_digit() or char is '.' | ',' } else { unicode.is_letter(char) }
}

fn ends_with_digit(text: Str) -> Bool { text.bytes.last() is some('0'..='9') }

// Leaves out a word or a number that runs into a blank, as in "advisor[s]" or "20[yy]", since
// filling the blank changes it.
pub fn Piece.whole_words(self) -> Piece {
  var rest = @text
  if @follows_blank {
    is_number = rest.get(0) is some('0'..='9')
    rest = unicode.split_prefix_where(rest, char => continues(char, is_number)).1
  }

  start = @start + @text.size - rest.size
  if @precedes_blank {
    is_number = ends_with_digit(rest)
    rest = unicode.split_suffix_where(rest, char => continues(char, is_number)).0
  }

  Piece(rest, start, @follows_blank, @precedes_blank)
}

// A blank that follows a number may be filled with its unit, which makes them one figure.
pub fn Piece.forms_of(self, wording: Phrase) -> List<Phrase> {
  may_gain_unit = @precedes_blank
    and ends_with_digit(wording.text)
    and @text.trim_end_chars(" ").trim_suffix(")").ends_with(wording.text)
  if not may_gain_unit { return [wording] }
  [wording] + vocabulary.units.map((unit, _) => Phrase("{wording.text} {unit}"))
}

// A sentence's outline is a list of these. Fixed wording is just its letters.
type Item = wording(Text) | blank(start: Size, end: Size) | divider

// In doubt, as at a line break or after "(a)", a sentence is taken to end.
const stops = ascii_set(".!?)\n\u{b}")

fn spelling(text: Str) -> Text { letters.spell(letters.of(text)) }

fn first_from(from: Int, sorted: [Size]) -> Size? {
  sorted.get(sorted.partition_point(at => at < from))
}

fn add_fixed(piece: Piece, lone_cell_ends: [Size], edit all: List<List<Item>>) {
  var end = piece.start
  for index, sentence in piece.text.split_in(stops).list() {
    if index > 0 { all.push([]) }
    for at, cell in sentence.split_in(cell_dividers).list() {
      if at > 0 { all[all.size - 1].push(:divider) }
      wording = spelling(cell)
      if not wording.is_empty() { all[all.size - 1].push(:wording(wording)) }
    }

    end += sentence.size
    if first_from(end, lone_cell_ends) == end { all[all.size - 1].push(:divider) }
    end += 1
  }
}

// `lone_cell_ends` are the places, in order, where a table's cell ends though no bar shows it.
fn outlines_of(text: Str, lone_cell_ends: [Size] = []) -> List<List<Item>> {
  var all: List<List<Item>> = [[]], last_end: Size = 0
  for at, piece in pieces_of(text) {
    if at > 0 {
      all[all.size - 1].push(:blank(last_end, piece.start))
      if text[piece.start - 2] is '.' | '!' | '?' { all.push([]) }
    }

    add_fixed(piece, lone_cell_ends, edit all)
    last_end = piece.start + piece.text.size
  }

  all.filter(sentence => not sentence.is_empty())
}

fn is_one_item(sentence: [Item]) -> Bool { sentence.count(item => item is not :divider) == 1 }

// Where a slide has to have a blank. The texts are the letters before it and after it.
type Setting =
  | next_to(Text, Text)
  | in_line_with(Text, Text)  // Other blanks or cells may come between.
  | alone

fn wording_in(item: read Item?) -> Text {
  if item is some(:wording(found)) { found } else { "" }
}

// The blank is item `at` of the sentence `index`.
fn settings_of(all: [List<Item>], index: Size, at: Size) -> List<Setting> {
  sentence = all[index]
  if is_one_item(sentence) {
    // Its line may only have run out of room.
    (last, next) = (wording_in(all.get(index - 1)?.last()), wording_in(all.get(index + 1)?.first()))
    return [Setting.alone, :next_to(last, ""), :next_to("", next)].filter(
      setting => setting != :next_to("", "")
    )
  }

  (before, after) = (wording_in(sentence.get(at - 1)), wording_in(sentence.get(at + 1)))
  if not before.is_empty() or not after.is_empty() { return [:next_to(before, after)] }

  earlier = sentence[..at].last_where(item => item is :wording(_))
  later = sentence[at..].first_where(item => item is :wording(_))
  [:in_line_with(wording_in(earlier), wording_in(later))]
}

// A line may break in it at any space.
fn as_written(blank: Str) -> Text { unicode.words(asides.inlined(blank)).join(" ") }

// The templates' blanks, by how they're written. One that a slide has left exactly as it was is
// approved, but only in its own sentence, since a draft may bracket its own figures too.
pub type Index { settings: Map<Text, Set<Setting>> = Map() }

pub fn Index.new() -> Index { Index {} }

// A blank that runs past the end of a lone cell is left out, so it's never approved.
pub fn Index.add(edit self, text: Str, lone_cell_ends: [Size]) {
  if not text.has('[') { return }

  all = outlines_of(text, lone_cell_ends)
  for index, sentence in all {
    for at, item in sentence {
      :blank(start, end) = item else continue
      if first_from(start + 1, lone_cell_ends) is some(cell_end) and cell_end < end { continue }
      @settings.get_or_insert(as_written(text[start..end]), Set())
        .extend(settings_of(all, index, at))
    }
  }
}

// Returns the letters of each blank that the text has left as it was. `folded` is all its letters.
pub fn Index.find(self, text: Str, folded: [Letter]) -> List<Range> {
  if @settings.is_empty() or not text.has('[') { return [] }

  var found = List<Range>()
  for sentence in outlines_of(text) {
    for item in sentence {
      :blank(start, end) = item else continue
      settings = @settings.get(as_written(text[start..end])) else continue
      from = folded.partition_point(letter => letter.start < start)
      to = folded.partition_point(letter => letter.start < end)
      (before, after) = (letters.spell(folded[..from]), letters.spell(folded[to..]))
      line_start = spelling(text[..start].cut_last('\n').1 else text[..start])
      line_end = spelling(text[end..].cut('\n').0)
      is_in_place = settings.any(setting => match setting {
        :next_to(last, next) => before.ends_with(last) and after.starts_with(next)
        :in_line_with(last, next) => line_start.contains(last) and line_end.contains(next)
        :alone => is_one_item(sentence)
      })

      if is_in_place { found.push(Range { from, to }) }
    }
  }

  found
}
