// Reduces text to its letters and digits, so that case, accents, punctuation and line breaks can't
// hide a name. Each letter remembers where it was, and what separated it from the one before.
import text_search
import unicode

pub type Gap =
  | joined      // the middle of a word
  | seam        // a place in a word where a name may start or end, as in "FalconCo"
  | word_break  // punctuation with no space, or a change between letters and digits
  | line_break  // anything that holds the end of a line
  | space       // anything else that holds a space

// `start` and `end` are byte offsets in the original text.
pub data Letter { char: Char, gap: Gap, start: Size, end: Size }

// The letters `from..to` of a text.
pub data Range { from: Size, to: Size }

pub fn Range.covers(self, from: Int, to: Int) -> Bool { @from <= from and to <= @to }

type Shape =
  | lower
  | upper
  | digit
  | ideograph  // from a script in which nothing shows where a name ends
  | ampersand
  | accent
  | invisible
  | separator

fn shape_of(char: Char) -> Shape {
  match char {
    'a'..='z' => :lower
    'A'..='Z' => :upper
    '0'..='9' => :digit
    '&' | '＆' => :ampersand
    else => if Int(char) < 128 { :separator } else { shape_beyond_ascii(char) }
  }
}

fn shape_beyond_ascii(char: Char) -> Shape {
  if unicode.is_default_ignorable(char) { return :invisible }

  match unicode.category(char) {
    :uppercase_letter | :titlecase_letter => :upper
    :other_letter if unicode.script(char) is :han | :hiragana | :katakana | :hangul | :thai =>
      :ideograph
    :lowercase_letter | :other_letter | :spacing_mark | :letter_number => :lower
    :decimal_number => :digit
    :nonspacing_mark => :accent
    else => :separator
  }
}

pub fn ends_line(char: Char) -> Bool {
  char is '\n' | '\r' | '\u{b}' | '\u{c}' | '\u{85}' | '\u{2028}' | '\u{2029}'
}

// The gap between two letters that touch.
table gap_at_change(before: Shape, shape: Shape, after: Shape) -> Gap {
  :ideograph | _          | _      => :word_break
  _          | :ideograph | _      => :word_break
  :digit     | :digit     | _      => :joined
  :digit     | _          | _      => :word_break
  _          | :digit     | _      => :word_break
  :lower     | :upper     | _      => :seam
  :upper     | :upper     | :lower => :seam
  _          | _          | _      => :joined
}

fn gap_between(before: Shape, between: Str, shape: Shape, after: Shape) -> Gap {
  // "&" is read as a word of its own, or "R&D" would hold the name "Rand".
  if before is :ampersand or shape is :ampersand { return :space }
  if between.is_empty() { return gap_at_change(before, shape, after) }
  if before is :digit and shape is :digit and between is "." | "．" | "," { return :seam }

  var gap = Gap.seam
  for char in between.chars {
    if ends_line(char) { return :line_break }
    if char.is_space() { gap = :space }
    if gap is :seam and shape_of(char) is not :invisible { gap = :word_break }
  }

  gap
}

// Returns a letter in lower case and without accents. One such as "ß" becomes several.
fn plain_form(char: Char) -> Text {
  if char is '&' | '＆' { return "and" }
  if Int(char) < 128 { return "{char.lower_ascii()}" }
  text_search.fold(unicode.fold_full(unicode.nfkd("{char}")))
}

pub fn of(text: Str) -> List<Letter> {
  var letters = List<Letter>(), before = Shape.separator, previous_end: Size = 0
  for (start, char) in unicode.char_indices(text) {
    shape = shape_of(char)
    end = start + char.utf8_size()
    if shape is :accent and start == previous_end {
      if edit letters.last() is some(accented) { accented.end = end }
      previous_end = end
    }

    if shape is :accent | :invisible | :separator { continue }

    var rest = text[end..]
    after = if rest.next_char() is some(next) { shape_of(next) } else { Shape.separator }
    between = text[previous_end..start]
    var gap = if letters.is_empty() {
      Gap.space
    } else {
      gap_between(before, between, shape, after)
    }

    // A decimal point is kept, so that 1.5 isn't 15.
    if gap is :seam and between is "." | "．" {
      letters.push(Letter { char: '.', gap, start: previous_end, end: start })
    }

    for plain in plain_form(char).chars {
      if shape_of(plain) is :accent { continue }
      letters.push(Letter { char: plain, gap, start, end })
      gap = :joined
    }

    before = shape
    previous_end = end
  }

  letters
}

pub fn spell(letters: [Letter]) -> Text { Text.from_chars(letters.map(letter => letter.char)) }

expect spell(of("Société  GÉNÉRALE")) == "societegenerale"
expect spell(of("Socie\u{301}te\u{301}")) == "societe"
expect spell(of("Weiß & Ørsted™ ﬁve")) == "weissandorstedfive"
expect spell(of("$1,250.5m.")) == "1250.5m"

expect of("aB-c d\ne1").map(letter => letter.gap)
  == [:space, :seam, :word_break, :space, :line_break, :word_break]

test "each letter points at its place in the text" (text: Text) {
  letters = of(text)
  expect letters.all(
    letter => letter.start < letter.end and text.slice(letter.start, letter.end) is not none
  )
  expect letters.is_sorted_by(letter => letter.start)
}
