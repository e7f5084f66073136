// Splits a text into words, and those into sentences. A bullet point or a table's row counts as
// one.
import unicode
import ./letters { Letter }
import ./vocabulary

// `from..to` are the word's letters, and `start..end` its bytes.
pub data Word { key: Text, from: Size, to: Size, start: Size, end: Size }

pub fn Word.is_number(self) -> Bool { @key.get(0) is some('0'..='9') }

// A hyphen joins words, so that "family-owned" reads the same when a line ends inside it.
fn continues_word(text: Str, previous: Letter, letter: Letter) -> Bool {
  if letter.gap is :joined | :seam { return true }
  if previous.char.is_digit() or letter.char.is_digit() { return false }
  text[previous.end..letter.start] is "-" | "-\n" | "\u{2011}" | "\u{ad}\n"
}

fn words_of(text: Str, folded: [Letter]) -> List<Word> {
  var words = List<Word>(), from: Size = 0
  for at, letter in folded {
    if folded.get(at + 1) is some(next) and continues_word(text, letter, next) { continue }
    to = at + 1
    words.push(Word {
      key: letters.spell(folded[from..to]),
      from,
      to,
      start: folded[from].start,
      end: letter.end,
    })

    from = to
  }

  words
}

pub fn starts_with_char(text: Str, accepts: fn(Char) -> Bool) -> Bool {
  var rest = text
  rest.next_char() is some(first) and accepts(first)
}

pub fn is_currency_sign(char: Char) -> Bool { unicode.category(char) is :currency_symbol }

// Tells a line that only ran out of room from one that ends a point.
fn is_wrapped(before: Str, gap: Str, after: Str) -> Bool {
  (line_end, some(line_start)) = gap.cut('\n') else return false
  if not line_start.char_list().all(char => char is ' ' | '(' or is_currency_sign(char)) {
    return false
  }

  starts_with_char(after, unicode.is_lower) or vocabulary.filler.has(before) or line_end == ","
}

fn ends_sentence(text: Str, word: Word, next: Word) -> Bool {
  before = text[word.start..word.end]
  gap = text[word.end..next.start]
  after = text[next.start..next.end]
  if gap.has('\n') and not is_wrapped(before, gap, after) { return true }

  is_initial = before.size == 1 and starts_with_char(before, unicode.is_upper)
  is_short_in_cell = before.size <= 4 and gap.has('|')  // As in "n.a. | NM" or "Corp. | EUR 5".
  if is_initial or is_short_in_cell or vocabulary.abbreviations.has(word.key) { return false }
  [". ", ".\n", "! ", "? "].any(stop => gap.contains(stop))
    and starts_with_char(after, unicode.is_upper)
}

// In doubt, as after "Rule 144A." or "(a)", or before a number, this takes the sentence to end.
fn may_end_sentence(text: Str, word: Word, next: Word) -> Bool {
  gap = text[word.end..next.start]
  if ends_sentence(text, word, next) { return true }

  // This is how a line ends in a table's cell.
  if gap.has('\u{b}') {
    lines = gap.replace("\u{b}", "\n")
    if not is_wrapped(text[word.start..word.end], lines, text[next.start..]) { return true }
  }

  is_list_letter = next.key.size <= 3 and text[next.end..].starts_with(")")
  gap.bytes.any(byte => byte is '.' | '!' | '?' | ')')
    and gap.char_list().any(char => char.is_space())
    and not vocabulary.abbreviations.has(word.key)
    and (is_list_letter or not starts_with_char(text[next.start..], unicode.is_lower))
}

pub const cell_dividers = ascii_set("|\t")

fn is_in_row(text: Str, word: Word) -> Bool {
  before = text[..word.start]
  [before.cut_last('\n').1 else before, text[word.start..].cut('\n').0].any(
    side => side.find_in(cell_dividers) is not none
  )
}

fn ends_row_or_sentence(text: Str, word: Word, next: Word) -> Bool {
  if text[word.end..next.start].has('\n') {
    ends_sentence(text, word, next) or is_in_row(text, word) or is_in_row(text, next)
  } else {
    ends_sentence(text, word, next)
      and not vocabulary.short_forms.has(word.key)
      and not is_in_row(text, word)
  }
}

// `folded` is the letters of `text`, here and below.
fn split_where(
  text: Str,
  folded: [Letter],
  is_end: fn(Str, Word, Word) -> Bool,
) -> List<List<Word>> {
  var sentences = List<List<Word>>(), sentence = List<Word>()
  for word in words_of(text, folded) {
    if sentence.last() is some(last) and is_end(text, last, word) {
      sentences.push(replace(edit sentence, []))
    }

    sentence.push(word)
  }

  if not sentence.is_empty() { sentences.push(sentence) }
  sentences
}

pub fn split(text: Str, folded: [Letter]) -> List<List<Word>> {
  split_where(text, folded, ends_sentence)
}

// Also splits wherever a sentence only may end.
pub fn split_finely(text: Str, folded: [Letter]) -> List<List<Word>> {
  split_where(text, folded, may_end_sentence)
}

// A line that has cells is one row here, however many sentences they hold, and "Inc." ends nothing.
pub fn split_keeping_rows(text: Str, folded: [Letter]) -> List<List<Word>> {
  split_where(text, folded, ends_row_or_sentence)
}
