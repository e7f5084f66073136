// Tells a figure from a number that only labels something, and finds its currency and its unit.
import unicode
import ./parentheses
import ./sentences { Word }
import ./vocabulary

// The number `words[at]`, where `words` is a sentence of `text`.
type Number { text: Str, words: [Word], at: Size }

fn Number.word(self) -> read Word { @words[@at] }
fn Number.text_before(self) -> Str { @text[..@word().start] }
fn Number.text_after(self) -> Str { @text[@word().end..] }

// Returns where "$" or "USD" starts, if one ends at `end`.
fn Number.currency_start(self, end: Size) -> Size? {
  var before = @text[..end]
  if before.next_back() is some(sign) and sentences.is_currency_sign(sign) { return before.size }

  code = try @words.get(@at - 1)
  if code.end == end and vocabulary.currency_codes.has(code.key) { code.start } else { none }
}

// Accounts line up their signs, so any number of spaces may follow one.
fn Number.padded_currency_start(self, end: Size) -> Size? {
  @currency_start(unicode.split_suffix_where(@text[..end], parentheses.is_padding).0.size)
}

// `words` is 1 for a unit such as "million", and 0 for a sign.
pub data Unit { key: Text, end: Size, words: Size }

// Like the numbers in "FY25" and "B2B", but not the one in "R500m".
fn Number.is_in_code(self) -> Bool {
  before = @words.get(@at - 1) else return false
  before.end == @word().start
    and (vocabulary.periods.has(before.key) or (before.key.size == 1 and @word().key == "2"))
}

// Returns the unit that follows `end`, where the number or its parentheses end.
fn Number.unit(self, end: Size, has_currency: Bool) -> Unit? {
  is_heading = @is_year() and @text_after().starts_with(" %")  // As in "2025 % change".
  if is_heading or @is_in_code() { return none }

  var after = @text[end..].trim_prefix(" ").trim_prefix("\u{a0}")
  match try after.next_char() {
    '%' => return Unit { key: "%", end: @text.size - after.size, words: 0 }
    '×' => return Unit { key: "x", end: @text.size - after.size, words: 0 }
    else => {}
  }

  next = try @words.get(@at + 1)
  gap = try @text.slice(end, next.start)
  is_lone_letter = next.key.size == 1 and not gap.is_empty()  // As in "5 M&A deals".
  if not unicode.trim(gap).is_empty() or (is_lone_letter and not has_currency) { return none }

  Unit { key: try vocabulary.units.get(next.key), end: next.end, words: 1 }
}

fn Number.is_year(self) -> Bool {
  @text[@word().start..@word().end].to_int() is some(1800..=2099)
}

fn Number.follows_letter(self) -> Bool {
  @text_before().bytes.last() is some(byte) and byte.is_letter()
}

// Says whether a number with no currency and no unit only names or numbers something.
fn Number.is_label(self) -> Bool {
  before = @text_before()
  after = @text_after()
  if @follows_letter() { return true }
  if @is_year() {
    return not @words[..@at].last_items(3).any(word => vocabulary.dating.has(word.key))
  }

  if @word().key.size > 2 { return false }

  is_page_number = @words.size == 1
  is_list_marker = @at == 0 and (after.starts_with(".") or after.starts_with(")"))
  is_footnote = before.ends_with("(") and after.starts_with(")")
  is_position = @words.get(@at - 1) is some(word)
    and vocabulary.counters.has(word.key)
    and word.end + 1 == before.size
  is_compound = after.starts_with("-")
    and @words.get(@at + 1) is some(word)
    and vocabulary.compounds.has(word.key)
  is_page_number or is_list_marker or is_footnote or is_position or is_compound
}

// What a figure has besides its number.
pub data Amount { currency_start: Size?, unit: Unit? }

// Adds the unit that follows the number itself.
fn Number.amount_with(self, currency_start: Size?) -> Amount {
  Amount { currency_start, unit: @unit(@word().end, currency_start is not none) }
}

// A number's own parentheses are the bytes `start..end`. Its amount may be on either side of them.
data Enclosure { start: Size, end: Size, amount: Amount }

// Returns none unless the number has parentheses to itself, apart from its currency and its unit.
fn Number.enclosure(self) -> Enclosure? {
  inner_currency = @padded_currency_start(@word().start)
  start = try parentheses.opening_before(@text, inner_currency else @word().start)
  var amount = @amount_with(inner_currency else @padded_currency_start(start))
  end = try parentheses.closing_after(@text, amount.unit?.end else @word().end)

  ends_cell = @text[end..].trim_start_chars(" ").starts_with("\t")
  if amount.unit is none and not ends_cell {
    amount.unit = @unit(end, amount.currency_start is not none)
  }

  Enclosure { start, end, amount }
}

// As in "$(45)" or "(45)€". A space may only come between them after a dollar, or if there's a unit
// too.
fn Enclosure.touches_currency(self, text: Str) -> Bool {
  if @amount.currency_start is some(from) {
    written = text[from..@start]
    currency = unicode.trim(written)
    is_dollar = vocabulary.dollars.has(currency.lower_ascii())
    if currency == written or is_dollar or @amount.unit is not none { return true }
  }

  // A sign that begins another amount is that one's, as in "(1)$412.5m".
  var after = text[@end..]
  after.next_char() is some(sign)
    and sentences.is_currency_sign(sign)
    and after.get(0) is not some('0'..='9' | '(')
}

// As in "(12)%", but not "(1) % of sales".
fn Enclosure.touches_unit(self, text: Str) -> Bool {
  @amount.unit is not none and sentences.starts_with_char(text[@end..], char => not char.is_space())
}

// A longer number that reads as a label is a year, and "(2024)" heads a column.
const max_small_cell_bytes = "(99)".size

fn Enclosure.is_small_cell(self, text: Str) -> Bool {
  @end - @start <= max_small_cell_bytes and parentheses.is_later_cell(text, @start, @end)
}

// Says whether a number that would be a label by itself is a figure in these parentheses. If not,
// it's a footnote's marker, a year, or a period such as "(Q3)".
fn Number.is_figure_in(self, enclosure: Enclosure) -> Bool {
  if enclosure.amount.currency_start is some(from) and from > enclosure.start { return true }
  not @follows_letter()
    and (enclosure.touches_currency(@text)
      or enclosure.touches_unit(@text)
      or enclosure.is_small_cell(@text))
}

// Returns none if the number `words[at]` is a label. `words` is a sentence of `text`.
pub fn of(text: Str, words: [Word], at: Size) -> Amount? {
  number = Number { text, words, at }
  own = number.amount_with(number.currency_start(number.text_before().trim_suffix(" ").size))
  is_figure = own.currency_start is not none or own.unit is not none or not number.is_label()
  if number.enclosure() is some(enclosure) and (is_figure or number.is_figure_in(enclosure)) {
    return enclosure.amount
  }

  if is_figure { own } else { none }
}
