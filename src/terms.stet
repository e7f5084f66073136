// Works out what each word of a sentence is. A number, its currency and its unit make one term.
import unicode
import ./parentheses
import ./sentences { Word }
import ./vocabulary

pub type Role =
  | filler    // "the"
  | stock     // "revenue"
  | specific  // "desserts"
  | figure    // "$412.5m"
  | label     // a number that measures nothing, as in "Q3" or "Phase 2"
  | name      // from either deal's list
  | approved  // in approved standard wording

// Terms that mean the same have the same key. `from..to` are letters, and `start..end` bytes.
pub data Term {
  key: Text,
  role: Role,
  is_meaningful: Bool,  // It's a stock or a specific word, or was before it was approved.
  from: Size,
  to: Size,
  start: Size,
  end: Size,
}

// It says something that isn't standard wording.
pub fn Term.is_substantial(self) -> Bool { @role is :stock | :specific | :figure }

pub fn Term.is_number(self) -> Bool { @key.get(0) is some('0'..='9') }

pub fn Term.significant_digits(self) -> Size {
  @key.bytes.filter(byte => byte.is_digit()).trim_chars("0").size
}

fn role_of(word: Word) -> Role {
  if word.is_number() { return :figure }
  if word.key.size == 1 or vocabulary.filler.has(word.key) { return :filler }
  if vocabulary.is_stock(word.key) { :stock } else { :specific }
}

fn Term.new(word: Word) -> Term {
  role = role_of(word)
  Term {
    key: word.key,
    role,
    is_meaningful: role is :stock | :specific,
    from: word.from,
    to: word.to,
    start: word.start,
    end: word.end,
  }
}

// The number `words[at]`, where `words` is a sentence of `text`.
type Number { text: Str, words: [Word], at: Size }

fn Number.word(self) -> read Word { @words[@at] }
fn Number.text_before(self) -> Str { @text[..@word().start] }
fn Number.text_after(self) -> Str { @text[@word().end..] }

// Returns where "$" or "USD" starts, if one ends at `end`.
fn Number.currency_start(self, end: Size) -> Size? {
  var before = @text[..end]
  if before.next_back() is some(sign) and sentences.is_currency_sign(sign) { return before.size }

  code = try @words.get(@at - 1)
  if code.end == end and vocabulary.currency_codes.has(code.key) { code.start } else { none }
}

// `words` is 1 for a unit such as "million", and 0 for a sign.
data Unit { key: Text, end: Size, words: Size }

// Like the numbers in "FY25" and "B2B", but not the one in "R500m".
fn Number.is_in_code(self) -> Bool {
  before = @words.get(@at - 1) else return false
  before.end == @word().start
    and (vocabulary.periods.has(before.key) or (before.key.size == 1 and @word().key == "2"))
}

// Returns the unit that follows `end`, where the number or its parentheses end.
fn Number.unit(self, end: Size, has_currency: Bool) -> Unit? {
  is_heading = @is_year() and @text_after().starts_with(" %")  // As in "2025 % change".
  if is_heading or @is_in_code() { return none }

  var after = @text[end..].trim_prefix(" ").trim_prefix("\u{a0}")
  match try after.next_char() {
    '%' => return Unit { key: "%", end: @text.size - after.size, words: 0 }
    '×' => return Unit { key: "x", end: @text.size - after.size, words: 0 }
    else => {}
  }

  next = try @words.get(@at + 1)
  gap = try @text.slice(end, next.start)
  is_lone_letter = next.key.size == 1 and not gap.is_empty()  // As in "5 M&A deals".
  if not unicode.trim(gap).is_empty() or (is_lone_letter and not has_currency) { return none }

  Unit { key: try vocabulary.units.get(next.key), end: next.end, words: 1 }
}

fn Number.is_year(self) -> Bool {
  @text[@word().start..@word().end].to_int() is some(1800..=2099)
}

fn Number.follows_letter(self) -> Bool {
  @text_before().bytes.last() is some(byte) and byte.is_letter()
}

// Says whether a number with no currency and no unit only names or numbers something.
fn Number.is_label(self) -> Bool {
  before = @text_before()
  after = @text_after()
  if @follows_letter() { return true }
  if @is_year() {
    return not @words[..@at].last_items(3).any(word => vocabulary.dating.has(word.key))
  }

  if @word().key.size > 2 { return false }

  is_page_number = @words.size == 1
  is_list_marker = @at == 0 and (after.starts_with(".") or after.starts_with(")"))
  is_footnote = before.ends_with("(") and after.starts_with(")")
  is_position = @words.get(@at - 1) is some(word)
    and vocabulary.counters.has(word.key)
    and word.end + 1 == before.size
  is_compound = after.starts_with("-")
    and @words.get(@at + 1) is some(word)
    and vocabulary.compounds.has(word.key)
  is_page_number or is_list_marker or is_footnote or is_position or is_compound
}

// What a figure has besides its number.
data Amount { currency_start: Size?, unit: Unit? }

// Returns none for a label. Any parentheses are left out of account.
fn Number.plain_amount(self) -> Amount? {
  currency_start = @currency_start(@text_before().trim_suffix(" ").size)
  unit = @unit(@word().end, currency_start is not none)
  if currency_start is none and unit is none and @is_label() { return none }
  Amount { currency_start, unit }
}

// Tells "$(45)", "(12)%" or a table's "(45)" from a footnote's marker. The parentheses are the
// bytes `start..end`, and `outside` is what stands around them.
fn Number.is_negative(self, start: Size, end: Size, outside: Amount) -> Bool {
  if outside.currency_start is some(from) {
    currency = @text[from..start]
    is_dollar = vocabulary.dollars.has(unicode.trim(currency).lower_ascii())
    if unicode.trim(currency) == currency or is_dollar or outside.unit is not none { return true }
  }

  var after = @text[end..]
  next = after.next_char() else ' '
  is_bare = end - start <= 4
  (outside.unit is not none and not next.is_space())
    or (sentences.is_currency_sign(next) and after.get(0) is not some('0'..='9' | '('))
    or (is_bare and parentheses.is_later_cell(@text, start, end))
}

// Accounts line up their signs, so any number of spaces may follow one.
fn Number.padded_currency_start(self, end: Size) -> Size? {
  @currency_start(unicode.split_suffix_where(@text[..end], parentheses.is_padding).0.size)
}

// Returns none unless the number is a figure that has parentheses to itself.
fn Number.amount_in_parentheses(self) -> Amount? {
  inner_currency = @padded_currency_start(@word().start)
  start = try parentheses.opening_before(@text, inner_currency else @word().start)
  is_figure = inner_currency is not none or @plain_amount() is not none
  if not is_figure and @follows_letter() { return none }

  currency_start = inner_currency else @padded_currency_start(start)
  unit = @unit(@word().end, currency_start is not none)
  end = try parentheses.closing_after(@text, unit?.end else @word().end)
  ends_cell = @text[end..].trim_start_chars(" ").starts_with("\t")
  outer_unit = if ends_cell { none } else { @unit(end, currency_start is not none) }
  amount = Amount { currency_start, unit: unit else outer_unit }
  if is_figure or @is_negative(start, end, amount) { amount } else { none }
}

// The key leaves out the currency and the sign, since an amount that has only changed those is
// still the old amount.
fn Number.term(self) -> Term {
  var term = Term(@word())
  term.key = term.key.without_trailing_zeros()
  amount = @amount_in_parentheses() else @plain_amount() else return Term { ..term, role: :label }
  term.start = amount.currency_start else term.start
  if amount.unit is some(found) {
    term.key.add(found.key)
    term.end = found.end
    term.to = @words[@at + found.words].to
  }

  term
}

// `words` is a sentence of `text`.
pub fn of(text: Str, words: [Word]) -> List<Term> {
  var terms = List<Term>()
  for at, word in words {
    is_unit_of_last = terms.last() is some(last) and word.to <= last.to
    if is_unit_of_last { continue }

    terms.push(if word.is_number() { Number { text, words, at }.term() } else { Term(word) })
  }

  terms
}
