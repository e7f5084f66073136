// Works out what each word of a sentence is. A number, its currency and its unit make one term.
import unicode
import ./sentences { Word }
import ./vocabulary

pub type Role =
  | filler    // "the"
  | stock     // "revenue"
  | specific  // "desserts"
  | figure    // "$412.5m"
  | label     // a number that measures nothing, as in "Q3" or "Phase 2"
  | name      // from either deal's list
  | approved  // in approved standard wording

// Terms that mean the same have the same key. `from..to` are letters, and `start..end` bytes.
pub data Term {
  key: Text,
  role: Role,
  is_meaningful: Bool,  // It's a stock or a specific word, or was before it was approved.
  from: Size,
  to: Size,
  start: Size,
  end: Size,
}

// It says something that isn't standard wording.
pub fn Term.is_substantial(self) -> Bool { @role is :stock | :specific | :figure }

pub fn Term.is_number(self) -> Bool { @key.get(0) is some('0'..='9') }

pub fn Term.significant_digits(self) -> Size {
  @key.bytes.filter(byte => byte.is_digit()).trim_chars("0").size
}

fn role_of(word: Word) -> Role {
  if word.is_number() { return :figure }
  if word.key.size == 1 or vocabulary.filler.has(word.key) { return :filler }
  if vocabulary.is_stock(word.key) { :stock } else { :specific }
}

fn Term.new(word: Word) -> Term {
  role = role_of(word)
  Term {
    key: word.key,
    role,
    is_meaningful: role is :stock | :specific,
    from: word.from,
    to: word.to,
    start: word.start,
    end: word.end,
  }
}

// The number `words[at]`, where `words` is a sentence of `text`.
type Number { text: Str, words: [Word], at: Size }

fn Number.word(self) -> read Word { @words[@at] }
fn Number.text_before(self) -> Str { @text[..@word().start] }
fn Number.text_after(self) -> Str { @text[@word().end..] }

// Returns where "$" or "USD" starts, if one stands in front.
fn Number.currency_start(self) -> Size? {
  var before = @text_before().trim_suffix(" ")
  end = before.size
  if before.next_back() is some(sign) and sentences.is_currency_sign(sign) { return before.size }

  code = try @words.get(@at - 1)
  if code.end == end and vocabulary.currency_codes.has(code.key) { code.start } else { none }
}

// `words` is 1 for a unit such as "million", and 0 for a sign.
data Unit { key: Text, end: Size, words: Size }

// Like the numbers in "FY25" and "B2B", but not the one in "R500m".
fn Number.is_in_code(self) -> Bool {
  before = @words.get(@at - 1) else return false
  before.end == @word().start
    and (vocabulary.periods.has(before.key) or (before.key.size == 1 and @word().key == "2"))
}

fn Number.unit(self) -> Unit? {
  is_heading = @is_year() and @text_after().starts_with(" %")  // As in "2025 % change".
  if is_heading or @is_in_code() { return none }

  var after = @text_after().trim_prefix(" ").trim_prefix("\u{a0}")
  match try after.next_char() {
    '%' => return Unit { key: "%", end: @text.size - after.size, words: 0 }
    '×' => return Unit { key: "x", end: @text.size - after.size, words: 0 }
    else => {}
  }

  next = try @words.get(@at + 1)
  gap = @text[@word().end..next.start]
  is_lone_letter = next.key.size == 1 and not gap.is_empty()  // As in "5 M&A deals".
  if not unicode.trim(gap).is_empty() or (is_lone_letter and @currency_start() is none) {
    return none
  }

  Unit { key: try vocabulary.units.get(next.key), end: next.end, words: 1 }
}

fn Number.is_year(self) -> Bool {
  @text[@word().start..@word().end].to_int() is some(1800..=2099)
}

// Says whether a number with no currency and no unit only names or numbers something.
fn Number.is_label(self) -> Bool {
  before = @text_before()
  after = @text_after()
  if before.bytes.last() is some(byte) and byte.is_letter() { return true }
  if @is_year() {
    return not @words[..@at].last_items(3).any(word => vocabulary.dating.has(word.key))
  }

  if @word().key.size > 2 { return false }

  is_page_number = @words.size == 1
  is_list_marker = @at == 0 and (after.starts_with(".") or after.starts_with(")"))
  is_footnote = before.ends_with("(") and after.starts_with(")")
  is_position = @words.get(@at - 1) is some(word)
    and vocabulary.counters.has(word.key)
    and word.end + 1 == before.size
  is_compound = after.starts_with("-")
    and @words.get(@at + 1) is some(word)
    and vocabulary.compounds.has(word.key)
  is_page_number or is_list_marker or is_footnote or is_position or is_compound
}

// The key leaves out the currency and the sign, since an amount that has only changed those is
// still the old amount.
fn Number.term(self, unit: Unit?) -> Term {
  currency_start = @currency_start()
  var term = Term(@word())
  term.key = term.key.without_trailing_zeros()
  term.start = currency_start else term.start
  if unit is some(found) {
    term.key.add(found.key)
    term.end = found.end
    term.to = @words[@at + found.words].to
  } else if currency_start is none and @is_label() {
    term.role = :label
  }

  term
}

// `words` is a sentence of `text`.
pub fn of(text: Str, words: [Word]) -> List<Term> {
  var terms = List<Term>()
  for at, word in words {
    is_unit_of_last = terms.last() is some(last) and word.to <= last.to
    if is_unit_of_last { continue }

    number = Number { text, words, at }
    terms.push(if word.is_number() { number.term(number.unit()) } else { Term(word) })
  }

  terms
}
