// Works out what each word of a sentence is. A number, its currency and its unit make one term.
import ./amounts
import ./sentences { Word }
import ./vocabulary

pub type Role =
  | filler    // "the"
  | stock     // "revenue"
  | specific  // "desserts"
  | figure    // "$412.5m"
  | label     // a number that measures nothing, as in "Q3" or "Phase 2"
  | name      // from either deal's list
  | approved  // in approved standard wording

// Terms that mean the same have the same key. `from..to` are letters, and `start..end` bytes.
pub data Term {
  key: Text,
  role: Role,
  is_meaningful: Bool,  // It's a stock or a specific word, or was before it was approved.
  from: Size,
  to: Size,
  start: Size,
  end: Size,
}

// It says something that isn't standard wording.
pub fn Term.is_substantial(self) -> Bool { @role is :stock | :specific | :figure }

pub fn Term.is_number(self) -> Bool { @key.get(0) is some('0'..='9') }

pub fn Term.significant_digits(self) -> Size {
  @key.bytes.filter(byte => byte.is_digit()).trim_chars("0").size
}

fn role_of(word: Word) -> Role {
  if word.is_number() { return :figure }
  if word.key.size == 1 or vocabulary.filler.has(word.key) { return :filler }
  if vocabulary.is_stock(word.key) { :stock } else { :specific }
}

fn Term.new(word: Word) -> Term {
  role = role_of(word)
  Term {
    key: word.key,
    role,
    is_meaningful: role is :stock | :specific,
    from: word.from,
    to: word.to,
    start: word.start,
    end: word.end,
  }
}

// The key leaves out the currency and the sign, since an amount that has only changed those is
// still the old amount.
fn number_term(text: Str, words: [Word], at: Size) -> Term {
  var term = Term(words[at])
  term.key = term.key.without_trailing_zeros()
  amount = amounts.of(text, words, at) else return Term { ..term, role: :label }
  term.start = amount.currency_start else term.start
  if amount.unit is some(found) {
    term.key.add(found.key)
    term.end = found.end
    term.to = words[at + found.words].to
  }

  term
}

// `words` is a sentence of `text`.
pub fn of(text: Str, words: [Word]) -> List<Term> {
  var terms = List<Term>()
  for at, word in words {
    is_unit_of_last = terms.last() is some(last) and word.to <= last.to
    if is_unit_of_last { continue }

    terms.push(if word.is_number() { number_term(text, words, at) } else { Term(word) })
  }

  terms
}
