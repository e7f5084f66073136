import ./letters

fn all_terms(text: Str) -> List<Term> {
  sentences.split(text, letters.of(text)).flat_map(words => of(text, words))
}

fn figure_terms(text: Str) -> List<Term> { all_terms(text).filter(term => term.role is :figure) }

fn figures(text: Str) -> List<Text> {
  figure_terms(text).map(term => copy text[term.start..term.end])
}

fn keys(text: Str) -> List<Text> { figure_terms(text).map(term => term.key) }

expect all_terms("The margins of desserts").map(term => term.role)
  == [:filler, :stock, :filler, :specific]

test "a figure has its currency and its unit" {
  expect figures("Up 18.4% to $412.5 million, or EUR 1,250k at 8.5x")
    == ["18.4%", "$412.5 million", "EUR 1,250k", "8.5x"]
  expect figures("5 M&A deals and 14 plants") == ["5", "14"]
  expect figures("Founded in 1987. It has 2,000 staff. March 2024") == ["1987", "2,000", "2024"]
}

test "a figure is the same however it's formatted" {
  expect keys(each("$1,200.50m", "US$1200.5 mm", "€1,200.5\nmillion", "$ 1,200.5 M")) == ["1200.5m"]
  expect keys(each("100%", "100.0 %", "100 percent")) == ["100%"]
  expect keys(each("8.0x", "8×")) == ["8x"]
}

test "a number that measures nothing isn't a figure" {
  expect figures(
    each(
      "Q3 FY24",
      "2023A | 2024E",
      "Phase 2",
      "1. Overview",
      "2) next",
      "EBITDA (1)",
      "52-week high",
      "Form 10-K",
      "17",
    )
  ) == []
}

expect figure_terms("$400m, 0.05%, 18.4% or 1,205 shops").map(term => term.significant_digits())
  == [1, 1, 3, 4]

test "each term can be quoted" (pieces: List<Text>, number: u16) {
  text = pieces.join("{number}")
  expect all_terms(text).all(term => text.slice(term.start, term.end) is not none)
}

expect figures(each("A B2B vendor", "FY25 % of total", "2025 % change")) == []

test "a period or a code isn't a figure, whatever follows it" {
  code = each("Q3", "H1", "FY25", "CY2025", "B2B", "m2m", "Y2K")
  rest = each("", " % of total", " bps", " million users", " × growth", " M&A")
  expect figures("Mix in {code}{rest}") == []
}

test "an amount is a figure, whatever letters stand for its currency" {
  amount = each("500m", "50 million", "2.5bn", "2000 million")
  expect keys("Debt of {each("R", "Rs", "USD", "US$", "c")}{amount}") == keys(amount)
}
