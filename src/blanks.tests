// A blank has to be approved if it's left as it was, and what fills one mustn't be.
import server/scenarios
import ./comparing { stale_in_text }
import ./running { one_stale_figure, run_on_both, with_tool }

// "#" stands for the blank that has a figure, and "@" for another.
table Clause | text: Str {
  middle     | "Fee # applies"
  first      | "# is payable by @"
  last       | "(a) @ pays at most #"
  numbers    | "Rate of 6.25% or # until 20@"
  by_blanks  | "Retainer @ # @ monthly"
  row        | "Stake | @ | # | Voting"
  in_cell    | "Terms | Costs stop at # | @"
  whole      | "#"
}

table Blank | text: Str                   | figure: Str {
  bare      | "[1.75%]"                   | "1.75%"
  words     | "[capped at 1.75%]"         | "1.75%"
  nested    | "[up to [$412.5m] or more]" | "$412.5m"
  sentences | "[See note. It's $412.5m.]" | "$412.5m"
}

type Sentence = (Clause, Blank)
type Sentences = List<Sentence> where it.size <= 2

fn written(clause: Clause, blank: Str, other: Str = "[name]") -> Text {
  clause.text.replace("#", blank).replace("@", other)
}

fn template_of(before: Sentences, used: Sentence, after: Sentences) -> Text {
  [before, [used], after].flatten()
    .map(((clause, blank)) => written(clause, blank.text))
    .join("\n\n")
}

test "a blank is approved just if it's left as it was, in its own sentence" (
  before: Sentences,
  clause: Clause,
  blank: Blank,
  after: Sentences,
  is_other_filled: Bool,
) {
  template = template_of(before, (clause, blank), after)
  other = if is_other_filled { "Olsen Inc. Class B" } else { "[name]" }
  kept = written(clause, blank.text, other)
  expect stale_in_text(kept, kept, template) == []

  inside = blank.text[1..blank.text.size - 1]
  for slide in [
    written(clause, inside, other),
    written(clause, blank.figure, other),
    written(clause, "[about {inside}]", other),
    "Churn was {blank.text} lately",
  ] {
    expect stale_in_text(slide, slide, template) == [copy blank.figure]
  }
}

test "it doesn't matter where lines end, in the template or on the slide" (
  template_breaks: [Bool; 6],
  slide_breaks: [Bool; 6],
) {
  words = "Fee of [capped at 1.25%] applies yearly".words().list()
  texts = [template_breaks, slide_breaks].map(
    breaks => List.filled_by(6, at => words[at] + if breaks[at] { "\n" } else { " " }).join("")
  )
  expect stale_in_text(texts[1], texts[1], texts[0]) == []
}

test "a blank needs the wording on both its sides, and its own signs" {
  slide = each("Discount [1.25%] applies", "Fee [1.25%] is waived", "Fee [$1.25] applies")
  expect stale_in_text(slide, slide, "Fee [1.25%] applies").size == 1
}

test "a blank in a row of its own label isn't approved in the next row" {
  slide = "Stake | Olsen | [12.5%]\nChurn | Olsen | [12.5%]"
  expect stale_in_text(slide, slide, "Stake | [x] | [12.5%]") == ["12.5%"]
}

fn pieces(text: Str) -> List<(Bool, Text, Bool)> {
  pieces_of(text).map(piece => (piece.follows_blank, copy piece.text, piece.precedes_blank))
}

test "a piece knows which of its ends touch a blank" {
  expect pieces("a [b [c]] d[e]") == [(false, "a ", true), (true, " d", true), (true, "", false)]
  expect pieces("a ] b [ c") == [(false, "a ] b [ c", false)]
  expect pieces("] a [") == [(true, " a ", true)]
}

expect pieces_of("[x]s fee of 20[yy]")[1].whole_words().text == " fee of "
expect filled("a [b c] [] [") == "a Xxxxx Xx ["

test "a blank that's left as it was is approved, and a figure that fills one isn't" with scenarios {
  fee = "Fee [capped at 1.25%] applies"
  with_tool(() => {
    expect run_on_both("{fee}\nRevenue of $412.5m", "{fee}\nRevenue of [$412.5m]\n")
      == one_stale_figure("$412.5m", "Revenue of $412.5m")
  })
}

test "a blank may be a number's unit or a word's ending" with scenarios {
  lines = "Fee of 275 million\nNotice of 45 days\nDebt of 275 million"
  with_tool(() => {
    expect run_on_both(lines, "Fee of 275 [unit]\nNotice of 45 day[s]\n")
      == one_stale_figure("275 million", "Debt of 275 million")
  })
}
