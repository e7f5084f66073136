// These tests plant one detail in two drawn presentations, and expect exactly what NOTES.md says.
import ./check { Leftover }
import ./comparing
import ./deck { Area }
import ./plain_text

// Slides that share no words, so that a copy's ancestor is never in doubt.
table Topic | text: Str {
  plants    | "Ovens mixers freezers boilers pumps valves tanks silos belts cranes"
  people    | "Bakers drivers clerks packers cleaners guards nurses cooks porters welders"
  places    | "Austin Boise Camden Dayton Eugene Fresno Gary Helena Irvine Joliet"
}

table Part | heading: Str | area: Area {
  body     | ""           | :body
  notes    | "Notes: "    | :notes
  footer   | "Footer: "   | :footer
}

// Where the detail is in each presentation. `noise` gives each slide other figures, all edited.
data Planting { source: Topic, source_part: Part, target: Topic, target_part: Part, noise: Noise }

type Noise = List<u8> where it.size <= 3

fn Planting.is_on_ancestor(self) -> Bool { @source == @target }

// The new deck has the slides in reverse, and also their titles' words, which are then no
// description.
fn deck_text(is_new: Bool, noise: Noise, holder: Topic, detail: Str) -> Text {
  slides = Topic.all.map(topic => {
    words = topic.text.words().map(word => copy word)
    title = (if is_new { words.reversed() } else { words }).join(" ")
    figures = noise.map(number => "\n\nSales of ${number}.{if is_new { 2 } else { 1 }}bn").join("")
    "{title}{figures}\n\n{if topic == holder { detail } else { "" }}"
  })

  (if is_new { slides.reversed() } else { slides }).join("\n---\n")
}

// Also checks that each finding is on the right slide, and is traced to where it was planted.
fn Planting.findings(self, old_line: Str, new_line: Str) -> List<Leftover> {
  outcome = comparing.outcome(
    plain_text.parse_deck(deck_text(false, @noise, @source, "{@source_part.heading}{old_line}")),
    plain_text.parse_deck(deck_text(true, @noise, @target, "{@target_part.heading}{new_line}")),
  )

  found = outcome.reviews[Topic.all.size - 1 - Int(@target)].leftovers
  expect found.size == outcome.reviews.sum(review => review.leftovers.size)
  for leftover in found {
    origin = leftover.origin else panic("a detail has no origin")
    expect leftover.quote.area == @target_part.area and origin.quote.area == @source_part.area
    expect outcome.old_places[origin.page] == :slide(Int(@source) + 1)
  }

  found
}

fn count_true(signs: [Bool]) -> Int { signs.count(sign => sign) }

// Two ways to write the same amount, where "#" stands for its number.
table Unit | old_form: Str | new_form: Str {
  percent  | "#%"          | "#.0 percent"
  money    | "$#m"         | "€# million"
  multiple | "#.00x"       | "#×"
}

table Sentence | old_form: Str    | new_form: Str      | is_same: Bool | shares_word: Bool {
  rewritten    | "Churn of #"     | "Attrition near #" | false         | false
  edited       | "Churn of #"     | "Churn near #"     | false         | true
  bare         | "Up to #"        | "Up to #"          | true          | false
  kept         | "Churn of #"     | "Churn of #"       | true          | true
  renamed      | "Northwind at #" | "Bluepeak at #"    | true          | false
}

type Amount = Int where 1 <= it <= 99_999

test "a planted figure is found if two of the signs hold, and not otherwise" (
  planting: Planting,
  amount: Amount,
  unit: Unit,
  sentence: Sentence,
) {
  old_figure = unit.old_form.replace("#", "{amount}")
  new_figure = unit.new_form.replace("#", amount.with_commas())
  found = planting.findings(
    sentence.old_form.replace("#", old_figure),
    sentence.new_form.replace("#", new_figure),
  )

  has_three_digits = "{amount}".trim_end_chars("0").size >= 3
  signs = [planting.is_on_ancestor(), sentence.is_same, sentence.shares_word, has_three_digits]
  expect found.size == if count_true(signs) >= 2 { 1 } else { 0 }
  for leftover in found {
    expect leftover.kind is :figure and leftover.quote.text == new_figure
    expect leftover.origin?.quote.text == old_figure
  }
}

// With few values, a row often repeats one.
type Cell = Int where 1 <= it <= 3

test "a cell that wasn't edited is found in its row" (
  planting: Planting,
  cells: [(Cell, Bool); 4],
) {
  old_cells = cells.map(((value, _)) => "{value}%")
  new_cells = cells.map(((value, is_kept)) => if is_kept { "{value}%" } else { "9%" })
  on_ancestor = Planting { ..planting, target: planting.source }
  found = on_ancestor.findings("Churn | {old_cells.join(" | ")}", "Churn | {new_cells.join(" | ")}")
  expect found.map(leftover => leftover.quote.text).join(" | ")
    == new_cells.filter(cell => cell != "9%").join(" | ")
}

const specific_words = ["frozen", "desserts", "Duluth", "family-owned", "dairy"]

// What follows each specific word, apart from the last.
table Link | text: Str {
  space    | " "
  filler   | " of "
  stock    | " business in "
}

type WordCount = Size where 1 <= it <= 5

test "a planted description is found if it has enough specific words, and not otherwise" (
  planting: Planting,
  count: WordCount,
  links: [Link; 4],
  is_whole: Bool,
) {
  var wording: Text = specific_words[0]
  for at in 1..count { wording.add("{links[at - 1].text}{specific_words[at]}") }

  (old_end, new_end) = if is_whole { ("", "") } else { (" with sauces", " with software") }
  found = planting.findings("Northwind is {wording}{old_end}", "Bluepeak is {wording}{new_end}")

  needed = 4 - count_true([planting.is_on_ancestor(), is_whole])
  expect found.size == if count >= needed { 1 } else { 0 }
  for leftover in found {
    expect leftover.kind is :description and leftover.quote.text == wording
    expect leftover.origin?.quote.text == wording
  }
}
