// These tests compare two charts whose numbers are stored as PowerPoint stores them.
import ./comparing
import ./deck { Page }
import ./pptx
import ./samples { Part }

// The element that holds a series' numbers.
table Values | tag: Str {
  bars       | "val"
  heights    | "yVal"
  positions  | "xVal"
  bubbles    | "bubbleSize"
  waterfall  | "numDim"
}

fn Values.chart(self, client: Str, stored: [Text]) -> List<Page> {
  xml = if self is :waterfall {
    "<cx:numDim><cx:lvl>{stored.map(value => "<cx:pt>{value}</cx:pt>").join("")}</cx:lvl></cx:numDim>"
  } else {
    points = stored.map(value => "<c:pt><c:v>{value}</c:v></c:pt>").join("")
    cache = "<c:numRef><c:numCache>{points}</c:numCache></c:numRef>"
    "<c:ser><c:tx><c:v>Churn</c:v></c:tx><c:{@tag}>{cache}</c:{@tag}></c:ser>"
  }

  pptx.parse_deck(
    samples.presentation(
      [samples.paragraph("{client} overview")],
      [
        samples.links("ppt/slides/_rels/1.xml.rels", [("chart", "/chart.xml")]),
        Part("chart.xml", "<c:chart>{xml}</c:chart>"),
      ],
    )
  )
}

fn Values.stale_figures(self, old_values: [Text], new_values: [Text]) -> List<Text> {
  outcome = comparing.outcome(@chart("Northwind", old_values), @chart("Bluepeak", new_values))
  outcome.reviews[0].leftovers.map(found => found.quote.text)
}

test "an exponent isn't a figure" {
  expect Values.bars.stale_figures(["5.1999999999999998E-2"], ["7.0999999999999994E-2"]) == []
}

test "a value isn't a year" {
  expect Values.bars.stale_figures(["1850", "1925"], ["1850", "1925"]) == ["1,850 | 1,925"]
}

test "a scatter chart's positions and a bubble's size are figures" {
  expect each(Values.positions, Values.bubbles).stale_figures(["12.5"], ["12.5"]) == ["12.5"]
}

// The number is `digits` with a point before the last `places` of them.
data Number { digits: Digits, places: Places }

type Digits = Int where 1 <= it <= 9999
type Places = Size where it <= 5

fn Number.value(self) -> F64 { F64.from_decimal(@digits, -@places) }

fn Number.typed(self) -> Text {
  @value().to_fixed(@places).without_trailing_zeros().with_commas()
}

// A fraction gets 17 digits, and an exponent if it's small.
fn Number.stored(self) -> Text {
  exponent = "{@digits}".size - 1 - @places
  if exponent >= -1 {
    return @value().to_fixed(16 - exponent).without_trailing_zeros()
  }

  digits = @value().to_fixed(16 - exponent).trim_start_chars(leading_zeros)
  "{digits[..1]}.{digits[1..]}E{exponent - if digits.size < 17 { 1 } else { 0 }}"
}

const leading_zeros = ascii_set("0.")

expect Number { digits: 52, places: 3 }.stored() == "5.1999999999999998E-2"

test "a chart's stale figures are the numbers that were kept, as a person would type them" (
  values: Values,
  numbers: [Number; 3],
  others: [Number; 3],
) {
  // Whole numbers along the x axis are years, dates or places in a list.
  is_axis = values is :positions and numbers.all(number => not number.typed().has('.'))
  kept = numbers.map(number => number.typed()).join(" | ")
  stored = numbers.map(number => number.stored())
  expect values.stale_figures(stored, stored) == if is_axis { [] } else { [kept] }

  edited = others.filter(other => numbers.all(number => number.value() != other.value()))
  expect values.stale_figures(stored, edited.map(number => number.stored())) == []
}
