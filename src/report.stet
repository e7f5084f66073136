// Writes the findings for a person to read.
import printf
import ./check { Kind, Leftover, Outcome }
import ./deck { Place }

fn label(kind: Kind) -> Str {
  match kind {
    :name(_) => "old name"
    :figure => "stale figure"
    :description => "stale description"
    :unedited => "unedited slide, first detail"
  }
}

fn describe(leftover: Leftover, old_places: [Place]) -> List<Text> {
  quote = leftover.quote
  var lines: List<Text> = ["  {label(leftover.kind)} in {quote.area.label}: {quote.text}"]
  if quote.context != quote.text { lines.push("    here: {quote.context}") }

  if leftover.origin is some(origin) {
    wording = if origin.quote.context == quote.context { "" } else { ": {origin.quote.context}" }
    lines.push(
      "    from: old {old_places[origin.page].label()}, {origin.quote.area.label}{wording}"
    )
  } else {
    lines.push("    from: the old deal's list of names")
  }

  lines
}

fn summary(outcome: Outcome) -> Text {
  slides = outcome.new_places.count(place => place is :slide(_)).with_noun("slide", "slides")
  count = outcome.count()
  "Checked {slides}: {if count == 0 { "no leftovers" } else { count.with_noun("leftover", "leftovers") }}."
}

pub fn render(outcome: Outcome) -> Text {
  var lines = List<Text>()
  for index, review in outcome.reviews {
    if review.leftovers.is_empty() { continue }
    copied_from =
      review.ancestor.map(page => " (copied from old {outcome.old_places[page].label()})")
    lines.push(outcome.new_places[index].label() + (copied_from else ""))
    for leftover in review.leftovers { lines.append(describe(leftover, outcome.old_places)) }
    lines.push("")
  }

  for name in outcome.unseen_names {
    lines.push("Check the spelling of \"{name}\", which isn't in the old presentation.")
  }

  lines.push(summary(outcome))
  lines.map(line => "{printf.replace_control_chars(line)}\n").join("")
}
