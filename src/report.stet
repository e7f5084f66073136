// Writes the findings for a person to read.
import printf
import ./check { Leftover, Outcome, Review }
import ./deck { Place, Unread }
import ./listing

fn headline(leftover: Leftover) -> Text { "  {listing.headline(leftover)}" }

fn origin_line(leftover: Leftover, old_places: [Place]) -> Text {
  "    {listing.origin_line(leftover, old_places)}"
}

spec fn lists_all(lines: [Text], leftovers: [Leftover], old_places: [Place]) -> Bool {
  every leftover in leftovers {
    lines.has(headline(leftover)) and lines.has(origin_line(leftover, old_places))
  }
}

fn describe(review: Review, place: Place, old_places: [Place]) -> List<Text> {
  claim lists_all(result, review.leftovers, old_places)

  copied_from = review.ancestor.map(page => " (copied from old {old_places[page].label()})")
  var lines: List<Text> = [place.label() + (copied_from else "")]
  for at, leftover in review.leftovers {
    invariant lists_all(lines, review.leftovers[..at], old_places)

    lines.push(headline(leftover))
    if listing.here_line(leftover) is some(line) { lines.push("    {line}") }
    lines.push(origin_line(leftover, old_places))
  }

  lines + [""]
}

// Two layouts may have the same name, which is given once.
fn labels(places: [Place]) -> Text { Set.of(places.map(place => place.label())).keys().join(", ") }

fn unread_line(kind: Unread, outcome: Outcome) -> Text? {
  claim (result is not none) == any found in outcome.unread { found.0 == kind }

  places = outcome.unread.filter(found => found.0 == kind).map(found => found.1)
  if places.is_empty() { return none }

  what = match kind {
    :picture => "pictures on {labels(places)}"
    :object => "embedded objects on {labels(places)}"
    :damaged_file => "damaged or encrypted embedded files on {labels(places)}"
    :unlisted_slide => {
      slides = places.size.with_noun("slide that is", "slides that are")
      "{slides} in the file but not in the presentation"
    }
  }

  "Not read: {what}."
}

fn verdict(outcome: Outcome) -> Text {
  claim (result == "no leftovers") == (outcome.is_clean() and outcome.is_complete())

  count = outcome.count()
  found = count.with_noun("leftover", "leftovers")
  if not outcome.is_complete() { return "{found} so far" }
  if count == 0 { "no leftovers" } else { found }
}

fn summary(outcome: Outcome) -> Text {
  slides = outcome.new_places.count(place => place is :slide(_)).with_noun("slide", "slides")
  "Checked {slides}: {verdict(outcome)}."
}

fn lines_of(outcome: Outcome) -> List<Text> {
  claim every review in outcome.reviews { lists_all(result, review.leftovers, outcome.old_places) }
  claim every found in outcome.unread {
    unread_line(found.0, outcome) is some(line) and result.has(line)
  }

  claim result.last() == summary(outcome)

  var lines = List<Text>()
  for index, review in outcome.reviews {
    invariant every done in outcome.reviews[..index] {
      lists_all(lines, done.leftovers, outcome.old_places)
    }

    if review.leftovers.is_empty() { continue }
    lines.append(describe(review, outcome.new_places[index], outcome.old_places))
  }

  warnings = outcome.unseen_names.map(
    name => "Check the spelling of \"{name}\", which isn't in the old presentation."
  )
  lines + warnings + Unread.all.filter_map(kind => unread_line(kind, outcome)) + [summary(outcome)]
}

pub fn render(outcome: Outcome) -> Text {
  lines_of(outcome).map(line => "{printf.replace_control_chars(line)}\n").join("")
}
