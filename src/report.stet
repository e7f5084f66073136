// Writes the findings for a person to read.
import printf
import ./check { Leftover, Outcome }
import ./deck { Place, Unread }
import ./listing
import ./signing { Draft, Finding }

fn first_line(finding: Finding) -> Text {
  headline = listing.headline(finding.found)
  if finding.mark is some(mark) { "{mark.text()} {headline}" } else { "  {headline}" }
}

fn origin_line(leftover: Leftover, old_places: [Place]) -> Text {
  "    {listing.origin_line(leftover, old_places)}"
}

// Each finding is there with its origin, unless it's signed off and those aren't being shown.
spec fn lists_all(
  lines: [Text],
  findings: [Finding],
  old_places: [Place],
  show_signed: Bool,
) -> Bool {
  every finding in findings {
    if finding.mark is none or show_signed {
      lines.has(first_line(finding)) and lines.has(origin_line(finding.found, old_places))
    }
  }
}

fn describe(findings: [Finding], old_places: [Place], show_signed: Bool) -> List<Text> {
  claim lists_all(result, findings, old_places, show_signed)

  var lines = List<Text>()
  for finding in findings {
    if finding.mark is not none and not show_signed { continue }
    lines.push(first_line(finding))
    if listing.here_line(finding.found) is some(line) { lines.push("    {line}") }
    lines.push(origin_line(finding.found, old_places))
  }

  lines
}

fn heading(outcome: Outcome, index: Size) -> Text {
  copied_from = outcome.reviews[index].ancestor.map(
    page => " (copied from old {outcome.old_places[page].label()})"
  )
  outcome.new_places[index].label() + (copied_from else "")
}

// Two layouts may have the same name, which is given once.
fn labels(places: [Place]) -> Text { Set.of(places.map(place => place.label())).keys().join(", ") }

fn skipped_line(outcome: Outcome) -> Text? {
  claim (result is none) == outcome.skipped.is_empty()

  if outcome.skipped.is_empty() { none } else { "Skipped: {labels(outcome.skipped)}." }
}

fn unread_line(kind: Unread, outcome: Outcome) -> Text? {
  claim (result is not none) == any found in outcome.unread { found.0 == kind }

  places = outcome.unread.filter(found => found.0 == kind).map(found => found.1)
  if places.is_empty() { return none }

  what = match kind {
    :picture => "pictures on {labels(places)}"
    :object => "embedded objects on {labels(places)}"
    :damaged_file => "damaged or encrypted embedded files on {labels(places)}"
    :unlisted_slide => {
      slides = places.size.with_noun("slide that is", "slides that are")
      "{slides} in the file but not in the presentation"
    }
  }

  "Not read: {what}."
}

fn verdict(draft: Draft) -> Text {
  claim (result == "no leftovers") == (draft.is_clean() and draft.outcome.is_complete())

  count = draft.leftover_count()
  found = count.with_noun("leftover", "leftovers")
  if not draft.outcome.is_complete() { return "{found} so far" }
  if count == 0 { "no leftovers" } else { found }
}

fn summary(draft: Draft) -> Text {
  slides = draft.outcome.new_places.count(place => place is :slide(_)).with_noun("slide", "slides")
  count = draft.signed_count()
  signed = if count == 0 { "" } else { ", {count.with_commas()} signed off" }
  "Checked {slides}: {verdict(draft)}{signed}."
}

fn lines_of(draft: Draft, show_signed: Bool) -> List<Text> {
  claim every page in draft.findings {
    lists_all(result, page, draft.outcome.old_places, show_signed)
  }

  claim every found in draft.outcome.unread {
    unread_line(found.0, draft.outcome) is some(line) and result.has(line)
  }

  claim if skipped_line(draft.outcome) is some(line) { result.has(line) }
  claim result.last() == summary(draft)

  outcome = draft.outcome
  var lines = List<Text>()
  for index, page in draft.findings {
    invariant every done in draft.findings[..index] {
      lists_all(lines, done, outcome.old_places, show_signed)
    }

    listed = describe(page, outcome.old_places, show_signed)
    if listed.is_empty() { continue }
    lines.push(heading(outcome, index))
    lines.append(listed)
    lines.push("")
  }

  if draft.has_marked_name { lines.push("Old names can't be signed off.") }
  lines.append(
    outcome.unseen_names.map(
      name => "Check the spelling of \"{name}\", which isn't in the old presentation."
    )
  )
  if skipped_line(outcome) is some(line) { lines.push(line) }
  lines + Unread.all.filter_map(kind => unread_line(kind, outcome)) + [summary(draft)]
}

pub fn render(draft: Draft, show_signed: Bool) -> Text {
  lines_of(draft, show_signed).map(line => "{printf.replace_control_chars(line)}\n").join("")
}
