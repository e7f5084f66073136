// Skips slides of drawn drafts and signs them off, and compares the reports with a model that only
// sees reports' text.
import random
import ./comparing
import ./deck { Page }
import ./plain_text
import ./report
import ./skipping { TitleStart }

// So few slides that findings often have copies, in one draft and across drafts.
table Slide | text: Str {
  stores    | "Northwind in stores\nGross margin of 41.5%\nSells frozen desserts"
  wholesale | "Northwind in wholesale\nGross margin of 41.5%\nShips bulk cream"
  team      | "Your team\nPriya Raman, Managing Director\nFooter: Northwind [draft]"
  retail    | "Bluepeak in stores\nGross margin of 41.5%\nSells frozen desserts"
  trade     | "Bluepeak in wholesale\nGross margin of 41.5%\nSells frozen desserts"
  reworded  | "Bluepeak in stores\nGross margin of 41.5% in Ireland"
}

const old_pitch: List<Slide> = [:stores, :wholesale, :team]

type Slides = List<Slide> where it.size <= 5

// What's given to --skip.
table Skip   | text: Str {
  old_client | "northwind"
  new_stores | " BLUEPEAK  in\ns"
  your_team  | "Your team"
  not_first  | "in stores"
  next_line  | "Gross margin"
}

type Skips = List<Skip> where it.size <= 3

table Skip.skips(self, slide: Slide) -> Bool {
  :old_client | :stores or :wholesale => true
  :new_stores | :retail or :reworded  => true
  :your_team  | :team                 => true
  _           | _                     => false
}

// What's typed before a finding.
table Typed | text: Str       | reason: Str {
  nothing   | ""              | ""
  plain     | "ok"            | ""
  checked   | " OK [checked]" | "checked"
  cited     | "ok[note [3]]"  | "note [3]"
}

// A draft's report, in which the marks are typed before its findings in turn.
data Saved { slides: Slides, marks: [Typed; 7] }

type SavedFiles = List<Saved> where it.size <= 3

fn pages_of(slides: [Slide]) -> List<Page> {
  plain_text.parse_deck(slides.map(slide => slide.text).join("\n---\n"))
}

fn draft_of(old_slides: [Slide], slides: [Slide], files: [Text], skips: [Skip] = []) -> Draft {
  outcome = comparing.outcome(pages_of(old_slides), pages_of(slides))
  starts = skips.map(skip => TitleStart(skip.text))
  Draft(skipping.apply(outcome, pages_of(slides), starts), files.map(text => marks.parse(text)))
}

fn report_on(
  slides: [Slide],
  files: [Text],
  show_signed: Bool = false,
  skips: [Skip] = [],
) -> Text {
  report.render(draft_of(old_pitch, slides, files, skips), show_signed)
}

// A finding as it's printed without sign-offs, from just after its indent.
data Printed { heading: Text, lines: Text, typed: Typed = :nothing }

fn Printed.is_copy_of(self, other: Printed) -> Bool {
  unnumbered(@lines) == unnumbered(other.lines)
}

fn unnumbered(lines: Str) -> Text {
  lines.replace("slide 2,", "slide 1,").replace("slide 3,", "slide 1,")
}

fn printed_findings(slides: [Slide]) -> List<Printed> {
  var findings = List<Printed>(), heading = ""
  for line in report_on(slides, []).lines() {
    if line.starts_with("    ") {
      findings[findings.size - 1].lines.add("{line}\n")
    } else if line.starts_with("  ") {
      findings.push(Printed { heading, lines: "{line[2..]}\n" })
    } else {
      heading = line
    }
  }

  findings
}

fn Saved.findings(self) -> List<Printed> {
  var findings = printed_findings(@slides)
  for at in 0..findings.size { findings[at].typed = @marks[at % @marks.size] }
  findings
}

fn Saved.text(self) -> Text {
  @findings().map(found => "{found.heading}\n{found.typed.text}  {found.lines}\n").join("")
}

fn marks_that_sign(finding: Printed, draft: [Printed], file: [Printed]) -> List<Typed> {
  copies = file.filter(other => other.is_copy_of(finding))
  typed = copies.map(other => other.typed).filter(mark => mark != :nothing)
  if finding.lines.starts_with("old name") { return [] }
  if finding.lines.starts_with("stale description") { return typed }
  if typed.size < copies.size { return [] }
  if draft.count(other => other.is_copy_of(finding)) > copies.size { [] } else { typed }
}

fn model_report(
  slides: [Slide],
  files: [List<Printed>],
  show_signed: Bool,
  skips: [Skip] = [],
) -> Text {
  var skipped = List<Text>()
  for at, slide in slides {
    if skips.any(skip => skip.skips(slide)) { skipped.push("slide {at + 1}") }
  }

  draft = printed_findings(slides).filter(
    found => found.lines.starts_with("old name") or not skipped.has(found.heading.cut_text(" (").0)
  )
  var pages = Map<Text, Text>(), signed = 0
  for finding in draft {
    typed = files.flat_map(file => marks_that_sign(finding, draft, file))
    reason = typed.first_where(mark => mark.reason != "").map(mark => "[{mark.reason}] ") else ""
    if typed.is_empty() {
      pages.get_or_insert(finding.heading, "").add("  {finding.lines}")
    } else {
      signed += 1
      if show_signed {
        pages.get_or_insert(finding.heading, "").add("ok {reason}{finding.lines}")
      }
    }
  }

  var text = pages.map((heading, lines) => "{heading}\n{lines}\n").join("")
  marked = files.flat_map(file => file.filter(found => found.typed != :nothing))
  names = draft.filter(found => found.lines.starts_with("old name"))
  if names.any(name => marked.any(found => found.is_copy_of(name))) {
    text.add("Old names can't be signed off.\n")
  }

  if not skipped.is_empty() { text.add("Skipped: {skipped.join(", ")}.\n") }

  left = draft.size - signed
  text.add("Checked {max(slides.size, 1).with_noun("slide")}: ")
  text.add(if left == 0 { "no leftovers" } else { left.with_noun("leftover") })
  text + if signed == 0 { ".\n" } else { ", {signed} signed off.\n" }
}

test "the report agrees with the model" (slides: Slides, saved: SavedFiles, show_signed: Bool) {
  expect report_on(slides, saved.map(file => file.text()), show_signed)
    == model_report(slides, saved.map(file => file.findings()), show_signed)
}

test "the report agrees with the model when slides are skipped" (
  slides: Slides,
  saved: SavedFiles,
  show_signed: Bool,
  skips: Skips,
) {
  expect report_on(slides, saved.map(file => file.text()), show_signed, skips)
    == model_report(slides, saved.map(file => file.findings()), show_signed, skips)
}

test "the report agrees with the model for a few copies of each kind of finding" {
  var marks = [Typed.cited; 7]
  marks[0] = each(Typed.all)
  marks[1] = each(:plain, :nothing)
  slide = each(Slide.reworded, Slide.stores, Slide.retail)
  saved: List<Saved> = [
    Saved { slides: List.filled(each(0..4), slide), marks },
    Saved { slides: [slide], marks: [:checked; 7] },
  ]

  slides = List.filled(each(1..4), slide)
  expect report_on(slides, saved.map(file => file.text()), show_signed: true)
    == model_report(slides, saved.map(file => file.findings()), show_signed: true)
}

test "a report that shows its sign-offs can replace its files" (
  slides: Slides,
  saved: SavedFiles,
  skips: Skips,
) {
  files = saved.map(file => file.text())
  shown = report_on(slides, files, show_signed: true, skips)
  expect draft_of(old_pitch, slides, [shown], skips).findings
    == draft_of(old_pitch, slides, files, skips).findings
}

test "reordering either presentation doesn't change what's signed off" (
  slides: Slides,
  saved: SavedFiles,
  seed: u64,
  skips: Skips,
) {
  var rng = random.new(seed), old_moved = copy old_pitch
  var order = List.filled_by(slides.size, at => at)
  rng.shuffle(edit old_moved)
  rng.shuffle(edit order)

  files = saved.map(file => file.text())
  before = draft_of(old_pitch, slides, files, skips)
  after = draft_of(old_moved, order.map(at => slides[at]), files, skips)
  for at, was_at in order { expect after.findings[at] == before.findings[was_at] }
  expect after.has_marked_name == before.has_marked_name
}
