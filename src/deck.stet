// The text of a presentation, whichever format it was read from.
import unicode
import ./asides
import ./letters

// Names are looked for everywhere. This says what else an area's text is used for.
pub type Use =
  | content    // is searched for figures and descriptions, and shows which slide was copied
  | furniture  // is searched too, but is much the same on every slide
  | names_only

pub table Area  | label: Str        | use: Use {
  body          | "text"            | :content
  notes         | "notes"           | :content
  footer        | "footer"          | :furniture
  chart         | "chart"           | :content
  template      | "fixed text"      | :furniture
  placeholder   | "placeholder"     | :names_only
  metadata      | "metadata"        | :names_only
  comment       | "comment"         | :names_only
  alt_text      | "alt text"        | :names_only
  shape_name    | "shape name"      | :names_only
  link          | "link"            | :names_only
  embedded      | "embedded file"   | :names_only
  field         | "automatic field" | :names_only
  number_format | "number format"   | :names_only
  equation      | "equation"        | :names_only
  tag           | "metadata"        | :names_only
}

// In the text, a blank line ends a paragraph. It leaves out any asides.
pub data Section { area: Area, text: Text, text_with_asides: Text? = none }

// Returns none if it has no asides.
pub fn Section.with_asides(self) -> Section? {
  Section { area: @area, text: try @text_with_asides }
}

// What a page says, apart from where it is.
pub type Content = List<Section>

pub type Place =
  | slide(Size)
  | elsewhere(Text)  // another part of the file, such as a slide master

pub fn Place.label(self) -> Text {
  match self {
    :slide(number) => "slide {number}"
    :elsewhere(description) => description
  }
}

// What a page may hold that can't be searched. The report lists them in this order.
pub type Unread = picture | object | damaged_file | unlisted_slide

// `title_placeholder` is empty unless a .pptx slide's has text, which is then in its body too.
// `lone_cells` are the paragraphs that are a table's row of one cell, which no bar shows.
pub data Page {
  place: Place,
  sections: Content = [],
  unread: List<Unread> = [],
  title_placeholder: Text = "",
  lone_cells: List<Text> = [],
}

// Only a slide has a title, which is on one line.
pub fn Page.title(self) -> Text? {
  if @place is not :slide(_) { return none }
  if not @title_placeholder.is_empty() { return one_line(@title_placeholder) }

  body = try @sections.first_where(section => section.area is :body and not section.text.is_empty())
  one_line(unicode.split_prefix_where(body.text, char => not letters.ends_line(char)).0)
}

// It still has each note that it had before.
pub spec fn Page.keeps_unread(self, before: Page) -> Bool {
  every kind in before.unread { @unread.has(kind) }
}

pub fn Page.note_unread(edit self, kind: Unread) { @unread.push_unique(kind) }

// Each area has one section, so that a name can be followed from one text box into the next.
fn Page.append(edit self, take added: Section) {
  edit section = @sections.first_where(section => section.area == added.area) else {
    @sections.push(added)
    return
  }

  if section.text_with_asides is none and added.text_with_asides is not none {
    section.text_with_asides = section.text
  }

  if edit section.text_with_asides is some(full) {
    full.add("\n\n")
    full.add(added.text_with_asides else added.text)
  }

  // A paragraph that's only an aside adds nothing to the text.
  if not section.text.is_empty() and not added.text.is_empty() { section.text.add("\n\n") }
  section.text.add(added.text)
}

pub fn Page.add(edit self, area: Area, paragraphs: Str) {
  text = unicode.trim(paragraphs)
  if not text.is_empty() { @append(Section { area, text }) }
}

// The same, for paragraphs that may have asides.
pub fn Page.add_with_asides(edit self, area: Area, paragraphs: Str) {
  text = asides.removed(paragraphs)
  if asides.spans(paragraphs).is_empty() { return @add(area, text) }
  @append(Section { area, text: unicode.trim(text), text_with_asides: unicode.trim(paragraphs) })
}

// Some words of a section, and the same with those around them. Both are on one line.
pub data Quote { area: Area, text: Text, context: Text }

const context_bytes = 50

pub fn Section.quote(self, start: Size, end: Size) -> Quote {
  claim result.area == @area and result.text == one_line(@text[start..end])

  context = lead_in(@text[..start]) + @text[start..end] + lead_out(@text[end..])
  Quote { area: @area, text: one_line(@text[start..end]), context: one_line(context) }
}

// Widens the bytes `start..end` to whole lines.
pub fn Section.lines_around(self, start: Size, end: Size) -> (Size, Size) {
  before = unicode.split_suffix_where(@text[..start], char => not letters.ends_line(char)).0
  after = unicode.split_prefix_where(@text[end..], char => not letters.ends_line(char)).0
  (before.size, end + after.size)
}

fn lead_in(before: Str) -> Text {
  near = before.last_bytes(context_bytes)
  if near.cut_last('\n').1 is some(line) { return line }
  if near.size == before.size { near } else { "…{near.cut(' ').1 else near}" }
}

fn lead_out(after: Str) -> Text {
  near = after.first_bytes(context_bytes)
  if near.cut('\n') is (line, some(_)) { return line }
  if near.size == after.size { near } else { "{near.cut_last(' ').0}…" }
}

fn one_line(text: Str) -> Text { unicode.words(asides.inlined(text)).join(" ") }

test "a quote shows the lines that it's on" {
  section = Section { area: :notes, text: "First\nAsk Project\nFalcon's team\nLast" }
  expect section.quote(10, 24)
    == Quote { area: :notes, text: "Project Falcon", context: "Ask Project Falcon's team" }
}

test "a long line is cut between words" {
  section = Section { area: :body, text: "seventeen ".repeat(10) + "X" + " seventeen".repeat(10) }
  expect section.quote(100, 101).context
    == "…" + "seventeen ".repeat(4) + "X" + " seventeen".repeat(4) + "…"
}
