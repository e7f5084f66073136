// Collects the text of a slide's shapes, tables, charts and comments.
import unicode
import ./asides
import ./deck { Area, Page }
import ./xml_tree { Element }

// How far a run is raised, which is below 0 for a subscript.
fn height(run: Element) -> Str {
  properties = run.child("rPr") else return "0"
  properties.attribute("baseline") else "0"
}

pub fn is_level(run: Element) -> Bool { height(run) is "0" | "0%" }

fn is_marker_punctuation(char: Char) -> Bool {
  char is '(' | ')' | '[' | ']' | ',' | ' ' | '-' | '–' | '*' | '†' | '‡' | '§'
}

// Like "1", "(a)", "1, 2" or "**". A key figure's "$" is often raised too.
fn is_footnote_marker(run: Element, text: Str) -> Bool {
  height(run).get(0) is some('1'..='9')
    and not text.has('$')
    and unicode.split_where(text.trim().trim_suffix("."), is_marker_punctuation)
      .all(label => label.size <= 1 or label.bytes.all(byte => byte.is_digit()))
}

// PowerPoint fills in slide numbers and today's date, so they can't be stale. But what a date's
// format has in quotation marks is fixed, and an add-in may keep a chart's label that way.
pub fn is_automatic(run: Element) -> Bool {
  field = run.attribute("type") else return false
  field == "slidenum"
    or (field.starts_with("datetime") and not field.has('\'') and not field.has('"'))
}

// Returns text with asides. A name may end where the height changes, as in "ACME™".
fn paragraph_text(paragraph: Element) -> Text {
  var text = ""
  for run in paragraph.children {
    if run.name == "br" { text.push('\n') }
    words = asides.inlined((run.child("t") else continue).text)
    if is_automatic(run) {
      text.add(asides.name_edge)
    } else if is_footnote_marker(run, words) {
      text.add(asides.set_aside(words))
      if words.trim() != words { text.push(' ') }
    } else {
      edge = if is_level(run) { "" } else { asides.name_edge }
      text.add("{edge}{words}{edge}")
    }
  }

  text
}

// A vertical tab breaks the line without ending the row, and two of them end a paragraph.
fn cell_text(cell: Element) -> Text {
  body = cell.child("txBody") else return ""
  body.children
    .filter_map(child => if child.name == "p" { paragraph_text(child) } else { none })
    .join("\n\n")
    .replace("\n", "\u{b}")
}

fn collect_row(row: Element, area: Area, edit page: Page) {
  claim page.unread == old page.unread

  cells = row.children.filter_map(child => if child.name == "tc" { cell_text(child) } else { none })
  page.add_with_asides(area, cells.join(" | "))
  if cells is [cell] { page.lone_cells.push(unicode.trim(asides.removed(cell))) }
}

fn placeholder(shape: Element) -> read Element? {
  (try (try shape.child("nvSpPr")).child("nvPr")).child("ph")
}

// A template's placeholders aren't shown on slides, which have their own.
fn area_of(shape: Element, around: Area) -> Area {
  found = placeholder(shape) else return around
  if around is :template { return :placeholder }
  if found.attribute("type") is some("ftr" | "hdr" | "dt" | "sldNum") { :footer } else { around }
}

// Returns "" unless the shape is a title placeholder that has text.
fn title_text(shape: Element) -> Text {
  if placeholder(shape)?.attribute("type") is not some("title" | "ctrTitle") { return "" }
  paragraphs = shape.descendants("p").map(paragraph => asides.removed(paragraph_text(paragraph)))
  unicode.trim(paragraphs.join("\n"))
}

fn points(element: Element) -> List<Text> {
  element.descendants("pt").flat_map(point => point.leaf_texts())
}

// A chart stores 0.052 as "5.1999999999999998E-2". The comma keeps 1,950 from being a year.
fn as_typed(stored: Str) -> Text {
  (stored.to_float() else return stored).without_exponent().with_commas()
}

fn typed_values(element: Element) -> List<Text> { points(element).map(value => as_typed(value)) }

// Whole numbers along a scatter chart's x axis are years, dates or places in a list.
fn has_figures(series_part: Element) -> Bool {
  match series_part.name {
    "val" | "yVal" | "bubbleSize" => true
    "xVal" => points(series_part).any(x => x.to_float() is some(value) and value != value.trunc())
    else => false
  }
}

// A series reads like a table's row: its name, and then its values.
fn collect_series(series: Element, edit page: Page) {
  claim page.unread == old page.unread

  var cells = List<Text>()
  for child in series.children {
    if child.name == "tx" {
      cells.append(child.descendants("v").map(value => value.text))
    } else if has_figures(child) {
      cells.append(typed_values(child))
    } else {
      collect_text(child, :chart, edit page)
    }
  }

  page.add(:chart, cells.join(" | "))
}

// PowerPoint names shapes like "Chevron 4" by itself, which is no leftover if Chevron was the
// client. A kind that's missing here is searched like any other name.
const shape_kinds = """
  Arc, Arrow: Chevron, Arrow: Down, Arrow: Left, Arrow: Pentagon, Arrow: Right, Arrow: Up, Chart,
  Chevron, Cloud, Content Placeholder, Cross, Cube, Diagram, Diamond, Down Arrow, Frame, Freeform,
  Freeform: Shape, Graphic, Group, Hexagon, Isosceles Triangle, Left Arrow, Line, Object, Octagon,
  Oval, Pentagon, Picture, Rectangle, Rectangle: Rounded Corners, Right Arrow, Star: 5 Points,
  Straight Arrow Connector, Straight Connector, Subtitle, Table, Text Placeholder, TextBox, Title,
  Trapezoid, Up Arrow
  """

fn is_default_name(name: Str) -> Bool {
  name.cut_last(' ') is (kind, some(number))
    and number.to_int() is some(0..=999)
    and shape_kinds.split(',').any(known => known.trim() == kind)
}

// Some text that's only searched for names.
pub data Label { area: Area, text: Text }

pub data Labels { all: List<Label> = [], has_picture: Bool = false }

fn Labels.add(edit self, area: Area, written: Str) {
  text = unicode.trim(written)
  if not text.is_empty() { @all.push(Label { area, text }) }
}

// A slide's own number is left out, so that moving the slide doesn't change what it says.
fn Labels.add_field(edit self, field: Element) {
  words = field.child("t") else return
  if field.attribute("type") == "slidenum" and words.text.to_int() is not none { return }
  @add(:field, words.text)
}

// A chart shows what's in quotes beside each number, as in `0.0"x"`.
fn Labels.add_format(edit self, code: Str) {
  for at, piece in code.split('"').list() {
    if at % 2 == 1 { @add(:number_format, piece) }
  }
}

// Returns text with asides, in which a name may end at any run.
pub fn equation_text(equation: Element) -> Text {
  equation.descendants("t").map(run => asides.inlined(run.text)).join(asides.name_edge)
}

fn Labels.collect(edit self, element: Element) {
  match element.name {
    "cNvPr" => for (attribute, value) in element.attributes {
      if attribute is "title" | "descr" { @add(:alt_text, value) }
      if attribute == "name" and not is_default_name(value) { @add(:shape_name, value) }
    }
    "tag" => for (attribute, value) in element.attributes {
      if attribute is "name" | "val" { @add(:tag, value) }
    }
    "numFmt" => @add_format(element.attribute("formatCode") else "")
    "formatCode" => @add_format(element.text)
    "hlinkClick" | "hlinkHover" | "hlinkMouseOver" =>
      @add(:link, element.attribute("tooltip") else "")
    "f" => @add(:link, element.text)
    "pic" | "blip" => @has_picture = true
    "fld" => if is_automatic(element) { @add_field(element) }
    "oMath" => @add(:equation, asides.removed(equation_text(element)))
    "Fallback" => return
    else => {}
  }

  for child in element.children { @collect(child) }
}

// Labels and pictures may be anywhere, even inside a paragraph.
pub fn labels_of(root: Element) -> Labels {
  var labels = Labels {}
  labels.collect(root)
  labels
}

fn collect_text(element: Element, area: Area, edit page: Page) {
  claim page.unread == old page.unread

  match element.name {
    "p" => page.add_with_asides(area, paragraph_text(element))
    "tr" => collect_row(element, area, edit page)
    "text" | "v" | "name" => page.add(area, element.text)
    "ser" => collect_series(element, edit page)
    "strCache" | "strLit" | "lvl" | "dlblRangeCache" => page.add(area, points(element).join(" | "))
    "numDim" => page.add(area, typed_values(element).join(" | "))
    "numCache" | "numLit" => {}  // Apart from a series' values, these are an axis's years or dates.
    "Fallback" => {}             // This repeats its sibling, for older programs.
    else => {
      if area is :body and page.title_placeholder.is_empty() {
        page.title_placeholder = title_text(element)
      }

      inner_area = area_of(element, area)
      for child in element.children { collect_text(child, inner_area, edit page) }
    }
  }
}

// Adds all the text in `element` to the page, in `area` unless it has one of its own.
pub fn collect(element: Element, area: Area, edit page: Page) {
  claim page.keeps_unread(old page)

  collect_text(element, area, edit page)
  labels = labels_of(element)
  for label in labels.all { page.add(label.area, label.text) }
  if labels.has_picture { page.note_unread(:picture) }
}
