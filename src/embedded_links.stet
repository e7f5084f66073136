// Gathers the links and labels in one part of an embedded file. They're kept apart from its text,
// which may have a name that runs across them.
import ./asides
import ./drawing
import ./office
import ./xml_tree { Element }

// Word makes up the first word of these fields' codes, which is no leftover if Page was the client.
const field_kinds = "DATE HYPERLINK LINK PAGE REF SECTION TIME TITLE TOC"

fn without_kind(code: Str) -> Str {
  (first, rest) = code.trim().cut(' ')
  if field_kinds.words().has(first) { rest else "" } else { code }
}

const label_attributes = "anchor descr display location string title tooltip"

// Word may cut the `open_code` of a field into runs.
data Links { texts: List<Text> = [], open_code: Text = "" }

fn Links.add(edit self, label: Str) { @texts.push(asides.inlined(office.link_text(label))) }

fn Links.end_code(edit self) { @add(without_kind(replace(edit @open_code, ""))) }

fn Links.collect(edit self, element: Element) {
  match element.name {
    // These are Word's fields.
    "instrText" | "delInstrText" => @open_code.add(element.text)
    "fldChar" => @end_code()
    "fldSimple" => @add(without_kind(element.attribute("w:instr") else ""))

    // This is Excel's formula.
    "f" if element.text.contains("HYPERLINK(") => @add(element.text)

    // These are a link in either program, and Word's alt text and watermark.
    "hyperlink" | "docPr" | "textpath" => for (attribute, value) in element.attributes {
      if label_attributes.words().has(attribute.cut(':').1 else attribute) { @add(value) }
    }
    "Fallback" => return
    else => {}
  }

  for child in element.children { @collect(child) }
}

// Returns the fields' codes, links and labels that only Word and Excel have.
pub fn in_word_or_excel(root: Element) -> List<Text> {
  var links = Links {}
  links.collect(root)
  links.end_code()
  take links.texts
}

// Returns the links, the alt text and the number formats of shapes and charts, each as one text.
pub fn in_drawings(root: Element) -> List<Text> {
  drawing.labels_of(root).all
    .filter(label => label.area is :link | :alt_text | :number_format)
    .group_by(label => label.area)
    .map((_, labels) => asides.inlined(labels.map(label => label.text).join("\n\n")))
}
