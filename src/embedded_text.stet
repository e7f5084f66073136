// Reads the text of one part of an embedded file. An element is known by its name alone, since each
// program's files may hold another's drawings, and a chart has a sheet's headers.
import ./asides
import ./drawing
import ./office
import ./sheet_headers
import ./xml_tree { Element }

// What an element is to the text. One that has no role just holds others.
type Role =
  | shows(Text)  // This text, which may have asides, stands for all that it holds.
  | hidden
  | run
  | paragraph
  | cell

fn line(text: Str) -> Role { :shows("{asides.inlined(text)}\n\n") }

inline fn role_in_any_program(element: Element) -> Role? {
  match element.name {
    // SmartArt's "t" holds paragraphs, and not text.
    "t" if element.children.is_empty() => :shows(asides.inlined(element.text))
    "r" => :run
    "p" => :paragraph
    "br" => :shows("\n")
    "oMath" => :shows(drawing.equation_text(element))
    "coreProperties" => line(element.leaf_texts().join("\n\n"))
    "Relationship" if element.attribute("TargetMode") == "External" =>
      line(office.link_text(element.attribute("Target") else ""))
    "Fallback" => :hidden  // This repeats its sibling, for older programs.
    else => none
  }
}

inline fn role_in_word(element: Element) -> Role? {
  match element.name {
    "tab" | "ptab" => :shows("\t")
    "noBreakHyphen" => :shows("-")
    "cr" => :shows("\n")
    // The words around it may have replaced it.
    "delText" => :shows(asides.set_aside(element.text))
    else => none
  }
}

inline fn role_in_excel(element: Element) -> Role? {
  match element.name {
    "c" | "cell" => :cell  // The second is a copy of a cell in a linked workbook.
    "v" if not element.text.is_blank() => line(element.text)  // A chart's values have this too.
    "si" | "is" => :paragraph  // These are a shared string and a cell's own.
    "rPh" => :paragraph  // This is a string's guide to pronunciation.
    "comment" => :paragraph  // Word's comments have the same name.
    "sheet" => line(element.attribute("name") else "")
    "oddHeader" | "oddFooter" | "evenHeader" | "evenFooter" | "firstHeader" | "firstFooter" =>
      :shows("{sheet_headers.text_of(element.text)}\n\n")
    else => none
  }
}

inline fn role_in_powerpoint(element: Element) -> Role? {
  match element.name {
    "fld" if drawing.is_automatic(element) =>
      :shows(asides.set_aside(element.child("t")?.text else ""))

    // This is a comment's text, as it is in Excel's threaded comments.
    "text" if not element.text.is_blank() => line(element.text)
    else => none
  }
}

inline fn role_in_chart(element: Element) -> Role? {
  match element.name {
    "name" if not element.text.is_blank() => line(element.text)  // This is a trend line's.
    "pt" if not element.text.is_blank() => line(element.text)  // Newer charts' points have no "v".
    "numCache" | "numLit" | "numDim" => :hidden  // These have only numbers.
    else => none
  }
}

inline fn role_of(element: Element) -> Role? {
  role_in_any_program(element)
    else role_in_excel(element)
    else role_in_word(element)
    else role_in_powerpoint(element)
    else role_in_chart(element)
}

// A drawing's run has a baseline, and Word's or Excel's has a "vertAlign".
fn is_raised_or_lowered(run: Element) -> Bool {
  not drawing.is_level(run) or run.child("rPr")?.child("vertAlign") is not none
}

// Whatever else a run in Word shows, such as a symbol or a footnote's number, may end a name.
fn add_run(run: Element, edit text: Text) {
  for child in run.children {
    if child.name is not "t" | "rPr" | "lastRenderedPageBreak" { text.add(asides.name_edge) }
    add_text(child, edit text)
  }
}

fn end_paragraph(edit text: Text) {
  if not text.ends_with("\n\n") { text.add("\n\n") }
}

fn add_text(element: Element, edit text: Text) {
  role = role_of(element) else {
    for child in element.children { add_text(child, edit text) }
    return
  }

  match role {
    :shows(shown) => text.add(shown)
    :hidden => {}
    :run if is_raised_or_lowered(element) => {
      var words = ""
      add_run(element, edit words)
      text.add(asides.set_aside(words))
    }
    :run => add_run(element, edit text)
    :paragraph => {
      end_paragraph(edit text)
      for child in element.children { add_text(child, edit text) }
      end_paragraph(edit text)
    }

    // A cell's value is a number or a shared string's index, unless its type is "str".
    :cell => for child in element.children {
      if child.name != "v" or element.attribute("t") == "str" { add_text(child, edit text) }
    }
  }
}

// Returns text with asides.
pub fn of(root: Element) -> Text {
  var text = ""
  add_text(root, edit text)
  text
}
