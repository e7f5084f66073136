// Gathers the approved standard wording from the pages of the templates.
import ./asides
import ./blanks { Piece }
import ./cells
import ./clauses
import ./deck { Content, Page, Section }
import ./fragments
import ./phrases { Phrase }
import ./ties { Tie }

// The phrases are approved wherever they stand. Those `with_markers` are marked text, for a slide
// that has typed out a footnote marker that the template has raised.
pub data Wording {
  phrases: List<Phrase> = [],
  with_markers: List<Phrase> = [],
  ties: List<Tie> = [],
  blanks: blanks.Index = blanks.Index(),
}

fn has_marker(phrase: Phrase) -> Bool { asides.unmarked(phrase.text) != phrase.text }

// Wording is approved with its footnote markers and without them. An automatic date only says when
// the file was saved, and an add-in's tags are no wording.
fn Wording.add(edit self, slide: Content) {
  shown = slide.map(section => if section.area.use is :names_only {
    []
  } else {
    fragments.of(section.text)
  })

  for at, section in slide {
    if section.area is :field | :tag { continue }
    marked = asides.unpunctuated(section.marked)
    @phrases.append(clauses.of(section.text))
    @blanks.add(section.text)
    @with_markers.append(clauses.of(marked).filter(phrase => has_marker(phrase)))
    for text in [asides.unmarked(section.text), marked] {
      @ties.append(ties.of(fragments.of(text), shown[..at].flatten(), shown[at + 1..].flatten()))
    }
  }
}

// Puts a bar after each short cell that has a row to itself, so that it's known for a cell.
fn with_bars(text: Str, lone_cells: [Text]) -> Text {
  paragraphs = text.split_text("\n\n").map(paragraph => {
    is_short = lone_cells.has(paragraph) and cells.is_number_and_word(Piece(paragraph))
    if is_short { "{paragraph} |" } else { copy paragraph }
  })

  paragraphs.join("\n\n")
}

pub fn of_pages(pages: [Page]) -> Wording {
  var wording = Wording {}
  for page in pages {
    wording.add(page.sections.map(section => Section {
      ..section,
      text: with_bars(section.text, page.lone_cells),
    }))
  }

  wording
}
