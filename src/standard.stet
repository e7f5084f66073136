// Gathers the approved standard wording from the pages of the templates.
import ./asides
import ./blanks
import ./cells { LoneCells }
import ./clauses
import ./deck { Page }
import ./fragments
import ./phrases { Phrase }
import ./ties { Tie }

// The phrases are approved wherever they stand. Those `with_markers` have asides, for a slide
// that has typed out a footnote marker that the template has raised.
pub data Wording {
  phrases: List<Phrase> = [],
  with_markers: List<Phrase> = [],
  ties: List<Tie> = [],
  blanks: blanks.Index = blanks.Index(),
}

fn has_marker(phrase: Phrase) -> Bool { asides.inlined(phrase.text) != phrase.text }

// Wording is approved with its footnote markers and without them. An automatic date only says when
// the file was saved, and an add-in's tags are no wording.
fn Wording.add(edit self, page: Page) {
  lone_cells = page.sections.map(section => LoneCells(section.text, page.lone_cells))
  shown = List.filled_by(page.sections.size, at => {
    section = page.sections[at]
    if section.area.use is :names_only { [] } else { fragments.of(section.text, lone_cells[at]) }
  })

  for at, section in page.sections {
    if section.area is :field | :tag { continue }
    (lone, earlier, later) = (lone_cells[at], shown[..at].flatten(), shown[at + 1..].flatten())
    @phrases.append(clauses.of(section.text, lone))
    @blanks.add(section.text, lone.ends())

    // Most sections have nothing to inline, so their fragments needn't be cut again.
    inlined = asides.inlined(section.text)
    if inlined == section.text and section.area.use is not :names_only {
      @ties.append(ties.of(shown[at], earlier, later))
    } else {
      @ties.append(ties.of(fragments.of(inlined, lone.placed_in(inlined)), earlier, later))
    }

    full = asides.unpunctuated(section.text_with_asides else continue)
    @with_markers.append(clauses.of(full).filter(phrase => has_marker(phrase)))
    @ties.append(ties.of(fragments.of(full), earlier, later))
  }
}

pub fn of_pages(pages: [Page]) -> Wording {
  var wording = Wording {}
  for page in pages { wording.add(page) }
  wording
}
