// Reads a PowerPoint file.
import ./deck { Area, Page }
import ./drawing
import ./office { BadPart, Relationship }
import ./xml_tree { Element }
import ./zip_archive { Archive }

pub data NotAPresentation {}

// The parts that belong to the page that refers to them.
table attached_area(relationship: Str) -> Area? {
  "notesSlide"  => Area.notes
  "diagramData" => Area.body
  else          => none
}

fn read_part(archive: Archive, name: Str, area: Area, edit page: Page) {
  drawing.collect(office.read_xml(archive, name), area, edit page)
  for link in office.relationships(archive, name) {
    attached = attached_area(link.kind) else continue
    drawing.collect(office.read_xml(archive, link.target), attached, edit page)
  }
}

// The slides' own names say nothing about their order.
fn slide_names(presentation: Element, links: [Relationship]) -> List<Text> {
  list = presentation.child("sldIdLst") else return []
  list.children.map(slide => {
    id = slide.attributes.first_where(attribute => attribute.0.ends_with(":id"))
      else fail NotAPresentation {}
    (links.first_where(link => link.id == id.1) else fail NotAPresentation {}).target
  })
}

pub fn parse_deck(bytes: [u8]) -> List<Page> {
  archive = zip_archive.open(bytes) catch zip_archive.Damaged {} { fail NotAPresentation {} }
  top_links = office.relationships(archive, "")
  main = top_links.first_where(link => link.kind == "officeDocument") else fail NotAPresentation {}
  presentation = office.read_xml(archive, main.target)
  if presentation.name != "presentation" { fail NotAPresentation {} }

  var pages = List<Page>()
  for index, name in slide_names(presentation, office.relationships(archive, main.target)) {
    var page = Page { place: :slide(index + 1) }
    read_part(archive, name, :body, edit page)
    pages.push(page)
  }

  pages
}
