// Reads a PowerPoint file.
import ./deck { Area, Page }
import ./drawing
import ./embedded
import ./embedded_parts
import ./office { BadPart, Relationship }
import ./xml_tree { Element }
import ./zip_archive { Archive }

pub data NotAPresentation {}

// The parts that belong to the page that refers to them.
table attached_area(relationship: Str) -> Area? {
  "notesSlide"                              => Area.notes
  "diagramData"                             => Area.body
  "chart" or "chartEx" or "chartUserShapes" => Area.chart
  "comments"                                => Area.comment
  "tags"                                    => Area.tag
  else                                      => none
}

// Notes what a link leads to, if that can't be searched.
fn note_unread(archive: Archive, link: Relationship, edit page: Page) {
  match link.kind {
    "image" | "hdphoto" => page.note_unread(:picture)
    "oleObject" | "control" | "media" | "video" | "audio" | "model3d" => if not link.is_external {
      page.note_unread(:object)
    }

    // These have no text of their own, but may have pictures.
    "vmlDrawing" | "diagramDrawing" | "themeOverride" => if office.relationships(
      archive, link.target,
    ).any(inner => inner.kind == "image") {
      page.note_unread(:picture)
    }
    else => {}
  }
}

fn is_embedded_file(link: Relationship) -> Bool {
  not link.is_external
    and (link.kind == "package"
      or (link.kind == "oleObject" and embedded_parts.is_office_file(link.target)))
}

// Reads a part, and all that's attached to it.
fn read_part(archive: Archive, first_name: Str, first_area: Area, edit page: Page) {
  claim if succeeds { office.skipped_nothing() }
  claim if succeeds { embedded.met_no_damage() or page.unread.has(:damaged_file) }
  claim page.keeps_unread(old page)

  var parts: List<(Text, Area)> = [(first_name, first_area)], at = 0
  while at < parts.size {
    invariant embedded.met_no_damage() or page.unread.has(:damaged_file)

    (name, area) = copy parts[at]
    drawing.collect(office.read_xml(archive, name), area, edit page)
    for link in office.relationships(archive, name) {
      if link.is_external { page.add(:link, office.link_text(link.target)) }
      if is_embedded_file(link) {
        office.check_present(archive, link.target)
        embedded.collect(archive, link.target, edit page)
      } else if not link.is_external and attached_area(link.kind) is some(attached) {
        parts.push_unique((link.target, attached))
      } else {
        note_unread(archive, link, edit page)
      }
    }

    at += 1
  }
}

// The slides' own names say nothing about their order.
fn slide_names(presentation: Element, links: [Relationship]) -> List<Text> {
  list = presentation.child("sldIdLst") else return []
  list.children.map(slide => {
    id = slide.attributes.first_where(attribute => attribute.0.ends_with(":id"))
      else fail NotAPresentation {}
    (links.first_where(link => link.id == id.1) else fail NotAPresentation {}).target
  })
}

// A script that removes a slide often leaves its part in the file, with or without a link to it.
fn unlisted_slides(archive: Archive, listed: [Text], links: [Relationship]) -> List<Page> {
  shown = Set.of(listed.map(name => name.lower_ascii()))
  linked = Set.of(links.filter(link => link.kind == "slide").map(link => link.target.lower_ascii()))
  archive.names()
    .filter(name => not shown.has(name) and (linked.has(name) or is_named_like_slide(name)))
    .map(name => Page { place: :elsewhere(name), unread: [:unlisted_slide] })
}

fn is_named_like_slide(name: Str) -> Bool {
  name.cut_last('/').0 == "ppt/slides" and name.ends_with(".xml")
}

// A file that's saved as "Strict Open XML" has the last two.
const property_kinds =
  "core-properties extended-properties custom-properties extendedProperties customProperties"

// The parts that belong to no slide.
table Shared   | label: Str            | relationships: Str {
  presentation | "presentation"        | "officeDocument"
  properties   | "document properties" | property_kinds
  master       | "master"              | "slideMaster notesMaster handoutMaster"
  layout       | "layout"              | "slideLayout"
  theme        | "theme"               | "theme"
  authors      | "comment authors"     | "commentAuthors authors"
}

fn given_names(root: Element) -> List<Text> {
  ["cSld", "theme", "section", "custShow", "cmAuthor", "author"]
    .flat_map(name => root.descendants(name))
    .filter_map(element => element.attribute("name").map(name => copy name))
}

fn read_shared(archive: Archive, name: Str, kind: Shared) -> Page {
  claim if succeeds { office.skipped_nothing() }
  claim if succeeds { embedded.met_no_damage() or result.unread.has(:damaged_file) }

  root = office.read_xml(archive, name)
  names = given_names(root)
  title = if kind is :layout and names.first() is some(given) {
    given[..]
  } else {
    name.cut_last('/').1 else name
  }

  var page = Page { place: :elsewhere("{kind.label} ({title})") }
  for text in if kind is :properties { root.leaf_texts() } else { names } {
    page.add(:metadata, text)
  }

  if kind is :master | :layout {
    read_part(archive, name, :template, edit page)
  } else {
    for link in office.relationships(archive, name) {
      if link.kind == "tags" and not link.is_external {
        read_part(archive, link.target, :tag, edit page)
      } else {
        note_unread(archive, link, edit page)
      }
    }
  }

  page
}

spec fn notes_damage(pages: [Page]) -> Bool {
  any page in pages { page.unread.has(:damaged_file) }
}

fn shared_pages(archive: Archive) -> List<Page> {
  claim if succeeds { office.skipped_nothing() }
  claim if succeeds { embedded.met_no_damage() or notes_damage(result) }

  var pages = List<Page>(), seen = Set<Text>(), waiting: List<Text> = [""]
  while waiting.pop() is some(name) {
    for link in office.relationships(archive, name) {
      invariant embedded.met_no_damage() or notes_damage(pages)

      kind = Shared.all.first_where(kind => kind.relationships.words().has(link.kind)) else continue
      if link.is_external or not seen.add(link.target) { continue }
      pages.push(read_shared(archive, link.target, kind))
      waiting.push(link.target)
    }
  }

  pages.filter(page => not page.sections.is_empty() or not page.unread.is_empty())
}

fn open(bytes: [u8]) -> Archive {
  zip_archive.open(bytes) catch zip_archive.Damaged {} { fail NotAPresentation {} }
}

pub fn parse_deck(bytes: [u8]) -> List<Page> {
  // A part that turns out to be missing or damaged is never passed over, unless it's an embedded
  // file.
  claim if succeeds { open never failed and office.skipped_nothing() }

  // If it is, a page says so.
  claim if succeeds { embedded.met_no_damage() or notes_damage(result) }

  archive = open(bytes)
  top_links = office.relationships(archive, "")
  main = top_links.first_where(link => link.kind == "officeDocument") else fail NotAPresentation {}
  presentation = office.read_xml(archive, main.target)
  if presentation.name != "presentation" { fail NotAPresentation {} }

  links = office.relationships(archive, main.target)
  listed = slide_names(presentation, links)
  var pages = List<Page>()
  for index, name in listed {
    invariant embedded.met_no_damage() or notes_damage(pages)

    var page = Page { place: :slide(index + 1) }
    read_part(archive, name, :body, edit page)
    pages.push(page)
  }

  pages + shared_pages(archive) + unlisted_slides(archive, listed, links)
}
