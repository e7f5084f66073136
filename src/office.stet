// The container that Office documents share: XML parts in a ZIP archive, tied by relationships.
import ./plain_text
import ./xml_tree { Element }
import ./zip_archive { Archive }

// None of the presentation's own parts is skipped for being damaged, since a leftover could be in
// it.
pub data BadPart { name: Text }

// None of those that have been read so far was missing or damaged.
pub spec fn skipped_nothing() -> Bool {
  check_present never failed and read_bytes never failed and read_xml never failed
}

pub fn check_present(archive: Archive, name: Str) {
  if not archive.has(name) { fail BadPart { name } }
}

fn read_bytes(archive: Archive, name: Str) -> List<u8> {
  found = archive.file(name) catch zip_archive.Damaged {} { fail BadPart { name } }
  found else fail BadPart { name }
}

pub fn read_xml(archive: Archive, name: Str) -> Element {
  text = plain_text.decode(read_bytes(archive, name)) catch plain_text.NotText {} {
    fail BadPart { name }
  }

  xml_tree.parse(text) catch xml_tree.Malformed {} { fail BadPart { name } }
}

// `kind` is the last word of the type's URL. `target` is a part's name, unless it's external.
pub data Relationship { id: Text, kind: Text, target: Text, is_external: Bool }

// An external target, as a person would read it.
pub fn link_text(target: Str) -> Text { target.percent_decode_lenient().utf8_lossy() }

fn resolve(folder: Str, target: Str) -> Text {
  path = if target.starts_with("/") { "{target}" } else { "{folder}/{target}" }
  var steps = List<Str>()
  for step in path.split('/') {
    match step {
      "" | "." => {}
      ".." => _ = steps.pop()
      else => steps.push(step)
    }
  }

  steps.join("/")
}

// Lists what a part refers to. The name "" stands for the whole document.
pub fn relationships(archive: Archive, part_name: Str) -> List<Relationship> {
  (folder, file) = if part_name.cut_last('/') is (before, some(after)) {
    (before, after)
  } else {
    ("", part_name)
  }

  name = resolve(folder, "_rels/{file}.rels")
  if not archive.has(name) { return [] }

  read_xml(archive, name).children.map(element => {
    target = element.attribute("Target") else fail BadPart { name }
    is_external = element.attribute("TargetMode") == "External"
    Relationship {
      id: element.attribute("Id") else fail BadPart { name },
      kind: (element.attribute("Type") else "").cut_last('/').1 else fail BadPart { name },
      target: if is_external { target } else { resolve(folder, target) },
      is_external,
    }
  })
}

expect resolve("ppt/slides", "../charts/./chart1.xml") == "ppt/charts/chart1.xml"
expect resolve("ppt/slides", "/ppt/a.xml") == "ppt/a.xml"
