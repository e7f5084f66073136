// These tests put what can't be searched in a presentation, and read the report's last lines.
import server/scenarios { CommandResult, run_command, write_file }
import ./comparing
import ./pptx
import ./report
import ./running { arguments, locked_line, with_tool }
import ./samples { Part, links, paragraph }
import ./signing { Draft }

// The parts that can refer to something, in the order of the findings.
table Holder   | path: Str  | place: Str {
  first_slide  | "slides/2" | "slide 1"
  notes        | "notes"    | "slide 1"
  second_slide | "slides/1" | "slide 2"
  chart        | "chart"    | "slide 2"
  diagram      | "diagram"  | "slide 2"
  master       | "master"   | "master (master.xml)"
  layout       | "layout"   | "layout (Cover)"
  other_layout | "other"    | "layout (Cover)"
}

fn Holder.own_links(self) -> List<(Str, Str)> {
  match self {
    :first_slide => [("notesSlide", "/ppt/notes.xml")]
    :second_slide => [("chart", "/ppt/chart.xml"), ("diagramData", "/ppt/diagram.xml")]
    :master => [("slideLayout", "layout.xml"), ("slideLayout", "other.xml")]
    else => []
  }
}

// `line` is what the report should call the item, if anything.
table Item        | kind: Str       | target: Str         | line: Str {
  picture         | "image"         | "/logo.png"         | "pictures"
  linked_picture  | "image"         | "file:logo.png"     | "pictures"
  preview         | "vmlDrawing"    | "/preview.vml"      | "pictures"
  inner_picture   | "package"       | "/with_logo.docx"   | "pictures"
  binary_workbook | "package"       | "/model.xlsb"       | "embedded objects"
  renamed_binary  | "package"       | "/binary.xlsx"      | "embedded objects"
  old_workbook    | "oleObject"     | "/model.xls"        | "embedded objects"
  packaged_object | "package"       | "/model.xls"        | "embedded objects"
  other_archive   | "package"       | "/plan.vsdx"        | "embedded objects"
  inner_object    | "package"       | "/with_object.docx" | "embedded objects"
  video           | "video"         | "/clip.mp4"         | "embedded objects"
  locked          | "package"       | "/locked.xlsx"      | "damaged or encrypted embedded files"
  locked_ole      | "oleObject"     | "/locked.xlsx"      | "damaged or encrypted embedded files"
  inner_locked    | "package"       | "/with_locked.docx" | "damaged or encrypted embedded files"
  workbook        | "package"       | "/model.xlsx"       | ""
  ole_workbook    | "oleObject"     | "/model.xlsx"       | ""
  linked_workbook | "oleObject"     | "file:model.xls"    | ""
  plain_theme     | "themeOverride" | "/override.xml"     | ""
}

fn zipped(names: [Str]) -> List<u8> { samples.archive(names.map(name => Part(name, "<a/>"))) }

fn targets() -> List<Part> {
  [
    Part("logo.png", "picture"),
    Part("preview.vml", "<xml/>"),
    links("_rels/preview.vml.rels", [("image", "logo.png")]),
    Part("with_logo.docx", zipped(["word/document.xml", "word/media/image1.PNG"])),
    Part("model.xlsb", zipped(["xl/workbook.bin", "xl/theme/theme1.xml"])),
    Part("binary.xlsx", zipped(["xl/workbook.bin"])),
    Part("model.xls", "binary"),
    Part("plan.vsdx", zipped(["visio/document.xml"])),
    Part("with_object.docx", zipped(["word/document.xml", "word/embeddings/oleObject1.bin"])),
    Part("clip.mp4", "video"),
    Part("locked.xlsx", "encrypted"),
    Part("with_locked.docx", zipped(["word/document.xml", "word/embeddings/locked.xlsx"])),
    Part("model.xlsx", zipped(["xl/workbook.xml", "xl/media/", "docProps/thumbnail.jpeg"])),
    Part("override.xml", "<a:themeOverride/>"),
  ]
}

fn presentation_with(items: [(Holder, Item)]) -> List<u8> {
  var parts = targets()
  parts.push(links("ppt/_rels/main.xml.rels", [
    ("slide", "slides/2.xml"),
    ("slide", "slides/1.xml"),
    ("slideMaster", "master.xml"),
  ]))

  for holder in Holder.all {
    added = items.filter(item => item.0 == holder).map(item => (item.1.kind, item.1.target))
    path = "ppt/{holder.path}.xml"
    (folder, file) = path.cut_last('/')
    parts.push(links("{folder}/_rels/{file else ""}.rels", holder.own_links() + added))
    parts.push(
      Part(path, if holder is :layout | :other_layout { "<cSld name='Cover'/>" } else { "<a/>" })
    )
  }

  samples.presentation(["", ""], parts)
}

fn report_lines(old_file: [u8], new_file: [u8]) -> List<Text> {
  outcome = comparing.outcome(pptx.parse_deck(old_file), pptx.parse_deck(new_file))
  report.render(Draft(outcome, []), show_signed: false).lines().map(line => copy line)
}

// The old presentation lacks the old name, so each report begins with this.
const warning = "Check the spelling of \"Northwind\", which isn't in the old presentation."

test "the report lists just what wasn't read in the new presentation" (
  old_items: List<(Holder, Item)>,
  new_items: List<(Holder, Item)>,
) {
  var expected: List<Text> = [warning]
  for line in ["pictures", "embedded objects", "damaged or encrypted embedded files"] {
    var places = Holder.all
      .filter(holder => new_items.any(item => item.0 == holder and item.1.line == line))
      .map(holder => holder.place)
    places.dedup()
    if not places.is_empty() { expected.push("Not read: {line} on {places.join(", ")}.") }
  }

  is_incomplete = new_items.any(item => item.1 is :locked | :locked_ole | :inner_locked)
  expected.push(
    "Checked 2 slides: {if is_incomplete { "0 leftovers so far" } else { "no leftovers" }}."
  )
  expect report_lines(presentation_with(old_items), presentation_with(new_items)) == expected
}

test "a picture is noted in a theme, and in a shape that has no link" {
  bytes = samples.presentation(
    [paragraph("Bluepeak") + each("<p:pic/>", "<p:bg><a:blip/></p:bg>")],
    [
      links("ppt/_rels/main.xml.rels", [("slide", "slides/1.xml"), ("theme", "theme.xml")]),
      Part("ppt/theme.xml", "<a:theme/>"),
      links("ppt/_rels/theme.xml.rels", [("image", "paper.png")]),
    ],
  )
  expect report_lines(bytes, bytes)[1] == "Not read: pictures on slide 1, theme (theme.xml)."
}

// How a slide may be left in the file, or seem to be. "#" stands for its number.
table Removal | target: Str        | is_linked: Bool | is_in_file: Bool {
  off_list    | "slides/Old#.xml"  | true            | true
  elsewhere   | "archive/old#.xml" | true            | true
  unlinked    | "slides/old#.xml"  | false           | true
  deleted     | "slides/old#.xml"  | true            | false
}

test "each slide that's in the file but not on the slide list is counted" (
  removals: List<Removal>,
) {
  var targets: List<Text> = ["SLIDES/1.xml"], parts = List<Part>()
  for number, removal in removals {
    target = removal.target.replace("#", "{number}")
    if removal.is_linked { targets.push(target) }
    if removal.is_in_file { parts.push(Part("ppt/{target}", "<p:sld/>")) }
  }

  parts.push(links("ppt/_rels/main.xml.rels", targets.map(target => ("slide", target[..]))))
  parts.push(links("ppt/slides/_rels/1.xml.rels", []))
  bytes = samples.presentation([paragraph("Bluepeak")], parts)
  lines: List<Text> = match removals.count(removal => removal.is_in_file) {
    0 => []
    1 => ["Not read: 1 slide that is in the file but not in the presentation."]
    count => ["Not read: {count} slides that are in the file but not in the presentation."]
  }

  expect report_lines(bytes, bytes)[1..] == lines + ["Checked 1 slide: no leftovers."]
}

test "pictures and objects that weren't read leave the exit code as it was" with scenarios {
  with_tool(() => {
    write_file(
      "new",
      samples.presentation(
        [samples.paragraph("Heron"), ""],
        [
          samples.links("ppt/slides/_rels/2.xml.rels", [("image", "/a.png"), ("image", "/b.png")]),
          samples.links("ppt/slides/_rels/1.xml.rels", [
            ("image", "/a.png"),
            ("package", "/e.xlsb"),
          ]),
          Part("e.xlsb", samples.archive([Part("xl/workbook.bin", "Northwind")])),
        ],
      ),
    )
    expected = """
      Not read: pictures on slide 1, slide 2.
      Not read: embedded objects on slide 2.
      Checked 2 slides: no leftovers.

      """
    expect run_command(arguments) == CommandResult { stdout: expected }
  })
}

test "a locked workbook leaves the check incomplete, and the rest is reported" with scenarios {
  (slide, count) = each(
    ("Heron", "0 leftovers"),
    ("Northwind", "1 leftover"),
    ("Northwind, Falcon", "2 leftovers"),
  )
  with_tool(() => {
    write_file("new", samples.with_locked_chart(slide))
    result = run_command(arguments)
    expect result.exit_code == 2 and result.stderr == ""
    expect result.stdout.contains("old name in text: Northwind\n") == slide.contains("Northwind")
    expect result.stdout.ends_with("{locked_line}Checked 2 slides: {count} so far.\n")
  })
}

test "a locked workbook is passed over in the old presentation or a standard file" with scenarios {
  with_tool(() => {
    write_file("old", samples.with_locked_chart("Northwind, Falcon"))
    write_file("new", samples.presentation([samples.paragraph("Northwind"), ""]))
    write_file("template", samples.with_locked_chart("Terms"))
    result = run_command("{arguments} --standard template")
    expect result.exit_code == 1 and result.stdout.ends_with("\n\nChecked 2 slides: 1 leftover.\n")
  })
}
