// Runs the real main on a simulated machine, and writes the results that tests expect of it.
import server/scenarios { CommandResult, run_command, write_file }
import ./main
import ./samples

pub const name_options = "--old-names old-names --new-names new-names"
pub const arguments = "old new {name_options}"

pub fn with_tool(scene: fn()) {
  scenarios.run(
    main.main,
    autostart: false,
    files: [
      ("old", "Project Falcon\n---\nNorthwind at a glance\nNotes: Call Northwind's CFO"),
      ("new", "Project Heron"),
      ("old-names", "Falcon\nNorthwind"),
      ("new-names", "Heron\nBluepeak"),
    ],
    scene,
  )
}

// The old client is Northwind, and the new one is Bluepeak. The signed files are v1, v2 and so on.
pub fn run_on(
  old_deck: [u8],
  new_deck: [u8],
  template: [u8]? = none,
  signed: [Text] = [],
  flags: Str = "",
) -> CommandResult {
  write_file("old", old_deck)
  write_file("new", new_deck)
  write_file("old-names", "Northwind\n")
  write_file("new-names", "Bluepeak\n")
  var command = "{arguments} {flags}"
  if template is some(wording) {
    write_file("template", wording)
    command.add(" --standard template")
  }

  for index, text in signed {
    write_file("v{index + 1}", text)
    command.add(" --signed v{index + 1}")
  }

  run_command(command)
}

// Both slides have these lines, under titles that differ.
pub fn run_on_both(lines: Str, template: [u8]? = none) -> CommandResult {
  run_on("Northwind overview\n{lines}\n", "Bluepeak overview\n{lines}\n", template)
}

pub fn titled_pptx(client: Str, xml: Str) -> List<u8> {
  samples.presentation([samples.paragraph("{client} overview") + xml])
}

pub fn run_on_both_pptx(xml: Str, template: [u8]? = none) -> CommandResult {
  run_on(titled_pptx("Northwind", xml), titled_pptx("Bluepeak", xml), template)
}

pub fn refusal(message: Str) -> CommandResult {
  CommandResult { exit_code: 2, stderr: "leftovers: {message}\n" }
}

pub fn leftovers(stdout: Str) -> CommandResult { CommandResult { exit_code: 1, stdout } }

pub const clean_slide = CommandResult { stdout: "Checked 1 slide: no leftovers.\n" }

pub const locked_line = "Not read: damaged or encrypted embedded files on slide 2.\n"
pub const names_line = "Old names can't be signed off.\n"

// A finding without its indent or its mark.
pub const tax =
  "stale figure in text: 25.5%\n    here: Taxed at 25.5%\n    from: old slide 1, text\n"

pub fn heading(slide: Int, old_slide: Int) -> Text {
  "slide {slide} (copied from old slide {old_slide})\n"
}

// The report of one figure on slide 1. `origin` is what follows its area in the old presentation.
pub fn one_stale_figure(
  figure: Str,
  here: Str,
  origin: Str = "",
  slides: Str = "1 slide",
) -> CommandResult {
  lines: List<Text> = [
    heading(1, 1),
    "  stale figure in text: {figure}\n",
    if here == figure { "" } else { "    here: {here}\n" },
    "    from: old slide 1, text{origin}\n\n",
    "Checked {slides}: 1 leftover.\n",
  ]

  leftovers(lines.join(""))
}
