// These tests run the real main on a simulated machine.
import server/scenarios { CommandResult, read_file, run_command, write_file }
import ./running {
  arguments, clean_slide, heading, leftovers, locked_line, name_options, one_stale_figure, refusal,
  run_on, run_on_both, run_on_both_pptx, titled_pptx, with_tool,
}
import ./samples { Part }

test "a clean presentation exits with 0" with scenarios {
  with_tool(() => { expect run_command(arguments) == clean_slide })
}

test "a finding gives the slide, the leftover and its origin" with scenarios {
  with_tool(() => {
    write_file("old-names", "Project Falcon\nFalcon\nNorthwind\nOlsen")
    write_file("new", "Bluepeak at a glance\nNotes: Ask North-\nwind's CFO\n---\nOlsen")
    expected = """
      slide 1 (copied from old slide 2)
        old name in notes: North- wind
          here: Ask North- wind's CFO
          from: old slide 2, notes: Call Northwind's CFO

      slide 2
        old name in text: Olsen
          from: the old deal's list of names

      Check the spelling of "Olsen", which isn't in the old presentation.
      Checked 2 slides: 2 leftovers.

      """
    expect run_command(arguments) == CommandResult { exit_code: 1, stdout: expected }
  })
}

test "PowerPoint files are read" with scenarios {
  with_tool(() => {
    write_file("new", samples.presentation(["", samples.placeholder("ftr", "Falcon")]))
    expect run_command(arguments).stdout.starts_with("slide 2\n  old name in footer: Falcon\n")
    write_file("new", samples.presentation(["<"]))
    expect run_command(arguments) == refusal("new: its part ppt/slides/1.xml is missing or damaged")
  })
}

test "a slide's control characters don't reach the terminal" with scenarios {
  with_tool(() => {
    write_file("new", "Falcon \u{1b}[2J")
    expect run_command(arguments).stdout.contains("here: Falcon \u{fffd}[2J\n")
  })
}

test "a wrong command line exits with 2" with scenarios {
  with_tool(() => {
    expect run_command("old x {name_options}") == refusal("x: no such file or folder")
    expect run_command("old new").exit_code == 2
    expect run_command("{arguments} --old-names old-names").exit_code == 2
    expect run_command("--help").stdout.contains("usage")
  })
}

const example = embed "../example/"

test "the README's example" with scenarios {
  with_tool(() => {
    for (name, contents) in example { write_file(name, contents) }
    result = run_command(
      "falcon.txt heron.txt --old-names falcon-names.txt --new-names heron-names.txt --standard standard.txt"
    )
    expect result.exit_code == 1 and read_file("report.txt") == result.stdout
  })
}

test "one leftover of any kind, on any slide, makes the exit code 1" with scenarios {
  line = each("Falcon", "Debt of $77.7m", "Maker of frozen desserts")
  at = each(0..3)
  with_tool(() => {
    var slides: List<Text> = ["Ovens", "Bakers", "Austin"]
    slides[at].add("\n\n{line}")
    write_file("old", slides.join("\n---\n"))
    slides[at].add(each("", "\n\nEdited"))
    write_file("new", slides.join("\n---\n"))

    result = run_command(arguments)
    expect result.exit_code == 1 and result.stdout.starts_with("slide {at + 1} (copied from")
    expect result.stdout.ends_with("Checked 3 slides: 1 leftover.\n")
  })
}

test "pictures and objects that weren't read leave the exit code as it was" with scenarios {
  with_tool(() => {
    write_file(
      "new",
      samples.presentation(
        [samples.paragraph("Heron"), ""],
        [
          samples.links("ppt/slides/_rels/2.xml.rels", [("image", "/a.png"), ("image", "/b.png")]),
          samples.links("ppt/slides/_rels/1.xml.rels", [
            ("image", "/a.png"),
            ("package", "/e.xlsb"),
          ]),
          Part("e.xlsb", samples.archive([Part("xl/workbook.bin", "Northwind")])),
        ],
      ),
    )
    expected = """
      Not read: pictures on slide 1, slide 2.
      Not read: embedded objects on slide 2.
      Checked 2 slides: no leftovers.

      """
    expect run_command(arguments) == CommandResult { stdout: expected }
  })
}

test "a locked workbook leaves the check incomplete, and the rest is reported" with scenarios {
  (slide, count) = each(
    ("Heron", "0 leftovers"),
    ("Northwind", "1 leftover"),
    ("Northwind, Falcon", "2 leftovers"),
  )
  with_tool(() => {
    write_file("new", samples.with_locked_chart(slide))
    result = run_command(arguments)
    expect result.exit_code == 2 and result.stderr == ""
    expect result.stdout.contains("old name in text: Northwind\n") == slide.contains("Northwind")
    expect result.stdout.ends_with("{locked_line}Checked 2 slides: {count} so far.\n")
  })
}

test "a locked workbook is passed over in the old presentation or a standard file" with scenarios {
  with_tool(() => {
    write_file("old", samples.with_locked_chart("Northwind, Falcon"))
    write_file("new", samples.presentation([samples.paragraph("Northwind"), ""]))
    write_file("template", samples.with_locked_chart("Terms"))
    result = run_command("{arguments} --standard template")
    expect result.exit_code == 1 and result.stdout.ends_with("\n\nChecked 2 slides: 1 leftover.\n")
  })
}

test "an old name is found in Word's special runs, and in comments, charts and SmartArt"
    with scenarios {
  document = "word/document.xml"
  series = "<c:ser><c:tx><c:v>Northwind</c:v></c:tx></c:ser>"
  hyphenated = "<w:r><w:t>Northwind</w:t></w:r><w:r><w:noBreakHyphen/><w:t>owned plants</w:t></w:r>"
  aligned = "<w:r><w:t>NORTHWIND</w:t></w:r><w:r><w:ptab/></w:r><w:r><w:t>CONFIDENTIAL</w:t></w:r>"
  link = `<w:r><w:instrText> HYPERLINK "https://northwind.example/ir" </w:instrText></w:r>`
  (file, name, xml) = each(
    ("e.docx", document, hyphenated),
    ("e.docx", document, aligned),
    ("e.docx", document, link),
    ("e.pptx", "ppt/comments/comment1.xml", "<p:cm><p:text>Ask Northwind</p:text></p:cm>"),
    ("e.xlsx", "xl/charts/chart1.xml", series),
    ("e.pptx", "ppt/charts/chart1.xml", series),
    ("e.xlsx", "xl/diagrams/data1.xml", samples.paragraph("Northwind")),
  )
  parts: List<Part> = [
    samples.links("ppt/slides/_rels/1.xml.rels", [("package", "/{file}")]),
    Part(file, samples.archive([Part(name, "<root>{xml}</root>")])),
  ]
  with_tool(() => {
    write_file("new", samples.presentation([samples.paragraph("Bluepeak")], parts))
    result = run_command(arguments)
    expect result.exit_code == 1 and result.stdout.ends_with(": 1 leftover.\n")
    expect result.stdout.lower_ascii().contains("old name in embedded file: northwind\n")
  })
}

test "a row of negative figures is stale" with scenarios {
  expected = one_stale_figure("(45) | (52) | (61)", "Capex | (45) | (52) | (61)")
  with_tool(() => {
    expect run_on_both("Capex | (45) | (52) | (61)") == expected
    expect run_on_both_pptx(samples.row(["Capex", "(45)", "(52)", "(61)"])) == expected
  })
}

test "a small number in parentheses is a figure if its currency or unit touches them"
    with scenarios {
  expected = """
    slide 1 (copied from old slide 1)
      stale figure in text: $(45) million
        here: Net loss of $(45) million
        from: old slide 1, text
      stale figure in text: (12)%
        here: Growth of (12)%
        from: old slide 1, text

    Checked 1 slide: 2 leftovers.

    """
  with_tool(() => {
    expect run_on_both("Net loss of $(45) million\nGrowth of (12)%") == leftovers(expected)
  })
}

test "a figure in parentheses keeps its unit, and a marker stays a marker" with scenarios {
  loss = "Net loss of $(412.5) million"
  retyped = "Net loss of ($412.5 million)"
  markers =
    "Adjusted EBITDA (1)\n(1) Source: Company filings\n(2) | Based on management estimates\n"
  with_tool(() => {
    expect run_on("Northwind overview\n{loss}\n", "Bluepeak overview\n{retyped}\n")
      == one_stale_figure("$412.5 million", retyped, ": {loss}")
    expect run_on(
      "Northwind overview\n{loss}\n{markers}",
      "Bluepeak overview\nNet loss of $(412.5) billion\n{markers}",
    ) == clean_slide
  })
}

fn footnote(marker: Str, text: Str) -> Text { samples.rich_text([:raised(marker), :plain(text)]) }

test "a raised marker that begins a footnote is no figure, and needn't match" with scenarios {
  taxed_at = " Taxed at 25.5%"
  template = samples.presentation([footnote("1", taxed_at)])
  with_tool(() => {
    expect run_on_both_pptx(footnote("1", " Source: Company filings")) == clean_slide
    expect run_on_both_pptx(footnote("2", taxed_at), template) == clean_slide
    expect run_on_both_pptx(samples.paragraph("Taxed at 25.5%"), template) == clean_slide
  })
}

test "a raised marker isn't part of the figure that follows it" with scenarios {
  shares = "412.5m diluted shares"
  with_tool(() => {
    expect run_on(
      titled_pptx("Northwind", footnote(each("1", "2"), shares)),
      titled_pptx("Bluepeak", footnote("2", shares)),
    ) == one_stale_figure("412.5m", shares)
  })
}

test "a fixed figure in a date field is stale, and an automatic date isn't" with scenarios {
  label = `<a:p><a:fld id="{1}" type="datetime'$412.5m'"><a:t>$412.5m</a:t></a:fld></a:p>`
  date = `<a:p><a:fld id="{1}" type="datetime1"><a:t>1/8/2027</a:t></a:fld></a:p>`
  with_tool(() => {
    expect run_on_both_pptx(label) == one_stale_figure("$412.5m", "$412.5m")
    expect run_on_both_pptx(date) == clean_slide
  })
}

const customers = "Key customers\nWalmart\nKroger\nCostco\nSafeway\nPublix\n"

test "a list of single words that was copied whole is an unedited slide" with scenarios {
  found = "  unedited slide, first detail in text: Key customers\n    from: old slide 2, text\n"
  with_tool(() => {
    expect run_on("Northwind\n---\n{customers}", "Bluepeak\n---\n{customers}")
      == leftovers("{heading(2, 2)}{found}\nChecked 2 slides: 1 leftover.\n")
  })
}

test "stock words, approved wording and one other word don't make an unedited slide"
    with scenarios {
  offices = "Our offices\nLondon\nChicago\n"
  slides = "Agenda\nIntroduction\nValuation\nProcess\nAppendix\n---\n{offices}---\nThank you\n"
  with_tool(() => {
    expect run_on("Northwind\n---\n{slides}", "Bluepeak\n---\n{slides}", offices)
      == CommandResult { stdout: "Checked 4 slides: no leftovers.\n" }
  })
}
