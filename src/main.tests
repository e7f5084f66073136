// Tests the report and the exit code of the whole command. A rule's own tests are in the file
// that's named for it, such as old_names.tests or blanks.tests.
import server/scenarios { CommandResult, read_file, run_command, write_file }
import ./running { arguments, clean_slide, leftovers, name_options, refusal, run_on, with_tool }
import ./samples

test "a clean presentation exits with 0" with scenarios {
  with_tool(() => { expect run_command(arguments) == clean_slide })
}

test "a finding gives the slide, the leftover and its origin" with scenarios {
  with_tool(() => {
    write_file("old-names", "Project Falcon\nFalcon\nNorthwind\nOlsen")
    write_file("new", "Bluepeak at a glance\nNotes: Ask North-\nwind's CFO\n---\nOlsen")
    expected = """
      slide 1 (copied from old slide 2)
        old name in notes: North- wind
          here: Ask North- wind's CFO
          from: old slide 2, notes: Call Northwind's CFO

      slide 2
        old name in text: Olsen
          from: the old deal's list of names

      Check the spelling of "Olsen", which isn't in the old presentation.
      Checked 2 slides: 2 leftovers.

      """
    expect run_command(arguments) == CommandResult { exit_code: 1, stdout: expected }
  })
}

test "PowerPoint files are read" with scenarios {
  with_tool(() => {
    write_file("new", samples.presentation(["", samples.placeholder("ftr", "Falcon")]))
    expect run_command(arguments).stdout.starts_with("slide 2\n  old name in footer: Falcon\n")
    write_file("new", samples.presentation(["<"]))
    expect run_command(arguments) == refusal("new: its part ppt/slides/1.xml is missing or damaged")
  })
}

test "a slide's control characters don't reach the terminal" with scenarios {
  with_tool(() => {
    write_file("new", "Falcon \u{1b}[2J")
    expect run_command(arguments).stdout.contains("here: Falcon \u{fffd}[2J\n")
  })
}

test "a wrong command line exits with 2" with scenarios {
  with_tool(() => {
    expect run_command("old x {name_options}") == refusal("x: no such file or folder")
    expect run_command("old new").exit_code == 2
    expect run_command("{arguments} --old-names old-names").exit_code == 2
    expect run_command("--help").stdout.contains("usage")
  })
}

const example = embed "../example/"

test "the README's example" with scenarios {
  with_tool(() => {
    for (name, contents) in example { write_file(name, contents) }
    result = run_command(
      "falcon.txt heron.txt --old-names falcon-names.txt --new-names heron-names.txt --standard standard.txt"
    )
    expect result.exit_code == 1 and read_file("report.txt") == result.stdout
  })
}

test "one leftover of any kind, on any slide, makes the exit code 1" with scenarios {
  line = each("Falcon", "Debt of $77.7m", "Maker of frozen desserts")
  at = each(0..3)
  with_tool(() => {
    var slides: List<Text> = ["Ovens", "Bakers", "Austin"]
    slides[at].add("\n\n{line}")
    write_file("old", slides.join("\n---\n"))
    slides[at].add(each("", "\n\nEdited"))
    write_file("new", slides.join("\n---\n"))

    result = run_command(arguments)
    expect result.exit_code == 1 and result.stdout.starts_with("slide {at + 1} (copied from")
    expect result.stdout.ends_with("Checked 3 slides: 1 leftover.\n")
  })
}

test "a text file may have form feeds and CR LF, and a figure may be retyped" with scenarios {
  expected = """
    slide 1 (copied from old slide 2)
      stale figure in text: €1200 million
        here: Net debt of €1200 million
        from: old slide 2, text: Net debt of $1,200.0m

    Checked 1 slide: 1 leftover.

    """
  with_tool(() => {
    expect run_on(
      "Northwind\r\n\u{c}Northwind debt\r\nNet debt of $1,200.0m\r\n\u{c}",
      "Bluepeak debt\nNet debt of €1200 million\n",
    ) == leftovers(expected)
  })
}
