// Runs the command with --signed and --show-signed. signing.tests has the drawn cases.
import server/scenarios { CommandResult, run_command, write_file }
import ./running {
  arguments, heading, leftovers, locked_line, names_line, refusal, run_on, tax, with_tool,
}
import ./samples

const old_pitch = """
  Northwind valuation
  Taxed at 25.5%
  Net debt of $112.4m
  Sells frozen desserts
  ---
  Northwind peers
  Trades below dairy rivals
  Figures come from FactSet and broker research

  """

const sources = "Figures come from FactSet and broker research"
const peers = "Bluepeak peers\nTrades above software rivals\n{sources}\n"
const valuation = "Bluepeak valuation\nTaxed at 25.5%\nNet debt of $112.4m\nSells payroll tools\n"
const first_draft = "{valuation}---\n{peers}"

// Each of these is a finding without its indent or its mark.
const debt =
  "stale figure in text: $112.4m\n    here: Net debt of $112.4m\n    from: old slide 1, text\n"

const house_wording = "stale description in text: {sources}\n    from: old slide 2, text\n"

// The first draft's report, with these marks on two of its findings.
fn first_report(tax_mark: Str = "ok", wording_mark: Str = "ok [house wording]") -> Text {
  "{heading(1, 1)}{tax_mark}  {tax}  {debt}\n{heading(2, 2)}{wording_mark}  {house_wording}\n"
    + "Checked 2 slides: 3 leftovers.\n"
}

test "a marked finding is left out and counted, and so is a heading over nothing" with scenarios {
  with_tool(() => {
    expect run_on(old_pitch, first_draft) == leftovers(first_report("", ""))
    expect run_on(old_pitch, first_draft, signed: [first_report("", "")])
      == leftovers(first_report("", ""))
    expect run_on(old_pitch, first_draft, signed: [first_report()])
      == leftovers("{heading(1, 1)}  {debt}\nChecked 2 slides: 1 leftover, 2 signed off.\n")
  })
}

test "a sign-off survives moving slides, and a file that was edited on Windows" with scenarios {
  signed = first_report().replace("ok  stale", "  OK stale").replace("\n", " \r\n")
  with_tool(() => {
    expect run_on(old_pitch, "{peers}---\n{valuation.replace("112.4", "38.6")}", signed: [signed])
      == CommandResult { stdout: "Checked 2 slides: no leftovers, 2 signed off.\n" }
  })
}

test "a sign-off doesn't survive an edit to the wording that it shows" with scenarios {
  draft = first_draft.replace("112.4", "38.6").replace("25.5%", "25.5% in Ireland")
  expected = """
    slide 1 (copied from old slide 1)
      stale figure in text: 25.5%
        here: Taxed at 25.5% in Ireland
        from: old slide 1, text: Taxed at 25.5%

    Checked 2 slides: 1 leftover, 1 signed off.

    """
  with_tool(() => {
    expect run_on(old_pitch, draft, signed: [first_report()]) == leftovers(expected)
  })
}

test "a new copy reopens a figure but not a description, and marks don't add up" with scenarios {
  draft =
    first_draft.replace("112.4", "38.6") + "---\nBluepeak returns\nTaxed at 25.5%\n{sources}\n"
  expected = "{heading(1, 1)}  {tax}\n{heading(3, 2)}  {tax}\n"
  with_tool(() => {
    expect run_on(old_pitch, draft, signed: [first_report(), first_report("ok", "")])
      == leftovers("{expected}Checked 3 slides: 2 leftovers, 2 signed off.\n")
  })
}

test "a figure isn't signed off by a file that leaves one of its copies unmarked" with scenarios {
  margin = "Gross margin of 41.5%"
  old_text = "Northwind in stores\n{margin}\nSells frozen desserts\n---\n"
    + "Northwind in wholesale\n{margin}\nShips bulk cream\n"
  figure = "  stale figure in text: 41.5%\n    here: {margin}\n    from: old slide"
  signed =
    "{heading(1, 1)}ok{figure} 1, text\n\n{heading(2, 2)}{each("", "no")}{figure} 2, text\n\n"
      + "Checked 2 slides: 2 leftovers.\n"
  with_tool(() => {
    expect run_on(old_text, "Bluepeak in wholesale\n{margin}\nShips tax forms\n", signed: [signed])
      == leftovers("{heading(1, 2)}{figure} 2, text\n\nChecked 1 slide: 1 leftover.\n")
  })
}

test "an incomplete check exits with 2, even if every finding is signed off" with scenarios {
  signed =
    "ok unedited slide, first detail in text: $77.7m\nhere: Debt of $77.7m\nfrom: old slide 9, text"
  expected = """
    Check the spelling of "Northwind", which isn't in the old presentation.
    {locked_line}Checked 2 slides: 0 leftovers so far, 1 signed off.

    """
  with_tool(() => {
    expect run_on("Debt of $77.7m", samples.with_locked_chart("Debt of $77.7m"), signed: [signed])
      == CommandResult { exit_code: 2, stdout: expected }
  })
}

test "a signed file may be UTF-16, as PowerShell saves it" with scenarios {
  units = "\u{feff}{first_report()}".to_utf16()
  with_tool(() => {
    expected = run_on(old_pitch, first_draft, signed: [first_report()])
    write_file("v1", units.flat_map(unit => copy unit.le_bytes()[..]))
    expect run_command("{arguments} --signed v1") == expected
  })
}

test "a signed file that can't be used is refused, even after a good one" with scenarios {
  stray = "begins with \"ok\", but doesn't start a whole finding with its \"from:\" line"
  (contents, problem) = each(
    ("", "is blank"),
    ("\u{feff} \r\n\u{a0}\n", "is blank"),
    ("PK\u{3}\u{4}\u{0}", "isn't Unicode text"),
    (first_report("").replace("    here: Taxed", "ok  here: Taxed"), "line 3 {stray}"),
  )
  with_tool(() => {
    expect run_on(old_pitch, first_draft, signed: [first_report(), contents])
      == refusal("v2: {problem}")
    expect run_command("{arguments} --signed v3") == refusal("v3: no such file or folder")
  })
}

test "marks sign off neither an old name nor a figure inside a description" with scenarios {
  footer = "Footer: Prepared for Northwind\n"
  old_text =
    "Northwind valuation\nTax rate of 25.5%\nNet debt of $112.4m\nSells frozen desserts\n{footer}"
  draft = "Bluepeak valuation\nTax rate of 25.5%\nNet debt of $38.6m\nSells payroll tools\n{footer}"
  name = """
      old name in footer: Northwind
        here: Prepared for Northwind
        from: old slide 1, footer

    """
  description = "  stale description in text: Tax rate of 25.5%\n    from: old slide 1, text\n"
  figure = "  {tax.replace("Taxed at", "Tax rate of")}"
  signed = "{heading(1, 1)}ok{name}ok{description}{figure}\nChecked 1 slide: 3 leftovers.\n"
  with_tool(() => {
    expect run_on(old_text, draft, signed: [signed]) == leftovers(
      "{heading(1, 1)}{name}{figure}\n{names_line}Checked 1 slide: 2 leftovers, 1 signed off.\n"
    )
  })
}

test "a marked old name gets one line, before the other closing lines, while it's there"
    with scenarios {
  name = "  old name in text: Northwind\n    from: the old deal's list of names\n"
  closing = "Check the spelling of \"Northwind\", which isn't in the old presentation.\n"
  found = "slide 1\n{name}\nslide 2\n{name}\n"
  summary = "Checked 2 slides: 2 leftovers.\n"
  twice = "Northwind\n---\nNorthwind"
  with_tool(() => {
    expect run_on("Ovens", twice, signed: ["ok{name}ok{name}", "{name}ok{name}"])
      == leftovers("{found}{names_line}{closing}{summary}")
    expect run_on("Ovens", twice, signed: [name]) == leftovers("{found}{closing}{summary}")
    expect run_on("Ovens", "Bluepeak", signed: ["ok{name}"])
      == CommandResult { stdout: "{closing}Checked 1 slide: no leftovers.\n" }
  })
}

test "--show-signed prints them in their places, in a report that replaces its files"
    with scenarios {
  team = "Your team\nPriya Raman, Managing Director\nTom Becker, Vice President\n"
  (old_text, draft) = ("{old_pitch}---\n{team}", "{team}---\n{first_draft}")
  unedited = "unedited slide, first detail in text: Priya Raman, Managing Director\n"
    + "    from: old slide 3, text\n"
  second_report = first_report("ok [statutory rate]", "")
    .replace("Checked 2 slides: 3", "{heading(3, 3)}ok  {unedited}\nChecked 3 slides: 4")
  expected = "{heading(1, 3)}ok {unedited}\n"
    + "{heading(2, 1)}ok [statutory rate] {tax}  {debt}\n"
    + "{heading(3, 2)}ok [house wording] {house_wording}\n"
    + "Checked 3 slides: 1 leftover, 3 signed off.\n"
  with_tool(() => {
    expect run_on(old_text, draft, signed: [first_report(), second_report], flags: "--show-signed")
      == leftovers(expected)
    expect run_on(old_text, draft, signed: [expected], flags: "--show-signed")
      == leftovers(expected)
    expect run_on(old_text, draft, flags: "--show-signed") == run_on(old_text, draft)
  })
}

test "the reason that's shown is the first from a file that signs the finding off" with scenarios {
  files: List<Text> = [
    "ok [half done] {tax}{tax}",
    "ok {tax}",
    "ok {tax}ok [first] {tax}ok [second] {tax}",
    "ok [third] {tax}",
  ]
  with_tool(() => {
    expect run_on(old_pitch, first_draft, signed: files, flags: "--show-signed").stdout
      .starts_with("{heading(1, 1)}ok [first] {tax}")
  })
}

test "a finding with a control character can be signed off, and a reason's isn't printed"
    with scenarios {
  old_text = old_pitch.replace("Taxed at", "Taxed\u{1b} at")
  draft = first_draft.replace("Taxed at", "Taxed\u{1b} at")
  printed = tax.replace("Taxed at", "Taxed\u{fffd} at")
  with_tool(() => {
    expect run_on(
      old_text,
      draft,
      signed: ["ok [\u{1b}[2J] {printed}"],
      flags: "--show-signed",
    ).stdout.contains("\nok [\u{fffd}[2J] {printed}")
  })
}
