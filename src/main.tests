// These tests run the real main on a simulated machine.
import server/scenarios { CommandResult, read_file, run_command, write_file }
import ./hiding { Spot }
import ./running {
  arguments, clean_slide, heading, leftovers, name_options, one_stale_figure, refusal, run_on,
  run_on_both, run_on_both_pptx, titled_pptx, with_tool,
}
import ./samples { Part, Run }

test "a clean presentation exits with 0" with scenarios {
  with_tool(() => { expect run_command(arguments) == clean_slide })
}

test "a finding gives the slide, the leftover and its origin" with scenarios {
  with_tool(() => {
    write_file("old-names", "Project Falcon\nFalcon\nNorthwind\nOlsen")
    write_file("new", "Bluepeak at a glance\nNotes: Ask North-\nwind's CFO\n---\nOlsen")
    expected = """
      slide 1 (copied from old slide 2)
        old name in notes: North- wind
          here: Ask North- wind's CFO
          from: old slide 2, notes: Call Northwind's CFO

      slide 2
        old name in text: Olsen
          from: the old deal's list of names

      Check the spelling of "Olsen", which isn't in the old presentation.
      Checked 2 slides: 2 leftovers.

      """
    expect run_command(arguments) == CommandResult { exit_code: 1, stdout: expected }
  })
}

test "PowerPoint files are read" with scenarios {
  with_tool(() => {
    write_file("new", samples.presentation(["", samples.placeholder("ftr", "Falcon")]))
    expect run_command(arguments).stdout.starts_with("slide 2\n  old name in footer: Falcon\n")
    write_file("new", samples.presentation(["<"]))
    expect run_command(arguments) == refusal("new: its part ppt/slides/1.xml is missing or damaged")
  })
}

test "standard wording can come from several files" with scenarios {
  with_tool(() => {
    write_file("old", "Falcon\nFee of 1.25%\nValid for 30 days")
    write_file("new", "Heron\nFee of 1.25%\nValid for 30 days")
    write_file("fees", "Fee of 1.25%")
    write_file("legal", "Valid for 30 days")
    write_file("empty", "")
    expect run_command("{arguments} --standard empty") == run_command(arguments)
    expect run_command("{arguments} --standard fees").stdout.ends_with(": 2 leftovers.\n")
    expect run_command("{arguments} --standard fees --standard legal").exit_code == 0
  })
}

test "a slide's control characters don't reach the terminal" with scenarios {
  with_tool(() => {
    write_file("new", "Falcon \u{1b}[2J")
    expect run_command(arguments).stdout.contains("here: Falcon \u{fffd}[2J\n")
  })
}

test "a wrong command line exits with 2" with scenarios {
  with_tool(() => {
    expect run_command("old x {name_options}") == refusal("x: no such file or folder")
    expect run_command("old new").exit_code == 2
    expect run_command("{arguments} --old-names old-names").exit_code == 2
    expect run_command("--help").stdout.contains("usage")
  })
}

const example = embed "../example/"

test "the README's example" with scenarios {
  with_tool(() => {
    for (name, contents) in example { write_file(name, contents) }
    result = run_command(
      "falcon.txt heron.txt --old-names falcon-names.txt --new-names heron-names.txt --standard standard.txt"
    )
    expect result.exit_code == 1 and read_file("report.txt") == result.stdout
  })
}

test "approved wording can come from a template's layout" with scenarios {
  wording: List<Run> = [:plain("Our fee"), :raised("1"), :plain(" is 1.25%")]
  with_tool(() => {
    write_file("old", "Falcon\nOur fee1 is 1.25%")
    write_file("new", "Heron\nOur fee1 is 1.25%")
    write_file("template", Spot.layout.holding(wording))
    expect run_command(arguments).stdout.contains("stale figure in text: 1.25%")
    expect run_command("{arguments} --standard template").exit_code == 0
  })
}

test "one leftover of any kind, on any slide, makes the exit code 1" with scenarios {
  line = each("Falcon", "Debt of $77.7m", "Maker of frozen desserts")
  at = each(0..3)
  with_tool(() => {
    var slides: List<Text> = ["Ovens", "Bakers", "Austin"]
    slides[at].add("\n\n{line}")
    write_file("old", slides.join("\n---\n"))
    slides[at].add(each("", "\n\nEdited"))
    write_file("new", slides.join("\n---\n"))

    result = run_command(arguments)
    expect result.exit_code == 1 and result.stdout.starts_with("slide {at + 1} (copied from")
    expect result.stdout.ends_with("Checked 3 slides: 1 leftover.\n")
  })
}

test "a template's tags approve nothing" with scenarios {
  with_tool(() => {
    write_file("old", "Falcon\nOur fee is 1.25%")
    write_file("new", "Heron\nOur fee is 1.25%")
    write_file("template", Spot.tag_value.holding([:plain("Our fee is 1.25%")]))
    expect run_command("{arguments} --standard template").exit_code == 1
  })
}

test "pictures and objects that weren't read leave the exit code as it was" with scenarios {
  with_tool(() => {
    write_file(
      "new",
      samples.presentation(
        [samples.paragraph("Heron"), ""],
        [
          samples.links("ppt/slides/_rels/2.xml.rels", [("image", "/a.png"), ("image", "/b.png")]),
          samples.links("ppt/slides/_rels/1.xml.rels", [
            ("image", "/a.png"),
            ("package", "/e.xlsb"),
          ]),
          Part("e.xlsb", samples.archive([Part("xl/workbook.bin", "Northwind")])),
        ],
      ),
    )
    expected = """
      Not read: pictures on slide 1, slide 2.
      Not read: embedded objects on slide 2.
      Checked 2 slides: no leftovers.

      """
    expect run_command(arguments) == CommandResult { stdout: expected }
  })
}

// Slide 2 has a chart whose workbook is encrypted.
fn with_locked_chart(first_slide: Str) -> List<u8> {
  samples.presentation(
    [samples.paragraph(first_slide), ""],
    [
      samples.links("ppt/slides/_rels/1.xml.rels", [("chart", "/ppt/chart.xml")]),
      Part("ppt/chart.xml", "<c:chart/>"),
      samples.links("ppt/_rels/chart.xml.rels", [("package", "e.xlsx")]),
      Part("ppt/e.xlsx", [0xd0, 0xcf, 0x11, 0xe0]),
    ],
  )
}

const locked_line = "Not read: damaged or encrypted embedded files on slide 2.\n"

test "a locked workbook leaves the check incomplete, and the rest is reported" with scenarios {
  (slide, count) = each(
    ("Heron", "0 leftovers"),
    ("Northwind", "1 leftover"),
    ("Northwind, Falcon", "2 leftovers"),
  )
  with_tool(() => {
    write_file("new", with_locked_chart(slide))
    result = run_command(arguments)
    expect result.exit_code == 2 and result.stderr == ""
    expect result.stdout.contains("old name in text: Northwind\n") == slide.contains("Northwind")
    expect result.stdout.ends_with("{locked_line}Checked 2 slides: {count} so far.\n")
  })
}

test "a locked workbook is passed over in the old presentation or a standard file" with scenarios {
  with_tool(() => {
    write_file("old", with_locked_chart("Northwind, Falcon"))
    write_file("new", samples.presentation([samples.paragraph("Northwind"), ""]))
    write_file("template", with_locked_chart("Terms"))
    result = run_command("{arguments} --standard template")
    expect result.exit_code == 1 and result.stdout.ends_with("\n\nChecked 2 slides: 1 leftover.\n")
  })
}

test "a template's number between blanks is only approved in its row" with scenarios {
  margin = "EBITDA margin of 12.5% in a good year"
  (old_text, new_text) = each(
    (
      "Northwind at a glance\n{margin}\nSells frozen desserts\n",
      "Bluepeak at a glance\n{margin}\nSells payroll tools\n",
    ),
    (
      "Northwind terms\nStake | Olsen | 12.5% | common\n{margin}\n",
      "Bluepeak terms\nStake | Adeyemi | 12.5% | preferred\n{margin}\n",
    ),
  )
  with_tool(() => {
    expect run_on(old_text, new_text, "Stake | [x] | 12.5% | [y]\n")
      == one_stale_figure("12.5%", margin)
  })
}

test "a template's cell of a number and a word is only approved in its row" with scenarios {
  old_text = """
    Northwind at a glance
    Customers pay in 45 days
    Sells frozen desserts
    ---
    Northwind terms
    Notice period | 45 days
    Signed in Duluth
    """
  new_text = """
    Bluepeak at a glance
    Clients settle in 45 days
    Sells payroll tools
    ---
    Bluepeak terms
    Notice period | 45 days
    Signed in Austin
    """
  with_tool(() => {
    expect run_on(old_text, new_text, "Notice period | 45 days\n") == one_stale_figure(
      "45",
      "Clients settle in 45 days",
      ": Customers pay in 45 days",
      "2 slides",
    )
  })
}

test "a template's number beside a blank is approved with its words" with scenarios {
  with_tool(() => {
    expect run_on(
      "Northwind terms\nNorthwind pays by June 30.\nMinimum retainer\n\nUSD 275 monthly\n",
      "Bluepeak terms\nBluepeak pays by June 30.\nMinimum retainer\n\nEUR 275 quarterly\n",
      "[Client] pays by [month] 30.\nMinimum retainer\n\n[currency] 275 [period]\n",
    ) == clean_slide
  })
}

const old_profile = "Northwind at a glance\nSells frozen desserts\n\n14\n\nPlants\n\n8\n\nOffices\n"

test "a small number is stale above the same caption, and not above another" with scenarios {
  title = "Bluepeak at a glance\nSells payroll tools"
  with_tool(() => {
    expect run_on(old_profile, "{title}\n\n14\n\nPlants\n\n6\n\nOffices\n")
      == one_stale_figure("14", "14")
    expect run_on(old_profile, "{title}\n\n8\n\nPlants\n\n14\n\nOffices\n") == clean_slide
  })
}

test "the numbers of an agenda or a divider aren't stale" with scenarios {
  agenda = "1\n\nOverview\n\n2\n\nValuation\n\n3\n\nProcess"
  slides =
    "Agenda for #\n\n{agenda}\n---\n2\n\nValuation\nFooter: #\n---\n# sells @\n\n04\n\nAppendix\n"
  with_tool(() => {
    expect run_on(
      slides.replace("#", "Northwind").replace("@", "frozen desserts"),
      slides.replace("#", "Bluepeak").replace("@", "payroll tools"),
    ) == CommandResult { stdout: "Checked 3 slides: no leftovers.\n" }
  })
}

test "a small number that's approved with its caption isn't stale" with scenarios {
  with_tool(() => {
    expect run_on(
      "Our firm for Northwind\nCovers frozen desserts\n\n14\n\nOffices\n\n9\n\nBankers\n",
      "Our firm for Bluepeak\nCovers payroll tools\n\n14\n\nOffices\n\n6\n\nBankers\n",
      "14\n\nOffices\n",
    ) == clean_slide
  })
}

const old_pitch = """
  Northwind valuation
  Taxed at 25.5%
  Net debt of $112.4m
  Sells frozen desserts
  ---
  Northwind peers
  Trades below dairy rivals
  Figures come from FactSet and broker research

  """

const sources = "Figures come from FactSet and broker research"
const peers = "Bluepeak peers\nTrades above software rivals\n{sources}\n"
const valuation = "Bluepeak valuation\nTaxed at 25.5%\nNet debt of $112.4m\nSells payroll tools\n"
const first_draft = "{valuation}---\n{peers}"

// Each of these is a finding without its indent or its mark.
const tax = "stale figure in text: 25.5%\n    here: Taxed at 25.5%\n    from: old slide 1, text\n"

const debt =
  "stale figure in text: $112.4m\n    here: Net debt of $112.4m\n    from: old slide 1, text\n"

const house_wording = "stale description in text: {sources}\n    from: old slide 2, text\n"

// The first draft's report, with these marks on two of its findings.
fn first_report(tax_mark: Str = "ok", wording_mark: Str = "ok [house wording]") -> Text {
  "{heading(1, 1)}{tax_mark}  {tax}  {debt}\n{heading(2, 2)}{wording_mark}  {house_wording}\n"
    + "Checked 2 slides: 3 leftovers.\n"
}

test "a marked finding is left out and counted, and so is a heading over nothing" with scenarios {
  with_tool(() => {
    expect run_on(old_pitch, first_draft) == leftovers(first_report("", ""))
    expect run_on(old_pitch, first_draft, signed: [first_report("", "")])
      == leftovers(first_report("", ""))
    expect run_on(old_pitch, first_draft, signed: [first_report()])
      == leftovers("{heading(1, 1)}  {debt}\nChecked 2 slides: 1 leftover, 2 signed off.\n")
  })
}

test "a sign-off survives moving slides, and a file that was edited on Windows" with scenarios {
  signed = first_report().replace("ok  stale", "  OK stale").replace("\n", " \r\n")
  with_tool(() => {
    expect run_on(old_pitch, "{peers}---\n{valuation.replace("112.4", "38.6")}", signed: [signed])
      == CommandResult { stdout: "Checked 2 slides: no leftovers, 2 signed off.\n" }
  })
}

test "a sign-off doesn't survive an edit to the wording that it shows" with scenarios {
  draft = first_draft.replace("112.4", "38.6").replace("25.5%", "25.5% in Ireland")
  expected = """
    slide 1 (copied from old slide 1)
      stale figure in text: 25.5%
        here: Taxed at 25.5% in Ireland
        from: old slide 1, text: Taxed at 25.5%

    Checked 2 slides: 1 leftover, 1 signed off.

    """
  with_tool(() => {
    expect run_on(old_pitch, draft, signed: [first_report()]) == leftovers(expected)
  })
}

test "a new copy reopens a figure but not a description, and marks don't add up" with scenarios {
  draft =
    first_draft.replace("112.4", "38.6") + "---\nBluepeak returns\nTaxed at 25.5%\n{sources}\n"
  expected = "{heading(1, 1)}  {tax}\n{heading(3, 2)}  {tax}\n"
  with_tool(() => {
    expect run_on(old_pitch, draft, signed: [first_report(), first_report("ok", "")])
      == leftovers("{expected}Checked 3 slides: 2 leftovers, 2 signed off.\n")
  })
}

test "a figure isn't signed off by a file that leaves one of its copies unmarked" with scenarios {
  margin = "Gross margin of 41.5%"
  old_text = "Northwind in stores\n{margin}\nSells frozen desserts\n---\n"
    + "Northwind in wholesale\n{margin}\nShips bulk cream\n"
  figure = "  stale figure in text: 41.5%\n    here: {margin}\n    from: old slide"
  signed =
    "{heading(1, 1)}ok{figure} 1, text\n\n{heading(2, 2)}{each("", "no")}{figure} 2, text\n\n"
      + "Checked 2 slides: 2 leftovers.\n"
  with_tool(() => {
    expect run_on(old_text, "Bluepeak in wholesale\n{margin}\nShips tax forms\n", signed: [signed])
      == leftovers("{heading(1, 2)}{figure} 2, text\n\nChecked 1 slide: 1 leftover.\n")
  })
}

test "an incomplete check exits with 2, even if every finding is signed off" with scenarios {
  signed =
    "ok unedited slide, first detail in text: $77.7m\nhere: Debt of $77.7m\nfrom: old slide 9, text"
  expected = """
    Check the spelling of "Northwind", which isn't in the old presentation.
    {locked_line}Checked 2 slides: 0 leftovers so far, 1 signed off.

    """
  with_tool(() => {
    expect run_on("Debt of $77.7m", with_locked_chart("Debt of $77.7m"), signed: [signed])
      == CommandResult { exit_code: 2, stdout: expected }
  })
}

test "a signed file may be UTF-16, as PowerShell saves it" with scenarios {
  units = "\u{feff}{first_report()}".to_utf16()
  with_tool(() => {
    expected = run_on(old_pitch, first_draft, signed: [first_report()])
    write_file("v1", units.flat_map(unit => copy unit.le_bytes()[..]))
    expect run_command("{arguments} --signed v1") == expected
  })
}

test "a signed file that can't be used is refused, even after a good one" with scenarios {
  stray = "begins with \"ok\", but doesn't start a whole finding with its \"from:\" line"
  (contents, problem) = each(
    ("", "is blank"),
    ("\u{feff} \r\n\u{a0}\n", "is blank"),
    ("PK\u{3}\u{4}\u{0}", "isn't Unicode text"),
    (first_report("").replace("    here: Taxed", "ok  here: Taxed"), "line 3 {stray}"),
  )
  with_tool(() => {
    expect run_on(old_pitch, first_draft, signed: [first_report(), contents])
      == refusal("v2: {problem}")
    expect run_command("{arguments} --signed v3") == refusal("v3: no such file or folder")
  })
}

const names_line = "Old names can't be signed off.\n"

test "marks sign off neither an old name nor a figure inside a description" with scenarios {
  footer = "Footer: Prepared for Northwind\n"
  old_text =
    "Northwind valuation\nTax rate of 25.5%\nNet debt of $112.4m\nSells frozen desserts\n{footer}"
  draft = "Bluepeak valuation\nTax rate of 25.5%\nNet debt of $38.6m\nSells payroll tools\n{footer}"
  name = """
      old name in footer: Northwind
        here: Prepared for Northwind
        from: old slide 1, footer

    """
  description = "  stale description in text: Tax rate of 25.5%\n    from: old slide 1, text\n"
  figure = "  {tax.replace("Taxed at", "Tax rate of")}"
  signed = "{heading(1, 1)}ok{name}ok{description}{figure}\nChecked 1 slide: 3 leftovers.\n"
  with_tool(() => {
    expect run_on(old_text, draft, signed: [signed]) == leftovers(
      "{heading(1, 1)}{name}{figure}\n{names_line}Checked 1 slide: 2 leftovers, 1 signed off.\n"
    )
  })
}

test "a marked old name gets one line, before the other closing lines, while it's there"
    with scenarios {
  name = "  old name in text: Northwind\n    from: the old deal's list of names\n"
  closing = "Check the spelling of \"Northwind\", which isn't in the old presentation.\n"
  found = "slide 1\n{name}\nslide 2\n{name}\n"
  summary = "Checked 2 slides: 2 leftovers.\n"
  twice = "Northwind\n---\nNorthwind"
  with_tool(() => {
    expect run_on("Ovens", twice, signed: ["ok{name}ok{name}", "{name}ok{name}"])
      == leftovers("{found}{names_line}{closing}{summary}")
    expect run_on("Ovens", twice, signed: [name]) == leftovers("{found}{closing}{summary}")
    expect run_on("Ovens", "Bluepeak", signed: ["ok{name}"])
      == CommandResult { stdout: "{closing}Checked 1 slide: no leftovers.\n" }
  })
}

test "--show-signed prints them in their places, in a report that replaces its files"
    with scenarios {
  team = "Your team\nPriya Raman, Managing Director\nTom Becker, Vice President\n"
  (old_text, draft) = ("{old_pitch}---\n{team}", "{team}---\n{first_draft}")
  unedited = "unedited slide, first detail in text: Priya Raman, Managing Director\n"
    + "    from: old slide 3, text\n"
  second_report = first_report("ok [statutory rate]", "")
    .replace("Checked 2 slides: 3", "{heading(3, 3)}ok  {unedited}\nChecked 3 slides: 4")
  expected = "{heading(1, 3)}ok {unedited}\n"
    + "{heading(2, 1)}ok [statutory rate] {tax}  {debt}\n"
    + "{heading(3, 2)}ok [house wording] {house_wording}\n"
    + "Checked 3 slides: 1 leftover, 3 signed off.\n"
  with_tool(() => {
    expect run_on(old_text, draft, signed: [first_report(), second_report], flags: "--show-signed")
      == leftovers(expected)
    expect run_on(old_text, draft, signed: [expected], flags: "--show-signed")
      == leftovers(expected)
    expect run_on(old_text, draft, flags: "--show-signed") == run_on(old_text, draft)
  })
}

test "the reason that's shown is the first from a file that signs the finding off" with scenarios {
  files: List<Text> = [
    "ok [half done] {tax}{tax}",
    "ok {tax}",
    "ok {tax}ok [first] {tax}ok [second] {tax}",
    "ok [third] {tax}",
  ]
  with_tool(() => {
    expect run_on(old_pitch, first_draft, signed: files, flags: "--show-signed").stdout
      .starts_with("{heading(1, 1)}ok [first] {tax}")
  })
}

test "a finding with a control character can be signed off, and a reason's isn't printed"
    with scenarios {
  old_text = old_pitch.replace("Taxed at", "Taxed\u{1b} at")
  draft = first_draft.replace("Taxed at", "Taxed\u{1b} at")
  printed = tax.replace("Taxed at", "Taxed\u{fffd} at")
  with_tool(() => {
    expect run_on(
      old_text,
      draft,
      signed: ["ok [\u{1b}[2J] {printed}"],
      flags: "--show-signed",
    ).stdout.contains("\nok [\u{fffd}[2J] {printed}")
  })
}

const credentials = "312 mandates since inception\nRanked first among boutique advisers\n"
const why_hale = "Why Hale for software\n{credentials}"
const deal_team = "Your deal team\nPriya Raman, Managing Director\n"

const pitch_with_bank_slides =
  "Northwind valuation\nTaxed at 25.5%\nNet debt of $112.4m\nSells frozen desserts\n---\n"
    + "Why Hale for dairy\n{credentials}---\n{deal_team}"

const taxed = "Bluepeak valuation\nTaxed at 25.5%\nNet debt of $20.1m\nSells payroll tools\n"

const unedited_team = "unedited slide, first detail in text: Priya Raman, Managing Director\n"
  + "    from: old slide 3, text\n"

fn run_skipping(new_deck: [u8], flags: Str, signed: [Text] = []) -> CommandResult {
  run_on(pitch_with_bank_slides, new_deck, signed: signed, flags: flags)
}

test "a skipped slide's findings are left out, and the slide is listed" with scenarios {
  draft = "{taxed}---\n{why_hale}---\n{deal_team}"
  with_tool(() => {
    expect run_skipping(draft, "--skip 'Why Hale' --skip 'Your deal team'") == leftovers(
      "{heading(1, 1)}  {tax}\nSkipped: slide 2, slide 3.\nChecked 3 slides: 1 leftover.\n"
    )
  })
}

test "skipped slides are listed once each, in order, even without findings" with scenarios {
  draft = "{deal_team}---\n{taxed.replace("25.5", "21.0")}---\n\n{why_hale}---\n"
    + "Disclaimer\nNothing here is advice\n"
  flags = "--skip disclaimer --skip ' WHY   hale ' --skip your --skip 'Your deal'"
  with_tool(() => {
    expect run_skipping(draft, flags) == CommandResult {
      stdout: "Skipped: slide 1, slide 3, slide 4.\nChecked 4 slides: no leftovers.\n",
    }
  })
}

test "text that begins no title skips nothing" with scenarios {
  flags = "--skip 'deal team' --skip Priya --skip Credentials"
  with_tool(() => {
    expect run_skipping("{taxed}---\n{deal_team}", flags) == leftovers(
      "{heading(1, 1)}  {tax}\n{heading(2, 3)}  {unedited_team}\nChecked 2 slides: 2 leftovers.\n"
    )
  })
}

test "a slide isn't skipped for its notes" with scenarios {
  draft = "{deal_team}---\nNotes: Your deal team\nTaxed at 25.5%\n"
  found = "{heading(2, 3)}  {tax.replace("in text", "in notes")}\n"
  with_tool(() => {
    expect run_skipping(draft, "--skip 'Your deal team'")
      == leftovers("{found}Skipped: slide 1.\nChecked 2 slides: 1 leftover.\n")
  })
}

test "a skipped slide's finding isn't among the draft's copies" with scenarios {
  draft = "{taxed}---\nSample analysis\nTaxed at 25.5%\nSells widgets\n"
  signed = "{heading(1, 1)}ok  {tax}\nSkipped: slide 2.\nChecked 2 slides: 1 leftover.\n"
  with_tool(() => {
    expect run_skipping(draft, "--skip Sample", [signed]) == CommandResult {
      stdout: "Skipped: slide 2.\nChecked 2 slides: no leftovers, 1 signed off.\n",
    }
  })
}

test "a skipped slide's finding is neither shown nor counted as signed off" with scenarios {
  signed = "{heading(1, 1)}ok [statutory rate]  {tax}\n{heading(2, 3)}ok  {unedited_team}\n"
    + "Checked 2 slides: 2 leftovers.\n"
  expected = "{heading(1, 1)}ok [statutory rate] {tax}\n"
    + "Skipped: slide 2.\nChecked 2 slides: no leftovers, 1 signed off.\n"
  with_tool(() => {
    expect run_skipping("{taxed}---\n{deal_team}", "--skip 'Your deal team' --show-signed", [
      signed,
    ]) == CommandResult { stdout: expected }
  })
}

test "the old presentation is used whole, whatever its titles" with scenarios {
  expected = """
    slide 1 (copied from old slide 2)
      stale figure in text: 312
        here: Mandates to date: 312 mandates
        from: old slide 2, text: 312 mandates since inception

    Check the spelling of "Falcon", which isn't in the old presentation.
    Skipped: slide 2.
    Checked 2 slides: 1 leftover.

    """
  with_tool(() => {
    write_file("old", pitch_with_bank_slides)
    write_file("new", "Bluepeak outlook\nMandates to date: 312 mandates\n---\n{why_hale}")
    write_file("old-names", "Northwind\nFalcon\n")
    write_file("new-names", "Bluepeak\n")
    expect run_command("{arguments} --skip 'Why Hale'") == leftovers(expected)
  })
}

test "a blank --skip is refused, even after a good one" with scenarios {
  flags = "--skip 'Why Hale' --skip '{each(" ", "", "\t\n\u{a0}")}'"
  with_tool(() => {
    result = run_skipping("{taxed}---\n{why_hale}---\n{deal_team}", flags)
    expect result.exit_code == 2 and result.stdout == ""
    expect result.stderr.contains("--skip") and result.stderr.contains("can't be blank")
  })
}

test "a .pptx slide is skipped by its title placeholder, or else its first line" with scenarios {
  text_box = "<p:sp><p:txBody>{samples.paragraph("312 mandates since inception")}</p:txBody></p:sp>"
  title = samples.shape("title", samples.paragraph("Why") + samples.paragraph("Hale"))
  titled = samples.presentation([samples.paragraph("Bluepeak"), text_box + title])
  untitled = samples.presentation([samples.paragraph("Bluepeak"), text_box])
  skipped = CommandResult { stdout: "Skipped: slide 2.\nChecked 2 slides: no leftovers.\n" }
  with_tool(() => {
    expect run_skipping(titled, "--skip 'why hale'") == skipped
    expect run_skipping(titled, "").exit_code == 1
    expect run_skipping(titled, "--skip 312") == run_skipping(titled, "")
    expect run_skipping(untitled, "--skip 312") == skipped
  })
}

test "an old name on a skipped slide is still a leftover, and nothing else there is"
    with scenarios {
  name = """
      old name in footer: Northwind
        here: Prepared for Northwind
        from: old slide 1, text: Northwind valuation

    """
  draft = "{why_hale}Footer: Prepared for Northwind\n"
  closing = "Skipped: slide 1.\nChecked 1 slide: 1 leftover.\n"
  with_tool(() => {
    expect run_skipping(draft, "--skip why") == leftovers("{heading(1, 2)}{name}\n{closing}")
    expect run_skipping(draft, "--skip why", ["ok{name}"])
      == leftovers("{heading(1, 2)}{name}\n{names_line}{closing}")
  })
}

test "what wasn't read on a skipped slide is still listed, and leaves the check incomplete"
    with scenarios {
  slide = samples.placeholder("title", "Why Hale") + "<p:pic/>"
  draft = samples.presentation(
    ["", slide],
    [
      samples.links("ppt/slides/_rels/1.xml.rels", [("package", "/e.xlsx")]),
      Part("e.xlsx", "encrypted"),
    ],
  )
  expected = "Skipped: slide 2.\nNot read: pictures on slide 2.\n{locked_line}"
    + "Checked 2 slides: 0 leftovers so far.\n"
  with_tool(() => {
    expect run_skipping(draft, "--skip why") == CommandResult { exit_code: 2, stdout: expected }
  })
}

test "an old name is found in Word's special runs, and in comments, charts and SmartArt"
    with scenarios {
  document = "word/document.xml"
  series = "<c:ser><c:tx><c:v>Northwind</c:v></c:tx></c:ser>"
  hyphenated = "<w:r><w:t>Northwind</w:t></w:r><w:r><w:noBreakHyphen/><w:t>owned plants</w:t></w:r>"
  aligned = "<w:r><w:t>NORTHWIND</w:t></w:r><w:r><w:ptab/></w:r><w:r><w:t>CONFIDENTIAL</w:t></w:r>"
  link = `<w:r><w:instrText> HYPERLINK "https://northwind.example/ir" </w:instrText></w:r>`
  (file, name, xml) = each(
    ("e.docx", document, hyphenated),
    ("e.docx", document, aligned),
    ("e.docx", document, link),
    ("e.pptx", "ppt/comments/comment1.xml", "<p:cm><p:text>Ask Northwind</p:text></p:cm>"),
    ("e.xlsx", "xl/charts/chart1.xml", series),
    ("e.pptx", "ppt/charts/chart1.xml", series),
    ("e.xlsx", "xl/diagrams/data1.xml", samples.paragraph("Northwind")),
  )
  parts: List<Part> = [
    samples.links("ppt/slides/_rels/1.xml.rels", [("package", "/{file}")]),
    Part(file, samples.archive([Part(name, "<root>{xml}</root>")])),
  ]
  with_tool(() => {
    write_file("new", samples.presentation([samples.paragraph("Bluepeak")], parts))
    result = run_command(arguments)
    expect result.exit_code == 1 and result.stdout.ends_with(": 1 leftover.\n")
    expect result.stdout.lower_ascii().contains("old name in embedded file: northwind\n")
  })
}

test "a row of negative figures is stale" with scenarios {
  expected = one_stale_figure("(45) | (52) | (61)", "Capex | (45) | (52) | (61)")
  with_tool(() => {
    expect run_on_both("Capex | (45) | (52) | (61)") == expected
    expect run_on_both_pptx(samples.row(["Capex", "(45)", "(52)", "(61)"])) == expected
  })
}

test "a small number in parentheses is a figure if its currency or unit touches them"
    with scenarios {
  expected = """
    slide 1 (copied from old slide 1)
      stale figure in text: $(45) million
        here: Net loss of $(45) million
        from: old slide 1, text
      stale figure in text: (12)%
        here: Growth of (12)%
        from: old slide 1, text

    Checked 1 slide: 2 leftovers.

    """
  with_tool(() => {
    expect run_on_both("Net loss of $(45) million\nGrowth of (12)%") == leftovers(expected)
  })
}

test "a figure in parentheses keeps its unit, and a marker stays a marker" with scenarios {
  loss = "Net loss of $(412.5) million"
  retyped = "Net loss of ($412.5 million)"
  markers =
    "Adjusted EBITDA (1)\n(1) Source: Company filings\n(2) | Based on management estimates\n"
  with_tool(() => {
    expect run_on("Northwind overview\n{loss}\n", "Bluepeak overview\n{retyped}\n")
      == one_stale_figure("$412.5 million", retyped, ": {loss}")
    expect run_on(
      "Northwind overview\n{loss}\n{markers}",
      "Bluepeak overview\nNet loss of $(412.5) billion\n{markers}",
    ) == clean_slide
  })
}

fn footnote(marker: Str, text: Str) -> Text { samples.rich_text([:raised(marker), :plain(text)]) }

test "a raised marker that begins a footnote is no figure, and needn't match" with scenarios {
  taxed_at = " Taxed at 25.5%"
  template = samples.presentation([footnote("1", taxed_at)])
  with_tool(() => {
    expect run_on_both_pptx(footnote("1", " Source: Company filings")) == clean_slide
    expect run_on_both_pptx(footnote("2", taxed_at), template) == clean_slide
    expect run_on_both_pptx(samples.paragraph("Taxed at 25.5%"), template) == clean_slide
  })
}

test "a raised marker isn't part of the figure that follows it" with scenarios {
  shares = "412.5m diluted shares"
  with_tool(() => {
    expect run_on(
      titled_pptx("Northwind", footnote(each("1", "2"), shares)),
      titled_pptx("Bluepeak", footnote("2", shares)),
    ) == one_stale_figure("412.5m", shares)
  })
}

test "a fixed figure in a date field is stale, and an automatic date isn't" with scenarios {
  label = `<a:p><a:fld id="{1}" type="datetime'$412.5m'"><a:t>$412.5m</a:t></a:fld></a:p>`
  date = `<a:p><a:fld id="{1}" type="datetime1"><a:t>1/8/2027</a:t></a:fld></a:p>`
  with_tool(() => {
    expect run_on_both_pptx(label) == one_stale_figure("$412.5m", "$412.5m")
    expect run_on_both_pptx(date) == clean_slide
  })
}

const customers = "Key customers\nWalmart\nKroger\nCostco\nSafeway\nPublix\n"

test "a list of single words that was copied whole is an unedited slide" with scenarios {
  found = "  unedited slide, first detail in text: Key customers\n    from: old slide 2, text\n"
  with_tool(() => {
    expect run_on("Northwind\n---\n{customers}", "Bluepeak\n---\n{customers}")
      == leftovers("{heading(2, 2)}{found}\nChecked 2 slides: 1 leftover.\n")
  })
}

test "stock words, approved wording and one other word don't make an unedited slide"
    with scenarios {
  offices = "Our offices\nLondon\nChicago\n"
  slides = "Agenda\nIntroduction\nValuation\nProcess\nAppendix\n---\n{offices}---\nThank you\n"
  with_tool(() => {
    expect run_on("Northwind\n---\n{slides}", "Bluepeak\n---\n{slides}", offices)
      == CommandResult { stdout: "Checked 4 slides: no leftovers.\n" }
  })
}

test "a copied list that's skipped keeps just its old name" with scenarios {
  slide = "{customers}Northwind\n"
  name = "  old name in text: Northwind\n    from: old slide 2, text\n"
  with_tool(() => {
    expect run_on(
      "Northwind\n---\n{slide}",
      "Bluepeak\n---\n{slide}",
      flags: "--skip 'Key customers'",
    ) == leftovers("{heading(2, 2)}{name}\nSkipped: slide 2.\nChecked 2 slides: 1 leftover.\n")
  })
}

test "a short cell in a template's table of one column is only approved with its words"
    with scenarios {
  column = samples.row(["Notice period"]) + samples.row(["45 days"])
  settled = samples.paragraph("Customers settle in 45 days")
  with_tool(() => {
    result = run_on_both_pptx(settled, samples.presentation([column]))
    expect result.stdout.contains("  stale figure in text: 45\n")
    expect result == run_on_both_pptx(settled, samples.presentation([
      samples.row(["Notice period", "45 days"]),
    ]))
    expect run_on_both_pptx(column, samples.presentation([column])) == clean_slide
  })
}

test "a blank that's left as it was is approved, and a figure that fills one isn't" with scenarios {
  fee = "Fee [capped at 1.25%] applies"
  with_tool(() => {
    expect run_on_both("{fee}\nRevenue of $412.5m", "{fee}\nRevenue of [$412.5m]\n")
      == one_stale_figure("$412.5m", "Revenue of $412.5m")
  })
}
