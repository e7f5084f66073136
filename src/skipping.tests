// Runs the command with --skip. signing.tests has the drawn cases.
import server/scenarios { CommandResult, run_command, write_file }
import ./running { arguments, heading, leftovers, locked_line, names_line, run_on, tax, with_tool }
import ./samples { Part }

const credentials = "312 mandates since inception\nRanked first among boutique advisers\n"
const why_hale = "Why Hale for software\n{credentials}"
const deal_team = "Your deal team\nPriya Raman, Managing Director\n"

const pitch_with_bank_slides =
  "Northwind valuation\nTaxed at 25.5%\nNet debt of $112.4m\nSells frozen desserts\n---\n"
    + "Why Hale for dairy\n{credentials}---\n{deal_team}"

const taxed = "Bluepeak valuation\nTaxed at 25.5%\nNet debt of $20.1m\nSells payroll tools\n"

const unedited_team = "unedited slide, first detail in text: Priya Raman, Managing Director\n"
  + "    from: old slide 3, text\n"

fn run_skipping(new_deck: [u8], flags: Str, signed: [Text] = []) -> CommandResult {
  run_on(pitch_with_bank_slides, new_deck, signed: signed, flags: flags)
}

test "a skipped slide's findings are left out, and the slide is listed" with scenarios {
  draft = "{taxed}---\n{why_hale}---\n{deal_team}"
  with_tool(() => {
    expect run_skipping(draft, "--skip 'Why Hale' --skip 'Your deal team'") == leftovers(
      "{heading(1, 1)}  {tax}\nSkipped: slide 2, slide 3.\nChecked 3 slides: 1 leftover.\n"
    )
  })
}

test "skipped slides are listed once each, in order, even without findings" with scenarios {
  draft = "{deal_team}---\n{taxed.replace("25.5", "21.0")}---\n\n{why_hale}---\n"
    + "Disclaimer\nNothing here is advice\n"
  flags = "--skip disclaimer --skip ' WHY   hale ' --skip your --skip 'Your deal'"
  with_tool(() => {
    expect run_skipping(draft, flags) == CommandResult {
      stdout: "Skipped: slide 1, slide 3, slide 4.\nChecked 4 slides: no leftovers.\n",
    }
  })
}

test "text that begins no title skips nothing" with scenarios {
  flags = "--skip 'deal team' --skip Priya --skip Credentials"
  with_tool(() => {
    expect run_skipping("{taxed}---\n{deal_team}", flags) == leftovers(
      "{heading(1, 1)}  {tax}\n{heading(2, 3)}  {unedited_team}\nChecked 2 slides: 2 leftovers.\n"
    )
  })
}

test "a slide isn't skipped for its notes" with scenarios {
  draft = "{deal_team}---\nNotes: Your deal team\nTaxed at 25.5%\n"
  found = "{heading(2, 3)}  {tax.replace("in text", "in notes")}\n"
  with_tool(() => {
    expect run_skipping(draft, "--skip 'Your deal team'")
      == leftovers("{found}Skipped: slide 1.\nChecked 2 slides: 1 leftover.\n")
  })
}

test "a skipped slide's finding isn't among the draft's copies" with scenarios {
  draft = "{taxed}---\nSample analysis\nTaxed at 25.5%\nSells widgets\n"
  signed = "{heading(1, 1)}ok  {tax}\nSkipped: slide 2.\nChecked 2 slides: 1 leftover.\n"
  with_tool(() => {
    expect run_skipping(draft, "--skip Sample", [signed]) == CommandResult {
      stdout: "Skipped: slide 2.\nChecked 2 slides: no leftovers, 1 signed off.\n",
    }
  })
}

test "a skipped slide's finding is neither shown nor counted as signed off" with scenarios {
  signed = "{heading(1, 1)}ok [statutory rate]  {tax}\n{heading(2, 3)}ok  {unedited_team}\n"
    + "Checked 2 slides: 2 leftovers.\n"
  expected = "{heading(1, 1)}ok [statutory rate] {tax}\n"
    + "Skipped: slide 2.\nChecked 2 slides: no leftovers, 1 signed off.\n"
  with_tool(() => {
    expect run_skipping("{taxed}---\n{deal_team}", "--skip 'Your deal team' --show-signed", [
      signed,
    ]) == CommandResult { stdout: expected }
  })
}

test "the old presentation is used whole, whatever its titles" with scenarios {
  expected = """
    slide 1 (copied from old slide 2)
      stale figure in text: 312
        here: Mandates to date: 312 mandates
        from: old slide 2, text: 312 mandates since inception

    Check the spelling of "Falcon", which isn't in the old presentation.
    Skipped: slide 2.
    Checked 2 slides: 1 leftover.

    """
  with_tool(() => {
    write_file("old", pitch_with_bank_slides)
    write_file("new", "Bluepeak outlook\nMandates to date: 312 mandates\n---\n{why_hale}")
    write_file("old-names", "Northwind\nFalcon\n")
    write_file("new-names", "Bluepeak\n")
    expect run_command("{arguments} --skip 'Why Hale'") == leftovers(expected)
  })
}

test "a blank --skip is refused, even after a good one" with scenarios {
  flags = "--skip 'Why Hale' --skip '{each(" ", "", "\t\n\u{a0}")}'"
  with_tool(() => {
    result = run_skipping("{taxed}---\n{why_hale}---\n{deal_team}", flags)
    expect result.exit_code == 2 and result.stdout == ""
    expect result.stderr.contains("--skip") and result.stderr.contains("can't be blank")
  })
}

test "a .pptx slide is skipped by its title placeholder, or else its first line" with scenarios {
  text_box = "<p:sp><p:txBody>{samples.paragraph("312 mandates since inception")}</p:txBody></p:sp>"
  title = samples.shape("title", samples.paragraph("Why") + samples.paragraph("Hale"))
  titled = samples.presentation([samples.paragraph("Bluepeak"), text_box + title])
  untitled = samples.presentation([samples.paragraph("Bluepeak"), text_box])
  skipped = CommandResult { stdout: "Skipped: slide 2.\nChecked 2 slides: no leftovers.\n" }
  with_tool(() => {
    expect run_skipping(titled, "--skip 'why hale'") == skipped
    expect run_skipping(titled, "").exit_code == 1
    expect run_skipping(titled, "--skip 312") == run_skipping(titled, "")
    expect run_skipping(untitled, "--skip 312") == skipped
  })
}

test "an old name on a skipped slide is still a leftover, and nothing else there is"
    with scenarios {
  name = """
      old name in footer: Northwind
        here: Prepared for Northwind
        from: old slide 1, text: Northwind valuation

    """
  draft = "{why_hale}Footer: Prepared for Northwind\n"
  closing = "Skipped: slide 1.\nChecked 1 slide: 1 leftover.\n"
  with_tool(() => {
    expect run_skipping(draft, "--skip why") == leftovers("{heading(1, 2)}{name}\n{closing}")
    expect run_skipping(draft, "--skip why", ["ok{name}"])
      == leftovers("{heading(1, 2)}{name}\n{names_line}{closing}")
  })
}

test "what wasn't read on a skipped slide is still listed, and leaves the check incomplete"
    with scenarios {
  slide = samples.placeholder("title", "Why Hale") + "<p:pic/>"
  draft = samples.presentation(
    ["", slide],
    [
      samples.links("ppt/slides/_rels/1.xml.rels", [("package", "/e.xlsx")]),
      Part("e.xlsx", "encrypted"),
    ],
  )
  expected = "Skipped: slide 2.\nNot read: pictures on slide 2.\n{locked_line}"
    + "Checked 2 slides: 0 leftovers so far.\n"
  with_tool(() => {
    expect run_skipping(draft, "--skip why") == CommandResult { exit_code: 2, stdout: expected }
  })
}

test "a copied list that's skipped keeps just its old name" with scenarios {
  slide = "Key customers\nWalmart\nKroger\nCostco\nSafeway\nPublix\nNorthwind\n"
  name = "  old name in text: Northwind\n    from: old slide 2, text\n"
  with_tool(() => {
    expect run_on(
      "Northwind\n---\n{slide}",
      "Bluepeak\n---\n{slide}",
      flags: "--skip 'Key customers'",
    ) == leftovers("{heading(2, 2)}{name}\nSkipped: slide 2.\nChecked 2 slides: 1 leftover.\n")
  })
}
