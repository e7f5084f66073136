// A slide that was copied whole gets one finding, if it has a detail or two words of its own.
import server/scenarios { CommandResult }
import ./running { heading, leftovers, run_on, with_tool }

const customers = "Key customers\nWalmart\nKroger\nCostco\nSafeway\nPublix\n"

test "a list of single words that was copied whole is an unedited slide" with scenarios {
  found = "  unedited slide, first detail in text: Key customers\n    from: old slide 2, text\n"
  with_tool(() => {
    expect run_on("Northwind\n---\n{customers}", "Bluepeak\n---\n{customers}")
      == leftovers("{heading(2, 2)}{found}\nChecked 2 slides: 1 leftover.\n")
  })
}

test "stock words, approved wording and one other word don't make an unedited slide"
    with scenarios {
  offices = "Our offices\nLondon\nChicago\n"
  slides = "Agenda\nIntroduction\nValuation\nProcess\nAppendix\n---\n{offices}---\nThank you\n"
  with_tool(() => {
    expect run_on("Northwind\n---\n{slides}", "Bluepeak\n---\n{slides}", offices)
      == CommandResult { stdout: "Checked 4 slides: no leftovers.\n" }
  })
}
