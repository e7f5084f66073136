// Tests key figures, each of which is a small number above a caption.
import server/scenarios { CommandResult }
import ./check { Leftover }
import ./comparing
import ./deck { Page }
import ./plain_text
import ./running { clean_slide, one_stale_figure, run_on, with_tool }
import ./samples

// Few numbers, so that they often recur and count up.
table Number | text: Str | value: Int {
  zero       | "0"       | 0
  padded     | "08"      | 8
  eight      | "8"       | 8
  nine       | "9"       | 9
  ten        | "10"      | 10
  large      | "99"      | 99
}

// The old and the new slide write each caption in their own way.
table Caption | old_form: Str       | new_form: Str      | is_words: Bool {
  plants      | "Plants"            | "plants"           | true
  longer      | "Plants. Leased"    | "Plants. Leased"   | true
  renamed     | "Northwind offices" | "Bluepeak Offices" | true
  period      | "FY24"              | "FY24"             | false
  years       | "2023A | 2024E"     | "2023A | 2024E"    | false
}

data Drawn { number: Number, caption: Caption }

type Row = List<Drawn> where it.size <= 3

fn pages(paragraphs: [Str], is_pptx: Bool) -> List<Page> {
  if not is_pptx { return plain_text.parse_deck(paragraphs.join("\n\n")) }
  samples.slide(paragraphs.map(text => samples.paragraph(text)).join(""))
}

fn leftovers(old_pages: [Page], new_pages: [Page]) -> List<Leftover> {
  comparing.outcome(old_pages, new_pages).reviews[0].leftovers
}

test "a small number is stale just if the ancestor has it above the same caption" (
  old_tiles: Row,
  added: Row,
  is_kept: [Bool; 3],
  is_pptx: Bool,
) {
  var new_tiles = copy added[..]
  for at, tile in old_tiles {
    if is_kept[at] { new_tiles.push(tile) }
  }

  var old_text: List<Str> = ["Northwind company overview"]
  var new_text: List<Str> = ["Bluepeak company overview"]
  for tile in old_tiles { old_text.extend([tile.number.text, tile.caption.old_form]) }
  for tile in new_tiles { new_text.extend([tile.number.text, tile.caption.new_form]) }

  values = new_tiles.map(tile => tile.number.value)
  is_agenda = values.size >= 2 and values == List.filled_by(values.size, at => values[0] + at)
  stale = new_tiles.filter(
    tile => old_tiles.has(tile)
      and tile.caption.is_words
      and tile.number is not :zero | :padded
      and not is_agenda
  )

  found = leftovers(pages(old_text, is_pptx), pages(new_text, is_pptx))
    .filter(found => found.kind is :figure)
  expect found.map(leftover => leftover.quote.text) == stale.map(tile => copy tile.number.text)
  expect found.all(leftover => leftover.origin?.quote == leftover.quote)
}

// Slide 1 is the same in both presentations, apart from its "#", which is the client.
fn findings(slide: Str) -> List<Leftover> {
  leftovers(
    plain_text.parse_deck(slide.replace("#", "Northwind")),
    plain_text.parse_deck(slide.replace("#", "Bluepeak")),
  )
}

test "it's reported just as a larger number is" {
  slide = each(
    "# overview\n\n14\n\nPlants",
    "Overview\n\n14\n\nPlants",
    "14\n\nPlants\nNotes: Ask #",
    "14\n\n# plants\n\nSales of $412.5m",
  )
  small = findings(slide).map(found => (found.kind, found.quote.text.replace("14", "140")))
  expect small != []
    and small == findings(slide.replace("14", "140")).map(found => (found.kind, found.quote.text))
}

test "a number that isn't a slide's key figure isn't reported" {
  expect findings(
    each(
      "14\n\n# plants",
      "14\n\nPlants\nFooter: # | 3",
      "# overview\n\nPlants\n\n14",
      "# overview\n14\n\nPlants",
      "# overview\n\n14\nPlants",
      "# overview\n\n14.\n\nPlants",
      "# overview\nNotes: 14\n\nPlants",
      "# overview\nFooter: 14\n\nPlants",
    )
  ) == []
}

test "only the slide's ancestor counts" {
  old_pages = plain_text.parse_deck(
    "Northwind company overview\n---\nOvens, mixers, freezers, boilers\n\n14\n\nPlants"
  )
  expect leftovers(old_pages, plain_text.parse_deck("Bluepeak company overview\n\n14\n\nPlants"))
    == []
}

const old_profile = "Northwind at a glance\nSells frozen desserts\n\n14\n\nPlants\n\n8\n\nOffices\n"

test "a small number is stale above the same caption, and not above another" with scenarios {
  title = "Bluepeak at a glance\nSells payroll tools"
  with_tool(() => {
    expect run_on(old_profile, "{title}\n\n14\n\nPlants\n\n6\n\nOffices\n")
      == one_stale_figure("14", "14")
    expect run_on(old_profile, "{title}\n\n8\n\nPlants\n\n14\n\nOffices\n") == clean_slide
  })
}

test "the numbers of an agenda or a divider aren't stale" with scenarios {
  agenda = "1\n\nOverview\n\n2\n\nValuation\n\n3\n\nProcess"
  slides =
    "Agenda for #\n\n{agenda}\n---\n2\n\nValuation\nFooter: #\n---\n# sells @\n\n04\n\nAppendix\n"
  with_tool(() => {
    expect run_on(
      slides.replace("#", "Northwind").replace("@", "frozen desserts"),
      slides.replace("#", "Bluepeak").replace("@", "payroll tools"),
    ) == CommandResult { stdout: "Checked 3 slides: no leftovers.\n" }
  })
}

test "a small number that's approved with its caption isn't stale" with scenarios {
  with_tool(() => {
    expect run_on(
      "Our firm for Northwind\nCovers frozen desserts\n\n14\n\nOffices\n\n9\n\nBankers\n",
      "Our firm for Bluepeak\nCovers payroll tools\n\n14\n\nOffices\n\n6\n\nBankers\n",
      "14\n\nOffices\n",
    ) == clean_slide
  })
}
