// An old name has to be reported wherever it is in a file, and however it's cut up.
import server/scenarios { run_command, write_file }
import ./hiding { Spot }
import ./running { arguments, leftovers, with_tool }
import ./samples { Run }

table Name  | text: Str {
  word      | "Falcon"
  capitals  | "ACME"
  words     | "Northwind Foods"
  ampersand | "Hale & Cote"
  digits    | "E3 Fund 25"
}

table Lead | text: Str {
  nothing  | ""
  words    | "Prepared for "
  bracket  | "("
}

table Ending | text: Str {
  nothing    | ""
  possessive | "'s board"
  curly      | "’s"
  numbered   | " 2"
}

// What stands where a name is cut. Office escapes a line break in a spot that has no other way.
table Cut        | text: Str | has_line_break: Bool {
  new_run        | ""        | false
  line_break     | ""        | true
  hyphenated     | "-"       | true
  escaped_return | "_x000d_" | false
  escaped_feed   | "_x000A_" | false
  escaped_tab    | "_x000B_" | false
}

// A name among other words. Each cut is made before the letter with that index, if there's one.
data Wording { lead: Lead, name: Name, cuts: List<(Position, Cut)>, ending: Ending }

type Position = Size where it < 15

fn Wording.runs(self) -> List<Run> {
  var runs: List<Run> = [:plain(@lead.text)], from: Size = 0
  for (at, cut) in @cuts.filter(cut => cut.0 < @name.text.size).sorted_by(cut => cut.0) {
    runs.push(:plain(@name.text[from..at]))
    if not cut.text.is_empty() { runs.push(:plain(cut.text)) }
    if cut.has_line_break { runs.push(:line_break) }
    from = at
  }

  runs + [:plain(@name.text[from..]), :plain(@ending.text)]
}

// The presentation should have just this name in it, in that spot.
fn check_name_is_reported(name: Name, spot: Spot, presentation: [u8]) {
  write_file("old", "Unrelated")
  write_file("new", presentation)
  write_file("old-names", "Olsen\n{name.text}")
  write_file("new-names", "Heron")
  result = run_command(arguments)
  expect result.exit_code == 1 and result.stdout.ends_with(": 1 leftover.\n")

  (heading, some(quoted)) = result.stdout.cut_text("\n  old name in {spot.area}: ") else {
    panic("no name in {spot.area}: {result.stdout}")
  }

  expect heading == spot.place
  expect letters_in(quoted.cut('\n').0) == letters_in(name.text)

  write_file("new-names", "Heron\n{name.text.upper_ascii()}")
  expect run_command(arguments).exit_code == 0
}

fn letters_in(text: Str) -> List<u8> {
  text.bytes.filter(byte => byte.is_letter() or byte.is_digit())
}

test "an old name is reported from each spot in a file, unless both deals list it" with scenarios {
  spot = each(Spot.all)
  wording = Wording { lead: :nothing, name: :words, cuts: [(5, :line_break)], ending: :numbered }
  with_tool(() => check_name_is_reported(wording.name, spot, spot.holding(wording.runs())))
}

test "an old name is reported however it's cut up" (spot: Spot, wording: Wording) with scenarios {
  with_tool(() => check_name_is_reported(wording.name, spot, spot.holding(wording.runs())))
}

// These are the spots in which text can be raised or lowered.
type RichSpot = Spot
  where it is :text_box | :table_cell | :diagram | :footer | :notes | :chart_title | :modern_comment
    | :master | :layout | :document | :sheet_box | :sheet_chart | :inner_slide

type Height = level | raised | lowered

fn Height.of(self, text: Str) -> Run {
  match self {
    :level => :plain(text)
    :raised => :raised(text)
    :lowered => :lowered(text)
  }
}

// What may interrupt a line of words.
type Insert = footnote | footnotes | letter | star | trademark | subscript | slide_number

fn Insert.run(self) -> Run {
  match self {
    :footnote => :raised("1")
    :footnotes => :raised("(1, 2)")
    :letter => :raised("z")  // If a name had this letter, it could be spelled in two ways.
    :star => :raised("*")
    :trademark => :raised("tm")
    :subscript => :lowered("old")
    :slide_number => :slide_number(2)
  }
}

// Only the inserts separate the name from the words around it.
fn between_inserts(name: [Run], before: Insert, after: Insert) -> List<Run> {
  var runs: List<Run> = [:plain("FOR"), before.run()]
  runs.extend(name)
  runs + [after.run(), :plain("only")]
}

test "an old name is reported whichever of its letters are raised" (
  spot: RichSpot,
  name: Name,
  heights: [Height; 15],
  before: Insert,
  after: Insert,
) with scenarios {
  letters = List.filled_by(name.text.size, at => heights[at].of(name.text[at..at + 1]))
  with_tool(
    () => check_name_is_reported(name, spot, spot.holding(between_inserts(letters, before, after)))
  )
}

test "an old name is reported with a footnote marker anywhere in it" (
  spot: RichSpot,
  name: Name,
  position: Position,
  marker: Insert,
  before: Insert,
  after: Insert,
) with scenarios {
  at = position % name.text.size
  inside = if marker is :trademark | :subscript { Run.raised("2") } else { marker.run() }
  runs: List<Run> = [:plain(name.text[..at]), inside, :plain(name.text[at..])]
  with_tool(
    () => check_name_is_reported(name, spot, spot.holding(between_inserts(runs, before, after)))
  )
}

test "a new name excuses an old one across a line break, but not across paragraphs" with scenarios {
  (first, second) = (samples.paragraph("Delta"), samples.paragraph("Dental"))
  broken = samples.rich_text([:plain("Delta"), :line_break, :plain("Dental")])
  (xml, exit_code) = each((broken, 0), (first + second, 1))
  slide = each(xml, samples.rich_row([xml]))
  with_tool(() => {
    write_file("old-names", "Delta")
    write_file("new-names", "Delta Dental")
    write_file("new", samples.presentation([slide]))
    expect run_command(arguments).exit_code == exit_code
  })
}

test "a name is found across a line break that Office has escaped" with scenarios {
  with_tool(() => {
    write_file("new", Spot.category.holding([:plain("North_x000d_wind")]))
    expect run_command(arguments).stdout.contains("old name in chart: North wind\n")
  })
}

test "a name is traced to an old slide that has it within a longer name" with scenarios {
  with_tool(() => {
    write_file("old-names", "Northwind Foods\nNorthwind")
    write_file("old", "Agenda\n---\nAbout Northwind Foods")
    write_file("new", "Northwind Software")
    expect run_command(arguments).stdout
      .contains("from: old slide 2, text: About Northwind Foods\n")
  })
}

test "a model's path in a shape's tag is searched for names" with scenarios {
  with_tool(() => {
    write_file("new", Spot.tag_value.holding([:plain("Northwind_model_v12.xlsx")]))
    result = run_command(arguments)
    expect result.exit_code == 1
    expect result.stdout.starts_with("slide 2\n  old name in metadata: Northwind\n")
  })
}

test "accents, an ampersand and a capital inside a word hide no name" with scenarios {
  expected = """
    slide 1
      old name in text: SOCIETE GENERALE
        here: SOCIETE GENERALE's lenders
        from: old slide 1, text: Société Générale

    slide 2
      old name in text: Hale and Cote
        here: Hale and Cote advise
        from: old slide 2, text: Hale & Cote

    slide 3
      old name in text: Falcon
        here: FalconCo, not Falconer
        from: old slide 3, text: Falcon

    Checked 3 slides: 3 leftovers.

    """
  with_tool(() => {
    write_file("old", "Société Générale\n---\nHale & Cote\n---\nFalcon\n")
    write_file(
      "new",
      "SOCIETE GENERALE's lenders\n---\nHale and Cote advise\n---\nFalconCo, not Falconer\n",
    )
    write_file("old-names", "# The last deal\nSociété Générale\nHale & Cote\nFalcon\n")
    expect run_command(arguments) == leftovers(expected)
  })
}

test "a shared name isn't reported, and nor is an old one inside a new one" with scenarios {
  expected = """
    slide 2
      old name in text: Delta
        here: Hale for Delta, Dental plans
        from: old slide 1, text: Hale for Delta

    Checked 2 slides: 1 leftover.

    """
  with_tool(() => {
    write_file("old", "Hale for Delta\n")
    write_file("new", "Hale for Delta Dental\n---\nHale for Delta, Dental plans\n")
    write_file("old-names", "Delta\nHale\n")
    write_file("new-names", "Delta Dental\nHale\n")
    expect run_command(arguments) == leftovers(expected)
  })
}
