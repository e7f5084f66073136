// Input that's missing, damaged or of the wrong kind has to be refused, and never called clean.
import server/scenarios { main_host, run_command, write_file }
import ./hiding { Spot }
import ./running { arguments, name_options, refusal, with_tool }
import ./samples { Part }

test "input that can't be checked is never called clean" with scenarios {
  (file, contents, problem) = each(
    ("new", "%PDF-1.7", "isn't an unencrypted .pptx file or Unicode text"),
    ("new", "PK\u{3}\u{4}", "is damaged, encrypted or not a .pptx file"),
    ("old-names", "\u{0}", "isn't Unicode text"),
    ("new", "\n---\n", "has no text on its slides"),
    ("old", "", "has no text on its slides"),
    ("old-names", "# to do\n", "lists no names"),
    ("new-names", "Heron\n***", "line 2 has no letters or digits"),
    (
      "new-names",
      "Olsen\nNorthwind\nFalcon",
      "lists every name of the old deal, so none could be found",
    ),
    (
      "new-names",
      "Bluepeak\nNORTHWIND\nfalcon",
      "lists every name of the old deal, so none could be found",
    ),
  )
  with_tool(() => {
    write_file(file, contents)
    expect run_command(arguments) == refusal("{file}: {problem}")
  })
}

test "a presentation isn't called clean if any of the files can't be opened" with scenarios {
  file = each("old", "new", "old-names", "new-names", "fees")
  with_tool(() => {
    write_file("fees", "Fee of 1.25%")
    expect run_command("{arguments} --standard fees").exit_code == 0

    main_host().edit_disk(disk => disk.denied = [copy file])
    expect run_command("{arguments} --standard fees") == refusal("{file}: access is denied")
  })
}

test "a presentation whose slides are only pictures is refused" with scenarios {
  with_tool(() => {
    write_file("new", samples.presentation([
      "<p:pic><p:cNvPr name='Scan' descr='A slide'/></p:pic>",
    ]))
    expect run_command(arguments) == refusal("new: has no text on its slides")
  })
}

const pptx_arguments = "old.pptx new.pptx {name_options}"

test "text that's named like a PowerPoint file is refused" with scenarios {
  with_tool(() => {
    write_file("old.pptx", samples.presentation([samples.paragraph("Falcon")]))
    write_file("new.pptx", each("P", "<html>Please sign in</html>"))
    expect run_command(pptx_arguments)
      == refusal("new.pptx: is damaged, encrypted or not a .pptx file")
  })
}

test "a presentation that was saved as XML isn't read as text" with scenarios {
  with_tool(() => {
    write_file("new", "<?xml version='1.0'?><a:r><a:t>Fal</a:t></a:r><a:r><a:t>con</a:t></a:r>")
    expect run_command(arguments) == refusal("new: isn't an unencrypted .pptx file or Unicode text")
  })
}

test "an error page that's named like a slide show is refused" with scenarios {
  with_tool(() => {
    write_file("new.ppsm", "Please sign in")
    expect run_command("old new.ppsm {name_options}").exit_code == 2
  })
}

test "only plain text under a plain name is read as text" with scenarios {
  extension = each("txt", "pptx", "PPTM", "ppt", "potx", "potm", "pot", "ppsx", "ppsm", "pps")
  start = each("", "<5% churn", "<?xml version='1.0'?>", "\n<!DOCTYPE html>", "<HTML lang='en'>")
  with_tool(() => {
    write_file("new.{extension}", "{start}\nHeron")
    result = run_command("old new.{extension} {name_options}")
    expect result.exit_code == if extension == "txt" and start is "" | "<5% churn" { 0 } else { 2 }
  })
}

type Damage = change(at: u16, bits: u8) | drop(at: u16) | insert(at: u16, byte: u8) | cut(at: u16)

type Damages = List<Damage> where it.size <= 3

fn Damage.apply(self, edit bytes: List<u8>) {
  if bytes.is_empty() { return }
  match self {
    :change(at, bits) => bytes[Int(at) % bytes.size] ^= bits
    :drop(at) => _ = bytes.remove(Int(at) % bytes.size)
    :insert(at, byte) => bytes.insert(Int(at) % bytes.size, byte)
    :cut(at) => bytes.truncate(Int(at) % bytes.size)
  }
}

test "a damaged .pptx is refused, or gives the same report, or loses just an embedded file" (
  spot: Spot,
  damages: Damages,
  is_old: Bool,
) with scenarios {
  whole = spot.holding([:plain("Falcon sales of $412.5m")])
  var damaged = copy whole
  for damage in damages { damage.apply(edit damaged) }

  with_tool(() => {
    for file in ["old.pptx", "new.pptx"] { write_file(file, whole) }
    expected = run_command(pptx_arguments)
    expect expected.exit_code == 1

    write_file(if is_old { "old.pptx" } else { "new.pptx" }, damaged)
    result = run_command(pptx_arguments)
    if result == expected or (result.exit_code == 2 and result.stdout == "") { return }

    // Otherwise the damage is in the embedded file, so the report is as if that were encrypted.
    expect spot.area == "embedded file"
    locked = samples.presentation(
      [samples.paragraph("Agenda"), samples.paragraph("Overview")],
      [
        samples.links("ppt/slides/_rels/1.xml.rels", [("package", "/e.xlsx")]),
        Part("e.xlsx", "encrypted"),
      ],
    )
    write_file(if is_old { "old.pptx" } else { "new.pptx" }, locked)
    expect result == run_command(pptx_arguments)
  })
}
