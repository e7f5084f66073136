// leftovers OLD NEW --old-names FILE --new-names FILE [--standard FILE]...
//   [--signed FILE]... [--show-signed] [--skip TEXT]...
//
// Reads the files and prints the report. No other module uses a port.
import cli
import io
import system
import unicode
import ./check
import ./deck { Page }
import ./marks { Entry }
import ./names { Deals }
import ./office
import ./phrases { Phrase }
import ./plain_text
import ./pptx
import ./report
import ./signing { Draft }
import ./skipping { TitleStart }
import ./standard
import ./zip_archive

// Searches a recycled presentation for what still belongs to the deal that it was copied from.
// Exits with 0 if there are no leftovers, with 1 if there are, and with 2 if it couldn't finish.
data Options {
  old_deck: cli.File,        // the presentation that was copied
  new_deck: cli.File,        // the presentation to check
  old_names: cli.File,       // the old deal's names and code names, one on each line
  new_names: cli.File,       // the same for the new deal
  standard: List<cli.File>,  // approved standard wording, in the same format as a presentation
  signed: List<cli.File>,    // a saved report, with "ok" before each finding that's fine
  show_signed: Bool,         // print the findings that are signed off too, with their marks
  skip: List<TitleStart>,    // report only old names on the slides whose titles begin with this
}

Options is cli.Cli { old_deck as "OLD", new_deck as "NEW", skip as "--skip TEXT" }

type BadInput { message: Text }

fn bad_input(file: cli.File, problem: Str) -> BadInput {
  BadInput { message: "{file.text()}: {problem}" }
}

fn read_bytes(file: cli.File) -> List<u8> {
  io.read(file.path()) catch e { fail BadInput { message: "{e.unquoted()}" } }
}

// A failed download may leave an error page under a presentation's name, which isn't its text.
fn has_powerpoint_name(name: Str) -> Bool {
  name.lower_ascii().cut_last('.').1
    is some("ppt" | "pptx" | "pptm" | "pot" | "potx" | "potm" | "pps" | "ppsx" | "ppsm")
}

// In a presentation that was saved as XML or as a web page, tags may cut any word.
fn is_markup(text: Str) -> Bool {
  start = text.trim_start().first_bytes(20).lower_ascii()
  ["<?xml", "<!doctype", "<html"].any(tag => start.starts_with(tag))
}

fn parse_deck(name: Str, bytes: [u8]) -> List<Page> {
  // What can't be read in one format isn't tried in the other.
  claim if succeeds { pptx.parse_deck never failed }

  if zip_archive.is_archive(bytes) or has_powerpoint_name(name) { return pptx.parse_deck(bytes) }

  text = plain_text.decode(bytes)
  if is_markup(text) { fail plain_text.NotText {} }
  plain_text.parse_deck(text)
}

fn read_pages(file: cli.File) -> List<Page> {
  bytes = read_bytes(file)
  parse_deck(file.text(), bytes) catch e {
    fail bad_input(file, match e {
      office.BadPart(bad) => "its part {bad.name} is missing or damaged"
      pptx.NotAPresentation(_) => "is damaged, encrypted or not a .pptx file"
      plain_text.NotText(_) => "isn't an unencrypted .pptx file or Unicode text"
    })
  }
}

fn is_slide_with_text(page: Page) -> Bool {
  page.place is :slide(_) and page.sections.any(section => section.area.use is not :names_only)
}

// A presentation that's only pictures is refused, or it would pass unread.
fn read_deck(file: cli.File) -> List<Page> {
  pages = read_pages(file)
  if not pages.any(is_slide_with_text) { fail bad_input(file, "has no text on its slides") }
  pages
}

fn read_text(file: cli.File) -> Text {
  bytes = read_bytes(file)
  plain_text.decode(bytes) catch _ { fail bad_input(file, "isn't Unicode text") }
}

fn read_names(file: cli.File) -> List<Phrase> {
  text = read_text(file)
  list = names.parse_list(text) catch e {
    fail bad_input(file, "line {e.line_number} has no letters or digits")
  }

  if list.is_empty() { fail bad_input(file, "lists no names") }
  list
}

// A shell empties the file before we start, if the new report is sent to it with `>`.
fn read_signed(file: cli.File) -> List<Entry> {
  text = read_text(file)
  if unicode.trim(text).is_empty() { fail bad_input(file, "is blank") }
  marks.parse(text) catch e {
    problem = "begins with \"ok\", but doesn't start a whole finding with its \"from:\" line"
    fail bad_input(file, "line {e.line_number} {problem}")
  }
}

fn run(options: Options) -> Draft {
  // No failure to read a file is passed over, and the outcome compares what was read.
  claim if succeeds {
    io.read never failed
      and parse_deck never failed
      and names.parse_list never failed
      and read_text never failed
      and marks.parse never failed
  }

  claim if succeeds { last Draft.new returned draft and draft == result }
  claim before Draft.new(outcome, _) { last skipping.apply returned kept and kept == outcome }
  claim before skipping.apply(outcome, pages, starts) {
    starts == options.skip
      and last check.compare(new_pages: pages) returned compared
      and compared == outcome
  }

  claim before Draft.new(_, signed_files) {
    signed_files.size == options.signed.size and every at, entries in signed_files {
      any read_signed(file) returned parsed { file == options.signed[at] and parsed == entries }
    }
  }

  claim before check.compare(old_pages, new_pages, _, _) {
    (any read_deck(file) returned pages { file == options.old_deck and pages == old_pages })
      and any read_deck(file) returned pages { file == options.new_deck and pages == new_pages }
  }

  claim before check.compare(_, _, deals, _) {
    any read_names(old_file) returned old_names {
      any read_names(new_file) returned new_names {
        old_file == options.old_names
          and new_file == options.new_names
          and deals == Deals(old_names, new_names)
      }
    }
  }

  deals = Deals(read_names(options.old_names), read_names(options.new_names))
  if deals.old_only.is_empty() {
    fail bad_input(options.new_names, "lists every name of the old deal, so none could be found")
  }

  approved = standard.of_pages(options.standard.flat_map(file => read_pages(file)))
  signed_files = options.signed.map(file => read_signed(file))
  (old_pages, new_pages) = (read_deck(options.old_deck), read_deck(options.new_deck))
  outcome = check.compare(old_pages, new_pages, deals, approved)
  Draft(skipping.apply(outcome, new_pages, options.skip), signed_files)
}

fn main() -> u8 {
  // Apart from --help, it exits with 0 only if the check was complete and no leftover remains, and
  // with 1 only if one does.
  claim if run called and result < 2 {
    last run returned draft and draft.outcome.is_complete() and (result == 0) == draft.is_clean()
  }

  // Even an incomplete check gets its whole report, unless the output is lost.
  claim if io.write_stdout failed _ { result == 2 }
  claim not run returned _
    or io.write_stdout failed _
    or any run(options) returned draft { io.printed() == report.render(draft, options.show_signed) }

  claim run called or cli.read<Options> failed _
  claim if run failed _ { result == 2 and io.write_stdout never called }

  options = cli.read<Options>("leftovers", reject_repeats: true) catch e { return cli.report(e) }
  draft = run(options) catch e {
    return io.report(2, "leftovers: {system.unquoted_line(e.message)}")
  }

  io.write_stdout(report.render(draft, options.show_signed)) catch e {
    return io.report(2, "leftovers: the report is incomplete: {e}")
  }

  if not draft.outcome.is_complete() { return 2 }
  if draft.leftover_count() == 0 { 0 } else { 1 }
}
