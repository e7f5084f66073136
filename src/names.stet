// The two deals' names and code names, and where the old deal's are left in a text.
import unicode
import ./letters { Letter }
import ./phrases { Match, Phrase }

pub data NotAName { line_number: Size }

// Reads one name from each line, apart from blank lines and comments, which begin with "# ".
pub fn parse_list(text: Str) -> List<Phrase> {
  var names = List<Phrase>()
  for index, line in text.lines() {
    name = Phrase(unicode.trim(line))
    if name.text is "" | "#" or name.text.starts_with("# ") { continue }
    if name.letters.is_empty() { fail NotAName { line_number: index + 1 } }
    names.push(name)
  }

  names
}

fn is_same_name(first: Phrase, second: Phrase) -> Bool {
  first.letters.map(letter => letter.char) == second.letters.map(letter => letter.char)
}

pub type Deals {
  pub readonly old_only: List<Phrase>,
  pub readonly new_names: List<Phrase>,
  pub readonly all_names: List<Phrase>,
}

pub fn Deals.new(old_names: [Phrase], new_names: [Phrase]) -> Deals {
  old_only = old_names.filter(name => not new_names.any(other => is_same_name(name, other)))
  Deals { old_only, new_names, all_names: old_only + new_names }
}

const dividers: List<Text> = [
  "\n\n", ".", ",", ";", ":", "!", "?", "|", "\t", "/", "(", ")", "•", "- ", "–", "—",
]

// Names are matched loosely, so that none is missed. One that excuses an old name has to be surer:
// "Delta. Dental plans…" doesn't mention Delta Dental.
fn is_undivided(written: Str, name: Phrase) -> Bool {
  dividers.all(divider => name.text.contains(divider) or not written.contains(divider))
}

// `folded` is the letters of `text`, here and below.
fn is_inside(found: Match, name: Phrase, text: Str, folded: [Letter]) -> Bool {
  size = name.letters.size
  for at in max(found.to - size, 0)..found.from + 1 {
    if not name.stands_at(folded, at) { continue }
    if is_undivided(text[folded[at].start..folded[at + size - 1].end], name) { return true }
  }

  false
}

// Each match's `phrase` is an index in `old_only`.
pub fn Deals.stale_names(self, text: Str, folded: [Letter]) -> List<Match> {
  phrases.find(folded, @old_only)
    .filter(found => not @new_names.any(name => is_inside(found, name, text, folded)))
}
