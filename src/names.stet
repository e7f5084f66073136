// The two deals' names and code names, and where the old deal's are left in a text.
import unicode
import ./letters { Letter }
import ./phrases { Match, Phrase }

pub data NotAName { line_number: Size }

// Reads one name from each line, apart from blank lines and comments, which begin with "# ".
pub fn parse_list(text: Str) -> List<Phrase> {
  var names = List<Phrase>()
  for index, line in text.lines() {
    name = Phrase(unicode.trim(line))
    if name.text is "" | "#" or name.text.starts_with("# ") { continue }
    if name.letters.is_empty() { fail NotAName { line_number: index + 1 } }
    names.push(name)
  }

  names
}

fn is_same_name(first: Phrase, second: Phrase) -> Bool {
  first.letters.map(letter => letter.char) == second.letters.map(letter => letter.char)
}

spec fn chars(name: Phrase) -> [Char] { name.letters.map(letter => letter.char) }

pub type Deals {
  pub readonly old_only: List<Phrase>,
  pub readonly new_names: List<Phrase>,
  pub readonly all_names: List<Phrase>,
}

pub fn Deals.new(old_names: [Phrase], new_names: [Phrase]) -> Deals {
  // A name is the old deal's own if no name of the new deal has the same letters.
  claim every name in old_names {
    if every other in new_names { chars(name) != chars(other) } { result.old_only.has(name) }
  }

  claim every name in result.old_only {
    old_names.has(name) and every other in new_names { chars(name) != chars(other) }
  }

  claim result.new_names == new_names

  old_only = old_names.filter(name => not new_names.any(other => is_same_name(name, other)))
  Deals { old_only, new_names, all_names: old_only + new_names }
}

const dividers: List<Text> = [
  "\n\n", ".", ",", ";", ":", "!", "?", "|", "\t", "/", "(", ")", "•", "- ", "–", "—",
]

// Names are matched loosely, so that none is missed. One that excuses an old name has to be surer:
// "Delta. Dental plans…" doesn't mention Delta Dental.
fn is_undivided(written: Str, name: Phrase) -> Bool {
  dividers.all(divider => name.text.contains(divider) or not written.contains(divider))
}

spec fn lies_within(from: Int, to: Int, name: Phrase, folded: [Letter]) -> Bool {
  any at in 0..from + 1 {
    phrases.appears(name, folded, at) and to <= at + name.letters.size
  }
}

// `folded` is the letters of `text`, here and below.
fn is_inside(found: Match, name: Phrase, text: Str, folded: [Letter]) -> Bool {
  claim if result { lies_within(found.from, found.to, name, folded) }

  size = name.letters.size
  for at in max(found.to - size, 0)..found.from + 1 {
    if not name.stands_at(folded, at) { continue }
    if is_undivided(text[folded[at].start..folded[at + size - 1].end], name) { return true }
  }

  false
}

// Each match's `phrase` is an index in `old_only`.
pub fn Deals.stale_names(self, text: Str, folded: [Letter]) -> List<Match> {
  // Only the old deal's own names are reported.
  claim every found in result { phrases.is_real(found, folded, @old_only) }

  // Each of them is reported wherever it appears, unless it's part of a name of the new deal.
  claim every at in 0..folded.size {
    every name in @old_only {
      if phrases.appears(name, folded, at) {
        (any found in result { found.from <= at and at + name.letters.size <= found.to })
          or any other in @new_names { lies_within(at, at + name.letters.size, other, folded) }
      }
    }
  }

  phrases.find(folded, @old_only)
    .filter(found => not @new_names.any(name => is_inside(found, name, text, folded)))
}
