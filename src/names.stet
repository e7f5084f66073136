// The two deals' names and code names, and where the old deal's are left in a text.
import unicode
import ./letters { Letter }
import ./phrases { Match, Phrase }

pub data NotAName { line_number: Size }

// Reads one name from each line, apart from blank lines and comments, which begin with "# ".
pub fn parse_list(text: Str) -> List<Phrase> {
  var names = List<Phrase>()
  for index, line in text.lines() {
    name = Phrase(unicode.trim(line))
    if name.text is "" | "#" or name.text.starts_with("# ") { continue }
    if name.letters.is_empty() { fail NotAName { line_number: index + 1 } }
    names.push(name)
  }

  names
}

fn is_same_name(first: Phrase, second: Phrase) -> Bool {
  first.letters.map(letter => letter.char) == second.letters.map(letter => letter.char)
}

spec fn chars(name: Phrase) -> [Char] { name.letters.map(letter => letter.char) }

pub type Deals {
  pub readonly old_only: List<Phrase>,
  pub readonly new_names: List<Phrase>,
  pub readonly all_names: List<Phrase>,
}

pub fn Deals.new(old_names: [Phrase], new_names: [Phrase]) -> Deals {
  // A name is the old deal's own if no name of the new deal has the same letters.
  claim every name in old_names {
    if every other in new_names { chars(name) != chars(other) } { result.old_only.has(name) }
  }

  claim every name in result.old_only {
    old_names.has(name) and every other in new_names { chars(name) != chars(other) }
  }

  claim result.new_names == new_names

  old_only = old_names.filter(name => not new_names.any(other => is_same_name(name, other)))
  Deals { old_only, new_names, all_names: old_only + new_names }
}

// What's written between the letter `at` and the one before it. `folded` is the letters of `text`,
// here and below.
fn gap_before(text: Str, folded: [Letter], at: Int) -> Str {
  (some(previous), some(letter)) = (folded.get(at - 1), folded.get(at)) else return ""
  text.slice(previous.end, letter.start) else ""  // The letters of "&" or "ß" share their bytes.
}

fn is_blank(char: Char) -> Bool {
  (char.is_space() and char is not '\t') or unicode.is_default_ignorable(char)
}

fn ends_paragraph(gap: Str) -> Bool {
  gap.contains("\u{2029}")
    or gap.char_list().count(char => char is not '\r' and letters.ends_line(char)) >= 2
}

// Says whether a name is cut in two where the text has the gap `written` and the name has `own`.
fn divides(written: Str, own: Str) -> Bool {
  if written is "-" | "\u{2010}" | "\u{2011}" | "-\n" | "-\u{b}" | "_" | "'" | "’" { return false }

  own_punctuation = own.replace("’", "'").char_list()
  ends_paragraph(written)
    or written.replace("’", "'")
      .char_list()
      .any(char => not is_blank(char) and not own_punctuation.has(char))
}

fn is_divided_at(name: Phrase, offset: Size, text: Str, folded: [Letter], at: Size) -> Bool {
  divides(gap_before(text, folded, at + offset), gap_before(name.text, name.letters, offset))
}

// Names are matched loosely, so that none is missed. One that excuses an old name has to be surer:
// "Delta. Dental plans…" doesn't mention Delta Dental.
fn is_undivided(name: Phrase, text: Str, folded: [Letter], at: Size) -> Bool {
  for offset in 1..name.letters.size {
    if is_divided_at(name, offset, text, folded, at) { return false }
  }

  true
}

// The letters `from..to` are in an undivided appearance of the name.
spec fn lies_within(from: Int, to: Int, name: Phrase, text: Str, folded: [Letter]) -> Bool {
  any at in 0..folded.size {
    phrases.appears(name, folded, at)
      and at <= from
      and to <= at + name.letters.size
      and every offset in 1..name.letters.size { not is_divided_at(name, offset, text, folded, at) }
  }
}

fn is_inside(found: Match, name: Phrase, text: Str, folded: [Letter]) -> Bool {
  claim result == lies_within(found.from, found.to, name, text, folded)

  for at in max(found.to - name.letters.size, 0)..found.from + 1 {
    if name.stands_at(folded, at) and is_undivided(name, text, folded, at) { return true }
  }

  false
}

pub spec fn Deals.excuses(self, from: Int, to: Int, text: Str, folded: [Letter]) -> Bool {
  any name in @new_names { lies_within(from, to, name, text, folded) }
}

// Each match's `phrase` is an index in `old_only`.
pub fn Deals.stale_names(self, text: Str, folded: [Letter]) -> List<Match> {
  // Only the old deal's own names are reported, and not where they're part of the new deal's.
  claim every found in result {
    phrases.is_real(found, folded, @old_only) and not @excuses(found.from, found.to, text, folded)
  }

  // Each of them is reported wherever else it appears.
  claim every at in 0..folded.size {
    every name in @old_only {
      if phrases.appears(name, folded, at) {
        (any found in result { found.from <= at and at + name.letters.size <= found.to })
          or @excuses(at, at + name.letters.size, text, folded)
      }
    }
  }

  phrases.find(folded, @old_only)
    .filter(found => not @new_names.any(name => is_inside(found, name, text, folded)))
}
