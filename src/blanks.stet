// Text in square brackets is a blank to fill in. One that a slide has left exactly as the template
// has it is approved, but only in its own sentence, since a draft may bracket its own figures too.
import unicode
import ./asides
import ./letters { Letter }
import ./phrases { Match }
import ./sentences { cell_dividers }

// Returns where each blank's "[" and "]" are. A bracket that has no partner is just punctuation.
pub fn brackets(text: Str) -> List<(Size, Size)> {
  var blanks = List<(Size, Size)>(), opened = List<Size>()
  for at, byte in text.bytes {
    if byte == '[' { opened.push(at) }
    if byte == ']' and opened.pop() is some(start) {
      while blanks.last() is some(inner) and inner.0 > start { _ = blanks.pop() }
      blanks.push((start, at))
    }
  }

  blanks
}

// Fixed wording is just its letters.
type Item = wording(Text) | blank(start: Size, end: Size) | divider

// In doubt, as at a line break or after "(a)", a sentence is taken to end.
const stops = ascii_set(".!?)\n\u{b}")

fn spelling(text: Str) -> Text { letters.spell(letters.of(text)) }

fn add_fixed(text: Str, edit all: List<List<Item>>) {
  for index, sentence in text.split_in(stops).list() {
    if index > 0 { all.push([]) }
    for at, cell in sentence.split_in(cell_dividers).list() {
      if at > 0 { all[all.size - 1].push(:divider) }
      wording = spelling(cell)
      if not wording.is_empty() { all[all.size - 1].push(:wording(wording)) }
    }
  }
}

fn sentences_of(text: Str) -> List<List<Item>> {
  var all: List<List<Item>> = [[]], from: Size = 0
  for (start, end) in brackets(text) {
    add_fixed(text[from..start], edit all)
    all[all.size - 1].push(:blank(start, end + 1))
    if text[end - 1] is '.' | '!' | '?' { all.push([]) }
    from = end + 1
  }

  add_fixed(text[from..], edit all)
  all.filter(sentence => not sentence.is_empty())
}

fn is_one_item(sentence: [Item]) -> Bool { sentence.count(item => item is not :divider) == 1 }

// Where a slide has to have a blank. The texts are the letters before it and after it.
type Setting =
  | next_to(Text, Text)
  | in_line_with(Text, Text)  // Other blanks or cells may come between.
  | alone

fn wording_in(item: read Item?) -> Text {
  if item is some(:wording(found)) { found } else { "" }
}

// The blank is item `at` of the sentence `index`.
fn settings_of(all: [List<Item>], index: Size, at: Size) -> List<Setting> {
  sentence = all[index]
  if is_one_item(sentence) {
    // Its line may only have run out of room.
    (last, next) = (wording_in(all.get(index - 1)?.last()), wording_in(all.get(index + 1)?.first()))
    return [Setting.alone, :next_to(last, ""), :next_to("", next)].filter(
      setting => setting != :next_to("", "")
    )
  }

  (before, after) = (wording_in(sentence.get(at - 1)), wording_in(sentence.get(at + 1)))
  if not before.is_empty() or not after.is_empty() { return [:next_to(before, after)] }

  earlier = sentence[..at].last_where(item => item is :wording(_))
  later = sentence[at..].first_where(item => item is :wording(_))
  [:in_line_with(wording_in(earlier), wording_in(later))]
}

// A line may break in it at any space.
fn as_written(blank: Str) -> Text { unicode.words(asides.unmarked(blank)).join(" ") }

// The templates' blanks, by how they're written.
pub type Index { settings: Map<Text, Set<Setting>> = Map() }

pub fn Index.new() -> Index { Index {} }

pub fn Index.add(edit self, text: Str) {
  if not text.has('[') { return }

  all = sentences_of(text)
  for index, sentence in all {
    for at, item in sentence {
      :blank(start, end) = item else continue
      @settings.get_or_insert(as_written(text[start..end]), Set())
        .extend(settings_of(all, index, at))
    }
  }
}

// Returns the letters of each blank that the text has left as it was. `folded` is all its letters.
pub fn Index.find(self, text: Str, folded: [Letter]) -> List<Match> {
  if @settings.is_empty() or not text.has('[') { return [] }

  var found = List<Match>()
  for sentence in sentences_of(text) {
    for item in sentence {
      :blank(start, end) = item else continue
      settings = @settings.get(as_written(text[start..end])) else continue
      from = folded.partition_point(letter => letter.start < start)
      to = folded.partition_point(letter => letter.start < end)
      (before, after) = (letters.spell(folded[..from]), letters.spell(folded[to..]))
      line_start = spelling(text[..start].cut_last('\n').1 else text[..start])
      line_end = spelling(text[end..].cut('\n').0)
      is_in_place = settings.any(setting => match setting {
        :next_to(last, next) => before.ends_with(last) and after.starts_with(next)
        :in_line_with(last, next) => line_start.contains(last) and line_end.contains(next)
        :alone => is_one_item(sentence)
      })

      if is_in_place { found.push(Match { phrase: 0, from, to }) }
    }
  }

  found
}
