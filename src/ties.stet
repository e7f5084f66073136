// A template's number that has little wording beside it would approve that figure everywhere. So
// it's tied to the nearest words, and is only approved where they stand too.
import unicode
import ./asides
import ./deck { Content, Section }
import ./letters { Letter, Range }
import ./phrases { Phrase }
import ./sentences { Word }

pub type Kind =
  | number      // has no words beside it
  | short_cell  // a number and one word
  | words
  | cut_words  // run into a blank, like "advisor" in "advisor[s]"

// Some of a template's fixed wording, in each form that it may take. `passage` counts the rows and
// sentences before it, and `cell` the cells.
pub data Fragment { kind: Kind, forms: List<Phrase>, passage: Size, cell: Size }

// Where the template has the words, as seen from the number.
type Position = before | after | other_cell | other_passage

data Anchor { forms: List<Phrase>, position: Position, is_cut: Bool }

// Each form begins with the letters of `spelling`. Any one of the anchors is enough.
pub type Tie { spelling: Text, forms: List<Phrase>, anchors: List<Anchor> }

fn Anchor.new(words: Fragment, position: Position) -> Anchor {
  Anchor { forms: words.forms, position, is_cut: words.kind is :cut_words }
}

// A short cell may be left out of a row, so the nearest words that stand by themselves count too.
fn nearest(before: [Fragment], after: [Fragment]) -> (List<Fragment>, List<Fragment>) {
  var last = List<Fragment>(), next = List<Fragment>()
  for skipped in [Kind.number, Kind.short_cell] {
    if before.last_where(other => other.kind != :number and other.kind != skipped) is some(words) {
      last.push_unique(words)
    }

    if after.first_where(other => other.kind != :number and other.kind != skipped) is some(words) {
      next.push_unique(words)
    }
  }

  (last, next)
}

fn anchors_in_passage(fragments: [Fragment], at: Size) -> List<Anchor> {
  number = fragments[at]
  from = fragments.partition_point(other => other.passage < number.passage)
  to = fragments.partition_point(other => other.passage <= number.passage)
  (last, next) = nearest(fragments[from..at], fragments[at + 1..to])
  last.map(words => Anchor(words, if words.cell == number.cell { :before } else { :other_cell }))
    + next.map(words => Anchor(words, if words.cell == number.cell { :after } else { :other_cell }))
}

fn anchors_beyond(before: [Fragment], after: [Fragment]) -> List<Anchor> {
  (last, next) = nearest(before, after)
  (last + next).map(words => Anchor(words, :other_passage))
}

// Ties the numbers of one section. `earlier` and `later` are from the others on its slide.
pub fn of(fragments: [Fragment], earlier: [Fragment], later: [Fragment]) -> List<Tie> {
  var ties = List<Tie>()
  for at, fragment in fragments {
    if fragment.kind is :words | :cut_words { continue }

    var anchors = anchors_in_passage(fragments, at)
    if anchors.is_empty() {
      anchors = anchors_beyond(fragments[..at], fragments[at + 1..])
    }

    if anchors.is_empty() { anchors = anchors_beyond(earlier, later) }
    shortest = fragment.forms.min_by(form => form.letters.size) else panic("a fragment has a form")
    ties.push(Tie { spelling: letters.spell(shortest.letters), forms: fragment.forms, anchors })
  }

  ties
}

// A section of a slide, with the letters of its text and of any text with asides.
type Sheet { section: read Section, folded: [Letter], full_letters: List<Letter> }

fn Sheet.new(section: Section, folded: [Letter]) -> Sheet {
  full_letters = if section.text_with_asides is some(full) { letters.of(full) } else { [] }
  Sheet { section, folded, full_letters }
}

fn Sheet.find(self, forms: [Phrase]) -> List<Range> {
  full = @section.text_with_asides else return phrases.ranges(@folded, forms)
  phrases.ranges(@folded, forms + asides.reworded(full, @full_letters, forms))
}

// Leaves out words that are part of one of the numbers, or "Days | 45 days" would need no "Days".
fn Sheet.find_anchor(self, anchor: Anchor, numbers: [Range]) -> List<Range> {
  found = if anchor.is_cut {
    anchor.forms.flat_map(form => form.find_in_words(@folded))
  } else {
    @find(anchor.forms)
  }

  found.filter(words => not numbers.any(number => number.covers(words.from, words.to)))
}

// Returns the index of the row or sentence that has this letter.
fn passage_at(letter: Int, passages: [List<Word>]) -> Int {
  passages.partition_point(words => words[0].from <= letter) - 1
}

// A blank's filling may seem to end the sentence, as "Yahoo! Japan" does. It hasn't, if the
// filling reads like a name from there on. `first` and `second` are on either side of it.
fn Sheet.is_parted_by_name(self, first: Range, second: Range, passages: [List<Word>]) -> Bool {
  last_word = passages[passage_at(first.to - 1, passages)].last() else panic("a passage has words")
  start = max(last_word.start, @folded[first.to - 1].end)
  rest = @section.text.slice(start, @folded[second.from].start) else return false
  rest.find_in(sentences.cell_dividers) is none
    and not ["\n\n", ".\n"].any(end => rest.contains(end))
    and not unicode.words(rest).any(word => sentences.starts_with_char(word, unicode.is_lower))
}

// Returns those of the numbers that these words approve.
fn Sheet.numbers_beside(
  self,
  words: Range,
  position: Position,
  numbers: [Range],
  passages: [List<Word>],
) -> List<Range> {
  passage = passage_at(words.from, passages)
  var found = numbers.filter(number => passage_at(number.from, passages) == passage)
  if position is :before
      and numbers.first_where(number => words.to <= number.from) is some(next)
      and @is_parted_by_name(words, next, passages) {
    found.push(next)
  }

  if position is :after
      and numbers.last_where(number => number.to <= words.from) is some(last)
      and @is_parted_by_name(last, words, passages) {
    found.push(last)
  }

  found
}

fn Sheet.is_on_slide(self, anchor: Anchor, numbers: [Range], slide: Content) -> Bool {
  not @find_anchor(anchor, numbers).is_empty() or slide.any(other => {
    if other.area == @section.area or other.area.use is :names_only { return false }
    folded = letters.of(other.text)
    not Sheet(other, folded).find_anchor(anchor, []).is_empty()
  })
}

// Returns the places in one of the slide's sections where a tied number is approved. `folded` is
// the letters of the section's text.
pub fn find(ties: [Tie], section: Section, folded: [Letter], slide: Content) -> List<Range> {
  if ties.is_empty() { return [] }

  // A section has few of the numbers, and this rules out the others far sooner than a search.
  sheet = Sheet(section, folded)
  spelled = letters.spell(folded) + letters.spell(sheet.full_letters)
  passages = sentences.split_keeping_rows(section.text, folded)
  var approved = List<Range>()
  for tie in ties {
    if not spelled.contains(tie.spelling) { continue }
    numbers = sheet.find(tie.forms)
    if numbers.is_empty() { continue }
    for anchor in tie.anchors {
      if anchor.position is :other_passage {
        if sheet.is_on_slide(anchor, numbers, slide) { approved.extend(numbers) }
        continue
      }

      for words in sheet.find_anchor(anchor, numbers) {
        approved.append(sheet.numbers_beside(words, anchor.position, numbers, passages))
      }
    }
  }

  approved
}
