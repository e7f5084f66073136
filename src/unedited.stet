// The rule for a slide that was copied whole, which gets one finding in place of its details.
part of check

// Renumbering a footnote isn't an edit.
fn wording_of(content: Content) -> List<(Area, Text)> {
  content
    .filter(section => section.area.use is :content)
    .map(section => (section.area, section.text))
}

fn is_unedited(content: Content, original: Content) -> Bool {
  wording_of(content) == wording_of(original)
}

// The slide's text has two different words that aren't filler, stock words, names or approved.
spec fn has_two_own_words(page: Reading) -> Bool {
  any first in page.statements {
    any second in page.statements {
      page.content.get(first.section) is some(one)
        and page.content.get(second.section) is some(other)
        and one.area is :body
        and other.area is :body
        and any word in first.terms {
          any next in second.terms {
            word.role is :specific and next.role is :specific and word.key != next.key
          }
        }
    }
  }
}

// The leftover quotes the slide's text, which is just what it was on the old slide that it names.
spec fn Leftover.is_line_of(self, page: Reading, old_pages: [Reading]) -> Bool {
  opaque
  origin = @origin else return false
  original = old_pages.get(origin.page) else return false
  @kind is :unedited
    and origin.quote == @quote
    and is_unedited(page.content, original.content)
    and any section in page.content {
      section.area is :body
        and any start: Size, end: Size { reading.is_quote_of(@quote, section, start, end) }
    }
}

// A list of single words has no line that's a description, but it says as much as one that is.
fn Source.first_own_line(self, page: Reading, original: Size) -> Leftover? {
  proved require original < @pages.size and is_unedited(page.content, @pages[original].content)
  claim if has_two_own_words(page) { result is not none }
  claim if result is some(line) { line.kind is :unedited and line.is_line_of(page, @pages) }

  words = page.statements
    .filter(statement => page.content[statement.section].area is :body)
    .flat_map(statement => statement.terms.filter(term => term.role is :specific))
  first = try words.first()
  if words.all(word => word.key == first.key) { return none }

  body = page.content.first_where(section => section.area is :body) else panic("it has the words")
  (start, end) = body.lines_around(first.start, first.end)
  quote = body.quote(start, end)
  Leftover { kind: :unedited, quote, origin: Origin { page: original, quote } }
}

// Details only stand out where their surroundings were edited. Otherwise the whole slide is either
// forgotten or standard, which is one decision for the reader. Its footer is another matter.
fn Source.summarize_unedited(
  self,
  details: [Leftover],
  page: Reading,
  original: Size,
) -> List<Leftover> {
  proved require original < @pages.size and is_unedited(page.content, @pages[original].content)
  proved require every detail in details { detail.is_detail_of(page, @pages) }
  claim every found in result {
    found.is_detail_of(page, @pages) or found.is_line_of(page, @pages)
  }

  claim (result == details and not has_two_own_words(page))
    or result.any(found => found.kind is :unedited)

  first = if details.first_where(detail => detail.quote.area.use is :content) is some(detail) {
    Leftover { ..detail, kind: :unedited }
  } else {
    @first_own_line(page, original) else return details
  }

  [first] + details.filter(detail => detail.quote.area.use is not :content)
}

// A slide that was copied whole is reported if it has words of its own, however they're laid out.
spec fn Source.misses_no_copy(self, review: Review, page: Reading) -> Bool {
  if review.ancestor is some(index)
      and @pages.get(index) is some(original)
      and is_unedited(page.content, original.content)
      and has_two_own_words(page) {
    review.leftovers.any(found => found.kind is :unedited)
  }
}
