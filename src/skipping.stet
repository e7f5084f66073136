// Leaves out the findings on the slides that the user skips.
//
// Skipping comes after the comparison, so it can't change what's found on another slide, and before
// signing off, so a finding that's left out is no copy of another.
import unicode
import ./check { Outcome, Review }
import ./deck { Page }

// A blank one would begin every title.
pub type TitleStart = Text where not unicode.trim(it).is_empty(), "can't be blank"

fn comparable(text: Str) -> Text { unicode.name_key(unicode.words(text).join(" ")) }

fn begins_with(title: Str, start: Str) -> Bool { comparable(title).starts_with(comparable(start)) }

fn is_skipped(page: Page, starts: [TitleStart]) -> Bool {
  claim if result { page.place is :slide(_) }

  page.title() is some(title) and starts.any(start => begins_with(title, start))
}

// An old name is reported wherever it appears, and even the bank's own slides can have one.
fn names_only(review: Review) -> Review {
  Review { ..review, leftovers: review.leftovers.filter(found => found.kind is :name(_)) }
}

// `pages` is the new presentation that the outcome reviews.
pub fn apply(take outcome: Outcome, pages: [Page], starts: [TitleStart]) -> Outcome {
  require outcome.reviews.size == pages.size

  // Every skipped slide is listed, in order, and no other is.
  claim result.skipped
    == (old outcome).skipped
      + pages.filter(page => is_skipped(page, starts)).map(page => page.place)

  // A slide that isn't skipped keeps its review, and one that is has nothing left but old names.
  claim result.reviews.size == pages.size
  claim every at, page in pages {
    if is_skipped(page, starts) {
      every found in result.reviews[at].leftovers {
        found.kind is :name(_) and (old outcome).reviews[at].leftovers.has(found)
      }
    } else {
      result.reviews[at] == (old outcome).reviews[at]
    }
  }

  // Whatever is skipped, no old name is hidden, and nor is anything that wasn't read.
  claim every at, review in (old outcome).reviews {
    every found in review.leftovers {
      if found.kind is :name(_) { result.reviews[at].leftovers.has(found) }
    }
  }

  claim result == Outcome { ..old outcome, reviews: result.reviews, skipped: result.skipped }

  // Without --skip, nothing changes.
  claim if starts.is_empty() { result == old outcome }

  for at, page in pages {
    if not is_skipped(page, starts) { continue }
    outcome.reviews[at] = names_only(outcome.reviews[at])
    outcome.skipped.push(page.place)
  }

  outcome
}

expect begins_with("Why Hale for dairy", " WHY \n\u{a0}\thale ")
expect begins_with("Teamwork", "team")
expect begins_with("Große Équipe", "GROSSE e\u{301}q")
expect not begins_with("Équipe", "e")
expect not begins_with("Your deal team", "deal team")
expect not begins_with("Why Hale", "Why Hale for dairy")
expect not begins_with("Why Hale", "WhyHale")
