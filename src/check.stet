// Compares the two presentations.
//
// The order of slides can't matter, because nothing that decides a finding sees it. Each new page
// is reviewed by itself, against the old pages sorted by their text. An old page is named by its
// index in that order, and only an Outcome says where it is.
import ./ancestors
import ./deck { Area, Content, Page, Place, Quote }
import ./descriptions
import ./figures
import ./mentions
import ./names { Deals }
import ./phrases { Phrase }
import ./reading { Origin, Reading, Run, Statement }

pub type Kind =
  | name(listed_as: Text)
  | figure
  | description
  | unedited  // the first detail of a slide that was copied whole, standing for them all

// Only a name can lack an origin, if it's on the old deal's list but not in its presentation.
pub data Leftover { kind: Kind, quote: Quote, origin: Origin? }

pub data Review { ancestor: Size?, leftovers: List<Leftover> }

// The old presentation, arranged for looking things up.
type Source {
  pages: List<Reading>,
  figures: figures.Index,
  descriptions: descriptions.Index,
  ancestors: ancestors.Index,
  mentions: mentions.Index,
}

fn Source.new(contents: [Content], deals: Deals, approved: [Phrase]) -> Source {
  pages = contents.map(content => Reading(content, deals, approved))
  Source {
    figures: figures.Index(pages),
    descriptions: descriptions.Index(pages),
    ancestors: ancestors.Index(pages.map(page => page.fingerprint())),
    mentions: mentions.Index(pages),
    pages,
  }
}

fn Source.leftover(self, kind: Kind, page: Reading, statement: Statement, run: Run) -> Leftover {
  original = @pages[run.origin.page]
  quote = original.quote(original.statements[run.origin.statement], run.origin.term, run.size)
  Leftover {
    kind,
    quote: page.quote(statement, run.at, run.size),
    origin: Origin { page: run.origin.page, quote },
  }
}

fn Source.stale_details(
  self,
  page: Reading,
  statement: Statement,
  ancestor: Size?,
) -> List<Leftover> {
  wording = @descriptions.stale_runs(statement, @pages, ancestor)
  amounts = @figures.stale_runs(statement, @pages, ancestor)
  wording.map(run => @leftover(:description, page, statement, run))
    + amounts.map(run => @leftover(:figure, page, statement, run))
}

// Renumbering a footnote isn't an edit.
fn wording_of(content: Content) -> List<(Area, Text)> {
  content
    .filter(section => section.area.use is :content)
    .map(section => (section.area, section.text))
}

fn is_unedited(content: Content, original: Content) -> Bool {
  wording_of(content) == wording_of(original)
}

// Details only stand out where their surroundings were edited. Otherwise the whole slide is either
// forgotten or standard, which is one decision for the reader. Its footer is another matter.
fn summarize_unedited(details: [Leftover]) -> List<Leftover> {
  first = details.first_where(detail => detail.quote.area.use is :content) else return details
  [Leftover { ..first, kind: :unedited }]
    + details.filter(detail => detail.quote.area.use is not :content)
}

fn review(content: Content, source: Source, deals: Deals, approved: [Phrase]) -> Review {
  page = Reading(content, deals, approved)
  ancestor = source.ancestors.ancestor(page.fingerprint())
  names = page.mentions.map(mention => Leftover {
    kind: :name(deals.old_only[mention.name].text),
    quote: mention.quote,
    origin: source.mentions.origin_of(mention, ancestor),
  })

  details = page.statements.flat_map(statement => source.stale_details(page, statement, ancestor))
  is_copy = ancestor is some(original) and is_unedited(content, source.pages[original].content)
  Review {
    ancestor,
    leftovers: names + if is_copy { summarize_unedited(details) } else { details },
  }
}

// There's a review for each of `new_places`. `unseen_names` are those of the old deal's own names
// that aren't in its presentation.
pub data Outcome {
  reviews: List<Review>,
  new_places: List<Place>,
  old_places: List<Place>,
  unseen_names: List<Text>,
}

pub fn Outcome.count(self) -> Int { @reviews.sum(review => review.leftovers.size) }

fn sort_key(content: Content) -> List<(Int, Text, Text)> {
  content.map(section => (Int(section.area), section.text, section.marked))
}

fn is_before(first: Content, second: Content) -> Bool { sort_key(first) < sort_key(second) }

fn contents_of(pages: [Page]) -> List<Content> { pages.map(page => page.sections) }

fn sorted_contents(pages: [Page]) -> List<Content> {
  var contents = contents_of(pages)
  contents.sort_with((a, b) => is_before(a, b))
  contents
}

fn place_of(content: Content, pages: [Page]) -> Place {
  (pages.first_where(page => page.sections == content)
    else panic("the content is from these pages")).place
}

pub fn compare(old_pages: [Page], new_pages: [Page], deals: Deals, approved: [Phrase]) -> Outcome {
  claim result.reviews.size == new_pages.size
  claim every at, page in new_pages {
    result.reviews[at]
      == review(page.sections, Source(sorted_contents(old_pages), deals, approved), deals, approved)
  }

  old_contents = sorted_contents(old_pages)
  source = Source(old_contents, deals, approved)
  Outcome {
    reviews: new_pages.map(page => review(page.sections, source, deals, approved)),
    new_places: new_pages.map(page => page.place),
    old_places: old_contents.map(content => place_of(content, old_pages)),
    unseen_names: source.mentions.unseen(deals.old_only),
  }
}

// However either presentation is reordered, a slide gets the same findings.
pub proof fn order_changes_only_locations(
  old_pages: [Page],
  old_moved: [Page],
  new_pages: [Page],
  new_moved: [Page],
  from: Size,
  to: Size,
  deals: Deals,
  approved: [Phrase],
) {
  require is_permutation(contents_of(old_pages), contents_of(old_moved))
  require from < new_pages.size, to < new_moved.size
  require new_pages[from].sections == new_moved[to].sections

  claim if compare(old_pages, new_pages, deals, approved) returns before {
    if compare(old_moved, new_moved, deals, approved) returns after {
      before.reviews[from] == after.reviews[to]
    }
  }

  sorting_forgets_order(old_pages, old_moved)
}

// So an old page's index stands for the same text in both outcomes.
proof fn sorting_forgets_order(pages: [Page], moved: [Page]) {
  require is_permutation(contents_of(pages), contents_of(moved))

  claim sorted_contents(pages) == sorted_contents(moved)

  sorted = sorted_contents(moved)
  prove every at in 1..sorted.size {
    sort_key(sorted[at - 1]) < sort_key(sorted[at]) or sorted[at - 1] == sorted[at]
  } by {
    only_equal_contents_tie(sorted[at - 1], sorted[at])
  }

  prove is_strict_weak_order(contents_of(pages), (a, b) => is_before(a, b))
  prove sorted_contents(pages).sorted((a, b) => is_before(a, b))
  permutation_sorted(sorted_contents(pages), sorted, (a, b) => is_before(a, b))
}

proof fn only_equal_contents_tie(first: Content, second: Content) {
  claim sort_key(first) < sort_key(second) or sort_key(second) < sort_key(first) or first == second
}
