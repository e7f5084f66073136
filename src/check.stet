// Compares the two presentations.
//
// The order of slides can't matter, because nothing that decides a finding sees it. Each new page
// is reviewed by itself, against the old pages sorted by their text. An old page is named by its
// index in that order, and only an Outcome says where it is.
part guarantees, unedited

import ./ancestors
import ./approval
import ./deck { Area, Content, Page, Place, Quote, Section, Unread }
import ./descriptions
import ./figures
import ./letters
import ./mentions
import ./names { Deals }
import ./phrases { Match, Phrase }
import ./reading { Mention, Reading, Statement }
import ./standard { Wording }
import ./tiles
import ./tracing { Origin, Run }

pub type Kind =
  | name(listed_as: Text)
  | figure
  | description
  | unedited  // the first detail of a slide that was copied whole, standing for them all

// Only a name can lack an origin, if it's on the old deal's list but not in its presentation.
pub data Leftover { kind: Kind, quote: Quote, origin: Origin? }

pub data Review { ancestor: Size?, leftovers: List<Leftover> }

// The old presentation, arranged for looking things up.
type Source {
  pages: List<Reading>,
  figures: figures.Index,
  descriptions: descriptions.Index,
  ancestors: ancestors.Index,
  mentions: mentions.Index,
}

// Each old page has been read, in the order given, and its names and figures are indexed.
spec fn Source.is_of(self, contents: [Content], deals: Deals, approved: Wording) -> Bool {
  @pages.size == contents.size
    and (every at, page in @pages { page.is_of(contents[at], deals, approved) })
    and @mentions.is_of(@pages, deals.old_only)
    and @figures.is_of(@pages)
}

fn Source.new(contents: [Content], deals: Deals, approved: Wording) -> Source {
  claim result.is_of(contents, deals, approved)

  pages = contents.map(content => Reading(content, deals, approved))
  Source {
    figures: figures.Index(pages),
    descriptions: descriptions.Index(pages),
    ancestors: ancestors.Index(pages.map(page => page.fingerprint())),
    mentions: mentions.Index(pages, deals.old_only),
    pages,
  }
}

// The leftover names and quotes the mention, and its origin is an old mention that has that name.
spec fn Leftover.reports(self, mention: Mention, old_pages: [Reading], deals: Deals) -> Bool {
  name = deals.old_only.get(mention.found.phrase) else return false
  @kind is :name(listed_as)
    and listed_as == name.text
    and @quote == mention.quote
    and if @origin is some(origin) {
      mentions.is_origin_of(mention.found.phrase, origin, old_pages, deals.old_only)
    }
}

fn Source.stale_name(self, mention: Mention, deals: Deals, ancestor: Size?) -> Leftover {
  claim if @mentions.is_of(@pages, deals.old_only) { result.reports(mention, @pages, deals) }

  Leftover {
    kind: :name(deals.old_only[mention.found.phrase].text),
    quote: mention.quote,
    origin: @mentions.origin_of(mention, ancestor),
  }
}

// The run's terms stand in both presentations, and those are what the two quotes show.
spec fn shows(
  quote: Quote,
  origin: Origin,
  run: Run,
  statement: Statement,
  page: Reading,
  old_pages: [Reading],
) -> Bool {
  original = old_pages.get(run.origin.page) else return false
  old_statement = original.statements.get(run.origin.statement) else return false
  tracing.is_copied(run, statement.terms, old_pages)
    and page.has_quote(quote, statement, run.at, run.size)
    and origin.page == run.origin.page
    and original.has_quote(origin.quote, old_statement, run.origin.term, run.size)
}

// The leftover shows some terms of the page. If it's a stale figure, each of them is a figure, or
// it's a key figure's one number.
spec fn Leftover.is_detail_of(self, page: Reading, old_pages: [Reading]) -> Bool {
  origin = @origin else return false
  @kind is not :name(_) and any statement in page.statements {
    any run: Run {
      shows(@quote, origin, run, statement, page, old_pages)
        and if @kind is :figure {
          figures.is_copied_figures(run, statement.terms, old_pages)
            or tiles.is_copied_label(run, statement.terms, old_pages)
        }
    }
  }
}

// The leftover is a stale figure whose quote takes in that term.
spec fn Leftover.is_figure_at(self, page: Reading, statement: Statement, at: Int) -> Bool {
  @kind is :figure and any run: Run {
    run.at <= at < run.at + run.size and page.has_quote(@quote, statement, run.at, run.size)
  }
}

fn Source.leftover(self, kind: Kind, page: Reading, statement: Statement, run: Run) -> Leftover {
  claim result.kind == kind
  claim if tracing.is_copied(run, statement.terms, @pages) {
    result.origin is some(origin) and shows(result.quote, origin, run, statement, page, @pages)
  }

  original = @pages[run.origin.page]
  quote = original.quote(original.statements[run.origin.statement], run.origin.term, run.size)
  Leftover {
    kind,
    quote: page.quote(statement, run.at, run.size),
    origin: Origin { page: run.origin.page, quote },
  }
}

spec fn Source.has_plain_figures(
  self,
  found: [Leftover],
  page: Reading,
  statement: Statement,
  ancestor: Size?,
) -> Bool {
  every at in 0..statement.terms.size {
    if @figures.must_find(statement, at, @pages, ancestor) {
      any leftover in found { leftover.is_figure_at(page, statement, at) }
    }
  }
}

fn Source.stale_details(self, page: Reading, index: Size, ancestor: Size?) -> List<Leftover> {
  claim every detail in result { detail.is_detail_of(page, @pages) }
  claim @has_plain_figures(result, page, page.statements[index], ancestor)

  statement = page.statements[index]
  wording = @descriptions.stale_runs(statement, @pages, ancestor)
  amounts = @figures.stale_runs(statement, @pages, ancestor)
  wording.map(run => @leftover(:description, page, statement, run))
    + amounts.map(run => @leftover(:figure, page, statement, run))
}

fn Source.all_details(self, page: Reading, ancestor: Size?) -> List<Leftover> {
  claim every detail in result { detail.is_detail_of(page, @pages) }
  claim every statement in page.statements { @has_plain_figures(result, page, statement, ancestor) }

  key_figures = tiles.stale_runs(page, @pages, ancestor)
  var details = List<Leftover>()
  for index in 0..page.statements.size {
    details.append(@stale_details(page, index, ancestor))
    if key_figures.get(index) is some(run) {
      details.push(@leftover(:figure, page, page.statements[index], run))
    }
  }

  details
}

// There's a finding for each of the page's mentions, and all the others are real details.
spec fn Review.is_of(self, page: Reading, old_pages: [Reading], deals: Deals) -> Bool {
  page.mentions.size <= @leftovers.size and every at, leftover in @leftovers {
    if page.mentions.get(at) is some(mention) {
      leftover.reports(mention, old_pages, deals)
    } else {
      leftover.is_detail_of(page, old_pages) or leftover.is_line_of(page, old_pages)
    }
  }
}

// One finding may stand for them all, but only on a slide that nobody edited.
spec fn Source.misses_no_plain_figure(self, review: Review, page: Reading) -> Bool {
  (every statement in page.statements {
    @has_plain_figures(review.leftovers, page, statement, review.ancestor)
  })
    or (review.leftovers.any(found => found.kind is :unedited)
      and review.ancestor is some(index)
      and @pages.get(index) is some(original)
      and is_unedited(page.content, original.content))
}

fn Source.review(self, page: Reading, deals: Deals) -> Review {
  claim if @mentions.is_of(@pages, deals.old_only) { result.is_of(page, @pages, deals) }
  claim @misses_no_plain_figure(result, page)
  claim @misses_no_copy(result, page)

  ancestor =
    @ancestors.ancestor(page.fingerprint(), at => is_unedited(page.content, @pages[at].content))
  names = page.mentions.map(mention => @stale_name(mention, deals, ancestor))
  details = @all_details(page, ancestor)
  if ancestor is some(original) and is_unedited(page.content, @pages[original].content) {
    return Review { ancestor, leftovers: names + @summarize_unedited(details, page, original) }
  }

  Review { ancestor, leftovers: names + details }
}

fn review(content: Content, source: Source, deals: Deals, approved: Wording) -> Review {
  claim if source.mentions.is_of(source.pages, deals.old_only) {
    result.is_of(Reading(content, deals, approved), source.pages, deals)
  }

  claim source.misses_no_plain_figure(result, Reading(content, deals, approved))
  claim source.misses_no_copy(result, Reading(content, deals, approved))

  source.review(Reading(content, deals, approved), deals)
}

// There's a review for each of `new_places`. `unseen_names` are those of the old deal's own names
// that aren't in its presentation, and `unread` is what wasn't searched in the new one. The reviews
// of the `skipped` slides have been cut down to their old names.
pub data Outcome {
  reviews: List<Review>,
  new_places: List<Place>,
  old_places: List<Place>,
  unseen_names: List<Text>,
  unread: List<(Unread, Place)>,
  skipped: List<Place> = [],
}

// A picture can never be searched, but a file that's damaged or encrypted could be once it's
// mended.
pub fn Outcome.is_complete(self) -> Bool { not @unread.any(found => found.0 is :damaged_file) }

fn sort_key(content: Content) -> List<(Int, Text, Bool, Text)> {
  content.map(section => {
    full = section.text_with_asides
    (Int(section.area), section.text, full is not none, full else "")
  })
}

fn is_before(first: Content, second: Content) -> Bool { sort_key(first) < sort_key(second) }

fn contents_of(pages: [Page]) -> List<Content> { pages.map(page => page.sections) }

fn sorted_contents(pages: [Page]) -> List<Content> {
  var contents = contents_of(pages)
  contents.sort_with((a, b) => is_before(a, b))
  contents
}

fn place_of(content: Content, pages: [Page]) -> Place {
  (pages.first_where(page => page.sections == content)
    else panic("the content is from these pages")).place
}

pub fn compare(old_pages: [Page], new_pages: [Page], deals: Deals, approved: Wording) -> Outcome {
  claim result.reviews.size == new_pages.size
  claim every at, page in new_pages {
    result.reviews[at]
      == review(page.sections, Source(sorted_contents(old_pages), deals, approved), deals, approved)
  }

  // Each review is of the slide in that place, and each origin is on the old slide in its place.
  claim result.new_places == new_pages.map(page => page.place)
  claim result.old_places.size == old_pages.size
  claim every at, content in sorted_contents(old_pages) {
    any page in old_pages {
      page.sections == content and page.place == result.old_places[at]
    }
  }

  claim every at, page in new_pages {
    old_readings = Source(sorted_contents(old_pages), deals, approved).pages
    result.reviews[at].is_of(Reading(page.sections, deals, approved), old_readings, deals)
  }

  claim every at, page in new_pages {
    Source(sorted_contents(old_pages), deals, approved)
      .misses_no_plain_figure(result.reviews[at], Reading(page.sections, deals, approved))
  }

  claim every at, page in new_pages {
    Source(sorted_contents(old_pages), deals, approved)
      .misses_no_copy(result.reviews[at], Reading(page.sections, deals, approved))
  }

  // All that wasn't read in the new presentation is passed on, with its place, and nothing else is.
  claim every page in new_pages {
    every kind in page.unread { result.unread.has((kind, page.place)) }
  }

  claim every found in result.unread {
    any page in new_pages { page.unread.has(found.0) and page.place == found.1 }
  }

  claim result.is_complete() == every page in new_pages { not page.unread.has(:damaged_file) }

  claim result.skipped.is_empty()

  old_contents = sorted_contents(old_pages)
  source = Source(old_contents, deals, approved)
  reviews = new_pages.map(page => review(page.sections, source, deals, approved))
  prove every at, page in new_pages {
    source.misses_no_plain_figure(reviews[at], Reading(page.sections, deals, approved))
  }

  Outcome {
    reviews,
    new_places: new_pages.map(page => page.place),
    old_places: old_contents.map(content => place_of(content, old_pages)),
    unseen_names: source.mentions.unseen(deals.old_only),
    unread: new_pages.flat_map(page => page.unread.map(kind => (kind, page.place))),
  }
}
