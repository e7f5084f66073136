// The rules in NOTES.md, as they hold of a whole comparison.
part of check

// Wherever an old name appears on a slide, that slide's review has a finding that quotes it.
pub proof fn old_names_are_reported(
  old_pages: [Page],
  new_pages: [Page],
  deals: Deals,
  approved: Wording,
  slide: Size,
  section: Section,
  name: Phrase,
  at: Size,
) {
  require slide < new_pages.size, new_pages[slide].sections.has(section), deals.old_only.has(name)

  claim if compare(old_pages, new_pages, deals, approved) returns outcome {
    folded = letters.of(section.text)
    end = at + name.letters.size
    if phrases.appears(name, folded, at) and not deals.excuses(at, end, section.text, folded) {
      any leftover in outcome.reviews[slide].leftovers {
        leftover.kind is :name(_) and any found: Match {
          found.from <= at
            and end <= found.to
            and Mention { found, quote: leftover.quote }.is_in(section, deals)
        }
      }
    }
  }

  if compare(old_pages, new_pages, deals, approved) returns outcome {
    page = Reading(new_pages[slide].sections, deals, approved)
    leftovers = outcome.reviews[slide].leftovers
    prove reading.miss_no_name(page.mentions, section, deals)
    prove every index, mention in page.mentions {
      leftovers[index].kind is :name(_)
        and Mention { found: mention.found, quote: leftovers[index].quote } == mention
    }
  }
}

// None of the terms that a stale figure quotes is approved wording.
pub proof fn approved_wording_is_no_stale_figure(
  old_pages: [Page],
  new_pages: [Page],
  deals: Deals,
  approved: Wording,
  slide: Size,
  leftover: Leftover,
) {
  require slide < new_pages.size, leftover.kind is :figure

  claim if compare(old_pages, new_pages, deals, approved) returns outcome {
    page = Reading(new_pages[slide].sections, deals, approved)
    if outcome.reviews[slide].leftovers.has(leftover) {
      any statement in page.statements {
        any run: Run {
          page.has_quote(leftover.quote, statement, run.at, run.size)
            and every at, term in statement.terms {
              if run.at <= at < run.at + run.size {
                not approval.is_approved(
                  term,
                  page.content[statement.section],
                  letters.of(page.content[statement.section].text),
                  page.content,
                  approved,
                )
              }
            }
        }
      }
    }
  }
}

// A figure that's plainly copied from the slide's ancestor is reported, or else the whole slide is.
pub proof fn plainly_stale_figures_are_reported(
  old_pages: [Page],
  new_pages: [Page],
  deals: Deals,
  approved: Wording,
  slide: Size,
  sentence: Size,
  at: Size,
) {
  require slide < new_pages.size

  claim if compare(old_pages, new_pages, deals, approved) returns outcome {
    page = Reading(new_pages[slide].sections, deals, approved)
    old_readings = Source(sorted_contents(old_pages), deals, approved).pages
    if outcome.reviews[slide].ancestor is some(index)
        and old_readings.get(index) is some(ancestor)
        and page.statements.get(sentence) is some(statement)
        and figures.is_plainly_stale(statement, at, ancestor) {
      any leftover in outcome.reviews[slide].leftovers {
        leftover.is_figure_at(page, statement, at)
          or (leftover.kind is :unedited and is_unedited(page.content, ancestor.content))
      }
    }
  }

  if compare(old_pages, new_pages, deals, approved) returns outcome {
    page = Reading(new_pages[slide].sections, deals, approved)
    source = Source(sorted_contents(old_pages), deals, approved)
    found = outcome.reviews[slide]
    prove source.misses_no_plain_figure(found, page)
    if found.ancestor is some(index)
        and source.pages.get(index) is some(ancestor)
        and page.statements.get(sentence) is some(statement)
        and figures.is_plainly_stale(statement, at, ancestor) {
      prove source.figures.must_find(statement, at, source.pages, found.ancestor)
    }
  }
}

// However either presentation is reordered, a slide gets the same findings.
pub proof fn order_changes_only_locations(
  old_pages: [Page],
  old_moved: [Page],
  new_pages: [Page],
  new_moved: [Page],
  from: Size,
  to: Size,
  deals: Deals,
  approved: Wording,
) {
  require is_permutation(contents_of(old_pages), contents_of(old_moved))
  require from < new_pages.size, to < new_moved.size
  require new_pages[from].sections == new_moved[to].sections

  claim if compare(old_pages, new_pages, deals, approved) returns before {
    if compare(old_moved, new_moved, deals, approved) returns after {
      before.reviews[from] == after.reviews[to]
    }
  }

  sorting_forgets_order(old_pages, old_moved)
}

// So an old page's index stands for the same text in both outcomes.
proof fn sorting_forgets_order(pages: [Page], moved: [Page]) {
  require is_permutation(contents_of(pages), contents_of(moved))

  claim sorted_contents(pages) == sorted_contents(moved)

  sorted = sorted_contents(moved)
  prove every at in 1..sorted.size {
    sort_key(sorted[at - 1]) < sort_key(sorted[at]) or sorted[at - 1] == sorted[at]
  } by {
    only_equal_contents_tie(sorted[at - 1], sorted[at])
  }

  prove is_strict_weak_order(contents_of(pages), (a, b) => is_before(a, b))
  prove sorted_contents(pages).sorted((a, b) => is_before(a, b))
  permutation_sorted(sorted_contents(pages), sorted, (a, b) => is_before(a, b))
}

proof fn only_equal_contents_tie(first: Content, second: Content) {
  claim sort_key(first) < sort_key(second) or sort_key(second) < sort_key(first) or first == second
}
