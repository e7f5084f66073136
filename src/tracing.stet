// Says where things are among the old pages, and indexes their terms so that copies can be found.
import ./deck { Quote }
import ./reading { Reading, Statement }
import ./terms { Term }

// `page` is an index among the old pages.
pub data Origin { page: Size, quote: Quote }

// Where a term is among the old pages.
pub data Spot { page: Size, statement: Size, term: Size }

// Returns the terms from this one to the end of its statement.
pub fn Spot.terms_in(self, pages: [Reading]) -> [Term] {
  pages[@page].statements[@statement].terms[@term..]
}

// `size` terms of a new statement, from `at` on, that also stand at `origin`.
pub data Run { at: Size, size: Size, origin: Spot }

pub spec fn is_copied(run: Run, sentence: [Term], pages: [Reading]) -> Bool {
  page = pages.get(run.origin.page) else return false
  original = page.statements.get(run.origin.statement) else return false
  run.size > 0
    and run.at + run.size <= sentence.size
    and run.origin.term + run.size <= original.terms.size
    and every offset in 0..run.size {
      sentence[run.at + offset].key == original.terms[run.origin.term + offset].key
    }
}

fn is_repeat(page: Reading, index: Size, earlier: Size) -> Bool {
  index == earlier
    or (page.statements[index].section == page.statements[earlier].section
      and page.statements[index].key == page.statements[earlier].key)
}

pub type Spots = Map<Text, List<Spot>>

// Under the key, there's a spot in that statement of that page, or in a copy of the statement.
pub spec fn has_spot(
  index: Spots,
  key: Text,
  page: Int,
  statement: Statement,
  pages: [Reading],
) -> Bool {
  spots = index.get(key) else return false
  reading = pages.get(page) else return false
  any spot in spots {
    spot.page == page
      and reading.statements.get(spot.statement) is some(own)
      and own.key == statement.key
  }
}

// Each spot is a term of the old pages, and is under its own key.
pub spec fn has_only_true_spots(
  index: Spots,
  pages: [Reading],
  key_at: fn([Term]) -> Text?,
) -> Bool {
  every key, spots in index {
    every spot in spots {
      pages.get(spot.page) is some(page)
        and page.statements.get(spot.statement) is some(statement)
        and spot.term < statement.terms.size
        and key_at(statement.terms[spot.term..]) == key
    }
  }
}

// The first `count` terms of the statement each have a spot, if they have a key.
pub spec fn is_filed(
  index: Spots,
  page: Int,
  statement: Statement,
  count: Int,
  pages: [Reading],
  key_at: fn([Term]) -> Text?,
) -> Bool {
  every term in 0..min(count, statement.terms.size) {
    if key_at(statement.terms[term..]) is some(key) { has_spot(index, key, page, statement, pages) }
  }
}

// A key that repeats within a statement, or in copies of it on a page, is filed once, which keeps
// searches short.
fn file_spot(edit index: Spots, key: Text, spot: Spot, pages: [Reading]) {
  require spot.page < pages.size, spot.statement < pages[spot.page].statements.size

  claim has_spot(index, key, spot.page, pages[spot.page].statements[spot.statement], pages)
  claim every other: Text { other == key or index.get(other) == (old index).get(other) }
  claim index.get(key) == (old index).get(key)
    or index.get(key) is some(spots) and spots == ((old index).get(key) else []) + [spot]

  edit spots = index.get_or_insert(key, [])
  if spots.last() is some(last)
      and last.page == spot.page
      and is_repeat(pages[spot.page], spot.statement, last.statement) {
    return
  }

  spots.push(spot)
}

// Files each spot under the key that `key_at` gives for the terms from there on.
pub fn index_spots(pages: [Reading], key_at: fn([Term]) -> Text?) -> Spots {
  claim has_only_true_spots(result, pages, key_at)
  claim every page, reading in pages {
    every statement in reading.statements {
      is_filed(result, page, statement, statement.terms.size, pages, key_at)
    }
  }

  var index = Spots()
  for page, reading in pages {
    for at, statement in reading.statements {
      for term in 0..statement.terms.size {
        invariant every done in 0..page {
          every other in pages[done].statements {
            is_filed(index, done, other, other.terms.size, pages, key_at)
          }
        }

        invariant every other in reading.statements[..at] {
          is_filed(index, page, other, other.terms.size, pages, key_at)
        }

        invariant is_filed(index, page, statement, term, pages, key_at)

        key = key_at(statement.terms[term..]) else continue
        file_spot(edit index, key, Spot { page, statement: at, term }, pages)
      }
    }
  }

  index
}
